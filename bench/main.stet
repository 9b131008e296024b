// Times the package on input with a tenth damaged. Its argument is the number of values.
// Each input is divided again with every tie pinned the way that it was chosen, and this
// fails if that changes the cost, leaves a tie or takes more than a few times as long.
import boundaries
import ./loads { Load }

fn main() -> u8 {
  size = Size.of(Env.args().first()?.to_int() else -1) else {
    Log.line("give the number of values to divide")
    return 2
  }

  var status: u8 = 0
  for name in ["3-fields", "30-optional", "30-required", "orders", "firms"] {
    Load { schema, input, .. } = loads.named("tenth-damaged-{name}", size) else panic("it's a load")
    start = Clock.monotonic()
    division = boundaries.divide(schema, input)
    took = Clock.monotonic() - start
    Console.print("{name}: {division.records.size} records, cost {division.cost}, in {took}")

    pins = division.ties.map(tie => tie.pin(tie.is_chosen))
    restart = Clock.monotonic()
    pinned = boundaries.divide(schema, input, pins: pins)
    took_again = Clock.monotonic() - restart
    Console.print(
      "  with {pins.size} pins: {pinned.ties.size} ties, cost {pinned.cost}, in {took_again}"
    )

    // The extra second keeps a short run from failing by chance.
    is_quick = took_again <= took * 3 + 1s
    if not (is_quick and pinned.cost == division.cost and pinned.ties.is_empty()) { status = 1 }
  }

  status
}
