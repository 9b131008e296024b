// Times skipping repeats. Its argument is the number of values, before each is doubled. This fails
// if the doubled page has another cost than the page without its repeats, or takes much longer.
import boundaries
import ./inputs { shown }
import ./loads

fn main() -> u8 {
  size = Size.of(Env.args().first()?.to_int() else -1) else {
    Log.line("give the number of values to double")
    return 2
  }

  var status: u8 = 0
  for name in ["3-fields", "30-optional", "orders", "firms"] {
    load = loads.named("tenth-damaged-{name}", size) else panic("it's a load")
    page = load.input
    (single, doubled) = (shown(page, 1), shown(page, 2))
    start = Clock.monotonic()
    once = boundaries.divide(load.schema, single)
    restart = Clock.monotonic()
    twice = boundaries.divide(load.schema, doubled, skip_repeats: true)
    (took, took_again) = (restart - start, Clock.monotonic() - restart)
    Console.print("{name}: {took}, and {took_again} with {twice.skipped.size} repeats")

    // The extra second keeps a short run from failing by chance.
    is_quick = took_again <= took * 3 / 2 + 1s
    if not (is_quick and twice.cost == once.cost and twice.skipped.size == page.size) { status = 1 }
  }

  status
}
