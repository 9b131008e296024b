// Times skipping repeats. Its argument is the number of values, before each is doubled. This fails
// if the doubled page has another cost than the page without its repeats, or takes much longer.
import boundaries
import ./workloads { damaged_input, firms, orders, people, rows, shown }

fn main() -> u8 {
  size = Size.of(Env.args().first()?.to_int() else -1) else {
    Log.line("give the number of values to double")
    return 2
  }

  var status: u8 = 0
  for workload in [people(), rows("30 fields, 1 required", :optional), orders(), firms()] {
    page = damaged_input(workload.labels, size)
    (single, doubled) = (shown(page, 1), shown(page, 2))
    start = Clock.monotonic()
    once = boundaries.divide(workload.schema, single)
    restart = Clock.monotonic()
    twice = boundaries.divide(workload.schema, doubled, skip_repeats: true)
    (took, took_again) = (restart - start, Clock.monotonic() - restart)
    Console.print("{workload.title}: {took}, and {took_again} with {twice.skipped.size} repeats")

    // The extra second keeps a short run from failing by chance.
    is_quick = took_again <= took * 3 / 2 + 1s
    if not (is_quick and twice.cost == once.cost and twice.skipped.size == page.size) { status = 1 }
  }

  status
}
