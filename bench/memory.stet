// Divides one of loads.stet's loads, prints the outcome, and fails if that took more memory than
// README.md allows. A process only knows its highest use so far, so each load needs its own run.
import boundaries { InvalidPin, Limit, PinConflict, SearchTooBig }
import unix { Process }
import ./loads { Load }

fn peak_bytes() -> Int {
  :ok(_, _, bytes) = Process.resource_usage() else panic("a process can read its own usage")
  bytes
}

fn outcome(load: Load, limit: Limit) -> Text {
  Load { schema, input, penalties, pins, skip_repeats } = load
  division = boundaries.divide(schema, input, penalties, limit, pins, skip_repeats) catch problem {
    return match problem {
      SearchTooBig(refusal) => if refusal.position < input.size {
        "refused"
      } else {
        "refused at no value"
      }
      PinConflict(conflict) => "conflict at {conflict.position}"
      InvalidPin(_) => "invalid"
    }
  }

  "{division.records.size.with_noun("record", "records")} at cost {division.cost}"
}

fn usage() -> u8 {
  Log.line("give a load's name, its size and perhaps a limit")
  2
}

fn main() -> u8 {
  args = Env.args()
  [name, size_text, ..] = args else return usage()
  size = Size.of(size_text.to_int() else -1) else return usage()
  load = loads.named("{name}", size) else return usage()
  var limit = boundaries.default_limit
  if args.get(2) is some(given) { limit = Limit.of(given.to_int() else 0) else return usage() }

  allowed = limit + 1000 * load.input.size

  (before, start) = (peak_bytes(), Clock.monotonic())
  Console.print(outcome(load, limit))
  (used, took) = (peak_bytes() - before, Clock.monotonic() - start)
  Log.line("{name} {size}: {used / 1000} KB of {allowed / 1000} KB, in {took}")
  if used <= allowed { 0 } else { 1 }
}
