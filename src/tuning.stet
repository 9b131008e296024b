// The thresholds of a search's shortcuts. The tests lower them, to force those on small inputs.
import ./lattice { edge_bytes }

// These change how much time and memory a search takes, but never its answer.
pub data Tuning {
  drops_beaten_states: Bool = true,
  // How much the automaton may remember, in states times the schema's fields.
  cache_size: Size = 1 << 22,
  // How much it and a survey may remember in bytes, which leaves room for more under the default
  // limit. This can't follow the caller's limit, or a higher one could refuse what a lower one
  // answers.
  cache_bytes: Size = 650_000_000,
  // How many edges may be added to the lattice before its dead ends are swept away.
  sweep_size: Size = 1 << 20,
  // How large the lattice may grow, apart from the allowance below. It leaves room for a full
  // cache, or for the passes that follow.
  lattice_bytes: Size = 300_000_000,
  // How much more it may hold for each value.
  lattice_allowance: Size = 5 * edge_bytes,
  // The most strain that a search puts up with before it makes a survey, if it may make one.
  patience: Size? = 4_000_000,
  // How many states a survey follows, besides the one that's between records.
  beam_width: Size = 16,
}
