// Counts the memory that one call holds, and refuses the call before that's too much.
//
// Whatever can outgrow the schema is charged as it's made, at a fixed number of bytes. That number
// allows for a list's spare room and the allocator's rounding, and bench/memory.stet checks the
// total against real memory. Only this module can read the limit, and all that it does with it is
// fail. So a call does the same work under every limit until it's refused.

// The most that a call may hold, in bytes, apart from its allowance for each value.
pub type Limit = Int where it >= 1

pub const default_limit: Limit = 1_000_000_000

// This is more than an ordinary value needs, so no stream is refused just for its length.
const allowance_per_value = 1000

// What every value takes, whatever becomes of it: its layer, its move and its place in the answer.
const value_bytes = 320

// The position is that of the value that the search had reached.
pub data SearchTooBig { position: Size }

pub SearchTooBig is Shown {
  fn text(self) -> Text {
    "the search grew too big at value {@position}: require fewer fields and subrecords, "
      + "write :any_number in place of a large maximum, or pass a higher limit"
  }
}

// Each charge goes to one of these, so that it can be freed along with the others like it.
pub type Account =
  // What's remembered about states, which is the automaton and their spots in a sketch.
  | cache
  // The paths that are kept, which are a lattice's edges, or a sieve's and what it links them with.
  | paths
  // The fillings that the search for a conflict may have to go back to.
  | fillings
  // What's only needed while one state or one value is dealt with.
  | scratch
  // The scratch of the value before, in a pass that builds each value's from the last.
  | carried
  // All else. It's held until the call ends, unless it's refunded or freed from a checkpoint.
  | lasting

// The bytes of a copy of one of the schema's names.
pub fn name_bytes(name: Str) -> Int { 16 + name.size + name.size / 3 }

const accounts = Account.all.size

pub type Budget { room: i128, held: [Int; accounts] = [0; accounts], position: Size = 0 }

pub fn Budget.new(limit: Limit, values: Size) -> Budget {
  Budget { room: i128(limit) + i128(allowance_per_value - value_bytes) * values }
}

// Says which value a refusal would be at.
pub fn Budget.set_position(edit self, position: Size) { @position = position }

pub fn Budget.charge(edit self, account: Account, bytes: Int) fails SearchTooBig {
  if bytes > @room { fail SearchTooBig { position: @position } }
  @room -= bytes
  @held[Int(account)] += bytes
}

pub fn Budget.refund(edit self, account: Account, bytes: Int) {
  @room += bytes
  @held[Int(account)] -= bytes
}

pub fn Budget.held_in(self, account: Account) -> Int { @held[Int(account)] }

pub fn Budget.clear(edit self, account: Account) { @refund(account, @held[Int(account)]) }

// What the lasting account held at some time.
pub type Checkpoint { lasting: Int }

pub fn Budget.checkpoint(self) -> Checkpoint { Checkpoint { lasting: @held_in(:lasting) } }

// Frees what the lasting account has gained since a checkpoint.
pub fn Budget.free_since(edit self, checkpoint: Checkpoint) {
  @refund(:lasting, @held_in(:lasting) - checkpoint.lasting)
}

// Frees all that's held by a search that began at this checkpoint.
pub fn Budget.end_search(edit self, checkpoint: Checkpoint) {
  @free_since(checkpoint)
  @clear(:cache)
  @clear(:paths)
  @end_pass()
}

// A budget for a search that runs inside another. It has the room that's left and a cache of its
// own, and it takes over the scratch. Dropping it frees all that it was charged, and this budget
// mustn't be charged until then.
pub fn Budget.lend(edit self) -> Budget {
  var loan = copy self
  loan.held[Int(Account.cache)] = 0
  @end_pass()
  loan
}

// Keeps the scratch for one more value, and frees what was kept before.
pub fn Budget.carry_scratch(edit self) {
  @clear(:carried)
  @held.swap(Int(Account.scratch), Int(Account.carried))
}

pub fn Budget.end_pass(edit self) {
  @clear(:scratch)
  @clear(:carried)
}
