// Counts the memory that one call holds, and refuses the call before that's too much.
//
// Whatever can outgrow the schema is charged as it's made, at a fixed number of bytes. That number
// allows for a list's spare room and the allocator's rounding, and bench/memory.stet checks the
// total against real memory. Only this module can read the limit, and all that it does with it is
// fail. So a call does the same work under every limit until it's refused.

// The most that a call may hold, in bytes, apart from its allowance for each value.
pub type Limit = Int where it >= 1

pub const default_limit: Limit = 1_000_000_000

// This is more than an ordinary value needs, so no stream is refused just for its length.
const allowance_per_value = 1000

// What every value takes, whatever becomes of it: its layer, its move and its place in the answer.
const value_bytes = 320

// The position is that of the value that the search had reached.
pub data SearchTooBig { position: Size }

pub SearchTooBig is Shown {
  fn text(self) -> Text {
    "the search grew too big at value {@position}: require fewer fields and subrecords, "
      + "write :any_number in place of a large maximum, or pass a higher limit"
  }
}

// What's charged to one of these is freed together.
pub type Account =
  // The automaton's states and arcs.
  | cache
  // The lattice's edges.
  | edges
  // What's only needed while one state or one value is dealt with.
  | scratch
  // The scratch of the value before, in a pass that builds each value's from the last.
  | carried
  | lasting

// The bytes of a copy of one of the schema's names.
pub fn name_bytes(name: Str) -> Int { 16 + name.size + name.size / 3 }

pub type Budget { room: i128, held: [Int; 5] = [0; 5], position: Size = 0 }

pub fn Budget.new(limit: Limit, values: Size) -> Budget {
  Budget { room: i128(limit) + i128(allowance_per_value - value_bytes) * values }
}

// Says which value a refusal would be at.
pub fn Budget.set_position(edit self, position: Size) { @position = position }

pub fn Budget.charge(edit self, account: Account, bytes: Int) fails SearchTooBig {
  if bytes > @room { fail SearchTooBig { position: @position } }
  @room -= bytes
  @held[Int(account)] += bytes
}

pub fn Budget.refund(edit self, account: Account, bytes: Int) {
  @room += bytes
  @held[Int(account)] -= bytes
}

pub fn Budget.held_in(self, account: Account) -> Int { @held[Int(account)] }

pub fn Budget.clear(edit self, account: Account) { @refund(account, @held[Int(account)]) }

// Frees all that has been charged since the lasting account held this much, and the others nothing.
pub fn Budget.keep_only_lasting(edit self, bytes: Int) {
  @refund(:lasting, @held_in(:lasting) - bytes)
  @clear(:cache)
  @clear(:edges)
  @end_pass()
}

// Keeps the scratch for one more value, and frees what was kept before.
pub fn Budget.carry_scratch(edit self) {
  @clear(:carried)
  @held.swap(Int(Account.scratch), Int(Account.carried))
}

pub fn Budget.end_pass(edit self) {
  @clear(:scratch)
  @clear(:carried)
}
