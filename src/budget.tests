// Whether there's room for just this many more bytes.
fn Budget.has_left(self, bytes: Int) -> Bool { @room == bytes }

fn charged() -> Budget {
  var budget = Budget(1000, 0)
  budget.charge(:lasting, 100)
  budget.charge(:cache, 200)
  budget
}

test "a loan has the room that's left, and can't free its lender's cache" {
  var budget = charged(), loan = budget.lend()
  loan.clear(:cache)
  loan.charge(:cache, 700)
  expect loan.charge(:lasting, 1) fails SearchTooBig { position: 0 }
  expect budget == charged()
}

test "a loan takes over the scratch" {
  var budget = charged()
  budget.charge(each(Account.scratch, Account.carried), 50)
  var loan = budget.lend()
  expect loan.has_left(650) and budget == charged()
  loan.end_pass()
  expect loan.has_left(700)
}

test "a checkpoint frees only what has been charged as lasting since" {
  var budget = charged()
  checkpoint = budget.checkpoint()
  budget.charge(:lasting, 30)
  budget.charge(:paths, 40)
  budget.free_since(checkpoint)
  expect budget.has_left(660) and budget.held_in(:lasting) == 100

  budget.charge(:lasting, 30)
  budget.end_search(checkpoint)
  expect budget.has_left(900) and budget.held_in(:lasting) == 100
}
