import ./matching
import ./samples { dairy, milk, paper_dairy, share }

// Whether these shares of 6.00 of milk pass, after ruling out the sets that each of `stuck` does.
fn passes(vouchers: [Voucher], shares: [Share], stuck: [List<Voucher>]) -> Bool {
  lines = [milk(6)]
  allowed = Allocation.checked(lines, vouchers, shares) else panic("it keeps the rules")
  best = Optimum.checked(allowed, matching.pay_the_most(lines, vouchers).stuck)
    else panic("it pays the most")
  var sets = PaperSets(lines, vouchers, 6)
  for few in stuck { sets.rule_out(few) }
  Thrift.checked(best, sets) is not none
}

test "no evidence passes if other paper would lose less" {
  vouchers = [paper_dairy(5), paper_dairy(3), paper_dairy(3)]
  expect not passes(
    vouchers,
    [share(0, 0, 5), share(1, 0, 1)],
    [[], [paper_dairy(5)], [paper_dairy(3)], vouchers],
  )
}

test "no evidence passes if paper could spare a balance at no loss" {
  vouchers = [dairy(9), paper_dairy(3)]
  expect not passes(vouchers, [share(0, 0, 6)], [[], [dairy(9)], [paper_dairy(3)], vouchers])
  expect passes(vouchers, [share(0, 0, 3), share(1, 0, 3)], [])
}

test "a loss passes, but only once the sets that would avoid it are ruled out" {
  expect passes([paper_dairy(10)], [share(0, 0, 6)], [[]])
  expect not passes([paper_dairy(10)], [share(0, 0, 6)], [])
}
