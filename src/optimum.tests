import ./samples { bread, dairy, grocery, milk, share }

const both: List<Voucher> = [grocery(3), dairy(3)]

fn allocation_of(lines: [Line], shares: [Share]) -> Allocation {
  Allocation.checked(lines, both, shares) else panic("it keeps the rules")
}

test "no evidence passes for an allocation that can be beaten" {
  beaten = allocation_of([milk(3), bread(3)], [share(0, 0, 3)])
  for from in 0..=2 {
    for to in from..=2 { expect Optimum.checked(beaten, both[from..to]) is none }
  }
}

test "a best allocation passes, but only with the right evidence" {
  best = allocation_of([milk(1), bread(9)], [share(0, 1, 3), share(1, 0, 1)])
  expect Optimum.checked(best, [dairy(3)]) is not none
  expect Optimum.checked(best, []) is none
}
