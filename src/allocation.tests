import ./samples { bread, dairy, grocery, milk, share }

test "an allocation knows what's unused and what's unpaid" {
  shares = [share(0, 0, 1), share(1, 0, 2), share(0, 1, 1.50)]
  made = Allocation.checked([milk(3), bread(4)], [grocery(5), dairy(2)], shares)
    else panic("it keeps the rules")
  expect made.unused == [2.50, 0] and made.unpaid == [0, 2.50] and made.due() == 2.50
}

test "a share for goods that the voucher excludes or doesn't cover is refused" {
  expect Allocation.checked([bread(4)], [dairy(5)], [share(0, 0, 1)]) is none
  no_bread = Voucher { ..grocery(5), excludes: ["Bread"] }
  expect Allocation.checked([bread(4)], [no_bread], [share(0, 0, 1)]) is none
}

test "an overspent voucher or an overpaid line is refused" {
  expect Allocation.checked([milk(3), milk(3)], [dairy(5)], [share(0, 0, 3), share(0, 1, 2.01)])
    is none
  expect Allocation.checked([milk(3)], [dairy(5), dairy(5)], [share(0, 0, 3), share(1, 0, 0.01)])
    is none
}

test "a share for a voucher or a line that isn't there is refused" {
  expect Allocation.checked([milk(3)], [dairy(5)], [share(1, 0, 1)]) is none
  expect Allocation.checked([milk(3)], [dairy(5)], [share(0, 1, 1)]) is none
}
