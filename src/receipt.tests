import ./matching
import ./samples { bread, dairy, grocery, milk }

fn cash(amount: Amount) -> Cash { Cash { amount, coin: 0.05 } }

test "vouchers pay first, then cards, and then rounded cash" {
  paid = matching.allocate([milk(3), bread(4.52)], [dairy(5)]).allocation
  receipt = Receipt(paid, [Card { name: "Visa", limit: 2 }], cash(5))
  expect receipt.total() == 7.52 and receipt.charges == [2]
  expect receipt.cash
    == CashPayment { handed_over: 5, rounding: -0.02, change: 2.50, left_to_pay: 0 }
}

test "a voucher that's worth more than the basket gives no change" {
  paid = matching.allocate([milk(3)], [grocery(50)]).allocation
  expect Receipt(paid, [], cash(0)).cash.change == 0
  expect Receipt(paid, [Card { name: "Visa", limit: 20 }], cash(1)).cash.change == 1
}
