import ./matching
import ./samples { bread, dairy, grocery, milk, paper_dairy, visa }

fn cash(amount: Amount) -> Cash { Cash { amount, coin: 0.05 } }

test "vouchers pay first, then cards, and then rounded cash" {
  paid = matching.pay_the_most([milk(3), bread(4.52)], [dairy(5)]).allocation
  receipt = Receipt(paid, :handed_back, [visa(2)], cash(5), card_minimum: 0)
  expect receipt.total() == 7.52 and receipt.charges == [2]
  expect receipt.cash
    == CashPayment { handed_over: 5, rounding: -0.02, change: 2.50, left_to_pay: 0 }
}

test "a voucher that's worth more than the basket gives no change" {
  paid = matching.pay_the_most([milk(3)], [grocery(50)]).allocation
  expect Receipt(paid, :handed_back, [], cash(0), card_minimum: 0).cash.change == 0
  expect Receipt(paid, :handed_back, [visa(20)], cash(1), card_minimum: 0).cash.change == 1
}

test "paper gives no change, and its remainder is lost unless it's handed back whole" {
  vouchers = [paper_dairy(5), paper_dairy(2), dairy(1)]
  paid = matching.pay_the_most([milk(3)], vouchers).allocation
  receipt = Receipt(paid, each(IdlePaper.all), [], cash(0), card_minimum: 0)
  expect receipt.cash.change == 0
  expect receipt.outcome(0) == Outcome { paid: 3, lost: 2 }
  expect receipt.outcome(2) == Outcome { paid: 0, unused: 1 }
  expect receipt.outcome(1) == match receipt.idle_paper {
    :canceled => Outcome { paid: 0, lost: 2 }
    :handed_back => Outcome { paid: 0, handed_back: 2 }
  }
}
