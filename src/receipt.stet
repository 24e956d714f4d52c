// How one basket was paid for.
import ./allocation { Allocation, paid_in_all }
import ./basket { Card }
import ./money { Amount }
import ./optimum { Optimum }
import ./tender { Cash, CashPayment }

pub type Receipt {
  pub readonly allocation: Allocation,
  pub readonly cards: List<Card>,
  pub readonly charges: List<Amount>,  // for each card
  pub readonly cash: CashPayment,
}
  // The payments, less change and adjusted for rounding, and what's left to pay, equal the total.
  claim paid_in_all(@allocation.shares) + cost(self) - @cash.rounding.units
    == @allocation.lines.sum(line => line.amount.units)

  // Change comes out of cash alone, and only once the sale is paid for.
  claim @cash.change <= @cash.handed_over
  claim @cash.change == 0 or @cash.left_to_pay == 0

  claim @charges.size == @cards.size and every at, card in @cards { @charges[at] <= card.limit }

// The cents that come out of the customer's own pocket, now or later.
pub spec fn cost(receipt: Receipt) -> Int {
  receipt.charges.sum(charge => charge.units)
    + receipt.cash.handed_over.units
    - receipt.cash.change.units
    + receipt.cash.left_to_pay.units
}

// Cards pay what the vouchers leave, and cash pays what the cards leave.
pub fn Receipt.new(take allocation: Allocation, cards: [Card], cash: Cash) -> Receipt {
  claim result.allocation == old allocation and result.cards == cards
  claim result.cash.handed_over == cash.amount

  due = allocation.due()
  charges = tender.charge_cards(due, cards)
  payment = tender.pay_cash(due - charges.sum(), cash)
  Receipt { allocation, cards, charges, cash: payment }
}

pub fn Receipt.total(self) -> Amount {
  claim result.units == @allocation.lines.sum(line => line.amount.units)

  @allocation.lines.sum(line => line.amount)
}

// What's left to pay, the rounding and the change are the same in any order of scanning.
pub proof fn order_is_ignored(
  a: Optimum,
  b: Optimum,
  cards_a: [Card],
  cards_b: [Card],
  cash: Cash,
) {
  require is_permutation(a.allocation.lines, b.allocation.lines)
  require is_permutation(a.allocation.vouchers, b.allocation.vouchers)
  require is_permutation(cards_a, cards_b)

  claim Receipt(a.allocation, cards_a, cash).cash == Receipt(b.allocation, cards_b, cash).cash

  optimum.order_is_ignored(a, b)
}
