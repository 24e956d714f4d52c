// How one basket was paid for.
import ./allocation { Allocation, lost_when_taken, paid_in_all, spent_from, unspent_paper }
import ./basket { Card }
import ./card_charges
import ./cash_payment { Cash, CashPayment }
import ./money { Amount }

// What the register does with a paper voucher that pays nothing.
pub type IdlePaper = canceled | handed_back

pub type Receipt {
  pub readonly allocation: Allocation,
  pub readonly idle_paper: IdlePaper,
  pub readonly cards: List<Card>,
  pub readonly card_minimum: Amount,
  pub readonly charges: List<Amount>,  // for each card
  pub readonly cash: CashPayment,
}
  // The payments, less change and adjusted for rounding, and what's left to pay, equal the total.
  claim paid_in_all(@allocation.shares) + cost(self) - @cash.rounding.units
    == @allocation.lines.sum(line => line.amount.units)

  // Change comes out of cash alone, and only once the sale is paid for.
  claim @cash.change <= @cash.handed_over
  claim @cash.change == 0 or @cash.left_to_pay == 0

  claim @charges.size == @cards.size and every at, card in @cards { @charges[at] <= card.limit }
  claim every charge in @charges { charge == 0 or charge >= @card_minimum }

// The cents that come out of the customer's own pocket, now or later.
pub spec fn cost(receipt: Receipt) -> Int {
  receipt.charges.sum(charge => charge.units)
    + receipt.cash.handed_over.units
    - receipt.cash.change.units
    + receipt.cash.left_to_pay.units
}

// The cents that the vouchers leave.
pub spec fn due_after(paid: Allocation) -> Int {
  paid.lines.sum(line => line.amount.units) - paid_in_all(paid.shares)
}

// The cents that the vouchers and the cards above this one leave.
spec fn owed_at_card(receipt: Receipt, at: Size) -> Int {
  require at <= receipt.charges.size

  due_after(receipt.allocation) - receipt.charges[..at].sum(charge => charge.units)
}

// Cards pay what the vouchers leave, and cash pays what the cards leave.
pub fn Receipt.new(
  take allocation: Allocation,
  idle_paper: IdlePaper,
  cards: [Card],
  cash: Cash,
  card_minimum: Amount,
) -> Receipt {
  claim result.allocation == old allocation and result.cards == cards
  claim result.cash.handed_over == cash.amount and result.card_minimum == card_minimum

  spec cents_due = due_after(old allocation)
  spec charged = card_charges.card_total(cents_due, cards, card_minimum, cash)
  claim card_charges.are_charged_correctly(result.charges, cents_due, cards, card_minimum, cash)
  claim cash_payment.is_taken_correctly(result.cash, cents_due - charged, cash.coin)

  due = allocation.due()
  charges = card_charges.charge_cards(due, cards, card_minimum, cash)
  payment = cash_payment.pay_cash(due - charges.sum(), cash)
  Receipt { allocation, idle_paper, cards, card_minimum, charges, cash: payment }
}

pub fn Receipt.total(self) -> Amount {
  claim result.units == @allocation.lines.sum(line => line.amount.units)

  @allocation.lines.sum(line => line.amount)
}

// Why a card pays nothing, though it has a limit and something is still owed.
pub type PassedOver = below_minimum | others_went_first

// For each card, why it was passed over, if it was.
pub fn Receipt.passed_over(self) -> List<PassedOver?> {
  claim result.size == @cards.size and every at, card in @cards {
    offer = min(card.limit.units, owed_at_card(self, at))
    (result[at] is not none) == (@charges[at] == 0 and offer > 0)
      and if result[at] is some(:others_went_first) { offer >= @card_minimum.units }
  }

  // The minimum is never blamed where a card's limit and what's still owed both reach it.
  claim every at, card in @cards {
    if card.limit >= @card_minimum and owed_at_card(self, at) >= @card_minimum.units {
      result[at] is not some(:below_minimum)
    }
  }

  var reasons = List<PassedOver?>(), owed = @allocation.due()
  for at, card in @cards {
    offer = min(card.limit, owed)
    reason: PassedOver = if offer < @card_minimum { :below_minimum } else { :others_went_first }
    reasons.push(if @charges[at] == 0 and offer > 0 { reason } else { none })
    owed -= @charges[at]
  }

  reasons
}

// What became of one voucher's value.
pub data Outcome { paid: Amount, unused: Amount = 0, lost: Amount = 0, handed_back: Amount = 0 }

pub fn Receipt.outcome(self, at: Size) -> Outcome {
  require at < @allocation.vouchers.size

  // Every cent is counted exactly once.
  claim result.paid.units == spent_from(@allocation.shares, at)
  claim result.paid.units + result.unused.units + result.lost.units + result.handed_back.units
    == @allocation.vouchers[at].value.units

  // A balance keeps all that it doesn't pay, and paper keeps nothing unless it's handed back whole.
  claim if not @allocation.vouchers[at].paper { result.lost == 0 and result.handed_back == 0 }
  claim if @allocation.vouchers[at].paper {
    result.unused == 0
      and if result.paid == 0 and @idle_paper is :handed_back {
        result.lost == 0
      } else {
        result.handed_back == 0
      }
  }

  voucher = @allocation.vouchers[at]
  rest = @allocation.unused[at]
  paid = voucher.value - rest
  if not voucher.paper { return Outcome { paid, unused: rest } }
  if paid == 0 and @idle_paper is :handed_back { return Outcome { paid, handed_back: rest } }
  Outcome { paid, lost: rest }
}

// The cents in its `lost` rows.
pub spec fn loss(receipt: Receipt) -> Int {
  paid = receipt.allocation
  match receipt.idle_paper {
    :canceled => unspent_paper(paid.vouchers, paid.shares)
    :handed_back => lost_when_taken(paid.vouchers, paid.shares)
  }
}

// In cents, as twelve vouchers can lose more than the largest Amount.
pub fn Receipt.lost(self) -> i128 {
  claim result == loss(self)

  var lost: i128 = 0
  for at in 0..@allocation.vouchers.size {
    invariant lost == match @idle_paper {
      :canceled => unspent_paper(@allocation.vouchers[..at], @allocation.shares)
      :handed_back => lost_when_taken(@allocation.vouchers[..at], @allocation.shares)
    }

    lost += @outcome(at).lost.units
  }

  lost
}
