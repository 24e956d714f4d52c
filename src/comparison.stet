// One basket, paid for by the old routine and by the new one.
import ./allocation { Allocation, is_allowed, lost_when_taken, paid_by_paper, paid_in_all }
import ./basket { Basket, Share, max_paper_vouchers }
import ./card_charges { are_charged_correctly }
import ./cash_payment { Cash, CashPayment, Coin, is_taken_correctly }
import ./money { Amount, Money }
import ./old_register { OldRegister, TotalTooLarge }
import ./optimum
import ./paper
import ./pricing { are_lines_for }
import ./receipt { Receipt, cost, due_after, loss }
import ./thrift { Thrift }

part proofs/comparison

pub table Refusal | message: Str {
  total_too_large | "the total is too large"
  uneven_cash     | "the cash isn't a multiple of the smallest coin"
  too_much_paper  | "a basket may have at most {max_paper_vouchers} paper vouchers"
}

pub type Comparison {
  pub readonly old_receipt: Receipt,
  pub readonly new_receipt: Receipt,
  evidence: ProofOnly<Thrift>,  // that the new receipt's vouchers pay the most and lose the least
}
  claim @evidence.best.allocation == @new_receipt.allocation
  claim @new_receipt.allocation.lines == @old_receipt.allocation.lines
  claim @old_receipt.idle_paper is :canceled and @new_receipt.idle_paper is :handed_back
  claim cost(@new_receipt) <= cost(@old_receipt)
  claim loss(@new_receipt) <= loss(@old_receipt)

spec fn is_paid_with(receipt: Receipt, sale: Basket, coin: Coin) -> Bool {
  are_lines_for(receipt.allocation.lines, sale.items)
    and receipt.allocation.vouchers == sale.vouchers
    and receipt.cards == sale.cards
    and receipt.cash.handed_over == sale.cash
    and -coin.units < 2 * receipt.cash.rounding.units <= coin.units
}

// Cards pay what the vouchers leave, and cash pays what the cards leave.
spec fn takes_cards_then_cash(receipt: Receipt, sale: Basket, cash: Cash, minimum: Amount) -> Bool {
  due = due_after(receipt.allocation)
  charged = receipt.charges.sum(charge => charge.units)
  receipt.card_minimum == minimum
    and are_charged_correctly(receipt.charges, due, sale.cards, minimum, cash)
    and is_taken_correctly(receipt.cash, due - charged, cash.coin)
}

// The cash that's kept and the change can both be counted out in coins.
spec fn is_in_whole_coins(payment: CashPayment, coin: Coin) -> Bool {
  (payment.handed_over.units - payment.change.units) % coin.units == 0
    and payment.change.units % coin.units == 0
}

// This reads the basket as it was scanned, and none of the receipt's copies of it.
spec fn respects_exclusions(receipt: Receipt, sale: Basket) -> Bool {
  every share in receipt.allocation.shares {
    sale.vouchers.get(share.voucher) is some(voucher)
      and sale.items.get(share.line) is some(item)
      and voucher.covers.has(item.category)
      and not voucher.excludes.has(item.name)
  }
}

// These shares are another way of spending the same vouchers on the same goods, and pay more.
spec fn pays_more(shares: [Share], paid: Allocation) -> Bool {
  is_allowed(paid.lines, paid.vouchers, shares) and paid_in_all(shares) > paid_in_all(paid.shares)
}

spec fn is_unbeatable(paid: Allocation) -> Bool {
  every shares: List<Share> { not pays_more(shares, paid) }
}

// These shares are another way of paying as much, and lose less, or lose the same and take less
// from the balances.
spec fn is_thriftier(shares: [Share], receipt: Receipt) -> Bool {
  paid = receipt.allocation
  lost = lost_when_taken(paid.vouchers, shares)
  is_allowed(paid.lines, paid.vouchers, shares)
    and paid_in_all(shares) == paid_in_all(paid.shares)
    and (lost < loss(receipt)
      or (lost == loss(receipt)
        and paid_by_paper(paid.vouchers, shares) > paid_by_paper(paid.vouchers, paid.shares)))
}

spec fn is_thriftiest(receipt: Receipt) -> Bool {
  every shares: List<Share> { not is_thriftier(shares, receipt) }
}

pub fn Comparison.of(sale: Basket, coin: Coin, card_minimum: Amount) -> Comparison {
  // Otherwise cash could round a remainder up past the minimum, and owing less would cost more.
  require card_minimum.units % coin.units == 0

  // There are only three reasons to refuse a basket.
  claim (fails Refusal.uneven_cash) == (sale.cash.units % coin.units != 0)
  claim (fails Refusal.too_much_paper)
    == (sale.cash.units % coin.units == 0 and sale.vouchers.count(voucher => voucher.paper) > 12)
  claim (fails Refusal.total_too_large) == (OldRegister.price failed TotalTooLarge)

  claim if succeeds {
    is_paid_with(result.old_receipt, sale, coin) and is_paid_with(result.new_receipt, sale, coin)
  }

  claim if succeeds {
    respects_exclusions(result.old_receipt, sale) and respects_exclusions(result.new_receipt, sale)
  }

  claim if succeeds {
    cash_given = Cash { amount: sale.cash, coin }
    takes_cards_then_cash(result.old_receipt, sale, cash_given, card_minimum)
      and takes_cards_then_cash(result.new_receipt, sale, cash_given, card_minimum)
  }

  claim if succeeds {
    is_in_whole_coins(result.old_receipt.cash, coin)
      and is_in_whole_coins(result.new_receipt.cash, coin)
  }

  claim if succeeds { is_unbeatable(result.new_receipt.allocation) }
  claim if succeeds { is_thriftiest(result.new_receipt) }

  if sale.cash.units % coin.units != 0 { fail Refusal.uneven_cash }
  if sale.vouchers.count(voucher => voucher.paper) > max_paper_vouchers {
    fail Refusal.too_much_paper
  }

  cash = Cash { amount: sale.cash, coin }
  lines = old_register.price(sale.items) catch _ { fail Refusal.total_too_large }

  scanned = old_register.spend_in_order(lines, sale.vouchers)
  chosen = paper.lose_the_least(scanned)
  spec evidence = chosen
  old_receipt = Receipt(scanned, :canceled, sale.cards, cash, card_minimum)
  new_receipt = Receipt(chosen.best.allocation, :handed_back, sale.cards, cash, card_minimum)

  proof nothing_beats(new_receipt, evidence)
  proof is_no_worse(new_receipt, old_receipt, evidence, sale, cash, card_minimum)
  Comparison { evidence: proof_only(evidence), old_receipt, new_receipt }
}

// How much less the vouchers paid under the old routine.
pub fn Comparison.voucher_shortfall(self) -> Money {
  claim result.units
    == paid_in_all(@new_receipt.allocation.shares) - paid_in_all(@old_receipt.allocation.shares)

  @old_receipt.allocation.due() - @new_receipt.allocation.due()
}

// How much more the old routine demanded. Cash rounding can add to the shortfall, or hide it.
pub fn Comparison.overcharge(self) -> Amount {
  claim result.units == cost(@old_receipt) - cost(@new_receipt)

  @voucher_shortfall() + (@old_receipt.cash.rounding - @new_receipt.cash.rounding)
}

spec fn used_up(receipt: Receipt) -> Int { paid_in_all(receipt.allocation.shares) + loss(receipt) }

// How much more the old receipt uses up, by paying or losing it. What its vouchers failed to pay is
// in the overcharge, so it isn't counted again. Returns none if the waste is too large.
pub fn Comparison.waste(self) -> Amount? {
  spec excess = used_up(@old_receipt) - used_up(@new_receipt)
  claim (result is none) == (excess > Int.max_value())
  claim if result is some(waste) { waste.units == max(excess, 0) }

  // No cent that paper lost is made good twice: as waste, and as what the vouchers failed to pay.
  claim if result is some(waste) and waste > 0 {
    waste.units
        + paid_in_all(@new_receipt.allocation.shares)
        - paid_in_all(@old_receipt.allocation.shares)
      <= loss(@old_receipt)
  }

  extra = @old_receipt.lost() - @new_receipt.lost() - @voucher_shortfall().units
  Money.units(try Int.of(max(extra, 0)))
}

// The same goods and payments, scanned in any order.
spec fn is_rescan(a: Basket, b: Basket) -> Bool {
  is_permutation(a.items, b.items)
    and is_permutation(a.vouchers, b.vouchers)
    and is_permutation(a.cards, b.cards)
    and a.cash == b.cash
}

spec fn paid_by_balances(paid: Allocation) -> Int {
  paid_in_all(paid.shares) - paid_by_paper(paid.vouchers, paid.shares)
}

// The new receipt's cost, rounding, change, what's left to pay, what's lost and what the balances
// pay are the same in any order of scanning. Nothing runs this. It would be a lemma, if a lemma
// could call the C module.
pub fn order_is_ignored(a: Basket, b: Basket, coin: Coin, card_minimum: Amount) -> ProofOnly<Bool> {
  proved require is_rescan(a, b) and card_minimum.units % coin.units == 0
  claim if succeeds { result }

  first = Comparison.of(a, coin, card_minimum)
  second = Comparison.of(b, coin, card_minimum)
  spec one = first.new_receipt
  spec other = second.new_receipt

  // The goods cost the same and vouchers pay the same, so cards do too, and cash is owed the same.
  proof pricing.order_is_ignored(a.items, one.allocation.lines, b.items, other.allocation.lines)
  proof optimum.order_is_ignored(first.evidence.best, second.evidence.best)
  prove one.allocation.lines.sum(line => line.amount.units)
    == other.allocation.lines.sum(line => line.amount.units)
  proof card_charges.order_is_ignored(a.cards, b.cards)
  prove one.charges.sum(charge => charge.units) == other.charges.sum(charge => charge.units)
  spec owed = due_after(one.allocation) - one.charges.sum(charge => charge.units)
  proof cash_payment.cash_is_taken_one_way(one.cash, other.cash, owed, coin)
  proof thrift.order_is_ignored(first.evidence, second.evidence)
  proof_only(
    one.cash == other.cash
      and cost(one) == cost(other)
      and loss(one) == loss(other)
      and paid_by_balances(one.allocation) == paid_by_balances(other.allocation)
  )
}
