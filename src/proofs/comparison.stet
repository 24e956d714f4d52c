part of comparison

// The evidence rules out each other way of spending the vouchers, and so all of them.
proof fn nothing_beats(receipt: Receipt, evidence: Thrift) {
  require receipt.allocation == evidence.best.allocation and receipt.idle_paper is :handed_back

  claim is_unbeatable(receipt.allocation) and is_thriftiest(receipt)

  prove every shares: List<Share> { not pays_more(shares, receipt.allocation) } by {
    if pays_more(shares, receipt.allocation) { optimum.nothing_pays_more(evidence.best, shares) }
  }

  prove every shares: List<Share> { not is_thriftier(shares, receipt) } by {
    if is_thriftier(shares, receipt) { thrift.nothing_loses_less(evidence, shares) }
  }
}

// The new receipt costs no more than the old one, and loses no more.
proof fn is_no_worse(
  new_receipt: Receipt,
  old_receipt: Receipt,
  evidence: Thrift,
  sale: Basket,
  cash: Cash,
  minimum: Amount,
) {
  spec best = new_receipt.allocation
  spec scanned = old_receipt.allocation

  require best == evidence.best.allocation and minimum.units % cash.coin.units == 0
  require best.lines == scanned.lines and best.vouchers == scanned.vouchers
  require new_receipt.idle_paper is :handed_back and old_receipt.idle_paper is :canceled
  require new_receipt.cash.handed_over == cash.amount == old_receipt.cash.handed_over
  require takes_cards_then_cash(new_receipt, sale, cash, minimum)
  require takes_cards_then_cash(old_receipt, sale, cash, minimum)
  require due_after(scanned) <= Int.max_value()

  claim cost(new_receipt) <= cost(old_receipt) and loss(new_receipt) <= loss(old_receipt)

  // The old routine's vouchers can't have paid more, so no more is left for cards and cash.
  optimum.nothing_pays_more(evidence.best, scanned.shares)
  card_charges.owing_less_costs_no_more(
    due_after(best),
    due_after(scanned),
    sale.cards,
    minimum,
    cash,
    new_receipt.cash,
    old_receipt.cash,
  )

  thrift.canceling_loses_no_less(evidence, scanned.shares)
}
