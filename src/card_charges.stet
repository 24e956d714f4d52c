// Cards, which pay after the vouchers and before cash.
import ./basket { Card }
import ./cash_payment { Cash, CashPayment, is_enough, is_taken_correctly, pay_cash }
import ./money { Amount, Money }

part proofs/card_charges

// Each card pays nothing, or from the minimum up to its limit.
spec fn are_within_bounds(charges: [Amount], limits: [Amount], minimum: Amount) -> Bool {
  charges.size == limits.size
    and every at, limit in limits { charges[at] == 0 or minimum <= charges[at] <= limit }
}

// What a card pays when its turn comes.
spec fn charge_for(owed: Int, limit: Amount, minimum: Amount) -> Int {
  if owed < minimum.units or limit < minimum { 0 } else { min(owed, limit.units) }
}

// What's still owed once each card has had its turn.
spec fn owed_after(due: Int, limits: [Amount], minimum: Amount) -> Int {
  claim if due >= 0 { 0 <= result <= due }

  last = limits.last() else return due
  owed = owed_after(due, limits[..limits.size - 1], minimum)
  owed - charge_for(owed, last, minimum)
}

// Each card has its turn in this order, and pays what it can of what the cards before it leave.
spec fn are_charged_in_turn(
  charges: [Amount],
  due: Int,
  limits: [Amount],
  minimum: Amount,
) -> Bool {
  charges.size == limits.size and every at, limit in limits {
    charges[at].units == charge_for(owed_after(due, limits[..at], minimum), limit, minimum)
  }
}

pub spec fn limits_of(cards: [Card]) -> [Amount] { cards.map(card => card.limit) }

pub spec fn highest_first(limits: [Amount]) -> [Amount] { limits.sorted_by(limit => -limit.units) }

// The cards after `first`, up to `last`, pay their limits, and `first` can pay the rest.
spec fn run_pays_all(due: Int, limits: [Amount], minimum: Amount, first: Int, last: Int) -> Bool {
  0 <= first <= last < limits.size
    and limits[last] >= minimum
    and minimum.units
      <= due - (sum_before(limits, last + 1) - sum_before(limits, first + 1))
      <= limits[first].units
}

spec fn sum_before(limits: [Amount], end: Int) -> Int {
  if 0 <= end <= limits.size { limits[..end].sum(limit => limit.units) } else { 0 }
}

spec fn some_run_pays_all(due: Int, limits: [Amount], minimum: Amount) -> Bool {
  any last in 0..limits.size {
    any first in 0..=last { run_pays_all(due, limits, minimum, first, last) }
  }
}

// What the highest limits pay if they go first, or else everything, if that would leave something
// to pay and a run of neighbors can pay it all.
spec fn total_by_rank(due: Int, ranked: [Amount], minimum: Amount, cash: Cash) -> Int {
  owed = owed_after(due, ranked, minimum)
  if not is_enough(cash.amount, owed, cash.coin) and some_run_pays_all(due, ranked, minimum) {
    due
  } else {
    due - owed
  }
}

// What the cards pay in all.
pub spec fn card_total(due: Int, cards: [Card], minimum: Amount, cash: Cash) -> Int {
  total_by_rank(due, highest_first(limits_of(cards)), minimum, cash)
}

// The rule for cards, with any minimum or none. One order of the cards can strand a remainder below
// the minimum where another doesn't, and what's left to pay mustn't depend on scanning. So the
// limits alone decide the total, and the order scanned is kept whenever it gives that total.
pub spec fn are_charged_correctly(
  charges: [Amount],
  due: Int,
  cards: [Card],
  minimum: Amount,
  cash: Cash,
) -> Bool {
  limits = limits_of(cards)
  total = card_total(due, cards, minimum, cash)
  are_within_bounds(charges, limits, minimum)
    and charges.sum(charge => charge.units) == total
    and if due - owed_after(due, limits, minimum) == total {
      are_charged_in_turn(charges, due, limits, minimum)
    }
}

// Charges each card in turn, up to its limit, and passes over one that would pay less than the
// minimum.
fn charge_in_turn(due: Amount, limits: [Amount], minimum: Amount) -> List<Amount> {
  claim are_within_bounds(result, limits, minimum)
  claim result.sum(charge => charge.units) == due.units - owed_after(due.units, limits, minimum)
  claim are_charged_in_turn(result, due.units, limits, minimum)

  var charges = List<Amount>(), owed = due
  for at, limit in limits {
    invariant owed.units == owed_after(due.units, limits[..at], minimum)

    offer = min(owed, limit)
    charge: Amount = if offer < minimum { 0 } else { offer }
    charges.push(charge)
    owed -= charge
  }

  charges
}

// Looks for an order in which the cards pay all that's due, given their limits from the highest
// down. It's enough to try each run of neighbors, with the highest of them paying last: moving a
// run down by one card can't take that last charge from below the minimum to above its limit.
fn charge_in_full(due: Amount, limits: [Amount], minimum: Amount) -> List<Amount>? {
  proved require due > 0 and is_falling(limits)

  claim (result is not none) == some_run_pays_all(due.units, limits, minimum)
  claim if result is some(charges) {
    are_within_bounds(charges, limits, minimum) and charges.sum(charge => charge.units) == due.units
  }

  var charges = List<Amount>.filled(limits.size, 0), first = 0, owed: Money = due
  for at, limit in limits {
    invariant 0 <= first <= at and owed > 0 and charges.size == limits.size
    invariant every i in 0..limits.size {
      charges[i] == if first <= i < at { limits[i] } else { 0 }
    }

    invariant owed.units == due.units - charges.sum(charge => charge.units)
    invariant owed.units == due.units - (sum_before(limits, at) - sum_before(limits, first))

    // A run that was given up only gets worse as it grows, so none that works has been missed.
    invariant every start in 0..first {
      due.units - (sum_before(limits, at) - sum_before(limits, start + 1)) < minimum.units
    }

    invariant every last in 0..at {
      every start in 0..=last { not run_pays_all(due.units, limits, minimum, start, last) }
    }

    proof sums_grow(limits)
    if limit < minimum { return none }
    charges[at] = limit
    owed -= limit
    if owed > 0 { continue }

    owed += charges[first]
    if owed >= minimum {
      charges[first] = owed
      return charges
    }

    charges[first] = 0
    first += 1
  }

  none
}

// What the cards pay if nothing but their limits, given from the highest down, decides their order.
// Cash that would finish the sale is left to do so. Otherwise a cent more that's due could move the
// sale from rounded cash to the cards and cost less, and the new receipt could be the dearer one.
fn charge_by_rank(due: Amount, limits: [Amount], minimum: Amount, cash: Cash) -> List<Amount> {
  proved require is_falling(limits)

  claim are_within_bounds(result, limits, minimum)
  claim result.sum(charge => charge.units) == total_by_rank(due.units, limits, minimum, cash)

  charges = charge_in_turn(due, limits, minimum)
  if pay_cash(due - charges.sum(), cash).left_to_pay == 0 { return charges }
  charge_in_full(due, limits, minimum) else charges
}

// Returns each card's charge, in the order scanned.
pub fn charge_cards(due: Amount, cards: [Card], minimum: Amount, cash: Cash) -> List<Amount> {
  claim are_charged_correctly(result, due.units, cards, minimum, cash)

  limits = cards.map(card => card.limit)
  scanned = charge_in_turn(due, limits, minimum)

  // This only saves the sorting. With no minimum, every order gives the same total.
  proof every_order_pays_the_same(due.units, cards, cash)
  if minimum == 0 { return scanned }

  order = List.filled_by(limits.size, at => at).sorted_by(at => -limits[at].units)
  proof order_ranks_the_limits(order, limits)
  ranked = charge_by_rank(due, order.map(at => limits[at]), minimum, cash)
  if ranked.sum() == scanned.sum() { return scanned }

  var charges = List<Amount>.filled(limits.size, 0)
  for rank, at in order {
    invariant are_within_bounds(charges, limits, minimum)
    invariant every later in rank..order.size { charges[order[later]] == 0 }
    invariant charges.sum(charge => charge.units) == ranked[..rank].sum(charge => charge.units)

    charges[at] = ranked[rank]
  }

  charges
}

// What the rule comes to with no minimum: each card pays what the limits of the cards scanned
// before it leave, up to its own.
pub proof fn without_a_minimum(charges: [Amount], due: Int, cards: [Card], cash: Cash) {
  require cards.size <= Size.max_items()  // This is true of any list that code can hold.
  require due >= 0 and are_charged_correctly(charges, due, cards, 0, cash)

  claim charges.size == cards.size and every at, card in cards {
    charges[at].units
      == min(card.limit.units, max(due - cards[..at].sum(earlier => earlier.limit.units), 0))
  }

  claim charges.sum(charge => charge.units) == min(due, cards.sum(card => card.limit.units))

  every_order_pays_the_same(due, cards, cash)
  limits_are_used_up(due, limits_of(cards))
}

// The cards rank the same in any order of scanning, so they pay the same in all.
pub proof fn order_is_ignored(a: [Card], b: [Card]) {
  require is_permutation(a, b)

  claim identical(highest_first(limits_of(a)), highest_first(limits_of(b)))

  permutation_map(a, b, card => card.limit)
  permutation_transitive(highest_first(limits_of(a)), limits_of(a), limits_of(b))
  only_one_ranking(highest_first(limits_of(a)), limits_of(b))
}

// Cards and rounded cash never take more for a smaller sum.
pub proof fn owing_less_costs_no_more(
  less: Int,
  more: Int,
  cards: [Card],
  minimum: Amount,
  cash: Cash,
  for_less: CashPayment,
  for_more: CashPayment,
) {
  require 0 <= less <= more and minimum.units % cash.coin.units == 0
  require for_less.handed_over == cash.amount and for_more.handed_over == cash.amount
  require is_taken_correctly(for_less, less - card_total(less, cards, minimum, cash), cash.coin)
  require is_taken_correctly(for_more, more - card_total(more, cards, minimum, cash), cash.coin)

  claim less + for_less.rounding.units <= more + for_more.rounding.units

  less_is_charged(less, more, highest_first(limits_of(cards)), minimum)
}
