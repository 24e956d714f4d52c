// Cards and cash, which pay whatever the vouchers leave.
import ./basket { Card }
import ./money { Amount, Money }

// The smallest coin, which is what cash is rounded to.
pub type Coin = Money where it > 0

pub data Cash { amount: Amount, coin: Coin } where amount.units % coin.units == 0

pub data CashPayment {
  handed_over: Amount,
  rounding: Money,  // added to what was owed
  change: Amount,
  left_to_pay: Amount,
}

// Each card pays what the limits of the cards before it leave, up to its own.
pub spec fn are_charged_in_turn(charges: [Amount], due: Int, cards: [Card]) -> Bool {
  charges.size == cards.size and every at, card in cards {
    charges[at].units
      == min(card.limit.units, max(due - cards[..at].sum(earlier => earlier.limit.units), 0))
  }
}

// Each card pays nothing, or from the minimum up to its limit.
pub spec fn are_within_bounds(charges: [Amount], limits: [Amount], minimum: Amount) -> Bool {
  charges.size == limits.size
    and every at, limit in limits { charges[at] == 0 or minimum <= charges[at] <= limit }
}

// A tie goes up.
pub spec fn is_nearest_in_coins(cents: Int, owed: Int, coin: Coin) -> Bool {
  cents % coin.units == 0 and -coin.units < 2 * (cents - owed) <= coin.units
}

// Cash is enough if it's short by less than half a coin, as that much is rounded away.
pub spec fn is_enough(handed_over: Amount, owed: Int, coin: Coin) -> Bool {
  handed_over > 0 and 2 * (owed - handed_over.units) < coin.units
}

// Cash that's enough finishes the sale, and the register keeps the nearest whole number of coins to
// what's owed. Otherwise it keeps all of the cash, and the rest stays exact.
pub spec fn is_taken_correctly(payment: CashPayment, owed: Int, coin: Coin) -> Bool {
  kept = payment.handed_over.units - payment.change.units
  if is_enough(payment.handed_over, owed, coin) {
    payment.left_to_pay == 0
      and is_nearest_in_coins(kept, owed, coin)
      and payment.rounding.units == kept - owed
  } else {
    payment.change == 0 and payment.rounding == 0 and payment.left_to_pay.units == owed - kept
  }
}

// Charges each card in turn, up to its limit, and passes over one that would pay less than the
// minimum.
fn charge_in_turn(due: Amount, limits: [Amount], minimum: Amount) -> List<Amount> {
  claim are_within_bounds(result, limits, minimum)
  claim result.sum(charge => charge.units) <= due.units

  var charges = List<Amount>(), owed = due
  for limit in limits {
    offer = min(owed, limit)
    charge: Amount = if offer < minimum { 0 } else { offer }
    charges.push(charge)
    owed -= charge
  }

  charges
}

// Looks for an order in which the cards pay all that's due, given their limits from the highest
// down. It's enough to try each run of neighbors, with the highest of them paying last: moving a
// run down by one card can't take that last charge from below the minimum to above its limit.
fn charge_in_full(due: Amount, limits: [Amount], minimum: Amount) -> List<Amount>? {
  claim if result is some(charges) {
    are_within_bounds(charges, limits, minimum) and charges.sum(charge => charge.units) == due.units
  }

  var charges = List<Amount>.filled(limits.size, 0), first = 0, owed: Money = due
  for at, limit in limits {
    if limit < minimum { return none }
    charges[at] = limit
    owed -= limit
    if owed > 0 { continue }

    owed += charges[first]
    if owed >= minimum {
      charges[first] = owed
      return charges
    }

    charges[first] = 0
    first += 1
  }

  none
}

// What the cards pay if nothing but their limits, given from the highest down, decides their order.
// Cash that would finish the sale is left to do so. Otherwise a cent more that's due could move the
// sale from rounded cash to the cards and cost less, and the new receipt could be the dearer one.
fn charge_by_rank(due: Amount, limits: [Amount], minimum: Amount, cash: Cash) -> List<Amount> {
  charges = charge_in_turn(due, limits, minimum)
  if pay_cash(due - charges.sum(), cash).left_to_pay == 0 { return charges }
  charge_in_full(due, limits, minimum) else charges
}

// Returns each card's charge. One order of the cards can strand a remainder below the minimum where
// another doesn't, and what's left to pay mustn't depend on scanning. So the limits alone decide
// the total, and the order scanned is kept whenever it gives that total.
pub fn charge_cards(due: Amount, cards: [Card], minimum: Amount, cash: Cash) -> List<Amount> {
  claim are_within_bounds(result, cards.map(card => card.limit), minimum)
  claim if minimum == 0 {
    result.sum(charge => charge.units) == min(due.units, cards.sum(card => card.limit.units))
      and are_charged_in_turn(result, due.units, cards)
  }

  limits = cards.map(card => card.limit)
  scanned = charge_in_turn(due, limits, minimum)
  if minimum == 0 { return scanned }  // Every order gives the same total.

  order = List.filled_by(limits.size, at => at).sorted_by(at => -limits[at].units)
  ranked = charge_by_rank(due, order.map(at => limits[at]), minimum, cash)
  if ranked.sum() == scanned.sum() { return scanned }

  var charges = List<Amount>.filled(limits.size, 0)
  for rank, at in order { charges[at] = ranked[rank] }
  charges
}

// What to add to reach the nearest whole number of coins. A tie goes up.
fn rounding_for(owed: Amount, coin: Coin) -> Money {
  claim (owed.units + result.units) % coin.units == 0
  claim -coin.units < 2 * result.units <= coin.units

  below = Money.units(owed.units % coin.units)
  above = coin - below
  if below < above { -below } else { above }
}

// Only cash that finishes the sale is rounded. Otherwise the rest stays exact, as a card may pay
// it.
pub fn pay_cash(owed: Amount, cash: Cash) -> CashPayment {
  claim result.handed_over == cash.amount
  claim cash.amount - result.change - result.rounding + result.left_to_pay == owed
  claim result.change <= cash.amount
  claim result.left_to_pay == 0 or (result.change == 0 and result.rounding == 0)
  claim -cash.coin.units < 2 * result.rounding.units <= cash.coin.units
  claim if cash.amount == 0 { result.left_to_pay == owed }
  claim is_taken_correctly(result, owed.units, cash.coin)
  claim result.change.units % cash.coin.units == 0

  rounding = rounding_for(owed, cash.coin)
  surplus = cash.amount - owed
  if cash.amount == 0 or surplus < rounding {
    return CashPayment { handed_over: cash.amount, rounding: 0, change: 0, left_to_pay: -surplus }
  }

  CashPayment { handed_over: cash.amount, rounding, change: surplus - rounding, left_to_pay: 0 }
}
