// Cards and cash, which pay whatever the vouchers leave.
import ./basket { Card }
import ./money { Amount, Money }

// The smallest coin, which is what cash is rounded to.
pub type Coin = Money where it > 0

pub data Cash { amount: Amount, coin: Coin } where amount.units % coin.units == 0

pub data CashPayment {
  handed_over: Amount,
  rounding: Money,  // added to what was owed
  change: Amount,
  left_to_pay: Amount,
}

// Charges each card in turn, up to its limit, and returns the charges.
pub fn charge_cards(due: Amount, cards: [Card]) -> List<Amount> {
  claim result.size == cards.size
  claim every at, card in cards { result[at] <= card.limit }
  claim result.sum(charge => charge.units) == min(due.units, cards.sum(card => card.limit.units))

  var charges = List<Amount>(), owed = due
  for card in cards {
    charge = min(owed, card.limit)
    charges.push(charge)
    owed -= charge
  }

  charges
}

// What to add to reach the nearest whole number of coins. A tie goes up.
fn rounding_for(owed: Amount, coin: Coin) -> Money {
  claim (owed.units + result.units) % coin.units == 0
  claim -coin.units < 2 * result.units <= coin.units

  below = Money.units(owed.units % coin.units)
  above = coin - below
  if below < above { -below } else { above }
}

// Only cash that finishes the sale is rounded. Otherwise the rest stays exact, as a card may pay
// it.
pub fn pay_cash(owed: Amount, cash: Cash) -> CashPayment {
  claim result.handed_over == cash.amount
  claim cash.amount - result.change - result.rounding + result.left_to_pay == owed
  claim result.change <= cash.amount
  claim result.left_to_pay == 0 or (result.change == 0 and result.rounding == 0)
  claim -cash.coin.units < 2 * result.rounding.units <= cash.coin.units
  claim if cash.amount == 0 { result.left_to_pay == owed }

  rounding = rounding_for(owed, cash.coin)
  surplus = cash.amount - owed
  if cash.amount == 0 or surplus < rounding {
    return CashPayment { handed_over: cash.amount, rounding: 0, change: 0, left_to_pay: -surplus }
  }

  CashPayment { handed_over: cash.amount, rounding, change: surplus - rounding, left_to_pay: 0 }
}
