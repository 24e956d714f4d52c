// Cash, which pays last, and is rounded to the smallest coin.
import ./money { Amount, Money }

// The smallest coin, which is what cash is rounded to.
pub type Coin = Money where it > 0

pub data Cash { amount: Amount, coin: Coin } where amount.units % coin.units == 0

pub data CashPayment {
  handed_over: Amount,
  rounding: Money,  // added to what was owed
  change: Amount,
  left_to_pay: Amount,
}

// A tie goes up.
pub spec fn is_nearest_in_coins(cents: Int, owed: Int, coin: Coin) -> Bool {
  cents % coin.units == 0 and -coin.units < 2 * (cents - owed) <= coin.units
}

// Cash is enough if it's short by less than half a coin, as that much is rounded away.
pub spec fn is_enough(handed_over: Amount, owed: Int, coin: Coin) -> Bool {
  handed_over > 0 and 2 * (owed - handed_over.units) < coin.units
}

// Cash that's enough finishes the sale, and the register keeps the nearest whole number of coins to
// what's owed. Otherwise it keeps all of the cash, and the rest stays exact.
pub spec fn is_taken_correctly(payment: CashPayment, owed: Int, coin: Coin) -> Bool {
  kept = payment.handed_over.units - payment.change.units
  if is_enough(payment.handed_over, owed, coin) {
    payment.left_to_pay == 0
      and is_nearest_in_coins(kept, owed, coin)
      and payment.rounding.units == kept - owed
  } else {
    payment.change == 0 and payment.rounding == 0 and payment.left_to_pay.units == owed - kept
  }
}

// What to add to reach the nearest whole number of coins. A tie goes up.
fn rounding_for(owed: Amount, coin: Coin) -> Money {
  claim (owed.units + result.units) % coin.units == 0
  claim -coin.units < 2 * result.units <= coin.units

  below = Money.units(owed.units % coin.units)
  above = coin - below
  if below < above { -below } else { above }
}

// Only cash that finishes the sale is rounded. Otherwise the rest stays exact, as a card may pay
// it.
pub fn pay_cash(owed: Amount, cash: Cash) -> CashPayment {
  claim result.handed_over == cash.amount
  claim is_taken_correctly(result, owed.units, cash.coin)

  rounding = rounding_for(owed, cash.coin)
  surplus = cash.amount - owed
  if cash.amount == 0 or surplus < rounding {
    return CashPayment { handed_over: cash.amount, rounding: 0, change: 0, left_to_pay: -surplus }
  }

  CashPayment { handed_over: cash.amount, rounding, change: surplus - rounding, left_to_pay: 0 }
}

pub proof fn cash_is_taken_one_way(a: CashPayment, b: CashPayment, owed: Int, coin: Coin) {
  require a.handed_over == b.handed_over
  require is_taken_correctly(a, owed, coin) and is_taken_correctly(b, owed, coin)

  claim a == b
}
