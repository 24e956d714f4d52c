// Returns the rounding, the change and what's left to pay.
fn outcome(owed: Amount, amount: Amount, coin: Coin = 0.05) -> (Money, Money, Money) {
  payment = pay_cash(owed, Cash { amount, coin })
  (payment.rounding, payment.change, payment.left_to_pay)
}

test "cash is rounded to the nearest coin" {
  expect outcome(4.00, 5) == (0, 1, 0)
  expect outcome(4.02, 5) == (-0.02, 1, 0)
  expect outcome(4.03, 5) == (0.02, 0.95, 0)
  expect outcome(4.03, 5, coin: 0.01) == (0, 0.97, 0)
}

test "a tie goes up" { expect outcome(4.05, 5, coin: 0.10) == (0.05, 0.90, 0) }

test "cash that covers the rounded amount finishes the sale" {
  expect outcome(5.02, 5) == (-0.02, 0, 0)
  expect outcome(0.02, 5) == (-0.02, 5, 0)
}

test "nothing is rounded when cash falls short, or there's none" {
  expect outcome(5.03, 5) == (0, 0, 0.03)
  expect outcome(0.02, 0) == (0, 0, 0.02)
}

test "cash that isn't needed all comes back" { expect outcome(0, 5) == (0, 5, 0) }

test "rounding the largest amount doesn't overflow" {
  most = Money.units(Int.max_value())
  expect outcome(most, 1, coin: 0.10) == (0, 0, most - 1)
  expect outcome(most, most, coin: most) == (0, 0, 0)
}

test "every small case agrees with counting coins" {
  for coin in 1..=10 {
    for owed in 0..=40 {
      var price = 0
      while (price + coin - owed).abs() <= (price - owed).abs() { price += coin }
      for cash in coin..=50 by coin {
        (rounding, change, left) = outcome(Money.units(owed), Money.units(cash), Money.units(coin))
        expected = if cash >= price { (price - owed, cash - price, 0) } else { (0, 0, owed - cash) }
        expect (rounding.units, change.units, left.units) == expected
      }
    }
  }
}
