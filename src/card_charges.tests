import random
import ./samples { visa }

const no_cash = Cash { amount: 0, coin: 0.05 }

test "cards are charged in turn, and never for more than is due" {
  expect charge_cards(7.03, [visa(5), visa(5), visa(5)], 0, no_cash) == [5, 2.03, 0]
  expect charge_cards(7.03, [visa(5)], 0, no_cash) == [5]
}

// What cards with these limits are charged, where the minimum is 5.00.
fn charged(due: Amount, limits: [Amount], cash: Amount = 0) -> List<Amount> {
  charge_cards(due, limits.map(limit => visa(limit)), 5, Cash { amount: cash, coin: 0.05 })
}

test "a card is charged at least the minimum, or nothing" {
  expect charged(5, [50]) == [5]
  expect charged(4.99, [50, 50]) == [0, 0]
  expect charged(12.40, [3, 50]) == [0, 12.40]
  expect charged(20, [0, 8, 50, 50]) == [0, 8, 12, 0]
}

test "a card doesn't hold back to help another reach the minimum" {
  expect charged(12, [8, 8]) == [8, 0]
}

test "a card isn't charged if that strands a remainder that another order would pay" {
  expect charged(8, [50, 5], cash: each(0, 10)) == [8, 0]
  expect charged(8, [5, 50], cash: each(0, 10)) == [0, 8]
  expect charged(11, [7, 9, 9]) == [0, 9, 0]
}

test "the highest limit goes last if only that pays everything" {
  expect charged(12, [6, 10]) == [6, 6]
  expect charged(12, [10, 6]) == [6, 6]
  expect charged(12, [10, 6], cash: 1) == [6, 6]
  expect charged(14, [10, 3, 6, 9.50]) == [0, 0, 6, 8]
}

// If the cards paid all of 11.04, that would cost less than 11.03 does in a card and rounded cash.
test "cash that finishes the sale after the highest limit does so in any order" {
  expect charged(each(11.03, 11.04), [6.04, 10], cash: 2) == [0, 10]
}

test "the largest limits don't overflow" {
  most = Money.units(Int.max_value())
  expect charged(most, [most - 1, most - 1, 6]) == [0, most - 6, 6]
  expect charged(1, [most, most, most]) == [0, 0, 0]
}

// A slow model, in cents, of one order of the cards. Each pays what's owed, up to its limit, or is
// passed over if that's less than the minimum.
fn model(due: Int, limits: [Int], minimum: Int) -> List<Int> {
  [limit, ..] = limits else return []
  charge = if due < minimum or limit < minimum { 0 } else { min(due, limit) }
  [charge] + model(due - charge, limits[1..], minimum)
}

fn every_order(count: Int) -> List<List<Int>> {
  if count == 0 { return [[]] }
  every_order(count - 1).flat_map(order => {
    List.filled_by(count, at => order[..at] + [count - 1] + order[at..])
  })
}

// Returns whether the model's total depends on the order of the cards.
fn check_every_order(due: Int, limits: [Int], minimum: Int, cash: Cash) -> Bool {
  orders = every_order(limits.size)
  outcomes = orders.map(order => {
    var charges = List.filled(limits.size, 0)
    for turn, charge in model(due, order.map(at => limits[at]), minimum) {
      charges[order[turn]] = charge
    }

    charges
  })

  most = outcomes.map(charges => charges.sum()).max() else panic("there's at least one order")
  highest_first = model(due, limits.sorted().reversed(), minimum).sum()
  is_finished = pay_cash(Money.units(due - highest_first), cash).left_to_pay == 0
  total = if is_finished { highest_first } else { most }

  for number, order in orders {
    cards = order.map(at => visa(Money.units(limits[at])))
    var charges = List.filled(limits.size, 0)
    for turn, charge in charge_cards(Money.units(due), cards, Money.units(minimum), cash) {
      charges[order[turn]] = charge.units
    }

    expect charges.sum() == total and outcomes.has(charges)
    if outcomes[number].sum() == total { expect charges == outcomes[number] }
  }

  outcomes.any(charges => charges.sum() != most)
}

test "cards pay as some order does, leave no more than any, and keep the order scanned if they can" {
  var rng = random.new(8), mattered = 0
  for _ in 0..3000 {
    var limits = List<Int>()
    for _ in 0..rng.below(6) { limits.push(rng.below(20)) }
    cash = Cash { amount: Money.units(3 * rng.below(3)), coin: 0.03 }
    if check_every_order(rng.below(45), limits, 3 * rng.below(5), cash) { mattered += 1 }
  }

  expect mattered >= 200
}
