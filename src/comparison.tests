import ./samples { dairy, grocery, milk_and_bread, visa }

fn overcharge(sale: Basket) -> Amount { Comparison.of(sale, 0.05, card_minimum: 0).overcharge() }

test "the overcharge is what the unused voucher could have paid" {
  vouchers = [grocery(3), dairy(2)]
  expect overcharge(milk_and_bread(vouchers)) == 2
  expect overcharge(milk_and_bread(vouchers, cash: 10)) == 2
  expect overcharge(milk_and_bread(vouchers, bread_price: 0.50, cash: 10)) == 0.50
}

test "a lucky order costs nothing" {
  expect overcharge(milk_and_bread([dairy(2), grocery(3)], cash: 10)) == 0
}

test "cash rounding can add to the overcharge, or hide it" {
  vouchers = [grocery(3), dairy(0.01)]
  expect overcharge(milk_and_bread(vouchers, bread_price: 4.03, cash: 10)) == 0.05
  expect overcharge(milk_and_bread(vouchers, bread_price: 4.02, cash: 10)) == 0
}

test "cash that can't be made from coins is refused" {
  expect overcharge(milk_and_bread([grocery(3), dairy(2)], cash: 10.01)) fails Refusal.uneven_cash
}

// The old receipt has 11.04 due and the new one 11.03, and only the first could all go on the
// cards.
test "a card minimum doesn't make the new receipt the dearer one" {
  limits: [Amount; 2] = each([6.04, 10], [10, 6.04])
  var sale = milk_and_bread([grocery(3), dairy(0.01)], bread_price: 11.04, cash: each(1.05, 5))
  sale.cards = limits.map(limit => visa(limit))
  compared = Comparison.of(sale, 0.05, 5)
  expect compared.voucher_shortfall() == 0.01 and compared.overcharge() == 0
}
