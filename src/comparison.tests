import ./basket { Item }
import ./samples { dairy, grocery, visa }

// The grocery voucher goes to the milk, so the dairy voucher is lost under the old routine.
fn sale(dairy_value: Amount, bread_price: Amount, cash: Amount) -> Basket {
  Basket {
    id: "7",
    items: [
      Item { name: "Milk", category: "dairy", price: 3 },
      Item { name: "Bread", category: "bakery", price: bread_price },
    ],
    vouchers: [grocery(3), dairy(dairy_value)],
    cash,
  }
}

fn overcharge(sale: Basket) -> Amount { Comparison.of(sale, 0.05).overcharge() }

test "the overcharge is what the lost voucher could have paid" {
  expect overcharge(sale(2, 4, cash: 0)) == 2
  expect overcharge(sale(2, 4, cash: 10)) == 2
  expect overcharge(sale(2, 0.50, cash: 10)) == 0.50
}

test "a lucky order costs nothing" {
  expect overcharge(Basket { ..sale(2, 4, cash: 10), vouchers: [dairy(2), grocery(3)] }) == 0
}

test "cash rounding can add to the overcharge, or hide it" {
  expect overcharge(sale(0.01, 4.03, cash: 10)) == 0.05
  expect overcharge(sale(0.01, 4.02, cash: 10)) == 0
}

test "cash that can't be made from coins is refused" {
  expect overcharge(sale(2, 4, cash: 10.01)) fails Refusal.uneven_cash
}

// The old receipt has 11.04 due and the new one 11.03, and only the first could all go on the
// cards.
test "a card minimum doesn't make the new receipt the dearer one" {
  limits: [Amount; 2] = each([6.04, 10], [10, 6.04])
  cards = limits.map(limit => visa(limit))
  basket = Basket { ..sale(0.01, 11.04, cash: each(1.05, 5)), cards }
  compared = Comparison.of(basket, 0.05, 5)
  expect compared.voucher_shortfall() == 0.01 and compared.overcharge() == 0
}
