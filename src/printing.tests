import ./basket { Basket, Card, Item }
import ./samples { DrawnLine, DrawnVoucher, FewCents, dairy, grocery }

test "both receipts show every payment" {
  sale = Basket {
    id: "7",
    items: [
      Item { name: "Milk", category: "dairy", price: 1.50, quantity: 2 },
      Item { name: "Bread", category: "bakery", price: 4.02 },
    ],
    vouchers: [grocery(3), dairy(2)],
    cards: [Card { name: "Visa", limit: 1 }],
    cash: 2,
  }

  expect receipts("7", Comparison.of(sale, 0.05)) == """
    Basket 7

    Old receipt
      Milk x2                     3.00
      Bread                       4.02
      Total                       7.02
      Voucher 1 (Grocery)        -3.00
        for Milk x2        3.00
      Voucher 2 (Dairy)           0.00
        unused             2.00
      Card (Visa)                -1.00
      Cash rounding               0.00
      Cash                       -2.00
      Change                      0.00
      Left to pay                 1.02

    New receipt
      Milk x2                     3.00
      Bread                       4.02
      Total                       7.02
      Voucher 1 (Grocery)        -3.00
        for Milk x2        1.00
        for Bread          2.00
      Voucher 2 (Dairy)          -2.00
        for Milk x2        2.00
      Card (Visa)                -1.00
      Cash rounding              -0.02
      Cash                       -2.00
      Change                      1.00
      Left to pay                 0.00

    """
}

test "a name can't add a line to a receipt, or control the terminal" {
  item = Item { name: "Milk\n  Total", category: "dairy", price: 1 }
  text = receipts("7\r", Comparison.of(Basket { id: "7\r", items: [item] }, 0.05))
  expect text.starts_with("Basket 7�\n") and text.contains("Milk�  Total")
}

fn last_amount(row: Str) -> Money {
  Money.read(row.words().last() else "") else panic("a row ends with an amount")
}

test "the printed figures add up" (
  lines: List<DrawnLine>,
  vouchers: List<DrawnVoucher>,
  limits: List<FewCents>,
  coins: FewCents,
) {
  sale = Basket {
    id: "7",
    items: lines.map(drawn => drawn.item()),
    vouchers: vouchers.map(drawn => drawn.voucher()),
    cards: limits.map(cents => Card { name: "Visa", limit: Money.units(cents) }),
    cash: Money.units(5 * coins),
  }

  var running: Money = 0, balanced = 0
  for row in receipts("7", Comparison.of(sale, 0.05)).lines() {
    if row.starts_with("  Total") {
      expect last_amount(row) == running and running.units == lines.sum(drawn => Int(drawn.cents))
    } else if row.starts_with("  Left to pay") {
      expect last_amount(row) == running
      running = 0
      balanced += 1
    } else if row.starts_with("  ") and not row.starts_with("    ") {
      running += last_amount(row)
    }
  }

  expect balanced == 2
}
