import random
import ./basket { Basket, Item }
import ./cash_payment { Coin }
import ./money { Amount }
import ./printed { PrintedReceipt, Row }
import ./samples { DrawnBasket, DrawnLine, DrawnVoucher, FewCents, dairy, grocery, visa }

test "both receipts show every payment" {
  sale = Basket {
    id: "7",
    items: [
      Item { name: "Milk", category: "dairy", price: 1.50, quantity: 2 },
      Item { name: "Bread", category: "bakery", price: 4.02 },
    ],
    vouchers: [grocery(3), dairy(2)],
    cards: [visa(1)],
    cash: 2,
  }

  expect receipts("7", Comparison.of(sale, 0.05, card_minimum: 0)) == """
    Basket 7

    Old receipt
      Milk x2                     3.00
      Bread                       4.02
      Total                       7.02
      Voucher 1 (Grocery)        -3.00
        for Milk x2        3.00
      Voucher 2 (Dairy)           0.00
        unused             2.00
      Card (Visa)                -1.00
      Cash rounding               0.00
      Cash                       -2.00
      Change                      0.00
      Left to pay                 1.02

    New receipt
      Milk x2                     3.00
      Bread                       4.02
      Total                       7.02
      Voucher 1 (Grocery)        -3.00
        for Milk x2        1.00
        for Bread          2.00
      Voucher 2 (Dairy)          -2.00
        for Milk x2        2.00
      Card (Visa)                -1.00
      Cash rounding              -0.02
      Cash                       -2.00
      Change                      1.00
      Left to pay                 0.00

    """
}

test "a name can't add a line to a receipt, or control the terminal" {
  item = Item { name: "Milk\n  Total", category: "dairy", price: 1 }
  text = receipts("7\r", Comparison.of(Basket { id: "7\r", items: [item] }, 0.05, card_minimum: 0))
  expect text.starts_with("Basket 7�\n") and text.contains("Milk�  Total")
}

fn last_amount(row: Str) -> Money {
  Money.read(row.words().last() else "") else panic("a row ends with an amount")
}

test "the printed figures add up" (
  lines: List<DrawnLine>,
  vouchers: List<DrawnVoucher>,
  limits: List<FewCents>,
  coins: FewCents,
) {
  sale = Basket {
    id: "7",
    items: lines.map(drawn => drawn.item()),
    vouchers: vouchers.map(drawn => drawn.voucher()),
    cards: limits.map(cents => visa(Money.units(cents))),
    cash: Money.units(5 * coins),
  }

  var running: Money = 0, balanced = 0
  for row in receipts("7", Comparison.of(sale, 0.05, card_minimum: 0)).lines() {
    if row.starts_with("  Total") {
      expect last_amount(row) == running and running.units == lines.sum(drawn => Int(drawn.cents))
    } else if row.starts_with("  Left to pay") {
      expect last_amount(row) == running
      running = 0
      balanced += 1
    } else if row.starts_with("  ") and not row.starts_with("    ") {
      running += last_amount(row)
    }
  }

  expect balanced == 2
}

fn label_of(item: Item) -> Text {
  if item.quantity > 1 { "{item.name} x{item.quantity}" } else { item.name }
}

// What a customer could check with just the basket and the printed receipt.
fn check_against_basket(rows: PrintedReceipt, sale: Basket) {
  expect rows.goods.map(row => row.label) == sale.items.map(item => label_of(item))
  expect rows.total == rows.goods.sum(row => row.amount)
  expect rows.cards.map(row => row.label) == sale.cards.map(card => "Card ({card.name})")
  expect rows.cash == sale.cash

  expect rows.vouchers.size == sale.vouchers.size
  for at, voucher in sale.vouchers {
    shown = rows.vouchers[at]
    expect shown.label == "Voucher {at + 1} ({voucher.name})"
    expect shown.spent.sum(row => row.amount) == shown.paid
    expect shown.paid + shown.unused + shown.lost + shown.handed_back == voucher.value
    expect if voucher.paper { shown.unused == 0 } else { shown.lost + shown.handed_back == 0 }

    eligible = sale.items.filter(item => {
      voucher.covers.has(item.category) and not voucher.excludes.has(item.name)
    })

    for row in shown.spent {
      expect row.amount > 0 and eligible.any(item => label_of(item) == row.label)
    }
  }

  for row in rows.goods { expect rows.unpaid(row.label) >= 0 }
}

// The claims are about the receipt, so they reach its rows only if those have the same figures.
fn check_against_receipt(rows: PrintedReceipt, receipt: Receipt, sale: Basket) {
  paid = receipt.allocation
  expect rows.goods.map(row => row.amount) == paid.lines.map(line => Money(line.amount))
  for at, shown in rows.vouchers {
    own = paid.shares.filter(share => share.voucher == at)
    expect shown.spent
      == own.map(share => Row { label: label_of(sale.items[share.line]), amount: share.amount })
  }

  expect rows.cards.map(row => row.amount) == receipt.charges.map(charge => Money(charge))
  expect (rows.rounding, rows.change, rows.left_to_pay)
    == (receipt.cash.rounding, receipt.cash.change, receipt.cash.left_to_pay)
}

fn check_cards(rows: PrintedReceipt, sale: Basket, minimum: Amount) {
  var owed = rows.total - rows.vouchers.sum(shown => shown.paid)
  var minimums = List<(Size, Money)>(), others_first = List<Size>()
  for at, card in sale.cards {
    charge = rows.cards[at].amount
    expect charge == 0 or minimum <= charge <= card.limit
    if charge == 0 and min(owed, card.limit) > 0 {
      if card.limit >= minimum and owed >= minimum {
        others_first.push(at)
      } else {
        minimums.push((at, minimum))
      }
    }

    owed -= charge
  }

  expect rows.minimums == minimums and rows.others_first == others_first
  if minimum == 0 {
    expect rows.minimums.is_empty() and rows.others_first.is_empty()
  }

  // A card that was scanned later really did go first.
  for at in rows.others_first { expect rows.cards[at + 1..].any(row => row.amount > 0) }
}

// Returns the old receipt and the new one.
fn check_rows(sale: Basket, coin: Coin, minimum: Amount = 0) -> (PrintedReceipt, PrintedReceipt) {
  compared = Comparison.of(sale, coin, minimum)
  (old_rows, new_rows) = printed.read_receipts(receipts("7", compared))
  check_against_basket(old_rows, sale)
  check_against_basket(new_rows, sale)
  check_against_receipt(old_rows, compared.old_receipt, sale)
  check_against_receipt(new_rows, compared.new_receipt, sale)
  check_cards(old_rows, sale, minimum)
  check_cards(new_rows, sale, minimum)

  // Only the new register hands paper back, and just when it paid nothing.
  expect old_rows.vouchers.all(shown => shown.handed_back == 0)
  for shown in new_rows.vouchers {
    expect if shown.paid == 0 { shown.lost == 0 } else { shown.handed_back == 0 }
  }

  (old_rows, new_rows)
}

test "each row names the right goods or payment, and the right amount" (drawn: DrawnBasket) {
  _ = check_rows(drawn.basket(), drawn.coin())
}

test "each row is right when vouchers only just cover the basket" {
  for drawn in samples.close_baskets(300) { _ = check_rows(drawn.basket(), drawn.coin()) }
}

test "each row is right when some vouchers are paper" {
  var rng = random.new(4)
  for drawn in samples.close_baskets(300) {
    _ = check_rows(samples.with_paper(drawn.basket(), edit rng), drawn.coin())
  }
}

test "each row is right with a card minimum, which changes no voucher's rows" {
  var rng = random.new(9), passed_over = 0, charged = 0
  for drawn in samples.close_baskets(300) {
    sale = samples.with_cards(samples.with_paper(drawn.basket(), edit rng), edit rng)
    (old_rows, new_rows) = check_rows(sale, drawn.coin(), drawn.coin() * rng.between(1, 3))
    (old_plain, new_plain) = check_rows(sale, drawn.coin())
    expect old_rows.vouchers == old_plain.vouchers and new_rows.vouchers == new_plain.vouchers
    expect new_rows.cost() <= old_rows.cost()
    passed_over += new_rows.minimums.size
    charged += new_rows.cards.count(row => row.amount > 0)
  }

  expect passed_over >= 100 and charged >= 100
}

test "the reason under a card is true, for any three small limits" {
  var others_first = 0
  for due in 0..=10 {
    for number in 0..7 * 7 * 7 {
      limits = [number / 49, number / 7 % 7, number % 7]
      sale = Basket {
        id: "7",
        items: [Item { name: "Soap", category: "household", price: Money.units(due) }],
        cards: limits.map(cents => visa(Money.units(cents))),
      }

      (_, new_rows) = check_rows(sale, 0.01, 0.03)
      others_first += new_rows.others_first.size
    }
  }

  expect others_first >= 100
}
