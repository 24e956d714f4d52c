import random
import ./basket { Basket, Item, Voucher }
import ./cash_payment { Coin }
import ./matching
import ./money { Money }
import ./old_register
import ./printed { PrintedReceipt, PrintedVoucher, Row, amount_for, read_amount }
import ./printing
import ./samples { DrawnBasket, Good, dairy, grocery, item, milk_and_bread, paper_dairy }
import ./summary { Summary }

fn explanation_of(compared: Comparison) -> Text {
  var totals = Summary()
  explain(compared, totals.add(compared))
}

fn explained(sale: Basket) -> List<Text> {
  explanation_of(Comparison.of(sale, 0.05, card_minimum: 0)).lines().map(line => "{line}")
}

test "an overcharge names the voucher that was in the way, and the one left unused" {
  expect explained(milk_and_bread([grocery(3), dairy(2)])) == [
    "The old routine demanded 2.00 more.",
    "  Voucher 1 (Grocery) spent 2.00 on Milk, which other vouchers could pay."
      + " It now spends 2.00 on Bread instead.",
    "  Voucher 2 (Dairy) had 2.00 to spare once its goods were paid for."
      + " It now spends 2.00 on Milk instead.",
  ]
}

test "a voucher can be both in the way and partly unused" {
  snack = Voucher { name: "Snack", value: 1, covers: ["bakery", "fruit"] }
  var sale = milk_and_bread([snack, grocery(4), dairy(1)], bread_price: 1)
  sale.items.push(item("Apples", "fruit", 5))
  expect explained(sale)[0] == "The old routine demanded 1.00 more."

  var larger = milk_and_bread([Voucher { ..snack, value: 5 }, grocery(4), dairy(2)], bread_price: 5)
  larger.items.push(item("Apples", "fruit", 5))
  expect explained(larger) == [
    "The old routine demanded 3.00 more.",
    "  Voucher 1 (Snack) spent 3.00 on Bread, which other vouchers could pay."
      + " It now spends 3.00 on Apples instead.",
    "  Voucher 2 (Grocery) spent 2.00 on Milk, which other vouchers could pay,"
      + " and had 1.00 to spare once its goods were paid for. It now spends 3.00 on Bread instead.",
    "  Voucher 3 (Dairy) had 2.00 to spare once its goods were paid for."
      + " It now spends 2.00 on Milk instead.",
  ]
}

test "a voucher that could never have been used isn't blamed" {
  expect explained(milk_and_bread([dairy(9), dairy(1), grocery(3)]))
    == ["The old routine demanded nothing more."]
}

test "cash rounding's part is explained" {
  larger = explained(milk_and_bread([grocery(3), dairy(0.01)], bread_price: 4.03, cash: 10))
  expect larger[0] == "The old routine demanded 0.05 more."
  expect larger[3] == "  Its vouchers paid 0.01 less, which cash rounding made 0.05."

  hidden = explained(milk_and_bread([grocery(3), dairy(0.01)], bread_price: 4.02, cash: 10))
  expect hidden[0] == "The old routine demanded nothing more."
  expect hidden[3] == "  Its vouchers paid 0.01 less, which cash rounding made 0.00."
}

test "a name can't add a line to the explanation" {
  expect explained(milk_and_bread([Voucher { ..grocery(3), name: "a\nb" }, dairy(2)])).size == 3
}

// The amounts that one voucher's sentence names.
data Reason { misspent: List<Row> = [], spare: Money = 0, moved: List<Row> = [] }

fn between(text: Str, start: Str, end: Str) -> Str? {
  (inside, after) = (try text.cut_text(start).1).cut_text(end)
  if after is none { none } else { inside }
}

// Reads a list such as "2.00 on Milk, 1.00 on Bread".
fn read_rows(text: Str) -> List<Row> {
  text.split_text(", ").map(part => {
    (amount, some(label)) = part.cut_text(" on ") else panic("each amount is on some goods")
    Row { label, amount: read_amount(amount) }
  })
}

fn read_reason(sentence: Str) -> Reason {
  Reason {
    misspent: between(sentence, " spent ", ", which other").map(text => read_rows(text)) else [],
    spare: between(sentence, " had ", " to spare").map(text => read_amount(text)) else 0,
    moved: between(sentence, "It now spends ", " instead.").map(text => read_rows(text)) else [],
  }
}

// Making the changes that the reason names turns the voucher's old rows into its new ones.
fn check_changes(reason: Reason, before: PrintedVoucher, after: PrintedVoucher) {
  expect reason.spare == max(after.paid - before.paid, 0)
  expect (reason.misspent + reason.moved).all(row => row.amount > 0)
  for row in before.spent + after.spent + reason.misspent + reason.moved {
    kept = amount_for(before.spent, row.label) - amount_for(reason.misspent, row.label)
    expect kept >= 0
    expect kept + amount_for(reason.moved, row.label) == amount_for(after.spent, row.label)
  }

  // "Instead" means on other goods.
  for row in reason.misspent { expect amount_for(reason.moved, row.label) == 0 }
}

fn check_wording(
  reason: Reason,
  voucher: Voucher,
  items: [Item],
  old_rows: PrintedReceipt,
  new_rows: PrintedReceipt,
) {
  // "Which other vouchers could pay": on the new receipt, they do.
  for row in reason.misspent {
    expect new_rows.unpaid(row.label) <= old_rows.unpaid(row.label)
  }

  // "To spare once its goods were paid for": none of them was left unpaid.
  if reason.spare == 0 { return }
  for at, goods in items {
    if voucher.covers.has(goods.category) and not voucher.excludes.has(goods.name) {
      expect old_rows.unpaid(old_rows.goods[at].label) == 0
    }
  }
}

// Checks the explanation against the two printed receipts, and returns its lines.
fn check_explanation(sale: Basket, coin: Coin) -> List<Text> {
  compared = Comparison.of(sale, coin, card_minimum: 0)
  (old_rows, new_rows) = printed.read_receipts(printing.receipts(sale.id, compared))
  lines = explanation_of(compared).lines().map(line => "{line}")

  extra = old_rows.cost() - new_rows.cost()
  demanded = if extra == 0 { "nothing" } else { extra.text() }
  var expected: List<Text> = ["The old routine demanded {demanded} more."]
  has_paper = sale.vouchers.any(voucher => voucher.paper)
  var spare: Money = 0
  for at, before in old_rows.vouchers {
    sentence = lines.first_where(line => line.starts_with("  {before.label} "))
    reason = sentence.map(text => read_reason(text)) else Reason {}
    check_changes(reason, before, new_rows.vouchers[at])
    check_wording(reason, sale.vouchers[at], sale.items, old_rows, new_rows)

    // Only paper can leave a voucher paying less than it did.
    relieved = max(before.paid - new_rows.vouchers[at].paid, 0)
    expect has_paper or relieved == 0
    spare += reason.spare - relieved
    if sentence is some(text) { expected.push(text) }
  }

  // What the vouchers had to spare, less what others were relieved of, is the whole overcharge,
  // apart from cash rounding.
  expect spare + old_rows.rounding - new_rows.rounding == extra
  if spare != extra {
    expected.push("  Its vouchers paid {spare} less, which cash rounding made {extra}.")
  }

  waste = old_rows.used_up() - new_rows.used_up()
  if waste > 0 {
    expected.push("The old routine wasted {waste} of voucher value.")
  }

  expect lines == expected
  if spare == 0 and not has_paper { expect lines.size == 1 }
  lines
}

test "an explanation agrees with the receipts, and adds up to the overcharge" (drawn: DrawnBasket) {
  _ = check_explanation(drawn.basket(), drawn.coin())
}

test "explanations agree with the receipts when vouchers only just cover the basket" {
  lines =
    samples.close_baskets(5000).flat_map(drawn => check_explanation(drawn.basket(), drawn.coin()))

  // Each kind of sentence was tried.
  for words in ["could pay. ", ") had ", ", and had ", "which cash rounding made"] {
    expect lines.count(line => line.contains(words)) >= 10
  }
}

test "explanations agree with the receipts when some vouchers are paper" {
  var rng = random.new(6)
  lines = samples.close_baskets(1000).flat_map(drawn => {
    check_explanation(samples.with_paper(drawn.basket(), edit rng), drawn.coin())
  })

  for ending in ["could pay.", "instead.", "of voucher value."] {
    expect lines.count(line => line.ends_with(ending)) >= 10
  }
}

// The numbers of the vouchers that an explanation names.
fn blamed(lines: [Text]) -> List<Text> { lines[1..].map(line => "{line.words().get(1) else ""}") }

// The first voucher could move from one carton to the other, by way of the bread.
test "a voucher isn't blamed for moving between two lines of the same goods" {
  items = [
    item("Milk", "dairy", 1),
    each(item("Milk", "dairy", 1), Item { ..item("Milk", "dairy", 0.50), quantity: 2 }),
    item("Bread", "bakery", 1),
    item("Apples", "fruit", 1),
    item("Soap", "household", 1),
    item("Gum", "sweets", 1),
  ]

  vouchers = [
    grocery(1),
    Voucher { name: "Fresh", value: 1, covers: ["dairy", "fruit"] },
    Voucher { name: "Home", value: 1, covers: ["bakery", "household"] },
    Voucher { name: "Snack", value: 1, covers: ["fruit", "sweets"] },
    dairy(1),
    Voucher { name: "Bakery", value: 1, covers: ["bakery"] },
  ]

  lines = explained(Basket { id: "7", items, vouchers })
  expect lines[0] == "The old routine demanded 2.00 more."
  expect blamed(lines) == ["2", "3", "4", "5", "6"]
}

// The first voucher pays for milk and the last for bread. Swapping them would gain nothing.
test "two vouchers aren't blamed for being the wrong way round" {
  items = [
    item("Milk", "dairy", 2),
    item("Apples", "fruit", 1),
    item("Soap", "household", 1),
    item("Bread", "bakery", 2),
  ]

  vouchers = [
    grocery(1),
    Voucher { name: "Snack", value: 1, covers: ["bakery", "fruit"] },
    Voucher { name: "Home", value: 1, covers: ["dairy", "household"] },
    dairy(1),
    Voucher { name: "Fruit", value: 1, covers: ["fruit"] },
    grocery(1),
  ]

  lines = explained(Basket { id: "7", items, vouchers })
  expect lines[0] == "The old routine demanded 2.00 more."
  expect blamed(lines) == ["2", "3", "4", "5"]
}

test "goods that were scanned twice are named once" {
  items = [item("Milk", "dairy", 1), item("Milk", "dairy", 2), item("Bread", "bakery", 3)]
  expect explained(Basket { id: "7", items, vouchers: [grocery(3), dairy(3)] })[2]
    == "  Voucher 2 (Dairy) had 3.00 to spare once its goods were paid for."
      + " It now spends 3.00 on Milk instead."
}

// Hebrew and Arabic names often have an invisible mark beside a number, to keep it in place.
test "a name with a direction mark reads as it does on the receipts" {
  items = [item("חלב 3%\u{200f}", "dairy", 1), item("Bread", "bakery", 1)]
  sale = Basket { id: "7\u{200e}", items, vouchers: [grocery(1), dairy(1)] }
  compared = Comparison.of(sale, 0.05, card_minimum: 0)
  expect printing.receipts(sale.id, compared).contains("for חלב 3% ")
  expect explanation_of(compared).contains("It now spends 1.00 on חלב 3% instead.")
  expect printing.receipts(sale.id, compared).starts_with("Basket 7\n")
}

test "an explanation tells apart goods that only share a name" {
  items = [item("Roll", "dairy", 1), item("Roll", "bakery", 1)]
  expect explained(Basket { id: "7", items, vouchers: [grocery(1), dairy(1)] })[1]
    == "  Voucher 1 (Grocery) spent 1.00 on Item 1 (Roll), which other vouchers could pay."
      + " It now spends 1.00 on Item 2 (Roll) instead."
}

test "a pack of four isn't taken for four single ones" {
  items = [Item { ..item("Yogurt", "dairy", 1), quantity: 4 }, item("Yogurt x4", "dairy", 4)]
  no_packs = Voucher { ..dairy(4), excludes: ["Yogurt x4"] }
  expect blamed(explained(Basket { id: "7", items, vouchers: [grocery(4), no_packs] }))
    == ["1", "2"]
}

// These can print the same as each other, or as another with its quantity or its number.
const lookalikes: List<Text> = [
  "Roll",
  "Roll x2",
  "Roll\u{200f}",
  "Roll\n",
  "Roll\t",
  "Item 1 (Roll)",
  "Bun",
]

fn with_lookalikes(take sale: Basket, edit rng: random.Rng) -> Basket {
  var names = Map<Text, Text>()
  for good in Good.all { names[good.name] = lookalikes[rng.below(lookalikes.size)] }
  for edit goods in sale.items { goods.name = names[goods.name] }
  for edit voucher in sale.vouchers { voucher.excludes = voucher.excludes.map(name => names[name]) }
  sale
}

test "whatever goods are called, different ones can be told apart, and are explained" {
  var rng = random.new(3)
  for drawn in samples.close_baskets(1000) {
    sale = with_lookalikes(drawn.basket(), edit rng)
    (rows, _) = printed.read_receipts(
      printing.receipts("7", Comparison.of(sale, drawn.coin(), card_minimum: 0))
    )
    for at, goods in sale.items {
      for other_at, other in sale.items {
        if rows.goods[at].label != rows.goods[other_at].label { continue }
        expect (goods.name, goods.category, goods.quantity)
          == (other.name, other.category, other.quantity)
      }
    }

    _ = check_explanation(sale, drawn.coin())
  }
}

test "a voucher that takes on nothing new isn't said to spend anything instead" {
  lines = [samples.milk(3), samples.bread(4)]
  vouchers = [grocery(80), paper_dairy(3)]
  scanned = old_register.spend_in_order(lines, vouchers)
  expect voucher_reasons(scanned, matching.spend_paper_first(scanned, [true, true])) == [
    "Voucher 1 (Grocery) spent 3.00 on Milk, which other vouchers could pay.",
    "Voucher 2 (Dairy) had 3.00 to spare once its goods were paid for."
      + " It now spends 3.00 on Milk instead.",
  ]
}
