import ./basket { Basket, Item, Voucher }
import ./samples { dairy, grocery }

fn item(name: Str, category: Str, price: Amount) -> Item { Item { name, category, price } }

fn explained(items: [Item], vouchers: [Voucher], cash: Amount = 0) -> List<Text> {
  explain(Comparison.of(Basket { id: "7", items, vouchers, cash }, 0.05))
    .lines()
    .map(line => "{line}")
}

fn milk_and_bread(bread_price: Amount) -> List<Item> {
  [item("Milk", "dairy", 3), item("Bread", "bakery", bread_price)]
}

test "an overcharge names the voucher that was in the way, and the one that was lost" {
  expect explained(milk_and_bread(4), [grocery(3), dairy(2)]) == [
    "The old routine demanded 2.00 more.",
    "  Voucher 1 (Grocery) spent 2.00 on Milk, which other vouchers could pay."
      + " It now spends 2.00 on Bread instead.",
    "  Voucher 2 (Dairy) had 2.00 to spare once its goods were paid for."
      + " It now spends 2.00 on Milk instead.",
  ]
}

test "a voucher can be both in the way and partly lost" {
  items = milk_and_bread(1) + [item("Apples", "fruit", 5)]
  snack = Voucher { name: "Snack", value: 1, covers: ["bakery", "fruit"] }
  expect explained(items, [snack, grocery(4), dairy(1)])[0] == "The old routine demanded 1.00 more."

  more_bread = milk_and_bread(5) + [item("Apples", "fruit", 5)]
  expect explained(more_bread, [Voucher { ..snack, value: 5 }, grocery(4), dairy(2)]) == [
    "The old routine demanded 3.00 more.",
    "  Voucher 1 (Snack) spent 3.00 on Bread, which other vouchers could pay."
      + " It now spends 3.00 on Apples instead.",
    "  Voucher 2 (Grocery) spent 2.00 on Milk, which other vouchers could pay,"
      + " and had 1.00 to spare once its goods were paid for. It now spends 3.00 on Bread instead.",
    "  Voucher 3 (Dairy) had 2.00 to spare once its goods were paid for."
      + " It now spends 2.00 on Milk instead.",
  ]
}

test "a voucher that could never have been used isn't blamed" {
  expect explained(milk_and_bread(4), [dairy(9), dairy(1), grocery(3)])
    == ["The old routine demanded nothing more."]
}

test "cash rounding's part is explained" {
  larger = explained(milk_and_bread(4.03), [grocery(3), dairy(0.01)], cash: 10)
  expect larger[0] == "The old routine demanded 0.05 more."
  expect larger[3] == "  Its vouchers paid 0.01 less, which cash rounding made 0.05."

  hidden = explained(milk_and_bread(4.02), [grocery(3), dairy(0.01)], cash: 10)
  expect hidden[0] == "The old routine demanded nothing more."
  expect hidden[3] == "  Its vouchers paid 0.01 less, which cash rounding made 0.00."
}

test "a name can't add a line to the explanation" {
  expect explained(milk_and_bread(4), [Voucher { ..grocery(3), name: "a\nb" }, dairy(2)]).size == 3
}
