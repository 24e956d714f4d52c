import ./samples { bread, milk }

const items: List<Item> = [
  Item { name: "Milk", category: "dairy", price: 3 },
  Item { name: "Bread", category: "bakery", price: 4 },
]

test "the items' own lines pass" {
  expect agrees([milk(3), bread(4)], items)
  expect agrees([], [])
}

test "a line that's missing, extra or out of order is refused" {
  expect not agrees([milk(3)], items)
  expect not agrees([milk(3), bread(4), bread(0)], items)
  expect not agrees([bread(4), milk(3)], items)
}

test "a line with another name, category or quantity is refused" {
  expect not agrees([milk(3), Line { ..bread(4), name: "bread" }], items)
  expect not agrees([milk(3), Line { ..bread(4), category: "dairy" }], items)
  expect not agrees([milk(3), Line { ..bread(4), quantity: 2 }], items)
}

test "a line that's a cent out is refused" {
  taxed = [Item { ..items[0], price: 10, percent_off: 25, tax_percent: 8.875 }]
  expect agrees([milk(8.17)], taxed)
  expect not agrees([milk(8.16)], taxed) and not agrees([milk(8.18)], taxed)
}
