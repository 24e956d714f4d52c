// What the C module's lines have to be, for the items that it was given.
//
// The prices on a receipt come from the C module, and this only checks them. Nothing else can show
// that C code gives an item the same price wherever it's scanned.
import ./basket { Item, Line, Percent }
import ./money { Money }

part proofs/pricing

const one_hundred_percent = 100_000  // in a Percent's units

// Half a cent goes up.
spec fn rounded_part(cents: Int, percent: Percent) -> Int {
  (2 * cents * percent.units + one_hundred_percent) / (2 * one_hundred_percent)
}

// The discount comes off first, and tax is added to the rest.
pub spec fn cents_for(item: Item) -> Int {
  gross = item.price.units * item.quantity
  net = gross - rounded_part(gross, item.percent_off)
  net + rounded_part(net, item.tax_percent)
}

pub spec fn is_line_for(line: Line, item: Item) -> Bool {
  line.name == item.name
    and line.category == item.category
    and line.quantity == item.quantity
    and line.amount.units == cents_for(item)
}

// There's one line for each item, in the same order.
pub spec fn are_lines_for(lines: [Line], items: [Item]) -> Bool {
  lines.size == items.size and every at, item in items { is_line_for(lines[at], item) }
}

fn percent_of(cents: i128, percent: Percent) -> i128 {
  (cents * percent.units + one_hundred_percent / 2) / one_hundred_percent
}

fn is_price_of(item: Item, cents: Int) -> Bool {
  claim result == (cents == cents_for(item))

  gross = i128(item.price.units) * item.quantity
  net = gross - percent_of(gross, item.percent_off)
  cents == net + percent_of(net, item.tax_percent)
}

pub fn agrees(lines: [Line], items: [Item]) -> Bool {
  claim result == are_lines_for(lines, items)

  if lines.size != items.size { return false }
  for at, item in items {
    line = lines[at]
    if line.name != item.name or line.category != item.category { return false }
    if line.quantity != item.quantity or not is_price_of(item, line.amount.units) { return false }
  }

  true
}

// The same items in another order have the same lines.
pub proof fn order_is_ignored(items_a: [Item], lines_a: [Line], items_b: [Item], lines_b: [Line]) {
  require are_lines_for(lines_a, items_a) and are_lines_for(lines_b, items_b)
  require is_permutation(items_a, items_b)

  claim is_permutation(lines_a, lines_b)

  // Each line depends on its own item alone.
  lines_follow_from_items(lines_a, items_a)
  lines_follow_from_items(lines_b, items_b)

  // So reordering the items only reorders the lines.
  permutation_map(items_a, items_b, item => line_for(item))
}
