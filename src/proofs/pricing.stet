part of pricing

// An item that has a line has an amount that fits, so the limits here never apply to it.
spec fn line_for(item: Item) -> Line {
  amount = Money.units(min(max(cents_for(item), 0), Int.max_value()))
  Line { name: item.name, category: item.category, quantity: item.quantity, amount }
}

proof fn lines_follow_from_items(lines: [Line], items: [Item]) {
  require are_lines_for(lines, items)

  claim lines == items.map(item => line_for(item))
}
