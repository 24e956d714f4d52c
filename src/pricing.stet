// What the C module's lines have to be, for the items that it was given.
import ./basket { Item, Line }

pub spec fn is_line_for(line: Line, item: Item) -> Bool {
  line.name == item.name and line.category == item.category and line.quantity == item.quantity
}

// There's one line for each item, in the same order.
pub spec fn are_lines_for(lines: [Line], items: [Item]) -> Bool {
  lines.size == items.size and every at, item in items { is_line_for(lines[at], item) }
}

pub fn agrees(lines: [Line], items: [Item]) -> Bool {
  claim result == are_lines_for(lines, items)

  if lines.size != items.size { return false }
  for at, item in items {
    line = lines[at]
    if line.name != item.name or line.category != item.category { return false }
    if line.quantity != item.quantity { return false }
  }

  true
}
