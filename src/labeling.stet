// What goods and vouchers are called, on the receipts and in explanations.
import unicode
import ./basket { Line, Voucher }

// Makes text safe to print just as the receipts' table does, so that a name always reads the same.
pub fn displayed(text: Str) -> Text { unicode.format_table([[text]], []).trim_suffix("\n") }

// Vouchers often share a name, so each gets its number in the order scanned.
pub fn voucher_label(vouchers: [Voucher], at: Size) -> Text {
  "Voucher {at + 1} ({vouchers[at].name})"
}

fn plain_label(line: Line) -> Text {
  if line.quantity == 1 { line.name } else { "{line.name} x{line.quantity}" }
}

// Labels read the same if they have the same key. Invisible characters go first, since one can
// split a run of whitespace, or come between a letter and its accent.
fn reading_key(label: Str) -> Text {
  var visible = ""
  for c in displayed(label).chars {
    if not unicode.is_default_ignorable(c) { visible.push_char(c) }
  }

  unicode.name_key(unicode.words(visible).join(" "))
}

spec fn are_lookalikes(a: Line, b: Line) -> Bool {
  reading_key(plain_label(a)) == reading_key(plain_label(b))
    and (a.name != b.name or a.category != b.category)
}

// Whether a reader could take two different goods for the same, such as a Roll in each of two
// categories, or four of Yogurt and a pack named "Yogurt x4".
fn has_lookalikes(lines: [Line]) -> Bool {
  claim result == any a in lines {
    any b in lines { are_lookalikes(a, b) }
  }

  var first_seen = Map<Text, Size>()
  for at, line in lines {
    invariant every key, position in first_seen {
      position < at and reading_key(plain_label(lines[position])) == key
    }

    // So far, each line is the same goods as the first that reads like it.
    invariant every earlier in lines[..at] {
      first_seen.get(reading_key(plain_label(earlier))) is some(position)
        and lines[position].name == earlier.name
        and lines[position].category == earlier.category
    }

    first = lines[first_seen.get_or_insert(reading_key(plain_label(line)), at)]
    if first.name != line.name or first.category != line.category { return true }
  }

  false
}

// Labels read the same only if they're of the same goods. If any need a number for that, they all
// get one, so that no name can be mistaken for a numbered label.
pub fn line_labels(lines: [Line]) -> List<Text> {
  if not has_lookalikes(lines) { return lines.map(line => plain_label(line)) }
  List.filled_by(lines.size, at => "Item {at + 1} ({plain_label(lines[at])})")
}
