// Receipts as text.
import unicode
import ./basket { Line, Voucher }
import ./comparison { Comparison }
import ./money { Money }
import ./receipt { Receipt }

// Makes text safe to print just as the receipts' table does, so that a name always reads the same.
pub fn displayed(text: Str) -> Text { unicode.format_table([[text]], []).trim_suffix("\n") }

// Vouchers often share a name, so each gets its number in the order scanned.
pub fn voucher_label(vouchers: [Voucher], at: Size) -> Text {
  "Voucher {at + 1} ({vouchers[at].name})"
}

fn plain_label(line: Line) -> Text {
  if line.quantity == 1 { line.name } else { "{line.name} x{line.quantity}" }
}

// Labels read the same if they have the same key. Invisible characters go first, since one can
// split a run of whitespace, or come between a letter and its accent.
fn reading_key(label: Str) -> Text {
  var visible = ""
  for c in displayed(label).chars {
    if not unicode.is_default_ignorable(c) { visible.push_char(c) }
  }

  unicode.name_key(unicode.words(visible).join(" "))
}

spec fn are_lookalikes(a: Line, b: Line) -> Bool {
  reading_key(plain_label(a)) == reading_key(plain_label(b))
    and (a.name != b.name or a.category != b.category)
}

// Whether a reader could take two different goods for the same, such as a Roll in each of two
// categories, or four of Yogurt and a pack named "Yogurt x4".
fn has_lookalikes(lines: [Line]) -> Bool {
  claim result == any a in lines {
    any b in lines { are_lookalikes(a, b) }
  }

  var first_seen = Map<Text, Size>()
  for at, line in lines {
    invariant every key, position in first_seen {
      position < at and reading_key(plain_label(lines[position])) == key
    }

    // So far, each line is the same goods as the first that reads like it.
    invariant every earlier in lines[..at] {
      first_seen.get(reading_key(plain_label(earlier))) is some(position)
        and lines[position].name == earlier.name
        and lines[position].category == earlier.category
    }

    first = lines[first_seen.get_or_insert(reading_key(plain_label(line)), at)]
    if first.name != line.name or first.category != line.category { return true }
  }

  false
}

// Labels read the same only if they're of the same goods. If any need a number for that, they all
// get one, so that no name can be mistaken for a numbered label.
pub fn line_labels(lines: [Line]) -> List<Text> {
  if not has_lookalikes(lines) { return lines.map(line => plain_label(line)) }
  List.filled_by(lines.size, at => "Item {at + 1} ({plain_label(lines[at])})")
}

// From the total down, the last column adds up to what's left to pay.
fn entry(label: Str, amount: Money) -> List<Text> { ["  {label}", "", "{amount}"] }

fn detail(label: Str, amount: Money) -> List<Text> { ["    {label}", "{amount}"] }

fn receipt_rows(title: Str, receipt: Receipt, labels: [Text]) -> List<List<Text>> {
  paid = receipt.allocation
  var rows: List<List<Text>> = [[title]]
  for at, line in paid.lines { rows.push(entry(labels[at], line.amount)) }
  rows.push(entry("Total", receipt.total()))

  shares = paid.shares.group_by(share => share.voucher)
  for at in 0..paid.vouchers.size {
    outcome = receipt.outcome(at)
    rows.push(entry(voucher_label(paid.vouchers, at), -outcome.paid))
    if shares.get(at) is some(own) {
      for share in own { rows.push(detail("for {labels[share.line]}", share.amount)) }
    }

    if outcome.unused > 0 { rows.push(detail("unused", outcome.unused)) }
    if outcome.lost > 0 { rows.push(detail("lost", outcome.lost)) }
    if outcome.handed_back > 0 { rows.push(detail("handed back", outcome.handed_back)) }
  }

  passed_over = receipt.passed_over()
  for at, card in receipt.cards {
    rows.push(entry("Card ({card.name})", -receipt.charges[at]))
    match passed_over[at] {
      some(:below_minimum) => rows.push(detail("minimum charge", receipt.card_minimum))
      some(:others_went_first) => rows.push(["    other cards went first"])
      none => {}
    }
  }

  cash = receipt.cash
  if cash.handed_over > 0 {
    rows.push(entry("Cash rounding", cash.rounding))
    rows.push(entry("Cash", -cash.handed_over))
    rows.push(entry("Change", cash.change))
  }

  rows.push(entry("Left to pay", cash.left_to_pay))
  rows
}

// The receipts share a table, so that their columns line up.
pub fn receipts(id: Str, compared: Comparison) -> Text {
  labels = line_labels(compared.new_receipt.allocation.lines)
  var rows = receipt_rows("Old receipt", compared.old_receipt, labels)
  rows.push([])
  rows.append(receipt_rows("New receipt", compared.new_receipt, labels))
  "Basket {displayed(id)}\n\n" + unicode.format_table(rows, [:left, :right, :right])
}
