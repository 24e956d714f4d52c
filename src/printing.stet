// Receipts as text.
import unicode
import ./comparison { Comparison }
import ./labeling { displayed, line_labels, voucher_label }
import ./money { Money }
import ./receipt { Receipt }

// From the total down, the last column adds up to what's left to pay.
fn entry(label: Str, amount: Money) -> List<Text> { ["  {label}", "", "{amount}"] }

// Says more about the entry above it. Any amount is in the middle column, and isn't added up.
fn detail(label: Str, amount: Money? = none) -> List<Text> {
  indented = "    {label}"
  if amount is some(shown) { [indented, "{shown}"] } else { [indented] }
}

fn receipt_rows(title: Str, receipt: Receipt, labels: [Text]) -> List<List<Text>> {
  paid = receipt.allocation
  var rows: List<List<Text>> = [[title]]
  for at, line in paid.lines { rows.push(entry(labels[at], line.amount)) }
  rows.push(entry("Total", receipt.total()))

  shares = paid.shares.group_by(share => share.voucher)
  for at in 0..paid.vouchers.size {
    outcome = receipt.outcome(at)
    rows.push(entry(voucher_label(paid.vouchers, at), -outcome.paid))
    if shares.get(at) is some(own) {
      for share in own { rows.push(detail("for {labels[share.line]}", share.amount)) }
    }

    if outcome.unused > 0 { rows.push(detail("unused", outcome.unused)) }
    if outcome.lost > 0 { rows.push(detail("lost", outcome.lost)) }
    if outcome.handed_back > 0 { rows.push(detail("handed back", outcome.handed_back)) }
  }

  passed_over = receipt.passed_over()
  for at, card in receipt.cards {
    rows.push(entry("Card ({card.name})", -receipt.charges[at]))
    match passed_over[at] {
      some(:below_minimum) => rows.push(detail("minimum charge", receipt.card_minimum))
      some(:others_went_first) => rows.push(detail("other cards went first"))
      none => {}
    }
  }

  cash = receipt.cash
  if cash.handed_over > 0 {
    rows.push(entry("Cash rounding", cash.rounding))
    rows.push(entry("Cash", -cash.handed_over))
    rows.push(entry("Change", cash.change))
  }

  rows.push(entry("Left to pay", cash.left_to_pay))
  rows
}

// The receipts share a table, so that their columns line up.
pub fn receipts(id: Str, compared: Comparison) -> Text {
  labels = line_labels(compared.new_receipt.allocation.lines)
  var rows = receipt_rows("Old receipt", compared.old_receipt, labels)
  rows.push([])
  rows.append(receipt_rows("New receipt", compared.new_receipt, labels))
  "Basket {displayed(id)}\n\n" + unicode.format_table(rows, [:left, :right, :right])
}
