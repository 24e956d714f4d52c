// Says why the old routine demanded more, and what it wasted.
//
// The new receipt moves as little as it can from the old routine's choices. So every difference
// between the two allocations is part of the reason.
import ./allocation { Allocation }
import ./comparison { Comparison }
import ./labeling { displayed, line_labels, voucher_label }
import ./money { Amount }
import ./summary { Harm }

// For each voucher, what it pays toward each label. So a sentence names the same goods just once.
fn amounts_by_voucher(paid: Allocation, labels: [Text]) -> List<Map<Text, Amount>> {
  var amounts = paid.vouchers.map(_ => Map<Text, Amount>())
  for share in paid.shares {
    amounts[share.voucher].get_or_insert(labels[share.line], 0) += share.amount
  }

  amounts
}

// Lists the goods that get more from `these` than from `those`, as in "2.00 on Milk".
fn excess(these: Map<Text, Amount>, those: Map<Text, Amount>) -> List<Text> {
  these.filter_map((goods, amount) => {
    more = amount - (those.get(goods) else 0)
    if more > 0 { "{more} on {goods}" } else { none }
  })
}

// Has a sentence for each voucher that the two routines spent differently.
fn voucher_reasons(scanned: Allocation, matched: Allocation) -> List<Text> {
  labels = line_labels(scanned.lines)
  old_amounts = amounts_by_voucher(scanned, labels)
  new_amounts = amounts_by_voucher(matched, labels)
  var reasons = List<Text>()
  for at in 0..scanned.vouchers.size {
    misspent = excess(old_amounts[at], new_amounts[at])
    stranded = scanned.unused[at] - matched.unused[at]
    var faults = List<Text>()
    if not misspent.is_empty() {
      faults.push("spent {misspent.join(", ")}, which other vouchers could pay")
    }

    if stranded > 0 {
      faults.push("had {stranded} to spare once its goods were paid for")
    }

    if faults.is_empty() { continue }

    label = voucher_label(scanned.vouchers, at)
    var reason = "{label} {faults.join(", and ")}."
    moved = excess(new_amounts[at], old_amounts[at])
    if not moved.is_empty() { reason.add(" It now spends {moved.join(", ")} instead.") }
    reasons.push(reason)
  }

  reasons
}

pub fn explain(compared: Comparison, harm: Harm) -> Text {
  Harm { overcharge, waste } = harm
  shortfall = compared.voucher_shortfall()
  var text = if overcharge > 0 {
    "The old routine demanded {overcharge} more.\n"
  } else {
    "The old routine demanded nothing more.\n"
  }

  for reason in voucher_reasons(compared.old_receipt.allocation, compared.new_receipt.allocation) {
    text.add("  {displayed(reason)}\n")
  }

  if overcharge != shortfall {
    text.add("  Its vouchers paid {shortfall} less, which cash rounding made {overcharge}.\n")
  }

  if waste > 0 {
    text.add("The old routine wasted {waste} of voucher value.\n")
  }

  text
}
