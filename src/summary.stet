// The end of a report: how many baskets the old routine harmed, and by how much.
import ./comparison { Comparison }
import ./money { Amount, Money }

// What the old routine cost one customer. Either kind counts as harm.
pub data Harm { overcharge: Amount, waste: Amount }

pub table TooLarge | message: Str {
  overcharges      | "the sum of the overcharges is too large"
  waste            | "the sum of the wasted value is too large"
}

// How many baskets had some of one kind of harm, and how much they had in all.
type Tally { baskets: Int = 0, total: Money = 0 }

// Returns false if the sum is too large.
fn Tally.add(edit self, amount: Amount) -> Bool {
  @total = @total.checked_add(amount) else return false
  if amount > 0 { @baskets += 1 }
  true
}

pub type Summary { baskets: Int, has_paper: Bool, overcharged: Tally, wasted: Tally }

pub fn Summary.new() -> Summary {
  Summary { baskets: 0, has_paper: false, overcharged: Tally {}, wasted: Tally {} }
}

// Counts one more basket, and returns what it added.
pub fn Summary.add(edit self, compared: Comparison) -> Harm {
  overcharge = compared.overcharge()
  if not @overcharged.add(overcharge) { fail TooLarge.overcharges }

  waste = compared.waste() else fail TooLarge.waste
  if not @wasted.add(waste) { fail TooLarge.waste }

  @baskets += 1
  if compared.new_receipt.allocation.vouchers.any(voucher => voucher.paper) { @has_paper = true }
  Harm { overcharge, waste }
}

pub fn Summary.text(self) -> Text {
  checked = @baskets.with_noun("basket", "baskets")
  overcharged = "Overcharged: {@overcharged.baskets.with_commas()} of {checked}, "
    + "by {@overcharged.total} in all.\n"
  if not @has_paper { return overcharged }

  overcharged
    + "Voucher value wasted: {@wasted.baskets.with_commas()} of {checked}, {@wasted.total} in all.\n"
}
