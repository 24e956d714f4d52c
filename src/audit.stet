// Goes through a list of baskets, and finds those where the old routine overcharged or wasted.
import ./basket { Basket, Voucher }
import ./cash_payment { Coin }
import ./comparison { Comparison }
import ./explanation
import ./money { Amount, Money }
import ./printing
import ./spelling { NearMiss, has_near_miss }

pub data RefusedBasket { id: Text, reason: Text }

// The two spellings can look the same on a screen, so this also says how they may differ.
fn near_miss_reason(miss: NearMiss, vouchers: [Voucher]) -> Text {
  "{printing.voucher_label(vouchers, miss.voucher)} {miss.field.name} \"{miss.listed}\", "
    + "but an item has \"{miss.scanned}\" "
    + "(check case, outer whitespace and how accents are encoded)"
}

spec fn has_distinct_ids(baskets: [Basket]) -> Bool {
  every later in 0..baskets.size {
    every earlier in 0..later { baskets[earlier].id != baskets[later].id }
  }
}

// An id names one sale.
fn check_ids(baskets: [Basket]) {
  claim succeeds == has_distinct_ids(baskets)

  var seen = Map<Text, Size>()
  for at, sale in baskets {
    invariant every id, position in seen { position < at and baskets[position].id == id }

    if seen.get(sale.id) is some(first) {
      reason = "the same id is at positions {first + 1} and {at + 1} in the file"
      fail RefusedBasket { id: sale.id, reason }
    }

    seen[sale.id] = at
  }
}

// How many baskets had some of one kind of harm, and how much they had in all.
type Tally { baskets: Int = 0, total: Money = 0 }

// Returns false if the sum is too large.
fn Tally.add(edit self, amount: Amount) -> Bool {
  @total = @total.checked_add(amount) else return false
  if amount > 0 { @baskets += 1 }
  true
}

// Fails if any basket is refused, so that a summary never leaves one out.
pub fn report(baskets: [Basket], coin: Coin, only_overcharged: Bool, card_minimum: Amount) -> Text {
  require card_minimum.units % coin.units == 0

  claim if succeeds { has_distinct_ids(baskets) }
  claim if succeeds {
    every sale in baskets { not has_near_miss(sale) }
  }

  // This comes first, since every other refusal names its basket by the id alone.
  check_ids(baskets)

  var text = "", overcharged = Tally {}, wasted = Tally {}
  for sale in baskets {
    if spelling.find_near_miss(sale) is some(miss) {
      fail RefusedBasket { id: sale.id, reason: near_miss_reason(miss, sale.vouchers) }
    }

    compared = Comparison.of(sale, coin, card_minimum) catch refusal {
      fail RefusedBasket { id: sale.id, reason: refusal.message }
    }

    overcharge = compared.overcharge()
    if not overcharged.add(overcharge) {
      fail RefusedBasket { id: sale.id, reason: "the sum of the overcharges is too large" }
    }

    waste = compared.waste()
    if not (waste is some(amount) and wasted.add(amount)) {
      fail RefusedBasket { id: sale.id, reason: "the sum of the wasted value is too large" }
    }

    if only_overcharged and overcharge == 0 and waste == 0 { continue }

    text.add("{printing.receipts(sale.id, compared)}\n{explanation.explain(compared)}\n")
  }

  checked = baskets.size.with_noun("basket", "baskets")
  text.add(
    "Overcharged: {overcharged.baskets.with_commas()} of {checked}, "
      + "by {overcharged.total} in all.\n"
  )
  if baskets.any(sale => sale.vouchers.any(voucher => voucher.paper)) {
    text.add(
      "Voucher value wasted: {wasted.baskets.with_commas()} of {checked}, "
        + "{wasted.total} in all.\n"
    )
  }

  text
}
