// Goes through a list of baskets, and finds those where the old routine overcharged or wasted.
import ./basket { Basket, Voucher }
import ./cash_payment { Coin }
import ./comparison { Comparison }
import ./explanation
import ./labeling
import ./money { Amount }
import ./printing
import ./spelling { NearMiss, has_near_miss }
import ./summary { Harm, Summary }

pub data RefusedBasket { id: Text, reason: Text }

// Which baskets a report shows. Its summary counts them all.
pub type Listing = every_basket | only_harmed

fn Listing.shows(self, harm: Harm) -> Bool {
  match self {
    :every_basket => true
    :only_harmed => harm.overcharge > 0 or harm.waste > 0
  }
}

// The two spellings can look the same on a screen, so this also says how they may differ.
fn near_miss_reason(miss: NearMiss, vouchers: [Voucher]) -> Text {
  "{labeling.voucher_label(vouchers, miss.voucher)} {miss.field.name} \"{miss.listed}\", "
    + "but an item has \"{miss.scanned}\" "
    + "(check case, outer whitespace and how accents are encoded)"
}

spec fn has_distinct_ids(baskets: [Basket]) -> Bool {
  every later in 0..baskets.size {
    every earlier in 0..later { baskets[earlier].id != baskets[later].id }
  }
}

// An id names one sale.
fn check_ids(baskets: [Basket]) {
  claim succeeds == has_distinct_ids(baskets)

  var seen = Map<Text, Size>()
  for at, sale in baskets {
    invariant every id, position in seen { position < at and baskets[position].id == id }

    if seen.get(sale.id) is some(first) {
      reason = "the same id is at positions {first + 1} and {at + 1} in the file"
      fail RefusedBasket { id: sale.id, reason }
    }

    seen[sale.id] = at
  }
}

// Works out a basket's two receipts, unless something in it has to be refused.
fn compare(sale: Basket, coin: Coin, card_minimum: Amount) -> Comparison {
  require card_minimum.units % coin.units == 0

  claim if succeeds { not has_near_miss(sale) }

  if spelling.find_near_miss(sale) is some(miss) {
    fail RefusedBasket { id: sale.id, reason: near_miss_reason(miss, sale.vouchers) }
  }

  Comparison.of(sale, coin, card_minimum) catch refusal {
    fail RefusedBasket { id: sale.id, reason: refusal.message }
  }
}

// Fails if any basket is refused, so that a summary never leaves one out.
pub fn report(baskets: [Basket], coin: Coin, card_minimum: Amount, listing: Listing) -> Text {
  require card_minimum.units % coin.units == 0

  claim if succeeds { has_distinct_ids(baskets) }
  claim if succeeds {
    every sale in baskets { not has_near_miss(sale) }
  }

  // This comes first, since every other refusal names its basket by the id alone.
  check_ids(baskets)

  var text = "", totals = Summary()
  for sale in baskets {
    compared = compare(sale, coin, card_minimum)
    harm = totals.add(compared) catch too_large {
      fail RefusedBasket { id: sale.id, reason: too_large.message }
    }

    if listing.shows(harm) {
      text.add("{printing.receipts(sale.id, compared)}\n{explanation.explain(compared, harm)}\n")
    }
  }

  text.add(totals.text())
  text
}
