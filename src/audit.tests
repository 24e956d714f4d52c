import random
import ./money { Amount, Money }
import ./printed
import ./samples { dairy, grocery, milk_and_bread, paper_dairy }

// The old routine leaves the whole dairy voucher unused.
fn unlucky(id: Str, price: Amount) -> Basket {
  Basket { ..milk_and_bread([grocery(price), dairy(price)], price, price), id }
}

fn lucky(id: Str) -> Basket {
  Basket { ..unlucky(id, 3), vouchers: [dairy(3), grocery(3)] }
}

fn report_on(baskets: [Basket], listing: Listing) -> Text {
  report(baskets, 0.05, card_minimum: 0, listing: listing)
}

fn outline(text: Str) -> List<Str> {
  text.lines().filter(line => line.starts_with("Basket") or line.starts_with("Overcharged"))
}

test "every basket is counted, whether or not it's shown" {
  baskets = [unlucky("a", 3), lucky("b"), unlucky("c", 0.25)]
  summary = "Overcharged: 2 of 3 baskets, by 3.25 in all."
  expect outline(report_on(baskets, :every_basket)) == ["Basket a", "Basket b", "Basket c", summary]
  expect outline(report_on(baskets, :only_harmed)) == ["Basket a", "Basket c", summary]
}

test "no baskets give just the summary" {
  expect report_on([], :every_basket) == "Overcharged: 0 of 0 baskets, by 0.00 in all.\n"
}

test "overcharges that add up to too much are refused" {
  half = Money.units(Int.max_value() / 2)
  baskets = [unlucky("a", half), unlucky("b", half), unlucky("c", half)]
  expect report_on(baskets, :only_harmed) fails RefusedBasket { id: "c", .. }
}

// The old routine cancels all of this paper, which has nothing to pay for.
fn wasteful(id: Str, values: [Amount]) -> Basket {
  Basket { id, items: [], vouchers: values.map(value => paper_dairy(value)) }
}

test "any paper adds the line on waste, even if its basket isn't shown" {
  expect report_on([lucky("a"), wasteful("b", [0])], :only_harmed)
    == "Overcharged: 0 of 2 baskets, by 0.00 in all.\n"
      + "Voucher value wasted: 0 of 2 baskets, 0.00 in all.\n"
}

test "waste that adds up to too much is refused, in one basket or in several" {
  most = Money.units(Int.max_value())
  expect report_on([wasteful("a", [most])], :only_harmed)
    .ends_with("1 of 1 basket, {most} in all.\n")

  reason: Text = "the sum of the wasted value is too large"
  expect (report_on([wasteful("a", [most, 0.01])], :only_harmed) catch e { e.reason }) == reason
  expect report_on(
    [wasteful("a", [most]), wasteful("b", [0.01])],
    :only_harmed,
  ) fails RefusedBasket { id: "b", .. }
}

test "huge losses that both receipts have aren't waste" {
  most = Money.units(Int.max_value())
  bakery = Voucher { name: "Bakery", value: most, covers: ["bakery"], paper: true }
  sale = Basket { ..lucky("a"), vouchers: [paper_dairy(most), bakery, paper_dairy(0.01)] }
  expect report_on([sale], :only_harmed).ends_with("wasted: 1 of 1 basket, 0.01 in all.\n")
}

// Their cash is a whole number of 0.05 coins.
fn close_baskets_with_ids(count: Size) -> List<Basket> {
  var baskets = List<Basket>()
  for at, drawn in samples.close_baskets(count) {
    baskets.push(Basket { ..drawn.basket(), id: "{at}", cash: Money.units(5 * drawn.coins) })
  }

  baskets
}

// Works out the whole report from each basket's printed receipts. Returns how many baskets were
// overcharged, and how many had waste.
fn check_against_receipts(baskets: [Basket]) -> (Size, Size) {
  var whole = "", harmed = "", overcharges = List<Money>(), wastes = List<Money>()
  for sale in baskets {
    (section, _) = report_on([sale], :every_basket).cut_text("Overcharged: ")
    (before, after) = printed.read_receipts(section)
    whole.add(section)
    if before.cost() > after.cost() { overcharges.push(before.cost() - after.cost()) }
    if before.used_up() > after.used_up() { wastes.push(before.used_up() - after.used_up()) }
    if before.cost() > after.cost() or before.used_up() > after.used_up() { harmed.add(section) }
  }

  checked = "{baskets.size} baskets"
  var summary = "Overcharged: {overcharges.size} of {checked}, by {overcharges.sum()} in all.\n"
  if baskets.any(sale => sale.vouchers.any(voucher => voucher.paper)) {
    summary.add("Voucher value wasted: {wastes.size} of {checked}, {wastes.sum()} in all.\n")
  }

  expect report_on(baskets, :every_basket) == whole + summary
  expect report_on(baskets, :only_harmed) == harmed + summary
  (overcharges.size, wastes.size)
}

test "the summary, and the baskets that are shown, agree with the printed receipts" {
  (overcharged, wasted) = check_against_receipts(close_baskets_with_ids(300))
  expect 50 <= overcharged <= 250 and wasted == 0
}

test "the waste, and the baskets that are shown for it, agree with the printed receipts" {
  var rng = random.new(5)
  baskets = close_baskets_with_ids(300).map(sale => samples.with_paper(sale, edit rng))
  (overcharged, wasted) = check_against_receipts(baskets)
  expect 50 <= overcharged <= 250 and 50 <= wasted <= 250
}

// These all differ, though some are alike, equal as numbers or printed the same.
const ids: List<Text> = ["a7", "A7", "a7 ", "7", "07", "", "\u{e9}", "e\u{301}", "7\n", "7\t"]

type IdNumber = Int where 0 <= it < 10

test "each id is counted once, or two places that have it are reported" (
  sales: List<(IdNumber, Bool)>,
  listing: Listing,
) {
  baskets =
    sales.map(((id, is_lucky)) => if is_lucky { lucky(ids[id]) } else { unlucky(ids[id], 3) })
  text = report_on(baskets, listing) catch refused {
    positions = refused.reason.words().filter_map(word => word.to_int())
    expect positions.size == 2 and positions[0] < positions[1]
    for position in positions { expect baskets[position - 1].id == refused.id }
    return
  }

  counted = Set.of(sales.map(sale => sale.0)).size
  expect text.contains(" of {counted.with_noun("basket", "baskets")}, by ")
}

test "ids are compared exactly" {
  expect report_on(ids.map(id => unlucky(id, 1)), :only_harmed)
    .ends_with("Overcharged: 10 of 10 baskets, by 10.00 in all.\n")
}
