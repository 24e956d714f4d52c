import ./basket { Item }
import ./money { Amount }
import ./printed
import ./samples { dairy, grocery }

// The old routine loses the whole dairy voucher.
fn unlucky(id: Str, price: Amount) -> Basket {
  Basket {
    id,
    items: [
      Item { name: "Milk", category: "dairy", price },
      Item { name: "Bread", category: "bakery", price },
    ],
    vouchers: [grocery(price), dairy(price)],
  }
}

fn lucky(id: Str) -> Basket {
  Basket { ..unlucky(id, 3), vouchers: [dairy(3), grocery(3)] }
}

fn outline(text: Str) -> List<Str> {
  text.lines().filter(line => line.starts_with("Basket") or line.starts_with("Overcharged"))
}

test "every basket is counted, whether or not it's shown" {
  baskets = [unlucky("a", 3), lucky("b"), unlucky("c", 0.25)]
  summary = "Overcharged: 2 of 3 baskets, by 3.25 in all."
  expect outline(report(baskets, 0.05, false)) == ["Basket a", "Basket b", "Basket c", summary]
  expect outline(report(baskets, 0.05, true)) == ["Basket a", "Basket c", summary]
}

test "no baskets give just the summary" {
  expect report([], 0.05, false) == "Overcharged: 0 of 0 baskets, by 0.00 in all.\n"
}

test "overcharges that add up to too much are refused" {
  half = Money.units(Int.max_value() / 2)
  expect report(
    [unlucky("a", half), unlucky("b", half), unlucky("c", half)],
    0.05,
    true,
  ) fails RefusedBasket { id: "c", .. }
}

test "the summary, and the baskets that are shown, agree with the printed receipts" {
  var baskets = List<Basket>(), whole = "", overcharged = "", count = 0, total: Money = 0
  for at, drawn in samples.close_baskets(300) {
    sale = Basket { ..drawn.basket(), id: "{at}", cash: Money.units(5 * drawn.coins) }
    baskets.push(sale)

    (section, _) = report([sale], 0.05, false).cut_text("Overcharged: ")
    whole.add(section)
    (old_paper, new_paper) = printed.read_receipts(section)
    if old_paper.cost() > new_paper.cost() {
      overcharged.add(section)
      count += 1
      total += old_paper.cost() - new_paper.cost()
    }
  }

  expect 50 <= count <= 250
  summary = "Overcharged: {count} of 300 baskets, by {total} in all.\n"
  expect report(baskets, 0.05, false) == whole + summary
  expect report(baskets, 0.05, true) == overcharged + summary
}

// These all differ, though some are alike, equal as numbers or printed the same.
const ids: List<Text> = ["a7", "A7", "a7 ", "7", "07", "", "\u{e9}", "e\u{301}", "7\n", "7\t"]

type IdNumber = Int where 0 <= it < 10

test "each id is counted once, or two places that have it are reported" (
  sales: List<(IdNumber, Bool)>,
  only_overcharged: Bool,
) {
  baskets =
    sales.map(((id, is_lucky)) => if is_lucky { lucky(ids[id]) } else { unlucky(ids[id], 3) })
  text = report(baskets, 0.05, only_overcharged) catch refused {
    positions = refused.reason.words().filter_map(word => word.to_int())
    expect positions.size == 2 and positions[0] < positions[1]
    for position in positions { expect baskets[position - 1].id == refused.id }
    return
  }

  counted = Set.of(sales.map(sale => sale.0)).size
  expect text.contains(" of {counted.with_noun("basket", "baskets")}, by ")
}

test "ids are compared exactly" {
  expect report(ids.map(id => unlucky(id, 1)), 0.05, true)
    .ends_with("Overcharged: 10 of 10 baskets, by 10.00 in all.\n")
}
