import ./basket { Item }
import ./money { Amount }
import ./printed
import ./samples { dairy, grocery }

// The old routine loses the whole dairy voucher.
fn unlucky(id: Str, price: Amount) -> Basket {
  Basket {
    id,
    items: [
      Item { name: "Milk", category: "dairy", price },
      Item { name: "Bread", category: "bakery", price },
    ],
    vouchers: [grocery(price), dairy(price)],
  }
}

fn lucky(id: Str) -> Basket {
  Basket { ..unlucky(id, 3), vouchers: [dairy(3), grocery(3)] }
}

fn outline(text: Str) -> List<Str> {
  text.lines().filter(line => line.starts_with("Basket") or line.starts_with("Overcharged"))
}

test "every basket is counted, whether or not it's shown" {
  baskets = [unlucky("a", 3), lucky("b"), unlucky("c", 0.25)]
  summary = "Overcharged: 2 of 3 baskets, by 3.25 in all."
  expect outline(report(baskets, 0.05, false)) == ["Basket a", "Basket b", "Basket c", summary]
  expect outline(report(baskets, 0.05, true)) == ["Basket a", "Basket c", summary]
}

test "no baskets give just the summary" {
  expect report([], 0.05, false) == "Overcharged: 0 of 0 baskets, by 0.00 in all.\n"
}

test "overcharges that add up to too much are refused" {
  half = Money.units(Int.max_value() / 2)
  expect report(
    [unlucky("a", half), unlucky("b", half), unlucky("c", half)],
    0.05,
    true,
  ) fails RefusedBasket { id: "c", .. }
}

test "the summary, and the baskets that are shown, agree with the printed receipts" {
  var baskets = List<Basket>(), whole = "", overcharged = "", count = 0, total: Money = 0
  for at, drawn in samples.close_baskets(300) {
    sale = Basket { ..drawn.basket(), id: "{at}", cash: Money.units(5 * drawn.coins) }
    baskets.push(sale)

    (section, _) = report([sale], 0.05, false).cut_text("Overcharged: ")
    whole.add(section)
    (old_paper, new_paper) = printed.read_receipts(section)
    if old_paper.cost() > new_paper.cost() {
      overcharged.add(section)
      count += 1
      total += old_paper.cost() - new_paper.cost()
    }
  }

  expect 50 <= count <= 250
  summary = "Overcharged: {count} of 300 baskets, by {total} in all.\n"
  expect report(baskets, 0.05, false) == whole + summary
  expect report(baskets, 0.05, true) == overcharged + summary
}
