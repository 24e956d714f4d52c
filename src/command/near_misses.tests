// A basket is refused if case, outer whitespace or an accent's encoding decides what a voucher pays
// for.
import json
import server/scenarios { run_command }
import ../basket { Basket, Item, Voucher }
import ../main { expect_refusal, expect_same_receipts, sample, with_tool }
import ../printed

const hint = " (check case, outer whitespace and how accents are encoded)"

// A basket of one item and one voucher.
fn meal(id: Str, name: Str, category: Str, covers: Str, excludes: List<Text>) -> Basket {
  Basket {
    id,
    items: [Item { name, category, price: 4 }],
    vouchers: [Voucher { name: "Meal", value: 5, covers: [covers], excludes }],
  }
}

test "an exclusion that nearly matches an item is refused" with scenarios {
  with_tool(() => {
    expect_refusal(
      [meal("2001", "Beer", "drinks", "drinks", ["beer"])],
      `basket 2001: Voucher 1 (Meal) excludes "beer", but an item has "Beer"` + hint,
    )

    expect_refusal(
      [meal("2001", "Beer", "drinks", "drinks", ["Cider", "Beer "])],
      `basket 2001: Voucher 1 (Meal) excludes "Beer ", but an item has "Beer"` + hint,
    )

    expect_refusal(
      [meal("2003", "Ros\u{e9}", "drinks", "drinks", ["ROSE\u{301}"])],
      "basket 2003: Voucher 1 (Meal) excludes \"ROSE\u{301}\", but an item has \"Ros\u{e9}\""
        + hint,
    )

    // An exact match for one item doesn't excuse a near miss on another.
    var both = meal("2004", "Beer", "drinks", "drinks", ["Beer"])
    both.items.push(Item { name: "BEER", category: "drinks", price: 4 })
    expect_refusal(
      [both],
      `basket 2004: Voucher 1 (Meal) excludes "Beer", but an item has "BEER"` + hint,
    )
  })
}

test "a category that nearly matches an item's refuses the whole file" with scenarios {
  var milk = meal("2002", "Milk", "dairy", "bakery", [])
  milk.vouchers.push(Voucher { name: "Welfare", value: 5, covers: ["fruit", "Dairy "] })
  with_tool(() => {
    expect_refusal(
      basket.parse(sample) + [milk],
      `basket 2002: Voucher 2 (Welfare) covers "Dairy ", but an item has "dairy"` + hint,
    )
  })
}

test "a near miss that decides nothing is taken as it is" with scenarios {
  var sale = meal("2005", "Beer", "drinks", "drinks", ["beer", "Beer", "Rosé", "wine", "Cider"])
  sale.items.push(Item { name: "Rose", category: "drinks", price: 2 })
  sale.items.push(Item { name: "Wine", category: "cellar", price: 6 })
  rows = """
      Beer                     4.00
      Rose                     2.00
      Wine                     6.00
      Total                   12.00
      Voucher 1 (Meal)        -2.00
        for Rose        2.00
        unused          3.00
      Left to pay             10.00
    """

  expect_same_receipts("", [(sale, rows)])
}

test "an exclusion that only reads the same as an item doesn't apply" with scenarios {
  name = each("Red  Ale", "Red\u{a0}Ale", "Red Ale\u{200b}", "Red Ale\u{200f}")
  with_tool(() => {
    ran = run_command("", input: json.encode([meal("2006", name, "drinks", "drinks", ["Red Ale"])]))
    expect ran.exit_code == 0 and ran.stderr == ""
    (old_receipt, new_receipt) = printed.read_receipts(ran.stdout)
    expect old_receipt.vouchers[0].paid == 4 and new_receipt.vouchers[0].paid == 4
  })
}
