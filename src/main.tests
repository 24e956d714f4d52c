// These tests run the real main, and the real C code, on a simulated machine.
import json
import server/scenarios { CommandResult, run_command }
import ./basket { Basket, Item, Voucher }
import ./printed
import ./samples { balance, card, dairy, item, paper, paper_dairy }

pub fn with_tool(scene: fn()) { scenarios.run(main, autostart: false, scene) }

fn refusal(message: Str) -> CommandResult {
  CommandResult { exit_code: 1, stderr: "split-payments: {message}\n" }
}

pub fn expect_report(options: Str, input: Str, stdout: Str) {
  with_tool(() => {
    expect run_command(options, input: input) == CommandResult { stdout }
  })
}

// What's printed for a basket whose two receipts both have these rows.
pub fn same_receipts(id: Str, rows: Str) -> Text {
  "Basket {id}\n\nOld receipt\n{rows}\n\nNew receipt\n{rows}\n\n"
    + "The old routine demanded nothing more.\n\n"
}

// Checks the whole report on baskets that have no paper, and whose two receipts are the same. Each
// comes with its rows.
pub fn expect_same_receipts(options: Str, cases: [(Basket, Str)]) {
  sections = cases.map(((sale, rows)) => same_receipts(sale.id, rows))
  summary = "Overcharged: 0 of {cases.size.with_noun("basket", "baskets")}, by 0.00 in all.\n"
  expect_report(options, json.encode(cases.map(((sale, _)) => sale)), sections.join("") + summary)
}

// A file of one basket, which has one item with these fields beside its name and category.
fn with_item(fields: Str) -> Text {
  `[{"id": "7", "items": [{"name": "Milk", "category": "dairy", ` + fields + `}]}]`
}

test "a basket is priced" with scenarios {
  rows = """
      Milk x2        2.50
      Total          2.50
      Left to pay    2.50
    """

  summary = "Overcharged: 0 of 1 basket, by 0.00 in all.\n"
  expect_report("", with_item(`"price": 1.25, "quantity": 2`), same_receipts("7", rows) + summary)
}

test "an item that makes no sense is refused" with scenarios {
  with_tool(() => {
    expect run_command("", input: with_item(`"price": -1`))
      == refusal(`"[0].items[0].price": must be at least 0`)
    expect run_command("", input: with_item(`"price": 1.005`))
      == refusal(`"[0].items[0].price": must have at most 2 digits after the point`)
    expect run_command("", input: with_item(`"price": 1, "quantity": 0`))
      == refusal(`"[0].items[0].quantity": must be at least 1`)
    expect run_command("", input: with_item(`"price": 1, "percent_off": 101`))
      == refusal(`"[0].items[0].percent_off": must be 0 to 100`)
    expect run_command("", input: with_item(`"price": 1, "quantty": 2`))
      == refusal(`"[0].items[0]": line 1: quantty isn't allowed here. Did you mean quantity?`)
    expect run_command("", input: with_item(`"price": 92233720368547758.07, "quantity": 2`))
      == refusal("basket 7: the total is too large")
  })
}

test "a missing file is reported" with scenarios {
  with_tool(() => {
    expect run_command("x")
      == CommandResult { exit_code: 2, stderr: "split-payments: \"x\": no such file or folder\n" }
  })
}

const sample: [u8] = embed "../examples/baskets.json"

test "the sample's overcharged basket is found" with scenarios {
  scenarios.run(main, autostart: false, files: [("in", sample.utf8_lossy())], () => {
    found = run_command("--overcharged in").stdout
    expect found.starts_with("Basket 1042\n") and found.count("Old receipt") == 1
    expect found.ends_with("Overcharged: 1 of 3 baskets, by 2.00 in all.\n")
    expect run_command("in").stdout.count("Old receipt") == 3
  })
}

// This basket has every optional field, and its figures were worked out by hand.
test "every field of the input reaches the receipts" with scenarios {
  with_tool(() => {
    output = run_command("", input: sample).stdout
    (old_receipt, new_receipt) = printed.read_receipts(output.cut_text("Basket 1043").1 else "")
    expect old_receipt == new_receipt
    expect new_receipt.goods.map(row => row.amount) == [4.40, 11.98, 2.20]
    expect new_receipt.vouchers[0].spent.map(row => row.label) == ["Sandwich", "Juice"]
    expect new_receipt.vouchers[0].unused == 3.40 and new_receipt.cards[0].amount == 10
    expect (new_receipt.rounding, new_receipt.change, new_receipt.left_to_pay) == (0.02, 3, 0)
  })
}

test "the coin decides the rounding, and which cash can be handed over" with scenarios {
  input =
    `[{"id": "7", "items": [{"name": "Gum", "category": "sweets", "price": 0.44}], "cash": 0.50}]`
  with_tool(() => {
    expect run_command("", input: input).stdout.contains("Cash rounding     0.01")
    expect run_command("--coin 0.10", input: input).stdout.contains("Cash rounding    -0.04")
    expect run_command("--coin 1", input: input)
      == refusal("basket 7: the cash isn't a multiple of the smallest coin")
    expect run_command("--coin 0", input: input).exit_code == 2
  })
}

test "a misspelled exclusion is refused, and not ignored" with scenarios {
  input = `[{"id": "7", "items": [], "vouchers": [{"name": "V", "value": 1, "covers": [], "exclude": []}]}]`
  with_tool(() => {
    expect run_command("", input: input)
      == refusal(`"[0].vouchers[0]": line 1: exclude isn't allowed here. Did you mean excludes?`)
  })
}

// A basket of one item and one voucher.
fn meal(id: Str, name: Str, category: Str, covers: Str, excludes: List<Text>) -> Basket {
  Basket {
    id,
    items: [Item { name, category, price: 4 }],
    vouchers: [Voucher { name: "Meal", value: 5, covers: [covers], excludes }],
  }
}

fn expect_refusal(baskets: List<Basket>, message: Str) {
  for options in ["", "--overcharged"] {
    expect run_command(options, input: json.encode(baskets)) == refusal(message)
  }
}

const hint = " (check case, outer whitespace and how accents are encoded)"

test "an exclusion that nearly matches an item is refused" with scenarios {
  with_tool(() => {
    expect_refusal(
      [meal("2001", "Beer", "drinks", "drinks", ["beer"])],
      `basket 2001: Voucher 1 (Meal) excludes "beer", but an item has "Beer"` + hint,
    )

    expect_refusal(
      [meal("2001", "Beer", "drinks", "drinks", ["Cider", "Beer "])],
      `basket 2001: Voucher 1 (Meal) excludes "Beer ", but an item has "Beer"` + hint,
    )

    expect_refusal(
      [meal("2003", "Ros\u{e9}", "drinks", "drinks", ["ROSE\u{301}"])],
      "basket 2003: Voucher 1 (Meal) excludes \"ROSE\u{301}\", but an item has \"Ros\u{e9}\""
        + hint,
    )

    // An exact match for one item doesn't excuse a near miss on another.
    var both = meal("2004", "Beer", "drinks", "drinks", ["Beer"])
    both.items.push(Item { name: "BEER", category: "drinks", price: 4 })
    expect_refusal(
      [both],
      `basket 2004: Voucher 1 (Meal) excludes "Beer", but an item has "BEER"` + hint,
    )
  })
}

test "a category that nearly matches an item's refuses the whole file" with scenarios {
  var milk = meal("2002", "Milk", "dairy", "bakery", [])
  milk.vouchers.push(Voucher { name: "Welfare", value: 5, covers: ["fruit", "Dairy "] })
  with_tool(() => {
    expect_refusal(
      basket.parse(sample) + [milk],
      `basket 2002: Voucher 2 (Welfare) covers "Dairy ", but an item has "dairy"` + hint,
    )
  })
}

test "a near miss that decides nothing is taken as it is" with scenarios {
  var sale = meal("2005", "Beer", "drinks", "drinks", ["beer", "Beer", "Rosé", "wine", "Cider"])
  sale.items.push(Item { name: "Rose", category: "drinks", price: 2 })
  sale.items.push(Item { name: "Wine", category: "cellar", price: 6 })
  rows = """
      Beer                     4.00
      Rose                     2.00
      Wine                     6.00
      Total                   12.00
      Voucher 1 (Meal)        -2.00
        for Rose        2.00
        unused          3.00
      Left to pay             10.00
    """

  expect_same_receipts("", [(sale, rows)])
}

test "an exclusion that only reads the same as an item doesn't apply" with scenarios {
  name = each("Red  Ale", "Red\u{a0}Ale", "Red Ale\u{200b}", "Red Ale\u{200f}")
  with_tool(() => {
    ran = run_command("", input: json.encode([meal("2006", name, "drinks", "drinks", ["Red Ale"])]))
    expect ran.exit_code == 0 and ran.stderr == ""
    (old_receipt, new_receipt) = printed.read_receipts(ran.stdout)
    expect old_receipt.vouchers[0].paid == 4 and new_receipt.vouchers[0].paid == 4
  })
}

fn gum(id: Str) -> Basket {
  Basket { id, items: [Item { name: "Gum", category: "sweets", price: 1 }] }
}

test "an id that appears twice is refused, whether or not the contents match" with scenarios {
  overcharged = basket.parse(sample)[0]
  with_tool(() => {
    expect_refusal(
      [overcharged, gum("1043"), overcharged],
      "basket 1042: the same id is at positions 1 and 3 in the file",
    )

    expect_refusal(
      [gum("A7"), meal("A7", "Milk", "dairy", "dairy", [])],
      "basket A7: the same id is at positions 1 and 2 in the file",
    )
  })
}

test "ids that differ at all are different sales" with scenarios {
  with_tool(() => {
    expect run_command("--overcharged", input: json.encode([gum("a7"), gum("A7")]))
      == CommandResult { stdout: "Overcharged: 0 of 2 baskets, by 0.00 in all.\n" }

    ids = ["a 7", "a  7", "a\u{a0}7", "a 7\u{200e}", "a 7 "]
    expect run_command("--overcharged", input: json.encode(ids.map(id => gum(id))))
      == CommandResult { stdout: "Overcharged: 0 of 5 baskets, by 0.00 in all.\n" }
  })
}

fn chocolates(id: Str, coupons: Size) -> Basket {
  coupon = Voucher { name: "Coupon", value: 1, covers: ["sweets"], paper: true }
  Basket {
    id,
    items: [Item { name: "Chocolates", category: "sweets", price: 15 }],
    vouchers: List.filled(coupons, coupon),
  }
}

test "a basket may have 12 paper vouchers, beside any number of balances" with scenarios {
  var full = chocolates("3006", 12)
  full.vouchers.append(List.filled(13, dairy(1)))
  with_tool(() => {
    expect run_command("", input: json.encode([full, chocolates("3007", 12)])).exit_code == 0

    message = "a basket may have at most 12 paper vouchers"
    expect_refusal([chocolates("3010", 13)], "basket 3010: {message}")

    // Even one that could pay nothing counts.
    full.vouchers.push(paper_dairy(0))
    expect_refusal([gum("1"), full], "basket 3006: {message}")
  })
}

test "paper pays before a balance that was scanned first" with scenarios {
  sale = Basket {
    id: "3001",
    items: [item("Milk", "dairy", 3), item("Bread", "bakery", 4)],
    vouchers: [balance("Benefit", 80, ["dairy", "bakery"]), paper("Dairy", 3, ["dairy"])],
  }

  expected = """
    Basket 3001

    Old receipt
      Milk                         3.00
      Bread                        4.00
      Total                        7.00
      Voucher 1 (Benefit)         -7.00
        for Milk            3.00
        for Bread           4.00
        unused             73.00
      Voucher 2 (Dairy)            0.00
        lost                3.00
      Left to pay                  0.00

    New receipt
      Milk                         3.00
      Bread                        4.00
      Total                        7.00
      Voucher 1 (Benefit)         -4.00
        for Bread           4.00
        unused             76.00
      Voucher 2 (Dairy)           -3.00
        for Milk            3.00
      Left to pay                  0.00

    The old routine demanded nothing more.
      Voucher 1 (Benefit) spent 3.00 on Milk, which other vouchers could pay.
      Voucher 2 (Dairy) had 3.00 to spare once its goods were paid for. It now spends 3.00 on Milk instead.
    The old routine wasted 3.00 of voucher value.

    Overcharged: 0 of 1 basket, by 0.00 in all.
    Voucher value wasted: 1 of 1 basket, 3.00 in all.

    """

  expect_report("", json.encode([sale]), expected)
}

test "paper that's too large is handed back" with scenarios {
  sale = Basket {
    id: "3002",
    items: [item("Sandwich", "deli", 6)],
    vouchers: [paper("Meal", 5, ["deli"]), paper("Meal", 3, ["deli"]), paper("Meal", 3, ["deli"])],
  }

  expected = """
    Basket 3002

    Old receipt
      Sandwich                 6.00
      Total                    6.00
      Voucher 1 (Meal)        -5.00
        for Sandwich    5.00
      Voucher 2 (Meal)        -1.00
        for Sandwich    1.00
        lost            2.00
      Voucher 3 (Meal)         0.00
        lost            3.00
      Left to pay              0.00

    New receipt
      Sandwich                 6.00
      Total                    6.00
      Voucher 1 (Meal)         0.00
        handed back     5.00
      Voucher 2 (Meal)        -3.00
        for Sandwich    3.00
      Voucher 3 (Meal)        -3.00
        for Sandwich    3.00
      Left to pay              0.00

    The old routine demanded nothing more.
      Voucher 1 (Meal) spent 5.00 on Sandwich, which other vouchers could pay.
      Voucher 2 (Meal) had 2.00 to spare once its goods were paid for. It now spends 2.00 on Sandwich instead.
      Voucher 3 (Meal) had 3.00 to spare once its goods were paid for. It now spends 3.00 on Sandwich instead.
    The old routine wasted 5.00 of voucher value.

    Overcharged: 0 of 1 basket, by 0.00 in all.
    Voucher value wasted: 1 of 1 basket, 5.00 in all.

    """

  expect_report("", json.encode([sale]), expected)
}

test "a balance pays the rest, so that no paper is lost" with scenarios {
  sale = Basket {
    id: "3003",
    items: [item("Salad", "deli", 9.50)],
    vouchers: [
      paper("Meal", 8, ["deli"]),
      paper("Meal", 8, ["deli"]),
      balance("Benefit", 20, ["deli"]),
    ],
  }

  expected = """
    Basket 3003

    Old receipt
      Salad                        9.50
      Total                        9.50
      Voucher 1 (Meal)            -8.00
        for Salad           8.00
      Voucher 2 (Meal)            -1.50
        for Salad           1.50
        lost                6.50
      Voucher 3 (Benefit)          0.00
        unused             20.00
      Left to pay                  0.00

    New receipt
      Salad                        9.50
      Total                        9.50
      Voucher 1 (Meal)            -8.00
        for Salad           8.00
      Voucher 2 (Meal)             0.00
        handed back         8.00
      Voucher 3 (Benefit)         -1.50
        for Salad           1.50
        unused             18.50
      Left to pay                  0.00

    The old routine demanded nothing more.
      Voucher 2 (Meal) spent 1.50 on Salad, which other vouchers could pay.
      Voucher 3 (Benefit) had 1.50 to spare once its goods were paid for. It now spends 1.50 on Salad instead.
    The old routine wasted 6.50 of voucher value.

    Overcharged: 0 of 1 basket, by 0.00 in all.
    Voucher value wasted: 1 of 1 basket, 6.50 in all.

    """

  expect_report("", json.encode([sale]), expected)
}

test "paper is taken for any goods at all, and gives no change" with scenarios {
  sale = Basket {
    id: "3004",
    items: [item("Juice", "drinks", 0.40), item("Beer", "drinks", 2.73)],
    vouchers: [
      Voucher { ..paper("Meal", 10, ["drinks"]), excludes: ["Beer"] },
      paper("Dairy", 2, ["dairy"]),
    ],
    cash: 5,
  }

  expected = """
    Basket 3004

    Old receipt
      Juice                     0.40
      Beer                      2.73
      Total                     3.13
      Voucher 1 (Meal)         -0.40
        for Juice        0.40
        lost             9.60
      Voucher 2 (Dairy)         0.00
        lost             2.00
      Cash rounding             0.02
      Cash                     -5.00
      Change                    2.25
      Left to pay               0.00

    New receipt
      Juice                     0.40
      Beer                      2.73
      Total                     3.13
      Voucher 1 (Meal)         -0.40
        for Juice        0.40
        lost             9.60
      Voucher 2 (Dairy)         0.00
        handed back      2.00
      Cash rounding             0.02
      Cash                     -5.00
      Change                    2.25
      Left to pay               0.00

    The old routine demanded nothing more.
    The old routine wasted 2.00 of voucher value.

    Overcharged: 0 of 1 basket, by 0.00 in all.
    Voucher value wasted: 1 of 1 basket, 2.00 in all.

    """

  expect_report("", json.encode([sale]), expected)
}

test "what counts as an overcharge isn't also waste" with scenarios {
  sale = Basket {
    id: "3005",
    items: [Item { ..item("Milk", "dairy", 1.50), quantity: 2 }, item("Bread", "bakery", 4)],
    vouchers: [paper("Grocery", 3, ["dairy", "bakery"]), paper("Dairy", 2, ["dairy"])],
    cards: [card("Visa", 20)],
  }

  expected = """
    Basket 3005

    Old receipt
      Milk x2                     3.00
      Bread                       4.00
      Total                       7.00
      Voucher 1 (Grocery)        -3.00
        for Milk x2        3.00
      Voucher 2 (Dairy)           0.00
        lost               2.00
      Card (Visa)                -4.00
      Left to pay                 0.00

    New receipt
      Milk x2                     3.00
      Bread                       4.00
      Total                       7.00
      Voucher 1 (Grocery)        -3.00
        for Milk x2        1.00
        for Bread          2.00
      Voucher 2 (Dairy)          -2.00
        for Milk x2        2.00
      Card (Visa)                -2.00
      Left to pay                 0.00

    The old routine demanded 2.00 more.
      Voucher 1 (Grocery) spent 2.00 on Milk x2, which other vouchers could pay. It now spends 2.00 on Bread instead.
      Voucher 2 (Dairy) had 2.00 to spare once its goods were paid for. It now spends 2.00 on Milk x2 instead.

    Overcharged: 1 of 1 basket, by 2.00 in all.
    Voucher value wasted: 0 of 1 basket, 0.00 in all.

    """

  expect_report("", json.encode([sale]), expected)
}

test "--overcharged shows waste too, and cash rounding doesn't change it" with scenarios {
  soup = Basket {
    id: "3007",
    items: [item("Soup", "deli", 4)],
    vouchers: [paper("Meal", 5, ["deli"]), balance("Benefit", 10, ["deli"])],
  }

  pennies = Basket {
    id: "3008",
    items: [
      item("Milk", "dairy", 0.03),
      item("Bread", "bakery", 0.04),
      item("Soap", "household", 1.01),
    ],
    vouchers: [
      balance("Grocery", 0.03, ["dairy", "bakery"]),
      paper("Dairy", 0.03, ["dairy"]),
      paper("Fruit", 2, ["produce"]),
    ],
    cash: 2,
  }

  expected = """
    Basket 3007

    Old receipt
      Soup                         4.00
      Total                        4.00
      Voucher 1 (Meal)            -4.00
        for Soup            4.00
        lost                1.00
      Voucher 2 (Benefit)          0.00
        unused             10.00
      Left to pay                  0.00

    New receipt
      Soup                         4.00
      Total                        4.00
      Voucher 1 (Meal)             0.00
        handed back         5.00
      Voucher 2 (Benefit)         -4.00
        for Soup            4.00
        unused              6.00
      Left to pay                  0.00

    The old routine demanded nothing more.
      Voucher 1 (Meal) spent 4.00 on Soup, which other vouchers could pay.
      Voucher 2 (Benefit) had 4.00 to spare once its goods were paid for. It now spends 4.00 on Soup instead.
    The old routine wasted 1.00 of voucher value.

    Basket 3008

    Old receipt
      Milk                        0.03
      Bread                       0.04
      Soap                        1.01
      Total                       1.08
      Voucher 1 (Grocery)        -0.03
        for Milk           0.03
      Voucher 2 (Dairy)           0.00
        lost               0.03
      Voucher 3 (Fruit)           0.00
        lost               2.00
      Cash rounding               0.00
      Cash                       -2.00
      Change                      0.95
      Left to pay                 0.00

    New receipt
      Milk                        0.03
      Bread                       0.04
      Soap                        1.01
      Total                       1.08
      Voucher 1 (Grocery)        -0.03
        for Bread          0.03
      Voucher 2 (Dairy)          -0.03
        for Milk           0.03
      Voucher 3 (Fruit)           0.00
        handed back        2.00
      Cash rounding              -0.02
      Cash                       -2.00
      Change                      1.00
      Left to pay                 0.00

    The old routine demanded 0.05 more.
      Voucher 1 (Grocery) spent 0.03 on Milk, which other vouchers could pay. It now spends 0.03 on Bread instead.
      Voucher 2 (Dairy) had 0.03 to spare once its goods were paid for. It now spends 0.03 on Milk instead.
      Its vouchers paid 0.03 less, which cash rounding made 0.05.
    The old routine wasted 2.00 of voucher value.

    Overcharged: 1 of 3 baskets, by 0.05 in all.
    Voucher value wasted: 2 of 3 baskets, 3.00 in all.

    """

  expect_report("--overcharged", json.encode([chocolates("3006", 12), soup, pennies]), expected)
}

test "vouchers that aren't paper are balances" with scenarios {
  input = """
    [\{"id": "3009", "items": [\{"name": "Milk", "category": "dairy", "price": 3}], "vouchers": [
      \{"name": "Benefit", "value": 80, "covers": ["dairy"], "paper": false},
      \{"name": "Dairy", "value": 3, "covers": ["dairy"]}]}]
    """

  rows = """
      Milk                         3.00
      Total                        3.00
      Voucher 1 (Benefit)         -3.00
        for Milk            3.00
        unused             77.00
      Voucher 2 (Dairy)            0.00
        unused              3.00
      Left to pay                  0.00
    """

  summary = "Overcharged: 0 of 1 basket, by 0.00 in all.\n"
  expect_report("", input, same_receipts("3009", rows) + summary)
}

test "the card minimum has to be a whole number of coins, and can't be negative" with scenarios {
  input = json.encode([gum("4012")])
  with_tool(() => {
    expect run_command("--card-minimum 2.52", input: input) == CommandResult {
      exit_code: 2,
      stderr: "split-payments: --card-minimum must be a multiple of the smallest coin (see --help)\n",
    }

    for wrong in ["-5", "-0.05", "5.001", "five", "", "5.05 --coin 0.10", "99999999999999999999"] {
      ran = run_command("--card-minimum {wrong}", input: input)
      expect ran.exit_code == 2 and ran.stdout == "" and ran.stderr.contains("--card-minimum")
    }

    expect run_command("--help").stdout.contains("--card-minimum AMOUNT")
  })
}
