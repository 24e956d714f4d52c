// Which paper vouchers are taken, what's lost or handed back, and how the waste is reported.
import json
import server/scenarios { run_command }
import ../basket { Basket, Item, Voucher }
import ../main { expect_refusal, expect_report, same_receipts, with_tool }
import ../samples { balance, card, dairy, gum, item, paper, paper_dairy }

fn chocolates(id: Str, coupons: Size) -> Basket {
  coupon = Voucher { name: "Coupon", value: 1, covers: ["sweets"], paper: true }
  Basket {
    id,
    items: [Item { name: "Chocolates", category: "sweets", price: 15 }],
    vouchers: List.filled(coupons, coupon),
  }
}

test "vouchers that aren't paper are balances" with scenarios {
  input = """
    [\{"id": "3009", "items": [\{"name": "Milk", "category": "dairy", "price": 3}], "vouchers": [
      \{"name": "Benefit", "value": 80, "covers": ["dairy"], "paper": false},
      \{"name": "Dairy", "value": 3, "covers": ["dairy"]}]}]
    """

  rows = """
      Milk                         3.00
      Total                        3.00
      Voucher 1 (Benefit)         -3.00
        for Milk            3.00
        unused             77.00
      Voucher 2 (Dairy)            0.00
        unused              3.00
      Left to pay                  0.00
    """

  summary = "Overcharged: 0 of 1 basket, by 0.00 in all.\n"
  expect_report("", input, same_receipts("3009", rows) + summary)
}

test "a basket may have 12 paper vouchers, beside any number of balances" with scenarios {
  var full = chocolates("3006", 12)
  full.vouchers.append(List.filled(13, dairy(1)))
  with_tool(() => {
    expect run_command("", input: json.encode([full, chocolates("3007", 12)])).exit_code == 0

    message = "a basket may have at most 12 paper vouchers"
    expect_refusal([chocolates("3010", 13)], "basket 3010: {message}")

    // Even one that could pay nothing counts.
    full.vouchers.push(paper_dairy(0))
    expect_refusal([gum("1"), full], "basket 3006: {message}")
  })
}

test "paper pays before a balance that was scanned first" with scenarios {
  sale = Basket {
    id: "3001",
    items: [item("Milk", "dairy", 3), item("Bread", "bakery", 4)],
    vouchers: [balance("Benefit", 80, ["dairy", "bakery"]), paper("Dairy", 3, ["dairy"])],
  }

  expected = """
    Basket 3001

    Old receipt
      Milk                         3.00
      Bread                        4.00
      Total                        7.00
      Voucher 1 (Benefit)         -7.00
        for Milk            3.00
        for Bread           4.00
        unused             73.00
      Voucher 2 (Dairy)            0.00
        lost                3.00
      Left to pay                  0.00

    New receipt
      Milk                         3.00
      Bread                        4.00
      Total                        7.00
      Voucher 1 (Benefit)         -4.00
        for Bread           4.00
        unused             76.00
      Voucher 2 (Dairy)           -3.00
        for Milk            3.00
      Left to pay                  0.00

    The old routine demanded nothing more.
      Voucher 1 (Benefit) spent 3.00 on Milk, which other vouchers could pay.
      Voucher 2 (Dairy) had 3.00 to spare once its goods were paid for. It now spends 3.00 on Milk instead.
    The old routine wasted 3.00 of voucher value.

    Overcharged: 0 of 1 basket, by 0.00 in all.
    Voucher value wasted: 1 of 1 basket, 3.00 in all.

    """

  expect_report("", json.encode([sale]), expected)
}

test "paper that's too large is handed back" with scenarios {
  sale = Basket {
    id: "3002",
    items: [item("Sandwich", "deli", 6)],
    vouchers: [paper("Meal", 5, ["deli"]), paper("Meal", 3, ["deli"]), paper("Meal", 3, ["deli"])],
  }

  expected = """
    Basket 3002

    Old receipt
      Sandwich                 6.00
      Total                    6.00
      Voucher 1 (Meal)        -5.00
        for Sandwich    5.00
      Voucher 2 (Meal)        -1.00
        for Sandwich    1.00
        lost            2.00
      Voucher 3 (Meal)         0.00
        lost            3.00
      Left to pay              0.00

    New receipt
      Sandwich                 6.00
      Total                    6.00
      Voucher 1 (Meal)         0.00
        handed back     5.00
      Voucher 2 (Meal)        -3.00
        for Sandwich    3.00
      Voucher 3 (Meal)        -3.00
        for Sandwich    3.00
      Left to pay              0.00

    The old routine demanded nothing more.
      Voucher 1 (Meal) spent 5.00 on Sandwich, which other vouchers could pay.
      Voucher 2 (Meal) had 2.00 to spare once its goods were paid for. It now spends 2.00 on Sandwich instead.
      Voucher 3 (Meal) had 3.00 to spare once its goods were paid for. It now spends 3.00 on Sandwich instead.
    The old routine wasted 5.00 of voucher value.

    Overcharged: 0 of 1 basket, by 0.00 in all.
    Voucher value wasted: 1 of 1 basket, 5.00 in all.

    """

  expect_report("", json.encode([sale]), expected)
}

test "of two sets that do as well, the one with the first scanned paper is taken" with scenarios {
  sale = Basket {
    id: "5009",
    items: [item("Sandwich", "deli", 6)],
    vouchers: [paper("Meal", 3, ["deli"]), paper("Meal", 6, ["deli"]), paper("Meal", 3, ["deli"])],
  }

  expected = """
    Basket 5009

    Old receipt
      Sandwich                 6.00
      Total                    6.00
      Voucher 1 (Meal)        -3.00
        for Sandwich    3.00
      Voucher 2 (Meal)        -3.00
        for Sandwich    3.00
        lost            3.00
      Voucher 3 (Meal)         0.00
        lost            3.00
      Left to pay              0.00

    New receipt
      Sandwich                 6.00
      Total                    6.00
      Voucher 1 (Meal)        -3.00
        for Sandwich    3.00
      Voucher 2 (Meal)         0.00
        handed back     6.00
      Voucher 3 (Meal)        -3.00
        for Sandwich    3.00
      Left to pay              0.00

    The old routine demanded nothing more.
      Voucher 2 (Meal) spent 3.00 on Sandwich, which other vouchers could pay.
      Voucher 3 (Meal) had 3.00 to spare once its goods were paid for. It now spends 3.00 on Sandwich instead.
    The old routine wasted 6.00 of voucher value.

    Overcharged: 0 of 1 basket, by 0.00 in all.
    Voucher value wasted: 1 of 1 basket, 6.00 in all.

    """

  expect_report("", json.encode([sale]), expected)
}

test "a balance pays the rest, so that no paper is lost" with scenarios {
  sale = Basket {
    id: "3003",
    items: [item("Salad", "deli", 9.50)],
    vouchers: [
      paper("Meal", 8, ["deli"]),
      paper("Meal", 8, ["deli"]),
      balance("Benefit", 20, ["deli"]),
    ],
  }

  expected = """
    Basket 3003

    Old receipt
      Salad                        9.50
      Total                        9.50
      Voucher 1 (Meal)            -8.00
        for Salad           8.00
      Voucher 2 (Meal)            -1.50
        for Salad           1.50
        lost                6.50
      Voucher 3 (Benefit)          0.00
        unused             20.00
      Left to pay                  0.00

    New receipt
      Salad                        9.50
      Total                        9.50
      Voucher 1 (Meal)            -8.00
        for Salad           8.00
      Voucher 2 (Meal)             0.00
        handed back         8.00
      Voucher 3 (Benefit)         -1.50
        for Salad           1.50
        unused             18.50
      Left to pay                  0.00

    The old routine demanded nothing more.
      Voucher 2 (Meal) spent 1.50 on Salad, which other vouchers could pay.
      Voucher 3 (Benefit) had 1.50 to spare once its goods were paid for. It now spends 1.50 on Salad instead.
    The old routine wasted 6.50 of voucher value.

    Overcharged: 0 of 1 basket, by 0.00 in all.
    Voucher value wasted: 1 of 1 basket, 6.50 in all.

    """

  expect_report("", json.encode([sale]), expected)
}

test "paper is taken for any goods at all, and gives no change" with scenarios {
  sale = Basket {
    id: "3004",
    items: [item("Juice", "drinks", 0.40), item("Beer", "drinks", 2.73)],
    vouchers: [
      Voucher { ..paper("Meal", 10, ["drinks"]), excludes: ["Beer"] },
      paper("Dairy", 2, ["dairy"]),
    ],
    cash: 5,
  }

  expected = """
    Basket 3004

    Old receipt
      Juice                     0.40
      Beer                      2.73
      Total                     3.13
      Voucher 1 (Meal)         -0.40
        for Juice        0.40
        lost             9.60
      Voucher 2 (Dairy)         0.00
        lost             2.00
      Cash rounding             0.02
      Cash                     -5.00
      Change                    2.25
      Left to pay               0.00

    New receipt
      Juice                     0.40
      Beer                      2.73
      Total                     3.13
      Voucher 1 (Meal)         -0.40
        for Juice        0.40
        lost             9.60
      Voucher 2 (Dairy)         0.00
        handed back      2.00
      Cash rounding             0.02
      Cash                     -5.00
      Change                    2.25
      Left to pay               0.00

    The old routine demanded nothing more.
    The old routine wasted 2.00 of voucher value.

    Overcharged: 0 of 1 basket, by 0.00 in all.
    Voucher value wasted: 1 of 1 basket, 2.00 in all.

    """

  expect_report("", json.encode([sale]), expected)
}

test "what counts as an overcharge isn't also waste" with scenarios {
  sale = Basket {
    id: "3005",
    items: [Item { ..item("Milk", "dairy", 1.50), quantity: 2 }, item("Bread", "bakery", 4)],
    vouchers: [paper("Grocery", 3, ["dairy", "bakery"]), paper("Dairy", 2, ["dairy"])],
    cards: [card("Visa", 20)],
  }

  expected = """
    Basket 3005

    Old receipt
      Milk x2                     3.00
      Bread                       4.00
      Total                       7.00
      Voucher 1 (Grocery)        -3.00
        for Milk x2        3.00
      Voucher 2 (Dairy)           0.00
        lost               2.00
      Card (Visa)                -4.00
      Left to pay                 0.00

    New receipt
      Milk x2                     3.00
      Bread                       4.00
      Total                       7.00
      Voucher 1 (Grocery)        -3.00
        for Milk x2        1.00
        for Bread          2.00
      Voucher 2 (Dairy)          -2.00
        for Milk x2        2.00
      Card (Visa)                -2.00
      Left to pay                 0.00

    The old routine demanded 2.00 more.
      Voucher 1 (Grocery) spent 2.00 on Milk x2, which other vouchers could pay. It now spends 2.00 on Bread instead.
      Voucher 2 (Dairy) had 2.00 to spare once its goods were paid for. It now spends 2.00 on Milk x2 instead.

    Overcharged: 1 of 1 basket, by 2.00 in all.
    Voucher value wasted: 0 of 1 basket, 0.00 in all.

    """

  expect_report("", json.encode([sale]), expected)
}

test "--overcharged shows waste too, and cash rounding doesn't change it" with scenarios {
  soup = Basket {
    id: "3007",
    items: [item("Soup", "deli", 4)],
    vouchers: [paper("Meal", 5, ["deli"]), balance("Benefit", 10, ["deli"])],
  }

  pennies = Basket {
    id: "3008",
    items: [
      item("Milk", "dairy", 0.03),
      item("Bread", "bakery", 0.04),
      item("Soap", "household", 1.01),
    ],
    vouchers: [
      balance("Grocery", 0.03, ["dairy", "bakery"]),
      paper("Dairy", 0.03, ["dairy"]),
      paper("Fruit", 2, ["produce"]),
    ],
    cash: 2,
  }

  expected = """
    Basket 3007

    Old receipt
      Soup                         4.00
      Total                        4.00
      Voucher 1 (Meal)            -4.00
        for Soup            4.00
        lost                1.00
      Voucher 2 (Benefit)          0.00
        unused             10.00
      Left to pay                  0.00

    New receipt
      Soup                         4.00
      Total                        4.00
      Voucher 1 (Meal)             0.00
        handed back         5.00
      Voucher 2 (Benefit)         -4.00
        for Soup            4.00
        unused              6.00
      Left to pay                  0.00

    The old routine demanded nothing more.
      Voucher 1 (Meal) spent 4.00 on Soup, which other vouchers could pay.
      Voucher 2 (Benefit) had 4.00 to spare once its goods were paid for. It now spends 4.00 on Soup instead.
    The old routine wasted 1.00 of voucher value.

    Basket 3008

    Old receipt
      Milk                        0.03
      Bread                       0.04
      Soap                        1.01
      Total                       1.08
      Voucher 1 (Grocery)        -0.03
        for Milk           0.03
      Voucher 2 (Dairy)           0.00
        lost               0.03
      Voucher 3 (Fruit)           0.00
        lost               2.00
      Cash rounding               0.00
      Cash                       -2.00
      Change                      0.95
      Left to pay                 0.00

    New receipt
      Milk                        0.03
      Bread                       0.04
      Soap                        1.01
      Total                       1.08
      Voucher 1 (Grocery)        -0.03
        for Bread          0.03
      Voucher 2 (Dairy)          -0.03
        for Milk           0.03
      Voucher 3 (Fruit)           0.00
        handed back        2.00
      Cash rounding              -0.02
      Cash                       -2.00
      Change                      1.00
      Left to pay                 0.00

    The old routine demanded 0.05 more.
      Voucher 1 (Grocery) spent 0.03 on Milk, which other vouchers could pay. It now spends 0.03 on Bread instead.
      Voucher 2 (Dairy) had 0.03 to spare once its goods were paid for. It now spends 0.03 on Milk instead.
      Its vouchers paid 0.03 less, which cash rounding made 0.05.
    The old routine wasted 2.00 of voucher value.

    Overcharged: 1 of 3 baskets, by 0.05 in all.
    Voucher value wasted: 2 of 3 baskets, 3.00 in all.

    """

  expect_report("--overcharged", json.encode([chocolates("3006", 12), soup, pennies]), expected)
}
