// Lines are numbered if two different goods would read the same.
import json
import server/scenarios
import ../basket { Basket, Item }
import ../main { expect_report, expect_same_receipts, same_receipts }
import ../samples { balance, item }

// A `Ham Roll` from the deli, and one from the bakery that has this name.
fn two_rolls(id: Str, name: Str) -> Basket {
  Basket {
    id,
    items: [item("Ham Roll", "deli", 2), item(name, "bakery", 2)],
    vouchers: [balance("Meal", 2, ["deli", "bakery"]), balance("Deli", 2, ["deli"])],
  }
}

test "goods that differ by a space or a character that can't be seen are numbered" with scenarios {
  name = each("Ham\u{a0}Roll", "Ham Roll\u{200b}", "\u{feff}Ham Roll")
  expected = """
    Basket 6

    Old receipt
      Item 1 (Ham Roll)               2.00
      Item 2 ({name})               2.00
      Total                           4.00
      Voucher 1 (Meal)               -2.00
        for Item 1 (Ham Roll)  2.00
      Voucher 2 (Deli)                0.00
        unused                 2.00
      Left to pay                     2.00

    New receipt
      Item 1 (Ham Roll)               2.00
      Item 2 ({name})               2.00
      Total                           4.00
      Voucher 1 (Meal)               -2.00
        for Item 2 ({name})  2.00
      Voucher 2 (Deli)               -2.00
        for Item 1 (Ham Roll)  2.00
      Left to pay                     0.00

    The old routine demanded 2.00 more.
      Voucher 1 (Meal) spent 2.00 on Item 1 (Ham Roll), which other vouchers could pay. It now spends 2.00 on Item 2 ({name}) instead.
      Voucher 2 (Deli) had 2.00 to spare once its goods were paid for. It now spends 2.00 on Item 1 (Ham Roll) instead.

    Overcharged: 1 of 1 basket, by 2.00 in all.

    """

  expect_report("", json.encode([two_rolls("6", name)]), expected)
}

test "labels read the same whatever their case or spacing, and with their quantities"
    with scenarios {
  rolls = Basket {
    id: "9",
    items: [item("Ham Roll", "deli", 2), item("Tea", "drinks", 1.50), item("ham  roll", "deli", 3)],
    cash: 10,
  }

  rolls_rows = """
      Item 1 (Ham Roll)       2.00
      Item 2 (Tea)            1.50
      Item 3 (ham  roll)      3.00
      Total                   6.50
      Cash rounding           0.00
      Cash                  -10.00
      Change                  3.50
      Left to pay             0.00
    """

  yogurts = Basket {
    id: "10",
    items: [
      Item { ..item("Yogurt", "dairy", 1), quantity: 4 },
      item("Yogurt\u{a0}x4", "dairy", 3.50),
    ],
    cash: 10,
  }

  yogurts_rows = """
      Item 1 (Yogurt x4)      4.00
      Item 2 (Yogurt\u{a0}x4)      3.50
      Total                   7.50
      Cash rounding           0.00
      Cash                  -10.00
      Change                  2.50
      Left to pay             0.00
    """

  expect_same_receipts("", [(rolls, rolls_rows), (yogurts, yogurts_rows)])
}

test "a missing space can be seen, and the same goods twice need no numbers" with scenarios {
  roll = item("Ham\u{a0}Roll", "deli", 2)
  sales: List<Basket> = [
    two_rolls("11", "HamRoll"),
    Basket { id: "12", items: [roll, roll], cash: 5 },
  ]

  different = """
    Basket 11

    Old receipt
      Ham Roll                 2.00
      HamRoll                  2.00
      Total                    4.00
      Voucher 1 (Meal)        -2.00
        for Ham Roll    2.00
      Voucher 2 (Deli)         0.00
        unused          2.00
      Left to pay              2.00

    New receipt
      Ham Roll                 2.00
      HamRoll                  2.00
      Total                    4.00
      Voucher 1 (Meal)        -2.00
        for HamRoll     2.00
      Voucher 2 (Deli)        -2.00
        for Ham Roll    2.00
      Left to pay              0.00

    The old routine demanded 2.00 more.
      Voucher 1 (Meal) spent 2.00 on Ham Roll, which other vouchers could pay. It now spends 2.00 on HamRoll instead.
      Voucher 2 (Deli) had 2.00 to spare once its goods were paid for. It now spends 2.00 on Ham Roll instead.


    """

  twice = """
      Ham\u{a0}Roll          2.00
      Ham\u{a0}Roll          2.00
      Total             4.00
      Cash rounding     0.00
      Cash             -5.00
      Change            1.00
      Left to pay       0.00
    """

  summary = "Overcharged: 1 of 2 baskets, by 2.00 in all.\n"
  expect_report("", json.encode(sales), different + same_receipts("12", twice) + summary)
}
