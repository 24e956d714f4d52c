// What cards are charged under a minimum, and the reason that's printed under one that pays
// nothing.
import json
import server/scenarios
import ../basket { Basket }
import ../main { expect_report, expect_same_receipts }
import ../samples { balance, card, item, paper }

test "a card pays from the minimum up, and otherwise cash does, or nothing" with scenarios {
  sandwich = Basket {
    id: "4001",
    items: [item("Sandwich", "deli", 4.99)],
    cards: [card("Visa", 50)],
    cash: 10,
  }

  sandwich_rows = """
      Sandwich                  4.99
      Total                     4.99
      Card (Visa)               0.00
        minimum charge  5.00
      Cash rounding             0.01
      Cash                    -10.00
      Change                    5.00
      Left to pay               0.00
    """

  salad = Basket { id: "4002", items: [item("Salad", "deli", 5)], cards: [card("Visa", 50)] }
  salad_rows = """
      Salad           5.00
      Total           5.00
      Card (Visa)    -5.00
      Left to pay     0.00
    """

  coffee = Basket { id: "4003", items: [item("Coffee", "drinks", 3.22)], cards: [card("Visa", 50)] }
  coffee_rows = """
      Coffee                  3.22
      Total                   3.22
      Card (Visa)             0.00
        minimum charge  5.00
      Left to pay             3.22
    """

  expect_same_receipts("--card-minimum 5.00", [
    (sandwich, sandwich_rows),
    (salad, salad_rows),
    (coffee, coffee_rows),
  ])
}

test "a card whose limit is below the minimum is passed over" with scenarios {
  wine = Basket {
    id: "4004",
    items: [item("Wine", "drinks", 12.40)],
    cards: [card("Prepaid", 3), card("Visa", 50)],
  }

  wine_rows = """
      Wine                     12.40
      Total                    12.40
      Card (Prepaid)            0.00
        minimum charge  5.00
      Card (Visa)             -12.40
      Left to pay               0.00
    """

  pizza = Basket {
    id: "4005",
    items: [item("Pizza", "deli", 7.03)],
    cards: [card("Visa", 5)],
    cash: 5,
  }

  pizza_rows = """
      Pizza             7.03
      Total             7.03
      Card (Visa)      -5.00
      Cash rounding     0.02
      Cash             -5.00
      Change            2.95
      Left to pay       0.00
    """

  expect_same_receipts("--card-minimum 5.00", [(wine, wine_rows), (pizza, pizza_rows)])
}

test "the minimum can be any multiple of the coin that's named" with scenarios {
  sale = Basket {
    id: "4010",
    items: [item("Tea", "drinks", 2.51)],
    cards: [card("Visa", 50)],
    cash: 3,
  }

  rows = """
      Tea                      2.51
      Total                    2.51
      Card (Visa)              0.00
        minimum charge  2.52
      Cash rounding            0.00
      Cash                    -3.00
      Change                   0.49
      Left to pay              0.00
    """

  expect_same_receipts("--card-minimum 2.52 --coin 0.01", [(sale, rows)])
}

test "a minimum of 0.00 lets a card pay a cent" with scenarios {
  sale = Basket { id: "4011", items: [item("Mint", "sweets", 0.01)], cards: [card("Visa", 50)] }
  rows = """
      Mint            0.01
      Total           0.01
      Card (Visa)    -0.01
      Left to pay     0.00
    """

  expect_same_receipts("--card-minimum 0", [(sale, rows)])
}

test "the highest limit goes last if only that pays everything" with scenarios {
  no_cash = Basket {
    id: "5007",
    items: [item("Umbrella", "household", 12)],
    cards: [card("Visa", 10), card("Gift", 6)],
  }

  no_cash_rows = """
      Umbrella       12.00
      Total          12.00
      Card (Visa)    -6.00
      Card (Gift)    -6.00
      Left to pay     0.00
    """

  too_little = Basket { ..no_cash, id: "5008", cash: 1 }
  too_little_rows = """
      Umbrella         12.00
      Total            12.00
      Card (Visa)      -6.00
      Card (Gift)      -6.00
      Cash rounding     0.00
      Cash             -1.00
      Change            1.00
      Left to pay       0.00
    """

  expect_same_receipts("--card-minimum 5.00", [
    (no_cash, no_cash_rows),
    (too_little, too_little_rows),
  ])
}

test "a card can reach the minimum on the old receipt alone" with scenarios {
  sales: List<Basket> = [
    Basket {
      id: "4007",
      items: [
        item("Milk", "dairy", 2),
        item("Bread", "bakery", 2),
        item("Soap", "household", 4.02),
      ],
      vouchers: [balance("Grocery", 2, ["dairy", "bakery"]), balance("Dairy", 2, ["dairy"])],
      cards: [card("Visa", 50)],
      cash: 5,
    },
    Basket { id: "4008", items: [item("Gum", "sweets", 1.20)], cards: [card("Visa", 50)] },
  ]

  expected = """
    Basket 4007

    Old receipt
      Milk                        2.00
      Bread                       2.00
      Soap                        4.02
      Total                       8.02
      Voucher 1 (Grocery)        -2.00
        for Milk           2.00
      Voucher 2 (Dairy)           0.00
        unused             2.00
      Card (Visa)                -6.02
      Cash rounding               0.00
      Cash                       -5.00
      Change                      5.00
      Left to pay                 0.00

    New receipt
      Milk                        2.00
      Bread                       2.00
      Soap                        4.02
      Total                       8.02
      Voucher 1 (Grocery)        -2.00
        for Bread          2.00
      Voucher 2 (Dairy)          -2.00
        for Milk           2.00
      Card (Visa)                 0.00
        minimum charge     5.00
      Cash rounding              -0.02
      Cash                       -5.00
      Change                      1.00
      Left to pay                 0.00

    The old routine demanded 2.02 more.
      Voucher 1 (Grocery) spent 2.00 on Milk, which other vouchers could pay. It now spends 2.00 on Bread instead.
      Voucher 2 (Dairy) had 2.00 to spare once its goods were paid for. It now spends 2.00 on Milk instead.
      Its vouchers paid 2.00 less, which cash rounding made 2.02.

    Overcharged: 1 of 2 baskets, by 2.02 in all.

    """

  expect_report("--card-minimum 5.00 --overcharged", json.encode(sales), expected)
}

test "vouchers don't hold back to help a card reach the minimum" with scenarios {
  sales: List<Basket> = [
    Basket {
      id: "4009",
      items: [item("Cheese", "dairy", 3), item("Batteries", "household", 4)],
      vouchers: [balance("Benefit card", 10, ["dairy"]), paper("Dairy", 3, ["dairy"])],
      cards: [card("Visa", 50)],
    },
  ]

  expected = """
    Basket 4009

    Old receipt
      Cheese                            3.00
      Batteries                         4.00
      Total                             7.00
      Voucher 1 (Benefit card)         -3.00
        for Cheese               3.00
        unused                   7.00
      Voucher 2 (Dairy)                 0.00
        lost                     3.00
      Card (Visa)                       0.00
        minimum charge           5.00
      Left to pay                       4.00

    New receipt
      Cheese                            3.00
      Batteries                         4.00
      Total                             7.00
      Voucher 1 (Benefit card)          0.00
        unused                  10.00
      Voucher 2 (Dairy)                -3.00
        for Cheese               3.00
      Card (Visa)                       0.00
        minimum charge           5.00
      Left to pay                       4.00

    The old routine demanded nothing more.
      Voucher 1 (Benefit card) spent 3.00 on Cheese, which other vouchers could pay.
      Voucher 2 (Dairy) had 3.00 to spare once its goods were paid for. It now spends 3.00 on Cheese instead.
    The old routine wasted 3.00 of voucher value.

    Overcharged: 0 of 1 basket, by 0.00 in all.
    Voucher value wasted: 1 of 1 basket, 3.00 in all.

    """

  expect_report("--card-minimum 5.00", json.encode(sales), expected)
}

test "a card that would have paid nothing anyway has no minimum's row" with scenarios {
  sale = Basket {
    id: "4006",
    items: [item("Charcoal", "household", 20)],
    cards: [card("Empty", 0), card("Debit", 8), card("Visa", 50), card("Spare", 50)],
  }

  rows = """
      Charcoal         20.00
      Total            20.00
      Card (Empty)      0.00
      Card (Debit)     -8.00
      Card (Visa)     -12.00
      Card (Spare)      0.00
      Left to pay       0.00
    """

  expect_same_receipts("--card-minimum 5.00", [(sale, rows)])
}

test "a card that could have paid the minimum says that other cards went first" with scenarios {
  sale = Basket {
    id: "1",
    items: [item("Charger", "electronics", 42)],
    cards: [card("Gift A", 20), card("Gift B", 20), card("Visa", 100)],
  }

  rows = """
      Charger                      42.00
      Total                        42.00
      Card (Gift A)                 0.00
        other cards went first
      Card (Gift B)                 0.00
        other cards went first
      Card (Visa)                 -42.00
      Left to pay                   0.00
    """

  expect_same_receipts("--card-minimum 5.00", [(sale, rows)])
}

test "the minimum is the reason only if the cards above leave less than it" with scenarios {
  items = [item("Umbrella", "household", 12)]
  uneven = Basket { id: "2", items, cards: [card("Gift", 6), card("Visa", 10)], cash: 5 }
  uneven_rows = """
      Umbrella                     12.00
      Total                        12.00
      Card (Gift)                   0.00
        other cards went first
      Card (Visa)                 -10.00
      Cash rounding                 0.00
      Cash                         -5.00
      Change                        3.00
      Left to pay                   0.00
    """

  even = Basket { id: "3", items, cards: [card("Gift", 8), card("Visa", 8)], cash: 5 }
  even_rows = """
      Umbrella                12.00
      Total                   12.00
      Card (Gift)             -8.00
      Card (Visa)              0.00
        minimum charge  5.00
      Cash rounding            0.00
      Cash                    -5.00
      Change                   1.00
      Left to pay              0.00
    """

  expect_same_receipts("--card-minimum 5.00", [(uneven, uneven_rows), (even, even_rows)])
}

test "a limit of exactly the minimum meets it" with scenarios {
  sale = Basket {
    id: "4",
    items: [item("Batteries", "household", 8)],
    cards: [
      card("Empty", 0),
      card("Gift A", 4.99),
      card("Gift B", 5),
      card("Visa", 50),
      card("Gift C", 4),
    ],
  }

  rows = """
      Batteries                        8.00
      Total                            8.00
      Card (Empty)                     0.00
      Card (Gift A)                    0.00
        minimum charge          5.00
      Card (Gift B)                    0.00
        other cards went first
      Card (Visa)                     -8.00
      Card (Gift C)                    0.00
      Left to pay                      0.00
    """

  expect_same_receipts("--card-minimum 5.00", [(sale, rows)])
}

test "each receipt has its own reason for a card" with scenarios {
  sales: List<Basket> = [
    Basket {
      id: "5",
      items: [item("Milk", "dairy", 2), item("Bread", "bakery", 2), item("Soap", "household", 4)],
      vouchers: [balance("Grocery", 2, ["dairy", "bakery"]), balance("Dairy", 2, ["dairy"])],
      cards: [card("Gift", 5), card("Visa", 50)],
      cash: 5,
    },
  ]

  expected = """
    Basket 5

    Old receipt
      Milk                             2.00
      Bread                            2.00
      Soap                             4.00
      Total                            8.00
      Voucher 1 (Grocery)             -2.00
        for Milk                2.00
      Voucher 2 (Dairy)                0.00
        unused                  2.00
      Card (Gift)                      0.00
        other cards went first
      Card (Visa)                     -6.00
      Cash rounding                    0.00
      Cash                            -5.00
      Change                           5.00
      Left to pay                      0.00

    New receipt
      Milk                             2.00
      Bread                            2.00
      Soap                             4.00
      Total                            8.00
      Voucher 1 (Grocery)             -2.00
        for Bread               2.00
      Voucher 2 (Dairy)               -2.00
        for Milk                2.00
      Card (Gift)                      0.00
        minimum charge          5.00
      Card (Visa)                      0.00
        minimum charge          5.00
      Cash rounding                    0.00
      Cash                            -5.00
      Change                           1.00
      Left to pay                      0.00

    The old routine demanded 2.00 more.
      Voucher 1 (Grocery) spent 2.00 on Milk, which other vouchers could pay. It now spends 2.00 on Bread instead.
      Voucher 2 (Dairy) had 2.00 to spare once its goods were paid for. It now spends 2.00 on Milk instead.

    Overcharged: 1 of 1 basket, by 2.00 in all.

    """

  expect_report("--card-minimum 5.00", json.encode(sales), expected)
}
