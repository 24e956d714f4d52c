// Cash is rounded to the smallest coin, and has to be a whole number of them.
import server/scenarios
import ../basket { Basket }
import ../main { expect_refusal, expect_same_receipts, with_tool }
import ../samples { gum, item }

test "a tie goes up, and only cash that finishes the sale is rounded" with scenarios {
  tie = Basket { id: "5002", items: [item("Soup", "deli", 4.05)], cash: 5 }
  tie_rows = """
      Soup              4.05
      Total             4.05
      Cash rounding     0.05
      Cash             -5.00
      Change            0.90
      Left to pay       0.00
    """

  enough = Basket { id: "5003", items: [item("Salad", "deli", 5.04)], cash: 5 }
  enough_rows = """
      Salad             5.04
      Total             5.04
      Cash rounding    -0.04
      Cash             -5.00
      Change            0.00
      Left to pay       0.00
    """

  short = Basket { id: "5004", items: [item("Salad", "deli", 5.05)], cash: 5 }
  short_rows = """
      Salad             5.05
      Total             5.05
      Cash rounding     0.00
      Cash             -5.00
      Change            0.00
      Left to pay       0.05
    """

  expect_same_receipts("--coin 0.10", [(tie, tie_rows), (enough, enough_rows), (short, short_rows)])
}

test "one basket whose cash can't be made from coins refuses the whole file" with scenarios {
  with_tool(() => {
    expect_refusal(
      [Basket { ..gum("5010"), cash: 1 }, Basket { ..gum("5011"), cash: 1.01 }],
      "basket 5011: the cash isn't a multiple of the smallest coin",
    )
  })
}
