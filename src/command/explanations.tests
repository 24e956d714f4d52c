// Why the old routine demanded more, beside the receipts that show it.
import json
import server/scenarios
import ../basket { Basket }
import ../main { expect_report }
import ../samples { balance, dairy, grocery, item, milk_and_bread }

test "every difference is explained, but one that rounding hides isn't counted" with scenarios {
  chain = Basket {
    id: "5005",
    items: [item("Milk", "dairy", 3), item("Bread", "bakery", 5), item("Apples", "fruit", 5)],
    vouchers: [balance("Snack", 5, ["bakery", "fruit"]), grocery(4), dairy(2)],
  }

  counted = """
    Basket 5005

    Old receipt
      Milk                        3.00
      Bread                       5.00
      Apples                      5.00
      Total                      13.00
      Voucher 1 (Snack)          -5.00
        for Bread          5.00
      Voucher 2 (Grocery)        -3.00
        for Milk           3.00
        unused             1.00
      Voucher 3 (Dairy)           0.00
        unused             2.00
      Left to pay                 5.00

    New receipt
      Milk                        3.00
      Bread                       5.00
      Apples                      5.00
      Total                      13.00
      Voucher 1 (Snack)          -5.00
        for Bread          2.00
        for Apples         3.00
      Voucher 2 (Grocery)        -4.00
        for Milk           1.00
        for Bread          3.00
      Voucher 3 (Dairy)          -2.00
        for Milk           2.00
      Left to pay                 2.00

    The old routine demanded 3.00 more.
      Voucher 1 (Snack) spent 3.00 on Bread, which other vouchers could pay. It now spends 3.00 on Apples instead.
      Voucher 2 (Grocery) spent 2.00 on Milk, which other vouchers could pay, and had 1.00 to spare once its goods were paid for. It now spends 3.00 on Bread instead.
      Voucher 3 (Dairy) had 2.00 to spare once its goods were paid for. It now spends 2.00 on Milk instead.


    """

  cent = Basket { ..milk_and_bread([grocery(0.03), dairy(0.01)], 0.03, 1.02, cash: 2), id: "5006" }
  hidden = """
    Basket 5006

    Old receipt
      Milk                        0.03
      Bread                       1.02
      Total                       1.05
      Voucher 1 (Grocery)        -0.03
        for Milk           0.03
      Voucher 2 (Dairy)           0.00
        unused             0.01
      Cash rounding              -0.02
      Cash                       -2.00
      Change                      1.00
      Left to pay                 0.00

    New receipt
      Milk                        0.03
      Bread                       1.02
      Total                       1.05
      Voucher 1 (Grocery)        -0.03
        for Milk           0.02
        for Bread          0.01
      Voucher 2 (Dairy)          -0.01
        for Milk           0.01
      Cash rounding              -0.01
      Cash                       -2.00
      Change                      1.00
      Left to pay                 0.00

    The old routine demanded nothing more.
      Voucher 1 (Grocery) spent 0.01 on Milk, which other vouchers could pay. It now spends 0.01 on Bread instead.
      Voucher 2 (Dairy) had 0.01 to spare once its goods were paid for. It now spends 0.01 on Milk instead.
      Its vouchers paid 0.01 less, which cash rounding made 0.00.


    """

  summary = "Overcharged: 1 of 2 baskets, by 3.00 in all.\n"
  expect_report("", json.encode([chain, cent]), counted + hidden + summary)
}
