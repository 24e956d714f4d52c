// Reading and pricing the baskets, and refusing a file that has a mistake.
import server/scenarios { CommandResult, run_command }
import ../basket { Basket, Item }
import ../main { expect_report, expect_same_receipts, refusal, same_receipts, sample, with_tool }
import ../printed
import ../samples { balance, item, visa }

// A file of one basket, which has one item with these fields beside its name and category.
fn with_item(fields: Str) -> Text {
  `[{"id": "7", "items": [{"name": "Milk", "category": "dairy", ` + fields + `}]}]`
}

test "a basket is priced" with scenarios {
  rows = """
      Milk x2        2.50
      Total          2.50
      Left to pay    2.50
    """

  summary = "Overcharged: 0 of 1 basket, by 0.00 in all.\n"
  expect_report("", with_item(`"price": 1.25, "quantity": 2`), same_receipts("7", rows) + summary)
}

test "discount and tax are rounded once for each line, and a voucher can pay the tax"
    with scenarios {
  sale = Basket {
    id: "5001",
    items: [
      Item { ..item("Charger", "electronics", 10), percent_off: 25, tax_percent: 8.875 },
      Item { ..item("Mint", "sweets", 0.10), percent_off: 5 },
      Item { ..item("Gum", "sweets", 0.10), quantity: 2, tax_percent: 5 },
      Item { ..item("Bag", "household", 0.25), percent_off: 100 },
    ],
    vouchers: [balance("Tech", 10, ["electronics"])],
    cards: [visa(20)],
  }

  rows = """
      Charger                  8.17
      Mint                     0.09
      Gum x2                   0.21
      Bag                      0.00
      Total                    8.47
      Voucher 1 (Tech)        -8.17
        for Charger     8.17
        unused          1.83
      Card (Visa)             -0.30
      Left to pay              0.00
    """

  expect_same_receipts("", [(sale, rows)])
}

// This basket has every optional field, and its figures were worked out by hand.
test "every field of the input reaches the receipts" with scenarios {
  with_tool(() => {
    output = run_command("", input: sample).stdout
    (old_receipt, new_receipt) = printed.read_receipts(output.cut_text("Basket 1043").1 else "")
    expect old_receipt == new_receipt
    expect new_receipt.goods.map(row => row.amount) == [4.40, 11.98, 2.20]
    expect new_receipt.vouchers[0].spent.map(row => row.label) == ["Sandwich", "Juice"]
    expect new_receipt.vouchers[0].unused == 3.40 and new_receipt.cards[0].amount == 10
    expect (new_receipt.rounding, new_receipt.change, new_receipt.left_to_pay) == (0.02, 3, 0)
  })
}

test "an item that makes no sense is refused" with scenarios {
  with_tool(() => {
    expect run_command("", input: with_item(`"price": -1`))
      == refusal(`"[0].items[0].price": must be at least 0`)
    expect run_command("", input: with_item(`"price": 1.005`))
      == refusal(`"[0].items[0].price": must have at most 2 digits after the point`)
    expect run_command("", input: with_item(`"price": 1, "quantity": 0`))
      == refusal(`"[0].items[0].quantity": must be at least 1`)
    expect run_command("", input: with_item(`"price": 1, "percent_off": 101`))
      == refusal(`"[0].items[0].percent_off": must be 0 to 100`)
    expect run_command("", input: with_item(`"price": 1, "quantty": 2`))
      == refusal(`"[0].items[0]": line 1: quantty isn't allowed here. Did you mean quantity?`)
    expect run_command("", input: with_item(`"price": 92233720368547758.07, "quantity": 2`))
      == refusal("basket 7: the total is too large")
  })
}

test "a misspelled exclusion is refused, and not ignored" with scenarios {
  input = `[{"id": "7", "items": [], "vouchers": [{"name": "V", "value": 1, "covers": [], "exclude": []}]}]`
  with_tool(() => {
    expect run_command("", input: input)
      == refusal(`"[0].vouchers[0]": line 1: exclude isn't allowed here. Did you mean excludes?`)
  })
}

test "a missing file is reported" with scenarios {
  with_tool(() => {
    expect run_command("x")
      == CommandResult { exit_code: 2, stderr: "split-payments: \"x\": no such file or folder\n" }
  })
}

test "a file of no baskets has just the summary" with scenarios {
  expect_report("", "[]", "Overcharged: 0 of 0 baskets, by 0.00 in all.\n")
}
