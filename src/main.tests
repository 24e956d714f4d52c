// These tests run the real main, and the real C code, on a simulated machine.
import json
import server/scenarios { CommandResult, run_command }
import ./basket { Basket }
import ./printed
import ./samples { gum }

pub fn with_tool(scene: fn()) { scenarios.run(main, autostart: false, scene) }

fn refusal(message: Str) -> CommandResult {
  CommandResult { exit_code: 1, stderr: "split-payments: {message}\n" }
}

pub fn expect_report(options: Str, input: Str, stdout: Str) {
  with_tool(() => {
    expect run_command(options, input: input) == CommandResult { stdout }
  })
}

// What's printed for a basket whose two receipts both have these rows.
pub fn same_receipts(id: Str, rows: Str) -> Text {
  "Basket {id}\n\nOld receipt\n{rows}\n\nNew receipt\n{rows}\n\n"
    + "The old routine demanded nothing more.\n\n"
}

// Checks the whole report on baskets that have no paper, and whose two receipts are the same. Each
// comes with its rows.
pub fn expect_same_receipts(options: Str, cases: [(Basket, Str)]) {
  sections = cases.map(((sale, rows)) => same_receipts(sale.id, rows))
  summary = "Overcharged: 0 of {cases.size.with_noun("basket", "baskets")}, by 0.00 in all.\n"
  expect_report(options, json.encode(cases.map(((sale, _)) => sale)), sections.join("") + summary)
}

// A file of one basket, which has one item with these fields beside its name and category.
fn with_item(fields: Str) -> Text {
  `[{"id": "7", "items": [{"name": "Milk", "category": "dairy", ` + fields + `}]}]`
}

test "a basket is priced" with scenarios {
  rows = """
      Milk x2        2.50
      Total          2.50
      Left to pay    2.50
    """

  summary = "Overcharged: 0 of 1 basket, by 0.00 in all.\n"
  expect_report("", with_item(`"price": 1.25, "quantity": 2`), same_receipts("7", rows) + summary)
}

test "an item that makes no sense is refused" with scenarios {
  with_tool(() => {
    expect run_command("", input: with_item(`"price": -1`))
      == refusal(`"[0].items[0].price": must be at least 0`)
    expect run_command("", input: with_item(`"price": 1.005`))
      == refusal(`"[0].items[0].price": must have at most 2 digits after the point`)
    expect run_command("", input: with_item(`"price": 1, "quantity": 0`))
      == refusal(`"[0].items[0].quantity": must be at least 1`)
    expect run_command("", input: with_item(`"price": 1, "percent_off": 101`))
      == refusal(`"[0].items[0].percent_off": must be 0 to 100`)
    expect run_command("", input: with_item(`"price": 1, "quantty": 2`))
      == refusal(`"[0].items[0]": line 1: quantty isn't allowed here. Did you mean quantity?`)
    expect run_command("", input: with_item(`"price": 92233720368547758.07, "quantity": 2`))
      == refusal("basket 7: the total is too large")
  })
}

test "a missing file is reported" with scenarios {
  with_tool(() => {
    expect run_command("x")
      == CommandResult { exit_code: 2, stderr: "split-payments: \"x\": no such file or folder\n" }
  })
}

pub const sample: [u8] = embed "../examples/baskets.json"

test "the sample's overcharged basket is found" with scenarios {
  scenarios.run(main, autostart: false, files: [("in", sample.utf8_lossy())], () => {
    found = run_command("--overcharged in").stdout
    expect found.starts_with("Basket 1042\n") and found.count("Old receipt") == 1
    expect found.ends_with("Overcharged: 1 of 3 baskets, by 2.00 in all.\n")
    expect run_command("in").stdout.count("Old receipt") == 3
  })
}

// This basket has every optional field, and its figures were worked out by hand.
test "every field of the input reaches the receipts" with scenarios {
  with_tool(() => {
    output = run_command("", input: sample).stdout
    (old_receipt, new_receipt) = printed.read_receipts(output.cut_text("Basket 1043").1 else "")
    expect old_receipt == new_receipt
    expect new_receipt.goods.map(row => row.amount) == [4.40, 11.98, 2.20]
    expect new_receipt.vouchers[0].spent.map(row => row.label) == ["Sandwich", "Juice"]
    expect new_receipt.vouchers[0].unused == 3.40 and new_receipt.cards[0].amount == 10
    expect (new_receipt.rounding, new_receipt.change, new_receipt.left_to_pay) == (0.02, 3, 0)
  })
}

test "the coin decides the rounding, and which cash can be handed over" with scenarios {
  input =
    `[{"id": "7", "items": [{"name": "Gum", "category": "sweets", "price": 0.44}], "cash": 0.50}]`
  with_tool(() => {
    expect run_command("", input: input).stdout.contains("Cash rounding     0.01")
    expect run_command("--coin 0.10", input: input).stdout.contains("Cash rounding    -0.04")
    expect run_command("--coin 1", input: input)
      == refusal("basket 7: the cash isn't a multiple of the smallest coin")
    expect run_command("--coin 0", input: input).exit_code == 2
  })
}

test "a misspelled exclusion is refused, and not ignored" with scenarios {
  input = `[{"id": "7", "items": [], "vouchers": [{"name": "V", "value": 1, "covers": [], "exclude": []}]}]`
  with_tool(() => {
    expect run_command("", input: input)
      == refusal(`"[0].vouchers[0]": line 1: exclude isn't allowed here. Did you mean excludes?`)
  })
}

pub fn expect_refusal(baskets: List<Basket>, message: Str) {
  for options in ["", "--overcharged"] {
    expect run_command(options, input: json.encode(baskets)) == refusal(message)
  }
}

test "the card minimum has to be a whole number of coins, and can't be negative" with scenarios {
  input = json.encode([gum("4012")])
  with_tool(() => {
    expect run_command("--card-minimum 2.52", input: input) == CommandResult {
      exit_code: 2,
      stderr: "split-payments: --card-minimum must be a multiple of the smallest coin (see --help)\n",
    }

    for wrong in ["-5", "-0.05", "5.001", "five", "", "5.05 --coin 0.10", "99999999999999999999"] {
      ran = run_command("--card-minimum {wrong}", input: input)
      expect ran.exit_code == 2 and ran.stdout == "" and ran.stderr.contains("--card-minimum")
    }

    expect run_command("--help").stdout.contains("--card-minimum AMOUNT")
  })
}
