// These tests run the real main, and the real C code, on a simulated machine.
import server/scenarios { CommandResult, run_command }

fn with_tool(scene: fn()) { scenarios.run(main, autostart: false, scene) }

fn refusal(message: Str) -> CommandResult {
  CommandResult { exit_code: 1, stderr: "split-payments: {message}\n" }
}

// A file of one basket, which has one item with these fields beside its name and category.
fn with_item(fields: Str) -> Text {
  `[{"id": "7", "items": [{"name": "Milk", "category": "dairy", ` + fields + `}]}]`
}

test "a basket is priced" with scenarios {
  with_tool(() => {
    receipt = "  Milk x2        2.50\n  Total          2.50\n  Left to pay    2.50\n"
    expect run_command("", input: with_item(`"price": 1.25, "quantity": 2`)) == CommandResult {
      stdout: "Basket 7\n\nOld receipt\n{receipt}\nNew receipt\n{receipt}\n"
        + "The old routine demanded nothing more.\n\n",
    }
  })
}

test "an item that makes no sense is refused" with scenarios {
  with_tool(() => {
    expect run_command("", input: with_item(`"price": -1`))
      == refusal(`"[0].items[0].price": must be at least 0`)
    expect run_command("", input: with_item(`"price": 1.005`))
      == refusal(`"[0].items[0].price": must have at most 2 digits after the point`)
    expect run_command("", input: with_item(`"price": 1, "quantity": 0`))
      == refusal(`"[0].items[0].quantity": must be at least 1`)
    expect run_command("", input: with_item(`"price": 1, "percent_off": 101`))
      == refusal(`"[0].items[0].percent_off": must be 0 to 100`)
    expect run_command("", input: with_item(`"price": 1, "quantty": 2`))
      == refusal(`"[0].items[0]": line 1: quantty isn't allowed here. Did you mean quantity?`)
    expect run_command("", input: with_item(`"price": 92233720368547758.07, "quantity": 2`))
      == refusal("basket 7: the total is too large")
  })
}

test "a missing file is reported" with scenarios {
  with_tool(() => {
    expect run_command("x")
      == CommandResult { exit_code: 2, stderr: "split-payments: \"x\": no such file or folder\n" }
  })
}
