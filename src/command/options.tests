// --overcharged, --coin, and which values --card-minimum takes.
import json
import server/scenarios { CommandResult, run_command, write_file }
import ../main { refusal, sample, with_tool }
import ../samples { gum }

test "the sample's overcharged basket is found" with scenarios {
  with_tool(() => {
    write_file("in", sample)
    found = run_command("--overcharged in").stdout
    expect found.starts_with("Basket 1042\n") and found.count("Old receipt") == 1
    expect found.ends_with("Overcharged: 1 of 3 baskets, by 2.00 in all.\n")
    expect run_command("in").stdout.count("Old receipt") == 3
  })
}

test "the coin decides the rounding, and which cash can be handed over" with scenarios {
  input =
    `[{"id": "7", "items": [{"name": "Gum", "category": "sweets", "price": 0.44}], "cash": 0.50}]`
  with_tool(() => {
    expect run_command("", input: input).stdout.contains("Cash rounding     0.01")
    expect run_command("--coin 0.10", input: input).stdout.contains("Cash rounding    -0.04")
    expect run_command("--coin 1", input: input)
      == refusal("basket 7: the cash isn't a multiple of the smallest coin")
    expect run_command("--coin 0", input: input).exit_code == 2
  })
}

test "the card minimum has to be a whole number of coins, and can't be negative" with scenarios {
  input = json.encode([gum("4012")])
  with_tool(() => {
    expect run_command("--card-minimum 2.52", input: input) == CommandResult {
      exit_code: 2,
      stderr: "split-payments: --card-minimum must be a multiple of the smallest coin (see --help)\n",
    }

    for wrong in ["-5", "-0.05", "5.001", "five", "", "5.05 --coin 0.10", "99999999999999999999"] {
      ran = run_command("--card-minimum {wrong}", input: input)
      expect ran.exit_code == 2 and ran.stdout == "" and ran.stderr.contains("--card-minimum")
    }

    expect run_command("--help").stdout.contains("--card-minimum AMOUNT")
  })
}
