// An id names one sale, so a file that repeats one is refused.
import json
import server/scenarios { CommandResult, run_command }
import ../basket { Basket }
import ../main { expect_refusal, sample, with_tool }
import ../samples { balance, gum, item }

test "an id that appears twice is refused, whether or not the contents match" with scenarios {
  overcharged = basket.parse(sample)[0]
  milk = Basket {
    id: "A7",
    items: [item("Milk", "dairy", 4)],
    vouchers: [balance("Meal", 5, ["dairy"])],
  }

  with_tool(() => {
    expect_refusal(
      [overcharged, gum("1043"), overcharged],
      "basket 1042: the same id is at positions 1 and 3 in the file",
    )

    expect_refusal([gum("A7"), milk], "basket A7: the same id is at positions 1 and 2 in the file")
  })
}

test "ids that differ at all are different sales" with scenarios {
  with_tool(() => {
    expect run_command("--overcharged", input: json.encode([gum("a7"), gum("A7")]))
      == CommandResult { stdout: "Overcharged: 0 of 2 baskets, by 0.00 in all.\n" }

    ids = ["a 7", "a  7", "a\u{a0}7", "a 7\u{200e}", "a 7 "]
    expect run_command("--overcharged", input: json.encode(ids.map(id => gum(id))))
      == CommandResult { stdout: "Overcharged: 0 of 5 baskets, by 0.00 in all.\n" }
  })
}
