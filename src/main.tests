// Runs the real main, and the real C code, on a simulated machine. The tests that do so are in
// command/, which has a file for each topic.
import json
import server/scenarios { CommandResult, run_command }
import ./basket { Basket }

pub const sample: [u8] = embed "../examples/baskets.json"

pub fn with_tool(scene: fn()) { scenarios.run(main, autostart: false, scene) }

// This starts the machine itself, so call it outside `with_tool`.
pub fn expect_report(options: Str, input: Str, stdout: Str) {
  with_tool(() => {
    expect run_command(options, input: input) == CommandResult { stdout }
  })
}

// What's printed for a basket whose two receipts both have these rows.
pub fn same_receipts(id: Str, rows: Str) -> Text {
  "Basket {id}\n\nOld receipt\n{rows}\n\nNew receipt\n{rows}\n\n"
    + "The old routine demanded nothing more.\n\n"
}

// Checks the whole report on baskets that have no paper, and whose two receipts are the same. Each
// comes with its rows.
pub fn expect_same_receipts(options: Str, cases: [(Basket, Str)]) {
  sections = cases.map(((sale, rows)) => same_receipts(sale.id, rows))
  summary = "Overcharged: 0 of {cases.size.with_noun("basket", "baskets")}, by 0.00 in all.\n"
  expect_report(options, json.encode(cases.map(((sale, _)) => sale)), sections.join("") + summary)
}

pub fn refusal(message: Str) -> CommandResult {
  CommandResult { exit_code: 1, stderr: "split-payments: {message}\n" }
}

// Call this inside `with_tool`.
pub fn expect_refusal(baskets: List<Basket>, message: Str) {
  for options in ["", "--overcharged"] {
    expect run_command(options, input: json.encode(baskets)) == refusal(message)
  }
}
