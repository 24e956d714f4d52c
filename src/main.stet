// split-payments [--coin AMOUNT] [--card-minimum AMOUNT] [--overcharged] [FILE]
//
// Reads baskets, and prints the old register's receipt and the new one for each, and why they
// differ.
import cli
import io
import system
import ./audit
import ./basket
import ./cash_payment { Coin }
import ./money { Amount }

// Compares how the old register and the new one take payment for each basket.
data Options {
  file: cli.File?,    // a JSON list of baskets, or else standard input
  coin: Coin = 0.05,  // the smallest coin, which cash is rounded to
  // the least that a card may be charged, a multiple of the smallest coin
  card_minimum: Amount = 0,
  overcharged: Bool,  // show only the baskets where the old routine demanded more, or wasted value
}
  where card_minimum.units % coin.units == 0,
    "--card-minimum must be a multiple of the smallest coin"

Options is cli.Cli {
  file as "FILE", coin as "--coin AMOUNT", card_minimum as "--card-minimum AMOUNT"
}

type Failure = bad_input(Text) | read_failed(Text) | write_failed(Text)

fn read_input(file: cli.File?) -> List<u8> {
  reader = io.reader_or_stdin(file?.path())
  reader.read_all()
}

fn run(options: Options) {
  input = read_input(options.file) catch e { fail Failure.read_failed("{e}") }
  baskets = basket.parse(input) catch e { fail Failure.bad_input("{e}") }

  listing: audit.Listing = if options.overcharged { :only_harmed } else { :every_basket }
  output = audit.report(baskets, options.coin, options.card_minimum, listing) catch refused {
    fail Failure.bad_input("basket {refused.id}: {refused.reason}")
  }

  io.with_stdout(add => add(output)) catch e {
    fail Failure.write_failed("the output is incomplete: {e.text()}")
  }
}

// Prints the message on standard error, with any control characters escaped, and returns the code.
fn report_error(exit_code: u8, message: Str) -> u8 {
  io.report(exit_code, "split-payments: {system.unquoted_line(message)}")
}

fn main() -> u8 {
  options = cli.read<Options>("split-payments") catch e { return cli.report(e) }
  run(options) catch failure {
    return match failure {
      :bad_input(message) => report_error(1, message)
      :read_failed(message) => report_error(2, message)
      :write_failed(message) => report_error(3, message)
    }
  }

  0
}
