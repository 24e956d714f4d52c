// Scanning a basket in another order may change which voucher or card pays, but nothing else on the
// new receipt.
import json
import random
import server/scenarios { run_command }
import ../basket { Basket }
import ../cash_payment { Coin }
import ../comparison { Comparison }
import ../main { with_tool }
import ../money { Amount, Money }
import ../printed { PrintedReceipt, Row }
import ../samples { DrawnBasket }

data VoucherTotals {
  paid: Money,
  by_balances: Money,
  unused: Money,
  lost: Money,
  handed_back: Money,
}

// A receipt's figures, without the order of its rows, or which voucher or card paid what.
data Figures {
  goods: List<Row>,
  total: Money,
  vouchers: VoucherTotals,
  cards: Money,
  rounding: Money,
  cash: Money,
  change: Money,
  left_to_pay: Money,
  cost: Money,
}

// A receipt doesn't always show which vouchers are balances, so this asks the basket.
fn figures_of(receipt: PrintedReceipt, sale: Basket) -> Figures {
  var by_balances: Money = 0
  for at, voucher in sale.vouchers {
    if not voucher.paper { by_balances += receipt.vouchers[at].paid }
  }

  Figures {
    goods: receipt.goods.sorted_by(row => (row.label, row.amount)),
    total: receipt.total,
    vouchers: VoucherTotals {
      paid: receipt.vouchers.sum(shown => shown.paid),
      by_balances,
      unused: receipt.vouchers.sum(shown => shown.unused),
      lost: receipt.vouchers.sum(shown => shown.lost),
      handed_back: receipt.vouchers.sum(shown => shown.handed_back),
    },
    cards: receipt.cards.sum(row => row.amount),
    rounding: receipt.rounding,
    cash: receipt.cash,
    change: receipt.change,
    left_to_pay: receipt.left_to_pay,
    cost: receipt.cost(),
  }
}

// Runs the command, and returns the old receipt's figures and the new one's.
fn printed_figures(sale: Basket, coin: Coin, card_minimum: Amount) -> (Figures, Figures) {
  options = "--coin {coin}" + if card_minimum > 0 { " --card-minimum {card_minimum}" } else { "" }
  ran = run_command(options, input: json.encode([sale]))
  expect ran.exit_code == 0 and ran.stderr == ""
  (old_rows, new_rows) = printed.read_receipts(ran.stdout)
  (figures_of(old_rows, sale), figures_of(new_rows, sale))
}

fn rescanned(sale: Basket, edit rng: random.Rng) -> Basket {
  var other = sale
  rng.shuffle(edit other.items)
  rng.shuffle(edit other.vouchers)
  rng.shuffle(edit other.cards)
  other
}

// Returns the old receipt's figures in both orders, so that a test can see that order mattered.
fn check_rescan(
  sale: Basket,
  coin: Coin,
  card_minimum: Amount,
  edit rng: random.Rng,
) -> (Figures, Figures) {
  (old_first, first) = printed_figures(sale, coin, card_minimum)
  (old_second, second) = printed_figures(rescanned(sale, edit rng), coin, card_minimum)
  expect first == second
  expect first.vouchers.lost <= old_first.vouchers.lost

  // The figures that agree are also the ones that the claims are about.
  proved = Comparison.of(sale, coin, card_minimum).new_receipt.cash
  expect (first.rounding, first.change, first.left_to_pay)
    == (proved.rounding, proved.change, proved.left_to_pay)

  (old_first, old_second)
}

test "a basket prints the same figures in any order" (drawn: DrawnBasket, seed: u64)
    with scenarios {
  with_tool(() => {
    var rng = random.new(seed)
    _ = check_rescan(drawn.basket(), drawn.coin(), 0, edit rng)
  })
}

test "the new receipt's figures stay the same where order changes the old one's" with scenarios {
  with_tool(() => {
    var rng = random.new(2), changed = 0
    for drawn in samples.close_baskets(200) {
      (first, second) = check_rescan(drawn.basket(), drawn.coin(), 0, edit rng)
      if first.cost != second.cost { changed += 1 }
    }

    expect changed >= 50
  })
}

test "order doesn't change what the new receipt loses, or what the balances pay" with scenarios {
  with_tool(() => {
    var rng = random.new(7), changed = 0
    for drawn in samples.close_baskets(200) {
      sale = samples.with_paper(drawn.basket(), edit rng)
      (first, second) = check_rescan(sale, drawn.coin(), 0, edit rng)
      if first.vouchers != second.vouchers { changed += 1 }
    }

    expect changed >= 50
  })
}

test "with a card minimum, order doesn't change the new receipt's figures" with scenarios {
  with_tool(() => {
    var rng = random.new(10)
    for drawn in samples.close_baskets(200) {
      sale = samples.with_cards(drawn.basket(), edit rng)
      card_minimum = drawn.coin() * rng.between(1, 3)
      _ = check_rescan(sale, drawn.coin(), card_minimum, edit rng)
    }
  })
}
