import random
import ./money { Money }
import ./old_register
import ./samples { FewCents, bread, dairy, grocery, milk, on_paper, paper_dairy }

fn chosen(lines: [Line], vouchers: [Voucher]) -> Allocation {
  lose_the_least(old_register.spend_in_order(lines, vouchers)).best.allocation
}

// What each voucher pays.
fn payments(made: Allocation) -> List<Money> {
  List.filled_by(made.vouchers.size, at => made.vouchers[at].value - made.unused[at])
}

test "vouchers pay as much as they can, whatever that loses" {
  expect payments(chosen([milk(0.40)], [paper_dairy(10)])) == [0.40]
  expect payments(chosen([milk(3.01)], [dairy(3), paper_dairy(10)])) == [0, 3.01]
}

test "as little as possible is lost" {
  expect payments(chosen([milk(6)], [paper_dairy(5), paper_dairy(3), paper_dairy(3)])) == [0, 3, 3]
  expect payments(chosen([milk(4)], [paper_dairy(5), dairy(10)])) == [0, 4]
}

test "paper spares the balances" {
  expect payments(chosen([milk(6)], [dairy(9), paper_dairy(2), paper_dairy(5), paper_dairy(3.50)]))
    == [0.50, 2, 0, 3.50]
}

test "the first scanned voucher decides between sets, however many each has" {
  expect payments(chosen([milk(6)], [paper_dairy(6), paper_dairy(3), paper_dairy(3)])) == [6, 0, 0]
  expect payments(chosen([milk(6)], [paper_dairy(3), paper_dairy(6), paper_dairy(3)])) == [3, 0, 3]
}

test "paper that's worth nothing, or has nothing to pay for, changes nothing" {
  expect payments(
    chosen([milk(2)], [paper_dairy(0), paper_dairy(3), paper_dairy(2), paper_dairy(0)])
  ) == [0, 0, 2, 0]
  expect payments(chosen([milk(0), bread(1)], [paper_dairy(3), grocery(2)])) == [0, 1]
  expect payments(chosen([], [paper_dairy(3)])) == [0]
}

test "losses that add up to more than the largest amount are still compared" {
  most = Money.units(Int.max_value())
  bakery = on_paper(Voucher { name: "Bakery", value: most, covers: ["bakery"] })
  expect payments(
    chosen([milk(1), bread(1)], [paper_dairy(most), bakery, bakery, paper_dairy(most - 0.01)])
  ) == [0, 1, 0, 1]
}

// Scores a table by NOTES.md's five rules for choosing the new receipt, so that the lowest is best:
// pay the most, lose the least, spare the balances, take the first scanned paper, and move the
// least. A table has the cents that each voucher pays toward each line.
fn judge(
  cents: [List<Int>],
  before: [List<Int>],
  vouchers: [Voucher],
) -> (Int, Int, Int, List<Bool>, Int) {
  var paid = 0, lost = 0, by_paper = 0, is_handed_back = List<Bool>(), moved = 0
  for at, voucher in vouchers {
    spent = cents[at].sum()
    paid += spent
    for line, was in before[at] { moved += max(was - cents[at][line], 0) }
    if not voucher.paper { continue }
    by_paper += spent
    is_handed_back.push(spent == 0)
    if spent > 0 { lost += voucher.value.units - spent }
  }

  (-paid, lost, -by_paper, is_handed_back, moved)
}

fn table_of(made: Allocation) -> List<List<Int>> {
  var cents = made.vouchers.map(_ => made.lines.map(_ => 0))
  for share in made.shares { cents[share.voucher][share.line] += share.amount.units }
  cents
}

// A slow model: every way to spend the vouchers, to the cent.
fn every_table(lines: [Line], vouchers: [Voucher]) -> List<List<List<Int>>> {
  var tables: List<List<List<Int>>> = [vouchers.map(_ => lines.map(_ => 0))]
  for payer, voucher in vouchers {
    for at, line in lines {
      if not voucher.covers.has(line.category) or voucher.excludes.has(line.name) { continue }
      tables = tables.flat_map(cents => {
        unused = voucher.value.units - cents[payer].sum()
        unpaid = line.amount.units - cents.sum(row => row[at])
        List.filled_by(min(unused, unpaid) + 1, amount => {
          var next = cents
          next[payer][at] = amount
          next
        })
      })
    }
  }

  tables
}

fn any_lines(count: Size, most_cents: FewCents, edit rng: random.Rng) -> List<Line> {
  List.filled_by(count, _ => samples.any_line(most_cents, edit rng).line())
}

fn any_vouchers(count: Size, most_cents: FewCents, edit rng: random.Rng) -> List<Voucher> {
  List.filled_by(count, _ => {
    drawn = samples.any_voucher(most_cents, edit rng)
    Voucher { ..drawn.voucher(), paper: rng.chance(0.65) }
  })
}

test "no way to spend the vouchers does better by the five rules" (seed: u64) {
  var rng = random.new(seed)
  for _ in 0..10 {
    lines = any_lines(3, 4, edit rng)
    vouchers = any_vouchers(5, 4, edit rng)
    before = table_of(old_register.spend_in_order(lines, vouchers))
    expect judge(table_of(chosen(lines, vouchers)), before, vouchers)
      == every_table(lines, vouchers).map(cents => judge(cents, before, vouchers)).min()
  }
}

// These baskets are larger, so the search skips most sets.
test "no set of paper does better than the one that's taken" (seed: u64) {
  var rng = random.new(seed)
  lines = any_lines(6, 12, edit rng)
  vouchers = any_vouchers(10, 12, edit rng)
  scanned = old_register.spend_in_order(lines, vouchers)
  before = table_of(scanned)

  var offers: List<List<Bool>> = [[]]
  for voucher in vouchers {
    with_it = offers.map(offer => offer + [true])
    offers = if voucher.paper { with_it + offers.map(offer => offer + [false]) } else { with_it }
  }

  expect judge(table_of(chosen(lines, vouchers)), before, vouchers)
    == offers
      .map(offer => judge(table_of(matching.spend_paper_first(scanned, offer)), before, vouchers))
      .min()
}
