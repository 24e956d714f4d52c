import random
import ./old_register
import ./samples {
  DrawnLine, DrawnVoucher, Good, bread, dairy, grocery, milk, on_paper, paper_dairy, share,
}

fn match_up(lines: [Line], vouchers: [Voucher]) -> Allocation {
  pay_the_most(lines, vouchers).allocation
}

test "a broad voucher makes room for a narrow one" {
  expect match_up([milk(3), bread(3)], [grocery(3), dairy(3)]).shares
    == [share(0, 1, 3), share(1, 0, 3)]
}

test "no more value moves than the other goods can take" {
  made = match_up([milk(3), bread(1)], [grocery(3), dairy(3)])
  expect made.shares == [share(0, 0, 2), share(0, 1, 1), share(1, 0, 1)]
  expect made.unused == [0, 2]
}

test "a voucher doesn't move onto an item that it excludes" {
  no_bread = Voucher { ..grocery(3), excludes: ["Bread"] }
  expect match_up([milk(3), bread(3)], [no_bread, dairy(3)]).shares == [share(0, 0, 3)]
}

test "room is made through a long chain of vouchers" {
  lines = List.filled_by(200, at => samples.line("Good", "{at}", 1))
  var vouchers = List.filled_by(199, at => Voucher { ..dairy(1), covers: ["{at}", "{at + 1}"] })
  vouchers.push(Voucher { ..dairy(1), covers: ["0"] })
  expect old_register.spend_in_order(lines, vouchers).due() == 1
  expect match_up(lines, vouchers).due() == 0
}

// A slow model, by Hall's theorem: what's left to pay is the most by which any set of goods costs
// more than all the vouchers that could go toward it.
fn least_due_cents(lines: [DrawnLine], vouchers: [DrawnVoucher]) -> Int {
  var worst = 0
  for set in 0..1 << Good.all.size {
    goods = Good.all.filter(good => ((set >> Int(good)) & 1) == 1)
    cost = lines.filter(line => goods.has(line.good)).sum(line => Int(line.cents))
    usable = vouchers.filter(voucher => goods.any(good => accepts(voucher, good)))
    worst = max(worst, cost - usable.sum(voucher => Int(voucher.cents)))
  }

  worst
}

fn accepts(voucher: DrawnVoucher, good: Good) -> Bool {
  (first, second) = voucher.covers
  voucher.excludes != good and (first.category == good.category or second.category == good.category)
}

fn paid_by(made: Allocation, voucher: Size, line: Size) -> Amount {
  made.shares
    .filter(share => share.voucher == voucher and share.line == line)
    .sum(share => share.amount)
}

// Whether another matching pays as much, but moves less from where the old routine put it. If one
// does, then passing a single cent round some loop is a step toward it, so this tries every loop.
fn could_move_less(matched: Allocation, scanned: Allocation) -> Bool {
  // The stops on a loop are the vouchers, then the lines, then the wallet and the bill.
  wallet = matched.vouchers.size + matched.lines.size
  bill = wallet + 1

  // How many more cents are out of place after one is passed from a stop to another.
  var passes = List<(Size, Size, Int)>()
  for at, voucher in matched.vouchers {
    if matched.unused[at] > 0 { passes.push((wallet, at, 0)) }
    if matched.unused[at] < voucher.value { passes.push((at, wallet, 0)) }
  }

  for line_at, line in matched.lines {
    stop = matched.vouchers.size + line_at
    if matched.unpaid[line_at] > 0 { passes.push((stop, bill, 0)) }
    if matched.unpaid[line_at] < line.amount { passes.push((bill, stop, 0)) }
    for at, voucher in matched.vouchers {
      if not may_pay_for(voucher, line) { continue }
      now = paid_by(matched, at, line_at)
      before = paid_by(scanned, at, line_at)
      passes.push((at, stop, -Int(now < before)))
      if now > 0 { passes.push((stop, at, Int(now <= before))) }
    }
  }

  // The least cost of reaching each stop settles, unless some loop costs less than nothing.
  var least = List.filled(bill + 1, 0)
  for _ in 0..=bill {
    for (from, to, cost) in passes { least[to] = min(least[to], least[from] + cost) }
  }

  passes.any(((from, to, cost)) => least[from] + cost < least[to])
}

// Returns whether the matching beat the old routine.
fn check_basket(drawn_lines: [DrawnLine], drawn_vouchers: [DrawnVoucher]) -> Bool {
  lines = drawn_lines.map(drawn => drawn.line())
  vouchers = drawn_vouchers.map(drawn => drawn.voucher())
  matched = match_up(lines, vouchers)
  expect matched.due().units == least_due_cents(drawn_lines, drawn_vouchers)
  expect match_up(lines.reversed(), vouchers.reversed()).due() == matched.due()

  // The explanation relies on these.
  scanned = old_register.spend_in_order(lines, vouchers)
  for at, unused in matched.unused { expect unused <= scanned.unused[at] }
  for at, unpaid in matched.unpaid { expect unpaid <= scanned.unpaid[at] }
  if matched.due() == scanned.due() { expect matched.shares == scanned.shares }
  expect not could_move_less(matched, scanned)

  matched.due() < scanned.due()
}

test "the matching agrees with the model" (lines: List<DrawnLine>, vouchers: List<DrawnVoucher>) {
  _ = check_basket(lines, vouchers)
}

// The old routine most often overcharges when the vouchers are worth about as much as the goods.
test "the matching agrees with the model when vouchers only just cover the basket" {
  var rng = random.new(1), wins = 0
  for _ in 0..1000 {
    var lines = List<DrawnLine>(), vouchers = List<DrawnVoucher>()
    for _ in 0..8 {
      lines.push(samples.any_line(12, edit rng))
      vouchers.push(samples.any_voucher(12, edit rng))
    }

    if check_basket(lines, vouchers) { wins += 1 }
  }

  expect wins >= 300
}

fn paper_first(lines: [Line], vouchers: [Voucher], is_offered: [Bool]) -> List<Share> {
  spend_paper_first(old_register.spend_in_order(lines, vouchers), is_offered).shares
}

test "paper relieves a balance, unless it's held back" {
  lines = [milk(3), bread(4)]
  vouchers = [grocery(80), paper_dairy(2)]
  expect paper_first(lines, vouchers, [true, true])
    == [share(0, 0, 1), share(0, 1, 4), share(1, 0, 2)]
  expect paper_first(lines, vouchers, [true, false]) == [share(0, 0, 3), share(0, 1, 4)]
}

test "what the held back paper paid for is taken over, and nothing else moves" {
  vouchers = [paper_dairy(1), grocery(3), grocery(9)]
  expect paper_first([milk(1), bread(3), milk(2)], vouchers, [false, true, true])
    == [share(1, 1, 3), share(2, 0, 1), share(2, 2, 2)]
}

test "a balance is spared even if every other voucher has to move" {
  lines = List.filled_by(12, at => samples.line("Good", "{at}", 1))
  var vouchers =
    List.filled_by(11, at => on_paper(Voucher { ..dairy(1), covers: ["{at}", "{at + 1}"] }))
  vouchers.push(Voucher { ..dairy(1), covers: ["11"] })
  vouchers.push(on_paper(Voucher { ..dairy(1), covers: ["0"] }))
  expect paper_first(lines, vouchers, vouchers.map(_ => true))
    == List.filled_by(11, at => share(at, at + 1, 1)) + [share(12, 0, 1)]
}
