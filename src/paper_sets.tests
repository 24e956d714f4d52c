import ./matching
import ./money { Money }
import ./samples { DrawnLine, DrawnVoucher, bread, dairy, grocery, milk }

test "the first scanned voucher has the highest bit" {
  expect values([]) == [0]
  expect values([dairy(0.04), dairy(0.02), dairy(0.01)]) == [0, 1, 2, 3, 4, 5, 6, 7]
  expect most_paid([milk(1), bread(2)], [grocery(2.50), dairy(5)]) == [0, 100, 250, 300]
}

test "a set can be worth more than the largest amount" {
  most = Money.units(Int.max_value())
  expect values([dairy(most), dairy(most)])[3] == 2 * i128(Int.max_value())
  expect most_paid([milk(most)], [dairy(most), dairy(most)])[3] == most.units
}

fn in_set(papers: [Voucher], set: Size) -> List<Voucher> {
  var found = List<Voucher>()
  for at, voucher in papers {
    if ((set >> (papers.size - 1 - at)) & 1) == 1 { found.push(voucher) }
  }

  found
}

fn matched_cents(lines: [Line], vouchers: [Voucher]) -> Int {
  matching.pay_the_most(lines, vouchers).allocation.shares.sum(share => share.amount.units)
}

type FewVouchers = List<DrawnVoucher> where it.size <= 4

test "the tables agree with matching each set" (
  drawn_lines: List<DrawnLine>,
  drawn_balances: FewVouchers,
  drawn_papers: FewVouchers,
) {
  lines = drawn_lines.map(drawn => drawn.line())
  balances = drawn_balances.map(drawn => drawn.voucher())
  papers = drawn_papers.map(drawn => samples.on_paper(drawn.voucher()))
  for set, cents in most_paid(lines, papers) {
    offered = balances + in_set(papers, set)
    expect cents == matched_cents(lines, in_set(papers, set))

    // A set's own stuck vouchers give its exact limit, and still limit every other set.
    limits = ceilings(lines, balances, papers, matching.pay_the_most(lines, offered).stuck)
    expect limits[set] == matched_cents(lines, offered)
    for other, limit in limits {
      expect limit >= matched_cents(lines, balances + in_set(papers, other))
    }
  }
}
