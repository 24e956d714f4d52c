// What each set of a basket's paper vouchers is worth, and what it could pay.
//
// A set is a number with one bit for each paper voucher, and the first scanned has the highest bit.
// Each table has an entry for every set.
import ./allocation { may_pay_for }
import ./basket { Line, Voucher }
import ./money { Amount }
import ./optimum { ceiling, lowest_ceiling, value_unless_stuck }

pub spec fn members(papers: [Voucher], set: Int) -> [Voucher] {
  decreases papers.size

  last = papers.last() else return []
  before = members(papers[..papers.size - 1], set / 2)
  if set % 2 == 1 { before + [last] } else { before }
}

pub spec fn worth(vouchers: [Voucher]) -> Int { vouchers.sum(voucher => voucher.value.units) }

// Adds up the cents that each set's vouchers are worth, leaving out those that are stuck. Twelve of
// them may come to more than an Amount.
fn totals(papers: [Voucher], stuck: [Voucher]) -> List<i128> {
  claim result.size == pow2(papers.size)
  claim every set, total in result {
    total == members(papers, set).sum(voucher => value_unless_stuck(voucher, stuck))
  }

  last = papers.last() else return [0]
  value = if stuck.has(last) { 0 } else { last.value.units }
  before = totals(papers[..papers.size - 1], stuck)
  List.filled_by(2 * before.size, set => before[set / 2] + if set % 2 == 1 { value } else { 0 })
}

// In cents.
pub fn values(papers: [Voucher]) -> List<i128> {
  claim result.size == pow2(papers.size)
  claim every set, value in result { value == worth(members(papers, set)) }

  totals(papers, [])
}

// The most cents that each set can pay by itself. Either its last voucher is spent in full, or all
// of that voucher's goods are paid for, and the others can add only what they pay for the rest.
pub fn most_paid(lines: [Line], papers: [Voucher]) -> List<i128> {
  claim result.size == pow2(papers.size)
  claim every set, cents in result { cents == lowest_ceiling(lines, members(papers, set)) }

  last = papers.last() else return [0]
  others = papers[..papers.size - 1]
  its_goods = lines.sum(line => if may_pay_for(last, line) { i128(line.amount.units) } else { 0 })
  for_all = most_paid(lines, others)
  for_the_rest = most_paid(lines.filter(line => not may_pay_for(last, line)), others)
  List.filled_by(2 * for_all.size, set => {
    if set % 2 == 0 { return for_all[set / 2] }
    min(last.value.units + for_all[set / 2], its_goods + for_the_rest[set / 2])
  })
}

// A limit on the cents that each set can pay together with the balances. See optimum.stet.
pub fn ceilings(
  lines: [Line],
  balances: [Voucher],
  papers: [Voucher],
  stuck: [Voucher],
) -> List<i128> {
  claim result.size == pow2(papers.size)
  claim every set, limit in result {
    limit == ceiling(lines, balances + members(papers, set), stuck)
  }

  without_paper = optimum.ceiling_for(lines, balances, stuck)
  totals(papers, stuck).map(total => without_paper + total)
}
