// What each set of a basket's paper vouchers is worth, and what it could pay.
//
// A set is a number with one bit for each paper voucher, and the first scanned has the highest bit.
// Each table has an entry for every set.
import ./allocation { may_pay_for }
import ./basket { Line, Voucher }
import ./money { Amount }
import ./optimum

// Each of the values is for one paper voucher. Twelve of them may add up to more than an Amount.
fn totals(start: i128, values: [Amount]) -> List<i128> {
  last = values.last() else return [start]
  before = totals(start, values[..values.size - 1])
  List.filled_by(
    2 * before.size,
    set => before[set / 2] + if set % 2 == 1 { last.units } else { 0 },
  )
}

// In cents.
pub fn values(papers: [Voucher]) -> List<i128> { totals(0, papers.map(voucher => voucher.value)) }

// The most cents that each set can pay by itself. Either its last voucher is spent in full, or all
// of that voucher's goods are paid for, and the others can add only what they pay for the rest.
pub fn most_paid(lines: [Line], papers: [Voucher]) -> List<i128> {
  last = papers.last() else return [0]
  others = papers[..papers.size - 1]
  its_goods = lines.sum(line => if may_pay_for(last, line) { i128(line.amount.units) } else { 0 })
  for_all = most_paid(lines, others)
  for_the_rest = most_paid(lines.filter(line => not may_pay_for(last, line)), others)
  List.filled_by(2 * for_all.size, set => {
    if set % 2 == 0 { return for_all[set / 2] }
    min(last.value.units + for_all[set / 2], its_goods + for_the_rest[set / 2])
  })
}

// A limit on the cents that each set can pay together with the balances. See optimum.stet.
pub fn ceilings(
  lines: [Line],
  balances: [Voucher],
  papers: [Voucher],
  stuck: [Voucher],
) -> List<i128> {
  totals(
    optimum.ceiling_for(lines, balances, stuck),
    papers.map(voucher => if stuck.has(voucher) { 0 } else { voucher.value }),
  )
}
