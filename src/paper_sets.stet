// What each set of a basket's paper vouchers is worth, and what it could pay.
//
// A set is a number with one bit for each paper voucher, and the first scanned has the highest bit.
// Each table has an entry for every set.
import ./allocation { may_pay_for }
import ./basket { Line, Voucher, balances_in, papers_in }
import ./money { Amount }
import ./optimum { ceiling, lowest_ceiling, value_unless_stuck }

pub spec fn members(papers: [Voucher], set: Int) -> [Voucher] {
  decreases papers.size

  last = papers.last() else return []
  before = members(papers[..papers.size - 1], set / 2)
  if set % 2 == 1 { before + [last] } else { before }
}

pub fn member_count(set: Size) -> Int { Int(u64(set).count_ones()) }

// For each voucher, whether it's a balance or in the set.
pub fn offered(vouchers: [Voucher], set: Size) -> List<Bool> {
  var is_offered = List.filled(vouchers.size, true), bits = set
  for at, voucher in reverse vouchers {
    if not voucher.paper { continue }
    is_offered[at] = bits % 2 == 1
    bits /= 2
  }

  is_offered
}

pub spec fn worth(vouchers: [Voucher]) -> Int { vouchers.sum(voucher => voucher.value.units) }

// Adds up the cents that each set's vouchers are worth, leaving out those that are stuck. Twelve of
// them may come to more than an Amount.
fn totals(papers: [Voucher], stuck: [Voucher]) -> List<i128> {
  claim result.size == pow2(papers.size)
  claim every set, total in result {
    total == members(papers, set).sum(voucher => value_unless_stuck(voucher, stuck))
  }

  last = papers.last() else return [0]
  value = if stuck.has(last) { 0 } else { last.value.units }
  before = totals(papers[..papers.size - 1], stuck)
  List.filled_by(2 * before.size, set => before[set / 2] + if set % 2 == 1 { value } else { 0 })
}

// In cents.
fn values(papers: [Voucher]) -> List<i128> {
  claim result.size == pow2(papers.size)
  claim every set, value in result { value == worth(members(papers, set)) }

  totals(papers, [])
}

// The most cents that each set can pay by itself. Either its last voucher is spent in full, or all
// of that voucher's goods are paid for, and the others can add only what they pay for the rest.
fn most_paid(lines: [Line], papers: [Voucher]) -> List<i128> {
  claim result.size == pow2(papers.size)
  claim every set, cents in result { cents == lowest_ceiling(lines, members(papers, set)) }

  last = papers.last() else return [0]
  others = papers[..papers.size - 1]
  its_goods = lines.sum(line => if may_pay_for(last, line) { i128(line.amount.units) } else { 0 })
  for_all = most_paid(lines, others)
  for_the_rest = most_paid(lines.filter(line => not may_pay_for(last, line)), others)
  List.filled_by(2 * for_all.size, set => {
    if set % 2 == 0 { return for_all[set / 2] }
    min(last.value.units + for_all[set / 2], its_goods + for_the_rest[set / 2])
  })
}

// A limit on the cents that each set can pay together with the balances. See optimum.stet.
fn ceilings(lines: [Line], balances: [Voucher], papers: [Voucher], stuck: [Voucher]) -> List<i128> {
  claim result.size == pow2(papers.size)
  claim every set, limit in result {
    limit == ceiling(lines, balances + members(papers, set), stuck)
  }

  without_paper = optimum.ceiling_for(lines, balances, stuck)
  totals(papers, stuck).map(total => without_paper + total)
}

// What's known of each set, in the search for the best that pays the target along with the
// balances.
pub type PaperSets {
  pub readonly lines: [Line],
  pub readonly vouchers: [Voucher],
  pub readonly target: Amount,
  pub readonly is_short: List<Bool>,  // whether it has been shown to pay too little
  values: List<i128>,
  paid: List<i128>,
}
  claim @is_short.size == @values.size == @paid.size == pow2(papers_in(@vouchers).size)
  claim every set, value in @values { value == worth(members(papers_in(@vouchers), set)) }
  claim every set, cents in @paid {
    cents == lowest_ceiling(@lines, members(papers_in(@vouchers), set))
  }
  claim every set, is_short in @is_short {
    if is_short {
      lowest_ceiling(@lines, balances_in(@vouchers) + members(papers_in(@vouchers), set))
        < @target.units
    }
  }

pub fn PaperSets.new(lines: [Line], vouchers: [Voucher], target: Amount) -> PaperSets {
  claim result.lines == lines and result.vouchers == vouchers and result.target == target

  papers = vouchers.filter(voucher => voucher.paper)
  paid = most_paid(lines, papers)
  PaperSets {
    lines,
    vouchers,
    target,
    is_short: paid.map(_ => false),
    values: values(papers),
    paid,
  }
}

// The lowest is best: it loses the least, and then pays the most.
pub fn PaperSets.rank(self, set: Size) -> (i128, i128) { (@values[set] - @paid[set], -@paid[set]) }

// Marks the sets whose ceiling, with these vouchers stuck, is under the target.
pub fn PaperSets.rule_out(edit self, stuck: [Voucher]) {
  claim @lines == old @lines and @vouchers == old @vouchers and @target == old @target

  papers = @vouchers.filter(voucher => voucher.paper)
  balances = @vouchers.filter(voucher => not voucher.paper)
  for set, limit in ceilings(@lines, balances, papers, stuck) {
    proof optimum.no_ceiling_is_lower(@lines, balances + members(papers, set), stuck)
    if limit < @target.units { @is_short[set] = true }
  }
}

// Taking this paper pays too little in all, or loses more, or loses as much and spares no more of
// the balances.
pub spec fn is_no_better(
  lines: [Line],
  balances: [Voucher],
  taken: [Voucher],
  target: Int,
  lost: Int,
  by_paper: Int,
) -> Bool {
  paid = lowest_ceiling(lines, taken)
  lowest_ceiling(lines, balances + taken) < target
    or worth(taken) - paid > lost
    or (worth(taken) - paid == lost and paid <= by_paper)
}

pub fn PaperSets.could_beat(self, lost: i128, by_paper: i128) -> Bool {
  claim result or every set in 0..pow2(papers_in(@vouchers).size) {
    is_no_better(
      @lines,
      balances_in(@vouchers),
      members(papers_in(@vouchers), set),
      @target.units,
      lost,
      by_paper,
    )
  }

  for set, is_short in @is_short {
    if not is_short and @rank(set) < (lost, -by_paper) { return true }
  }

  false
}
