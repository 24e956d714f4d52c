part of thrift

// The paper vouchers that pay anything.
spec fn taken(vouchers: [Voucher], shares: [Share]) -> [Voucher] {
  decreases vouchers.size

  last = vouchers.last() else return []
  before = taken(vouchers[..vouchers.size - 1], shares)
  if last.paper and spent_from(shares, vouchers.size - 1) > 0 { before + [last] } else { before }
}

spec fn is_part_of(few: [Voucher], papers: [Voucher]) -> Bool {
  every voucher: Voucher { few.count_of(voucher) <= papers.count_of(voucher) }
}

// The number of the set that has these vouchers.
spec fn set_of(papers: [Voucher], few: [Voucher]) -> Int {
  decreases papers.size
  claim 0 <= result < pow2(papers.size)

  last = papers.last() else return 0
  others = papers[..papers.size - 1]
  at = few.find(last) else return 2 * set_of(others, few)
  2 * set_of(others, few.without(at)) + 1
}

proof fn every_part_is_a_set(papers: [Voucher], few: [Voucher]) {
  require is_part_of(few, papers)

  decreases papers.size
  claim is_permutation(members(papers, set_of(papers, few)), few)

  if papers.last() is some(last) {
    others = papers[..papers.size - 1]
    if few.find(last) is some(at) {
      every_part_is_a_set(others, few.without(at))
    } else {
      every_part_is_a_set(others, few)
    }
  }
}

proof fn is_beaten(best: Allocation, few: [Voucher]) {
  require beats_every_set(best) and is_part_of(few, papers_in(best.vouchers))

  claim is_no_better(
    best.lines,
    balances_in(best.vouchers),
    few,
    paid_in_all(best.shares),
    lost_when_taken(best.vouchers, best.shares),
    paid_by_paper(best.vouchers, best.shares),
  )

  papers = papers_in(best.vouchers)
  balances = balances_in(best.vouchers)
  same = members(papers, set_of(papers, few))
  every_part_is_a_set(papers, few)
  optimum.lowest_ignores_order(best.lines, balances + same, best.lines, balances + few)
}

spec fn free_value(vouchers: [Voucher], stuck: [Voucher]) -> Int {
  vouchers.sum(voucher => value_unless_stuck(voucher, stuck))
}

// Goes through the first `count` vouchers. Each pays no more than its value, or else is stuck.
proof fn first_vouchers_are_bounded(
  vouchers: [Voucher],
  shares: [Share],
  stuck: [Voucher],
  count: Int,
) {
  require 0 <= count <= vouchers.size
  require every at, voucher in vouchers { spent_from(shares, at) <= voucher.value.units }

  spec first = vouchers[..count]
  spec by_stuck = shares.sum(share => optimum.from_stuck(share, vouchers, stuck, count))
  claim paid_by_paper(first, shares) <= free_value(taken(first, shares), stuck) + by_stuck
  claim shares.sum(share => if share.voucher < count { share.amount.units } else { 0 })
    <= free_value(balances_in(first), stuck) + free_value(taken(first, shares), stuck) + by_stuck

  if count > 0 {
    first_vouchers_are_bounded(vouchers, shares, stuck, count - 1)

    last = vouchers[count - 1]
    earlier = vouchers[..count - 1]
    spent = spent_from(shares, count - 1)
    prove shares.sum(share => if share.voucher < count { share.amount.units } else { 0 })
      == shares.sum(share => if share.voucher < count - 1 { share.amount.units } else { 0 }) + spent
    prove by_stuck
      == shares.sum(share => optimum.from_stuck(share, vouchers, stuck, count - 1))
        + if stuck.has(last) { spent } else { 0 }
    prove free_value(balances_in(first), stuck)
      == free_value(balances_in(earlier), stuck)
        + if last.paper { 0 } else { value_unless_stuck(last, stuck) }
    prove free_value(taken(first, shares), stuck)
      == free_value(taken(earlier, shares), stuck)
        + if last.paper and spent > 0 { value_unless_stuck(last, stuck) } else { 0 }
  }
}

proof fn taken_is_part_of_the_paper(vouchers: [Voucher], shares: [Share]) {
  decreases vouchers.size
  claim is_part_of(taken(vouchers, shares), papers_in(vouchers))
  claim lost_when_taken(vouchers, shares)
    == worth(taken(vouchers, shares)) - paid_by_paper(vouchers, shares)
  claim unspent_paper(vouchers, shares)
    == worth(papers_in(vouchers)) - paid_by_paper(vouchers, shares)

  if vouchers.size > 0 {
    taken_is_part_of_the_paper(vouchers[..vouchers.size - 1], shares)
  }
}

proof fn taken_set_is_a_limit(lines: [Line], vouchers: [Voucher], shares: [Share]) {
  require is_allowed(lines, vouchers, shares)

  spec few = taken(vouchers, shares)
  claim is_part_of(few, papers_in(vouchers))
  claim lost_when_taken(vouchers, shares) == worth(few) - paid_by_paper(vouchers, shares)
  claim paid_by_paper(vouchers, shares) <= lowest_ceiling(lines, few)
  claim paid_in_all(shares) <= lowest_ceiling(lines, balances_in(vouchers) + few)

  taken_is_part_of_the_paper(vouchers, shares)

  alone = optimum.tightest(lines, few)
  optimum.lowest_is_a_ceiling(lines, few)
  first_vouchers_are_bounded(vouchers, shares, alone, vouchers.size)
  optimum.stuck_vouchers_are_bounded(lines, vouchers, shares, alone)

  together = optimum.tightest(lines, balances_in(vouchers) + few)
  optimum.lowest_is_a_ceiling(lines, balances_in(vouchers) + few)
  first_vouchers_are_bounded(vouchers, shares, together, vouchers.size)
  optimum.stuck_vouchers_are_bounded(lines, vouchers, shares, together)
}

proof fn taken_is_worth_no_more(vouchers: [Voucher], shares: [Share], stuck: [Voucher]) {
  decreases vouchers.size
  claim free_value(taken(vouchers, shares), stuck) <= free_value(papers_in(vouchers), stuck)

  if vouchers.size > 0 {
    taken_is_worth_no_more(vouchers[..vouchers.size - 1], shares, stuck)
  }
}

proof fn whole_set_is_a_limit(lines: [Line], vouchers: [Voucher], shares: [Share]) {
  require is_allowed(lines, vouchers, shares)

  spec papers = papers_in(vouchers)
  claim unspent_paper(vouchers, shares) == worth(papers) - paid_by_paper(vouchers, shares)
  claim paid_by_paper(vouchers, shares) <= lowest_ceiling(lines, papers)
  claim paid_in_all(shares) <= lowest_ceiling(lines, balances_in(vouchers) + papers)

  few = taken(vouchers, shares)
  taken_set_is_a_limit(lines, vouchers, shares)
  taken_is_part_of_the_paper(vouchers, shares)

  alone = optimum.tightest(lines, papers)
  optimum.lowest_is_a_ceiling(lines, papers)
  optimum.no_ceiling_is_lower(lines, few, alone)
  taken_is_worth_no_more(vouchers, shares, alone)

  together = optimum.tightest(lines, balances_in(vouchers) + papers)
  optimum.lowest_is_a_ceiling(lines, balances_in(vouchers) + papers)
  optimum.no_ceiling_is_lower(lines, balances_in(vouchers) + few, together)
  taken_is_worth_no_more(vouchers, shares, together)
}

proof fn beats_a_rescan(best: Allocation, other: Allocation) {
  require is_permutation(best.lines, other.lines) and is_permutation(best.vouchers, other.vouchers)
  require beats_every_set(best) and paid_in_all(best.shares) == paid_in_all(other.shares)

  claim lost_when_taken(best.vouchers, best.shares) <= lost_when_taken(other.vouchers, other.shares)
  claim if lost_when_taken(best.vouchers, best.shares)
      == lost_when_taken(other.vouchers, other.shares) {
    paid_by_paper(other.vouchers, other.shares) <= paid_by_paper(best.vouchers, best.shares)
  }

  few = taken(other.vouchers, other.shares)
  taken_set_is_a_limit(other.lines, other.vouchers, other.shares)
  is_beaten(best, few)
  optimum.lowest_ignores_order(best.lines, few, other.lines, few)
  optimum.lowest_ignores_order(
    best.lines,
    balances_in(best.vouchers) + few,
    other.lines,
    balances_in(other.vouchers) + few,
  )
}
