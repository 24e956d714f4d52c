// Evidence that vouchers lose as little as they can, and what follows from it.
//
// Any way of spending the vouchers takes some set of the paper. If each set either can't pay enough
// or can't do better than this allocation, then nothing can.
import ./allocation {
  Allocation, is_allowed, is_eligible, lost_when_taken, paid_by_paper, paid_in_all, spent_from,
  unspent_paper,
}
import ./basket { Line, Share, Voucher, balances_in, papers_in }
import ./optimum { Optimum, ceiling, lowest_ceiling, value_unless_stuck }
import ./paper_sets { PaperSets, is_no_better, members, worth }

part proofs/thrift

spec fn beats_every_set(best: Allocation) -> Bool {
  papers = papers_in(best.vouchers)
  every set in 0..pow2(papers.size) {
    is_no_better(
      best.lines,
      balances_in(best.vouchers),
      members(papers, set),
      paid_in_all(best.shares),
      lost_when_taken(best.vouchers, best.shares),
      paid_by_paper(best.vouchers, best.shares),
    )
  }
}

pub type Thrift { pub readonly best: Optimum }
  claim beats_every_set(@best.allocation)

// Returns none if a set that hasn't been ruled out loses less, or loses as much and pays more.
pub fn Thrift.checked(take best: Optimum, sets: PaperSets) -> Thrift? {
  proved require sets.lines == best.allocation.lines and sets.vouchers == best.allocation.vouchers
  proved require sets.target.units == paid_in_all(best.allocation.shares)

  claim if result is some(thrift) { thrift.best == old best }

  var lost: i128 = 0, by_paper: i128 = 0
  for at, voucher in best.allocation.vouchers {
    invariant lost == lost_when_taken(best.allocation.vouchers[..at], best.allocation.shares)
    invariant by_paper == paid_by_paper(best.allocation.vouchers[..at], best.allocation.shares)

    rest = best.allocation.unused[at]
    if not voucher.paper or rest == voucher.value { continue }
    lost += rest.units
    by_paper += (voucher.value - rest).units
  }

  if sets.could_beat(lost, by_paper) { return none }
  Thrift { best }
}

// No way of paying as much loses less, and none that loses the same has paper pay more.
pub proof fn nothing_loses_less(thrift: Thrift, shares: [Share]) {
  spec best = thrift.best.allocation

  require is_allowed(best.lines, best.vouchers, shares)
  require paid_in_all(shares) == paid_in_all(best.shares)

  claim lost_when_taken(best.vouchers, best.shares) <= lost_when_taken(best.vouchers, shares)
  claim if lost_when_taken(best.vouchers, best.shares) == lost_when_taken(best.vouchers, shares) {
    paid_by_paper(best.vouchers, shares) <= paid_by_paper(best.vouchers, best.shares)
  }

  taken_set_is_a_limit(best.lines, best.vouchers, shares)
  is_beaten(best, taken(best.vouchers, shares))
}

// A register that cancels all of the paper loses at least as much, however little it pays.
pub proof fn canceling_loses_no_less(thrift: Thrift, shares: [Share]) {
  spec best = thrift.best.allocation

  require is_allowed(best.lines, best.vouchers, shares)

  claim lost_when_taken(best.vouchers, best.shares) <= unspent_paper(best.vouchers, shares)

  // Taking all of the paper is one of the sets, and it's never too little.
  papers = papers_in(best.vouchers)
  is_beaten(best, papers)
  whole_set_is_a_limit(best.lines, best.vouchers, best.shares)
  whole_set_is_a_limit(best.lines, best.vouchers, shares)
}

// The same is lost, and paper pays the same, in whatever order the vouchers and goods were scanned.
pub proof fn order_is_ignored(first: Thrift, second: Thrift) {
  spec a = first.best.allocation
  spec b = second.best.allocation

  require is_permutation(a.lines, b.lines) and is_permutation(a.vouchers, b.vouchers)

  claim lost_when_taken(a.vouchers, a.shares) == lost_when_taken(b.vouchers, b.shares)
  claim paid_by_paper(a.vouchers, a.shares) == paid_by_paper(b.vouchers, b.shares)

  // The paper that each takes is one of the sets that the other beats.
  optimum.order_is_ignored(first.best, second.best)
  beats_a_rescan(a, b)
  beats_a_rescan(b, a)
}
