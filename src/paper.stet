// Chooses which paper vouchers the new receipt takes.
//
// Every set is considered, but few need a matching to see whether they pay enough. Larger sets come
// first, and the best of each size leads, so at most one matching of each size succeeds. One that
// falls short rules out every set that's short for the same reason, including all of its subsets.
import ./allocation { Allocation, paid_in_all }
import ./basket { Line, Voucher, max_paper_vouchers }
import ./matching
import ./optimum { Optimum }
import ./paper_sets { PaperSets, member_count, offered }
import ./thrift { Thrift }

fn match_set(lines: [Line], vouchers: [Voucher], set: Size) -> Optimum {
  var usable = List<Voucher>()
  for at, is_offered in offered(vouchers, set) {
    if is_offered { usable.push(vouchers[at]) }
  }

  matching.pay_the_most(lines, usable)
}

// The best of the sets that pay the target. In a tie, the highest has the first scanned voucher.
fn best_set(edit sets: PaperSets) -> Size {
  claim sets.lines == old sets.lines and sets.vouchers == old sets.vouchers
  claim sets.target == old sets.target

  all_sets: List<Size> = List.filled_by(sets.is_short.size, set => set)
  ranks = all_sets.map(set => (sets.rank(set), -set))
  var best = all_sets.size - 1
  for set in all_sets.sorted_by(set => (-member_count(set), ranks[set])) {
    if sets.is_short[set] or ranks[set] >= ranks[best] { continue }
    trial = match_set(sets.lines, sets.vouchers, set)
    if trial.allocation.paid() == sets.target { best = set } else { sets.rule_out(trial.stuck) }
  }

  best
}

// Pays as much as `most` does, with just the best set of the paper.
fn spend_best_set(scanned: Allocation, take most: Optimum, edit sets: PaperSets) -> Optimum {
  proved require most.allocation.lines == scanned.lines
    and most.allocation.vouchers == scanned.vouchers

  claim sets.lines == old sets.lines and sets.vouchers == old sets.vouchers
  claim sets.target == old sets.target
  claim result.allocation.lines == scanned.lines and result.allocation.vouchers == scanned.vouchers
  claim paid_in_all(result.allocation.shares) == paid_in_all(old most.allocation.shares)

  spec before = most
  chosen = matching.spend_paper_first(scanned, offered(scanned.vouchers, best_set(edit sets)))
  best = Optimum.checked(chosen, most.stuck)
    else panic("paper was handed back that could have paid more")

  // Neither pays more than the other.
  proof optimum.nothing_pays_more(before, best.allocation.shares)
  proof optimum.nothing_pays_more(best, before.allocation.shares)
  best
}

// The new receipt's shares, for the goods and vouchers that the old routine had. The search isn't
// proved, so its answer is checked on every call.
pub fn lose_the_least(scanned: Allocation) -> Thrift {
  require scanned.vouchers.count(voucher => voucher.paper) <= max_paper_vouchers

  claim result.best.allocation.lines == scanned.lines
  claim result.best.allocation.vouchers == scanned.vouchers

  // Without paper nothing can be lost, so this is the answer. With paper, it only finds how much
  // the vouchers have to pay, and a second matching decides which of them do.
  most = matching.pay_the_most(scanned.lines, scanned.vouchers)
  var sets = PaperSets(scanned.lines, scanned.vouchers, most.allocation.paid())
  has_paper = scanned.vouchers.any(voucher => voucher.paper)
  best = if has_paper { spend_best_set(scanned, most, edit sets) } else { most }

  Thrift.checked(best, sets) else panic("other paper would have lost less, or paid more")
}
