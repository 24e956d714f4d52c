// Chooses which paper vouchers the new receipt takes.
//
// Every set is considered, but few need a matching to see whether they pay enough. Larger sets come
// first, and the best of each size leads, so at most one matching of each size succeeds. One that
// falls short rules out every set that's short for the same reason, including all of its subsets.
import ./allocation { Allocation }
import ./basket { Line, Voucher, max_paper_vouchers }
import ./matching
import ./optimum { Optimum }
import ./paper_sets { PaperSets }
import ./thrift { Thrift }

// For each voucher, whether it's a balance or in the set.
fn offered(vouchers: [Voucher], set: Size) -> List<Bool> {
  var is_offered = List.filled(vouchers.size, true), bits = set
  for at, voucher in reverse vouchers {
    if not voucher.paper { continue }
    is_offered[at] = bits % 2 == 1
    bits /= 2
  }

  is_offered
}

fn match_set(lines: [Line], vouchers: [Voucher], set: Size) -> Optimum {
  var usable = List<Voucher>()
  for at, is_offered in offered(vouchers, set) {
    if is_offered { usable.push(vouchers[at]) }
  }

  matching.allocate(lines, usable)
}

// The best of the sets that pay the target. In a tie, the highest has the first scanned voucher.
fn best_set(edit sets: PaperSets) -> Size {
  claim sets.lines == old sets.lines and sets.vouchers == old sets.vouchers
  claim sets.target == old sets.target

  all_sets: List<Size> = List.filled_by(sets.is_short.size, set => set)
  ranks = all_sets.map(set => (sets.rank(set), -set))
  var best = all_sets.size - 1
  for set in all_sets.sorted_by(set => (-Int(u64(set).count_ones()), ranks[set])) {
    if sets.is_short[set] or ranks[set] >= ranks[best] { continue }
    trial = match_set(sets.lines, sets.vouchers, set)
    if trial.allocation.paid() == sets.target { best = set } else { sets.rule_out(trial.stuck) }
  }

  best
}

// The new receipt's shares, for the goods and vouchers that the old routine had. The search isn't
// proved, so its answer is checked on every call.
pub fn allocate(scanned: Allocation) -> Thrift {
  require scanned.vouchers.count(voucher => voucher.paper) <= max_paper_vouchers

  claim result.best.allocation.lines == scanned.lines
  claim result.best.allocation.vouchers == scanned.vouchers

  var best = matching.allocate(scanned.lines, scanned.vouchers)
  var sets = PaperSets(scanned.lines, scanned.vouchers, best.allocation.paid())
  if scanned.vouchers.any(voucher => voucher.paper) {
    chosen = matching.spend_paper_first(scanned, offered(scanned.vouchers, best_set(edit sets)))
    proof optimum.nothing_pays_more(best, chosen.shares)
    spec before = best
    best = Optimum.checked(chosen, best.stuck)
      else panic("paper was handed back that could have paid more")
    proof optimum.nothing_pays_more(best, before.allocation.shares)
  }

  Thrift.checked(best, sets) else panic("other paper would have lost less, or paid more")
}
