// Chooses which paper vouchers the new receipt takes.
//
// Every set is considered, but few need a matching to see whether they pay enough. Larger sets come
// first, and the best of each size leads, so at most one matching of each size succeeds. One that
// falls short rules out every set that's short for the same reason, including all of its subsets.
import ./allocation { Allocation }
import ./basket { Line, Voucher, max_paper_vouchers }
import ./matching
import ./optimum { Optimum }
import ./paper_sets

// The lowest is best: it loses the least, then pays the most, and then has the first scanned.
fn ranks(lines: [Line], papers: [Voucher]) -> List<(i128, i128, Int)> {
  values = paper_sets.values(papers)
  paid = paper_sets.most_paid(lines, papers)
  List.filled_by(values.size, set => (values[set] - paid[set], -paid[set], -set))
}

// For each voucher, whether it's a balance or in the set.
fn offered(vouchers: [Voucher], set: Size) -> List<Bool> {
  var is_offered = List.filled(vouchers.size, true), bits = set
  for at, voucher in reverse vouchers {
    if not voucher.paper { continue }
    is_offered[at] = bits % 2 == 1
    bits /= 2
  }

  is_offered
}

fn match_set(lines: [Line], vouchers: [Voucher], set: Size) -> Optimum {
  var usable = List<Voucher>()
  for at, is_offered in offered(vouchers, set) {
    if is_offered { usable.push(vouchers[at]) }
  }

  matching.allocate(lines, usable)
}

// The best of the sets that, with the balances, pay as many cents as all of the vouchers can.
fn best_set(lines: [Line], vouchers: [Voucher], most: Int) -> Size {
  papers = vouchers.filter(voucher => voucher.paper)
  balances = vouchers.filter(voucher => not voucher.paper)
  rank = ranks(lines, papers)
  sets: List<Size> = List.filled_by(rank.size, set => set)

  var best = sets.size - 1, is_short = sets.map(_ => false)
  for set in sets.sorted_by(set => (-Int(u64(set).count_ones()), rank[set])) {
    if is_short[set] or rank[set] >= rank[best] { continue }
    trial = match_set(lines, vouchers, set)
    if trial.allocation.paid().units == most {
      best = set
      continue
    }

    for other, ceiling in paper_sets.ceilings(lines, balances, papers, trial.stuck) {
      if ceiling < most { is_short[other] = true }
    }
  }

  best
}

// The new receipt's shares, for the goods and vouchers that the old routine had.
pub fn allocate(scanned: Allocation) -> Optimum {
  require scanned.vouchers.count(voucher => voucher.paper) <= max_paper_vouchers

  claim result.allocation.lines == scanned.lines and result.allocation.vouchers == scanned.vouchers

  matched = matching.allocate(scanned.lines, scanned.vouchers)
  if not scanned.vouchers.any(voucher => voucher.paper) { return matched }

  set = best_set(scanned.lines, scanned.vouchers, matched.allocation.paid().units)
  Optimum.checked(
    matching.spend_paper_first(scanned, offered(scanned.vouchers, set)),
    matched.stuck,
  ) else panic("paper was handed back that could have paid more")
}
