// Evidence that vouchers pay as much as they can, and what follows from it.
//
// Call any set of the vouchers stuck. Those can pay no more than the goods that they're eligible
// for, and the others no more than their own value. The sum is a ceiling on every allocation, so
// one that reaches it can't be beaten. A ceiling also takes no account of order.
import ./allocation { Allocation, is_allowed, is_eligible, may_pay_for, paid_in_all }
import ./basket { Line, Share, Voucher }

part proofs/optimum

pub spec fn value_unless_stuck(voucher: Voucher, stuck: [Voucher]) -> Int {
  if stuck.has(voucher) { 0 } else { voucher.value.units }
}

spec fn is_open_to(line: Line, stuck: [Voucher]) -> Bool {
  any voucher in stuck { is_eligible(voucher, line) }
}

pub spec fn amount_if_open(line: Line, stuck: [Voucher]) -> Int {
  if is_open_to(line, stuck) { line.amount.units } else { 0 }
}

pub spec fn ceiling(lines: [Line], vouchers: [Voucher], stuck: [Voucher]) -> Int {
  vouchers.sum(voucher => value_unless_stuck(voucher, stuck))
    + lines.sum(line => amount_if_open(line, stuck))
}

// The lowest of the ceilings. Either the last voucher counts at its value, or it's stuck, and the
// others can add only what they pay for the rest of the goods.
pub spec fn lowest_ceiling(lines: [Line], vouchers: [Voucher]) -> Int {
  decreases vouchers.size

  last = vouchers.last() else return 0
  others = vouchers[..vouchers.size - 1]
  min(
    last.value.units + lowest_ceiling(lines, others),
    goods_for(last, lines)
      + lowest_ceiling(lines.filter(line => not is_eligible(last, line)), others),
  )
}

pub spec fn goods_for(voucher: Voucher, lines: [Line]) -> Int {
  lines.sum(line => if is_eligible(voucher, line) { line.amount.units } else { 0 })
}

// In cents.
pub fn ceiling_for(lines: [Line], vouchers: [Voucher], stuck: [Voucher]) -> i128 {
  claim result == ceiling(lines, vouchers, stuck)

  var limit: i128 = 0
  for voucher in vouchers {
    if not stuck.has(voucher) { limit += voucher.value.units }
  }

  for line in lines {
    if stuck.any(voucher => may_pay_for(voucher, line)) { limit += line.amount.units }
  }

  limit
}

pub type Optimum { pub readonly allocation: Allocation, pub readonly stuck: List<Voucher> }
  claim paid_in_all(@allocation.shares) == ceiling(@allocation.lines, @allocation.vouchers, @stuck)

// Returns none unless the allocation reaches the ceiling that these stuck vouchers give.
pub fn Optimum.checked(take allocation: Allocation, take stuck: List<Voucher>) -> Optimum? {
  claim if result is some(best) { best.allocation == old allocation }

  limit = ceiling_for(allocation.lines, allocation.vouchers, stuck)
  if allocation.paid().units != limit { return none }
  Optimum { allocation, stuck }
}

// No way of spending the same vouchers on the same goods pays more.
pub proof fn nothing_pays_more(best: Optimum, shares: [Share]) {
  require is_allowed(best.allocation.lines, best.allocation.vouchers, shares)

  claim paid_in_all(shares) <= paid_in_all(best.allocation.shares)

  stays_under_ceiling(best.allocation.lines, best.allocation.vouchers, shares, best.stuck)
}

// Vouchers pay the same in whatever order they and the goods were scanned.
pub proof fn order_is_ignored(a: Optimum, b: Optimum) {
  require is_permutation(a.allocation.lines, b.allocation.lines)
  require is_permutation(a.allocation.vouchers, b.allocation.vouchers)

  claim paid_in_all(a.allocation.shares) == paid_in_all(b.allocation.shares)

  // Each stays under the ceiling that the other reaches, as reordering leaves a ceiling the same.
  stays_under_ceiling(a.allocation.lines, a.allocation.vouchers, a.allocation.shares, b.stuck)
  stays_under_ceiling(b.allocation.lines, b.allocation.vouchers, b.allocation.shares, a.stuck)
}
