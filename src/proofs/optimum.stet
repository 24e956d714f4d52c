part of optimum

// What a share pays if its voucher is one of the first `count` and isn't stuck.
spec fn from_free(share: Share, vouchers: [Voucher], stuck: [Voucher], count: Int) -> Int {
  voucher = vouchers.get(share.voucher) else return 0
  if share.voucher < count and not stuck.has(voucher) { share.amount.units } else { 0 }
}

// What a share pays if its line is one of the first `count` and is open to a stuck voucher.
spec fn toward_open(share: Share, lines: [Line], stuck: [Voucher], count: Int) -> Int {
  line = lines.get(share.line) else return 0
  if share.line < count and is_open_to(line, stuck) { share.amount.units } else { 0 }
}

proof fn free_vouchers_are_bounded(
  vouchers: [Voucher],
  shares: [Share],
  stuck: [Voucher],
  count: Int,
) {
  require 0 <= count <= vouchers.size
  require every at, voucher in vouchers { allocation.spent_from(shares, at) <= voucher.value.units }

  claim shares.sum(share => from_free(share, vouchers, stuck, count))
    <= vouchers[..count].sum(voucher => value_unless_stuck(voucher, stuck))

  if count > 0 {
    free_vouchers_are_bounded(vouchers, shares, stuck, count - 1)
  }
}

proof fn open_lines_are_bounded(lines: [Line], shares: [Share], stuck: [Voucher], count: Int) {
  require 0 <= count <= lines.size
  require every at, line in lines { allocation.paid_toward(shares, at) <= line.amount.units }

  claim shares.sum(share => toward_open(share, lines, stuck, count))
    <= lines[..count].sum(line => amount_if_open(line, stuck))

  if count > 0 { open_lines_are_bounded(lines, shares, stuck, count - 1) }
}

proof fn stays_under_ceiling(
  lines: [Line],
  vouchers: [Voucher],
  shares: [Share],
  stuck: [Voucher],
) {
  require is_allowed(lines, vouchers, shares)

  claim paid_in_all(shares) <= ceiling(lines, vouchers, stuck)

  free_vouchers_are_bounded(vouchers, shares, stuck, vouchers.size)
  open_lines_are_bounded(lines, shares, stuck, lines.size)

  // A share from a stuck voucher goes to an open line, so each is counted at least once.
  prove every share in shares {
    share.amount.units
      <= from_free(share, vouchers, stuck, vouchers.size)
        + toward_open(share, lines, stuck, lines.size)
  }
}

pub proof fn no_ceiling_is_lower(lines: [Line], vouchers: [Voucher], stuck: [Voucher]) {
  decreases vouchers.size
  claim lowest_ceiling(lines, vouchers) <= ceiling(lines, vouchers, stuck)

  if vouchers.last() is some(last) {
    others = vouchers[..vouchers.size - 1]
    no_ceiling_is_lower(lines, others, stuck)
    no_ceiling_is_lower(lines.filter(line => not is_eligible(last, line)), others, stuck)
    filter_sum(lines, line => not is_eligible(last, line), line => amount_if_open(line, stuck))
  }
}

// The stuck vouchers that give the lowest ceiling.
pub spec fn tightest(lines: [Line], vouchers: [Voucher]) -> [Voucher] {
  decreases vouchers.size

  last = vouchers.last() else return []
  others = vouchers[..vouchers.size - 1]
  if lowest_ceiling(lines, vouchers) == last.value.units + lowest_ceiling(lines, others) {
    tightest(lines, others)
  } else {
    tightest(lines.filter(line => not is_eligible(last, line)), others) + [last]
  }
}

pub proof fn lowest_is_a_ceiling(lines: [Line], vouchers: [Voucher]) {
  decreases vouchers.size
  claim ceiling(lines, vouchers, tightest(lines, vouchers)) <= lowest_ceiling(lines, vouchers)

  if vouchers.last() is some(last) {
    others = vouchers[..vouchers.size - 1]
    rest = lines.filter(line => not is_eligible(last, line))
    lowest_is_a_ceiling(lines, others)
    lowest_is_a_ceiling(rest, others)
    stick_last(lines, others, last, tightest(rest, others))
  }
}

proof fn stick_last(lines: [Line], others: [Voucher], last: Voucher, stuck: [Voucher]) {
  claim ceiling(lines, others + [last], stuck + [last])
    <= goods_for(last, lines)
      + ceiling(lines.filter(line => not is_eligible(last, line)), others, stuck)

  sum_le(
    others,
    voucher => value_unless_stuck(voucher, stuck + [last]),
    voucher => value_unless_stuck(voucher, stuck),
  )
}

pub proof fn lowest_ignores_order(
  lines_a: [Line],
  vouchers_a: [Voucher],
  lines_b: [Line],
  vouchers_b: [Voucher],
) {
  require is_permutation(lines_a, lines_b) and is_permutation(vouchers_a, vouchers_b)

  claim lowest_ceiling(lines_a, vouchers_a) == lowest_ceiling(lines_b, vouchers_b)

  lowest_is_a_ceiling(lines_a, vouchers_a)
  lowest_is_a_ceiling(lines_b, vouchers_b)
  no_ceiling_is_lower(lines_a, vouchers_a, tightest(lines_b, vouchers_b))
  no_ceiling_is_lower(lines_b, vouchers_b, tightest(lines_a, vouchers_a))
}

// What a share pays if its voucher is one of the first `count` and is stuck.
pub spec fn from_stuck(share: Share, vouchers: [Voucher], stuck: [Voucher], count: Int) -> Int {
  voucher = vouchers.get(share.voucher) else return 0
  if share.voucher < count and stuck.has(voucher) { share.amount.units } else { 0 }
}

pub proof fn stuck_vouchers_are_bounded(
  lines: [Line],
  vouchers: [Voucher],
  shares: [Share],
  stuck: [Voucher],
) {
  require is_allowed(lines, vouchers, shares)

  claim shares.sum(share => from_stuck(share, vouchers, stuck, vouchers.size))
    <= lines.sum(line => amount_if_open(line, stuck))

  open_lines_are_bounded(lines, shares, stuck, lines.size)
}
