part of optimum

// What a share pays if its voucher is one of the first `count` and isn't stuck.
spec fn from_free(share: Share, vouchers: [Voucher], stuck: [Voucher], count: Int) -> Int {
  voucher = vouchers.get(share.voucher) else return 0
  if share.voucher < count and not stuck.has(voucher) { share.amount.units } else { 0 }
}

// What a share pays if its line is one of the first `count` and is open to a stuck voucher.
spec fn toward_open(share: Share, lines: [Line], stuck: [Voucher], count: Int) -> Int {
  line = lines.get(share.line) else return 0
  if share.line < count and is_open_to(line, stuck) { share.amount.units } else { 0 }
}

proof fn free_vouchers_are_bounded(
  vouchers: [Voucher],
  shares: [Share],
  stuck: [Voucher],
  count: Int,
) {
  require 0 <= count <= vouchers.size
  require every at, voucher in vouchers { allocation.spent_from(shares, at) <= voucher.value.units }

  claim shares.sum(share => from_free(share, vouchers, stuck, count))
    <= vouchers[..count].sum(voucher => value_unless_stuck(voucher, stuck))

  if count > 0 {
    free_vouchers_are_bounded(vouchers, shares, stuck, count - 1)
  }
}

proof fn open_lines_are_bounded(lines: [Line], shares: [Share], stuck: [Voucher], count: Int) {
  require 0 <= count <= lines.size
  require every at, line in lines { allocation.paid_toward(shares, at) <= line.amount.units }

  claim shares.sum(share => toward_open(share, lines, stuck, count))
    <= lines[..count].sum(line => amount_if_open(line, stuck))

  if count > 0 { open_lines_are_bounded(lines, shares, stuck, count - 1) }
}

proof fn stays_under_ceiling(
  lines: [Line],
  vouchers: [Voucher],
  shares: [Share],
  stuck: [Voucher],
) {
  require is_allowed(lines, vouchers, shares)

  claim paid_in_all(shares) <= ceiling(lines, vouchers, stuck)

  free_vouchers_are_bounded(vouchers, shares, stuck, vouchers.size)
  open_lines_are_bounded(lines, shares, stuck, lines.size)

  // A share from a stuck voucher goes to an open line, so each is counted at least once.
  prove every share in shares {
    share.amount.units
      <= from_free(share, vouchers, stuck, vouchers.size)
        + toward_open(share, lines, stuck, lines.size)
  }
}
