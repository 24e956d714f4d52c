// Which voucher pays for what, and the rules that any such choice has to keep.
import ./basket { Line, Share, Voucher }
import ./money { Amount }

// The spec functions count in cents.
pub spec fn spent_from(shares: [Share], voucher: Int) -> Int {
  shares.sum(share => if share.voucher == voucher { share.amount.units } else { 0 })
}

pub spec fn paid_toward(shares: [Share], line: Int) -> Int {
  shares.sum(share => if share.line == line { share.amount.units } else { 0 })
}

pub spec fn paid_in_all(shares: [Share]) -> Int { shares.sum(share => share.amount.units) }

pub spec fn paid_by_paper(vouchers: [Voucher], shares: [Share]) -> Int {
  range_list(0, vouchers.size)
    .sum(at => if vouchers[at].paper { spent_from(shares, at) } else { 0 })
}

// What's lost if every paper voucher is canceled.
pub spec fn unspent_paper(vouchers: [Voucher], shares: [Share]) -> Int {
  range_list(0, vouchers.size).sum(at => {
    if vouchers[at].paper { vouchers[at].value.units - spent_from(shares, at) } else { 0 }
  })
}

// What's lost if the paper vouchers that pay nothing are handed back.
pub spec fn lost_when_taken(vouchers: [Voucher], shares: [Share]) -> Int {
  range_list(0, vouchers.size).sum(at => {
    spent = spent_from(shares, at)
    if vouchers[at].paper and spent > 0 { vouchers[at].value.units - spent } else { 0 }
  })
}

pub spec fn is_eligible(voucher: Voucher, line: Line) -> Bool {
  (any category in voucher.covers { category == line.category })
    and (every name in voucher.excludes { name != line.name })
}

// Every share is for eligible goods, no voucher is overspent, and no line is overpaid.
pub spec fn is_allowed(lines: [Line], vouchers: [Voucher], shares: [Share]) -> Bool {
  (every share in shares {
    share.voucher < vouchers.size
      and share.line < lines.size
      and is_eligible(vouchers[share.voucher], lines[share.line])
  })
    and (every at, voucher in vouchers { spent_from(shares, at) <= voucher.value.units })
    and (every at, line in lines { paid_toward(shares, at) <= line.amount.units })
}

pub fn may_pay_for(voucher: Voucher, line: Line) -> Bool {
  claim result == is_eligible(voucher, line)

  voucher.covers.has(line.category) and not voucher.excludes.has(line.name)
}

pub type Allocation {
  pub readonly lines: List<Line>,
  pub readonly vouchers: List<Voucher>,
  pub readonly shares: List<Share>,
  pub readonly unused: List<Amount>,  // for each voucher
  pub readonly unpaid: List<Amount>,  // for each line
}
  claim is_allowed(@lines, @vouchers, @shares)
  claim @unused.size == @vouchers.size and @unpaid.size == @lines.size
  claim every at, voucher in @vouchers {
    @unused[at].units == voucher.value.units - spent_from(@shares, at)
  }
  claim every at, line in @lines {
    @unpaid[at].units == line.amount.units - paid_toward(@shares, at)
  }
  claim @unpaid.sum(amount => amount.units)
    == @lines.sum(line => line.amount.units) - paid_in_all(@shares)

// This is the only way to make an Allocation, so the C module's shares have to pass here too.
pub fn Allocation.checked(lines: [Line], vouchers: [Voucher], shares: [Share]) -> Allocation? {
  claim (result is not none) == is_allowed(lines, vouchers, shares)
  claim if result is some(made) {
    made.lines == lines and made.vouchers == vouchers and made.shares == shares
  }

  var unused: List<Amount> = vouchers.map(voucher => voucher.value)
  var unpaid: List<Amount> = lines.map(line => line.amount)
  for done, share in shares {
    invariant every at, voucher in vouchers {
      unused[at].units == voucher.value.units - spent_from(shares[..done], at)
    }

    invariant every at, line in lines {
      unpaid[at].units == line.amount.units - paid_toward(shares[..done], at)
    }

    invariant unpaid.sum(amount => amount.units)
      == lines.sum(line => line.amount.units) - paid_in_all(shares[..done])

    if not may_pay_for(try vouchers.get(share.voucher), try lines.get(share.line)) { return none }
    if share.amount > unused[share.voucher] or share.amount > unpaid[share.line] { return none }
    unused[share.voucher] -= share.amount
    unpaid[share.line] -= share.amount
  }

  Allocation { lines, vouchers, shares, unused, unpaid }
}

// What's owed once the vouchers have paid.
pub fn Allocation.due(self) -> Amount {
  claim result.units == @lines.sum(line => line.amount.units) - paid_in_all(@shares)

  @unpaid.sum()
}

pub fn Allocation.paid(self) -> Amount {
  claim result.units == paid_in_all(@shares)

  @shares.sum(share => share.amount)
}
