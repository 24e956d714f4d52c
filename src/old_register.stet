// The register's older module. old_register.c answers the port.
import ./allocation { Allocation }
import ./basket { Item, Line, Share, Voucher }
import ./pricing { are_lines_for }

// The basket's total doesn't fit in a 64-bit count of cents.
pub data TotalTooLarge {}

pub port OldRegister {
  // Returns a line for each item, in the same order.
  price(items: [Item]) readonly -> List<Line> fails TotalTooLarge

  // Spends each voucher in the order scanned, on the first lines that it may pay for.
  apply_vouchers(lines: [Line], vouchers: [Voucher]) readonly -> List<Share>
}

// A voucher's rules are checked against these lines, so they have to be the items' own.
pub fn price(items: [Item]) -> List<Line> {
  claim if succeeds { are_lines_for(result, items) }

  lines = OldRegister.price(items)
  if not pricing.agrees(lines, items) { panic("the C module's lines don't agree with the items") }
  lines
}

pub fn spend_in_order(lines: [Line], vouchers: [Voucher]) -> Allocation {
  claim result.lines == lines and result.vouchers == vouchers

  Allocation.checked(lines, vouchers, OldRegister.apply_vouchers(lines, vouchers))
    else panic("the C module broke a voucher's rules")
}
