// One basket, paid for by the old routine and by the new one.
import ./basket { Basket }
import ./matching
import ./money { Amount, Money }
import ./old_register { OldRegister }
import ./optimum
import ./receipt { Receipt, cost }
import ./tender { Cash, Coin }

pub table Refusal | message: Str {
  total_too_large | "the total is too large"
  uneven_cash     | "the cash isn't a multiple of the smallest coin"
}

pub type Comparison { pub readonly old_receipt: Receipt, pub readonly new_receipt: Receipt }
  claim @new_receipt.allocation.lines == @old_receipt.allocation.lines
  claim cost(@new_receipt) <= cost(@old_receipt)

pub fn Comparison.of(sale: Basket, coin: Coin) -> Comparison {
  if sale.cash.units % coin.units != 0 { fail Refusal.uneven_cash }
  cash = Cash { amount: sale.cash, coin }
  lines = OldRegister.price(sale.items) catch _ { fail Refusal.total_too_large }

  scanned = old_register.allocate(lines, sale.vouchers)
  matched = matching.allocate(lines, sale.vouchers)
  proof optimum.nothing_pays_more(matched, scanned.shares)

  Comparison {
    old_receipt: Receipt(scanned, sale.cards, cash),
    new_receipt: Receipt(matched.allocation, sale.cards, cash),
  }
}

// How much less the vouchers paid under the old routine.
pub fn Comparison.voucher_shortfall(self) -> Money {
  @old_receipt.allocation.due() - @new_receipt.allocation.due()
}

// How much more the old routine demanded. Cash rounding can add to the shortfall, or hide it.
pub fn Comparison.overcharge(self) -> Amount {
  claim result.units == cost(@old_receipt) - cost(@new_receipt)

  @voucher_shortfall() + (@old_receipt.cash.rounding - @new_receipt.cash.rounding)
}
