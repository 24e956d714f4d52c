// Goods and vouchers that several modules' tests use.
import ./basket { Item, Line, Share, Voucher }
import ./money { Amount, Money }

pub fn line(name: Str, category: Str, amount: Amount) -> Line {
  Line { name, category, quantity: 1, amount }
}

pub fn milk(amount: Amount) -> Line { line("Milk", "dairy", amount) }
pub fn bread(amount: Amount) -> Line { line("Bread", "bakery", amount) }

pub fn dairy(value: Amount) -> Voucher { Voucher { name: "Dairy", value, covers: ["dairy"] } }

pub fn grocery(value: Amount) -> Voucher {
  Voucher { name: "Grocery", value, covers: ["dairy", "bakery"] }
}

pub fn share(voucher: Size, line: Size, amount: Amount) -> Share { Share { voucher, line, amount } }

// Generated baskets have few goods and small amounts, so that vouchers often compete.
pub table Good | category: Str {
  milk         | "dairy"
  cheese       | "dairy"
  bread        | "bakery"
  apples       | "fruit"
  soap         | "household"
}

pub type FewCents = Int where 0 <= it <= 12
pub data DrawnLine { good: Good, cents: FewCents }
pub data DrawnVoucher { cents: FewCents, covers: (Good, Good), excludes: Good? }

pub fn DrawnLine.line(self) -> Line { line(@good.name, @good.category, Money.units(@cents)) }

pub fn DrawnLine.item(self) -> Item {
  Item { name: @good.name, category: @good.category, price: Money.units(@cents) }
}

pub fn DrawnVoucher.voucher(self) -> Voucher {
  Voucher {
    name: "Voucher",
    value: Money.units(@cents),
    covers: [@covers.0.category, @covers.1.category],
    excludes: if @excludes is some(good) { [good.name] } else { [] },
  }
}
