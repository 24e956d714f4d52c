// Goods and vouchers that several modules' tests use.
import ./basket { Line, Share, Voucher }
import ./money { Amount }

pub fn line(name: Str, category: Str, amount: Amount) -> Line {
  Line { name, category, quantity: 1, amount }
}

pub fn milk(amount: Amount) -> Line { line("Milk", "dairy", amount) }
pub fn bread(amount: Amount) -> Line { line("Bread", "bakery", amount) }

pub fn dairy(value: Amount) -> Voucher { Voucher { name: "Dairy", value, covers: ["dairy"] } }

pub fn grocery(value: Amount) -> Voucher {
  Voucher { name: "Grocery", value, covers: ["dairy", "bakery"] }
}

pub fn share(voucher: Size, line: Size, amount: Amount) -> Share { Share { voucher, line, amount } }
