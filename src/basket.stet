// A sale as the register saw it. Every list is in the order scanned.
import json { Json }
import ./money { Amount }

pub type Quantity = Int where it >= 1

// Three places are enough for a rate such as 8.875%.
pub type Percent = Decimal(3)
pub type Discount = Percent where 0 <= it <= 100
pub type TaxRate = Percent where it >= 0

pub data Item {
  name: Text,
  category: Text,
  price: Amount,  // for one, before discount and tax
  quantity: Quantity = 1,
  percent_off: Discount = 0,
  tax_percent: TaxRate = 0,
}

// An item once it has been priced. `amount` is for its whole quantity, after discount and tax.
pub data Line { name: Text, category: Text, quantity: Quantity, amount: Amount }

pub data Voucher {
  name: Text,
  value: Amount,
  covers: List<Text>,         // the categories that it pays for
  excludes: List<Text> = [],  // the names of items in those categories that it doesn't pay for
  paper: Bool = false,        // whether it can be used only once, or else keeps its balance
}

pub const max_paper_vouchers = 12  // in one basket

pub spec fn papers_in(vouchers: [Voucher]) -> [Voucher] {
  vouchers.filter(voucher => voucher.paper)
}

pub spec fn balances_in(vouchers: [Voucher]) -> [Voucher] {
  vouchers.filter(voucher => not voucher.paper)
}

// What one voucher pays toward one line. Each is named by its position in the basket.
pub data Share { voucher: Size, line: Size, amount: Amount }

// `limit` is the most that the customer lets the card be charged.
pub data Card { name: Text, limit: Amount }

pub data Basket {
  id: Text,
  items: List<Item>,
  vouchers: List<Voucher> = [],
  cards: List<Card> = [],
  cash: Amount = 0,
}

pub Basket is Json

// An unknown field is refused, since skipping a misspelled one would change what's charged.
pub fn parse(source: [u8]) -> List<Basket> { json.decode_strict<List<Basket>>(source) }
