// Goods, vouchers, cards and baskets that several modules' tests use.
import random
import ./basket { Basket, Card, Item, Line, Share, Voucher }
import ./cash_payment { Coin }
import ./money { Amount, Money }

pub fn item(name: Str, category: Str, price: Amount) -> Item { Item { name, category, price } }

pub fn line(name: Str, category: Str, amount: Amount) -> Line {
  Line { name, category, quantity: 1, amount }
}

pub fn milk(amount: Amount) -> Line { line("Milk", "dairy", amount) }
pub fn bread(amount: Amount) -> Line { line("Bread", "bakery", amount) }

pub fn balance(name: Str, value: Amount, covers: List<Text>) -> Voucher {
  Voucher { name, value, covers }
}

pub fn on_paper(voucher: Voucher) -> Voucher { Voucher { ..voucher, paper: true } }

pub fn paper(name: Str, value: Amount, covers: List<Text>) -> Voucher {
  on_paper(balance(name, value, covers))
}

pub fn grocery(value: Amount) -> Voucher { balance("Grocery", value, ["dairy", "bakery"]) }
pub fn dairy(value: Amount) -> Voucher { balance("Dairy", value, ["dairy"]) }
pub fn paper_dairy(value: Amount) -> Voucher { on_paper(dairy(value)) }

pub fn card(name: Str, limit: Amount) -> Card { Card { name, limit } }
pub fn visa(limit: Amount) -> Card { card("Visa", limit) }

pub fn share(voucher: Size, line: Size, amount: Amount) -> Share { Share { voucher, line, amount } }

pub fn gum(id: Str) -> Basket { Basket { id, items: [item("Gum", "sweets", 1)] } }

// If a grocery voucher is scanned first, the old routine spends it on the milk, and a dairy voucher
// then has nothing to pay for.
pub fn milk_and_bread(
  vouchers: [Voucher],
  milk_price: Amount = 3,
  bread_price: Amount = 4,
  cash: Amount = 0,
) -> Basket {
  items = [item("Milk", "dairy", milk_price), item("Bread", "bakery", bread_price)]
  Basket { id: "7", items, vouchers, cash }
}

// Generated baskets have few goods and small amounts, so that vouchers often compete.
pub table Good | category: Str {
  milk         | "dairy"
  cheese       | "dairy"
  bread        | "bakery"
  apples       | "fruit"
  soap         | "household"
}

pub type FewCents = Int where 0 <= it <= 12
pub data DrawnLine { good: Good, cents: FewCents }
pub data DrawnVoucher { cents: FewCents, covers: (Good, Good), excludes: Good? }

pub fn DrawnLine.line(self) -> Line { line(@good.name, @good.category, Money.units(@cents)) }

pub fn DrawnLine.item(self) -> Item {
  Item { name: @good.name, category: @good.category, price: Money.units(@cents) }
}

pub fn DrawnVoucher.voucher(self) -> Voucher {
  Voucher {
    name: "Voucher",
    value: Money.units(@cents),
    covers: [@covers.0.category, @covers.1.category],
    excludes: if @excludes is some(good) { [good.name] } else { [] },
  }
}

pub type FewUnits = Int where 1 <= it <= 3
pub type CoinCents = Int where 1 <= it <= 10
pub data DrawnItem { line: DrawnLine, quantity: FewUnits, is_on_sale: Bool, is_taxed: Bool }

pub data DrawnBasket {
  items: List<DrawnItem>,
  vouchers: List<DrawnVoucher>,
  limits: List<FewCents>,
  coin_cents: CoinCents,
  coins: FewCents,  // how many are handed over
}

fn DrawnItem.item(self) -> Item {
  Item {
    ..@line.item(),
    quantity: @quantity,
    percent_off: if @is_on_sale { 25 } else { 0 },
    tax_percent: if @is_taxed { 8.875 } else { 0 },
  }
}

pub fn DrawnBasket.coin(self) -> Coin { Money.units(@coin_cents) }

// Vouchers and cards are named for their values, so that a row with the wrong name shows.
pub fn DrawnBasket.basket(self) -> Basket {
  Basket {
    id: "7",
    items: @items.map(drawn => drawn.item()),
    vouchers: @vouchers.map(drawn => Voucher { ..drawn.voucher(), name: "Gift {drawn.cents}" }),
    cards: @limits.map(cents => Card { name: "Visa {cents}", limit: Money.units(cents) }),
    cash: Money.units(@coins * @coin_cents),
  }
}

fn any_good(edit rng: random.Rng) -> Good { Good.all[rng.below(Good.all.size)] }

pub fn any_line(most_cents: FewCents, edit rng: random.Rng) -> DrawnLine {
  DrawnLine { good: any_good(edit rng), cents: rng.below(most_cents + 1) }
}

pub fn any_voucher(most_cents: FewCents, edit rng: random.Rng) -> DrawnVoucher {
  covers = (any_good(edit rng), any_good(edit rng))
  DrawnVoucher { cents: rng.below(most_cents + 1), covers, excludes: any_good(edit rng) }
}

// The vouchers are worth about as much as the goods, which is when the old routine most often
// overcharges.
fn close_basket(edit rng: random.Rng) -> DrawnBasket {
  var items = List<DrawnItem>(), vouchers = List<DrawnVoucher>(), limits = List<FewCents>()
  for _ in 0..7 {
    items.push(DrawnItem {
      line: any_line(7, edit rng),
      quantity: rng.between(1, 3),
      is_on_sale: rng.chance(0.2),
      is_taxed: rng.chance(0.2),
    })

    vouchers.push(any_voucher(12, edit rng))
  }

  for _ in 0..rng.below(3) { limits.push(rng.below(13)) }
  DrawnBasket { items, vouchers, limits, coin_cents: rng.between(1, 10), coins: rng.below(13) }
}

// These are the same on every run.
pub fn close_baskets(count: Size) -> List<DrawnBasket> {
  var rng = random.new(1), baskets = List<DrawnBasket>()
  for _ in 0..count { baskets.push(close_basket(edit rng)) }
  baskets
}

// Puts about two in three of the first twelve vouchers on paper.
pub fn with_paper(take sale: Basket, edit rng: random.Rng) -> Basket {
  for at in 0..min(sale.vouchers.size, 12) { sale.vouchers[at].paper = rng.chance(0.65) }
  sale
}

// Adds two cards, so that their order often matters to a card minimum.
pub fn with_cards(take sale: Basket, edit rng: random.Rng) -> Basket {
  for name in ["Debit", "Prepaid"] {
    sale.cards.push(Card { name, limit: Money.units(rng.below(30)) })
  }

  sale
}
