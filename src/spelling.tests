// The model here knows which spellings are alike from a table, and not from the unicode package.
import random
import ./audit { RefusedBasket }

// Each row is one word. Items and categories share the words, so that a mix-up of the two shows.
const words: List<List<Text>> = [
  ["Beer", "beer", "BEER ", "\u{a0}Beer\t"],
  ["Ros\u{e9}", "Rose\u{301}", "ROS\u{c9}", " ROSE\u{301}"],
  ["Rose", "rose", "ROSE", "Rose\n"],
  ["Weiß Bier", "WEISS BIER", "weiß bier", "Weiß Bier\u{3000}"],
  ["Ούζος", "ΟΎΖΟΣ", "ούζος", "Ου\u{301}ζος"],
]

type WordNumber = Int where 0 <= it < 5
type Variant = Int where 0 <= it < 4
data Spelling { word: WordNumber, variant: Variant }
data SpelledItem { name: Spelling, category: Spelling, is_free: Bool }
data SpelledVoucher { covers: List<Spelling>, excludes: List<Spelling>, is_empty: Bool }

fn Spelling.written(self) -> Text { words[@word][@variant] }

fn basket_of(items: [SpelledItem], vouchers: [SpelledVoucher]) -> Basket {
  Basket {
    id: "7",
    items: items.map(item => Item {
      name: item.name.written(),
      category: item.category.written(),
      price: if item.is_free { 0 } else { 1 },
    }),
    vouchers: vouchers.map(voucher => Voucher {
      name: "Meal",
      value: if voucher.is_empty { 0 } else { 1 },
      covers: voucher.covers.map(spelling => spelling.written()),
      excludes: voucher.excludes.map(spelling => spelling.written()),
    }),
  }
}

fn answers_differ(voucher: SpelledVoucher, item: SpelledItem) -> Bool {
  as_written = voucher.covers.has(item.category) and not voucher.excludes.has(item.name)
  as_meant = voucher.covers.any(listed => listed.word == item.category.word)
    and voucher.excludes.all(listed => listed.word != item.name.word)
  as_written != as_meant
}

// Every way that a message could begin, if it's to blame spellings that decide something.
fn fair_reasons(items: [SpelledItem], vouchers: [SpelledVoucher]) -> List<Text> {
  var reasons = List<Text>()
  for at, voucher in vouchers {
    for item in items.filter(item => answers_differ(voucher, item)) {
      (field, list, own) = if voucher.covers.has(item.category) {
        ("excludes", voucher.excludes, item.name)
      } else {
        ("covers", voucher.covers, item.category)
      }

      for listed in list.filter(listed => listed.word == own.word) {
        reasons.push(
          "Voucher {at + 1} (Meal) {field} \"{listed.written()}\", "
            + "but an item has \"{own.written()}\""
        )
      }
    }
  }

  reasons
}

// Returns whether the basket was refused.
fn check_spellings(items: [SpelledItem], vouchers: [SpelledVoucher]) -> Bool {
  sale = basket_of(items, vouchers)
  _ = audit.report([sale], 0.05, 0, :only_harmed) catch RefusedBasket(refused) {
    expect fair_reasons(items, vouchers).any(reason => refused.reason.starts_with(reason))
    return true
  }

  expect not vouchers.any(voucher => items.any(item => answers_differ(voucher, item)))
  false
}

test "a basket is refused just when spelling decides what a voucher may pay for" (
  items: List<SpelledItem>,
  vouchers: List<SpelledVoucher>,
) {
  _ = check_spellings(items, vouchers)
}

// Most are the usual spelling, so that many baskets have exact matches and harmless near misses.
fn any_spelling(edit rng: random.Rng) -> Spelling {
  Spelling { word: rng.below(5), variant: if rng.chance(0.8) { 0 } else { rng.below(4) } }
}

fn any_spellings(edit rng: random.Rng) -> List<Spelling> {
  List.filled_by(rng.below(5), _ => any_spelling(edit rng))
}

test "small baskets are refused, or taken, in any order of scanning" {
  var rng = random.new(4), refused = 0
  for _ in 0..3000 {
    var items = List.filled_by(3, _ => SpelledItem {
      name: any_spelling(edit rng),
      category: any_spelling(edit rng),
      is_free: rng.chance(0.2),
    })

    var vouchers = List.filled_by(2, _ => SpelledVoucher {
      covers: any_spellings(edit rng),
      excludes: any_spellings(edit rng),
      is_empty: rng.chance(0.2),
    })

    is_refused = check_spellings(items, vouchers)
    if is_refused { refused += 1 }

    rng.shuffle(edit items)
    rng.shuffle(edit vouchers)
    expect check_spellings(items, vouchers) == is_refused
  }

  expect 600 <= refused <= 2400
}
