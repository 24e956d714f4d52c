// Near misses: spellings that are alike but not equal, where that decides what a voucher pays for.
//
// Spellings are alike if they differ only in case, in whitespace at either end, or in whether an
// accented letter is one character or two.
import unicode { name_key }
import ./basket { Basket, Item, Voucher }

spec fn has_alike(list: [Text], spelling: Text) -> Bool {
  any entry in list { name_key(entry) == name_key(spelling) }
}

// The voucher may pay for the item if alike spellings are taken as equal, and not otherwise, or the
// other way round.
spec fn spelling_decides(voucher: Voucher, item: Item) -> Bool {
  (voucher.covers.has(item.category) and not voucher.excludes.has(item.name))
    != (has_alike(voucher.covers, item.category) and not has_alike(voucher.excludes, item.name))
}

pub spec fn has_near_miss(sale: Basket) -> Bool {
  any voucher in sale.vouchers {
    any item in sale.items { spelling_decides(voucher, item) }
  }
}

pub type Field = covers | excludes

// A voucher, by its position, lists one spelling where an item has the other.
pub data NearMiss { voucher: Size, field: Field, listed: Text, scanned: Text }

// Each key, and one of the list's spellings that has it.
fn by_key(list: [Text]) -> Map<Text, Text> { Map.of(list, entry => (name_key(entry), entry)) }

// Returns the first in the order scanned. Each spelling's key is worked out only once.
pub fn find_near_miss(sale: Basket) -> NearMiss? {
  claim (result is not none) == has_near_miss(sale)

  keys = sale.items.map(item => (name_key(item.category), name_key(item.name)))
  for number, voucher in sale.vouchers {
    covers = by_key(voucher.covers)
    excludes = by_key(voucher.excludes)
    for at, item in sale.items {
      // If not even an alike category is covered, both answers are no.
      (category_key, item_key) = keys[at]
      category = covers.get(category_key) else continue
      is_covered = voucher.covers.has(item.category)
      if excludes.get(item_key) is some(name) {
        if is_covered and not voucher.excludes.has(item.name) {
          return NearMiss { voucher: number, field: :excludes, listed: name, scanned: item.name }
        }
      } else if not is_covered {
        return NearMiss {
          voucher: number,
          field: :covers,
          listed: category,
          scanned: item.category,
        }
      }
    }
  }

  none
}

// Whether a basket has a near miss is the same in any order of scanning.
pub proof fn order_is_ignored(a: Basket, b: Basket) {
  require is_permutation(a.items, b.items) and is_permutation(a.vouchers, b.vouchers)

  claim (find_near_miss(a) is none) == (find_near_miss(b) is none)
}
