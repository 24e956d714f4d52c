// Near misses: spellings that are alike but not equal, where that decides what a voucher pays for.
//
// Spellings are alike if they differ only in case, in whitespace at either end, or in whether an
// accented letter is one character or two.
import unicode { name_key }
import ./basket { Basket, Item, Voucher }

spec fn has_alike(list: [Text], spelling: Text) -> Bool {
  any entry in list { name_key(entry) == name_key(spelling) }
}

// The voucher may pay for the item if alike spellings are taken as equal, and not otherwise, or the
// other way round.
spec fn spelling_decides(voucher: Voucher, item: Item) -> Bool {
  (voucher.covers.has(item.category) and not voucher.excludes.has(item.name))
    != (has_alike(voucher.covers, item.category) and not has_alike(voucher.excludes, item.name))
}

pub spec fn has_near_miss(sale: Basket) -> Bool {
  any voucher in sale.vouchers {
    any item in sale.items { spelling_decides(voucher, item) }
  }
}
