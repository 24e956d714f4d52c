// The register's older module. Money is in cents, and a percentage is in thousandths of a percent.
#include <string.h>
#include "stet.h"

// Wide enough for the product of any two 64-bit numbers.
typedef __int128 Wide;

enum { ONE_HUNDRED_PERCENT = 100 * 1000 };

// Rounds to the nearest cent, with half a cent going up.
static Wide percent_of(Wide cents, Percent percent) {
  return (cents * percent.units + ONE_HUNDRED_PERCENT / 2) / ONE_HUNDRED_PERCENT;
}

// Each line is rounded on its own, so its amount doesn't depend on what else was scanned.
static StetOutcome old_register_price(ItemList items, StetOutcome ok(LineList result)) {
  LineList lines = {0};
  Wide total = 0;
  for (size_t i = 0; i < items.size; i++) {
    const Item *item = &items.data[i];
    Wide cents = (Wide)item->price.units * item->quantity;
    if (cents > INT64_MAX) return fail_with_TotalTooLarge((TotalTooLarge){0});

    cents -= percent_of(cents, item->percent_off);
    cents += percent_of(cents, item->tax_percent);
    total += cents;
    if (total > INT64_MAX) return fail_with_TotalTooLarge((TotalTooLarge){0});

    stet_push(&lines, (Line){
      .name = item->name,
      .category = item->category,
      .quantity = item->quantity,
      .amount = {(int64_t)cents},
    });
  }

  return ok(lines);
}

static bool is_listed(TextList list, Text text) {
  for (size_t i = 0; i < list.size; i++) {
    const Text *entry = &list.data[i];
    if (entry->size == text.size && memcmp(entry->data, text.data, text.size) == 0) return true;
  }

  return false;
}

static bool may_pay_for(const Voucher *voucher, const Line *line) {
  return is_listed(voucher->covers, line->category) && !is_listed(voucher->excludes, line->name);
}

// This never looks ahead, so a voucher can use up the only goods that a later one covers. Leave
// that as it is: the old receipt has to show what the register really charged.
static ShareList old_register_apply_vouchers(LineList lines, VoucherList vouchers) {
  ShareList shares = {0};
  int64_t *paid = stet_allocate(lines.size * sizeof *paid);
  for (size_t v = 0; v < vouchers.size; v++) {
    const Voucher *voucher = &vouchers.data[v];
    int64_t unused = voucher->value.units;
    for (size_t l = 0; l < lines.size && unused > 0; l++) {
      int64_t unpaid = lines.data[l].amount.units - paid[l];
      if (unpaid == 0 || !may_pay_for(voucher, &lines.data[l])) continue;

      int64_t cents = unused < unpaid ? unused : unpaid;
      unused -= cents;
      paid[l] += cents;
      stet_push(&shares, (Share){.voucher = v, .line = l, .amount = {cents}});
    }
  }

  return shares;
}
