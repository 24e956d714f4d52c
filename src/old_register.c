// The register's older module. Money is in cents, and a percentage is in thousandths of a percent.
#include "stet.h"

// Wide enough for the product of any two 64-bit numbers.
typedef __int128 Wide;

enum { ONE_HUNDRED_PERCENT = 100 * 1000 };

// Rounds to the nearest cent, with half a cent going up.
static Wide percent_of(Wide cents, Percent percent) {
  return (cents * percent.units + ONE_HUNDRED_PERCENT / 2) / ONE_HUNDRED_PERCENT;
}

// Each line is rounded on its own, so its amount doesn't depend on what else was scanned.
static StetOutcome old_register_price(ItemList items, StetOutcome ok(LineList result)) {
  LineList lines = {0};
  Wide total = 0;
  for (size_t i = 0; i < items.size; i++) {
    const Item *item = &items.data[i];
    Wide cents = (Wide)item->price.units * item->quantity;
    if (cents > INT64_MAX) return fail_with_TotalTooLarge((TotalTooLarge){0});

    cents -= percent_of(cents, item->percent_off);
    cents += percent_of(cents, item->tax_percent);
    total += cents;
    if (total > INT64_MAX) return fail_with_TotalTooLarge((TotalTooLarge){0});

    stet_push(&lines, (Line){
      .name = item->name,
      .category = item->category,
      .quantity = item->quantity,
      .amount = {(int64_t)cents},
    });
  }

  return ok(lines);
}
