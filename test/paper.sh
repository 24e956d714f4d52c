#!/bin/sh
# Runs the built program, $PROGRAM, on baskets that have as much paper as they may.
set -eu

# Prints one basket of $1 items in twelve categories. Each costs 1.00, and twelve paper vouchers
# follow $2 balances of 1.00 that cover everything. Each paper voucher is worth $3, and covers $4
# neighboring categories.
basket() {
  awk -v items="$1" -v balances="$2" -v value="$3" -v span="$4" '
    function categories(first, count,    list, i) {
      for (i = 0; i < count; i++) list = list (i ? "," : "") "\"" (first + i) % 12 "\""
      return list
    }
    BEGIN {
      printf "[{\"id\": \"1\", \"items\": ["
      for (i = 0; i < items; i++) {
        printf "%s{\"name\": \"Item %d\", \"category\": \"%d\", \"price\": 1}",
          (i ? "," : ""), i, i % 12
      }
      printf "], \"vouchers\": ["
      for (v = 0; v < balances; v++) {
        printf "{\"name\": \"Benefit\", \"value\": 1, \"covers\": [%s]},", categories(0, 12)
      }
      for (v = 0; v < 12; v++) {
        printf "%s{\"name\": \"Meal\", \"value\": %d, \"covers\": [%s], \"paper\": true}",
          (v ? "," : ""), value, categories(v, span)
      }
      print "]}]"
    }'
}

# Within $1 seconds, $2 vouchers have to be handed back, from the basket that the rest describes.
expect_handed_back() {
  seconds=$1
  expected=$2
  shift 2
  basket "$@" > in
  timeout "$seconds" "$PROGRAM" in > out || { echo "$*: too slow, or failed"; exit 1; }
  found=$(grep -c 'handed back' out || true)
  [ "$found" = "$expected" ] || { echo "$*: $found handed back, not $expected"; exit 1; }
}

# Every voucher is needed, though each loses most of its value.
expect_handed_back 1 0 50 3 100 1

# Any six are enough, and any five are too few.
expect_handed_back 1 6 50 3 8 12

# Only the right six, or four, reach every category.
expect_handed_back 1 6 50 3 100 2
expect_handed_back 1 8 50 3 100 3

# The balances pay 1,000.00, and eight vouchers pay the rest exactly.
expect_handed_back 60 4 10000 1000 1125 12

# Every voucher is needed here too.
expect_handed_back 60 0 30000 3 5000 1
