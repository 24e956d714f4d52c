#!/bin/sh
# Runs the built program, $PROGRAM, on many baskets and on one very large basket.
set -eu

# Prints $1 baskets, each with $2 lines of milk and as many of bread. Each grocery voucher is
# scanned before any dairy voucher, so the old routine loses all of the dairy vouchers.
baskets() {
  awk -v count="$1" -v pairs="$2" '
    function repeat(first, second,    i) {
      for (i = 0; i < 2 * pairs; i++) printf "%s%s", (i ? "," : ""), (i < pairs ? first : second)
    }
    BEGIN {
      printf "["
      for (n = 0; n < count; n++) {
        printf "%s{\"id\": \"%d\", \"items\": [", (n ? "," : ""), n
        repeat("{\"name\": \"Milk\", \"category\": \"dairy\", \"price\": 1}",
               "{\"name\": \"Bread\", \"category\": \"bakery\", \"price\": 1}")
        printf "], \"vouchers\": ["
        repeat("{\"name\": \"Grocery\", \"value\": 1, \"covers\": [\"dairy\", \"bakery\"]}",
               "{\"name\": \"Dairy\", \"value\": 1, \"covers\": [\"dairy\"]}")
        print "]}"
      }
      print "]"
    }'
}

baskets 50000 2 | "$PROGRAM" > out
test "$(tail -n 1 out)" = 'Overcharged: 50,000 of 50,000 baskets, by 100000.00 in all.'

baskets 1 500 | "$PROGRAM" > out
test "$(tail -n 1 out)" = 'Overcharged: 1 of 1 basket, by 500.00 in all.'
