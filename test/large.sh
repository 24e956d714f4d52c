#!/bin/sh
# Runs the built program, $PROGRAM, on many baskets and on one very large basket.
set -eu

# Prints $1 baskets, each with $2 lines of milk and as many of bread. Each grocery voucher is
# scanned before any dairy voucher, so the old routine leaves the dairy vouchers unused.
baskets() {
  awk -v count="$1" -v pairs="$2" '
    function repeat(first, second,    i) {
      for (i = 0; i < 2 * pairs; i++) printf "%s%s", (i ? "," : ""), (i < pairs ? first : second)
    }
    BEGIN {
      printf "["
      for (n = 0; n < count; n++) {
        printf "%s{\"id\": \"%d\", \"items\": [", (n ? "," : ""), n
        repeat("{\"name\": \"Milk\", \"category\": \"dairy\", \"price\": 1}",
               "{\"name\": \"Bread\", \"category\": \"bakery\", \"price\": 1}")
        printf "], \"vouchers\": ["
        repeat("{\"name\": \"Grocery\", \"value\": 1, \"covers\": [\"dairy\", \"bakery\"]}",
               "{\"name\": \"Dairy\", \"value\": 1, \"covers\": [\"dairy\"]}")
        print "]}"
      }
      print "]"
    }'
}

baskets 50000 2 | "$PROGRAM" > out
test "$(tail -n 1 out)" = 'Overcharged: 50,000 of 50,000 baskets, by 100000.00 in all.'

baskets 1 500 | "$PROGRAM" > out
test "$(tail -n 1 out)" = 'Overcharged: 1 of 1 basket, by 500.00 in all.'

# Prints one basket of $1 items in ten categories, and $2 vouchers that are worth as much in all.
# The items cost 1.00 on average, and are scanned a category at a time. The vouchers come in ten
# batches, and $3 says what those cover:
#   nested: all ten categories, then the first nine, and so on. The old routine leaves half unused.
#   chain: two neighboring categories each, and last just the first. It leaves that last batch unused.
crowded_basket() {
  awk -v items="$1" -v vouchers="$2" -v shape="$3" '
    function cents(i,    size, at) {
      size = items / 10
      at = i % size
      return 100 + (at < size / 2 ? 1 : -1) * (int(i / size + at % (size / 2)) ^ 2 % 97)
    }
    function categories(first, last,    list) {
      for (list = "\"" first "\""; first < last; ) list = list ",\"" (++first) "\""
      return list
    }
    function covers(batch) {
      if (shape == "nested") return categories(0, 9 - batch)
      return batch < 9 ? categories(batch, batch + 1) : categories(0, 0)
    }
    BEGIN {
      printf "[{\"id\": \"1\", \"items\": ["
      for (i = 0; i < items; i++) {
        printf "%s{\"name\": \"Item %d\", \"category\": \"%d\", \"price\": %de-2}",
          (i ? "," : ""), i, int(10 * i / items), cents(i)
      }
      printf "], \"vouchers\": ["
      for (v = 0; v < vouchers; v++) {
        printf "%s{\"name\": \"Gift\", \"value\": %de-2, \"covers\": [%s]}",
          (v ? "," : ""), 100 * items / vouchers, covers(int(10 * v / vouchers))
      }
      print "]}]"
    }'
}

# However a large basket is made up, the right answer has to come in seconds.
for size in "10000 1000" "200000 10" "1000 5000"; do
  for shape in nested chain; do
    set -- $size
    crowded_basket "$1" "$2" "$shape" > in
    timeout 20 "$PROGRAM" in > out || { echo "$size $shape: too slow, or failed"; exit 1; }

    if [ "$shape" = nested ]; then unused=$(($1 / 2)); else unused=$(($1 / 10)); fi
    test "$(tail -n 1 out)" = "Overcharged: 1 of 1 basket, by $unused.00 in all."
  done
done

# Runs the program on the file in, which it has to refuse in seconds with a message that contains $1.
expect_refusal() {
  code=0
  timeout 20 "$PROGRAM" in > out 2> err || code=$?
  [ "$code" = 1 ] && [ ! -s out ] && grep -qF "$1" err ||
    { echo "$1: exit code $code: $(cat err)"; exit 1; }
}

# A slip at the very end of a large input is still found.
baskets 100000 1 | sed 's/"id": "99999"/"id": "0"/' > in
expect_refusal 'basket 0: the same id is at positions 1 and 100000 in the file'

crowded_basket 10000 1000 nested |
  sed 's/]}]$/,{"name": "Meal", "value": 1, "covers": ["9"], "excludes": ["ITEM 9999"]}]}]/' > in
expect_refusal 'Voucher 1001 (Meal) excludes "ITEM 9999", but an item has "Item 9999"'

# Prints one basket that comes to $1, with 100,000 cards whose limits are 6.00 and then as many of 5.00.
many_cards() {
  awk -v price="$1" 'BEGIN {
    printf "[{\"id\": \"1\", \"items\": [{\"name\": \"Van\", \"category\": \"0\", \"price\": %s}],", price
    printf "\"cards\": ["
    for (i = 0; i < 200000; i++) {
      printf "%s{\"name\": \"Visa\", \"limit\": %d}", (i ? "," : ""), (i < 100000 ? 6 : 5)
    }
    print "]}]"
  }'
}

# The order scanned strands 0.01, and the search has to go past five of the higher limits.
many_cards 600000.01 > in
timeout 20 "$PROGRAM" --card-minimum 5 in > out
test "$(awk '/Left to pay/ { printf "%s ", $NF }' out)" = '0.00 0.00 '
