#!/bin/sh
# Runs the built program, $PROGRAM, with its C module, and checks its output and exit codes.
set -eu

# Runs the program, saves what it prints in the files out and err, and checks its exit code.
expect_exit() {
  expected=$1
  shift
  code=0
  "$PROGRAM" "$@" > out 2> err || code=$?
  [ "$code" = "$expected" ] || { echo "$*: exit code $code, not $expected: $(cat err)"; exit 1; }
}

basket='{"id": "7",
  "items": [{"name": "Milk", "category": "dairy", "price": 3},
            {"name": "Bread", "category": "bakery", "price": 4.02}],
  "vouchers": [{"name": "Grocery", "value": 3, "covers": ["dairy", "bakery"]},
               {"name": "Dairy", "value": 2, "covers": ["dairy"]}]}'

echo "[$basket]" > in
expect_exit 0 in
test "$(awk '/Left to pay/ { printf "%s ", $NF }' out)" = '4.02 2.02 '
grep -qx 'The old routine demanded 2.00 more.' out
"$PROGRAM" < in | cmp - out

# One bad basket means that no receipt is printed.
echo "[$basket, {\"id\": \"8\", \"items\": [], \"cash\": 0.01}]" > uneven
expect_exit 1 uneven
test ! -s out

expect_exit 2 missing

if [ -w /dev/full ]; then
  code=0
  "$PROGRAM" in > /dev/full 2> err || code=$?
  test "$code" = 3
fi
