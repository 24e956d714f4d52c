#!/bin/sh
# Runs the built program, $PROGRAM, with its C module.
set -eu

echo '[{"id": "7", "items": [{"name": "Milk", "category": "dairy", "price": 1.25}]}]' > in
"$PROGRAM" in > out
test "$(grep -c 'Left to pay  *1.25$' out)" = 2
