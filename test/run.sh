#!/bin/sh
# Runs the built program, $PROGRAM, with its C module.
set -eu

echo '[{"id": "7", "items": [{"name": "Milk", "category": "dairy", "price": 1.25}]}]' > in
test "$("$PROGRAM" in)" = 'Basket 7: overcharged by 0.00'
