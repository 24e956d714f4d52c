# Notes

## Open questions
- **Should an exclusion match a name that's written a little differently?** Names and categories are compared exactly. So a voucher that excludes `beer`, `Beer ` or the category `drinks` still pays for `Beer`, with no warning, and so does one whose `Rosé` has its accent encoded another way. Ignoring case, outer spaces and encoding would be safer for hand-written input, but the C module would have to do the same.
- **Is a basket id that appears twice the same sale?** Both are counted, so a sale that's exported twice doubles its overcharge. The file could be refused instead, unless registers reuse ids.
- **When vouchers are worth more than their goods, which should be left over?** It depends on the order scanned. With 3.00 of milk, a 3.00 grocery voucher that's scanned first is spent, and the customer is left with the dairy one. Narrow vouchers could go first instead, but then the receipts would differ on baskets that weren't overcharged.
- **Should cash pay before cards?** Cards go first. So with 8.00 owed, 5.00 in cash and a card whose limit is 100.00, the card is charged 8.00 and the cash is handed back. To split that sale, the limit has to be 3.00.
- **Did the old register also take cards and cash out of order?** The spec gives the C module only pricing and vouchers. So both receipts take cards and cash by the same rule, and any difference between them comes from the vouchers.
- **Which coin is cash rounded to, and which way does a tie go?** The spec doesn't say. The coin is 0.05 unless the user names another, and a tie goes up.
- **Does the customer keep what a voucher doesn't spend?** The spec only says that it isn't change. A receipt shows it as unused, and it isn't counted as a cost to the customer.

## Rules that must always hold
1. A voucher never pays for an item that it excludes or doesn't cover, and never pays more than it's worth.
2. Change comes only out of the cash that I handed over, and never from a voucher or a card.
3. What I have left to pay doesn't depend on the order in which anything was scanned.
4. My payments, less change and adjusted for cash rounding, plus anything left to pay, equal the basket's total exactly.
5. My vouchers pay as much as they possibly can, so the new receipt never costs me more than the old one.
6. The prices are the old register's, on both receipts.

## Other rules
- A line's discount comes off first, and tax is added to the rest. Each is rounded once for the whole line, with half a cent going up.
- A voucher can pay for part of an item, and for its tax.
- Vouchers pay first, then cards in the order scanned, and then cash.
- Only cash that finishes the sale is rounded. If there's none, or too little, what's left to pay is exact.
- Cash has to be a multiple of the smallest coin.
- The new receipt moves as little voucher value to other lines as it takes for vouchers to pay the most, and no voucher pays less than it did.
- A basket is overcharged if it cost more after cash rounding, counting what's left to pay. A difference that rounding hides is explained, but isn't counted.
- If two different goods in a basket would read the same, such as a `Roll` in each of two categories, its receipts and explanation number every line, as in `Item 2 (Roll)`. Otherwise an explanation adds together lines that have the same name, category and quantity.
- One mistake in the input, such as an unknown field, refuses the whole file, and no receipt is printed.
- A total, or a line before its discount, that doesn't fit in a 64-bit count of cents is refused.
