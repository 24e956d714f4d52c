# Notes

## Open questions
- **Should the Turkish dotted and dotless i count as case?** Case follows Unicode's default rules, which pair `i` with `I`. So `Rakı` and `RAKI` aren't alike, nor are `İçki` and `içki`, and that slip isn't noticed. Pairing them too would make `ı` alike to `i`, which is another letter.

## Rules that must always hold
1. A voucher never pays for an item that it excludes or doesn't cover, and never pays more than it's worth.
2. Change comes only out of the cash that I handed over, and never from a voucher or a card.
3. What I have left to pay doesn't depend on the order in which anything was scanned.
4. My payments, less change and adjusted for cash rounding, plus anything left to pay, equal the basket's total exactly.
5. My vouchers pay as much as they possibly can, so the new receipt never costs me more than the old one.
6. The prices are the old register's, on both receipts.
7. No receipt is printed on which case, outer whitespace or the encoding of an accent decided whether a voucher may pay for an item.
8. Whether a basket is refused for a near miss doesn't depend on the order in which anything was scanned.
9. The summary never counts an id twice.

## Other rules
- A line's discount comes off first, and tax is added to the rest. Each is rounded once for the whole line, with half a cent going up.
- A voucher can pay for part of an item, and for its tax.
- When vouchers are worth more than their goods, the order scanned may decide which is left over.
- What a voucher doesn't spend is shown as unused, and isn't counted as a cost to the customer.
- Vouchers pay first, then cards in the order scanned, and then cash. A card's limit is how a sale is split: with 8.00 owed, a limit of 3.00 leaves 5.00 for cash.
- Both receipts take cards and cash by the same rule, so any difference between them comes from the vouchers.
- The smallest coin is 0.05 unless another is named, and a tie in cash rounding goes up.
- Only cash that finishes the sale is rounded. If there's none, or too little, what's left to pay is exact.
- Cash has to be a multiple of the smallest coin.
- The new receipt moves as little voucher value to other lines as it takes for vouchers to pay the most, and no voucher pays less than it did.
- A basket is overcharged if it cost more after cash rounding, counting what's left to pay. A difference that rounding hides is explained, but isn't counted.
- If two different goods in a basket would read the same, such as a `Roll` in each of two categories, its receipts and explanation number every line, as in `Item 2 (Roll)`. Otherwise an explanation adds together lines that have the same name, category and quantity.
- Case is ignored in full, so `Weißbier` and `WEISSBIER` are alike. Whitespace includes tabs and no-break spaces, but not characters of no width.
- One mistake in the input, such as an unknown field, refuses the whole file, and no receipt is printed. A repeated id is reported before anything that's wrong with a basket's spellings, cash or total.
- A total, or a line before its discount, that doesn't fit in a 64-bit count of cents is refused.
