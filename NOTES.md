# Notes

## Rules that must always hold
1. A voucher never pays for an item that it excludes or doesn't cover, and never pays more than it's worth.
2. Change comes only out of the cash that I handed over, and never from a voucher or a card.
3. What I have left to pay doesn't depend on the order in which anything was scanned.
4. My payments, less change and adjusted for cash rounding, plus anything left to pay, equal the basket's total exactly.
5. My vouchers pay as much as they possibly can, so the new receipt never costs me more than the old one.
6. The prices are the old register's, on both receipts.
7. No receipt is printed on which case, outer whitespace or the encoding of an accent decided whether a voucher may pay for an item.
8. Whether a basket is refused for a near miss doesn't depend on the order in which anything was scanned.
9. The summary never counts an id twice.
10. No other way for my vouchers to pay as much loses less of their value, and the new receipt never loses more than the old.
11. On both receipts, every cent of each voucher is exactly one of paid, unused, lost or handed back.
12. On the new receipt, neither the total lost nor the total that my balances pay depends on the order of scanning.
13. Each of my cards is charged either nothing, or an amount from the minimum up to its limit.
14. The minimum never changes what any of my vouchers pays, keeps or loses.
15. `minimum charge` never stands under a card whose limit, and what's still owed at its row, both reach the minimum.
16. Two different goods in my basket never have labels that read the same.

## Other rules
- A line's discount comes off first, and tax is added to the rest. Each is rounded once for the whole line, with half a cent going up.
- A voucher can pay for part of an item, and for its tax.
- When vouchers are worth more than their goods, the order scanned may decide which is left over.
- A voucher is paper or a balance. A basket may have 12 paper vouchers at most, counting any that are worth 0.00 or cover none of its goods.
- What a balance doesn't spend is shown as unused. What paper doesn't spend is lost, except that the new receipt hands back whole a paper voucher that pays nothing. None of these is a payment, change or part of the overcharge.
- Vouchers pay first, then cards, and then cash. With no minimum, cards pay in the order scanned. A card's limit is how a sale is split: with 8.00 owed, a limit of 3.00 leaves 5.00 for cash.
- A card that would be charged less than the minimum is passed over. No card or voucher holds back to help another reach it: with 12.00 owed and a minimum of 5.00, two limits of 8.00 leave 4.00.
- With a minimum, the cards pay in all what they would if the highest limit went first. But if that leaves something to pay after cash, and another order pays everything, they pay everything. They're taken in the order scanned whenever that gives this total, and otherwise in the order that does, even when cash would cover the difference.
- The new receipt may leave a sum below the minimum where the old one finished the sale.
- Both receipts take cards and cash by the same rule, so any difference between them comes from the vouchers.
- The smallest coin is 0.05 unless another is named, and a tie in cash rounding goes up.
- Only cash that finishes the sale is rounded. If there's none, or too little, what's left to pay is exact.
- Cash has to be a multiple of the smallest coin.
- The new receipt is chosen by these rules, each of which only settles ties in those before it. Without paper, no voucher pays less than it did.
  1. Vouchers pay as much as they can, even if that takes a 10.00 paper voucher for 0.40 of goods, or they pay cents that cash rounding would have waived.
  2. As little as possible is lost.
  3. Paper pays as much as possible, sparing the balances.
  4. Between two sets of paper vouchers to take, the one wins that has the first scanned voucher that's in only one of them.
  5. As little voucher value as possible leaves the lines that it paid for on the old receipt.
- A basket is overcharged if it cost more after cash rounding, counting what's left to pay. A difference that rounding hides is explained, but isn't counted.
- A receipt uses up what its vouchers pay plus what they lose. A basket's waste is how much more the old receipt uses up than the new, if it does, so no cent counts as both waste and overcharge. Cash rounding doesn't change it.
- An explanation leaves out "It now spends ... instead." for a voucher that takes on nothing new, and ends with the waste if there is any.
- Labels are compared as they're printed. A tab or any other control character in a name prints as U+FFFD, so it doesn't read as a space.
- Unless a basket's lines are numbered, an explanation adds together those that have the same name, category and quantity.
- Case is ignored in full, so `Weißbier` and `WEISSBIER` are alike. It follows Unicode's default rules, so Turkish `Rakı` and `RAKI` aren't, nor are `İçki` and `içki`. For a near miss, whitespace includes tabs and no-break spaces, but not characters of no width.
- One mistake in the input, such as an unknown field, refuses the whole file, and no receipt is printed. A repeated id is reported before anything that's wrong with a basket's spellings, cash, paper vouchers or total.
- A total, or a line before its discount, that doesn't fit in a 64-bit count of cents is refused. So is a file whose overcharges, or whose waste, add up to more than that.
