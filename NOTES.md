# Notes

## Rules that must always hold
1. A voucher never pays for an item that it excludes or doesn't cover, and never pays more than it's worth.
2. Change comes only out of the cash that I handed over, and never from a voucher or a card.
3. The order in which anything was scanned never decides whether my basket is refused for a near miss, or, on the new receipt, what I have left to pay, the total lost or the total that my balances pay.
4. My payments, less change and adjusted for cash rounding, plus anything left to pay, equal the basket's total exactly.
5. My vouchers pay as much as they possibly can, and no other way for them to pay as much loses less of their value. The new receipt never costs me more than the old one, and never loses more.
6. The prices are the old register's, on both receipts.
7. No receipt is printed on which case, outer whitespace or the encoding of an accent decided whether a voucher may pay for an item.
8. The summary never counts an id twice.
9. On both receipts, every cent of each voucher is exactly one of paid, unused, lost or handed back, and the card minimum never changes which.
10. Each of my cards is charged either nothing, or an amount from the minimum up to its limit.
11. `minimum charge` never stands under a card whose limit, and what's still owed at its row, both reach the minimum.
12. Two different goods in my basket never have labels that read the same.

## Other rules
- A line's discount comes off first, and tax is added to the rest. Each is rounded once for the whole line, with half a cent going up.
- A voucher can pay for part of an item, and for its tax.
- The new receipt is chosen by these rules, each of which only settles ties in those before it. When vouchers are worth more than their goods, the order scanned may decide which is left over. Without paper, no voucher pays less than it did.
  1. Vouchers pay as much as they can, even if that takes a 10.00 paper voucher for 0.40 of goods, or they pay cents that cash rounding would have waived.
  2. As little as possible is lost.
  3. Paper pays as much as possible, sparing the balances.
  4. Between two sets of paper vouchers to take, the one wins that has the first scanned voucher that's in only one of them.
  5. As little voucher value as possible leaves the lines that it paid for on the old receipt.
- No card or voucher holds back to help a card reach the minimum: with 12.00 owed and a minimum of 5.00, two limits of 8.00 leave 4.00.
- With a minimum, the cards pay in all what they would if the highest limit went first. But if that leaves something to pay after cash, and another order pays everything, they pay everything. They're taken in the order scanned whenever that gives this total, and otherwise in the order that does, even when cash would cover the difference.
- A basket is overcharged if it cost more after cash rounding, counting what's left to pay. A difference that rounding hides is explained, but isn't counted.
- An explanation leaves out "It now spends ... instead." for a voucher that takes on nothing new, and ends with the waste if there is any. Unless a basket's lines are numbered, it adds together those that have the same name, category and quantity.
- A tab or any other control character in a name prints as U+FFFD, so it doesn't read as a space.
- A repeated id is reported before anything that's wrong with a basket's spellings, cash, paper vouchers or total.
- A total, or a line before its discount, that doesn't fit in a 64-bit count of cents is refused. So is a file whose overcharges, or whose waste, add up to more than that.
