# Reviews

## 2027-01-07, of 9e47b25
**No bug found.** The five cases below follow NOTES.md or README.md, but could hurt a user.

### For the owner to decide
The first three have `--card-minimum 5.00`, and cards are given by their limits, in the order scanned.

1. **Cards are taken out of order even when every order leaves nothing to pay.** This is the open question in NOTES.md. The ticket says that cards otherwise "pay as they do today", and SPEC.md doesn't call for the change here. It's made to keep the rounding and the change the same in any order, and it's made on the old receipt too.
   - With 22.00 owed, cards of 20.00 and 50.00, and 2.00 in cash, the ticket has the first card and the cash pay. The program charges all 22.00 to the second card, and gives the cash back.
   - With 12.00 owed, cards of 6.00 and 10.00, and 5.00 in cash, the ticket charges each card 6.00 and gives the cash back. The program charges 0.00 and 10.00, and keeps 2.00 of the cash. With no cash, it charges each card 6.00.
2. **`minimum charge` appears under cards that could have paid the minimum,** so the cashier would give a wrong reason. It's under the first card in both cases above. With 42.00 owed and cards of 20.00, 20.00 and 100.00, the last pays everything and both the others have the row, though 20.00 and then 22.00 would have paid the sale too.
3. **The new receipt can strand a sale that the old one finished.** Take Milk 2.00 (dairy), Bread 2.00 (bakery) and Soap 4.00, a 2.00 voucher for dairy and bakery, a 2.00 voucher for dairy, a card of 50.00 and no cash. The old receipt charges the card 6.00 and leaves nothing. The new one leaves 4.00 that the card may not pay, and the explanation says only that the old routine "demanded 2.00 more". The ticket asks for this.
4. **A voucher pays for an item that it was meant to exclude, with no warning,** if the spellings aren't alike by README.md's rule. Seen with `Red Wine` against two inner spaces, `Red Ale` against an inner no-break space, `Gin` against a trailing zero-width space, `Rakı` against `RAKI`, and a category (`alcohol`) listed in `excludes`. The no-break and zero-width spaces can't be seen on a screen.
5. **Paper is used up for no gain.** With Milk 0.02, Soap 3.00, a 10.00 paper voucher that covers only the milk, and 5.00 in cash, the new receipt loses 9.98. Rounding would have made the cash 3.00 without the voucher.

### What was tried
- 30,000 random baskets, with five coins and many minimums, against a separate model: prices, the old routine, the most that vouchers can pay, the choice of paper, every order of up to five cards, cash, the overcharge and the summary. Each was also run shuffled, and without a minimum. All agreed with NOTES.md, and no order of cards left less to pay.
- The 16 examples and the ticket's 8 cases, which all match.
- 30 odd ways to give `--card-minimum`. Each wrong one exits with 2, and names the option at fault.
- Input that's empty, cut short, doubled, in another encoding, deeply nested or the program's own output. Repeated fields, nulls and the largest amounts. Names that look like rows, or hold control characters. A full disk.
- Large input, with `stet build`. 10,000 items and 1,000 vouchers took up to 3 seconds, and 200,000 items with 12 paper vouchers 10. 500,000 cards took about 1. 100,000 baskets of 8 items, 3 vouchers and 2 cards took 10 to 13, where README.md has about 3 for baskets of 8 items. The slowest was 500 items with 12 paper vouchers and 3 balances that each exclude 20,000 names, at 21 seconds, or 0.5 with 50 items.

## 2027-01-07, of bc17a43
This one looked where the review above didn't. **One small bug,** in the labels. No amount was wrong.

### Bug: different goods that read the same aren't always numbered
    [{"id": "1",
      "items": [{"name": "Ham Roll", "category": "deli", "price": 2},
                {"name": "Ham\u00a0Roll", "category": "bakery", "price": 2}],
      "vouchers": [{"name": "Meal", "value": 2, "covers": ["deli", "bakery"]},
                   {"name": "Deli", "value": 2, "covers": ["deli"]}]}]

**The right answer** has `Item 1 (Ham Roll)` and `Item 2 (Ham Roll)`, as it does if the no-break space is a plain one. NOTES.md says that every line is numbered "if two different goods in a basket would read the same", and nobody can see which space a name has.

**The program** numbers nothing. The receipts don't show which roll a voucher paid for, and the explanation makes no sense:

    Voucher 1 (Meal) spent 2.00 on Ham Roll, which other vouchers could pay. It now spends 2.00 on Ham Roll instead.

The same happens if the second name is `Ham Roll\u200b` or `\ufeffHam Roll`.

### For the owner to decide
These follow README.md's rules, but could hurt a user.

1. **A voucher can pay for an item whose printed name is exactly the one that it excludes.** With an item `Beer 5%\u200f` at 4.00, and a 5.00 voucher that covers it but excludes `Beer 5%`, the voucher pays 4.00 with no warning. This is case 4 above, but the receipt leaves out the direction mark, so it has no trace of the cause, and a name copied from it won't match. Such marks are common in Hebrew and Arabic names.
2. **A sale is counted twice if its id gains a space or an invisible mark.** The basket above, given once as `1` and once as `1 ` or `1\u200e`, prints `Basket 1` twice, and `Overcharged: 2 of 2 baskets, by 4.00 in all.` README.md says that ids that differ at all are different sales.
3. **A very large basket can take up to ten times as long as README.md says.** Take 10,000 items of 0.50 to 20.00 in shuffled order, in 100 categories, and 1,000 vouchers of uneven value that are worth as much in all. The first ten cover every category, the next ten one fewer, and so on. That took 24 seconds where README.md has 7, and 51 with 12 of them paper, where it has 2 to 5. With 1,000 categories and no paper it took 54. These are from `stet build`, which ran the nested shape of test/large.sh in about the second that README.md gives. No store is likely to see such a basket, and 1,000 items with 100 vouchers took under a second.

### What was tried
- 27,500 random baskets of up to 16 items and 15 vouchers, against a separate model of all five rules for choosing the new receipt, the waste and every word of the explanation. 500 had about 12 paper vouchers, and 3,000 had amounts near the 64-bit limit. All agreed, apart from 39 of the latter that were refused for too much waste, which NOTES.md allows.
- 4,731 pairs of alike spellings, from Python's tables of case, accents and whitespace. Each was refused as a near miss. Also names that are empty, wide or hold a zero byte, which the C module compares in full.
- 44 odd numbers and field names, such as exponents, quoted amounts and values that would wrap around. Each was read exactly or refused.
- The program run through a link, by the PATH, with no environment, from a folder with an odd name, without main.foreign, and 40 times at once. Input from a link, a folder and a stalled pipe, and each standard stream closed.
- `--overcharged` against the full output of 1,000 baskets. Those baskets repeated to make a million (1.1 GB) gave exactly 1,000 times the summary, in about 4 minutes and 5 GB.
- Baskets built so that many sets of paper fall short. 50 items took 0.02 seconds, and 800 items in 792 categories took 5.
