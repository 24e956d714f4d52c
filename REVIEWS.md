# Reviews

## 2027-01-07, of 9e47b25
**No bug found.** The five cases below follow NOTES.md or README.md, but could hurt a user.

### For the owner to decide
The first three have `--card-minimum 5.00`, and cards are given by their limits, in the order scanned.

1. **Cards are taken out of order even when every order leaves nothing to pay.** This is the open question in NOTES.md. The ticket says that cards otherwise "pay as they do today", and SPEC.md doesn't call for the change here. It's made to keep the rounding and the change the same in any order, and it's made on the old receipt too.
   - With 22.00 owed, cards of 20.00 and 50.00, and 2.00 in cash, the ticket has the first card and the cash pay. The program charges all 22.00 to the second card, and gives the cash back.
   - With 12.00 owed, cards of 6.00 and 10.00, and 5.00 in cash, the ticket charges each card 6.00 and gives the cash back. The program charges 0.00 and 10.00, and keeps 2.00 of the cash. With no cash, it charges each card 6.00.
2. **`minimum charge` appears under cards that could have paid the minimum,** so the cashier would give a wrong reason. It's under the first card in both cases above. With 42.00 owed and cards of 20.00, 20.00 and 100.00, the last pays everything and both the others have the row, though 20.00 and then 22.00 would have paid the sale too.
3. **The new receipt can strand a sale that the old one finished.** Take Milk 2.00 (dairy), Bread 2.00 (bakery) and Soap 4.00, a 2.00 voucher for dairy and bakery, a 2.00 voucher for dairy, a card of 50.00 and no cash. The old receipt charges the card 6.00 and leaves nothing. The new one leaves 4.00 that the card may not pay, and the explanation says only that the old routine "demanded 2.00 more". The ticket asks for this.
4. **A voucher pays for an item that it was meant to exclude, with no warning,** if the spellings aren't alike by README.md's rule. Seen with `Red Wine` against two inner spaces, `Red Ale` against an inner no-break space, `Gin` against a trailing zero-width space, `Rakı` against `RAKI`, and a category (`alcohol`) listed in `excludes`. The no-break and zero-width spaces can't be seen on a screen.
5. **Paper is used up for no gain.** With Milk 0.02, Soap 3.00, a 10.00 paper voucher that covers only the milk, and 5.00 in cash, the new receipt loses 9.98. Rounding would have made the cash 3.00 without the voucher.

### What was tried
- 30,000 random baskets, with five coins and many minimums, against a separate model: prices, the old routine, the most that vouchers can pay, the choice of paper, every order of up to five cards, cash, the overcharge and the summary. Each was also run shuffled, and without a minimum. All agreed with NOTES.md, and no order of cards left less to pay.
- The 16 examples and the ticket's 8 cases, which all match.
- 30 odd ways to give `--card-minimum`. Each wrong one exits with 2, and names the option at fault.
- Input that's empty, cut short, doubled, in another encoding, deeply nested or the program's own output. Repeated fields, nulls and the largest amounts. Names that look like rows, or hold control characters. A full disk.
- Large input, with `stet build`. 10,000 items and 1,000 vouchers took up to 3 seconds, and 200,000 items with 12 paper vouchers 10. 500,000 cards took about 1. 100,000 baskets of 8 items, 3 vouchers and 2 cards took 10 to 13, where README.md has about 3 for baskets of 8 items. The slowest was 500 items with 12 paper vouchers and 3 balances that each exclude 20,000 names, at 21 seconds, or 0.5 with 50 items.
