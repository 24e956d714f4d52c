# Notes

## Open questions
- **Did the old register also take cards and cash out of order?** The spec gives the C module only pricing and vouchers. So both receipts take cards and cash by the same rule, and any difference between them comes from the vouchers.
- **Which coin is cash rounded to, and which way does a tie go?** The spec doesn't say. The coin is 0.05 unless the user names another, and a tie goes up.
- **Does the customer keep what a voucher doesn't spend?** The spec only says that it isn't change. A receipt shows it as unused, and it isn't counted as a cost to the customer.

## Rules that must always hold
1. A voucher never pays for an item that it excludes or doesn't cover, and never pays more than it's worth.
2. Change comes only out of the cash that I handed over, and never from a voucher or a card.
3. What I have left to pay doesn't depend on the order in which anything was scanned.
4. My payments, less change and adjusted for cash rounding, plus anything left to pay, equal the basket's total exactly.
5. My vouchers pay as much as they possibly can, so the new receipt never costs me more than the old one.
6. The prices are the old register's, on both receipts.
