# Split payments
The register's old C module spends vouchers in the order scanned, so a broad voucher can use up the only goods that a narrow one covers. This command keeps that module's prices, and matches vouchers to goods so that they pay as much as they can. Cards and rounded cash pay the rest. For each basket it prints the old receipt and the new one, and explains anything more that the old routine demanded.

## Running it
Building needs a C compiler. Keep the folder main.foreign beside the program.

    stet build
    tmp/main examples/baskets.json
    tmp/main --overcharged --coin 0.10 < examples/baskets.json

`--overcharged` shows only the baskets where the old routine demanded more. `--coin` is the smallest coin, which is 0.05 by default. The second run ends like this:

    The old routine demanded 2.00 more.
      Voucher 1 (Grocery) spent 2.00 on Milk x2, which other vouchers could pay. It now spends 2.00 on Bread instead.
      Voucher 2 (Dairy) had 2.00 to spare once its goods were paid for. It now spends 2.00 on Milk x2 instead.

    Overcharged: 1 of 3 baskets, by 2.00 in all.

It exits with 0 whether or not anyone was overcharged, 1 for a mistake in the input, 2 for a wrong option or a file that can't be read, and 3 if output was lost.

## Input
The input is a JSON list of baskets, as in [examples/baskets.json](examples/baskets.json). Lists are in the order scanned, and amounts have at most two decimal places.

| | Required | Optional |
|-|-|-|
| basket | `id` (text), `items` | `vouchers`, `cards`, `cash` (the amount handed over) |
| item | `name`, `category`, `price` (for one) | `quantity`, `percent_off`, `tax_percent` |
| voucher | `name`, `value`, `covers` (a list of categories) | `excludes` (a list of item names) |
| card | `name`, `limit` (the most to charge) | |

## What's proved, and what isn't
These are about a receipt's figures, for whatever prices the C module gives.

**Proved**
- Payments, less change and adjusted for cash rounding, plus anything left to pay, equal the total exactly.
- Change is never more than the cash handed over, and there's none while something is left to pay. Rounding is at most half a coin. No card is charged over its limit.

**Checked on every basket.** The matching and the C module aren't proved. Their answers go through checks, and the command stops without printing a receipt if one fails. It's proved that, for answers that pass:
- On either receipt, no voucher pays for an item that it excludes or doesn't cover, or pays more than its value, and no item is overpaid.
- No other use of the vouchers pays more than the new receipt's does, and the new receipt never costs the customer more than the old one. The overcharge is exactly the difference.
- On the new receipt, the amount left to pay, the rounding and the change are the same in any order of priced items, vouchers and cards.

**Only tested**
- That the checks always pass. The matching is compared with a slow model on generated baskets.
- The C module's prices, and that it spends vouchers in the order scanned.
- That cash is rounded whenever it finishes a sale.
- Reading the input, printing the receipts, the explanations and the summary.

100,000 baskets of 8 items take about 6 seconds and 360 MB. One basket of 10,000 items and 1,000 vouchers takes under a second, but the time grows faster than a basket's size: 200,000 items take a minute.
