# Split payments
The register's old C module spends vouchers in the order scanned, so a broad voucher can use up the only goods that a narrow one covers. This command keeps that module's prices, and matches vouchers to goods so that they pay as much as they can and lose as little as they can. Cards and rounded cash pay the rest. For each basket it prints the old receipt and the new one, and explains anything more that the old routine demanded, and any voucher value that it wasted.

## Running it
Building needs a C compiler. Keep the folder main.foreign beside the program.

    stet build
    tmp/main examples/baskets.json
    tmp/main --card-minimum 5.00 examples/baskets.json
    tmp/main --overcharged --coin 0.10 < examples/baskets.json

`--overcharged` shows only the baskets where the old routine demanded more, or wasted voucher value. `--coin` is the smallest coin, which is 0.05 by default. `--card-minimum` is the least that a card may be charged. The last run ends like this:

    The old routine demanded 2.00 more.
      Voucher 1 (Grocery) spent 2.00 on Milk x2, which other vouchers could pay. It now spends 2.00 on Bread instead.
      Voucher 2 (Dairy) had 2.00 to spare once its goods were paid for. It now spends 2.00 on Milk x2 instead.

    Overcharged: 1 of 3 baskets, by 2.00 in all.

It exits with 0 whether or not anyone was overcharged, 1 for a mistake in the input, 2 for a wrong option or a file that can't be read, and 3 if output was lost.

### A minimum charge for cards
With `--card-minimum AMOUNT`, every card on both receipts is charged at least that much, or nothing. It's 0.00 by default, can't be negative, and has to be a multiple of the smallest coin. A card that would be charged less is passed over, and what it would have paid is left for the other cards, and then for cash. Vouchers are spent just as before.

      Coffee                  3.22
      Total                   3.22
      Card (Visa)             0.00
        minimum charge  5.00
      Left to pay             3.22

What's left to pay on the new receipt never depends on the order of scanning, so cards can't always be taken in that order. With 8.00 owed and a minimum of 5.00, charging a card its limit of 5.00 would leave 3.00 that no card may pay. If another card can pay all 8.00, it does, whichever was scanned first. The register does this on both receipts, and even when cash would have covered the 3.00. NOTES.md has the rule in full.

The row under a card that pays nothing says why. Take the lesser of its limit and what the vouchers and the cards above it on the receipt leave owed. If that's 0.00, there's no row. If it's below the minimum, the row is `minimum charge`. Otherwise it's `other cards went first`:

      Batteries                        8.00
      Total                            8.00
      Card (Gift A)                    0.00
        minimum charge          5.00
      Card (Gift B)                    0.00
        other cards went first
      Card (Visa)                     -8.00
      Left to pay                      0.00

Here the limits are 4.99, 5.00 and 50.00.

## Input
The input is a JSON list of baskets, as in [examples/baskets.json](examples/baskets.json). Lists are in the order scanned, and amounts have at most two decimal places.

| | Required | Optional |
|-|-|-|
| basket | `id` (text), `items` | `vouchers`, `cards`, `cash` (the amount handed over) |
| item | `name`, `category`, `price` (for one) | `quantity`, `percent_off`, `tax_percent` |
| voucher | `name`, `value`, `covers` (a list of categories) | `excludes` (a list of item names), `paper` (true or false) |
| card | `name`, `limit` (the most to charge) | |

An id names one sale, so two baskets with exactly the same id are a mistake in the input, whether or not their contents match. The message gives the id and both positions, counted from 1. Ids that differ at all, such as `a7` and `A7`, are different sales.

### Paper vouchers
A voucher with `"paper": true` can be used only once. Any other is a *balance*, which keeps what it doesn't spend, shown as `unused`. More than 12 paper vouchers in a basket is a mistake in the input.

The old register cancels all the paper that's scanned, so whatever it doesn't spend is `lost`. On the new receipt, a paper voucher that pays nothing is `handed back`, and one that pays anything loses the rest. Vouchers still pay all that they can, but lose as little as possible, and then paper pays before the balances. NOTES.md has the rules in full.

A receipt *uses up* what its vouchers pay or lose, and a basket's *waste* is how much more the old one uses up than the new. So it leaves out value that the overcharge already makes good. If the file has any paper, the summary has a second line:

    Voucher value wasted: 2 of 3 baskets, 3.00 in all.

### Near-miss spellings
Names and categories are compared exactly, as the old register compares them. Two spellings are *alike* if they differ only in upper and lower case, in whitespace at either end, or in whether an accented letter is one character or two. If taking alike spellings as equal would change whether a voucher may pay for an item of its basket, whatever the amounts, that's a mistake in the input. One such near miss is reported:

    split-payments: basket 2001: Voucher 1 (Meal) excludes "beer", but an item has "Beer" (check case, outer whitespace and how accents are encoded)

A near miss that changes nothing is allowed, such as one on goods that the voucher doesn't cover anyway, or `beer` listed beside `Beer`. So is an exclusion of goods that aren't in the basket.

That has limits. `excludes` holds item names and not categories, so excluding `drinks` doesn't exclude `Beer`. A real misspelling, such as `Bear`, or `Rose` for `Rosé`, can't be noticed. Nor can Turkish `Rakı` for `RAKI`, since case follows Unicode's default rules.

### Goods that read the same
Goods are different if their names or categories differ at all. If two different goods in a basket would read the same, such as a `Roll` in each of two categories, its receipts and explanation number every line, as in `Item 2 (Roll)`.

Take each line's label as it's printed, with its quantity. Leave out the characters that Unicode calls default ignorable, and take each run of whitespace as one space. Labels that are then *alike*, as above, read the same. So `Ham Roll` reads the same with a no-break space, with two spaces or in lower case, and `HamRoll` doesn't. None of this changes how a name is printed.

That has limits too:
- Letters of different alphabets that look the same, such as a Latin and a Cyrillic `o`, don't count as reading the same.
- The rule is only for numbering. Spellings that differ by inner whitespace or an invisible character aren't a near miss, so such an exclusion doesn't apply, and nothing warns of it. Ids that differ in that way, or by a space at the end, are different sales.

## What's proved, and what isn't
The proofs start from baskets that have been read, and stop at the figures of their receipts, before they're printed. They don't rule out a stop with no receipt.

**Proved,** of both receipts
- Payments, less change and adjusted for cash rounding, plus anything left to pay, equal the total exactly.
- Each card is charged nothing, or from the minimum up to its limit.
- With no minimum, each card in turn pays what the vouchers and earlier cards leave, up to its limit.
- With a minimum, the cards together pay what they would if the highest limit went first. If that leaves something to pay after cash, they may pay everything instead.
- If the order scanned gives that same total, it's kept: each card pays in turn, or is passed over if it would pay less than the minimum. Otherwise, which cards pay is only tested.
- A card is given a reason just when it pays nothing, its limit is above 0.00, and the vouchers and the cards above it leave something owed. The reason is `other cards went first` if its limit and what's owed both reach the minimum, and `minimum charge` only if they don't.
- If cash is handed over and covers the rest, rounded to the nearest coin with a tie going up, the register keeps just that and nothing is left to pay. Otherwise there's no rounding and no change.
- The cash that's kept and the change are whole numbers of coins, and change is never more than the cash handed over.
- Every cent of each voucher is exactly one of paid, unused, lost or handed back. A balance loses nothing. Paper is handed back, whole, just when it pays nothing on the new receipt.
- A basket's waste is exactly how much more the old receipt uses up than the new, or else nothing.
- Once ids and spellings have been checked, working out a basket's receipts is refused only if its cash isn't a whole number of coins, it has more than 12 paper vouchers, or the C module says that its total is too large.

**Proved,** of the input
- There's no report, and so no receipt, if any basket has a near miss that changes whether a voucher may pay for an item.
- The search for one finds it just when the basket has one, in whatever order its items and vouchers were scanned. Which spellings are alike is left to Stet's `unicode.name_key`.
- There's no report, and so no summary, if two baskets have the same id. The check of ids refuses no other file.
- The search for different goods that read the same finds some just when the basket has them, wherever they were scanned. Which labels read the same, and numbering them, are only tested.

**Checked on every basket.** The matching, the choice of paper and the C module aren't proved. Their answers go through checks, and the command stops without printing a receipt if one fails. It's proved that, for answers that pass:
- Both receipts have one line for each of the basket's items, with its name, category and quantity, at the price that the rule in NOTES.md gives. So a change to the C module's prices has to be made in src/pricing.stet too.
- On either receipt, no voucher pays for an item of the basket that it excludes or doesn't cover, or pays more than its value, and no item is overpaid.
- No other use of the vouchers pays more than the new receipt's does.
- The new receipt never costs the customer more than the old one, counting cards, cash and what's left to pay together. The overcharge is exactly the difference. With a card minimum, the new receipt can still take more cash, or leave more to pay.
- No other use of the vouchers that pays as much loses less, and none that loses the same takes less from the balances. The new receipt never loses more than the old one.
- On the new receipt, the customer's cost, the amount left to pay, the rounding, the change, the total lost and the total that balances pay are the same in whatever order the basket's items, vouchers and cards were scanned.

**Only tested**
- That the checks always pass. The matching and the prices are compared with slow models on generated input.
- That a tie between sets of paper goes to the first scanned, that the new receipt then moves as little voucher value as it can, and that without paper no voucher pays less than it did. The claims alone allow any matching that pays the most, loses the least and spares the balances. Small baskets with paper are compared with every way of spending their vouchers.
- That no order of the cards leaves less to pay, and that their charges are always those of some order. Up to five cards are compared with a slow model, in every order.
- That wherever a card has `other cards went first`, a card below it pays something.
- That the card minimum changes nothing that a voucher pays, keeps or loses. The code that spends vouchers isn't given it, and generated baskets are printed with and without one.
- That the C module spends vouchers in the order scanned, against a slow model, and when it calls a total too large, on examples.
- Printing. Generated baskets' receipts are read back, and each row is compared with the basket and the proved figures. The command is also run on shuffled baskets, and has to print the same totals on the new receipt.
- That different goods never have labels that read the same, and that lines are numbered only for that. Generated names are compared with a model that has its own table of what a reader sees, and every default ignorable character and kind of whitespace is tried.
- The explanations. On generated baskets, the amounts that they name have to turn the old receipt's rows into the new one's, and add up, with cash rounding, to the overcharge.
- Which spellings are alike, that a harmless near miss isn't refused, and that the message names a near miss that matters. Generated baskets are compared with a model that has its own table of spellings.
- The positions that are reported for a repeated id.
- Reading the options and the input, applying the coin and the minimum that were given, choosing the baskets to show, and the summary, which refuses overcharges or waste that add up to too much.

## How long it takes
One basket's time and memory grow with its items times its vouchers, and its time also with its categories and its paper. These are measurements and not limits, so a basket of another shape can take longer.

They're from three runs of `slow/timings.sh`, with the program from `stet build`, on Linux with four Intel Xeon cores. The items cost 0.50 to 20.00 and are shuffled. The vouchers are of uneven value, are worth about as much in all, and cover fewer and fewer of the categories.

| Items | Categories | Vouchers | Seconds | With 12 on paper | Memory |
|-:|-:|-:|-:|-:|-:|
| 50 | 10 | 15 | 0.01 | 0.01 | 15 MB |
| 1,000 | 100 | 100 | 0.1 | 1 | 15 MB |
| 10,000 | 10 | 1,000 | 3 to 4 | 7 to 9 | 550 MB |
| 10,000 | 100 | 1,000 | 15 to 19 | 35 to 42 | 550 MB |
| 200,000 | 10 | 15 | 1 to 2 | 16 to 20 | 310 MB |

A file of 100,000 such baskets, each with 8 items in 4 categories, 3 balances and 2 cards, took 6 to 9 seconds and 370 MB.
