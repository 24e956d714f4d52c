# Split payments
This command finds the sales in which a store's register charged a customer too much, because it spent their vouchers badly.

A voucher covers only certain goods. The register's old routine, which is written in C, spends vouchers in the order scanned, so a broad voucher can use up the only goods that a narrow one covers. This command keeps the old prices, but matches vouchers to goods so that they pay as much as they can. For each basket it prints the old receipt and the new one, and explains the difference.

## A first run
[examples/milk_and_bread.json](examples/milk_and_bread.json) has one basket. The customer buys milk and bread, and hands over two vouchers and 5.00 in cash.

    [{
      "id": "1",
      "items": [
        {"name": "Milk", "category": "dairy", "price": 3.00},
        {"name": "Bread", "category": "bakery", "price": 4.02}
      ],
      "vouchers": [
        {"name": "Grocery", "value": 3.00, "covers": ["dairy", "bakery"]},
        {"name": "Dairy", "value": 2.00, "covers": ["dairy"]}
      ],
      "cash": 5.00
    }]

Build the program, which needs a C compiler, and give it that file.

    stet build
    tmp/main examples/milk_and_bread.json

The second command prints this:

    Basket 1

    Old receipt
      Milk                        3.00
      Bread                       4.02
      Total                       7.02
      Voucher 1 (Grocery)        -3.00
        for Milk           3.00
      Voucher 2 (Dairy)           0.00
        unused             2.00
      Cash rounding              -0.02
      Cash                       -5.00
      Change                      1.00
      Left to pay                 0.00

    New receipt
      Milk                        3.00
      Bread                       4.02
      Total                       7.02
      Voucher 1 (Grocery)        -3.00
        for Milk           1.00
        for Bread          2.00
      Voucher 2 (Dairy)          -2.00
        for Milk           2.00
      Cash rounding              -0.02
      Cash                       -5.00
      Change                      3.00
      Left to pay                 0.00

    The old routine demanded 2.00 more.
      Voucher 1 (Grocery) spent 2.00 on Milk, which other vouchers could pay. It now spends 2.00 on Bread instead.
      Voucher 2 (Dairy) had 2.00 to spare once its goods were paid for. It now spends 2.00 on Milk instead.

    Overcharged: 1 of 1 basket, by 2.00 in all.

The old routine spent the grocery voucher on the milk, which left the dairy voucher with nothing to pay for. The new receipt uses both, so the customer gets 2.00 more in change.

## Running it
    tmp/main [--overcharged] [--coin AMOUNT] [--card-minimum AMOUNT] [FILE]

With no file, it reads standard input. If you move the program, keep the folder main.foreign beside it.

- `--overcharged` shows only the baskets where the old routine demanded more, or wasted voucher value. The summary still counts them all.
- `--coin` is the smallest coin, which is 0.05 by default.
- `--card-minimum` is the least that a card may be charged. It's 0.00 by default, can't be negative, and has to be a multiple of the smallest coin.

It exits with 0 whether or not anyone was overcharged, 1 for a mistake in the input, 2 for a wrong option or a file that can't be read, and 3 if output was lost.

## Input
The input is a JSON list of baskets, and [examples/baskets.json](examples/baskets.json) is a longer sample. Lists are in the order scanned, and amounts have at most two decimal places. One mistake, such as an unknown field, refuses the whole file, and no receipt is printed.

| | Required | Optional |
|-|-|-|
| basket | `id` (text), `items` | `vouchers`, `cards`, `cash` (the amount handed over) |
| item | `name`, `category`, `price` (for one) | `quantity`, `percent_off`, `tax_percent` |
| voucher | `name`, `value`, `covers` (a list of categories) | `excludes` (a list of item names), `paper` (true or false) |
| card | `name`, `limit` (the most to charge) | |

An id names one sale, so two baskets with exactly the same id are a mistake in the input, whether or not their contents match. The message gives the id and both positions, counted from 1. Ids that differ at all, such as `a7` and `A7`, are different sales.

## How a basket is paid for
Vouchers pay first, then cards, and then cash. Both receipts take cards and cash by the same rules, so any difference between them comes from the vouchers. [NOTES.md](NOTES.md) has the finer points, such as how prices are rounded and how ties are settled.

### Vouchers
A voucher is a *balance*, which keeps what it doesn't spend. The receipt shows that as `unused`.

But one with `"paper": true` can be used only once. The old register cancels all the paper that's scanned, so whatever it doesn't spend is `lost`. On the new receipt, a paper voucher that pays nothing is `handed back` whole, and one that pays anything loses the rest. Value that's unused, lost or handed back isn't a payment, change or part of the overcharge.

More than 12 paper vouchers in a basket is a mistake in the input, even if some are worth 0.00 or cover none of its goods.

A receipt *uses up* what its vouchers pay or lose, and a basket's *waste* is how much more the old one uses up than the new, if it does. So no cent counts as both waste and overcharge, and cash rounding doesn't change the waste. If the file has any paper, the summary has a second line:

    Voucher value wasted: 2 of 3 baskets, 3.00 in all.

### Cards
A card pays what's still owed, up to its limit. The limit is how a customer splits a sale: with 8.00 owed, a limit of 3.00 leaves 5.00 for cash. With no minimum, cards pay in the order scanned.

With `--card-minimum`, a card that would be charged less than the minimum is passed over, which leaves its part for the other cards, and then for cash. Cards may then pay out of order, so that what's left to pay doesn't depend on scanning. Here the minimum is 5.00, and the limits are 4.99, 5.00 and 50.00:

      Batteries                        8.00
      Total                            8.00
      Card (Gift A)                    0.00
        minimum charge          5.00
      Card (Gift B)                    0.00
        other cards went first
      Card (Visa)                     -8.00
      Left to pay                      0.00

Gift A can't reach the minimum. Gift B can, but that would leave 3.00 that no card may pay, so the Visa pays it all.

The row under a card that pays nothing says why. Take the lesser of its limit and what the vouchers and the cards above it leave owed. If that's 0.00, there's no row. If it's below the minimum, the row is `minimum charge`. Otherwise it's `other cards went first`.

### Cash
The cash that's handed over has to be a multiple of the smallest coin. If it's enough to finish the sale, what's owed is rounded to the nearest coin, and a tie goes up. If there's no cash, or too little, nothing is rounded, and what's left to pay is exact.

## Names that are nearly the same
### Near-miss spellings
Names and categories are compared exactly, as the old register compares them. Two spellings are *alike* if they differ only in upper and lower case, in whitespace at either end, or in whether an accented letter is one character or two. Case is ignored in full, so `Weißbier` and `WEISSBIER` are alike. Whitespace includes tabs and no-break spaces, but not characters of no width.

If taking alike spellings as equal would change whether a voucher may pay for an item of its basket, whatever the amounts, that's a mistake in the input. One such near miss is reported:

    split-payments: basket 2001: Voucher 1 (Meal) excludes "beer", but an item has "Beer" (check case, outer whitespace and how accents are encoded)

A near miss that changes nothing is allowed, such as one on goods that the voucher doesn't cover anyway, or `beer` listed beside `Beer`. So is an exclusion of goods that aren't in the basket.

That has limits. `excludes` holds item names and not categories, so excluding `drinks` doesn't exclude `Beer`. A real misspelling, such as `Bear`, or `Rose` for `Rosé`, can't be noticed. Nor can Turkish `Rakı` for `RAKI`, or `İçki` for `içki`, since case follows Unicode's default rules.

### Goods that read the same
Goods are different if their names or categories differ at all. If two different goods in a basket would read the same, such as a `Roll` in each of two categories, its receipts and explanation number every line, as in `Item 2 (Roll)`.

Take each line's label as it's printed, with its quantity. Leave out the characters that Unicode calls default ignorable, and take each run of whitespace as one space. Labels that are then *alike*, as above, read the same. So `Ham Roll` reads the same with a no-break space, with two spaces or in lower case, and `HamRoll` doesn't. None of this changes how a name is printed.

That has limits too:
- Letters of different alphabets that look the same, such as a Latin and a Cyrillic `o`, don't count as reading the same.
- The rule is only for numbering. Spellings that differ by inner whitespace or an invisible character aren't a near miss, so such an exclusion doesn't apply, and nothing warns of it. Ids that differ in that way, or by a space at the end, are different sales.

## What's proved, and what's only tested
If the command prints a basket's receipts, a shopkeeper can rely on these things:
- **The money adds up.** Payments, less change and adjusted for cash rounding, plus anything left to pay, equal the total exactly.
- **Vouchers keep their rules.** None pays for an item that it excludes or doesn't cover, pays more than its value, or gives change.
- **Vouchers go as far as they can.** On the new receipt, no other way of spending them pays more, and none that pays as much loses less.
- **The new receipt never costs the customer more,** counting cards, cash and what's left to pay together, and it never loses more of their vouchers. With a card minimum it can still take more cash, or leave a sum below the minimum where the old one finished the sale.
- **The order of scanning doesn't matter** to the new receipt's cost, rounding, change or what's left to pay.
- **No card is charged over its limit,** or under the minimum, unless it's charged nothing.

These are proved of the receipts' figures. The code that spends vouchers and the C module aren't proved themselves, so their answers are checked on every basket, and the proofs rest on those checks. If one fails, the command stops without printing a receipt. That this never happens is only tested, and so are reading the input and printing the figures.

### What else is proved
**Vouchers.** Every cent of each voucher is exactly one of paid, unused, lost or handed back, by the rules above. The overcharge is exactly the difference in what the two receipts cost, and the waste is exactly as it's defined above.

**Cards.** With no minimum, each card in turn pays what the vouchers and earlier cards leave, up to its limit. With a minimum, the cards together pay what they would if the highest limit went first, or they may pay everything, if that total would leave something to pay after cash. The order scanned is kept whenever it gives the same total. A card that pays nothing gets the reason that the rule above gives it.

**Cash.** Cash is rounded just as described above. What the register keeps and the change are whole numbers of coins, and change is never more than the cash handed over.

**Refusals.** There's no report if two baskets have the same id, or if a basket has a near miss that changes whether a voucher may pay for an item. The searches for these find one just when there is one, in any order of scanning. Past them, working out a basket's receipts is refused only for cash that isn't a whole number of coins, more than 12 paper vouchers, or a total that the C module says is too large.

**Labels.** The search for different goods that read the same misses no pair of lines, and finds none that isn't there.

### What else is checked on every basket
It's proved that the following hold whenever the checks pass.

Both receipts have one line for each item, with its name, category and quantity, at the price that NOTES.md's rule gives, and no line is overpaid. So a change to the C module's prices has to be made in src/pricing.stet too.

Of the ways to spend the vouchers that pay the most and lose the least, none takes less from the balances than the new receipt does. Its total lost, and the total that its balances pay, are the same in any order of scanning.

### What's only tested
**The old register.** Its prices, and that it spends vouchers in the order scanned, are compared with slow models. When it calls a total too large is tested on examples.

**Ties between vouchers.** The proofs allow any matching that pays the most, loses the least and spares the balances. It's only tested that the first scanned paper wins a tie, that as little value as possible then moves, and that without paper no voucher pays less than it did. The matching is compared with a slow model, and small baskets with paper are compared with every way of spending their vouchers.

**Cards out of order.** It's only tested which cards pay then, that their charges are those of some order, and that no order leaves less to pay. Up to five cards are compared with a slow model, in every order. Generated baskets also show that a later card pays wherever one has `other cards went first`, and that the minimum changes nothing that a voucher pays, keeps or loses.

**Printing and explanations.** Generated baskets' receipts are read back, and each row is compared with the basket and the proved figures. Shuffled baskets have to print the same totals on the new receipt. The amounts in an explanation have to turn the old receipt's rows into the new one's, and add up, with cash rounding, to the overcharge.

**Names.** Which spellings are alike, which labels read the same, numbering the lines and the message for a near miss are compared with models that have their own tables of spellings. Every default ignorable character and kind of whitespace is tried.

**The command itself.** Reading the options and the input, applying the coin and the minimum that were given, the positions that are reported for a repeated id, choosing the baskets to show and the summary are only tested.

## How long it takes
One basket's time and memory grow with its items times its vouchers, and its time also with its categories and its paper. These are measurements and not limits, so a basket of another shape can take longer.

They're from three runs of `slow/timings.sh`, with the program from `stet build`, on Linux with four Intel Xeon cores. The items cost 0.50 to 20.00 and are shuffled. The vouchers are of uneven value, are worth about as much in all, and cover fewer and fewer of the categories.

| Items | Categories | Vouchers | Seconds | With 12 on paper | Memory |
|-:|-:|-:|-:|-:|-:|
| 50 | 10 | 15 | 0.01 | 0.01 | 15 MB |
| 1,000 | 100 | 100 | 0.1 | 1 | 15 MB |
| 10,000 | 10 | 1,000 | 3 to 4 | 7 to 9 | 550 MB |
| 10,000 | 100 | 1,000 | 15 to 19 | 35 to 42 | 550 MB |
| 200,000 | 10 | 15 | 1 to 2 | 16 to 20 | 310 MB |

A file of 100,000 such baskets, each with 8 items in 4 categories, 3 balances and 2 cards, took 6 to 9 seconds and 370 MB.

## Changing it
src/main.stet reads the options and calls src/audit.stet, which goes through the baskets. src/comparison.stet works out one basket's two receipts, and has the main claims. Each module's tests are beside it, and src/command/ has those that run the whole command, by topic. A change has to pass these:

    stet prove --thorough
    stet test --thorough --scripts
