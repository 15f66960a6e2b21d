# stackcheck

Checks a sale's offers before it starts. It finds which offers can apply to one purchase together, where their order changes the price, and when they take a product below its seller's floor. Each finding comes with an example purchase.

    stet build -o tmp/stackcheck
    tmp/stackcheck check example/catalog.csv example/*.offers
    tmp/stackcheck groups example/catalog.csv example/*.offers --sku PHONE-5G

The first report begins:

```text
== Dangerous stacks: 1 ==

GADGET15 + CARD10 breaks the floor of 1 product:
  PHONE-5G
  For example, PHONE-5G on 2027-10-27, paid by credit-card:
    list price                                                   ₹14,999.00
    CARD10 (Banks)          10% off up to ₹1,500.00  -₹1,499.90  ₹13,499.10
    GADGET15 (Electronics)  15% off up to ₹2,000.00  -₹2,000.00  ₹11,499.10
  That's ₹300.90 below its floor of ₹11,800.00.
```

- **`check`** covers the whole catalog. A *dangerous stack* breaks a floor in some order, and has no offer to spare. An *order-dependent pair* leaves two different prices, starting from a product's list price.
- **`groups`** covers one product. It lists each group of offers that can apply together and that no other offer can join, with the most that it can take off.

Both warn of each rule file that has no rules, then of a sale with no offers, and then of each category that has no products and each offer that no purchase can have. An offer that's left out makes a sale look safer than it is, so a warning stops a run from exiting with 0, even if the report says "safe".

A purchase is one unit of one product, on one day of the sale, with one payment method. Its offers may apply in any order, each to the price that the one before it left. A minimum is tested against the list price.

**"Safe" doesn't cover:**
- **A basket that reaches a minimum.** A ₹600 product is never checked against "₹200 off, minimum ₹999", though two of them would reach it.
- **A checkout that takes every percentage from the list price.** Two offers of 20% on ₹1,000 leave ₹640 here, and would leave ₹600 there.

| Option | What it does |
|-|-|
| `--steps N` | Gives up on a product after N steps (1,000,000), and flags its search as unfinished |
| `--max-stacks N` | Stops `check` at N dangerous stacks for a product (20), and flags it if there are more |
| `--all` | Shows whole lists, and not just their first ten entries |
| `--allow-warnings` | Exits with 0 in place of 4, for a catalog that's only a sample. The report is the same |
| `--json` | Prints everything as JSON, with amounts in paise, and a verdict for each product |

It exits with 0 if every product is safe and there are no warnings, 1 if a floor can be broken, 2 for bad input or lost output, and 3 if no breach was found but some product is undecided. If all that's wrong is a warning, it prints its report, says why on standard error, and exits with 4.

## The files
The catalog is a CSV file with the columns `sku`, `category`, `price` and `floor`, in rupees. Other columns are ignored. Categories nest, so `electronics` covers `electronics/phones`.

Each team can keep its own rule file. One of the files has to begin by declaring the sale:

```text
sale 2027-10-25 to 2027-10-31
accepts upi, credit-card, wallet, cash
rounding half-up    # Or down, up or half-even. Each discount is rounded, and not the price.
```

An offer is a line `offer NAME`, and then any of these lines, once each. Only `discount` is required.

| Line | Meaning |
|-|-|
| `discount ₹200`, `discount 12.5%` or `discount 10% up to ₹1,500` | What it takes off. A bare number is rupees |
| `team Electronics` | Who to ask about it |
| `categories electronics, home/kitchen` | Only for products in these |
| `except electronics/laptops` | Never for products in these |
| `minimum ₹999` | Only if the list price is at least this |
| `dates 2027-10-27 to 2027-10-29`, or one date | Only on these days, both ends included |
| `payments upi, wallet` | Only with these methods |
| `group bank-offers` | A purchase gets at most one offer from each group |
| `excludes CARD10, coupons` or `excludes all` | Never with these offers or groups. It's enough for one side to say so |

The first `#` outside quotes on a line starts a comment if only white space comes before it, or if it has a space or tab before it and a space, a tab or the line's end after it. Otherwise the file is refused, as it is for `group bank#1`, `group bank #1` and `discount 5%# agreed`. This can't catch every slip: `group bank # 1` is still the group `bank`.

Put a name in double quotes if it has a comma, a `#` or a quote, and double each quote inside it, as in `"tv/32"""`.

## How sure it is
The proofs start from the offers and products as they've been read, and end at the findings and the exit code. src/checkout.stet says what they mean by qualifying, excluding and "safe", so that's the file to compare with your checkout.

**Proved**
- If `check` or `groups` finds a product safe, no purchase of it costs less than its floor, on any day of the sale, with any payment method, and whatever the offers and their order. `check` exits with 0 only if that's so of every product, and `groups` only if it's so of the one that you name.
- Without `--allow-warnings`, `check` and `groups` exit with 0 only if they have no warnings. They have none exactly when no rule file was found empty, the sale has an offer, each offer runs during the sale and is for some product, and each category that it names has a product. Finding the empty files is only tested.
- No order of a group's offers, or of some of them, takes off more than the most that `groups` works out for it, even if the steps ran out. If the list of groups is finished, each purchase's offers are all in one of them.
- Each example purchase is on a day of the sale, by one of its payment methods, and qualifies for all the offers that it names. It names none twice, and no two of which one excludes the other.
- Each discount in an example comes off the price that the one before it left. It's in whole paise under the sale's rounding, and is no more than its cap or that price.
- A search that ran out of steps, or stopped at `--max-stacks`, is marked as unfinished, and `check` then gives neither that product nor the sale the verdict "safe". `groups` gives it only if it listed every group and each one's bound keeps to the floor.

**Checked on every run**
- Each stack, group and pair that's printed has an example purchase. A dangerous stack's is below the floor, and a pair's has two prices. If not, the program stops.
- Each offer takes one of the sale's payment methods, which the proof about groups relies on.

**Only tested**
- That a safe product is found to be safe, and that the bounds are close enough to be of use. The proofs would allow a tool that never said "safe".
- That each product listed under a dangerous stack, and not just its example, can be sold below the floor.
- That the lists of dangerous stacks and of pairs are complete, that a dangerous stack has no offer to spare (unless the steps ran out), and that no offer can join a group.
- Reading the files, which includes telling a comment from a rule, and turning `group` lines into exclusions. The wording and order of the warnings, printing the findings, and the exit codes other than 0.
- The searches are compared with a separate model, on random sales with prices up to the largest allowed. With up to seven offers, it tries every purchase and every order. With up to 150, of which up to sixteen suit the product, it works out the lowest price of every stack.
- Size. One test has 200 offers and 100,000 products. On four cores, a random sale of 300 offers against that many took 4 seconds. With 1,000 offers it left about 1% of products undecided, and a hundred times the steps settled only half of those. `--steps` doesn't limit the search for pairs, which grows with the products times the square of the offers for each. If some 150 offers all stack on one product, `groups` needs more than its usual steps to list even one group.
