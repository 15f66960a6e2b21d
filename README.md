# stackcheck

Before a festival sale, dozens of teams write offers without seeing one another's. Two that are each harmless can apply to the same purchase, and take a product below its *floor*, the lowest price that its seller accepts.

stackcheck is a command that finds those cases before the sale starts. It reads a catalog and the teams' rule files. It reports which offers can apply together, where their order changes the price, and when they break a floor, and it gives an example purchase for each finding. It can also plan which offers to withhold from which products, so that the floors hold.

## Check a sale
Run these commands from the top of the project. They build the program, and check the small sale in example/.

    stet build -o tmp/stackcheck
    tmp/stackcheck check example/catalog.csv example/*.offers

The check exits with 1, because one floor can be broken. Its report begins:

```text
== Dangerous stacks: 1 ==

GADGET15 + CARD10 breaks the floor of 1 product:
  PHONE-5G
  For example, PHONE-5G on 2027-10-27, paid by credit-card:
    list price                                                   ₹14,999.00
    CARD10 (Banks)          10% off up to ₹1,500.00  -₹1,499.90  ₹13,499.10
    GADGET15 (Electronics)  15% off up to ₹2,000.00  -₹2,000.00  ₹11,499.10
  That's ₹300.90 below its floor of ₹11,800.00.
```

There are three commands, and each takes the catalog and then the rule files.

- **`check`** covers the whole catalog. It reports each *dangerous stack*, which is a set of offers that breaks a floor in some order and has no offer to spare. It also reports each *order-dependent pair*, whose two orders leave different prices when they start from a product's list price.
- **`groups --sku PHONE-5G`** covers one product. It lists each group of offers that can apply together and that no other offer can join, with the most that it can take off.
- **`plan`** chooses the offers to withhold from each product, and then reports what `check` would with that plan in force.

A purchase is one unit of one product, on one day of the sale, with one payment method. Its offers may apply in any order, each to the price that the one before it left. A minimum is tested against the list price. A product is *safe* if no purchase of it costs less than its floor, and *undecided* if its search ran out of steps before it could tell.

### Warnings and exit codes
All three commands warn of each rule file that has no rules, then of a sale with no offers, then of each category that has no products and each offer that no purchase can have, and last of each sku in a `--withhold` file that isn't in the catalog. An offer that's left out makes a sale look safer than it is, so a warning stops a run from exiting with 0, even if the report says "safe".

| Exit code | Meaning |
|-|-|
| 0 | Every product is safe, and there are no warnings. |
| 1 | A floor can be broken. |
| 2 | The input is bad, or output was lost. If `plan --csv` loses its report, it still prints the whole plan. |
| 3 | No breach was found, but some product is undecided. |
| 4 | All that's wrong is a warning. The report is printed, and standard error says why the run didn't pass. |

### Options
| Option | What it does |
|-|-|
| `--steps N` | Gives up on a product after N steps (1,000,000), and flags its search as unfinished. In `plan`, each decision gets N |
| `--max-stacks N` | Stops `check` and `plan` at N dangerous stacks for a product (20), and flags it if there are more |
| `--all` | Shows whole lists, and not just their first ten entries |
| `--allow-warnings` | Exits with 0 in place of 4, for a catalog that's only a sample. The report is the same |
| `--json` | Prints everything as JSON, with amounts in paise, and a verdict for each product. `plan` adds its rows, as `withheld` |
| `--csv` | Makes `plan` print its rows as CSV, and its report on standard error. It can't be used with `--json` |
| `--withhold FILE` | Withholds offers from products, as a saved plan or a file of opt-outs says. It may be repeated |

Any other option that's given twice is refused, even with the same value. That includes `--sku`, so run `groups` once for each product.

## Plan which offers to withhold
These commands show a plan, save it, and check the sale with it.

    tmp/stackcheck plan example/catalog.csv example/*.offers
    tmp/stackcheck plan example/catalog.csv example/*.offers --csv > tmp/plan.csv
    tmp/stackcheck check example/catalog.csv example/*.offers --withhold tmp/plan.csv

The first command's report begins:

```text
== Offers to withhold: 1 ==

GADGET15 (Electronics), from 1 product:
  PHONE-5G

The rest of this report assumes that they are withheld.
```

The second saves that plan for the checkout, and the third finds all four products safe with it:

```text
sku,offer,team,reason
PHONE-5G,GADGET15,Electronics,floor
```

Each product keeps its promised offers. Its others take turns: the highest priority first, then the smaller discount on the list price, and then the one that was read first. Each is kept if the product is shown to be safe with it and those kept so far. So a product that `check` calls safe loses nothing. One whose list price or promised offers break its floor loses all its other offers, and is still reported.

| Reason | Why the offer is withheld |
|-|-|
| `floor` | Giving it back would let the product be sold below its floor |
| `steps` | The search ran out. Raise `--steps` to decide |
| `given` | A `--withhold` file named it, its group or `all` |

When an offer comes late, run `plan --withhold tmp/plan.csv --csv` with the new rules, and it keeps every row that was agreed. Save the result under a new name, since `>` would empty the old file before it's read.

### Opting out
One row can opt a product out of a group of offers, or out of the whole sale:

```text
sku,offer
EARBUDS,bank-offers
KURTA,all
```

The checkout knows only offers, so a plan never names a group or `all`. It lists the row's offers one by one, as `given`, and only those that some purchase of the product could otherwise have.

**Keep passing the opt-out file beside the saved plan,** so that a late coupon is covered too. The saved plan has only the offers that there were when it was made.

    tmp/stackcheck plan example/catalog.csv example/*.offers --withhold tmp/plan.csv --withhold example/opt-outs.csv --csv > tmp/new-plan.csv

**An opt-out doesn't stop a promised offer.** The row withholds the others, with no warning. The product still gets the promised one, and is checked with it.

## The files
The catalog is a CSV file with the columns `sku`, `category`, `price` and `floor`, in rupees. Other columns are ignored. Categories nest, so `electronics` covers `electronics/phones`.

A `--withhold` file is read in the same way, with the columns `sku` and `offer`. The `offer` cell takes the names that `excludes` does:

| Cell | What no purchase of that product gets |
|-|-|
| An offer's name | That offer. The row is refused if it's promised |
| A group's name | Every offer in that group that isn't promised |
| `all` | Every offer in the sale that isn't promised |

Any other name is refused, and the rows of an unknown sku are dropped, with a warning.

Each team can keep its own rule file. One of the files has to begin by declaring the sale:

```text
sale 2027-10-25 to 2027-10-31
accepts upi, credit-card, wallet, cash
rounding half-up    # Or down, up or half-even. Each discount is rounded, and not the price.
```

An offer is a line `offer NAME`, and then any of these lines, once each. Only `discount` is required.

| Line | Meaning |
|-|-|
| `discount ₹200`, `discount 12.5%` or `discount 10% up to ₹1,500` | What it takes off. A bare number is rupees |
| `team Electronics` | Who to ask about it |
| `priority 7` or `priority promised` | How early `plan` tries to keep it, from 1 (last) to 9 (first), and 5 without this line. A promised offer is never withheld |
| `categories electronics, home/kitchen` | Only for products in these |
| `except electronics/laptops` | Never for products in these |
| `minimum ₹999` | Only if the list price is at least this |
| `dates 2027-10-27 to 2027-10-29`, or one date | Only on these days, both ends included |
| `payments upi, wallet` | Only with these methods |
| `group bank-offers` | A purchase gets at most one offer from each group |
| `excludes CARD10, coupons` or `excludes all` | Never with these offers or groups. It's enough for one side to say so |

**An offer that's in no group has no `group` line.** A group called `none`, `-` or `all` is refused. Any other name, such as `n/a`, is a real group, so two offers that both have it are never stacked.

The first `#` outside quotes on a line starts a comment if only white space comes before it, or if it has a space or tab before it and a space, a tab or the line's end after it. Otherwise the file is refused, as it is for `group bank#1`, `group bank #1` and `discount 5%# agreed`. This can't catch every slip: `group bank # 1` is still the group `bank`.

Put a name in double quotes if it has a comma, a `#` or a quote, and double each quote inside it, as in `"tv/32"""`.

## Limits

### What "safe" doesn't cover
- A basket isn't checked. A ₹600 product is never tried with "₹200 off, minimum ₹999", though two of them would reach that minimum.
- A checkout that takes every percentage from the list price charges less. Two offers of 20% on ₹1,000 leave ₹640 here, and would leave ₹600 there.
- With `plan` or `--withhold`, "safe" holds only if the checkout withholds the same offers. The checkout doesn't know the opt-out file, so to check what it will really do, give `check` the saved plan alone.

### Mistakes that can pass
- `except` beats `categories`, and can cancel a listed category with no warning. An offer with `categories toys/robots, books` and `except toys` is only for books.
- A product has one category, so one in `"gifts, toys"` is in neither. A mistyped category in the catalog, or a mistyped `group` name, can pass with no warning.
- Only straight quotes quote a name, so `group “Bank, Card”` is split at its comma.
- `--allow-warnings` also excuses an opt-out whose sku is mistyped.
- `plan --csv` prints names unchanged, so a spreadsheet may take one that starts with `=` for a formula.

### Searches that run out of steps
- Overlapping payment methods can leave `check` undecided, and make `plan` withhold offers for `steps`.
- When a saved plan is passed back, its `steps` rows become `given`, and more steps no longer decide them.
- An unfinished `groups` can miss the largest discount. Its steps grow with the groups times the cube of the offers, so 72 offers in a dozen groups, or some 150 that all stack, can need more than the usual steps.
- In a random sale of 1,000 offers, about 1% of the products were left undecided, and a hundred times the steps settled only half of those.

### Speed
These times are for 100,000 products on four cores. `--steps` doesn't limit the search for pairs, which grows with the products times the square of the offers for each.

| Sale | Time |
|-|-|
| 300 random offers | `check` takes 4 seconds. |
| 200 offers that each list 500 brands | Each command takes under a second, or about 2 with the lists in `except` lines. |
| 200 random offers, most for one category | `plan` takes 4 seconds. |
| 200 random offers, 40% for the whole catalog | `plan` takes 50 seconds. If all are for the whole catalog, it takes 13 for every 5,000 products. |
| Every product opted out of 200 offers | `check` takes under a second. The plan has 20 million rows, and takes 3 seconds and 0.7 GB as CSV, or 6 seconds and 3.9 GB as JSON. |

## What is proved, and what is only tested
The proofs start from the offers and products as they've been read, and end at the findings and the exit code. So they can't tell that a rule or a product is missing or mistyped. src/checkout.stet says what they mean by qualifying, excluding and "safe", so that's the file to compare with your checkout.

### Proved
**Safe products.** If a product is found safe, no purchase of it costs less than its floor, whatever the offers and their order. If the search for its dangerous stacks runs out of steps or stops at `--max-stacks`, it's marked as unfinished, and neither that product nor the sale is called safe.

**Examples.** Each example purchase is on a day of the sale, by one of its payment methods, and qualifies for all the offers that it names. It names none twice, none that's withheld from its product, and no two of which one excludes the other. Each discount comes off the price that the one before it left. It's in whole paise under the sale's rounding, and is no more than its cap or that price.

**Groups.** No order of a listed group's offers, or of some of them, takes off more than its "at most" figure, even if the steps ran out. If the list is finished, each purchase's offers are all in one of its groups. The product is called safe only if the list is finished and each group's figure keeps to the floor.

**Plans.** With a plan in force, each product either can't be sold below its floor, or has only promised offers left, however few the steps. A plan keeps all that was already withheld, and its rows are just the offers that its report takes to be withheld.

**Withheld offers.** Neither a plan nor a `--withhold` file withholds a promised offer. `--withhold` changes nothing for a product whose sku is in no row. Withholding a group or `all` from a product takes away just those of its offers that the product could have had and that aren't promised.

**Warnings.** There's a warning exactly when a rule file was found empty, the sale has no offers, an offer's dates are outside the sale, an offer is for no product or names a category that has none, or an unknown sku was found in a `--withhold` file. An offer that's only withheld gets no warning.

**Exiting with 0.** `check` and `plan` exit with 0 only if every product is safe, and `groups` only if the one that you name is. Without `--allow-warnings`, there must also be no warnings. No run exits with 0 after a write of its report or its plan has failed.

### Checked on every run
The program stops if a stack, group or pair that it prints has no example purchase, if a dangerous stack's example isn't below the floor, or if a pair's doesn't have two prices. It also checks that each offer takes one of the sale's payment methods, which the proof about groups relies on.

### Only tested
**The searches.** The proofs would allow a tool that never said "safe". So it's only tested that a safe product is found safe, that the bounds are close enough to be of use, and that `groups` finishes where there are only a few groups. It's also only tested that the lists of stacks and pairs are complete, that each product listed under a stack can be sold below its floor by it, that none is listed or counted under an offer that's withheld from it, that a dangerous stack has no offer to spare (unless the steps ran out), and that no offer can join a group.

**A plan's choices.** The proofs would allow a plan that withheld every offer that isn't promised. So tests cover which offers it chooses, the reason that it gives for each, and that giving back one that's withheld for `floor` breaks the floor. They also check that a saved plan reads back as it was written, and gives the same verdicts without the opt-out file.

**Reading the input.** All reading of files and options is only tested. That includes telling a comment from a rule, turning `group` lines into exclusions, finding empty files and unknown skus, and refusing what isn't allowed. The proofs would allow a `--withhold` row to be ignored or to withhold too much, so tests check that each withholds just what it names from just its own product.

**The output.** The printed reports, the wording and order of the warnings, and the exit codes other than 0 are only tested. So is printing the plan when `plan --csv` loses its report.

The tests compare the searches and plans with a separate, slow model, on random sales with prices up to the largest allowed. With up to seven offers, the model tries every purchase and every order. With up to 150, of which up to sixteen suit the product, it works out the lowest price of every stack.

## Working on it
`stet prove` checks the proofs, and `stet test --scripts` runs the tests. Each module's tests are beside it in src/, and the model is src/model.tests. The tests in src/end_to_end/ run whole commands, with a file for each subject. The scripts in test/ run the built program, on up to 200 offers and 100,000 products. NOTES.md has the rules that must always hold, and the smaller ones that this page leaves out.
