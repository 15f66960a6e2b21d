# Reviews

## 2027-01-07, at 07fd4a1
One bug, which is about speed. No answer was found that goes against SPEC.md, README.md or NOTES.md.

### What was tried
- 10,000 random sales of up to nine offers, through the built program, against a brute force written for this review. They had all four roundings, prices up to the largest allowed, floors within a paisa of a stack's price, promises, opt-outs, and names with commas, quotes and Hindi (and line breaks in skus). Every verdict, stack, pair, group, example and plan matched. With as few as 0 steps, each plan was still sound and read back the same.
- Odd files: CR endings, stray quotes, a repeated header, a file given twice through a link, the wrong file, a folder, a plan piped into `check`, a plan saved over itself, and a full or closed output. Each was read rightly or refused.
- Size: 100,000 products with 200 offers, and 5,000 offers on one product.

### Bug: offers that list many categories take minutes
The rule language has no line for brands, so an offer for chosen brands has to list them as categories. This writes 100,000 products in 2,000 categories, and 200 coupons that each name 500 of them:

```python
with open("c.csv", "w") as f:
    print("sku,category,price,floor", file=f)
    for i in range(100_000): print(f"S{i},fashion/brand{i // 50},1000,500", file=f)
with open("r.offers", "w") as f:
    print("sale 2027-10-25 to 2027-10-31\naccepts upi\nrounding down", file=f)
    for i in range(200):
        brands = ", ".join(f"fashion/brand{(i * 10 + j) % 2000}" for j in range(500))
        print(f"offer O{i}\ndiscount 100\ngroup coupons\ncategories {brands}", file=f)
```

**The right answer** is that every product is safe, in a few seconds. No two of the coupons stack, so there's nothing to search. Without the `categories` lines, every product has all 200 coupons, and `check` takes 3 seconds. README.md gives 4 seconds for a sale of this size, and names no limit on categories.

**What it did,** on four cores: `check c.csv r.offers` gave that answer after 126 seconds. `groups c.csv r.offers --sku S1` took 59 seconds for its one product. With 1, 30 and 300 categories for each offer, `check` took 0.7, 10 and 94 seconds, and `plan` took 98 with 300.

### For the owner to decide
These aren't counted as bugs, but each was seen and could hurt a user. The first seven end with exit code 0. Names in capitals are from example/.

1. **`check` trusts an opt-out that the checkout hasn't got.** Save a plan with opt-outs.csv, and then add a late offer of 50% on fashion. `check --withhold plan.csv --withhold opt-outs.csv` finds all four products safe, and its report doesn't mention that anything is withheld. But the checkout knows only plan.csv, and would sell KURTA for ₹649.50, against a floor of ₹750. Should `check` say what it took to be withheld?
2. **An opt-out doesn't stop a promised offer** (the open question in NOTES.md). With `KURTA,all` and a promised 30% on fashion, KURTA still gets the 30%, and the report never mentions that offer. The ticket says "every offer in the sale". Should there at least be a line about it?
3. **Lost or misspelled input can pass with no warning.** PHONE-5G can be sold below its floor, but is called safe if CARD10 is lost from its file, if its own category is typed `Electronic/Phones`, or if the catalog ends in the middle of its floor, at `1180`. Two offers in `group bank # 1` and `group bank # 2` are never stacked. An offer in `group bank-offer` escapes the opt-out `EARBUDS,bank-offers`.
4. **"Safe" leaves out baskets.** A ₹600 product with a floor of ₹550 passes beside "₹200 off, minimum ₹999", though two would cost ₹500 each.
5. **"Safe" leaves out a checkout that takes each percentage from the list price.** Two offers of 20% on ₹1,000 pass a floor of ₹620, and would cost ₹600 there.
6. **`--allow-warnings` also excuses a lost opt-out.** With `kurta,all` for `KURTA,all`, `plan --csv --allow-warnings` prints the warning, and saves a plan with no row for KURTA.
7. **An offer that's withheld for `steps` stays withheld.** Pass the saved plan back, as README.md advises, and its rows become `given`, so raising `--steps` no longer decides them. After `--steps 0`, nine rows stay where one is needed.
8. **Pairs are judged only from the list price.** On ₹1,200, "₹100 off" and "10% up to ₹100" aren't reported, though their order is worth ₹10 after "50% off".
9. **Dense sales are slow.** With 200 offers that are all for the whole catalog, `check` took 57 seconds for 100,000 products. With 200 small capped offers, 40% of them for the whole catalog, `plan` took 22 seconds for 10,000 products, and 953 of its rows were for `steps`.

## 2027-01-07, second review, at f4c890c
Two more bugs: one about speed, and a small one about an exit code. No verdict was found that goes against the rules as they were written. The code is as it was for the first review, so that review's bug and questions are still open.

### What was tried
- Sales of 12 to 60 offers in different shapes: small percentages that all stack, caps, many groups, daily deals and overlapping payment methods. `groups` was compared with `check`, and `--steps` was raised as the reports advise.
- 400 random sales of 20 to 140 offers, with up to 140 payment methods. Shuffling the offers, files and products changed no verdict or pair, and `groups` agreed with `check`. Opt-outs changed no other product, and saved plans gave the same verdicts.
- The build from before the opt-outs (25284ff). On those sales, with rows that name only offers, it printed the same bytes. With 3 million such rows, both builds took 4 to 5 seconds.
- Odd amounts, dates, encodings and options, and pipes that stall for 40 seconds.
- Size: a saved plan of 20 million rows (1 GB) read back in 8 seconds, and 2 million products took 5. With 5,000 offers, each for its own category, 100,000 products took 20.

### Bug 1: `groups` can't finish on a few dozen offers whose payment methods overlap
This writes one product and 48 offers of ₹10. Half take UPI or a card, and half take UPI or a wallet:

```python
with open("c.csv", "w") as f:
    print("sku,category,price,floor\nP,toys,1000,500", file=f)
with open("r.offers", "w") as f:
    print("sale 2027-10-25 to 2027-10-31\naccepts upi, card, wallet\nrounding down", file=f)
    for i in range(48):
        print(f"offer O{i}\ndiscount 10\npayments upi, {'wallet' if i % 2 else 'card'}", file=f)
```

**The right answer** to `groups c.csv r.offers --sku P` is one group, which takes off ₹480, and "safe". Every offer takes UPI and none excludes another, so there's nothing to search. `check` says "safe" at once, and so does `groups` for 40 such offers that all say `upi, card`. README.md expects this trouble only at some 150 offers.

**What it did:** it said "There may be other groups" and "NOT known to be safe", and exited with 3. That starts at 24 offers. With `--steps 1000000000000000`, it gave the right answer after 1.4 seconds for 36 offers, 8 for 40, and **156 for 48**.

It can hide a breach too. Take 24 of these offers, and add `offer BIG` with `discount 60%` and `payments wallet`. BIG alone breaks the floor, as `check` says. `groups` lists one group, of "at most ₹240.00", never mentions BIG, and exits with 3.

It isn't only this pattern. In a random sale of 40 offers, each for one to three of four methods, `groups` left all 15 safe products undecided, of the 60 that were tried.

### Bug 2: `plan --csv` exits with 0 when its report is lost

    tmp/main plan example/catalog.csv example/*.offers --csv > tmp/plan.csv 2> /dev/full

**The right answer** is exit code 2, which README.md gives for "lost output". With `--csv`, standard error carries the whole report. Without `--csv`, losing the same report does give 2.

**What it did:** it saved the plan, which was whole and right, lost the report, and exited with 0.

### For the owner to decide
These aren't counted as bugs, but each was seen and could hurt a user. The first five end with exit code 0.

1. **A second `--sku` silently replaces the first.** In example/, `groups --sku PHONE-5G --sku KURTA` reports only that KURTA is safe, though PHONE-5G can be sold below its floor. `--withhold` can be repeated, so a user may expect this to be too. Should it be refused?
2. **A placeholder is a real group.** Two offers of 15% that both say `group none`, or `group -`, are never stacked, so ₹1,000 passes a floor of ₹800. The same goes for `group “Bank, Card”` and `group “Bank, UPI”` in curly quotes, which are split at the comma and share the group `“Bank`.
3. **`except` can cancel a named category with no warning.** An offer of 30% with `categories toys/robots, books` and `except toys` is checked only against books. If its team meant "no toys but robots", the robots are wrongly called safe.
4. **A product in two categories is in neither.** A catalog cell of `"gifts, toys"` is one category, so the product escapes an offer for `toys`. There's no warning as long as some other product is in `toys`. Likewise `men’s` doesn't match `men's`.
5. **`plan --csv` prints names unchanged.** An offer whose name starts with `=` reaches a spreadsheet as a formula, and an escape code in a team's name reaches the terminal. The checkout needs exact names, so should such names be refused?
6. **Overlapping payment methods also leave `check` undecided, and make `plan` withhold offers needlessly.** Write 12 offers of ₹10 for `upi, card`, then 12 for `upi, wallet`, and 12 for `card, wallet`. A ₹1,000 product can't cost less than ₹760. With a floor of ₹740, `check` exits with 3, and `plan` withholds two offers for `steps`. With 20 of each and a floor of ₹580, it withholds 14, and `check` needs 29 seconds to decide that one product.
7. **An unfinished `groups` can miss the largest discount.** Write eight groups of five offers, one group after another, all of ₹10 except that the fifth offer is 60%. For bug 1's product, the report opens with "at most ₹80.00" and ends undecided, though `check` finds at once that the fifth offer alone breaks the floor.
