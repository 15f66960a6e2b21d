# Reviews

## 2027-01-07, at 07fd4a1
One bug, which is about speed. No answer was found that goes against SPEC.md, README.md or NOTES.md.

### What was tried
- 10,000 random sales of up to nine offers, through the built program, against a brute force written for this review. They had all four roundings, prices up to the largest allowed, floors within a paisa of a stack's price, promises, opt-outs, and names with commas, quotes and Hindi (and line breaks in skus). Every verdict, stack, pair, group, example and plan matched. With as few as 0 steps, each plan was still sound and read back the same.
- Odd files: CR endings, stray quotes, a repeated header, a file given twice through a link, the wrong file, a folder, a plan piped into `check`, a plan saved over itself, and a full or closed output. Each was read rightly or refused.
- Size: 100,000 products with 200 offers, and 5,000 offers on one product.

### Bug: offers that list many categories take minutes
The rule language has no line for brands, so an offer for chosen brands has to list them as categories. This writes 100,000 products in 2,000 categories, and 200 coupons that each name 500 of them:

```python
with open("c.csv", "w") as f:
    print("sku,category,price,floor", file=f)
    for i in range(100_000): print(f"S{i},fashion/brand{i // 50},1000,500", file=f)
with open("r.offers", "w") as f:
    print("sale 2027-10-25 to 2027-10-31\naccepts upi\nrounding down", file=f)
    for i in range(200):
        brands = ", ".join(f"fashion/brand{(i * 10 + j) % 2000}" for j in range(500))
        print(f"offer O{i}\ndiscount 100\ngroup coupons\ncategories {brands}", file=f)
```

**The right answer** is that every product is safe, in a few seconds. No two of the coupons stack, so there's nothing to search. Without the `categories` lines, every product has all 200 coupons, and `check` takes 3 seconds. README.md gives 4 seconds for a sale of this size, and names no limit on categories.

**What it did,** on four cores: `check c.csv r.offers` gave that answer after 126 seconds. `groups c.csv r.offers --sku S1` took 59 seconds for its one product. With 1, 30 and 300 categories for each offer, `check` took 0.7, 10 and 94 seconds, and `plan` took 98 with 300.

### For the owner to decide
These aren't counted as bugs, but each was seen and could hurt a user. The first seven end with exit code 0. Names in capitals are from example/.

1. **`check` trusts an opt-out that the checkout hasn't got.** Save a plan with opt-outs.csv, and then add a late offer of 50% on fashion. `check --withhold plan.csv --withhold opt-outs.csv` finds all four products safe, and its report doesn't mention that anything is withheld. But the checkout knows only plan.csv, and would sell KURTA for ₹649.50, against a floor of ₹750. Should `check` say what it took to be withheld?
2. **An opt-out doesn't stop a promised offer** (the open question in NOTES.md). With `KURTA,all` and a promised 30% on fashion, KURTA still gets the 30%, and the report never mentions that offer. The ticket says "every offer in the sale". Should there at least be a line about it?
3. **Lost or misspelled input can pass with no warning.** PHONE-5G can be sold below its floor, but is called safe if CARD10 is lost from its file, if its own category is typed `Electronic/Phones`, or if the catalog ends in the middle of its floor, at `1180`. Two offers in `group bank # 1` and `group bank # 2` are never stacked. An offer in `group bank-offer` escapes the opt-out `EARBUDS,bank-offers`.
4. **"Safe" leaves out baskets.** A ₹600 product with a floor of ₹550 passes beside "₹200 off, minimum ₹999", though two would cost ₹500 each.
5. **"Safe" leaves out a checkout that takes each percentage from the list price.** Two offers of 20% on ₹1,000 pass a floor of ₹620, and would cost ₹600 there.
6. **`--allow-warnings` also excuses a lost opt-out.** With `kurta,all` for `KURTA,all`, `plan --csv --allow-warnings` prints the warning, and saves a plan with no row for KURTA.
7. **An offer that's withheld for `steps` stays withheld.** Pass the saved plan back, as README.md advises, and its rows become `given`, so raising `--steps` no longer decides them. After `--steps 0`, nine rows stay where one is needed.
8. **Pairs are judged only from the list price.** On ₹1,200, "₹100 off" and "10% up to ₹100" aren't reported, though their order is worth ₹10 after "50% off".
9. **Dense sales are slow.** With 200 offers that are all for the whole catalog, `check` took 57 seconds for 100,000 products. With 200 small capped offers, 40% of them for the whole catalog, `plan` took 22 seconds for 10,000 products, and 953 of its rows were for `steps`.
