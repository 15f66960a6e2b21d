# Notes

## Rules that must always hold
1. Every example purchase qualifies for all the offers that it names.
2. Every price in an example is in whole paise, under the declared rounding. No discount passes its cap, and no price falls below zero.
3. Mutually exclusive offers never appear in one stack, and no offer appears twice.
4. An unfinished search never certifies a product as safe, and is always flagged.
5. If a product is called safe, no purchase of it costs less than its floor, whatever the offers and their order.
6. No false alarms: a dangerous stack's example really is below the floor, and an order-dependent pair's example really has two prices.
7. A `#` that touches a word, on a line with a rule, never silently cuts that rule short.
8. Without `--allow-warnings`, a check that exits with 0 has no warnings. With or without it, every product that it checked is safe.
9. With a plan in force, no product can be sold below its floor, unless its list price or promised offers alone do that.
10. A promised offer is never withheld, even by a row for its group or `all`. Giving back any one offer that's withheld for `floor` lets its product be sold below the floor.
11. A withheld offer never appears in that product's stacks, pairs or groups.
12. A plan keeps every row that it was given for a product in the catalog, and takes nothing more from a product that `check` calls safe. It never names a group or `all`, but lists each offer of such a row that isn't promised and that some purchase of the product could otherwise have.
13. The file that `plan --csv` prints reads back as the same plan, whatever the names.
14. A row for a group or `all` changes nothing for any other product.
15. A saved plan, used alone with the same catalog and rules, gives each product the verdict that `plan` gave it.
16. No run exits with 0 after dropping a product that `--sku` named, or losing part of its report.

## Other rules
- A minimum is tested against the list price, and not the price after earlier discounts.
- A purchase is one unit of one product, on one day of the sale, with one payment method.
- Offers apply in any order, each to the price that the one before it left.
- A pair is order-dependent only if its two orders differ when starting from the list price. So on ₹1,200, "₹100 off" and "10% up to ₹100" aren't reported, though after "50% off" their order is worth ₹10. The floor search does try those orders.
- A price equal to the floor is safe. A list price below its floor is a dangerous stack of no offers.
- Only the days of the sale are checked, even for an offer that runs longer.
- A pair counts even if rounding is its only difference.
- A rule file has no rules if it holds only blank lines and comments. One that only declares the sale gets no warning. Empty files are warned of in command-line order, under the names that they were given there.
- `groups` warns about the whole sale and catalog, so it can exit with 4 for an offer that isn't for its product.
- Pairs don't change the exit code.
- `check` lists first the stacks that affect the most products. Its example is the deepest breach that it came across, which needn't be the cheapest order. `groups` looks for that.
- If the steps run out just after a product's first breach is found, that stack is still reported, and may have offers to spare.
- In `groups`, finding the payment methods that matter gets `--steps`, and so does listing the groups. Their orders share as many again. So it and `check` can differ in what they leave undecided.
- In a `priority` line, `promised` ignores case.
- If `plan` finds that a product's list price or promised offers break its floor, all its other offers are withheld for `floor`.
- If `plan` keeps any offer that isn't promised, `check` with the same `--steps` calls that product safe.
- A row of `--withhold` may name an offer that its product can't have. It changes nothing, and `plan` keeps it as `given`.
- A row for a group covers the offers that have it in their `group` line, and not those that only exclude it. A group that no offer is in is an unknown name, but `all` is accepted even in a sale with no offers.
- If `--withhold` is repeated, the rows of all its files count, and an unknown sku is warned of once for each file that names it.
- "Offers to withhold" includes the rows that were given. Its count of searches that ran out is a count of rows.
- A `--withhold` file is refused if it's empty, lacks one of its two columns or repeats one, or has a blank sku or offer. An unknown name or a promised offer is refused even in a row whose sku is unknown.
- Names, categories and payment methods ignore case, invisible characters, and the kind and number of spaces between two words. A sku doesn't.
- An unknown keyword, payment method or excluded name is refused. So are a repeated offer or sku, a repeat of one of the catalog's four columns, an offer called `all`, a group with an offer's name, and a catalog with no products.
- The names that a group can't have match as other names do, so `None` is refused too. An offer may be called `none` or `-`.
- After a rule, a no-break space beside a `#` doesn't count as a space, so the file is refused.
- Lines end with LF or CR LF. In a rule file, any other line break within a line is refused, even in a comment.
- An amount has at most two decimals and is at most ₹1 lakh crore. Its commas may be Indian or Western. A percentage has at most two decimals and is at most 100.
