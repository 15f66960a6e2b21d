# Notes

## Rules that must always hold
1. Every example purchase qualifies for all the offers that it names. Its prices are in whole paise, under the declared rounding. No discount passes its cap, and no price falls below zero.
2. No stack, pair or group has two mutually exclusive offers, the same offer twice, or an offer that's withheld from its product.
3. There are no false alarms. A dangerous stack's example really is below the floor, and an order-dependent pair's example really has two prices.
4. If a product is called safe, no purchase of it costs less than its floor, whatever the offers and their order. So an unfinished search never calls it safe, and is always flagged.
5. A run exits with 0 only if every product that it checked is safe, it dropped no product that `--sku` named, and it lost no part of its report. Without `--allow-warnings`, it also has no warnings.
6. A `#` that touches a word, on a line with a rule, never silently cuts that rule short.
7. A promised offer is never withheld, even by a row for its group or `all`.
8. With a plan in force, no product can be sold below its floor, unless its list price or promised offers alone do that.
9. Giving back any one offer that's withheld for `floor` lets its product be sold below the floor. A plan takes nothing more from a product that `check` calls safe.
10. A plan keeps every row that it was given for a product in the catalog. It never names a group or `all`, but lists each offer of such a row that isn't promised and that some purchase of the product could otherwise have. The row changes nothing for any other product.
11. The file that `plan --csv` prints reads back as the same plan, whatever the names. Used alone with the same catalog and rules, it gives each product the verdict that `plan` gave it.

## Other rules

### Findings
- A price equal to the floor is safe. A list price below its floor is a dangerous stack of no offers.
- A pair counts even if rounding is its only difference.
- `check` lists first the stacks that affect the most products. Its example is the deepest breach that it came across, which needn't be the cheapest order. `groups` looks for that.
- If the steps run out just after a product's first breach is found, that stack is still reported, and may have offers to spare.
- In `groups`, finding the payment methods that matter gets `--steps`, and so does listing the groups. Their orders share as many again. So it and `check` can differ in what they leave undecided.

### Warnings
- A rule file has no rules if it holds only blank lines and comments. One that only declares the sale gets no warning. Empty files are warned of in command-line order, under the names that they were given there.
- An unknown sku is warned of once for each `--withhold` file that names it.
- `groups` warns about the whole sale and catalog, so it can exit with 4 for an offer that isn't for its product.

### Plans and `--withhold`
- If `plan` keeps any offer that isn't promised, `check` with the same `--steps` calls that product safe.
- "Offers to withhold" includes the rows that were given. Its count of searches that ran out is a count of rows.
- A row may name an offer that its product can't have. It changes nothing, and `plan` keeps it as `given`.
- A row for a group covers the offers that have it in their `group` line, and not those that only exclude it. A group that no offer is in is an unknown name, but `all` is accepted even in a sale with no offers.
- A `--withhold` file is refused if it's empty, lacks one of its two columns or repeats one, or has a blank sku or offer. An unknown name or a promised offer is refused even in a row whose sku is unknown.

### Reading the files
- Names, categories and payment methods ignore case, invisible characters, and the kind and number of spaces between two words, so `group None` is refused too. A sku has to match exactly. In a `priority` line, `promised` ignores case.
- An unknown keyword, payment method or excluded name is refused. So are a repeated offer or sku, a repeat of one of the catalog's four columns, an offer called `all`, a group with an offer's name, and a catalog with no products.
- After a rule, a no-break space beside a `#` doesn't count as a space, so the file is refused.
- Lines end with LF or CR LF. In a rule file, any other line break within a line is refused, even in a comment.
- An amount has at most two decimals and is at most ₹1 lakh crore. Its commas may be Indian or Western. A percentage has at most two decimals and is at most 100.
