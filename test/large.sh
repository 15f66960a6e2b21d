#!/bin/sh
# Checks and plans a sale of 200 offers from 40 teams and 100,000 products, whose answers are known.
set -eu

# There are eight groups, and the best offer of each is 5% off, with any payment on the first day.
awk 'BEGIN {
  print "sale 2027-10-10 to 2027-10-20\naccepts upi, card, cash\nrounding down"
  split("upi card cash", methods)
  for (n = 0; n < 200; n++) {
    print "offer O" n "\nteam T" n % 40 "\ngroup G" n % 8
    if (n < 8) { print "discount 5%\ndates 2027-10-10"; continue }
    print "discount " 1 + n % 4 "% up to " 50 * (1 + n % 7) "\npayments " methods[1 + n % 3]
    print "categories d" n % 11 "\ndates 2027-10-" 10 + n % 9 " to 2027-10-20"
  }
}' > rules

# Eight offers of 5% leave 66.3% of a price. One floor in ten is above that, and the rest are below.
awk 'BEGIN {
  print "sku,category,price,floor"
  for (n = 0; n < 100000; n++) {
    hundreds = 2 + n % 997
    print "P" n ",d" n % 11 "/s" n % 13 "," hundreds * 100 "," hundreds * (n % 10 ? 66 : 67)
  }
}' > catalog

code=0
"$PROGRAM" check catalog rules > out || code=$?
test "$code" = 1
tail -3 out > counts
diff - counts <<'END'
    10,000  can be sold below the floor
         0  undecided
    90,000  safe
END

"$PROGRAM" groups catalog rules --sku P1 > out
grep -qF 'P1, with a floor of ₹198.00, is safe.' out

# The 5% offers come last. Seven of them and 4% off leave 67.04%, so only the eighth has to go.
"$PROGRAM" plan catalog rules --csv > plan 2> out
awk 'BEGIN {
  print "sku,offer,team,reason"
  for (n = 0; n < 100000; n += 10) print "P" n ",O7,T7,floor"
}' | cmp - plan
"$PROGRAM" check catalog rules --withhold plan > out
grep -qF '100,000  safe' out

# With no steps, every offer is withheld from every product, which takes 2.5 million rows.
"$PROGRAM" plan catalog rules --csv --steps 0 > plan 2> out
"$PROGRAM" plan catalog rules --csv --withhold plan > again 2> out
sed 's/,steps$/,given/' plan | cmp - again

# Every product opts out of G7, which its floor may need, and every other one out of the sale too.
awk 'BEGIN {
  print "sku,offer"
  for (n = 0; n < 100000; n++) print "P" n ",g7" (n % 2 ? "\nP" n ",all" : "")
}' > opt-outs
"$PROGRAM" check catalog rules --withhold opt-outs > out
grep -qF '100,000  safe' out

# The plan lists the offers for the whole catalog, and those for the product's own department.
"$PROGRAM" plan catalog rules --csv --withhold opt-outs > plan 2> out
awk 'BEGIN {
  print "sku,offer,team,reason"
  for (n = 0; n < 100000; n++) for (o = n % 2 ? 0 : 7; o < 200; o += n % 2 ? 1 : 8) {
    if (o < 8 || o % 11 == n % 11) print "P" n ",O" o ",T" o % 40 ",given"
  }
}' | cmp - plan
