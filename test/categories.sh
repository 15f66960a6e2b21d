#!/bin/sh
# Runs each command on 100,000 products and 200 coupons that each list 500 of 2,000 brands.
set -eu

awk 'BEGIN {
  print "sku,category,price,floor"
  for (n = 0; n < 100000; n++) print "S" n ",fashion/brand" int(n / 50) ",1000,500"
}' > catalog

awk 'BEGIN {
  print "sale 2027-10-25 to 2027-10-31\naccepts upi\nrounding down"
  for (n = 0; n < 200; n++) {
    printf "offer O%d\ndiscount 100\ngroup coupons\ncategories ", n
    for (j = 0; j < 500; j++) printf "%sfashion/brand%d", j ? ", " : "", (n * 10 + j) % 2000
    print ""
  }
}' > rules

# Each of these takes a few seconds at most.
in_time() { timeout 30 "$PROGRAM" "$@" > out || { echo "$*: exit code $?"; exit 1; }; }

in_time groups catalog rules --sku S1
grep -qF 'Groups that can apply together: 50 ==' out
in_time check catalog rules
grep -qF '100,000  safe' out
in_time plan catalog rules
grep -qF '100,000  safe' out
