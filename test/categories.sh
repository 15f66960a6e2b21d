#!/bin/sh
# Runs each command on 100,000 products and 200 coupons that each list 500 of 2,000 brands.
set -eu

# Writes the coupons. Each has $1 and then its brands, whose names start with $2.
write_rules() {
  awk -v line="$1" -v prefix="$2" 'BEGIN {
    print "sale 2027-10-25 to 2027-10-31\naccepts upi\nrounding down"
    for (n = 0; n < 200; n++) {
      printf "offer O%d\ndiscount 100\ngroup coupons\n%s ", n, line
      for (j = 0; j < 500; j++) printf "%s%s%d", j ? ", " : "", prefix, (n * 10 + j) % 2000
      print ""
    }
  }' > rules
}

# Takes the exit code, some text of the output, and the command. Each takes a few seconds at most.
expect_soon() {
  expected_code=$1 text=$2
  shift 2
  code=0
  timeout 30 "$PROGRAM" "$@" > out 2> err || code=$?
  [ "$code" = "$expected_code" ] || { echo "$*: exit code $code"; exit 1; }
  grep -qF -- "$text" out || { echo "$*: expected '$text'"; exit 1; }
}

# Takes the exit code, and how many of the coupons a product can have.
try_each_command() {
  expect_soon "$1" "apply together: $2 ==" groups catalog rules --sku S1
  expect_soon "$1" '100,000  safe' check catalog rules
  expect_soon "$1" '100,000  safe' plan catalog rules
}

awk 'BEGIN {
  print "sku,category,price,floor"
  for (n = 0; n < 100000; n++) print "S" n ",fashion/brand" int(n / 50) ",1000,500"
}' > catalog

write_rules categories fashion/brand
try_each_command 0 50

# An opt-out has to find each product's offers too.
awk 'BEGIN { print "sku,offer"; for (n = 0; n < 100000; n++) print "S" n ",all" }' > opt-outs
expect_soon 0 'O199, from 25,000 products' plan catalog rules --withhold opt-outs --all

write_rules except fashion/brand
try_each_command 0 150

# Now no two products share a category, and a brand's products are scattered.
awk 'BEGIN {
  print "sku,category,price,floor"
  for (n = 0; n < 100000; n++) print "S" n ",fashion/brand" n * 7 % 2000 "/line" n ",1000,500"
}' > catalog

write_rules categories fashion/brand
try_each_command 0 50

# Every name is misspelled, so each gets a warning, and so does each coupon.
write_rules categories fashion/brnad
expect_soon 4 'Warnings: 100,200 ==' check catalog rules
