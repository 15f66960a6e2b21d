#!/bin/sh
# Tests the output and exit codes of the built program, $PROGRAM. It runs in an empty folder.
set -eu

# Runs a command, saves what it prints in the files out and err, and checks its exit code.
expect_exit() {
  expected_code=$1
  shift
  code=0
  "$@" > out 2> err || code=$?
  if [ "$code" != "$expected_code" ]; then
    echo "$*: expected exit code $expected_code, but got $code: $(cat err)"
    exit 1
  fi
}

expect_text() {
  grep -qF -- "$2" "$1" || { echo "expected '$2' in $1, but got: $(cat "$1")"; exit 1; }
}

cat > rules <<'END'
sale 2027-10-10 to 2027-10-20
accepts upi
rounding down
offer TENTH
  discount 10%
offer FLAT
  discount 100
END
printf 'sku,category,price,floor\nKITE,toys,1000,800\n' > catalog
expect_exit 0 "$PROGRAM" check catalog rules
expect_text out 'FLAT, then TENTH  ₹810.00'

: > empty
expect_exit 4 "$PROGRAM" check catalog rules empty
expect_text out 'empty has no rules'
expect_text err --allow-warnings
expect_exit 0 "$PROGRAM" check catalog rules empty --allow-warnings

printf 'BALL,toys,1000,800.01\n' >> catalog
expect_exit 1 "$PROGRAM" check catalog rules
expect_text out 'TENTH + FLAT breaks the floor of 1 product'

expect_exit 3 "$PROGRAM" check catalog rules --steps 1
expect_text out 'NOT known to be safe'

expect_exit 2 "$PROGRAM" check missing rules
expect_text err 'no such file or folder'

expect_exit 0 "$PROGRAM" --help
expect_text out usage

# A plan's report can be lost without its rows.
printf 'sku,offer,team,reason\nBALL,FLAT,,floor\n' > whole-plan
expect_exit 0 "$PROGRAM" plan catalog rules --csv
cmp whole-plan out
expect_exit 2 sh -c '"$PROGRAM" plan catalog rules --csv 2> /dev/full'
cmp whole-plan out

# Lost output outranks a broken floor, and a stream that's closed loses it too.
printf 'TOP,toys,1000,1001\n' >> catalog
expect_exit 1 "$PROGRAM" plan catalog rules --csv
mv out whole-plan
expect_exit 2 sh -c '"$PROGRAM" plan catalog rules --csv 2>&-'
cmp whole-plan out
expect_exit 2 sh -c '"$PROGRAM" plan catalog rules --csv > /dev/full'
expect_text err 'Offers to withhold'
