#!/bin/sh
# Explains a budget of 2,000 rows by 12 months in which every row is retyped, and a long ledger.
set -eu

# Each amount is a row's number and a month's, plus $1. The last column is a running balance.
budget() {
  awk -v extra="$1" 'BEGIN {
    for (month = 1; month <= 12; month++) printf "%c1 month %d\n", 65 + month, month
    print "N1 Year"
    for (row = 2; row <= 2001; row++) {
      printf "A%d item %d\n", row, row
      for (month = 1; month <= 12; month++) {
        printf "%c%d %.2f\n", 65 + month, row, row * 100 + month + extra
      }
      printf "N%d =SUM(B%d:M%d)\nO%d =O%d+N%d\n", row, row, row, row, row - 1, row
    }
    print "A2002 Total"
    for (column = 66; column <= 78; column++) printf "%c2002 =SUM(%c2:%c2001)\n", column, column, column
    print "O2002 =O2001"
  }'
}

explain() {
  code=0
  timeout 60 "$PROGRAM" old new --explain --total "$@" > out || code=$?
  [ "$code" = 1 ] || { echo "$1: expected exit code 1, but got $code"; exit 1; }
}

expect_count() {
  count=$(grep -c -- "$2" out || true)
  [ "$count" = "$1" ] || { echo "expected $1 of '$2', but got $count:"; tail -n 20 out; exit 1; }
}

budget 0 > old
budget 0.25 > new
explain Total
expect_count 1 '^Amount of N2002 (Total, Year): 2403756000.00 -> 2403762000.00$'
expect_count 1 '^Amount of O2002 (Total): 2403756000.00 -> 2403762000.00$'
expect_count 24000 '^  +0.25 \[[0-9]*\] row .*, changed inputs$'
expect_count 4000 '^  +3.00 \[[0-9]*-[0-9]*\] row .*, changed inputs$'

explain Year
expect_count 2001 '^Amount of N'

# All but one of the changes are small.
budget 0.25 | sed 's/^B2 .*/B2 300/' > new
explain Total --ignore-below 0.26
expect_count 3 '^  +99.00 \[1\] row 2 (item 2), changed inputs$'
expect_count 2 '^  +5999.75 small changes$'
expect_count 11 '^  +500.00 small changes$'
expect_count 1 '^1 finding. 0 formulas only followed moved cells. 23,999 small changes ignored.$'

# A number of a million digits is compared by its last one, and so is one with a huge exponent.
long() { printf 'A1 Total\nB1 1.%01000000d\nB2 %sE999999999999\n' "$1" "$1"; }
long 1 > old
long 2 > new
explain Total --ignore-below 1E-1000000
expect_count 1 '^2 findings. 0 formulas only followed moved cells.$'
explain Total --ignore-below 1.1E-1000000
expect_count 1 '^1 finding. 0 formulas only followed moved cells. 1 small change ignored.$'

# A chain of 100,000 formulas is far deeper than the stack.
seq 1 100000 | awk '{ printf "A%d item %d\nB%d =B%d+1\n", $1, $1, $1, $1 + 1 }' > chain
{ cat chain; echo 'B100001 5'; } > old
{ cat chain; echo 'B100001 7'; } > new
explain B1
expect_count 1 '^Amount of B1 (item 1): 100005.00 -> 100007.00$'
