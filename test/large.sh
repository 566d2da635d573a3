#!/bin/sh
# Compares ledgers of 50,000 rows with running totals, which a slow step would make quadratic.
set -eu

# Prints a ledger of the items whose numbers are on standard input.
ledger() {
  awk '{
    printf "A%d item %d\nB%d %d\nC%d 2\n", NR, $1, NR, $1 * 7, NR
    printf "D%d =B%d*C%d\nE%d =SUM($D$1:D%d)\n", NR, NR, NR, NR, NR
  }
  END { printf "A%d Total\nD%d =SUM(D1:D%d)\n", NR + 1, NR + 1, NR }'
}

compare() {
  code=0
  "$PROGRAM" old "$1" --total Total > out || code=$?
  [ "$code" = 1 ] || { echo "$1: expected exit code 1, but got $code"; exit 1; }
}

expect_line() {
  grep -qxF -- "$1" out || { echo "expected '$1', but got:"; tail -n 20 out; exit 1; }
}

seq 1 50000 | ledger > old

{ seq 1 9; echo 99999; seq 10 50000; } | ledger > inserted
compare inserted
expect_line '  row 10 (item 99999) inserted'
expect_line '      D1:D9 leaves out row 10 (item 99999), inserted at its edge'
expect_line '6 findings. 99,983 formulas only followed moved cells.'

seq 1 50000 | awk '{ print $1 * 7919 % 50000 + 1 }' | ledger > shuffled
compare shuffled
if grep -qE '^(Changed inputs|Added cells|Removed cells)' out; then
  echo "a shuffled row wasn't recognized"
  exit 1
fi

# Every second row is the same. One sum is cut short, and the first row is moved to the end.
repeats() {
  awk -v range="$1" '{ printf "A%d item %d\nB%d 7\n", NR, $1 % 2 ? $1 : 0, NR }
  END { printf "A%d Total\nB%d =SUM(%s)\n", NR + 1, NR + 1, range }'
}

seq 1 50000 | repeats B3:B40000 > old
{ seq 2 50000; echo 1; } | repeats B2:B19999 > repeated
compare repeated
expect_line '  old row 1 (item 1) moved to row 50000'
expect_line '  [1] B50001 (Total): =SUM(B3:B40000) -> =SUM(B2:B19999)'

# Every row may spill, and the total reads 50,000 running totals and one blank cell.
{ seq 1 50000 | ledger; seq 1 50000 | sed 's/.*/F& =ROUND(B:B,0)/'; } \
  | sed 's/^D50001 .*/D50001 =SUM(E1:E50000,G9)/' > old
sed 's/^C7 2$/C7 3/' old > spills
compare spills
expect_line "  Any edit may reach it: F1 may spill, which can't be traced, and nor can 8 other formulas."

expect_no_layout_but() {
  layout=$(grep -E '^  (old )?(row|column)s? ' out || true)
  [ "$layout" = "$1" ] || { echo "expected the layout '$1', but got:"; head -n 20 out; exit 1; }
}

# Every second item is given another's round number, and a new item is inserted.
rounds() {
  awk -v extra="$1" '{
    printf "A%d item %d\n", NR, $1
    for (column = 66; column <= 71; column++) printf "%c%d %d\n", column, NR, 100 * ($1 + $1 % 2 * extra)
  }
  END { printf "A%d Total\nB%d =SUM(B1:G%d)\n", NR + 1, NR + 1, NR }'
}

seq 1 30000 | rounds 0 > old
{ seq 1 9; echo 99998; seq 10 30000; } | rounds 2 > rounded
compare rounded
expect_no_layout_but '  row 10 (item 99998) inserted'
expect_line '90,007 findings. 1 formula only followed moved cells.'

# Months have no headings. In one row of three, a raised amount is the next month's old one.
months() {
  seq 1 30000 | awk -v extra="$1" '{
    printf "A%d item %d\n", NR, NR
    for (month = 1; month <= 6; month++) {
      printf "%c%d %d\n", 65 + month, NR, 1000 * NR + month * (NR % 3 ? 7 : 10) + extra
    }
  }
  END { printf "A%d Total\nB%d =SUM(B1:G%d)\n", NR + 1, NR + 1, NR }'
}

months 0 > old
months 10 > raised
compare raised
expect_no_layout_but ''
expect_line '180,000 findings. 0 formulas only followed moved cells.'

# The amounts are all retyped under a new heading. Then 30,000 rows are added, whose running totals
# are each flagged for the rest.
draft() {
  seq 2 "$2" | awk -v heading="$1" -v extra="$3" 'BEGIN { printf "A1 Item\nB1 %s\nC1 So far\n", heading }
  { printf "A%d item %d\nB%d %d\nC%d =SUM($B$2:B%d)\n", $1, $1, $1, $1 + extra, $1, $1 }
  END { printf "A%d Total\nB%d =SUM(B2:B%d)\n", NR + 2, NR + 2, NR + 1 }'
}

draft Draft 30000 0 > old
draft Final 30000 500000 > final
compare final
expect_no_layout_but ''
expect_line '30,000 findings. 0 formulas only followed moved cells.'

draft Final 60000 500000 > longer
compare longer
expect_no_layout_but '  rows 30001 to 60000 (item 30001 to item 60000) inserted'

# Every row has a new label and new amounts. Each is read by the next, and the last by the total.
chain() {
  seq 1 10000 | awk -v label="$1" -v extra="$2" 'BEGIN { print "A1 Item\nB1 In\nC1 Out\nD1 Left" }
  { printf "A%d %s %d\nB%d %d\nC%d %d\n", NR + 1, label, NR, NR + 1, NR + extra, NR + 1, extra - NR }
  { printf "D%d =D%d+B%d-C%d\n", NR + 1, NR, NR + 1, NR + 1 }
  END { printf "A%d Total\nD%d =D%d\n", NR + 2, NR + 2, NR + 1 }'
}

chain item 0 > old
chain line 500000 > renamed
compare renamed
expect_no_layout_but ''
expect_line '30,000 findings. 0 formulas only followed moved cells.'

# A column is pasted onto a new sheet and retyped, and its running totals follow it. Those that stop
# short are flagged for the rest. With other labels it's no paste, and they've all changed.
pasted() {
  seq 1 50000 | awk -v sheet="$1" -v label="$2" -v extra="$3" '{
    printf "[%s]\nA%d %s %d\nB%d %d\n", sheet, NR, label, NR, NR, NR + extra
    printf "[Sums]\nA%d day %d\nB%d =SUM(%s!B1:B%d)\n", NR, NR, NR, sheet, NR + 1
  }
  END { printf "A%d Total\nB%d =B%d\n[Items]\n", NR + 1, NR + 1, NR }'
}

pasted Items item 0 > old
pasted Moved item 500000 > moved
compare moved
expect_line '199,998 findings. 0 formulas only followed moved cells.'

pasted Moved line 500000 > replaced
compare replaced
expect_line '250,000 findings. 0 formulas only followed moved cells.'

# A ledger is dragged a column to the right, and the rates above it stay. Its running totals start
# from a blank row.
dragged() {
  printf 'A1 Rate\nB1 %s\nA2 Fee\nB2 5\n' "$4"
  seq 4 50003 | awk -v a="$1" -v b="$2" -v c="$3" '{
    printf "%s%d item %d\n%s%d %d\n", a, $1, $1, b, $1, $1 * 7
    printf "%s%d =SUM(%s$3:%s%d)*$B$1\n", c, $1, b, b, $1
  }
  END { printf "%s50004 Total\n%s50004 =%s50003\n", a, c, c }'
}

dragged A B C 2 > old
dragged B C D 3 > aside
compare aside
expect_line '  old A4:C50004 pasted to B4:D50004'
expect_no_layout_but ''
expect_line '1 finding. 50,001 formulas only followed moved cells.'

# Each of 5,000 like tables gains or loses a row, and one that does neither is dragged.
tables() {
  seq 1 5000 | awk -v edit="$1" '{
    columns = edit && NR == 50 ? "BC" : "AB"
    for (item = 1; item <= 4 + (NR == 50 ? 0 : edit * (NR % 2 * 2 - 1)); item++) {
      printf "%s%d item %d\n", substr(columns, 1, 1), ++row, item == 5 ? 9 : item
      printf "%s%d %d\n", substr(columns, 2, 1), row, 10 * NR + item
    }
    row++
  }
  END { printf "A%d Total\nB%d 1\n", row + 1, row + 1 }'
}

tables 0 > old
tables 1 > one_dragged
compare one_dragged
expect_line '  old A246:B249 pasted to B247:C250'
expect_line '9,998 findings. 0 formulas only followed moved cells.'

# The far corner of a sheet costs no more than the near one.
printf 'A1 Total\nB1 =SUM(C:XFD)\nXFD1048576 1\n' > old
printf 'A1 Total\nB1 =SUM(C:XFD)\nXFD1048576 2\n' > corner
compare corner
expect_line '      through B1'

# One sheet more than a cell's sort key has room for is refused.
{ seq 1 4194305 | sed 's/.*/[&]/'; echo 'A1 1'; } > sheets
code=0
"$PROGRAM" sheets old 2> out || code=$?
[ "$code" = 2 ] || { echo "sheets: expected exit code 2, but got $code"; exit 1; }
expect_line 'sheetdiff: sheets:4194305: there are too many sheets'
