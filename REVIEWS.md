# Reviews

## 2027-01-07, after `--ignore-below`

I tried about 100 cases by hand, and four drawn sets against a spreadsheet simulator of my own:
- 60,000 scattered workbooks with moves, pastes, runs of sheets and small changes. None panicked, each new amount matched mine, and each total that was called safe had the same two amounts.
- 40,000 budgets with a row inserted at an edge, 60,000 with moves and renamed sheets, and 20,000 sorted lists. Those I looked into that differed from the true history gave bugs 3 and 5, or had another history that was as simple.

I also timed 23 large comparisons, of up to 100,000 rows or 2,000 sheets, and gave it links, pipes, a cut formula, a cell listed twice, UTF-16 and its own report. I found no fault in `--ignore-below`.

In the listings below, `|` stands for a line break.

### Bugs

**1. A sum that leaves out rows inserted at its edge isn't flagged, if its sheet was renamed and has grown.**

    old: [Sheet2]|A1 Ann|B1 100|A2 Bob|B2 200|A3 Total|B3 =SUM(B1:B2)|[Summary]|A1 Wages|B1 =Sheet2!B3
    new: [Staff]|A1 Ann|B1 100|C1 Clerk|A2 Bob|B2 200|C2 Cook|A3 Cy|B3 300|C3 Porter|A4 Di|B4 400|C4 Driver|A5 Total|B5 =SUM(B1:B2)|[Summary]|A1 Wages|B1 =Staff!B5
    with: --total Wages

- Right: "leaves out rows 3 to 4 (Cy to Di), inserted at its edge", reaching Wages. SPEC.md says that's always flagged, and it is if the sheet keeps its name. Every old cell is on Staff, and Summary followed it there.
- Got: Sheet2 deleted, Staff inserted, two pastes and no "Ranges to check". Wages is told "none of the findings", though it misses 700.
- If B1 is 110 in the new copy, the untouched sum is changed logic, "=SUM(B1:B2) -> =SUM(B1:B2)", which SPEC.md rules out too.

The flag is also lost if a table is really moved to a new sheet, and a row is then inserted. It's given if that sheet is an old one.

    old: [S]|A1 Rent|B1 900|A2 Power|B2 80|A3 Costs|B3 =SUM(B1:B2)|A5 Tax|B5 =B3*0.2
    new: [S]|A5 Tax|B5 =N!B4*0.2|[N]|A1 Rent|B1 900|A2 Power|B2 80|A3 Gas|B3 50|A4 Costs|B4 =SUM(B1:B2)

**2. A total that was cleared, or typed over with text, can be told "none of the findings".**

    old: A1 Code|B1 Amount|A2 4010|B2 900|A3 Costs|B3 =SUM(B2:B2)|A5 Income|A6 5010|B6 70
    new: the same, with B3 1,500 or with no B3
    with: --total Costs --explain

- Right: the finding at B3 reaches Costs, or the name is refused. By rule 5, a total that's told this comes to the same in both copies.
- Got: "What can reach A6 (Costs)", "none of the findings" and "5010.00 -> 5010.00". A6 is an account's code in the next table.
- Where a label comes twice, the total that was typed over is left out without a word. With `A1 Rent|B1 900|A2 Total|B2 =B1|A4 Fees|B4 70|A5 Total|B5 =B4`, and then B2 as `1,500`, the only answer to `--total Total` is "none of the findings", for B5.

**3. A row that's moved to just above another with its label is called deleted, and edits are made up.** Here Sales' Power is moved into Ops, and no number is touched.

    old: A1 Rent|B1 147|C1 592|A2 Power|B2 877|C2 831|A3 Water|B3 792|C3 74|A4 Sales|B4 =SUM(B1:B3)|A5 Rent|B5 271|C5 130|A6 Power|B6 517|C6 789|A7 Water|B7 470|C7 493|A8 Ops|B8 =SUM(B5:B7)
    new: A1 Rent|B1 147|C1 592|A2 Water|B2 792|C2 74|A3 Sales|B3 =SUM(B1:B2)|A4 Rent|B4 271|C4 130|A5 Power|B5 877|C5 831|A6 Power|B6 517|C6 789|A7 Water|B7 470|C7 493|A8 Ops|B8 =SUM(B4:B7)

- Right: old row 2 moved to row 5, and both sums are ranges to check. Rule 15 says that a move that shows is followed. Every row is intact and distinct, and one move is simpler than a deletion, an insertion and a retyped row. A like sheet with one column of amounts gets that answer.
- Got: old row 2 deleted, row 6 inserted, and eight findings, with "B5 (Power), was B6: 517 -> 877" and "C5 (Power), was C6: 789 -> 831" as changed inputs. It happens with twelve months too.

**4. `--explain` on a column takes time by the square of its rows, even with one edit.** Take 5,000 rows with a label, a quantity, a price, `=B2*C2` and `=D2/D$5002`, where D5002 is the sum of D. Retype one row's quantity and price, and give `--total E:E --explain`.

- Right: a second or so, as there's one step and 10,000 lines to print. README.md only warns of running balances with every row retyped.
- Got: 69 seconds, with a release build. With just an amount and its share in each of 25,000 rows, it took 101 seconds, against half a second without `--explain`. Explaining a column of 100,000 plain products took 38.

**5. A sum that only shifted is called changed, where a new row at its edge has its neighbor's label and a number matches by chance.** A second Rent is inserted at the top, and both old ones are retyped.

    old: A1 Rent|B1 800|A2 Power|B2 80|A3 Sales|B3 =SUM(B1:B2)|A4 Rent|B4 1500|A5 Power|B5 50|A6 Ops|B6 =SUM(B4:B5)
    new: A1 Rent|B1 1700|A2 Rent|B2 1500|A3 Power|B3 80|A4 Sales|B4 =SUM(B2:B3)|A5 Rent|B5 700|A6 Power|B6 50|A7 Ops|B7 =SUM(B5:B6)

- Right: row 1 inserted, and left out of the sum. That takes as few insertions and retyped cells, and changes no formula.
- Got: row 2 inserted, and the sum under "Changed logic", with no flag. It's still a finding, so the harm is small.

### For the owner to decide

README.md or NOTES.md allows each of these, but they could hurt. I saw them all.

- **A new item typed into a table's spare row isn't flagged, if anything else is in that row,** such as a note or a table alongside. The sum leaves it out, and is told "none of the findings".
- **Some sums aren't flagged for a row inserted just above them:** `=SUM(B2,B3,B4)`, `=SUBTOTAL(9,B2)`, and `=SUM(B2:C2)` in the row below its one item. SPEC.md says "always".
- **A month that's moved to the edge of a year's sum** and left out of it gives no finding, and exit 0.
- **`--explain` gives wrong amounts, with no warning, for values that a listing takes for text.** If B1 is `TRUE`, `=IF(B1=TRUE,B2,0)` comes to 0.00. A sum with `#N/A` in its range gets an amount, where Excel has an error. One whose rent went from `1,200` to `1,900` shows "110.00 -> 110.00".
- **Small changes aren't mentioned under a total that a finding also reaches,** unless `--explain` is given. With `--ignore-below 1`, a rent of 900 -> 950 and a rate of 0.2 -> 0.9, "What can reach" Tax lists the rent alone.
- **A formula that's pointed from a blank cell to a new amount "only followed moved cells".** That's so of `=B1+B9` -> `=B1+B12`, where row 12 is new and holds 5000. The added cell does reach the total.
- **Cutting `B1:B500` to the rows in use is no finding** once the rows have shifted down by one, so later entries would be left out unseen.
- **A column that's moved to the left of a total's label drops out of that total.** Its amounts can then change while the total is told "none of the findings".
