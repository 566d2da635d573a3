# Reviews

## 2027-01-07, after `--ignore-below`

I tried about 100 cases by hand, and four drawn sets against a spreadsheet simulator of my own:
- 60,000 scattered workbooks with moves, pastes, runs of sheets and small changes. None panicked, each new amount matched mine, and each total that was called safe had the same two amounts.
- 40,000 budgets with a row inserted at an edge, 60,000 with moves and renamed sheets, and 20,000 sorted lists. Those I looked into that differed from the true history gave bugs 3 and 5, or had another history that was as simple.

I also timed 23 large comparisons, of up to 100,000 rows or 2,000 sheets, and gave it links, pipes, a cut formula, a cell listed twice, UTF-16 and its own report. I found no fault in `--ignore-below`.

In the listings below, `|` stands for a line break.

### Bugs

**1. A sum that leaves out rows inserted at its edge isn't flagged, if its sheet was renamed and has grown.**

    old: [Sheet2]|A1 Ann|B1 100|A2 Bob|B2 200|A3 Total|B3 =SUM(B1:B2)|[Summary]|A1 Wages|B1 =Sheet2!B3
    new: [Staff]|A1 Ann|B1 100|C1 Clerk|A2 Bob|B2 200|C2 Cook|A3 Cy|B3 300|C3 Porter|A4 Di|B4 400|C4 Driver|A5 Total|B5 =SUM(B1:B2)|[Summary]|A1 Wages|B1 =Staff!B5
    with: --total Wages

- Right: "leaves out rows 3 to 4 (Cy to Di), inserted at its edge", reaching Wages. SPEC.md says that's always flagged, and it is if the sheet keeps its name. Every old cell is on Staff, and Summary followed it there.
- Got: Sheet2 deleted, Staff inserted, two pastes and no "Ranges to check". Wages is told "none of the findings", though it misses 700.
- If B1 is 110 in the new copy, the untouched sum is changed logic, "=SUM(B1:B2) -> =SUM(B1:B2)", which SPEC.md rules out too.

The flag is also lost if a table is really moved to a new sheet, and a row is then inserted. It's given if that sheet is an old one.

    old: [S]|A1 Rent|B1 900|A2 Power|B2 80|A3 Costs|B3 =SUM(B1:B2)|A5 Tax|B5 =B3*0.2
    new: [S]|A5 Tax|B5 =N!B4*0.2|[N]|A1 Rent|B1 900|A2 Power|B2 80|A3 Gas|B3 50|A4 Costs|B4 =SUM(B1:B2)

**2. A total that was cleared, or typed over with text, can be told "none of the findings".**

    old: A1 Code|B1 Amount|A2 4010|B2 900|A3 Costs|B3 =SUM(B2:B2)|A5 Income|A6 5010|B6 70
    new: the same, with B3 1,500 or with no B3
    with: --total Costs --explain

- Right: the finding at B3 reaches Costs, or the name is refused. By rule 5, a total that's told this comes to the same in both copies.
- Got: "What can reach A6 (Costs)", "none of the findings" and "5010.00 -> 5010.00". A6 is an account's code in the next table.
- Where a label comes twice, the total that was typed over is left out without a word. With `A1 Rent|B1 900|A2 Total|B2 =B1|A4 Fees|B4 70|A5 Total|B5 =B4`, and then B2 as `1,500`, the only answer to `--total Total` is "none of the findings", for B5.

**3. A row that's moved to just above another with its label is called deleted, and edits are made up.** Here Sales' Power is moved into Ops, and no number is touched.

    old: A1 Rent|B1 147|C1 592|A2 Power|B2 877|C2 831|A3 Water|B3 792|C3 74|A4 Sales|B4 =SUM(B1:B3)|A5 Rent|B5 271|C5 130|A6 Power|B6 517|C6 789|A7 Water|B7 470|C7 493|A8 Ops|B8 =SUM(B5:B7)
    new: A1 Rent|B1 147|C1 592|A2 Water|B2 792|C2 74|A3 Sales|B3 =SUM(B1:B2)|A4 Rent|B4 271|C4 130|A5 Power|B5 877|C5 831|A6 Power|B6 517|C6 789|A7 Water|B7 470|C7 493|A8 Ops|B8 =SUM(B4:B7)

- Right: old row 2 moved to row 5, and both sums are ranges to check. Rule 15 says that a move that shows is followed. Every row is intact and distinct, and one move is simpler than a deletion, an insertion and a retyped row. A like sheet with one column of amounts gets that answer.
- Got: old row 2 deleted, row 6 inserted, and eight findings, with "B5 (Power), was B6: 517 -> 877" and "C5 (Power), was C6: 789 -> 831" as changed inputs. It happens with twelve months too.

**4. `--explain` on a column takes time by the square of its rows, even with one edit.** Take 5,000 rows with a label, a quantity, a price, `=B2*C2` and `=D2/D$5002`, where D5002 is the sum of D. Retype one row's quantity and price, and give `--total E:E --explain`.

- Right: a second or so, as there's one step and 10,000 lines to print. README.md only warns of running balances with every row retyped.
- Got: 69 seconds, with a release build. With just an amount and its share in each of 25,000 rows, it took 101 seconds, against half a second without `--explain`. Explaining a column of 100,000 plain products took 38.

**5. A sum that only shifted is called changed, where a new row at its edge has its neighbor's label and a number matches by chance.** A second Rent is inserted at the top, and both old ones are retyped.

    old: A1 Rent|B1 800|A2 Power|B2 80|A3 Sales|B3 =SUM(B1:B2)|A4 Rent|B4 1500|A5 Power|B5 50|A6 Ops|B6 =SUM(B4:B5)
    new: A1 Rent|B1 1700|A2 Rent|B2 1500|A3 Power|B3 80|A4 Sales|B4 =SUM(B2:B3)|A5 Rent|B5 700|A6 Power|B6 50|A7 Ops|B7 =SUM(B5:B6)

- Right: row 1 inserted, and left out of the sum. That takes as few insertions and retyped cells, and changes no formula.
- Got: row 2 inserted, and the sum under "Changed logic", with no flag. It's still a finding, so the harm is small.

### For the owner to decide

README.md or NOTES.md allows each of these, but they could hurt. I saw them all.

- **A new item typed into a table's spare row isn't flagged, if anything else is in that row,** such as a note or a table alongside. The sum leaves it out, and is told "none of the findings".
- **Some sums aren't flagged for a row inserted just above them:** `=SUM(B2,B3,B4)`, `=SUBTOTAL(9,B2)`, and `=SUM(B2:C2)` in the row below its one item. SPEC.md says "always".
- **A month that's moved to the edge of a year's sum** and left out of it gives no finding, and exit 0.
- **`--explain` gives wrong amounts, with no warning, for values that a listing takes for text.** If B1 is `TRUE`, `=IF(B1=TRUE,B2,0)` comes to 0.00. A sum with `#N/A` in its range gets an amount, where Excel has an error. One whose rent went from `1,200` to `1,900` shows "110.00 -> 110.00".
- **Small changes aren't mentioned under a total that a finding also reaches,** unless `--explain` is given. With `--ignore-below 1`, a rent of 900 -> 950 and a rate of 0.2 -> 0.9, "What can reach" Tax lists the rent alone.
- **A formula that's pointed from a blank cell to a new amount "only followed moved cells".** That's so of `=B1+B9` -> `=B1+B12`, where row 12 is new and holds 5000. The added cell does reach the total.
- **Cutting `B1:B500` to the rows in use is no finding** once the rows have shifted down by one, so later entries would be left out unseen.
- **A column that's moved to the left of a total's label drops out of that total.** Its amounts can then change while the total is told "none of the findings".

## 2027-01-07, a second look

The program is the same, so the five bugs above still stand, and I haven't repeated them. I looked where that review didn't:
- About 70 cases by hand: copied sheets, odd sheet names, data tables, lookups, loan schedules, and pastes that were then edited.
- 36,000 drawn budgets in nine styles, some of them sideways. They had account codes or dates for labels, years or formulas for headings, growth formulas, mostly zeros, or a mirror sheet. Rows and columns were inserted and moved, rows deleted and amounts retyped. None had a formula wrongly called changed, and 22 missed a flag, all with numbers for labels (bug 6).
- 80,000 workbooks of random and malformed formulas, with `--explain`. The only panic was bug 8.
- About 20 kinds of large comparison, of up to 30,000 rows or 16,000 columns.

As above, `|` stands for a line break.

### Bugs

**1. A total that reads a what-if data table is told "none of the findings", though it has changed.** Excel shows such a table's cells as `{=TABLE(,B1)}`. Each is the formula at the top (B5), worked out with the value at its left in B1.

    old: A1 Price|B1 10|A2 Units|B2 100|A3 Sales|B3 =B1*B2|B5 =B3|A6 12|B6 {=TABLE(,B1)}|A7 15|B7 {=TABLE(,B1)}|A9 Best|B9 =MAX(B6:B7)
    new: the same, with B2 500
    with: --total Best

- Right: "Any edit may reach it", as for INDIRECT. Best goes from 1,500 to 7,500, so rule 5 forbids calling it safe.
- Got: "none of the findings". It says the same if A7 is changed to 25.

**2. If a sheet is renamed and edited, and a copy of it is kept, the copy is taken for the sheet.** Then the edge rule is lost, and a formula that only followed is called changed.

    old: [Draft]|A1 Rent|B1 900|A2 Power|B2 80|A3 Costs|B3 =SUM(B1:B2)|[Summary]|A1 Spend|B1 =Draft!B3
    new: [Final]|A1 Rent|B1 900|A2 Power|B2 80|A3 Gas|B3 50|A4 Costs|B4 =SUM(B1:B2)|[Summary]|A1 Spend|B1 =Final!B4|[Backup]|A1 Rent|B1 900|A2 Power|B2 80|A3 Costs|B3 =SUM(B1:B2)

- Right: Draft renamed to Final, Backup inserted, and the sum "leaves out row 3 (Gas)". Summary shows which sheet is Draft, and this history edits no formula. Without Backup, that's the answer. SPEC.md promises both the flag and the unchanged formula.
- Got: "sheet Draft renamed to Backup", Final inserted, no "Ranges to check", and "=Draft!B3 -> =Final!B4" as changed logic.
- If Rent is retyped to 950 in place of the insertion, there's no changed input. It's one of Final's added cells.
- With no edit at all, the formula is still called changed if the copy is listed before the renamed sheet.

This isn't the last review's bug 1, since here the sheet is recognized when it's alone.

**3. If a table is cut and pasted, and one of its numbers is retyped, its sum is called changed.**

    old: [S]|A1 Fees|B1 70|A2 Gifts|B2 20|A3 Income|B3 =SUM(B1:B2)|A5 Tax|B5 =B3*0.2
    new: [S]|A5 Tax|B5 =N!B3*0.2|[N]|A1 Fees|B1 75|A2 Gifts|B2 20|A3 Income|B3 =SUM(B1:B2)
    with: --total Tax --explain

- Right: a paste, and Fees 70 -> 75 as a changed input. The sum only followed its cells (rule 1). NOTES.md says that a paste is recognized if it landed on blank cells and a formula followed it, and this isn't among README.md's exceptions. It's recognized if Fees stays 70.
- Got: "=SUM(B1:B2) -> =SUM(B1:B2)" under "Changed logic", no changed input, and the untouched Gifts removed and added. `--explain` gives the whole +1.00 to "row 3 (Income), changed logic".
- It's the same for a paste within one sheet, and for 70 -> 70.004 with `--ignore-below 0.01`.

**4. A sheet with a colon in its name is misread, if the part before the colon names another sheet.** Google Sheets, whose `B2:B` the listings take, allows such names.

    old: [Sales]|A1 Target|B1 5|[Sales: North]|A1 Ann|B1 100|A2 Bob|B2 200|[Summary]|A1 North|B1 =SUM('Sales: North'!B1:B2)
    new: the same, with A3 Cy and B3 300 on Sales: North

- Right: the sum "leaves out row 3 (Cy)". The sheet is listed under just that name, and the flag is given if Sales is called anything else.
- Got: the row is listed as inserted, and nothing is flagged. If the table is pushed down a row and the sum follows it to `B2:B3`, that's changed logic.

**5. `--explain` takes minutes for a single cell, if a long list's amounts were all retyped.** README.md only warns of naming a whole column, and says that a million retyped cells take 32 seconds. The last review's bug 4 is about a column too. These times are of a release build, with three running at once.

- 20,000 rows have a label, an amount in B and `=B2/G$1*1000` in C. G1 is the sum of B, and F1 is the sum of C. With 1 added to every amount, `--total F1 --explain` took 350 seconds, against 0.7 without `--explain`.
- A ledger has the running balance `=C1+B2` in C, and its closing balance is the total. With 1 added to every amount, 15,000 rows took 41 seconds. 30,000 took 182, against 1.1 without `--explain`.

**6. A new account at a sum's edge isn't flagged as inserted, if another was deleted and the labels are numbers.** Here 4020 is deleted, and 4050 is inserted at the top.

    old: A1 Code|B1 Jan|C1 Feb|D1 Year|A2 4010|B2 550|C2 700|D2 =SUM(B2:C2)|A3 4020|B3 450|C3 100|D3 =SUM(B3:C3)|A4 4030|B4 900|C4 600|D4 =SUM(B4:C4)|A5 Total|D5 =SUM(D2:D4)
    new: A1 Code|B1 Jan|C1 Feb|D1 Year|A2 4050|B2 400|C2 50|D2 =SUM(B2:C2)|A3 4010|B3 550|C3 700|D3 =SUM(B3:C3)|A4 4030|B4 900|C4 600|D4 =SUM(B4:C4)|A5 Total|D5 =SUM(D3:D4)
    with: --total Total --explain

- Right: old row 3 deleted, "leaves out row 2, inserted at its edge", and "not counted: +450.00". The two rows share no number, and aren't in the same place. That's the answer if the codes are text, such as `x4010`.
- Got: "old row 2 moved to row 3", and three made-up changed inputs, such as 4020 -> 4050. Nothing is "not counted". The sum is still a range to check, as it "no longer covers old row 3", so the harm is small.

**7. A sum that's written to take in new rows is said to leave one out** (minor).

    old: A1 Rent|B1 900|A2 Power|B2 80|A3 Costs|B3 =SUM(B1:OFFSET(B3,-1,0))
    new: A1 Rent|B1 900|A2 Gas|B2 5|A3 Power|B3 80|A4 Costs|B4 =SUM(B1:OFFSET(B4,-1,0))

- Right: no such warning. The sum is of B1:B3, and Gas is in the middle of it.
- Got: "B1 leaves out row 2 (Gas), inserted at its edge". `=SUM(B1:INDEX(B:B,ROW()-1))` gets that too.

**8. An empty array formula panics** (minor). Both copies are `A1 {=}`, with `--total A1 --explain`.

- Right: it's refused with its line number and exit 2, as the formula is empty (rule 6), or it "can't be calculated".
- Got: "The index is out of range", no report, and exit 101.

### For the owner to decide

README.md or NOTES.md allows each of these, but they could hurt. I saw them all.

- **A lookup can read the wrong column, with no finding and exit 0.** `=INDEX(P!A2:D3,MATCH("Bolt",P!A2:A3,0),3)` goes from Price to Cost when those columns trade places. It's let off for its MATCH, though that only finds the row. Likewise for `SUMPRODUCT(B1:B4,P!B1:B4)` when two rows trade places on just one sheet. Only a `--total` gives a hint.
- **A running balance that skips a new row isn't flagged.** Insert a row in a column of `=C2+B3`, and fill in its own balance. The next row still reads the one above it, so the closing balance misses the new amount, and is told "none of the findings".
- **A renamed sheet is lost if a new one takes its old name.** Rename Sheet1 to Budget, insert a row at a sum's edge, and add a Sheet1 for notes. The budget is compared with the notes, and the sum isn't flagged.
- **A space at the end of a label is no edit,** even after a `'`. Once `Rent` is `Rent `, `SUMIF(A1:A2,"Rent",B1:B2)` loses it, and is told "none of the findings", with exit 0. A listing has no way to show that space.
- **A label beside a year stands for the year.** With `A1 Costs|B1 2026` over a table whose sum has no label, `--total Costs --explain` gives "none of the findings" and "2026.00 -> 2026.00", though an item changed.
- **A listing with no heading loses the edge rule for formulas that name their own sheet,** as in `=SUM(Budget!B1:B2)`. README.md says that the heading can be left out if there's only one sheet.
