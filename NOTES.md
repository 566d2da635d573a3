# Notes

## Open questions
- Should a range that was pasted be flagged when another old cell is then pasted into it? It isn't always, and that breaks rule 14: the total changes, and is told "none of the findings". With `--explain`, the program stops. The tidying that found this was to change no answer, so it stands among README.md's limits. To see it, give `--total Total` and these listings, where `|` is a line break:
  - old: `[S]|A1 Rent|B1 900|A2 Fee|B2 =B6*0.1|A5 Total|B5 =SUM(B1:B3)|A6 Gas|B6 50`
  - new: `[S]|A1 Rent|A2 Fee|A5 Total|B5 =SUM(N!B1:B3)|A6 Gas|[N]|B1 900|B2 =B3*0.1|B3 50`

## Rules that must always hold
Pairing

1. Each old row pairs with at most one new row, and each new row with at most one old row. So do columns and sheets.
2. A move that shows in the listings is followed, and a formula whose references only followed moved cells is never called changed.
3. Identical rows or columns are never reported as having only traded places. If they can be paired so that none of them has moved, they are, whatever points at them. So a formula that's pointed from one to another, or a sum that's cut short of one, is changed logic, and reaches the totals that depend on it. Being pushed along by insertions or deletions isn't moving.
4. If two copies differ only in their numbers, no label is reported as changed. A few numbers that match by chance never make a row or column move, appear or disappear on a sheet whose layout is as it was.
5. If a column stays in its place with amounts in the same rows, a new heading and new numbers don't make it deleted and inserted, unless a range beside it would then be flagged, or other columns came or went right beside it. So an edited formula in it is changed logic, and one that's typed over is reported as that.
6. A sheet that's renamed by README.md's rules gets the findings that it would under its old name.
7. Retyping numbers in a pasted table that kept its labels never makes its sum changed logic, unless a row is given exactly another's old amounts.
8. Dragging a table with two texts or more onto blank cells of its sheet, and changing nothing else, never makes a cell added or removed.
9. An edit to the rest of that sheet gets the findings that it would if the table hadn't been dragged, provided that the table meets README.md's rule for a drag. So this isn't promised where whole rows and columns leave just as many cells added and removed, since that drag isn't taken. A range that ends at the table's own edge has the neighbors that it landed among.

Findings

10. A listing that can't be read is refused, with its line number. No cell is skipped, and no reference in a formula.
11. No edit is hidden: every cell that differs from its partner, or has none, is in the report. Only a change from one plain number to another, by less than `--ignore-below`'s AMOUNT, is just counted there.
12. A sum that leaves out a row inserted at the edge of its range is always flagged, on whichever of its sheets that happens. So a row or column that would be flagged isn't taken for renamed because of its place, unless a formula that read the old row alone shows that it isn't new.
13. A range that takes in an old row, column or sheet, or loses one that's still there, is always a finding, unless it followed cells that were pasted there.

Totals

14. If I'm told that none of the findings can reach my total, then it comes to the same in both copies, even where spilled cells aren't listed, and it has no shares. A small change that's ignored counts as a finding here.
15. A total that was cleared or typed over is never left out, or called safe, while its label is there.
16. An old or new amount is what that copy calculates to by itself, and never a guess.
17. A total's shares add up exactly to its new amount less its old one, as printed.

Different histories can leave the same two listings, so these rules go by the simplest one:
- A move that leaves no trace looks like an edit of the formula that followed it, and is called one. That's so of an exchange of identical rows. It's also so if a range ends on a blank row and no row passed any but blank ones, or if none of its old rows is left in it.
- A row that's deleted, with another inserted in its place that has the same numbers (or, like it, none) or mostly the same formulas, is taken to have been renamed. So it isn't flagged as inserted.
- So is a row or column that meets the rules below for a new label and new amounts. If such a column was moved before it was replaced, a range that ended on it may be called changed.

## Other rules
Listings
- A listing has no defined names or tables.
- A cell that's listed twice is refused. An address with no content is a blank cell, and spaces around content are ignored.
- Cells before any heading are on Sheet1. A heading that comes again continues its sheet. The case of a sheet's name doesn't matter. More than 4,194,304 sheets are refused.

Sheets
- Sheets pair by name, and then by content if they were renamed. If each copy has one sheet, those pair.
- In a renamed sheet, a text or number counts wherever it is, but only as many times as it's there, and however much was added. Two sheets are much alike if they share half of the larger one's cells, or most of the texts of the one that has more.
- In choosing among several, a formula on another sheet counts once for each that it now reads, even if it was edited, and a run reads all of its sheets. New formulas don't count. On a tie it's the likest.
- If two old sheets could each be the same new one, it goes to the one that more formulas followed there. But a sheet that it only holds most of doesn't take it from one that it's much like.

Rows and columns (what's said of one goes for the other, unless a rule names both)
- Blank rows aren't paired or listed. One that's filled in counts as inserted, and one that's cleared as deleted.
- A moved row that has its old number is listed as "row 2 (Power) kept its place while others moved past it", and a block as having "kept their places while others moved past them".
- Rows are identical if they have the same labels and numbers, and the same formulas over their own row or over the same other cells. A running total from the same cell down to its own row counts, and it's enough to be identical in one copy.
- If one of them has only changed places with its neighbor, it's paired as though the neighbor had moved. If one has visibly moved, a formula that now reads the other is taken to have followed, since both may have. When two blocks visibly change places, an identical row inside one goes with its neighbors, but one at a block's very edge stays in its place.
- Where rule 3 leaves a choice among rows that look alike, a pairing that leaves fewer formulas changed is preferred, unless it only excuses a range that lost an end.
- Rows with repeated labels are taken to have stayed in order and had their numbers retyped, if that leaves fewer formulas changed or flagged, and is simpler than the moves or renames that their numbers suggest.
- The searches for those two pairings are skipped above about 100,000 cells a copy.

Labels outrank numbers
- A row keeps its label if that needs no more rows inserted, deleted and moved in all, and calls no more formulas changed or typed over, however many numbers that makes retyped. So two labels that traded places while all else stayed are two changed inputs.
- That also keeps a row from being called deleted where another is renamed to its label, or where a namesake is moved in for it and a third inserted.
- Each set of rows that would have to change partners together is judged by itself. Sets that plainly meet the rule are put right at any size. The doubtful ones are tried one by one, and a large workbook gets as few as four tries at a time.
- A text in an inserted or deleted column isn't a row's label here, and moving a column renames no row.

A few matches are no evidence
- Where a sheet uses just the same columns in both copies, each with the same label or none, they all keep their places unless a change of layout shows.
- It shows if more than half of a column's numbers, or of its other texts, turn up row for row in another column, and fewer in its own. One round number in every row counts as a match in each, and with only a few rows that many can match by chance. Numbers don't show a move that would call more texts changed, and those in deleted rows aren't counted if fewer rows are left.
- It also shows if a formula broke to `#REF!` by it, or if it leaves more formulas unchanged than it calls changed. Only those that fare differently without it count.

A new label and new amounts (rows and columns differ here)
- Lines are in the same place if they're between the same two lines that aren't listed as moved. Blank lines don't count. Nothing is renamed this way on a sheet that differs only in its numbers.
- Where columns seem to have been deleted, and as many inserted in just their place, they're taken in order. Each new one is the old one, renamed, if more than half of the old one's amounts (numbers or formulas) have an amount in the same row of it.
- It's still deleted and inserted if a formula in another column or sheet broke or shrank by that deletion, or if a range would be flagged for leaving it out, as for a Budget column next to the months. A formula that broke because its rows were deleted shows nothing, and nor does a range that was also cut short of other columns, or extended over them, where none has moved.
- Once a column is renamed, rows that differ only in that column are paired again, if that calls fewer formulas changed, needs no more rows inserted, deleted or moved, and leaves every flagged row inserted, unless it holds just what an old one did.
- A row in a deleted row's place is that row, renamed, if a formula in another row or sheet read the old one alone, by one cell or a range within it, and now reads the new one with the same logic and the same columns. A run of sheets doesn't count, since deleting a row on one of them doesn't break it.
- Where several rows were deleted or inserted together, a new row is in an old one's place if it's as far from the top of its block, or from the bottom. It isn't renamed if a new row beyond it would then no longer be flagged at a range's edge.

Pastes
- Cells that were cut and pasted apart from their rows are recognized if they landed on blank cells and a formula followed them. Otherwise they're reported as removed, added or changed. A reference can follow any part of a block that's recognized, even a blank part.
- In a pasted range, blank cells aren't counted, and the new range has to hold something. Its cells are compared like any others, so one that's cleared is removed, one that's filled in is added, and a change can be small. A renamed row or column, and a paste that wasn't edited, come first.
- A table may land on part of its old place, but a range that's rolled on by a month has left no caption, and isn't a paste.

Dragged tables
- A dragged table is followed whether or not a formula reads it. Layout has one line for it, such as "old A5:B10 pasted to B5:C10". Each of its cells is compared with the one that's as far away, and the rest of the sheet as though the table were in neither copy. The move is no finding, unless a range gained or lost cells by it.
- Where any one of several tables would do, it's the one with the fewest cells, and on a tie the one that went farther. One table is taken before two, and several are taken together if it needs them all. A table that's at its old address wasn't dragged, but one that was only pushed along by insertions can be taken.
- Whether a table landed on blank cells goes by where the other cells would be now, so it may land where rows were before they shifted. It may not land where another dragged table was.
- Cells are counted as added and removed before any other paste is followed.
- A table is only tried if it and other cells would take one row or column to two places, or if whole rows and columns have lost a cell of it. At most three choices of tables are tried on a sheet, and a table is looked for in about 64 places that have its texts.
- A cell that's put in or beside a dragged table belongs to the rest of the sheet, so its row and column may be listed as inserted.
- A range within a dragged table follows it, unless another old cell in it stayed behind or was landed around. One that's written any other way is changed logic, unless it was only extended over new lines, or wasn't touched. A range that sticks out over blank cells is listed as a paste too.
- A cell that was then pasted out of a dragged table, or into it, is followed as any other paste is.
- A dragged table's own lines are never left out at its ranges' edges. New cells along its side count as an inserted line there, even in a row that another table uses.
- A range's edge reaches across only as many blank lines as there were between it and a dragged table. A blank row that's inserted between the two can pass for a part of the drag.

Edits
- Spacing, `$` signs, the case of names and the spelling of numbers don't change a formula. The case of text does count.
- Arithmetic on typed numbers, such as `=1200+50`, is a typed value. Text is an input too.
- A value that becomes a formula is changed logic. So is a reference that broke because its cell was deleted.
- An open range such as `B2:B` is shown in that form. `B1:B` follows its first row, unlike `B:B`. One that no longer runs to the end hasn't followed, and nor has a shorter range that's made open.
- A reference to a sheet that isn't listed is compared as it's written.
- On a sheet where some row was inserted, deleted or moved, a reference that goes from one blank row to another isn't a change. There, a range whose end is taken from a row that holds something onto blank rows has changed, unless they may have been inserted or sorted there. If it ended on a blank row, a move anywhere on the sheet can make it a range to check and not changed logic. Columns go likewise.

Small changes
- Numbers are compared exactly, with all their digits and whatever their exponents, so 0.3 to 0.2 isn't less than 0.1. Typed arithmetic such as `=80+5` is never small, and the option has no effect on the pairing.
- AMOUNT is zero or more. It may be spelled in any way that a listing's number may, such as `+.5`, `1E-2` or `-0`, but with no spaces around it. With 0, nothing is small. If the option is given twice, only the last is read.
- A total that only small changes reach is told "It may have changed: 1 small change can reach it."
- The small changes that can reach a cell are one step, which comes after all the findings. If it's joined to those before it, their share is for "[1] and small changes together".

Runs of sheets
- If an end of a run isn't listed, it's compared as it's written, and the run is just its other end.
- A run is changed logic if it failed to follow on a sheet that it has kept, or if all its sheets are gone. So is a reference to one sheet that's made into a run.
- It's a range to check if it takes in an old sheet, loses one that's still there, or was extended to a new one. A new sheet between its ends, or beside them, isn't flagged.
- It's one too if it takes in an old cell that was pasted onto a new sheet, or loses one that was pasted from a sheet that's gone.
- It's followed, flagged and traced on each of its sheets. The reason why its totals aren't safe is "a run of sheets".

Ranges to check
- Every range of several rows has its top and bottom edges checked, whatever its function, even across blank rows. So has a list of one cell, as in `SUM(B2)`, unless its formula is beside it in the same row.
- It's flagged for a row that's inserted or duplicated there, and for one with amounts that's moved there. That's any that has come between the range and its old neighbor, whichever of them the layout lists as moved. A blank row is flagged if it widened the gap to the range's old neighbor.
- A range that's pasted onto an inserted sheet has its edges checked as on an old sheet that was empty. Every row there is new, so a heading that was pasted just above it is flagged too. No other range on an inserted sheet is checked.
- A sum that was extended over a row inserted at its edge is listed here, and isn't changed logic.
- Where a sheet uses just the same rows in both copies, each at its old number, a reference that changed only in which blank rows it reads is listed here, whether it was cut back, extended or pointed elsewhere. Its one warning about rows is "B1:B3 was B1:B6, though no row has moved", and it isn't counted as having followed moved cells. That covers extending `B1:B3` to `B1:B6`, and cutting `B:B` to `B1:B3`. An empty sheet of a run gets no such warning if another of its sheets has cells in the new copy. Columns go likewise.
- A column that's inserted at a range's edge is flagged only if it has amounts in the range's rows.
- It isn't flagged if the same SUM takes the row in by another argument that's just a reference, or if both the formula and all the range's rows are new.
- A range that gained or lost old cells as it followed a move is flagged. So is one that VLOOKUP, HLOOKUP, INDEX, NPV, IRR or MIRR reads by position, if the positions changed (for the first three, unless the formula has a MATCH).

Totals
- An edit reaches a total through the new copy's formulas, so none gets through a formula that was typed over. A removed cell reaches it through a formula that used to read it.
- A total of several cells is also reached by an amount of its own that was cleared, deleted or typed over with text.
- If a total depends on INDIRECT, OFFSET, RAND, a what-if table such as `{=TABLE(,B1)}`, a defined name, an unlisted sheet, a range outside any function or the like, the report says that any edit may reach it. That includes a SUMIF, AVERAGEIF or LOOKUP whose third argument reads cells, and isn't just a range of the size that it searches.
- A total isn't safe if, in either copy, it depends on a formula that may spill, or on a blank cell of that formula's sheet that's neither above it nor left of it. A formula may spill if it makes a list, as SEQUENCE does, or has a range outside every function that's known to give one value.
- An array such as `{1,2}` is a list that may spill. So are a defined name, INDIRECT and OFFSET, which could be ranges. None of them spills from inside a function that's known to make one value of it, as in `SUM(SEQUENCE(3))`.
- That goes by the argument, so a SUMIF with a range of criteria may spill. INDEX gives one value only if each position that it needs is a typed number above 0 or a MATCH, and XLOOKUP only if its two ranges are the same size.
- A total depends on the blank cells in its own range too. The report says "D1 may spill, which can't be traced", or "old D1" if that only matters in the old copy. Any other reason why a total can't be traced comes first.
- If no finding reaches a total, but a range whose order or size may matter to it has changed in either, the report says that the new layout may reach it.
- A label with no amounts to its right stands for those below it. One with amounts to its right, whose next cell down is an amount too, stands for both, as two totals.
- If a label is in both copies, and all of its total's amounts were cleared or typed over with text, those findings reach it "at the total itself". If the label now has other amounts in the same direction, it stands for those. Otherwise it stands for the old cells in their new places, finds none in another direction instead, and gets no "Amount of" block.
- A label's two totals are each judged by themselves, and one that has lost only some amounts stands for the rest. A name is refused if any total that it fits has no new place, as when its whole column was cleared.
- An amount whose row or column was deleted counts as cleared, so a label whose month was replaced stands for the new one.
- A label with no partner, as when it was cut and pasted, is still in both copies if an old one with its text has none either. It's the one whose amounts it has. If it has no amounts to its right or just below it, it's one that has lost them all.
- A name such as H1 stands for that cell and for any such label. A name that fits nothing is refused.

Amounts
- Each of a total's cells that isn't text gets a block, in reading order. An added total was 0.00, unless a formula may have spilled into its place. One that was text in the old copy, such as "tbc", can't be calculated.
- Arithmetic is decimal, to 40 digits, so the order of a range's cells never matters. As in Excel, a number is cut to 15 digits before it's compared, rounded or printed, and one above about 1.8E308 is an error.
- An amount can't be calculated if it's an error in either copy, or may be touched by a spill. Only what's needed counts: an IF's unused branch may hold an error, another function, a circle or a spill. COUNT skips an error, but not a cell that can't be calculated for another reason.
- Text that's a plain number, such as `'007`, is that number in arithmetic, and is skipped in a range. Other text in arithmetic can't be calculated, and nor can the order of two texts that have more than ASCII letters, digits and spaces.
- A range where one value is needed can't be calculated. Nor can a run with an end that isn't listed, a formula that's nested deeper than Excel's 8,192 characters allow, or a total that comes to text, TRUE or FALSE.
- The reason that's given is the new copy's, if it has one. Within a copy it's the first that's met, but an error gives way to anything that can't be calculated.

Shares
- The findings that can reach the cell are carried out on the old copy: added cells first, then the rest in the report's order. Those of one section in one row are one step. A removed cell also reaches it through a removed formula that does, so a share can name one that "What can reach" doesn't list.
- A formula with changed logic, or one that's typed over, reads its old cells until its step, and then has its new content.
- Any other old formula reads both the added cells that it now covers and the removed ones that it did cover. Old cells that its range gained or lost count at its step under "Ranges to check". A reference to one cell that has both an added and a removed number reads their sum.
- A share is the change in the total, rounded to two decimals with halves away from zero. Shares are listed largest first, ignoring sign, with ties in step order. Zeros are left out.
- A step that leaves the total with no number is joined to those after it, until it has one again. They get one share, "together".
- A removed cell's row is named as in the old copy, after the sheet's new name if it has one.
- Each row, column or block that's flagged as left out gets a "not counted" line, in the order first flagged, with what the new amount would gain if every range that's flagged for it took it in. There's none if that's zero or no number. Two ranges of one SUM that are both flagged for it both take it in.
