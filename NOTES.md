# Notes

## Open questions
- SPEC.md doesn't say what a listing looks like. README.md defines one: an address and its content on each line.

## Rules that must always hold
1. A formula whose references only followed moved cells is never called changed.
2. A sum that leaves out a row inserted at the edge of its range is always flagged.
3. Each old row pairs with at most one new row, and each new row with at most one old row. So do columns and sheets.
4. No edit is hidden: every cell that differs from its partner, or has none, is in the report.
5. If I'm told that no edit reaches my total, then it comes to the same in both copies.
6. A listing that can't be read is refused, with its line number. No cell is skipped.
