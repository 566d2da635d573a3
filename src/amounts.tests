import ./grids { book }
import ./report
import ./totals

// Returns the lines that --explain adds for a total.
fn explained(before: Str, after: Str, total: Str = "t") -> List<Text> {
  copies = Copies(book(before), book(after))
  text = report.write(copies, totals.find(copies.after, total), with_amounts: true).text
  text.split_text("\n\n")
    .filter(section => section.starts_with("Amount of "))
    .flat_map(section => section.lines().map(line => Text(line.trim())))
}

test "each cell that isn't text gets a block, in reading order" {
  grid = "a|1|x|2.5; b|=-B1/1000|=B1-D1"
  expect explained(grid, grid, "A1:D2") == [
    "Amount of B1 (a): 1.00 -> 1.00",
    "Amount of D1 (a): 2.50 -> 2.50",
    "Amount of B2 (b): 0.00 -> 0.00",
    "Amount of C2 (b, x): -1.50 -> -1.50",
  ]
}

expect explained("a|5", "a|5; t|=B1*2")[0] == "Amount of B2 (t): 0.00 -> 10.00"

test "the new copy's reason comes first" {
  (was, now, reason) = each(
    ("=1/0", "=B2", "B2 is in a circle"),
    ("=B2", "7", "old B2 is in a circle"),
    ("tbc", "7", "old B2 isn't a number"),
    ("7", "=B1>0", "B2 isn't a number"),
    ("7", "=A1*2", "B2 uses text as a number"),
    ("7", "=#REF!+1", "B2 uses #REF!"),
    ("7", "=Rate*B1", "B2 uses Rate"),
    ("7", "=Other!B1", "B2 uses Other!B1"),
    ("7", "=9^999", "B2 is too large"),
    ("7", "=0^0", "B2 uses a power that has no value"),
    ("7", "=ROUND(C:C,0)", "B2 may spill"),
    ("7", "=SUM(A1:B1*2)", "B2 uses a range as one value"),
    ("7", `=IF("é"<A1,1,2)`, "B2 depends on the order of texts"),
  )
  expect explained("a|5; t|{was}", "a|5; t|{now}")
    == ["Amount of B2 (t): can't be calculated, as {reason}"]
}

test "an added total wasn't 0.00 if its place may have been spilled into" {
  expect explained("a|2|=SORT(B1:B2); b|1", "a|2|1; b|1|2", "C2")
    == ["Amount of C2 (b): can't be calculated, as old C1 may spill"]
}
