import ./grids { amount_lines }

test "each cell that isn't text gets a block, in reading order" {
  grid = "a|1|x|2.5; b|=-B1/1000|=B1-D1"
  expect amount_lines(grid, grid, "A1:D2") == [
    "Amount of B1 (a): 1.00 -> 1.00",
    "Amount of D1 (a): 2.50 -> 2.50",
    "Amount of B2 (b): 0.00 -> 0.00",
    "Amount of C2 (b, x): -1.50 -> -1.50",
  ]
}

expect amount_lines("a|5", "a|5; t|=B1*2")[0] == "Amount of B2 (t): 0.00 -> 10.00"

test "the new copy's reason comes first" {
  (was, now, reason) = each(
    ("=1/0", "=B2", "B2 is in a circle"),
    ("=B2", "7", "old B2 is in a circle"),
    ("tbc", "7", "old B2 isn't a number"),
    ("7", "=B1>0", "B2 isn't a number"),
    ("7", "=A1*2", "B2 uses text as a number"),
    ("7", "=#REF!+1", "B2 uses #REF!"),
    ("7", "=Rate*B1", "B2 uses Rate"),
    ("7", "=Other!B1", "B2 uses Other!B1"),
    ("7", "=9^999", "B2 is too large"),
    ("7", "=0^0", "B2 uses a power that has no value"),
    ("7", "=ROUND(C:C,0)", "B2 may spill"),
    ("7", "=SUM(A1:B1*2)", "B2 uses a range as one value"),
    ("7", `=IF("é"<A1,1,2)`, "B2 depends on the order of texts"),
  )
  expect amount_lines("a|5; t|{was}", "a|5; t|{now}")
    == ["Amount of B2 (t): can't be calculated, as {reason}"]
}

test "an added total wasn't 0.00 if its place may have been spilled into" {
  expect amount_lines("a|2|=SORT(B1:B2); b|1", "a|2|1; b|1|2", "C2")
    == ["Amount of C2 (b): can't be calculated, as old C1 may spill"]
}

test "each cell has the findings that reach it, and a row's are one step" {
  before = "Item|Jan|Feb|Both; Rent|900|900|=SUM(B2:C2); Power|80|95|=SUM(B3:C3); "
    + "Fax|15|12|=SUM(B4:C4); Water|30|31|=SUM(B5:C5); Costs|=SUM(B2:B5)|=SUM(C2:C5)|=SUM(D2:D5)"
  after = before
    .replace("900|900", "950|960")
    .replace("Power|80|95", "Cleaning|200|210")
    .replace("Fax|15|12", "Power|80|95")
  lines = amount_lines(before, after, "Costs")
  expect lines == [
    "Amount of B6 (Costs, Jan): 1025.00 -> 1260.00",
    "+200.00 [4] row 3 (Cleaning), added cells",
    "+50.00 [1] row 2 (Rent), changed inputs",
    "-15.00 [8] old row 4 (Fax), removed cells",
    "Amount of C6 (Costs, Feb): 1038.00 -> 1296.00",
    "+210.00 [5] row 3 (Cleaning), added cells",
    "+60.00 [2] row 2 (Rent), changed inputs",
    "-12.00 [9] old row 4 (Fax), removed cells",
    "Amount of D6 (Costs, Both): 2063.00 -> 2556.00",
    "+410.00 [4-6] row 3 (Cleaning), added cells",
    "+110.00 [1-2] row 2 (Rent), changed inputs",
    "-27.00 [8-10] old row 4 (Fax), removed cells",
  ]

  expect amount_lines(before, after, "D6") == lines[8..]
}

test "added cells come first, and then the report's order" {
  before = "Units|10; Price|50; Sales|=B1*B2*1.2"
  expect amount_lines(before, "Units|12; Price|55; Markup|0.25; Sales|=B1*B2*(1+B3)", "Sales") == [
    "Amount of B4 (Sales): 600.00 -> 825.00",
    "+125.00 [2] row 1 (Units), changed inputs",
    "+75.00 [3] row 2 (Price), changed inputs",
    "+25.00 [1] row 4 (Sales), changed logic",
  ]
}

test "a step that leaves no number is joined to the next" {
  before = "Costs|100; Staff|4; Temps|0; Each|=B1/B2"
  expect amount_lines(before, "Costs|100; Staff|4; Temps|5; Each|=B1/B3", "Each")
    == ["Amount of B4 (Each): 25.00 -> 20.00", "-5.00 [1-2] together"]
}

test "a share is the change in the rounded figure, and ties are in step order" {
  before = "Mean|=AVERAGE(B4:B7); Fee|=IF(B3=0,ROUND(1.005,2)+-2^2*50%,1/B3); Count|0; "
    + "North|1; South|4; East|7; West|tbc"
  after = before.replace("|1;", "|2;").replace("|4;", "|5;").replace("|7;", "|8;")
  expect amount_lines(before, after, "B1:B2") == [
    "Amount of B1 (Mean): 4.00 -> 5.00",
    "+0.34 [2] row 5 (South), changed inputs",
    "+0.33 [1] row 4 (North), changed inputs",
    "+0.33 [3] row 6 (East), changed inputs",
    "Amount of B2 (Fee): 3.01 -> 3.01",
  ]
}

test "a run of sheets has a share for each" {
  before = "[Year]; Costs|=SUM(Start:End!B1:B2); [Start]; [Jan]; Rent|900; Power|80; "
    + "[Feb]; Rent|910; Power|70; [End]"
  after = before.replace("B2", "B3").replace("900", "900; Gas|25").replace("910", "910; Gas|40")
  expect amount_lines(before, after, "Year!B1") == [
    "Amount of Year!B1 (Costs): 1960.00 -> 2025.00",
    "+40.00 [4] Feb: row 2 (Gas), added cells",
    "+25.00 [2] Jan: row 2 (Gas), added cells",
  ]
}

test "a removed row goes by its sheet's new name, or its old one if that's gone" {
  before = "[Y]; t|=SUM(A:C!B1:B3); [A]; a|1; b|20; c|3; [B]; x|300; [C]"
  expect amount_lines(before, "[Y]; t|=SUM(D:C!B1:B3); [D]; a|1; b; c|3; [C]") == [
    "Amount of Y!B1 (t): 324.00 -> 4.00",
    "-300.00 [3] B: old row 1 (x), removed cells",
    "-20.00 [1] D: old row 2 (b), removed cells",
  ]
}

test "an edit behind a formula that was typed over has no share" {
  before = "a|1; b|2; s|=SUM(B1:B2); t|=B3*2"
  expect amount_lines(before, "a|5; x|7; b|2; s|10; t|=B4*2") == [
    "Amount of B5 (t): 6.00 -> 20.00",
    "+14.00 [1] row 4 (s), formulas replaced by typed values",
  ]
}

test "a step's findings needn't be neighbors" {
  expect amount_lines("a|1|2|3|4|5|6; t|=SUM(B1:D1,G1)", "a|11|12|13|14|15|16; t|=SUM(B1:D1,G1)")[1]
    == "+40.00 [1-3, 6] row 1 (a), changed inputs"
}

test "a total that no finding reaches is the same, though its rows have moved" {
  (before, after) =
    ("a|1E16; b|0.005; c|-1E16; t|=SUM(B:B)", "a|1E16; c|-1E16; b|0.005; t|=SUM(B:B)")
  expect amount_lines(before.replace("t|", "t||"), after.replace("t|", "t||"))
    == ["Amount of C4 (t): 0.01 -> 0.01"]
}

test "a spill that the old amount didn't need doesn't keep the shares from adding up" {
  before = "a|0|=SORT(B1:B2); b|5; t|=IF(B1,C2+B2,1)"
  expect amount_lines(before, "a|1|7; b|6; t|=IF(B1,C2+B2,1)", "B3")
    == ["Amount of B3 (t): 1.00 -> 6.00", "+5.00 [2-3] together"]
}

fn not_counted(before: Str, after: Str, total: Str = "t") -> List<Text> {
  amount_lines(before, after, total).filter_map(line => copy line.strip_prefix("not counted: "))
}

test "rows, blocks and columns that aren't counted come in the order first flagged" {
  before = "|Jan|Feb; a|1|2; b|3|4; t|=SUM(B2:C3)"
  after = "|Jan|Feb|Mar; x|10|20; a|1|2|5000; b|3|4|6000; y|100; z|200|400; t|=SUM(B3:C4)"
  expect not_counted(before, after)
    == ["+30.00 row 2 (x)", "+700.00 rows 5 to 6 (y to z)", "+11000.00 column D (Mar)"]
}

test "every range that's flagged for a row takes it in, and no other does" {
  (formula, gain) = each(
    ("=SUM(B1:B2)/COUNT(B1:B2)", "+2.00"),
    ("=SUM(B1:B2)+SUM(C1:C2)", "+108.00"),
    ("=SUM(B1:B2,B3)+MAX(B1:B2)", "+5.00"),
    ("=SUM(B2)+B2", "+8.00"),
  )
  expect not_counted("a|1|5; b|3|6; ; t|{formula}", "a|1|5; b|3|6; x|8|100; t|{formula}")
    == ["{gain} row 3 (x)"]
}

test "a run takes a row in on the sheet where it's flagged" {
  before = "[Y]; t|=SUM(A:B!B1:B2); [A]; a|1; b|2; [B]; a|3; b|4; c|500"
  expect not_counted(before, before.replace("b|2", "b|2; x|70")) == ["+70.00 A: row 3 (x)"]
}

test "a row that would add nothing, or leave no number, isn't listed" {
  row = each("x", "x|0.001", "x|=1/0", "x|=B4", "x|=NOW()", "")
  expect amount_lines("a|1; b|2; t|=SUM(B1:B2)", "a|1; b|2; {row}; t|=SUM(B1:B2)")
    == ["Amount of B4 (t): 3.00 -> 3.00"]
}

test "a row that's taken in for one total isn't in the next one's amount" {
  expect amount_lines("a|1; b|2; t|=SUM(B1:B2)|=B3*2", "a|1; b|2; x|4; t|=SUM(B1:B2)|=B4*2") == [
    "Amount of B4 (t): 3.00 -> 3.00",
    "not counted: +4.00 row 3 (x)",
    "Amount of C4 (t): 6.00 -> 6.00",
    "not counted: +8.00 row 3 (x)",
  ]
}
