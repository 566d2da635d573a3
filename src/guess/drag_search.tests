import ../grids { compared }

const two_tables = "x|1; y|2; ; a|3; b|4; c|5"

test "of two tables that have both moved, the smaller was dragged" {
  expect compared(two_tables, "; x|1; y|2; ; ||a|3; ||b|4; ||c|5") == "old A1:B2 pasted to A2:B3"
  expect compared(two_tables, "; ||x|1; ||y|2; ; a|3; b|4; c|5") == "old A1:B2 pasted to C2:D3"
}

test "one table is taken for dragged before two are" {
  expect compared("p|8; q|9; ; {two_tables}", "; p|8; q|9; ; x|1; y|2; ; ||a|3; ||b|4; ||c|5")
    == "old A7:B9 pasted to C8:D10"
}

test "several tables can be dragged, together or apart" {
  before = "p|8; q|9; ; {two_tables}"
  expect compared(before, "p|8; q|9; ; |x|1; |y|2; ; |a|3; |b|4; |c|5")
    == "old A4:B5 pasted to B4:C5, old A7:B9 pasted to B7:C9"
  expect compared(before, "p|8||x|1||a|3; q|9||y|2||b|4; ||||||c|5")
    == "old A4:B5 pasted to D1:E2, old A7:B9 pasted to G1:H3"
}

test "each sheet's drags are judged by themselves" {
  expect compared(
    "[A]; {two_tables}; [B]; {two_tables}",
    "[B]; x|1; y|2; ; |a|3; |b|4; |c|5; [A]; x|1; y|2||a|3; |||b|4; |||c|5",
  ) == "old A!A4:B6 pasted to A!D2:E4, old B!A4:B6 pasted to B!B4:C6"
}

test "a table may land on its own cells, or where other rows were before they shifted" {
  expect compared("x|1||a|3; y|2||b|4; |||c|5", "x|1; y|2||a|3; |||b|4; |||c|5")
    == "old D1:E3 pasted to D2:E4"
  expect compared("a|3; b|4; c|5; ; x|1; y|2", "; ; ; |a|3; |b|4; |c|5; ; x|1; z|7; y|2")
    == "row 9 (z) inserted, old A1:B3 pasted to B4:C6"
}

test "a dragged table needs two texts, all unchanged and all as far away" {
  (before, after) = each(
    ("a|3; |4; |5", "||a|3; |||4; |||5"),
    ("a|3; b|4; c|5", "||a|3; ||b|4; ||d|5"),
    ("a|3; b|4; c|5", "||a|3; ||b|4; ||n|7; ||c|5"),
    ("a|3; b|4; c|5", "||a|3; ||c|5"),
  )
  expect not compared("x|1; y|2; ; {before}", "x|1; y|2; ; {after}").contains("pasted")
}

test "a table that landed on other cells wasn't dragged" {
  (before, after) = each(
    ("x|1; y|2; ; a|3; b|4||note; c|5", "x|1; y|2; ; ||a|3; ||b|4; ||c|5"),
    (two_tables, "x|1; y|a|3; |b|4; |c|5"),
  )
  expect not compared(before, after).contains("pasted")
}

test "tables that only shifted weren't dragged, whatever else was moved or replaced" {
  (before, after) = each(
    ("Title; ; {two_tables}", "||Title; ; ; {two_tables}"),
    ("p|8; q|9; ; {two_tables}; ; r|6; s|7", "p|8; ; {two_tables}; ; q|9; r|6; s|7"),
    ("p|8; q|9; ; {two_tables}", "|n|7; |p|8; ; |x|1; |y|2; ; |a|3; |b|4; |c|5"),
  )
  expect not compared(before, after).contains("pasted")
}

// Random edits found this. Column C was deleted, and another inserted after the old D.
test "a table of like formulas wasn't dragged because a column of them came and went" {
  before = "i|p|q|r; a|1|2|3; ; t|=B2|=C2|=D2; u|=B4|=C4|=D4"
  after = "i|p|r|s; n|7|8|9; a|1|3|5; ; t|=B3|=C3|=D3; u|=B5|=C5|=D5"
  expect not compared(before, after).contains("pasted")
}

// Random drags found this. The rows are paired so as to suit the numbers beside the table.
test "a table is dragged if the guess at whole rows loses a part of it" {
  expect compared(
    "p|q||30; |70||30; |70||80; |=B2||30; |||=SUM(D1:D4)",
    "|||30; p|q||30; |70||80; |70||30; |=B3||=SUM(D1:D4)",
  ) == "old A1:B4 pasted to A2:B5"
}
