import ../grids { compared }

test "a column is renamed if more than half of its amounts have an amount in the same row" {
  (cells, is_renamed) = each(
    ("5; b|6; c|7; d|8", true),
    ("5; b|=B2; c|7; d", true),
    ("5; b|6; c; d", false),
    ("5; b|6; c|tbc; d|tbc", false),
    ("; b; c; d|8; e|9; f|10", false),
  )
  said = compared("h|Draft; a|1; b|2; c|3; d|4; e; f", "h|Final; a|{cells}")
  expect said.contains("old column B (Draft) deleted") == not is_renamed
}

test "a column of notes has no amounts to go by" {
  expect compared("h|x|Notes; a|1|late", "h|x|Cost; a|1|5")
    == "old column C (Notes) deleted, column C (Cost) inserted"
}

test "as many columns have to be inserted as were deleted, and in just their place" {
  after = each("h|Low|High|y; a|5|6|2", "h|y|Final; a|2|5")
  expect compared("h|Draft|y; a|1|2", after).starts_with("old column B (Draft) deleted")
}

test "a column that's only pushed along, or passed by another, is in its place" {
  before = "h|x|Draft|y|z|w; a|1|2|3|4|5"
  expect compared(before, "h|new|x|Final|y|z|w; a|8|1|9|3|4|5")
    == "column B (new) inserted, input D1, input D2"
  expect compared(before, "h|x|w|Final|y|z; a|1|5|9|3|4")
    == "old column F (w) moved to column C, input D1, input D2"
}

test "columns side by side are taken in order, and each is judged by itself" {
  expect compared("h|Q1|Q2|Q3; a|1|2|3", "h|Winter|Notes|Summer; a|7|late|9")
    == "old column C (Q2) deleted, column C (Notes) inserted, input B1, input B2, input D1, input D2"
}

test "a column was deleted if that broke or shrank a formula on another sheet" {
  (was, now, is_deleted) = each(
    ("=S!C2", "=#REF!", true),
    ("=S!C2+SUM(S!A2:D2)", "=S!#REF!+SUM(S!A2:D2)", true),
    ("=COUNTA(S!B1:C1)", "=COUNTA(S!B1:B1)", true),
    ("=COUNTA(S!B1:C1)", "=2*COUNTA(S!B1:B1)", true),
    ("=S!C2", "=S!C2", false),
    ("=S!C2", "=S!B2", false),
    ("=S!C2", "7", false),
    ("=COUNTA(S!A1:C1)", "=COUNTA(S!A1:A1)", false),

    // These broke because row 5 was deleted.
    ("=S!C5", "=#REF!", false),
    ("=S!C2+S!B5", "=S!C2+#REF!", false),
  )
  said = compared(
    "[S]; h|x|Draft|y; a|1|2|3; b|4|5|6; c|7|8|9; d|10|11|12; [T]; t|{was}",
    "[S]; h|x|Final|y; a|1|20|3; b|4|50|6; c|7|80|9; [T]; t|{now}",
  )
  expect said.contains("old column C (Draft) deleted") == is_deleted
}

test "a formula that broke in a column doesn't show that this column was deleted" {
  expect compared("h|Draft; a|1; b|2; c|3; t|=B2", "h|Final; a|4; b|5; c|6; t|=#REF!")
    == "input B1, input B2, input B3, input B4, logic B5"
}

test "a formula that broke in a renamed column shows that the one beside it was deleted" {
  expect compared("h|Q1|Q2; a|1|2; b|3|4; t|5|=B2", "h|x|y; a|6|7; b|8|9; t|10|=#REF!")
    .starts_with("old column B (Q1) deleted, column B (x) inserted, input C1")
}

test "every column that a range is flagged for leaving out stays inserted" {
  expect compared("h|Jan|x|y|All; a|1|2|3|=SUM(B2:B2)", "h|Jan|p|q|All; a|1|8|9|=SUM(B2:B2)")
    == "old columns C to D (x to y) deleted, columns C to D (p to q) inserted"
}

test "a cell that was pasted out of a renamed column is still followed" {
  expect compared(
    "h|Draft|x; a|1|=B4; b|2|7; c|3|8; d||9",
    "h|Final|x; a|4|=D5; b|5|7; c|6|8; d||9|3",
  ) == "column D inserted, old B4 pasted to D5, input B1, input B2, input B3"
}

test "a paste that a formula in a renamed column followed is found" {
  expect compared(
    "h|Draft|x; a|1|7; b|2|8; c|3|9; t|=C2; u|4; v|5",
    "h|Final|x; a|11; b|12|8; c|13|9; t|=C6; u|14|7; v|15",
  ).starts_with("old C2 pasted to C6, input B1")
}

test "rows that only a renamed column tells apart are paired by what it holds" {
  (before, after, inserted) = each(
    ("Draft; 1; 2; =SUM(A2:A3)", "Final; 5; 6; 7; =SUM(A2:A3)", "row 4 inserted"),
    ("Draft; 1; 2; =SUM(A2:A3)", "Final; 5; 6; 7; =SUM(A3:A4)", "row 2 inserted"),
    ("h|Draft; a|1; b|2; |=SUM(B2:B3)", "h|Final; a|5; b|6; |7; |=SUM(B2:B3)", "row 4 inserted"),
    (
      "h|Draft; a|1; a|2; t|=SUM(B2:B3)",
      "h|Final; a|5; a|6; a|7; t|=SUM(B3:B4)",
      "row 2 (a) inserted",
    ),
  )
  said = compared(before, after)
  expect said.starts_with("{inserted}, input") and not said.contains("logic")
}

test "a renamed column moves no row to excuse a reference that was pointed at another" {
  expect compared("h|Draft; a|1; a|2; t|=B2", "h|Final; a|5; a|6; t|=B3")
    == "input B1, input B2, input B3, logic B4"
}

test "a renamed column deletes no row to excuse a sum that was cut short" {
  expect compared("Draft; 1; 2; 3; =SUM(A2:A4)", "Final; 5; 6; 7; =SUM(A2:A3)")
    == "input A1, input A2, input A3, input A4, logic A5"
}

test "a row is renamed just if a formula read it alone, and reads the new one in the same way" {
  (was, now, is_renamed) = each(
    ("=S!B2", "=S!B2", true),
    ("=SUM(S!B2:C2)", "=SUM(S!B2:C2)", true),
    ("=SUM(S!2:2)", "=SUM(S!2:2)", true),
    ("=S!B1*S!B2", "=S!B3*S!B2", true),
    ("=SUM(S!B1:B2)", "=SUM(S!B1:B2)", false),
    ("=SUM(S!B2:B3)", "=SUM(S!B2:B2)", false),
    ("=SUM(S:U!B2)", "=SUM(S:U!B2)", false),
    ("=S!B2", "=#REF!", false),
    ("=S!B2", "=S!B3", false),
    ("=S!B2", "=S!C2", false),
    ("=S!B2", "=U!B2", false),
    ("=S!B2", "=2*S!B2", false),
    ("=S!B1", "=S!B2", false),
  )
  said = compared(
    "[S]; a|1|2; Rate|3|4; b|5|6; [U]; u|1; v|2; [T]; t|{was}",
    "[S]; a|1|2; Tax rate|7|8; b|5|6; [U]; u|1; v|2; [T]; t|{now}",
  )
  expect said.contains("old row 2 (Rate) deleted") == not is_renamed
}

test "a formula in a row doesn't show that this row was renamed" {
  expect compared("h|x|y|z; a|1|2|3; Rate|3|4|=B3", "h|x|y|z; a|1|2|3; Fee|7|8|=B3")
    == "old row 3 (Rate) deleted, row 3 (Fee) inserted"
}

test "a formula in one renamed row shows that another was renamed" {
  expect compared("a|1|2|3; b|4|5|=B1; t|=B2", "x|6|7|8; y|9|10|=B1; t|=B2")
    == "input A1, input A2, input B1, input B2, input C1, input C2, input D1"
}

test "a formula in a renamed column shows that a row was renamed" {
  expect compared(
    "h|Draft|x; a|1|2; b|3|4; Rate|5|6; t|=C4|7",
    "h|Final|x; a|8|2; b|9|4; Fee|10|11; t|=C4|7",
  ) == "input A4, input B1, input B2, input B3, input B4, input C4"
}

test "a renamed row may have a new one beside it" {
  before = "a|1; Rate|2; t|=B1*B2"
  expect compared(before, "a|1; Fee|3; x|4; t|=B1*B2") == "row 3 (x) inserted, input A2, input B2"
  expect compared(before, "a|1; x|4; Fee|3; t|=B1*B3") == "row 2 (x) inserted, input A3, input B3"
}

test "a new row somewhere else isn't the old one, even if the formula reads it" {
  expect compared("Rate|2; a|1; t|=B1*B2", "a|1; Fee|3; t|=B2*B1")
    == "old row 1 (Rate) deleted, row 2 (Fee) inserted, logic B3"
}

test "a sum that leaves out a renamed row was cut short" {
  expect compared("a|1; b|2; Rate|3; t|=SUM(B1:B3)|=B3", "a|1; b|2; Fee|4; t|=SUM(B1:B2)|=B3")
    == "input A3, input B3, logic B4"
}

test "a row isn't renamed if a new one beyond it would then no longer be flagged" {
  before = "a|1; b|2; Rate|3; t|=SUM(B1:B2)|=B3"
  expect compared(before, "a|1; b|2; Fee|4; x|5; t|=SUM(B1:B2)|=B3")
    == "old row 3 (Rate) deleted, rows 3 to 4 (Fee to x) inserted"
  expect compared(before, "a|1; b|2; x|5; Fee|4; t|=SUM(B1:B2)|=B4")
    == "row 3 (x) inserted, input A4, input B4"
  expect compared("Rate|3; a|1; b|2; t|=SUM(B2:B3)|=B1", "x|5; Fee|4; a|1; b|2; t|=SUM(B3:B4)|=B2")
    == "old row 1 (Rate) deleted, rows 1 to 2 (x to Fee) inserted"
}

// The drawn tests found these beyond the gate's seeds.
test "a range that lost its end has shrunk, even if a move then brought the new column into it" {
  expect compared(
    "h|a|b|c|d|e; r|1|2|3|4|5; s|6|7|8|9|10; t|=SUM(C2:E3)",
    "h|a|b|new|e|c; r|1|2|11|5|3; s|6|7|12|10|8; t|=SUM(C2:F3)",
  ) == "old column E (d) deleted, old column D (c) moved to column F, column D (new) inserted"
}

test "a sum with no label isn't called changed because another was moved next to it" {
  said = compared(
    "h|Draft; a|1; b|2; |=SUM(B2:B3); c|3; d|4; |=SUM(B5:B6); e|5; f|6; |=SUM(B8:B9)",
    "h|Final; a|11; b|12; c|13; d|14; |=SUM(B2:B3); |=SUM(B4:B5); e|15; f|16; |=SUM(B8:B9)",
  )
  expect said.starts_with("old row 4 moved to row 6, input") and not said.contains("logic")
}
