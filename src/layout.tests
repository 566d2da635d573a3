import ./grids { book }

fn layout_of(before: Str, after: Str) -> List<Text> {
  copies = Copies(book(before), book(after))
  describe(copies, Names(copies.before), Names(copies.after))
}

test "lines that only shifted aren't listed" {
  expect layout_of("a|1; b|2", "; |a|1; ; |b|2") == []
}

test "neighboring lines are listed together" {
  expect layout_of("a|1; b|2; c|3; d|4; e|5; f|6", "c|3; d|4; x|7; y|8; e|5; a|1; b|2") == [
    "old row 6 (f) deleted",
    "old rows 1 to 2 (a to b) moved to rows 6 to 7",
    "rows 3 to 4 (x to y) inserted",
  ]
}

test "sheets and columns are listed" {
  expect layout_of("[Gone]; 9; [Costs]; a|b|c; 1|2|3", "[Ann's]; c|a|b; 3|1|2; [New]; x") == [
    "sheet Gone deleted",
    "sheet Costs renamed to 'Ann''s'",
    "'Ann''s': old column C (c) moved to column A",
    "sheet New inserted",
  ]
}
