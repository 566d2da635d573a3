import ../grids { by_whole_lines }

// Says how far down and across each table has gone.
fn shifts_of(old_grid: Str, new_grid: Str) -> Text {
  copies = by_whole_lines(old_grid, new_grid)
  Whereabouts(Sheet(copies.before, copies.after, copies.alignment, 0)).shifts
    .map(shift => if shift is some(each) { "{each.down},{each.across}" } else { "?" })
    .join(" ")
}

test "a table is where all of its texts are, whatever its numbers" {
  (after, expected) = each(
    ("a|1; b|2; ; c|3; d|4", "0,0 0,0"),
    ("x; a|1; b|2; ; c|3; d|4", "1,0 1,0"),
    ("a|1; b|2; ; |c|7; |d|8", "0,0 0,1"),
    ("a|1||c; b|2||d|4", "0,0 -3,3"),
    ("a|1; b|2; ; |c|3; |x|4", "0,0 ?"),
    ("a|1; x|9; b|2; ; |c|3; |d|4", "? 1,1"),
  )
  expect shifts_of("a|1; b|2; ; c|3; d|4", after) == expected
}

test "no two tables are in the same place" {
  twins = "a|1; b|2; ; a|1; b|2"
  expect shifts_of(twins, "|||a|1; |||b|2; ; a|1; b|2") == "0,3 0,0"
  expect shifts_of(twins, "a|1; b|2; ; |||a|1; |||b|2") == "0,0 0,3"
  expect shifts_of(twins, "a|1; b|2") == "0,0 ?"
}

test "tables with the same texts are told apart by their numbers" {
  expect shifts_of("a|1; b|2; ; a|3; b|4", "a|5; b|6; ; a|1; b|2; ; a|3; b|4") == "3,0 3,0"
}

test "a table that was copied hasn't gone anywhere" {
  expect shifts_of("a|1; b|2", "a|1||a|1; b|2||b|2") == "0,0"
}

// Drawn edits found this. The rows take the first table's headings for the second's.
test "a table is found though an edited one has the same headings" {
  before = "h|m; a|1; b|2; ; h|m; c|3; d|4; e|5; f|6"
  expect shifts_of(before, "h|m; a|1; x|2; ; |||h|m; |||c|3; |||d|4; |||e|5; |||f|6") == "? 0,3"
}

test "an edited table isn't taken to be where another has its old texts" {
  expect shifts_of("h|m||a|1; a|7||b|2; b|8||c|3; c|9", "x|5||6|4; a|7||b|2; b|8||c|3; c|9")
    == "? ?"
}

test "of two tables that could have gone to one place, it's the one whose numbers are there" {
  rest = "; ; x|5; y|6; z|7"
  expect shifts_of("a|1; b|2; ; a|3; b|4{rest}", "a|1; ; ; ||a|3; ||b|4{rest}") == "? 0,2 0,0"
}
