import random
import ../grids { compared }
import ../trials

test "identical rows don't trade places, however little is between them" {
  expect compared("r|5; r|5; t|=B1", "r|5; r|5; t|=B2") == "logic B3"
  expect compared("r|5; a|1; r|5; t|=B1-B3", "r|5; a|1; r|5; t|=B3-B1") == "logic B4"
  expect compared("5; 5; 5; =SUM(A1:A3)", "5; 5; 5; =SUM({each("A1:A2", "A2:A3")})") == "logic A4"
  expect compared("[A]; 5; 5; [B]; =A!A1", "[A]; 5; 5; [B]; =A!A2") == "logic A1"
}

test "identical rows don't trade places along with the rows that read them" {
  rows = "a|1; r|5; x|=B2; y|=B3; z|=B4; b|2; r|5; x|=B7; y|=B8; z|=B9"
  row = each(2..=5)
  expect compared("{rows}; t|=B{row}", "{rows}; t|=B{row + 5}") == "logic B11"
  expect compared("r|5; x|=B1; r|5; x|=B3; t|=B2", "r|5; x|=B1; r|5; x|=B3; t|=B4") == "logic B5"
}

test "identical rows don't trade places along with the retyped rows beside them" {
  expect compared(
    "a|1; r|5; |2; s|6; b|1; r|5; |3; s|6; t|=B2+B4",
    "a|1; r|5; |8; s|6; b|1; r|5; |9; s|6; t|=B6+B8",
  ) == "input B3, input B7, logic B9"
}

test "identical rows stay in place while other rows move past them" {
  expect compared("a|1; r|5; r|5; r|5; t|=B2", "r|5; r|5; a|1; r|5; t|=B4")
    == "old row 1 (a) moved to row 3, logic B5"
  expect compared("a|1; r|5; b|2; c|3; r|5; t|=B2", "r|5; a|1; b|2; c|3; r|5; t|=B5")
    == "old row 1 (a) moved to row 2, logic B6"
  expect compared("a|1; r|5; b|2; c|3; r|5; t|=B2", "c|3; r|5; b|2; a|1; r|5; t|=B5")
    == "old row 1 (a) moved to row 4, old row 4 (c) moved to row 1, logic B6"
}

test "rows that are identical in just one copy stay in place too" {
  (same, other) = ("a|1; r|5; b|2; r|5", "a|1; r|5; b|2; r|6")
  expect compared("{same}; t|=B2", "{other}; t|=B4") == "input B4, logic B5"
  expect compared("{other}; t|=B2", "{same}; t|=B4") == "input B4, logic B5"
}

test "a sum still says which neighbor is the copy, though another formula was edited" {
  expect compared(
    "h; r|5; r|5; r|5; a|1; s|=SUM(B2:B5); t|=B3-B4",
    "h; r|5; r|5; r|5; r|5; a|1; s|=SUM(B3:B6); t|=B5-B4",
  ) == "row 2 (r) inserted, logic B8"
}

test "a row is followed into the place that an identical one has visibly left" {
  expect compared(
    "r|5; a|1; b|2; r|5; c|3; d|4; t|=B1-B4",
    "a|1; b|2; r|5; c|3; d|4; r|5; t|=B3-B6",
  ) == "old row 1 (r) moved to row 3, old row 4 (r) moved to row 6"
}

test "rows whose formulas read different cells aren't identical, so they can trade places" {
  expect compared("a|1; b|2; r|=B1; r|=B2; t|=B3", "a|1; b|2; r|=B2; r|=B1; t|=B4")
    == "old row 3 (r) moved to row 4"
}

test "an item that moves to another department doesn't take its neighbors along" {
  expect compared(
    "a|1; p|7; r|5; Sum|=SUM(B1:B3); b|2; p|7; r|5; Sum|=SUM(B5:B7); t|=B7",
    "a|1; b|2; p|7; r|5; Sum|=SUM(B1:B4); p|7; r|5; Sum|=SUM(B2:B7); t|=B7",
  ) == "old row 5 (b) moved to row 2"
}

test "rows that only look alike don't trade places to excuse a sum that was cut short" {
  rows = "a|5; b|6; Sum|=SUM(B1:B2); Sum|=SUM(B1:B3)"
  expect compared("{rows}; t|=SUM(B2:B4)", "{rows}; t|=SUM(B2:B3)") == "logic B5"
}

test "if just one formula was pointed elsewhere, that's all, however alike the rows are" {
  var rng = random.new(each(0..trials.seeds)), rows = ""
  count = rng.between(4, 9)
  for above in 0..count {
    (one, other) = (1 + rng.below(max(above, 1)), 1 + rng.below(max(above, 1)))
    contents: List<Text> = [
      "5",
      "5",
      "6",
      "=B{one}*2",
      "=SUM(B{one}:B{other})",
      "=SUM(B1:B{above})",
    ]
    rows.add("r|{contents[if above == 0 { 0 } else { rng.below(contents.size) }]}; ")
  }

  middle = rng.between(2, count - 1)
  (first, last) = (rng.between(1, middle - 1), rng.between(middle + 1, count))
  (was, now) = each(
    ("B{first}", "B{last}"),
    ("B{first}:B{last}", "B{first}:B{middle}"),
    ("B{first}:B{last}", "B{middle}:B{last}"),
  )
  expect compared("{rows}t|=MAX({was})", "{rows}t|=MAX({now})") == "logic B{count + 1}"
}
