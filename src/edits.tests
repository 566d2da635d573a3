import ./address { Area, Place, Span }
import ./grids { copies_of, copies_of_listings }

fn edits_in(before: Str, after: Str) -> Text {
  copies = copies_of(before, after)
  find_edits(copies)
    .map(each => match each {
      :changed(change, _, id) => "{change.name} {copies.after.cells[id].place.name()}"
      :added(id) => "added {copies.after.cells[id].place.name()}"
      :removed(id) => "removed {copies.before.cells[id].place.name()}"
    })
    .join(", ")
}

test "references that followed a moved row and column are no edit" {
  expect edits_in("a|1|=B1*$B$3; b|2|=B2*$B$3; rate|5", "rate||5; ; a|=C3*$C$1|1; b|=C4*$C$1|2")
    == ""
}

test "a reference that failed to follow is an edit, though its text is the same" {
  expect edits_in("a|1; b|2; c|=B1", "b|2; a|1; c|=B1") == "logic B3"
}

test "a reference that's pointed at another row is an edit, even if the number there is equal" {
  expect edits_in("a|1; b|1; c|=B1", "a|1; b|1; c|=B2") == "logic B3"
  expect edits_in("1; 2; =A1", "1; 2; =A2") == "logic A3"
}

test "a reference to a deleted row is an edit, but a range that lost one isn't" {
  expect edits_in("a|1; b|2; c|3; t|=SUM(B1:B3)|=B3", "a|1; b|2; t|=SUM(B1:B2)|=#REF!")
    == "logic C3, removed A3, removed B3"
}

test "each kind of change is told apart" {
  (was, now, expected) = each(
    ("=B1", "7", "overwritten B2"),
    ("=B1", "=3+4", "overwritten B2"),
    ("=B1", "n/a", "overwritten B2"),
    ("=B1", "", "removed B2"),
    ("=B1", "=B1*2", "logic B2"),
    ("7", "=B1", "logic B2"),
    ("7", "8", "input B2"),
    ("7", "'7", "input B2"),
    ("=3+4", "=3+5", "input B2"),
    ("", "7", "added B2"),
    ("7", "7.0", ""),
    ("=B1", "= $b$1", ""),
  )
  expect edits_in("a|1; b|{was}", "a|1; b|{now}") == expected
}

test "references follow a renamed sheet, but not a switch to another one" {
  before = "[In]; a|1; [Other]; a|1; [Out]; t|=In!B1"
  expect edits_in(before, "[My inputs]; ; a|1; [Other]; a|1; [Out]; t|='My inputs'!B2") == ""
  expect edits_in(before, "[In]; a|1; [Other]; a|1; [Out]; t|=Other!B1") == "logic B1"
}

test "a reference to a blank cell still follows once it's filled in" {
  expect edits_in("a|1; ; t|=B1+B2+C1", "; a|1|4; b|2; t|=B2+B3+C2")
    == "added A3, added B3, added C2"
}

test "a reference follows a cell that was cut and pasted" {
  expect edits_in("rate|5; a|1|=B2*B1; b|2|=B3*B1", "rate; a|1|=B2*E3; b|2|=B3*E3||5") == ""
  expect edits_in("[A]; r|5; t|=B1; [B]; x|1", "[A]; r; t|=B!C1; [B]; x|1|5") == ""
}

test "references follow a pasted block, and the formulas in it" {
  expect edits_in(
    "a|1|x; b|2|y; t|=SUM(B1:B2)|z; u|=B3",
    "a||x; b||y|1; t||z|2; u|=D4||=SUM(D2:D3)",
  ) == ""
}

test "a reference follows a blank cell of a pasted block" {
  expect edits_in(
    "a|1|x; b||y; c|3|z; t|=SUM(B1:B3); u|=B2",
    "a||x|1; b||y; c||z|3; t|=SUM(D1:D3); u|=D2",
  ) == ""
}

test "a reference that's pointed at another blank cell of a pasted block has changed" {
  expect edits_in(
    "a|1|x; b||y; c||z; t|=SUM(B1:B3); u|=B2",
    "a||x|1; b||y; c||z; t|=SUM(D1:D3); u|=D3",
  ) == "logic B5"
}

// A sheet with a block of 3 by 3 cells, whose top left one is at `corner`. One formula reads all of
// the block, and another reads `part`, which is counted from its corner.
fn with_block(corner: Place, filled: [[Bool; 3]; 3], part: Area, is_part_first: Bool) -> Text {
  var text = ""
  for line in 2..=9 {
    text.add("A{line} row {line}\n{Char('A' + u8(line - 1))}1 column {line}\n")
  }

  for down, row in filled {
    for across, is_filled in row {
      if is_filled {
        text.add("{name_from(corner, down, across)} {3 * down + across}\n")
      }
    }
  }

  whole = "{name_from(corner, 0, 0)}:{name_from(corner, 2, 2)}"
  start = name_from(corner, part.rows.first - 1, part.columns.first - 1)
  end = name_from(corner, part.rows.last - 1, part.columns.last - 1)
  (whole_row, part_row) = if is_part_first { (12, 11) } else { (11, 12) }
  text + "A{whole_row} =SUM({whole})\nA{part_row} =MAX({start}:{end})\n"
}

fn name_from(corner: Place, down: Int, across: Int) -> Text {
  Place { ..corner, row: corner.row + down, column: corner.column + across }.name()
}

test "a reference to any part of a pasted block follows it" (
  filled: [[Bool; 3]; 3],
  ends: [u8; 4],
) {
  if not filled.any(row => row.has(true)) { return }
  rows = Span.between(1 + ends[0] % 3, 1 + ends[1] % 3)
  part = Area { sheet: 0, rows, columns: Span.between(1 + ends[2] % 3, 1 + ends[3] % 3) }
  is_part_first = each(true, false)
  from = Place { sheet: 0, row: 3, column: 3 }
  to = Place { sheet: 0, row: each(2, 3, 4, 7), column: each(2, 3, 7) }
  copies = copies_of_listings(
    with_block(from, filled, part, is_part_first),
    with_block(to, filled, part, is_part_first),
  )
  expect find_edits(copies) == []
}

test "a copy isn't a cut, and a reference that stayed behind has changed" {
  expect edits_in("r|5; a|1|=B1", "r|5|5; a|1|=C1") == "added C1, logic C2"
  expect edits_in("r|5; a|1|=B1; b|2|=B1", "r||5; a|1|=C1; b|2|=B1") == "logic C3"
}

test "a whole row or column follows only by staying whole" {
  (was, now, expected) = each(
    ("B:B", "B1:B3", "logic D1"),
    ("B1:B3", "B:B", "logic D1"),
    ("B:B", "B2:B1048576", "logic D1"),
    ("2:2", "A2:B2", "logic D1"),
    ("A2:B2", "2:2", "logic D1"),
    ("B:B", "$B1:B1048576", ""),
  )

  // The last cell goes down and across. If no line had moved, blank ones would only get a warning.
  expect edits_in(
    "a|900||=SUM({was}); b|80; c|140; ; ||||z",
    "a|900||=SUM({now}); b|80; c|140; ; ; |||||z",
  ) == expected
}

test "a range that reaches the last row becomes whole when the row above it is deleted" {
  expect edits_in("h; a|1||=SUM(B2:B1048576); b|2", "a|1||=SUM(B:B); b|2") == "removed A1"
}

// Seed 11280 filled a column across and deleted the original, which leaves the same listings.
test "a column that's replaced by one with mostly the same formulas was renamed and retyped" {
  formulas = "b|2|=B3; c|3|=B4; d|4|=B5; e|5|=B6; f|6|=B7"
  expect edits_in("|x|y; a|1|5; {formulas}", "|x|z; a|1|9; {formulas}") == "input C1, input C2"
}

// Seed 1383 once drew the first history. Nothing tells it from the second.
test "a range with none of its old rows is changed, whether it got there by a move or a repair" {
  // Either b was moved below c, and a and b were then deleted, or the #REF! was pointed at c.
  expect edits_in("t|=SUM(B2:B3); a|1; b|2; c|3", "t|=SUM(B2:B2); c|3").starts_with("logic B1,")
}

// The simulated colleague found these, about once in 30,000 seeds.
test "rows that hold the same things are paired so that no formula has changed" {
  (before, after) = each(
    (
      "|a|b; a|1|5; a|=SUM(C4:C6)|1; a|=SUM(C3:C5)|1; b|0|3; c|3|=C4-C7; a|=SUM(C5:C6)|3",
      "|a|b; a|1|5; a|=SUM(C4:C7)|1; b|0|3; c|3|=C3-C6; a|=SUM(C4:C5)|3; a|=SUM(C3:C5)|1",
    ),
    (
      "; |5|=SUM(C3:C6); |2|=SUM(B2:C4); |4|=SUM(B2:B6); |2|=SUM(B3:B4); |=SUM(B6:B7)|=SUM(B2:C5); |5|0",
      "; |5|=SUM(C3:C6); |2|=SUM(B2:C5); |2|=SUM(B3:B5); |4|=SUM(B2:B6); |=SUM(B6:B7)|=SUM(B2:C4); |5|0",
    ),
    ("1; =A1*2; =A2*2; =A3*2; t|=SUM(A1:A4)", "1; =A1*2; =A4*2; =A2*2; t|=SUM(A1:A3)"),
  )
  expect edits_in(before, after) == ""
}

test "a run follows the loss of an end, but not of all its sheets" {
  (jan, feb) = ("[Jan]; a|1", "[Feb]; b|2")
  before = "[All]; t|=SUM(Jan:Feb!B1); {jan}; {feb}"
  expect edits_in(before, "[All]; t|=SUM(Feb!B1); {feb}") == "removed A1, removed B1"
  expect edits_in(before, "[All]; t|=SUM(X:Y!B1); [X]; x|8; [Y]; y|9").starts_with("logic B1,")
  expect edits_in("[All]; t|=SUM(Feb!B1); {jan}; {feb}", before) == "logic B1"
}

test "an open range follows only by still running to the sheet's end" {
  (was, now, expected) = each(
    ("B2:B", "B2:B9", "added A3, logic D1"),
    ("B2:B9", "B2:B", "added A3, logic D1"),
    ("B2:B", "B2:B1048576", "added A3"),
    ("B:B", "B1:B", "added A3"),
  )
  expect edits_in("h|||=SUM({was}); a|1; b|2", "h|||=SUM({now}); a|1; x; b|2") == expected
}
