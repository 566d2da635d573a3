import ./grids { copies_of }
import ./names

fn warnings_in(before: Str, after: Str) -> Text {
  copies = copies_of(before, after)
  var found = List<Text>()
  for id, cell in copies.after.cells {
    for warning in for_cell(copies, id) {
      found.push("{cell.place.name()} {summary(warning.concern)}")
    }
  }

  found.join(", ")
}

fn summary(concern: Concern) -> Text {
  match concern {
    :left_out(axis, lines, arrival) => "omits {arrival.name} {names.bare_lines(axis, lines)}"
    :lost(axis, spans) => "lost {spans.map(lines => names.bare_lines(axis, lines)).join(" and ")}"
    :gained(axis, spans) =>
      "gained {spans.map(lines => names.bare_lines(axis, lines)).join(" and ")}"
    :stretched(axis, lines) => "stretched over {names.bare_lines(axis, lines)}"
    :pasted(from, _) => "pasted {from.name()}"
    :miscounts(axis) => "miscounts {axis.name}"
    :repointed(axis, from) => "was {from.name()} in {axis.name}"
    :lost_sheet(sheet) => "lost sheet {sheet}"
    :gained_sheet(sheet) => "gained sheet {sheet}"
    :stretched_to_sheet(sheet) => "stretched to sheet {sheet}"
  }
}

const costs = "Costs; a|1; b|2; t|=SUM(B2:B3)"

test "a row inserted at either edge is flagged, whatever it holds" {
  row = each("x|9", "x", "|9", "b|2", "a|1", "x|=B1")
  expect warnings_in(costs, "Costs; a|1; b|2; {row}; t|=SUM(B2:B3)") == "B5 omits inserted row 4"
  expect warnings_in(costs, "Costs; {row}; a|1; b|2; t|=SUM(B3:B4)") == "B5 omits inserted row 2"
}

test "a row is flagged even if it's a twin of the row beyond it" {
  expect warnings_in("a|1; b|2; c|3; t|=SUM(B1:B2)", "a|1; b|2; c|3; c|3; t|=SUM(B1:B2)")
    == "B5 omits duplicated row 3"
  expect warnings_in("a|1; b|2; c|3; t|=SUM(B1:B2)", "a|1; b|2; c|3; x|9; c|3; t|=SUM(B1:B2)")
    == "B6 omits duplicated row 3"
}

test "a blank row inserted at an edge is flagged" {
  expect warnings_in(costs, "Costs; ; a|1; b|2; ; ; t|=SUM(B3:B4)")
    == "B7 omits blank row 2, B7 omits blank rows 5 to 6"
}

test "a spacer doesn't hide an inserted row" {
  expect warnings_in("a|1; b|2; ; t|=SUM(B1:B2)", "a|1; b|2; ; x|8; y|9; t|=SUM(B1:B2)")
    == "B6 omits inserted rows 4 to 5"
}

test "a row that replaces the last one is flagged" {
  expect warnings_in(costs, "Costs; a|1; x|2; t|=SUM(B2:B2)") == "B4 omits inserted row 3"
}

test "a row that's moved to an edge is flagged" {
  expect warnings_in(
    "a|1; b|2; t|=SUM(B1:B2); c|3; d|4; x|9",
    "a|1; b|2; x|9; t|=SUM(B1:B2); c|3; d|4",
  ) == "B4 omits moved row 3"
}

test "a row that only had to pass the total to get to an edge is flagged" {
  expect warnings_in("a|1; b|2; t|=SUM(B1:B2); x|9", "a|1; b|2; x|9; t|=SUM(B1:B2)")
    == "B4 omits moved row 3"
}

test "a section that moves with its heading and its total isn't flagged" {
  expect warnings_in(
    "One; a|1; b|2; t|=SUM(B2:B3); Two; c|3; d|4; e|5; u|=SUM(B6:B8)",
    "Two; c|3; d|4; e|5; u|=SUM(B2:B4); One; a|1; b|2; t|=SUM(B7:B8)",
  ) == ""
}

// Each letter is a row of amounts, apart from t, which adds up the rows from a to b.
fn summing_a_to_b(rows: Str) -> Text {
  (first, last) = (rows.find('a') else panic("no a"), rows.find('b') else panic("no b"))
  rows.char_list()
    .map(row => if row == 't' { "t|=SUM(B{first + 1}:B{last + 1})" } else { "{row}|{Int(row)}" })
    .join("; ")
}

test "any block that's cut and inserted at an edge is flagged, whatever it passed" {
  rows = each("pqrsabtwxyz", "abtwxyz", "pqrsabt", "tpqabwxyz", "pabwtxyz")
  (start, end) = (each(0..rows.size), each(1..=rows.size))
  if start >= end or rows[start..end].find_in(ascii_set("abt")) is not none { return }
  (block, rest) = (rows[start..end], rows[..start] + rows[end..])
  (moved, neighbor) = each(
    (rest.replace("a", "{block}a"), block[block.size - 1]),
    (rest.replace("b", "b{block}"), block[0]),
  )
  if moved == rows { return }
  row = 1 + (moved.find(neighbor) else panic("no row is lost"))
  expect warnings_in(summing_a_to_b(rows), summing_a_to_b(moved)).contains("omits moved row {row}")
}

test "a sum is flagged even if it's new, edited, of one cell or on another sheet" {
  expect warnings_in("a|1; b|2", "a|1; b|2; x|9; t|=SUM(B1:B2)") == "B4 omits inserted row 3"
  expect warnings_in(costs, "Costs; a|1; b|2; x|9; t|=B4/SUM(B2:B3)") == "B5 omits inserted row 4"
  expect warnings_in("a|1; t|=SUM(B1)", "a|1; x|9; t|=SUM(B1)") == "B3 omits inserted row 2"
  expect warnings_in("[A]; 1; 2; [B]; =SUM(A!A1:A2)", "[A]; 1; 2; 3; [B]; =SUM(A!A1:A2)")
    == "A1 omits inserted row 3"
}

test "a sum is flagged however its range is spelled" {
  range = each("B1 : B2", "B1:Sheet1!B2", "sheet1!B1:Sheet1!B2", "Sheet1!B1:'Sheet1'!B2")
  expect warnings_in("a|1; b|2; t|=SUM({range})", "a|1; b|2; x|9; t|=SUM({range})")
    == "B4 omits inserted row 3"
}

test "a column of amounts inserted at an edge is flagged, and one of notes isn't" {
  before = "Jan|Feb|All; 1|2|=SUM(A2:B2)"
  expect warnings_in(before, "Jan|Feb|Mar|All; 1|2|3|=SUM(A2:B2)") == "D2 omits inserted column C"
  expect warnings_in(before, "Jan|Feb|Note|All; 1|2|late|=SUM(A2:B2)") == ""
}

test "a sum that only uses the new row in some other way still leaves it out" {
  sum = each("SUM(B2:B3/B4)", "SUM(B2:B3,0*B4)", "SUM(B2:B3)+SUM(B4,0)")
  expect warnings_in(costs, "Costs; a|1; b|2; x|9; t|={sum}") == "B5 omits inserted row 4"
}

test "nothing is flagged if nothing is left out" {
  expect warnings_in(
    costs,
    each(
      "Costs; a|1; x|9; b|2; t|=SUM(B2:B4)",
      "Costs; a|1; b|2; x|9; t|=SUM(B2:B3,B4)",
      "x|9; Costs; a|1; b|2; t|=SUM(B3:B4); y|8",
      "Expenses; a|1; b|2; t|=SUM(B2:B3)",
      "Costs; a|1; b|2; t|=SUM(B2:B3); More; x|8; y|9; u|=SUM(B6:B7)",
    ),
  ) == ""
  expect warnings_in("a|1|2|=SUM(B1:C1)", "a|1|2|=SUM(B1:C1); x|8|9|=SUM(B2:C2)") == ""
}

test "a move that takes a row out of a range, or into it, is flagged" {
  before = "a|1; b|2; c|3; t|=SUM(B1:B3); d|4; e|5"
  expect warnings_in(before, "a|1; c|3; t|=SUM(B1:B2); d|4; e|5; b|2") == "B3 lost row 2"
  expect warnings_in(before, "a|1; e|5; b|2; c|3; t|=SUM(B1:B4); d|4") == "B5 gained row 2"
  expect warnings_in(before, "c|3; a|1; b|2; t|=SUM(B1:B3); d|4; e|5") == ""
}

test "a range that was extended over a new row is pointed out" {
  expect warnings_in(costs, "Costs; x|8; a|1; b|2; y|9; t|=SUM(B2:B5)")
    == "B6 stretched over row 2, B6 stretched over row 5"
}

test "an open range that was extended is pointed out, even if it now starts in the first row" {
  expect warnings_in("a|1|=SUM(B1:B); b|2", "x|9; a|1|=SUM(B1:B); b|2; y|8")
    == "C2 stretched over row 1"
}

test "a lookup is flagged when a column is inserted among those that it counts" {
  before = "a|1; b|2; ; =VLOOKUP(A1,A1:B2,2)"
  expect warnings_in(before, "a|7|1; b|8|2; ; =VLOOKUP(A1,A1:C2,2)") == "A4 miscounts columns"
  expect warnings_in(before, "a|1; x|9; b|2; ; =VLOOKUP(A1,A1:B3,2)") == ""
}

test "INDEX is only flagged if no MATCH finds its position" {
  expect warnings_in("a|1; b|2; t|=INDEX(B1:B2,2)", "b|2; a|1; t|=INDEX(B1:B2,2)")
    == "B3 miscounts rows"
  total = `t|=INDEX(B1:B2,MATCH("b",A1:A2,0))`
  expect warnings_in("a|1; b|2; {total}", "b|2; a|1; {total}") == ""
}

test "a whole column needs no extending" {
  expect warnings_in("a|1; b|2|=SUM(B:B)", "x|9; a|1; b|2|=SUM(B:B); y|8") == ""
}

test "a sum with no label is flagged even if it was rewritten too" {
  expect warnings_in("1; 2; =SUM(A1:A2)", "1; 2; 9; =SUM(A1:A2)*2") == "A4 omits inserted row 3"
}

const months = "[Jan]; a|1; b|2; [Feb]; c|3; d|4; [Mar]; e|5; f|6"

test "a run that's pointed at other sheets is flagged" {
  (was, now, expected) = each(
    ("Jan:Feb", "Jan:Mar", "A1 gained sheet 3"),
    ("Jan:Jan", "Jan:Feb", "A1 gained sheet 2"),
    ("Jan:Feb", "Feb", "A1 lost sheet 1"),
    ("Jan:Feb", "Mar:Mar", "A1 lost sheet 1, A1 lost sheet 2, A1 gained sheet 3"),
    ("Jan:Mar", "Jan:Apr", "A1 stretched to sheet 4"),
    ("Jan:Mar", "Mar:Jan", ""),
  )
  expect warnings_in(
    "[All]; =SUM({was}!B1:B2); {months}",
    "[All]; =SUM({now}!B1:B2); {months}; [Apr]; g|7",
  ) == expected
}

test "a row at a run's edge is only excused on the sheets where it's added anyway" {
  after = months.replace("|2", "|2; x|8").replace("|4", "|4; y|9")
  (rest, expected) = each(("Jan:Feb!B3", ""), ("Jan!B3", "B1 omits inserted row 3"))
  expect warnings_in("[All]; t|0; {months}", "[All]; t|=SUM(Jan:Mar!B1:B2,{rest}); {after}")
    == expected
}

test "a reference to other blank lines is flagged once, whatever it followed the other way" {
  (after, expected) = each(
    ("a||1; b||2; ; ; t||=SUM(C1:C2)", "C5 was B1:C4 in rows"),
    ("a|1; b|2; ; ; t|=SUM(B1:B2)", "B5 was B1:C4 in rows"),
    ("a|1; b|2; x|9; ; ; t|=SUM(B1:B2)", "B6 was B1:C4 in columns, B6 omits inserted row 3"),
  )
  expect warnings_in("a|1; b|2; ; ; t|=SUM(B1:C4)", after) == expected
}

test "a rewritten formula is flagged for other blank lines, unless it still reads the old ones" {
  (now, expected) = each(("SUM(B1:B2)*2", "B4 was B1:B3 in rows"), ("SUM(B1:B3)-SUM(B1:B2)", ""))
  expect warnings_in("a|1; b|2; ; t|=SUM(B1:B3)", "a|1; b|2; ; t|={now}") == expected
}

test "a reference that followed a blank row of a pasted block isn't flagged" {
  expect warnings_in(
    "a|1; ; b|2; ; c; ; d; t|=SUM(B1:B3)|=B2",
    "a; ; b; ; c|1; ; d|2; t|=SUM(B5:B7)|=B6",
  ) == ""
}
