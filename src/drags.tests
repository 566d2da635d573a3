import ./grids { copies_of, report_on }
import ./guess/passes
import ./guess/tables

// The report, if the table at one cell is taken to have been dragged to an area.
fn report_with_drag(before: Str, after: Str, cell: Str, landing: Str, total: Str? = none) -> Text {
  copies = copies_of(before, after)
  (place, to) = (address.parse_place(cell, 0), address.parse_area(landing, 0))
  table = copy tables.tables_of(copies.before.cells_on(0))
      .first_where(each => each.area.top_left() == place)
    else panic("no table starts there")
  places = table.cells.map(id => copies.before.cells[id].place)
  corner = (to else panic("that's no area")).top_left()
  drag = Drag(table.area, Shift.between(table.area.top_left(), corner), 0, places)
  report_on(passes.align_with_drags(copies, Drags([[drag]])), total, with_amounts: true)
}

const costs = "x|5; y|6; ; a|1; b|2; t|=SUM(B4:B5)"

test "a range in a table follows it, wherever the rest of the rows are" {
  expect report_with_drag(costs, "x|5||a|1; y|6||b|2; |||t|=SUM(E1:E2)", "A4", "D1:E3", "t") == """
    Layout
      old A4:B6 pasted to D1:E3

    What can reach E3 (t)
      none of the findings

    Amount of E3 (t): 3.00 -> 3.00

    0 findings. 1 formula only followed moved cells.

    """
}

test "a dragged range that's cut short has changed, though no other cells are in its rows" {
  expect report_with_drag(costs, "x|5; y|6; ; ; a|1; b|2; t|=SUM(B5:B5)", "A4", "A5:B7")
    .contains("Changed logic\n  [1] B7 (t), was B6: =SUM(B4:B5) -> =SUM(B5:B5)")
}

test "a range that loses or gains a table's cells is flagged" {
  (column, concern) = each(("B:B", "no longer covers"), ("D:D", "now also covers"))
  sum = "[S]; s|=SUM(T!{column})"
  after = "[T]; x|5; y|6; ; ||a|1; ||b|2; ||t|=SUM(D4:D5); {sum}"
  expect report_with_drag("[T]; {costs}; {sum}", after, "A4", "C4:D6", "s")
    .contains("T!{column} {concern} old T!B4, which was pasted to T!D4")
}

test "a range that keeps all of a table's cells isn't flagged, though their order may matter" {
  (sum, verdict) = each(("SUM(T!A:D)", "none of the findings"), ("INDEX(T!A:D,4,2)", "new layout"))
  after = "[T]; x|5; y|6; ; ||a|1; ||b|2; ||t|=SUM(D4:D5); [S]; s|={sum}"
  text = report_with_drag("[T]; {costs}; [S]; s|={sum}", after, "A4", "C4:D6", "s")
  expect text.contains("0 findings") and text.contains(verdict)
}

test "a range with spare rows follows a table too, however much was retyped" {
  text = report_with_drag(
    "x|=SUM(B4:B9); ; a|b; |1; |2",
    "x|=SUM(D4:D9); ; ||a|b; |||6; |||7",
    "A3",
    "C3:D5",
  )
  expect text.contains("[2] D5 (b), was B5: 2 -> 7\n\n2 findings. 1 formula only followed")
}

test "a range with spare rows doesn't follow a table if a cell stayed behind or was cut out" {
  (before, after) = each(
    ("x|=SUM(B3:B9); ; a|1; b|2; ; y|8", "x|=SUM(D3:D9); ; ||a|1; ||b|2; ; y|8"),
    ("x|=SUM(B3:B9)|=B4; ; a|1; b|2", "x|=SUM(D3:D9)|=F1|||2; ; ||a|1; ||b"),
  )
  expect report_with_drag(before, after, "A3", "C3:D4", "B1").contains("Changed logic\n  [1] B1 ")
}

test "a cell that's pasted out of a table is followed, and so is one that's pasted into it" {
  (before, after, concern) = each(
    ("x|=B4; y|6; ; a|1; b|2", "x|=F1||||1; y|6; ; ||a; ||b|2", "no longer covers old B4"),
    ("x|=B2; y|6; ; a; b|2", "x|=D4; y; ; ||a|6; ||b|2", "now also covers old B2"),
  )
  text = report_with_drag("{before}; t|=SUM(B4:B5)", "{after}; ||t|=SUM(D4:D5)", "A4", "C4:D6")
  expect text.contains("D4:D5 {concern}") and text.contains("1 finding.")
  expect text.count(" pasted to ") == 3
}

test "a range doesn't follow a table if another cell in it stayed behind" {
  before = "x|=SUM(A3:C5); ; a|b|c; d; e||9"
  after = "x|=SUM(E3:G5); ; ||||a|b|c; ||||d; ||9||e"
  expect report_with_drag(before, after, "A3", "E3:G5", "x").contains("Changed logic")
}

test "a paste inside a table isn't listed" {
  before = "x|=C5; ; a|b|c; d; e||9; ; y|1|2"
  after = "x|=G5; ; ||||a|b|c; ||||d; ||||e||9; ; y|1|2"
  expect report_with_drag(before, after, "A3", "E3:G5").count("pasted to") == 1
}

test "a table's formula still shows that a row was renamed" {
  expect report_with_drag("x|5; y|6; ; a|=B2; b|2", "x|5; z|7; ; ||a|=B2; ||b|2", "A4", "C4:D5")
    .contains("Changed inputs\n  [1] A2: y -> z\n  [2] B2 (z): 6 -> 7\n\n2 findings.")
}

test "a table's own rows are no new ones at its ranges' edges" {
  before = "x|5; y|6; ; h|m; a|1; b|2; t|=SUM(B5:B6)"
  after = "n|7||h|m; x|5||a|1; y|6||b|2; |||t|=SUM(E2:E3)"
  expect not report_with_drag(before, after, "A4", "D1:E4").contains("Ranges to check")
}

test "a row that's inserted at the edge of both a table and its range is flagged" {
  expect report_with_drag(costs, "x|5; y|6; ; ||n|7; ||a|1; ||b|2; ||t|=SUM(D5:D6)", "A4", "C5:D7")
    .contains("D5:D6 leaves out row 4 (n), inserted at its edge")
}

test "a table keeps new rows from another range's edge, as it did before it was dragged" {
  sum = "[S]; s|=SUM(T!B1:B2)"
  (rows, is_flagged) = each(("; ; ; ; n|7", false), ("; n|7", true))
  after = "[T]; x|5||a|1; y|6||b|2; |||t|=SUM(E1:E2){rows}; {sum}"
  expect report_with_drag("[T]; {costs}; {sum}", after, "A4", "D1:E3").contains("leaves out")
    == is_flagged
}

test "a table's sum that's extended over a new row is a range to check, as ever" {
  (rows, heading) = each(
    ("||n|7; ||a|1; ||b|2; ||t|=SUM(D4:D6)", "D4:D6 was extended over row 4 (n)"),
    ("; ||a|1; ||b|2; ||t|=SUM(D4:D6)", "Changed logic"),
    ("||n|7; ||a|1; ||b|2; ||t|=SUM(D2:D6)", "Changed logic"),
  )
  text = report_with_drag(costs, "x|5; y|6; ; {rows}", "A4", "C5:D7", "t")
  expect text.contains(heading) and text.contains("Changed logic") != text.contains("was extended")
}

test "a table's new row counts as one, though it's beside another table's old row" {
  (range, concern) = each(("E2:E3", "leaves out"), ("E1:E3", "was extended over"))
  after = "x|5||n|7; y|6||a|1; |||b|2; |||t|=SUM({range})"
  text = report_with_drag(costs, after, "A4", "D2:E4")
  expect text.contains("{range} {concern} row 1 (x), inserted at its edge")
  expect text.contains("3 findings")
}

test "a blank row isn't at a range's edge if it was inserted beyond a table that's still there" {
  sum = "[S]; s|=SUM(T!B1:B2)"
  (rows, landing, is_flagged) =
    each(("||a|1; ||b|2; ", "C4:D5", false), ("; ||a|1; ||b|2", "C5:D6", true))
  (before, after) =
    ("[T]; x|5; y|6; ; a|1; b|2; ; z|9; {sum}", "[T]; x|5; y|6; ; {rows}; ; z|9; {sum}")
  expect report_with_drag(before, after, "A4", landing).contains("still blank") == is_flagged
}

test "a total isn't reached by the cell that was at its address before the drag" {
  below = "; ; w|1||k|2"
  (before, after) = ("x|5||a|1; y|6||b|2; z|7{below}", "x|5; y|6||a|1; z|7||b|9{below}")
  text = report_with_drag(before, after, "D1", "D2:E3", "E2")
  expect text.contains("none of the findings")
}

test "a total in a table may have been spilled into where the table was" {
  before = "x|5; y|6; ; a|=SEQUENCE(1,2); t|1||3; u|4|5|6"
  after = "x|5; y|6; ; ||||a; ||||t|1||3; ||||u|4|5|6"
  expect report_with_drag(before, after, "A4", "E4:H6", "t").contains("old B4 may spill")
}
