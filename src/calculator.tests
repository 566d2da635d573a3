import ./address
import ./grids { book }
import ./scene { Alone }
import ./workbook { Workbook }

// Calculates some cells of the first sheet, one after another.
fn results(drawn: Workbook, names: Str) -> Text {
  var calculator = Calculator(Alone(drawn, :after))
  var found = List<Text>()
  for name in names.words() {
    place = address.parse_place(name, 0) else panic("it's an address")
    id = drawn.id_at(place) else panic("it's a cell")
    found.push(match calculator.value(CellId { version: :after, id }) {
      :number(number) => real.cents_text(number.cents()).trim_suffix(".00")
      :fault(fault) => "{drawn.cells[fault.cell.id].place.name()}:{fault.cause}"
      else => "other"
    })
  }

  found.join(" ")
}

test "open ranges, whole lines and runs of sheets are added up" {
  sums = "=SUM(A!B2:B); =SUM(A!B:B); =SUM(A!B1:1); =SUM(A:C!B1); =COUNT(A:C!A1:C9); =A:C!B1"
  drawn = book("[Sums]; {sums}; [A]; a|1|2; b|4; ; c|8; [B]; [C]; x|16; [D]; y|32")
  expect results(drawn, "A1 A2 A3 A4 A5 A6") == "12 13 3 17 5 A6:range_as_value"
}

expect results(book("=A9; =COUNT(A1,A9); =1200+50; 1E999"), "A1 A2 A3 A4")
  == "0 1 1250 A4:math(too_large)"

test "a cell in a circle names itself, whichever is asked for first" {
  drawn = book("=A2; =A3; =A2+1; =COUNT(A1); =IF(TRUE,7,A5)")
  expect results(drawn, "A1 A3 A2 A4 A5") == "A2:circle A3:circle A2:circle A2:circle 7"
  expect results(drawn, "A3 A1") == "A3:circle A2:circle"
  expect results(book("{"1;".repeat(70)} =SUM(A:A)|=A1; {"1;".repeat(70)}"), "A71 B71")
    == "A71:circle 1"
}

test "a blank cell that may be spilled into has no value" {
  drawn = book("1|=SORT(A1:A2); 2|5; =B2; =B3; =SUM(B2:B3); =A9; =IF(A1,3,B3)")
  expect results(drawn, "A3 A4 A5 A6 A7") == "5 B1:spill B1:spill 0 3"
}

test "a chain or a circle can be any length" {
  var rest = ""
  for row in 1..30_000 { rest.add("; =A{row}+1") }
  expect results(book("1{rest}"), "A30000") == "30000"
  expect results(book("=A30000{rest}"), "A30000 A1") == "A30000:circle A1:circle"
}

test "any range comes to the sum of its cells" (ends: List<(u8, u8)>) {
  var grid = "", names = "", expected = List<Text>()
  for row in 1..=256 {
    grid.add("{row}")
    if ends.get(row - 1) is some((one, other)) {
      (first, last) = (Int(min(one, other)) + 1, Int(max(one, other)) + 1)
      grid.add("|=SUM(A{first}:A{last})")
      names.add("B{row} ")
      expected.push("{(first + last) * (last - first + 1) / 2}")
    }

    grid.add(";")
  }

  expect results(book(grid), names) == expected.join(" ")
}
