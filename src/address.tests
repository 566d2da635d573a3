fn respelled(text: Str) -> Text? { (try parse_area(text, 0)).name() }

test "an area has one spelling" {
  expect respelled("$b$7") == "B7"
  expect respelled("D7:B2") == "B2:D7"
  expect respelled("B2:B2") == "B2"
  expect respelled("$AA:z") == "Z:AA"
  expect respelled("7:$2") == "2:7"
  expect respelled("XFD1048576") == "XFD1048576"
}

test "an open range keeps its form" {
  (text, expected) = each(
    ("$b$2:$b", "B2:B"),
    ("D1:B", "B1:D"),
    ("B2:2", "B2:2"),
    ("A7:$2", "A2:7"),
    ("B1048576:B", "B1048576"),
  )
  expect respelled(text) == expected
  expect parse_area("B2:D", 0)?.rows == Span.between(2, last_row)
  expect parse_area("B2:2", 0)?.columns == Span.between(2, last_column)
}

test "what isn't an address is refused" {
  expect respelled(each("", "B", "7", "B0", "XFE1", "A1048577", "B2:", "B2:C0", "B2x", "é1"))
    is none
}

test "every column's name reads back" {
  for column in 1..=last_column {
    expect parse_column(Axis.columns.line_name(column)) == column
  }
}
