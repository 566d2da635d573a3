test "a listing has sheets, text, numbers and formulas" {
  book =
    read("\u{feff}# A comment\r\nA1\tUnit price \r\n\n[Costs]\nB2 =Later!A1\nA2  1.50\nC2\n[Later]")
  expect book.sheet_names == ["Sheet1", "Costs", "Later"]
  expect book.cells.map(cell => "{cell.place.sheet}/{cell.place.name()} {cell.source}")
    == ["0/A1 Unit price", "1/A2 1.50", "1/B2 =Later!A1"]
  expect book.cells[1].content == :number("15e-1")
  expect book.cells[2].references()[0].area.sheet == 2
}

test "an apostrophe makes text, and braces make an array formula" {
  book = read("A1 '=B1\nA2 '007\nA3 \{=SUM(B1:B2*C1:C2)}")
  expect book.cells[0].content == :text("=B1") and book.cells[1].content == :text("007")
  expect book.cells[2].references().size == 2
}

test "a heading that comes again continues its sheet" {
  book = read("[A]\nA1 1\n[B]\nA1 2\n[a]\nA2 3")
  expect book.sheet_names == ["A", "B"] and book.cells_on(0).size == 2
}

test "a bad line is refused with its number" {
  line = each("Rent 5", "A0 5", "A2:A3 5", "a1 5", "[Costs", "[ ]", "A2 =SUM(", "A2 1\rA3 2")
  expect read("A1 1\n\n{line}\nA9 1") fails ListingError { line_number: 3, .. }
  expect read(concat(["A1 1\nA2 ", [u8(255)]])) fails ListingError { line_number: 2, .. }
}
