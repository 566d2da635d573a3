import ./grids { book }

// Each cell of a 4 by 4 grid is blank, a number or a formula that may spill.
test "the spills into an area agree with a look at each of its cells" (
  kinds: [[u8; 4]; 4],
  ends: [u8; 4],
) {
  contents: List<Text> = ["", "7", "7", "=SEQUENCE(2)"]
  sheet = kinds.map(row => row.map(kind => contents[kind % 4]).join("|")).join(";")
  drawn = book("[A]; =SEQUENCE(2); [B]; {sheet}; [C]; =SEQUENCE(2)")
  rows = address.Span.between(1 + ends[0] % 5, 1 + ends[1] % 5)
  columns = address.Span.between(1 + ends[2] % 5, 1 + ends[3] % 5)

  var expected = Set<Size>()
  for id, cell in drawn.cells {
    if cell.place.sheet != 1 or not cell.source.starts_with("=") { continue }
    for row in max(rows.first, cell.place.row)..=rows.last {
      for column in max(columns.first, cell.place.column)..=columns.last {
        if drawn.id_at(Place { sheet: 1, row, column }) is none { _ = expected.add(id) }
      }
    }
  }

  expect Set.of(behind(drawn, [], Area { sheet: 1, rows, columns })) == expected
  expect first_into(drawn, Area { sheet: 1, rows, columns }) == expected.keys().min()
}
