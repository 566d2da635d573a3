import ../address { Place }
import ../grids { book }
import ../workbook { Cell, Workbook }

fn areas_of(grid: Str) -> Text {
  tables_of(book(grid).cells).map(each => each.area.name()).join(" ")
}

expect areas_of("a|1; b|2; ; c|3") == "A1:B2 A4:B4"
expect areas_of("a||b; |1") == "A1:C2"
expect areas_of("a|b|c; d; e||1") == "A1:C3 C3"
expect areas_of("") == ""

fn touches(one: Place, other: Place) -> Bool {
  (one.row - other.row).abs() <= 1 and (one.column - other.column).abs() <= 1
}

test "a table has just the cells that can be reached from its first" (spots: List<(u8, u8)>) {
  places = Set.of(spots.map(((row, column)) => {
    Place { sheet: 0, row: 1 + row % 7, column: 1 + column % 7 }
  }))

  drawn = Workbook(["a"], places.map(place => Cell { place, source: "", content: :text("") }))
  tables = tables_of(drawn.cells)
  expect tables.sum(table => table.cells.size) == places.size
  for table in tables {
    var reached: List<Place> = [drawn.cells[table.cells[0]].place], done = 0
    while reached.get(done) is some(place) {
      done += 1
      for other in places.keys().filter(each => touches(place, each)) { reached.push_unique(other) }
    }

    expect Set.of(table.cells.map(id => drawn.cells[id].place)) == Set.of(reached)
  }
}
