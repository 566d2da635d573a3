// Finds a sheet's tables. A table is a group of cells that touch one another, at a side or a
// corner, and touch no others.
import graph
import ../address { Area }
import ../workbook { Cell }

// A cell goes by its index among those of its sheet.
pub data Table {
  area: Area,  // the smallest that holds it
  cells: List<Size> = [],
  texts: List<Size> = [],  // the cells that are text
}

// The cells are those of one sheet, in order. So are the tables, and the cells of each.
pub fn tables_of(cells: [Cell]) -> List<Table> {
  var groups = graph.UnionFind.new(), left = 0
  for nth, cell in cells {
    (column, row) = (Int(cell.place.column), Int(cell.place.row))
    if cells.get(nth - 1)?.place.sheet_order() == (column, row - 1) {
      _ = groups.union(nth - 1, nth)
    }

    // The three cells to its left come together, and never before those of an earlier cell.
    while cells[left].place.sheet_order() < (column - 1, row - 1) { left += 1 }
    for other in left..nth {
      if cells[other].place.sheet_order() > (column - 1, row + 1) { break }
      _ = groups.union(other, nth)
    }
  }

  var tables = List<Table>(), indexes = List<Size>()
  for nth, cell in cells {
    first = groups.find(nth)
    indexes.push(if first == nth { tables.size } else { indexes[first] })
    if first == nth { tables.push(Table { area: Area.of_place(cell.place) }) }
    edit table = tables[indexes[nth]]
    table.area = table.area.extended_to(cell.place)
    table.cells.push(nth)
    if cell.is_text() { table.texts.push(nth) }
  }

  tables
}
