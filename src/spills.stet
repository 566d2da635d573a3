// Finds the formulas that may spill into what a total reads. A listing doesn't have spilled cells,
// so any blank cell that's neither above such a formula nor left of it may be one of them.
import ./address { Area, Line, Place }
import ./workbook { Workbook }

spec fn is_in_reach(origin: Place, place: Place) -> Bool {
  origin.sheet == place.sheet and origin.row <= place.row and origin.column <= place.column
}

// Whether no formula may spill into any blank cell of an area.
pub spec fn is_clear(book: Workbook, area: Area) -> Bool {
  every cell in book.cells {
    every place: Place {
      if cell.may_spill() and area.has(place) and is_in_reach(cell.place, place) {
        book.id_at(place) is not none
      }
    }
  }
}

// Whether a cell doesn't spill, and reads no blank cell that another may spill into.
pub spec fn is_untouched(book: Workbook, id: Size) -> Bool {
  cell = book.cells.get(id) else return false
  not cell.may_spill() and every reference in cell.references() { is_clear(book, reference.area) }
}

// Returns those of some cells that may spill. After them come the formulas that may spill into a
// blank cell that they read, or into one of `own`.
pub fn behind(book: Workbook, ids: [Size], own: Area?) -> List<Size> {
  require ids.all(id => id < book.cells.size)
  claim if result.is_empty() {
    every id in ids { is_untouched(book, id) }
  }

  claim if result.is_empty() and own is some(area) { is_clear(book, area) }

  if book.spilling.is_empty() { return [] }
  var blanks = Blanks {}
  if own is some(area) { blanks.add(book, area) }
  for id in ids {
    for area in book.cells[id].areas() { blanks.add(book, area) }
  }

  var found = Set.of(ids.filter(id => book.cells[id].may_spill()))
  found.extend(book.spilling.filter(id => blanks.are_reached_from(book.cells[id].place)))
  found.keys()
}

// Some blank cells. Whatever may spill into one may spill into all that are below it or to its
// right, so only the lowest in a column is kept.
type Blanks { lowest: Map<(Size, Line), Int> = Map() }  // by sheet and column

fn Blanks.add(edit self, book: Workbook, area: Area) {
  for column in reverse area.columns.first..area.columns.last + 1 {
    row = book.blank_row_up_from(Place { sheet: area.sheet, row: area.rows.last, column })
    if row < area.rows.first { continue }
    edit lowest = @lowest.get_or_insert((area.sheet, column), row)
    lowest = max(lowest, row)
    if row == area.rows.last { return }
  }
}

fn Blanks.are_reached_from(self, origin: Place) -> Bool {
  @lowest.any(
    ((sheet, column), row) => sheet == origin.sheet
      and column >= origin.column
      and row >= origin.row
  )
}
