// Finds the formulas that may spill into what a total reads. A listing doesn't have spilled cells,
// so any blank cell that's neither above such a formula nor left of it may be one of them.
import ./address { Area, Line, Place }
import ./formula { Reference }
import ./workbook { Workbook }

spec fn is_in_reach(origin: Place, place: Place) -> Bool {
  origin.sheet == place.sheet and origin.row <= place.row and origin.column <= place.column
}

// Whether no formula may spill into any blank cell of an area.
pub spec fn is_clear(book: Workbook, area: Area) -> Bool {
  every cell in book.cells {
    every place: Place {
      if cell.may_spill() and area.has(place) and is_in_reach(cell.place, place) {
        book.id_at(place) is not none
      }
    }
  }
}

// Whether a cell doesn't spill, and reads no blank cell that another may spill into.
pub spec fn is_untouched(book: Workbook, id: Size) -> Bool {
  cell = book.cells.get(id) else return false
  not cell.may_spill() and every reference in cell.references() { is_clear(book, reference.area) }
}

// Returns those of some cells that may spill. After them come the formulas that may spill into a
// blank cell that they read, or into one of `own`.
pub fn behind(book: Workbook, ids: [Size], own: Area?) -> List<Size> {
  require ids.all(id => id < book.cells.size)
  claim if result.is_empty() {
    every id in ids { is_untouched(book, id) }
  }

  claim if result.is_empty() and own is some(area) { is_clear(book, area) }

  if book.spilling.is_empty() { return [] }
  var blanks = Blanks {}
  if own is some(area) { blanks.add(book, area) }
  for nth, id in ids {
    invariant if own is some(area) { blanks.covers(book, area) }
    invariant every done in ids[..nth] {
      every reference in book.cells[done].references() { blanks.covers(book, reference.area) }
    }

    blanks.add_reads(book, book.cells[id].references())
  }

  var found = Set.of(ids.filter(id => book.cells[id].may_spill()))
  found.extend(book.spilling.filter(id => blanks.are_reached_from(book.cells[id].place)))
  found.keys()
}

// Returns the first formula that may spill into a blank cell of an area.
pub fn first_into(book: Workbook, area: Area) -> Size? {
  claim if result is none { is_clear(book, area) }

  if book.spilling.is_empty() { return none }
  var blanks = Blanks {}
  blanks.add(book, area)
  if blanks.lowest.is_empty() { return none }
  copy book.spilling.first_where(id => blanks.are_reached_from(book.cells[id].place))
}

// Some blank cells. Whatever may spill into one may spill into all that are below it or to its
// right, so only the lowest in a column is kept.
type Blanks { lowest: Map<(Size, Line), Int> = Map() }  // by sheet and column

spec fn Blanks.has_beyond(self, place: Place) -> Bool {
  any key, row in @lowest {
    key.0 == place.sheet and key.1 >= place.column and row >= place.row
  }
}

// Whether each blank cell of an area is among them, or above or left of one that is.
spec fn Blanks.covers(self, book: Workbook, area: Area) -> Bool {
  every place: Place {
    if area.has(place) and book.id_at(place) is none { @has_beyond(place) }
  }
}

fn Blanks.add_reads(edit self, book: Workbook, references: [Reference]) {
  claim every place: Place {
    if (old self).has_beyond(place) { @has_beyond(place) }
  }

  claim every reference in references { @covers(book, reference.area) }

  for reference in references {
    for sheet in reference.area.sheet..reference.last_sheet() + 1 {
      invariant sheet == reference.area.sheet or @covers(book, reference.area)

      @add(book, reference.on(sheet))
    }
  }
}

fn Blanks.add(edit self, book: Workbook, area: Area) {
  claim every place: Place {
    if (old self).has_beyond(place) { @has_beyond(place) }
  }

  claim @covers(book, area)

  for column in reverse area.columns.first..area.columns.last + 1 {
    invariant every place: Place {
      if area.has(place) and place.column >= column and book.id_at(place) is none {
        @has_beyond(place)
      }
    }

    row = book.blank_row_up_from(Place { sheet: area.sheet, row: area.rows.last, column })
    if row >= area.rows.first { @add_place(Place { sheet: area.sheet, row, column }) }
    if row == area.rows.last { return }
  }
}

fn Blanks.add_place(edit self, blank: Place) {
  claim every place: Place {
    if (old self).has_beyond(place) or is_in_reach(place, blank) { @has_beyond(place) }
  }

  key = (blank.sheet, blank.column)
  @lowest[key] = max(@lowest.get(key) else 0, blank.row)
}

fn Blanks.are_reached_from(self, origin: Place) -> Bool {
  claim result == @has_beyond(origin)

  @lowest.any(
    ((sheet, column), row) => sheet == origin.sheet
      and column >= origin.column
      and row >= origin.row
  )
}
