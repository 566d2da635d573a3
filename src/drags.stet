// Tables that were dragged within their sheets, and what that does to a reference.
import ./address { Area, Place, Shift }
import ./alignment { Version }
import ./formula { Formula, Reference }
import ./pairing { Pairing }
import ./workbook { Cell, Workbook }

// The areas are the smallest that hold the table.
pub data Drag {
  from: Area,
  to: Area,
  places: List<Place>,  // of its cells in the old copy, in order
  // The places in `from` where another cell stayed behind, or that landed on one.
  strangers: List<Place> = [],
}

// `sheet` is the index in the new copy. The table has to stay on it.
pub fn Drag.new(from: Area, shift: Shift, sheet: Size, take places: List<Place>) -> Drag {
  corners = [from.top_left(), from.bottom_right()].map(corner => {
    Place { ..(shift.place(corner) else panic("it stays on its sheet")), sheet }
  })

  Drag { from, to: Area.of_place(corners[0]).extended_to(corners[1]), places }
}

pub fn Drag.area(self, version: Version) -> Area {
  if version is :before { @from } else { @to }
}

// Return where a place in one of its areas is in the other.
pub fn Drag.target(self, source: Place) -> Place { @to.same_part_as(@from, source) }
pub fn Drag.source(self, target: Place) -> Place { @from.same_part_as(@to, target) }

// The same for a part of its new area.
pub fn Drag.old_part(self, part: Area) -> Area {
  Area.of_place(@source(part.top_left())).extended_to(@source(part.bottom_right()))
}

pub type Drags {
  pub readonly by_sheet: List<List<Drag>> = [],
  pub readonly cells: Pairing<Place> = Pairing.new(),
  indexes: Map<(Version, Size), Size> = Map(),  // into `by_sheet`, by a sheet of either copy
}

// Each list has some drags of one sheet, which mustn't land on one another.
pub fn Drags.new(take by_sheet: List<List<Drag>>) -> Drags {
  var cells = Pairing<Place>(), indexes = Map<(Version, Size), Size>()
  for index, drags in by_sheet {
    for drag in drags {
      for version in Version.all { indexes[(version, drag.area(version).sheet)] = index }
      for place in drag.places { cells.link(place, drag.target(place)) }
    }
  }

  Drags { by_sheet, cells, indexes }
}

pub fn Drags.is_empty(self) -> Bool { @by_sheet.is_empty() }

pub fn Drags.on(self, version: Version, sheet: Size) -> [Drag] {
  @by_sheet[@indexes.get((version, sheet)) else return []]
}

pub fn Drags.has(self, version: Version, place: Place) -> Bool {
  if version is :before { @cells.forward.has(place) } else { @cells.backward.has(place) }
}

// Returns the table that an area of one copy is within.
pub fn Drags.around(self, version: Version, area: Area) -> read Drag? {
  @on(version, area.sheet).first_where(drag => drag.area(version).covers(area))
}

// Whether two areas are the same part of a table, before and after it was dragged.
pub fn Drags.is_same_part(self, before: Area, after: Area) -> Bool {
  @on(:after, after.sheet).any(drag => {
    drag.to.covers(after)
      and drag.old_part(after) == before
      and not drag.strangers.any(place => before.has(place))
  })
}

pub fn Drags.set_strangers(edit self, find: fn(Drag) -> List<Place>) {
  claim identical(@cells, old @cells)

  for edit drags in @by_sheet {
    for edit drag in drags { drag.strangers = find(drag) }
  }
}

// Returns one copy with its dragged tables lifted off their sheets. Each sheet's go on a spare one
// after the last, at their old addresses, so that their formulas still show what they read.
pub fn Drags.lifted(self, book: Workbook, version: Version) -> Workbook {
  count = book.sheet_names.size
  cells = book.cells.map(cell => Cell {
    place: if @has(version, cell.place) {
      @spare_place(version, cell.place, count)
    } else {
      cell.place
    },
    source: "",
    content: match cell.content {
      :formula(was) => :formula(Formula {
        ..was,
        references: was.references.map(each => @lifted_reference(each, book, version)),
      })
      else => cell.content
    },
  })

  Workbook(book.sheet_names + List.filled(@by_sheet.size, ""), cells)
}

fn Drags.spare_sheet(self, version: Version, sheet: Size, count: Size) -> Size {
  count + (@indexes.get((version, sheet)) else panic("a table was dragged on it"))
}

fn Drags.spare_place(self, version: Version, place: Place, count: Size) -> Place {
  source = if version is :before {
    place
  } else {
    @cells.old_of(place) else panic("it was dragged")
  }

  Place { ..source, sheet: @spare_sheet(version, place.sheet, count) }
}

fn Drags.lifted_reference(
  self,
  reference: Reference,
  book: Workbook,
  version: Version,
) -> Reference {
  (area, corner) = (reference.area, reference.area.top_left())
  drag = @around(version, area) else return reference
  is_other_cell = area.is_single() and not @has(version, corner) and book.id_at(corner) is not none
  if reference.is_run() or is_other_cell { return reference }
  part = if version is :before { area } else { drag.old_part(area) }
  sheet = @spare_sheet(version, area.sheet, book.sheet_names.size)
  Reference { ..reference, area: Area { ..part, sheet } }
}

// Returns the first cell that was dragged out of a range, or into it.
pub fn Drags.first_crossing(self, before: Area, after: Area) -> (Place, Place)? {
  for drag in @on(:before, before.sheet) {
    if drag.from.overlap(before) == drag.to.overlap(after).map(part => drag.old_part(part)) {
      continue
    }

    if drag.places.first_where(place => before.has(place) != after.has(drag.target(place)))
        is some(place) {
      return (place, drag.target(place))
    }
  }

  none
}

// Whether an area of the old copy has any cell that was dragged.
pub fn Drags.start_in(self, area: Area) -> Bool {
  @on(:before, area.sheet).any(drag => {
    drag.from.overlap(area) is not none and drag.places.any(place => area.has(place))
  })
}
