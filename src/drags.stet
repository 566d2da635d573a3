// Tables that were dragged within their sheets, and what that does to a reference.
import ./address { Area, Axis, Line, Place, Shift, Span }
import ./alignment { Alignment, Version }
import ./edits { Copies }
import ./formula { Formula, Reference }
import ./pairing { Pairing }
import ./workbook { Cell, Content, Workbook }

// The areas are the smallest that hold the table.
pub data Drag {
  from: Area,
  to: Area,
  places: List<Place>,  // of its cells in the old copy, in order
  // The places in `from` where another cell stayed behind, or that landed on one.
  strangers: List<Place> = [],
  grown: Area,  // `to`, with the new cells that were put along its sides
}

// `sheet` is the index in the new copy. The table has to stay on it.
pub fn Drag.new(from: Area, shift: Shift, sheet: Size, take places: List<Place>) -> Drag {
  to = shift.area(from, sheet) else panic("it stays on its sheet")
  Drag { from, to, places, grown: to }
}

pub fn Drag.area(self, version: Version) -> Area {
  if version is :before { @from } else { @to }
}

// Return where a place in one of its areas is in the other.
pub fn Drag.target(self, source: Place) -> Place { @to.same_part_as(@from, source) }
pub fn Drag.source(self, target: Place) -> Place { @from.same_part_as(@to, target) }

// The same for a part of its new area.
pub fn Drag.old_part(self, part: Area) -> Area {
  Area.of_place(@source(part.top_left())).extended_to(@source(part.bottom_right()))
}

pub type Drags {
  pub readonly by_sheet: List<List<Drag>> = [],
  pub readonly cells: Pairing<Place> = Pairing.new(),
  indexes: Map<(Version, Size), Size> = Map(),  // into `by_sheet`, by a sheet of either copy
}
  claim every _, index in @indexes { index < @by_sheet.size }

// Each list has some drags of one sheet, which mustn't land on one another.
pub fn Drags.new(take by_sheet: List<List<Drag>>) -> Drags {
  var cells = Pairing<Place>(), indexes = Map<(Version, Size), Size>()
  for index, drags in by_sheet {
    for drag in drags {
      for version in Version.all { indexes[(version, drag.area(version).sheet)] = index }
      for place in drag.places { cells.link(place, drag.target(place)) }
    }
  }

  Drags { by_sheet, cells, indexes }
}

pub fn Drags.on(self, version: Version, sheet: Size) -> [Drag] {
  @by_sheet[@indexes.get((version, sheet)) else return []]
}

pub fn Drags.has(self, version: Version, place: Place) -> Bool {
  if version is :before { @cells.forward.has(place) } else { @cells.backward.has(place) }
}

// Returns the table that an area of one copy is within.
pub fn Drags.around(self, version: Version, area: Area) -> read Drag? {
  @on(version, area.sheet).first_where(drag => drag.area(version).covers(area))
}

// Returns where a part of a table went, unless it left another cell behind or landed around one.
pub fn Drags.new_part(self, part: Area) -> Area? {
  drag = try @on(:before, part.sheet).first_where(each => {
    each.from.covers(part) and not each.strangers.any(place => part.has(place))
  })

  Shift.between(drag.from.top_left(), drag.to.top_left()).area(part, drag.to.sheet)
}

// Notes the other cells that are in or beside each table, once the rest of its sheet is aligned.
pub fn Drags.survey(edit self, before: Workbook, after: Workbook, alignment: Alignment) {
  for edit drags in @by_sheet {
    for edit drag in drags {
      drag.strangers = drag.find_strangers(before, after, alignment)
      for axis in Axis.all {
        span = Span.between(
          drag.edge(axis, -1, before, after, alignment),
          drag.edge(axis, 1, before, after, alignment),
        )
        drag.grown = drag.grown.with_span(axis, span)
      }
    }
  }
}

fn Drag.find_strangers(
  self,
  before: Workbook,
  after: Workbook,
  alignment: Alignment,
) -> List<Place> {
  left = before.ids_in(@from).map(id => before.cells[id].place).filter(place => {
    alignment.new_place(place) is some(now)
      and now != @target(place)
      and after.id_at(now) is not none
  })

  met = after.ids_in(@to).map(id => after.cells[id].place).filter(place => {
    old_cell_at(place, before, alignment) is some(was) and was.place != @source(place)
  })

  left + met.map(place => @source(place))
}

fn old_cell_at(new_place: Place, before: Workbook, alignment: Alignment) -> read Cell? {
  from before

  before.cell_at(try alignment.old_place(new_place))
}

// Returns the last line in one direction that has nothing but new cells alongside the table.
fn Drag.edge(
  self,
  axis: Axis,
  step: Int,
  before: Workbook,
  after: Workbook,
  alignment: Alignment,
) -> Line {
  var edge = if step < 0 { @to.span(axis).first } else { @to.span(axis).last }
  while Line.of(edge + step) is some(next) {
    ids = after.ids_in(@to.with_span(axis, Span.of_line(next)))
    is_old = ids.any(id => old_cell_at(after.cells[id].place, before, alignment) is not none)
    if ids.is_empty() or is_old { break }
    edge = next
  }

  edge
}

// Whether each cell that wasn't dragged is still in its place.
pub spec fn Drags.has_left_the_rest(
  self,
  book: Workbook,
  version: Version,
  lifted: Workbook,
) -> Bool {
  every cell in book.cells {
    @has(version, cell.place) or any each in lifted.cells { each.place == cell.place }
  }
}

// Returns one copy with its dragged tables lifted off their sheets. Each sheet's are on a spare one
// after the last, at their old addresses. That way, a reference to a table says nothing about the
// lines that it left or landed on, and the table's formulas still show what else they read.
pub fn Drags.lifted(self, book: Workbook, version: Version) -> Workbook {
  claim @has_left_the_rest(book, version, result)

  var cells = List<Cell>()
  for cell in book.cells {
    content = @lifted_content(cell, book, version)
    if not @has(version, cell.place) {
      cells.push(Cell { place: cell.place, source: "", content })
      continue
    }

    // Aligning any of a table's other cells would only take time.
    place = @spare_place(version, cell.place, book.sheet_names.size)
    if content is :formula(formula)
        and formula.references.any(each => each.area.sheet != place.sheet) {
      cells.push(Cell { place, source: "", content })
    }
  }

  Workbook(book.sheet_names + List.filled(@by_sheet.size, ""), cells)
}

// Returns the pairs of sheets, with those of the spare ones.
pub fn Drags.with_spare_sheets(self, copies: Copies) -> Pairing<Size> {
  var sheets = copy copies.alignment.sheets
  for nth in reverse 0..@by_sheet.size {
    sheets.link(copies.before.sheet_names.size + nth, copies.after.sheet_names.size + nth)
  }

  sheets
}

fn Drags.lifted_content(self, cell: Cell, book: Workbook, version: Version) -> Content {
  :formula(formula) = cell.content else return cell.content
  references = formula.references.map(each => @lifted_reference(each, book, version))
  :formula(Formula { ..formula, references })
}

fn Drags.spare_sheet(self, version: Version, sheet: Size, count: Size) -> Size {
  count + (@indexes.get((version, sheet)) else panic("a table was dragged on it"))
}

fn Drags.spare_place(self, version: Version, place: Place, count: Size) -> Place {
  source = if version is :before {
    place
  } else {
    @cells.old_of(place) else panic("it was dragged")
  }

  Place { ..source, sheet: @spare_sheet(version, place.sheet, count) }
}

fn Drags.lifted_reference(
  self,
  reference: Reference,
  book: Workbook,
  version: Version,
) -> Reference {
  (area, corner) = (reference.area, reference.area.top_left())
  drag = @around(version, area) else return reference
  is_other_cell = area.is_single() and not @has(version, corner) and book.id_at(corner) is not none
  if reference.is_run() or is_other_cell { return reference }
  part = if version is :before { area } else { drag.old_part(area) }
  sheet = @spare_sheet(version, area.sheet, book.sheet_names.size)
  Reference { ..reference, area: Area { ..part, sheet } }
}

// Returns the first cell that was dragged out of a range, or into it.
pub fn Drags.first_crossing(self, before: Area, after: Area) -> (Place, Place)? {
  for drag in @on(:before, before.sheet) {
    if drag.from.overlap(before) == drag.to.overlap(after).map(part => drag.old_part(part)) {
      continue
    }

    if drag.places.first_where(place => before.has(place) != after.has(drag.target(place)))
        is some(place) {
      return (place, drag.target(place))
    }
  }

  none
}

// Whether an area of the old copy has any cell that was dragged.
pub fn Drags.start_in(self, area: Area) -> Bool {
  @on(:before, area.sheet).any(drag => {
    drag.from.overlap(area) is not none and drag.places.any(place => area.has(place))
  })
}
