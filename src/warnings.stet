// Finds ranges that may be wrong now, whether or not anybody touched their formulas.
import ./address { Area, Axis, Line, Span }
import ./edges
import ./edits { Copies }
import ./formula { Reference }
import ./line_map { LineMap }
import ./workbook { Cell }

pub type Arrival = inserted | blank | moved

// Its lines are numbered as in the new copy.
pub type Concern = left_out(Axis, Span, Arrival)

// `area` is the range, as the new formula has it.
pub data Warning { area: Area, concern: Concern }

// One reference of a formula in the new copy, and what it covered before, if it has followed that.
data Reading { cell: read Cell, reference: read Reference, origin: Area?, is_in_new_cell: Bool }

pub fn for_cell(copies: Copies, new_id: Size) -> List<Warning> {
  cell = copies.after.cells[new_id]
  var warnings = List<Warning>()
  for nth, reference in cell.references() {
    old_id = copies.old_id(new_id)
    origin = if old_id is some(id) {
      origin_of(copies, copies.before.cells[id], cell, nth)
    } else {
      none
    }

    reading = Reading { cell, reference, origin, is_in_new_cell: old_id is none }
    for axis in Axis.all {
      map = copies.alignment.lines(reference.area.sheet, axis) else continue
      for concern in reading.left_out(copies, map, axis) {
        warnings.push_unique(Warning { area: reference.area, concern })
      }
    }
  }

  warnings
}

// Returns the old area that a formula's nth reference has followed.
fn origin_of(copies: Copies, was: Cell, now: Cell, nth: Size) -> Area? {
  candidates = if was.looks_like(now) { was.references()[nth..nth + 1] } else { was.references() }
  candidates.first_where(
    each => copies.alignment.follows(each.area, now.references()[nth].area)
  )?.area
}

fn Reading.left_out(self, copies: Copies, map: LineMap, axis: Axis) -> List<Concern> {
  if not @runs_along(axis) { return [] }
  area = @reference.area
  span = area.span(axis)

  // A new formula over new lines is a new table, and the lines around it are its own headings.
  has_old_lines = map.after.survivor_after(span.first - 1) is some(next) and next.line <= span.last
  if @is_in_new_cell and not has_old_lines { return [] }

  own = @own_line(axis)
  var concerns = List<Concern>()
  for lines in edges.inserted_beside(map, span, own) {
    // A column of notes beside the months isn't a missing month, but any new row may be an item.
    if axis is :columns and not copies.after.has_amounts_in(area.with_span(axis, lines)) {
      continue
    }

    if not @also_sums(area.with_span(axis, lines)) {
      concerns.push(:left_out(axis, lines, :inserted))
    }
  }

  if axis is :rows and @origin is some(origin) {
    for lines in edges.blanks_beside(map, origin.rows, span) {
      concerns.push(:left_out(axis, lines, :blank))
    }

    for line in edges.moved_beside(map, origin.rows, span) {
      beside = Area { ..area, rows: Span.of_line(line) }
      if own != line and copies.after.has_amounts_in(beside) and not @also_sums(beside) {
        concerns.push(:left_out(axis, beside.rows, :moved))
      }
    }
  }

  concerns
}

// Whether the reference is a list of lines on this axis. The total of one row is a list of columns,
// so it doesn't leave out the next row.
fn Reading.runs_along(self, axis: Axis) -> Bool {
  area = @reference.area
  if not area.span(axis).is_single() { return true }
  if @origin is some(origin) and not origin.span(axis).is_single() { return true }

  // A list of one cell, as in SUM(B2), runs toward its formula. If that's not in line with it, it
  // could run either way.
  is_list = @reference.is_written_as_range
    or (@reference.function() == "sum"
      and @cell.references().count(each => each.call == @reference.call) == 1)
  area.is_single() and is_list and @own_line(axis.other()) is none
}

// Returns the formula's line, if its range would take it in by growing along the axis.
fn Reading.own_line(self, axis: Axis) -> Line? {
  (place, area) = (@cell.place, @reference.area)
  is_in_line = place.sheet == area.sheet and area.span(axis.other()).has(place.line(axis.other()))
  if is_in_line { place.line(axis) } else { none }
}

// Whether the same SUM takes the cells in by another argument, as in SUM(B2:B8, B9).
fn Reading.also_sums(self, cells: Area) -> Bool {
  @reference.function() == "sum"
    and @cell.references().any(each => each.call == @reference.call and each.area.covers(cells))
}
