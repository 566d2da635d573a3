// Finds ranges that may be wrong now, whether or not anybody touched their formulas.
import ./address { Area, Axis, Line, Place, Span }
import ./edges
import ./edits { Copies }
import ./formula { Reference }
import ./line_map { LineMap }
import ./names
import ./workbook { Cell }

pub type Arrival = inserted | duplicated | blank | moved

// Lines are numbered as in the new copy, apart from those that were lost.
pub type Concern =
  | left_out(Axis, Span, Arrival)
  | lost(Axis, List<Span>)          // old lines that a move took out of the range
  | gained(Axis, List<Span>)        // old lines that a move brought into it
  | stretched(Axis, Span)           // inserted lines that it was extended over
  | miscounts(Axis)                 // its function goes by position, and the positions have changed
  | pasted(from: Place, to: Place)  // a cell was cut and pasted into the range, or out of it

// `area` is the range, as the new formula has it.
pub data Warning { area: Area, concern: Concern }

// One reference of a formula in the new copy, and what it covered before, if it has followed that.
data Reading { cell: read Cell, reference: read Reference, origin: Area?, is_in_new_cell: Bool }

pub fn for_cell(copies: Copies, new_id: Size) -> List<Warning> {
  cell = copies.after.cells[new_id]
  var warnings = List<Warning>()
  for nth, reference in cell.references() {
    old_id = copies.old_id(new_id)
    origin = if old_id is some(id) {
      origin_of(copies, copies.before.cells[id], cell, nth)
    } else {
      none
    }

    reading = Reading { cell, reference, origin, is_in_new_cell: old_id is none }
    if reading.crossing_paste(copies) is some(concern) {
      warnings.push_unique(Warning { area: reference.area, concern })
    }

    for axis in Axis.all {
      map = copies.alignment.lines(reference.area.sheet, axis) else continue
      for concern in reading.left_out(copies, map, axis) + reading.drift(map, axis) {
        warnings.push_unique(Warning { area: reference.area, concern })
      }
    }
  }

  warnings
}

// These come to the same however their cells are arranged. COUNTIF doesn't, as it can count blanks.
const order_blind: List<Text> = [
  "sum", "average", "min", "max", "count", "counta", "median", "product", "subtotal",
]

// In SUM(B2:B8*Rates!B2:B8), the cells are matched by position before they're added up.
fn is_order_blind(reference: Reference) -> Bool {
  reference.is_whole_argument and order_blind.has(reference.function())
}

// Whether a formula reads a range whose cells have changed places, in a way that might matter, as
// to SUMPRODUCT or a lookup. That's too common for a warning, but it's no ground to call a total
// safe.
pub fn reads_reshuffled_range(copies: Copies, new_id: Size) -> Bool {
  was = copies.before.cells[copies.old_id(new_id) else return false]
  cell = copies.after.cells[new_id]
  for nth, reference in cell.references() {
    if is_order_blind(reference) { continue }
    origin = origin_of(copies, was, cell, nth) else continue
    if origin.dimensions() != reference.area.dimensions() { return true }
    if origin.is_single() { continue }
    if copies.alignment.pasted.forward.any((from, _) => origin.has(from)) { return true }
    for axis in Axis.all {
      map = copies.alignment.lines(reference.area.sheet, axis) else continue
      if not map.keeps_positions(origin.span(axis), reference.area.span(axis)) { return true }
    }
  }

  false
}

// Returns the old area whose rows and columns a formula's nth reference has followed.
fn origin_of(copies: Copies, was: Cell, now: Cell, nth: Size) -> Area? {
  candidates = if was.looks_like(now) { was.references()[nth..nth + 1] } else { was.references() }
  area = now.references()[nth].area
  origin = (try candidates.first_where(each => copies.alignment.follows(each.area, area))).area
  if copies.alignment.pasted_areas.has((origin, area)) { none } else { origin }
}

// Returns the first cell that was pasted across the range's border.
fn Reading.crossing_paste(self, copies: Copies) -> Concern? {
  (before, after) = (try @origin, @reference.area)
  if before.is_single() and after.is_single() { return none }
  for from, to in copies.alignment.pasted.forward {
    if before.has(from) != after.has(to) { return :pasted(from, to) }
  }

  none
}

fn Reading.left_out(self, copies: Copies, map: LineMap, axis: Axis) -> List<Concern> {
  if not @runs_along(axis) { return [] }
  area = @reference.area
  span = area.span(axis)

  // A new formula over new lines is a new table, and the lines around it are its own headings.
  has_old_lines = map.after.survivor_after(span.first - 1) is some(next) and next.line <= span.last
  if @is_in_new_cell and not has_old_lines { return [] }

  own = @own_line(axis)
  var concerns = List<Concern>()
  var arrivals = edges.inserted_beside(map, span, own).map(lines => (lines, Arrival.inserted))
  for line in edges.twins_beside(map, span) {
    if own != line { arrivals.push((Span.of_line(line), :duplicated)) }
  }

  for (lines, arrival) in arrivals {
    // A column of notes beside the months isn't a missing month, but any new row may be an item.
    if axis is :columns and not copies.after.has_amounts_in(area.with_span(axis, lines)) {
      continue
    }

    if not @also_sums(area.with_span(axis, lines)) {
      concerns.push(:left_out(axis, lines, arrival))
    }
  }

  if axis is :rows and @origin is some(origin) {
    for lines in edges.blanks_beside(map, origin.rows, span) {
      concerns.push(:left_out(axis, lines, :blank))
    }

    for line in edges.moved_beside(map, origin.rows, span) {
      beside = Area { ..area, rows: Span.of_line(line) }
      if own != line and copies.after.has_amounts_in(beside) and not @also_sums(beside) {
        concerns.push(:left_out(axis, beside.rows, :moved))
      }
    }
  }

  concerns
}

// Following its cells can change what a range means, although its formula hasn't changed.
fn Reading.drift(self, map: LineMap, axis: Axis) -> List<Concern> {
  before = (@origin else return []).span(axis)
  after = @reference.area.span(axis)
  if before.is_single() { return [] }

  var concerns = List<Concern>()

  // One more than the report names shows that there are more.
  lost = map.lost(before, after, names.max_named_spans + 1)
  gained = map.gained(before, after, names.max_named_spans + 1)
  if not lost.is_empty() { concerns.push(:lost(axis, lost)) }
  if not gained.is_empty() { concerns.push(:gained(axis, gained)) }

  // A range such as A:A takes in every new row by itself.
  if not after.is_whole(axis) {
    for lines in edges.stretched_over(map, before, after) { concerns.push(:stretched(axis, lines)) }
  }

  if @counts_along(axis) and not map.keeps_positions(before, after) {
    concerns.push(:miscounts(axis))
  }

  concerns
}

// Whether a line's position in the range matters, as the third column's does to VLOOKUP(x, A:D, 3).
fn Reading.counts_along(self, axis: Axis) -> Bool {
  // MATCH works a position out afresh, so it keeps up with a move.
  is_fixed =
    not @cell.references().any(each => each.function() is "match" | "xmatch" | "_xlfn.xmatch")
  match @reference.function() {
    "vlookup" => axis is :columns and is_fixed
    "hlookup" => axis is :rows and is_fixed
    "index" => is_fixed
    "npv" | "irr" | "mirr" => true
    else => false
  }
}

// Whether the reference is a list of lines on this axis. The total of one row is a list of columns,
// so it doesn't leave out the next row.
fn Reading.runs_along(self, axis: Axis) -> Bool {
  area = @reference.area
  if not area.span(axis).is_single() { return true }
  if @origin is some(origin) and not origin.span(axis).is_single() { return true }

  // A list of one cell, as in SUM(B2), runs toward its formula. If that's not in line with it, it
  // could run either way.
  is_list = @reference.is_written_as_range
    or (@reference.function() == "sum"
      and @cell.references().count(each => each.call == @reference.call) == 1)
  area.is_single() and is_list and @own_line(axis.other()) is none
}

// Returns the formula's line, if its range would take it in by growing along the axis.
fn Reading.own_line(self, axis: Axis) -> Line? {
  (place, area) = (@cell.place, @reference.area)
  is_in_line = place.sheet == area.sheet and area.span(axis.other()).has(place.line(axis.other()))
  if is_in_line { place.line(axis) } else { none }
}

// Whether the same SUM takes the cells in by another argument, as in SUM(B2:B8, B9).
fn Reading.also_sums(self, cells: Area) -> Bool {
  @reference.function() == "sum"
    and @cell.references().any(
      each => each.call == @reference.call and each.is_whole_argument and each.area.covers(cells)
    )
}
