// The edge rule: a range is flagged for the lines that have turned up at its edges, and that it
// leaves out. edges.stet finds such lines, and this has what excuses them.
part of warnings

import ./dragged_edges
import ./edges
import ./line_map { LineMap }

// Whether a reference leaves out a row that was inserted at its edge on one of its sheets, and
// holds something. This has all that can excuse it.
pub spec fn omits_row(
  copies: Copies,
  new_id: Size,
  reference: Reference,
  sheet: Size,
  row: Line,
) -> Bool {
  opaque
  cell = copies.after.cells.get(new_id) else return false
  if not reference.has_sheet(sheet) { return false }
  area = reference.on(sheet)
  map = copies.alignment.lines(area.sheet, :rows) else return false
  is_on_sheet = cell.place.sheet == area.sheet
  is_summed = reference.call is some(call) and call.function == "sum"

  // B2:B2 and SUM(B2) are lists of one row, unless the formula is beside them.
  is_one_item = area.columns.first == area.columns.last
    and not (is_on_sheet and cell.place.row == area.rows.first)
    and (reference.is_written_as_range
      or (is_summed and cell.references().count(each => each.call == reference.call) == 1))
  is_list = area.rows.first < area.rows.last or is_one_item
  is_at_edge = row == area.rows.first - 1 or row == area.rows.last + 1
  is_inserted = map.after.used.has(row) and not map.pairing.backward.has(row)

  is_the_sum_itself = is_on_sheet and cell.place.row == row and area.columns.has(cell.place.column)
  is_added_anyway = is_summed and any other in cell.references() {
    other.call == reference.call
      and other.is_whole_argument
      and other.has_sheet(sheet)
      and other.area.rows.has(row)
      and other.area.columns.first <= area.columns.first
      and other.area.columns.last >= area.columns.last
  }

  is_new_table = copies.old_id(new_id) is none
    and every line, _ in map.pairing.backward { not area.rows.has(line) }
  came_along =
    dragged_edges.is_in_own_table(copies.alignment.drags.on(:after, area.sheet), area, :rows, row)
  is_list
    and is_at_edge
    and is_inserted
    and not (is_the_sum_itself or is_added_anyway or is_new_table or came_along)
}

pub spec fn names_row(concern: Concern, row: Line) -> Bool {
  concern is :left_out(:rows, lines, :inserted) and lines.first <= row <= lines.last
}

// The lines that a range leaves out along one axis. No line is in both lists.
data LeftOut {
  on_sheet: List<Concern> = [],      // those that the sheet's own rows or columns show
  beside_table: List<Concern> = [],  // new cells in old lines, along a dragged table's side
}

// This is the one check of a range's edges, however the range came to be where it is.
fn Reading.left_out(self, copies: Copies, axis: Axis) -> LeftOut {
  claim every row: Line {
    if axis is :rows
        and copies.alignment.lines(@area.sheet, axis) is some(map)
        and @misses_row(copies, map, row) {
      any concern in result.on_sheet { names_row(concern, row) }
    }
  }

  if not @runs_along(axis) { return LeftOut {} }
  map = copies.alignment.lines(@area.sheet, axis)
    else return LeftOut { on_sheet: @around_paste(copies, axis) }
  var on_sheet = @inserted(copies, map, axis)
  if axis is :rows { on_sheet += @arrived(copies, map) }
  if @dragged is none { return LeftOut { on_sheet } }
  added = dragged_edges.added_beside(@tables(copies), @area, axis).filter(
    lines => not on_sheet.any(each => is_about(each, lines)) and @should_have(copies, axis, lines)
  )
  LeftOut { on_sheet, beside_table: added.map(lines => Concern.left_out(axis, lines, :inserted)) }
}

fn is_about(concern: Concern, lines: Span) -> Bool {
  concern is :left_out(_, others, _) and others.overlap(lines) is not none
}

// On an inserted sheet, only a range that was pasted there has edges to check.
fn Reading.around_paste(self, copies: Copies, axis: Axis) -> List<Concern> {
  landing = copies.alignment.landings.get(@area.sheet) else return []
  if not landing.areas.has(@area) { return [] }
  @inserted(copies, if axis is :rows { landing.rows } else { landing.columns }, axis)
}

// `omits_row` in the code's own terms, as a step in its proof.
spec fn Reading.misses_row(self, copies: Copies, map: LineMap, row: Line) -> Bool {
  @runs_along(:rows)
    and not @is_new_table(map, :rows)
    and map.after.used.has(row)
    and (row == @area.rows.first - 1 or row == @area.rows.last + 1)
    and not map.pairing.backward.has(row)
    and @own_line(:rows) != row
    and not dragged_edges.is_in_own_table(@tables(copies), @area, :rows, row)
    and not @also_sums(@area.with_span(:rows, Span.of_line(row)))
}

// Returns the new lines that the range leaves out.
fn Reading.inserted(self, copies: Copies, map: LineMap, axis: Axis) -> List<Concern> {
  claim every row: Line {
    if axis is :rows and @misses_row(copies, map, row) {
      any concern in result { names_row(concern, row) }
    }
  }

  if @is_new_table(map, axis) { return [] }
  (span, own) = (@area.span(axis), @own_line(axis))
  reach = dragged_edges.reach_of(@tables(copies), @area, map, axis)
  var concerns = List<Concern>()
  inserted = edges.inserted_beside(map, span, own, reach)
  for nth, lines in inserted {
    invariant every done in inserted[..nth] {
      if axis is :rows and not @also_sums(@area.with_span(:rows, done)) {
        concerns.has(:left_out(axis, done, :inserted))
      }
    }

    if @should_have(copies, axis, lines) { concerns.push(:left_out(axis, lines, :inserted)) }
  }

  for line in edges.twins_beside(map, span) {
    if own != line and reach.has(line) and @should_have(copies, axis, Span.of_line(line)) {
      concerns.push(:left_out(axis, Span.of_line(line), :duplicated))
    }
  }

  concerns
}

// Returns the blank rows and the moved ones that have turned up at the range's edges.
fn Reading.arrived(self, copies: Copies, map: LineMap) -> List<Concern> {
  (origin, area) = (@origin else return [], @area)
  if map.differs_in_blanks(origin.rows, area.rows) { return [] }
  tables = @tables(copies)
  var concerns = edges.blanks_beside(map, origin.rows, area.rows)
    .filter(lines => {
      not tables.any(table => dragged_edges.keeps_distance(table, origin.rows, area.rows, lines))
    })
    .map(lines => Concern.left_out(:rows, lines, :blank))
  for line in edges.moved_beside(map, origin.rows, area.rows) {
    if not dragged_edges.reach_of(tables, area, map, :rows).has(line) { continue }
    beside = area.with_span(:rows, Span.of_line(line))
    if @own_line(:rows) != line and copies.after.has_amounts_in(beside) and not @also_sums(beside) {
      concerns.push(:left_out(:rows, beside.rows, :moved))
    }
  }

  concerns
}

// A new formula over new lines is a new table, and the lines around it are its own headings.
fn Reading.is_new_table(self, map: LineMap, axis: Axis) -> Bool {
  @is_in_new_cell and not map.has_old_lines(@area.span(axis))
}

fn Reading.should_have(self, copies: Copies, axis: Axis, lines: Span) -> Bool {
  cells = @area.with_span(axis, lines)

  // A column of notes beside the months isn't a missing month, but any new row may be an item.
  (axis is :rows or copies.after.has_amounts_in(cells)) and not @also_sums(cells)
}

// Whether the reference is a list of lines on this axis. The total of one row is a list of columns,
// so it doesn't leave out the next row.
fn Reading.runs_along(self, axis: Axis) -> Bool {
  area = @area
  if not area.span(axis).is_single() { return true }
  if @origin is some(origin) and not origin.span(axis).is_single() { return true }

  // A list of one cell, as in SUM(B2), runs toward its formula. If that's not in line with it, it
  // could run either way.
  is_list = @reference.is_written_as_range
    or (@reference.function() == "sum"
      and @cell.references().count(each => each.call == @reference.call) == 1)
  area.is_single() and is_list and @own_line(axis.other()) is none
}

// Returns the formula's line, if its range would take it in by growing along the axis.
fn Reading.own_line(self, axis: Axis) -> Line? {
  (place, area) = (@cell.place, @area)
  is_in_line = place.sheet == area.sheet and area.span(axis.other()).has(place.line(axis.other()))
  if is_in_line { place.line(axis) } else { none }
}

// Whether the same SUM takes the cells in by another argument, as in SUM(B2:B8, B9).
fn Reading.also_sums(self, cells: Area) -> Bool {
  @reference.function() == "sum"
    and @cell.references().any(
      each => each.call == @reference.call
        and each.is_whole_argument
        and each.on_or_first(cells.sheet).covers(cells)
    )
}
