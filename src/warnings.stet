// Finds ranges that may be wrong now, whether or not anybody touched their formulas.
import ./address { Area, Axis, Line, Place, Span }
import ./alignment { Alignment }
import ./dragged_edges
import ./drags { Drag }
import ./edges
import ./edits { Copies }
import ./formula { Reference }
import ./line_map { LineMap }
import ./names
import ./workbook { Cell, Workbook }

pub type Arrival = inserted | duplicated | blank | moved

// Lines are numbered as in the new copy, apart from those that were lost.
pub type Concern =
  | left_out(Axis, Span, Arrival)
  | lost(Axis, List<Span>)          // old lines that a move took out of the range
  | gained(Axis, List<Span>)        // old lines that a move brought into it
  | stretched(Axis, Span)           // inserted lines that it was extended over
  | miscounts(Axis)                 // its function goes by position, and the positions have changed
  | pasted(from: Place, to: Place)  // a cell was cut and pasted into the range, or out of it
  | repointed(Axis, from: Area)     // it reads other blank lines, though no line has moved
  | lost_sheet(old_sheet: Size)
  | gained_sheet(Size)
  | stretched_to_sheet(Size)  // a new sheet that the run was extended to

// `area` is the range, as the new formula has it. That's on one sheet, unless the concern is about
// the sheets of a run, which then goes on to `run_end`.
pub data Warning { area: Area, concern: Concern, run_end: Size? = none }

pub fn Warning.covers(self, place: Place) -> Bool {
  @area.sheet <= place.sheet <= (@run_end else @area.sheet)
    and Area { ..@area, sheet: place.sheet }.has(place)
}

// One reference of a formula in the new copy, on one of its sheets.
data Reading {
  cell: read Cell,
  reference: read Reference,
  area: Area,
  origin: Area?,  // what it covered before, unless that makes it changed logic
  is_in_new_cell: Bool,
}

// Whether a reference leaves out a row that was inserted at its edge on one of its sheets, and
// holds something. This has all that can excuse it.
pub spec fn omits_row(
  copies: Copies,
  new_id: Size,
  reference: Reference,
  sheet: Size,
  row: Line,
) -> Bool {
  opaque
  cell = copies.after.cells.get(new_id) else return false
  if not reference.has_sheet(sheet) { return false }
  area = reference.on(sheet)
  map = copies.alignment.lines(area.sheet, :rows) else return false
  is_on_sheet = cell.place.sheet == area.sheet
  is_summed = reference.call is some(call) and call.function == "sum"

  // B2:B2 and SUM(B2) are lists of one row, unless the formula is beside them.
  is_one_item = area.columns.first == area.columns.last
    and not (is_on_sheet and cell.place.row == area.rows.first)
    and (reference.is_written_as_range
      or (is_summed and cell.references().count(each => each.call == reference.call) == 1))
  is_list = area.rows.first < area.rows.last or is_one_item
  is_at_edge = row == area.rows.first - 1 or row == area.rows.last + 1
  is_inserted = map.after.used.has(row) and not map.pairing.backward.has(row)

  is_the_sum_itself = is_on_sheet and cell.place.row == row and area.columns.has(cell.place.column)
  is_added_anyway = is_summed and any other in cell.references() {
    other.call == reference.call
      and other.is_whole_argument
      and other.has_sheet(sheet)
      and other.area.rows.has(row)
      and other.area.columns.first <= area.columns.first
      and other.area.columns.last >= area.columns.last
  }

  is_new_table = copies.old_id(new_id) is none
    and every line, _ in map.pairing.backward { not area.rows.has(line) }
  came_along =
    dragged_edges.is_in_own_table(copies.alignment.drags.on(:after, area.sheet), area, :rows, row)
  is_list
    and is_at_edge
    and is_inserted
    and not (is_the_sum_itself or is_added_anyway or is_new_table or came_along)
}

pub spec fn names_row(concern: Concern, row: Line) -> Bool {
  concern is :left_out(:rows, lines, :inserted) and lines.first <= row <= lines.last
}

// The area that a formula's nth reference had on a sheet that it still reads, if its logic is the
// same and it followed its lines, or differs only in blank ones.
pub spec fn followed_from(copies: Copies, new_id: Size, nth: Int, sheet: Size) -> Area? {
  now = copies.after.cells.get(new_id) else return none
  old_id = copies.old_id(new_id) else return none
  was = copies.before.cells.get(old_id) else return none
  old_sheet = copies.alignment.sheets.old_of(sheet) else return none
  from = was.references().get(nth) else return none
  to = now.references().get(nth) else return none
  has_followed = copies.alignment.has_no_pastes()
    and was.looks_like(now)
    and from.has_sheet(old_sheet)
    and to.has_sheet(sheet)
    and copies.alignment.allows(from.on(old_sheet), to.on(sheet))
  if has_followed { from.on(old_sheet) } else { none }
}

// Whether a sheet is an empty one of a run that has cells on another, as Start often is in
// SUM(Start:End!B2:B9). It can't show whether rows have moved, so the others speak for it.
pub fn is_spacer(book: Workbook, reference: Reference, sheet: Size) -> Bool {
  claim result
    == ((every cell in book.cells { cell.place.sheet != sheet })
      and any cell in book.cells { reference.has_sheet(cell.place.sheet) })

  not book.has_cells_on(sheet, sheet)
    and book.has_cells_on(reference.area.sheet, reference.last_sheet())
}

// Returns the axis on which a reference was pointed from one area at other blank lines of a sheet.
fn repointed_axis(copies: Copies, from: Area, reference: Reference, sheet: Size) -> Axis? {
  axis = try copies.alignment.blank_change(from, reference.on(sheet))
  if is_spacer(copies.after, reference, sheet) { none } else { axis }
}

// Whether any reference of a formula was. The two have to look alike.
pub fn is_repointed(copies: Copies, was: Cell, now: Cell) -> Bool {
  for nth, reference in now.references() {
    for sheet in reference.area.sheet..reference.last_sheet() + 1 {
      from = was.references()[nth].on_or_first(copies.alignment.sheets.old_of(sheet))
      if repointed_axis(copies, from, reference, sheet) is not none { return true }
    }
  }

  false
}

pub fn for_cell(copies: Copies, new_id: Size) -> List<Warning> {
  claim every reference in copies.after.cells[new_id].references() {
    every sheet: Size, row: Line {
      if omits_row(copies, new_id, reference, sheet, row) {
        any warning in result {
          warning.area == reference.on(sheet) and names_row(warning.concern, row)
        }
      }
    }
  }

  // The harm: a range never takes in an old line, loses one, or is pointed at other blank ones,
  // without a word. Only a run's empty sheet is let off the last of those.
  claim if result.is_empty() {
    every nth, reference in copies.after.cells[new_id].references() {
      every sheet: Size {
        if followed_from(copies, new_id, nth, sheet) is some(origin) {
          copies.alignment.has_same_lines(origin, reference.on(sheet))
            and (copies.alignment.follows(origin, reference.on(sheet))
              or is_spacer(copies.after, reference, sheet))
        }
      }
    }
  }

  references = copies.after.cells[new_id].references()
  var warnings = List<Warning>()
  for nth, reference in references {
    invariant every done in 0..nth {
      every sheet: Size {
        if references[done].has_sheet(sheet) { says_enough(warnings, copies, new_id, done, sheet) }
      }
    }

    add_new(edit warnings, reference.area, sheet_concerns(copies, new_id, nth), reference.run_end)
    add_for_each_sheet(edit warnings, copies, new_id, nth)
  }

  warnings
}

// Whether some warnings have what's due about a formula's nth reference, on one of its sheets.
spec fn says_enough(
  warnings: [Warning],
  copies: Copies,
  new_id: Size,
  nth: Int,
  sheet: Size,
) -> Bool {
  cell = copies.after.cells.get(new_id) else return false
  reference = cell.references().get(nth) else return false
  (every row: Line {
    if omits_row(copies, new_id, reference, sheet, row) {
      any warning in warnings {
        warning.area == reference.on(sheet) and names_row(warning.concern, row)
      }
    }
  })
    and if warnings.is_empty() and followed_from(copies, new_id, nth, sheet) is some(origin) {
      copies.alignment.has_same_lines(origin, reference.on(sheet))
        and (copies.alignment.follows(origin, reference.on(sheet))
          or is_spacer(copies.after, reference, sheet))
    }
}

fn add_for_each_sheet(edit warnings: List<Warning>, copies: Copies, new_id: Size, nth: Size) {
  claim every warning in old warnings { warnings.has(warning) }
  claim every sheet: Size {
    if copies.after.cells[new_id].references()[nth].has_sheet(sheet) {
      says_enough(warnings, copies, new_id, nth, sheet)
    }
  }

  reference = copies.after.cells[new_id].references()[nth]
  for sheet in reference.area.sheet..reference.last_sheet() + 1 {
    invariant every done: Size {
      if reference.area.sheet <= done < sheet { says_enough(warnings, copies, new_id, nth, done) }
    }

    add_new(edit warnings, reference.on(sheet), concerns_about(copies, new_id, nth, sheet))
  }
}

// A formula can read the same range twice.
fn add_new(edit warnings: List<Warning>, area: Area, concerns: [Concern], run_end: Size? = none) {
  claim every warning in old warnings { warnings.has(warning) }
  claim every concern in concerns { warnings.has(Warning { area, concern, run_end }) }

  for concern in concerns { warnings.push_unique(Warning { area, concern, run_end }) }
}

// Returns how the sheets of a formula's nth reference have changed, if it was a run.
fn sheet_concerns(copies: Copies, new_id: Size, nth: Size) -> List<Concern> {
  cell = copies.after.cells[new_id]
  partner = copies.before.cells[copies.old_id(new_id) else return []]
  if not partner.looks_like(cell) or not partner.references()[nth].is_run() { return [] }
  (was, now, sheets) = (partner.references()[nth], cell.references()[nth], copies.alignment.sheets)
  var concerns = List<Concern>()
  for area in was.areas() {
    if sheets.new_of(area.sheet) is some(sheet) and not now.has_sheet(sheet) {
      concerns.push(:lost_sheet(area.sheet))
    }
  }

  for area in now.areas() {
    if sheets.old_of(area.sheet) is some(sheet) and not was.has_sheet(sheet) {
      concerns.push(:gained_sheet(area.sheet))
    }
  }

  // A run only leaves an end that's still there if somebody points it elsewhere.
  for (from, to) in [(was.area.sheet, now.area.sheet), (was.last_sheet(), now.last_sheet())] {
    if sheets.forward.has(from) and not sheets.backward.has(to) {
      concerns.push(:stretched_to_sheet(to))
    }
  }

  if paste_on_unpaired_sheet(copies.alignment, was, now) is some(concern) { concerns.push(concern) }
  concerns
}

// Returns the first old cell that a run gained on a new sheet, or lost on one that's gone. Those
// sheets have no range that followed, so nothing else looks at them.
fn paste_on_unpaired_sheet(alignment: Alignment, was: Reference, now: Reference) -> Concern? {
  for from, to in alignment.pasted.forward {
    (was_in, is_in) = (was.on_or_first(from.sheet).has(from), now.on_or_first(to.sheet).has(to))
    is_lost = was_in and not is_in and not alignment.sheets.forward.has(from.sheet)
    is_gained = is_in and not was_in and not alignment.sheets.backward.has(to.sheet)
    if is_lost or is_gained { return :pasted(from, to) }
  }

  none
}

// Returns what may be wrong with a formula's nth reference, on one of its sheets.
pub fn concerns_about(copies: Copies, new_id: Size, nth: Size, sheet: Size) -> List<Concern> {
  claim every row: Line {
    if omits_row(copies, new_id, copies.after.cells[new_id].references()[nth], sheet, row) {
      any concern in result { names_row(concern, row) }
    }
  }

  claim if result.is_empty() and followed_from(copies, new_id, nth, sheet) is some(origin) {
    now = copies.after.cells[new_id].references()[nth]
    copies.alignment.has_same_lines(origin, now.on(sheet))
      and (copies.alignment.follows(origin, now.on(sheet)) or is_spacer(copies.after, now, sheet))
  }

  cell = copies.after.cells[new_id]
  reference = cell.references()[nth]
  area = reference.on(sheet)
  old_id = copies.old_id(new_id)
  origin = if old_id is some(id) {
    origin_of(copies, copies.before.cells[id], cell, nth, area)
  } else {
    none
  }

  reading = Reading { cell, reference, area, origin, is_in_new_cell: old_id is none }
  var concerns = List<Concern>()
  if origin is some(from) and repointed_axis(copies, from, reference, sheet) is some(axis) {
    concerns.push(:repointed(axis, from))
  }

  if reading.crossing_paste(copies) is some(concern) { concerns.push(concern) }
  if copies.alignment.lines(sheet, :rows) is some(rows) {
    concerns += reading.inserted(copies, rows, :rows)
      + reading.arrived(copies, rows)
      + reading.drift(rows, :rows)
  }

  if copies.alignment.lines(sheet, :columns) is some(columns) {
    concerns += reading.inserted(copies, columns, :columns) + reading.drift(columns, :columns)
  }

  concerns + reading.around_paste(copies) + reading.besides_drag(copies, concerns)
}

// Returns the old area whose rows and columns a formula's nth reference has followed to `area`, or
// from which it differs only in blank ones.
fn origin_of(copies: Copies, was: Cell, now: Cell, nth: Size, area: Area) -> Area? {
  claim if was.looks_like(now) and copies.alignment.has_no_pastes() {
    from = was.references()[nth].on_or_first(copies.alignment.sheets.old_of(area.sheet))
    if copies.alignment.allows(from, area) { result == from }
  }

  origin = if was.looks_like(now) {
    from = was.references()[nth].on_or_first(copies.alignment.sheets.old_of(area.sheet))
    if not copies.alignment.allows(from, area) { return none }
    from
  } else {
    try origin_in_rewrite(copies.alignment, was, now, area)
  }

  if copies.alignment.is_pasted(origin, area) { none } else { origin }
}

// An area that the formula still reads wasn't pointed at other blank lines.
fn origin_in_rewrite(alignment: Alignment, was: Cell, now: Cell, area: Area) -> Area? {
  candidates = was.references().map(each => each.on_or_first(alignment.sheets.old_of(area.sheet)))
  if candidates.first_where(from => alignment.follows(from, area)) is some(from) { return from }
  copy candidates.first_where(from => {
    alignment.blank_change(from, area) is not none
      and not now.references().any(each => alignment.follows(from, each.on_or_first(area.sheet)))
  })
}

// Returns the first cell that was pasted across the range's border.
fn Reading.crossing_paste(self, copies: Copies) -> Concern? {
  (before, after) = (try @origin, @area)
  if before.is_single() and after.is_single() { return none }
  (from, to) = try (copies.alignment.drags.first_crossing(before, after)
    else copies.alignment.first_pasted_across(before, after))
  :pasted(from, to)
}

// Returns what else a range has gained, lost or left out, if it went with a dragged table. The rest
// of the sheet may already have given some of that as `known`.
fn Reading.besides_drag(self, copies: Copies, known: [Concern]) -> List<Concern> {
  (before, part) = @dragged_from(copies) else return []
  var concerns = List<Concern>()
  if not @area.is_single()
      and copies.alignment.first_pasted_across(before, @area) is some((from, to)) {
    concerns.push(:pasted(from, to))
  }

  for axis in Axis.all {
    for lines in part.span(axis).margins_in(@area.span(axis)) {
      concerns.push(:stretched(axis, lines))
    }

    if not @runs_along(axis) { continue }
    for lines in dragged_edges.added_beside(@tables(copies), @area, axis) {
      is_known = known.any(each => {
        each is :left_out(along, other, _) and along == axis and other.overlap(lines) is not none
      })

      if not is_known and @should_have(copies, axis, lines) {
        concerns.push(:left_out(axis, lines, :inserted))
      }
    }
  }

  concerns
}

// Returns what the formula read in a dragged table, and where that went, if it's in this range.
fn Reading.dragged_from(self, copies: Copies) -> (Area, Area)? {
  if @tables(copies).is_empty() { return none }
  was = try copies.before.cell_at(try copies.alignment.old_place(@cell.place))
  for before in was.areas() {
    if copies.alignment.dragged_into(before, @area) is some(part) { return (before, part) }
  }

  none
}

// Returns the new lines that the range leaves out.
fn Reading.inserted(self, copies: Copies, map: LineMap, axis: Axis) -> List<Concern> {
  claim if axis is :rows and @runs_along(axis) and not @is_new_table(map, axis) {
    every row in map.after.used {
      is_at_edge = row == @area.rows.first - 1 or row == @area.rows.last + 1
      if is_at_edge
          and not map.pairing.backward.has(row)
          and @own_line(axis) != row
          and not dragged_edges.is_in_own_table(@tables(copies), @area, axis, row)
          and not @also_sums(@area.with_span(:rows, Span.of_line(row))) {
        any concern in result { names_row(concern, row) }
      }
    }
  }

  if not @runs_along(axis) or @is_new_table(map, axis) { return [] }
  (span, own) = (@area.span(axis), @own_line(axis))
  reach = dragged_edges.reach_of(@tables(copies), @area, map, axis)
  var concerns = List<Concern>()
  inserted = edges.inserted_beside(map, span, own, reach)
  for nth, lines in inserted {
    invariant every done in inserted[..nth] {
      if axis is :rows and not @also_sums(@area.with_span(:rows, done)) {
        concerns.has(:left_out(axis, done, :inserted))
      }
    }

    if @should_have(copies, axis, lines) { concerns.push(:left_out(axis, lines, :inserted)) }
  }

  for line in edges.twins_beside(map, span) {
    if own != line and reach.has(line) and @should_have(copies, axis, Span.of_line(line)) {
      concerns.push(:left_out(axis, Span.of_line(line), :duplicated))
    }
  }

  concerns
}

// Returns the tables that were dragged on the range's sheet.
fn Reading.tables(self, copies: Copies) -> [Drag] {
  from copies

  copies.alignment.drags.on(:after, @area.sheet)
}

// Returns the lines that a range leaves out, if it was pasted onto an inserted sheet.
fn Reading.around_paste(self, copies: Copies) -> List<Concern> {
  landing = copies.alignment.landings.get(@area.sheet) else return []
  if not landing.areas.has(@area) { return [] }
  @inserted(copies, landing.rows, :rows) + @inserted(copies, landing.columns, :columns)
}

// A new formula over new lines is a new table, and the lines around it are its own headings.
fn Reading.is_new_table(self, map: LineMap, axis: Axis) -> Bool {
  @is_in_new_cell and not map.has_old_lines(@area.span(axis))
}

fn Reading.should_have(self, copies: Copies, axis: Axis, lines: Span) -> Bool {
  cells = @area.with_span(axis, lines)

  // A column of notes beside the months isn't a missing month, but any new row may be an item.
  (axis is :rows or copies.after.has_amounts_in(cells)) and not @also_sums(cells)
}

// Returns the blank rows and the moved ones that have turned up at the range's edges.
fn Reading.arrived(self, copies: Copies, map: LineMap) -> List<Concern> {
  (origin, area) = (@origin else return [], @area)
  if not @runs_along(:rows) or map.differs_in_blanks(origin.rows, area.rows) { return [] }
  tables = @tables(copies)
  var concerns = edges.blanks_beside(map, origin.rows, area.rows)
    .filter(lines => {
      not tables.any(table => dragged_edges.keeps_distance(table, origin.rows, area.rows, lines))
    })
    .map(lines => Concern.left_out(:rows, lines, :blank))
  for line in edges.moved_beside(map, origin.rows, area.rows) {
    if not dragged_edges.reach_of(tables, area, map, :rows).has(line) { continue }
    beside = area.with_span(:rows, Span.of_line(line))
    if @own_line(:rows) != line and copies.after.has_amounts_in(beside) and not @also_sums(beside) {
      concerns.push(:left_out(:rows, beside.rows, :moved))
    }
  }

  concerns
}

// Following its cells can change what a range means, although its formula hasn't changed.
fn Reading.drift(self, map: LineMap, axis: Axis) -> List<Concern> {
  claim if result.is_empty() and @origin is some(origin) and not origin.span(axis).is_single() {
    map.has_same_lines(origin.span(axis), @area.span(axis))
  }

  before = (@origin else return []).span(axis)
  after = @area.span(axis)
  if before.is_single() or map.differs_in_blanks(before, after) { return [] }

  var concerns = List<Concern>()

  // One more than the report names shows that there are more.
  lost = map.lost(before, after, names.max_named_spans + 1)
  gained = map.gained(before, after, names.max_named_spans + 1)
  if not lost.is_empty() { concerns.push(:lost(axis, lost)) }
  if not gained.is_empty() { concerns.push(:gained(axis, gained)) }

  // A range such as A:A takes in every new row by itself.
  if not @area.is_whole(axis) {
    for lines in edges.stretched_over(map, before, after) { concerns.push(:stretched(axis, lines)) }
  }

  if @counts_along(axis) and not map.keeps_positions(before, after) {
    concerns.push(:miscounts(axis))
  }

  concerns
}

// Whether a line's position in the range matters, as the third column's does to VLOOKUP(x, A:D, 3).
fn Reading.counts_along(self, axis: Axis) -> Bool {
  // MATCH works a position out afresh, so it keeps up with a move.
  is_fixed =
    not @cell.references().any(each => each.function() is "match" | "xmatch" | "_xlfn.xmatch")
  match @reference.function() {
    "vlookup" => axis is :columns and is_fixed
    "hlookup" => axis is :rows and is_fixed
    "index" => is_fixed
    "npv" | "irr" | "mirr" => true
    else => false
  }
}

// Whether the reference is a list of lines on this axis. The total of one row is a list of columns,
// so it doesn't leave out the next row.
fn Reading.runs_along(self, axis: Axis) -> Bool {
  area = @area
  if not area.span(axis).is_single() { return true }
  if @origin is some(origin) and not origin.span(axis).is_single() { return true }

  // A list of one cell, as in SUM(B2), runs toward its formula. If that's not in line with it, it
  // could run either way.
  is_list = @reference.is_written_as_range
    or (@reference.function() == "sum"
      and @cell.references().count(each => each.call == @reference.call) == 1)
  area.is_single() and is_list and @own_line(axis.other()) is none
}

// Returns the formula's line, if its range would take it in by growing along the axis.
fn Reading.own_line(self, axis: Axis) -> Line? {
  (place, area) = (@cell.place, @area)
  is_in_line = place.sheet == area.sheet and area.span(axis.other()).has(place.line(axis.other()))
  if is_in_line { place.line(axis) } else { none }
}

// Whether the same SUM takes the cells in by another argument, as in SUM(B2:B8, B9).
fn Reading.also_sums(self, cells: Area) -> Bool {
  @reference.function() == "sum"
    and @cell.references().any(
      each => each.call == @reference.call
        and each.is_whole_argument
        and each.on_or_first(cells.sheet).covers(cells)
    )
}
