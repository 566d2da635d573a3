// Says which old sheet, row, column and cell is which new one, and whether a reference has followed
// its cells.
part dragged_cells

import ./address { Area, Axis, Line, Place, Span }
import ./drags { Drags }
import ./formula { Reference }
import ./line_map { LineMap }
import ./pairing { Pairing }
import ./workbook { Cell, Workbook }

pub type Version = before | after

pub type Alignment {
  pub readonly sheets: Pairing<Size>,
  pub readonly maps: Map<(Size, Axis), LineMap>,  // by the sheet's index in the new copy

  // Cells that were carried off apart from their rows and columns. A paste takes precedence over a
  // drag, and both over the lines.
  pub readonly drags: Drags = Drags.new([]),
  pub readonly pasted: Pairing<Place> = Pairing.new(),  // those that didn't just go with a table
  pub readonly pasted_areas: Set<(Area, Area)> = Set(),
  pub readonly landings: Map<Size, Landing> = Map(),  // by the sheet's index in the new copy
}
  claim every key, map in @maps { map.axis == key.1 }

// An inserted sheet, and the areas that were pasted onto it. Its lines are all inserted, as those
// of an old sheet would be if it had been empty.
pub data Landing { rows: LineMap, columns: LineMap, areas: Set<Area> = Set() }

fn Landing.new(cells: [Cell]) -> Landing {
  Landing { rows: all_inserted(cells, :rows), columns: all_inserted(cells, :columns) }
}

fn all_inserted(cells: [Cell], axis: Axis) -> LineMap {
  LineMap(axis, [], Set.of(cells.map(cell => cell.place.line(axis))).keys().sorted(), Pairing())
}

// Whether every paired sheet is aligned along an axis, and no line with a cell in it was left out,
// unless it only has those of dragged tables.
pub spec fn Alignment.covers(self, after: Workbook, axis: Axis) -> Bool {
  every _, sheet in @sheets.forward {
    @maps.get((sheet, axis)) is some(map) and every cell in after.cells {
      if cell.place.sheet == sheet and not @drags.has(:after, cell.place) {
        map.after.used.has(cell.place.line(axis))
      }
    }
  }
}

// No lines are paired yet.
pub fn Alignment.new(take sheets: Pairing<Size>) -> Alignment { Alignment { sheets, maps: Map() } }

// Returns none for a sheet that's only in the new copy.
pub fn Alignment.lines(self, new_sheet: Size, axis: Axis) -> read LineMap? {
  @maps.get((new_sheet, axis))
}

pub fn Alignment.paired_lines(self, new_sheet: Size, axis: Axis) -> read LineMap {
  @lines(new_sheet, axis) else panic("every paired sheet is aligned")
}

pub fn Alignment.set_lines(edit self, new_sheet: Size, take map: LineMap) {
  @maps[(new_sheet, map.axis)] = map
}

// Pairs of lines that have no partners yet, by their sheet's index in the new copy.
pub type Renames = Map<Size, Pairing<Line>>

pub fn Alignment.add_renames(edit self, axis: Axis, renames: Renames) {
  claim every book: Workbook {
    if (old self).covers(book, :rows) { @covers(book, :rows) }
  }

  for sheet, pairs in renames {
    map = @paired_lines(sheet, axis)
    var all = copy map.pairing
    for from, to in pairs.forward { all.link(from, to) }
    @maps[(sheet, axis)] = map.with_pairs(all, map.twins)
  }
}

// Records that an area was cut and pasted, and where each of its cells went.
pub fn Alignment.add_paste(
  edit self,
  after: Workbook,
  from: Area,
  to: Area,
  moves: [(Place, Place)],
) {
  _ = @pasted_areas.add((from, to))
  for (source, target) in moves {
    if @drags.cells.new_of(source) != target { @pasted.relink(source, target) }
  }

  if not @sheets.backward.has(to.sheet) {
    _ = @landings.get_or_insert_by(to.sheet, () => Landing(after.cells_on(to.sheet))).areas.add(to)
  }
}

// That's so of most comparisons, which then needn't look each cell up.
pub fn Alignment.has_carried_no_cells(self) -> Bool {
  @pasted.forward.is_empty()
    and @pasted.backward.is_empty()
    and @drags.cells.forward.is_empty()
    and @drags.cells.backward.is_empty()
}

// Return where a paste or a drag took a cell, and where it brought one from.
pub fn Alignment.carried_to(self, place: Place) -> Place? {
  @pasted.new_of(place) else @drags.cells.new_of(place)
}

pub fn Alignment.carried_from(self, place: Place) -> Place? {
  if @pasted.old_of(place) is some(source) { return source }
  source = try @drags.cells.old_of(place)
  if @pasted.forward.has(source) { none } else { source }
}

// Whether any cell was carried from one place, or any to another.
pub fn Alignment.has_carried(self, from: Place, to: Place) -> Bool {
  @carried_to(from) is not none or @carried_from(to) is not none
}

// Returns the first cell that was pasted out of a range, or into it.
pub fn Alignment.first_pasted_across(self, before: Area, after: Area) -> (Place, Place)? {
  for from, to in @pasted.forward {
    if before.has(from) != after.has(to) { return (from, to) }
  }

  none
}

pub fn Alignment.new_place(self, place: Place) -> Place? {
  if @has_carried_no_cells() { return @new_place_by_lines(place) }
  if @carried_to(place) is some(target) { return target }
  by_lines = try @new_place_by_lines(place)
  if @carried_from(by_lines) is none { by_lines } else { none }
}

pub fn Alignment.old_place(self, place: Place) -> Place? {
  if @has_carried_no_cells() { return @old_place_by_lines(place) }
  if @carried_from(place) is some(source) { return source }
  by_lines = try @old_place_by_lines(place)
  if @carried_to(by_lines) is none { by_lines } else { none }
}

pub fn Alignment.new_place_by_lines(self, place: Place) -> Place? {
  sheet = try @sheets.new_of(place.sheet)
  row = try (try @lines(sheet, :rows)).pairing.new_of(place.row)
  Place { sheet, row, column: try (try @lines(sheet, :columns)).pairing.new_of(place.column) }
}

fn Alignment.old_place_by_lines(self, place: Place) -> Place? {
  row = try (try @lines(place.sheet, :rows)).pairing.old_of(place.row)
  column = try (try @lines(place.sheet, :columns)).pairing.old_of(place.column)
  Place { sheet: try @sheets.old_of(place.sheet), row, column }
}

// A dragged table counts as pasted.
pub spec fn Alignment.has_no_pastes(self) -> Bool {
  @has_carried_no_cells() and @pasted_areas.is_empty()
}

// Whether a reference to `before` became one to `after` only by following its cells.
pub fn Alignment.follows(self, before: Area, after: Area) -> Bool {
  // If nothing was pasted, a reference whose corners went where their cells went has followed them.
  // Whole rows and columns have no corners, and open ranges have only one.
  claim if @has_carried_no_cells()
      and before.open_axis is none
      and not before.rows.is_whole(:rows)
      and not before.columns.is_whole(:columns)
      and @new_place(before.top_left()) is some(one)
      and @new_place(before.bottom_right()) is some(other) {
    rows = Span.between(one.row, other.row)
    if after == Area { sheet: one.sheet, rows, columns: Span.between(one.column, other.column) } {
      result
    }
  }

  // So has a reference to one cell that points at that cell's new place, however it got there.
  claim if before.is_single()
      and after.is_single()
      and @new_place(before.top_left()) == after.top_left() {
    result
  }

  // The harm: one that points anywhere but at its cell's new place hasn't.
  claim if @has_no_pastes() and before.is_single() {
    if result and @new_place(before.top_left()) is some(place) { after == Area.of_place(place) }
  }

  // Any other has followed just if its sheet, its rows and its columns all have.
  claim if @has_no_pastes() {
    result
      == (@sheets.new_of(before.sheet) == after.sheet
        and @lines(after.sheet, :rows) is some(rows)
        and @lines(after.sheet, :columns) is some(columns)
        and rows.follows_area(before, after)
        and columns.follows_area(before, after))
  }

  if @pasted_areas.has((before, after)) { return true }
  if before.is_single()
      and after.is_single()
      and @has_carried(before.top_left(), after.top_left()) {
    return @carried_to(before.top_left()) == after.top_left()
  }

  if @is_pasted(before, after) { return true }
  if @is_redrawn(before, after) { return false }
  @sheets.new_of(before.sheet) == after.sheet
    and @lines(after.sheet, :rows) is some(rows)
    and rows.follows_area(before, after)
    and @lines(after.sheet, :columns) is some(columns)
    and columns.follows_area(before, after)
}

// Returns the axis on which a reference has changed only in which blank lines it reads, though none
// has moved. On the other, it has followed its lines or done the same.
pub fn Alignment.blank_change(self, before: Area, after: Area) -> Axis? {
  // The harm: an edit that takes in an old line, or leaves one out, never passes for this, unless
  // it's on an axis where the reference followed its lines.
  claim if result is some(axis) {
    @sheets.new_of(before.sheet) == after.sheet
      and @lines(after.sheet, axis) is some(map)
      and map.is_unchanged()
      and map.has_same_lines(before.span(axis), after.span(axis))
  }

  if @sheets.new_of(before.sheet) != after.sheet { return none }
  (rows, columns) = (try @lines(after.sheet, :rows), try @lines(after.sheet, :columns))
  in_rows = rows.differs_in_blanks(before.rows, after.rows)
  in_columns = columns.differs_in_blanks(before.columns, after.columns)
  if not (in_rows or in_columns) { return none }
  if @is_pasted(before, after) or @is_redrawn(before, after) { return none }
  if in_rows and (in_columns or columns.follows_area(before, after)) { return :rows }
  if in_columns and rows.follows_area(before, after) { :columns } else { none }
}

// Whether a reference to `before` can become one to `after` with no change of logic.
pub fn Alignment.allows(self, before: Area, after: Area) -> Bool {
  claim if result and @has_no_pastes() { @sheets.old_of(after.sheet) == before.sheet }

  @follows(before, after) or @blank_change(before, after) is not none
}

// Whether two areas have the same rows and columns, of those that are in both copies.
pub spec fn Alignment.has_same_lines(self, before: Area, after: Area) -> Bool {
  @sheets.new_of(before.sheet) == after.sheet
    and @lines(after.sheet, :rows) is some(rows)
    and @lines(after.sheet, :columns) is some(columns)
    and rows.has_same_lines(before.rows, after.rows)
    and columns.has_same_lines(before.columns, after.columns)
}

// Whether they're also the same size, with each of those lines as far from the corner as it was.
pub spec fn Alignment.has_same_layout(self, before: Area, after: Area) -> Bool {
  @lines(after.sheet, :rows) is some(rows)
    and @lines(after.sheet, :columns) is some(columns)
    and rows.has_same_layout(before.rows, after.rows)
    and columns.has_same_layout(before.columns, after.columns)
}

// Returns each area that a formula read, with what it reads in its place. A run has one for each
// sheet that it has kept. The two formulas have to look alike.
pub fn Alignment.counterparts(self, was: Cell, now: Cell) -> List<(Area, Area)> {
  var pairs = List<(Area, Area)>()
  for nth, reference in was.references() {
    for sheet in reference.area.sheet..reference.last_sheet() + 1 {
      partner = @sheets.new_of(sheet)
      area = now.references()[nth].on_or_first(partner)
      if not reference.is_run() or area.sheet == partner { pairs.push((reference.on(sheet), area)) }
    }
  }

  pairs
}

// Whether a reference isn't changed logic. A run that has other sheets now only gets a warning.
pub fn Alignment.passes(self, was: Reference, now: Reference) -> Bool {
  claim if not was.is_run() { result == (not now.is_run() and @allows(was.area, now.area)) }

  // A run that has kept a sheet passes just if it's allowed on each one that it has kept.
  claim if was.is_run()
      and any before, after in @sheets.forward { was.has_sheet(before) and now.has_sheet(after) } {
    result == every before, after in @sheets.forward {
      if was.has_sheet(before) and now.has_sheet(after) { @allows(was.on(before), now.on(after)) }
    }
  }

  if not was.is_run() { return not now.is_run() and @allows(was.area, now.area) }

  // If it has kept none of its sheets, it goes by the ones that it has left.
  var on_kept: Bool? = none, on_left: Bool? = none
  for before in was.area.sheet..was.last_sheet() + 1 {
    invariant (on_kept is not none) == any from, to in @sheets.forward {
      was.has_sheet(from) and from < before and now.has_sheet(to)
    }

    invariant (on_kept else true) == every from, to in @sheets.forward {
      if was.has_sheet(from) and from < before and now.has_sheet(to) {
        @allows(was.on(from), now.on(to))
      }
    }

    after = @sheets.new_of(before) else continue
    is_allowed = @allows(was.on(before), now.on(after))
    if now.has_sheet(after) {
      on_kept = is_allowed and (on_kept else true)
    } else {
      on_left = is_allowed and (on_left else true)
    }
  }

  on_kept else on_left else false
}

// Whether each reference of a formula passes. The two have to look alike.
pub fn Alignment.references_pass(self, before: Cell, after: Cell) -> Bool {
  for nth, reference in before.references() {
    if not @passes(reference, after.references()[nth]) { return false }
  }

  true
}
