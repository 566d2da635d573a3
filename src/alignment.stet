// Aligns the rows and columns of two copies. Rows are easier to recognize once columns are paired,
// and the other way around, so this goes back and forth until neither changes.
part dragged_cells
part followed_sheets
part formula_fates
part kept_labels
part label_order
part look_alikes
part ties
part unshown_moves

import ./address { Area, Axis, Line, Place, Span }
import ./drags { Drags }
import ./formula { Reference }
import ./line_map { LineMap }
import ./matching
import ./pairing { Pairing }
import ./profile { Feature, Profile, Readers, mix }
import ./repeats
import ./sheets { Ballot, Sheets }
import ./signatures
import ./workbook { Cell, Workbook }

// Two or three rounds usually settle it, but lines that are all alike can go on trading partners.
pub const max_rounds = 5

pub type Version = before | after

pub type Alignment {
  pub readonly sheets: Pairing<Size>,
  maps: Map<(Size, Axis), LineMap>,  // by the sheet's index in the new copy

  // Cells that went their own way. These take precedence over the rows and columns.
  pub readonly pasted: Pairing<Place> = Pairing.new(),
  pub readonly pasted_areas: Set<(Area, Area)> = Set(),
  pub readonly landings: Map<Size, Landing> = Map(),  // by the sheet's index in the new copy

  // The tables whose cells are among those, and the rest of the cells if there are any such tables.
  pub readonly drags: Drags = Drags.new([]),
  undragged: Pairing<Place> = Pairing.new(),
}
  claim every key, map in @maps { map.axis == key.1 }

// An inserted sheet, and the areas that were pasted onto it. Its lines are all inserted, as those
// of an old sheet would be if it had been empty.
pub data Landing { rows: LineMap, columns: LineMap, areas: Set<Area> = Set() }

fn Landing.new(cells: [Cell]) -> Landing {
  Landing { rows: all_inserted(cells, :rows), columns: all_inserted(cells, :columns) }
}

fn all_inserted(cells: [Cell], axis: Axis) -> LineMap {
  LineMap(axis, [], Set.of(cells.map(cell => cell.place.line(axis))).keys().sorted(), Pairing())
}

spec fn has_all_lines(lines: [Line], book: Workbook, sheet: Size, axis: Axis) -> Bool {
  every cell in book.cells {
    if cell.place.sheet == sheet { lines.has(cell.place.line(axis)) }
  }
}

// Whether every paired sheet is aligned along an axis, and no line with a cell in it was left out,
// unless it only has those of dragged tables.
pub spec fn Alignment.covers(self, after: Workbook, axis: Axis) -> Bool {
  every _, sheet in @sheets.forward {
    @maps.get((sheet, axis)) is some(map) and every cell in after.cells {
      if cell.place.sheet == sheet and not @drags.has(:after, cell.place) {
        map.after.used.has(cell.place.line(axis))
      }
    }
  }
}

pub fn Alignment.new(before: Workbook, after: Workbook) -> Alignment {
  claim result.covers(after, :rows)

  Alignment.of_sheets(before, after, pair_sheets(before, after))
}

fn Alignment.of_sheets(before: Workbook, after: Workbook, pairs: Pairing<Size>) -> Alignment {
  claim result.covers(after, :rows)

  var alignment = Alignment.first_guess(before, after, pairs)
  alignment.break_ties(before, after)

  // Undoing one coincidence can show up another.
  for _ in 0..max_rounds {
    alignment.try_label_order(before, after)
    has_new_rows = alignment.keep_labels(before, after, :rows)
    has_new_columns = alignment.keep_labels(before, after, :columns)
    has_new_places = alignment.undo_unshown_moves(before, after)
    if not (has_new_rows or has_new_columns or has_new_places) { break }
  }

  alignment
}

fn Alignment.first_guess(before: Workbook, after: Workbook, pairs: Pairing<Size>) -> Alignment {
  claim result.covers(after, :rows)

  // Columns nearly always have headings, so they're the better start. Without any, a wrong first
  // guess can confirm itself, which shows in how few cells agree.
  usual = Alignment.starting_with(:columns, before, after, pairs)
  agreeing = usual.count_agreeing(before, after)
  if 10 * agreeing >= 9 * min(before.cells.size, after.cells.size) { return usual }
  other = Alignment.starting_with(:rows, before, after, pairs)
  if other.count_agreeing(before, after) > agreeing { other } else { usual }
}

fn Alignment.starting_with(
  first: Axis,
  before: Workbook,
  after: Workbook,
  take sheet_pairs: Pairing<Size>,
) -> Alignment {
  claim result.covers(after, :rows)

  var alignment = Alignment { sheets: sheet_pairs, maps: Map() }
  for round in 0..max_rounds {
    invariant round == 0 or alignment.covers(after, :rows)

    first_changed = alignment.refine(before, after, first)
    second_changed = alignment.refine(before, after, first.other())
    if not first_changed and not second_changed { break }
  }

  alignment
}

fn Alignment.count_agreeing(self, before: Workbook, after: Workbook) -> Int {
  before.cells.count(cell => {
    @new_place(cell.place) is some(place)
      and after.cell_at(place) is some(partner)
      and cell.looks_like(partner)
  })
}

// Returns none for a sheet that's only in the new copy.
pub fn Alignment.lines(self, new_sheet: Size, axis: Axis) -> read LineMap? {
  @maps.get((new_sheet, axis))
}

pub fn Alignment.paired_lines(self, new_sheet: Size, axis: Axis) -> read LineMap {
  @lines(new_sheet, axis) else panic("every paired sheet is aligned")
}

// Pairs of lines that have no partners yet, by their sheet's index in the new copy.
pub type Renames = Map<Size, Pairing<Line>>

pub fn Alignment.add_renames(edit self, axis: Axis, renames: Renames) {
  claim every book: Workbook {
    if (old self).covers(book, :rows) { @covers(book, :rows) }
  }

  for sheet, pairs in renames {
    map = @paired_lines(sheet, axis)
    var all = copy map.pairing
    for from, to in pairs.forward { all.link(from, to) }
    @maps[(sheet, axis)] = map.with_pairs(all, map.twins)
  }
}

// Records that an area was cut and pasted, and where each of its cells went.
pub fn Alignment.add_paste(
  edit self,
  after: Workbook,
  from: Area,
  to: Area,
  moves: [(Place, Place)],
) {
  _ = @pasted_areas.add((from, to))
  for (source, target) in moves { @link_pasted(source, target) }
  if not @sheets.backward.has(to.sheet) {
    _ = @landings.get_or_insert_by(to.sheet, () => Landing(after.cells_on(to.sheet))).areas.add(to)
  }
}

pub fn Alignment.new_place(self, place: Place) -> Place? {
  if @pasted.new_of(place) is some(target) { return target }
  by_lines = try @new_place_by_lines(place)
  if @pasted.backward.has(by_lines) { none } else { by_lines }
}

pub fn Alignment.old_place(self, place: Place) -> Place? {
  if @pasted.old_of(place) is some(source) { return source }
  by_lines = try @old_place_by_lines(place)
  if @pasted.forward.has(by_lines) { none } else { by_lines }
}

pub fn Alignment.new_place_by_lines(self, place: Place) -> Place? {
  sheet = try @sheets.new_of(place.sheet)
  row = try (try @lines(sheet, :rows)).pairing.new_of(place.row)
  Place { sheet, row, column: try (try @lines(sheet, :columns)).pairing.new_of(place.column) }
}

fn Alignment.old_place_by_lines(self, place: Place) -> Place? {
  row = try (try @lines(place.sheet, :rows)).pairing.old_of(place.row)
  column = try (try @lines(place.sheet, :columns)).pairing.old_of(place.column)
  Place { sheet: try @sheets.old_of(place.sheet), row, column }
}

pub spec fn Alignment.has_no_pastes(self) -> Bool {
  @pasted.forward.is_empty() and @pasted.backward.is_empty() and @pasted_areas.is_empty()
}

// Whether a reference to `before` became one to `after` only by following its cells.
pub fn Alignment.follows(self, before: Area, after: Area) -> Bool {
  // If nothing was pasted, a reference whose corners went where their cells went has followed them.
  // Whole rows and columns have no corners, and open ranges have only one.
  claim if @pasted.forward.is_empty()
      and @pasted.backward.is_empty()
      and before.open_axis is none
      and not before.rows.is_whole(:rows)
      and not before.columns.is_whole(:columns)
      and @new_place(before.top_left()) is some(one)
      and @new_place(before.bottom_right()) is some(other) {
    rows = Span.between(one.row, other.row)
    if after == Area { sheet: one.sheet, rows, columns: Span.between(one.column, other.column) } {
      result
    }
  }

  // So has a reference to one cell that points at that cell's new place, however it got there.
  claim if before.is_single()
      and after.is_single()
      and @new_place(before.top_left()) == after.top_left() {
    result
  }

  // The harm: one that points anywhere but at its cell's new place hasn't.
  claim if @pasted.forward.is_empty() and @pasted_areas.is_empty() and before.is_single() {
    if result and @new_place(before.top_left()) is some(place) { after == Area.of_place(place) }
  }

  // Any other has followed just if its sheet, its rows and its columns all have.
  claim if @has_no_pastes() {
    result
      == (@sheets.new_of(before.sheet) == after.sheet
        and @lines(after.sheet, :rows) is some(rows)
        and @lines(after.sheet, :columns) is some(columns)
        and rows.follows_area(before, after)
        and columns.follows_area(before, after))
  }

  if @pasted_areas.has((before, after)) { return true }
  if before.is_single()
      and after.is_single()
      and not @pasted.are_free(before.top_left(), after.top_left()) {
    return @pasted.new_of(before.top_left()) == after.top_left()
  }

  if @is_pasted(before, after) { return true }
  if @is_redrawn(before, after) { return false }
  @sheets.new_of(before.sheet) == after.sheet
    and @lines(after.sheet, :rows) is some(rows)
    and rows.follows_area(before, after)
    and @lines(after.sheet, :columns) is some(columns)
    and columns.follows_area(before, after)
}

// Returns the axis on which a reference has changed only in which blank lines it reads, though none
// has moved. On the other, it has followed its lines or done the same.
pub fn Alignment.blank_change(self, before: Area, after: Area) -> Axis? {
  // The harm: an edit that takes in an old line, or leaves one out, never passes for this, unless
  // it's on an axis where the reference followed its lines.
  claim if result is some(axis) {
    @sheets.new_of(before.sheet) == after.sheet
      and @lines(after.sheet, axis) is some(map)
      and map.is_unchanged()
      and map.has_same_lines(before.span(axis), after.span(axis))
  }

  if @sheets.new_of(before.sheet) != after.sheet { return none }
  (rows, columns) = (try @lines(after.sheet, :rows), try @lines(after.sheet, :columns))
  in_rows = rows.differs_in_blanks(before.rows, after.rows)
  in_columns = columns.differs_in_blanks(before.columns, after.columns)
  if not (in_rows or in_columns) { return none }
  if @is_pasted(before, after) or @is_redrawn(before, after) { return none }
  if in_rows and (in_columns or columns.follows_area(before, after)) { return :rows }
  if in_columns and rows.follows_area(before, after) { :columns } else { none }
}

// Whether a reference to `before` can become one to `after` with no change of logic.
pub fn Alignment.allows(self, before: Area, after: Area) -> Bool {
  claim if result and @has_no_pastes() { @sheets.old_of(after.sheet) == before.sheet }

  @follows(before, after) or @blank_change(before, after) is not none
}

// Whether two areas have the same rows and columns, of those that are in both copies.
pub spec fn Alignment.has_same_lines(self, before: Area, after: Area) -> Bool {
  @sheets.new_of(before.sheet) == after.sheet
    and @lines(after.sheet, :rows) is some(rows)
    and @lines(after.sheet, :columns) is some(columns)
    and rows.has_same_lines(before.rows, after.rows)
    and columns.has_same_lines(before.columns, after.columns)
}

// Whether they're also the same size, with each of those lines as far from the corner as it was.
pub spec fn Alignment.has_same_layout(self, before: Area, after: Area) -> Bool {
  @lines(after.sheet, :rows) is some(rows)
    and @lines(after.sheet, :columns) is some(columns)
    and rows.has_same_layout(before.rows, after.rows)
    and columns.has_same_layout(before.columns, after.columns)
}

// Returns each area that a formula read, with what it reads in its place. A run has one for each
// sheet that it has kept. The two formulas have to look alike.
pub fn Alignment.counterparts(self, was: Cell, now: Cell) -> List<(Area, Area)> {
  var pairs = List<(Area, Area)>()
  for nth, reference in was.references() {
    for sheet in reference.area.sheet..reference.last_sheet() + 1 {
      partner = @sheets.new_of(sheet)
      area = now.references()[nth].on_or_first(partner)
      if not reference.is_run() or area.sheet == partner { pairs.push((reference.on(sheet), area)) }
    }
  }

  pairs
}

// Whether a reference isn't changed logic. A run that has other sheets now only gets a warning.
pub fn Alignment.passes(self, was: Reference, now: Reference) -> Bool {
  claim if not was.is_run() { result == (not now.is_run() and @allows(was.area, now.area)) }

  // A run that has kept a sheet passes just if it's allowed on each one that it has kept.
  claim if was.is_run()
      and any before, after in @sheets.forward { was.has_sheet(before) and now.has_sheet(after) } {
    result == every before, after in @sheets.forward {
      if was.has_sheet(before) and now.has_sheet(after) { @allows(was.on(before), now.on(after)) }
    }
  }

  if not was.is_run() { return not now.is_run() and @allows(was.area, now.area) }

  // If it has kept none of its sheets, it goes by the ones that it has left.
  var on_kept: Bool? = none, on_left: Bool? = none
  for before in was.area.sheet..was.last_sheet() + 1 {
    invariant (on_kept is not none) == any from, to in @sheets.forward {
      was.has_sheet(from) and from < before and now.has_sheet(to)
    }

    invariant (on_kept else true) == every from, to in @sheets.forward {
      if was.has_sheet(from) and from < before and now.has_sheet(to) {
        @allows(was.on(from), now.on(to))
      }
    }

    after = @sheets.new_of(before) else continue
    is_allowed = @allows(was.on(before), now.on(after))
    if now.has_sheet(after) {
      on_kept = is_allowed and (on_kept else true)
    } else {
      on_left = is_allowed and (on_left else true)
    }
  }

  on_kept else on_left else false
}

// Whether each reference of a formula passes. The two have to look alike.
pub fn Alignment.references_pass(self, before: Cell, after: Cell) -> Bool {
  for nth, reference in before.references() {
    if not @passes(reference, after.references()[nth]) { return false }
  }

  true
}

// Pairs every sheet's lines along one axis afresh, and returns whether any pair changed.
fn Alignment.refine(edit self, before: Workbook, after: Workbook, axis: Axis) -> Bool {
  claim if axis is :rows or (old self).covers(after, :rows) { @covers(after, :rows) }

  sightings = @sightings(before, after, axis)
  var has_changed = false
  for old_sheet, new_sheet in copy @sheets.forward {
    lines = @lines_to_pair(before, after, old_sheet, new_sheet, axis, sightings[new_sheet])
    map = lines.map_of(axis, lines.guess(axis))
    is_settled = @lines(new_sheet, axis) is some(was) and was.pairing.forward == map.pairing.forward
    if not is_settled { has_changed = true }
    @maps[(new_sheet, axis)] = map
  }

  has_changed
}

// Guesses again at the lines of some maps that have no partner, and at the old ones that are loose.
fn Alignment.match_again(
  edit self,
  before: Workbook,
  after: Workbook,
  keys: Set<(Size, Axis)>,
  is_loose: fn((Size, Axis), Line, Profile) -> Bool,
) {
  claim if (old self).covers(after, :rows) { @covers(after, :rows) }

  for axis in Axis.all {
    if not keys.any(key => key.1 == axis) { continue }
    sightings = @sightings(before, after, axis)
    for old_sheet, sheet in copy @sheets.forward {
      if not keys.has((sheet, axis)) { continue }
      lines = @lines_to_pair(before, after, old_sheet, sheet, axis, sightings[sheet])
      var pairs = Pairing<Size>()
      for from, to in lines.indexes_of(@paired_lines(sheet, axis).pairing).forward {
        if not is_loose((sheet, axis), lines.old_lines[from], lines.olds[from]) {
          pairs.link(from, to)
        }
      }

      for from, to in matching.match_lines(lines.olds, lines.news, pairs).forward {
        pairs.link_if_free(from, to)
      }

      @maps[(sheet, axis)] = lines.map_of(axis, lines.without_trades(axis, pairs))
    }
  }
}

// A sheet's rows, or its columns, that hold something in each copy, with the profile of each.
data Lines {
  old_cells: [Cell],
  old_lines: List<Line>,
  olds: List<Profile>,
  new_cells: [Cell],
  new_lines: List<Line>,
  news: List<Profile>,
}

fn Alignment.lines_to_pair(
  self,
  before: Workbook,
  after: Workbook,
  old_sheet: Size,
  new_sheet: Size,
  axis: Axis,
  sightings: [Sighting],
) -> Lines {
  from before, after

  claim has_all_lines(result.new_lines, after, new_sheet, axis)

  (old_cells, new_cells) = (before.cells_on(old_sheet), after.cells_on(new_sheet))
  (old_lines, olds) = @profiles(old_cells, :before, axis, sightings)
  (new_lines, news) = @profiles(new_cells, :after, axis, sightings)
  var lines = Lines { old_cells, old_lines, olds, new_cells, new_lines, news }
  if @lines(new_sheet, axis) is none {
    note_sources(old_cells, axis, lines.old_lines, edit lines.olds)
    note_sources(new_cells, axis, lines.new_lines, edit lines.news)
  }

  lines
}

// Pairs the lines by their indexes.
fn Lines.guess(self, axis: Axis) -> Pairing<Size> {
  first = matching.match_lines(@olds, @news)
  var put_back = Pairing<Size>()
  for from, to in @without_trades(axis, first).forward {
    if first.new_of(from) != to { put_back.link(from, to) }
  }

  if put_back.forward.is_empty() { return first }

  // A line that was taken for its double may have led its neighbors astray.
  @without_trades(axis, matching.match_lines(@olds, @news, put_back))
}

fn Lines.without_trades(self, axis: Axis, take guess: Pairing<Size>) -> Pairing<Size> {
  // Signatures take another pass over the cells, which most sheets can do without.
  partners = List.filled_by(@olds.size, from => guess.new_of(from)).filter_map(to => to)
  if partners.is_sorted() or (all_look_different(@olds) and all_look_different(@news)) {
    return guess
  }

  repeats.undo_trades(
    repeats.Side { profiles: @olds, signatures: signatures.of_lines(@old_cells, axis, @old_lines) },
    repeats.Side { profiles: @news, signatures: signatures.of_lines(@new_cells, axis, @new_lines) },
    guess,
  )
}

fn all_look_different(lines: [Profile]) -> Bool {
  Set.of(lines.map(line => line.looks())).size == lines.size
}

// `matched` pairs the lines by their indexes.
fn Lines.map_of(self, axis: Axis, matched: Pairing<Size>) -> LineMap {
  claim result.axis == axis and result.after.used == @new_lines

  var pairs = Pairing<Line>()
  for from, to in matched.forward { pairs.link(@old_lines[from], @new_lines[to]) }
  doubtful = Set.of(twins(@news, matched).map(index => @new_lines[index]))
  LineMap(axis, @old_lines, @new_lines, pairs, doubtful)
}

// Returns the paired lines that nothing tells apart from a line that was inserted near them, with
// no other old line in between. Any one of such twins could be the new line.
fn twins(news: [Profile], matched: Pairing<Size>) -> List<Size> {
  var found = List<Size>(), indexes = List.filled_by(news.size, index => Size(index))
  for _ in 0..2 {
    var inserted = Set<(u64, Readers)>()
    for index in indexes {
      key = (news[index].content, news[index].readers)
      if not matched.backward.has(index) {
        _ = inserted.add(key)
      } else if inserted.has(key) {
        found.push(index)
      } else if not inserted.is_empty() {
        inserted = Set()
      }
    }

    indexes.reverse()
  }

  found
}

// The lines that one reference covers in each copy of a formula.
data Sighting { hash: u64, before: Span, after: Span }

// Collects, for each new sheet, the references to it from formulas that have kept their shape.
fn Alignment.sightings(
  self,
  before: Workbook,
  after: Workbook,
  axis: Axis,
) -> List<List<Sighting>> {
  var sightings = List.filled(after.sheet_names.size, List<Sighting>())
  for id, cell in before.cells {
    if cell.references().is_empty() { continue }
    partner = after.cell_at(@new_place(cell.place) else continue) else continue
    if not cell.looks_like(partner) { continue }
    for nth, (from, to) in @counterparts(cell, partner) {
      if @sheets.new_of(from.sheet) != to.sheet { continue }

      // A formula that reads its own line would only confirm the last round's guess.
      if from.sheet == cell.place.sheet and from.span(axis) == Span.of_line(cell.place.line(axis)) {
        continue
      }

      hash = mix(u64(id), u64(nth))
      sightings[to.sheet].push(Sighting { hash, before: from.span(axis), after: to.span(axis) })
    }
  }

  sightings
}

// Returns the readers of each of the lines, which are in order.
fn readers_of(lines: [Line], version: Version, sightings: [Sighting]) -> List<Readers> {
  // `steps` has the change in the sum of the ranges at each line.
  var ends = Map<Line, u64>(), steps = List.filled(lines.size + 1, u64(0))
  for Sighting { hash, before, after } in sightings {
    span = if version is :before { before } else { after }
    for end in [span.first, span.last] { add_hash(edit ends.get_or_insert(end, 0), hash) }
    if before.is_single() { continue }
    add_hash(edit steps[lines.partition_point(line => line < span.first)], hash)
    add_hash(edit steps[lines.partition_point(line => line <= span.last)], 0 -% hash)
  }

  var ranges: u64 = 0
  List.filled_by(lines.size, index => {
    add_hash(edit ranges, steps[index])
    Readers { ends: ends.get(lines[index]) else 0, ranges }
  })
}

fn add_hash(edit sum: u64, hash: u64) { sum = sum +% hash }

// Returns a sheet's lines that hold something, in order, and the profile of each.
fn Alignment.profiles(
  self,
  cells: [Cell],
  version: Version,
  axis: Axis,
  sightings: [Sighting],
) -> (List<Line>, List<Profile>) {
  claim every cell in cells { result.0.has(cell.place.line(axis)) }

  var features = Map<Line, List<Feature>>()
  for cell in cells {
    edit line = features.get_or_insert(cell.place.line(axis), [])

    // A cell in an inserted or deleted column says nothing about which row this is.
    across = @shared_name(version, cell.place.sheet, axis.other(), cell.place.line(axis.other()))
      else continue
    feature = Feature.of(cell)
    hash = mix(feature.hash, across)
    line.push(Feature { ..feature, hash })
    if not cell.references().is_empty() {
      line.push(Feature { kind: :targets, hash: mix(hash, @targets_hash(cell, version)) })
    }
  }

  lines = features.keys().sorted()
  readers = readers_of(lines, version, sightings)
  profiles = List.filled_by(lines.size, index => {
    Profile(features.swap_remove(lines[index]) else panic("each key comes once"), readers[index])
  })

  (lines, profiles)
}

// Until lines are paired, what a formula reads can only be named by its labels.
fn note_sources(cells: [Cell], axis: Axis, lines: [Line], edit profiles: [Profile]) {
  indexes = Map.of_pairs(List.filled_by(lines.size, index => (lines[index], index)))
  for cell in cells {
    own = cell.place.line(axis)
    for area in cell.areas() {
      span = area.span(axis)
      if area.sheet != cell.place.sheet or span.has(own) { continue }
      reader = indexes.get(own) else panic("the line holds this cell")
      for end in [span.first, span.last] {
        wording = profiles[indexes.get(end) else continue].wording
        add_hash(edit profiles[reader].sources, wording)
      }
    }
  }
}

fn Alignment.shared_sheet(self, version: Version, sheet: Size) -> Size? {
  if version is :before {
    @sheets.new_of(sheet)
  } else if @sheets.backward.has(sheet) {
    sheet
  } else {
    none
  }
}

// A number that a line and its partner share, or none if it has no partner. Until an axis has been
// aligned, all its lines share 0.
fn Alignment.shared_name(self, version: Version, sheet: Size, axis: Axis, line: Line) -> u64? {
  map = @lines(try @shared_sheet(version, sheet), axis) else return 0
  if version is :before { return u64(try map.pairing.new_of(line)) }
  if map.pairing.backward.has(line) { u64(line) } else { none }
}

// A hash of the cells that a formula reads, which is the same in both copies if it followed them.
fn Alignment.targets_hash(self, cell: Cell, version: Version) -> u64 {
  var hash: u64 = 0
  for area in cell.areas() {
    hash = mix(hash, u64(@shared_sheet(version, area.sheet) else continue))
    for axis in Axis.all {
      // The ends are added up, since a move can swap them.
      var ends: u64 = 0
      for end in [area.span(axis).first, area.span(axis).last] {
        is_own_line = area.sheet == cell.place.sheet and end == cell.place.line(axis)
        name = if is_own_line {
          u64.max_value()
        } else {
          @shared_name(version, area.sheet, axis, end) else 0
        }

        add_hash(edit ends, mix(name, 0))
      }

      hash = mix(hash, ends)
    }
  }

  hash
}
