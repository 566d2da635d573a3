// A few matches are no evidence. Where a sheet uses the same lines in both copies, each with the
// same label or none, they all keep their places unless a change of layout shows.
part of alignment

// Returns whether any pair changed.
fn Alignment.undo_unshown_moves(edit self, before: Workbook, after: Workbook) -> Bool {
  claim if (old self).covers(after, :rows) { @covers(after, :rows) }

  // A wrong guess at the rows can bear out a wrong one at the columns, so both are tried at once.
  var placed = Set<(Size, Axis)>()
  choices: List<List<Axis>> = [[:rows, :columns], [:columns], [:rows]]
  for axes in choices { placed.add_all(@undo_moves_along(before, after, axes)) }
  if placed.is_empty() { return false }

  // The lines that cross them were guessed at from the wrong cells.
  crossing = Set.of(
    placed
      .map(((sheet, axis)) => (sheet, axis.other()))
      .filter(((sheet, axis)) => @paired_lines(sheet, axis).count_changes() > 0)
  )
  if crossing.is_empty() { return true }
  var other = self
  other.match_again(before, after, crossing, (_, _, profile) => profile.wording == 0)

  // Nothing holds this to fewer changes of layout, so it's judged as a tie is.
  upsets = @count_upsets(before, after, :ends)
  if not upsets.are_fewer_than(other.count_upsets(before, after, :ends)) { self = other }
  true
}

// Returns the maps that it changed. All the sheets are tried at once, since a formula seems to have
// followed a false move if its own line was moved to match.
fn Alignment.undo_moves_along(
  edit self,
  before: Workbook,
  after: Workbook,
  axes: [Axis],
) -> Set<(Size, Axis)> {
  claim if (old self).covers(after, :rows) { @covers(after, :rows) }

  var placed = Set<(Size, Axis)>()
  for _, sheet in @sheets.forward {
    maps =
      axes.map(axis => (sheet, axis)).filter(key => @paired_lines(sheet, key.1).count_changes() > 0)
    if maps.all(key => @paired_lines(sheet, key.1).uses_same_lines()) { placed.extend(maps) }
  }

  if placed.is_empty() { return placed }
  unmoved = @with_unmoved(placed, after)
  for old_sheet, sheet in @sheets.forward {
    tried = axes.filter(axis => placed.has((sheet, axis)))
    if not tried.is_empty() and @shows_in_inputs(before, after, old_sheet, unmoved, tried) {
      for axis in tried { _ = placed.swap_remove((sheet, axis)) }
    }
  }

  while not placed.is_empty() {
    other = @with_unmoved(placed, after)
    followed = @followed_maps(before, after, other).intersection(placed)
    if followed.is_empty() {
      self = other
      break
    }

    placed = placed.difference(followed)
  }

  placed
}

fn Alignment.with_unmoved(self, keys: Set<(Size, Axis)>, after: Workbook) -> Alignment {
  claim if @covers(after, :rows) { result.covers(after, :rows) }

  var other = self
  for (sheet, axis) in keys {
    other.maps[(sheet, axis)] = @paired_lines(sheet, axis).unmoved()
  }

  other
}

// Whether a sheet's labels, texts or numbers show a change of layout along any of some axes.
// `unmoved` has the lines along those in their places.
fn Alignment.shows_in_inputs(
  self,
  before: Workbook,
  after: Workbook,
  old_sheet: Size,
  unmoved: Alignment,
  axes: [Axis],
) -> Bool {
  sheet = @sheets.new_of(old_sheet) else panic("only paired sheets are tried")
  (old_cells, new_cells) = (before.cells_on(old_sheet), after.cells_on(sheet))

  // Texts that are better off where they were outrank any numbers.
  do_numbers_count = @count_changed_texts(before, after, old_cells, new_cells)
    <= unmoved.count_changed_texts(before, after, old_cells, new_cells)
  axes.any(axis => {
    (guess, across) = (@paired_lines(sheet, axis), unmoved.paired_lines(sheet, axis.other()))
    labels = label_repairs.LineLabels(old_cells, new_cells, axis, across.pairing)
    if not guess.before.used.all(line => labels.agree(line, line)) { return true }
    displaced = Displaced(old_cells, after, sheet, guess)
    if displaced.shows_move(:texts, across) { return true }
    if not do_numbers_count { return false }

    // If lines have moved both ways, that only shows with both as they were guessed.
    displaced.shows_move(:numbers, across)
      or (axes.size > 1 and displaced.shows_move(:numbers, @paired_lines(sheet, axis.other())))
  })
}

// Counts the texts among some cells of each copy that are paired with anything else, or a blank.
fn Alignment.count_changed_texts(
  self,
  before: Workbook,
  after: Workbook,
  old_cells: [Cell],
  new_cells: [Cell],
) -> Int {
  old_cells.count(
    cell => cell.is_text()
      and @new_place(cell.place) is some(place)
      and not has_like(after, place, cell)
  )
    + new_cells.count(
      cell => cell.is_text()
        and @old_place(cell.place) is some(place)
        and not has_like(before, place, cell)
    )
}

fn has_like(book: Workbook, place: Place, cell: Cell) -> Bool {
  book.cell_at(place) is some(other) and cell.looks_like(other)
}

type Inputs = texts | numbers

// The old lines of one sheet that a guess has put in other places.
data Displaced {
  cells: Map<(Inputs, Line, Line), List<read Cell>>,  // by their line and its partner
  after: read Workbook,
  sheet: Size,
  axis: Axis,
}

fn Displaced.new(old_cells: [Cell], after: Workbook, sheet: Size, guess: LineMap) -> Displaced {
  var cells = Map<(Inputs, Line, Line), List<read Cell>>()
  for cell in old_cells {
    home = cell.place.line(guess.axis)
    partner = guess.pairing.new_of(home) else continue
    if partner == home or cell.has_logic() { continue }
    inputs = if cell.is_text() { Inputs.texts } else { Inputs.numbers }
    cells.get_or_insert((inputs, home, partner), []).push(cell)
  }

  Displaced { cells, after, sheet, axis: guess.axis }
}

// Whether more than half of any line's texts, or its numbers, turn up in the line that it's paired
// with, and fewer in its own place.
fn Displaced.shows_move(self, inputs: Inputs, across: LineMap) -> Bool {
  // A cell that was deleted can't turn up. But if as many lines are left, that's only a guess.
  counts_deleted = across.after.used.size >= across.before.used.size
  for (kind, home, partner), cells in @cells {
    if kind != inputs { continue }
    var count = 0, at_partner = 0, at_home = 0
    for cell in cells {
      crossing = across.pairing.new_of(cell.place.line(across.axis))
      if counts_deleted or crossing is not none { count += 1 }
      at = crossing else continue
      if has_like(@after, Place.at(@sheet, @axis, partner, at), cell) { at_partner += 1 }
      if has_like(@after, Place.at(@sheet, @axis, home, at), cell) { at_home += 1 }
    }

    if 2 * at_partner > count and at_home < at_partner { return true }
  }

  false
}

// The formulas that speak for a change of layout, and those that speak against it.
data Witnesses {
  old_spared: Int = 0,  // old ones that are unchanged only if it happened
  new_spared: Int = 0,  // new ones of which that's so
  harmed: Int = 0,      // ones that are changed only if it happened
}

// It takes an old one and a new one, or a formula that was edited in a row of like ones would pass
// for its neighbor, shifted along.
fn Witnesses.have_followed(self) -> Bool { min(@old_spared, @new_spared) > @harmed }

// Returns the maps whose changes a formula has followed, to judge by an alignment without them.
fn Alignment.followed_maps(
  self,
  before: Workbook,
  after: Workbook,
  without: Alignment,
) -> Set<(Size, Axis)> {
  changed = @listed_as_changed(before, after)
  var witnesses = Map<(Size, Axis), Witnesses>(), followed = Set<(Size, Axis)>()
  for id, cell in before.cells {
    if not cell.has_logic() { continue }
    if @has_broken(cell, after) {
      followed.add_all(@maps_touched_by(cell, (map, line) => map.is_deleted(line)))
    }

    is_kept = without.unchanged_partner(cell, after) is not none
    partner = @unchanged_partner(cell, after)
    is_old_spared = partner is not none and not is_kept
    is_new_spared = partner is some(now) and not without.is_unchanged(now, before, after)
    is_harmed = is_kept and changed.has(id)
    if not (is_old_spared or is_new_spared or is_harmed) { continue }
    for key in @maps_touched_by(cell, (map, line) => map.pairing.new_of(line) != line) {
      edit each = witnesses.get_or_insert(key, Witnesses {})
      if is_old_spared { each.old_spared += 1 }
      if is_new_spared { each.new_spared += 1 }
      if is_harmed { each.harmed += 1 }
    }
  }

  for key, each in witnesses {
    if each.have_followed() { _ = followed.add(key) }
  }

  followed
}

// Whether a cell of the new copy is an old one, unchanged.
fn Alignment.is_unchanged(self, now: Cell, before: Workbook, after: Workbook) -> Bool {
  @old_place(now.place) is some(place)
    and before.cell_at(place) is some(was)
    and @unchanged_partner(was, after) is not none
}

// Returns the maps in which an old formula's own line, or an end of what it reads, is chosen.
fn Alignment.maps_touched_by(
  self,
  cell: Cell,
  is_chosen: fn(LineMap, Line) -> Bool,
) -> Set<(Size, Axis)> {
  var lines = Set<(Size, Axis, Line)>(), keys = Set<(Size, Axis)>()
  add_lines_touched(cell, edit lines)
  for (old_sheet, axis, line) in lines {
    sheet = @sheets.new_of(old_sheet) else continue
    if is_chosen(@paired_lines(sheet, axis), line) { _ = keys.add((sheet, axis)) }
  }

  keys
}
