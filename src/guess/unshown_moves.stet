// A few matches are no evidence. Where a sheet uses the same lines in both copies, each with the
// same label or none, they all keep their places unless a change of layout shows.
import ../address { Axis, Line, Place }
import ../edits { Copies }
import ../line_map { LineMap }
import ../workbook { Cell, Workbook }
import ./judging {
  add_lines_touched, count_upsets, has_broken, listed_as_changed, unchanged_partner,
}
import ./label_repairs { LineLabels }
import ./sheet_lines

// Returns whether any pair changed.
pub fn undo_unshown_moves(edit copies: Copies) -> Bool {
  claim if (old copies).covers_rows() { copies.covers_rows() }

  // A wrong guess at the rows can bear out a wrong one at the columns, so both are tried at once.
  var placed = Set<(Size, Axis)>()
  choices: List<List<Axis>> = [[:rows, :columns], [:columns], [:rows]]
  for axes in choices { placed.add_all(undo_moves_along(edit copies, axes)) }
  if placed.is_empty() { return false }

  // The lines that cross them were guessed at from the wrong cells.
  crossing = Set.of(
    placed
      .map(((sheet, axis)) => (sheet, axis.other()))
      .filter(((sheet, axis)) => copies.alignment.paired_lines(sheet, axis).count_changes() > 0)
  )
  if crossing.is_empty() { return true }
  var other = copy copies
  sheet_lines.match_again(edit other, crossing, (_, _, profile) => profile.wording == 0)

  // Nothing holds this to fewer changes of layout, so it's judged as a tie is.
  upsets = count_upsets(copies, :ends)
  if not upsets.are_fewer_than(count_upsets(other, :ends)) {
    copies.alignment = take other.alignment
  }

  true
}

// Returns the maps that it changed. All the sheets are tried at once, since a formula seems to have
// followed a false move if its own line was moved to match.
fn undo_moves_along(edit copies: Copies, axes: [Axis]) -> Set<(Size, Axis)> {
  claim if (old copies).covers_rows() { copies.covers_rows() }

  var placed = Set<(Size, Axis)>()
  for _, sheet in copies.alignment.sheets.forward {
    maps = axes
      .map(axis => (sheet, axis))
      .filter(key => copies.alignment.paired_lines(sheet, key.1).count_changes() > 0)
    if maps.all(key => copies.alignment.paired_lines(sheet, key.1).uses_same_lines()) {
      placed.extend(maps)
    }
  }

  if placed.is_empty() { return placed }
  unmoved = with_unmoved(copies, placed)
  for old_sheet, sheet in copies.alignment.sheets.forward {
    tried = axes.filter(axis => placed.has((sheet, axis)))
    if not tried.is_empty() and shows_in_inputs(copies, old_sheet, unmoved, tried) {
      for axis in tried { _ = placed.swap_remove((sheet, axis)) }
    }
  }

  while not placed.is_empty() {
    other = with_unmoved(copies, placed)
    followed = followed_maps(copies, other).intersection(placed)
    if followed.is_empty() {
      copies.alignment = take other.alignment
      break
    }

    placed = placed.difference(followed)
  }

  placed
}

fn with_unmoved(copies: Copies, keys: Set<(Size, Axis)>) -> Copies {
  claim if copies.covers_rows() { result.alignment.covers(copies.after, :rows) }

  var other = copy copies
  for (sheet, axis) in keys {
    other.alignment.set_lines(sheet, copies.alignment.paired_lines(sheet, axis).unmoved())
  }

  other
}

// Whether a sheet's labels, texts or numbers show a change of layout along any of some axes.
// `unmoved` has the lines along those in their places.
fn shows_in_inputs(copies: Copies, old_sheet: Size, unmoved: Copies, axes: [Axis]) -> Bool {
  sheet = copies.alignment.sheets.new_of(old_sheet) else panic("only paired sheets are tried")
  (old_cells, new_cells) = (copies.before.cells_on(old_sheet), copies.after.cells_on(sheet))

  // Texts that are better off where they were outrank any numbers.
  do_numbers_count = count_changed_texts(copies, old_cells, new_cells)
    <= count_changed_texts(unmoved, old_cells, new_cells)
  axes.any(axis => {
    (guess, across) = (
      copies.alignment.paired_lines(sheet, axis),
      unmoved.alignment.paired_lines(sheet, axis.other()),
    )
    labels = LineLabels(old_cells, new_cells, axis, across.pairing)
    if not guess.before.used.all(line => labels.agree(line, line)) { return true }
    displaced = Displaced(old_cells, copies.after, sheet, guess)
    if displaced.shows_move(:texts, across) { return true }
    if not do_numbers_count { return false }

    // If lines have moved both ways, that only shows with both as they were guessed.
    displaced.shows_move(:numbers, across)
      or (axes.size > 1
        and displaced.shows_move(:numbers, copies.alignment.paired_lines(sheet, axis.other())))
  })
}

// Counts the texts among some cells of each copy that are paired with anything else, or a blank.
fn count_changed_texts(copies: Copies, old_cells: [Cell], new_cells: [Cell]) -> Int {
  old_cells.count(
    cell => cell.is_text()
      and copies.alignment.new_place(cell.place) is some(place)
      and not has_like(copies.after, place, cell)
  )
    + new_cells.count(
      cell => cell.is_text()
        and copies.alignment.old_place(cell.place) is some(place)
        and not has_like(copies.before, place, cell)
    )
}

fn has_like(book: Workbook, place: Place, cell: Cell) -> Bool {
  book.cell_at(place) is some(other) and cell.looks_like(other)
}

type Inputs = texts | numbers

// The old lines of one sheet that a guess has put in other places.
data Displaced {
  cells: Map<(Inputs, Line, Line), List<read Cell>>,  // by their line and its partner
  after: read Workbook,
  sheet: Size,
  axis: Axis,
}

fn Displaced.new(old_cells: [Cell], after: Workbook, sheet: Size, guess: LineMap) -> Displaced {
  var cells = Map<(Inputs, Line, Line), List<read Cell>>()
  for cell in old_cells {
    home = cell.place.line(guess.axis)
    partner = guess.pairing.new_of(home) else continue
    if partner == home or cell.has_logic() { continue }
    inputs = if cell.is_text() { Inputs.texts } else { Inputs.numbers }
    cells.get_or_insert((inputs, home, partner), []).push(cell)
  }

  Displaced { cells, after, sheet, axis: guess.axis }
}

// Whether more than half of any line's texts, or its numbers, turn up in the line that it's paired
// with, and fewer in its own place.
fn Displaced.shows_move(self, inputs: Inputs, across: LineMap) -> Bool {
  // A cell that was deleted can't turn up. But if as many lines are left, that's only a guess.
  counts_deleted = across.after.used.size >= across.before.used.size
  for (kind, home, partner), cells in @cells {
    if kind != inputs { continue }
    var count = 0, at_partner = 0, at_home = 0
    for cell in cells {
      crossing = across.pairing.new_of(cell.place.line(across.axis))
      if counts_deleted or crossing is not none { count += 1 }
      at = crossing else continue
      if has_like(@after, Place.at(@sheet, @axis, partner, at), cell) { at_partner += 1 }
      if has_like(@after, Place.at(@sheet, @axis, home, at), cell) { at_home += 1 }
    }

    if 2 * at_partner > count and at_home < at_partner { return true }
  }

  false
}

// The formulas that speak for a change of layout, and those that speak against it.
data Witnesses {
  old_spared: Int = 0,  // old ones that are unchanged only if it happened
  new_spared: Int = 0,  // new ones of which that's so
  harmed: Int = 0,      // ones that are changed only if it happened
}

// It takes an old one and a new one, or a formula that was edited in a row of like ones would pass
// for its neighbor, shifted along.
fn Witnesses.have_followed(self) -> Bool { min(@old_spared, @new_spared) > @harmed }

// Returns the maps whose changes a formula has followed, to judge by an alignment without them.
fn followed_maps(copies: Copies, without: Copies) -> Set<(Size, Axis)> {
  changed = listed_as_changed(copies)
  var witnesses = Map<(Size, Axis), Witnesses>(), followed = Set<(Size, Axis)>()
  for id, cell in copies.before.cells {
    if not cell.has_logic() { continue }
    if has_broken(copies, cell) {
      followed.add_all(maps_touched_by(copies, cell, (map, line) => map.is_deleted(line)))
    }

    is_kept = unchanged_partner(without, cell) is not none
    partner = unchanged_partner(copies, cell)
    is_old_spared = partner is not none and not is_kept
    is_new_spared = partner is some(now) and not is_unchanged(without, now)
    is_harmed = is_kept and changed.has(id)
    if not (is_old_spared or is_new_spared or is_harmed) { continue }
    for key in maps_touched_by(copies, cell, (map, line) => map.pairing.new_of(line) != line) {
      edit each = witnesses.get_or_insert(key, Witnesses {})
      if is_old_spared { each.old_spared += 1 }
      if is_new_spared { each.new_spared += 1 }
      if is_harmed { each.harmed += 1 }
    }
  }

  for key, each in witnesses {
    if each.have_followed() { _ = followed.add(key) }
  }

  followed
}

// Whether a cell of the new copy is an old one, unchanged.
fn is_unchanged(copies: Copies, now: Cell) -> Bool {
  copies.alignment.old_place(now.place) is some(place)
    and copies.before.cell_at(place) is some(was)
    and unchanged_partner(copies, was) is not none
}

// Returns the maps in which an old formula's own line, or an end of what it reads, is chosen.
fn maps_touched_by(
  copies: Copies,
  cell: Cell,
  is_chosen: fn(LineMap, Line) -> Bool,
) -> Set<(Size, Axis)> {
  var lines = Set<(Size, Axis, Line)>(), keys = Set<(Size, Axis)>()
  add_lines_touched(cell, edit lines)
  for (old_sheet, axis, line) in lines {
    sheet = copies.alignment.sheets.new_of(old_sheet) else continue
    if is_chosen(copies.alignment.paired_lines(sheet, axis), line) { _ = keys.add((sheet, axis)) }
  }

  keys
}
