// Takes a last look at lines that seem to have been deleted, with others inserted in their place. A
// line that got both a new label and new numbers has nothing left to be recognized by but its
// place. This comes last, so that it can't undo a rename, a move or a paste that shows.
import ../address { Area, Axis, Line, Place, Span }
import ../alignment { Alignment, Renames }
import ../edges
import ../edits { Copies }
import ../formula { Reference }
import ../line_map { Replacement }
import ../pairing { Pairing }
import ../warnings
import ../workbook { Cell }
import ./effort { max_rounds }
import ./judging
import ./look_alikes
import ./pastes

pub fn pair_renamed(edit copies: Copies) {
  claim if (old copies).covers_rows() { copies.covers_rows() }

  // A renamed column may have the formula that shows a renamed row, and the other way around.
  for _ in 0..max_rounds {
    rows = renamed_rows(copies)
    copies.alignment.add_renames(:rows, rows)
    columns = renamed_columns(copies)
    if rows.is_empty() and columns.is_empty() { return }
    if not columns.is_empty() {
      flagged = lines_of(left_out(copies, :rows, columns))
      look_alikes.rename_columns(edit copies, columns, flagged)
    }

    // The formulas that have just been paired may have followed a paste.
    pastes.add_pastes(edit copies)
  }
}

// Nothing was renamed on a sheet that differs only in its numbers, whatever has been guessed of it.
fn replacements_on(copies: Copies, old_sheet: Size, sheet: Size, axis: Axis) -> List<Replacement> {
  map = copies.alignment.paired_lines(sheet, axis)
  if map.pairing.forward.size == map.before.used.size { return [] }
  if differ_only_in_numbers(copies.before.cells_on(old_sheet), copies.after.cells_on(sheet)) {
    return []
  }

  map.replacements()
}

fn differ_only_in_numbers(olds: [Cell], news: [Cell]) -> Bool {
  if olds.size != news.size { return false }
  for nth, was in olds {
    now = news[nth]
    is_alike = was.looks_like(now) or (is_typed_number(was) and is_typed_number(now))
    if not is_alike or (was.place.row, was.place.column) != (now.place.row, now.place.column) {
      return false
    }
  }

  true
}

fn is_typed_number(cell: Cell) -> Bool { not cell.is_text() and not cell.has_logic() }

// A new item often takes an old one's place, so a row is only renamed if a formula still reads it.
fn renamed_rows(copies: Copies) -> Renames {
  renames = rows_still_read(copies, replacement_rows(copies))
  if renames.is_empty() { return renames }

  // A renamed row is an old one, so a new row beyond it would no longer be at a range's edge.
  var shielding = Set<(Size, Line)>()
  for LeftOut { sheet, lines, is_past_end } in left_out(copies, :rows, renames) {
    pairs = renames.get(sheet) else panic("only these sheets were searched")
    map = copies.alignment.paired_lines(sheet, :rows)
    var has_new_row_beyond = false
    for nth in 0..lines.count() {
      row = Line(if is_past_end { lines.last - nth } else { lines.first + nth })
      if not pairs.backward.has(row) {
        if not map.after.is_blank(row) { has_new_row_beyond = true }
      } else if has_new_row_beyond {
        _ = shielding.add((sheet, row))
      }
    }
  }

  without(renames, (sheet, _, to) => shielding.has((sheet, to)))
}

// An old row and a new one, on a sheet that has this index in the new copy.
data RowPair { sheet: Size, from: Line, to: Line }

// Returns each deleted row with the inserted one in its place, counting from above and from below.
fn replacement_rows(copies: Copies) -> Set<RowPair> {
  var found = Set<RowPair>()
  for old_sheet, sheet in copies.alignment.sheets.forward {
    for Replacement { olds, news } in replacements_on(copies, old_sheet, sheet, :rows) {
      for nth in 0..min(olds.size, news.size) {
        _ = found.add(RowPair { sheet, from: olds[nth], to: news[nth] })
        (from, to) = (olds[olds.size - 1 - nth], news[news.size - 1 - nth])
        _ = found.add(RowPair { sheet, from, to })
      }
    }
  }

  found
}

// Returns the candidates whose old row a formula read alone, and whose new row it reads instead.
fn rows_still_read(copies: Copies, candidates: Set<RowPair>) -> Renames {
  var renames = Renames()
  if candidates.is_empty() { return renames }
  guess = copies.alignment

  // A formula in a row with no partner waits, in case that row turns out to be renamed too.
  var pending = List<Size>(), waiting = Map<(Size, Line), List<Size>>()
  for id, cell in reverse copies.before.cells {
    if not cell.references().is_empty() { pending.push(id) }
  }

  while pending.pop() is some(id) {
    was = copies.before.cells[id]
    place = guess.new_place(was.place) else place_in_renamed_row(guess, renames, was.place) else {
      waiting.get_or_insert((was.place.sheet, was.place.row), []).push(id)
      continue
    }

    now = copies.after.cell_at(place) else continue
    if not was.looks_like(now) { continue }
    for nth, reference in was.references() {
      pair = row_read_alone(guess, reference, now.references()[nth]) else continue
      if not candidates.has(pair) { continue }
      renames.get_or_insert(pair.sheet, Pairing()).link_if_free(pair.from, pair.to)
      if waiting.swap_remove((reference.area.sheet, pair.from)) is some(ids) { pending += ids }
    }
  }

  renames
}

fn place_in_renamed_row(guess: Alignment, renames: Renames, place: Place) -> Place? {
  sheet = try guess.sheets.new_of(place.sheet)
  row = try (try renames.get(sheet)).new_of(place.row)
  Place { sheet, row, column: try guess.paired_lines(sheet, :columns).pairing.new_of(place.column) }
}

// Returns the rows of a reference that's within one in each copy, and has kept its columns. A run
// doesn't count, since deleting a row on one of its sheets wouldn't break it.
fn row_read_alone(guess: Alignment, was: Reference, now: Reference) -> RowPair? {
  (from, to) = (was.area, now.area)
  is_alone = from.rows.is_single()
    and to.rows.is_single()
    and not (was.is_run() or now.is_run())
    and guess.sheets.new_of(from.sheet) == to.sheet
    and guess.paired_lines(to.sheet, :columns).follows_area(from, to)
  if is_alone {
    RowPair { sheet: to.sheet, from: from.rows.first, to: to.rows.first }
  } else {
    none
  }
}

fn renamed_columns(copies: Copies) -> Renames {
  var renames = Renames()
  for old_sheet, sheet in copies.alignment.sheets.forward {
    for place in replacements_on(copies, old_sheet, sheet, :columns) {
      if place.olds.size != place.news.size { continue }
      for nth, from in place.olds {
        if has_kept_amounts(copies, column_on(old_sheet, from), column_on(sheet, place.news[nth])) {
          renames.get_or_insert(sheet, Pairing()).link(from, place.news[nth])
        }
      }
    }
  }

  if renames.is_empty() { return renames }
  deleted = shown_deleted(copies, renames)
  flagged = lines_of(left_out(copies, :columns, renames))
  without(renames, (sheet, from, to) => deleted.has((sheet, from)) or flagged.has((sheet, to)))
}

fn without(renames: Renames, is_refused: fn(Size, Line, Line) -> Bool) -> Renames {
  var kept = Renames()
  for sheet, pairs in renames {
    for from, to in pairs.forward {
      if not is_refused(sheet, from, to) { kept.get_or_insert(sheet, Pairing()).link(from, to) }
    }
  }

  kept
}

fn column_on(sheet: Size, column: Line) -> Area {
  Area { sheet, rows: Span.between(1, address.last_row), columns: Span.of_line(column) }
}

// Whether more than half of an old column's amounts have an amount in the same row of a new one.
fn has_kept_amounts(copies: Copies, from: Area, to: Area) -> Bool {
  rows = copies.alignment.paired_lines(to.sheet, :rows).pairing
  amounts = copies.before.ids_in(from).filter(id => not copies.before.cells[id].is_text())
  kept = amounts.count(id => {
    rows.new_of(copies.before.cells[id].place.row) is some(row)
      and copies.after.cell_at(Place { ..to.top_left(), row }) is some(cell)
      and not cell.is_text()
  })

  2 * kept > amounts.size
}

// Inserted lines that a range is flagged for leaving out, before its start or past its end.
data LeftOut { sheet: Size, lines: Span, is_past_end: Bool }

// Searches just the sheets that have renames.
fn left_out(copies: Copies, axis: Axis, renames: Renames) -> List<LeftOut> {
  var found = Set<LeftOut>()
  for id, cell in copies.after.cells {
    for nth, reference in cell.references() {
      span = reference.area.span(axis)
      for sheet in reference.area.sheet..reference.last_sheet() + 1 {
        if not renames.has(sheet) { continue }
        map = copies.alignment.paired_lines(sheet, axis)
        if edges.inserted_beside(map, span, none).is_empty() { continue }
        for concern in warnings.concerns_about(copies, id, nth, sheet) {
          if concern is :left_out(along, lines, :inserted) and along == axis {
            _ = found.add(LeftOut { sheet, lines, is_past_end: lines.first > span.last })
          }
        }
      }
    }
  }

  joined(found.keys())
}

// Running totals can each leave out the rest of one long block, so flags that overlap are joined.
fn joined(flags: [LeftOut]) -> List<LeftOut> {
  var blocks = List<LeftOut>()
  for flag in flags.sorted_by(each => (each.sheet, each.is_past_end, each.lines.first)) {
    if edit blocks.last() is some(block)
        and (block.sheet, block.is_past_end) == (flag.sheet, flag.is_past_end)
        and block.lines.has(flag.lines.first) {
      block.lines.last = max(block.lines.last, flag.lines.last)
    } else {
      blocks.push(flag)
    }
  }

  blocks
}

fn lines_of(flags: [LeftOut]) -> Set<(Size, Line)> {
  var found = Set<(Size, Line)>()
  for LeftOut { sheet, lines, .. } in flags {
    for line in lines.first..=lines.last { _ = found.add((sheet, line)) }
  }

  found
}

// Returns the old columns whose deletion broke or shrank a formula in another column, each with its
// sheet's index in the new copy. That formula may itself be in one of the columns to be renamed.
fn shown_deleted(copies: Copies, renames: Renames) -> Set<(Size, Line)> {
  var renamed = copy copies, deleted = Set<(Size, Line)>()
  renamed.alignment.add_renames(:columns, renames)
  for was in copies.before.cells {
    if was.references().is_empty() { continue }
    now = copies.after.cell_at(renamed.alignment.new_place(was.place) else continue) else continue
    for lost in lost_areas(copies.alignment, renamed, was, now) {
      sheet =
        renamed.alignment.sheets.new_of(lost.sheet) else panic("only paired sheets lose columns")
      for column in lost.columns.first..=lost.columns.last {
        is_own = lost.sheet == was.place.sheet and column == was.place.column
        if not is_own { _ = deleted.add((sheet, column)) }
      }
    }
  }

  deleted
}

// Returns what a formula read, and has lost just as if its columns had been deleted.
fn lost_areas(guess: Alignment, with_renames: Copies, was: Cell, now: Cell) -> List<Area> {
  renamed = with_renames.alignment
  if was.looks_like(now) {
    return renamed.counterparts(was, now)
      .flat_map(((from, to)) => cut_off(guess, renamed, from, to))
  }

  (areas, has_broken) = (now.areas(), judging.has_broken(with_renames, was))
  was.areas().flat_map(from => {
    if areas.any(to => renamed.follows(from, to) and cut_off(guess, renamed, from, to).is_empty()) {
      return []
    }

    if has_broken and is_broken_by_columns(guess, from) { return [from] }
    areas.flat_map(to => cut_off(guess, renamed, from, to))
  })
}

// Returns the parts that a range has lost if its columns were `renamed`, provided that it has only
// shrunk by the deletions in the `guess`.
fn cut_off(guess: Alignment, renamed: Alignment, from: Area, to: Area) -> List<Area> {
  if from.columns.is_single() or guess.sheets.new_of(from.sheet) != to.sheet { return [] }
  (before, after) = (from.columns, to.columns)
  guessed = guess.paired_lines(to.sheet, :columns)
  paired = renamed.paired_lines(to.sheet, :columns)
  var lost = paired.lost(before, after, address.last_column)

  // A move may since have brought the column that replaced an end back inside the range.
  ends = [before.first, before.last].filter(
    end => guessed.is_deleted(end) and not paired.fits_end(end, after)
  )
  if not ends.is_empty() and not renamed.follows(from, to) { lost += ends.map(Span.of_line) }
  if lost.is_empty() or not guess.follows(from, to) { return [] }

  // Unless a move did it, a range that has gained or lost other columns was edited.
  is_edited = guessed.moved.is_empty()
    and not (guessed.lost(before, after, 1) + paired.gained(before, after, 1)).is_empty()
  if is_edited { [] } else { lost.map(span => from.with_span(:columns, span)) }
}

// Whether an area has none of its columns left, and that isn't so of its rows.
fn is_broken_by_columns(guess: Alignment, area: Area) -> Bool {
  sheet = guess.sheets.new_of(area.sheet) else return false
  guess.paired_lines(sheet, :columns).has_lost_all(area.columns)
    and not guess.paired_lines(sheet, :rows).has_lost_all(area.rows)
}
