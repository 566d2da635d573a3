// Takes a last look at lines that seem to have been deleted, with others inserted in their place. A
// line that got both a new label and new numbers has nothing left to be recognized by but its
// place. This only adds pairs, so the renames, moves and pastes that were found before all stay.
import ./address { Area, Axis, Line, Place, Span }
import ./alignment { Alignment, Renames }
import ./edges
import ./edits { Copies }
import ./pairing { Pairing }
import ./pastes
import ./warnings
import ./workbook { Cell }

pub fn pair_renamed(edit copies: Copies) {
  claim if (old copies).alignment.covers((old copies).after, :rows) {
    copies.alignment.covers(copies.after, :rows)
  }

  renames = renamed_columns(copies)
  if renames.is_empty() { return }
  flagged = left_out(copies, :rows, renames)
  copies.alignment.rename_columns(copies.before, copies.after, renames, flagged)

  // The formulas that have just been paired may have followed a paste.
  pastes.add_pastes(copies.before, copies.after, edit copies.alignment)
}

fn renamed_columns(copies: Copies) -> Renames {
  var renames = Renames()
  for old_sheet, sheet in copies.alignment.sheets.forward {
    for place in copies.alignment.paired_lines(sheet, :columns).replacements() {
      if place.olds.size != place.news.size { continue }
      for nth, from in place.olds {
        if has_kept_amounts(copies, column_on(old_sheet, from), column_on(sheet, place.news[nth])) {
          renames.get_or_insert(sheet, Pairing()).link(from, place.news[nth])
        }
      }
    }
  }

  if renames.is_empty() { return renames }
  (deleted, flagged) = (shown_deleted(copies, renames), left_out(copies, :columns, renames))
  without(renames, (sheet, from, to) => deleted.has((sheet, from)) or flagged.has((sheet, to)))
}

fn without(renames: Renames, is_refused: fn(Size, Line, Line) -> Bool) -> Renames {
  var kept = Renames()
  for sheet, pairs in renames {
    for from, to in pairs.forward {
      if not is_refused(sheet, from, to) { kept.get_or_insert(sheet, Pairing()).link(from, to) }
    }
  }

  kept
}

fn column_on(sheet: Size, column: Line) -> Area {
  Area { sheet, rows: Span.between(1, address.last_row), columns: Span.of_line(column) }
}

// Whether more than half of an old column's amounts have an amount in the same row of a new one.
fn has_kept_amounts(copies: Copies, from: Area, to: Area) -> Bool {
  rows = copies.alignment.paired_lines(to.sheet, :rows).pairing
  amounts = copies.before.ids_in(from).filter(id => not copies.before.cells[id].is_text())
  kept = amounts.count(id => {
    rows.new_of(copies.before.cells[id].place.row) is some(row)
      and copies.after.cell_at(Place { ..to.top_left(), row }) is some(cell)
      and not cell.is_text()
  })

  2 * kept > amounts.size
}

// Returns the inserted lines that a range is flagged for leaving out, on the sheets with renames.
fn left_out(copies: Copies, axis: Axis, renames: Renames) -> Set<(Size, Line)> {
  var found = Set<(Size, Span)>()
  for id, cell in copies.after.cells {
    for nth, reference in cell.references() {
      for sheet in reference.area.sheet..reference.last_sheet() + 1 {
        if not renames.has(sheet) { continue }
        map = copies.alignment.paired_lines(sheet, axis)
        if edges.inserted_beside(map, reference.area.span(axis), none).is_empty() { continue }
        for concern in warnings.concerns_about(copies, id, nth, sheet) {
          if concern is :left_out(along, lines, :inserted) and along == axis {
            _ = found.add((sheet, lines))
          }
        }
      }
    }
  }

  var lines = Set<(Size, Line)>()
  for (sheet, span) in found {
    for line in span.first..=span.last { _ = lines.add((sheet, line)) }
  }

  lines
}

// Returns the old columns whose deletion broke or shrank a formula in another column, each with its
// sheet's index in the new copy. That formula may itself be in one of the columns to be renamed.
fn shown_deleted(copies: Copies, renames: Renames) -> Set<(Size, Line)> {
  var renamed = copy copies.alignment, deleted = Set<(Size, Line)>()
  renamed.add_renames(:columns, renames)
  for was in copies.before.cells {
    if was.references().is_empty() { continue }
    now = copies.after.cell_at(renamed.new_place(was.place) else continue) else continue
    for lost in lost_areas(copies, renamed, was, now) {
      sheet = renamed.sheets.new_of(lost.sheet) else panic("only paired sheets lose columns")
      for column in lost.columns.first..=lost.columns.last {
        is_own = lost.sheet == was.place.sheet and column == was.place.column
        if not is_own { _ = deleted.add((sheet, column)) }
      }
    }
  }

  deleted
}

// Returns what a formula read, and has lost just as if its columns had been deleted.
fn lost_areas(copies: Copies, renamed: Alignment, was: Cell, now: Cell) -> List<Area> {
  guess = copies.alignment
  if was.looks_like(now) {
    return renamed.counterparts(was, now)
      .flat_map(((from, to)) => cut_off(guess, renamed, from, to))
  }

  (areas, has_broken) = (now.areas(), renamed.has_broken(was, copies.after))
  was.areas().flat_map(from => {
    if areas.any(to => renamed.follows(from, to) and cut_off(guess, renamed, from, to).is_empty()) {
      return []
    }

    if has_broken and is_broken_by_columns(guess, from) { return [from] }
    areas.flat_map(to => cut_off(guess, renamed, from, to))
  })
}

// Returns the parts that a range has lost if its columns were `renamed`, provided that it has only
// shrunk by the deletions in the `guess`.
fn cut_off(guess: Alignment, renamed: Alignment, from: Area, to: Area) -> List<Area> {
  if from.columns.is_single() or guess.sheets.new_of(from.sheet) != to.sheet { return [] }
  (before, after) = (from.columns, to.columns)
  guessed = guess.paired_lines(to.sheet, :columns)
  paired = renamed.paired_lines(to.sheet, :columns)
  lost = paired.lost(before, after, address.last_column)
  if lost.is_empty() or not guess.follows(from, to) { return [] }

  // Unless a move did it, a range that has gained or lost other columns was edited.
  is_edited = guessed.moved.is_empty()
    and not (guessed.lost(before, after, 1) + paired.gained(before, after, 1)).is_empty()
  if is_edited { [] } else { lost.map(span => from.with_span(:columns, span)) }
}

// Whether an area has none of its columns left, and that isn't so of its rows.
fn is_broken_by_columns(guess: Alignment, area: Area) -> Bool {
  sheet = guess.sheets.new_of(area.sheet) else return false
  guess.paired_lines(sheet, :columns).has_lost_all(area.columns)
    and not guess.paired_lines(sheet, :rows).has_lost_all(area.rows)
}
