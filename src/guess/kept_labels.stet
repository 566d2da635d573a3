// Labels outrank numbers. A line isn't taken for renamed while its label is still on the sheet, if
// keeping it with that label needs no more lines inserted, deleted or moved, and calls no more
// formulas changed.
import ../address { Axis, Line }
import ../edits { Copies }
import ./effort { max_tries, min_tries }
import ./judging { add_lines_touched, listed_as_changed }
import ./label_repairs { LineLabels, Repair }
import ./sheet_lines

// `sheet` is an index in the new copy.
data SheetRepair { sheet: Size, repair: Repair }

// Returns whether any pair changed.
pub fn keep_labels(edit copies: Copies, axis: Axis) -> Bool {
  claim if (old copies).covers_rows() { copies.covers_rows() }

  repairs = find_repairs(copies, axis)
  if repairs.is_empty() { return false }
  var has_changed = repair_together(edit copies, axis, repairs.filter(each => each.repair.is_cheap))

  // Each of the rest takes a pass over the workbook.
  var tries = max(max_tries(copies), min_tries)
  for each in repairs {
    if tries == 0 { break }
    if not each.repair.fits(copies.alignment.paired_lines(each.sheet, axis).pairing) { continue }
    tries -= 1
    other = repaired(copies, axis, [each]) else continue
    if listed_as_changed(other).size <= listed_as_changed(copies).size {
      copies.alignment = take other.alignment
      has_changed = true
    }
  }

  has_changed
}

fn find_repairs(copies: Copies, axis: Axis) -> List<SheetRepair> {
  var repairs = List<SheetRepair>()
  for old_sheet, sheet in copies.alignment.sheets.forward {
    guess = copies.alignment.paired_lines(sheet, axis)
    if guess.count_changes() == 0 { continue }
    across = copies.alignment.paired_lines(sheet, axis.other()).pairing
    labels =
      LineLabels(copies.before.cells_on(old_sheet), copies.after.cells_on(sheet), axis, across)
    repairs += label_repairs.find_repairs(guess, labels)
      .map(repair => SheetRepair { sheet, repair })
  }

  repairs
}

// Makes the repairs that harm no formula, all at once, and returns whether there were any. One that
// does harm mustn't get by on the good that the others do.
fn repair_together(edit copies: Copies, axis: Axis, take repairs: List<SheetRepair>) -> Bool {
  claim if (old copies).covers_rows() { copies.covers_rows() }

  while repaired(copies, axis, repairs) is some(other) {
    harmed = listed_as_changed(other).difference(listed_as_changed(copies))
    if harmed.is_empty() {
      copies.alignment = take other.alignment
      return true
    }

    var blamed = Set<(Size, Axis, Line)>()
    for id in harmed { add_lines_touched(copies.before.cells[id], edit blamed) }
    count = repairs.size
    repairs.retain(each => {
      old_sheet =
        copies.alignment.sheets.old_of(each.sheet) else panic("only paired sheets are repaired")
      not each.repair.relinks.any(relink => blamed.has((old_sheet, axis, relink.line)))
    })

    if repairs.size == count { break }
  }

  false
}

// Returns none if no sheet can be repaired without more changes of layout.
fn repaired(copies: Copies, axis: Axis, repairs: [SheetRepair]) -> Copies? {
  claim if copies.covers_rows() and result is some(other) {
    other.alignment.covers(copies.after, :rows)
  }

  var other = copy copies, touched = Set<(Size, Axis)>(), relinked = Set<(Size, Line)>()
  for on_sheet in repairs.chunks_by(each => each.sheet) {
    invariant if copies.covers_rows() { other.alignment.covers(copies.after, :rows) }

    (sheet, chosen) = (on_sheet[0].sheet, on_sheet.map(each => each.repair))
    map = label_repairs.apply(chosen, copies.alignment.paired_lines(sheet, axis))
    if map.count_changes() > copies.alignment.paired_lines(sheet, axis).count_changes() { continue }
    other.alignment.set_lines(sheet, map)
    _ = touched.add((sheet, axis))
    for repair in chosen {
      relinked.extend(repair.relinks.map(each => (sheet, each.line)))
    }
  }

  if touched.is_empty() { return none }

  // A line of formulas may have been moved just to match the lines that it reads.
  var readers = Set<(Size, Axis, Line)>()
  for id in listed_as_changed(other) {
    cell = copies.before.cells[id]
    is_reader = cell.areas().any(area => {
      copies.alignment.sheets.new_of(area.sheet) is some(sheet)
        and relinked.has((sheet, area.span(axis).first))
    })

    if not is_reader { continue }
    sheet =
      copies.alignment.sheets.new_of(cell.place.sheet) else panic("a changed formula has a partner")
    for each in Axis.all {
      if copies.alignment.paired_lines(sheet, each).count_changes() == 0 { continue }
      _ = readers.add((sheet, each, cell.place.line(each)))
      _ = touched.add((sheet, each))
    }
  }

  // One that has both a label and numbers would only invite another coincidence.
  sheet_lines.match_again(edit other, touched, (key, line, profile) => {
    readers.has((key.0, key.1, line)) and (profile.wording == 0 or profile.count(:number) == 0)
  })

  is_simple = touched.all(((sheet, each)) => {
    other.alignment.paired_lines(sheet, each).count_changes()
      <= copies.alignment.paired_lines(sheet, each).count_changes()
  })

  if is_simple { other } else { none }
}
