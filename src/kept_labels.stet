// Labels outrank numbers. A line isn't taken for renamed while its label is still on the sheet, if
// keeping it with that label needs no more lines inserted, deleted or moved, and calls no more
// formulas changed.
part of alignment

import ./label_repairs { Repair }

// `sheet` is an index in the new copy.
data SheetRepair { sheet: Size, repair: Repair }

// Returns whether any pair changed.
fn Alignment.keep_labels(edit self, before: Workbook, after: Workbook, axis: Axis) -> Bool {
  claim if (old self).covers(after, :rows) { @covers(after, :rows) }

  repairs = @find_repairs(before, after, axis)
  if repairs.is_empty() { return false }
  var has_changed =
    @repair_together(before, after, axis, repairs.filter(each => each.repair.is_cheap))

  // Each of the rest takes a pass over the workbook.
  var tries = max(max_tries(before, after), min_tries)
  for each in repairs {
    if tries == 0 { break }
    if not each.repair.fits(@paired_lines(each.sheet, axis).pairing) { continue }
    tries -= 1
    other = @repaired(before, after, axis, [each]) else continue
    if other.listed_as_changed(before, after).size <= @listed_as_changed(before, after).size {
      self = other
      has_changed = true
    }
  }

  has_changed
}

fn Alignment.find_repairs(
  self,
  before: Workbook,
  after: Workbook,
  axis: Axis,
) -> List<SheetRepair> {
  var repairs = List<SheetRepair>()
  for old_sheet, sheet in @sheets.forward {
    guess = @paired_lines(sheet, axis)
    if guess.count_changes() == 0 { continue }
    across = @paired_lines(sheet, axis.other()).pairing
    labels =
      label_repairs.LineLabels(before.cells_on(old_sheet), after.cells_on(sheet), axis, across)
    repairs += label_repairs.find_repairs(guess, labels)
      .map(repair => SheetRepair { sheet, repair })
  }

  repairs
}

// Makes the repairs that harm no formula, all at once, and returns whether there were any. One that
// does harm mustn't get by on the good that the others do.
fn Alignment.repair_together(
  edit self,
  before: Workbook,
  after: Workbook,
  axis: Axis,
  take repairs: List<SheetRepair>,
) -> Bool {
  claim if (old self).covers(after, :rows) { @covers(after, :rows) }

  while @repaired(before, after, axis, repairs) is some(other) {
    harmed = other.listed_as_changed(before, after).difference(@listed_as_changed(before, after))
    if harmed.is_empty() {
      self = other
      return true
    }

    var blamed = Set<(Size, Axis, Line)>()
    for id in harmed { add_lines_touched(before.cells[id], edit blamed) }
    count = repairs.size
    repairs.retain(each => {
      old_sheet = @sheets.old_of(each.sheet) else panic("only paired sheets are repaired")
      not each.repair.relinks.any(relink => blamed.has((old_sheet, axis, relink.line)))
    })

    if repairs.size == count { break }
  }

  false
}

// Returns none if no sheet can be repaired without more changes of layout.
fn Alignment.repaired(
  self,
  before: Workbook,
  after: Workbook,
  axis: Axis,
  repairs: [SheetRepair],
) -> Alignment? {
  claim if @covers(after, :rows) and result is some(other) { other.covers(after, :rows) }

  var other = self, touched = Set<(Size, Axis)>(), relinked = Set<(Size, Line)>()
  for on_sheet in repairs.chunks_by(each => each.sheet) {
    (sheet, chosen) = (on_sheet[0].sheet, on_sheet.map(each => each.repair))
    map = label_repairs.apply(chosen, @paired_lines(sheet, axis))
    if map.count_changes() > @paired_lines(sheet, axis).count_changes() { continue }
    other.maps[(sheet, axis)] = map
    _ = touched.add((sheet, axis))
    for repair in chosen {
      relinked.extend(repair.relinks.map(each => (sheet, each.line)))
    }
  }

  if touched.is_empty() { return none }

  // A line of formulas may have been moved just to match the lines that it reads.
  var readers = Set<(Size, Axis, Line)>()
  for id in other.listed_as_changed(before, after) {
    cell = before.cells[id]
    is_reader = cell.areas().any(area => {
      @sheets.new_of(area.sheet) is some(sheet) and relinked.has((sheet, area.span(axis).first))
    })

    if not is_reader { continue }
    sheet = @sheets.new_of(cell.place.sheet) else panic("a changed formula has a partner")
    for each in Axis.all {
      if @paired_lines(sheet, each).count_changes() == 0 { continue }
      _ = readers.add((sheet, each, cell.place.line(each)))
      _ = touched.add((sheet, each))
    }
  }

  // One that has both a label and numbers would only invite another coincidence.
  other.match_again(before, after, touched, (key, line, profile) => {
    readers.has((key.0, key.1, line)) and (profile.wording == 0 or profile.count(:number) == 0)
  })

  is_simple = touched.all(((sheet, each)) => {
    other.paired_lines(sheet, each).count_changes() <= @paired_lines(sheet, each).count_changes()
  })

  if is_simple { other } else { none }
}
