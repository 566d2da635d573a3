// Finds how a run such as Jan:Dec has changed in which sheets it has.
part of warnings

// Returns how the sheets of a formula's nth reference have changed, if it was a run.
fn sheet_concerns(copies: Copies, new_id: Size, nth: Size) -> List<Concern> {
  cell = copies.after.cells[new_id]
  partner = copies.before.cells[copies.old_id(new_id) else return []]
  if not partner.looks_like(cell) or not partner.references()[nth].is_run() { return [] }
  (was, now, sheets) = (partner.references()[nth], cell.references()[nth], copies.alignment.sheets)
  var concerns = List<Concern>()
  for area in was.areas() {
    if sheets.new_of(area.sheet) is some(sheet) and not now.has_sheet(sheet) {
      concerns.push(:lost_sheet(area.sheet))
    }
  }

  for area in now.areas() {
    if sheets.old_of(area.sheet) is some(sheet) and not was.has_sheet(sheet) {
      concerns.push(:gained_sheet(area.sheet))
    }
  }

  // A run only leaves an end that's still there if somebody points it elsewhere.
  for (from, to) in [(was.area.sheet, now.area.sheet), (was.last_sheet(), now.last_sheet())] {
    if sheets.forward.has(from) and not sheets.backward.has(to) {
      concerns.push(:stretched_to_sheet(to))
    }
  }

  if paste_on_unpaired_sheet(copies.alignment, was, now) is some(concern) { concerns.push(concern) }
  concerns
}

// Returns the first old cell that a run gained on a new sheet, or lost on one that's gone. Those
// sheets have no range that followed, so nothing else looks at them.
fn paste_on_unpaired_sheet(alignment: Alignment, was: Reference, now: Reference) -> Concern? {
  for from, to in alignment.pasted.forward {
    (was_in, is_in) = (was.on_or_first(from.sheet).has(from), now.on_or_first(to.sheet).has(to))
    is_lost = was_in and not is_in and not alignment.sheets.forward.has(from.sheet)
    is_gained = is_in and not was_in and not alignment.sheets.backward.has(to.sheet)
    if is_lost or is_gained { return :pasted(from, to) }
  }

  none
}
