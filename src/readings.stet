// Finds what a reference of the new copy read before, which is what its warnings go by.
part of warnings

import ./drags { Drag }

// One reference of a formula in the new copy, on one of its sheets.
data Reading {
  cell: read Cell,
  reference: read Reference,
  area: Area,
  origin: Area?,  // what it covered before, unless that makes it changed logic
  dragged: DraggedPart?,
  is_in_new_cell: Bool,
}

// The area that a formula's nth reference had on a sheet that it still reads, if its logic is the
// same and it followed its lines, or differs only in blank ones.
pub spec fn followed_from(copies: Copies, new_id: Size, nth: Int, sheet: Size) -> Area? {
  now = copies.after.cells.get(new_id) else return none
  old_id = copies.old_id(new_id) else return none
  was = copies.before.cells.get(old_id) else return none
  old_sheet = copies.alignment.sheets.old_of(sheet) else return none
  from = was.references().get(nth) else return none
  to = now.references().get(nth) else return none
  has_followed = copies.alignment.has_no_pastes()
    and was.looks_like(now)
    and from.has_sheet(old_sheet)
    and to.has_sheet(sheet)
    and copies.alignment.allows(from.on(old_sheet), to.on(sheet))
  if has_followed { from.on(old_sheet) } else { none }
}

// Returns the old area whose rows and columns a formula's nth reference has followed to `area`, or
// from which it differs only in blank ones.
fn origin_of(copies: Copies, was: Cell, now: Cell, nth: Size, area: Area) -> Area? {
  claim if was.looks_like(now) and copies.alignment.has_no_pastes() {
    from = was.references()[nth].on_or_first(copies.alignment.sheets.old_of(area.sheet))
    if copies.alignment.allows(from, area) { result == from }
  }

  origin = if was.looks_like(now) {
    from = was.references()[nth].on_or_first(copies.alignment.sheets.old_of(area.sheet))
    if not copies.alignment.allows(from, area) { return none }
    from
  } else {
    try origin_in_rewrite(copies.alignment, was, now, area)
  }

  if copies.alignment.is_pasted(origin, area) { none } else { origin }
}

// An area that the formula still reads wasn't pointed at other blank lines.
fn origin_in_rewrite(alignment: Alignment, was: Cell, now: Cell, area: Area) -> Area? {
  candidates = was.references().map(each => each.on_or_first(alignment.sheets.old_of(area.sheet)))
  if candidates.first_where(from => alignment.follows(from, area)) is some(from) { return from }
  copy candidates.first_where(from => {
    alignment.blank_change(from, area) is not none
      and not now.references().any(each => alignment.follows(from, each.on_or_first(area.sheet)))
  })
}

// Returns the tables that were dragged on the range's sheet.
fn Reading.tables(self, copies: Copies) -> [Drag] {
  from copies

  copies.alignment.drags.on(:after, @area.sheet)
}

// What a formula read in a dragged table, and where that went.
data DraggedPart { from: Area, to: Area }

// Returns the one that a range of a new formula is, or has only new lines besides.
fn dragged_part(copies: Copies, now: Cell, area: Area) -> DraggedPart? {
  if copies.alignment.drags.on(:after, area.sheet).is_empty() { return none }
  was = try copies.before.cell_at(try copies.alignment.old_place(now.place))
  for from in was.areas() {
    if copies.alignment.dragged_into(from, area) is some(to) { return DraggedPart { from, to } }
  }

  none
}
