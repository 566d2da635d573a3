// What the passes tell a better guess from a worse one by. That's mostly what it makes of the old
// formulas, which are counted in one of two ways:
// - `listed_as_changed` is what the report would list, and so what the rules in NOTES.md speak of.
//   It leaves out a formula with no partner, so it only suits a pass that has already ruled out
//   more lines being inserted, deleted or moved.
// - `count_upsets` is for a pass that leaves the choice to the formulas. It also counts those that
//   have no partner or only pass by a move, or else it would pay to make up a deletion or a move.
import ../address { Area, Axis, Line }
import ../edges
import ../edits { Copies }
import ../workbook { Cell }

// Counts the old cells that look like their partners.
pub fn count_agreeing(copies: Copies) -> Int {
  copies.before.cells.count(cell => {
    copies.alignment.new_place(cell.place) is some(place)
      and copies.after.cell_at(place) is some(partner)
      and cell.looks_like(partner)
  })
}

// Returns a cell's partner, unless it has changed.
pub fn unchanged_partner(copies: Copies, cell: Cell) -> read Cell? {
  partner = try copies.after.cell_at(try copies.alignment.new_place(cell.place))
  if cell.looks_like(partner) and copies.alignment.references_pass(cell, partner) {
    partner
  } else {
    none
  }
}

// Whether an old formula has gained a #REF!, which is how it follows a deletion.
pub fn has_broken(copies: Copies, was: Cell) -> Bool {
  copies.alignment.new_place(was.place) is some(place)
    and copies.after.cell_at(place) is some(now)
    and (was.content, now.content) is (:formula(one), :formula(other))
    and other.shape.count("#ref!") > one.shape.count("#ref!")
}

// Returns the ids of the old cells that would be listed as changed logic, or as typed over.
pub fn listed_as_changed(copies: Copies) -> Set<Size> {
  var changed = Set<Size>()
  for id, cell in copies.before.cells {
    if not cell.has_logic() or unchanged_partner(copies, cell) is not none { continue }
    if copies.alignment.new_place(cell.place) is some(place)
        and copies.after.id_at(place) is not none {
      _ = changed.add(id)
    }
  }

  for cell in copies.after.cells {
    if not cell.has_logic() { continue }
    id = copies.before.id_at(copies.alignment.old_place(cell.place) else continue) else continue
    if not copies.before.cells[id].has_logic() { _ = changed.add(id) }
  }

  changed
}

// Counts of old formulas.
pub data Upsets {
  changed: Int = 0,  // those that have changed, or have no partner
  all: Int = 0,      // those, and the ones with a reference that hasn't kept what was asked for
}

// If fewer changed formulas were enough, a made-up move could excuse a sum that was cut short.
pub fn Upsets.are_fewer_than(self, other: Upsets) -> Bool {
  @changed < other.changed and @all < other.all
}

// What a reference has to keep if its formula isn't to count as upset.
pub type Kept =
  | ends   // It ends on the lines that it did, if they're left.
  | lines  // It has the old lines that it had, and wasn't extended, so it isn't flagged for either.

pub fn count_upsets(copies: Copies, kept: Kept) -> Upsets {
  var upsets = Upsets {}
  for cell in copies.before.cells {
    if not cell.has_logic() { continue }
    partner = unchanged_partner(copies, cell)
    if partner is none { upsets.changed += 1 }
    if not (partner is some(now) and has_kept(copies, kept, cell, now)) { upsets.all += 1 }
  }

  upsets
}

// The formula has to be unchanged.
fn has_kept(copies: Copies, kept: Kept, was: Cell, now: Cell) -> Bool {
  for (before, after) in copies.alignment.counterparts(was, now) {
    for axis in Axis.all {
      map = copies.alignment.paired_lines(after.sheet, axis)
      (from, to) = (before.span(axis), after.span(axis))
      is_kept = match kept {
        :ends => map.fits_end(from.first, to) and map.fits_end(from.last, to)
        :lines => map.lost(from, to, 1).is_empty()
          and map.gained(from, to, 1).is_empty()
          and edges.stretched_over(map, from, to).is_empty()
      }

      if not is_kept { return false }
    }
  }

  true
}

// Adds the lines that an old cell's fate hangs on: its own, and the ends of what it reads.
pub fn add_lines_touched(cell: Cell, edit lines: Set<(Size, Axis, Line)>) {
  for area in [Area.of_place(cell.place)] + cell.areas() {
    for axis in Axis.all {
      span = area.span(axis)
      lines.extend([(area.sheet, axis, span.first), (area.sheet, axis, span.last)])
    }
  }
}
