// Says what a guess makes of the old formulas, which is how the passes tell a better guess from a
// worse one. They count in one of two ways:
// - `listed_as_changed` is what the report would list, which is what README.md's rules speak of. It
//   leaves out a formula with no partner, so it suits only a pass that has already made sure of
//   needing no more lines inserted, deleted or moved.
// - `count_upsets` is for a pass that leaves the choice to the formulas. It has to count those with
//   no partner, and those that only pass by a move, or it would pay to make up a deletion or a
//   move.
part of alignment

import ./edges

fn Alignment.count_agreeing(self, before: Workbook, after: Workbook) -> Int {
  before.cells.count(cell => {
    @new_place(cell.place) is some(place)
      and after.cell_at(place) is some(partner)
      and cell.looks_like(partner)
  })
}

// Returns a cell's partner, unless it has changed.
fn Alignment.unchanged_partner(self, cell: Cell, after: Workbook) -> read Cell? {
  partner = try after.cell_at(try @new_place(cell.place))
  if cell.looks_like(partner) and @references_pass(cell, partner) { partner } else { none }
}

// Whether an old formula has gained a #REF!, which is how it follows a deletion.
pub fn Alignment.has_broken(self, was: Cell, after: Workbook) -> Bool {
  @new_place(was.place) is some(place)
    and after.cell_at(place) is some(now)
    and (was.content, now.content) is (:formula(one), :formula(other))
    and other.shape.count("#ref!") > one.shape.count("#ref!")
}

// Returns the ids of the old cells that would be listed as changed logic, or as typed over.
fn Alignment.listed_as_changed(self, before: Workbook, after: Workbook) -> Set<Size> {
  var changed = Set<Size>()
  for id, cell in before.cells {
    if not cell.has_logic() or @unchanged_partner(cell, after) is not none { continue }
    if @new_place(cell.place) is some(place) and after.id_at(place) is not none {
      _ = changed.add(id)
    }
  }

  for cell in after.cells {
    if not cell.has_logic() { continue }
    id = before.id_at(@old_place(cell.place) else continue) else continue
    if not before.cells[id].has_logic() { _ = changed.add(id) }
  }

  changed
}

// Counts of old formulas.
data Upsets {
  changed: Int = 0,  // those that have changed, or have no partner
  all: Int = 0,      // those, and the ones with a reference that hasn't kept what was asked for
}

// If fewer changed formulas were enough, a made-up move could excuse a sum that was cut short.
fn Upsets.are_fewer_than(self, other: Upsets) -> Bool {
  @changed < other.changed and @all < other.all
}

// What a reference has to keep if its formula isn't to count as upset.
type Kept =
  | ends   // It ends on the lines that it did, if they're left.
  | lines  // It has the old lines that it had, and wasn't extended, so it isn't flagged for either.

fn Alignment.count_upsets(self, before: Workbook, after: Workbook, kept: Kept) -> Upsets {
  var upsets = Upsets {}
  for cell in before.cells {
    if not cell.has_logic() { continue }
    partner = @unchanged_partner(cell, after)
    if partner is none { upsets.changed += 1 }
    if not (partner is some(now) and @has_kept(kept, cell, now)) { upsets.all += 1 }
  }

  upsets
}

// The formula has to be unchanged.
fn Alignment.has_kept(self, kept: Kept, was: Cell, now: Cell) -> Bool {
  for (before, after) in @counterparts(was, now) {
    for axis in Axis.all {
      map = @paired_lines(after.sheet, axis)
      (from, to) = (before.span(axis), after.span(axis))
      is_kept = match kept {
        :ends => map.fits_end(from.first, to) and map.fits_end(from.last, to)
        :lines => map.lost(from, to, 1).is_empty()
          and map.gained(from, to, 1).is_empty()
          and edges.stretched_over(map, from, to).is_empty()
      }

      if not is_kept { return false }
    }
  }

  true
}

// Adds the lines that an old cell's fate hangs on: its own, and the ends of what it reads.
fn add_lines_touched(cell: Cell, edit lines: Set<(Size, Axis, Line)>) {
  for area in [Area.of_place(cell.place)] + cell.areas() {
    for axis in Axis.all {
      span = area.span(axis)
      lines.extend([(area.sheet, axis, span.first), (area.sheet, axis, span.last)])
    }
  }
}
