// Finds ranges whose cells have changed places. That's no finding, but it bears on what may be said
// of a total.
import ./address { Area }
import ./alignment { Alignment }
import ./formula { Reference }
import ./workbook { Cell }

// These come to the same however their cells are arranged. COUNTIF doesn't, as it can count blanks.
const order_blind: List<Text> = [
  "sum", "average", "min", "max", "count", "counta", "median", "product", "subtotal",
]

// In SUM(B2:B8*Rates!B2:B8), the cells are matched by position before they're added up.
pub fn is_order_blind(reference: Reference) -> Bool {
  reference.is_whole_argument and order_blind.has(reference.function())
}

// Whether a formula reads a range whose cells have changed places, in a way that might matter, as
// to SUMPRODUCT or a lookup. That's too common for a warning, but it's no ground to call a total
// safe.
pub fn reads_reshuffled_range(alignment: Alignment, was: Cell, now: Cell) -> Bool {
  require was.looks_like(now)
  claim if not result and alignment.has_no_pastes() {
    every nth, reference in now.references() {
      origin = was.references()[nth].area
      if alignment.has_same_lines(origin, reference.area) and not is_order_blind(reference) {
        alignment.has_same_layout(origin, reference.area)
      }
    }
  }

  for nth, reference in now.references() {
    if not is_order_blind(reference)
        and is_reshuffled(alignment, was.references()[nth].area, reference.area) {
      return true
    }
  }

  false
}

fn is_reshuffled(alignment: Alignment, before: Area, after: Area) -> Bool {
  claim if not result and alignment.has_no_pastes() and alignment.has_same_lines(before, after) {
    alignment.has_same_layout(before, after)
  }

  if alignment.is_pasted(before, after) { return false }
  if before.dimensions() != after.dimensions() { return true }
  if before.is_single() { return false }
  if alignment.drags.start_in(before) { return true }
  if alignment.pasted.forward.any((from, _) => before.has(from)) { return true }
  (alignment.lines(after.sheet, :rows) is some(rows)
      and not rows.keeps_positions(before.rows, after.rows))
    or (alignment.lines(after.sheet, :columns) is some(columns)
      and not columns.keeps_positions(before.columns, after.columns))
}
