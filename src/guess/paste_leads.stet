// Hands out the references that may have followed a paste, which are those that the alignment
// doesn't explain yet.
import ../address { Area, Place }
import ../edits { Copies }
import ./implied_pastes

pub type Leads {
  formulas: List<Size>,             // the old cells that are still to be looked at, from the last
  ranges: List<(Area, Area)> = [],  // what's left of the current one's, likewise
  over_tables: Set<(Area, Area)> = Set(),
  unexplained: Set<(Area, Area)> = Set(),
}

pub fn Leads.new(take formulas: List<Size>) -> Leads { Leads { formulas } }

// Returns what a formula read, and what it reads instead.
pub fn Leads.next(edit self, copies: Copies) -> (Area, Area)? {
  loop {
    (from, to) = @ranges.pop() else {
      @ranges = counterparts_of(copies, try @formulas.pop())
      @ranges.reverse()
      continue
    }

    if copies.alignment.follows(from, to) { continue }
    if not implied_pastes.is_over_table(copies, from, to) { return (from, to) }
    _ = @over_tables.add((from, to))
  }
}

// A formula that turns out to have been pasted has a new partner, so it has to be looked at again.
pub fn Leads.look_again(edit self, formulas: [Size]) { @formulas.extend(formulas) }

pub fn Leads.give_up(edit self, from: Area, to: Area) { _ = @unexplained.add((from, to)) }
pub fn Leads.has_given_up(self, from: Area, to: Area) -> Bool { @unexplained.has((from, to)) }

// Once they've run out, those that were set aside may be explained by the pastes that were found.
pub fn Leads.finish(self, edit copies: Copies) {
  claim if (old copies).covers_rows() { copies.covers_rows() }

  implied_pastes.add_ranges_over_tables(edit copies, @over_tables)
  implied_pastes.add_parts_of_blocks(edit copies, @unexplained)
}

// Returns what an old formula read, with what its partner reads instead, if the two look alike.
pub fn counterparts_of(copies: Copies, old_id: Size) -> List<(Area, Area)> {
  was = copies.before.cells[old_id]
  if was.references().is_empty() { return [] }
  now = copies.after.cells[copies.new_id(old_id) else return []]
  if was.looks_like(now) { copies.alignment.counterparts(was, now) } else { [] }
}

// Returns the old cells that a paste would be the first to carry off.
pub fn newly_carried(copies: Copies, moves: [(Place, Place)]) -> List<Size> {
  moves.filter_map(((source, _)) => {
    if copies.alignment.carried_to(source) is not none { return none }
    copies.before.id_at(source) else panic("only cells are pasted")
  })
}
