// Finds cells that were cut and pasted apart from their rows and columns. The evidence is a formula
// that followed them: what it read has left one place, and turned up in the blank that it reads
// now.
import ../address { Area, Place }
import ../edits { Copies }
import ./paste_leads { Leads, newly_carried }

pub fn add_pastes(edit copies: Copies) {
  claim if (old copies).covers_rows() { copies.covers_rows() }

  var leads = Leads(List.filled_by(copies.before.cells.size, id => Size(id)))
  while leads.next(copies) is some((from, to)) {
    if intact_moves(copies, from, to) is some(moves) {
      leads.look_again(newly_carried(copies, moves))
      copies.alignment.add_paste(copies.after, from, to, moves)
    } else {
      leads.give_up(from, to)
    }
  }

  leads.finish(edit copies)
}

// Returns where each cell went, if one area's cells are now in the other, just as they were.
pub fn intact_moves(copies: Copies, from: Area, to: Area) -> List<(Place, Place)>? {
  if from.dimensions() != to.dimensions() { return none }
  Copies { before, after, alignment } = copies
  var moves = List<(Place, Place)>()
  for stretch in before.stretches_in(from) {
    for cell in before.cells[stretch.start..stretch.end] {
      target = to.same_part_as(from, cell.place)
      if not cell.looks_like(try after.cell_at(target)) { return none }
      if alignment.carried_to(cell.place) != target {
        // A cell that has only gone with its table may have been cut again.
        if alignment.pasted.forward.has(cell.place) { return none }
        if alignment.carried_from(target) is not none { return none }

        // The two areas may overlap, and otherwise both places have to have been blank.
        if alignment.new_place(cell.place) is some(left)
            and not to.has(left)
            and after.id_at(left) is not none {
          return none
        }

        if not was_blank(copies, target, from) { return none }
      }

      moves.push((cell.place, target))
    }
  }

  if moves.is_empty() or moves.size != after.ids_in(to).size { none } else { moves }
}

// Whether a place of the new copy had no cell, unless that was in the area that was cut.
pub fn was_blank(copies: Copies, place: Place, cut: Area) -> Bool {
  hit = copies.alignment.old_place(place) else return true
  cut.has(hit) or copies.before.id_at(hit) is none
}
