// Finds ranges that were cut and pasted, and then edited. As README.md says, one was pasted if:
// - its cells are gone, which is `is_gone`
// - a formula reads instead a range of the same shape that was blank, which is `was_free`
// - more than half of its cells have kept their content or their caption, which is `has_kept`
// Within one sheet, whole rows and columns may have paired the table's cells amiss. So each of the
// first two has one exception, which goes by where a caption went.
import ../address { Area, Place }
import ../edits { Copies }
import ../workbook { Cell }
import ./captions { Captions }
import ./paste_leads { Leads, counterparts_of, newly_carried }
import ./pastes

// Returns whether there were any.
pub fn add_edited_pastes(edit copies: Copies) -> Bool {
  claim if (old copies).covers_rows() { copies.covers_rows() }

  var formulas = List.filled_by(copies.before.cells.size, id => Size(id)).filter(id => {
    counterparts_of(copies, id).any(((from, to)) => {
      from.dimensions() == to.dimensions() and not copies.alignment.follows(from, to)
    })
  })

  if formulas.is_empty() { return false }
  captions = Captions(copies)

  // A formula that has lost its caption may have the wrong partner, so the others are taken first.
  formulas.sort_by(id => {
    cell = copies.before.cells[id]
    (not captions.has_left(copies, cell.place), size_of_ranges(cell))
  })

  count = copies.alignment.pasted_areas.size
  var leads = Leads(formulas), attempts = Attempts()
  while leads.next(copies) is some((from, to)) {
    edited = if leads.has_given_up(from, to) {
      none
    } else {
      Candidate { copies, captions, from, to }.moves(edit attempts)
    }

    // A formula that has just been pasted may read a cell that went with it, unedited.
    if (edited else pastes.intact_moves(copies, from, to)) is some(moves) {
      var carried = newly_carried(copies, moves)
      carried.sort_by_int(id => size_of_ranges(copies.before.cells[id]))
      leads.look_again(carried)
      copies.alignment.add_paste(copies.after, from, to, moves)
    } else {
      leads.give_up(from, to)
    }
  }

  leads.finish(edit copies)
  copies.alignment.pasted_areas.size > count
}

// Formulas are taken in this order, from the last, so that a range comes before those that it
// covers.
fn size_of_ranges(cell: Cell) -> Int {
  cell.references().sum(each => each.area.rows.count() + each.area.columns.count())
}

// A range that has been looked at, and how many of its cells have kept their content or caption.
data Attempt { from: Area, kept: Int, is_pasted: Bool }

// The last one with each corner, by that corner's old and new places. It answers for those that it
// covers, so that a column of running totals isn't read again for each.
type Attempts = Map<(Place, Place), Attempt>

// What a formula read, and what it reads instead.
data Candidate { copies: read Copies, captions: read Captions, from: Area, to: Area }

// Returns where each cell went, if the range was pasted. A cell that was cleared has a new place
// too.
fn Candidate.moves(self, edit attempts: Attempts) -> List<(Place, Place)>? {
  (from, to) = (@from, @to)
  if from.dimensions() != to.dimensions() { return none }
  if from.is_single() and not @is_same_formula() { return none }
  corners = [(from.top_left(), to.top_left()), (from.bottom_right(), to.bottom_right())]
  stretches = @copies.before.stretches_in(from)
  count = stretches.sum(each => each.end - each.start)
  for corner in corners {
    larger = attempts.get(corner) else continue
    if not larger.from.covers(from) { continue }
    if larger.is_pasted { return [] }
    if 2 * larger.kept <= count { return none }
  }

  var moves = List<(Place, Place)>(), kept = 0, has_moved = false
  for stretch in stretches {
    for cell in @copies.before.cells[stretch.start..stretch.end] {
      target = to.same_part_as(from, cell.place)
      if not (@is_gone(cell, target) and @was_free(target)) { return none }
      if @has_kept(cell, target) {
        kept += 1
        if not @went_with_its_lines(cell.place, target) { has_moved = true }
      }

      moves.push((cell.place, target))
    }
  }

  is_pasted = 2 * kept > count and has_moved and @has_arrived_alone()
  for corner in corners { attempts[corner] = Attempt { from, kept, is_pasted } }
  if is_pasted { moves } else { none }
}

// A table's sum can be paired amiss as its amounts can. Any other single cell is too little to go
// by.
fn Candidate.is_same_formula(self) -> Bool {
  (source, target) = (@from.top_left(), @to.top_left())
  @copies.before.cell_at(source) is some(was)
    and was.has_logic()
    and @copies.after.cell_at(target) is some(now)
    and was.looks_like(now)
    and @captions.agree(source, target)
}

// A cell is gone if it has no partner but its target, and no other paste has taken either of them.
fn Candidate.is_gone(self, cell: Cell, target: Place) -> Bool {
  alignment = @copies.alignment
  if alignment.has_carried(cell.place, target) { return alignment.carried_to(cell.place) == target }
  partner = @copies.after.cell_at(alignment.new_place(cell.place) else return true) else return true
  partner.place == target or @is_paired_amiss(cell, partner)
}

// Whether a cell is gone though it has a partner, since its caption has gone. A range that's only
// rolled on by a month has left no caption, and isn't a paste.
fn Candidate.is_paired_amiss(self, cell: Cell, partner: Cell) -> Bool {
  if partner.place.sheet != @to.sheet { return false }
  if not cell.looks_like(partner) {
    return @captions.has_left(@copies, cell.place)
      or @captions.has_come_along(@copies, cell.place, @from, @to)
  }

  // A partner that looks like it is better evidence, above all if that has its address.
  has_stayed = cell.place.name() == partner.place.name() and not @to.has(partner.place)
  not has_stayed and @captions.has_left(@copies, cell.place)
}

fn Candidate.was_free(self, target: Place) -> Bool {
  pastes.was_blank(@copies, target, @from) or @had_own_cell(target)
}

// Whether a target only seems to have had a cell, since that was one of the pasted table's own. It
// was if its caption has gone just as far, or has left while the target's address had no cell.
fn Candidate.had_own_cell(self, target: Place) -> Bool {
  hit = @copies.alignment.old_place(target) else panic("a place with no partner was blank")
  if hit.sheet != @from.sheet { return false }
  @captions.has_come_along(@copies, hit, @from, @to)
    or (@captions.has_left(@copies, hit)
      and @copies.before.id_at(Place { ..target, sheet: @from.sheet }) is none)
}

fn Candidate.has_kept(self, cell: Cell, target: Place) -> Bool {
  (@copies.after.cell_at(target) is some(now) and cell.looks_like(now))
    or @captions.agree(cell.place, target)
}

// It takes no paste to explain such a cell.
fn Candidate.went_with_its_lines(self, source: Place, target: Place) -> Bool {
  @copies.alignment.carried_to(source) is none and @copies.alignment.new_place(source) == target
}

// Whether the new range holds something, and no old cell from outside the old one. A cell that none
// of the pasted ones lands on keeps its partner.
fn Candidate.has_arrived_alone(self) -> Bool {
  arrivals = @copies.after.ids_in(@to)
  not arrivals.is_empty() and arrivals.all(id => {
    place = @copies.after.cells[id].place
    @copies.before.id_at(@from.same_part_as(@to, place)) is not none
      or pastes.was_blank(@copies, place, @from)
  })
}
