// Finds ranges that were cut and pasted, and then edited. Their cells are gone, a formula reads a
// range of the same shape that was blank, and most have kept their content or their caption.
import ../address { Area, Line, Place }
import ../alignment { Alignment }
import ../edits { Copies }
import ../workbook { Cell, Workbook }
import ./paste_leads { Leads, counterparts_of, newly_carried }
import ./pastes

// Returns whether there were any.
pub fn add_edited_pastes(edit copies: Copies) -> Bool {
  claim if (old copies).covers_rows() { copies.covers_rows() }

  var formulas = List.filled_by(copies.before.cells.size, id => Size(id)).filter(id => {
    counterparts_of(copies, id).any(((from, to)) => {
      from.dimensions() == to.dimensions() and not copies.alignment.follows(from, to)
    })
  })

  if formulas.is_empty() { return false }
  var ranges = EditedRanges { before: Captions(copies.before), after: Captions(copies.after) }

  // A formula that has lost its caption may have the wrong partner, so the others are taken first.
  formulas.sort_by(id => {
    cell = copies.before.cells[id]
    (not ranges.has_caption_left(copies.alignment, cell.place), size_of_ranges(cell))
  })

  count = copies.alignment.pasted_areas.size
  var leads = Leads(formulas)
  while leads.next(copies) is some((from, to)) {
    edited = if leads.has_given_up(from, to) { none } else { ranges.edited_moves(copies, from, to) }

    // A formula that has just been pasted may read a cell that went with it, unedited.
    if (edited else pastes.intact_moves(copies, from, to)) is some(moves) {
      var carried = newly_carried(copies, moves)
      carried.sort_by_int(id => size_of_ranges(copies.before.cells[id]))
      leads.look_again(carried)
      copies.alignment.add_paste(copies.after, from, to, moves)
    } else {
      leads.give_up(from, to)
    }
  }

  leads.finish(edit copies)
  copies.alignment.pasted_areas.size > count
}

// A cell's caption is the nearest text to its left. Unlike its row's label, that's its own table's
// even where tables stand side by side.
type Captions {
  book: Frozen<Workbook>,
  texts: Map<(Size, Line), List<Size>>,  // the ids of each row's texts, from left to right
}

fn Captions.new(book: Frozen<Workbook>) -> Captions {
  var texts = Map<(Size, Line), List<Size>>()
  for id, cell in book.cells {
    if cell.is_text() {
      texts.get_or_insert((cell.place.sheet, cell.place.row), []).push(id)
    }
  }

  Captions { book, texts }
}

fn Captions.at(self, place: Place) -> read Cell? {
  ids = try @texts.get((place.sheet, place.row))
  count = ids.partition_point(id => @book.cells[id].place.column < place.column)
  @book.cells[try ids.get(count - 1)]
}

// A range that has been looked at, and how many of its cells have kept their content or caption.
data Attempt { from: Area, kept: Int, is_pasted: Bool }

type EditedRanges {
  before: Captions,
  after: Captions,
  // The last one with each corner, by that corner's old and new places. It answers for those that
  // it covers, so that a column of running totals isn't read again for each.
  attempts: Map<(Place, Place), Attempt> = Map(),
}

// Formulas are taken in this order, from the last, so that a range comes before those that it
// covers.
fn size_of_ranges(cell: Cell) -> Int {
  cell.references().sum(each => each.area.rows.count() + each.area.columns.count())
}

// Returns where each cell went, if one range's cells are now in the other. A cell that was cleared
// has a new place too.
fn EditedRanges.edited_moves(
  edit self,
  copies: Copies,
  from: Area,
  to: Area,
) -> List<(Place, Place)>? {
  alignment = copies.alignment
  if from.dimensions() != to.dimensions() { return none }
  if from.is_single() and not @is_same_formula(from.top_left(), to.top_left()) { return none }
  corners = [(from.top_left(), to.top_left()), (from.bottom_right(), to.bottom_right())]
  stretches = @before.book.stretches_in(from)
  count = stretches.sum(each => each.end - each.start)
  for corner in corners {
    larger = @attempts.get(corner) else continue
    if not larger.from.covers(from) { continue }
    if larger.is_pasted { return [] }
    if 2 * larger.kept <= count { return none }
  }

  var moves = List<(Place, Place)>(), kept = 0, has_moved = false
  for stretch in stretches {
    for cell in @before.book.cells[stretch.start..stretch.end] {
      target = to.same_part_as(from, cell.place)
      if not @is_gone(alignment, cell, target, from, to) { return none }
      if not @can_land_on(copies, target, from, to) { return none }
      if @has_kept_something(cell, target) {
        kept += 1
        if alignment.carried_to(cell.place) is not none
            or alignment.new_place(cell.place) != target {
          has_moved = true
        }
      }

      moves.push((cell.place, target))
    }
  }

  // A cell that none of these lands on keeps its partner, so that mustn't be outside the range.
  arrivals = @after.book.ids_in(to)
  is_pasted = 2 * kept > count and has_moved and not arrivals.is_empty() and arrivals.all(id => {
    place = @after.book.cells[id].place
    @before.book.id_at(from.same_part_as(to, place)) is not none
      or pastes.was_blank(copies, place, from)
  })

  for corner in corners { @attempts[corner] = Attempt { from, kept, is_pasted } }
  if is_pasted { moves } else { none }
}

// The rows and columns may already have taken a cell to its target. Within one sheet, they may also
// pair it with another cell of the pasted table, which shows in that its caption has gone too. A
// range that's only rolled on by a month has left no caption, and isn't a paste.
fn EditedRanges.is_gone(
  self,
  alignment: Alignment,
  cell: Cell,
  target: Place,
  from: Area,
  to: Area,
) -> Bool {
  if alignment.carried_to(cell.place) == target { return true }
  if alignment.has_carried(cell.place, target) { return false }
  partner = @after.book.cell_at(alignment.new_place(cell.place) else return true) else return true
  if partner.place == target { return true }
  is_untouched = cell.looks_like(partner) and cell.place.name() == partner.place.name()
  partner.place.sheet == to.sheet
    and (to.has(partner.place) or not is_untouched)
    and (@has_caption_left(alignment, cell.place)
      or (not cell.looks_like(partner)
        and @has_caption_come_along(alignment, cell.place, from, to)))
}

// Likewise, a target may seem to have had a cell, if that was in the same table. It was if its
// caption has gone just as far, or if its caption has left and the target's address had no cell.
fn EditedRanges.can_land_on(self, copies: Copies, target: Place, from: Area, to: Area) -> Bool {
  if pastes.was_blank(copies, target, from) { return true }
  alignment = copies.alignment
  hit = alignment.old_place(target) else panic("a place with no partner was blank")
  hit.sheet == from.sheet
    and (@has_caption_come_along(alignment, hit, from, to)
      or (@has_caption_left(alignment, hit)
        and @before.book.id_at(Place { ..target, sheet: from.sheet }) is none))
}

// Whether a cell's caption is now just as far away as a range went, and not where it was.
fn EditedRanges.has_caption_come_along(
  self,
  alignment: Alignment,
  old_place: Place,
  from: Area,
  to: Area,
) -> Bool {
  caption = @before.at(old_place) else return false
  place = Place {
    sheet: to.sheet,
    row: Line.of(caption.place.row - from.rows.first + to.rows.first) else return false,
    column: Line.of(caption.place.column - from.columns.first + to.columns.first) else return false,
  }

  @after.book.cell_at(place) is some(now)
    and caption.looks_like(now)
    and place.name() != caption.place.name()
    and (alignment.new_place(caption.place) == place or @has_caption_left(alignment, old_place))
}

fn EditedRanges.has_caption_left(self, alignment: Alignment, old_place: Place) -> Bool {
  caption = @before.at(old_place) else return false
  partner =
    @after.book.cell_at(alignment.new_place(caption.place) else return true) else return true
  not caption.looks_like(partner)
}

fn EditedRanges.has_kept_something(self, cell: Cell, target: Place) -> Bool {
  (@after.book.cell_at(target) is some(now) and cell.looks_like(now))
    or @has_kept_caption(cell.place, target)
}

// A table's sum can be paired amiss as its amounts can. Any other single cell is too little to go
// by.
fn EditedRanges.is_same_formula(self, source: Place, target: Place) -> Bool {
  @before.book.cell_at(source) is some(was)
    and was.has_logic()
    and @after.book.cell_at(target) is some(now)
    and was.looks_like(now)
    and @has_kept_caption(source, target)
}

fn EditedRanges.has_kept_caption(self, source: Place, target: Place) -> Bool {
  @before.at(source) is some(was) and @after.at(target) is some(now) and was.looks_like(now)
}
