// Guesses which old sheet, row, column and cell is which new one. These are all the passes, in
// order. None of their choices is proved right, and the claims about the report hold whatever they
// choose, so long as no row is left out.
import ../drags { Drags }
import ../edits { Copies }
import ../pairing { Pairing }
import ../workbook { Workbook }
import ./drag_search
import ./edited_pastes
import ./effort { max_rounds }
import ./first_guess
import ./followed_sheets
import ./kept_labels
import ./label_order
import ./pastes
import ./renamed_lines
import ./ties
import ./unshown_moves

pub fn align(take before: Workbook, take after: Workbook) -> Copies {
  claim result.covers_rows()

  (old_book, new_book) = (Frozen.of(before), Frozen.of(after))
  var copies = pair_lines(old_book, new_book, followed_sheets.pair_sheets(old_book, new_book))
  follow_pastes(edit copies, with_renames: true)

  // That calls `align_with_drags` for each choice of tables that it tries.
  drag_search.align_dragged(copies) else copies
}

// Pairs the whole rows and columns of the paired sheets.
pub fn pair_lines(
  before: Frozen<Workbook>,
  after: Frozen<Workbook>,
  sheets: Pairing<Size>,
) -> Copies {
  claim result.covers_rows() and identical(result.after, after)

  var copies = first_guess.of(before, after, sheets)
  ties.break_ties(edit copies)

  // Retyped numbers can match others by chance. Undoing one coincidence can show up another.
  for _ in 0..max_rounds {
    label_order.try_label_order(edit copies)
    has_new_rows = kept_labels.keep_labels(edit copies, :rows)
    has_new_columns = kept_labels.keep_labels(edit copies, :columns)
    has_fewer_moves = unshown_moves.undo_unshown_moves(edit copies)
    if not (has_new_rows or has_new_columns or has_fewer_moves) { break }
  }

  copies
}

// Aligns the copies again, with some tables taken for dragged. The rest is aligned without them.
pub fn align_with_drags(copies: Copies, take drags: Drags) -> Copies {
  claim result.covers_rows()

  before = Frozen.of(drags.lifted(copies.before, :before))
  after = Frozen.of(drags.lifted(copies.after, :after))
  var lifted = pair_lines(before, after, drags.with_spare_sheets(copies))
  follow_pastes(edit lifted, with_renames: true)
  var whole = Copies {
    before: copies.before,
    after: copies.after,
    alignment: take lifted.alignment,
  }

  whole.alignment.put_back(copies.before, copies.after, drags)

  // A paste may have taken a table's cells, or taken others into it. The lines are settled.
  follow_pastes(edit whole, with_renames: false)
  whole
}

// A paste that was edited is the weakest evidence, so it comes after a plain one and a rename. It
// may show another rename, or clear the place that another paste landed on.
fn follow_pastes(edit copies: Copies, with_renames: Bool) {
  claim if (old copies).covers_rows() { copies.covers_rows() }

  pastes.add_pastes(edit copies)
  if with_renames { renamed_lines.pair_renamed(edit copies) }
  for _ in 0..max_rounds {
    if not edited_pastes.add_edited_pastes(edit copies) { break }
    if with_renames { renamed_lines.pair_renamed(edit copies) }
  }
}
