// Guesses which old sheet, row, column and cell is which new one.
import ./alignment { Alignment, max_rounds }
import ./drag_search
import ./drags { Drags }
import ./edits { Copies }
import ./pastes
import ./renamed_lines
import ./workbook { Workbook }

pub fn align(take before: Workbook, take after: Workbook) -> Copies {
  claim result.covers_rows()

  alignment = Alignment(before, after)
  var copies = Copies { before: Frozen.of(before), after: Frozen.of(after), alignment }
  follow_pastes(edit copies, with_renames: true)
  drag_search.align_dragged(copies) else copies
}

// Aligns the copies again, with some tables taken for dragged. The rest is aligned without them.
pub fn align_with_drags(copies: Copies, take drags: Drags) -> Copies {
  claim result.covers_rows()

  before = Frozen.of(drags.lifted(copies.before, :before))
  after = Frozen.of(drags.lifted(copies.after, :after))
  alignment = Alignment.of_lifted(before, after, copies.alignment.sheets, drags)
  var lifted = Copies { before, after, alignment }
  follow_pastes(edit lifted, with_renames: true)
  var whole = Copies {
    before: copies.before,
    after: copies.after,
    alignment: take lifted.alignment,
  }

  whole.alignment.put_back(copies.before, copies.after, drags)

  // A paste may have taken a table's cells, or taken others into it. The lines are settled.
  follow_pastes(edit whole, with_renames: false)
  whole
}

// A paste that was edited is the weakest evidence, so it comes after a plain one and a rename. It
// may show another rename, or clear the place that another paste landed on.
fn follow_pastes(edit copies: Copies, with_renames: Bool) {
  claim if (old copies).covers_rows() { copies.covers_rows() }

  pastes.add_pastes(copies.before, copies.after, edit copies.alignment)
  if with_renames { renamed_lines.pair_renamed(edit copies) }
  for _ in 0..max_rounds {
    if not pastes.add_edited_pastes(copies.before, copies.after, edit copies.alignment) { break }
    if with_renames { renamed_lines.pair_renamed(edit copies) }
  }
}
