// Pairs rows and columns for the first time. Rows are easier to recognize once columns are paired,
// and the other way around, so this goes back and forth until neither changes.
part of alignment

fn Alignment.first_guess(before: Workbook, after: Workbook, pairs: Pairing<Size>) -> Alignment {
  claim result.covers(after, :rows)

  // Columns nearly always have headings, so they're the better start. Without any, a wrong first
  // guess can confirm itself, which shows in how few cells agree.
  usual = Alignment.starting_with(:columns, before, after, pairs)
  agreeing = usual.count_agreeing(before, after)
  if 10 * agreeing >= 9 * min(before.cells.size, after.cells.size) { return usual }
  other = Alignment.starting_with(:rows, before, after, pairs)
  if other.count_agreeing(before, after) > agreeing { other } else { usual }
}

fn Alignment.starting_with(
  first: Axis,
  before: Workbook,
  after: Workbook,
  take sheet_pairs: Pairing<Size>,
) -> Alignment {
  claim result.covers(after, :rows)

  var alignment = Alignment { sheets: sheet_pairs, maps: Map() }
  for round in 0..max_rounds {
    invariant round == 0 or alignment.covers(after, :rows)

    first_changed = alignment.refine(before, after, first)
    second_changed = alignment.refine(before, after, first.other())
    if not first_changed and not second_changed { break }
  }

  alignment
}
