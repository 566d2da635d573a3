// Pairs rows and columns for the first time. Rows are easier to recognize once columns are paired,
// and the other way around, so this goes back and forth until neither changes.
import ../address { Axis }
import ../alignment { Alignment }
import ../edits { Copies }
import ../pairing { Pairing }
import ../workbook { Workbook }
import ./effort { max_rounds }
import ./judging { count_agreeing }
import ./sheet_lines

pub fn of(before: Frozen<Workbook>, after: Frozen<Workbook>, sheets: Pairing<Size>) -> Copies {
  claim result.covers_rows() and identical(result.after, after)

  // Columns nearly always have headings, so they're the better start. Without any, a wrong first
  // guess can confirm itself, which shows in how few cells agree.
  usual = starting_with(:columns, before, after, sheets)
  agreeing = count_agreeing(usual)
  if 10 * agreeing >= 9 * min(before.cells.size, after.cells.size) { return usual }
  other = starting_with(:rows, before, after, sheets)
  if count_agreeing(other) > agreeing { other } else { usual }
}

fn starting_with(
  first: Axis,
  before: Frozen<Workbook>,
  after: Frozen<Workbook>,
  sheets: Pairing<Size>,
) -> Copies {
  claim result.covers_rows() and identical(result.after, after)

  var copies = Copies { before, after, alignment: Alignment(sheets) }
  for round in 0..max_rounds {
    invariant round == 0 or copies.covers_rows()

    first_changed = sheet_lines.refine(edit copies, first)
    second_changed = sheet_lines.refine(edit copies, first.other())
    if not first_changed and not second_changed { break }
  }

  copies
}
