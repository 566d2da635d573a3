// Where several sheets could be the renamed one, the formulas that read it show which. Finding what
// they read now takes a first alignment of the sheets that they're on.
import ../address { Axis }
import ../alignment { Alignment }
import ../edits { Copies }
import ../pairing { Pairing }
import ../workbook { Cell, Workbook }
import ./effort { max_rounds }
import ./sheet_lines
import ./sheets { Ballot, Sheets }

pub fn pair_sheets(before: Frozen<Workbook>, after: Frozen<Workbook>) -> Pairing<Size> {
  candidates = Sheets(before, after)
  var pairs = candidates.pair([])
  homes = Set.of(before.cells.filter_map(cell => {
    if candidates.is_voter(cell) { cell.place.sheet } else { none }
  }))

  if homes.is_empty() or not candidates.are_in_doubt() { return pairs }

  // Those sheets may have been renamed too. The rest are left unpaired, so that a wrong guess at
  // them can't confirm itself.
  var aligned = Pairing<Size>()
  for _ in 0..max_rounds {
    var readers = Pairing<Size>()
    for from, to in pairs.forward {
      if homes.has(from) { readers.link(from, to) }
    }

    if readers.forward == aligned.forward { break }
    var copies = Copies { before, after, alignment: Alignment(readers) }
    for axis in [Axis.columns, Axis.rows] { _ = sheet_lines.refine(edit copies, axis) }
    pairs = candidates.pair(ballots(copies, candidates))
    aligned = readers
  }

  pairs
}

fn ballots(copies: Copies, candidates: Sheets) -> List<Ballot> {
  var counts = Map<(Size, List<(Size, Size)>, List<(Size, Size)>), Int>()
  for was in copies.before.cells {
    if not candidates.is_voter(was) { continue }
    now = copies.after.cell_at(copies.alignment.new_place(was.place) else continue) else continue
    if now.references().is_empty() { continue }
    counts.increment((was.place.sheet, runs_read_by(was), runs_read_by(now)))
  }

  counts.map(((home, was, now), count) => Ballot { home, was, now, count })
}

fn runs_read_by(cell: Cell) -> List<(Size, Size)> {
  cell.references().map(reference => (reference.area.sheet, reference.last_sheet()))
}
