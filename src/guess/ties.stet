// Takes a second look at lines that hold just the same things, where the first guess can be wrong.
// If pairing them another way leaves fewer formulas changed, that's the simpler history. Such
// a line may really have moved out of a range, so only a range's ends are asked to be kept.
import ../address { Axis, Line }
import ../edits { Copies }
import ../pairing { Pairing }
import ./effort { max_tries, min_tries }
import ./judging { Upsets, add_lines_touched, count_upsets, unchanged_partner }
import ./line_profiles
import ./sheet_lines { Lines }

pub fn break_ties(edit copies: Copies) {
  claim if (old copies).covers_rows() { copies.covers_rows() }

  var tries = max_tries(copies)
  while tries > min_tries {
    tries -= 1
    upsets = count_upsets(copies, :ends)
    if upsets.changed == 0 { return }

    // It can take two exchanges in a chain of formulas that each read the one before.
    if not improve(edit copies, upsets, 1, edit tries)
        and not improve(edit copies, upsets, 2, edit tries) {
      return
    }
  }
}

// Looks for at most `steps` exchanges that leave fewer `upsets`, and returns whether it made them.
fn improve(edit copies: Copies, upsets: Upsets, steps: Int, edit tries: Int) -> Bool {
  claim identical(copies.alignment.sheets, (old copies).alignment.sheets)
  claim if (old copies).covers_rows() { copies.covers_rows() }

  if tries <= 0 { return false }
  tries -= 1
  doubted = doubted_lines(copies)
  for axis in Axis.all {
    tries -= 1
    sightings = line_profiles.sightings(copies, axis)
    for old_sheet, new_sheet in copy copies.alignment.sheets.forward {
      lines = Lines(copies, old_sheet, new_sheet, axis, sightings[new_sheet])
      guess = copy copies.alignment.paired_lines(new_sheet, axis)
      current = lines.indexes_of(guess.pairing)
      ties = ties_among(lines, current, line => doubted.has((old_sheet, axis, line)), tries)
      for (from, to) in ties {
        if tries <= 0 { return false }
        tries -= 1
        var exchanged = copy current
        exchanged.exchange(from, to)
        copies.alignment.set_lines(new_sheet, lines.map_of(lines.without_trades(exchanged)))
        if count_upsets(copies, :ends).are_fewer_than(upsets) { return true }
        if steps > 1 and improve(edit copies, upsets, steps - 1, edit tries) { return true }
        copies.alignment.set_lines(new_sheet, guess)
      }
    }
  }

  false
}

// Returns the old lines of the cells that seem to have changed, and those that they read at an end.
fn doubted_lines(copies: Copies) -> Set<(Size, Axis, Line)> {
  var doubted = Set<(Size, Axis, Line)>()
  for cell in copies.before.cells {
    if unchanged_partner(copies, cell) is none { add_lines_touched(cell, edit doubted) }
  }

  doubted
}

// Returns up to `limit` other pairs, of an old line that's in doubt and a new one that looks like
// it.
fn ties_among(
  lines: Lines,
  current: Pairing<Size>,
  is_doubted: fn(Line) -> Bool,
  limit: Int,
) -> List<(Size, Size)> {
  var by_looks = Map<u64, List<Size>>(), ties = List<(Size, Size)>()
  for index, line in lines.news {
    if not line.features.is_empty() { by_looks.get_or_insert(line.looks(), []).push(index) }
  }

  old_signatures = lines.old_signatures()
  for from, line in lines.olds {
    if not is_doubted(lines.old_lines[from]) { continue }
    alike = by_looks.get(line.looks()) else continue
    for to in alike {
      if ties.size >= limit { return ties }

      // Identical lines are never put out of order, not even along with the lines that read them.
      is_trade = current.old_of(to) is some(other)
        and old_signatures[other] == old_signatures[from]
        and current.new_of(from) is some(partner)
        and (from < other) == (partner < to)
      if current.new_of(from) != to and not is_trade { ties.push((from, to)) }
    }
  }

  ties
}
