// Takes a second look at lines that hold just the same things, where the first guess can be wrong.
// If pairing them another way leaves fewer formulas changed, that's the simpler history. Such
// a line may really have moved out of a range, so only a range's ends are asked to be kept.
part of alignment

fn Alignment.break_ties(edit self, before: Workbook, after: Workbook) {
  claim if (old self).covers(after, :rows) { @covers(after, :rows) }

  var tries = max_tries(before, after)
  while tries > min_tries {
    tries -= 1
    upsets = @count_upsets(before, after, :ends)
    if upsets.changed == 0 { return }

    // It can take two exchanges in a chain of formulas that each read the one before.
    if not @improve(before, after, upsets, 1, edit tries)
        and not @improve(before, after, upsets, 2, edit tries) {
      return
    }
  }
}

// Looks for at most `steps` exchanges that leave fewer `upsets`, and returns whether it made them.
fn Alignment.improve(
  edit self,
  before: Workbook,
  after: Workbook,
  upsets: Upsets,
  steps: Int,
  edit tries: Int,
) -> Bool {
  claim identical(@sheets, old @sheets)
  claim if (old self).covers(after, :rows) { @covers(after, :rows) }

  if tries <= 0 { return false }
  tries -= 1
  doubted = @doubted_lines(before, after)
  for axis in Axis.all {
    tries -= 1
    sightings = @sightings(before, after, axis)
    for old_sheet, new_sheet in copy @sheets.forward {
      lines = @lines_to_pair(before, after, old_sheet, new_sheet, axis, sightings[new_sheet])
      guess = copy (@lines(new_sheet, axis) else continue)
      current = lines.indexes_of(guess.pairing)
      ties = lines.ties(axis, current, line => doubted.has((old_sheet, axis, line)), tries)
      for (from, to) in ties {
        if tries <= 0 { return false }
        tries -= 1
        var exchanged = copy current
        exchanged.exchange(from, to)
        @maps[(new_sheet, axis)] = lines.map_of(axis, lines.without_trades(axis, exchanged))
        if @count_upsets(before, after, :ends).are_fewer_than(upsets) { return true }
        if steps > 1 and @improve(before, after, upsets, steps - 1, edit tries) { return true }
        @maps[(new_sheet, axis)] = guess
      }
    }
  }

  false
}

// Returns the old lines of the cells that seem to have changed, and those that they read at an end.
fn Alignment.doubted_lines(self, before: Workbook, after: Workbook) -> Set<(Size, Axis, Line)> {
  var doubted = Set<(Size, Axis, Line)>()
  for cell in before.cells {
    if @unchanged_partner(cell, after) is none { add_lines_touched(cell, edit doubted) }
  }

  doubted
}

// Returns up to `limit` other pairs, of an old line that's in doubt and a new one that looks like
// it.
fn Lines.ties(
  self,
  axis: Axis,
  current: Pairing<Size>,
  is_doubted: fn(Line) -> Bool,
  limit: Int,
) -> List<(Size, Size)> {
  var by_looks = Map<u64, List<Size>>(), ties = List<(Size, Size)>()
  for index, line in @news {
    if not line.features.is_empty() { by_looks.get_or_insert(line.looks(), []).push(index) }
  }

  old_signatures = signatures.of_lines(@old_cells, axis, @old_lines)
  for from, line in @olds {
    if not is_doubted(@old_lines[from]) { continue }
    alike = by_looks.get(line.looks()) else continue
    for to in alike {
      if ties.size >= limit { return ties }

      // Identical lines are never put out of order, not even along with the lines that read them.
      is_trade = current.old_of(to) is some(other)
        and old_signatures[other] == old_signatures[from]
        and current.new_of(from) is some(partner)
        and (from < other) == (partner < to)
      if current.new_of(from) != to and not is_trade { ties.push((from, to)) }
    }
  }

  ties
}
