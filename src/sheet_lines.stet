// Pairs one sheet's rows, or its columns, by their profiles. Several passes do that again as they
// learn more.
part of alignment

// A sheet's rows, or its columns, that hold something in each copy, with the profile of each.
data Lines {
  old_cells: [Cell],
  old_lines: List<Line>,
  olds: List<Profile>,
  new_cells: [Cell],
  new_lines: List<Line>,
  news: List<Profile>,
}

spec fn has_all_lines(lines: [Line], book: Workbook, sheet: Size, axis: Axis) -> Bool {
  every cell in book.cells {
    if cell.place.sheet == sheet { lines.has(cell.place.line(axis)) }
  }
}

fn Alignment.lines_to_pair(
  self,
  before: Workbook,
  after: Workbook,
  old_sheet: Size,
  new_sheet: Size,
  axis: Axis,
  sightings: [Sighting],
) -> Lines {
  from before, after

  claim has_all_lines(result.new_lines, after, new_sheet, axis)

  (old_cells, new_cells) = (before.cells_on(old_sheet), after.cells_on(new_sheet))
  (old_lines, olds) = @profiles(old_cells, :before, axis, sightings)
  (new_lines, news) = @profiles(new_cells, :after, axis, sightings)
  var lines = Lines { old_cells, old_lines, olds, new_cells, new_lines, news }
  if @lines(new_sheet, axis) is none {
    note_sources(old_cells, axis, lines.old_lines, edit lines.olds)
    note_sources(new_cells, axis, lines.new_lines, edit lines.news)
  }

  lines
}

// Pairs the lines by their indexes.
fn Lines.guess(self, axis: Axis) -> Pairing<Size> {
  first = matching.match_lines(@olds, @news)
  var put_back = Pairing<Size>()
  for from, to in @without_trades(axis, first).forward {
    if first.new_of(from) != to { put_back.link(from, to) }
  }

  if put_back.forward.is_empty() { return first }

  // A line that was taken for its double may have led its neighbors astray.
  @without_trades(axis, matching.match_lines(@olds, @news, put_back))
}

fn Lines.without_trades(self, axis: Axis, take guess: Pairing<Size>) -> Pairing<Size> {
  // Signatures take another pass over the cells, which most sheets can do without.
  partners = List.filled_by(@olds.size, from => guess.new_of(from)).filter_map(to => to)
  if partners.is_sorted() or (all_look_different(@olds) and all_look_different(@news)) {
    return guess
  }

  repeats.undo_trades(
    repeats.Side { profiles: @olds, signatures: signatures.of_lines(@old_cells, axis, @old_lines) },
    repeats.Side { profiles: @news, signatures: signatures.of_lines(@new_cells, axis, @new_lines) },
    guess,
  )
}

fn all_look_different(lines: [Profile]) -> Bool {
  Set.of(lines.map(line => line.looks())).size == lines.size
}

fn Lines.indexes_of(self, pairs: Pairing<Line>) -> Pairing<Size> {
  var indexes = Pairing<Size>()
  for from, to in pairs.forward {
    indexes.link(
      @old_lines.partition_point(line => line < from),
      @new_lines.partition_point(line => line < to),
    )
  }

  indexes
}

// `matched` pairs the lines by their indexes.
fn Lines.map_of(self, axis: Axis, matched: Pairing<Size>) -> LineMap {
  claim result.axis == axis and result.after.used == @new_lines

  var pairs = Pairing<Line>()
  for from, to in matched.forward { pairs.link(@old_lines[from], @new_lines[to]) }
  doubtful = Set.of(twins(@news, matched).map(index => @new_lines[index]))
  LineMap(axis, @old_lines, @new_lines, pairs, doubtful)
}

// Returns the paired lines that nothing tells apart from a line that was inserted near them, with
// no other old line in between. Any one of such twins could be the new line.
fn twins(news: [Profile], matched: Pairing<Size>) -> List<Size> {
  var found = List<Size>(), indexes = List.filled_by(news.size, index => Size(index))
  for _ in 0..2 {
    var inserted = Set<(u64, Readers)>()
    for index in indexes {
      key = (news[index].content, news[index].readers)
      if not matched.backward.has(index) {
        _ = inserted.add(key)
      } else if inserted.has(key) {
        found.push(index)
      } else if not inserted.is_empty() {
        inserted = Set()
      }
    }

    indexes.reverse()
  }

  found
}

// Pairs every sheet's lines along one axis afresh, and returns whether any pair changed.
fn Alignment.refine(edit self, before: Workbook, after: Workbook, axis: Axis) -> Bool {
  claim if axis is :rows or (old self).covers(after, :rows) { @covers(after, :rows) }

  sightings = @sightings(before, after, axis)
  var has_changed = false
  for old_sheet, new_sheet in copy @sheets.forward {
    lines = @lines_to_pair(before, after, old_sheet, new_sheet, axis, sightings[new_sheet])
    map = lines.map_of(axis, lines.guess(axis))
    is_settled = @lines(new_sheet, axis) is some(was) and was.pairing.forward == map.pairing.forward
    if not is_settled { has_changed = true }
    @maps[(new_sheet, axis)] = map
  }

  has_changed
}

// Guesses again at the lines of some maps that have no partner, and at the old ones that are loose.
fn Alignment.match_again(
  edit self,
  before: Workbook,
  after: Workbook,
  keys: Set<(Size, Axis)>,
  is_loose: fn((Size, Axis), Line, Profile) -> Bool,
) {
  claim if (old self).covers(after, :rows) { @covers(after, :rows) }

  for axis in Axis.all {
    if not keys.any(key => key.1 == axis) { continue }
    sightings = @sightings(before, after, axis)
    for old_sheet, sheet in copy @sheets.forward {
      if not keys.has((sheet, axis)) { continue }
      lines = @lines_to_pair(before, after, old_sheet, sheet, axis, sightings[sheet])
      var pairs = Pairing<Size>()
      for from, to in lines.indexes_of(@paired_lines(sheet, axis).pairing).forward {
        if not is_loose((sheet, axis), lines.old_lines[from], lines.olds[from]) {
          pairs.link(from, to)
        }
      }

      for from, to in matching.match_lines(lines.olds, lines.news, pairs).forward {
        pairs.link_if_free(from, to)
      }

      @maps[(sheet, axis)] = lines.map_of(axis, lines.without_trades(axis, pairs))
    }
  }
}
