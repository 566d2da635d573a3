// Pairs one sheet's rows, or its columns, by their profiles. Several passes do that again as they
// learn more.
import ../address { Axis, Line }
import ../edits { Copies }
import ../line_map { LineMap }
import ../pairing { Pairing }
import ../workbook { Workbook }
import ./line_profiles { Sighting }
import ./matching
import ./profile { Profile, Readers }
import ./repeats
import ./signatures

// A sheet's rows, or its columns, that hold something in each copy, with the profile of each.
pub type Lines {
  pub readonly axis: Axis,
  before: Frozen<Workbook>,
  old_sheet: Size,
  pub readonly old_lines: List<Line>,
  pub readonly olds: List<Profile>,
  after: Frozen<Workbook>,
  new_sheet: Size,
  pub readonly new_lines: List<Line>,
  pub readonly news: List<Profile>,
}

pub spec fn has_all_lines(lines: [Line], book: Workbook, sheet: Size, axis: Axis) -> Bool {
  every cell in book.cells {
    if cell.place.sheet == sheet { lines.has(cell.place.line(axis)) }
  }
}

pub fn Lines.new(
  copies: Copies,
  old_sheet: Size,
  new_sheet: Size,
  axis: Axis,
  sightings: [Sighting],
) -> Lines {
  claim result.axis == axis and has_all_lines(result.new_lines, copies.after, new_sheet, axis)

  Copies { before, after, alignment } = copies
  (old_cells, new_cells) = (before.cells_on(old_sheet), after.cells_on(new_sheet))
  (old_lines, olds) = line_profiles.profiles(alignment, old_cells, :before, axis, sightings)
  (new_lines, news) = line_profiles.profiles(alignment, new_cells, :after, axis, sightings)
  var lines = Lines { axis, before, old_sheet, old_lines, olds, after, new_sheet, new_lines, news }
  if alignment.lines(new_sheet, axis) is none {
    line_profiles.note_sources(old_cells, axis, lines.old_lines, edit lines.olds)
    line_profiles.note_sources(new_cells, axis, lines.new_lines, edit lines.news)
  }

  lines
}

pub fn Lines.old_signatures(self) -> List<u64> {
  signatures.of_lines(@before.cells_on(@old_sheet), @axis, @old_lines)
}

fn Lines.new_signatures(self) -> List<u64> {
  signatures.of_lines(@after.cells_on(@new_sheet), @axis, @new_lines)
}

// Pairs the lines by their indexes.
fn Lines.guess(self) -> Pairing<Size> {
  first = matching.match_lines(@olds, @news)
  var put_back = Pairing<Size>()
  for from, to in @without_trades(first).forward {
    if first.new_of(from) != to { put_back.link(from, to) }
  }

  if put_back.forward.is_empty() { return first }

  // A line that was taken for its double may have led its neighbors astray.
  @without_trades(matching.match_lines(@olds, @news, put_back))
}

// Returns a guess in which identical lines haven't traded places.
pub fn Lines.without_trades(self, take guess: Pairing<Size>) -> Pairing<Size> {
  // Signatures take another pass over the cells, which most sheets can do without.
  partners = List.filled_by(@olds.size, from => guess.new_of(from)).filter_map(to => to)
  if partners.is_sorted() or (all_look_different(@olds) and all_look_different(@news)) {
    return guess
  }

  repeats.undo_trades(
    repeats.Side { profiles: @olds, signatures: @old_signatures() },
    repeats.Side { profiles: @news, signatures: @new_signatures() },
    guess,
  )
}

fn all_look_different(lines: [Profile]) -> Bool {
  Set.of(lines.map(line => line.looks())).size == lines.size
}

pub fn Lines.indexes_of(self, pairs: Pairing<Line>) -> Pairing<Size> {
  var indexes = Pairing<Size>()
  for from, to in pairs.forward {
    indexes.link(
      @old_lines.partition_point(line => line < from),
      @new_lines.partition_point(line => line < to),
    )
  }

  indexes
}

// `matched` pairs the lines by their indexes.
pub fn Lines.map_of(self, matched: Pairing<Size>) -> LineMap {
  claim result.axis == @axis and result.after.used == @new_lines

  var pairs = Pairing<Line>()
  for from, to in matched.forward { pairs.link(@old_lines[from], @new_lines[to]) }
  doubtful = Set.of(twins(@news, matched).map(index => @new_lines[index]))
  LineMap(@axis, @old_lines, @new_lines, pairs, doubtful)
}

// Returns the paired lines that nothing tells apart from a line that was inserted near them, with
// no other old line in between. Any one of such twins could be the new line.
fn twins(news: [Profile], matched: Pairing<Size>) -> List<Size> {
  var found = List<Size>(), indexes = List.filled_by(news.size, index => Size(index))
  for _ in 0..2 {
    var inserted = Set<(u64, Readers)>()
    for index in indexes {
      key = (news[index].content, news[index].readers)
      if not matched.backward.has(index) {
        _ = inserted.add(key)
      } else if inserted.has(key) {
        found.push(index)
      } else if not inserted.is_empty() {
        inserted = Set()
      }
    }

    indexes.reverse()
  }

  found
}

// Pairs every sheet's lines along one axis afresh, and returns whether any pair changed.
pub fn refine(edit copies: Copies, axis: Axis) -> Bool {
  claim if axis is :rows or (old copies).covers_rows() { copies.covers_rows() }

  sightings = line_profiles.sightings(copies, axis)
  var has_changed = false
  sheets = copy copies.alignment.sheets.forward
  for old_sheet, new_sheet in sheets {
    invariant if axis is :columns and (old copies).covers_rows() { copies.covers_rows() }
    invariant every from, sheet in sheets {
      _rest.has(from)
        or (copies.alignment.lines(sheet, axis) is some(done)
          and has_all_lines(done.after.used, copies.after, sheet, axis))
    }

    lines = Lines(copies, old_sheet, new_sheet, axis, sightings[new_sheet])
    map = lines.map_of(lines.guess())
    is_settled = copies.alignment.lines(new_sheet, axis) is some(was)
      and was.pairing.forward == map.pairing.forward
    if not is_settled { has_changed = true }
    copies.alignment.set_lines(new_sheet, map)
  }

  has_changed
}

// Guesses again at the lines of some maps that have no partner, and at the old ones that are loose.
pub fn match_again(
  edit copies: Copies,
  keys: Set<(Size, Axis)>,
  is_loose: fn((Size, Axis), Line, Profile) -> Bool,
) {
  claim if (old copies).covers_rows() { copies.covers_rows() }

  for axis in Axis.all {
    if not keys.any(key => key.1 == axis) { continue }
    sightings = line_profiles.sightings(copies, axis)
    for old_sheet, sheet in copy copies.alignment.sheets.forward {
      if not keys.has((sheet, axis)) { continue }
      lines = Lines(copies, old_sheet, sheet, axis, sightings[sheet])
      var pairs = Pairing<Size>()
      for from, to in lines.indexes_of(copies.alignment.paired_lines(sheet, axis).pairing).forward {
        if not is_loose((sheet, axis), lines.old_lines[from], lines.olds[from]) {
          pairs.link(from, to)
        }
      }

      for from, to in matching.match_lines(lines.olds, lines.news, pairs).forward {
        pairs.link_if_free(from, to)
      }

      copies.alignment.set_lines(sheet, lines.map_of(lines.without_trades(pairs)))
    }
  }
}
