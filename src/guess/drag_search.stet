// Decides which tables were dragged. Whole rows and columns can't take the cells of one line to two
// others, so the tables that would need them to are tried. Each try aligns the copies again, and
// most comparisons need none.
import ../address { Axis, Line, Place, Shift }
import ../alignment { Alignment, Version }
import ../drags { Drag, Drags }
import ../edits { Copies }
import ./effort { max_rounds }
import ./passes
import ./whereabouts { Sheet, Whereabouts }

// How many choices of tables are tried on one sheet.
const max_choices = 3

// Returns the copies as they're aligned with their dragged tables, or none if there aren't any.
pub fn align_dragged(copies: Copies) -> Copies? {
  claim if result is some(dragged) { dragged.covers_rows() }

  var searches =
    copies.alignment.sheets.forward.filter_map((sheet, _) => Search.start(copies, sheet))
  for _ in 0..max_rounds {
    searches.retain(search => not search.chosen.is_empty())
    if searches.is_empty() { break }
    dragged = passes.align_with_drags(copies, Drags(searches.map(search => search.drags())))
    var is_settled = true
    for edit search in searches {
      refused = search.refused_by(dragged)
      if refused.is_empty() { continue }
      search.choose_without(refused)
      is_settled = false
    }

    if is_settled { return dragged }
  }

  none
}

// One of a sheet's rows or columns, in one copy.
data LineId { version: Version, axis: Axis, line: Line }

// Some cells of a line are seen in `partner`, which is a line of the other copy.
data Pull { line: LineId, partner: Line }

fn pulls_along(axis: Axis, from: Place, to: Place) -> [Pull; 2] {
  (was, now) = (from.line(axis), to.line(axis))
  [
    Pull { line: LineId { version: :before, axis, line: was }, partner: now },
    Pull { line: LineId { version: :after, axis, line: now }, partner: was },
  ]
}

// Returns each table's pulls, on just the lines where some cell isn't seen at its line's partner.
fn pulls_in(sheet: Sheet, found: Whereabouts, alignment: Alignment) -> List<List<Pull>> {
  var doubted = Set<LineId>()
  for from, sighting in found.sightings {
    to = sighting else continue
    if sheet.partners[from] == to { continue }
    (was, now) = (sheet.olds[from].place, sheet.news[to].place)
    for axis in Axis.all {
      if alignment.paired_lines(now.sheet, axis).pairing.new_of(was.line(axis)) != now.line(axis) {
        doubted.extend(pulls_along(axis, was, now).list().map(pull => pull.line))
      }
    }
  }

  if doubted.is_empty() { return List.filled(found.tables.size, []) }
  found.tables.map(table => {
    var pulls = Set<Pull>()
    for from in table.cells {
      (was, now) = (sheet.olds[from].place, sheet.news[found.sightings[from] else continue].place)
      for axis in Axis.all {
        for pull in pulls_along(axis, was, now) {
          if doubted.has(pull.line) { _ = pulls.add(pull) }
        }
      }
    }

    pulls.keys()
  })
}

// Tables go by their indexes.
type Search {
  sheet: Sheet,
  found: Whereabouts,
  pulls: List<List<Pull>>,
  movers: Set<Size>,  // the tables that may have been dragged
  chosen: List<Size> = [],
  choices: Int = 0,
}

fn Search.start(copies: Copies, old_index: Size) -> Search? {
  sheet = Sheet(copies.before, copies.after, copies.alignment, old_index)

  // Unless cells were both added and removed, no pairing leaves fewer of those.
  if sheet.count_pairs() == min(sheet.olds.size, sheet.news.size) { return none }
  found = Whereabouts(sheet)
  var movers = Set<Size>()
  for index, table in found.tables {
    shift = found.shifts[index] else continue
    is_on_sheet = shift.area(table.area, sheet.index) is not none
    if table.texts.size >= 2 and shift != Shift {} and is_on_sheet { _ = movers.add(index) }
  }

  if movers.is_empty() { return none }
  pulls = pulls_in(sheet, found, copies.alignment)
  var search = Search { sheet, found, pulls, movers }
  search.choose_without([])
  search
}

fn Search.shift(self, table: Size) -> Shift { @found.shifts[table] else panic("it's a mover") }

fn Search.drag(self, index: Size) -> Drag {
  table = @found.tables[index]
  places = table.cells.map(from => @sheet.olds[from].place)
  Drag(table.area, @shift(index), @sheet.index, places)
}

fn Search.drags(self) -> List<Drag> { @chosen.map(table => @drag(table)) }

fn Search.choose_without(edit self, refused: [Size]) {
  for table in refused { _ = @movers.swap_remove(table) }
  @choices += 1
  var choice = @misfits()
  if choice.is_empty() and @lost_mover() is some(table) { choice.push(table) }
  if @choices > max_choices { choice.clear() }

  // Two that are seen in other places may still have cleared cells that would land on each other.
  var targets = Set<Place>()
  @chosen = choice.filter(table => {
    drag = @drag(table)
    drag.places.all(place => targets.add(drag.target(place)))
  })
}

// Returns the movers that can't have gone with whole lines, if the other tables did. Of two that
// only clash with each other, it's the smaller.
fn Search.misfits(self) -> List<Size> {
  var on_line = Map<LineId, Int>(), alike = Map<Pull, Int>(), allowed = Map<LineId, Set<Line>>()
  for table, pulls in @pulls {
    for pull in pulls {
      on_line.increment(pull.line)
      alike.increment(pull)
      if not @movers.has(table) {
        _ = allowed.get_or_insert(pull.line, Set()).add(pull.partner)
      }
    }
  }

  // A line that several tables have stayed in hasn't moved for the sake of a stray cell.
  for pull, count in alike {
    if count > 1 and pull.partner == pull.line.line and edit allowed.get(pull.line) is some(lines) {
      _ = lines.add(pull.partner)
    }
  }

  in_order = @movers.keys().sorted_by(
    table => (
      @pulls[table].sum(pull => on_line[pull.line] - alike[pull]),
      -@found.tables[table].cells.size,
      @shift(table).distance(),
    )
  )

  var misfits = List<Size>()
  for table in in_order {
    if @pulls[table].any(pull => allowed.get(pull.line)?.has(pull.partner) == false) {
      misfits.push(table)
      continue
    }

    for pull in @pulls[table] {
      _ = allowed.get_or_insert(pull.line, Set()).add(pull.partner)
    }
  }

  misfits
}

// Returns the smallest mover with a cell that's seen, though whole rows and columns have lost it.
fn Search.lost_mover(self) -> Size? {
  copy @movers.keys()
    .filter(
      table => @found.tables[table].cells.any(
        from => @sheet.partners[from] is none and @found.sightings[from] is not none
      )
    )
    .min_by(table => @found.tables[table].cells.size)
}

// Returns the chosen tables that weren't dragged after all, going by an alignment that takes them
// to have been.
fn Search.refused_by(self, copies: Copies) -> List<Size> {
  alignment = copies.alignment
  var landed = Map<Place, Size>()
  for table in @chosen {
    drag = @drag(table)
    for place in drag.places { landed[drag.target(place)] = table }
  }

  var on_others = Set<Size>(), pairs = 0
  for index, table in @found.tables {
    for from in table.cells {
      place = @sheet.olds[from].place
      if alignment.place_if_kept(place) is some(kept)
          and landed.get(kept) is some(other)
          and other != index {
        _ = on_others.add(other)
      }

      target = alignment.drags.cells.new_of(place) else alignment.new_place_by_lines(place)
      if target is some(each) and copies.after.id_at(each) is not none { pairs += 1 }
    }
  }

  if not on_others.is_empty() { return on_others.keys() }
  if pairs > @sheet.count_pairs() { [] } else { @chosen }
}
