// Works out each line's profile: what it holds and what reads it, as far as the guess can tell yet.
import ../address { Axis, Line, Span }
import ../alignment { Alignment, Version }
import ../edits { Copies }
import ../workbook { Cell }
import ./profile { Feature, Profile, Readers, mix }

// The lines that one reference covers in each copy of a formula.
pub data Sighting { hash: u64, before: Span, after: Span }

// Collects, for each new sheet, the references to it from formulas that have kept their shape.
pub fn sightings(copies: Copies, axis: Axis) -> List<List<Sighting>> {
  var sightings = List.filled(copies.after.sheet_names.size, List<Sighting>())
  for id, cell in copies.before.cells {
    if cell.references().is_empty() { continue }
    partner =
      copies.after.cell_at(copies.alignment.new_place(cell.place) else continue) else continue
    if not cell.looks_like(partner) { continue }
    for nth, (from, to) in copies.alignment.counterparts(cell, partner) {
      if copies.alignment.sheets.new_of(from.sheet) != to.sheet { continue }

      // A formula that reads its own line would only confirm the last round's guess.
      if from.sheet == cell.place.sheet and from.span(axis) == Span.of_line(cell.place.line(axis)) {
        continue
      }

      hash = mix(u64(id), u64(nth))
      sightings[to.sheet].push(Sighting { hash, before: from.span(axis), after: to.span(axis) })
    }
  }

  sightings
}

// Returns the readers of each of the lines, which are in order.
fn readers_of(lines: [Line], version: Version, sightings: [Sighting]) -> List<Readers> {
  // `steps` has the change in the sum of the ranges at each line.
  var ends = Map<Line, u64>(), steps = List.filled(lines.size + 1, u64(0))
  for Sighting { hash, before, after } in sightings {
    span = if version is :before { before } else { after }
    for end in [span.first, span.last] { add_hash(edit ends.get_or_insert(end, 0), hash) }
    if before.is_single() { continue }
    add_hash(edit steps[lines.partition_point(line => line < span.first)], hash)
    add_hash(edit steps[lines.partition_point(line => line <= span.last)], 0 -% hash)
  }

  var ranges: u64 = 0
  List.filled_by(lines.size, index => {
    add_hash(edit ranges, steps[index])
    Readers { ends: ends.get(lines[index]) else 0, ranges }
  })
}

fn add_hash(edit sum: u64, hash: u64) { sum = sum +% hash }

// Returns a sheet's lines that hold something, in order, and the profile of each.
pub fn profiles(
  alignment: Alignment,
  cells: [Cell],
  version: Version,
  axis: Axis,
  sightings: [Sighting],
) -> (List<Line>, List<Profile>) {
  claim every cell in cells { result.0.has(cell.place.line(axis)) }

  var features = Map<Line, List<Feature>>()
  for cell in cells {
    edit line = features.get_or_insert(cell.place.line(axis), [])

    // A cell in an inserted or deleted column says nothing about which row this is.
    across = shared_name(
      alignment,
      version,
      cell.place.sheet,
      axis.other(),
      cell.place.line(axis.other()),
    ) else continue
    feature = Feature.of(cell)
    hash = mix(feature.hash, across)
    line.push(Feature { ..feature, hash })
    if not cell.references().is_empty() {
      line.push(Feature { kind: :targets, hash: mix(hash, targets_hash(alignment, cell, version)) })
    }
  }

  lines = features.keys().sorted()
  readers = readers_of(lines, version, sightings)
  profiles = List.filled_by(lines.size, index => {
    Profile(features.swap_remove(lines[index]) else panic("each key comes once"), readers[index])
  })

  (lines, profiles)
}

// Until lines are paired, what a formula reads can only be named by its labels.
pub fn note_sources(cells: [Cell], axis: Axis, lines: [Line], edit profiles: [Profile]) {
  indexes = Map.of_pairs(List.filled_by(lines.size, index => (lines[index], index)))
  for cell in cells {
    own = cell.place.line(axis)
    for area in cell.areas() {
      span = area.span(axis)
      if area.sheet != cell.place.sheet or span.has(own) { continue }
      reader = indexes.get(own) else panic("the line holds this cell")
      for end in [span.first, span.last] {
        wording = profiles[indexes.get(end) else continue].wording
        add_hash(edit profiles[reader].sources, wording)
      }
    }
  }
}

fn shared_sheet(alignment: Alignment, version: Version, sheet: Size) -> Size? {
  if version is :before {
    alignment.sheets.new_of(sheet)
  } else if alignment.sheets.backward.has(sheet) {
    sheet
  } else {
    none
  }
}

// A number that a line and its partner share, or none if it has no partner. Until an axis has been
// aligned, all its lines share 0.
fn shared_name(
  alignment: Alignment,
  version: Version,
  sheet: Size,
  axis: Axis,
  line: Line,
) -> u64? {
  map = alignment.lines(try shared_sheet(alignment, version, sheet), axis) else return 0
  if version is :before { return u64(try map.pairing.new_of(line)) }
  if map.pairing.backward.has(line) { u64(line) } else { none }
}

// A hash of the cells that a formula reads, which is the same in both copies if it followed them.
fn targets_hash(alignment: Alignment, cell: Cell, version: Version) -> u64 {
  var hash: u64 = 0
  for area in cell.areas() {
    hash = mix(hash, u64(shared_sheet(alignment, version, area.sheet) else continue))
    for axis in Axis.all {
      // The ends are added up, since a move can swap them.
      var ends: u64 = 0
      for end in [area.span(axis).first, area.span(axis).last] {
        is_own_line = area.sheet == cell.place.sheet and end == cell.place.line(axis)
        name = if is_own_line {
          u64.max_value()
        } else {
          shared_name(alignment, version, area.sheet, axis, end) else 0
        }

        add_hash(edit ends, mix(name, 0))
      }

      hash = mix(hash, ends)
    }
  }

  hash
}
