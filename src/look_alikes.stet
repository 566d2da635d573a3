// While a column has no partner, rows that differ only in that column look alike, and are paired
// blindly. So they get a second look once it turns out to have been renamed.
part of alignment

// The new rows that are `flagged` for being left out of a range stay inserted.
pub fn Alignment.rename_columns(
  edit self,
  before: Workbook,
  after: Workbook,
  renames: Renames,
  flagged: Set<(Size, Line)>,
) {
  claim if (old self).covers(after, :rows) { @covers(after, :rows) }

  blind = copy self
  @add_renames(:columns, renames)
  var changed = @changed_formulas(before, after).size

  // Rows of formulas are put right first, and then the rows that they read.
  var other = copy self
  for _ in 0..2 {
    if changed == 0 { return }
    other.match_look_alikes(before, after, blind, renames, flagged)
    count = other.changed_formulas(before, after).size
    if count < changed {
      self = copy other
      changed = count
    }
  }
}

// Only rows that looked the same in `blind` change partners.
fn Alignment.match_look_alikes(
  edit self,
  before: Workbook,
  after: Workbook,
  blind: Alignment,
  renames: Renames,
  flagged: Set<(Size, Line)>,
) {
  claim if (old self).covers(after, :rows) { @covers(after, :rows) }

  sightings = @sightings(before, after, :rows)
  for old_sheet, sheet in copy @sheets.forward {
    if not renames.has(sheet) { continue }
    seen = blind.lines_to_pair(before, after, old_sheet, sheet, :rows, [])
    (olds, news) = (seen.olds.map(line => line.looks()), seen.news.map(line => line.looks()))
    repeated = repeated_in(olds).union(repeated_in(news))
    if repeated.is_empty() { continue }

    lines = @lines_to_pair(before, after, old_sheet, sheet, :rows, sightings[sheet])
    map = @paired_lines(sheet, :rows)
    current = lines.indexes_of(map.pairing)
    var pairs = Pairing<Size>()
    for from, to in current.forward {
      if olds[from] != news[to] or not repeated.has(olds[from]) { pairs.link(from, to) }
    }

    for from, to in matching.match_lines(lines.olds, lines.news, pairs).forward {
      if olds[from] == news[to] { pairs.link_if_free(from, to) }
    }

    for from, to in current.forward { pairs.link_if_free(from, to) }
    rows = lines.map_of(:rows, lines.with_repeats_in_place(:rows, pairs))

    // A made-up move or deletion could excuse a formula that was edited.
    is_simple = rows.pairing.forward.size >= current.forward.size and rows.moved.size <= map.moved.size
    if is_simple and not rows.pairing.backward.any((to, _) => flagged.has((sheet, to))) {
      @maps[(sheet, :rows)] = map.with_pairs(rows.pairing, map.twins)
    }
  }
}

fn repeated_in(hashes: [u64]) -> Set<u64> {
  var seen = Set<u64>(), repeated = Set<u64>()
  for hash in hashes {
    if not seen.add(hash) { _ = repeated.add(hash) }
  }

  repeated
}
