// While a column has no partner, rows that differ only in that column look alike, and are paired
// blindly. So they get a second look once it turns out to have been renamed.
import ../address { Line }
import ../alignment { Renames }
import ../edits { Copies }
import ../pairing { Pairing }
import ./judging { listed_as_changed }
import ./line_profiles
import ./matching
import ./sheet_lines { Lines }

// A new row that's `flagged` for being left out of a range stays inserted, unless it holds just
// what an old one did.
pub fn rename_columns(edit copies: Copies, renames: Renames, flagged: Set<(Size, Line)>) {
  claim if (old copies).covers_rows() { copies.covers_rows() }

  blind = copy copies
  copies.alignment.add_renames(:columns, renames)

  // Where no row has come, gone or moved, any other pairing would need one to.
  doubted = Set.of(
    renames.keys().filter(sheet => copies.alignment.paired_lines(sheet, :rows).count_changes() > 0)
  )
  if doubted.is_empty() { return }

  // Rows of formulas are put right first, and then the rows that they read.
  var other = copy copies, changed = listed_as_changed(copies).size
  for _ in 0..2 {
    if changed == 0 or not match_look_alikes(edit other, blind, doubted, flagged) { return }

    count = listed_as_changed(other).size
    if count < changed {
      copies.alignment = copy other.alignment
      changed = count
    }
  }
}

// Only rows that looked the same in `blind` change partners. Returns whether any did.
fn match_look_alikes(
  edit copies: Copies,
  blind: Copies,
  doubted: Set<Size>,
  flagged: Set<(Size, Line)>,
) -> Bool {
  claim if (old copies).covers_rows() { copies.covers_rows() }

  sightings = line_profiles.sightings(copies, :rows)
  var has_changed = false
  for old_sheet, sheet in copy copies.alignment.sheets.forward {
    if not doubted.has(sheet) { continue }
    seen = Lines(blind, old_sheet, sheet, :rows, [])
    (olds, news) = (seen.olds.map(line => line.looks()), seen.news.map(line => line.looks()))
    repeated = repeated_in(olds).union(repeated_in(news))
    if repeated.is_empty() { continue }

    lines = Lines(copies, old_sheet, sheet, :rows, sightings[sheet])
    map = copies.alignment.paired_lines(sheet, :rows)
    current = lines.indexes_of(map.pairing)
    var pairs = Pairing<Size>()
    for from, to in current.forward {
      if olds[from] != news[to] or not repeated.has(olds[from]) { pairs.link(from, to) }
    }

    for from, to in matching.match_lines(lines.olds, lines.news, pairs).forward {
      if olds[from] == news[to] { pairs.link_if_free(from, to) }
    }

    for from, to in current.forward { pairs.link_if_free(from, to) }
    pairs = lines.without_trades(pairs)
    rows = lines.map_of(pairs)

    // A made-up move or deletion could excuse a formula that was edited.
    is_simple =
      pairs.forward.size >= current.forward.size and rows.count_changes() <= map.count_changes()
    hides_flag = pairs.forward.any((from, to) => {
      flagged.has((sheet, lines.new_lines[to]))
        and lines.olds[from].content != lines.news[to].content
    })

    if is_simple and not hides_flag {
      if rows.pairing.forward != map.pairing.forward { has_changed = true }
      copies.alignment.set_lines(sheet, map.with_pairs(rows.pairing, map.twins))
    }
  }

  has_changed
}

fn repeated_in(hashes: [u64]) -> Set<u64> {
  var seen = Set<u64>(), repeated = Set<u64>()
  for hash in hashes {
    if not seen.add(hash) { _ = repeated.add(hash) }
  }

  repeated
}
