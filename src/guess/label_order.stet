// Takes a second look at lines with repeated labels, which the first guess pairs by their numbers.
// Retyped numbers can match by chance, and then lines seem to have moved or been renamed. If
// keeping the labels in order upsets fewer formulas, and is simpler in all, that's what happened.
import diff
import ../address { Axis, Line }
import ../edits { Copies }
import ../pairing { Pairing }
import ./effort { max_tries, min_tries }
import ./judging { Upsets, count_agreeing, count_upsets }
import ./line_profiles
import ./matching
import ./sheet_lines { Lines }

// What each part of a history costs, where a retyped cell costs 1.
const move_cost = 2
const upset_cost = 3

// How much a pairing leaves to be explained. Its cost only has a meaning beside another's.
data History { upsets: Upsets, cost: Int }

fn History.is_simpler_than(self, other: History) -> Bool {
  @upsets.changed <= other.upsets.changed and @upsets.all < other.upsets.all and @cost < other.cost
}

pub fn try_label_order(edit copies: Copies) {
  claim if (old copies).covers_rows() { copies.covers_rows() }

  var tries = max_tries(copies)
  if tries <= min_tries { return }
  var history = history_of(copies)
  for axis in Axis.all {
    if history.upsets.all == 0 { return }
    sightings = line_profiles.sightings(copies, axis)
    for old_sheet, new_sheet in copy copies.alignment.sheets.forward {
      if tries <= 0 { return }
      lines = Lines(copies, old_sheet, new_sheet, axis, sightings[new_sheet])
      guess = copy copies.alignment.paired_lines(new_sheet, axis)
      has_kept_labels = keeps_labels(lines, guess.pairing)
      if has_kept_labels and guess.moved.is_empty() { continue }
      tries -= 1
      in_order = lines.map_of(in_label_order(lines))

      // If every old label is accounted for, an inserted line stays one, and is flagged at an edge.
      claims_inserted = in_order.pairing.backward.any((to, _) => not guess.pairing.backward.has(to))
      if has_kept_labels and claims_inserted { continue }
      copies.alignment.set_lines(new_sheet, in_order)
      other = history_of(copies)
      if other.is_simpler_than(history) {
        history = other
      } else {
        copies.alignment.set_lines(new_sheet, guess)
      }
    }
  }
}

// Whether no old line has been deleted or renamed.
fn keeps_labels(lines: Lines, pairs: Pairing<Line>) -> Bool {
  pairs.forward.size == lines.olds.size
    and lines.indexes_of(pairs).forward
      .all((from, to) => lines.olds[from].wording == lines.news[to].wording)
}

// Pairs as many labels as can stay in order, and guesses the rest as usual.
fn in_label_order(lines: Lines) -> Pairing<Size> {
  var known = Pairing<Size>()
  for change in diff.items(
    lines.olds.map(line => line.wording),
    lines.news.map(line => line.wording),
  ) {
    if change is :same(from, to) and lines.olds[from].wording != 0 { known.link(from, to) }
  }

  lines.without_trades(matching.match_lines(lines.olds, lines.news, known))
}

// A false move between two departments changes no formula, but has their subtotals gain and lose
// lines. So this asks for a range's lines to be kept, and not just its ends.
fn history_of(copies: Copies) -> History {
  upsets = count_upsets(copies, :lines)
  var cost = upset_cost * upsets.all - count_agreeing(copies)
  for _, map in copies.alignment.maps { cost += move_cost * map.moved.size }
  History { upsets, cost }
}
