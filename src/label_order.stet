// Takes a second look at lines with repeated labels, which the first guess pairs by their numbers.
// Retyped numbers can match by chance, and then lines seem to have moved or been renamed. If
// keeping the labels in order upsets fewer formulas, and is simpler in all, that's what happened.
part of alignment

import diff

// What each part of a history costs, where a retyped cell costs 1.
const move_cost = 2
const upset_cost = 3

// How much a pairing leaves to be explained. Its cost only has a meaning beside another's.
data History { upsets: Upsets, cost: Int }

fn History.is_simpler_than(self, other: History) -> Bool {
  @upsets.changed <= other.upsets.changed and @upsets.all < other.upsets.all and @cost < other.cost
}

fn Alignment.try_label_order(edit self, before: Workbook, after: Workbook) {
  claim if (old self).covers(after, :rows) { @covers(after, :rows) }

  var tries = max_tries(before, after)
  if tries <= min_tries { return }
  var history = @history(before, after)
  for axis in Axis.all {
    if history.upsets.all == 0 { return }
    sightings = @sightings(before, after, axis)
    for old_sheet, new_sheet in copy @sheets.forward {
      if tries <= 0 { return }
      lines = @lines_to_pair(before, after, old_sheet, new_sheet, axis, sightings[new_sheet])
      guess = copy (@lines(new_sheet, axis) else panic("every paired sheet is aligned"))
      has_kept_labels = lines.keeps_labels(guess.pairing)
      if has_kept_labels and guess.moved.is_empty() { continue }
      tries -= 1
      in_order = lines.map_of(axis, lines.in_label_order(axis))

      // If every old label is accounted for, an inserted line stays one, and is flagged at an edge.
      claims_inserted = in_order.pairing.backward.any((to, _) => not guess.pairing.backward.has(to))
      if has_kept_labels and claims_inserted { continue }
      @maps[(new_sheet, axis)] = in_order
      other = @history(before, after)
      if other.is_simpler_than(history) {
        history = other
      } else {
        @maps[(new_sheet, axis)] = guess
      }
    }
  }
}

// Whether no old line has been deleted or renamed.
fn Lines.keeps_labels(self, pairs: Pairing<Line>) -> Bool {
  pairs.forward.size == @olds.size
    and @indexes_of(pairs).forward.all((from, to) => @olds[from].wording == @news[to].wording)
}

// Pairs as many labels as can stay in order, and guesses the rest as usual.
fn Lines.in_label_order(self, axis: Axis) -> Pairing<Size> {
  var known = Pairing<Size>()
  for change in diff.items(@olds.map(line => line.wording), @news.map(line => line.wording)) {
    if change is :same(from, to) and @olds[from].wording != 0 { known.link(from, to) }
  }

  @without_trades(axis, matching.match_lines(@olds, @news, known))
}

// A false move between two departments changes no formula, but has their subtotals gain and lose
// lines. So this asks for a range's lines to be kept, and not just its ends.
fn Alignment.history(self, before: Workbook, after: Workbook) -> History {
  upsets = @count_upsets(before, after, :lines)
  var cost = upset_cost * upsets.all - @count_agreeing(before, after)
  for _, map in @maps { cost += move_cost * map.moved.size }
  History { upsets, cost }
}
