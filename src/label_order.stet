// Takes a second look at lines with repeated labels, which the first guess pairs by their numbers.
// Retyped numbers can match by chance, and then lines seem to have moved or been renamed. If
// keeping the labels in order upsets fewer formulas, and is simpler in all, that's what happened.
part of alignment

import diff
import ./edges

// What each part of a history costs, where a retyped cell costs 1.
const move_cost = 2
const upset_cost = 3

// How much a pairing leaves to be explained.
data Account {
  changed: Int = 0,  // formulas
  upset: Int = 0,    // those, and the ones with a range that has other old lines, or was extended
  cost: Int = 0,     // This only has a meaning beside another pairing's.
}

fn Account.is_simpler_than(self, other: Account) -> Bool {
  @changed <= other.changed and @upset < other.upset and @cost < other.cost
}

fn Alignment.try_label_order(edit self, before: Workbook, after: Workbook) {
  claim if (old self).covers(after, :rows) { @covers(after, :rows) }

  var tries = max_tries(before, after)
  if tries <= min_tries { return }
  var account = @account(before, after)
  for axis in Axis.all {
    if account.upset == 0 { return }
    sightings = @sightings(before, after, axis)
    for old_sheet, new_sheet in copy @sheets.forward {
      if tries <= 0 { return }
      lines = @lines_to_pair(before, after, old_sheet, new_sheet, axis, sightings[new_sheet])
      guess = copy (@lines(new_sheet, axis) else panic("every paired sheet is aligned"))
      has_kept_labels = lines.keeps_labels(guess.pairing)
      if has_kept_labels and guess.moved.is_empty() { continue }
      tries -= 1
      in_order = lines.map_of(axis, lines.in_label_order(axis))

      // If every old label is accounted for, an inserted line stays one, and is flagged at an edge.
      claims_inserted = in_order.pairing.backward.any((to, _) => not guess.pairing.backward.has(to))
      if has_kept_labels and claims_inserted { continue }
      @maps[(new_sheet, axis)] = in_order
      other = @account(before, after)
      if other.is_simpler_than(account) {
        account = other
      } else {
        @maps[(new_sheet, axis)] = guess
      }
    }
  }
}

// Whether no old line has been deleted or renamed.
fn Lines.keeps_labels(self, pairs: Pairing<Line>) -> Bool {
  pairs.forward.size == @olds.size
    and @indexes_of(pairs).forward.all((from, to) => @olds[from].wording == @news[to].wording)
}

// Pairs as many labels as can stay in order, and guesses the rest as usual.
fn Lines.in_label_order(self, axis: Axis) -> Pairing<Size> {
  var known = Pairing<Size>()
  for change in diff.items(@olds.map(line => line.wording), @news.map(line => line.wording)) {
    if change is :same(from, to) and @olds[from].wording != 0 { known.link(from, to) }
  }

  @without_trades(axis, matching.match_lines(@olds, @news, known))
}

fn Alignment.account(self, before: Workbook, after: Workbook) -> Account {
  var account = Account {}
  for cell in before.cells {
    if not cell.has_logic() { continue }
    partner = @unchanged_partner(cell, after)
    if partner is none { account.changed += 1 }
    if not (partner is some(now) and @has_kept_lines(cell, now)) { account.upset += 1 }
  }

  account.cost = upset_cost * account.upset - @count_agreeing(before, after)
  for _, map in @maps { account.cost += move_cost * map.moved.size }
  account
}

// Whether each reference of an unchanged formula has the old lines that it had, and wasn't
// extended.
fn Alignment.has_kept_lines(self, was: Cell, now: Cell) -> Bool {
  for (before, after) in @counterparts(was, now) {
    for axis in Axis.all {
      map = @lines(after.sheet, axis) else panic("the reference has followed its sheet")
      (from, to) = (before.span(axis), after.span(axis))
      drift = map.lost(from, to, 1) + map.gained(from, to, 1) + edges.stretched_over(map, from, to)
      if not drift.is_empty() { return false }
    }
  }

  true
}
