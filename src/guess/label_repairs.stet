// Finds the lines that a guess takes for renamed though their labels are still on the sheet, and
// says how to give those back. Numbers play no part here.
import diff
import ../address { Axis, Line }
import ../line_map { LineMap }
import ../pairing { Pairing }
import ../workbook { Cell }

// The labels of one sheet's rows, or its columns, in each copy.
pub type LineLabels { before: Map<Line, Str>, after: Map<Line, Str> }

// As in the report, a line's label is its first text. But inserting, deleting or moving a column
// renames no row, so this goes by the old order of the lines that are paired `across`.
pub fn LineLabels.new(
  old_cells: [Cell],
  new_cells: [Cell],
  axis: Axis,
  across: Pairing<Line>,
) -> LineLabels {
  from old_cells, new_cells

  LineLabels {
    before: first_texts(old_cells, axis, line => across.new_of(line).map(_ => line)),
    after: first_texts(new_cells, axis, line => across.old_of(line)),
  }
}

fn first_texts(cells: [Cell], axis: Axis, rank_of: fn(Line) -> Line?) -> Map<Line, Str> {
  var labels = Map<Line, Str>(), ranks = Map<Line, Line>()
  for cell in cells {
    :text(text) = cell.content else continue
    (line, rank) = (cell.place.line(axis), rank_of(cell.place.line(axis.other())) else continue)
    if ranks.get(line) is some(best) and best < rank { continue }
    ranks[line] = rank
    labels[line] = text
  }

  labels
}

// Whether two lines have the same label, or neither has one.
pub fn LineLabels.agree(self, from: Line, to: Line) -> Bool { @before.get(from) == @after.get(to) }

fn LineLabels.is_kept(self, from: Line, partner: Line?) -> Bool {
  partner is some(to) and @before.has(from) and @agree(from, to)
}

// An old line's partner, before and after a repair.
pub data Relink { line: Line, was: Line?, now: Line? }

fn Relink.new(line: Line, guess: LineMap, target: LineMap) -> Relink {
  Relink { line, was: guess.pairing.new_of(line), now: target.pairing.new_of(line) }
}

// Some lines that have to change partners together, since each takes the last one's.
pub data Repair {
  relinks: List<Relink>,
  is_cheap: Bool = false,  // whether no more of its own lines seem inserted, deleted or moved
}

// Whether its lines still have the partners that it was made for.
pub fn Repair.fits(self, pairs: Pairing<Line>) -> Bool {
  @relinks.all(each => pairs.new_of(each.line) == each.was)
}

pub fn apply(repairs: [Repair], guess: LineMap) -> LineMap {
  claim result.axis == guess.axis and result.after.used == guess.after.used

  var pairs = copy guess.pairing
  for repair in repairs {
    for Relink { line, now, .. } in repair.relinks {
      if now is some(to) { pairs.relink(line, to) } else { pairs.unlink(line) }
    }
  }

  guess.with_pairs(pairs)
}

// Returns the repairs that are worth trying, best first. The cheap ones have no line in common.
pub fn find_repairs(guess: LineMap, labels: LineLabels) -> List<Repair> {
  strays = find_strays(guess, labels)
  if strays.is_empty() { return [] }
  var repairs = repairs_toward(by_label(guess, labels, keeps_pairs: true), guess, labels, strays)

  // Numbers may also have paired a line with the wrong one of several that have its label. But if
  // some of those must have moved, their numbers are all that there is to go by.
  in_order = by_label(guess, labels, keeps_pairs: false)
  afresh = repairs_toward(in_order, guess, labels, strays)
    .filter(repair => repair.relinks.all(each => not in_order.moved.has(each.line)))
  if apply(afresh, guess).count_changes() < apply(repairs, guess).count_changes() {
    repairs = afresh + repairs.map(repair => Repair { ..repair, is_cheap: false })
  }

  repairs += repairs.filter_map(with_loose_ends_joined)

  // Amid many coincidences, it may be that no part can be put right without the rest.
  if not afresh.is_empty() and in_order.moved.is_empty() {
    repairs.push(Repair { relinks: guess.before.used.map(line => Relink(line, guess, in_order)) })
  }

  repairs
}

// Returns the old lines that have lost a label which a new line has to spare.
fn find_strays(guess: LineMap, labels: LineLabels) -> List<Line> {
  var spare = Set<Str>()
  for to, label in labels.after {
    if not (guess.pairing.old_of(to) is some(from) and labels.agree(from, to)) {
      _ = spare.add(label)
    }
  }

  labels.before.filter_map((from, label) => {
    if spare.has(label) and not labels.is_kept(from, guess.pairing.new_of(from)) {
      from
    } else {
      none
    }
  })
}

// What a line is compared by: the new line of a pair that's to be kept, or else its label.
data Token { pair: Line? = none, label: Str? = none }

// Pairs as many labels as can stay in order, and then the ones that have moved.
fn by_label(guess: LineMap, labels: LineLabels, keeps_pairs: Bool) -> LineMap {
  (olds, news) = (guess.before.used, guess.after.used)
  var agreeing = Pairing<Line>()
  for from, to in guess.pairing.forward {
    if labels.agree(from, to) { agreeing.link(from, to) }
  }

  var pairs = if keeps_pairs { agreeing } else { Pairing<Line>() }
  old_tokens = olds.map(from => Token { pair: pairs.new_of(from), label: labels.before.get(from) })
  new_tokens = news.map(to => {
    Token { pair: if pairs.backward.has(to) { to } else { none }, label: labels.after.get(to) }
  })

  for change in diff.items(old_tokens, new_tokens) {
    if change is :same(from, to) { pairs.link_if_free(olds[from], news[to]) }
  }

  for from, to in agreeing.forward { pairs.link_if_free(from, to) }

  var spares = Map<Str, List<Line>>()
  for to in reverse news {
    if not pairs.backward.has(to) {
      spares.get_or_insert(labels.after.get(to) else continue, []).push(to)
    }
  }

  for from in olds {
    if pairs.forward.has(from) { continue }
    edit namesakes = spares.get(labels.before.get(from) else continue) else continue
    pairs.link(from, namesakes.pop() else continue)
  }

  guess.with_pairs(pairs)
}

// Splits the difference between two pairings into its separate parts, so that a real change in one
// place has no say in what's made of a coincidence in another.
fn repairs_toward(
  target: LineMap,
  guess: LineMap,
  labels: LineLabels,
  strays: [Line],
) -> List<Repair> {
  var repairs = List<Repair>(), seen = Set<Line>()
  for stray in strays {
    var relinks = List<Relink>(), pending: List<Line> = [stray]
    while pending.pop() is some(line) {
      if not seen.add(line) { continue }
      relink = Relink(line, guess, target)
      relinks.push(relink)
      if relink.was is some(to) and target.pairing.old_of(to) is some(heir) { pending.push(heir) }
      if relink.now is some(to) and guess.pairing.old_of(to) is some(owner) { pending.push(owner) }
    }

    if gives_labels_back(relinks, guess, labels) {
      extra = relinks.sum(each => cost_of(each.line, target) - cost_of(each.line, guess))
      repairs.push(Repair { relinks, is_cheap: extra <= 0 })
    }
  }

  repairs
}

// A line may have lost its label by being renamed, or by being deleted to make way for a namesake
// that moved. One that's only been deleted here and inserted there is left as it is.
fn gives_labels_back(relinks: [Relink], guess: LineMap, labels: LineLabels) -> Bool {
  pairs = relinks.filter_map(each => each.was.map(to => (each.line, to)))
  is_renamed = pairs.any(((from, to)) => not labels.agree(from, to))
  is_ousted = not pairs.is_empty() and pairs.all(((from, _)) => guess.moved.has(from))
  (is_renamed or is_ousted)
    and relinks.count(each => labels.is_kept(each.line, each.now))
      > relinks.count(each => labels.is_kept(each.line, each.was))
}

// An old line with no partner leaves a new one without, too.
fn cost_of(line: Line, map: LineMap) -> Int {
  if not map.pairing.forward.has(line) { 2 } else if map.moved.has(line) { 1 } else { 0 }
}

// A line that a repair leaves deleted may have been renamed, as the one that it leaves inserted.
fn with_loose_ends_joined(repair: Repair) -> Repair? {
  taken = Set.of(repair.relinks.filter_map(each => each.now))
  left = try repair.relinks.filter_map(each => each.was).first_where(to => not taken.has(to))
  var relinks = copy repair.relinks
  relinks[try relinks.find_where(each => each.now is none)].now = left
  Repair { relinks }
}
