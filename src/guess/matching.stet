// Guesses which old line is which new one, from the surest evidence down to the weakest. Lines are
// named here by their indexes in the two lists. A poor guess makes a report longer, but can't hide
// an edit.
import diff
import ../pairing { Pairing }
import ./profile { Census, Likeness, Profile }
import ./retyped_blocks

// A feature that more lines than this have doesn't suggest a partner.
const max_candidates = 8

// How many lines of each copy are weighed against each other at once, in a stretch that changed.
const window = 64

type Matcher { before: [Profile], after: [Profile], pairs: Pairing<Size> }

// Starts from the pairs that are `known`.
pub fn match_lines(
  before: [Profile],
  after: [Profile],
  take known: Pairing<Size> = Pairing.new(),
) -> Pairing<Size> {
  var matcher = Matcher { before, after, pairs: known }
  matcher.pair_unique(line => line.content)
  matcher.pair_unique(identity)
  matcher.pair_unique(line => profile.mix(line.content, line.readers.ends))

  // Subtotals all look alike until the lines that they add up have been paired.
  matcher.pair_unique(line => profile.mix(line.content, line.sources))
  matcher.pair_the_rest()
  retyped_blocks.prefer_edits(before, after, edit matcher.pairs)

  // That may have left a line without the partner that it had by coincidence.
  matcher.pair_the_rest()
  take matcher.pairs
}

fn Matcher.pair_the_rest(edit self) {
  if @is_done() { return }
  census = Census(@before, @after)
  @pair_mutual_favorites(census)
  @pair_equal_neighbors(identity)
  @pair_equal_anywhere(identity)
  @pair_equal_neighbors(line => line.content)
  @pair_mutual_favorites(census)
  @pair_similar_neighbors(census)
  @pair_equal_anywhere(line => line.content)
}

// Tells apart lines that hold the same things by the formulas that read them.
fn identity(line: Profile) -> u64 { profile.mix(line.content, line.readers.all()) }

fn Matcher.is_done(self) -> Bool { @pairs.forward.size == min(@before.size, @after.size) }

// Groups the unpaired lines by a key. A line with no features could be any line, so it's left out.
fn free_lines_by(
  lines: [Profile],
  partners: Map<Size, Size>,
  key: fn(Profile) -> u64,
) -> Map<u64, List<Size>> {
  var groups = Map<u64, List<Size>>()
  for index, line in lines {
    if partners.has(index) or line.features.is_empty() { continue }
    groups.get_or_insert(key(line), []).push(index)
  }

  groups
}

fn Matcher.each_equal_group(
  edit self,
  key: fn(Profile) -> u64,
  visit: fn(edit Pairing<Size>, [Size], [Size]),
) {
  new_groups = free_lines_by(@after, @pairs.backward, key)
  for shared, olds in free_lines_by(@before, @pairs.forward, key) {
    if new_groups.get(shared) is some(news) { visit(edit @pairs, olds, news) }
  }
}

fn Matcher.pair_unique(edit self, key: fn(Profile) -> u64) {
  @each_equal_group(key, (edit pairs, olds, news) => {
    if olds is [only_old] and news is [only_new] { pairs.link(only_old, only_new) }
  })
}

fn Matcher.pair_equal_anywhere(edit self, key: fn(Profile) -> u64) {
  @each_equal_group(key, (edit pairs, olds, news) => {
    for nth in 0..min(olds.size, news.size) { pairs.link(olds[nth], news[nth]) }
  })
}

// A line's best partner so far. It has none if two are equally good.
data Favorite { score: Int = 0, partner: Size? = none }

fn Favorite.consider(edit self, partner: Size, score: Int) {
  if score > @score {
    self = Favorite { score, partner }
  } else if score == @score {
    @partner = none
  }
}

// Pairs lines that are each other's best match, however far they moved.
fn Matcher.pair_mutual_favorites(edit self, census: Census) {
  var holders = Map<u64, List<Size>>()
  for index, line in @after {
    if @pairs.backward.has(index) { continue }
    for feature in line.features {
      if census.lines_with(feature) > max_candidates { continue }
      edit lines = holders.get_or_insert(feature.hash, [])
      if lines.last() != index { lines.push(index) }
    }
  }

  same_readers = @sole_matches(line => line.readers.all())
  same_ends = @sole_matches(line => line.readers.ends)
  var old_favorites = List.filled(@before.size, Favorite {})
  var new_favorites = List.filled(@after.size, Favorite {})
  for index, line in @before {
    if @pairs.forward.has(index) { continue }

    // If some formulas read just this line, and now read just one other, that's a candidate too.
    followed = same_readers.get(index)

    // So is one that they point right at, if it has the same label, as a subtotal that moved does.
    pointed_at = same_ends.get(index)

    var candidates = likeliest(line, holders)
    if followed is some(only) { candidates.push_unique(only) }
    if pointed_at is some(only) { candidates.push_unique(only) }

    for candidate in candidates {
      other = @after[candidate]
      likeness = census.likeness(line, other)
      is_followed = (followed == candidate and likeness.texts + likeness.numbers > 0)
        or (pointed_at == candidate and likeness.texts > 0)
      if is_followed or likeness.has_unique_text or is_mostly_same(census, line, other, likeness) {
        old_favorites[index].consider(candidate, score(line, other, likeness))
        new_favorites[candidate].consider(index, score(line, other, likeness))
      }
    }
  }

  for index, favorite in old_favorites {
    if favorite.partner is some(partner) and new_favorites[partner].partner == index {
      @pairs.link(index, partner)
    }
  }
}

// Returns the unpaired old lines that share a key with just one unpaired new line and no other old
// one, with that line. A key of 0 matches nothing.
fn Matcher.sole_matches(self, key: fn(Profile) -> u64) -> Map<Size, Size> {
  new_groups = free_lines_by(@after, @pairs.backward, key)
  var matches = Map<Size, Size>()
  for shared, olds in free_lines_by(@before, @pairs.forward, key) {
    if shared != 0 and olds is [from] and new_groups.get(shared) is some([to]) {
      matches[from] = to
    }
  }

  matches
}

// Returns the few lines that share the most rare features with this one.
fn likeliest(line: Profile, holders: Map<u64, List<Size>>) -> List<Size> {
  var shared = Map<Size, Int>()
  for feature in line.features {
    lines = holders.get(feature.hash) else continue
    for holder in lines { shared.get_or_insert(holder, 0) += feature.kind.weight }
  }

  shared.entry_list()
    .sorted_by(entry => -entry.value)
    .first_items(max_candidates)
    .map(entry => entry.key)
}

// Readers only break ties. If they could outweigh content, a formula that was pointed at another
// row would pass for one that followed a move.
fn score(before: Profile, after: Profile, likeness: Likeness) -> Int {
  var total = 1 + 8 * likeness.weight
  if before.readers.ends == after.readers.ends { total += 4 }
  if before.readers.ranges == after.readers.ranges { total += 2 }

  // Failing all else, a line with formulas is likelier to have become another with formulas.
  if before.formulas == after.formulas { total += 1 }
  total
}

fn is_mostly_same(census: Census, before: Profile, after: Profile, likeness: Likeness) -> Bool {
  2 * likeness.weight > max(census.total_weight(before), census.total_weight(after))
}

// Whether a line that stands where another stood is that line, edited, and not a replacement.
fn could_be_edit(census: Census, before: Profile, after: Profile, likeness: Likeness) -> Bool {
  if before.content == after.content or is_mostly_same(census, before, after, likeness) {
    return true
  }

  if before.features.is_empty() or after.features.is_empty() { return false }

  // A sum's last row may have been deleted, and another inserted just outside its range.
  if before.readers.ranges != after.readers.ranges { return false }
  is_relabeled = before.wording != 0 and after.wording != 0 and likeness.texts == 0
  not is_relabeled or 2 * likeness.numbers >= max(before.count(:number), after.count(:number))
}

// Unpaired lines that lead away from a pair, or from an end of the sheet, in each copy.
data Neighbors { olds: List<Size>, news: List<Size> }

fn free_lines_from(start: Int, step: Int, count: Size, partners: Map<Size, Size>) -> List<Size> {
  var lines = List<Size>(), index = start + step
  while 0 <= index < count and not partners.has(index) {
    lines.push(index)
    index += step
  }

  lines
}

// `step` is 1 for the lines after each pair, and -1 for those before it.
fn Matcher.neighbors(self, step: Int) -> List<Neighbors> {
  var starts = @pairs.forward.map((from, to) => (Int(from), Int(to)))
  starts.push(if step > 0 { (-1, -1) } else { (@before.size, @after.size) })
  starts.filter_map(((from, to)) => {
    olds = free_lines_from(from, step, @before.size, @pairs.forward)
    if olds.is_empty() { return none }
    Neighbors { olds, news: free_lines_from(to, step, @after.size, @pairs.backward) }
  })
}

fn Matcher.pair_equal_neighbors(edit self, key: fn(Profile) -> u64) {
  for step in [1, -1] {
    for Neighbors { olds, news } in @neighbors(step) {
      old_keys = olds.map(index => key(@before[index]))
      for change in diff.items(old_keys, news.map(index => key(@after[index]))) {
        if change is :same(from, to) { @pairs.link(olds[from], news[to]) }
      }
    }
  }
}

fn Matcher.pair_similar_neighbors(edit self, census: Census) {
  for step in [1, -1] {
    for Neighbors { olds, news } in @neighbors(step) {
      var old_start = 0, new_start = 0
      while old_start < olds.size and new_start < news.size {
        old_part = olds[old_start..].first_items(window)
        new_part = news[new_start..].first_items(window)
        found = best_in_order(old_part.size, new_part.size, (from, to) => {
          (line, other) = (@before[old_part[from]], @after[new_part[to]])
          likeness = census.likeness(line, other)
          if could_be_edit(census, line, other, likeness) {
            score(line, other, likeness)
          } else {
            0
          }
        })

        for (from, to) in found { @pairs.link(old_part[from], new_part[to]) }
        (old_last, new_last) = found.last() else (old_part.size - 1, new_part.size - 1)
        old_start += old_last + 1
        new_start += new_last + 1
      }
    }
  }
}

// Returns the pairs that score the most without crossing. Two items can't pair if they score 0.
fn best_in_order(
  old_count: Size,
  new_count: Size,
  score_of: fn(Int, Int) -> Int,
) -> List<(Int, Int)> {
  // best[from][to] is the most that the items from those positions on can score.
  var best = List.filled(old_count + 1, List.filled(new_count + 1, 0))
  for from in reverse 0..old_count {
    for to in reverse 0..new_count {
      skipping = max(best[from + 1][to], best[from][to + 1])
      best[from][to] = max(skipping, best[from + 1][to + 1] + score_of(from, to))
    }
  }

  var found = List<(Int, Int)>(), from = 0, to = 0
  while from < old_count and to < new_count {
    gain = score_of(from, to)
    if gain > 0 and best[from][to] == best[from + 1][to + 1] + gain {
      found.push((from, to))
      from += 1
      to += 1
    } else if best[from][to] == best[from + 1][to] {
      from += 1
    } else {
      to += 1
    }
  }

  found
}
