// How one sheet's rows, or its columns, correspond between the copies, and what that does to a
// reference. Only lines that hold something are paired, since blank ones can't be told apart.
import ./address { Area, Axis, Line, Span }
import ./pairing { Pairing, stayed_put }

// A line that's in both copies. A run is a longest series of these that are neighbors in both, if
// blank, inserted and deleted lines are ignored. So only a move breaks a run.
pub data Survivor { line: Line, partner: Line, run_end: Size = 0 }

const block_size = 256

// The lines of one copy, in order.
pub type Side {
  pub readonly used: List<Line>,
  survivors: List<Survivor>,
  blocks: List<Span>,  // the span of the partners of each `block_size` survivors
}
  claim @used.is_sorted()
  claim is_in_order(@survivors)
  claim every index in 0..@survivors.size { starts_run(@survivors, index) }
  claim every index, survivor in @survivors {
    @blocks.get(index / block_size) is some(block) and block.has(survivor.partner)
  }

spec fn is_in_order(survivors: [Survivor]) -> Bool {
  every later in 0..survivors.size {
    every index in 0..later { survivors[index].line <= survivors[later].line }
  }
}

// From this survivor to the end of its run, the partners are in order too.
spec fn starts_run(survivors: [Survivor], start: Int) -> Bool {
  first = survivors.get(start) else return false
  start < first.run_end <= survivors.size and every later in start..first.run_end {
    every index in start..later { survivors[index].partner <= survivors[later].partner }
  }
}

// Whether the survivors are just these pairs.
spec fn are_pairs(survivors: [Survivor], partners: Map<Line, Line>) -> Bool {
  (every survivor in survivors { partners.get(survivor.line) == survivor.partner })
    and every line, _ in partners {
      any survivor in survivors { survivor.line == line }
    }
}

pub type LineMap {
  pub readonly axis: Axis,
  pub readonly pairing: Pairing<Line>,
  pub readonly before: Side,
  pub readonly after: Side,
  // The fewest old lines that must have been moved. The other survivors only shifted.
  pub readonly moved: Set<Line>,
  // New lines that have a partner, but might have been inserted in place of a twin beside them.
  pub readonly twins: Set<Line>,
  is_still: Bool,
}
  claim @is_still == @is_unchanged()
  claim are_pairs(@before.survivors, @pairing.forward)
  claim are_pairs(@after.survivors, @pairing.backward)

// The lists have the lines that hold something in each copy, in order.
pub fn LineMap.new(
  axis: Axis,
  take before: List<Line>,
  take after: List<Line>,
  take pairing: Pairing<Line>,
  take twins: Set<Line> = Set(),
) -> LineMap {
  claim result.axis == axis and result.after.used == old after

  old_side = Side(before, pairing.forward)
  new_side = Side(after, pairing.backward)
  var moved = Set<Line>()
  for index, has_stayed in stayed_put(old_side.survivors.map(each => Int(each.partner))) {
    if not has_stayed { _ = moved.add(old_side.survivors[index].line) }
  }

  is_still = moved.is_empty()
    and pairing.forward.all((line, partner) => line == partner)
    and old_side.used.all(line => pairing.forward.has(line))
    and new_side.used.all(line => pairing.backward.has(line))
  LineMap { axis, pairing, before: old_side, after: new_side, moved, twins, is_still }
}

// The same lines, paired another way.
pub fn LineMap.with_pairs(
  self,
  take pairs: Pairing<Line>,
  take twins: Set<Line> = Set(),
) -> LineMap {
  claim result.axis == @axis and result.after.used == @after.used

  LineMap(@axis, @before.used, @after.used, pairs, twins)
}

// Some deleted lines, and those that were inserted in their place. Both lists are in order.
pub data Replacement { olds: List<Line>, news: List<Line> = [] }

// Lines are in the same place if they're between the same two lines that haven't moved.
pub fn LineMap.replacements(self) -> List<Replacement> {
  // Each is filed under the nearest such line before it, as numbered in the old copy.
  var places = Map<Line?, Replacement>(), anchor: Line? = none
  for line in @before.used {
    if not @pairing.forward.has(line) {
      places.get_or_insert(anchor, Replacement { olds: [] }).olds.push(line)
    } else if not @moved.has(line) {
      anchor = line
    }
  }

  anchor = none
  for line in @after.used {
    if @pairing.old_of(line) is some(partner) {
      if not @moved.has(partner) { anchor = partner }
    } else if edit places.get(anchor) is some(place) {
      place.news.push(line)
    }
  }

  places.values().filter(place => not place.news.is_empty())
}

pub fn LineMap.uses_same_lines(self) -> Bool { @before.used == @after.used }

// Pairs each line with the one that has its number. Both copies have to use the same lines.
pub fn LineMap.unmoved(self) -> LineMap {
  claim result.axis == @axis and result.after.used == @after.used

  var pairs = Pairing<Line>()
  for line in @before.used { pairs.link(line, line) }
  @with_pairs(pairs)
}

// Counts the lines that were inserted, deleted or moved.
pub fn LineMap.count_changes(self) -> Int {
  @before.used.size + @after.used.size - 2 * @pairing.forward.size + @moved.size
}

fn Side.new(take used: List<Line>, partners: Map<Line, Line>) -> Side {
  require used.is_sorted()
  claim are_pairs(result.survivors, partners) and result.used == old used

  var survivors = partners.map((line, partner) => Survivor { line, partner })
  survivors.sort_by_int(survivor => survivor.line)
  mark_runs(edit survivors)
  blocks = List.filled_by(survivors.size.ceil_div(block_size), block => {
    span_of_partners(survivors[block * block_size..min((block + 1) * block_size, survivors.size)])
  })

  Side { used, survivors, blocks }
}

fn mark_runs(edit survivors: List<Survivor>) {
  claim survivors.size == (old survivors).size
  claim every index, was in old survivors {
    survivors[index].line == was.line and survivors[index].partner == was.partner
  }

  claim every index in 0..survivors.size { starts_run(survivors, index) }

  ordered = survivors.map(survivor => survivor.partner).sorted()
  for index in reverse 0..survivors.size {
    following = ordered.get(ordered.partition_point(line => line <= survivors[index].partner))
    survivors[index].run_end = if survivors.get(index + 1) is some(next)
        and next.partner == following {
      next.run_end
    } else {
      index + 1
    }
  }
}

fn span_of_partners(block: [Survivor]) -> Span {
  claim every each in block { result.has(each.partner) }

  var span = Span.of_line(block[0].partner)
  for each in block {
    span = Span { first: min(span.first, each.partner), last: max(span.last, each.partner) }
  }

  span
}

pub fn Side.is_blank(self, line: Line) -> Bool {
  claim result == not @used.has(line)

  @used.get(@used.partition_point(each => each < line)) != line
}

// Counts the survivors that come before a line.
fn Side.rank(self, line: Int) -> Size {
  claim result <= @survivors.size
  claim every index, survivor in @survivors { (index < result) == (survivor.line < line) }

  @survivors.partition_point(each => each.line < line)
}

// Return the nearest survivor on either side of a line, apart from the line itself.
pub fn Side.survivor_before(self, line: Int) -> Survivor? {
  claim if result is some(found) { @survivors.has(found) and found.line < line }
  claim every each in @survivors {
    if each.line < line { result is some(found) and each.line <= found.line }
  }

  @survivors.get(@rank(line) - 1)
}

pub fn Side.survivor_after(self, line: Int) -> Survivor? {
  claim if result is some(found) { @survivors.has(found) and found.line > line }
  claim every each in @survivors {
    if each.line > line { result is some(found) and each.line >= found.line }
  }

  @survivors.get(@rank(line + 1))
}

// Return how far a line is from the nearest survivor. Above the first, that's the top of the sheet.
fn Side.gap_before(self, line: Line) -> Int { line - (@survivor_before(line)?.line else 0) }
fn Side.gap_after(self, line: Line) -> Int? { (try @survivor_after(line)).line - line }

// Returns the span from the first to the last line that holds something, strictly between two
// lines.
pub fn Side.used_between(self, low: Int, high: Int) -> Span? {
  claim every line in @used {
    if low < line < high { result is some(span) and span.has(line) }
  }

  claim if result is some(span) {
    low < span.first and span.last < high and @used.has(span.first)
  }

  first = try @used.get(@used.partition_point(line => line <= low))
  if first >= high { return none }
  Span.between(first, @used[@used.partition_point(line => line < high) - 1])
}

fn Side.blanks_between(self, low: Line, high: Line) -> Int {
  used = @used.partition_point(line => line < high) - @used.partition_point(line => line <= low)
  high - low - 1 - used
}

// Return the farthest line on one side of another that holds something, and has at most so many
// blank ones between them. If there's none, it's the line itself.
pub fn Side.first_within(self, blanks: Int, line: Line) -> Line {
  count = @used.partition_point(each => each < line and @blanks_between(each, line) > blanks)
  min(@used.get(count) else line, line)
}

pub fn Side.last_within(self, blanks: Int, line: Line) -> Line {
  count = @used.partition_point(each => each <= line or @blanks_between(line, each) <= blanks)
  max(@used.get(count - 1) else line, line)
}

fn Side.survivors_in(self, span: Span) -> [Survivor] {
  @survivors[@rank(span.first)..@rank(span.last + 1)]
}

// Returns the nearest survivors outside and inside each edge of a span. The second is only inside
// the span if that has any.
pub fn Side.edges(self, span: Span) -> [(Survivor?, Survivor?); 2] {
  [
    (@survivor_before(span.first), @survivor_after(span.first - 1)),
    (@survivor_after(span.last), @survivor_before(span.last + 1)),
  ]
}

// Whether an edge of a span parts two lines of one run, which a span of the other copy both has.
fn Side.cuts_run(self, span: Span, other: Span) -> Bool {
  @edges(span).any(edge => {
    edge is (some(outside), some(inside))
      and span.has(inside.line)
      and outside.run_end == inside.run_end
      and other.has(outside.partner)
      and other.has(inside.partner)
  })
}

// Returns the first `limit` stretches of survivors in a span whose partners aren't in `other`. This
// skips whole runs and blocks, so that a long column of running totals doesn't take quadratic time.
fn Side.strays(self, span: Span, other: Span, limit: Size) -> List<Span> {
  claim if limit > 0 {
    result.is_empty() == every each in @survivors {
      if span.has(each.line) { other.has(each.partner) }
    }
  }

  var strays = List<Span>(), start = @rank(span.first)
  end = @rank(span.last + 1)
  while start < end and strays.size < limit {
    invariant start >= @rank(span.first)
    invariant if strays.is_empty() {
      every index in @rank(span.first)..min(start, end) { other.has(@survivors[index].partner) }
    } else {
      any index in @rank(span.first)..end { not other.has(@survivors[index].partner) }
    }

    block = @blocks[start / block_size]
    if other.has(block.first) and other.has(block.last) {
      start = (start / block_size + 1) * block_size
      continue
    }

    run = @survivors[start..min(@survivors[start].run_end, end)]
    low = run.partition_point(each => each.partner < other.first)
    high = run.partition_point(each => each.partner <= other.last)
    if low > 0 { strays.push(Span.between(run[0].line, run[low - 1].line)) }
    if high < run.size {
      strays.push(Span.between(run[high].line, run[run.size - 1].line))
    }

    start += run.size
  }

  strays.truncate(limit)
  strays
}

// Returns the first `limit` stretches of old lines that were in a range, and are outside it now.
pub fn LineMap.lost(self, before: Span, after: Span, limit: Size) -> List<Span> {
  claim if limit > 0 {
    result.is_empty() == every line, partner in @pairing.forward {
      if before.has(line) { after.has(partner) }
    }
  }

  @before.strays(before, after, limit)
}

// The same for those that were outside it, and are in it now. They're numbered as in the new copy.
pub fn LineMap.gained(self, before: Span, after: Span, limit: Size) -> List<Span> {
  claim if limit > 0 {
    result.is_empty() == every line, partner in @pairing.backward {
      if after.has(line) { before.has(partner) }
    }
  }

  @after.strays(after, before, limit)
}

// Whether two spans have just the same lines, of those that are in both copies.
pub spec fn LineMap.has_same_lines(self, before: Span, after: Span) -> Bool {
  every line, partner in @pairing.forward { before.has(line) == after.has(partner) }
}

pub spec fn LineMap.has_same_layout(self, before: Span, after: Span) -> Bool {
  before.last - before.first == after.last - after.first
    and every line, partner in @pairing.forward {
      if before.has(line) { line - before.first == partner - after.first }
    }
}

// Whether both copies use just the same lines, each at its old number.
pub spec fn LineMap.is_unchanged(self) -> Bool {
  @moved.is_empty()
    and (every line, partner in @pairing.forward { line == partner })
    and (every line in @before.used { @pairing.forward.has(line) })
    and every line in @after.used { @pairing.backward.has(line) }
}

// Whether a reference has changed only in which blank lines it reads, though no line has moved.
pub fn LineMap.differs_in_blanks(self, before: Span, after: Span) -> Bool {
  claim result == (@is_unchanged() and before != after and @has_same_lines(before, after))

  @is_still
    and before != after
    and @lost(before, after, 1).is_empty()
    and @gained(before, after, 1).is_empty()
}

// Whether moving, inserting and deleting lines explains why a reference that spanned `before` now
// spans `after`. If not, somebody pointed it somewhere else.
pub fn LineMap.follows(self, before: Span, after: Span) -> Bool {
  // A range such as B:B has no ends that could move, so it follows only by staying whole.
  claim if before.first == 1 and before.last == @axis.last_line { result == (after == before) }

  // Any other reference whose ends went where their lines went has followed them.
  claim if not before.is_whole(@axis)
      and @pairing.new_of(before.first) is some(first)
      and @pairing.new_of(before.last) is some(last) {
    if after.first == min(first, last) and after.last == max(first, last) { result }
  }

  // The harm: a reference to one line that now points at any other line never passes.
  claim if before.first == before.last and @pairing.new_of(before.first) is some(partner) {
    if after.first != partner or after.last != partner { not result }
  }

  // Nor does a range that stopped short of the sheet's end become whole, unless its ends went
  // there.
  claim if after.first == 1 and after.last == @axis.last_line and before.last != after.last {
    result == (@moved_ends(before) == after)
  }

  // Only a move can bring an old line into a range, or take one out. So where there was none, a
  // range that has done so was edited, unless its ends took it there, or it has lost one of them.
  claim if @moved.is_empty()
      and not before.is_whole(@axis)
      and @moved_ends(before) != after
      and every end in [before.first, before.last] {
        @pairing.forward.has(end) or not @before.used.has(end)
      } {
    if not @has_same_lines(before, after) { not result }
  }

  // The harm: where the lines are as they were, no edit of a reference passes for a move.
  claim if @is_unchanged() { result == (after == before) }

  claim if result and before.is_single() { after.is_single() and @has_same_lines(before, after) }

  if before.is_whole(@axis) { after == before } else { @follows_ends(before, after) }
}

// The same for an area's lines. No move makes an open range stop short of the sheet's end, or takes
// any other range there.
pub fn LineMap.follows_area(self, before: Area, after: Area) -> Bool {
  claim if @is_unchanged() { result == (after.span(@axis) == before.span(@axis)) }
  claim if result and before.span(@axis).is_single() {
    @has_same_lines(before.span(@axis), after.span(@axis))
  }

  (from, to) = (before.span(@axis), after.span(@axis))
  if before.open_axis == @axis { return to.last == from.last and @follows_ends(from, to) }
  (after.open_axis != @axis or to.last == from.last) and @follows(from, to)
}

fn LineMap.follows_ends(self, before: Span, after: Span) -> Bool {
  if @is_still { return after == before }
  if @moved_ends(before) == after { return true }

  // B2:B1048576 can become whole, since an end on the sheet's last line may stick there.
  if after.is_whole(@axis) and before.last != after.last { return false }
  if before.is_single() {
    return after.is_single() and @stands_in(before.first, after.first)
  }

  if @was_resized(before, after) { return false }
  if not @before.survivors_in(before).any(each => after.has(each.partner)) {
    return @stands_in(before.first, after.first) or @stands_in(before.last, after.last)
  }

  if @may_have_moved(before) and @fits_end(before.first, after) and @fits_end(before.last, after) {
    return true
  }

  // A range also survives a sort, or the departure of an end. A move takes whole runs in or out of
  // it, whereas resizing it by hand cuts through one.
  not @before.cuts_run(before, after) and not @after.cuts_run(after, before)
}

// Whether somebody resized a range: it takes in or gives up lines in a way that nothing else
// accounts for.
fn LineMap.was_resized(self, before: Span, after: Span) -> Bool {
  claim if not @may_have_moved(before) and not @has_same_lines(before, after) { result }

  if not @may_have_moved(before) {
    if not @lost(before, after, 1).is_empty() { return true }
    if not @gained(before, after, 1).is_empty() { return true }
  }

  // A sort sends a range's blank lines to its edge, which brings its old ends closer together.
  ends = @moved_ends(before) else return false
  if ends.count() < before.count() { return false }

  // Blank lines can only have been inserted where the gap to the next survivor has grown.
  took_blanks_above = after.first < ends.first
    and @after.used_between(after.first - 1, ends.first) is none
    and @after.gap_before(ends.first) <= @before.gap_before(before.first)
  took_blanks_below = ends.last < after.last
    and @after.used_between(ends.last, after.last + 1) is none
    and not has_grown(@before.gap_after(before.last), @after.gap_after(ends.last))
  took_blanks_above or took_blanks_below
}

fn has_grown(before: Int?, after: Int?) -> Bool {
  before is some(was) and after is some(now) and now > was
}

// Whether a move might have taken an end of the range somewhere. One that's gone leaves no trace.
fn LineMap.may_have_moved(self, before: Span) -> Bool {
  not @moved.is_empty() or @is_deleted(before.first) or @is_deleted(before.last)
}

pub fn LineMap.is_deleted(self, line: Line) -> Bool {
  not @pairing.forward.has(line) and not @before.is_blank(line)
}

// Whether one old end of a range fits the new range. There's no telling where a deleted line went
// first, or whether a blank one went along with some move, so those fit any range.
pub fn LineMap.fits_end(self, end: Line, after: Span) -> Bool {
  partner = @pairing.new_of(end) else return true
  partner == after.first or partner == after.last
}

// Where a span's ends are now, if both survived.
pub fn LineMap.moved_ends(self, before: Span) -> Span? {
  Span.between(try @pairing.new_of(before.first), try @pairing.new_of(before.last))
}

// Whether a span of the new copy has any line that's in the old one too.
pub fn LineMap.has_old_lines(self, after: Span) -> Bool {
  claim result == any line, _ in @pairing.backward { after.has(line) }

  @after.survivor_after(after.first - 1) is some(next) and next.line <= after.last
}

// Whether an old line is in a span of the new copy. One that's gone goes by its neighbors.
pub fn LineMap.would_be_in(self, line: Line, after: Span) -> Bool {
  if @pairing.new_of(line) is some(partner) { return after.has(partner) }
  (@before.survivor_before(line) is some(above) and after.first <= above.partner < after.last)
    or (@before.survivor_after(line) is some(below) and after.first < below.partner <= after.last)
}

// Returns an old line's partner, or else where it would be if it had only been cleared. That's none
// if its neighbors have closed up.
pub fn LineMap.line_if_kept(self, line: Line) -> Line? {
  if @pairing.new_of(line) is some(partner) { return partner }
  above = @before.survivor_before(line)
  shift = (above?.partner else 0) - (above?.line else 0)
  if @before.survivor_after(line) is some(below) and below.partner - below.line < shift {
    return none
  }

  Line.of(line + shift)
}

// Returns where a span of the new copy was: around its survivors, with as much room on each side.
pub fn LineMap.old_extent(self, after: Span) -> Span? {
  inside = @after.survivors_in(after)
  (above, below) = ((try inside.first()).line - after.first, after.last - (try inside.last()).line)
  partners = span_of_partners(inside)
  Span.between(max(partners.first - above, 1), min(partners.last + below, @axis.last_line))
}

// Whether each survivor in a span is as far from the span's start as it was.
pub fn LineMap.keeps_positions(self, before: Span, after: Span) -> Bool {
  claim result == every line, partner in @pairing.forward {
    if before.has(line) { line - before.first == partner - after.first }
  }

  @before.survivors_in(before).all(each => each.line - before.first == each.partner - after.first)
}

// Whether two lines that have no partners could be the same line: both are blank, or it was filled
// in, cleared or typed over where it stood.
fn LineMap.stands_in(self, before: Line, after: Line) -> Bool {
  if not @pairing.are_free(before, after) { return false }
  if @before.is_blank(before) and @after.is_blank(after) { return true }

  // It's enough that the neighbors on one side match.
  @before.survivor_before(before)?.partner == @after.survivor_before(after)?.line
    or @before.survivor_after(before)?.partner == @after.survivor_after(after)?.line
}

// Whether an old span had lines that held something, and they've all been deleted.
pub fn LineMap.has_lost_all(self, before: Span) -> Bool {
  @before.used_between(before.first - 1, before.last + 1) is not none
    and @before.survivors_in(before).is_empty()
}
