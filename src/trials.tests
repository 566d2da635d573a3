// Compares a workbook with what the simulated colleague made of it, and knows the right answers.
import random { Rng }
import ./address { Axis }
import ./budgets
import ./colleague { Book, Labeling, Spot, Step, Term, Value }
import ./edits { Change, Copies }
import ./grids { copies_of_listings }
import ./warnings { Warning }
import ./workbook { Workbook }

// slow/seeds.sh tries many more.
pub const seeds = 300

pub const insertions: List<Step> = [:insert(:rows), :insert_blank_row, :insert(:columns)]
pub const shifts: List<Step> = insertions + [:move(:rows), :move(:columns)]
pub const fills: List<Step> = [:fill(:rows), :fill(:columns)]
pub const deletions: List<Step> = [:delete(:rows), :delete(:columns)]

pub const every_step: List<Step> = shifts
  + deletions
  + fills
  + [:copy_row, :cut_and_paste, :retype, :overwrite, :rewrite, :resize, :clear]

pub type Style = scattered | budget

pub data Trial { before: Book, after: Book, copies: Copies }

pub fn draw(edit rng: Rng, style: Style, labels: Labeling) -> Book {
  if style is :budget { budgets.draw(edit rng, labels) } else { Book.scattered(edit rng, labels) }
}

pub fn Trial.of(take before: Book, take after: Book) -> Trial {
  copies = copies_of_listings(before.listing(), after.listing())
  Trial { before, after, copies }
}

pub fn Trial.new(
  seed: Int,
  style: Style,
  labels: Labeling,
  steps: [Step],
  max_steps: Int = 6,
) -> Trial {
  var rng = random.new(seed)
  before = draw(edit rng, style, labels)
  Trial.editing(edit rng, before, steps, max_steps)
}

pub fn Trial.editing(edit rng: Rng, take before: Book, steps: [Step], max_steps: Int = 6) -> Trial {
  var after = before
  for _ in 0..rng.between(1, max_steps) { after.apply(edit rng, steps[rng.below(steps.size)]) }
  Trial.of(before, after)
}

// Moves one of two identical lines, which a formula reads, to anywhere on its sheet.
pub fn Trial.moving_a_double(seed: Int, style: Style, axis: Axis) -> Trial {
  var rng = random.new(seed)
  var before = draw(edit rng, style, :unique)
  id = before.add_doubles(edit rng, axis)
  var after = before
  after.edit_lines(0, axis, (edit lines) => {
    lines.retain(line => line != id)
    lines.insert(rng.between(1, lines.size), id)
  })

  Trial.of(before, after)
}

pub fn name_of(book: Workbook, id: Size) -> Text {
  place = book.cells[id].place
  "{book.sheet_names[place.sheet]}!{place.name()}"
}

// Returns the old cells that aren't paired with what they really became.
pub fn Trial.mispaired(self) -> List<Text> {
  var partners = Map<Text, Text>()
  for id in 0..@copies.before.cells.size {
    partners[name_of(@copies.before, id)] = name_of(@copies.after, @copies.new_id(id) else continue)
  }

  @before.cells.filter_map((spot, _) => {
    name = @before.name(spot)
    real: Text? = if @after.cells.has(spot) { @after.name(spot) } else { none }
    if partners.get(name) == real { none } else { name }
  })
}

pub fn Trial.changes(self) -> Map<Text, Change> {
  Map.of_pairs(edits.find_edits(@copies).filter_map(each => {
    :changed(change, _, id) = each else return none
    (name_of(@copies.after, id), change)
  }))
}

fn Trial.warnings_at(self, name: Str) -> List<Warning> {
  for id in 0..@copies.after.cells.size {
    if name_of(@copies.after, id) == name { return warnings.for_cell(@copies, id) }
  }

  panic("no such cell")
}

// What should be called changed, unless formulas were rewritten, resized or pasted.
pub fn Trial.real_changes(self) -> Map<Text, Change> {
  var changes = Map<Text, Change>()
  for spot, was in @before.cells {
    now = @after.cells.get(spot) else continue
    if was is not :formula(_, terms) {
      if now != was { changes[@after.name(spot)] = :input }
    } else if now is not :formula(_, _) {
      changes[@after.name(spot)] = :overwritten
    } else {
      for nth, term in terms {
        if @seems_edited(term, @after.terms_at(spot)[nth]) { changes[@after.name(spot)] = :logic }
      }
    }
  }

  changes
}

// Whether a range that didn't break seems to have been edited, though it only followed its cells.
pub fn Trial.has_traceless_move(self) -> Bool {
  @before.formula_spots().any(spot => {
    @before.terms_at(spot) is [was]
      and @after.terms_at(spot) is [now]
      and now is not :broken
      and @seems_edited(was, now)
  })
}

// Returns the formulas that followed an exchange of identical lines that left no trace. They're in
// such a line, point right at one, or have a range whose blank end it has crossed.
pub fn Trial.touched_by_exchange(self) -> Set<Text> {
  Set.of(
    @before.formula_spots()
      .filter(
        spot => Axis.all.any(axis => @lines_touching(spot, axis).any(id => @is_exchanged(axis, id)))
      )
      .map(spot => @after.name(spot))
  )
}

fn Trial.lines_touching(self, spot: Spot, axis: Axis) -> List<Int> {
  var lines: List<Int> = [spot.line(axis)]
  for term in @before.terms_at(spot) {
    (one, other) = @before.corners(term) else continue
    ends = [one.line(axis), other.line(axis)]
    lines.extend(ends)
    if ends.all(end => @before.is_used(axis, end)) { continue }
    (was, now) = (@before.between(axis, one, other), @after.between(axis, one, other))
    lines += was.filter(id => not now.has(id)) + now.filter(id => not was.has(id))
  }

  lines
}

fn Trial.is_exchanged(self, axis: Axis, id: Int) -> Bool {
  if not @survives(axis, id) { return false }
  doubles = @survivors(axis, @before.lines_with(axis, id))
    .filter(other => @before.are_identical(axis, id, other))
  doubles.any(other => @has_passed(axis, id, other)) and @can_all_have_stayed(axis, doubles)
}

fn Trial.has_passed(self, axis: Axis, id: Int, other: Int) -> Bool {
  (@before.position(axis, id) < @before.position(axis, other))
    != (@after.position(axis, id) < @after.position(axis, other))
}

// Whether some identical lines can be paired so that none of them has moved, in a history that has
// as few moves as any.
fn Trial.can_all_have_stayed(self, axis: Axis, doubles: [Int]) -> Bool {
  olds = @survivors(axis, @before.lines_with(axis, doubles[0]))
  news = @survivors(axis, @after.lines_with(axis, doubles[0]))

  // The most lines that can have stayed, of the first few in each copy, and how many are doubles.
  var most = List.filled(olds.size + 1, List.filled(news.size + 1, (0, 0)))
  for from, was in olds {
    for to, now in news {
      (stayed, of_doubles) = most[from][to]
      paired = if was == now or @before.are_identical(axis, was, now) {
        (stayed + 1, of_doubles + if doubles.has(was) { 1 } else { 0 })
      } else {
        (0, 0)
      }

      most[from + 1][to + 1] = max(paired, max(most[from][to + 1], most[from + 1][to]))
    }
  }

  most[olds.size][news.size].1 == doubles.size
}

// Whether a label has been deleted, and another like it is left.
pub fn Trial.has_deleted_a_namesake(self) -> Bool {
  @before.cells.any((spot, label) => {
    label is :text(_)
      and not @after.cells.has(spot)
      and @after.cells.any((_, other) => other == label)
  })
}

fn Trial.seems_edited(self, was: Term, now: Term) -> Bool {
  (old_one, old_other) = @before.corners(was) else panic("a first copy has nothing broken")
  (one, other) = @after.corners(now) else return true
  Axis.all.any(axis => {
    not (axis is :rows and was is :whole_column(_))
      and @left_no_trace(
        axis,
        @before.between(axis, old_one, old_other),
        @after.between(axis, one, other),
      )
  })
}

// Whether the lines that a range spanned became these by a history that looks just like an edit of
// the range. NOTES.md has the two kinds, which are called changed since an edit is likelier.
fn Trial.left_no_trace(self, axis: Axis, was: [Int], now: [Int]) -> Bool {
  ends = [was[0], was[was.size - 1]]
  if ends.all(end => @survives(axis, end)) { return false }

  // A blank end was moved, or a line was moved past it, and no line passed any other.
  (old_lines, new_lines) = (@survivors(axis, was), @survivors(axis, now))
  has_lost_an_end = ends.any(end => @before.is_used(axis, end) and not @survives(axis, end))
  is_in_order = @survivors(axis, @before.lines_with(axis, was[0]))
    == @survivors(axis, @after.lines_with(axis, now[0]))
  if is_in_order and not has_lost_an_end and old_lines != new_lines { return true }

  // None of its old lines is left in it, and other lines didn't just take their place.
  not old_lines.any(line => new_lines.has(line))
    and not @took_place_of(axis, ends[0], now[0])
    and not @took_place_of(axis, ends[1], now[now.size - 1])
}

pub fn Trial.survives(self, axis: Axis, id: Int) -> Bool {
  @before.is_used(axis, id) and @after.is_used(axis, id)
}

pub fn Trial.survivors(self, axis: Axis, lines: [Int]) -> List<Int> {
  lines.filter(id => @survives(axis, id))
}

fn Trial.took_place_of(self, axis: Axis, was: Int, now: Int) -> Bool {
  if @survives(axis, was) or @survives(axis, now) { return false }
  if not @before.is_used(axis, was) and not @after.is_used(axis, now) { return true }
  (old_lines, new_lines) = (@before.lines_with(axis, was), @after.lines_with(axis, now))
  (from, to) = (@before.position(axis, was), @after.position(axis, now))
  @survivors(axis, old_lines[..from]).last() == @survivors(axis, new_lines[..to]).last()
    or @survivors(axis, old_lines[from..]).first() == @survivors(axis, new_lines[to..]).first()
}

// Returns the sums of several rows that aren't flagged, though a new row touches their range.
pub fn Trial.missed_edges(self) -> List<Text> {
  var missed = List<Text>()
  for spot in @after.formula_spots() {
    [:range(one, other)] = @after.terms_at(spot) else continue
    rows = @after.between(:rows, one, other)
    is_new_table = not @before.cells.has(spot) and @survivors(:rows, rows).is_empty()
    if rows.size == 1 or is_new_table { continue }
    for (end, offset) in [(rows[0], -1), (rows[rows.size - 1], 1)] {
      row = @after.neighbor(:rows, end, offset) else continue
      is_own = row == spot.row and @after.between(:columns, one, other).has(spot.column)
      if is_own or @before.is_used(:rows, row) or not @after.is_used(:rows, row) { continue }
      is_flagged = @warnings_at(@after.name(spot)).any(warning => {
        warning.concern is :left_out(:rows, lines, :inserted | :duplicated)
          and lines.has(@after.position(:rows, row) + 1)
      })

      if not is_flagged { missed.push(@after.name(spot)) }
    }
  }

  missed
}

// Whether a line was deleted, and another inserted that's like it: neither has numbers, or both
// have formulas. NOTES.md lets the second be taken for the first, renamed.
pub fn Trial.may_seem_renamed(self) -> Bool {
  for sheet in 0..@after.sheets.size {
    for axis in Axis.all {
      (deleted, inserted) = (@unpaired(@before, sheet, axis), @unpaired(@after, sheet, axis))
      if deleted.any(has_no_numbers) and inserted.any(has_no_numbers) { return true }
      if deleted.any(has_formulas) and inserted.any(has_formulas) { return true }
    }
  }

  false
}

// Returns each deleted column with each new one that the listings show in its place. That's so if
// taking the two for one column leaves more columns in order, so that it needs no move.
fn Trial.replaced_columns(self) -> List<(Int, Int)> {
  var pairs = List<(Int, Int)>()
  for sheet in 0..@after.sheets.size {
    olds = @before.sheets[sheet].columns.filter(id => @before.is_used(:columns, id))
    news = @after.sheets[sheet].columns.filter(id => @after.is_used(:columns, id))
    for was in olds.filter(id => not news.has(id)) {
      for now in news.filter(id => not olds.has(id)) {
        renamed = olds.map(id => if id == was { now } else { id })
        if count_in_order(renamed, news) > count_in_order(olds, news) { pairs.push((was, now)) }
      }
    }
  }

  pairs
}

// The most lines that can have stayed in their places.
fn count_in_order(olds: [Int], news: [Int]) -> Int {
  var most = List.filled(olds.size + 1, List.filled(news.size + 1, 0))
  for from, was in olds {
    for to, now in news {
      most[from + 1][to + 1] = if was == now {
        most[from][to] + 1
      } else {
        max(most[from][to + 1], most[from + 1][to])
      }
    }
  }

  most[olds.size][news.size]
}

// Returns the cells of the new columns that the listings show in a deleted one's place.
pub fn Trial.cells_of_replacing_columns(self) -> List<Text> {
  replacing = @replaced_columns().map(((_, now)) => now)
  @after.cells.keys().filter(spot => replacing.has(spot.column)).map(spot => @after.name(spot))
}

// Returns the formulas whose range took in or lost old columns as its end was moved, where that end
// was then deleted and the listings show a new column in its place. If that one is taken for the
// end, no move has left a trace.
pub fn Trial.ranges_with_replaced_ends(self) -> List<Text> {
  replaced = @replaced_columns().map(((was, _)) => was)
  @before.formula_spots()
    .filter(spot => {
      ([:range(a, b)], [:range(c, d)]) =
        (@before.terms_at(spot), @after.terms_at(spot)) else return false
      (replaced.has(a.column) or replaced.has(b.column))
        and @survivors(:columns, @before.between(:columns, a, b))
          != @survivors(:columns, @after.between(:columns, c, d))
    })
    .map(spot => @after.name(spot))
}

test "only a column in a deleted one's place is let off" {
  var rng = random.new(1)
  var before = Book { labels: :unique }
  before.add_sheet("Data")
  for at in 1..=4 {
    column = before.insert_blank(0, :columns, at)
    before.add_label(edit rng, Spot { row: 0, column }, column)
  }

  // Column C is deleted.
  var after = before
  after.delete(:columns, before.sheets[0].columns[2])
  at = each(1..=4)
  column = after.insert_blank(0, :columns, at)
  after.add_label(edit rng, Spot { row: 0, column }, column)
  expect Trial.of(before, after).cells_of_replacing_columns().join(" ")
    == if at == 2 { "Data!C1" } else { "" }
}

fn has_no_numbers(line: List<Value>) -> Bool { not line.any(value => value is :number(_)) }
fn has_formulas(line: List<Value>) -> Bool { line.any(value => value is :formula(_, _)) }

// Returns what each line that's only in this copy holds, where it crosses lines that are in both.
fn Trial.unpaired(self, book: Book, sheet: Size, axis: Axis) -> List<List<Value>> {
  across = @survivors(axis.other(), book.sheets[sheet].lines(axis.other()))
  book.sheets[sheet].lines(axis)
    .filter(id => book.is_used(axis, id) and not @survives(axis, id))
    .map(id => {
      across.filter_map(
        line => copy book.cells.get(Spot { row: line, column: line }.with_line(axis, id))
      )
    })
}

// Whether a reference covers other old lines than it did, or is no longer a whole column.
pub fn Trial.reads_other_lines(self, was: Term, now: Term) -> Bool {
  if was is :whole_column(_) { return now != was }
  (old_one, old_other) = @before.corners(was) else panic("a first copy has nothing broken")
  (one, other) = @after.corners(now) else return true
  Axis.all.any(axis => {
    @survivors(axis, @before.between(axis, old_one, old_other))
      != @survivors(axis, @after.between(axis, one, other))
  })
}

// Whether a whole column became a range of all its used rows, and no row of its sheet has moved.
pub fn Trial.cuts_only_blanks_from_column(self, was: Term, now: Term) -> Bool {
  (:whole_column(_), :range(one, other)) = (was, now) else return false
  (old_one, old_other) = @before.corners(was) else panic("a first copy has nothing broken")
  rows = @after.lines_with(:rows, one.row).filter(row => @after.is_used(:rows, row))
  rows == @before.between(:rows, old_one, old_other).filter(row => @before.is_used(:rows, row))
    and rows.all(row => @before.position(:rows, row) == @after.position(:rows, row))
    and rows == @survivors(:rows, @after.between(:rows, one, other))
    and @survivors(:columns, @after.between(:columns, one, other)) == [old_one.column]
}

pub fn Trial.is_repointed(self, spot: Spot) -> Bool {
  @warnings_at(@after.name(spot)).any(warning => warning.concern is :repointed(:rows, _))
}
