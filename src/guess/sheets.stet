// Pairs the sheets of two copies: by name, and then the renamed ones by what they hold, and by
// the formulas that followed them.
import ../formula
import ../pairing { Pairing }
import ../workbook { Cell, Workbook }
import ./matching
import ./profile { Feature, Kind, Profile, sort_key }

// A count of cells: those on a sheet, or those that two sheets share.
data CellCounts { texts: Int = 0, numbers: Int = 0, formulas: Int = 0 }

fn CellCounts.add(edit self, kind: Kind, count: Int) {
  match kind {
    :text => @texts += count
    :number => @numbers += count
    :shape | :targets => @formulas += count
  }
}

fn CellCounts.values(self) -> Int { @texts + @numbers }
fn CellCounts.cells(self) -> Int { @values() + @formulas }

// Sharing a word such as "Total" isn't enough. They share half of their cells, or most labels.
fn are_alike(before: CellCounts, after: CellCounts, shared: CellCounts) -> Bool {
  2 * shared.cells() >= max(before.cells(), after.cells())
    or 2 * shared.texts > max(before.texts, after.texts)
}

// Whether a new sheet holds more than half of an old one's texts and numbers, whatever else it has.
fn holds_most(before: CellCounts, shared: CellCounts) -> Bool {
  2 * shared.values() > before.values()
}

fn could_be_renamed(before: CellCounts, after: CellCounts, shared: CellCounts) -> Bool {
  are_alike(before, after, shared) or holds_most(before, shared)
}

// The sheets whose names are in just one copy, in order.
data Strays { sheets: List<Size>, profiles: List<Profile>, counts: List<CellCounts> }

fn Strays.new(book: Workbook, take sheets: List<Size>) -> Strays {
  profiles = sheets.map(sheet => Profile(book.cells_on(sheet).map(Feature.of)))
  counts = profiles.map(each => CellCounts {
    texts: each.count(:text),
    numbers: each.count(:number),
    formulas: each.formulas,
  })

  Strays { sheets, profiles, counts }
}

// Returns those from one sheet of the workbook to another.
fn Strays.within(self, first: Size, last: Size) -> [Size] {
  start = @sheets.partition_point(sheet => sheet < first)
  @sheets[start..@sheets.partition_point(sheet => sheet <= last)]
}

// How many cells of one new stray have a feature.
data Holding { hash: u64, holder: Size, count: Int }

// Some formulas on the old sheet `home`, with the sheets that they read in each copy. Each pair is
// the first and last sheet of a reference.
pub data Ballot { home: Size, was: List<(Size, Size)>, now: List<(Size, Size)>, count: Int }

fn Ballot.is_for(self, sheet: Size) -> Bool { @now.any(((first, last)) => first <= sheet <= last) }

// Below, `from` and `to` are indexes among the old strays and among the new ones.
pub type Sheets {
  by_name: Pairing<Size>,
  olds: Strays,
  news: Strays,
  holdings: List<Holding>,               // in the order of `sort_key`
  guess: Pairing<Size> = Pairing.new(),  // the renames, going just by what the sheets hold
}

pub fn Sheets.new(before: Workbook, after: Workbook) -> Sheets {
  var by_name = Pairing<Size>(), free = formula.SheetIndex(), gone = List<Size>()
  for sheet, name in after.sheet_names { free[formula.sheet_key(name)] = sheet }
  for sheet, name in before.sheet_names {
    if before.sheet_names.size == 1 and after.sheet_names.size == 1 {
      by_name.link(0, 0)
    } else if free.swap_remove(formula.sheet_key(name)) is some(partner) {
      by_name.link(sheet, partner)
    } else {
      gone.push(sheet)
    }
  }

  news = Strays(after, if gone.is_empty() { [] } else { free.values().sorted() })
  var holdings = List<Holding>()
  for holder, each in news.profiles {
    for equal in each.features.chunks_by(feature => feature.hash) {
      holdings.push(Holding { hash: equal[0].hash, holder, count: equal.size })
    }
  }

  holdings.sort_by_int(holding => Int(sort_key(holding.hash)))
  var sheets = Sheets { by_name, olds: Strays(before, gone), news, holdings }
  sheets.guess = sheets.with_the_rest(Pairing())
  sheets
}

// Whether a cell reads another sheet whose name is gone.
pub fn Sheets.is_voter(self, cell: Cell) -> Bool {
  cell.references().any(reference => {
    @olds.within(reference.area.sheet, reference.last_sheet())
      .any(sheet => sheet != cell.place.sheet)
  })
}

// Whether any old sheet could have been renamed to another than the guess.
pub fn Sheets.are_in_doubt(self) -> Bool {
  for from in 0..@olds.sheets.size {
    if not @rivals(from).is_empty() { return true }
  }

  false
}

// The pairs are in the old copy's order, so that a sheet is aligned alike under any name.
pub fn Sheets.pair(self, ballots: [Ballot]) -> Pairing<Size> {
  all = @by_name.forward.map((from, to) => (from, to))
    + @renames(ballots).forward.map((from, to) => (@olds.sheets[from], @news.sheets[to]))
  var pairs = Pairing<Size>()
  for (from, to) in all.sorted() { pairs.link(from, to) }
  pairs
}

data Winner { from: Size, to: Size, votes: Int }

fn Sheets.renames(self, ballots: [Ballot]) -> Pairing<Size> {
  var by_sheet = Map<Size, List<read Ballot>>()
  for ballot in ballots {
    var sheets = Set<Size>()
    for (first, last) in ballot.was { sheets.extend(@olds.within(first, last)) }
    for sheet in sheets {
      if sheet != ballot.home { by_sheet.get_or_insert(sheet, []).push(ballot) }
    }
  }

  var winners = List<Winner>()
  for from, sheet in @olds.sheets {
    if @winner(from, by_sheet.get(sheet) else continue) is some(winner) { winners.push(winner) }
  }

  if winners.all(each => @guess.new_of(each.from) == each.to) { return @guess }

  // Two old sheets may want the same new one.
  winners.sort_by(each => (-each.votes, @guess.new_of(each.from) != each.to))
  var renames = Pairing<Size>()
  for Winner { from, to, .. } in winners { renames.link_if_free(from, to) }
  for from, to in @guess.forward { renames.link_if_free(from, to) }
  @with_the_rest(renames)
}

// Of the sheets that an old one could have been renamed to, returns the one that most of its
// readers read now. On a tie, it goes by what they hold.
fn Sheets.winner(self, from: Size, ballots: [read Ballot]) -> Winner? {
  guessed = @guess.new_of(from).map(to => Winner { from, to, votes: @votes(to, ballots) })
  if guessed?.votes == ballots.sum(ballot => ballot.count) { return guessed }
  ahead = @rivals(from)
    .map(to => Winner { from, to, votes: @votes(to, ballots) })
    .filter(each => each.votes > (guessed?.votes else 0) and not @is_only_pasted(from, each.to))
    .sorted_by(each => -each.votes)
  for tied in ahead.chunks_by(each => each.votes) {
    profiles = tied.map(each => @news.profiles[each.to])
    if matching.match_lines(@olds.profiles[from..from + 1], profiles).new_of(0) is some(nth) {
      return tied[nth]
    }

    if @best_holder(from, tied.map(each => each.to)) is some(to) { return Winner { ..tied[0], to } }
  }

  if guessed?.votes == 0 { none } else { guessed }
}

fn Sheets.votes(self, to: Size, ballots: [read Ballot]) -> Int {
  ballots.sum(ballot => if ballot.is_for(@news.sheets[to]) { ballot.count } else { 0 })
}

// Whether a new sheet is much like another old one, and only took in this one's cells.
fn Sheets.is_only_pasted(self, from: Size, to: Size) -> Bool {
  @guess.old_of(to) is some(owner) and @are_alike(owner, to) and not @are_alike(from, to)
}

// Adds the renames that show in what the sheets hold.
fn Sheets.with_the_rest(self, take renames: Pairing<Size>) -> Pairing<Size> {
  for from, to in matching.match_lines(@olds.profiles, @news.profiles, renames).forward {
    if could_be_renamed(@olds.counts[from], @news.counts[to], @shared(from, to)) {
      renames.link_if_free(from, to)
    }
  }

  for from in 0..@olds.sheets.size {
    if renames.forward.has(from) { continue }
    free = @rivals(from).filter(to => not renames.backward.has(to))
    if @best_holder(from, free) is some(to) { renames.link(from, to) }
  }

  renames
}

// Of some new sheets that hold most of an old one, returns the first that shares the most with it.
fn Sheets.best_holder(self, from: Size, sheets: [Size]) -> Size? {
  holders = sheets
    .map(to => (to, @shared(from, to)))
    .filter(((_, shared)) => holds_most(@olds.counts[from], shared))
  (try holders.min_by(((_, shared)) => -shared.cells())).0
}

fn Sheets.are_alike(self, from: Size, to: Size) -> Bool {
  are_alike(@olds.counts[from], @news.counts[to], @shared(from, to))
}

fn Sheets.shared(self, from: Size, to: Size) -> CellCounts {
  var shared = CellCounts {}
  @olds.profiles[from].each_shared(@news.profiles[to], feature => shared.add(feature.kind, 1))
  shared
}

// Returns the sheets that share enough with an old one to be it, apart from the guess.
fn Sheets.rivals(self, from: Size) -> List<Size> {
  (was, features, guessed) =
    (@olds.counts[from], @olds.profiles[from].features, @guess.new_of(from))

  // If all of them together don't share enough, there's no need to try each.
  var at_most = CellCounts {}
  for feature in features {
    if @holdings_of(feature).any(each => each.holder != guessed) { at_most.add(feature.kind, 1) }
  }

  if not could_be_renamed(was, CellCounts {}, at_most) { return [] }
  var shared = List.filled(@news.sheets.size, CellCounts {})
  for equal in features.chunks_by(feature => feature.hash) {
    for Holding { holder, count, .. } in @holdings_of(equal[0]) {
      shared[holder].add(equal[0].kind, min(count, equal.size))
    }
  }

  List
    .filled_by(shared.size, to => Size(to))
    .filter(to => to != guessed and could_be_renamed(was, @news.counts[to], shared[to]))
}

fn Sheets.holdings_of(self, feature: Feature) -> [Holding] {
  key = sort_key(feature.hash)
  start = @holdings.partition_point(each => sort_key(each.hash) < key)
  @holdings[start..@holdings.partition_point(each => sort_key(each.hash) <= key)]
}
