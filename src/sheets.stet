// Pairs the sheets of two copies: by name, and then the renamed ones by what they hold.
import xxh
import ./formula
import ./matching
import ./pairing { Pairing }
import ./profile { Feature, Kind, Profile }
import ./workbook { Cell, Workbook }

// What a cell holds, wherever it is and wherever its references point.
pub fn feature_of(cell: Cell) -> Feature {
  match cell.content {
    :number(value) => Feature { kind: :number, hash: xxh.xxh64(value, 1) }
    :text(text) => Feature { kind: :text, hash: xxh.xxh64(text, 2) }
    :formula(parsed) => Feature { kind: :shape, hash: xxh.xxh64(parsed.shape, 3) }
  }
}

pub fn pair_sheets(before: Workbook, after: Workbook) -> Pairing<Size> {
  sheets = Sheets(before, after)
  sheets.with_renames(sheets.guess_renames())
}

// A count of cells: those on a sheet, or those that two sheets share.
data Tally { texts: Int = 0, numbers: Int = 0, formulas: Int = 0 }

fn Tally.add(edit self, kind: Kind, count: Int) {
  match kind {
    :text => @texts += count
    :number => @numbers += count
    :shape | :targets => @formulas += count
  }
}

fn Tally.values(self) -> Int { @texts + @numbers }
fn Tally.cells(self) -> Int { @values() + @formulas }

// Sharing a word such as "Total" isn't enough. They share half of their cells, or most labels.
fn are_alike(before: Tally, after: Tally, shared: Tally) -> Bool {
  2 * shared.cells() >= max(before.cells(), after.cells())
    or 2 * shared.texts > max(before.texts, after.texts)
}

// Whether a new sheet holds more than half of an old one's texts and numbers, whatever else it has.
fn holds_most(before: Tally, shared: Tally) -> Bool { 2 * shared.values() > before.values() }

// The sheets whose names are in just one copy.
data Strays { sheets: List<Size>, profiles: List<Profile>, tallies: List<Tally> }

fn Strays.new(book: Workbook, take sheets: List<Size>) -> Strays {
  profiles = sheets.map(sheet => Profile(book.cells_on(sheet).map(feature_of)))
  tallies = profiles.map(each => Tally {
    texts: each.count(:text),
    numbers: each.count(:number),
    formulas: each.formulas,
  })

  Strays { sheets, profiles, tallies }
}

// How many cells of one new stray have a feature.
data Holding { hash: u64, holder: Size, count: Int }

// Below, `from` and `to` are indexes among the old strays and among the new ones.
type Sheets {
  by_name: Pairing<Size>,
  olds: Strays,
  news: Strays,
  holdings: List<Holding>,  // sorted by hash
}

fn Sheets.new(before: Workbook, after: Workbook) -> Sheets {
  var by_name = Pairing<Size>(), free = formula.SheetIndex(), gone = List<Size>()
  for sheet, name in after.sheet_names { free[formula.sheet_key(name)] = sheet }
  for sheet, name in before.sheet_names {
    if before.sheet_names.size == 1 and after.sheet_names.size == 1 {
      by_name.link(0, 0)
    } else if free.swap_remove(formula.sheet_key(name)) is some(partner) {
      by_name.link(sheet, partner)
    } else {
      gone.push(sheet)
    }
  }

  news = Strays(after, if gone.is_empty() { [] } else { free.values().sorted() })
  var holdings = List<Holding>()
  for holder, each in news.profiles {
    for equal in each.features.chunks_by(feature => feature.hash) {
      holdings.push(Holding { hash: equal[0].hash, holder, count: equal.size })
    }
  }

  holdings.sort_by_int(holding => Int(holding.hash >> 1))
  Sheets { by_name, olds: Strays(before, gone), news, holdings }
}

// The pairs are in the old copy's order, so that a sheet is aligned alike under any name.
fn Sheets.with_renames(self, renames: Pairing<Size>) -> Pairing<Size> {
  all = @by_name.forward.map((from, to) => (from, to))
    + renames.forward.map((from, to) => (@olds.sheets[from], @news.sheets[to]))
  var pairs = Pairing<Size>()
  for (from, to) in all.sorted() { pairs.link(from, to) }
  pairs
}

// Goes by what the sheets hold.
fn Sheets.guess_renames(self) -> Pairing<Size> {
  var renames = Pairing<Size>()
  for from, to in matching.match_lines(@olds.profiles, @news.profiles).forward {
    (was, shared) = (@olds.tallies[from], @shared(from, to))
    if are_alike(was, @news.tallies[to], shared) or holds_most(was, shared) {
      renames.link(from, to)
    }
  }

  for from, was in @olds.tallies {
    if renames.forward.has(from) or not holds_most(was, @most_shared(from)) { continue }
    shared = @shared_with_each(from)
    holders = List
      .filled_by(shared.size, to => Size(to))
      .filter(to => not renames.backward.has(to) and holds_most(was, shared[to]))
    if holders.min_by(to => -shared[to].cells()) is some(to) { renames.link(from, to) }
  }

  renames
}

fn Sheets.shared(self, from: Size, to: Size) -> Tally {
  var shared = Tally {}
  @olds.profiles[from].each_shared(@news.profiles[to], feature => shared.add(feature.kind, 1))
  shared
}

// Returns what an old sheet shares with each new one.
fn Sheets.shared_with_each(self, from: Size) -> List<Tally> {
  var shared = List.filled(@news.sheets.size, Tally {})
  for equal in @olds.profiles[from].features.chunks_by(feature => feature.hash) {
    for Holding { holder, count, .. } in @holdings_of(equal[0]) {
      shared[holder].add(equal[0].kind, min(count, equal.size))
    }
  }

  shared
}

// No new sheet shares more than this with an old one. It saves comparing every two sheets.
fn Sheets.most_shared(self, from: Size) -> Tally {
  var shared = Tally {}
  for feature in @olds.profiles[from].features {
    if not @holdings_of(feature).is_empty() { shared.add(feature.kind, 1) }
  }

  shared
}

fn Sheets.holdings_of(self, feature: Feature) -> [Holding] {
  start = @holdings.partition_point(each => each.hash >> 1 < feature.hash >> 1)
  @holdings[start..@holdings.partition_point(each => each.hash >> 1 <= feature.hash >> 1)]
}
