// What a row or a column is recognized by. Features are hashes, and a collision can only make an
// alignment worse, since cells are compared in full afterward.
import splitmix
import xxh
import ../workbook { Cell }

pub table Kind | weight: Int {
  text         | 10  // A label says more about which line this is than a few numbers do.
  number       | 3
  shape        | 2  // a formula's logic
  targets      | 2  // the cells that a formula reads
}

pub data Feature { kind: Kind, hash: u64 }

// What a cell holds, wherever it is and wherever its references point.
pub fn Feature.of(cell: Cell) -> Feature {
  match cell.content {
    :number(value) => Feature { kind: :number, hash: xxh.xxh64(value, 1) }
    :text(text) => Feature { kind: :text, hash: xxh.xxh64(text, 2) }
    :formula(parsed) => Feature { kind: :shape, hash: xxh.xxh64(parsed.shape, 3) }
  }
}

// Long lists are sorted faster by an Int, so this drops a bit for the hash to fit in one. Whatever
// searches or merges such a list has to go by this too.
pub fn sort_key(hash: u64) -> u64 { hash >> 1 }

pub fn mix(hash: u64, more: u64) -> u64 { splitmix.mix(splitmix.mix(hash) +% more +% 1) }

// Sums of hashes of the references that cover a line. Lines that the same formulas read have the
// same sums, and a line that none reads has zeros.
pub data Readers {
  ends: u64 = 0,    // those that start or end at it
  ranges: u64 = 0,  // those that cover several lines
}

pub fn Readers.all(self) -> u64 { @ends +% @ranges }

pub data Profile {
  features: List<Feature>,  // in the order of `sort_key`
  content: u64,             // a hash of all the features
  wording: u64,             // a hash of the text alone, which is 0 if there's none
  formulas: Int,
  readers: Readers,
  sources: u64 = 0,  // a hash of the wording of the other lines that its formulas point at
}

pub fn Profile.new(take features: List<Feature>, readers: Readers = Readers {}) -> Profile {
  features.sort_by_int(feature => Int(sort_key(feature.hash)))
  var content: u64 = 0, wording: u64 = 0
  for feature in features {
    content = content +% feature.hash
    if feature.kind is :text { wording = wording +% feature.hash }
  }

  formulas = features.count(feature => feature.kind is :shape)
  Profile { features, content, wording, formulas, readers }
}

// A hash of what the line holds, wherever its references point.
pub fn Profile.looks(self) -> u64 {
  var hash: u64 = 0
  for feature in @features {
    if feature.kind is not :targets { hash = hash +% feature.hash }
  }

  hash
}

pub fn Profile.count(self, kind: Kind) -> Int { @features.count(feature => feature.kind == kind) }

// Calls `visit` with each feature that both lines have.
pub fn Profile.each_shared(self, other: Profile, visit: fn(Feature)) {
  var mine = 0, theirs = 0
  while @features.get(mine) is some(one) and other.features.get(theirs) is some(another) {
    if one.hash == another.hash { visit(one) }
    if sort_key(one.hash) <= sort_key(another.hash) { mine += 1 }
    if sort_key(one.hash) >= sort_key(another.hash) { theirs += 1 }
  }
}

// How many lines of each copy have a feature, and the last line that was counted.
data Frequency { before: Int = 0, after: Int = 0, last_seen: Int = -1 }

// How common each feature is. The more lines have one, the less it says about any of them.
pub type Census { frequencies: Map<u64, Frequency> }

pub fn Census.new(before: [Profile], after: [Profile]) -> Census {
  var frequencies = Map<u64, Frequency>()
  for index in 0..before.size + after.size {
    is_old = index < before.size
    line = if is_old { before[index] } else { after[index - before.size] }
    for feature in line.features {
      edit frequency = frequencies.get_or_insert(feature.hash, Frequency {})
      if frequency.last_seen == index { continue }
      frequency.last_seen = index
      if is_old { frequency.before += 1 } else { frequency.after += 1 }
    }
  }

  Census { frequencies }
}

pub fn Census.lines_with(self, feature: Feature) -> Int {
  frequency =
    @frequencies.get(feature.hash) else panic("a census has the features of all its lines")
  max(frequency.before, frequency.after)
}

fn Census.weight(self, feature: Feature) -> Int {
  (feature.kind.weight * 1000).ceil_div(@lines_with(feature))
}

pub fn Census.total_weight(self, line: Profile) -> Int {
  line.features.sum(feature => @weight(feature))
}

// What two lines have in common.
pub data Likeness {
  weight: Int = 0,
  texts: Int = 0,
  numbers: Int = 0,
  has_unique_text: Bool = false,  // a text that no other line has, in either copy
}

pub fn Census.likeness(self, before: Profile, after: Profile) -> Likeness {
  var likeness = Likeness {}
  before.each_shared(after, feature => {
    likeness.weight += @weight(feature)
    if feature.kind is :number { likeness.numbers += 1 }
    if feature.kind is :text {
      likeness.texts += 1
      if @lines_with(feature) == 1 { likeness.has_unique_text = true }
    }
  })

  likeness
}
