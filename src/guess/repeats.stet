// Keeps identical lines in their places. Nothing in the listings can show that they traded places,
// so pairing them by the formulas that read them would let any edit of those pass for a move. Lines
// are named here by their indexes.
import diff
import ../pairing { Pairing, stayed_put }
import ./profile { Profile }

// One copy's lines. Those with the same signature are identical.
pub data Side { profiles: [Profile], signatures: List<u64> }

// Returns the guess, with identical lines' partners dealt out again where that spares them a move.
pub fn undo_trades(before: Side, after: Side, guess: Pairing<Size>) -> Pairing<Size> {
  // Lines may be identical in just one copy, if one of them was inserted, deleted or retyped.
  olds_in_place = redeal(before, after, guess)
  redeal(after, before, olds_in_place.inverse()).inverse()
}

// Deals the partners of one copy's identical lines. `from` is a line here, and `to` is one there.
type Dealer {
  here: read Side,
  there: read Side,
  guess: read Pairing<Size>,
  paired: Selection,                      // the lines that the guess has paired
  places: Pairing<Size> = Pairing.new(),  // the partner that's in each line's own place
}

// Some lines of each copy, in order.
data Selection { froms: List<Size> = [], tos: List<Size> = [] }

fn redeal(here: Side, there: Side, guess: Pairing<Size>) -> Pairing<Size> {
  var counts = Map<u64, Int>()
  for signature in here.signatures { counts.increment(signature) }
  if counts.size == here.signatures.size { return guess }

  paired = Selection { froms: guess.forward.keys().sorted(), tos: guess.backward.keys().sorted() }
  landmarks = guess.forward
    .map((from, to) => (Int(from), Int(to)))
    .filter(((from, _)) => counts.get(here.signatures[from]) == 1)
  var dealer = Dealer { here, there, guess, paired }
  dealer.find_places(landmarks.sorted())
  dealer.find_places_past_neighbors()
  dealer.drop_coincidences()

  followed = dealer.followed_moves()
  var pairs = guess
  for from, to in dealer.places.forward {
    if not followed.has(from) { pairs.exchange(from, to) }
  }

  pairs
}

// Places are measured from landmarks, which are the pairs of the lines that have no double here.
fn Dealer.find_places(edit self, landmarks: [(Int, Int)]) {
  top = (-1, -1)
  bottom = (Int(@here.signatures.size), Int(@there.signatures.size))
  sheet = @lines_between(top, bottom)
  unmoved = Set.of(@most_in_order(sheet).map(((from, _)) => Int(from)))

  // A line inside a block that moved has its place in that block.
  partners = landmarks.map(((_, to)) => to).sorted()
  for index in 1..landmarks.size {
    (start, end) = (landmarks[index - 1], landmarks[index])
    if unmoved.has(start.0) or unmoved.has(end.0) { continue }
    if partners.get(partners.partition_point(to => to <= start.1)) == end.1 {
      @find_places_in(@lines_between(start, end))
    }
  }

  var above = top
  for (from, to) in landmarks {
    if not unmoved.has(from) { continue }
    @find_places_in(@lines_between(above, (from, to)))
    @places.link(from, to)
    above = (from, to)
  }

  @find_places_in(@lines_between(above, bottom))
}

// Leaves out the lines that have a place already, and those there that have no partner.
fn Dealer.lines_between(self, start: (Int, Int), end: (Int, Int)) -> Selection {
  var selection = Selection {}
  for from in start.0 + 1..end.0 {
    if not @places.forward.has(Size(from)) { selection.froms.push(from) }
  }

  for to in start.1 + 1..end.1 {
    if @guess.backward.has(Size(to)) and not @places.backward.has(Size(to)) {
      selection.tos.push(to)
    }
  }

  selection
}

// Of the ways to leave the most lines unmoved, this prefers the guess, so readers still say which
// of two neighbors was inserted or deleted. Failing that, it disturbs as little as it can.
fn Dealer.find_places_in(edit self, selection: Selection) {
  var best = @guessed_in_order(selection)
  if best.size < selection.tos.size {
    stayed = Set.of(best.map(((from, _)) => from))
    unfollowed = @paired_in(selection, from => stayed.has(from) or not @is_followed(from))
    for lines in [unfollowed, @paired_in(selection, _ => true), selection] {
      other = @most_in_order(lines)
      if other.size > best.size { best = other }
    }
  }

  for (from, to) in best { @places.link(from, to) }
}

// Returns the selected lines that belong to the guess's chosen pairs.
fn Dealer.paired_in(self, selection: Selection, is_chosen: fn(Size) -> Bool) -> Selection {
  Selection {
    froms: selection.froms.filter(from => @guess.forward.has(from) and is_chosen(from)),
    tos: selection.tos.filter(to => @guess.old_of(to) is some(from) and is_chosen(from)),
  }
}

fn Dealer.guessed_in_order(self, selection: Selection) -> List<(Size, Size)> {
  tos = Set.of(selection.tos)
  pairs = selection.froms
    .filter_map(from => @guess.new_of(from).map(to => (from, to)))
    .filter(((_, to)) => tos.has(to))
  var found = List<(Size, Size)>()
  for index, has_stayed in stayed_put(pairs.map(((_, to)) => Int(to))) {
    if has_stayed { found.push(pairs[index]) }
  }

  found
}

fn Dealer.most_in_order(self, selection: Selection) -> List<(Size, Size)> {
  wanted =
    selection.tos.map(to => @wanted_by(to) else panic("only paired lines are selected there"))
  diff.items(selection.froms.map(from => @here.signatures[from]), wanted).filter_map(change => {
    :same(from, to) = change else return none
    (selection.froms[from], selection.tos[to])
  })
}

// Any line with this signature would do as well as the partner that a line there has.
fn Dealer.wanted_by(self, to: Size) -> u64? { @here.signatures[try @guess.old_of(to)] }

// Returns the nearest of some lines, which are in order, on each side of another.
fn neighbors(lines: [Size], line: Size) -> [Size?; 2] {
  [
    lines.get(lines.partition_point(each => each < line) - 1),
    lines.get(lines.partition_point(each => each <= line)),
  ]
}

// If a line has only changed places with its neighbor, it may as well be the neighbor that moved.
fn Dealer.find_places_past_neighbors(edit self) {
  for from, signature in @here.signatures {
    for side, neighbor in neighbors(@paired.froms, from) {
      passed = @places.new_of(neighbor else continue) else continue
      to = neighbors(@paired.tos, passed)[side] else continue
      if @places.are_free(from, to) and @wanted_by(to) == signature { @places.link(from, to) }
    }
  }
}

// If one of some identical lines must have moved, any may have. In a shuffled sheet a few stay in
// order by chance, so such a line only keeps its place if it has kept a neighbor too.
fn Dealer.drop_coincidences(edit self) {
  astray =
    Set.of(@paired.tos.filter(to => not @places.backward.has(to)).filter_map(to => @wanted_by(to)))
  var sure = Pairing<Size>()
  for from, to in @places.forward {
    if not astray.has(@here.signatures[from]) or @has_kept_a_neighbor(from, to) {
      sure.link(from, to)
    }
  }

  @places = sure
}

fn Dealer.has_kept_a_neighbor(self, from: Size, to: Size) -> Bool {
  for side, neighbor in neighbors(@paired.froms, from) {
    place = @places.new_of(neighbor else continue) else continue
    if neighbors(@paired.tos, to)[side] == place { return true }
  }

  false
}

// A move shows where a line leaves a place empty, and where one turns up in a new place. Between
// those, each may have taken the place of another. Returns the lines of each such chain whose first
// or last move a formula has followed.
fn Dealer.followed_moves(self) -> Set<Size> {
  var followed = Set<Size>()
  for first, _ in @guess.forward {
    if @places.forward.has(first) { continue }
    var chain: List<Size> = [first], last = first
    while @guess.new_of(last) is some(to) and @places.old_of(to) is some(displaced) {
      chain.push(displaced)
      last = displaced
    }

    // If the last has no partner, then the first needn't have moved at all.
    if @guess.forward.has(last) and (@is_followed(first) or @is_followed(last)) {
      followed.extend(chain)
    }
  }

  followed
}

// Whether the same formulas point right at a line and at its partner.
fn Dealer.is_followed(self, from: Size) -> Bool {
  ends = @here.profiles[from].readers.ends
  ends != 0 and @guess.new_of(from) is some(to) and @there.profiles[to].readers.ends == ends
}
