// Says which thing in the old copy is which thing in the new one.

pub type Pairing<K: Key + Plain> {
  pub readonly forward: Map<K, K>,
  pub readonly backward: Map<K, K>,
}
  // Each direction undoes the other, so nothing has two partners.
  claim every before, after in @forward { @backward.get(after) == before }
  claim every after, before in @backward { @forward.get(before) == after }

pub fn Pairing.new<K: Key + Plain>() -> Pairing<K> { Pairing { forward: Map(), backward: Map() } }

pub fn Pairing.new_of(self, before: K) -> K? { @forward.get(before) }
pub fn Pairing.old_of(self, after: K) -> K? { @backward.get(after) }

pub fn Pairing.are_free(self, before: K, after: K) -> Bool {
  not @forward.has(before) and not @backward.has(after)
}

pub fn Pairing.link(edit self, before: K, after: K) {
  require @are_free(before, after)
  claim @new_of(before) == after

  @forward[before] = after
  @backward[after] = before
}

pub fn Pairing.link_if_free(edit self, before: K, after: K) {
  if @are_free(before, after) { @link(before, after) }
}

pub fn Pairing.unlink(edit self, before: K) {
  if @forward.swap_remove(before) is some(partner) { _ = @backward.swap_remove(partner) }
}

// Links the two, and leaves any earlier partner of either one free.
pub fn Pairing.relink(edit self, before: K, after: K) {
  claim @new_of(before) == after

  if @forward.swap_remove(before) is some(partner) { _ = @backward.swap_remove(partner) }
  if @backward.swap_remove(after) is some(partner) { _ = @forward.swap_remove(partner) }
  @link(before, after)
}

// Links the two, and gives their earlier partners to each other.
pub fn Pairing.exchange(edit self, before: K, after: K) {
  if @new_of(before) == after { return }
  (other_before, other_after) = (@old_of(after), @new_of(before))
  @relink(before, after)
  if other_before is some(one) and other_after is some(another) { @link(one, another) }
}

pub fn Pairing.inverse(self) -> Pairing<K> { Pairing { forward: @backward, backward: @forward } }

// The harm that the type rules out: two old rows are never taken for the same new row.
pub proof fn no_partner_is_shared(pairing: Pairing<Int>, one: Int, other: Int, after: Int) {
  require pairing.new_of(one) == after, pairing.new_of(other) == after
  claim one == other
}

// Marks a longest increasing subsequence. Given the new positions of things in their old order,
// these are the ones that stayed put, and the rest are the fewest that must have been moved.
pub fn stayed_put(positions: [Int]) -> List<Bool> {
  // tails[k] is the index that ends the best subsequence of k + 1 items so far.
  var tails = List<Size>(), previous = List<Size?>()
  for index, position in positions {
    length = tails.partition_point(tail => positions[tail] < position)
    previous.push(tails.get(length - 1))
    if length == tails.size { tails.push(index) } else { tails[length] = index }
  }

  var stayed = List.filled(positions.size, false), next: Size? = tails.last()
  while next is some(index) {
    stayed[index] = true
    next = previous[index]
  }

  stayed
}

expect stayed_put([1, 5, 2, 3, 4]) == [true, false, true, true, true]
expect stayed_put([2, 3, 4, 1]) == [true, true, true, false]
expect stayed_put([]) == []

test "relinking frees both earlier partners" {
  var pairing = Pairing<Int>()
  pairing.link(1, 10)
  pairing.link(2, 20)
  pairing.relink(1, 20)
  expect pairing.new_of(1) == 20 and pairing.old_of(20) == 1 and pairing.are_free(2, 10)
}
