import random

// Each letter is a line, which pairs with the same letter in the other copy. A dot is a blank line.
pub fn sketch(before: Str, after: Str) -> LineMap {
  var pairing = Pairing<Line>()
  for line in used_in(before) {
    if after.find(before[line - 1]) is some(index) { pairing.link(line, index + 1) }
  }

  LineMap(:rows, used_in(before), used_in(after), pairing)
}

fn used_in(lines: Str) -> List<Line> {
  var used = List<Line>()
  for index, letter in lines.bytes {
    if letter != '.' { used.push(index + 1) }
  }

  used
}

// Brackets mark the lines that a reference spans.
fn span_in(marked: Str) -> Span {
  Span.between((marked.find('[') else panic("no [")) + 1, (marked.find(']') else panic("no ]")) - 1)
}

fn unmarked(marked: Str) -> Text { marked.replace("[", "").replace("]", "") }

fn follows(before: Str, after: Str) -> Bool {
  sketch(unmarked(before), unmarked(after)).follows(span_in(before), span_in(after))
}

test "a reference follows its line" {
  expect follows("a[b]c", each("xa[b]c", "[b]c", "ac[b]"))
  expect not follows("a[b]c", each("x[a]bc", "a[c]", "a[bx]c", "a[x]bc", "ac[x]", "ac[.]"))
}

test "a blank line can be filled in, and a line can be cleared or typed over" {
  expect follows("a[.]c", each("a[x]c", "xa.[.]c"))
  expect follows("a[b]c", each("a[.]c", "a[x]c"))
  expect not follows("a[.]c", each("a.[c]", "a.c[x]"))
}

test "a range follows insertions, deletions, sorts and moves" {
  expect follows(
    "h[abc]tu",
    each(
      "xh[abc]tu",
      "h[axbc]tu",
      "h[abc]xtu",
      "h[abcx]tu",
      "h[ab]tu",
      "h[b]tu",
      "h[cab]tu",
      "h[ac]tub",
      "h[aubc]t",
      "h[abtc]u",
      "h[ab]tcu",
      "tuh[abc]",
      "h[xy]tu",
      "h[abc..]tu",
    ),
  )
}

test "a range follows an end that was moved and then deleted, or the other way around" {
  expect follows("h[abc]tu", each("h[abt]u", "h[btc]u"))
  expect not follows("h[abc]tu", "ha[bt]u")

  // Moves could explain this too, but with nothing left of the range, a repair is far likelier.
  expect not follows("h[ab]tu", "h[t]u")
}

test "a blank end doesn't excuse a resized range, if nothing was moved" {
  expect not follows("h[abc.]tu", "h[ab]c.tu")
}

test "a range that was resized hasn't followed" {
  expect not follows(
    "h[abc]tu",
    each("h[ab]ctu", "[habc]tu", "ha[bct]u", "habc[tu]", "h[abx]ctu", "habctu[xy]", "habctu[..]"),
  )
}

test "a range that was resized over blank lines, or pointed at them, hasn't followed" {
  expect not follows("h.[abc]..t", each("h.[abc.].t", "h[.abc]..t", "h.[abc..]", "xh.[aybc..]t"))
  expect not follows("h[.ab.]t..", each("h.ab.t[..]", "h.ab[.]t.."))
  expect not follows("h[..]t.ab.", "h..t[.ab.]")
}

test "blank lines can be inserted at a range's edge and taken in, or sorted to its end" {
  expect follows("h.[abc].t", each("h.[.abc].t", "h.[abc.].t", "h.[abcx.]t"))
  expect follows("h[a.bc]", "h[abc.]")
}

test "the strays agree with a look at each line" (seed: u32, ends: [u8; 4]) {
  var rng = random.new(seed), letters = copy "abcdefg..x".bytes
  for _ in 0..rng.below(4) { letters.insert(rng.below(10), letters.remove(rng.below(10))) }
  map = sketch("ab.cdyefg.", letters.utf8_lossy())
  before = Span.between(1 + ends[0] % 11, 1 + ends[1] % 11)
  after = Span.between(1 + ends[2] % 11, 1 + ends[3] % 11)

  strays = map.before.strays(before, after, 99)
  for from, to in map.pairing.forward {
    expect strays.any(span => span.has(from)) == (before.has(from) and not after.has(to))
  }
}

test "a stray is found on either side of a block's edge" {
  stray = each(1, 256, 257, 512, 513, 600)
  var pairing = Pairing<Line>()
  for line in 1..=600 {
    pairing.link(line, if line == stray { 700 } else { 601 - line })
  }

  map = LineMap(:rows, pairing.forward.keys(), pairing.backward.keys().sorted(), pairing)
  expect map.before.strays(Span.between(1, 600), Span.between(1, 600), 9) == [Span.of_line(stray)]
}
