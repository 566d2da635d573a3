// Tells whether two numbers are close, by all their digits. Real keeps too few for that, and no
// number can be written out in full, since a listing may have 1E999999999999.

type Digit = Int where 0 <= it <= 9

// The last digit comes first, and is in place `exponent`. Units are in place 0, and tenths in -1.
pub type Number { is_negative: Bool, digits: List<Digit>, exponent: i128 }

// Reads a number in the spelling that number.stet gives it.
pub fn Number.parse(canonical: Str) -> Number {
  (written, some(power)) = canonical.cut('e')
    else return Number { is_negative: false, digits: [], exponent: 0 }

  Number {
    is_negative: written.starts_with("-"),
    digits: written.trim_prefix("-").bytes.reversed().map(byte => Digit(Int(byte) - '0')),
    exponent: i128.parse(power) catch _ { panic("it's canonical") },
  }
}

// Returns the place above its first digit.
fn Number.top(self) -> i128 { @exponent + @digits.size }

// A negative number's digits are negative.
fn Number.digit_in(self, place: i128) -> Int {
  if not (@exponent <= place < @top()) { return 0 }
  digit = Int(@digits[Int(place - @exponent)])
  if @is_negative { -digit } else { digit }
}

// How many times ten to the `place` it is. That's exact if it has no digit below that place.
spec fn Number.in_units(self, place: Int) -> Int {
  decreases @exponent + @digits.size - place

  if place >= @exponent + @digits.size { return 0 }
  digit = @digits.get(place - @exponent) else 0
  10 * @in_units(place + 1) + if @is_negative { -digit } else { digit }
}

pub spec fn are_closer_than(one: Number, other: Number, limit: Number) -> Bool {
  place = min(min(one.exponent, other.exponent), limit.exponent)
  (one.in_units(place) - other.in_units(place)).abs() < limit.in_units(place)
}

pub fn differ_by_less(one: Number, other: Number, limit: Number) -> Bool {
  claim result == are_closer_than(one, other, limit)

  rises_by_less(one, other, limit) and rises_by_less(other, one, limit)
}

// Three numbers' digits below a place can't make up for this many units of it.
const decisive = 3

spec fn excess_in(from: Number, to: Number, limit: Number, place: Int) -> Int {
  to.in_units(place) - from.in_units(place) - limit.in_units(place)
}

// Works out `to - from - limit` from the highest place down, until its sign is sure.
fn rises_by_less(from: Number, to: Number, limit: Number) -> Bool {
  claim result
    == (excess_in(from, to, limit, min(min(from.exponent, to.exponent), limit.exponent)) < 0)

  bottom = min(min(from.exponent, to.exponent), limit.exponent)
  var place = max(max(from.top(), to.top()), limit.top()), excess = 0
  while place > bottom and excess.abs() < decisive {
    invariant place >= bottom and excess == excess_in(from, to, limit, place)

    // The zeros between one number's digits and another's can be too many to go through.
    if excess == 0 {
      next = max(
        max(from.top_below(place, bottom), to.top_below(place, bottom)),
        limit.top_below(place, bottom),
      )
      proof stays_zero(from, to, limit, place, next)
      place = next
      if place == bottom { break }
    }

    place -= 1
    excess = 10 * excess + to.digit_in(place) - from.digit_in(place) - limit.digit_in(place)
  }

  proof if excess.abs() >= decisive { keeps_sign(from, to, limit, place, bottom) }
  excess < 0
}

// Returns the place above its first digit that's below `place`, or `bottom` if it has none there.
fn Number.top_below(self, place: i128, bottom: i128) -> i128 {
  if @exponent < place { min(@top(), place) } else { bottom }
}

spec fn Number.is_blank_between(self, high: Int, low: Int) -> Bool {
  @exponent >= high or @exponent + @digits.size <= low or low == high
}

proof fn stays_zero(from: Number, to: Number, limit: Number, high: Int, low: Int) {
  require low <= high, excess_in(from, to, limit, high) == 0
  require from.is_blank_between(high, low), to.is_blank_between(high, low)
  require limit.is_blank_between(high, low)
  claim excess_in(from, to, limit, low) == 0
  decreases high - low

  if low < high { stays_zero(from, to, limit, high, low + 1) }
}

proof fn keeps_sign(from: Number, to: Number, limit: Number, high: Int, low: Int) {
  require low <= high, excess_in(from, to, limit, high).abs() >= decisive
  claim excess_in(from, to, limit, low).abs() >= decisive
  claim (excess_in(from, to, limit, low) < 0) == (excess_in(from, to, limit, high) < 0)
  decreases high - low

  if low < high { keeps_sign(from, to, limit, high, low + 1) }
}
