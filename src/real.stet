// The numbers that amounts are calculated in. They're decimal, so that 1.005 is just that, and so
// that a range can be added up exactly, and comes to the same in any order.
import big { Integer }

// Excel only looks at 15 digits. The others take up the rounding, so that 1/3*3 is 1.
const kept_digits = 40
const shown_digits = 15

// What's left when two numbers cancel each other to this many digits is only rounding.
const sure_digits = 30

// Excel's numbers run from about 1E-308 to 1.8E308.
const max_exponent = 308

// No two digits of any numbers, or of their exact sum, are further apart than this list is long.
const powers_of_ten: List<Integer> =
  List.filled_by(2 * (max_exponent + 2 * kept_digits), n => Integer.from_int(10).pow(n))

// `digits` times ten to the `exponent`.
pub type Real { digits: Integer, exponent: Int }

pub type MathError = too_large | divides_by_zero | impossible_power

pub fn Real.of(whole: Int) -> Real { Real { digits: Integer.from_int(whole), exponent: 0 } }

// Reads a number in the spelling that number.stet gives it.
pub fn Real.parse(canonical: Str) -> Real {
  (written, some(power)) = canonical.cut('e') else return Real.of(0)
  kept = written.first_bytes(kept_digits + if written.starts_with("-") { 1 } else { 0 })
  exponent = (i128.parse(power) catch _ { panic("it's canonical") }) + (written.size - kept.size)
  if exponent > max_exponent { fail MathError.too_large }
  if exponent < -max_exponent - kept_digits { return Real.of(0) }
  digits = Integer.parse_decimal(kept) else panic("it's canonical")
  Real { digits, exponent: Int(exponent) }.fitted()
}

fn Real.of_float(float: F64) -> Real {
  (digits, exponent) = float.decimal_digits() else fail MathError.too_large
  Real { digits: Integer.from_int(digits), exponent }.fitted()
}

fn Real.to_float(self) -> F64 { "{@digits}e{@exponent}".to_float() else F64.infinity() }

pub fn Real.sign(self) -> Int { @digits.sign() }
pub fn Real.negated(self) -> Real { Real { digits: @digits.neg(), exponent: @exponent } }
pub fn Real.abs(self) -> Real { Real { digits: @digits.abs(), exponent: @exponent } }

fn Real.digit_count(self) -> Int {
  at_least = @digits.magnitude.bit_length() * 30_103 / 100_000
  at_least + if @digits.magnitude.compare(powers_of_ten[at_least].magnitude) < 0 { 0 } else { 1 }
}

// Returns the exponent of the first digit.
fn Real.scale(self) -> Int { @exponent + @digit_count() - 1 }

// Returns how many times ten to the `exponent` it is, with halves rounded away from zero.
fn Real.in_units(self, exponent: Int) -> Integer {
  if exponent <= @exponent { return @digits.mul(powers_of_ten[@exponent - exponent]) }
  if exponent > @scale() + 1 { return Integer.from_int(0) }
  @digits.div_rounded(powers_of_ten[exponent - @exponent], :half_up) else panic("it isn't 0")
}

fn Real.rounded_at(take self, exponent: Int) -> Real {
  if exponent <= @exponent { self } else { Real { digits: @in_units(exponent), exponent } }
}

fn Real.with_digits(take self, count: Int) -> Real {
  exponent = @scale() + 1 - count
  @rounded_at(exponent)
}

// Every result passes through here, which keeps its size within bounds.
fn Real.fitted(take self) -> Real {
  scale = @scale()
  if @sign() == 0 or scale < -max_exponent { return Real.of(0) }
  if scale > max_exponent or (scale == max_exponent and not @to_float().is_finite()) {
    fail MathError.too_large
  }

  @rounded_at(scale + 1 - kept_digits)
}

// The result can have more digits than are kept, so it has to go through `plus` in the end.
pub fn Real.plus_exactly(self, other: Real) -> Real {
  if @exponent < other.exponent { return other.plus_exactly(self) }
  digits = if @exponent == other.exponent {
    @digits.add(other.digits)
  } else {
    @in_units(other.exponent).add(other.digits)
  }

  Real { digits, exponent: other.exponent }
}

pub fn Real.plus(self, other: Real) -> Real {
  sum = @plus_exactly(other)
  is_noise = @sign() * other.sign() < 0 and sum.scale() < @scale() - sure_digits
  if is_noise { Real.of(0) } else { sum.fitted() }
}

pub fn Real.times(self, other: Real) -> Real {
  Real { digits: @digits.mul(other.digits), exponent: @exponent + other.exponent }.fitted()
}

pub fn Real.divided_by(self, other: Real) -> Real {
  shift = kept_digits + 1 + other.digit_count() - @digit_count()
  digits = @in_units(@exponent - shift).div_rounded(other.digits, :down)
    else fail MathError.divides_by_zero
  Real { digits, exponent: @exponent - shift - other.exponent }.fitted()
}

pub fn Real.to_the(self, power: Real) -> Real {
  if @sign() == 0 and power.sign() == 0 { fail MathError.impossible_power }
  if power.sign() < 0 { return Real.of(1).divided_by(self).to_the(power.negated()) }
  if power.truncated() is some(count) and power.compare_shown(Real.of(count)) == 0 {
    return @multiplied_out(count)
  }

  if @sign() < 0 { fail MathError.impossible_power }
  Real.of_float(@to_float().pow(power.to_float()))
}

fn Real.multiplied_out(self, count: Int) -> Real {
  if count == 0 { return Real.of(1) }
  half = @multiplied_out(count / 2)
  if count % 2 == 0 { half.times(half) } else { half.times(half).times(self) }
}

// Returns none if it's too large for an Int.
fn Real.truncated(self) -> Int? {
  shown = @with_digits(shown_digits)
  if shown.exponent >= 0 { return shown.in_units(0).to_int() }
  (try shown.digits.div_rounded(powers_of_ten[-shown.exponent], :down)).to_int()
}

// As Excel's ROUND does.
pub fn Real.rounded(self, places: Real) -> Real {
  count = places.truncated() else return if places.sign() < 0 { Real.of(0) } else { self }
  @with_digits(shown_digits).rounded_at(-count).fitted()
}

pub fn Real.cents(self) -> Integer { @with_digits(shown_digits).in_units(-2) }

// Return -1, 0 or 1. The second goes by the digits that Excel does.
pub fn Real.compare(self, other: Real) -> Int {
  if @exponent == other.exponent { return @digits.compare(other.digits) }
  @plus_exactly(other.negated()).sign()
}

pub fn Real.compare_shown(self, other: Real) -> Int {
  @with_digits(shown_digits).compare(other.with_digits(shown_digits))
}

// Such as -0.05.
pub fn cents_text(cents: Integer) -> Text {
  digits = cents.magnitude.decimal().pad_start(3, '0')
  "{if cents.negative { "-" } else { "" }}{digits[..digits.size - 2]}.{digits[digits.size - 2..]}"
}
