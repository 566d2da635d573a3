// Numbers are compared by their exact decimal value, so nothing is lost to rounding.

// Returns a spelling that all equal numbers share, such as 15e2 for 1500, 1500.00 and 1.5E3.
// Returns none if the text isn't a number.
pub fn canonical(text: Str) -> Text? {
  unsigned = text.strip_prefix("-") else text.trim_prefix("+")
  lower = unsigned.lower_ascii()
  (mantissa, power) = lower.cut('e')
  (whole, after_point) = mantissa.cut('.')
  fraction = after_point else ""
  digits = whole + fraction
  if digits.is_empty() or not digits.bytes.all(byte => byte.is_digit()) { return none }

  exponent = if power is some(written) { try written.to_int() } else { 0 }
  first = digits.bytes.find_where(byte => byte != '0') else return "0"
  last = digits.bytes.find_last_where(byte => byte != '0') else return "0"
  scale = i128(exponent) - fraction.size + (digits.size - 1 - last)
  sign = if text.starts_with("-") { "-" } else { "" }
  "{sign}{digits[first..last + 1]}e{scale}"
}

expect canonical(each("1500", "+1500.00", "1.5E3", "015000e-1", ".15e+4")) == "15e2"
expect canonical(each("0", "-0.0", "0e9")) == "0"
expect canonical("-0.25") == "-25e-2"
expect canonical("12345678901234567890") != canonical("12345678901234567891")
expect canonical(each("", ".", "-", "1e", "e1", "1,200", "1.2.3", "--1", "NaN", "5%")) is none
