import big { Integer }
import ./number

fn read(text: Str) -> Number {
  Number.parse(number.canonical(text) else panic("it's a number"))
}

fn are_close(one: Str, other: Str, limit: Str) -> Bool {
  differ_by_less(read(one), read(other), read(limit))
}

test "a difference has to be less than the limit, up or down" {
  (one, other, limit, expected) = each(
    ("900.004", "900", "0.01", true),
    ("0.3", "0.2", "0.1", false),
    ("0.3", "0.2", "0.1000001", true),
    ("1000", "999.999", "0.001", false),
    ("1000", "999.9991", "0.001", true),
    ("-0.04", "0.04", "0.1", true),
    ("-0.06", "0.06", "0.1", false),
    ("-5", "-5.5", "1", true),
    ("2E3", "2000.09", "0.1", true),
    ("0", "1E-9", "0", false),
    ("0", "0", "0", false),
  )
  expect are_close(one, other, limit) == expected and are_close(other, one, limit) == expected
}

test "no digit is lost, however long the numbers are" {
  zeros = "0".repeat(each(50, 20_000))
  expect not are_close("1{zeros}1", "1{zeros}2", "1")
  expect are_close("1{zeros}1", "1{zeros}2", "1.{zeros}1")
  expect are_close("0.{zeros}1", "1", "1")
  expect are_close("1{zeros}", "9".repeat(zeros.size), "1.5")
}

test "no digit is lost from a number whose exponent is far from the others'" {
  power = each(400, Int.max_value())
  (huge, tiny) = ("10E{power}", "0.1E-{power}")
  expect are_close(tiny, huge, huge) and not are_close("-{tiny}", huge, huge)
  expect are_close(tiny, "1", "1") and not are_close("-{tiny}", "1", "1")
  expect not are_close("0", tiny, tiny) and are_close("0", tiny, "1E-{power}")
  expect not are_close(huge, "11E{power}", "1")
}

// A number's text, and how many billionths it is.
fn spelled(digits: Int, shift: u8) -> (Text, Integer) {
  places = Int(shift % 19)
  ("{digits}e{places - 9}", Integer.from_int(digits).mul(Integer.from_int(10).pow(places)))
}

test "comparing a difference agrees with whole numbers, even right at the limit" (
  digits: [i16; 3],
  shifts: [u8; 3],
) {
  (one, a) = spelled(digits[0], shifts[0])
  (other, b) = spelled(digits[1], shifts[1])
  (limit, c) = spelled(Int(digits[2]).abs(), shifts[2])
  gap = a.sub(b).abs()
  expect are_close(one, other, limit) == (gap.compare(c) < 0)
  expect not are_close(one, other, "{gap}e-9")
  expect are_close(one, other, "{gap.add_int(1)}e-9")
}
