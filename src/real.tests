import ./number

fn real(text: Str) -> Real {
  Real.parse(number.canonical(text) else panic("it's a number"))
}

fn Real.shown(self) -> Text { cents_text(@cents()) }
fn Real.is_just(self, text: Str) -> Bool { @compare(real(text)) == 0 }

test "cents are rounded with halves away from zero, and are never -0.00" {
  (text, cents) = each(
    ("1.005", "1.01"),
    ("-1.005", "-1.01"),
    ("1.00499999", "1.00"),
    ("1.00499999999999989", "1.01"),
    ("-0.004", "0.00"),
    ("0.005", "0.01"),
    ("-1E-300", "0.00"),
    ("12460", "12460.00"),
    ("9999999999999.99", "9999999999999.99"),
    ("1E25", "10000000000000000000000000.00"),
  )
  expect real(text).shown() == cents
}

test "small numbers are worked out exactly" (a: i32, b: i32, places: u8) {
  shift = Int(places % 7)
  (x, y, scaled) = (real("{a}e-{shift}"), real("{b}"), Int(b) * 10.pow(shift))
  expect x.plus(y).is_just("{a + scaled}e-{shift}")
  expect x.times(y).is_just("{Int(a) * b}e-{shift}")
  expect x.compare(y) == (a - scaled).sign()
  if b != 0 { expect x.times(y).divided_by(y).compare(x) == 0 }
  if b != 0 {
    expect x.divided_by(y).times(y).plus(x.negated()).sign() == 0
  }
}

test "rounding doesn't show" {
  third = real("1").divided_by(real("3"))
  expect third.times(real("3")).compare_shown(real("1")) == 0
  expect third.times(real("0.015")).shown() == "0.01"
  expect real("100.005").plus(real("-100")).shown() == "0.01"
  expect real("8").to_the(third).compare_shown(real("2")) == 0
  expect real("-2").to_the(third.times(real("9"))).is_just("-8")
}

test "ROUND goes by whole places, on either side of the point" {
  (text, places, rounded) = each(
    ("1.005", "2", "1.01"),
    ("-2.5", "0", "-3"),
    ("1250", "-2", "1300"),
    ("49", "-2", "0"),
    ("1.26", "1.9", "1.3"),
    ("126", "-1.9", "130"),
    ("1.26", "1E9", "1.26"),
    ("1.26", "1E99", "1.26"),
    ("1.26", "-1E9", "0"),
    ("1.26", "-1E99", "0"),
  )
  expect real(text).rounded(real(places)).is_just(rounded)
}

test "powers are worked out, or have no value" {
  expect real("1.05").to_the(real("3")).is_just("1.157625")
  expect real("-2").to_the(real("-3")).is_just("-0.125")
  expect real("2").to_the(real("0.5")).shown() == "1.41"
  expect real("10").to_the(real("-400")).is_just("0")
  expect real("0").to_the(real("0")) fails :impossible_power
  expect real("-4").to_the(real("0.5")) fails :impossible_power
  expect real("0").to_the(real("-1")) fails :divides_by_zero
  expect real("2").to_the(real(each("1024", "1E15", "1E300", "2000.5"))) fails :too_large
}

test "numbers have Excel's range" {
  expect real(each("1.8E308", "-1E309", "1E9223372036854775807")) fails :too_large
  expect real(each("1E-309", "1E-9223372036854775807")).is_just("0")
  expect real("1E308").plus(real("1E308")) fails :too_large
  expect real("0.{"3".repeat(9000)}").shown() == "0.33"
}

test "no numbers are too far apart to work with" {
  extremes: List<Text> = ["0", "-1", "1.7E308", "-1.{"7".repeat(60)}E-308", "0.{"9".repeat(60)}"]
  (x, y) = (real(each(extremes)), real(each(extremes)))
  result = match each(0..5) {
    0 => x.plus(y)
    1 => x.times(y)
    2 => x.divided_by(y)
    3 => x.to_the(y)
    else => x.rounded(y)
  } catch _ {
    return
  }

  expect result.shown().has('.') and result.compare(x) == -x.compare(result)
}
