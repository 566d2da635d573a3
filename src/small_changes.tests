import ./colleague { Labeling }
import ./grids { amount_lines, report_of, report_on }
import ./report
import ./trials { Style, Trial, every_step, seeds }

// Returns the lines of a report that ignores changes below 1.
fn lines_below_1(before: Str, after: Str, total: Str? = none) -> List<Text> {
  report_of(before, after, total, ignore_below: "1")
    .lines()
    .filter(line => not line.is_empty())
    .map(line => Text(line.trim()))
}

test "a small change is only counted" {
  expect lines_below_1("a|1.5; b|2; c|3", "a|1; b|3; c|3.999") == [
    "Changed inputs",
    "[1] B2 (b): 2 -> 3",
    "1 finding. 0 formulas only followed moved cells. 2 small changes ignored.",
  ]
}

test "nothing is small but a change from one plain number to another" {
  (was, now) = each(
    ("5", "'5"),
    ("'5", "'5.1"),
    ("5%", "5.1%"),
    ("5", "=5"),
    ("=5", "5.1"),
    ("=4+1", "=4+1.1"),
    ("=B1", "5"),
    ("5", "=B1"),
    ("=B1*1", "=B1*1.01"),
    ("", "0"),
    ("0", ""),
  )
  expect lines_below_1("a|5; b|{was}", "a|5; b|{now}").last()
    == "1 finding. 0 formulas only followed moved cells."
}

test "a number that's only spelled differently isn't counted" {
  expect lines_below_1("a|5", "a|5.0") == ["0 findings. 0 formulas only followed moved cells."]
}

test "a total that only small changes reach isn't called safe" {
  before = "rate|0.2; a|1000; b|7; tax|=B1*B2; t|=B4+B3; u|=B2; v|3"
  after = "rate|0.9; a|1000; b|7.5; tax|=B1*B2; t|=B4+B3; u|=B2; v|3.5"
  (total, verdict) = each(
    ("t", "It may have changed: 2 small changes can reach it."),
    ("tax", "It may have changed: 1 small change can reach it."),
    ("v", "It may have changed: 1 small change can reach it."),
    ("u", "none of the findings"),
  )
  expect lines_below_1(before, after, total)[1..]
    == [verdict, "0 findings. 0 formulas only followed moved cells. 3 small changes ignored."]
}

test "a total that a finding reaches lists just the findings" {
  expect lines_below_1("a|1; b|2; t|=B1+B2", "a|1.5; b|9; t|=B1+B2", "t")[2..] == [
    "What can reach B3 (t)",
    "[1] B2 (b): 2 -> 9",
    "through B3",
    "1 finding. 0 formulas only followed moved cells. 1 small change ignored.",
  ]
}

test "a small change hides no other reason why a total isn't safe" {
  before = "a|1; b|2; c|3; d|4; t|=F(B1:B4)"
  after = "a|1.5; c|3; b|2; d|4; t|=F(B1:B4)"
  (function, verdict) = each(
    ("SUMPRODUCT", "The new layout may reach it: B5 reads cells that changed places."),
    ("RAND()*SUM", "Any edit may reach it: B5 uses RAND, which can't be traced."),
  )
  expect lines_below_1(before.replace("F", function), after.replace("F", function), "t")
    .has(verdict)
}

fn amounts_below_1(before: Str, after: Str) -> List<Text> {
  amount_lines(before, after, ignore_below: "1")
}

test "the small changes that reach a total have one share, after the findings have had theirs" {
  before = "rate|0.2; a|1000; b|7; c|1; t|=B1*B2+B3"
  expect amounts_below_1(before, "rate|0.9; a|1100; b|7.5; c|1.5; t|=B1*B2+B3") == [
    "Amount of B5 (t): 207.00 -> 997.50",
    "+770.50 small changes",
    "+20.00 [1] row 2 (a), changed inputs",
  ]
  expect amounts_below_1(before, "rate|0.2; a|1000; b|6.5; c|1; t|=B1*B2+B3")
    == ["Amount of B5 (t): 207.00 -> 206.50", "-0.50 small changes"]
}

test "small changes have no share if they come to less than a hundredth" {
  expect amounts_below_1("a|900.004; t|=B1", "a|900; t|=B1")
    == ["Amount of B2 (t): 900.00 -> 900.00"]
}

test "a step that has no number without the small changes is joined to them" {
  expect amounts_below_1("a|10; b|0; t|=B1*B2", "a|10; b|0.5; t|=B1/B2")
    == ["Amount of B3 (t): 0.00 -> 20.00", "+20.00 [1] and small changes together"]
}

test "small changes are taken back before a total's next cell" {
  shares: List<Text> = ["+4.00 small changes", "+2.00 [1] row 2 (b), changed inputs"]
  lines = amounts_below_1("a|0.2; b|10; t|=B1*B2|=B1*B2", "a|0.4; b|20; t|=B1*B2|=B1*B2")
  expect lines.filter(line => line.starts_with("+")) == shares + shares
}

expect parse_limit(each("0", "-0", "+.5", "5.", "1E-2", "1E999999999999")) is not none
expect parse_limit(each("", "-1", "-1E-999", " 1", "5%", "1,000", "$1", "=1", "'1", "NaN")) is none

// Returns a report's lines, without its findings' numbers or the heading that may go with them.
fn unnumbered(text: Str) -> List<Text> {
  text.lines()
    .filter(line => not line.is_empty() and line != "Changed inputs")
    .map(
      line => Text(if line.starts_with("  [") { line.cut(']').1 else line } else { line.trim() })
    )
}

// Goes by what's printed, as in "B2 (Rent): 4 -> 5". The colleague only types whole numbers.
fn shows_change_below(line: Str, limit: Int) -> Bool {
  line.words().list().last_items(3) is [was, "->", now]
    and was.to_int() is some(from)
    and now.to_int() is some(to)
    and (to - from).abs() < limit
}

test "a report only loses its small changes, and counts each of them" {
  set_time_limit(120s)
  seed = each(0..seeds)
  steps = every_step + [:retype, :retype, :retype, :retype, :retype, :retype]
  copies = Trial(seed, each(Style.all), Labeling.all[seed % 3], steps, max_steps: 10).copies
  full = unnumbered(report_on(copies))
  for limit in [0, 2, 1_000_000] {
    written = report.write(copies, [], ignore_below: parse_limit("{limit}"))
    lines = unnumbered(written.text)
    expect lines[..lines.size - 1]
      == full[..full.size - 1].filter(line => not shows_change_below(line, limit))
    expect written.has_findings == written.text.contains("\n  [1] ")

    count = full.size - lines.size
    ending = if count == 0 {
      "cells."
    } else {
      " {count.with_noun("small change", "small changes")} ignored."
    }

    expect lines[lines.size - 1].ends_with(ending)
  }
}
