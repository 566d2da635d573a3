import ./calculator { Calculator }
import ./grids { copies_of }
import ./real

// Carries out the findings about some cells in turn, and returns the last cell's amount after each.
// A name such as B4? stands for that cell's ranges to check.
fn amounts(before: Str, after: Str, steps: Str) -> Text {
  copies = copies_of(before, after)
  found = findings.find_all(copies)
  total = CellId { version: :after, id: copies.after.cells.size - 1 }
  var calculator = Calculator(Blend(copies))
  var figures = List<Text>()
  for step in "start {steps}".split(' ') {
    if step != "start" {
      finding = found.first_where(each => name_of(copies, each) == step) else panic("no {step}")
      calculator.change(finding.cell(), (edit blend) => blend.set_done(finding, true))
    }

    figures.push(real.cents_text(calculator.value(total).cents(total)) catch _ { "none" })
  }

  figures.join(" ").replace(".00", "")
}

fn name_of(copies: Copies, finding: Finding) -> Text {
  CellId { version, id } = finding.cell()
  name = copies.book(version).cells[id].place.name()
  if finding is :warned(_, _) { "{name}?" } else if version is :before { "-{name}" } else { name }
}

const costs = "a|1; b|20; c|300; d|4000; t|=SUM(B1:B4)"

test "a formula that's as it was reads both its added cells and its removed ones" {
  after = "a|2; x|50000; b|20; d|4000; t|=SUM(B1:B4)"
  expect amounts(costs, after, "B2 B1 -B3") == "4321 54321 54322 54022"
}

test "a formula with changed logic reads only its old cells until its step" {
  after = "a|2; x|50000; b|20; d|4000; t|=-SUM(B1:B4)"
  expect amounts(costs, after, "B2 B1 B5 -B3") == "4321 4321 4322 -54022 -54022"
  expect amounts(costs, "a|2; b|20; c|300; d|4000; t|7", "B1 B5") == "4321 4322 7"
}

test "old cells that a range gained or lost count at its own step" {
  before = "a|1; b|20; c|300; d|4000; e|50000; f|9; t|=SUM(B1:B3)"
  after = "a|1; e|50000; c|300; d|4000; b|20; f|9; t|=SUM(B1:B3)"
  expect amounts(before, after, "B7?") == "321 50301"
}

test "a reference to one cell reads both the removed one and the added one" {
  // Amid other new rows, x isn't in just the place of b, so it isn't taken for a rename.
  before = "a|1|2; b|20|3; c|5|6; t||=F(B2)"
  after = "a|1|2; w|7|7; x|300|4; y|8|8; c|5|6; t||=F(B3)"
  (function, expected) = each(("2*", "40 640 600"), ("MAX", "20 300 300"), ("COUNT", "1 2 1"))
  expect amounts(before.replace("F", function), after.replace("F", function), "B3 -B2") == expected
}

test "a circle can come and go" {
  expect amounts("a|=B2+1; b|5; t|=B1", "a|7; b|=B1*2; t|=B1", "B2 B1") == "6 none 7"
}
