import ./address { Axis }

test "a listing has sheets, text, numbers and formulas" {
  book =
    read("\u{feff}# A comment\r\nA1\tUnit price \r\n\n[Costs]\nB2 =Later!A1\nA2  1.50\nC2\n[Later]")
  expect book.sheet_names == ["Sheet1", "Costs", "Later"]
  expect book.cells.map(cell => "{cell.place.sheet}/{cell.place.name()} {cell.source}")
    == ["0/A1 Unit price", "1/A2 1.50", "1/B2 =Later!A1"]
  expect book.cells[1].content == :number("15e-1")
  expect book.cells[2].references()[0].area.sheet == 2
}

test "an apostrophe makes text, and braces make an array formula" {
  book = read("A1 '=B1\nA2 '007\nA3 \{=SUM(B1:B2*C1:C2)}")
  expect book.cells[0].content == :text("=B1") and book.cells[1].content == :text("007")
  expect book.cells[2].references().size == 2
}

test "a heading that comes again continues its sheet" {
  book = read("[A]\nA1 1\n[B]\nA1 2\n[a]\nA2 3")
  expect book.sheet_names == ["A", "B"] and book.cells_on(0).size == 2
}

test "a bad line is refused with its number" {
  line = each("Rent 5", "A0 5", "A2:A3 5", "a1 5", "[Costs", "[ ]", "A2 =SUM(", "A2 1\rA3 2")
  expect read("A1 1\n\n{line}\nA9 1") fails ListingError { line_number: 3, .. }
  expect read(concat(["A1 1\nA2 ", [u8(255)]])) fails ListingError { line_number: 2, .. }
}

// Each is a way to write a cell's content, with what it is.
table Sample | source: Str        | kind: Str {
  blank      | ""                 | ""
  number     | "-1.50"            | "number"
  words      | "Unit  price\t(€)" | "text"
  forced     | "'=1"              | "text"
  hash       | "#N/A"             | "text"
  bracketed  | "[Costs]"          | "text"
  address    | "B2 7"             | "text"
  formula    | "=Costs!A1 + 1"    | "formula"
  array      | "\{=SUM(A1:A2*2)}" | "formula"
}

table Heading | text: Str  | sheet: Str {
  first       | "[Sheet1]" | "sheet1"
  costs       | "[Costs]"  | "costs"
  shouted     | "[COSTS]"  | "costs"
  odd         | "[A1 [2]]" | "a1 [2]"
}

table Flaw     | text: Str {
  no_address   | "Rent 5"
  past_the_end | "XFE1 5"
  joined       | "A1=5"
  open_heading | "[Costs"
  open_call    | "Z9 =SUM("
  old_newline  | "Z9 1\rZ8 2"
}

// With so few places, one is often listed twice.
type Near = Int where 1 <= it <= 4

type Drawn =
  | cell(row: Near, column: Near, Sample, is_untidy: Bool)
  | far_cell(Sample)
  | heading(Heading)
  | comment
  | gap

fn Drawn.text(self) -> Text {
  match self {
    :cell(row, column, sample, false) => "{Axis.columns.line_name(column)}{row} {sample.source}"
    :cell(row, column, sample, true) =>
      " ${Axis.columns.line_name(column).lower_ascii()}${row}\t {sample.source} \r"
    :far_cell(sample) => "XFD1048576 {sample.source}"
    :heading(heading) => heading.text
    :comment => "# A1 1"
    :gap => " "
  }
}

// What a listing holds, by sheet, row and column, or the first line that lists a cell again.
type Expected = cells(Map<(Text, Int, Int), (Text, Text)>) | refused(line_number: Int)

fn expected_of(lines: [Drawn]) -> Expected {
  var sheet = "sheet1", cells = Map<(Text, Int, Int), (Text, Text)>()
  for index, line in lines {
    if line is :heading(heading) { sheet = heading.sheet }
    (row, column, sample) = match line {
      :cell(down, across, content, _) => (Int(down), Int(across), content)
      :far_cell(content) => (1_048_576, 16_384, content)
      else => continue
    }

    if cells.has((sheet, row, column)) { return :refused(index + 1) }
    cells[(sheet, row, column)] = (sample.source, sample.kind)
  }

  cells.retain((_, cell) => not cell.0.is_empty())
  :cells(cells)
}

fn outcome_of(text: Str) -> Expected {
  book = read(text) catch e { return :refused(e.line_number) }
  var cells = Map<(Text, Int, Int), (Text, Text)>()
  for id, Cell { place, source, content } in book.cells {
    kind = match content {
      :number(_) => "number"
      :text(_) => "text"
      :formula(_) => "formula"
    }

    if book.id_at(place) != id { panic("a cell can't be found at its place") }
    cells[(book.sheet_names[place.sheet].lower_ascii(), place.row, place.column)] = (source, kind)
  }

  :cells(cells)
}

test "a drawn listing has just the cells that were drawn" (lines: List<Drawn>, is_ended: Bool) {
  text = lines.map(line => line.text()).join("\n") + if is_ended { "\n" } else { "" }
  expect outcome_of(text) == expected_of(lines)
}

test "a flaw is refused wherever it is" (lines: List<Drawn>, position: u8, flaw: Flaw) {
  // Leave out the first cell that's listed twice, and all after it.
  count = if expected_of(lines) is :refused(line_number) { line_number - 1 } else { lines.size }
  var texts = lines[..count].map(line => line.text())
  index = position % (count + 1)
  texts.insert(index, flaw.text)
  expect outcome_of(texts.join("\n")) == :refused(index + 1)
}

test "no cell is skipped, however the lines end" (lines: List<(Drawn, Bool)>) {
  text = lines.map(((line, is_cr)) => line.text() + if is_cr { "\r" } else { "\n" }).join("")
  match outcome_of(text) {
    :cells(cells) => expect Expected.cells(cells) == expected_of(lines.map(each => each.0))
    :refused(_) => expect text.has('\r') or expected_of(lines.map(each => each.0)) is :refused(_)
  }
}

// These make up lines that are right, wrong and nearly right.
const scraps: List<Text> = [
  "\n",
  "\nA1 ",
  "\nB2 =",
  "\nc3\t",
  "\n[",
  "]",
  "[",
  " ",
  "\r",
  "#",
  "'",
  "\"",
  "(",
  ")",
  "!",
  ":",
  "\{=",
  "}",
  "A",
  "1",
  "é",
  "\u{a0}",
  "$",
  ",",
  "SUM(",
  "e-",
]

test "any text is refused at one of its lines, or has a cell for each that gives one" (
  picks: List<u8>,
) {
  text = picks.map(pick => scraps[pick % scraps.size]).join("")
  lines = text.split('\n').map(line => line.trim())
  filled = lines.filter(line => {
    not line.starts_with("#") and not line.starts_with("[") and (line.has(' ') or line.has('\t'))
  })

  match outcome_of(text) {
    :cells(cells) => expect cells.size == filled.size
    :refused(line_number) => expect not lines[line_number - 1].is_empty()
  }
}
