// Draws formulas as trees, writes them out in any spelling, and expects to find what was drawn.
import random { Rng }
import ./address { Area, Axis, Span }
import ./formula { Formula }
import ./trials { seeds }

// Formulas are typed on the first sheet. Some of the names look like addresses or numbers.
const sheet_names: List<Text> = ["Budget", "Ann's costs", "Q1", "Dec", "Données", "a!b (2)", "2027"]

const functions: List<Text> = ["sum", "if", "log10", "atan2", "_xlfn.xlookup", "stdev.s", "t"]
const operators: List<Text> = ["+", "-", "*", "/", "^", "&", "=", "<>", "<="]

// Each of these reads no cell, and is spelled in several ways.
const literals: List<List<Text>> = [
  ["1500", "1.5E3", "15e+2", "1500.00"],
  ["0.02", ".02", "2E-2"],
  ["TRUE", "true"],
  ["#N/A", "#n/a"],
  ["#DIV/0!"],
  ["#NAME?"],
  ["#REF!"],
  [`"A1"`],
  [`"a1"`],
  [`"it's ""B2"", (C3"`],
  ["Rate_A1", "RATE_a1"],
  ["Costs[A1]"],
  ["Costs[[#All],[B2 '] C3]]"],
  ["Elsewhere!A1", "'elsewhere'!$a$1"],
  ["\{1,2;3,4}"],
]

type Tree =
  | reference(Area)
  | literal(Size)
  | negated(Tree)
  | grouped(Tree)
  | operation(Tree, Text, Tree)
  | call(Text, List<Tree>)

fn pick(edit rng: Rng, texts: [Text]) -> Text { texts[rng.below(texts.size)] }

// This favors the lines where a name gets longer, E for its likeness to an exponent, and the last.
fn any_span(edit rng: Rng, axis: Axis) -> Span {
  lines = [1, 2, 5, 9, 10, 26, 27, 702, 703, rng.between(1, axis.last_line), axis.last_line]
  (one, other) = (lines[rng.below(lines.size)], lines[rng.below(lines.size)])
  Span.between(one, if rng.below(2) == 0 { one } else { other })
}

fn any_area(edit rng: Rng) -> Area {
  sheet = if rng.below(2) == 0 { 0 } else { rng.below(sheet_names.size) }
  area = Area { sheet, rows: any_span(edit rng, :rows), columns: any_span(edit rng, :columns) }
  axis = Axis.all[rng.below(2)]
  match rng.below(6) {
    0 => area.with_span(axis, Span.between(1, axis.last_line))
    1 if area.span(axis).first < axis.last_line => Area {
      ..area.with_span(axis, Span.between(area.span(axis).first, axis.last_line)),
      open_axis: axis,
    }
    else => area
  }
}

fn any_tree(edit rng: Rng, depth: Int) -> Tree {
  match rng.below(if depth == 0 { 3 } else { 9 }) {
    0 | 1 => :reference(any_area(edit rng))
    2 => :literal(rng.below(literals.size))
    3 => :negated(any_tree(edit rng, depth - 1))
    4 => :grouped(any_tree(edit rng, depth - 1))
    5 | 6 => :operation(
      any_tree(edit rng, depth - 1),
      pick(edit rng, operators),
      any_tree(edit rng, depth - 1),
    )
    else => :call(
      pick(edit rng, functions),
      List.filled_by(rng.below(4), _ => any_tree(edit rng, depth - 1)),
    )
  }
}

// A reference that's to be found.
data Found { area: Area, function: Text, is_whole_argument: Bool }

fn references_in(tree: Tree, function: Str, is_argument: Bool) -> List<Found> {
  match tree {
    :reference(area) => [Found { area, function, is_whole_argument: is_argument }]
    :literal(_) => []
    :negated(inner) | :grouped(inner) => references_in(inner, function, false)
    :operation(left, _, right) =>
      references_in(left, function, false) + references_in(right, function, false)
    :call(name, arguments) => arguments.flat_map(argument => references_in(argument, name, true))
  }
}

fn in_any_case(edit rng: Rng, text: Str) -> Text {
  if rng.below(2) == 0 { text.upper_ascii() } else { text.lower_ascii() }
}

fn sheet_prefix(edit rng: Rng, sheet: Size) -> Text {
  if sheet == 0 and rng.below(3) > 0 { return "" }
  name = in_any_case(edit rng, sheet_names[sheet])
  if name.has(' ') or rng.below(2) == 0 { "'{name.replace("'", "''")}'!" } else { "{name}!" }
}

// Returns the two ends, in either order.
fn written_ends(edit rng: Rng, axis: Axis, span: Span) -> List<Text> {
  ends = if rng.below(4) == 0 { [span.last, span.first] } else { [span.first, span.last] }
  ends.map(line => pick(edit rng, ["", "$"]) + in_any_case(edit rng, axis.line_name(line)))
}

fn written_area(edit rng: Rng, area: Area) -> Text {
  prefix = sheet_prefix(edit rng, area.sheet)
  (rows, columns) =
    (written_ends(edit rng, :rows, area.rows), written_ends(edit rng, :columns, area.columns))
  colon = pick(edit rng, [":", ":", " :", ": ", " :\t"])
  if area.open_axis is some(axis) {
    start = axis.line_name(area.span(axis).first)
    if axis is :rows { return "{prefix}{columns[0]}{start}{colon}{columns[1]}" }
    return "{prefix}{start}{rows[0]}{colon}{rows[1]}"
  }

  if area.rows.count() == address.last_row { return "{prefix}{columns.join(colon)}" }
  if area.columns.count() == address.last_column { return "{prefix}{rows.join(colon)}" }
  start = "{prefix}{columns[0]}{rows[0]}"
  if area.is_single() and rng.below(4) > 0 { return start }

  // Q1:Budget!B2 would be a run of sheets.
  is_repeated = rng.below(2) == 0 and start.upper_ascii() != "Q1"
  end_prefix = if is_repeated { sheet_prefix(edit rng, area.sheet) } else { "" }
  "{start}{colon}{end_prefix}{columns[1]}{rows[1]}"
}

// With `is_moved`, each reference points somewhere else.
fn written(edit rng: Rng, tree: Tree, is_moved: Bool = false) -> Text {
  text = match tree {
    :reference(area) => written_area(edit rng, if is_moved { any_area(edit rng) } else { area })
    :literal(index) => pick(edit rng, literals[index])
    :negated(inner) => "-{written(edit rng, inner, is_moved)}"
    :grouped(inner) => "({written(edit rng, inner, is_moved)})"
    :operation(left, operator, right) =>
      "{written(edit rng, left, is_moved)}{operator}{written(edit rng, right, is_moved)}"
    :call(name, arguments) => {
      inside = arguments.map(argument => written(edit rng, argument, is_moved)).join(",")
      "{in_any_case(edit rng, name)}({inside})"
    }
  }

  spaces: List<Text> = ["", "", "", " ", " \t"]
  "{pick(edit rng, spaces)}{text}{pick(edit rng, spaces)}"
}

// The logic as a reader sees it, which two trees can share, as in a+b+c.
fn logic_of(tree: Tree) -> Text {
  match tree {
    :reference(_) => "cell"
    :literal(index) => literals[index][0]
    :negated(inner) => "-{logic_of(inner)}"
    :grouped(inner) => "({logic_of(inner)})"
    :operation(left, operator, right) => "{logic_of(left)}{operator}{logic_of(right)}"
    :call(name, arguments) => "{name}({arguments.map(logic_of).join(",")})"
  }
}

fn parsed(text: Str) -> Formula {
  var sheets = formula.SheetIndex()
  for sheet, name in sheet_names { sheets[formula.sheet_key(name)] = sheet }
  formula.parse(text, 0, sheets)
}

test "every reference in a drawn formula is found, and nothing else is" {
  var rng = random.new(each(0..seeds))
  for _ in 0..10 {
    tree = any_tree(edit rng, 4)
    text = written(edit rng, tree)
    found = parsed(text).references.map(each => Found {
      area: each.area,
      function: each.function(),
      is_whole_argument: each.is_whole_argument,
    })

    expect (text, found) == (text, references_in(tree, "", false))
  }
}

test "a formula's shape doesn't depend on its spelling, or on where its references point" {
  var rng = random.new(each(0..seeds))
  tree = any_tree(edit rng, 4)
  expect parsed(written(edit rng, tree)).shape
    == parsed(written(edit rng, tree, is_moved: true)).shape
}

test "formulas with different logic never share a shape" {
  var rng = random.new(1), logics = Map<Text, Text>()
  for _ in 0..20 * seeds {
    tree = any_tree(edit rng, 2)
    expect logics.get_or_insert(parsed(written(edit rng, tree)).shape, logic_of(tree))
      == logic_of(tree)
  }
}
