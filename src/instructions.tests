import ./formula

fn compiled(text: Str) -> Text {
  shape = formula.parse(text, 0, Map.of_pairs([("budget", Size(0))])).shape
  compile(shape).map(written).join(" ")
}

fn written(instruction: Instruction) -> Text {
  match instruction {
    :number(number) => real.cents_text(number.cents()).trim_suffix(".00")
    :text(text) => "'{text}'"
    :truth(truth) => "{truth}"
    :error_value(name) => name
    :reference(nth) => "@{nth}"
    :negate => "negate"
    :apply(operator) => operator.symbol
    :round => "round"
    :abs => "abs"
    :summarize(summary, count) => "{summary.name}/{count}"
    :choose(if_false, if_error) => "choose({if_false},{if_error})"
    :jump(to) => "jump({to})"
    :give_up(what) => "<{what}>"
  }
}

expect compiled("1+2*3-4") == "1 2 3 * + 4 -"
expect compiled("2^3^2") == "2 3 ^ 2 ^"
expect compiled("-2^-A1%") == "2 negate @0 negate 100 / ^"
expect compiled("A1<=(+B1<>2)<C1") == "@0 @1 2 <> <= @2 <"
expect compiled(`Sum(A1:A3,"a,b",,TRUE)`) == "@0 'a,b' 0 true sum/4"
expect compiled("ROUND(ABS(A1);2)") == "@0 abs 2 round"
expect compiled("\{=MAX(A1:A3)}") == "@0 max/1"
expect compiled("IF(A1,2,3)+4") == "@0 choose(4,5) 2 jump(5) 3 4 +"
expect compiled("IF(A1,2)") == "@0 choose(4,5) 2 jump(5) false"
expect compiled("#N/A+#REF!B2+Budget!#REF!") == "#N/A #REF! + #REF! +"

test "an argument that gives up leaves the others their references" {
  expect compiled("IF(A1,A2+VLOOKUP(A3,\{1,2},2),A4)") == "@0 choose(4,5) <VLOOKUP> jump(5) @3"
}

test "what can't be calculated gives up, and says what it is" {
  (text, what) = each(
    ("1+vlookup(A1,B:C,2)", "VLOOKUP"),
    ("_xlfn._xlws.SORT(B:C)", "SORT"),
    ("Rate*2", "RATE"),
    ("A1&B1", "&"),
    ("Other!A1", "OTHER!A1"),
    ("'#1'!A1", "#1!A1"),
    (`'"1'!A1`, `'"1!A1`),
    ("Jan:Budget!A1", "a run of sheets with an end that isn't listed"),
    ("A1:INDEX(B:B,2)", "a range that it works out"),
    ("A1#", "#"),
    ("\{1,2}", "an array"),
    ("A1:B2 B2:C3", "a reference with no operator before it"),
    ("1 2", "a value with no operator before it"),
    ("1+", "an operator with nothing after it"),
    ("ROUND(1)", "ROUND with the wrong number of arguments"),
    ("SUM()", "SUM with the wrong number of arguments"),
    ("IF(1,2,3,4)", "IF with the wrong number of arguments"),
    ("1E999", "too large a number"),
  )
  expect compiled(text) == "<{what}>"
}

expect compiled("SUM(1,5;2)") == "<,> 2 sum/2"

test "brackets can be as deep as Excel has room for" {
  start = each("(", "1=1+1*1^SUM(")
  expect not compiled("{start.repeat(4095)}1{")".repeat(4095)}").has('<')
  expect compiled("{start.repeat(5000)}1{")".repeat(5000)}") == "<too many brackets>"
}

table Piece | text: Str {
  cell      | "A1"
  two       | "2"
  minus     | "-"
  less      | "<"
  equals    | "="
  percent   | "%"
  comma     | ","
  open      | "("
  close     | ")"
  brace     | "\{"
  end_brace | "}"
  sum       | " SUM("
  choice    | " IF("
  other     | " F("
  broken    | " #REF!"
}

test "any formula that can be read can be compiled" (pieces: List<Piece>) {
  text = pieces.map(piece => piece.text).join(" ")
  depth = text.count("(") + text.count("\{") - text.count(")") - text.count("}")
  expect not (compiled(text + ")".repeat(max(depth, 0))) catch _ { return }).is_empty()
}
