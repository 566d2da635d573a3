import ./formula

const home = CellId { version: :after, id: 0 }

// What A1, A2 and so on hold. The rest are blank.
fn sample(row: Int) -> Value {
  match row {
    1 => :number(Real.of(4))
    2 => :text("tbc")
    4 => :number(Real.of(-1))
    5 => :text("007")
    6 => :truth(true)
    7 => :fault(Fault { cell: home, cause: :math(:divides_by_zero) })
    8 => :fault(Fault { cell: home, cause: :uses("VLOOKUP") })
    else => :blank
  }
}

fn result_of(text: Str) -> Text {
  parsed = formula.parse(text, 0, Map())
  value = evaluate(home, instructions.compile(parsed.shape), nth => {
    rows = parsed.references[nth].area.rows
    if rows.is_single() { return Operand.cell(sample(rows.first)) }
    var tally = Tally()
    for row in rows.first..=rows.last { tally.add(sample(row)) }
    :range(tally)
  })

  match value {
    :number(number) => real.cents_text(number.cents()).trim_suffix(".00")
    :truth(truth) => "{truth}"
    :text(words) => "'{words}'"
    :fault(fault) => "{fault.cause}"
    :blank => panic("a formula is never blank")
  }
}

test "arithmetic is worked out as Excel does it" {
  expect result_of("ROUND(1.005,2)+-2^2*50%") == "3.01"
  expect result_of("2^3^2-10/4*2") == "59"
  expect result_of("ABS(A4)+A3+A5+A6") == "9"
  expect result_of("A3") == "0"
  expect result_of("+A2") == "'tbc'"
  expect result_of("--(A1>3)") == "1"
}

test "values are compared as Excel compares them" {
  truth = each(
    "0.1+0.2=0.3",
    "1/3*3>=1",
    "1<>2",
    "2<=2",
    `A2="TBC"`,
    `"Äb"="äB"`,
    `"ab"<"B"`,
    `"a-b"<>"ab"`,
    "A5<>7",
    `9<"1"`,
    `"z"<FALSE`,
    "TRUE>FALSE",
    "TRUE>1",
    "A3=0",
    `A3=""`,
    "A3=FALSE",
    "A3=A9",
  )
  expect result_of(truth) == "true"
  expect result_of(each("1>1", "1<1", "2<=1", "1>=2", "1=2", "A3<>0", `0=""`)) == "false"
}

test "ranges and references skip text, truths and blanks" {
  cells = each("A1:A6", "A1,A2,A3,A4,A5,(A6)", "IF(TRUE,A1:A3),A4:A6")
  results = Summary.all.map(summary => result_of("{summary.name}({cells})"))
  expect results == ["3", "1.50", "-1", "4", "2"]
}

test "a function of no numbers comes to 0, apart from AVERAGE" {
  results = Summary.all.map(summary => result_of("{summary.name}(A2:A3)"))
  expect results == ["0", "math(divides_by_zero)", "0", "0", "0"]
}

expect result_of(`SUM("2",TRUE,)`) == "3"
expect result_of(`COUNT("2",TRUE,"x",1/0,#REF!,A1:A7)`) == "4"
expect result_of("SUM(1/3,1/3,1/3,-1)=0") == "true"
expect result_of(each("SUM(1E16,1,-1E16)", "SUM(-1E16,1E16,1)")) == "1"

test "an IF's unused branch doesn't count" {
  unused = each("1/0", "A7", "A8", "SORT(A1:A9)", "A1:A2", `A1&"x"`)
  expect result_of("IF(A1,5,{unused})+IF(A3,{unused},2)") == "7"
}

expect result_of("IF(0,1)") == "false"
expect result_of(`IF("True",IF(A4>0,1,IF(A1=4,2,3)),4)`) == "2"

test "what has no value says why" {
  (text, cause) = each(
    ("1/A3", "math(divides_by_zero)"),
    ("IF(A7,1,2)+1", "math(divides_by_zero)"),
    ("MAX(A1:A7)", "math(divides_by_zero)"),
    ("A7=1", "math(divides_by_zero)"),
    ("1E308*10", "math(too_large)"),
    ("COUNT((-8)^(1/3))", "math(impossible_power)"),
    ("A2*1", "text_as_number"),
    ("IF(A2,1,2)", "text_as_number"),
    (`SUM("x")`, "text_as_number"),
    (`COUNT("5%"+1)`, "formatted_text"),
    (`"é">"f"`, "text_order"),
    ("A1:A2", "range_as_value"),
    ("SUM(A1:A2*2)", "range_as_value"),
    ("COUNT(A1:A2*2)", "range_as_value"),
  )
  expect result_of(text) == cause
  expect result_of(each("COUNT(A1:A8)", "SUM(A7:A8)", "A7+A8")).contains("VLOOKUP")
}
