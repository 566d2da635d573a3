fn parsed(text: Str) -> Formula {
  parse(text, 0, Map.of_pairs([("budget", Size(0)), ("ann's costs", Size(1)), ("dec", Size(2))]))
}

fn areas_in(text: Str) -> Text {
  areas = parsed(text).references.flat_map(each => each.areas())
  areas.map(area => "{area.sheet}/{area.name()}").join(" ")
}

test "references are found" {
  expect areas_in("SUM($B$2:b8)*C1") == "0/B2:B8 0/C1"
  expect areas_in("'Ann''s costs'!A1+BUDGET!B:C+2:3") == "1/A1 0/B:C 0/2:3"
  expect areas_in("SUM(Dec!A1:Dec!B2)") == "2/A1:B2"
  expect areas_in(each("SUM(Jan:Dec!B2)", "SUM('Week 1:Dec'!B2)")) == "2/B2"
  expect areas_in("#N/A/B2+#DIV/0!/B3") == "0/B2 0/B3"
  expect areas_in("A1:INDEX(B1:B9,2)") == "0/A1 0/B1:B9"
}

test "a run is its ends and the sheets between them, however it's spelled" {
  run = each("Budget:Dec", "'budget:DEC'", "Dec:Budget", "Budget : 'Dec'")
  expect areas_in("SUM({run}!B2:B3)") == "0/B2:B3 1/B2:B3 2/B2:B3"
  expect parsed("SUM({run}!B2:B3)").blind_spot == "a run of sheets"
}

test "an end that isn't listed is compared as it's written" {
  expect areas_in("SUM(Dec:Jan!B2)") == "2/B2"
  expect parsed("SUM(Jan:Dec!B2)").shape != parsed(each("SUM(Feb:Dec!B2)", "SUM(Dec:Jan!B2)")).shape
  expect areas_in(each("SUM(Jan:Feb!B2)", "SUM([Last year]Jan:Dec!B2)")) == ""
}

test "two ends on different sheets aren't one range" {
  expect areas_in("SUM(A1:Dec!B2)") == "0/A1 2/B2"
  expect areas_in("SUM(Dec!A1:Budget!B2)") == "2/A1 0/B2"
  expect areas_in("SUM(Jan:Budget!B:B)") == "0/B:B"
}

test "what only looks like a reference isn't one" {
  expect areas_in(each(`"A1 ""B2"""`, "LOG10(1E+5)", "Costs[A1]", "Rate_A1", "#REF!A1")) == ""
  expect areas_in(each("Elsewhere!A1", "[Last year]Budget!A1", "Budget!#REF!")) == ""
}

test "spelling doesn't change a shape" {
  expect parsed("sum( $A$1:A9 ) * 1.50").shape == parsed("SUM(C3:D4)*15E-1").shape
  expect parsed("'elsewhere'!$A$1").shape == parsed("Elsewhere!A1").shape
}

test "logic changes a shape" {
  (one, other) = each(
    ("A1+A2", "A1-A2"),
    ("A1*2", "A1*3"),
    (`IF(A1,"a")`, `IF(A1,"A")`),
    (`"a b"`, `"ab"`),
    (`"1"`, "1"),
    ("A1", "#REF!"),
    ("Elsewhere!A1", "Elsewhere!A2"),
  )
  expect parsed(one).shape != parsed(other).shape
}

test "arithmetic on typed numbers is a constant" {
  expect parsed("(1200+50)*5%").is_constant
  expect not parsed(each("A1", "TODAY()", "Rate", "Elsewhere!A1")).is_constant
}

test "a damaged formula is refused" {
  expect parsed(" ") fails FormulaError.empty
  expect parsed(each(`"a`, "'a!A1")) fails FormulaError.unclosed_quote
  expect parsed(each("SUM(A1", ")(", "Costs[a", "\{1,2")) fails FormulaError.unbalanced
  expect parsed("'a'A1") fails FormulaError.missing_bang
}

test "a reference knows its function" {
  references = parsed("A1+SUM((A2:A2),Round(Budget!A3,0),A4)").references
  expect references.map(each => each.function()) == ["", "sum", "round", "sum"]
  expect references.map(each => each.is_written_as_range) == [false, true, false, false]
  expect references[1].call == references[3].call
}

test "a reference knows whether it's all of its argument" {
  references = parsed("SUM( A1:A2 ,-B1,C1*2,(D1)*2,(2,E1);F1)+G1").references
  expect references.map(each => each.is_whole_argument)
    == [true, false, false, false, false, true, false]
}

test "what can't be traced is noted" {
  (text, expected) = each(
    (`Indirect("A1")+OFFSET(A1,1,1)`, "Indirect"),
    ("A1*Rate", "Rate"),
    ("SUM(Costs[Net])", "Costs[Net]"),
    ("Elsewhere!A1", "Elsewhere!A1"),
    ("SUM(A1:INDEX(B1:B9,2))", "a range that it works out"),
    ("SUM('Week 1:Dec'!B2)", "a run of sheets"),
    ("Dec!B:B*2", "a range outside a function"),
    ("ROUND(@B1:B9,0)", "the @ operator"),
    ("_xlfn.SHEET()", "_xlfn.SHEET"),
    ("A1*RAND()", "RAND"),
    ("SUM(A1#)", "a spilled range"),
    ("SUMIF(A1:A9,C1,B1)", "ranges of different sizes"),
  )
  expect parsed(text).blind_spot == expected
}

test "an ordinary formula can be traced" {
  text = each(
    "IF(TRUE,#N/A,1E3)",
    "SUMIF(A1:A9,C1)",
    "SUMIF(A1:A9,\{1,2})",
    "LOOKUP(C1,\{0,5},\{1,2})",
    "SUMIF(A1:A9,C1,B1:B9)",
    `"OFFSET("`,
  )
  expect parsed(text).blind_spot is none
}

test "a function that sizes its last range by another is traced just if that names all it reads" {
  wanted = each("C1", `"a,b"`, `{"a","b"}`, "\{1;2}", "MAX(C1,C2)", "(C1+C2)")
  searched = each("A1:A9", "INDEX(A1:A9,0)", "1/(A1:A9=C1)", "1/(LEN(A1:A9)>C1)")
  last =
    each("B1:B9", "Dec!B2:B10", "B1", "B1:B8", "B1:J1", "(B1)", "INDEX(B1:B9,9)", "IF(C1,B1,D1)")
  call = each(
    "SUMIF({searched},{wanted},{last})",
    "AverageIf({searched};{wanted};{last})",
    "LOOKUP({wanted},{searched},{last})",
  )
  text = each(call, "E1+SUM(E2,{call},E3)")
  expect (parsed(text).blind_spot is none) == (last is "B1:B9" | "Dec!B2:B10")
}

const lists: List<Text> = [
  "B1:B3",
  "SORT(B1:B3)",
  "ROUND(Dec!B:B,0)",
  "_xlfn.SEQUENCE(3)",
  `TEXTSPLIT(A1,",")`,
  "\{1,2}*A1",
  "IF(SUM(A1:A2)>0,(B1:B3),0)",
  "Elsewhere!A1:A3",
  "OFFSET(A1,0,0,3)",
  "Costs[Net]",
  "A1#",
  "Budget:Dec!B2",
  "Jan:Feb!B2",
  "A1:INDEX(B1:B9,2)",
  "SUMIF(A1:A9,D1:D3,B1:B9)",
  "SUMIFS(B1:B9,A1:A9,\{1;2})",
  "VLOOKUP(D1:D3,A1:B9,2)",
  "LARGE(B1:B9,\{1,2})",
  "SUBTOTAL(\{1,9},B1:B9)",
  "XLOOKUP(D1,A1:A9,B1:C9)",
  "INDEX(B1:B9,0)",
  "INDEX(B1:C9,2)",
  "INDEX(B1:C9,2,)",
  "INDEX(B1:B9,D1)",
  "INDEX(B1:B9,MATCH(D1,A1:A9,0)-1)",
  "INDEX(B1:B9,1-1)",
]

test "a formula may spill if it comes to a list" {
  list = each(lists)
  expect parsed(each(list, "SUM(A1:A2)+ABS({list})", "\{={list}}")).may_spill
}

test "a formula doesn't spill if a function makes one value of its list" {
  list = each(lists)
  text = each("SUM({list})", "ROUND(MAX(0,2*{list}),0)", "\{=SUM(IF({list}>0,1))}")
  expect not parsed(text).may_spill
}

test "an ordinary formula doesn't spill" {
  text = each(
    "ROUND(B2:B2,0)+Elsewhere!A1+Budget!#REF!",
    "IF(TRUE,RAND(),\"a\")",
    "SUMIF(A1:A9,D1,B1:B9)",
    "SUMIFS(B1:B9,A1:A9,D1,C1:C9,D2)/COUNTIFS(A1:A9,D1,C1:C9,D2)",
    "IFERROR(VLOOKUP(D1,A1:B9,2,FALSE),0)",
    "_xlfn.XLOOKUP(D1,A1:A9,B1:B9,0)",
    "SUBTOTAL(9,B1:B9)*NETWORKDAYS(A1,A2,C1:C9)",
    "INDEX(B1:B9, 2 )",
    "INDEX(B1:C9;MATCH(D1;A1:A9;0);2)",
  )
  expect not parsed(text).may_spill
}
