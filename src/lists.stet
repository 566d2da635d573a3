// Works out whether a formula may come to a list, and so spill. A list passes out through each
// bracket around it, until it gets to a function that's known to make one value of it.
part of formula

// These may give a list even if none of their arguments is one.
const list_makers: List<Text> = [
  "sequence", "randarray", "makearray", "munit", "expand", "hstack", "vstack", "flatten",
  "wraprows", "wrapcols", "frequency", "textsplit", "split", "regexextract", "filterxml",
  "indirect", "offset", "anchorarray", "stockhistory", "googlefinance", "importrange",
  "importdata", "importhtml", "importxml", "importfeed",
]

// These give one value, whichever of their arguments are lists.
const summaries: List<Text> = [
  "sum", "sumproduct", "sumsq", "product", "average", "averagea", "geomean", "harmean",
  "median", "mode", "mode.sngl", "min", "mina", "max", "maxa", "count", "counta", "countblank",
  "countunique", "stdev", "stdevp", "stdev.s", "stdev.p", "var", "varp", "var.s", "var.p", "correl",
  "slope", "intercept", "and", "or", "xor", "concat", "textjoin", "rows", "columns",
]

fn bare_name(call: Call) -> Str { call.function.trim_prefix("_xlfn.") }

// Whether a call is known to make one value of a list in its nth argument. That depends on the
// argument, since SUMIF(A1:A9, D1:D3, B1:B9) gives a sum for each of D1:D3.
fn Bracket.sums_up(self, function: Str, nth: Size, references: [Reference]) -> Bool {
  match function {
    "countif" | "large" | "small" | "irr" | "mirr" => nth == 0
    "percentile" | "percentile.inc" | "quartile" | "quartile.inc" => nth == 0
    "vlookup" | "hlookup" | "match" | "xmatch" | "rank" | "rank.eq" => nth == 1
    "lookup" | "subtotal" | "npv" | "xnpv" | "forecast" => nth > 0
    "workday" | "networkdays" => nth == 2
    "xirr" => nth < 2
    "sumif" | "averageif" | "countifs" => nth % 2 == 0
    "sumifs" | "averageifs" | "minifs" | "maxifs" => nth == 0 or nth % 2 == 1
    "index" => nth == 0 and @picks_one_cell(references)
    "xlookup" => nth == 1
      or (nth == 2 and @size_of(1, references) is some(size) and @size_of(2, references) == size)
    else => summaries.has(function)
  }
}

// INDEX gives a whole row or column for a position that's left out, or comes to 0.
fn Bracket.picks_one_cell(self, references: [Reference]) -> Bool {
  @positions == @argument_starts.size - 1
    and (@positions > 1 or (@positions == 1 and @size_of(0, references) is some((1, _) | (_, 1))))
}

// Returns the height and width of an argument that's just a reference. The bracket has just ended.
fn Bracket.size_of(self, nth: Size, references: [Reference]) -> (Int, Int)? {
  end = @argument_starts.get(nth + 1) else references.size
  [only] = references[@argument_starts[nth]..end] else return none
  if only.is_whole_argument and only.call == @call { only.area.dimensions() } else { none }
}

fn Bracket.gives_list(self, references: [Reference]) -> Bool {
  // Several items in plain brackets are an array, as in {1,2}.
  if not @is_call {
    return not @list_arguments.is_empty() or @argument_starts.size > 1
  }

  function = bare_name(@call else panic("a call's bracket has it"))
  list_makers.has(function) or @list_arguments.any(nth => not @sums_up(function, nth, references))
}

// Notes that what has just been read may be a list.
fn Parser.note_list(edit self) {
  if edit @brackets.last() is some(bracket) {
    bracket.list_arguments.push(bracket.argument_starts.size - 1)
  } else {
    @formula.may_spill = true
  }
}

// Notes that what has been read since `start` is at least 1, if it's all of a later argument.
fn Parser.note_position(edit self, start: Size) {
  if @input.text_since(0)[..start].trim_end().bytes.last() is some(',' | ';')
      and @is_at_argument_end()
      and edit @brackets.last() is some(bracket) {
    bracket.positions += 1
  }
}

fn Parser.note_result(edit self, closed: Bracket) {
  if closed.gives_list(@formula.references) { @note_list() }
  if closed.is_call and closed.call is some(call) and bare_name(call) is "match" | "xmatch" {
    @note_position(call.offset)
  }
}
