// Splits a formula into its logic and the cells that it reads.
part lists

import scan
import unicode
import ./address { Area, Place }
import ./number

// A call of a function, whose name is in lower case. Calls are told apart by where they start.
pub data Call { function: Text, offset: Size }

pub data Reference {
  area: Area,                 // on its first sheet
  run_end: Size?,             // the last sheet of a run, as in Jan:Mar!B2
  is_written_as_range: Bool,  // true of B2:B2, and false of B2
  call: Call?,                // the innermost call that it's an argument of
  is_whole_argument: Bool,    // true in SUM(B2:B8), and false in SUM(B2:B8*2)
} where (run_end else area.sheet) >= area.sheet

pub fn Reference.function(self) -> Str {
  if @call is some(call) { call.function } else { "" }
}

pub fn Reference.is_run(self) -> Bool { @run_end is not none }
pub fn Reference.last_sheet(self) -> Size { @run_end else @area.sheet }
pub fn Reference.has_sheet(self, sheet: Size) -> Bool { @area.sheet <= sheet <= @last_sheet() }
pub fn Reference.on(self, sheet: Size) -> Area { Area { ..@area, sheet } }

pub spec fn Reference.reads(self, place: Place) -> Bool {
  @has_sheet(place.sheet) and @area.rows.has(place.row) and @area.columns.has(place.column)
}

// Returns what it reads on a sheet. If it doesn't read that one, this is what it reads on its
// first.
pub fn Reference.on_or_first(self, sheet: Size?) -> Area {
  if sheet is some(wanted) and @has_sheet(wanted) { @on(wanted) } else { @area }
}

// Returns what it reads on each of its sheets.
pub fn Reference.areas(self) -> List<Area> {
  List.filled_by(@last_sheet() - @area.sheet + 1, nth => @on(@area.sheet + nth))
}

pub const run_of_sheets = "a run of sheets"

pub data Formula {
  // The formula's tokens, with a placeholder for each reference. Spacing, the case of names and the
  // spelling of numbers make no difference to it. Amounts are calculated from it too.
  shape: Text = "",
  references: List<Reference> = [],
  // True if it's only arithmetic on typed numbers, such as =1200+50.
  is_constant: Bool = true,
  // The first thing in it that may depend on more than its references show, such as INDIRECT.
  blind_spot: Text? = none,
  // True if it may come to a list, and fill cells that the listing doesn't have.
  may_spill: Bool = false,
} where not is_constant or references.is_empty()

pub table FormulaError | message: Str {
  empty                | "the formula is empty"
  unclosed_quote       | "the formula has a quote that isn't closed"
  unbalanced           | "the formula's brackets don't match"
  missing_bang         | "the formula has a quoted sheet name with no ! after it"
}

// Each listed sheet's index, by `sheet_key`.
pub type SheetIndex = Map<Text, Size>

pub fn sheet_key(name: Str) -> Text { unicode.lower(name) }

const spaces = ascii_set(" \t")
const word_marks = ascii_set("_.$\\")
const error_letters = ascii_set_where(c => c is 'a'..='z' | 'A'..='Z' | '0'..='9' | '_')

// These work out which cells to read, depend on where cells are, or never come to the same twice.
// TABLE fills a what-if table from a formula and from values that it doesn't name.
const untraceable: List<Text> = [
  "indirect", "offset", "row", "column", "cell", "getpivotdata", "anchorarray", "single", "sheet",
  "sheets", "formulatext", "rand", "randbetween", "randarray", "table",
]

const argument_ends = ascii_set(",;)")

data Bracket {
  call: Call?,    // the innermost one
  is_call: Bool,  // false of one that only groups, or holds an array
  // For each argument so far, how many of the formula's references come before it.
  argument_starts: List<Size>,
  list_arguments: List<Size> = [],  // the ones that may be lists
  positions: Int = 0,               // how many after the first are known to be at least 1
}

type Parser {
  input: scan.Scanner,
  home: Size,
  formula: Formula = Formula {},
  brackets: List<Bracket> = [],  // the ones that are open
  next_call: Call? = none,       // a function whose bracket comes next
  is_at_argument: Bool = false,  // whether the next token is the first of an argument
}

// Parses the text after the equals sign of a formula on the sheet `home`.
pub fn parse(text: Str, home: Size, sheets: SheetIndex) -> Formula {
  var parser = Parser { input: scan.new(text), home }
  loop {
    parser.input.skip_while(spaces)
    next = parser.input.peek_byte() else break
    match next {
      '"' => parser.read_string()
      '#' => parser.read_error_value()
      else => if next == '\'' or next == '[' or is_word_byte(next) {
        parser.read_operand(sheets)
      } else {
        parser.read_symbol(next)
      }
    }
  }

  if not parser.brackets.is_empty() { fail FormulaError.unbalanced }
  if parser.formula.shape.is_empty() { fail FormulaError.empty }
  take parser.formula
}

// Whether a call that has just ended may read more than its third argument names. That takes its
// size from the range that's searched, so SUMIF(A1:A9, "x", B1) adds up B1:B9.
fn resizes_last_range(bracket: Bracket, references: [Reference]) -> Bool {
  [first, second, third] = bracket.argument_starts else return false
  call = bracket.call else return false
  searched = match call.function {
    "sumif" | "averageif" => references[first..second]
    "lookup" => references[second..third]
    else => return false
  }

  if third == references.size { return false }
  [last] = references[third..] else return true
  (height, width) = last.area.dimensions()
  not (last.is_whole_argument
    and last.call == call
    and searched.any(each => each.area.dimensions() == (height, width))
    and searched.all(
      each => each.area.rows.count() <= height and each.area.columns.count() <= width
    ))
}

fn Parser.note_blind_spot(edit self, what: Str) {
  if @formula.blind_spot is none { @formula.blind_spot = what }
}

// Notes something that can't be traced, and may stand for several cells.
fn Parser.note_blind_list(edit self, what: Str) {
  @note_blind_spot(what)
  @note_list()
}

fn is_word_byte(byte: u8) -> Bool {
  byte >= 128 or byte.is_letter() or byte.is_digit() or word_marks.has(byte)
}

// A listing's line can't hold a line break, so two different runs of tokens never share a shape.
fn Parser.add_token(edit self, token: Str) {
  @formula.shape.add(token)
  @formula.shape.push('\n')
  @is_at_argument = false
}

// A sheet's name can begin with a double quote, and mustn't pass for a string.
fn Parser.add_name(edit self, name: Str) {
  @formula.is_constant = false
  if name.starts_with("\"") { @formula.shape.push('\'') }
  @add_token(unicode.lower(name))
}

fn Parser.innermost_call(self) -> Call? { (try @brackets.last()).call }

fn Parser.add_reference(edit self, area: Area, written: Str, run_end: Size? = none) {
  @formula.is_constant = false
  is_written_as_range = written.has(':')

  // =B:B*2 reads the cell in its own row, or else spills into cells that aren't listed.
  if @innermost_call() is none and not area.is_single() {
    @note_blind_spot("a range outside a function")
  }

  if not area.is_single() { @note_list() }
  is_whole_argument = @is_at_argument and @is_at_argument_end()
  @formula.references.push(Reference {
    area,
    run_end,
    is_written_as_range,
    call: @innermost_call(),
    is_whole_argument,
  })

  @add_token("")
}

fn Parser.is_at_argument_end(edit self) -> Bool {
  @input.skip_while(spaces)
  @input.peek_byte() is some(next) and argument_ends.has(next)
}

fn Parser.read_symbol(edit self, symbol: u8) {
  _ = @input.next()
  if symbol is '(' | '{' {
    call = @next_call.take()
    @brackets.push(Bracket {
      call: call else @innermost_call(),
      is_call: call is not none,
      argument_starts: [@formula.references.size],
    })
  }

  if symbol is ',' | ';' and edit @brackets.last() is some(bracket) {
    bracket.argument_starts.push(@formula.references.size)
  }

  if symbol is ')' | '}' {
    closed = @brackets.pop() else fail FormulaError.unbalanced
    if closed.is_call and resizes_last_range(closed, @formula.references) {
      @note_blind_spot("ranges of different sizes")
    }

    @note_result(closed)
  }

  if symbol == ':' { @note_blind_list("a range that it works out") }
  if symbol == '@' { @note_blind_spot("the @ operator") }
  @add_token("{Char(symbol)}")
  @is_at_argument = symbol is '(' | ',' | ';' and @brackets.last()?.is_call == true
}

fn Parser.read_string(edit self) {
  @formula.is_constant = false
  text = eat_quoted(edit @input, '"')
  @add_token("\"{text}")
}

// Reads #N/A, #DIV/0! and the like. #REF!B2 is what's left of a reference to a deleted sheet.
fn Parser.read_error_value(edit self) {
  start = @input.offset()
  _ = @input.eat("#")
  @input.skip_while(error_letters)

  // Any other slash is a division, which a reference may follow.
  if @input.text_since(start).lower_ascii() is "#n" | "#div" and @input.eat("/") {
    @input.skip_while(error_letters)
  }

  if @input.eat("!") { _ = eat_area(edit @input, 0, _ => false) } else { _ = @input.eat("?") }
  name = @input.text_since(start)
  if name == "#" { @note_blind_list("a spilled range") }
  @add_name(name)
}

// Reads a reference, a function's name, a number or some other name.
fn Parser.read_operand(edit self, sheets: SheetIndex) {
  start = @input.offset()
  if (eat_sheet_name(edit @input) else eat_run_name(edit @input, sheets)) is some(name) {
    @read_sheet_reference(name, sheets)
  } else if @eat_home_area(sheets) is some(area) {
    @add_reference(area, @input.text_since(start))
  } else {
    word = eat_word(edit @input)
    if is_cut_at_exponent(word) and (@input.eat("+") or @input.eat("-")) {
      _ = eat_word(edit @input)
    }

    whole = @input.text_since(start)
    value = number.canonical(whole) else return @add_word(whole, start)
    if whole.to_int() is some(1..) { @note_position(start) }
    @add_token(value)
  }
}

// B2:Budget!B9 is one range, if the formula is on the sheet Budget.
fn Parser.eat_home_area(edit self, sheets: SheetIndex) -> Area? {
  home = @home
  eat_area(edit @input, home, name => sheets.get(sheet_key(name)) == home)
}

// A name that isn't a function's is a defined name or a table, which a listing doesn't have.
fn Parser.add_word(edit self, word: Str, offset: Size) {
  lower = word.lower_ascii()
  if @input.peek_byte() == '(' {
    call = Call { function: lower, offset }
    if untraceable.has(bare_name(call)) { @note_blind_spot(word) }
    @next_call = call
  } else if lower is not "true" | "false" {
    @note_blind_list(word)
  }

  @add_name(word)
}

fn is_cut_at_exponent(word: Str) -> Bool {
  (word.ends_with("e") or word.ends_with("E")) and number.canonical(word + "0") is not none
}

// A sheet that isn't listed can't be aligned, so a reference to it is compared as it's written.
fn Parser.read_sheet_reference(edit self, name: Str, sheets: SheetIndex) {
  start = @input.offset()
  area = eat_area(edit @input, 0, again => sheet_key(again) == sheet_key(name))

  if area is some(found) and name.cut_last(':') is (first, some(last)) {
    if @read_run(first, last, found, @input.text_since(start), sheets) { return }
  }

  if area is some(found) and sheets.get(sheet_key(name)) is some(sheet) {
    @add_reference(Area { ..found, sheet }, @input.text_since(start))
  } else {
    written = "{name}!{area.map(found => found.name()) else ""}"
    @note_blind_spot(written)
    if area is some(found) and (name.has(':') or not found.is_single()) { @note_list() }
    @add_name(written)
  }
}

// A run is its two ends and the sheets listed between them. An end that isn't listed is compared as
// it's written. Returns false if neither is listed, or if it's in another workbook.
fn Parser.read_run(
  edit self,
  first: Str,
  last: Str,
  area: Area,
  written: Str,
  sheets: SheetIndex,
) -> Bool {
  (one, other) = (sheets.get(sheet_key(first)), sheets.get(sheet_key(last)))
  start = one else other else return false
  if one is none or other is none {
    if first.has('[') or last.has('[') { return false }
    @add_name(if one is none { "{first}:" } else { ":{last}" })
  }

  end = other else start
  @note_blind_list(run_of_sheets)
  @add_reference(Area { ..area, sheet: min(start, end) }, written, run_end: max(start, end))
  true
}

// Returns what's between two quotes. Inside them, a doubled quote stands for one.
fn eat_quoted(edit input: scan.Scanner, quote: Ascii) -> Text {
  mark = "{Char(quote)}"
  _ = input.eat(mark)
  var text = ""
  loop {
    text.add(input.eat_until(quote))
    if not input.eat(mark) { fail FormulaError.unclosed_quote }
    if not input.eat(mark) { return text }
    text.add(mark)
  }
}

// A word takes in anything in square brackets, as in Costs[Unit price] and [Last year]Budget.
fn eat_word(edit input: scan.Scanner) -> Str {
  start = input.offset()
  var depth = 0
  while input.peek_byte() is some(byte) and (depth > 0 or byte == '[' or is_word_byte(byte)) {
    if byte == '[' { depth += 1 }
    if byte == ']' { depth -= 1 }
    if byte == '\'' { _ = input.next() }  // This escapes the next character.
    _ = input.next()
  }

  if depth > 0 { fail FormulaError.unbalanced }
  input.text_since(start)
}

// Reads Budget! or 'Cost centers'!, and otherwise leaves the input as it was.
fn eat_sheet_name(edit input: scan.Scanner) -> Text? {
  if input.peek_byte() == '\'' {
    name = eat_quoted(edit input, '\'')
    if not input.eat("!") { fail FormulaError.missing_bang }
    return name
  }

  var ahead = input
  name = eat_word(edit ahead)
  if not ahead.eat("!") { return none }
  input = ahead
  name
}

// Reads Jan:Mar!, and otherwise leaves the input as it was. In B2:Budget!B9, B2 is a cell, unless
// there's a sheet of that name.
fn eat_run_name(edit input: scan.Scanner, sheets: SheetIndex) -> Text? {
  var ahead = input
  first = eat_word(edit ahead)
  ahead.skip_while(spaces)
  if not ahead.eat(":") { return none }
  ahead.skip_while(spaces)
  last = try eat_sheet_name(edit ahead)
  if address.parse_place(first, 0) is not none and not sheets.has(sheet_key(first)) { return none }
  input = ahead
  "{first}:{last}"
}

// Reads a cell or a range, and otherwise leaves the input as it was. A range may name a sheet after
// its colon, if `is_same_sheet` accepts that name.
fn eat_area(edit input: scan.Scanner, sheet: Size, is_same_sheet: fn(Str) -> Bool) -> Area? {
  var after_start = input
  start = eat_word(edit after_start)
  var after_end = after_start
  after_end.skip_while(spaces)
  if after_end.eat(":") {
    after_end.skip_while(spaces)
    is_elsewhere = eat_sheet_name(edit after_end) is some(name) and not is_same_sheet(name)
    end = eat_word(edit after_end)
    if not is_elsewhere
        and not is_at_call_or_sheet(after_end)
        and address.parse_area("{start}:{end}", sheet) is some(area) {
      input = after_end
      return area
    }
  }

  if is_at_call_or_sheet(after_start) { return none }
  area = try address.parse_area(start, sheet)
  input = after_start
  area
}

// LOG10( and Jan:Dec! only look like addresses.
fn is_at_call_or_sheet(input: scan.Scanner) -> Bool { input.peek_byte() is some('(' | '!') }
