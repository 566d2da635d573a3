// Turns a formula's shape into instructions for a stack of operands. A part that can't be
// calculated only gives up when it's reached, since it may be in an IF's unused branch.
import ./number
import ./real { Real }

// Those with a higher rank bind more tightly, and equals go from left to right.
pub table Operator | symbol: Str | rank: Int {
  equal            | "="         | 1
  unequal          | "<>"        | 1
  less             | "<"         | 1
  at_most          | "<="        | 1
  greater          | ">"         | 1
  at_least         | ">="        | 1
  add              | "+"         | 2
  subtract         | "-"         | 2
  multiply         | "*"         | 3
  divide           | "/"         | 3
  power            | "^"         | 4
}

pub type Summary = sum | average | min | max | count

pub type Instruction =
  | number(Real)
  | text(Text)
  | truth(Bool)
  | error_value(Text)  // such as #REF!
  | reference(nth: Size)
  | negate
  | apply(Operator)
  | round
  | abs
  | summarize(Summary, arguments: Size)
  // Takes a condition, and goes on if it's true. If it's an error, that's the IF's result.
  | choose(if_false: Size, if_error: Size)
  | jump(to: Size)
  | give_up(what: Text)

// Excel's formulas have at most 8,192 characters, so none has more brackets than this.
const max_nesting = 4096

const error_values: List<Text> = [
  "#ref!", "#n/a", "#div/0!", "#value!", "#name?", "#num!", "#null!",
]

type Unknown { what: Text }

type Compiler {
  tokens: [Str],
  separator: Str,
  at: Size = 0,
  references: Size = 0,  // how many come before `at`
  code: List<Instruction> = [],
}

pub fn compile(shape: Str) -> List<Instruction> {
  // An array formula's braces make no difference where each operand is one value.
  inside = shape.strip_prefix("\{\n=\n").map(rest => rest.trim_suffix("}\n")) else shape
  tokens = inside.trim_suffix("\n").split('\n').list()

  // Where semicolons separate arguments, a comma may be a decimal point.
  var compiler = Compiler { tokens, separator: if tokens.has(";") { ";" } else { "," } }
  compiler.read_whole() catch e {
    return match e {
      Unknown(unknown) => [:give_up(unknown.what)]
      TooDeep(_) => [:give_up("too many brackets")]
    }
  }

  take compiler.code
}

fn Compiler.read_whole(edit self) {
  @read_expression(1)
  if @at < @tokens.size { fail @unknown() }
}

fn Compiler.peek(self) -> Str? { @tokens.get(@at) }

fn Compiler.advance(edit self) {
  if @tokens[@at].is_empty() { @references += 1 }
  @at += 1
}

fn Compiler.eat(edit self, token: Str) -> Bool {
  if @peek() != token { return false }
  @advance()
  true
}

// Names the next token, which has no meaning here.
fn Compiler.unknown(self) -> Unknown {
  what: Text = match @peek() {
    none | some(")") => "an operator with nothing after it"
    some("") => "a reference with no operator before it"
    some("\{") => "an array"
    some(token) if token.starts_with(":") or token.ends_with(":") => if token.size == 1 {
      "a range that it works out"
    } else {
      "a run of sheets with an end that isn't listed"
    }
    some(token) if token.starts_with("\"") or is_number(token) =>
      "a value with no operator before it"
    some(token) => token.trim_prefix("_xlfn.").trim_prefix("_xlws.").upper_ascii()
  }

  Unknown { what }
}

fn is_number(token: Str) -> Bool { number.canonical(token) is not none }

// Reads operands for as long as the operators between them have at least this rank.
fn Compiler.read_expression(edit self, rank: Int) {
  @read_operand()
  while @next_operator() is some(operator) and operator.rank >= rank {
    @at += operator.symbol.size
    @read_expression(operator.rank + 1)
    @code.push(:apply(operator))
  }
}

// Each of an operator's characters is a token.
fn Compiler.next_operator(self) -> Operator? {
  first = try @peek()
  both = first + (@tokens.get(@at + 1) else "")
  symbol = if first is "<" | ">" and both is "<>" | "<=" | ">=" { both[..] } else { first }
  copy Operator.all.first_where(operator => operator.symbol == symbol)
}

// As in Excel, a sign binds more tightly than anything, so -2^2 is 4.
fn Compiler.read_operand(edit self) {
  max_depth max_nesting

  var minuses = 0
  while @peek() is some("+" | "-") {
    if @peek() == "-" { minuses += 1 }
    @advance()
  }

  @read_value()
  for _ in 0..minuses { @code.push(:negate) }
  while @eat("%") { @code += [:number(Real.of(100)), :apply(:divide)] }
}

fn Compiler.read_value(edit self) {
  if @eat("(") {
    @read_expression(1)
    if not @eat(")") { fail @unknown() }
    return
  }

  // Budget!#REF! is two tokens.
  next = @tokens.get(@at + 1)
  if next == "#ref!" and @tokens[@at].ends_with("!") { @advance() }
  token = @peek() else fail @unknown()
  if next == "(" { return @read_call(copy token) }
  @code.push(instruction_for(token, @references) else fail @unknown())
  @advance()
}

fn instruction_for(token: Str, references: Size) -> Instruction? {
  if token.is_empty() { return :reference(references) }
  if token is "true" | "false" { return :truth(token == "true") }
  if token.strip_prefix("\"") is some(text) { return :text(text) }
  if is_number(token) {
    return :number(Real.parse(token) catch _ { return :give_up("too large a number") })
  }

  :error_value((try error_values.first_where(error => token.starts_with(error))).upper_ascii())
}

fn Compiler.read_call(edit self, name: Str) {
  if name is not "if" | "round" | "abs" and Summary.from_name(name) is none { fail @unknown() }
  @at += 2
  if name == "if" { return @read_choice() }
  var count: Size = 0
  while not @eat(")") {
    if count > 0 { @expect_separator(name) }
    @read_argument()
    count += 1
  }

  @code.push(match (name, count) {
    ("round", 2) => :round
    ("abs", 1) => :abs
    (_, 1..) if Summary.from_name(name) is some(summary) => :summarize(summary, count)
    else => fail wrong_arguments(name)
  })
}

fn wrong_arguments(name: Str) -> Unknown {
  Unknown { what: "{name.upper_ascii()} with the wrong number of arguments" }
}

fn Compiler.expect_separator(edit self, name: Str) {
  if not @eat(@separator) { fail wrong_arguments(name) }
}

// The jumps are filled in once it's known where they go.
fn Compiler.read_choice(edit self) {
  @read_argument()
  @expect_separator("if")
  choice = @code.size
  @code.push(:jump(0))
  @read_argument()
  skip = @code.size
  @code.push(:jump(0))
  if @eat(@separator) { @read_argument() } else { @code.push(:truth(false)) }
  if not @eat(")") { fail wrong_arguments("if") }
  @code[choice] = :choose(skip + 1, @code.size)
  @code[skip] = :jump(@code.size)
}

fn Compiler.is_at_argument_end(self) -> Bool {
  @peek() is none | some(")") or @peek() == @separator
}

// An argument that's left empty is 0.
fn Compiler.read_argument(edit self) {
  if @is_at_argument_end() { return @code.push(:number(Real.of(0))) }
  (start, references, size) = (@at, @references, @code.size)
  {
    @read_expression(1)
    if not @is_at_argument_end() { fail @unknown() }
  } catch Unknown(unknown) {
    @code.truncate(size)
    @code.push(:give_up(unknown.what))
    (@at, @references) = (start, references)
    @skip_argument()
  }
}

fn Compiler.skip_argument(edit self) {
  var depth = 0
  while @peek() is some(token) and (depth > 0 or not @is_at_argument_end()) {
    if token is "(" | "\{" { depth += 1 }
    if token is ")" | "}" { depth -= 1 }
    @advance()
  }
}
