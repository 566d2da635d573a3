// Works out one formula as Excel does, given what its references read.
import big { Integer }
import unicode
import ./edits { CellId }
import ./instructions { Instruction, Operator, Summary }
import ./number
import ./real { MathError, Real }

pub type Cause =
  | uses(Text)
  | error_value(Text)
  | math(MathError)
  | text_as_number
  | formatted_text  // such as "5%" or "1,200", which Excel may take for a number
  | text_order
  | range_as_value
  | circle
  | spill
  | not_a_number

// Why there's no value, and the cell where that began.
pub data Fault { cell: CellId, cause: Cause }

// Whether Excel is sure to have an error here, which COUNT skips. Otherwise there's no telling what
// it has, so nothing that reads this can be calculated.
fn Fault.is_error(self) -> Bool {
  @cause is :error_value(_) | :math(:too_large | :divides_by_zero) | :text_as_number
}

pub type Value = blank | number(Real) | text(Text) | truth(Bool) | fault(Fault)

// Returns what a cell with this value amounts to, in hundredths.
pub fn Value.cents(self, cell: CellId) -> Integer {
  match self {
    :number(number) => number.cents()
    :blank => Integer.from_int(0)
    :text(_) | :truth(_) => fail Fault { cell, cause: :not_a_number }
    :fault(fault) => fail fault
  }
}

// All that any function needs to know of some cells. None of it depends on their order, apart from
// which fault is named.
pub type Tally {
  count: Int = 0,
  // These are kept apart so that rounding can be told from a real difference when they cancel.
  gains: Real = Real.of(0),
  losses: Real = Real.of(0),
  least: Real? = none,
  most: Real? = none,
  fault: Fault? = none,
}

pub fn Tally.new() -> Tally { Tally {} }

// Anything but a number or a fault is skipped, as it is in a range.
pub fn Tally.add(edit self, value: Value) {
  if value is :fault(fault) { @note_fault(fault) }
  :number(number) = value else return
  @count += 1
  edit side = if number.sign() < 0 { @losses } else { @gains }
  side = side.plus_exactly(number)
  @note_extremes(number, number)
}

pub fn Tally.merge(edit self, other: Tally) {
  if other.fault is some(fault) { @note_fault(fault) }
  (some(least), some(most)) = (other.least, other.most) else return
  @count += other.count
  @gains = @gains.plus_exactly(other.gains)
  @losses = @losses.plus_exactly(other.losses)
  @note_extremes(least, most)
}

fn Tally.sum(self) -> Real { @gains.plus(@losses) }

fn Tally.note_extremes(edit self, least: Real, most: Real) {
  if not (@least is some(low) and low.compare(least) <= 0) { @least = least }
  if not (@most is some(high) and high.compare(most) >= 0) { @most = most }
}

fn Tally.note_fault(edit self, fault: Fault) {
  if @fault is some(first) and (fault.is_error() or not first.is_error()) { return }
  @fault = fault
}

// A function skips text that it's given by a reference, but not text that's worked out.
pub type Operand =
  | value(Value)
  | cell(Value)
  // a removed cell and the added one in its place, partway from one copy to the other
  | both(Tally)
  | range(Tally)

// `read` gives the formula's nth reference. It isn't asked for those in an IF's unused branch.
pub fn evaluate<E>(home: CellId, code: [Instruction], read: fn(Size) -> Operand fails E) -> Value {
  var machine = Machine { home }
  while code.get(machine.next) is some(instruction) {
    machine.next += 1
    operand = if instruction is :reference(nth) {
      read(nth)
    } else {
      Operand.value((machine.run(instruction) catch fault { Value.fault(fault) }) else continue)
    }

    if operand.fault() is some(fault) and not fault.is_error() { return :fault(fault) }
    machine.stack.push(operand)
  }

  result = machine.pop_value()
  if result is :blank { :number(Real.of(0)) } else { result }
}

fn Operand.fault(self) -> Fault? {
  match self {
    :value(:fault(fault)) | :cell(:fault(fault)) => fault
    :both(tally) | :range(tally) => tally.fault
    else => none
  }
}

type Machine { home: CellId, next: Size = 0, stack: List<Operand> = [] }

fn Machine.fault(self, take cause: Cause) -> Fault { Fault { cell: @home, cause } }

fn Machine.pop_value(edit self) -> Value {
  match take @stack.pop() else panic("each operand is pushed before it's used") {
    :value(value) | :cell(value) => value
    :both(cells) if cells.count == 2 => Value.number(cells.sum()) catch error {
      :fault(@fault(:math(error)))
    }
    :both(_) | :range(_) => :fault(@fault(:range_as_value))
  }
}

// Returns the value to push, if any. A failure is pushed too, so the operands are all taken first.
fn Machine.run(edit self, instruction: Instruction) -> Value? {
  {
    match instruction {
      :number(number) => Value.number(number)
      :text(text) => :text(text)
      :truth(truth) => :truth(truth)
      :error_value(name) => fail @fault(:error_value(name))
      :give_up(what) => fail @fault(:uses(what))
      :reference(_) => panic("the caller reads it")
      :negate => :number(@to_number(@pop_value()).negated())
      :abs => :number(@to_number(@pop_value()).abs())
      :round => {
        (number, places) = @pop_numbers()
        :number(number.rounded(places))
      }
      :apply(operator) => @apply(operator)
      :summarize(summary, count) => :number(@summarize(summary, count))
      :choose(if_false, if_error) => {
        is_true = @to_truth(@pop_value()) catch fault {
          @next = if_error
          fail fault
        }

        if not is_true { @next = if_false }
        return none
      }
      :jump(to) => {
        @next = to
        return none
      }
    }
  } catch MathError(error) {
    fail @fault(:math(error))
  }
}

fn Machine.to_number(self, take value: Value) -> Real {
  match take value {
    :number(number) => number
    :blank => Real.of(0)
    :truth(truth) => Real.of(if truth { 1 } else { 0 })
    :fault(fault) => fail fault
    :text(text) => {
      if number.canonical(text.trim()) is some(plain) { return Real.parse(plain) }
      has_digits = text.bytes.any(byte => byte.is_digit())
      fail @fault(if has_digits { :formatted_text } else { :text_as_number })
    }
  }
}

fn Machine.to_truth(self, take value: Value) -> Bool {
  match take value {
    :truth(truth) => truth
    :number(number) => number.sign() != 0
    :blank => false
    :fault(fault) => fail fault
    :text(text) if text.lower_ascii() is "true" | "false" => text.lower_ascii() == "true"
    :text(_) => fail @fault(:text_as_number)
  }
}

// If either is an error, so is the result, whatever the other is.
fn Machine.pop_numbers(edit self) -> (Real, Real) {
  right = @pop_value()
  left = @pop_value()
  (@to_number(left), @to_number(right))
}

fn Machine.apply(edit self, operator: Operator) -> Value {
  if operator is not :add | :subtract | :multiply | :divide | :power {
    right = @pop_value()
    left = @pop_value()
    return :truth(@holds(left, operator, right))
  }

  (left, right) = @pop_numbers()
  :number(match operator {
    :add => left.plus(right)
    :subtract => left.plus(right.negated())
    :multiply => left.times(right)
    :divide => left.divided_by(right)
    else => left.to_the(right)
  })
}

fn Machine.holds(self, left: Value, operator: Operator, right: Value) -> Bool {
  order = match (left.unblanked(right), right.unblanked(left)) {
    (:fault(fault), _) | (_, :fault(fault)) => fail fault
    (:number(a), :number(b)) => a.compare_shown(b)
    (:text(a), :text(b)) => @compare_texts(a, b, operator)
    (:truth(a), :truth(b)) => order_of(a, b)
    // Any number comes before any text, and that comes before FALSE.
    (:number(_), _) | (_, :truth(_)) => -1
    else => 1
  }

  match operator {
    :equal => order == 0
    :unequal => order != 0
    :less => order < 0
    :at_most => order <= 0
    :greater => order > 0
    else => order >= 0
  }
}

// A blank is compared as 0, as "" or as FALSE, to suit the other side.
fn Value.unblanked(self, other: Value) -> Value {
  match (self, other) {
    (:blank, :text(_)) => :text("")
    (:blank, :truth(_)) => :truth(false)
    (:blank, _) => :number(Real.of(0))
    else => self
  }
}

// Case doesn't count. Where other characters go in the order depends on Excel's language.
fn Machine.compare_texts(self, left: Str, right: Str, operator: Operator) -> Int {
  order = order_of(unicode.lower(left), unicode.lower(right))
  is_plain = (left + right).bytes.all(byte => byte.is_letter() or byte.is_digit() or byte == ' ')
  if order != 0 and not is_plain and operator is not :equal | :unequal { fail @fault(:text_order) }
  order
}

fn order_of<T: Ordered>(left: T, right: T) -> Int {
  if left < right { -1 } else if right < left { 1 } else { 0 }
}

fn Machine.summarize(edit self, summary: Summary, count: Size) -> Real {
  var tally = Tally {}
  for operand in take @stack.split_off(@stack.size - count) {
    match take operand {
      :both(cells) | :range(cells) => tally.merge(cells)
      :cell(value) => tally.add(value)
      :value(value) =>
        tally.add(Value.number(@to_number(value)) catch Fault(fault) { :fault(fault) })
    }
  }

  if tally.fault is some(fault) and not (summary is :count and fault.is_error()) { fail fault }
  match summary {
    :count => Real.of(tally.count)
    :sum => tally.sum()
    :average => tally.sum().divided_by(Real.of(tally.count))
    :min => tally.least else Real.of(0)
    :max => tally.most else Real.of(0)
  }
}
