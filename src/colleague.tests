// A model of a spreadsheet program, and of a colleague who edits in it. Every line has an id that
// it keeps for life, and references hold ids, so the model knows what really happened. It shares no
// code with the comparison.
import random { Rng }

// A row's id and a column's id.
pub type Spot = (Int, Int)

pub type Value =
  | text(Text)
  | number(Int)
  | sum(Spot, Spot)  // of the range with these corners
  | difference(Spot, Spot)
  | broken  // a cell that it read has been deleted

// How much there is to recognize lines by.
pub type Labels = unique | repeated | missing

pub data Sheet {
  labels: Labels,
  rows: List<Int>,
  columns: List<Int>,
  cells: Map<Spot, Value>,
  next_id: Int,
}

// Line 0 holds the labels of the other axis.
pub fn Sheet.new(edit rng: Rng, labels: Labels) -> Sheet {
  var sheet = Sheet { labels, rows: [0], columns: [0], cells: Map(), next_id: 1 }
  for _ in 0..rng.between(2, 5) { sheet.insert_column(edit rng, sheet.columns.size) }
  for _ in 0..rng.between(4, 12) { sheet.insert_row(edit rng, sheet.rows.size) }
  for _ in 0..rng.between(1, 8) {
    sheet.cells[sheet.any_spot(edit rng)] = sheet.any_formula(edit rng)
  }

  sheet
}

fn pick(edit rng: Rng, lines: [Int]) -> Int { lines[1 + rng.below(lines.size - 1)] }

pub fn Sheet.any_spot(self, edit rng: Rng) -> Spot {
  (pick(edit rng, @rows), pick(edit rng, @columns))
}

pub fn Sheet.any_formula(self, edit rng: Rng) -> Value {
  (one, other) = (@any_spot(edit rng), @any_spot(edit rng))
  match rng.below(3) {
    0 => :difference(one, other)
    1 => :sum(one, (other.0, one.1))
    else => :sum(one, other)
  }
}

// Numbers are often equal, to invite coincidences. But a new line with a label has numbers of its
// own, since it could otherwise be just the same as renaming a deleted one.
fn Sheet.add_line(edit self, edit rng: Rng, spots: [Spot], is_late: Bool) {
  match @labels {
    :unique => @cells[spots[0]] = :text("line {@next_id}")
    :repeated => @cells[spots[0]] = :text("line {rng.below(3)}")
    :missing => {}
  }

  for spot in spots[1..] {
    @cells[spot] = :number(if is_late { 1000 + rng.below(1_000_000) } else { rng.below(6) })
  }

  @next_id += 1
}

fn Sheet.insert_row(edit self, edit rng: Rng, at: Int, is_late: Bool = false) {
  @rows.insert(at, @next_id)
  @add_line(edit rng, @columns.map(column => (@next_id, column)), is_late)
}

fn Sheet.insert_column(edit self, edit rng: Rng, at: Int, is_late: Bool = false) {
  @columns.insert(at, @next_id)
  @add_line(edit rng, @rows.map(row => (row, @next_id)), is_late)
}

pub fn position(lines: [Int], id: Int) -> Int { lines.find(id) else panic("the line was deleted") }

// The ids of the lines from one end of a range to the other.
pub fn between(lines: [Int], one: Int, other: Int) -> [Int] {
  (a, b) = (position(lines, one), position(lines, other))
  lines[min(a, b)..max(a, b) + 1]
}

// A range that loses an end shrinks. Any other reference to the row breaks.
fn Sheet.delete_row(edit self, id: Int) {
  @cells.retain((spot, _) => spot.0 != id)
  for spot, value in copy @cells {
    if value is :difference(one, other) and (one.0 == id or other.0 == id) {
      @cells[spot] = :broken
    }

    if value is :sum(one, other) {
      left = between(@rows, one.0, other.0).filter(row => row != id)
      @cells[spot] = if left.is_empty() {
        :broken
      } else {
        :sum((left[0], one.1), (left[left.size - 1], other.1))
      }
    }
  }

  @rows.retain(row => row != id)
}

// Pastes a cell into a new last column. References to it follow, and larger ranges stay as they
// are.
fn Sheet.cut_and_paste(edit self, from: Spot, to: Spot) {
  @cells[to] = @cells.swap_remove(from) else return
  @columns.push(@next_id)
  @next_id += 1
  for spot, value in copy @cells {
    if value == :sum(from, from) { @cells[spot] = :sum(to, to) }
    :difference(one, other) = value else continue
    @cells[spot] =
      :difference(if one == from { to } else { one }, if other == from { to } else { other })
  }
}

fn move_one(edit rng: Rng, edit lines: List<Int>) {
  moved = lines.remove(1 + rng.below(lines.size - 1))
  lines.insert(1 + rng.below(lines.size), moved)
}

pub type Step =
  | insert_row
  | insert_blank_row
  | copy_row
  | insert_column
  | delete_row
  | move_row
  | move_column
  | cut_and_paste
  | retype
  | overwrite
  | rewrite

pub fn Sheet.apply(edit self, edit rng: Rng, step: Step) {
  match step {
    :insert_row => @insert_row(edit rng, 1 + rng.below(@rows.size), is_late: true)
    :insert_column => @insert_column(edit rng, 1 + rng.below(@columns.size), is_late: true)
    :copy_row => {
      (original, twin) = (pick(edit rng, @rows), @next_id)
      @rows.insert(position(@rows, original) + rng.below(2), twin)
      @next_id += 1
      for column in copy @columns {
        if @has_formula_at((original, column)) { continue }
        @cells[(twin, column)] = @cells.get((original, column)) else continue
      }
    }
    :insert_blank_row => {
      @rows.insert(1 + rng.below(@rows.size), @next_id)
      @next_id += 1
    }
    :delete_row => if @rows.size > 3 { @delete_row(pick(edit rng, @rows)) }
    :move_row => move_one(edit rng, edit @rows)
    :move_column => move_one(edit rng, edit @columns)
    :cut_and_paste => @cut_and_paste(@any_spot(edit rng), (pick(edit rng, @rows), @next_id))
    :retype => @cells[@any_spot(edit rng)] = :number(rng.below(6))
    :overwrite | :rewrite => {
      spot = rng.choice(@cells.keys().filter(each => @has_formula_at(each))) else return
      @cells[spot] = if step is :rewrite { @any_formula(edit rng) } else { :number(rng.below(6)) }
    }
  }
}

pub fn Sheet.has_formula_at(self, spot: Spot) -> Bool {
  @cells.get(spot) is some(:sum(_, _) | :difference(_, _) | :broken)
}

pub fn Sheet.address(self, spot: Spot) -> Text {
  column = position(@columns, spot.1)
  prefix = if column < 26 { "" } else { "{Char(u8('A' + column / 26 - 1))}" }
  "{prefix}{Char(u8('A' + column % 26))}{position(@rows, spot.0) + 1}"
}

pub fn Sheet.listing(self) -> Text {
  @cells
    .map((spot, value) => {
      content = match value {
        :text(text) => text
        :number(number) => "{number}"
        :sum(one, other) => "=SUM({@address(one)}:{@address(other)})"
        :difference(one, other) => "={@address(one)}-{@address(other)}"
        :broken => "=#REF!"
      }

      "{@address(spot)} {content}"
    })
    .join("\n")
}

// Calculates every cell, by address. One that's broken or on a cycle, or reads such a cell, is left
// out.
pub fn Sheet.calculate(self) -> Map<Text, i128> {
  var known = Map<Spot, i128>()
  loop {
    count = known.size
    for spot, value in @cells {
      if not known.has(spot) and @value_of(value, known) is some(amount) { known[spot] = amount }
    }

    if known.size == count {
      return Map.of_pairs(known.map((spot, amount) => (@address(spot), amount)))
    }
  }
}

fn Sheet.amount_at(self, spot: Spot, known: Map<Spot, i128>) -> i128? {
  if @cells.has(spot) { known.get(spot) } else { 0 }
}

fn Sheet.value_of(self, value: Value, known: Map<Spot, i128>) -> i128? {
  match value {
    :text(_) => 0
    :number(number) => i128(number)
    :broken => none
    :difference(one, other) => (try @amount_at(one, known)) - (try @amount_at(other, known))
    :sum(one, other) => {
      var total: i128 = 0
      for row in between(@rows, one.0, other.0) {
        for column in between(@columns, one.1, other.1) {
          total += try @amount_at((row, column), known)
        }
      }

      total
    }
  }
}
