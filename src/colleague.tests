// A model of a spreadsheet program, and of a colleague who edits in it. Every line has an id that
// it keeps for life, and references hold ids, so the model knows what really happened. It shares no
// logic with the comparison.
import random { Rng }
import ./address { Axis }

// A row's id and a column's id. No two sheets share an id.
pub data Spot { row: Int, column: Int }

pub fn Spot.line(self, axis: Axis) -> Int {
  if axis is :rows { @row } else { @column }
}

pub fn Spot.with_line(self, axis: Axis, id: Int) -> Spot {
  if axis is :rows { Spot { ..self, row: id } } else { Spot { ..self, column: id } }
}

// What a formula reads.
pub type Term =
  | cell(Spot)
  | range(Spot, Spot)  // by two opposite corners
  | whole_column(Int)
  | broken  // its cells have been deleted

// The terms are written between `start` and `end`.
pub table Function | start: Str    | separator: Str | end: Str {
  sum              | "SUM("        | ","            | ")"
  difference       | ""            | "-"            | ""
  product          | ""            | "*"            | ""
  weighted         | "SUMPRODUCT(" | ","            | ")"
  array_sum        | "SUM("        | "*"            | ")"
  plus_one         | "SUM("        | ""             | "+1)"
  not_one          | "COUNTIF("    | ""             | ",\"<>1\")"
  first            | "INDEX("      | ""             | ",1,1)"
  height           | "ROWS("       | ""             | ")"
  spilled          | "ABS("        | ""             | ")"
  own_row          | "ROUND("      | ""             | ",0)"
}

pub type Value = text(Text) | number(Int) | formula(Function, List<Term>)

// How much there is to recognize lines by.
pub type Labeling = unique | repeated | missing

// The first row and column hold the labels, and are never moved or deleted.
pub data Sheet { name: Text, rows: List<Int>, columns: List<Int> }

pub fn Sheet.lines(self, axis: Axis) -> [Int] {
  if axis is :rows { @rows } else { @columns }
}

pub data Book {
  labels: Labeling,
  sheets: List<Sheet> = [],
  cells: Map<Spot, Value> = Map(),
  anchored: Set<Spot> = Set(),  // the cells that formulas name with $ signs
  next_id: Int = 0,
}

// One sheet of numbers, with a few formulas that point anywhere.
pub fn Book.scattered(edit rng: Rng, labels: Labeling) -> Book {
  var book = Book { labels }
  book.add_sheet("Data")
  for at in 1..=rng.between(2, 5) { book.insert_numbers(edit rng, 0, :columns, at) }
  for at in 1..=rng.between(4, 12) { book.insert_numbers(edit rng, 0, :rows, at) }
  for _ in 0..rng.between(1, 8) {
    book.cells[book.any_spot(edit rng, 0)] = book.any_formula(edit rng)
  }

  book
}

pub fn Book.add_sheet(edit self, name: Str) {
  @sheets.push(Sheet { name, rows: [@next_id], columns: [@next_id] })
  @next_id += 1
}

pub fn Book.sheet_of(self, axis: Axis, id: Int) -> Int? {
  @sheets.find_where(sheet => sheet.lines(axis).has(id))
}

// All the rows, or all the columns, of the sheet that has this one.
pub fn Book.lines_with(self, axis: Axis, id: Int) -> [Int] {
  @sheets[@sheet_of(axis, id) else panic("the line was deleted")].lines(axis)
}

pub fn Book.position(self, axis: Axis, id: Int) -> Int {
  @lines_with(axis, id).find(id) else panic("its sheet has it")
}

// The ids of the lines from one corner of a range to the other.
pub fn Book.between(self, axis: Axis, one: Spot, other: Spot) -> [Int] {
  (a, b) = (@position(axis, one.line(axis)), @position(axis, other.line(axis)))
  @lines_with(axis, one.line(axis))[min(a, b)..max(a, b) + 1]
}

pub fn Book.is_used(self, axis: Axis, id: Int) -> Bool {
  @cells.any((spot, _) => spot.line(axis) == id)
}

pub fn Book.terms_at(self, spot: Spot) -> [Term] {
  if @cells.get(spot) is some(:formula(_, terms)) { terms } else { [] }
}

fn pick(edit rng: Rng, lines: [Int]) -> Int { lines[1 + rng.below(lines.size - 1)] }

fn Book.any_sheet(self, edit rng: Rng) -> Int {
  if @sheets.size == 1 { 0 } else { rng.below(@sheets.size) }
}

fn Book.any_spot(self, edit rng: Rng, sheet: Int) -> Spot {
  Spot { row: pick(edit rng, @sheets[sheet].rows), column: pick(edit rng, @sheets[sheet].columns) }
}

fn Book.any_formula(self, edit rng: Rng) -> Value {
  sheet = @any_sheet(edit rng)
  (one, other) = (@any_spot(edit rng, sheet), @any_spot(edit rng, sheet))
  match rng.below(3) {
    0 => :formula(:difference, [:cell(one), :cell(other)])
    1 => :formula(:sum, [:range(one, Spot { ..one, row: other.row })])
    else => :formula(:sum, [:range(one, other)])
  }
}

// Types a formula whose value depends on where its cells are, or on how many of them are blank.
pub fn Book.add_positional_formula(edit self, edit rng: Rng) {
  function = Function.all[rng.between(Int(Function.weighted), Int(Function.height))]
  sheet = @any_sheet(edit rng)
  (one, other) = (@any_spot(edit rng, sheet), @any_spot(edit rng, sheet))
  var terms: List<Term> = [:range(one, Spot { ..one, row: other.row })]
  if function is :weighted | :array_sum {
    top = @any_spot(edit rng, @any_sheet(edit rng))
    row = @neighbor(:rows, top.row, @between(:rows, one, other).size - 1) else return
    terms.push(:range(top, Spot { ..top, row }))
  }

  @cells[@any_spot(edit rng, @any_sheet(edit rng))] = :formula(function, terms)
}

// Types a formula that copies a range into the blank cells from its own on, or one that takes a
// whole column to mean its own row. Some cells are cleared to make room.
pub fn Book.add_spilling_formula(edit self, edit rng: Rng) {
  (sheet, home) = (@any_sheet(edit rng), @any_sheet(edit rng))
  (one, other) = (@any_spot(edit rng, sheet), @any_spot(edit rng, sheet))
  for _ in 0..rng.below(6) { _ = @cells.swap_remove(@any_spot(edit rng, home)) }
  @cells[@any_spot(edit rng, home)] = if rng.below(3) == 0 {
    :formula(:own_row, [:whole_column(one.column)])
  } else {
    :formula(:spilled, [:range(one, other)])
  }
}

pub fn Book.edit_lines(edit self, sheet: Int, axis: Axis, change: fn(edit List<Int>)) {
  if axis is :rows { change(edit @sheets[sheet].rows) } else { change(edit @sheets[sheet].columns) }
}

fn Book.edit_terms(edit self, change: fn(Term) -> Term) {
  for spot, value in copy @cells {
    if value is :formula(function, terms) { @cells[spot] = :formula(function, terms.map(change)) }
  }
}

// Returns the new line's id.
pub fn Book.insert_blank(edit self, sheet: Int, axis: Axis, at: Int) -> Int {
  id = @next_id
  @edit_lines(sheet, axis, (edit lines) => lines.insert(at, id))
  @next_id += 1
  id
}

fn Book.spots_in(self, axis: Axis, id: Int) -> List<Spot> {
  sheet = @sheets[@sheet_of(axis, id) else panic("the line was deleted")]
  sheet.lines(axis.other()).map(across => Spot { row: across, column: across }.with_line(axis, id))
}

// Whether two lines have the same labels and numbers, and the same formulas over their own line or
// over the same other cells.
pub fn Book.are_identical(self, axis: Axis, one: Int, other: Int) -> Bool {
  @spots_in(axis, one).all(spot => {
    (mine, theirs) = (@cells.get(spot), @cells.get(spot.with_line(axis, other)))
    some(:formula(function, terms)) = mine else return mine == theirs
    some(:formula(its_function, its_terms)) = theirs else return false
    if function != its_function or terms.size != its_terms.size { return false }
    for nth, term in terms {
      if not @reads_alike(axis, (one, term), (other, its_terms[nth])) { return false }
    }

    true
  })
}

// Each term comes with the line that it's in.
fn Book.reads_alike(self, axis: Axis, one: (Int, Term), other: (Int, Term)) -> Bool {
  (a, b) = @corners(one.1) else return false
  (c, d) = @corners(other.1) else return false
  (mine, theirs) = (@between(axis, a, b), @between(axis, c, d))
  @between(axis.other(), a, b) == @between(axis.other(), c, d)
    and (mine == theirs or (mine == [one.0] and theirs == [other.0]))
}

pub fn Book.add_label(edit self, edit rng: Rng, spot: Spot, id: Int) {
  match @labels {
    :unique => @cells[spot] = :text("line {id}")
    :repeated => @cells[spot] = :text("line {rng.below(3)}")
    :missing => {}
  }
}

// Numbers are often equal, to invite coincidences. But a line that the colleague adds has numbers
// of its own, since it could otherwise be just the same as renaming a deleted one.
pub fn any_number(edit rng: Rng, is_late: Bool = false) -> Value {
  :number(if is_late { 1000 + rng.below(1_000_000) } else { rng.below(6) })
}

fn Book.insert_numbers(
  edit self,
  edit rng: Rng,
  sheet: Int,
  axis: Axis,
  at: Int,
  is_late: Bool = false,
) {
  id = @insert_blank(sheet, axis, at)
  spots = @spots_in(axis, id)
  @add_label(edit rng, spots[0], id)
  for spot in spots[1..] { @cells[spot] = any_number(edit rng, is_late) }
}

// Inserts two identical lines of numbers, and a last line that reads one. Returns that one's id.
pub fn Book.add_doubles(edit self, edit rng: Rng, axis: Axis) -> Int {
  ids = List.filled_by(2, _ => @insert_blank(0, axis, rng.between(1, @sheets[0].lines(axis).size)))
  for id in ids {
    for nth, spot in @spots_in(axis, id) {
      @cells[spot] = if nth == 0 { :text("double") } else { :number(50) }
    }
  }

  reader = @spots_in(axis, @insert_blank(0, axis, @sheets[0].lines(axis).size))
  @cells[reader[0]] = :text("reader")
  @cells[reader[1]] = :formula(:difference, [:cell(reader[1].with_line(axis, ids[0]))])
  ids[0]
}

// Inserts a line beside another, with a label and numbers of its own, and the other's formulas.
fn Book.fill(edit self, edit rng: Rng, sheet: Int, axis: Axis) {
  (source, offset) = (pick(edit rng, @sheets[sheet].lines(axis)), 2 * rng.below(2) - 1)
  id = @insert_blank(sheet, axis, @position(axis, source) + max(offset, 0))
  @add_label(edit rng, @spots_in(axis, id)[0], id)
  for spot in @spots_in(axis, source)[1..] {
    value = @cells.get(spot) else continue
    @cells[spot.with_line(axis, id)] =
      @filled(value, axis, offset) else any_number(edit rng, is_late: true)
  }
}

// Returns none if it's no formula, or would read past the edge of the model.
fn Book.filled(self, value: Value, axis: Axis, offset: Int) -> Value? {
  :formula(function, terms) = value else return none
  var filled = List<Term>()
  for term in terms {
    filled.push(match term {
      :cell(spot) => :cell(try @shifted(spot, axis, offset))
      :range(one, other) =>
        :range(try @shifted(one, axis, offset), try @shifted(other, axis, offset))
      :whole_column(id) if axis is :columns => :whole_column(try @neighbor(axis, id, offset))
      else => term
    })
  }

  :formula(function, filled)
}

pub fn Book.neighbor(self, axis: Axis, id: Int, offset: Int) -> Int? {
  @lines_with(axis, id).get(@position(axis, id) + offset)
}

fn Book.shifted(self, spot: Spot, axis: Axis, offset: Int) -> Spot? {
  if @anchored.has(spot) {
    spot
  } else {
    spot.with_line(axis, try @neighbor(axis, spot.line(axis), offset))
  }
}

// Moves one end of a range to another line, or changes a whole column to a part of it.
fn Book.resize(edit self, edit rng: Rng) {
  spot = rng.choice(@formula_spots()
      .filter(each => { @terms_at(each)[0] is :range(_, _) | :whole_column(_) }))
    else return
  (one, other) = @corners(@terms_at(spot)[0]) else panic("only ranges were kept")
  resized: Term = match @terms_at(spot)[0] {
    :range(_, _) => {
      axis = Axis.all[rng.below(2)]
      (kept, end) = if rng.below(2) == 0 { (one, other) } else { (other, one) }
      :range(kept, end.with_line(axis, pick(edit rng, @lines_with(axis, end.line(axis)))))
    }
    else => :range(one, other)
  }

  if edit @cells.get(spot) is some(:formula(_, terms)) { terms[0] = resized }
}

// A range that loses an end shrinks. Any other reference to the line breaks.
pub fn Book.delete(edit self, axis: Axis, id: Int) {
  before = self
  @cells.retain((spot, _) => spot.line(axis) != id)
  @edit_terms(term => match term {
    :cell(spot) if spot.line(axis) == id => :broken
    :whole_column(column) if axis is :columns and column == id => :broken
    :range(one, other) => {
      left = before.between(axis, one, other).filter(line => line != id)
      if left.is_empty() { return :broken }
      :range(one.with_line(axis, left[0]), other.with_line(axis, left[left.size - 1]))
    }
    else => term
  })

  sheet = @sheet_of(axis, id) else panic("the line was deleted")
  @edit_lines(sheet, axis, (edit lines) => lines.retain(line => line != id))
}

// Pastes a cell into a new last column. References to it follow, and larger ranges stay as they
// are.
fn Book.cut_and_paste(edit self, from: Spot, sheet: Int, row: Int) {
  value = @cells.swap_remove(from) else return
  to = Spot { row, column: @insert_blank(sheet, :columns, @sheets[sheet].columns.size) }
  @cells[to] = value
  @edit_terms(term => {
    if term == :cell(from) {
      :cell(to)
    } else if term == :range(from, from) {
      :range(to, to)
    } else {
      term
    }
  })
}

pub type Step =
  | insert(Axis)
  | fill(Axis)
  | insert_blank_row
  | copy_row
  | delete(Axis)
  | move(Axis)
  | cut_and_paste
  | retype
  | overwrite
  | rewrite
  | resize
  | clear

pub fn Book.apply(edit self, edit rng: Rng, step: Step) {
  sheet = @any_sheet(edit rng)
  match step {
    :insert(axis) => {
      at = 1 + rng.below(@sheets[sheet].lines(axis).size)
      @insert_numbers(edit rng, sheet, axis, at, is_late: true)
    }
    :fill(axis) => @fill(edit rng, sheet, axis)
    :resize => @resize(edit rng)
    :clear => _ = @cells.swap_remove(@any_spot(edit rng, sheet))
    :insert_blank_row => _ = @insert_blank(sheet, :rows, 1 + rng.below(@sheets[sheet].rows.size))
    :copy_row => {
      original = pick(edit rng, @sheets[sheet].rows)
      twin = @insert_blank(sheet, :rows, @position(:rows, original) + rng.below(2))
      for spot in @spots_in(:rows, original) {
        if not @terms_at(spot).is_empty() { continue }
        @cells[Spot { ..spot, row: twin }] = @cells.get(spot) else continue
      }
    }
    :delete(axis) => if @sheets[sheet].lines(axis).size > 3 {
      @delete(axis, pick(edit rng, @sheets[sheet].lines(axis)))
    }
    :move(axis) => @edit_lines(sheet, axis, (edit lines) => {
      moved = lines.remove(1 + rng.below(lines.size - 1))
      lines.insert(1 + rng.below(lines.size), moved)
    })
    :cut_and_paste =>
      @cut_and_paste(@any_spot(edit rng, sheet), sheet, pick(edit rng, @sheets[sheet].rows))
    :retype => @cells[@any_spot(edit rng, sheet)] = any_number(edit rng)
    :overwrite | :rewrite => {
      spot = rng.choice(@formula_spots()) else return
      @cells[spot] = if step is :rewrite { @any_formula(edit rng) } else { any_number(edit rng) }
    }
  }
}

pub fn Book.formula_spots(self) -> List<Spot> {
  @cells.keys().filter(spot => not @terms_at(spot).is_empty())
}

fn Book.sheet_name(self, column: Int) -> Str {
  @sheets[@sheet_of(:columns, column) else panic("the column was deleted")].name
}

fn Book.column_name(self, id: Int) -> Text {
  column = @position(:columns, id)
  prefix = if column < 26 { "" } else { "{Char(u8('A' + column / 26 - 1))}" }
  "{prefix}{Char(u8('A' + column % 26))}"
}

fn Book.address(self, spot: Spot) -> Text {
  mark = if @anchored.has(spot) { "$" } else { "" }
  "{mark}{@column_name(spot.column)}{mark}{@position(:rows, spot.row) + 1}"
}

// Such as Data!B2.
pub fn Book.name(self, spot: Spot) -> Text {
  "{@sheet_name(spot.column)}!{@address(spot).replace("$", "")}"
}

fn Book.prefix(self, column: Int, home: Spot) -> Text {
  if @sheet_name(column) == @sheet_name(home.column) { "" } else { "{@sheet_name(column)}!" }
}

fn Book.written(self, term: Term, home: Spot) -> Text {
  match term {
    :cell(spot) => "{@prefix(spot.column, home)}{@address(spot)}"
    :range(one, other) => "{@prefix(one.column, home)}{@address(one)}:{@address(other)}"
    :whole_column(id) => "{@prefix(id, home)}{@column_name(id)}:{@column_name(id)}"
    :broken => "#REF!"
  }
}

pub fn Book.listing(self) -> Text {
  var listing = ""
  for sheet in @sheets {
    listing.add("[{sheet.name}]\n")
    for spot, value in @cells {
      if not sheet.rows.has(spot.row) { continue }
      content = match value {
        :text(text) => text
        :number(number) => "{number}"
        :formula(function, terms) => {
          written = terms.map(term => @written(term, spot)).join(function.separator)
          "={function.start}{written}{function.end}"
        }
      }

      listing.add("{@address(spot)} {content}\n")
    }
  }

  listing
}

// Calculates every cell, by name. One that's broken or on a cycle, or reads such a cell, is left
// out. Text counts as 0, and arithmetic wraps.
pub fn Book.calculate(self) -> Map<Text, Int> {
  book = @with_spills()
  var known = Map<Spot, Int>()
  loop {
    count = known.size
    for spot, value in book.cells {
      if not known.has(spot) and book.value_of(spot, value, known) is some(amount) {
        known[spot] = amount
      }
    }

    if known.size == count {
      return Map.of_pairs(known.map((spot, amount) => (@name(spot), amount)))
    }
  }
}

// Fills in the blank cells that formulas spill into, which the listing leaves out.
fn Book.with_spills(self) -> Book {
  var book = self
  for spot, value in @cells {
    :formula(:spilled, [term]) = value else continue
    (one, other) = @corners(term) else continue
    for down, row in @between(:rows, one, other) {
      for across, column in @between(:columns, one, other) {
        target = Spot {
          row: @neighbor(:rows, spot.row, down) else continue,
          column: @neighbor(:columns, spot.column, across) else continue,
        }

        _ = book.cells.get_or_insert(target, :formula(:spilled, [:cell(Spot { row, column })]))
      }
    }
  }

  book
}

// Returns the opposite corners of what a term reads.
pub fn Book.corners(self, term: Term) -> (Spot, Spot)? {
  match term {
    :cell(spot) => (spot, spot)
    :range(one, other) => (one, other)
    :whole_column(column) => {
      rows = @sheets[try @sheet_of(:columns, column)].rows
      (Spot { row: rows[0], column }, Spot { row: rows[rows.size - 1], column })
    }
    :broken => none
  }
}

// Returns the amounts that a term reads, a row at a time.
fn Book.amounts_in(self, term: Term, known: Map<Spot, Int>) -> List<Int>? {
  (one, other) = try @corners(term)
  var amounts = List<Int>()
  for row in @between(:rows, one, other) {
    for column in @between(:columns, one, other) {
      spot = Spot { row, column }
      amounts.push(if @cells.has(spot) { try known.get(spot) } else { 0 })
    }
  }

  amounts
}

fn total(amounts: [Int]) -> Int {
  var sum = 0
  for amount in amounts { sum = sum +% amount }
  sum
}

fn Book.value_of(self, spot: Spot, value: Value, known: Map<Spot, Int>) -> Int? {
  :formula(function, terms) = value else return if value is :number(number) { number } else { 0 }
  var lists = List<List<Int>>()
  for term in terms { lists.push(try @amounts_in(term, known)) }
  match function {
    :sum => total(lists.map(amounts => total(amounts)))
    :weighted | :array_sum => {
      if lists[0].size != lists[1].size { return none }
      total(List.filled_by(lists[0].size, nth => lists[0][nth] *% lists[1][nth]))
    }
    :plus_one => total(lists[0]) +% lists[0].size
    :not_one => lists[0].count(amount => amount != 1)
    :first => lists[0][0]
    :spilled => if lists[0][0] < 0 { 0 -% lists[0][0] } else { lists[0][0] }
    :own_row => lists[0].get(@position(:rows, spot.row)) else 0
    :height => {
      (one, other) = try @corners(terms[0])
      @between(:rows, one, other).size
    }
    :product => lists[0][0] *% lists[1][0]
    :difference => lists[0][0] -% total(lists[1..].map(amounts => amounts[0]))
  }
}
