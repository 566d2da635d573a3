// Tries the rules in NOTES.md on workbooks that a simulated colleague has edited.
import random
import ./budgets
import ./colleague { Book, Labels, Step }
import ./listing
import ./workbook { Workbook }

const trials = 300

const insertions: List<Step> = [:insert(:rows), :insert_blank_row, :insert(:columns)]
const shifts: List<Step> = insertions + [:move(:rows), :move(:columns)]
const fills: List<Step> = [:fill(:rows), :fill(:columns)]
const deletions: List<Step> = [:delete(:rows), :delete(:columns)]

const every_step: List<Step> = shifts
  + deletions
  + fills
  + [:copy_row, :cut_and_paste, :retype, :overwrite, :rewrite, :drag, :clear]

type Style = scattered | budget

data Trial { before: Book, after: Book, copies: Copies }

fn Trial.new(seed: Int, style: Style, labels: Labels, steps: [Step], max_steps: Int = 6) -> Trial {
  var rng = random.new(seed)
  before = if style is :budget {
    budgets.draw(edit rng, labels)
  } else {
    Book.scattered(edit rng, labels)
  }

  var after = before
  for _ in 0..rng.between(1, max_steps) { after.apply(edit rng, steps[rng.below(steps.size)]) }
  Trial {
    before,
    after,
    copies: Copies(listing.read(before.listing()), listing.read(after.listing())),
  }
}

fn name_of(book: Workbook, id: Size) -> Text {
  place = book.cells[id].place
  "{book.sheet_names[place.sheet]}!{place.name()}"
}

fn Trial.changes(self) -> Map<Text, edits.Change> {
  Map.of_pairs(edits.find_edits(@copies).filter_map(each => {
    :changed(change, _, id) = each else return none
    (name_of(@copies.after, id), change)
  }))
}

fn Trial.warnings_at(self, name: Str) -> List<Warning> {
  for id in 0..@copies.after.cells.size {
    if name_of(@copies.after, id) == name { return warnings.for_cell(@copies, id) }
  }

  panic("no such cell")
}

test "no formula is called changed after insertions and moves, even with no labels to go by" {
  // Two swapped rows with no labels and no readers may as well have had their numbers retyped.
  labels = each(Labels.all)
  changes = Trial(each(0..trials), :scattered, labels, shifts).changes()
  expect changes.all((_, change) => change is :input and labels is not :unique)
}

test "nothing is called changed after rows are copied" {
  expect Trial(each(0..trials), :scattered, each(Labels.all), [:copy_row]).changes().is_empty()
}

test "nothing is called changed after a cell is cut and pasted" {
  expect Trial(each(0..trials), :scattered, :unique, [:cut_and_paste], max_steps: 1)
    .changes()
    .is_empty()
}

test "only a broken reference is called changed after labeled rows are deleted too" {
  trial = Trial(each(0..trials), :scattered, :unique, shifts + [:delete(:rows)])
  broken = trial.after.formula_spots().filter(spot => trial.after.terms_at(spot).has(:broken))
  expect trial.changes() == Map.of(broken, spot => (trial.after.name(spot), edits.Change.logic))
}

test "each retyped number and overwritten formula is reported as that" {
  trial = Trial(each(0..trials), :scattered, :unique, [
    :insert(:rows),
    :move(:rows),
    :move(:columns),
    :retype,
    :overwrite,
  ])
  var expected = Map<Text, edits.Change>()
  for spot, was in trial.before.cells {
    if trial.after.cells.get(spot) == was { continue }
    expected[trial.after.name(spot)] = if was is :number(_) { :input } else { :overwritten }
  }

  expect trial.changes() == expected
}

test "a sum with a new row just outside its range is flagged" {
  (labels, steps) = match each(0..4) {
    0 => (Labels.unique, shifts + [:delete(:rows), :insert(:rows), :insert(:rows)])
    1 => (Labels.repeated, shifts)
    2 => (Labels.missing, shifts)
    else => (each(Labels.all), insertions + [:copy_row])
  }

  trial = Trial(each(0..trials), :scattered, labels, steps)
  book = trial.after
  for spot in book.formula_spots() {
    [:range(one, other)] = book.terms_at(spot) else continue
    rows = book.between(:rows, one, other)
    if rows.size == 1 { continue }
    top = book.position(:rows, rows[0])
    for index in [top - 1, top + rows.size] {
      row = book.lines_with(:rows, one.row).get(index) else continue
      if trial.before.sheet_of(:rows, row) is not none or not book.is_used(:rows, row) { continue }
      expect trial.warnings_at(book.name(spot)).any(warning => {
        warning.concern is :left_out(:rows, lines, :inserted | :duplicated) and lines.has(index + 1)
      })
    }
  }
}

test "a total that no finding reaches comes to the same, whatever was done" {
  Trial { before, after, copies } =
    Trial(each(0..trials), each(Style.all), each(Labels.all), every_step)
  (old_values, new_values) = (before.calculate(), after.calculate())
  findings = find_all(copies)
  for id in 0..copies.after.cells.size {
    trace = reach.trace(copies, [id])
    if findings.any(finding => link_of(finding, trace) is not none) { continue }
    old_id = copies.old_id(id) else panic("an added cell is a finding")
    expect new_values.get(name_of(copies.after, id))
      == old_values.get(name_of(copies.before, old_id))
  }
}

test "a copy has no findings against itself, however alike its lines are" {
  trial = Trial(each(0..trials), each(Style.all), each(Labels.all), every_step)
  book = trial.copies.after
  expect write(Copies(book, book), []).text == "0 findings. 0 formulas only followed moved cells.\n"
}
