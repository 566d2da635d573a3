// Tries the rules in NOTES.md on workbooks that a simulated colleague has edited.
import random
import ./colleague { Labels, Sheet, Step, between, position }
import ./listing

const trials = 300

const insertions: List<Step> = [:insert_row, :insert_blank_row, :insert_column]
const shifts: List<Step> = insertions + [:move_row, :move_column]

data Trial { before: Sheet, after: Sheet, copies: Copies }

fn Trial.new(seed: Int, labels: Labels, steps: [Step], max_steps: Int = 6) -> Trial {
  var rng = random.new(seed)
  before = Sheet(edit rng, labels)
  var after = before
  for _ in 0..rng.between(1, max_steps) { after.apply(edit rng, steps[rng.below(steps.size)]) }
  Trial {
    before,
    after,
    copies: Copies(listing.read(before.listing()), listing.read(after.listing())),
  }
}

fn Trial.changes(self) -> Map<Text, edits.Change> {
  Map.of_pairs(edits.find_edits(@copies).filter_map(each => {
    :changed(change, _, id) = each else return none
    (@copies.after.cells[id].place.name(), change)
  }))
}

fn Trial.warnings_at(self, name: Str) -> List<Warning> {
  id = @copies.after.cells.find_where(cell => cell.place.name() == name) else panic("no such cell")
  warnings.for_cell(@copies, id)
}

test "no formula is called changed after insertions and moves, even with no labels to go by" {
  // Two swapped rows with no labels and no readers may as well have had their numbers retyped.
  labels = each(Labels.all)
  changes = Trial(each(0..trials), labels, shifts).changes()
  expect changes.all((_, change) => change is :input and labels is not :unique)
}

test "nothing is called changed after rows are copied" {
  expect Trial(each(0..trials), each(Labels.all), [:copy_row]).changes().is_empty()
}

test "nothing is called changed after a cell is cut and pasted" {
  expect Trial(each(0..trials), :unique, [:cut_and_paste], max_steps: 1).changes().is_empty()
}

test "only a broken reference is called changed after labeled rows are deleted too" {
  trial = Trial(each(0..trials), :unique, shifts + [:delete_row])
  broken = trial.after.cells.keys().filter(spot => trial.after.cells.get(spot) == :broken)
  expect trial.changes() == Map.of(broken, spot => (trial.after.address(spot), edits.Change.logic))
}

test "each retyped number and overwritten formula is reported as that" {
  trial =
    Trial(each(0..trials), :unique, [:insert_row, :move_row, :move_column, :retype, :overwrite])
  var expected = Map<Text, edits.Change>()
  for spot, was in trial.before.cells {
    if trial.after.cells.get(spot) == was { continue }
    expected[trial.after.address(spot)] = if was is :number(_) { :input } else { :overwritten }
  }

  expect trial.changes() == expected
}

test "a sum with a new row just outside its range is flagged" {
  (labels, steps) = match each(0..4) {
    0 => (Labels.unique, shifts + [:delete_row, :insert_row, :insert_row])
    1 => (Labels.repeated, shifts)
    2 => (Labels.missing, shifts)
    else => (each(Labels.all), insertions + [:copy_row])
  }

  trial = Trial(each(0..trials), labels, steps)
  sheet = trial.after
  for spot, value in sheet.cells {
    :sum(one, other) = value else continue
    rows = between(sheet.rows, one.0, other.0)
    if rows.size == 1 { continue }
    for index in [
      position(sheet.rows, rows[0]) - 1,
      position(sheet.rows, rows[rows.size - 1]) + 1,
    ] {
      row = sheet.rows.get(index) else continue
      if trial.before.rows.has(row) or not sheet.cells.any((other_spot, _) => other_spot.0 == row) {
        continue
      }

      expect trial.warnings_at(sheet.address(spot)).any(warning => {
        warning.concern is :left_out(:rows, lines, :inserted | :duplicated) and lines.has(index + 1)
      })
    }
  }
}

test "a total that no finding reaches comes to the same, whatever was done" {
  Trial { before, after, copies } = Trial(each(0..trials), each(Labels.all), Step.all)
  (old_values, new_values) = (before.calculate(), after.calculate())
  findings = find_all(copies)
  for id, cell in copies.after.cells {
    trace = reach.trace(copies, [id])
    if findings.any(finding => link_of(finding, trace) is not none) { continue }
    was = copies.before.cells[copies.old_id(id) else panic("an added cell is a finding")]
    expect new_values.get(cell.place.name()) == old_values.get(was.place.name())
  }
}

test "a copy has no findings against itself, however alike its lines are" {
  trial = Trial(each(0..trials), each(Labels.all), Step.all)
  book = trial.copies.after
  expect write(Copies(book, book), []).text == "0 findings. 0 formulas only followed moved cells.\n"
}
