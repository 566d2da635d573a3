// Tries the rules in NOTES.md on workbooks that a simulated colleague has edited.
import random
import ./address { Axis }
import ./colleague { Labeling, Step }
import ./departments { Event }
import ./grids { report_on }
import ./guess/passes
import ./trials { Style, Trial, deletions, every_step, fills, insertions, name_of, seeds, shifts }

test "no formula is called changed after insertions and moves, even with no labels to go by" {
  set_time_limit(120s)

  // Few of the usual draws move a line past an identical one, so some are made to.
  // In seed 3701, one passes its double and a range's blank end, and nothing else.
  seed = if each(true, false) { each(0..seeds) } else { 3701 }
  (style, has_doubles) = (each(Style.all), each(false, true))
  labels = if has_doubles { Labeling.repeated } else { each(Labeling.all) }
  trial = if has_doubles {
    Trial.moving_a_double(seed, style, each(Axis.all))
  } else {
    Trial(seed, style, labels, each(shifts, shifts + fills))
  }

  // This is empty, unless a range ends on a blank row whose move left no trace.
  real = trial.real_changes()
  if labels is :unique {
    expect trial.changes() == real
  } else {
    // Two swapped rows with no labels and no readers may as well have had their numbers retyped.
    // And a move that left no trace can look like one of two identical rows.
    // A formula that followed a traceless exchange of identical lines may be called changed.
    changed =
      trial.changes().filter_map((name, change) => if change is :input { none } else { name })
    if changed.size <= real.size { return }
    excused = trial.touched_by_exchange()
    expect changed.count(name => not excused.has(name)) <= real.size
  }
}

test "nothing is called changed after rows are copied" {
  expect Trial(each(0..seeds), each(Style.all), each(Labeling.all), [:copy_row])
    .changes()
    .is_empty()
}

test "nothing is called changed after a cell is cut and pasted" {
  expect Trial(each(0..seeds), each(Style.all), :unique, [:cut_and_paste], max_steps: 1)
    .changes()
    .is_empty()
}

test "only what broke is called changed after labeled lines are filled in and deleted too" {
  set_time_limit(120s)

  // Seed 1383 empties a range by a move and deletions, and 19922 deletes one of two Subtotals.
  // Seed 3225 moves a range's end, and then replaces it.
  (seed, style, steps) = match each(0..4) {
    0 => (each(0..seeds), each(Style.all), shifts + each(deletions, deletions + fills))
    1 => (1383, Style.scattered, shifts + [:delete(:rows)])
    2 => (3225, Style.scattered, shifts + deletions + fills)
    else => (19922, Style.budget, shifts + deletions)
  }

  trial = Trial(seed, style, :unique, steps)
  if trial.may_seem_renamed() { return }

  // A new column that the listings show in a deleted one's place may be taken for it, retyped.
  var changes = trial.changes()
  real = trial.real_changes()
  for name in trial.cells_of_replacing_columns() + trial.ranges_with_replaced_ends() {
    if not real.has(name) { _ = changes.swap_remove(name) }
  }

  if trial.has_traceless_move() and trial.has_deleted_a_namesake() {
    // The Subtotal that's left may fit the deleted one's range better than it fits its own.
    expect changes.size <= real.size
  } else {
    expect changes == real
  }
}

test "each retyped number and overwritten formula is reported as that" {
  steps: List<Step> = [:insert(:rows), :move(:rows), :move(:columns), :retype, :overwrite]
  trial = Trial(each(0..seeds), each(Style.all), :unique, steps)
  expect trial.changes() == trial.real_changes()
}

test "a range that was resized over old lines is called changed, and no other formula is" {
  trial = Trial(each(0..seeds), each(Style.all), :unique, insertions + [:resize, :resize])
  changes = trial.changes()
  for spot in trial.before.formula_spots() {
    (was, now) = (trial.before.terms_at(spot)[0], trial.after.terms_at(spot)[0])
    change = changes.get(trial.after.name(spot))
    if was == now { expect change is none }
    if trial.cuts_only_blanks_from_column(was, now) {
      expect change is none and trial.is_repointed(spot)
    } else if trial.reads_other_lines(was, now) {
      expect change == :logic
    }
  }
}

test "a sum with a new row just outside its range is flagged" {
  (labels, steps) = match each(0..4) {
    0 => (Labeling.unique, shifts + deletions + [:insert(:rows), :insert(:rows), :fill(:rows)])
    1 => (Labeling.repeated, shifts)
    2 => (Labeling.missing, shifts)
    else => (each(Labeling.all), insertions + [:copy_row])
  }

  trial = Trial(each(0..seeds), each(Style.all), labels, steps)
  if not trial.may_seem_renamed() { expect trial.missed_edges() == [] }
}

test "a total that no finding reaches comes to the same, whatever was done" {
  set_time_limit(120s)
  var rng = random.new(each(0..seeds))
  var book = trials.draw(edit rng, each(Style.all), each(Labeling.all))
  for _ in 0..rng.below(4) { book.add_positional_formula(edit rng) }
  expect_safe_totals_to_agree(Trial.editing(edit rng, book, every_step))
}

test "a total that no finding reaches comes to the same, even with spills that aren't listed" {
  var rng = random.new(each(0..seeds))
  var book = trials.draw(edit rng, each(Style.all), :unique)
  for _ in 0..rng.between(1, 2) { book.add_spilling_formula(edit rng) }
  expect_safe_totals_to_agree(Trial.editing(edit rng, book, every_step))
}

fn expect_safe_totals_to_agree(trial: Trial) {
  Trial { before, after, copies } = trial
  (old_values, new_values) = (before.calculate(), after.calculate())
  found = find_all(copies)
  for id, cell in copies.after.cells {
    area = Area.of_place(cell.place)
    total = Total { area, label: none, ids: [id], scope: area }
    if verdict(copies, found, [], total, reach.trace(copies, [id])) is not :safe { continue }
    old_id = copies.old_id(id) else panic("an added cell is a finding")
    expect new_values.get(name_of(copies.after, id))
      == old_values.get(name_of(copies.before, old_id))
  }
}

test "the report prints every finding, and every concern about a range" {
  copies = Trial(each(0..seeds), each(Style.all), :repeated, every_step).copies
  (found, lines) = (find_all(copies), report_on(copies).lines())
  expect lines.count(line => line.starts_with("  [")) == found.size
  for finding in found {
    (address, source) = match finding {
      :edited(:changed(_, _, id) | :added(id)) | :warned(id, _) =>
        (copies.after.cells[id].place.name(), copies.after.cells[id].source)
      :edited(:removed(id)) =>
        (copies.before.cells[id].place.name(), copies.before.cells[id].source)
    }

    expect lines.any(line => line.contains(address) and line.ends_with(" {source}"))
  }

  left_out = found.sum(finding => {
    :warned(_, concerns) = finding else return 0
    concerns.count(warning => warning.concern is :left_out(_, _, _))
  })

  expect lines.count(line => line.contains(" leaves out ")) == left_out
}

test "a copy has no findings against itself, however alike its lines are" {
  trial = Trial(each(0..seeds), each(Style.all), each(Labeling.all), every_step)
  book = trial.copies.after
  expect report_on(passes.align(book, book))
    == "0 findings. 0 formulas only followed moved cells.\n"
}

test "identical lines neither explain an edit away nor make one up" {
  set_time_limit(120s)
  seed = each(0..seeds)
  event = Event.all[seed % Event.all.size]
  (trial, real) = departments.draw(seed, each(departments.Edit.all), event)
  expect trial.changes() == real

  // Every formula that's edited counts toward this total.
  report = report_on(trial.copies, "All")
  (findings, some(reach)) = report.cut_text("What can reach") else panic("there's a total")
  expect findings.contains(" moved to ") == event.is_move
  for name, change in real {
    if change is :logic { expect reach.contains("] {name.trim_prefix("Budget!")} (") }
  }
}
