// Decides all that the report says: what was found, and what that means for a total.
part findings_lemmas

import ./address { Area, Line }
import ./edits { CellId, Copies, Edit }
import ./formula { run_of_sheets }
import ./reach { Link, Trace }
import ./reshuffles
import ./spills
import ./totals { Total }
import ./warnings { Warning }

pub type Finding = edited(Edit) | warned(new_id: Size, List<Warning>)

// That's in the new copy, unless it was removed.
pub fn Finding.cell(self) -> CellId {
  match self {
    :edited(:changed(_, _, id) | :added(id)) | :warned(id, _) => CellId { version: :after, id }
    :edited(:removed(id)) => CellId { version: :before, id }
  }
}

// The most worrying come first.
pub table Section | heading: Str {
  overwritten     | "Formulas replaced by typed values"
  logic           | "Changed logic"
  ranges          | "Ranges to check"
  input           | "Changed inputs"
  added           | "Added cells"
  removed         | "Removed cells"
}

pub fn section_of(finding: Finding) -> Section {
  match finding {
    :edited(:changed(:overwritten, _, _)) => :overwritten
    :edited(:changed(:logic, _, _)) => :logic
    :edited(:changed(:input, _, _)) => :input
    :edited(:added(_)) => :added
    :edited(:removed(_)) => :removed
    :warned(_, _) => :ranges
  }
}

spec fn flags_row(finding: Finding, new_id: Size, range: Area, row: Line) -> Bool {
  finding is :warned(id, found) and id == new_id and any warning in found {
    warning.area == range and warnings.names_row(warning.concern, row)
  }
}

// Whether a cell holds what its partner did, and each of its references has the same lines. This
// says nothing of runs, since no total that depends on one is safe.
spec fn is_as_it_was(copies: Copies, new_id: Size) -> Bool {
  now = copies.after.cells.get(new_id) else return false
  old_id = copies.old_id(new_id) else return false
  was = copies.before.cells.get(old_id) else return false
  was.looks_like(now) and every nth, reference in now.references() {
    was.references().get(nth) is some(origin)
      and (origin.is_run()
        or reference.is_run()
        or copies.alignment.has_same_lines(origin.area, reference.area))
  }
}

spec fn is_about(finding: Finding, new_id: Size) -> Bool {
  match finding {
    :edited(:changed(_, _, id) | :added(id)) | :warned(id, _) => id == new_id
    :edited(:removed(_)) => false
  }
}

pub spec fn accounts_for_all(copies: Copies, findings: [Finding]) -> Bool {
  not copies.alignment.has_no_pastes()
    or ((every new_id in 0..copies.after.cells.size {
      is_as_it_was(copies, new_id) or any finding in findings { is_about(finding, new_id) }
    })
      and every old_id in 0..copies.before.cells.size {
        copies.new_id(old_id) is not none or findings.has(:edited(:removed(old_id)))
      })
}

pub fn find_all(copies: Copies) -> List<Finding> {
  claim every each in edits.find_edits(copies) { result.has(:edited(each)) }

  claim accounts_for_all(copies, result)

  // A sum that leaves out a row inserted at the edge of its range is always flagged.
  claim every new_id, cell in copies.after.cells {
    every reference in cell.references() {
      every sheet: Size, row: Line {
        if warnings.omits_row(copies, new_id, reference, sheet, row) {
          any finding in result { flags_row(finding, new_id, reference.on(sheet), row) }
        }
      }
    }
  }

  edited = edits.find_edits(copies)
  var findings = edited.map(each => Finding.edited(each))
  for new_id in 0..copies.after.cells.size {
    // A cell that isn't as it was has an edit, or else it gets a warning here.
    invariant every done in 0..new_id {
      if copies.alignment.has_no_pastes() and not is_as_it_was(copies, done) {
        any finding in findings { is_about(finding, done) }
      }
    }

    found = warnings.for_cell(copies, new_id)
    if found.is_empty() {
      proof if copies.alignment.has_no_pastes() { edited_or_as_it_was(copies, edited, new_id) }
    } else {
      findings.push(:warned(new_id, found))
    }
  }

  findings
}

// Returns none if the finding can't reach the total.
pub fn link_of(copies: Copies, finding: Finding, total: Total, trace: Trace) -> Link? {
  traced = match finding {
    :edited(:changed(_, _, id) | :added(id)) | :warned(id, _) => trace.links.get(id)
    :edited(:removed(id)) => trace.old_links.get(id)
  }

  if traced is not none { return traced }
  :edited(:changed(_, old_id, _) | :removed(old_id)) = finding else return none
  if total.used_to_have(copies, old_id) { :is_total } else { none }
}

// A formula that a total can't be traced through.
pub type Obstacle = blind_spot(new_id: Size) | spill(new_id: Size) | old_spill(old_id: Size)

pub type Verdict =
  | untraceable(List<Obstacle>)
  | reached
  | reshuffled(new_id: Size)
  | reached_by_small_changes(count: Int)
  | safe

// Whether a cell and its partner don't spill, and read no blank cell that another may spill into.
spec fn is_free_of_spills(copies: Copies, new_id: Size) -> Bool {
  new_id < copies.after.cells.size
    and spills.is_untouched(copies.after, new_id)
    and if copies.old_id(new_id) is some(old_id) { spills.is_untouched(copies.before, old_id) }
}

// A run that's down to one sheet is written as a plain reference, and still counts as a run.
pub fn blind_spot(copies: Copies, new_id: Size) -> Str? {
  now = copies.after.cells[new_id]
  if now.blind_spot() is some(what) { return what }
  was_run = copies.old_id(new_id) is some(old_id)
    and copies.before.cells[old_id].has_run()
    and copies.before.cells[old_id].looks_like(now)
  if was_run or now.has_run() { run_of_sheets } else { none }
}

// Each formula comes once, even if it's in both copies.
fn obstacles(copies: Copies, total: Total, traced: [Size]) -> List<Obstacle> {
  claim if result.is_empty() {
    spills.is_clear(copies.after, total.area) and every id in traced {
      blind_spot(copies, id) is none and is_free_of_spills(copies, id)
    }
  }

  blind = traced.filter(id => blind_spot(copies, id) is not none)
  var named = Set.of(blind)
  spilling = spills.behind(copies.after, traced, total.area).filter(id => not named.has(id))
  named.extend(spilling)
  gone = old_spills(copies, total, traced)
    .filter(id => not (copies.new_id(id) is some(partner) and named.has(partner)))
  blind.map(id => Obstacle.blind_spot(id))
    + spilling.map(id => Obstacle.spill(id))
    + gone.map(id => Obstacle.old_spill(id))
}

fn old_spills(copies: Copies, total: Total, traced: [Size]) -> List<Size> {
  if copies.before.spilling.is_empty() { return [] }
  sources = reach.with_sources(copies.before, traced.filter_map(id => copies.old_id(id)))
  spills.behind(copies.before, sources, total.old_area(copies))
}

// Whether each cell in either area has a partner in the other, and the new ones are all `traced`.
spec fn has_same_cells(copies: Copies, before: Area, after: Area, traced: Map<Size, Link>) -> Bool {
  (every id, cell in copies.after.cells {
    if after.has(cell.place) {
      traced.has(id)
        and copies.old_id(id) is some(old_id)
        and copies.before.cells.get(old_id) is some(was)
        and before.has(was.place)
    }
  })
    and every id, cell in copies.before.cells {
      if before.has(cell.place) {
        copies.new_id(id) is some(new_id)
          and copies.after.cells.get(new_id) is some(now)
          and after.has(now.place)
      }
    }
}

// Whether a cell comes to the same as its partner, so long as the `traced` cells that it reads do.
spec fn is_worked_out_alike(copies: Copies, new_id: Size, traced: Map<Size, Link>) -> Bool {
  now = copies.after.cells.get(new_id) else return false
  old_id = copies.old_id(new_id) else return false
  was = copies.before.cells.get(old_id) else return false
  :formula(formula) = now.content else return was.content == now.content
  :formula(old_formula) = was.content else return false
  formula.shape == old_formula.shape
    and formula.blind_spot is none
    and every nth, reference in formula.references {
      old_formula.references.get(nth) is some(origin)
        and not (origin.is_run() or reference.is_run())
        and has_same_cells(copies, origin.area, reference.area, traced)
        and (reshuffles.is_order_blind(reference)
          or copies.alignment.has_same_layout(origin.area, reference.area))
    }
}

// The `small` changes aren't findings, and yet they can move a total by any amount.
pub fn verdict(
  copies: Copies,
  findings: [Finding],
  small: [Finding],
  total: Total,
  trace: Trace,
) -> Verdict {
  proved require accounts_for_all(copies, findings + small)
  proved require reach.is_complete(copies, total.ids, trace)

  // The harm: "none of the findings" is only said of a total that's the same calculation, all the
  // way down to the same typed values.
  claim if result is :safe and copies.alignment.has_no_pastes() {
    (every id in total.ids { trace.links.has(id) })
      and every id, _ in trace.links { is_worked_out_alike(copies, id, trace.links) }
  }

  // That goes by the listed cells, so no others may come into it, in either copy.
  claim if result is :safe {
    spills.is_clear(copies.after, total.area)
      and every id, _ in trace.links { is_free_of_spills(copies, id) }
  }

  traced = trace.links.keys()
  found = obstacles(copies, total, traced)
  if not found.is_empty() { return :untraceable(found) }
  if is_reached(copies, findings, total, trace) { return :reached }
  if first_reshuffled(copies, traced) is some(id) { return :reshuffled(id) }
  if is_reached(copies, small, total, trace) {
    return :reached_by_small_changes(
      small.count(each => link_of(copies, each, total, trace) is not none)
    )
  }

  prove every id, _ in trace.links {
    if copies.alignment.has_no_pastes() { is_worked_out_alike(copies, id, trace.links) }
  } by {
    untouched_is_alike(copies, findings + small, trace, id)
  }

  :safe
}

spec fn can_reach(finding: Finding, trace: Trace) -> Bool {
  match finding {
    :edited(:changed(_, _, id) | :added(id)) | :warned(id, _) => trace.links.has(id)
    :edited(:removed(id)) => trace.old_links.has(id)
  }
}

fn is_reached(copies: Copies, findings: [Finding], total: Total, trace: Trace) -> Bool {
  claim every finding in findings {
    if can_reach(finding, trace) { result }
  }

  for finding in findings {
    if link_of(copies, finding, total, trace) is not none { return true }
  }

  false
}

spec fn keeps_layout(copies: Copies, new_id: Size) -> Bool {
  now = copies.after.cells.get(new_id) else return false
  old_id = copies.old_id(new_id) else return false
  was = copies.before.cells.get(old_id) else return false
  every nth, reference in now.references() {
    was.references().get(nth) is some(origin)
      and (reshuffles.is_order_blind(reference)
        or not copies.alignment.has_same_lines(origin.area, reference.area)
        or copies.alignment.has_same_layout(origin.area, reference.area))
  }
}

// No finding may be about any of the cells, though a number among them may have a small change.
fn first_reshuffled(copies: Copies, new_ids: [Size]) -> Size? {
  claim if result is none and copies.alignment.has_no_pastes() {
    every id in new_ids { keeps_layout(copies, id) }
  }

  for id in new_ids {
    was = copies.before.cells[copies.old_id(id) else panic("an added cell is a finding")]
    now = copies.after.cells[id]
    if now.content is :number(_) { continue }
    if reshuffles.reads_reshuffled_range(copies.alignment, was, now) { return id }
  }

  none
}
