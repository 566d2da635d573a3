// Decides all that the report says: what was found, and what that means for a total.
import ./address { Area, Line }
import ./edits { Copies, Edit }
import ./reach { Link, Trace }
import ./totals { Total }
import ./warnings { Warning }

pub type Finding = edited(Edit) | warned(new_id: Size, List<Warning>)

spec fn flags_row(finding: Finding, new_id: Size, range: Area, row: Line) -> Bool {
  finding is :warned(id, found) and id == new_id and any warning in found {
    warning.area == range and warnings.names_row(warning.concern, row)
  }
}

pub fn find_all(copies: Copies) -> List<Finding> {
  claim every each in edits.find_edits(copies) { result.has(:edited(each)) }

  // A sum that leaves out a row inserted at the edge of its range is always flagged.
  claim every new_id, cell in copies.after.cells {
    every reference in cell.references() {
      every row: Line {
        if warnings.omits_row(copies, new_id, reference, row) {
          any finding in result { flags_row(finding, new_id, reference.area, row) }
        }
      }
    }
  }

  var findings = edits.find_edits(copies).map(each => Finding.edited(each))
  for new_id in 0..copies.after.cells.size {
    found = warnings.for_cell(copies, new_id)
    if not found.is_empty() { findings.push(:warned(new_id, found)) }
  }

  findings
}

// Returns none if the finding can't reach the total.
pub fn link_of(copies: Copies, finding: Finding, total: Total, trace: Trace) -> Link? {
  traced = match finding {
    :edited(:changed(_, _, id) | :added(id)) | :warned(id, _) => trace.links.get(id)
    :edited(:removed(id)) => trace.old_links.get(id)
  }

  if traced is not none { return traced }
  :edited(:changed(_, old_id, _) | :removed(old_id)) = finding else return none
  if total.used_to_have(copies, old_id) { :is_total } else { none }
}

// The ids are of formulas that the total depends on.
pub type Verdict = untraceable(new_ids: List<Size>) | reached | reshuffled(new_id: Size) | safe

pub fn verdict(copies: Copies, findings: [Finding], total: Total, trace: Trace) -> Verdict {
  traced = trace.links.keys()
  blind = traced.filter(id => copies.after.cells[id].blind_spot() is not none)
  if not blind.is_empty() { return :untraceable(blind) }
  if findings.any(finding => link_of(copies, finding, total, trace) is not none) { return :reached }
  if traced.first_where(id => warnings.reads_reshuffled_range(copies, id)) is some(id) {
    return :reshuffled(id)
  }

  :safe
}
