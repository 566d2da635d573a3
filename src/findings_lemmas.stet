// The steps from the claims about edits, warnings and tracing to those about findings and totals.
part of findings

// A cell with no edit and no warning has followed its lines, and its ranges have the same ones.
proof fn edited_or_as_it_was(copies: Copies, edited: [Edit], new_id: Size) {
  require copies.alignment.has_no_pastes(), new_id < copies.after.cells.size
  require edits.is_reported(copies, new_id, edited)
  require every nth, reference in copies.after.cells[new_id].references() {
    if warnings.followed_from(copies, new_id, nth, reference.area.sheet) is some(origin) {
      copies.alignment.has_same_lines(origin, reference.area)
    }
  }

  claim is_as_it_was(copies, new_id)
    or any each in edited { each is :changed(_, _, id) | :added(id) and id == new_id }

  now = copies.after.cells[new_id]
  if copies.old_id(new_id) is some(old_id)
      and copies.before.cells.get(old_id) is some(was)
      and edits.change_between(was, now, copies.alignment) is none {
    prove every nth, reference in now.references() {
      origin = was.references()[nth]
      if not origin.is_run() { copies.alignment.has_same_lines(origin.area, reference.area) }
    } by {
      if not was.references()[nth].is_run() { passed_from(copies, new_id, old_id, nth) }
    }
  }
}

// A reference to one sheet that passes has followed from its old area.
proof fn passed_from(copies: Copies, new_id: Size, old_id: Size, nth: Size) {
  require copies.alignment.has_no_pastes()
  require new_id < copies.after.cells.size, old_id < copies.before.cells.size
  require copies.old_id(new_id) == old_id

  spec was = copies.before.cells[old_id]
  spec now = copies.after.cells[new_id]

  require was.looks_like(now), nth < now.references().size

  spec from = was.references()[nth].area
  spec to = now.references()[nth].area

  require copies.alignment.allows(from, to)

  claim warnings.followed_from(copies, new_id, nth, to.sheet) == from

  prove copies.alignment.sheets.old_of(to.sheet) == from.sheet
  prove identical(was.references()[nth].on(from.sheet), from)
  prove identical(now.references()[nth].on(to.sheet), to)
}

// A traced cell that no finding reaches is worked out as its partner was.
proof fn untouched_is_alike(copies: Copies, findings: [Finding], trace: Trace, id: Size) {
  require copies.alignment.has_no_pastes(), accounts_for_all(copies, findings)
  require every finding in findings { not can_reach(finding, trace) }
  require trace.links.has(id), reach.has_traced(copies, id, trace.links, trace.old_links)
  require keeps_layout(copies, id)
  require id < copies.after.cells.size, blind_spot(copies, id) is none
  claim is_worked_out_alike(copies, id, trace.links)

  now = copies.after.cells[id]
  if copies.old_id(id) is some(old_id) {
    was = copies.before.cells[old_id]
    prove every nth, reference in now.references() {
      has_same_cells(copies, was.references()[nth].area, reference.area, trace.links)
    } by {
      same_cells(copies, findings, trace, was.references()[nth].area, reference.area)
    }
  }
}

// Two areas with the same lines have the same cells, unless one was added or removed.
proof fn same_cells(copies: Copies, findings: [Finding], trace: Trace, before: Area, after: Area) {
  require copies.alignment.has_no_pastes(), accounts_for_all(copies, findings)
  require every finding in findings { not can_reach(finding, trace) }
  require copies.alignment.has_same_lines(before, after)
  require every id, cell in copies.after.cells {
    if after.has(cell.place) { trace.links.has(id) }
  }

  require every id, cell in copies.before.cells {
    if before.has(cell.place) { trace.old_links.has(id) }
  }

  claim has_same_cells(copies, before, after, trace.links)

  prove every id, cell in copies.after.cells {
    if after.has(cell.place) { is_as_it_was(copies, id) }
  }

  prove every id, cell in copies.before.cells {
    if before.has(cell.place) { copies.new_id(id) is not none }
  }
}
