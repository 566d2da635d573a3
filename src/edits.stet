// Compares each cell with its partner.
import ./alignment { Alignment, Version }
import ./workbook { Cell, Workbook }

// The workbooks are shared, so trying another alignment of them doesn't copy their cells.
pub data Copies { before: Frozen<Workbook>, after: Frozen<Workbook>, alignment: Alignment }

// The edge rule goes by the rows that the alignment knows of, so it has to know of them all.
pub spec fn Copies.covers_rows(self) -> Bool { @alignment.covers(@after, :rows) }

// Return the id of a cell's partner, or none if that place is blank or gone.
pub fn Copies.old_id(self, new_id: Size) -> Size? {
  @before.id_at(try @alignment.old_place(@after.cells[new_id].place))
}

pub fn Copies.new_id(self, old_id: Size) -> Size? {
  @after.id_at(try @alignment.new_place(@before.cells[old_id].place))
}

// A cell of either copy.
pub data CellId { version: Version, id: Size }

pub fn Copies.book(self, version: Version) -> read Workbook {
  if version is :before { @before } else { @after }
}

pub fn Copies.cell(self, cell: CellId) -> read Cell { @book(cell.version).cells[cell.id] }

pub type Change = overwritten | logic | input

pub type Edit =
  | changed(Change, old_id: Size, new_id: Size)
  | added(new_id: Size)
  | removed(old_id: Size)

// Returns none if the cell is as it was.
pub fn change_between(before: Cell, after: Cell, alignment: Alignment) -> Change? {
  // A formula is unchanged exactly when its logic is the same and all its references pass.
  claim if before.content is :formula(was) and after.content is :formula(now) {
    (result is none)
      == (was.shape == now.shape
        and was.references.size == now.references.size
        and every nth in 0..was.references.size {
          alignment.passes(was.references[nth], now.references[nth])
        })
  }

  // Anything else is unchanged exactly when it's equal.
  claim if before.content is not :formula(_) or after.content is not :formula(_) {
    (result is none) == (before.content == after.content)
  }

  // The harm: a number that was typed over a working formula never passes for a mere input.
  claim if before.content is :formula(was) and not was.is_constant and after.content is :number(_) {
    result == :overwritten
  }

  if before.looks_like(after) and alignment.references_pass(before, after) { return none }
  if after.has_logic() { :logic } else if before.has_logic() { :overwritten } else { :input }
}

pub spec fn is_reported(copies: Copies, new_id: Size, edits: [Edit]) -> Bool {
  old_id = copies.old_id(new_id) else return edits.has(:added(new_id))
  was = copies.before.cells.get(old_id) else return false
  change = change_between(was, copies.after.cells[new_id], copies.alignment) else return true
  edits.has(:changed(change, old_id, new_id))
}

spec fn is_true(copies: Copies, found: Edit) -> Bool {
  :changed(change, old_id, new_id) = found else return true
  was = copies.before.cells.get(old_id) else return false
  now = copies.after.cells.get(new_id) else return false
  change_between(was, now, copies.alignment) == change
}

pub fn find_edits(copies: Copies) -> List<Edit> {
  // No cell of the new copy is passed over, if it differs from its partner or has none.
  claim every new_id in 0..copies.after.cells.size { is_reported(copies, new_id, result) }

  // Nor is an old cell that has gone.
  claim every old_id in 0..copies.before.cells.size {
    if copies.new_id(old_id) is none { result.has(:removed(old_id)) }
  }

  // And a cell is only called changed if it has.
  claim every found in result { is_true(copies, found) }

  var edits = List<Edit>()
  for new_id, cell in copies.after.cells {
    if copies.old_id(new_id) is some(old_id) {
      change = change_between(copies.before.cells[old_id], cell, copies.alignment) else continue
      edits.push(:changed(change, old_id, new_id))
    } else {
      edits.push(:added(new_id))
    }
  }

  for old_id in 0..copies.before.cells.size {
    if copies.new_id(old_id) is none { edits.push(:removed(old_id)) }
  }

  edits
}
