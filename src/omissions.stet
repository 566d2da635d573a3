// Gathers the ranges that are flagged for leaving out the same rows or columns.
import ./address { Area, Axis, Span }
import ./edits { Copies }
import ./findings { Finding }
import ./warnings

// A row, a column or a block of them, in the new copy.
pub data Omitted { sheet: Size, axis: Axis, lines: Span }

// The cells that a formula's nth reference would take in.
pub data Extension { new_id: Size, nth: Size, area: Area }

pub data Omission { omitted: Omitted, extensions: Set<Extension> }

pub type Omissions {
  all: List<Omission>,                // in the order first flagged
  by_formula: Map<Size, List<Size>>,  // the indexes of those that each is flagged for
}

// The findings have to be in the report's order.
pub fn Omissions.new(copies: Copies, found: [Finding]) -> Omissions {
  var all = List<Omission>(), by_formula = Map<Size, List<Size>>(), indexes = Map<Omitted, Size>()
  for finding in found {
    :warned(new_id, _) = finding else continue
    for (omitted, extension) in extensions_of(copies, new_id) {
      index = indexes.get_or_insert(omitted, all.size)
      if index == all.size { all.push(Omission { omitted, extensions: Set() }) }
      _ = all[index].extensions.add(extension)
      by_formula.get_or_insert(new_id, []).push(index)
    }
  }

  Omissions { all, by_formula }
}

// A formula can read the same range twice and be flagged for only one, which its warnings don't
// show. So this goes by each reference.
fn extensions_of(copies: Copies, new_id: Size) -> List<(Omitted, Extension)> {
  var extensions = List<(Omitted, Extension)>()
  for nth, reference in copies.after.cells[new_id].references() {
    for area in reference.areas() {
      for concern in warnings.concerns_about(copies, new_id, nth, area.sheet) {
        :left_out(axis, lines, _) = concern else continue
        extension = Extension { new_id, nth, area: area.with_span(axis, lines) }
        extensions.push((Omitted { sheet: area.sheet, axis, lines }, extension))
      }
    }
  }

  extensions
}

// Returns those that any of some formulas is flagged for, in the order first flagged.
pub fn Omissions.flagged_for(self, new_ids: [Size]) -> List<read Omission> {
  var indexes = Set<Size>()
  for id in new_ids { indexes.extend(@by_formula.get(id) else continue) }
  var found = List<read Omission>()
  for index in indexes.keys().sorted() { found.push(@all[index]) }
  found
}
