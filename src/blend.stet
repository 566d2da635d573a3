// The old copy, with some of the findings carried out. A cell that's in both copies goes by its new
// id here.
import ./alignment { Version }
import ./edits { CellId, Copies }
import ./findings { Finding }
import ./formula { Reference }
import ./scene { Reading, Scene, Strip }
import ./workbook { Cell }

pub type Blend {
  copies: read Copies,
  removed: List<Size>,  // by old id, in order
  added: List<Size>,
  done_edits: Set<CellId> = Set(),
  done_ranges: Set<CellId> = Set(),
}

pub fn Blend.new(copies: Copies) -> Blend {
  Blend {
    copies,
    removed: ids_below(copies.before.cells.size).filter(id => copies.new_id(id) is none),
    added: ids_below(copies.after.cells.size).filter(id => copies.old_id(id) is none),
  }
}

fn ids_below(end: Size) -> List<Size> { List.filled_by(end, id => Size(id)) }

// Carries a finding out, or takes it back.
pub fn Blend.set_done(edit self, finding: Finding, is_done: Bool) {
  edit done = if finding is :warned(_, _) { @done_ranges } else { @done_edits }
  if is_done { _ = done.add(finding.cell()) } else { _ = done.swap_remove(finding.cell()) }
}

pub Blend is Scene {
  fn cell_in(self, strip: Strip, index: Size) -> CellId {
    id = if strip.is_unpaired { @unpaired(strip.version)[index] } else { index }
    if strip.version is :before and @copies.new_id(id) is some(partner) {
      return CellId { version: :after, id: partner }
    }

    CellId { version: strip.version, id }
  }

  fn content(self, cell: CellId) -> read Cell? {
    if @done_edits.has(cell) { @new_cell(cell) } else { @old_cell(cell) }
  }

  fn readings(self, cell: CellId) -> List<Reading> {
    content = @content(cell) else return []
    if @done_edits.has(cell) {
      return content.references().map(each => @reading(:after, each))
    }

    if @new_cell(cell) is some(now)
        and edits.change_between(content, now, @copies.alignment) is none {
      version: Version = if @done_ranges.has(cell) { :after } else { :before }
      return List.filled_by(
        now.references().size,
        nth => @reading_of_both(content.references()[nth], now.references()[nth], version),
      )
    }

    content.references().map(each => @reading(:before, each))
  }
}

fn Blend.unpaired(self, version: Version) -> [Size] {
  if version is :before { @removed } else { @added }
}

fn Blend.old_cell(self, cell: CellId) -> read Cell? {
  @copies.before.cells[if cell.version is :before { cell.id } else { try @copies.old_id(cell.id) }]
}

fn Blend.new_cell(self, cell: CellId) -> read Cell? {
  if cell.version is :before { none } else { @copies.after.cells[cell.id] }
}

fn Blend.reading(self, version: Version, reference: Reference) -> Reading {
  Reading(@copies.book(version), version, reference)
}

// Reads the added cells that a reference covers now, and the removed ones that it did cover. Of
// those that are in both copies, it reads the ones that it has in `version`.
fn Blend.reading_of_both(self, was: Reference, now: Reference, version: Version) -> Reading {
  (before, after) = (@reading(:before, was), @reading(:after, now))
  Reading {
    is_single: before.is_single and after.is_single,
    strips: (before.strips + after.strips).map(strip => if strip.version == version {
      strip
    } else {
      @unpaired_in(strip)
    }),
    spill: after.spill else before.spill,
  }
}

fn Blend.unpaired_in(self, strip: Strip) -> Strip {
  ids = @unpaired(strip.version)
  Strip {
    version: strip.version,
    is_unpaired: true,
    start: ids.partition_point(id => id < strip.start),
    end: ids.partition_point(id => id < strip.end),
  }
}
