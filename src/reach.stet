// Follows references back from a total, to find the cells that its value can depend on.
import ./address { Area }
import ./edits { Copies }
import ./workbook { Workbook }

// How a cell feeds the total, by a shortest way.
pub type Link = is_total | read_by(new_id: Size, distance: Int)

pub data Trace {
  links: Map<Size, Link>,  // by id in the new copy
  // The old cells that those formulas read directly, by old id. A cell that has been removed is no
  // longer read by anything, and yet its removal reaches the total.
  old_links: Map<Size, Link>,
}

// This goes by the new copy's formulas. So an edit behind a formula that has been typed over no
// longer reaches the total, though the typing does.
pub fn trace(copies: Copies, total: [Size]) -> Trace {
  var links = Map<Size, Link>(), old_links = Map<Size, Link>(), queue = Deque<(Size, Int)>()
  var unread = Unread(copies.after), old_unread = Unread(copies.before)
  for id in total {
    links[id] = :is_total
    queue.push_back((id, 0))
  }

  while queue.pop_front() is some((reader, distance)) {
    cell = copies.after.cells[reader]
    if not cell.has_logic() { continue }
    link = Link.read_by(reader, distance + 1)
    for reference in cell.references() {
      for id in unread.take_area(reference.area) {
        if links.has(id) { continue }
        links[id] = link
        queue.push_back((id, distance + 1))
      }
    }

    for reference in copies.before.cells[copies.old_id(reader) else continue].references() {
      for id in old_unread.take_area(reference.area) { old_links[id] = link }
    }
  }

  Trace { links, old_links }
}

// The cells that no range has covered yet. Skipping the others keeps overlapping ranges cheap.
type Unread {
  book: read Workbook,
  next: List<Size>,  // leads from each id toward the first unread one at or after it
}

fn Unread.new(book: Workbook) -> Unread {
  Unread { book, next: List.filled_by(book.cells.size + 1, id => Size(id)) }
}

fn Unread.first_from(edit self, start: Size) -> Size {
  var id = start
  while @next[id] != id {
    @next[id] = @next[@next[id]]
    id = @next[id]
  }

  id
}

// Returns the area's unread cells, and marks them as read.
fn Unread.take_area(edit self, area: Area) -> List<Size> {
  var ids = List<Size>()
  for stretch in @book.stretches_in(area) {
    var id = @first_from(stretch.start)
    while id < stretch.end {
      ids.push(id)
      @next[id] = id + 1
      id = @first_from(id)
    }
  }

  ids
}
