// Follows references back from a total, to find the cells that its value can depend on.
import ./address { Area }
import ./edits { Copies }
import ./formula { Reference }
import ./workbook { Stretch, Workbook }

// How a cell feeds the total, by a shortest way.
pub type Link = is_total | read_by(new_id: Size, distance: Int)

pub data Trace {
  links: Map<Size, Link>,  // by id in the new copy
  // The old cells that those formulas read directly, by old id. A cell that has been removed is no
  // longer read by anything, and yet its removal reaches the total.
  old_links: Map<Size, Link>,
}

// Whether all the cells that a formula reads have links.
pub spec fn are_linked(book: Workbook, references: [Reference], links: Map<Size, Link>) -> Bool {
  every reference in references {
    every id, cell in book.cells {
      if reference.reads(cell.place) { links.has(id) }
    }
  }
}

pub spec fn has_traced(
  copies: Copies,
  reader: Size,
  links: Map<Size, Link>,
  old_links: Map<Size, Link>,
) -> Bool {
  cell = copies.after.cells.get(reader) else return false
  if not cell.has_logic() { return true }
  if not are_linked(copies.after, cell.references(), links) { return false }
  old_id = copies.old_id(reader) else return true
  was = copies.before.cells.get(old_id) else return false
  are_linked(copies.before, was.references(), old_links)
}

// Whether it has the total, all that a traced formula reads, and all that one used to read.
pub spec fn is_complete(copies: Copies, total: [Size], trace: Trace) -> Bool {
  (every id in total { trace.links.has(id) })
    and every reader, _ in trace.links { has_traced(copies, reader, trace.links, trace.old_links) }
}

// This goes by the new copy's formulas. So an edit behind a formula that has been typed over no
// longer reaches the total, though the typing does.
pub fn trace(copies: Copies, total: [Size]) -> Trace {
  claim is_complete(copies, total, result)

  var now = Search(copies.after, total), before = Search(copies.before, [])
  var queue = copy total, done = 0
  while queue.get(done) is some(reader) {
    invariant 0 <= done <= queue.size
    invariant identical(now.unread.book, copies.after)
      and identical(before.unread.book, copies.before)
    invariant every id in total { now.links.has(id) }
    invariant every id, _ in now.links { queue.has(id) }
    invariant every index in 0..done { has_traced(copies, queue[index], now.links, before.links) }

    done += 1
    cell = copies.after.cells[reader]
    if not cell.has_logic() { continue }
    distance = if now.links.get(reader) is some(:read_by(_, steps)) { steps } else { 0 }
    link = Link.read_by(reader, distance + 1)
    queue += now.add_reads(cell.references(), link)
    if copies.old_id(reader) is some(old_id) {
      _ = before.add_reads(copies.before.cells[old_id].references(), link)
    }
  }

  Trace { links: take now.links, old_links: take before.links }
}

// Returns some cells of one copy, and all that they depend on.
pub fn with_sources(book: Workbook, ids: [Size]) -> List<Size> {
  claim every id in ids { result.has(id) }

  var search = Search(book, ids), found = copy ids, done = 0
  while found.get(done) is some(reader) {
    done += 1
    found += search.add_reads(book.cells[reader].references(), :is_total)
  }

  found
}

// Returns the removed cells that a trace has, and those that they read in turn.
pub fn removed_behind(copies: Copies, trace: Trace) -> List<Size> {
  var found = trace.old_links.keys().filter(id => copies.new_id(id) is none), done = 0
  if not found.any(id => copies.before.cells[id].has_logic()) { return found }
  var search = Search(copies.before, found)
  while found.get(done) is some(reader) {
    done += 1
    found += search.add_reads(copies.before.cells[reader].references(), :is_total)
      .filter(id => copies.new_id(id) is none)
  }

  found
}

// The cells of one copy that have been reached so far.
type Search { unread: Unread, links: Map<Size, Link> }
  claim every id: Size {
    if @unread.is_read(id) { @links.has(id) }
  }

fn Search.new(book: Workbook, total: [Size]) -> Search {
  claim identical(result.unread.book, book)
  claim every id: Size { result.links.has(id) == total.has(id) }

  var links = Map<Size, Link>()
  _ = add_links(edit links, total, :is_total)
  Search { unread: Unread(book), links }
}

// Links the cells that a formula reads, and returns those that had no link yet.
fn Search.add_reads(edit self, references: [Reference], link: Link) -> List<Size> {
  claim identical(@unread.book, old @unread.book)
  claim are_linked(@unread.book, references, @links)
  claim every id: Size { @links.has(id) == ((old @links).has(id) or result.has(id)) }

  var reached = List<Size>()
  for reference in references { reached += @add_read(reference, link) }
  reached
}

fn Search.add_read(edit self, reference: Reference, link: Link) -> List<Size> {
  claim identical(@unread.book, old @unread.book)
  claim every id, cell in @unread.book.cells {
    if reference.reads(cell.place) { @links.has(id) }
  }

  claim every id: Size { @links.has(id) == ((old @links).has(id) or result.has(id)) }

  var reached = List<Size>()
  for sheet in reference.area.sheet..reference.last_sheet() + 1 {
    invariant every id, cell in @unread.book.cells {
      if cell.place.sheet < sheet and reference.reads(cell.place) { @links.has(id) }
    }

    reached += add_links(edit @links, @unread.take_area(reference.on(sheet)), link)
  }

  reached
}

// Returns the ids that had no link yet. The others keep theirs, which is no longer.
fn add_links(edit links: Map<Size, Link>, ids: [Size], link: Link) -> List<Size> {
  claim every id in ids { links.has(id) }
  claim every id: Size { links.has(id) == ((old links).has(id) or result.has(id)) }

  var added = List<Size>()
  for id in ids {
    if links.has(id) { continue }
    links[id] = link
    added.push(id)
  }

  added
}

// The cells that no range has covered yet. Skipping the others keeps overlapping ranges cheap.
type Unread {
  book: read Workbook,
  next: List<Size>,  // leads from each id toward the first unread one at or after it
}
  claim @next.size == @book.cells.size + 1
  claim every id, next in @next {
    id <= next < @next.size and every between in id..next { @next[between] != between }
  }

spec fn Unread.is_read(self, id: Int) -> Bool { @next.get(id) is some(next) and next != id }

fn Unread.new(book: Workbook) -> Unread {
  claim identical(result.book, book) and every id: Size { not result.is_read(id) }

  Unread { book, next: List.filled_by(book.cells.size + 1, id => Size(id)) }
}

fn Unread.first_from(edit self, start: Size) -> Size {
  claim identical(@book, old @book)
  claim every id: Size { @is_read(id) == (old self).is_read(id) }
  claim start <= result < @next.size and not @is_read(result)
  claim every id in start..result { @is_read(id) }

  var id = start
  while @next[id] != id {
    @next[id] = @next[@next[id]]
    id = @next[id]
  }

  id
}

// Returns the area's unread cells, and marks them as read.
fn Unread.take_area(edit self, area: Area) -> List<Size> {
  claim identical(@book, old @book)
  claim every id, cell in @book.cells {
    if area.has(cell.place) { @is_read(id) }
  }

  claim every id: Size { @is_read(id) == ((old self).is_read(id) or result.has(id)) }

  var ids = List<Size>()
  stretches = @book.stretches_in(area)
  for nth, stretch in stretches {
    invariant every done in stretches[..nth] {
      every id in done.start..done.end { @is_read(id) }
    }

    @take_stretch(stretch, edit ids)
  }

  ids
}

fn Unread.take_stretch(edit self, stretch: Stretch, edit ids: List<Size>) {
  require stretch.end <= @book.cells.size
  claim identical(@book, old @book)
  claim every id in stretch.start..stretch.end { @is_read(id) }
  claim every id: Size {
    @is_read(id) == ((old self).is_read(id) or stretch.start <= id < stretch.end)
  }

  claim every id: Size {
    ids.has(id) == ((old ids).has(id) or (@is_read(id) and not (old self).is_read(id)))
  }

  var id = @first_from(stretch.start)
  while id < stretch.end {
    invariant identical(@book, old @book) and id >= stretch.start and not @is_read(id)
    invariant every other: Size {
      @is_read(other)
        == ((old self).is_read(other) or stretch.start <= other < min(id, stretch.end))
    }

    ids.push(id)
    @next[id] = id + 1
    id = @first_from(id)
  }
}
