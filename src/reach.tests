import ./grids { copies_of }
import ./workbook { Cell }

fn reads(reader: Cell, cell: Cell) -> Bool {
  reader.references().any(reference => reference.area.has(cell.place))
}

// Each cell of a 4 by 3 grid is blank, a number, or a formula over any area, so there are cycles.
test "a trace agrees with a slow search" (corners: [[u8; 5]; 12]) {
  var grid = ""
  for index, [kind, top, left, bottom, right] in corners {
    area = "{Char('A' + left % 3)}{1 + top % 4}:{Char('A' + right % 3)}{1 + bottom % 4}"
    grid.add(match kind % 3 {
      0 => "=SUM({area})"
      1 => "7"
      else => ""
    })

    grid.add(if index % 3 == 2 { ";" } else { "|" })
  }

  copies = copies_of(grid, grid)
  cells = copies.after.cells
  if cells.is_empty() { return }

  var distances = Map.of_pairs([(Size(0), 0)])
  for distance in 0..cells.size {
    for id, cell in cells {
      if not distances.has(id)
          and distances.any((reader, far) => far == distance and reads(cells[reader], cell)) {
        distances[id] = distance + 1
      }
    }
  }

  links = trace(copies, [0]).links
  expect Set.of(links.keys()) == Set.of(distances.keys())
  for id, link in links {
    match link {
      :is_total => expect id == 0
      :read_by(reader, distance) => {
        expect reads(cells[reader], cells[id])
        expect distances.get(id) == distance and distances.get(reader) == distance - 1
      }
    }
  }
}

test "a deleted cell is linked to the formula that used to read it" {
  copies = copies_of("a|1; b|2; c|3; t|=SUM(B1:B2)", "a|1; t|=SUM(B1:B1)")
  expect trace(copies, [3]).old_links.keys().map(id => copies.before.cells[id].source) == ["1", "2"]
}

test "nothing reaches a total through a formula that was typed over" {
  copies = copies_of("a|1; t|=B1", "a|2; t|1")
  found = trace(copies, [3])
  expect found.links.keys() == [3] and found.old_links.is_empty()
}
