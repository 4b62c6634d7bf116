import ./cell_set { cells_in }

// These lie on both sides of a lane's edge and of a page's.
const cells: [Cell; 6] = [0, 126, 128, 510, 512, 1022]

type Pick = Int where 0 <= it < 6

test "the roots agree with a list of counts" (steps: List<(Pick, Bool)>) {
  var roots = Roots.new(), counts = [0; 6]
  for _ in 0..2 { roots.add_page() }
  for (pick, goes_up) in steps {
    if goes_up or counts[pick] == 0 {
      roots.add(cells[pick])
      counts[pick] += 1
    } else {
      roots.remove(cells[pick])
      counts[pick] -= 1
    }

    var listed = List<Cell>()
    for page in 0..2 {
      listed.append(cells_in(page, roots.cells.pages[page]).list())
    }

    for at, cell in cells { expect roots.count(cell) == counts[at] }
    expect listed == cells.filter(cell => roots.count(cell) > 0)
    expect roots.beyond_first.size == counts.count(count => count > 1)
  }
}
