import ./cell_set { cells_in }

// These lie on both sides of a lane's edge and of a page's.
const cells: [Cell; 6] = [0, 126, 128, 510, 512, 1022]

type Pick = Int where 0 <= it < 6

test "a tally agrees with a list of counts" (steps: List<(Pick, Bool)>) {
  var tally = Tally.new(), counts = [0; 6]
  for _ in 0..2 { tally.add_page() }
  for (pick, goes_up) in steps {
    if goes_up or counts[pick] == 0 {
      tally.increment(cells[pick])
      counts[pick] += 1
    } else {
      tally.decrement(cells[pick])
      counts[pick] -= 1
    }

    var listed = List<Cell>()
    for page in 0..2 {
      listed.append(cells_in(page, tally.counted.pages[page]).list())
    }

    for at, cell in cells { expect tally.count(cell) == counts[at] }
    expect listed == cells.filter(cell => tally.count(cell) > 0)
    expect tally.beyond_first.size == counts.count(count => count > 1)
  }
}
