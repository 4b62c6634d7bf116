type Pick = Int where 0 <= it < 6

test "neighbors' counts agree with a list, as they outgrow their bits" (steps: List<(Pick, i8)>) {
  size: CellSize = each(2, 4, 6, 62, 170)

  // The cells lie on both sides of a lane's edge.
  cells = List.filled_by(6, at => Cell((max(0, 64 / size - 3) + at) * size))
  var table = Counts.new(), counts = [0; 6]
  for _ in 0..2 { table.add_page() }
  for (pick, change) in steps {
    goal = max(0, counts[pick] + Int(change))
    for _ in counts[pick]..goal { table.increment(cells[pick], size) }
    for _ in goal..counts[pick] { table.decrement(cells[pick], size) }
    counts[pick] = goal
    for at, cell in cells { expect table.count(cell, size) == counts[at] }
    expect table.excess.all((_, extra) => extra > 0)
  }
}
