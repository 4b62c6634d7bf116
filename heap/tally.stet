// A count for each cell, of how many times it's been rooted.
//
// This has to stay in RAM while the heap is swapped, so it's kept small. Most roots are rooted
// once, and cost one bit. Only the others get an entry in a map.
import ./cell_set { Cell, CellSet }

pub type Tally {
  // The cells whose count isn't zero.
  pub readonly counted: CellSet = CellSet {},
  beyond_first: Map<Cell, Int> = Map(),
}
  claim every cell, extra in @beyond_first { extra > 0 and @counted.has(cell) }

pub fn Tally.new() -> Tally { Tally {} }

pub fn Tally.add_page(edit self) { @counted.add_page() }

// A cell's count, in arithmetic that can't overflow.
pub spec fn Tally.of(self, cell: Cell) -> Int {
  if @counted.has(cell) { 1 + (@beyond_first.get(cell) else 0) } else { 0 }
}

pub fn Tally.count(self, cell: Cell) -> Int {
  // The collector reads only the bits, so a cell keeps its bit until the last count has gone.
  claim (result > 0) == @counted.has(cell)
  claim result == @of(cell)

  if @counted.has(cell) { 1 + (@beyond_first.get(cell) else 0) } else { 0 }
}

pub fn Tally.increment(edit self, cell: Cell) {
  claim @of(cell) == (old self).of(cell) + 1
  claim every other: Cell { other == cell or @of(other) == (old self).of(other) }

  if @counted.has(cell) { @beyond_first.get_or_insert(cell, 0) += 1 } else { @counted.add(cell) }
}

pub fn Tally.decrement(edit self, cell: Cell) {
  require @counted.has(cell)
  claim @of(cell) == (old self).of(cell) - 1
  claim every other: Cell { other == cell or @of(other) == (old self).of(other) }

  if @beyond_first.is_empty() { return @counted.remove(cell) }
  edit extra = @beyond_first.get(cell) else return @counted.remove(cell)
  if extra > 1 { extra -= 1 } else { @beyond_first.swap_remove(cell) }
}
