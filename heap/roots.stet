// The roots, and how many times each has been rooted.
//
// This has to stay in RAM while the heap is swapped, so it's kept small. Most roots are rooted
// once, and cost one bit. Only the others get an entry in a map.
import ./cell_set { Cell, CellSet }

pub type Roots {
  // The collectors read only this, so a cell stays in it until its last rooting has gone.
  pub readonly cells: CellSet = CellSet {},
  beyond_first: Map<Cell, Int> = Map(),
}
  claim every cell, extra in @beyond_first { extra > 0 and @cells.has(cell) }

pub fn Roots.new() -> Roots { Roots {} }

pub fn Roots.add_page(edit self) { @cells.add_page() }

// A cell's count, in arithmetic that can't overflow.
pub spec fn Roots.of(self, cell: Cell) -> Int {
  if @cells.has(cell) { 1 + (@beyond_first.get(cell) else 0) } else { 0 }
}

pub fn Roots.count(self, cell: Cell) -> Int {
  claim result == @of(cell)

  if @cells.has(cell) { 1 + (@beyond_first.get(cell) else 0) } else { 0 }
}

pub fn Roots.add(edit self, cell: Cell) {
  claim @of(cell) == (old self).of(cell) + 1
  claim every other: Cell { other == cell or @of(other) == (old self).of(other) }

  if @cells.has(cell) { @beyond_first.get_or_insert(cell, 0) += 1 } else { @cells.add(cell) }
}

pub fn Roots.remove(edit self, cell: Cell) {
  require @cells.has(cell)
  claim @of(cell) == (old self).of(cell) - 1
  claim every other: Cell { other == cell or @of(other) == (old self).of(other) }

  if @beyond_first.is_empty() { return @cells.remove(cell) }
  edit extra = @beyond_first.get(cell) else return @cells.remove(cell)
  if extra > 1 { extra -= 1 } else { @beyond_first.swap_remove(cell) }
}
