// A count for each cell, for tables where many counts are more than one.
//
// There's a bit for each word of the heap, and a cell's count is a number in its own words' bits.
// Only a count that outgrows them needs an entry in a map.
import ./cell_set { Cell, granule_words }
import ./memory { Page, page_words }
import ./space { CellSize }

pub type Counts { lanes: List<u64> = [], excess: Map<Cell, Int> = Map() }

pub fn Counts.new() -> Counts { Counts {} }

pub fn Counts.add_page(edit self) { @lanes.grow_by(page_words / 64, 0) }

pub fn Counts.prefetch(self, cell: Cell) { @lanes.prefetch(cell / 64) }

// A page's counts are a cache line's worth, and may lie across two.
pub fn Counts.prefetch_page(self, page: Page) {
  @prefetch(page * page_words)
  @prefetch((page + 1) * page_words - granule_words)
}

// A cell has to be given with the same size for as long as its count isn't zero.
pub inline fn Counts.count(self, cell: Cell, size: CellSize) -> Int {
  packed = @packed(cell, size)
  if packed < capacity(cell, size) { packed } else { packed + (@excess.get(cell) else 0) }
}

pub inline fn Counts.increment(edit self, cell: Cell, size: CellSize) {
  tested claim if (old self).is_in_order(cell, size) {
    @is_in_order(cell, size) and @count(cell, size) == (old self).count(cell, size) + 1
  }

  if @packed(cell, size) == capacity(cell, size) { return @add_excess(cell) }
  @lanes[cell / 64] += u64(1) << (cell % 64)
}

pub inline fn Counts.decrement(edit self, cell: Cell, size: CellSize) {
  require @packed(cell, size) > 0
  tested claim if (old self).is_in_order(cell, size) {
    @is_in_order(cell, size) and @count(cell, size) == (old self).count(cell, size) - 1
  }

  if @packed(cell, size) == capacity(cell, size) and @remove_excess(cell) { return }
  @lanes[cell / 64] -= u64(1) << (cell % 64)
}

// Whether a cell is in the table, and has an entry in the map only because its bits are full.
spec fn Counts.is_in_order(self, cell: Cell, size: CellSize) -> Bool {
  if cell / 64 >= @lanes.size { return false }
  extra = @excess.get(cell) else return true
  extra > 0 and @packed(cell, size) == capacity(cell, size)
}

fn Counts.add_excess(edit self, cell: Cell) { @excess.increment(cell) }

// Returns false if there's none to remove.
fn Counts.remove_excess(edit self, cell: Cell) -> Bool {
  edit extra = @excess.get(cell) else return false
  if extra > 1 { extra -= 1 } else { @excess.swap_remove(cell) }
  true
}

fn Counts.packed(self, cell: Cell, size: CellSize) -> Int {
  Int((@lanes[cell / 64] >> (cell % 64)) & u64(capacity(cell, size)))
}

// The largest count that a cell's bits hold. They stop at the end of the lane where they start.
fn capacity(cell: Cell, size: CellSize) -> Size { (1 << min(min(size, 32), 64 - cell % 64)) - 1 }
