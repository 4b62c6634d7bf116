// A count for each cell, for tables where many counts are more than one.
//
// There's a bit for each word of the heap, and a cell's count is a number in its own words' bits.
// Only a count that outgrows them needs an entry in a map.
import ./cell_set { Cell, granule_words }
import ./memory { Page, page_words }
import ./space { CellSize }

part proofs/counts

pub type Counts {
  lanes: List<u64> = [],
  excess: Map<Cell, Int> = Map(),

  // The cells whose count isn't zero, and the size that each was counted at.
  pub readonly sizes: ProofOnly<SpecMap<Cell, CellSize>> = proof_only(SpecMap<Cell, CellSize>()),
}
  claim every cell, size in @sizes {
    cell / 64 < @lanes.size and field(@lanes[cell / 64], cell % 64, width(cell, size)) > 0
  }
  claim every cell, size in @sizes {
    every other, _ in @sizes { other <= cell or cell + size <= other }
  }
  // No bit is set outside those cells, so any other starts at zero, whatever its size.
  claim every lane, bits in @lanes {
    every bit in 0..64 {
      not has_bit(bits, bit) or any cell, size in @sizes { covers(cell, size, lane, bit) }
    }
  }
  claim every cell, extra in @excess {
    extra > 0
      and @sizes.get(cell) is some(size)
      and cell / 64 < @lanes.size
      and field(@lanes[cell / 64], cell % 64, width(cell, size)) == most(width(cell, size))
  }

// A cell's count, at the size that it was counted at.
pub spec fn Counts.of(self, cell: Cell) -> Int {
  opaque

  claim result >= 0 and (result > 0) == @sizes.has(cell)

  size = @sizes.get(cell) else return 0
  field(@lanes[cell / 64], cell % 64, width(cell, size)) + (@excess.get(cell) else 0)
}

// A cell has to keep its size while its count isn't zero, and can't overlap another that has one.
pub spec fn Counts.admits(self, cell: Cell, size: Int) -> Bool {
  every other, other_size in @sizes {
    if other == cell {
      other_size == size
    } else {
      other + other_size <= cell or cell + size <= other
    }
  }
}

// Whether no other cell's count or size has changed.
pub spec fn Counts.differs_only_at(self, before: Counts, cell: Cell) -> Bool {
  every other: Cell {
    other == cell
      or (@of(other) == before.of(other) and @sizes.get(other) == before.sizes.get(other))
  }
}

pub fn Counts.new() -> Counts { Counts {} }

pub fn Counts.add_page(edit self) {
  claim identical(@sizes, old @sizes) and every cell: Cell { @of(cell) == (old self).of(cell) }

  @lanes.grow_by(page_words / 64, 0)
}

pub fn Counts.prefetch(self, cell: Cell) { @lanes.prefetch(cell / 64) }

// A page's counts are a cache line's worth, and may lie across two.
pub fn Counts.prefetch_page(self, page: Page) {
  @prefetch(page * page_words)
  @prefetch((page + 1) * page_words - granule_words)
}

pub inline fn Counts.count(self, cell: Cell, size: CellSize) -> Int {
  claim if @admits(cell, size) { result == @of(cell) }

  packed = @packed(cell, size)
  if packed < capacity(cell, size) { packed } else { packed + (@excess.get(cell) else 0) }
}

pub inline fn Counts.increment(edit self, cell: Cell, size: CellSize) {
  proved require @admits(cell, size)
  claim @of(cell) == (old self).of(cell) + 1 and @sizes.get(cell) == size
  claim @differs_only_at(old self, cell)

  if @packed(cell, size) == capacity(cell, size) { return add_excess(edit @excess, cell) }
  proof adds_one(@lanes[cell / 64], cell % 64, width(cell, size))
  @lanes[cell / 64] += u64(1) << (cell % 64)
  @sizes = proof_only(@sizes.with_entry(cell, size))
}

pub inline fn Counts.decrement(edit self, cell: Cell, size: CellSize) {
  require @packed(cell, size) > 0
  proved require @admits(cell, size)
  claim @of(cell) == (old self).of(cell) - 1 and (@sizes.get(cell) else size) == size
  claim @differs_only_at(old self, cell)

  if @packed(cell, size) == capacity(cell, size) and @remove_excess(cell) { return }
  spec is_last = @of(cell) == 1
  proof takes_one(@lanes[cell / 64], cell % 64, width(cell, size))
  @lanes[cell / 64] -= u64(1) << (cell % 64)
  @sizes = proof_only(if is_last { @sizes.without(cell) } else { @sizes })
}

fn add_excess(edit excess: Map<Cell, Int>, cell: Cell) { excess.get_or_insert(cell, 0) += 1 }

// Returns false if there's none to remove.
fn Counts.remove_excess(edit self, cell: Cell) -> Bool {
  edit extra = @excess.get(cell) else return false
  if extra > 1 { extra -= 1 } else { @excess.swap_remove(cell) }
  true
}

fn Counts.packed(self, cell: Cell, size: CellSize) -> Int {
  claim cell / 64 < @lanes.size and result == field(@lanes[cell / 64], cell % 64, width(cell, size))
  claim if @admits(cell, size) and result > 0 { @sizes.has(cell) }

  Int((@lanes[cell / 64] >> (cell % 64)) & u64(capacity(cell, size)))
}

// The largest count that a cell's bits hold.
fn capacity(cell: Cell, size: CellSize) -> Size {
  claim result == most(width(cell, size))

  (1 << width(cell, size)) - 1
}

// How many bits a cell's count has. They stop at the end of the lane where they start.
fn width(cell: Cell, size: CellSize) -> Width { min(min(size, 32), 64 - cell % 64) }

type Width = Int where 1 <= it <= 32
