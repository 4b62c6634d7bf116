// A set of cells, as a bitmap beside the heap. Using it touches none of the heap's pages.
import ./memory { Address, Page, offset_of, page_of, page_words }

// A cell is the room for one object. It starts on a granule, and each granule has a bit.
pub const granule_words = 2
pub const lanes = page_words / granule_words / 64

pub type Cell = Address where it % granule_words == 0
pub type PageBits = [u64; lanes]

pub const no_bits: PageBits = [0; lanes]

pub type CellSet { pub pages: List<PageBits> = [] }

pub inline fn CellSet.add_page(edit self) { @pages.push(no_bits) }

pub inline fn CellSet.has(self, cell: Cell) -> Bool {
  page_of(cell) < @pages.size and (@pages[page_of(cell)][lane_of(cell)] & bit_of(cell)) != 0
}

pub inline fn CellSet.add(edit self, cell: Cell) {
  claim every other: Cell { @has(other) == (other == cell or (old self).has(other)) }

  @pages[page_of(cell)][lane_of(cell)] |= bit_of(cell)
}

pub inline fn CellSet.remove(edit self, cell: Cell) {
  claim every other: Cell { @has(other) == (other != cell and (old self).has(other)) }

  @pages[page_of(cell)][lane_of(cell)] &= ~bit_of(cell)
}

// The first cell in the set that comes after this one on its page.
pub fn CellSet.next_on_page(self, cell: Cell) -> Cell? {
  var wanted = ~(bit_of(cell) | (bit_of(cell) - 1))
  for lane in lane_of(cell)..lanes {
    bits = @pages[page_of(cell)][lane] & wanted
    if bits != 0 { return lowest_cell(page_of(cell), lane, bits) }
    wanted = u64.max_value()
  }

  none
}

inline fn lane_of(cell: Cell) -> Size { offset_of(cell) / granule_words / 64 }
inline fn bit_of(cell: Cell) -> u64 { u64(1) << (cell / granule_words % 64) }

// Whether a page's bits have the cell that starts this many words into it.
pub inline fn has_offset(bits: PageBits, offset: Size) -> Bool {
  ((bits[offset / granule_words / 64] >> (offset / granule_words % 64)) & 1) == 1
}

pub fn difference(a: PageBits, b: PageBits) -> PageBits {
  var rest = a
  for lane in 0..lanes { rest[lane] &= ~b[lane] }
  rest
}

// The cell that the lowest set bit of a lane stands for.
pub inline fn lowest_cell(page: Page, lane: Size, bits: u64) -> Cell {
  require lane < lanes, bits != 0

  page * page_words + (lane * 64 + bits.trailing_zeros()) * granule_words
}

pub inline fn each_cell(page: Page, cells: PageBits, visit: fn(Cell)) {
  for lane in 0..lanes {
    var bits = cells[lane]
    while bits != 0 {
      decreases bits

      visit(lowest_cell(page, lane, bits))
      bits &= bits - 1
    }
  }
}

// Those of a page's cells that pass a test.
pub inline fn select(page: Page, cells: PageBits, passes: fn(Cell) -> Bool) -> PageBits {
  var selected = no_bits
  each_cell(
    page,
    cells,
    cell => selected[lane_of(cell)] |= if passes(cell) { bit_of(cell) } else { 0 },
  )
  selected
}
