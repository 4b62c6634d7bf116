// A set of cells, as a bitmap beside the heap. Using it touches none of the heap's pages.
import ./memory { Address, Page, offset_of, page_of, page_words }

// A cell is the room for one object. It starts on a granule, and each granule has a bit.
pub const granule_words = 2
pub const lanes = page_words / granule_words / 64

pub type Cell = Address where it % granule_words == 0
pub type PageBits = [u64; lanes]

pub const no_bits: PageBits = [0; lanes]

// Whether a page's bits have the cell that starts this many words into it.
pub spec fn holds(bits: PageBits, offset: Int) -> Bool {
  opaque

  claim if result {
    0 <= offset < page_words and offset % granule_words == 0 and bits != no_bits
  }

  0 <= offset < page_words
    and offset % granule_words == 0
    and has_bit(bits[offset / granule_words / 64], offset / granule_words % 64)
}

pub spec fn is_within(part: PageBits, whole: PageBits) -> Bool {
  every offset in 0..page_words { holds(whole, offset) or not holds(part, offset) }
}

// Whether a page's bits have one cell more than some others, and it's this one.
pub spec fn is_one_more(bits: PageBits, fewer: PageBits, added: Int) -> Bool {
  holds(bits, added) and not holds(fewer, added) and every offset in 0..page_words {
    offset == added or holds(bits, offset) == holds(fewer, offset)
  }
}

pub type CellSet { pub pages: List<PageBits> = [] }

// A page's bits, which are none beyond the set's end.
pub spec fn CellSet.on(self, page: Int) -> PageBits {
  if 0 <= page < @pages.size { @pages[page] } else { no_bits }
}

pub inline fn CellSet.add_page(edit self) { @pages.push(no_bits) }

pub inline fn CellSet.has(self, cell: Cell) -> Bool {
  claim result == holds(@on(page_of(cell)), offset_of(cell))

  page_of(cell) < @pages.size and (@pages[page_of(cell)][lane_of(cell)] & bit_of(cell)) != 0
}

pub inline fn CellSet.add(edit self, cell: Cell) {
  claim every other: Cell { @has(other) == (other == cell or (old self).has(other)) }
  claim page_of(cell) < @pages.size
  claim @pages == (old @pages).with_item_at(page_of(cell), @pages[page_of(cell)])
  claim every offset in 0..page_words {
    holds(@pages[page_of(cell)], offset)
      == (offset == offset_of(cell) or holds((old @pages)[page_of(cell)], offset))
  }

  add_cell(edit @pages[page_of(cell)], cell, true)
}

pub inline fn CellSet.remove(edit self, cell: Cell) {
  claim every other: Cell { @has(other) == (other != cell and (old self).has(other)) }

  @pages[page_of(cell)][lane_of(cell)] &= ~bit_of(cell)
}

// The first cell in the set that comes after this one on its page.
pub fn CellSet.next_on_page(self, cell: Cell) -> Cell? {
  claim if result is some(next) {
    page_of(next) == page_of(cell) and next > cell and @has(next)
  }

  claim every offset in offset_of(cell) + 1..page_words {
    if holds(@on(page_of(cell)), offset) { result is some(next) and offset_of(next) <= offset }
  }

  var wanted = ~(bit_of(cell) | (bit_of(cell) - 1))
  for lane in lane_of(cell)..lanes {
    invariant wanted
      == if lane == lane_of(cell) { ~(bit_of(cell) | (bit_of(cell) - 1)) } else { u64.max_value() }
    invariant every offset in offset_of(cell) + 1..lane * 64 * granule_words {
      not holds(@on(page_of(cell)), offset)
    }

    bits = @pages[page_of(cell)][lane] & wanted
    if bits != 0 { return lowest_cell(page_of(cell), lane, bits) }
    wanted = u64.max_value()
  }

  none
}

inline fn lane_of(cell: Cell) -> Size { offset_of(cell) / granule_words / 64 }
inline fn bit_of(cell: Cell) -> u64 { u64(1) << (cell / granule_words % 64) }

pub inline fn add_cell(edit bits: PageBits, cell: Cell, is_wanted: Bool) {
  claim every offset in 0..page_words {
    holds(bits, offset) == (holds(old bits, offset) or (is_wanted and offset == offset_of(cell)))
  }

  bits[lane_of(cell)] |= if is_wanted { bit_of(cell) } else { 0 }
}

pub inline fn has_offset(bits: PageBits, offset: Size) -> Bool {
  claim if offset < page_words and offset % granule_words == 0 { result == holds(bits, offset) }

  ((bits[offset / granule_words / 64] >> (offset / granule_words % 64)) & 1) == 1
}

pub fn difference(a: PageBits, b: PageBits) -> PageBits {
  claim every offset in 0..page_words {
    holds(result, offset) == (holds(a, offset) and not holds(b, offset))
  }

  claim if a == no_bits or b == no_bits { result == a }

  var rest = a
  for lane in 0..lanes { rest[lane] &= ~b[lane] }
  rest
}

// The cell that the lowest set bit of a lane stands for.
pub inline fn lowest_cell(page: Page, lane: Size, bits: u64) -> Cell {
  require lane < lanes, bits != 0

  page * page_words + (lane * 64 + bits.trailing_zeros()) * granule_words
}

// Goes through some of a page's cells in order. `bits` is what's left of the current lane.
pub type Cells { pub readonly page: Page, cells: PageBits, lane: Lane, bits: u64 }

type Lane = Int where 0 <= it < lanes

pub inline fn cells_in(page: Page, cells: PageBits) -> Cells {
  claim result.page == page and result.left() == cells

  Cells { page, cells, lane: 0, bits: cells[0] }
}

// The cells that are still to come.
pub spec fn Cells.left(self) -> PageBits {
  opaque

  [@left_in(0), @left_in(1), @left_in(2), @left_in(3)]
}

spec fn Cells.left_in(self, lane: Lane) -> u64 {
  if lane < @lane { 0 } else if lane == @lane { @bits } else { @cells[lane] }
}

pub Cells is Iterator {
  inline fn next(edit self) -> Cell? {
    claim @page == old @page
    claim if result is some(cell) {
      page_of(cell) == @page and is_one_more((old self).left(), @left(), offset_of(cell))
    } else {
      (old self).left() == no_bits
    }

    spec before = self
    while @bits == 0 {
      invariant @left() == before.left()
      decreases lanes - @lane

      if @lane == lanes - 1 { return none }
      @lane += 1
      @bits = @cells[@lane]
    }

    cell = lowest_cell(@page, @lane, @bits)
    @bits &= @bits - 1
    cell
  }
}
