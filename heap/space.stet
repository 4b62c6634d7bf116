// Which cells hold objects, and which pages have room.
//
// A page is cut into cells of one size. All of this is kept beside the heap, with no free lists in
// its pages, so finding room and sweeping touch none of them.
import bitset { BitSet }
import ./cell_set { Cell, CellSet, PageBits, granule_words, lanes, lowest_cell, no_bits }
import ./memory { Page, State, page_of, page_words }

pub type CellSize = Int where 1 <= it <= page_words

// Each page that isn't full is in one pool. An open page has both objects and room, and an empty
// one is resident.
type Pool = unmapped | empty | open(CellSize) | open_in_swap(CellSize)

const page_granules = page_words / granule_words
const pool_count = 2 + 2 * page_granules

fn Pool.index(self) -> Size {
  match self {
    :unmapped => 0
    :empty => 1
    :open(size) => 1 + size / granule_words
    :open_in_swap(size) => 1 + page_granules + size / granule_words
  }
}

type Entry { pool: u16, position: u32 }

// Free cells in a row, on the page that their size is to use next. The last isn't taken from here,
// since it may fill the page.
data Run { next: Int = 0, last: Int = 0 }

pub type Space {
  pub readonly live: CellSet = CellSet {},
  pub readonly object_count: Size = 0,
  pools: List<List<u32>>,

  // A run for each pool, which only an open one uses, and which ends at any change to the pool.
  runs: List<Run>,

  // Most pages are full, and come and go at the cost of reading a bit.
  full_pages: BitSet = BitSet.new(),
  entries: List<Entry?> = [],

  // Each page's cell size, in granules beyond the first. It means nothing while there are no
  // objects.
  extra_granules: List<u8> = [],
}

// For each number of words, the largest size that gives a page as many cells as that would.
const cell_sizes: List<CellSize> = List.filled_by(page_words, at => {
  cells = page_words / (at + 1).round_up(granule_words)
  CellSize(page_words / cells / granule_words * granule_words)
})

// For each size, where a page's cells start.
const cell_starts: List<PageBits> = List.filled_by(page_words, at => {
  size = cell_size_for(at + 1)
  var starts = CellSet { pages: [no_bits] }
  for cell in 0..page_words / size { starts.add(cell * size) }
  starts.pages[0]
})

pub fn cell_size_for(words: CellSize) -> CellSize { cell_sizes[words - 1] }

pub fn Space.new() -> Space {
  Space { pools: List.filled(pool_count, List<u32>()), runs: List.filled(pool_count, Run {}) }
}

pub fn Space.add_page(edit self) {
  edit unmapped = @pools[Pool.unmapped.index()]
  page = @entries.size
  @entries.push(Entry { pool: u16(Pool.unmapped.index()), position: u32(unmapped.size) })

  unmapped.push(u32(page))
  @live.add_page()
  @extra_granules.push(0)
}

pub fn Space.cell_size(self, page: Page) -> CellSize {
  (1 + Int(@extra_granules[page])) * granule_words
}

pub fn Space.is_full(self, page: Page) -> Bool { @full_pages.has(page) }

pub fn Space.prefetch_page(self, page: Page) {
  @live.pages.prefetch(page)
  @entries.prefetch(page)
  @prefetch_cell_size(page)
}

pub fn Space.prefetch_cell_size(self, page: Page) { @extra_granules.prefetch(page) }

pub inline fn Space.holds_objects(self, page: Page) -> Bool {
  @full_pages.has(page) or @live.pages[page] != no_bits
}

pub fn Space.unused_pages(self) -> Int {
  @pools[Pool.empty.index()].size + @pools[Pool.unmapped.index()].size
}

// A resident page with no objects.
pub fn Space.empty_page(self) -> Page? { @page_in(:empty) }

// A page that has room for a cell, and can be used without reading swap.
pub fn Space.page_with_room(self, size: CellSize) -> Page? {
  @page_in(:open(size)) else @page_in(:empty) else @page_in(:unmapped)
}

pub fn Space.swapped_page_with_room(self, size: CellSize) -> Page? { @page_in(:open_in_swap(size)) }

// Takes the cell that `take_cell` would, if it's the next in a run.
pub inline fn Space.take_from_run(edit self, size: CellSize) -> Cell? {
  edit run = @runs[Pool.open(size).index()]
  if run.next >= run.last { return none }
  cell = Cell(run.next)
  run.next += size
  @live.add(cell)
  @object_count += 1
  cell
}

// Starts a run after the cell that was just taken, and returns where its last cell ends.
pub fn Space.start_run(edit self, taken: Cell, size: CellSize) -> Int {
  page = page_of(taken)
  page_end = page * page_words + page_words / size * size
  end = @live.next_on_page(taken) else page_end
  @runs[Pool.open(size).index()] = Run { next: taken + size, last: end - size }
  end
}

// Takes the first free cell of a resident page that has room for this size.
pub fn Space.take_cell(edit self, page: Page, size: CellSize) -> Cell {
  was_empty = not @holds_objects(page)
  cell = @first_free_cell(page, size) else panic("a page that's handed out has room")
  @live.add(cell)
  @object_count += 1
  if was_empty or @live.pages[page] == cell_starts[size - 1] {
    @extra_granules[page] = u8(size / granule_words - 1)
    @refile(page, :resident)
  }

  cell
}

// Frees some of a page's objects. Refile the page next.
pub fn Space.free(edit self, page: Page, objects: PageBits) {
  if objects == no_bits { return }
  @full_pages.remove(page)
  edit live = @live.pages[page]
  for lane in 0..lanes {
    @object_count -= (live[lane] & objects[lane]).count_ones()
    live[lane] &= ~objects[lane]
  }
}

// Moves a page to the pool where it now belongs. Call this whenever it enters or leaves RAM.
pub inline fn Space.refile(edit self, page: Page, state: State) {
  if not @full_pages.has(page) { @move(page, state) }
}

fn Space.move(edit self, page: Page, state: State) {
  @prefetch_page(page)
  if @entries[page].take() is some(entry) {
    @runs[entry.pool] = Run {}
    _ = @pools[entry.pool].swap_remove(entry.position)
    if @pools[entry.pool].get(entry.position) is some(moved) { @entries[moved] = entry }
  }

  size = @cell_size(page)
  if not @holds_objects(page) {
    @join(page, if state is :resident { :empty } else { :unmapped })
  } else if @live.pages[page] == cell_starts[size - 1] {
    @full_pages.add(page)
  } else {
    @join(page, if state is :resident { :open(size) } else { :open_in_swap(size) })
  }
}

fn Space.join(edit self, page: Page, pool: Pool) {
  @runs[pool.index()] = Run {}
  edit pages = @pools[pool.index()]
  @entries[page] = Entry { pool: u16(pool.index()), position: u32(pages.size) }
  pages.push(u32(page))
}

fn Space.page_in(self, pool: Pool) -> Page? { Page(try @pools[pool.index()].last()) }

fn Space.first_free_cell(self, page: Page, size: CellSize) -> Cell? {
  for lane in 0..lanes {
    free = cell_starts[size - 1][lane] & ~@live.pages[page][lane]
    if free != 0 { return lowest_cell(page, lane, free) }
  }

  none
}
