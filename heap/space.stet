// Which cells hold objects, and which pages have room.
//
// A page is cut into cells of one size. All of this is kept beside the heap, with no free lists in
// its pages, so finding room and sweeping touch none of them.
import bitset { BitSet }
import ./cell_set {
  Cell, CellSet, PageBits, cells_in, difference, granule_words, holds, is_one_more, lanes, no_bits,
}
import ./memory { Page, State, max_pages, offset_of, page_of, page_words }
import ./unmapped { UnmappedPool }

part proofs/space

// How many words an object takes, and how many a cell has.
pub type ObjectSize = Int where 1 <= it <= page_words
pub type CellSize = Int where granule_words <= it <= page_words and it % granule_words == 0

// The pages in RAM or swap that aren't full. An open page has both objects and room, and an empty
// one is resident.
type Pool = empty | open(CellSize) | open_in_swap(CellSize)

const page_granules = page_words / granule_words
const pool_count = 1 + 2 * page_granules

fn Pool.index(self) -> Size {
  match self {
    :empty => 0
    :open(size) => size / granule_words
    :open_in_swap(size) => page_granules + size / granule_words
  }
}

// Where a page is listed. A full one isn't, and nor is one that's being refiled.
type Entry = unlisted | unmapped | pooled(Listing)

data Listing { pool: u16, position: u32 }

// Free cells in a row, on the page that their size is to use next. The last isn't taken from here,
// since it may fill the page.
data Run { next: Int = 0, last: Int = 0 }

pub type Space {
  pub readonly live: CellSet = CellSet {},
  pub readonly object_count: Size = 0,
  pools: List<List<u32>>,
  unmapped: UnmappedPool = UnmappedPool.new(),

  // A run for each pool, which only an open one uses, and which ends at any change to the pool.
  runs: List<Run>,

  // Most pages are full, and come and go at the cost of reading a bit.
  full_pages: BitSet = BitSet.new(),
  entries: List<Entry> = [],

  // Each page's cell size, in granules beyond the first. It means nothing while there are no
  // objects.
  extra_granules: List<u8> = [],
}
  claim @pools.size == pool_count and @runs.size == pool_count and @live.pages.size <= max_pages
  claim @entries.size == @live.pages.size and @extra_granules.size == @live.pages.size
  // Objects start where their page's cells do.
  claim every page, bits in @live.pages { are_starts(bits, size_from(@extra_granules[page])) }
  // The pools and the entries lead to each other, so a page is in them once at most.
  claim every page, entry in @entries {
    if entry is :pooled(Listing { pool, position }) {
      pool < pool_count and position < @pools[pool].size and @pools[pool][position] == page
    }
  }
  claim every pool, pages in @pools {
    every position, page in pages {
      page < @entries.size
        and @entries[page] is :pooled(listing)
        and listing.pool == pool
        and listing.position == position
    }
  }
  // The unmapped pool has just the pages whose entries say so, and lists each of them once.
  claim every page: Int {
    @unmapped.has(page) == (0 <= page < @entries.size and @entries[page] is :unmapped)
  }
  claim every page: Int {
    if @full_pages.has(page) {
      0 <= page < @entries.size and @entries[page] is :unlisted and @live.pages[page] != no_bits
    }
  }
  // A run is of free cells, on a page that's in its pool.
  claim every pool, run in @runs {
    if run.next < run.last {
      page = run.next / page_words
      0 <= run.next
        and page < @entries.size
        and @entries[page] is :pooled(listing)
        and listing.pool == pool
        and pool == Pool.open(size_from(@extra_granules[page])).index()
        and run.is_free(page, @live.pages[page], size_from(@extra_granules[page]))
    }
  }

// For each number of words, the largest size that gives a page as many cells as that would.
const cell_sizes: List<CellSize> = List.filled_by(page_words, at => {
  cells = page_words / (at + 1).round_up(granule_words)
  CellSize(page_words / cells / granule_words * granule_words)
})

// For each size, where a page's cells start.
const cell_starts: List<PageBits> = List.filled_by(page_words, at => {
  size = (at + 1).round_up(granule_words)
  var starts = CellSet { pages: [no_bits] }
  for cell in 0..page_words / size { starts.add(cell * size) }
  starts.pages[0]
})

// The build checks the table, so that a proof needn't follow how it's made.
const are_cell_starts_right: Bool = are_right(cell_starts)

fn are_right(starts: [PageBits]) -> Bool {
  every at in 0..starts.size {
    every granule in 0..page_granules {
      (at + 1) % granule_words != 0
        or ((starts[at][granule / 64] >> (granule % 64)) & 1) == 0
        or (granule * granule_words % (at + 1) == 0 and granule * granule_words + at < page_words)
    }
  }
}

fn starts_of(size: CellSize) -> PageBits {
  claim are_starts(result, size)

  prove are_cell_starts_right

  cell_starts[size - 1]
}

pub fn cell_size_for(words: ObjectSize) -> CellSize {
  claim result >= words

  cell_sizes[words - 1]
}

fn size_from(extra_granules: u8) -> CellSize { (1 + Int(extra_granules)) * granule_words }

pub fn Space.new() -> Space {
  Space { pools: List.filled(pool_count, List<u32>()), runs: List.filled(pool_count, Run {}) }
}

pub fn Space.add_page(edit self) {
  require @live.pages.size < max_pages
  spec added = (old self).page_count()
  claim @live.pages == old @live.pages + [no_bits] and @is_filed(added, :unmapped)
  claim every page in 0..added { @size_on(page) == (old self).size_on(page) }
  claim @keeps_filing(old self, added) and @reserves_no_more(old self)

  @entries.push(:unlisted)
  @live.add_page()
  @extra_granules.push(0)
  @list_as_unmapped(@entries.size - 1, :unmapped)
}

pub fn Space.cell_size(self, page: Page) -> CellSize {
  claim page < @page_count() and result == @size_on(page)

  size_from(@extra_granules[page])
}

pub fn Space.is_full(self, page: Page) -> Bool { @full_pages.has(page) }

pub fn Space.prefetch_page(self, page: Page) {
  @live.pages.prefetch(page)
  @entries.prefetch(page)
  @prefetch_cell_size(page)
}

pub fn Space.prefetch_cell_size(self, page: Page) { @extra_granules.prefetch(page) }

pub inline fn Space.holds_objects(self, page: Page) -> Bool {
  claim page < @page_count() and result == (@live.pages[page] != no_bits)

  @full_pages.has(page) or @live.pages[page] != no_bits
}

pub fn Space.unused_pages(self) -> Int { @pools[Pool.empty.index()].size + @unmapped.size() }

// A resident page with no objects.
pub fn Space.empty_page(self) -> Page? {
  // It finds one if there is one.
  claim every page in 0..@page_count() {
    if @is_filed(page, :resident) and @live.pages[page] == no_bits { result is not none }
  }

  claim if result is some(page) {
    page < @page_count() and every state: State {
      if @is_filed(page, state) { state is :resident and @live.pages[page] == no_bits }
    }
  }

  @page_in(:empty)
}

// A page that has room for a cell, and can be used without reading swap.
pub fn Space.page_with_room(self, size: CellSize) -> Page? {
  claim if result is some(page) { @suits(page, size) }

  @page_in(:open(size)) else @page_in(:empty) else @unmapped_page()
}

pub fn Space.swapped_page_with_room(self, size: CellSize) -> Page? {
  claim if result is some(page) { @suits(page, size) }

  @page_in(:open_in_swap(size))
}

// A page that has both objects and room for this size, and is resident if any such page is.
pub fn Space.open_page(self, size: CellSize) -> Page? {
  @page_in(:open(size)) else @page_in(:open_in_swap(size))
}

// How many unused pages some cells would take, once they had filled the open ones.
pub fn Space.pages_for(self, size: CellSize, cells: Int) -> Int {
  cells_per_page = page_words / size
  var left = cells
  for pool in [Pool.open(size), Pool.open_in_swap(size)] {
    for page in @pools[pool.index()] {
      left -= cells_per_page - @live.pages[page].sum(bits => bits.count_ones())
      if left <= 0 { return 0 }
    }
  }

  left.ceil_div(cells_per_page)
}

// Takes the cell that `take_cell` would, if it's the next in a run.
pub inline fn Space.take_from_run(edit self, size: CellSize) -> Cell? {
  claim if result is some(cell) {
    page = page_of(cell)
    @has_taken(old self, cell, size)
      and (every state: State {
        @is_filed(page, state) or not (old self).is_filed(page, state)
      })
      and every offset in offset_of(cell)..offset_of(cell) + size {
        (old self).reserves(page, offset)
      }
  } else {
    identical(self, old self)
  }

  edit run = @runs[Pool.open(size).index()]
  if run.next >= run.last { return none }
  cell = Cell(run.next)
  run.next += size
  @live.add(cell)
  @object_count += 1
  cell
}

// Starts a run after the cell that was just taken, and returns where its last cell ends.
pub fn Space.start_run(edit self, taken: Cell, size: CellSize) -> Int {
  spec on = page_of(taken)
  proved require @is_filed(on, :resident) and @live.has(taken) and @size_on(on) == size
  claim taken + size <= result <= (on + 1) * page_words
  claim every offset in offset_of(taken) + 1..result - on * page_words {
    not holds(@live.pages[on], offset)
  }

  claim @live == old @live
    and @differs_only_at(old self, on)
    and @size_on(on) == size
    and @is_filed(on, :resident)
  claim every page in 0..@page_count() {
    every offset in 0..page_words {
      if @reserves(page, offset) {
        (old self).reserves(page, offset) or taken + size <= page * page_words + offset < result
      }
    }
  }

  page = page_of(taken)
  if @is_full(page) { return taken + size }
  page_end = page * page_words + page_words / size * size
  end = @live.next_on_page(taken) else page_end

  // Either way, that's no sooner than the end of the cell that was taken.
  proof {
    cell_ends_by_last(offset_of(taken), size)
    cells_are_apart(offset_of(taken), end - page * page_words, size)
  }

  @runs[Pool.open(size).index()] = Run { next: taken + size, last: end - size }
  end
}

// Takes the first free cell of a resident page that has room for this size.
pub fn Space.take_cell(edit self, page: Page, size: CellSize) -> Cell {
  proved require @is_filed(page, :resident) and @can_hold(page, size)
  claim page_of(result) == page
    and @has_taken(old self, result, size)
    and @is_filed(page, :resident)

  // The cell may be one of a run's.
  @runs[Pool.open(size).index()] = Run {}
  was_empty = not @holds_objects(page)
  cell = @first_free_cell(page, size) else panic("a page that's handed out has room")
  @live.add(cell)
  @object_count += 1
  if was_empty or @live.pages[page] == starts_of(size) {
    @extra_granules[page] = u8(size / granule_words - 1)
    @refile(page, :resident)
  }

  cell
}

// Frees some of a page's objects. Refile the page next.
pub fn Space.free(edit self, page: Page, objects: PageBits) {
  claim @has_freed(old self, page, objects)

  edit live = @live.pages[page]
  if objects == no_bits { return }
  @full_pages.remove(page)
  for lane in 0..lanes { @object_count -= (live[lane] & objects[lane]).count_ones() }
  live = difference(live, objects)
}

// Moves a page to the pool where it now belongs. Call this whenever it enters or leaves RAM.
pub inline fn Space.refile(edit self, page: Page, state: State) {
  claim @live == old @live and @is_cut_as(old self) and @keeps_filing(old self, page)
  claim if state is not :unmapped or @live.on(page) == no_bits { @is_filed(page, state) }

  if not @full_pages.has(page) { @move(page, state) }
}

// Call this once a sweep has refiled every page that was in RAM or in swap.
pub fn Space.finish_sweep(edit self) {
  claim @live == old @live and @is_cut_as(old self) and @keeps_filing(old self, @page_count())

  @unmapped.finish_sweep(pages_held: @entries.size - @unmapped.size())
}

fn Space.move(edit self, page: Page, state: State) {
  proved require not @full_pages.has(page)
  claim @live == old @live and @is_cut_as(old self) and @keeps_filing(old self, page)
  claim if state is not :unmapped or @live.on(page) == no_bits { @is_filed(page, state) }

  @prefetch_page(page)
  @unlist(page)
  size = @cell_size(page)
  if not @holds_objects(page) {
    if state is :resident { @join(page, :empty) } else { @list_as_unmapped(page, state) }
  } else if @live.pages[page] == starts_of(size) {
    @full_pages.add(page)
  } else {
    @join(page, if state is :resident { :open(size) } else { :open_in_swap(size) })
  }
}

inline fn Space.unlist(edit self, page: Page) {
  claim page < @page_count()
    and @entries[page] is :unlisted
    and identical(@full_pages, old @full_pages)
  claim @live == old @live and @is_cut_as(old self) and @keeps_filing(old self, page)

  match replace(edit @entries[page], :unlisted) {
    :unlisted => {}
    :unmapped => @unmapped.remove(page)
    :pooled(listing) => {
      @runs[listing.pool] = Run {}
      edit pages = @pools[listing.pool]
      pages.swap_remove(listing.position)
      if pages.get(listing.position) is some(moved) { @entries[moved] = :pooled(listing) }
    }
  }
}

fn Space.join(edit self, page: Page, pool: Pool) {
  proved require page < @page_count() and @entries[page] is :unlisted and not @full_pages.has(page)
  claim @entries[page] is :pooled(listing) and listing.pool == pool.index()
  claim @live == old @live and @is_cut_as(old self) and @keeps_filing(old self, page)

  @runs[pool.index()] = Run {}
  edit pages = @pools[pool.index()]
  @entries[page] = :pooled(Listing { pool: u16(pool.index()), position: u32(pages.size) })
  pages.push(u32(page))
}

// Only a sweep can empty a page that's in swap, and it then drops it.
fn Space.list_as_unmapped(edit self, page: Page, state: State) {
  proved require page < @page_count() and @entries[page] is :unlisted and not @full_pages.has(page)
  claim @entries[page] is :unmapped
  claim @live == old @live and @is_cut_as(old self) and @keeps_filing(old self, page)

  @entries[page] = :unmapped
  if state is :swapped { @unmapped.add_dropped(page) } else { @unmapped.push(page) }
}

fn Space.page_in(self, pool: Pool) -> Page? { Page(try @pools[pool.index()].last()) }

fn Space.unmapped_page(self) -> Page? {
  // It holds no objects, given that each page is filed where it belongs, which `Heap` claims.
  claim if result is some(page) {
    page < @page_count() and every state: State {
      if @is_filed(page, state) { state is not :resident and @live.pages[page] == no_bits }
    }
  }

  @unmapped.last()
}

fn Space.first_free_cell(self, page: Page, size: CellSize) -> Cell? {
  claim if result is some(cell) {
    page_of(cell) == page
      and is_start(offset_of(cell), size)
      and not holds(@live.on(page), offset_of(cell))
  }

  var free = cells_in(page, difference(starts_of(size), @live.pages[page]))
  free.next()
}
