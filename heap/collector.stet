// Marking and sweeping. Objects never move, and the marks are kept beside the heap.
import ./cell_set { Cell, CellSet, PageBits, difference, each_cell, no_bits, union }
import ./ledger { Ledger }
import ./memory { Memory, Page, page_of }
import ./object { clear_links, each_target }

const batch_size = 32

// Between collections nothing is marked, and nothing is waiting to be scanned.
pub type Collector { marks: CellSet = CellSet {}, unscanned: List<u32> = [] }

pub fn Collector.new() -> Collector { Collector {} }

pub fn Collector.add_page(edit self) { @marks.add_page() }

// Collects the resident pages, with bookmarks as extra roots. A path that enters a swapped page can
// be dropped there, since wherever it comes out again has a bookmark. The work depends only on
// what's in RAM, and not on the size of the heap.
pub fn Collector.collect_resident(
  edit self,
  edit memory: Memory,
  edit ledger: Ledger,
  roots: CellSet,
) {
  require ledger.marking is :bookmarking
  claim never uses Memory.touch
  claim never uses Memory.peek
  tested claim memory.is_undisturbed_since(old memory)

  ledger.settle()
  for page in memory.frames {
    starts = union(roots.pages[page], ledger.counted(page, ledger.space.live.pages[page]))
    each_cell(page, starts, cell => @mark(cell))
  }

  // Objects are scanned in batches, so that their cache misses overlap.
  var batch = [u32(0); batch_size]
  while not @unscanned.is_empty() {
    size = min(@unscanned.size, batch_size)
    batch[..size].copy_from(@unscanned.last_items(size))
    @unscanned.truncate(@unscanned.size - size)
    for cell in batch[..size] { memory.prefetch(cell) }
    for cell in batch[..size] { @scan_resident(edit memory, cell) }
  }

  for page in memory.frames { ledger.sweep(page, @take_marks(page), :resident) }
}

fn Collector.scan_resident(edit self, edit memory: Memory, cell: Cell) {
  memory.touch_resident(page_of(cell))
  each_target(memory.words_of(page_of(cell)), cell, target => {
    if memory.is_resident(page_of(target)) { @mark(target) }
  })
}

// Ordinary marking, which follows every reference from the roots, whatever it has to read back.
pub fn Collector.collect_all(edit self, edit memory: Memory, edit ledger: Ledger, roots: CellSet) {
  for page, cells in roots.pages { each_cell(page, cells, cell => @mark(cell)) }
  while @unscanned.pop() is some(cell) {
    memory.touch(page_of(cell), edit ledger)
    each_target(memory.words_of(page_of(cell)), cell, target => @mark(target))
  }

  if ledger.marking is :bookmarking { @unlink_garbage(edit memory, edit ledger) }

  ledger.settle()
  for page in 0..memory.states.size {
    ledger.sweep(page, @take_marks(page), memory.states[page])
    if memory.states[page] is :swapped and not ledger.space.holds_objects(page) {
      memory.drop_from_swap(page)
    }
  }
}

// Garbage on a swapped page holds bookmarks, which only its return can release. So this brings back
// each such page, and clears the garbage's references in case it leaves again.
fn Collector.unlink_garbage(self, edit memory: Memory, edit ledger: Ledger) {
  // The resident pages come first. They cause no eviction, so no page can leave while it points at
  // something that's freed here.
  var pages = copy memory.frames
  for page, state in memory.states {
    if state is :swapped { pages.push(page) }
  }

  for page in pages {
    garbage = difference(ledger.space.live.pages[page], @marks.pages[page])
    if garbage == no_bits { continue }
    memory.touch(page, edit ledger)
    each_cell(page, garbage, cell => clear_links(edit memory.words_of(page), cell))

    // Freeing what we can now often leaves an empty page to offer for the next one.
    ledger.settle()
    survivors = union(@marks.pages[page], ledger.counted(page, garbage))
    ledger.sweep(page, survivors, :resident)
  }
}

fn Collector.take_marks(edit self, page: Page) -> PageBits {
  replace(edit @marks.pages[page], no_bits)
}

fn Collector.mark(edit self, cell: Cell) {
  if @marks.has(cell) { return }
  @marks.add(cell)
  @unscanned.push(u32(cell))
}
