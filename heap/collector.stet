// A full collection. Objects never move, and the marks are kept beside the heap.
import ./cell_set { Cell, CellSet, PageBits, difference, each_cell, no_bits }
import ./ledger { Ledger }
import ./memory { Memory, Page, page_of }
import ./object { clear_links, each_target }

// Between collections nothing is marked, and nothing is waiting to be scanned.
pub type Collector { marks: CellSet = CellSet {}, unscanned: List<u32> = [] }

pub fn Collector.new() -> Collector { Collector {} }

pub fn Collector.add_page(edit self) { @marks.add_page() }

// Ordinary marking, which follows every reference from the roots, whatever it has to read back.
pub fn Collector.collect_all(edit self, edit memory: Memory, edit ledger: Ledger, roots: CellSet) {
  for page, cells in roots.pages { each_cell(page, cells, cell => @mark(cell)) }
  while @unscanned.pop() is some(cell) {
    memory.touch(page_of(cell), edit ledger)
    each_target(memory.words_of(page_of(cell)), cell, target => @mark(target))
  }

  if ledger.marking is :bookmarking { @unlink_garbage(edit memory, edit ledger) }

  ledger.settle()
  for page in 0..memory.page_count() {
    ledger.free(page, difference(ledger.space.live.pages[page], @take_marks(page)))
    ledger.space.refile(page, memory.state(page))
    if memory.state(page) is :swapped and not ledger.space.holds_objects(page) {
      memory.drop_from_swap(page)
    }
  }
}

// Garbage on a swapped page holds bookmarks, which only its return can release. So this brings back
// each such page, and clears the garbage's references in case it leaves again.
fn Collector.unlink_garbage(self, edit memory: Memory, edit ledger: Ledger) {
  swapped = List
    .filled_by(memory.page_count(), page => Page(page))
    .filter(page => memory.state(page) is :swapped)

  // The resident pages come first. They cause no eviction, so no page can leave while it points at
  // something that's freed here. Once they're all unlinked, garbage that still has a count is
  // bookmarked.
  resident = memory.frames.filter(page => @garbage_on(page, ledger) != no_bits)
  for page in resident { @unlink(page, edit memory, edit ledger) }
  for page in resident { @free_unbookmarked(page, edit ledger) }

  // Freeing what we can now often leaves an empty page to offer for the next one.
  for page in swapped {
    if @garbage_on(page, ledger) == no_bits { continue }
    @unlink(page, edit memory, edit ledger)
    @free_unbookmarked(page, edit ledger)
  }
}

fn Collector.garbage_on(self, page: Page, ledger: Ledger) -> PageBits {
  difference(ledger.space.live.pages[page], @marks.pages[page])
}

fn Collector.unlink(self, page: Page, edit memory: Memory, edit ledger: Ledger) {
  memory.touch(page, edit ledger)
  garbage = @garbage_on(page, ledger)
  ledger.withdraw(page, garbage, memory.words_of(page))
  each_cell(page, garbage, cell => clear_links(edit memory.words_of(page), cell))
}

fn Collector.free_unbookmarked(self, page: Page, edit ledger: Ledger) {
  ledger.settle()
  garbage = @garbage_on(page, ledger)
  ledger.free(page, difference(garbage, ledger.counted(page, garbage)))
  ledger.space.refile(page, :resident)
}

fn Collector.take_marks(edit self, page: Page) -> PageBits {
  replace(edit @marks.pages[page], no_bits)
}

fn Collector.mark(edit self, cell: Cell) {
  if @marks.has(cell) { return }
  @marks.add(cell)
  @unscanned.push(u32(cell))
}
