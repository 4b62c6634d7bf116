// A full collection. Objects never move, and the marks are kept beside the heap.
import ./cell_set { Cell, CellSet, PageBits, cells_in, difference, no_bits }
import ./ledger { Ledger }
import ./memory { Memory, Page, page_of }
import ./object { clear_links, each_target }

const objects_worth_a_page = 3

// The marks take real memory for every page of the heap, so they last only for one collection.
type Collector { marks: CellSet, unscanned: List<u32> = [], released: List<u32> = [] }

// Ordinary marking, which follows every reference from the roots, whatever it has to read back.
pub fn collect_all(edit memory: Memory, edit ledger: Ledger, roots: CellSet) {
  proved require memory.agrees_with(ledger)
  claim memory.agrees_with(ledger)

  var collector = Collector { marks: CellSet { pages: List.filled(memory.page_count(), no_bits) } }
  collector.mark_all(edit memory, edit ledger, roots)
  if ledger.marking is :bookmarking { collector.unlink_garbage(edit memory, edit ledger) }

  ledger.settle()
  for page in 0..memory.page_count() {
    invariant memory.agrees_with(ledger)

    ledger.free(page, collector.garbage_on(page, ledger))
    ledger.space.refile(page, memory.state(page))
    if memory.state(page) is :swapped and not ledger.space.holds_objects(page) {
      memory.drop_from_swap(page)
    }
  }
}

// The order of this search decides which pages fault, so it's part of every report.
fn Collector.mark_all(edit self, edit memory: Memory, edit ledger: Ledger, roots: CellSet) {
  proved require memory.agrees_with(ledger)
  claim memory.agrees_with(ledger)

  for page, cells in roots.pages {
    for cell in cells_in(page, cells) { @mark(cell) }
  }

  var scanned = 0, faults = 0
  while @unscanned.pop() is some(cell) {
    invariant memory.agrees_with(ledger)

    page = page_of(cell)
    scanned += 1

    // A page that's away is seldom in the real cache either. If faults have been leading to several
    // objects each, it's quicker to fetch all of them than to miss on each in turn.
    if not memory.is_resident(page) {
      faults += 1
      if scanned >= faults * objects_worth_a_page {
        memory.prefetch_cells(page, ledger.space.cell_size(page))
      }
    }

    memory.touch(page, edit ledger)
    each_target(memory.words_of(page), cell, target => {
      memory.prefetch(target)
      @mark(target)
    })
  }
}

// Garbage on a swapped page holds bookmarks, which only its return can release. So this brings back
// each such page, and clears the garbage's references in case it leaves again.
fn Collector.unlink_garbage(edit self, edit memory: Memory, edit ledger: Ledger) {
  proved require memory.agrees_with(ledger)
  claim memory.agrees_with(ledger)

  var swapped = List<u32>()
  for page in 0..memory.page_count() {
    if memory.state(page) is :swapped and @garbage_on(page, ledger) != no_bits {
      swapped.push(u32(page))
    }
  }

  // The resident pages come first. They cause no eviction, so no page can leave while it points at
  // something that's freed here. Once they're all unlinked, garbage that still has a count is
  // bookmarked.
  resident = memory.frames.filter(page => @garbage_on(page, ledger) != no_bits)
  for page in resident {
    invariant memory.agrees_with(ledger)

    @unlink(page, edit memory, edit ledger)
  }

  for page in resident {
    invariant memory.agrees_with(ledger)

    @free_unbookmarked(page, memory, edit ledger)
  }

  // Freeing what we can now often leaves an empty page to offer for the next one.
  for at, page in swapped {
    invariant memory.agrees_with(ledger)

    if swapped.get(at + 1) is some(next) {
      memory.prefetch_cells(next, ledger.space.cell_size(next))
      ledger.prefetch_page(next)
    }

    @unlink(page, edit memory, edit ledger)
    @free_unbookmarked(page, memory, edit ledger)
  }
}

fn Collector.garbage_on(self, page: Page, ledger: Ledger) -> PageBits {
  difference(ledger.space.live.pages[page], @marks.pages[page])
}

fn Collector.unlink(edit self, page: Page, edit memory: Memory, edit ledger: Ledger) {
  proved require memory.agrees_with(ledger)
  claim memory.agrees_with(ledger)

  memory.touch(page, edit ledger)
  garbage = @garbage_on(page, ledger)
  @released.clear()
  ledger.list_counted(page, garbage, memory.words_of(page), edit @released)
  ledger.withdraw(@released)
  for cell in cells_in(page, garbage) { clear_links(edit memory.words_of(page), cell) }
}

fn Collector.free_unbookmarked(self, page: Page, memory: Memory, edit ledger: Ledger) {
  proved require memory.agrees_with(ledger)
  claim memory.agrees_with(ledger)

  ledger.settle()
  garbage = @garbage_on(page, ledger)
  ledger.free(page, difference(garbage, ledger.counted(page, garbage)))
  ledger.space.refile(page, memory.state(page))
}

inline fn Collector.mark(edit self, cell: Cell) {
  if @marks.has(cell) { return }
  @marks.add(cell)
  @unscanned.push(u32(cell))
}
