// Marking and sweeping. Objects never move, and the marks are kept beside the heap.
import ./cell_set { CellSet, each_cell, no_bits }
import ./ledger { Ledger }
import ./memory { Address, Memory, page_of }
import ./object { each_target }

// Between collections nothing is marked, and nothing is waiting to be scanned.
pub type Collector { marks: CellSet = CellSet {}, unscanned: List<u32> = [] }

pub fn Collector.new() -> Collector { Collector {} }

pub fn Collector.add_page(edit self) { @marks.add_page() }

// Ordinary marking, which follows every reference from the roots, whatever it has to read back.
pub fn Collector.collect_all(edit self, edit memory: Memory, edit ledger: Ledger, roots: CellSet) {
  for page, cells in roots.pages { each_cell(page, cells, cell => @mark(cell)) }
  while @unscanned.pop() is some(cell) {
    memory.touch(page_of(cell), edit ledger)
    each_target(memory.words_of(page_of(cell)), cell, target => @mark(target))
  }

  for page in 0..memory.states.size {
    ledger.space.sweep(page, replace(edit @marks.pages[page], no_bits), memory.states[page])
    if memory.states[page] is :swapped and not ledger.space.holds_objects(page) {
      memory.drop_from_swap(page)
    }
  }
}

fn Collector.mark(edit self, cell: Address) {
  if @marks.has(cell) { return }
  @marks.add(cell)
  @unscanned.push(u32(cell))
}
