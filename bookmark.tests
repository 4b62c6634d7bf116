// The heap's tests are in test/, a file for each topic. This lets them look inside a heap, and has
// the one test that has to set a private field.

pub fn cell_of(ref: Ref) -> Cell { Cell(ref.link.cell) }
pub fn word_for(ref: Ref) -> u64 { ref.link.encode() }
pub fn ref_from(link: Link) -> Ref { Ref { link } }
pub fn memory_of(heap: Heap) -> read Memory { heap.memory }
pub fn ledger_of(heap: Heap) -> read Ledger { heap.ledger }
pub fn limit_of(heap: Heap) -> PageCount { heap.heap_pages }

pub fn page_states(heap: Heap) -> List<memory.State> {
  List.filled_by(heap.memory.page_count(), page => heap.memory.state(page))
}

// Small regions make references cross between them, as they would in a large heap.
pub fn set_pages_per_region(edit heap: Heap, pages: Size) {
  heap.routine = RoutineCollector.new(pages)
}

test "a freed object isn't mistaken for the one that takes its cell, which starts blank" {
  var heap = Heap.new(ram_pages: 1)
  heap.collections = each(0, 0xffff_fffe)
  gone = heap.allocate(1, 1)
  heap.set_ref(gone, 0, gone)
  heap.set_word(gone, 0, 9)
  heap.collect_fully()
  heir = heap.allocate(1, 1)
  expect heir.link.cell == gone.link.cell and heap.has(heir) and not heap.has(gone)
  expect heap.get_ref(heir, 0) is none and heap.get_word(heir, 0) == 0
}
