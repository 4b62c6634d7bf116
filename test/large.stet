// Sizes that the other tests can't reach: a list of five million objects, which hangs from the far
// end of a table of 1 GiB. That's big enough for three levels of spines, the most that any heap
// needs.
import bookmark { Heap, Ref }

const table_slots = 1 << 27
const list_length = 5_000_000

fn insist(holds: Bool, problem: Str) {
  if not holds { panic("{problem}") }
}

// This takes a step for each of some 300,000 pages, so it would hardly end if a step's time
// depended on the size of the heap.
fn run_pass(edit heap: Heap) {
  start = heap.stats()
  var steps = 1
  while heap.step(1) { steps += 1 }
  faults = heap.stats().faults - start.faults
  insist(steps - 1 <= faults <= steps, "a step didn't keep to its budget")
  insist(
    faults <= start.objects + start.resident_pages + start.swapped_pages,
    "a pass took too many faults",
  )
}

fn try_with(reclaim: fn(edit Heap)) {
  var heap = Heap.new(ram_pages: 4096), head: Ref? = none
  huge = heap.allocate(refs: table_slots)
  heap.root(huge)
  for number in reverse 0..list_length {
    node = heap.allocate(refs: 1, words: 1)
    heap.set_word(node, 0, u64(number))
    heap.set_ref(node, 0, replace(edit head, node))
    heap.set_ref(huge, table_slots - 1, node)
    _ = heap.allocate(refs: 1, words: 1)
    heap.collect_if_due()
  }

  insist(heap.stats().collection_faults == 0, "a routine collection read swap")
  reclaim(edit heap)

  var next = heap.get_ref(huge, table_slots - 1), length = 0
  while next is some(node) and heap.get_word(node, 0) == u64(length) {
    next = heap.get_ref(node, 0)
    length += 1
  }

  insist(length == list_length, "the list was damaged")
  heap.unroot(huge)
  reclaim(edit heap)
  insist(heap.stats().objects == 0 and heap.stats().swapped_pages == 0, "garbage was left")
}

// The table fits in RAM, so one call has to find all its parts, and offer 65,000 empty pages.
fn try_shelving() {
  var heap = Heap.new(ram_pages: 1 << 20)
  huge = heap.allocate(refs: table_slots)
  heap.root(huge)
  leaf = heap.allocate(words: 400)
  heap.set_ref(huge, table_slots - 1, leaf)
  _ = heap.allocate(words: table_slots / 4)
  heap.collect()
  heap.shelve(huge)

  stats = heap.stats()
  insist(stats.faults == 0, "shelving read swap")
  insist(stats.resident_pages == 1 and heap.is_resident(leaf), "the wrong pages were shelved")
  insist(stats.swap_outs == stats.swapped_pages, "a page wasn't written just once")
  insist(heap.bookmarks(leaf) == 1, "a shelved page left no bookmark")
  insist(heap.get_ref(huge, table_slots - 1) == leaf, "the table was damaged")
}

fn main() {
  try_shelving()
  try_with((edit heap) => heap.collect_fully())
  try_with((edit heap) => run_pass(edit heap))
}
