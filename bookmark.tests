import sim
import tasks

// An object that has a page to itself.
fn Heap.whole_page(edit self) -> Ref { @allocate(refs: 2, words: 400) }

fn panics(misuse: concurrent fn(edit Heap) fails OutOfMemory) -> Bool {
  sim.allow_panics(1)
  tasks.isolated(() => {
    var heap = Heap.new(ram_pages: 4)
    misuse(edit heap)
  }) catch tasks.StopReport(_) {
    return true
  }

  false
}

test "objects keep their contents through swap" {
  var heap = Heap.new(ram_pages: 1)
  first = heap.whole_page()
  heap.set_word(first, 399, u64.max_value())
  second = heap.whole_page()
  heap.set_ref(second, 1, first)
  expect heap.get_ref(second, 0) is none and heap.get_ref(second, 1) == first
  expect heap.has(first) and heap.stats().faults == 0

  expect heap.get_word(first, 399) == u64.max_value() and heap.get_word(first, 0) == 0
  expect heap.shape(first) == Shape { refs: 2, words: 400 }
  expect heap.stats() is Stats { faults: 1, swap_outs: 2, resident_pages: 1, swapped_pages: 1, .. }
}

test "allocation reads swap only when the heap can't grow" {
  var heap = Heap.new(ram_pages: 1, heap_pages: each(2, 3))
  _ = heap.allocate(words: 1)
  _ = heap.whole_page()
  _ = heap.allocate(words: 1)
  expect heap.stats().faults == if heap.heap_pages == 2 { 1 } else { 0 }
  expect heap.whole_page() fails OutOfMemory { .. }
}

test "a word can't be used as a reference, or reach the next object" {
  index = each(-1, 0, 1)
  expect panics((edit heap) => _ = heap.get_ref(heap.allocate(1, 1), index)) == (index != 0)
  expect panics((edit heap) => heap.set_word(heap.allocate(1, 1), index, 7)) == (index != 0)
}
