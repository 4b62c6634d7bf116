// Making and using small objects.
import bookmark { Heap, OutOfMemory, Shape, Stats, limit_of }
import ./helpers { block, keep_in_ram, panic_of }

test "objects keep their contents through swap" {
  var heap = Heap.new(ram_pages: 1)
  first = block(edit heap)
  heap.set_word(first, 399, u64.max_value())
  second = block(edit heap)
  heap.set_ref(second, 1, first)
  expect heap.get_ref(second, 0) is none and heap.get_ref(second, 1) == first
  expect heap.has(first) and heap.stats().faults == 0

  expect heap.get_word(first, 399) == u64.max_value() and heap.get_word(first, 0) == 0
  expect heap.shape(first) == Shape { refs: 2, words: 400 }
  expect heap.stats() is Stats { faults: 1, swap_outs: 2, resident_pages: 1, swapped_pages: 1, .. }
}

test "allocation reads swap only when the heap can't grow" {
  var heap = Heap.new(ram_pages: 1, heap_pages: each(2, 3))
  _ = heap.allocate(words: 1)
  _ = block(edit heap)
  _ = heap.allocate(words: 1)
  expect heap.stats().faults == if limit_of(heap) == 2 { 1 } else { 0 }
  expect block(edit heap) fails OutOfMemory { .. }
}

test "the room on a page is used again once it has returned" {
  var heap = Heap.new(ram_pages: 1)
  (small, other) = (heap.allocate(), block(edit heap))
  keep_in_ram(edit heap, [other, small])
  _ = heap.allocate()
  expect heap.stats().resident_pages == 2
}

test "a word can't be used as a reference, or reach the next object" {
  (index, is_word) = (each(-1, 0, 1), each(true, false))
  message = panic_of(() => {
    var heap = Heap.new(ram_pages: 4)
    ref = heap.allocate(1, 1)
    if is_word { heap.set_word(ref, index, 7) } else { _ = heap.get_ref(ref, index) }
  })

  expect (message is none) == (index == 0)
}

type Misuse = write_freed | store_freed | root_freed | shelve_freed | unroot_other

test "a misused reference is caught before it can damage the heap" {
  misuse = each(Misuse.all)
  message = panic_of(() => {
    var heap = Heap.new(ram_pages: 4)
    gone = heap.allocate(1, 1)
    heap.collect_fully()
    heir = heap.allocate(1, 1)
    match misuse {
      :write_freed => heap.set_word(gone, 0, 1)
      :store_freed => heap.set_ref(heir, 0, gone)
      :root_freed => heap.root(gone)
      :shelve_freed => heap.shelve(gone)
      :unroot_other => heap.unroot(heir)
    }
  })

  expect message is not none
}
