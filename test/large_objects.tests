// Objects that are larger than a page.
import bookmark { Heap, Ref, Shape, Stats }
import random
import ./helpers { panic_of }

test "every slot of a large object is its own, at each size where the layout changes" {
  slots = each(511, 512, 1022, 1023, 511 * 509, 511 * 509 + 1)
  refs = each(0, slots / 3, slots)
  var heap = Heap.new(ram_pages: 8)
  large = heap.allocate(refs, slots - refs)
  expect heap.stats().faults == 0
  expect heap.shape(large) == Shape { refs, words: slots - refs }
  heap.root(large)
  targets = List.filled_by(refs, _ => heap.allocate())
  for index, target in targets { heap.set_ref(large, index, target) }
  for index in 0..slots - refs { heap.set_word(large, index, ~u64(index)) }

  heap.collect()
  expect heap.stats().collection_faults == 0
  heap.collect_fully()
  for index, target in targets {
    expect heap.get_ref(large, index) == target and heap.has(target)
  }

  for index in 0..slots - refs { expect heap.get_word(large, index) == ~u64(index) }

  heap.unroot(large)
  heap.collect_fully()
  expect heap.stats().objects == 0
}

test "a large table keeps its entries, whichever of its pages are away" (seed: Int) {
  var heap = Heap.new(ram_pages: 3), rng = random.new(seed), entries = Map<Int, Ref>()
  large = heap.allocate(refs: 2000)
  heap.root(large)
  for _ in 0..100 {
    index = rng.below(40) * 50
    entries[index] = heap.allocate(words: rng.below(1200))
    heap.set_ref(large, index, entries[index])
    heap.set_ram_pages(1 + rng.below(12))
    heap.collect()
    expect entries.all((_, entry) => heap.has(entry)) and heap.stats().collection_faults == 0
  }

  for index, entry in entries { expect heap.get_ref(large, index) == entry }
}

test "a large object counts once for each part, and is blank up to its edges" {
  var heap = Heap.new(ram_pages: 16)
  large = heap.allocate(refs: 600, words: 600)
  expect heap.stats() is Stats { objects: 4, resident_pages: 4, swapped_pages: 0, .. }
  expect heap.get_ref(large, 599) is none and heap.get_word(large, 599) == 0
}

test "reading past either edge of a large object panics" {
  (index, is_word) = (each(-1, 600), each(true, false))
  message = panic_of(() => {
    var heap = Heap.new(ram_pages: 16)
    large = heap.allocate(refs: 600, words: 600)
    if is_word { _ = heap.get_word(large, index) } else { _ = heap.get_ref(large, index) }
  })

  expect message is some(text) and text.contains("the object has no such")
}

test "a large object that points at itself is bookmarked by its own parts" {
  var heap = Heap.new(ram_pages: 16)
  large = heap.allocate(refs: 2000)
  for index in [0, 1999] { heap.set_ref(large, index, large) }
  heap.shelve(large)
  expect heap.bookmarks(large) == 2
  expect heap.get_ref(large, 0) == large
  expect heap.stats().faults == 2 and heap.bookmarks(large) == 1
}
