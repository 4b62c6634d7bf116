// What routine and full collections keep and free.
import bookmark { Heap, Marking, Ref, Stats, set_pages_per_region, word_for }
import ./helpers { block, keep_in_ram }

test "a cycle lives until its last root is gone" {
  var heap = Heap.new(ram_pages: each(1, 4))
  (a, b) = (block(edit heap), block(edit heap))
  heap.set_ref(a, 0, b)
  heap.set_ref(b, 0, a)
  for _ in 0..2 { heap.root(a) }
  heap.unroot(a)
  heap.collect_fully()
  expect heap.has(a) and heap.has(b)

  heap.unroot(a)
  heap.collect_fully()
  expect heap.stats() is Stats { objects: 0, swapped_pages: 0, .. }
}

test "empty pages are offered until there are none left" {
  var heap = Heap.new(ram_pages: 4)
  for _ in 0..2 { heap.root(block(edit heap)) }
  for _ in 0..2 { _ = block(edit heap) }
  heap.collect_fully()
  heap.set_ram_pages(2)
  expect heap.stats() is Stats { empty_pages_offered: 2, swap_outs: 0, .. }
  heap.set_ram_pages(1)
  expect heap.stats() is Stats { empty_pages_offered: 2, swap_outs: 1, .. }
}

test "an object stays until the last page that bookmarked it has returned" {
  var heap = Heap.new(ram_pages: 3)
  (a, b, target) = (block(edit heap), block(edit heap), block(edit heap))
  for holder in [a, b] { heap.set_ref(holder, 0, target) }
  keep_in_ram(edit heap, [target])
  for returned, holder in [a, b] {
    heap.collect()
    expect heap.has(target) and heap.bookmarks(target) == 2 - returned
    expect heap.get_ref(holder, 0) == target
  }

  heap.collect()
  expect heap.stats() is Stats { objects: 0, collection_faults: 0, .. }
}

test "a path through swap keeps its far end alive, and only ordinary marking reads it" {
  marking = each(Marking.all)
  var heap = Heap.new(ram_pages: 5, marking: marking), chain: List<Ref> = [block(edit heap)]
  heap.root(chain[0])
  for at in 0..3 {
    chain.push(block(edit heap))
    heap.set_ref(chain[at], 0, chain[at + 1])
  }

  garbage = block(edit heap)
  keep_in_ram(edit heap, [chain[0], chain[2], chain[3], garbage])
  heap.collect()
  expect chain.all(ref => heap.has(ref)) and not heap.has(garbage)
  expect heap.stats().collection_faults == if marking is :ordinary { 1 } else { 0 }
}

test "a dead cycle through swap waits for a full collection, which leaves no bookmark behind" {
  var heap = Heap.new(ram_pages: 1)
  (a, b) = (block(edit heap), block(edit heap))
  heap.set_ref(a, 0, b)
  heap.set_ref(b, 0, a)
  heap.collect()
  expect heap.has(a) and heap.has(b)

  heap.collect_fully()
  expect heap.stats() is Stats { objects: 0, swapped_pages: 0, .. }
  for _ in 0..2 {
    heir = block(edit heap)
    expect heap.bookmarks(heir) == 0
  }
}

test "a full collection doesn't write garbage back to swap" {
  var heap = Heap.new(ram_pages: 2)
  for _ in 0..10 { _ = block(edit heap) }
  heap.collect_fully()
  expect heap.stats() is Stats { objects: 0, swap_outs: 8, empty_pages_offered: 8, .. }
}

// The proofs say what a routine collection keeps, and not what it frees.
test "a collection tells each cell from its neighbors, at every size" {
  for slots in 1..=511 {
    var heap = Heap.new(ram_pages: 8)
    objects =
      List.filled_by(2 * (512 / (slots + 1).round_up(2)) + 1, _ => heap.allocate(1, slots - 1))
    heap.root(objects[0])
    for at in 2..objects.size by 2 { heap.set_ref(objects[at - 2], 0, objects[at]) }
    heap.collect()
    for at, ref in objects { expect heap.has(ref) == (at % 2 == 0) }
  }
}

test "data that looks like a reference keeps nothing alive" {
  var heap = Heap.new(ram_pages: 2)
  (holder, target) = (block(edit heap), block(edit heap))
  heap.root(holder)
  heap.set_word(holder, 0, word_for(target))
  if each(true, false) { keep_in_ram(edit heap, [target]) }
  heap.collect()
  expect not heap.has(target)
}

// Otherwise the report would favor bookmarking, since a real kernel can't tell who used a page.
test "a page that a routine collection has scanned counts as lately used" {
  var heap = Heap.new(ram_pages: 3)
  objects = List.filled_by(4, _ => block(edit heap))
  for ref in objects { heap.root(ref) }
  _ = heap.shape(objects[1])
  is_scanned = each(true, false)
  if is_scanned { heap.collect() }
  heap.set_ram_pages(2)
  expect heap.is_resident(objects[2]) == is_scanned
}

test "marking that fans out between regions keeps just what's reached" {
  var heap = Heap.new(ram_pages: 1000)
  set_pages_per_region(edit heap, 1)

  // A list leads to a table, whose entries are more than one thread marks alone.
  entries = heap.allocate(refs: 5000)
  var head = copy entries, dead = List<Ref>()
  for index in 0..5000 {
    (entry, leaf) = (heap.allocate(refs: 1), heap.allocate(words: 5))
    heap.set_ref(entries, index, entry)
    heap.set_ref(entry, 0, leaf)
    if index % 100 == 0 {
      next = replace(edit head, heap.allocate(1, index / 10))
      heap.set_ref(head, 0, next)
      dead.push(heap.allocate(refs: 1))
      heap.set_ref(dead[dead.size - 1], 0, leaf)
    }
  }

  heap.root(head)
  objects = heap.stats().objects
  heap.collect()
  expect heap.stats().objects == objects - dead.size and not dead.any(ref => heap.has(ref))
}
