// Shelving: what it sends to swap, and what becomes of that.
import bookmark { Heap, Marking, Ref, Stats, cell_of, memory_of, page_states }
import random
import /heap/memory { Address, Page, page_of }
import /heap/object { Header }
import ./helpers { block, check_blocks, list_of, ring_of }

fn rooted_blocks(edit heap: Heap, count: Size) -> List<Ref> {
  blocks = List.filled_by(count, number => block(edit heap, 1 + number))
  for ref in blocks { heap.root(ref) }
  blocks
}

fn not_resident(heap: Heap, refs: [Ref]) -> List<Ref> {
  refs.filter(ref => not heap.is_resident(ref))
}

test "a shelved object is written once, and returns by a fault" {
  marking = each(Marking.all)
  var heap = Heap.new(ram_pages: 8, marking: marking)
  blocks = rooted_blocks(edit heap, 3)
  (a, b) = (blocks[0], blocks[1])
  heap.set_ref(a, 0, b)
  heap.shelve(a)
  shelved = heap.stats()
  expect not_resident(heap, blocks) == [a] and heap.bookmarks(b) == Int(marking is :bookmarking)
  expect shelved is Stats { faults: 0, swap_outs: 1, swapped_pages: 1, resident_pages: 2, .. }

  heap.shelve(a)
  expect heap.stats() == shelved
  expect heap.get_word(a, 0) == 1 and heap.bookmarks(b) == 0
  expect heap.stats() is Stats { faults: 1, swapped_pages: 0, resident_pages: 3, .. }
}

test "shelving makes room for the next page" {
  var heap = Heap.new(ram_pages: 4)
  var blocks = rooted_blocks(edit heap, 4)
  shelves = each(true, false)
  if shelves { heap.shelve(blocks[2]) }
  blocks.push(block(edit heap, 5))
  expect not_resident(heap, blocks) == [blocks[if shelves { 2 } else { 0 }]]
  expect heap.stats().swap_outs == 1
}

test "objects that share a page are shelved together, and the next gets a page in RAM" {
  var heap = Heap.new(ram_pages: 8)
  (first, second) = (heap.allocate(1, 6), heap.allocate(1, 6))
  other = block(edit heap, 1)
  heap.set_ref(first, 0, second)
  heap.set_ref(second, 0, other)
  heap.shelve(first)
  expect not_resident(heap, [first, second, other]) == [first, second]
  expect heap.bookmarks(second) == 0 and heap.bookmarks(other) == 1

  third = heap.allocate(1, 6)
  expect heap.is_resident(third) and heap.stats() is Stats { faults: 0, swap_outs: 1, .. }
}

test "a large object goes with its parts, and only those that have returned are written again" {
  var heap = Heap.new(ram_pages: 16, marking: each(Marking.all))
  large = heap.allocate(words: 2000)
  heap.root(large)
  heap.set_word(large, 1999, 7)
  heap.shelve(large)
  expect heap.stats() is Stats { swapped_pages: 5, resident_pages: 0, .. }
  expect heap.get_word(large, 1999) == 7 and heap.stats().faults == 2

  heap.shelve(large)
  expect heap.stats() is Stats { swapped_pages: 5, swap_outs: 7, faults: 2, .. }
}

test "what a large object points at is bookmarked, and stays in RAM" {
  var heap = Heap.new(ram_pages: 16)
  (large, target) = (heap.allocate(refs: 2000), block(edit heap, 1))
  for index in [0, 1999] { heap.set_ref(large, index, target) }
  heap.shelve(large)
  expect heap.is_resident(target) and heap.bookmarks(target) == 2
  expect heap.stats().resident_pages == 1
}

// The most slots that one level of spines covers.
const one_level = 511 * 509

test "every part is shelved, even if a spine shares its page with another or with a part" {
  var heap = Heap.new(ram_pages: 1000)
  words = each(0, one_level) + each(5, 511 + 5, 2 * 511)
  heap.shelve(heap.allocate(words: words))
  stats = heap.stats()
  expect stats is Stats { faults: 0, resident_pages: 0, .. }
  expect stats.swap_outs == stats.swapped_pages
}

test "large objects that are shelved in a batch all go, though their spines share pages" {
  var heap = Heap.new(ram_pages: 1000, marking: each(Marking.all))
  batch = List.filled_by(100, _ => heap.allocate(words: 2000))
  for ref in batch { heap.root(ref) }
  for ref in batch { heap.shelve(ref) }
  expect heap.stats()
    is Stats { swapped_pages: 402, swap_outs: 402, resident_pages: 0, faults: 0, .. }
}

test "the rest of an object that's partly in swap goes, after the empty pages" {
  var heap = Heap.new(ram_pages: 16)
  (a, b) = (heap.allocate(words: 2000), heap.allocate(words: 2000))
  for ref in [a, b] { heap.root(ref) }
  heap.set_word(b, 1999, 7)
  heap.shelve(a)
  expect heap.stats() is Stats { swapped_pages: 5, resident_pages: 4, .. }

  for number in 0..3 { _ = block(edit heap, number) }
  heap.collect()
  heap.shelve(b)
  shelved = heap.stats()
  expect shelved is Stats { empty_pages_offered: 3, swap_outs: 9, resident_pages: 0, faults: 0, .. }

  heap.shelve(b)
  expect heap.stats() == shelved
  expect heap.get_word(b, 1999) == 7 and heap.stats().faults == 2
}

test "the parts below a spine that's in swap go too" {
  (words, pages) = each((4 * 511, 5), (262_143, 516))
  var heap = Heap.new(ram_pages: 1000)
  large = heap.allocate(words: words)

  // This shares a page with the spine of the last few parts.
  heap.shelve(heap.allocate(words: 7))
  heap.shelve(large)
  stats = heap.stats()
  expect stats is Stats { faults: 0, resident_pages: 0, .. }
  expect stats.swapped_pages == pages and stats.swap_outs == pages
}

test "no page is shelved until every empty one has been offered" {
  var heap = Heap.new(ram_pages: each(5, 8), marking: each(Marking.all))
  blocks = rooted_blocks(edit heap, 2)
  _ = list_of(edit heap, 3)
  heap.collect()
  heap.shelve(blocks[0])
  expect not_resident(heap, blocks) == [blocks[0]]
  expect heap.stats() is Stats { empty_pages_offered: 3, swap_outs: 1, resident_pages: 1, .. }

  // It costs nothing to use them again.
  _ = list_of(edit heap, 4)
  expect heap.stats() is Stats { faults: 0, swap_outs: 1, resident_pages: 5, .. }
}

test "shelving what's in swap already offers no empty page" {
  var heap = Heap.new(ram_pages: 4)
  cold = block(edit heap, 1)
  heap.shelve(cold)
  _ = list_of(edit heap, 3)
  heap.collect()
  before = heap.stats()
  heap.shelve(cold)
  expect heap.stats() == before and before is Stats { objects: 1, resident_pages: 3, .. }
}

test "shelved garbage outlasts a routine collection, but not a pass" {
  var heap = Heap.new(ram_pages: 8)
  (a, b, c) = (block(edit heap, 1), block(edit heap, 2), block(edit heap, 3))
  heap.set_ref(a, 0, b)
  heap.shelve(a)
  heap.collect()
  expect heap.has(a) and heap.has(b) and not heap.has(c) and heap.stats().faults == 0

  expect not heap.step(10)
  expect heap.stats() is Stats { objects: 0, swapped_pages: 0, .. }
}

test "shelving garbage during a pass doesn't save it" {
  var heap = Heap.new(ram_pages: 4)
  blocks = list_of(edit heap, 10)
  heap.root(blocks[0])
  ring = ring_of(edit heap, 10)
  while heap.step(1) {
    for ref in ring.filter(ref => heap.has(ref)) { heap.shelve(ref) }
  }

  expect heap.stats() is Stats { objects: 10, passes: 1, .. }
  check_blocks(edit heap, blocks, none)
}

test "a pass ends, though all that it reads is shelved after each step" {
  var heap = Heap.new(ram_pages: 4)
  blocks = list_of(edit heap, 100)
  heap.root(blocks[0])
  while heap.stats().passes == 0 {
    heap.step(1)
    for ref in blocks { heap.shelve(ref) }
    expect heap.stats().faults <= 200 and heap.stats().resident_pages == 0
  }

  check_blocks(edit heap, blocks, none)
}

test "shelved pages count toward a pass being due" {
  var heap = Heap.new(ram_pages: 4)
  for number in 1..=4 {
    ref = block(edit heap, number)
    heap.root(ref)
    heap.shelve(ref)
    heap.step_if_due(1000)
    expect heap.stats().passes == Int(number == 4)
  }
}

// The pages of an object and its parts, as its spines give them, wherever those are.
fn pages_under(heap: Heap, cell: Address) -> List<Page> {
  header = Header.decode(memory_of(heap).peek(cell))
  var pages: List<Page> = [page_of(cell)]
  if not header.is_spine { return pages }
  for at in 1..=header.refs {
    pages.append(pages_under(heap, object.linked_cell(memory_of(heap).peek(cell + at))))
  }

  pages
}

// Most of these sizes give a spine or a last part that shares a page with the others.
test "shelving sends just an object's pages, whatever sent some of them before" (seed: Int) {
  sizes: List<Size> = [5, 7, 7, 511 + 7, 3 * 511, 2000, 2000, 511 * 513, 511 * 512 + 7]
  var heap = Heap.new(2000, marking: each(Marking.all)), rng = random.new(seed), held = List<Ref>()
  for _ in 0..30 {
    held.push(heap.allocate(words: sizes[rng.below(sizes.size)]))
    heap.root(held[held.size - 1])
    ref = copy held[rng.below(held.size)]
    match rng.below(5) {
      0 => heap.set_ram_pages(1 + rng.below(2000))
      1 => _ = heap.get_word(ref, rng.below(heap.shape(ref).words))
      2 => heap.step(rng.below(2000))
      3 => heap.collect()
      else => {}
    }

    (pages, states) = (Set.of(pages_under(heap, cell_of(ref))), page_states(heap))
    faults = heap.stats().faults
    heap.shelve(ref)
    expect heap.stats().faults == faults
    for page, state in page_states(heap) {
      expect (state is :swapped) == (states[page] is :swapped or pages.has(page))
    }

    if rng.below(2) == 0 { heap.unroot(held.swap_remove(rng.below(held.size))) }
  }
}

test "the heir of a large object's spine doesn't take the pages of its parts to swap" {
  var heap = Heap.new(ram_pages: 16)
  heap.root(heap.allocate(words: 6))
  large = heap.allocate(words: 2000)
  heap.collect()
  blocks = rooted_blocks(edit heap, 4)
  heir = heap.allocate(words: 6)
  heap.root(heir)
  expect cell_of(heir) == cell_of(large) and heap.stats().resident_pages == 5

  heap.shelve(heir)
  expect heap.stats() is Stats { swap_outs: 1, empty_pages_offered: 0, .. }
  expect not_resident(heap, blocks).is_empty()
}
