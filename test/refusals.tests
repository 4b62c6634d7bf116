// When an object is refused, and what that makes due.
import bookmark { Heap, Marking, OutOfMemory, PageCount, Ref, Stats }
import random
import ./helpers { block, check_no_pass_due, list_of, pace, ring_of }

test "an object that can't fit is refused, and loses the heap no room" {
  var heap = Heap.new(ram_pages: 2, heap_pages: 4)
  slots = each(1022, 1 << 56)
  message = {
    _ = heap.allocate(slots, slots)
    "it fit"
  } catch e {
    "{e}"
  }

  expect message == "the heap has no room within its limit, heap_pages = 4"
  expect heap.allocate(words: 3 * 511) succeeds
}

test "a large object's last part leaves the last page to its spine" {
  var heap = Heap.new(ram_pages: each(3, 1), heap_pages: 3)

  // This page has room for the last part. The first part and the spine need one each.
  _ = heap.allocate(words: 1)
  expect heap.allocate(words: 512) succeeds
}

// A large object, and some earlier ones whose pages may have room for its last part or its spines.
data Squeeze { earlier: List<Size>, slots: Size, ram_pages: PageCount }

fn Squeeze.draw(seed: Int) -> Squeeze {
  var rng = random.new(seed)
  sizes: List<Size> = [0, 1, 4, 5, 150, 200, 511]
  whole_parts = [1, 2, 150, 200, 508, 509, 510, 659, 709, 1018][rng.below(10)]
  Squeeze {
    earlier: List.filled_by(rng.below(10), _ => sizes[rng.below(sizes.size)]),
    slots: whole_parts * 511 + sizes[rng.below(sizes.size)],
    ram_pages: [1, 2, 4, 2000][rng.below(4)],
  }
}

fn Squeeze.heap(self, ram_pages: PageCount, heap_pages: PageCount) -> Heap {
  var heap = Heap.new(2000, heap_pages)
  for words in @earlier { _ = heap.allocate(words: words) }
  heap.set_ram_pages(ram_pages)
  heap
}

// How many pages they all take where nothing is short, and nothing is in swap.
fn Squeeze.pages(self) -> Int {
  var heap = @heap(2000, 2000)
  _ = heap.allocate(words: @slots)
  heap.stats().resident_pages
}

test "an object fits in a heap that has just enough pages, whichever are in swap" (seed: Int) {
  squeeze = Squeeze.draw(seed)
  var heap = squeeze.heap(squeeze.ram_pages, squeeze.pages() + each(0, 1))
  expect heap.shape(heap.allocate(words: squeeze.slots)).words == squeeze.slots
}

test "an object is refused by a heap that's a page short, which stays as it was" (seed: Int) {
  squeeze = Squeeze.draw(seed)
  var heap = squeeze.heap(squeeze.ram_pages, squeeze.pages())
  _ = block(edit heap)
  before = heap.stats()
  expect heap.allocate(words: squeeze.slots) fails OutOfMemory { .. }
  expect heap.stats() == before
}

test "garbage in RAM never keeps a program refused, if it collects when that's due" (seed: Int) {
  var rng = random.new(seed)
  (kept, words) = (rng.below(40), rng.below(1200))
  heap_pages = kept + 4 + rng.below(10)
  var heap = Heap.new(heap_pages * (1 + rng.below(8)), heap_pages, each(Marking.all))
  for _ in 0..kept { heap.root(block(edit heap)) }
  for _ in 0..200 {
    _ = heap.allocate(words: words) catch OutOfMemory(_) {
      heap.collect_if_due()
      expect heap.allocate(words: words) succeeds
    }

    heap.collect_if_due()
  }

  // One refusal is worth one collection.
  collections = heap.stats().collections
  heap.collect_if_due()
  expect heap.stats().collections == collections
}

test "a refusal makes a pass due, which makes room" {
  var heap = Heap.new(ram_pages: 8, heap_pages: 10)
  _ = ring_of(edit heap, 10)
  check_no_pass_due(edit heap)
  expect block(edit heap, 10) fails OutOfMemory { .. }

  // A routine collection can't make room here, and leaves the pass due.
  collects = each(true, false)
  if collects { heap.collect_if_due() }
  while heap.step_if_due(1) {}
  expect heap.stats() is Stats { objects: 0, swapped_pages: 0, passes: 1, .. }
  expect heap.stats().collections == Int(collects)
  expect block(edit heap, 10) succeeds
}

test "a refusal is answered by the next pass or full collection to begin, once swap has a page" {
  var heap = Heap.new(ram_pages: 10, heap_pages: 10)
  heap.root(list_of(edit heap, 10)[0])
  expect heap.allocate(words: each(400, 4000)) fails OutOfMemory { .. }
  check_no_pass_due(edit heap)
  heap.set_ram_pages(8)
  expect heap.step_if_due(0)

  expect block(edit heap, 10) fails OutOfMemory { .. }
  is_canceled = each(true, false)
  if is_canceled { heap.collect_fully() }
  for _ in 0..3 { heap.step_if_due(1000) }
  expect heap.stats().passes == if is_canceled { 0 } else { 2 }
}

test "a server that's asked for what could never fit stays out of its swap" {
  var asked = Heap.new(ram_pages: 8192), head: Ref? = none
  for _ in 0..1 << 20 {
    node = asked.allocate(refs: 1, words: 6)
    asked.set_ref(node, 0, replace(edit head, node))
  }

  asked.root(head else panic("the list isn't empty"))
  asked.collect_fully()
  before = asked.stats()
  var unasked = copy asked
  for request in 0..100_000 {
    _ = unasked.allocate(words: 31)
    pace(edit unasked)
    _ = asked.allocate(words: 31)
    if request % 1000 == 0 {
      expect asked.allocate(words: 1 << 40) fails OutOfMemory { .. }
    }

    pace(edit asked)
  }

  after = asked.stats()
  expect after == unasked.stats() and after.collections == before.collections + 3
  expect after.passes == 0 and after.faults == before.faults
}

test "a refusal counts only if the object would fit in a new heap" {
  var heap = Heap.new(ram_pages: 1, heap_pages: 5)
  for number in 0..2 { heap.root(block(edit heap, number)) }
  heap.collect_fully()
  before = heap.stats()
  expect heap.allocate(words: 2045) fails OutOfMemory { heap_pages: 5 }
  pace(edit heap)
  expect heap.stats() == before

  expect heap.allocate(words: 2044) fails OutOfMemory { heap_pages: 5 }
  expect heap.allocate(words: 2045) fails OutOfMemory { heap_pages: 5 }
  pace(edit heap)
  expect heap.stats() is Stats { collections: 2, passes: 1, .. }
}

// The sizes are near what the limit allows, where it matters which spines and parts share a page.
test "a refusal changes what's due just if a new heap would accept the object" (seed: Int) {
  var rng = random.new(seed)
  for _ in 0..20 {
    heap_pages = [1, 4, 509, 513][rng.below(4)] + rng.below(4)
    slots = 511 * max(0, heap_pages - rng.below(5)) + [0, 1, 4, 5, 7, 300][rng.below(6)]
    refs = rng.below(slots + 1)
    var heap = Heap.new(max(1, heap_pages - 1), heap_pages), new = copy heap
    could_fit = (some(new.allocate(refs, slots - refs)) catch OutOfMemory(_) { none }) is not none
    for number in 0..heap_pages { heap.root(block(edit heap, number)) }
    heap.collect_fully()

    was_due = rng.below(4) == 0
    if was_due { expect block(edit heap, 0) fails OutOfMemory { .. } }
    expect heap.allocate(refs, slots - refs) fails OutOfMemory { .. }
    heap.collect_if_due()
    heap.step_if_due(Int.max_value())
    expect heap.stats().collections == 1 + Int(could_fit or was_due)
    expect heap.stats().passes == Int((could_fit or was_due) and heap_pages > 1)
  }
}

test "objects with nothing in them fill a page, whose room is only for their own size" {
  var heap = Heap.new(ram_pages: 1, heap_pages: 1)
  objects = List.filled_by(256, _ => heap.allocate())
  for ref in objects { heap.root(ref) }
  expect heap.allocate() fails OutOfMemory { .. }

  heap.unroot(objects[100])
  heap.collect_if_due()
  expect heap.stats().objects == 255
  expect heap.allocate(words: 2) fails OutOfMemory { .. }
  expect heap.allocate(words: 1) succeeds
  expect heap.allocate() fails OutOfMemory { .. }
}
