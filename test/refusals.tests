// What a refusal makes due, as a caller sees it.
import bookmark { Heap, OutOfMemory, Ref, Stats }
import random
import ./helpers { block, pace }

test "a server that's asked for what could never fit stays out of its swap" {
  var asked = Heap.new(ram_pages: 8192), head: Ref? = none
  for _ in 0..1 << 20 {
    node = asked.allocate(refs: 1, words: 6)
    asked.set_ref(node, 0, replace(edit head, node))
  }

  asked.root(head else panic("the list isn't empty"))
  asked.collect_fully()
  before = asked.stats()
  var unasked = copy asked
  for request in 0..100_000 {
    _ = unasked.allocate(words: 31)
    pace(edit unasked)
    _ = asked.allocate(words: 31)
    if request % 1000 == 0 {
      expect asked.allocate(words: 1 << 40) fails OutOfMemory { .. }
    }

    pace(edit asked)
  }

  after = asked.stats()
  expect after == unasked.stats() and after.collections == before.collections + 3
  expect after.passes == 0 and after.faults == before.faults
}

test "a refusal counts only if the object would fit in a new heap" {
  var heap = Heap.new(ram_pages: 1, heap_pages: 5)
  for number in 0..2 { heap.root(block(edit heap, number)) }
  heap.collect_fully()
  before = heap.stats()
  expect heap.allocate(words: 2045) fails OutOfMemory { heap_pages: 5 }
  pace(edit heap)
  expect heap.stats() == before

  expect heap.allocate(words: 2044) fails OutOfMemory { heap_pages: 5 }
  expect heap.allocate(words: 2045) fails OutOfMemory { heap_pages: 5 }
  pace(edit heap)
  expect heap.stats() is Stats { collections: 2, passes: 1, .. }
}

// The sizes are near what the limit allows, where it matters which spines and parts share a page.
test "a refusal changes what's due just if a new heap would accept the object" (seed: Int) {
  var rng = random.new(seed)
  for _ in 0..20 {
    heap_pages = [1, 4, 509, 513][rng.below(4)] + rng.below(4)
    slots = 511 * max(0, heap_pages - rng.below(5)) + [0, 1, 4, 5, 7, 300][rng.below(6)]
    refs = rng.below(slots + 1)
    var heap = Heap.new(max(1, heap_pages - 1), heap_pages), new = copy heap
    could_fit = (some(new.allocate(refs, slots - refs)) catch OutOfMemory(_) { none }) is not none
    for number in 0..heap_pages { heap.root(block(edit heap, number)) }
    heap.collect_fully()

    was_due = rng.below(4) == 0
    if was_due { expect block(edit heap, 0) fails OutOfMemory { .. } }
    expect heap.allocate(refs, slots - refs) fails OutOfMemory { .. }
    heap.collect_if_due()
    heap.step_if_due(Int.max_value())
    expect heap.stats().collections == 1 + Int(could_fit or was_due)
    expect heap.stats().passes == Int((could_fit or was_due) and heap_pages > 1)
  }
}
