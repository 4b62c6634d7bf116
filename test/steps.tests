// Steps and passes, as a caller sees them.
import bookmark { Heap, Stats }
import ./helpers {
  block, check_blocks, check_no_pass_due, finish_pass, list_of, panic_of, ring_of, step,
}

fn is_emptied_by_one_pass(heap: Heap) -> Bool {
  heap.stats() is Stats { objects: 0, swapped_pages: 0, passes: 1, collections: 0, .. }
}

test "a pass frees a dead ring, a few faults at a time" {
  (ram_pages, budget) = each((4, 10), (1, 1), (4, Int.max_value()))
  var heap = Heap.new(ram_pages)
  _ = ring_of(edit heap, 100)
  before = heap.stats()
  expect before.swapped_pages == 100 - ram_pages
  expect heap.step(0)
  expect Stats { ..heap.stats(), objects: 100 } == before

  finish_pass(edit heap, budget)
  expect 96 <= heap.stats().pass_faults <= 200 and is_emptied_by_one_pass(heap)
}

test "a pass frees a dead object with two levels of spines" {
  (ram_pages, budget) = each((4, 10), (1, 1))
  var heap = Heap.new(ram_pages)
  _ = heap.allocate(words: 300_000)
  finish_pass(edit heap, budget)
  expect is_emptied_by_one_pass(heap)
}

test "a pass that needs no fault is over in one step" {
  var heap = Heap.new(ram_pages: 4)
  _ = list_of(edit heap, each(0, 4))
  expect not heap.step(0)
  expect is_emptied_by_one_pass(heap)
}

test "a link may move to an object that's been scanned, after any step" {
  var paused = Heap.new(ram_pages: 4), is_under_way = true
  blocks = list_of(edit paused, 100)
  paused.root(blocks[0])
  while is_under_way {
    is_under_way = step(edit paused, 1)
    var heap = copy paused
    heap.set_ref(blocks[0], 1, blocks[99])
    heap.set_ref(blocks[98], 0, none)
    added = block(edit heap, 100)
    heap.set_ref(blocks[99], 0, added)
    finish_pass(edit heap, 1)

    expect heap.stats().objects == 101
    check_blocks(edit heap, blocks[..99], none)
    expect heap.get_ref(blocks[0], 1) == blocks[99] and heap.get_word(blocks[99], 0) == 99
    expect heap.get_ref(blocks[99], 0) == added and heap.get_word(added, 0) == 100
  }
}

test "garbage may be rooted again for as long as the heap says that it's there" {
  var paused = Heap.new(ram_pages: 4), is_under_way = true, answers = Set<Bool>()
  blocks = list_of(edit paused, 100)
  paused.root(blocks[0])
  ring = ring_of(edit paused, 100)
  while is_under_way {
    is_under_way = step(edit paused, 1)
    var heap = copy paused
    is_there = heap.has(ring[49])
    answers.add(is_there)
    if is_there { heap.root(ring[49]) }
    if is_under_way { finish_pass(edit heap, 1) }

    expect heap.stats().objects == if is_there { 200 } else { 100 }
    check_blocks(edit heap, blocks, none)
    if is_there {
      check_blocks(edit heap, ring, ring[0])
    } else {
      _ = list_of(edit heap, 100)
      expect not ring.any(ref => heap.has(ref))
    }
  }

  expect answers.size == 2
}

test "a cell that a step frees isn't mistaken for its heir, even before the pass ends" {
  var heap = Heap.new(ram_pages: 4, heap_pages: 20)
  dead = list_of(edit heap, 20)
  expect heap.step(10)
  if each(true, false) { heap.collect_fully() }
  heirs = list_of(edit heap, 8)
  expect heirs.all(ref => heap.has(ref)) and not dead.any(ref => heap.has(ref))
}

test "garbage that's gone counts as an object until the page that bookmarked it returns" {
  var heap = Heap.new(ram_pages: 1)
  blocks = list_of(edit heap, 2)
  _ = heap.shape(blocks[1])
  expect heap.step(0)
  heap.collect()
  expect not heap.has(blocks[1]) and heap.stats().objects == 2
  expect not heap.step(1)
  expect heap.stats().objects == 0
}

type Use = nothing | read_word | write_ref | link_to | root | count_bookmarks | shelve

test "using garbage that's gone fails as it would if it had been freed" {
  use = each(Use.all)
  message = panic_of(() => {
    var heap = Heap.new(ram_pages: 1)
    gone = ring_of(edit heap, 3)[0]
    heap.step(0)
    match use {
      :nothing => {}
      :read_word => _ = heap.get_word(gone, 0)
      :write_ref => heap.set_ref(gone, 0, none)
      :link_to => heap.set_ref(heap.allocate(refs: 1), 0, gone)
      :root => heap.root(gone)
      :count_bookmarks => _ = heap.bookmarks(gone)
      :shelve => heap.shelve(gone)
    }
  })

  expect (message is none) == (use is :nothing)
}

test "a pass outlasts a routine collection, and a full one cancels it" {
  var heap = Heap.new(ram_pages: 4)
  _ = ring_of(edit heap, 100)
  expect step(edit heap, 10)
  faults = heap.stats().faults
  heap.collect()
  expect heap.stats().faults == faults
  expect step(edit heap, 10)

  heap.collect_fully()
  expect heap.stats() is Stats { objects: 0, collections: 2, passes: 0, pass_faults: 20, .. }
  check_no_pass_due(edit heap)
}

test "a program that keeps growing can't make a pass longer" {
  var heap = Heap.new(ram_pages: 1)
  blocks = list_of(edit heap, 10)
  heap.root(blocks[0])
  var last = copy blocks[9]
  while step(edit heap, 1) {
    expect heap.stats().pass_faults < 10
    more = list_of(edit heap, 3)
    heap.set_ref(replace(edit last, more[2]), 0, more[0])
  }
}

test "neither kind of step does anything on an ordinary heap" {
  var heap = Heap.new(ram_pages: 4, marking: :ordinary)
  ring = ring_of(edit heap, 100)
  before = heap.stats()
  expect not heap.step(each(0, 1000))
  check_no_pass_due(edit heap)
  expect heap.stats() == before and ring.all(ref => heap.has(ref))
}

test "a full collection frees what the pass that it cancels had reached" {
  var heap = Heap.new(ram_pages: 4)
  blocks = list_of(edit heap, 10)
  heap.root(blocks[0])
  expect step(edit heap, 3)
  heap.unroot(blocks[0])
  heap.collect_fully()
  expect heap.stats() is Stats { objects: 0, swapped_pages: 0, passes: 0, pass_faults: 3, .. }
}

test "a pass keeps what's made while it runs, but not garbage that's read or written" {
  var heap = Heap.new(ram_pages: 4)
  heap.root(list_of(edit heap, 10)[0])
  garbage = block(edit heap)
  expect step(edit heap, 1)
  heap.set_word(garbage, 0, 7)
  expect heap.get_word(garbage, 0) == 7
  new = block(edit heap)
  expect not step(edit heap, 1000)
  expect not heap.has(garbage) and heap.has(new) and heap.stats().objects == 11

  expect not step(edit heap, 1000)
  expect not heap.has(new) and heap.stats().objects == 10
}
