// When collections and passes come due, and that running them then keeps a heap small.
import bookmark { Heap, Marking, OutOfMemory, Stats }
import random
import ./helpers { block, check_no_pass_due, finish_pass, list_of, pace }

test "short-lived objects never reach swap if collections run when they're due" {
  var heap = Heap.new(ram_pages: 8, marking: each(Marking.all))
  for _ in 0..400 {
    _ = heap.allocate(words: 127)
    heap.collect_if_due()
  }

  expect heap.stats() is Stats { collections: 50, swap_outs: 0, resident_pages: 2, .. }
}

test "more RAM doesn't make short-lived objects fill the heap" {
  var heap = Heap.new(ram_pages: each(4, 16, 17), heap_pages: 4)
  for _ in 0..400 {
    expect heap.allocate(words: 7) succeeds
    heap.collect_if_due()
  }
}

test "a pass is due when swap is as large as RAM, and then whenever it has doubled" {
  var heap = Heap.new(ram_pages: 4), ran_after = List<Int>()
  for number in 1..=20 {
    heap.root(block(edit heap, number))
    expect not heap.step_if_due(1000)
    if heap.stats().passes > ran_after.size { ran_after.push(number) }
  }

  expect ran_after == [8, 12, 20] and heap.stats().passes == 3
}

test "swap has to double from what a full collection left there too" {
  var heap = Heap.new(ram_pages: 4)
  heap.root(list_of(edit heap, 14)[0])
  heap.collect_fully()
  for number in 0..10 {
    check_no_pass_due(edit heap)
    _ = block(edit heap, number)
  }

  expect heap.step_if_due(0)
}

test "a pass doesn't change when a collection is due" {
  var heap = Heap.new(ram_pages: 8, heap_pages: 8)
  (blocks, is_refused) = (each(1, 2), each(true, false))
  _ = list_of(edit heap, blocks)
  if is_refused {
    expect heap.allocate(words: 7 * 511) fails OutOfMemory { .. }
  }

  finish_pass(edit heap, 1)
  heap.collect_if_due()
  expect heap.stats().collections == Int(blocks == 2 or is_refused)
}

test "what's due follows the RAM" {
  var heap = Heap.new(ram_pages: 4)
  for _ in 0..8 { heap.root(block(edit heap)) }
  heap.set_ram_pages(33)
  pace(edit heap)
  expect heap.stats() is Stats { collections: 0, passes: 0, faults: 0, swapped_pages: 4, .. }
  heap.set_ram_pages(32)
  pace(edit heap)
  expect heap.stats() is Stats { collections: 1, passes: 0, faults: 0, .. }
  heap.set_ram_pages(4)
  pace(edit heap)
  expect heap.stats() is Stats { collections: 1, passes: 1, faults: 4, .. }
}

fn pages_of(heap: Heap) -> Int { heap.stats().resident_pages + heap.stats().swapped_pages }

test "paced steps keep a queue small, though its dead nodes have reached swap" {
  var heap = Heap.new(ram_pages: 16)
  var newest = heap.allocate(refs: 1, words: 6)
  heap.root(newest)
  for number in 2..=1_000_000 {
    node = heap.allocate(refs: 1, words: 6)
    heap.set_ref(newest, 0, node)
    heap.root(node)
    heap.unroot(replace(edit newest, node))
    if number > 2000 {
      heap.collect_if_due()
      heap.step_if_due(2)
    }

    expect pages_of(heap) <= 64
  }
}

test "paced steps keep a cache small, and its entries right" {
  var heap = Heap.new(ram_pages: 64), rng = random.new(1), numbers = List.filled(4000, 0)
  entries = heap.allocate(refs: 4000)
  heap.root(entries)
  for number in 0..404_000 {
    index = if number < 4000 { number } else { rng.below(4000) }
    entry = heap.allocate(words: 31)
    heap.set_word(entry, 30, u64(number))
    heap.set_ref(entries, index, entry)
    numbers[index] = number
    heap.collect_if_due()
    heap.step_if_due(8)
    expect pages_of(heap) <= 2000
  }

  for index, number in numbers {
    entry = heap.get_ref(entries, index) else panic("every entry is filled in")
    expect heap.get_word(entry, 30) == u64(number)
  }
}
