// What the tests share: the objects that their cases are made of, checked steps, and a way to catch
// a panic.
import bookmark { Budget, Heap, OutOfMemory, Ref }
import runtime
import sim
import tasks

// A block takes a page, and holds its own number.
pub fn block(edit heap: Heap, number: Int = 0) -> Ref {
  ref = heap.allocate(refs: 2, words: 400)
  heap.set_word(ref, 0, u64(number))
  ref
}

pub fn list_of(edit heap: Heap, count: Int) -> List<Ref> {
  var blocks = List<Ref>()
  for number in 0..count {
    blocks.push(block(edit heap, number))
    if number > 0 { heap.set_ref(blocks[number - 1], 0, blocks[number]) }
  }

  blocks
}

pub fn ring_of(edit heap: Heap, count: Int) -> List<Ref> {
  blocks = list_of(edit heap, count)
  heap.set_ref(blocks[count - 1], 0, blocks[0])
  blocks
}

// Checks each block's number, and its link to the next.
pub fn check_blocks(edit heap: Heap, blocks: [Ref], after_last: Ref?) {
  for number, ref in blocks {
    expect heap.has(ref) and heap.get_word(ref, 0) == u64(number)
    expect heap.get_ref(ref, 0) == (blocks.get(number + 1) else after_last)
  }
}

// Swaps out everything but these objects' pages, and leaves RAM to spare.
pub fn keep_in_ram(edit heap: Heap, refs: [Ref]) {
  heap.set_ram_pages(1)
  _ = heap.shape(refs[0])
  heap.set_ram_pages(100)
  for ref in refs { _ = heap.shape(ref) }
}

// Takes a step, which has to use its whole budget unless it ends the pass.
pub fn step(edit heap: Heap, budget: Budget) -> Bool {
  before = heap.stats()
  is_under_way = heap.step(budget)
  faults = heap.stats().faults - before.faults
  expect if is_under_way { faults == budget } else { faults <= budget }
  expect heap.stats().pass_faults == before.pass_faults + faults
  is_under_way
}

pub fn finish_pass(edit heap: Heap, budget: Budget) {
  while step(edit heap, budget) {}
}

pub fn check_no_pass_due(edit heap: Heap) {
  before = heap.stats()
  expect not heap.step_if_due(1000)
  expect heap.stats() == before
}

// What a server does after each request.
pub fn pace(edit heap: Heap) {
  heap.collect_if_due()
  heap.step_if_due(8)
}

// Runs some work, and returns its panic's message if it has one.
pub fn panic_of(work: concurrent fn() fails OutOfMemory) -> Text? {
  sim.allow_panics(1)
  tasks.isolated(work) catch tasks.StopReport(_) { return runtime.last_stop()?.message }

  none
}
