// The objects that the tickets' cases are made of.
import bookmark { Heap, Ref }

// A block takes a page, and holds its own number.
pub fn block(edit heap: Heap, number: Int) -> Ref {
  ref = heap.allocate(refs: 2, words: 400)
  heap.set_word(ref, 0, u64(number))
  ref
}

pub fn list_of(edit heap: Heap, count: Int) -> List<Ref> {
  var blocks = List<Ref>()
  for number in 0..count {
    blocks.push(block(edit heap, number))
    if number > 0 { heap.set_ref(blocks[number - 1], 0, blocks[number]) }
  }

  blocks
}

pub fn ring_of(edit heap: Heap, count: Int) -> List<Ref> {
  blocks = list_of(edit heap, count)
  heap.set_ref(blocks[count - 1], 0, blocks[0])
  blocks
}

// Checks each block's number, and its link to the next.
pub fn check_blocks(edit heap: Heap, blocks: [Ref], after_last: Ref?) {
  for number, ref in blocks {
    expect heap.has(ref) and heap.get_word(ref, 0) == u64(number)
    expect heap.get_ref(ref, 0) == (blocks.get(number + 1) else after_last)
  }
}

// What a server does after each request.
pub fn pace(edit heap: Heap) {
  heap.collect_if_due()
  heap.step_if_due(8)
}
