import random
import ./test/helpers { block, panic_of }

// These let the tests in test/ look inside a heap.

pub fn cell_of(ref: Ref) -> Cell { Cell(ref.link.cell) }
pub fn word_for(ref: Ref) -> u64 { ref.link.encode() }
pub fn ref_from(link: Link) -> Ref { Ref { link } }
pub fn memory_of(heap: Heap) -> read Memory { heap.memory }
pub fn ledger_of(heap: Heap) -> read Ledger { heap.ledger }
pub fn limit_of(heap: Heap) -> PageCount { heap.heap_pages }

pub fn page_states(heap: Heap) -> List<memory.State> {
  List.filled_by(heap.memory.page_count(), page => heap.memory.state(page))
}

// Small regions make references cross between them, as they would in a large heap.
pub fn set_pages_per_region(edit heap: Heap, pages: Size) {
  heap.routine = RoutineCollector.new(pages)
}

test "a freed object isn't mistaken for the one that takes its cell, which starts blank" {
  var heap = Heap.new(ram_pages: 1)
  heap.collections = each(0, 0xffff_fffe)
  gone = heap.allocate(1, 1)
  heap.set_ref(gone, 0, gone)
  heap.set_word(gone, 0, 9)
  heap.collect_fully()
  heir = heap.allocate(1, 1)
  expect heir.link.cell == gone.link.cell and heap.has(heir) and not heap.has(gone)
  expect heap.get_ref(heir, 0) is none and heap.get_word(heir, 0) == 0
}

test "every slot of a large object is its own, at each size where the layout changes" {
  slots = each(511, 512, 1022, 1023, 511 * 509, 511 * 509 + 1)
  refs = each(0, slots / 3, slots)
  var heap = Heap.new(ram_pages: 8)
  large = heap.allocate(refs, slots - refs)
  expect heap.stats().faults == 0
  expect heap.shape(large) == Shape { refs, words: slots - refs }
  heap.root(large)
  targets = List.filled_by(refs, _ => heap.allocate())
  for index, target in targets { heap.set_ref(large, index, target) }
  for index in 0..slots - refs { heap.set_word(large, index, ~u64(index)) }

  heap.collect()
  expect heap.stats().collection_faults == 0
  heap.collect_fully()
  for index, target in targets {
    expect heap.get_ref(large, index) == target and heap.has(target)
  }

  for index in 0..slots - refs { expect heap.get_word(large, index) == ~u64(index) }

  heap.unroot(large)
  heap.collect_fully()
  expect heap.stats().objects == 0
}

test "a large table keeps its entries, whichever of its pages are away" (seed: Int) {
  var heap = Heap.new(ram_pages: 3), rng = random.new(seed), entries = Map<Int, Ref>()
  large = heap.allocate(refs: 2000)
  heap.root(large)
  for _ in 0..100 {
    index = rng.below(40) * 50
    entries[index] = heap.allocate(words: rng.below(1200))
    heap.set_ref(large, index, entries[index])
    heap.set_ram_pages(1 + rng.below(12))
    heap.collect()
    expect entries.all((_, entry) => heap.has(entry)) and heap.stats().collection_faults == 0
  }

  for index, entry in entries { expect heap.get_ref(large, index) == entry }
}

// The pages of an object and its parts, as its spines give them, wherever those are.
fn Heap.pages_under(self, cell: Address) -> List<Page> {
  header = Header.decode(@memory.peek(cell))
  var pages: List<Page> = [page_of(cell)]
  if not header.is_spine { return pages }
  for at in 1..=header.refs {
    pages.append(@pages_under(object.cell_in(@memory.peek(cell + at))))
  }

  pages
}

// Most of these sizes give a spine or a last part that shares a page with the others.
test "shelving sends just an object's pages, whatever sent some of them before" (seed: Int) {
  sizes: List<Size> = [5, 7, 7, 511 + 7, 3 * 511, 2000, 2000, 511 * 513, 511 * 512 + 7]
  var heap = Heap.new(2000, marking: each(Marking.all)), rng = random.new(seed), held = List<Ref>()
  for _ in 0..30 {
    held.push(heap.allocate(words: sizes[rng.below(sizes.size)]))
    heap.root(held[held.size - 1])
    ref = copy held[rng.below(held.size)]
    match rng.below(5) {
      0 => heap.set_ram_pages(1 + rng.below(2000))
      1 => _ = heap.get_word(ref, rng.below(heap.shape(ref).words))
      2 => heap.step(rng.below(2000))
      3 => heap.collect()
      else => {}
    }

    (pages, states) = (Set.of(heap.pages_under(ref.link.cell)), page_states(heap))
    faults = heap.stats().faults
    heap.shelve(ref)
    expect heap.stats().faults == faults
    for page, state in page_states(heap) {
      expect (state is :swapped) == (states[page] is :swapped or pages.has(page))
    }

    if rng.below(2) == 0 { heap.unroot(held.swap_remove(rng.below(held.size))) }
  }
}

test "an object that can't fit is refused, and loses the heap no room" {
  var heap = Heap.new(ram_pages: 2, heap_pages: 4)
  slots = each(1022, 1 << 56)
  message = {
    _ = heap.allocate(slots, slots)
    "it fit"
  } catch e {
    "{e}"
  }

  expect message == "the heap has no room within its limit, heap_pages = 4"
  expect heap.allocate(words: 3 * 511) succeeds
}

test "a large object's last part leaves the last page to its spine" {
  var heap = Heap.new(ram_pages: each(3, 1), heap_pages: 3)

  // This page has room for the last part. The first part and the spine need one each.
  _ = heap.allocate(words: 1)
  expect heap.allocate(words: 512) succeeds
}

// A large object, and some earlier ones whose pages may have room for its last part or its spines.
data Squeeze { earlier: List<Size>, slots: Size, ram_pages: PageCount }

fn Squeeze.draw(seed: Int) -> Squeeze {
  var rng = random.new(seed)
  sizes: List<Size> = [0, 1, 4, 5, 150, 200, 511]
  whole_parts = [1, 2, 150, 200, 508, 509, 510, 659, 709, 1018][rng.below(10)]
  Squeeze {
    earlier: List.filled_by(rng.below(10), _ => sizes[rng.below(sizes.size)]),
    slots: whole_parts * 511 + sizes[rng.below(sizes.size)],
    ram_pages: [1, 2, 4, 2000][rng.below(4)],
  }
}

fn Squeeze.heap(self, ram_pages: PageCount, heap_pages: PageCount) -> Heap {
  var heap = Heap.new(2000, heap_pages)
  for words in @earlier { _ = heap.allocate(words: words) }
  heap.set_ram_pages(ram_pages)
  heap
}

// How many pages they all take where nothing is short, and nothing is in swap.
fn Squeeze.pages(self) -> Int {
  var heap = @heap(2000, 2000)
  _ = heap.allocate(words: @slots)
  heap.stats().resident_pages
}

test "an object fits in a heap that has just enough pages, whichever are in swap" (seed: Int) {
  squeeze = Squeeze.draw(seed)
  var heap = squeeze.heap(squeeze.ram_pages, squeeze.pages() + each(0, 1))
  expect heap.shape(heap.allocate(words: squeeze.slots)).words == squeeze.slots
}

test "an object is refused by a heap that's a page short, which stays as it was" (seed: Int) {
  squeeze = Squeeze.draw(seed)
  var heap = squeeze.heap(squeeze.ram_pages, squeeze.pages())
  _ = block(edit heap)
  before = heap.stats()
  expect heap.allocate(words: squeeze.slots) fails OutOfMemory { .. }
  expect heap.stats() == before
}

test "short-lived objects never reach swap if collections run when they're due" {
  var heap = Heap.new(ram_pages: 8, marking: each(Marking.all))
  for _ in 0..400 {
    _ = heap.allocate(words: 127)
    heap.collect_if_due()
  }

  expect heap.stats() is Stats { collections: 50, swap_outs: 0, resident_pages: 2, .. }
}

test "more RAM doesn't make short-lived objects fill the heap" {
  var heap = Heap.new(ram_pages: each(4, 16, 17), heap_pages: 4)
  for _ in 0..400 {
    expect heap.allocate(words: 7) succeeds
    heap.collect_if_due()
  }
}

test "garbage in RAM never keeps a program refused, if it collects when that's due" (seed: Int) {
  var rng = random.new(seed)
  (kept, words) = (rng.below(40), rng.below(1200))
  heap_pages = kept + 4 + rng.below(10)
  var heap = Heap.new(heap_pages * (1 + rng.below(8)), heap_pages, each(Marking.all))
  for _ in 0..kept { heap.root(block(edit heap)) }
  for _ in 0..200 {
    _ = heap.allocate(words: words) catch OutOfMemory(_) {
      heap.collect_if_due()
      expect heap.allocate(words: words) succeeds
    }

    heap.collect_if_due()
  }

  // One refusal is worth one collection.
  collections = heap.stats().collections
  heap.collect_if_due()
  expect heap.stats().collections == collections
}
