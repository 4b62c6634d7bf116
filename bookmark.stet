// A garbage-collected heap on simulated paged memory, which collects without reading swap.

pub module

import ./heap/cell_set { Cell }
import ./heap/collector { Collector }
import ./heap/ledger { Ledger }
import ./heap/memory { Address, Memory, Page, offset_of, page_of }
import ./heap/object { Header, Link, SlotCount, Stamp, initialize, max_slots, null, slots_per_part }
import ./heap/routine { RoutineCollector }
import ./heap/space { CellSize, cell_size_for }
import ./heap/tally { Tally }

// Only the test for a stale reference looks at a page without using it, so no fault goes uncounted.
claim never uses Memory.peek except [Heap.has]

pub const page_bytes = memory.page_words * 8

// From one page to 32 GiB of them, which is as far as a reference reaches.
pub type PageCount = memory.PageCount

// Either `:bookmarking`, or `:ordinary` for a heap to compare it with.
pub type Marking = ledger.Marking

// Refers to an object. Nothing ties it to one heap, so use it only with the one that it came from.
pub type Ref { link: Link }

Ref is Equal

// How many references an object has, and how many 64-bit words of data.
pub data Shape { refs: Size, words: Size }

pub data OutOfMemory { heap_pages: PageCount }

OutOfMemory is Shown {
  fn text(self) -> Text {
    "the heap has no room within its limit, heap_pages = {@heap_pages}"
  }
}

pub data Stats {
  // The pages that were read back from swap, and those that were written to it.
  faults: Int,
  swap_outs: Int,

  // The warnings that were answered with an empty page, so that nothing was written.
  empty_pages_offered: Int,

  // The collections so far, and how many of the faults were theirs.
  collections: Int,
  collection_faults: Int,

  // The objects that haven't been freed, and where their pages are now. An object that's
  // larger than a page counts once more for each of its parts.
  objects: Int,
  resident_pages: Int,
  swapped_pages: Int,
}

pub type Heap {
  heap_pages: PageCount,
  memory: Memory,
  ledger: Ledger,
  collector: Collector,
  routine: RoutineCollector,
  roots: Tally,
  collections: Size = 0,
  collection_faults: Int = 0,
  words_since_collection: Int = 0,
}

// Makes a heap that can grow to `heap_pages`, of which `ram_pages` fit in RAM at once.
pub fn Heap.new(
  ram_pages: PageCount,
  heap_pages: PageCount = memory.max_pages,
  marking: Marking = :bookmarking,
) -> Heap {
  Heap {
    heap_pages,
    memory: Memory.new(ram_pages),
    ledger: Ledger.new(marking),
    collector: Collector.new(),
    routine: RoutineCollector.new(),
    roots: Tally.new(),
  }
}

// Makes an object whose references are none and whose words are 0. It never collects, and it
// reads swap only if the heap is at its limit and the last room is there.
pub fn Heap.allocate(edit self, refs: Size = 0, words: Size = 0) -> Ref fails OutOfMemory {
  // allow(may-not-terminate): a part is smaller than its whole, and three spines cover the largest heap.
  if refs + words > max_slots { return @allocate_in_parts(refs, words) }
  @allocate_cell(SlotCount(refs), SlotCount(words), is_spine: false)
}

// Whether an object is still there. Every other call panics if it's given one that isn't. This
// looks from outside the simulation, so it causes no fault.
pub fn Heap.has(self, ref: Ref) -> Bool {
  cell = Cell(ref.link.cell)
  @ledger.space.live.has(cell) and Header.decode(@memory.peek(cell)).stamp == ref.link.stamp
}

// These five use the object's page, as a program would, so even a read may swap pages in and out.
// An index outside the object's shape is a panic.

pub fn Heap.shape(edit self, ref: Ref) -> Shape {
  cell = @cell_of(ref)
  @shape_at(cell, @header(cell))
}

pub fn Heap.get_ref(edit self, ref: Ref, index: Int) -> Ref? {
  Ref { link: try Link.decode(@load(@ref_slot(ref, index))) }
}

pub fn Heap.set_ref(edit self, ref: Ref, index: Int, target: Ref?) {
  require if target is some(to) { @has(to) } else { true }

  slot = @ref_slot(ref, index)
  link = target.map(to => to.link)
  @ledger.note_write(page_of(slot), Link.decode(@load(slot)), link)
  @store(slot, link.map(to => to.encode()) else null)
}

pub fn Heap.get_word(edit self, ref: Ref, index: Int) -> u64 { @load(@word_slot(ref, index)) }

pub fn Heap.set_word(edit self, ref: Ref, index: Int, word: u64) {
  @store(@word_slot(ref, index), word)
}

// Keeps an object alive, with all that it leads to, until it's been unrooted as many times.
pub fn Heap.root(edit self, ref: Ref) { @roots.increment(@cell_of(ref)) }

pub fn Heap.unroot(edit self, ref: Ref) {
  cell = @cell_of(ref)
  if @roots.count(cell) == 0 { panic("this object isn't a root") }
  @roots.decrement(cell)
}

// A routine collection, which touches no swapped-out page. It frees each resident object that
// neither a root nor a swapped-out page leads to. With `:ordinary` marking, it's a full collection
// instead.
pub fn Heap.collect(edit self) {
  // No page comes or goes, and no word of the heap changes, so no object moves.
  tested claim if old @ledger.marking is :bookmarking { @memory.is_undisturbed_since(old @memory) }

  if @ledger.marking is :ordinary { return @collect_fully() }
  @routine.collect(edit @memory, edit @ledger, @roots.counted)
  @count_collection()
}

// Calls `collect` if a quarter of the RAM has been allocated since the last collection. It's cheap
// otherwise, so call it wherever all that you need is rooted, such as between requests.
pub fn Heap.collect_if_due(edit self) {
  if @words_since_collection >= @memory.ram_pages * memory.page_words / 4 { @collect() }
}

// Frees every object that no root leads to. This may read the whole heap back from swap.
pub fn Heap.collect_fully(edit self) {
  faults_before = @memory.traffic.faults
  @collector.collect_all(edit @memory, edit @ledger, @roots.counted)
  @collection_faults += @memory.traffic.faults - faults_before
  @count_collection()
}

// Simulates other programs taking RAM or giving it back.
pub fn Heap.set_ram_pages(edit self, ram_pages: PageCount) {
  @memory.resize(ram_pages, edit @ledger)
}

// Whether the page with an object's header is in RAM. Asking causes no fault.
pub fn Heap.is_resident(self, ref: Ref) -> Bool { @memory.is_resident(page_of(@cell_of(ref))) }

// How many references to an object are on swapped-out pages, other than its own.
pub fn Heap.bookmarks(self, ref: Ref) -> Int { @ledger.bookmarks(@cell_of(ref), @memory) }

pub fn Heap.stats(self) -> Stats {
  Stats {
    faults: @memory.traffic.faults,
    swap_outs: @memory.traffic.swap_outs,
    empty_pages_offered: @memory.traffic.offers_taken,
    collections: @collections,
    collection_faults: @collection_faults,
    objects: @ledger.space.object_count,
    resident_pages: @memory.frames.size,
    swapped_pages: @memory.swapped_pages,
  }
}

fn Heap.count_collection(edit self) {
  @collections += 1
  @words_since_collection = 0
}

fn Heap.allocate_cell(edit self, refs: SlotCount, words: SlotCount, is_spine: Bool) -> Ref {
  size = cell_size_for(CellSize(1 + refs + words))
  page = @page_with_room(size)
  @touch(page)
  cell = @ledger.space.take_cell(page, size)
  @words_since_collection += size

  // A cell is only reused after a collection, so their count tells its objects apart.
  stamp = Stamp(u32(1 + @collections % 0xffff_ffff))
  initialize(edit @memory.words_of(page), cell, Header { stamp, refs, words, is_spine })
  Ref { link: Link { cell: u32(cell), stamp } }
}

fn Heap.allocate_in_parts(edit self, refs: Size, words: Size) -> Ref fails OutOfMemory {
  // What plainly can't fit is refused here, before its parts push everything else out of RAM.
  slots = refs + words
  pages_left = @ledger.space.unused_pages() + @heap_pages - @memory.page_count()
  if slots / max_slots > pages_left { fail OutOfMemory { heap_pages: @heap_pages } }

  // The spine comes last, or its own parts could push it out to swap before it was filled in.
  part_slots = slots_per_part(slots)
  var parts = List<Ref>()
  for index in 0..slots.ceil_div(part_slots) {
    size = min(part_slots, slots - index * part_slots)
    part_refs = (refs - index * part_slots).clamp(0, size)
    parts.push(@allocate(part_refs, size - part_refs))
  }

  spine = @allocate_cell(SlotCount(parts.size), 2, is_spine: true)
  first_slot = Int(spine.link.cell) + 1
  for index, part in parts {
    @ledger.note_write(page_of(first_slot), none, part.link)
    @store(first_slot + index, part.link.encode())
  }

  @store(first_slot + parts.size, u64(refs))
  @store(first_slot + parts.size + 1, u64(words))
  spine
}

fn Heap.page_with_room(edit self, size: CellSize) -> Page {
  if @ledger.space.page_with_room(size) is some(page) { return page }
  if @memory.page_count() < @heap_pages { return @add_page() }
  @ledger.space.swapped_page_with_room(size) else fail OutOfMemory { heap_pages: @heap_pages }
}

fn Heap.add_page(edit self) -> Page {
  @memory.add_page()
  @ledger.add_page()
  @collector.add_page()
  @roots.add_page()
  @memory.page_count() - 1
}

fn Heap.cell_of(self, ref: Ref) -> Cell {
  if not @has(ref) { panic("this object has been collected") }
  Cell(ref.link.cell)
}

fn Heap.ref_slot(edit self, ref: Ref, index: Int) -> Address {
  cell = @cell_of(ref)
  header = @header(cell)
  if not 0 <= index < @shape_at(cell, header).refs { panic("the object has no such reference") }
  @slot_address(cell, header, index)
}

fn Heap.word_slot(edit self, ref: Ref, index: Int) -> Address {
  cell = @cell_of(ref)
  header = @header(cell)
  shape = @shape_at(cell, header)
  if not 0 <= index < shape.words { panic("the object has no such word") }
  @slot_address(cell, header, shape.refs + index)
}

fn Heap.shape_at(edit self, cell: Address, header: Header) -> Shape {
  if not header.is_spine { return Shape { refs: header.refs, words: header.words } }
  at = cell + 1 + header.refs
  Shape { refs: Size(@load(at)), words: Size(@load(at + 1)) }
}

fn Heap.slot_address(
  edit self,
  object_cell: Address,
  object_header: Header,
  object_slot: Size,
) -> Address {
  var cell = object_cell, header = object_header, slot = object_slot
  while header.is_spine {
    shape = @shape_at(cell, header)
    part_slots = slots_per_part(shape.refs + shape.words)
    part = Link.decode(@load(cell + 1 + slot / part_slots)) else panic("a spine has all its parts")
    cell = part.cell
    header = @header(cell)
    slot %= part_slots
  }

  cell + 1 + slot
}

fn Heap.header(edit self, cell: Address) -> Header { Header.decode(@load(cell)) }

fn Heap.load(edit self, address: Address) -> u64 {
  @touch(page_of(address))
  @memory.words_of(page_of(address))[offset_of(address)]
}

fn Heap.store(edit self, address: Address, word: u64) {
  @touch(page_of(address))
  @memory.words_of(page_of(address))[offset_of(address)] = word
}

fn Heap.touch(edit self, page: Page) {
  // Making room sends nothing to swap while there's an empty page.
  tested claim if (old @ledger).space.empty_page() is not none {
    every at in 0..@memory.page_count() {
      @memory.state(at) is not :swapped or (old @memory).state(at) is :swapped
    }
  }

  @memory.touch(page, edit @ledger)
}
