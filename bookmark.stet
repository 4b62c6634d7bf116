// A garbage-collected heap on simulated paged memory, which collects without reading swap.

pub module

import ./heap/cell_set { Cell, no_bits }
import ./heap/collector { Collector }
import ./heap/ledger { Ledger }
import ./heap/links
import ./heap/memory { Address, Memory, Page, page_of }
import ./heap/mutator
import ./heap/object {
  Header, Link, SlotCount, Stamp, large_part, max_parts, max_slots, medium_part, null,
  slots_per_part, small_part,
}
import ./heap/pacing { Pacing }
import ./heap/routine { RoutineCollector }
import ./heap/space { CellSize, ObjectSize, cell_size_for }
import ./heap/roots { Roots }

// Only the test for a stale reference looks at a page without using it, so no fault goes uncounted.
claim never uses Memory.peek except [Heap.has]

// Only a collection or a step frees an object, and the ledger checks its count first.
claim never uses Ledger.free except [Heap.collect, Heap.collect_fully, Heap.step]
claim never uses space.Space.free except [Ledger.free]

pub const page_bytes = memory.page_words * 8

// From one page to 32 GiB of them, which is as far as a reference reaches.
pub type PageCount = memory.PageCount

// Either `:bookmarking`, or `:ordinary` for a heap to compare it with.
pub type Marking = ledger.Marking

// How many page faults a step may cause, which is zero or more.
pub type Budget = collector.Budget

// Refers to an object. Nothing ties it to one heap, so use it only with the one that it came from.
pub type Ref { link: Link }

Ref is Equal

// How many references an object has, and how many 64-bit words of data.
pub data Shape { refs: Size, words: Size }

pub data OutOfMemory { heap_pages: PageCount }

OutOfMemory is Shown {
  fn text(self) -> Text {
    "the heap has no room within its limit, heap_pages = {@heap_pages}"
  }
}

pub data Stats {
  // The pages that were read back from swap, and those that were written to it.
  faults: Int,
  swap_outs: Int,

  // The warnings that were answered with an empty page, so that nothing was written.
  empty_pages_offered: Int,

  // The collections so far, and how many of the faults were theirs.
  collections: Int,
  collection_faults: Int,

  // The passes that have finished, and how many of the faults were caused by steps.
  passes: Int,
  pass_faults: Int,

  // The objects that haven't been freed, and where their pages are now. An object that's
  // larger than a page counts once more for each of its parts.
  objects: Int,
  resident_pages: Int,
  swapped_pages: Int,
}

pub type Heap {
  heap_pages: PageCount,
  memory: Memory,
  ledger: Ledger,
  routine: RoutineCollector,
  collector: Collector,
  roots: Roots,
  pacing: Pacing,
  collections: Size = 0,
  collection_faults: Int = 0,
  passes_begun: Size = 0,
  passes: Int = 0,
  pass_faults: Int = 0,
}
  // The ledger has each page in the right pool, so it knows of every empty page that's in RAM. Each
  // swapped page is recorded, and each count is just the number of references on recorded pages.
  claim @memory.agrees_with(@ledger)
  // Each root is an object, so none is on a page that collections skip.
  claim links.has_all(@ledger.space.live, @roots.cells)
  // Whatever the program does between steps, a pass's marks miss nothing that it could reach.
  claim @collector.is_sound(@memory.contents(), @ledger.space.live, @roots.cells)
  // Only a step declares an object gone.
  claim every method except [step, step_if_due] { @has_no_more_gone_than(old self) }
  // Nothing is freed until the caller asks, so it has time to root a new object.
  claim every method except [collect, collect_if_due, collect_fully, step, step_if_due] {
    @has_all_objects_of(old self)
  }
  // Nor does any call but a write change an object.
  claim every pub method except [
    collect,
    collect_if_due,
    collect_fully,
    step,
    step_if_due,
    set_ref,
    set_word,
  ] { @has_contents_of(old self) }
  // Only the caller changes the roots or the size of RAM, and nothing changes the marking.
  claim every method except [root, unroot] {
    every cell: Cell { @roots.of(cell) == (old @roots).of(cell) }
  }
  claim every method except [set_ram_pages] { @memory.ram_pages == old @memory.ram_pages }
  claim every method { @ledger.marking == old @ledger.marking }

// Makes a heap that can grow to `heap_pages`, of which `ram_pages` fit in RAM at once.
pub fn Heap.new(
  ram_pages: PageCount,
  heap_pages: PageCount = memory.max_pages,
  marking: Marking = :bookmarking,
) -> Heap {
  claim result.memory.ram_pages == ram_pages and result.ledger.marking == marking

  Heap {
    heap_pages,
    memory: Memory.new(ram_pages),
    ledger: Ledger.new(marking),
    routine: RoutineCollector.new(),
    collector: Collector.new(),
    roots: Roots.new(),
    pacing: Pacing.new(),
  }
}

// Makes an object whose references are none and whose words are 0. It never collects, and it
// reads swap only if the object may take the heap to its limit, and there's room for it there.
pub fn Heap.allocate(edit self, refs: Size = 0, words: Size = 0) -> Ref fails OutOfMemory {
  // A refusal takes no room, and moves no page.
  claim if fails {
    identical(@memory, old @memory) and identical(@ledger, old @ledger)
  }

  // Asking for more than the limit's pages could hold changes nothing at all.
  claim if refs + words >= @heap_pages * memory.page_words { identical(self, old self) }

  if refs + words > max_slots { return @allocate_large(refs, words) }
  @allocate_cell(SlotCount(refs), SlotCount(words), is_spine: false)
}

// Whether an object is still there, and so whole, with all that it leads to. Every other call
// panics if it's given one that's been freed or declared gone. This looks from outside the
// simulation, so it causes no fault.
pub inline fn Heap.has(self, ref: Ref) -> Bool {
  cell = Cell(ref.link.cell)
  if @collector.is_gone(cell) { return false }
  @ledger.space.live.has(cell) and Header.decode(@memory.peek(cell)).stamp == ref.link.stamp
}

// These five use the object's page, as a program would, so even a read may swap pages in and out.
// An index outside the object's shape is a panic.

pub fn Heap.shape(edit self, ref: Ref) -> Shape {
  cell = @cell_of(ref)
  @touch(page_of(cell))
  @shape_at(cell)
}

pub fn Heap.get_ref(edit self, ref: Ref, index: Int) -> Ref? {
  claim if not (old self).header_of(ref).is_spine {
    stands_for((old self).word_of(ref, 1 + index), result)
  }

  cell = @cell_of(ref)
  header = @header(cell)
  word = if header.holds_ref(index) {
    @memory.word_after(cell, 1 + index)
  } else {
    @read(@ref_in_parts(cell, index))
  }

  Ref { link: try Link.decode(word) }
}

pub fn Heap.set_ref(edit self, ref: Ref, index: Int, target: Ref?) {
  require if target is some(to) { @has(to) } else { true }
  claim if not (old self).header_of(ref).is_spine {
    @has_set(old self, ref, 1 + index, @word_of(ref, 1 + index))
      and stands_for(@word_of(ref, 1 + index), target)
  }

  cell = @cell_of(ref)
  header = @header(cell)
  word = target.map(to => to.link.encode()) else null
  if header.holds_ref(index) {
    @write_ref(cell, index, word)
  } else {
    place = @ref_in_parts(cell, index)
    @write_ref(Cell(place.cell), place.slot, word)
  }
}

pub fn Heap.get_word(edit self, ref: Ref, index: Int) -> u64 {
  spec layout = (old self).header_of(ref)
  claim if not layout.is_spine { result == (old self).word_of(ref, 1 + layout.refs + index) }

  @prefetch_word(ref, index)
  cell = @cell_of(ref)
  header = @header(cell)
  if header.holds_word(index) { return @memory.word_after(cell, 1 + header.refs + index) }
  @read(@word_in_parts(cell, index))
}

pub fn Heap.set_word(edit self, ref: Ref, index: Int, word: u64) {
  spec layout = (old self).header_of(ref)
  claim if not layout.is_spine { @has_set(old self, ref, 1 + layout.refs + index, word) }

  cell = @cell_of(ref)
  header = @header(cell)
  if header.holds_word(index) {
    @write_data(cell, header.refs + index, word)
  } else {
    place = @word_in_parts(cell, index)
    @write_data(Cell(place.cell), place.slot, word)
  }
}

// Keeps an object alive, with all that it leads to, until it's been unrooted as many times.
pub fn Heap.root(edit self, ref: Ref) {
  claim @has_changed_roots(old self, ref, 1)

  cell = @cell_of(ref)
  @collector.note_root(cell)
  @roots.add(cell)
}

pub fn Heap.unroot(edit self, ref: Ref) {
  claim @has_changed_roots(old self, ref, -1)

  cell = @cell_of(ref)
  if @roots.count(cell) == 0 { panic("this object isn't a root") }
  @roots.remove(cell)
}

// Sends each of an object's pages that's in RAM to swap, with all that shares it. As before any
// eviction of objects, RAM's empty pages are given up first.
pub fn Heap.shelve(edit self, ref: Ref) {
  spec home = page_of(ref.link.cell)
  claim @memory.state_of(home) is :swapped

  // It causes no fault, frees nothing and changes no word.
  claim @faults_since(old self) == 0
  claim @ledger.holds_same(old @ledger) and @memory.has_only_evicted_since(old @memory)

  // No page with objects is given up while an empty one is left.
  claim if @memory.has_empty_page(@ledger) { @memory.has_kept(old @memory, @ledger) }

  // A page isn't written twice, and the objects on other pages stay where they are.
  claim if not (old self).header_of(ref).is_spine {
    if (old @memory).state_of(home) is :swapped {
      @memory.is_undisturbed_since(old @memory)
    } else {
      @has_sent_only(old self, home)
    }
  }

  // No page that's listed for a large object is left in RAM.
  claim every page in (old @ledger).page_lists.of(Cell(ref.link.cell)) {
    @memory.state_of(page) is not :resident
  }

  cell = @cell_of(ref)
  pages = @ledger.page_lists.of(cell).filter(page => @memory.is_resident(page))
  @memory.swap_out(page_of(cell), edit @ledger)
  for at, page in pages {
    invariant every sent in pages[..at] { @memory.state_of(sent) is not :resident }

    @memory.swap_out(page, edit @ledger)
  }
}

// A routine collection, which touches no swapped-out page. It frees each resident object that
// neither a root nor a swapped-out page leads to. With `:ordinary` marking, it's a full collection
// instead.
pub fn Heap.collect(edit self) {
  // No page comes or goes, and no word of the heap changes, so no object moves.
  claim if old @ledger.marking is :bookmarking { @memory.is_undisturbed_since(old @memory) }

  // All that a root leads to is still there, and so is all that any other survivor leads to.
  claim @has_kept_what_is_held(old self)

  // No object gains or loses a bookmark.
  claim if old @ledger.marking is :bookmarking {
    every cell: Cell { @bookmarks_of(cell) == (old self).bookmarks_of(cell) }
  }

  // Each object in swap stays, and so does whatever it points at on another page.
  claim if old @ledger.marking is :bookmarking {
    every holder: Cell {
      if (old self).is_in_swap(holder) {
        @is_in_swap(holder) and every target: Cell {
          if page_of(target) != page_of(holder)
              and links.refers(@memory.contents(), holder, target) {
            @ledger.space.live.has(target)
          }
        }
      }
    }
  }

  if @ledger.marking is :ordinary { return @collect_fully() }
  @routine.collect(edit @memory, edit @ledger, @roots.cells)
  proof {
    links.same_swap_same_bookmarks(@memory, @ledger.space.live, old @memory, old @ledger.space.live)
    ledger.swap_points_at_objects(@ledger, @memory)
  }

  @collections += 1
  @pacing.note_routine_collection()
}

// Calls `collect` if, since the last collection, an object has been refused or a quarter of the RAM
// that the heap can use has been allocated. It's cheap otherwise, so call it wherever all that you
// need is rooted, such as between requests.
pub fn Heap.collect_if_due(edit self) {
  claim if old @ledger.marking is :bookmarking { @memory.is_undisturbed_since(old @memory) }
  claim @has_kept_what_is_held(old self)

  if @pacing.is_collection_due(@memory.ram_pages, @heap_pages) { @collect() }
}

// Frees every object that no root leads to, and cancels any pass. This may read the whole heap back
// from swap.
pub fn Heap.collect_fully(edit self) {
  // All that a root leads to is still there, with every word as it was.
  claim @has_kept_what_is_held(old self)

  // And nothing else is.
  claim links.has_no_garbage((old @memory).contents(), @roots.cells, @ledger.space.live)

  faults_before = @memory.traffic.faults
  @routine.free_scratch()
  @collector.collect_all(edit @memory, edit @ledger, @roots.cells)
  @collection_faults += @memory.traffic.faults - faults_before
  @collections += 1
  @pacing.note_full_collection(@memory.swapped_pages)
}

// Carries on the current pass, or starts one, until it's over or needs a fault beyond the budget.
// Returns whether it's still under way. As with a collection, first root all that you need.
//
// A pass frees all that was garbage at its start, in RAM or in swap, unless you root it or link to
// it again. It may declare garbage gone some steps before freeing it, so ask `has` first. With
// `:ordinary` marking, this does nothing.
pub fn Heap.step(edit self, budget: Budget) -> ignorable Bool {
  claim @faults_since(old self) <= budget
  claim @pass_faults == old @pass_faults + @faults_since(old self)

  // It doesn't stop while it has faults to spare.
  claim if result { @faults_since(old self) == budget }
  claim @has_kept_what_is_needed(old self)

  if @ledger.marking is :ordinary { return false }
  if not @collector.is_in_pass() {
    @collector.begin_pass(@memory, @roots.cells)
    @passes_begun += 1
    @pacing.note_pass_begun()
  }

  faults_before = @memory.traffic.faults
  is_under_way = @collector.step(budget, edit @memory, edit @ledger)
  @pass_faults += @memory.traffic.faults - faults_before
  if not is_under_way {
    @collector.stop()
    @passes += 1
    @pacing.note_pass_ended(@memory.swapped_pages)
  }

  is_under_way
}

// Calls `step` if a pass is under way or due, and otherwise returns false. One is due once swap is
// as large as RAM and has doubled, or isn't empty when an object has been refused. It's cheap
// enough to call after every request.
pub fn Heap.step_if_due(edit self, budget: Budget) -> ignorable Bool {
  claim @faults_since(old self) <= budget
  claim @has_kept_what_is_needed(old self)

  is_due = @collector.is_in_pass() or @pacing.is_pass_due(@memory.ram_pages, @memory.swapped_pages)
  if not is_due { return false }
  @step(budget)
}

// Simulates other programs taking RAM or giving it back.
pub fn Heap.set_ram_pages(edit self, ram_pages: PageCount) {
  // No page with objects is given up while an empty one is left.
  claim if @memory.has_empty_page(@ledger) { @memory.has_kept(old @memory, @ledger) }

  // No more pages leave than have to.
  claim @memory.ram_pages == ram_pages
    and @memory.frames.size == min(old @memory.frames.size, ram_pages)

  @memory.resize(ram_pages, edit @ledger)
}

// Whether the page with an object's header is in RAM. Asking causes no fault.
pub fn Heap.is_resident(self, ref: Ref) -> Bool { @memory.is_resident(page_of(@cell_of(ref))) }

// How many references to an object are on swapped-out pages, other than its own. This is for
// looking into a heap now and then, since it may search all of the RAM.
pub fn Heap.bookmarks(self, ref: Ref) -> Int {
  claim if @ledger.marking is :bookmarking { result == @bookmarks_of(Cell(ref.link.cell)) }

  @ledger.bookmarks(@cell_of(ref), @memory)
}

internal fn Heap.marking(self) -> Marking { @ledger.marking }

pub fn Heap.stats(self) -> Stats {
  claim result.faults == @memory.traffic.faults

  Stats {
    faults: @memory.traffic.faults,
    swap_outs: @memory.traffic.swap_outs,
    empty_pages_offered: @memory.traffic.offers_taken,
    collections: @collections,
    collection_faults: @collection_faults,
    passes: @passes,
    pass_faults: @pass_faults,
    objects: @ledger.space.object_count,
    resident_pages: @memory.frames.size,
    swapped_pages: @memory.swapped_pages,
  }
}

spec fn Heap.has_changed_roots(self, before: Heap, ref: Ref, change: Int) -> Bool {
  every cell: Cell {
    @roots.of(cell) == before.roots.of(cell) + if cell == ref.link.cell { change } else { 0 }
  }
}

spec fn Heap.has_all_objects_of(self, before: Heap) -> Bool {
  every cell: Cell {
    @ledger.space.live.has(cell) or not before.ledger.space.live.has(cell)
  }
}

spec fn Heap.faults_since(self, before: Heap) -> Int {
  @memory.traffic.faults - before.memory.traffic.faults
}

spec fn Heap.is_there(self, cell: Cell) -> Bool {
  @ledger.space.live.has(cell) and not @collector.is_gone(cell)
}

spec fn Heap.has_no_more_gone_than(self, before: Heap) -> Bool {
  every cell: Cell {
    before.collector.is_gone(cell) or not @collector.is_gone(cell)
  }
}

// These read the pages themselves, and not the counts.

spec fn Heap.bookmarks_of(self, cell: Cell) -> Int {
  links.bookmarks_of(@memory, @ledger.space.live, cell)
}

spec fn Heap.has_kept_what_is_held(self, before: Heap) -> Bool {
  (was, had) = (before.memory.contents(), before.ledger.space)
  identical(@roots, before.roots)
    and links.keeps_what_is_held(was, @roots.cells, had.live, @ledger.space.live)
    and links.keeps_contents(was, had, @memory.contents(), @ledger.space)
}

// Whether each root is there, and so is whatever an object that's there points at. Each of those
// was there before, with the same words.
spec fn Heap.has_kept_what_is_needed(self, before: Heap) -> Bool {
  (was, now, had) = (before.memory.contents(), @memory.contents(), before.ledger.space)
  (every root: Cell {
    if @roots.cells.has(root) and had.live.has(root) { @is_there(root) }
  })
    and (every holder: Cell {
      every target: Cell {
        if @is_there(holder) and links.refers(was, holder, target) and had.live.has(target) {
          @is_there(target)
        }
      }
    })
    and every cell: Cell {
      page = page_of(cell)
      if @is_there(cell) {
        before.is_there(cell)
          and links.have_same_cell(
            memory.page_in(was, page),
            memory.page_in(now, page),
            memory.offset_of(cell),
            had.size_on(page),
          )
      }
    }
}

spec fn Heap.has_contents_of(self, before: Heap) -> Bool {
  mutator.keeps_objects(@memory, @ledger, before.memory, before.ledger)
}

spec fn Heap.has_changed_only(self, before: Heap, cell: Cell) -> Bool {
  @ledger.holds_same(before.ledger)
    and @ledger.has_spine_at(cell, @memory.contents())
      == before.ledger.has_spine_at(cell, before.memory.contents())
    and memory.differ_only_on(@memory.contents(), before.memory.contents(), page_of(cell))
    and mutator.spares_neighbors(@memory, before.memory, before.ledger, cell)
}

spec fn Heap.has_sent_only(self, before: Heap, page: Page) -> Bool {
  @memory.traffic.swap_outs == before.memory.traffic.swap_outs + 1
    and @memory.has_kept_all_but(page, before.memory, @ledger)
}

spec fn Heap.word_of(self, ref: Ref, distance: Int) -> u64 {
  cell = ref.link.cell
  memory.page_in(@memory.contents(), page_of(cell)).get(memory.offset_of(cell) + distance) else 0
}

spec fn Heap.header_of(self, ref: Ref) -> Header { Header.decode(@word_of(ref, 0)) }

spec fn stands_for(word: u64, target: Ref?) -> Bool {
  if target is some(to) { Link.decode(word) == to.link } else { Link.decode(word) is none }
}

// Whether one word of an object has been set, and no other word of the heap has changed.
spec fn Heap.has_set(self, before: Heap, ref: Ref, distance: Int, word: u64) -> Bool {
  (page, at) = (page_of(ref.link.cell), memory.offset_of(ref.link.cell) + distance)
  (was, now) = (before.memory.contents(), @memory.contents())
  0 < distance < links.words_taken(before.word_of(ref, 0))
    and at < memory.page_words
    and memory.differ_only_on(now, was, page)
    and memory.page_in(now, page) == memory.page_in(was, page).with_item_at(at, word)
}

spec fn Heap.has_no_object_at(self, address: Address) -> Bool {
  not cell_set.holds(@ledger.space.live.on(page_of(address)), memory.offset_of(address))
}

spec fn Heap.is_in_swap(self, cell: Cell) -> Bool {
  @ledger.space.live.has(cell) and @memory.state_of(page_of(cell)) is :swapped
}

// Refuses an object that freeing some garbage could make room for.
fn Heap.refuse(edit self) -> OutOfMemory {
  @pacing.note_refusal()
  OutOfMemory { heap_pages: @heap_pages }
}

inline fn Heap.allocate_cell(edit self, refs: SlotCount, words: SlotCount, is_spine: Bool) -> Ref {
  claim @has_contents_of(old self)
  claim if succeeds { (old self).has_no_object_at(result.link.cell) }
  claim if succeeds and is_spine { @ledger.has_spine_at(result.link.cell, @memory.contents()) }

  size = cell_size_for(ObjectSize(1 + refs + words))
  cell = @take_cell(size)

  // An object is only freed by a collection or a pass that began after it was made, so their count
  // tells a cell's objects apart.
  stamp = Stamp(u32(1 + (@collections + @passes_begun) % 0xffff_ffff))
  spec blank = @memory
  mutator.write_header(edit @memory, @ledger, cell, Header { stamp, refs, words, is_spine })
  proof collector.outlasts_allocation(@collector, @roots.cells, blank, @ledger, @memory, @ledger)

  Ref { link: Link { cell: u32(cell), stamp } }
}

inline fn Heap.take_cell(edit self, size: CellSize) -> Cell {
  claim @has_contents_of(old self)
  claim if succeeds {
    mutator.is_blank(@memory, @ledger, result, size) and (old self).has_no_object_at(result)
  }

  cell = @take_from_run(size) else @start_run(size)
  @memory.touch_resident(page_of(cell))
  @pacing.note_allocation(size)
  @keep_new(cell)
  cell
}

inline fn Heap.keep_new(edit self, cell: Cell) {
  proved require mutator.is_blank(@memory, @ledger, cell, 1)

  proof links.null_slots_no_links(
    memory.page_in(@memory.contents(), page_of(cell)),
    memory.offset_of(cell),
  )
  @collector.note_new_object(cell)
}

inline fn Heap.take_from_run(edit self, size: CellSize) -> Cell? {
  claim @has_contents_of(old self)
  claim if result is some(cell) {
    mutator.is_blank(@memory, @ledger, cell, size) and (old self).has_no_object_at(cell)
  }

  cell = mutator.take_from_run(@memory, edit @ledger, size)
  proof collector.outlasts_allocation(
    @collector,
    @roots.cells,
    @memory,
    old @ledger,
    @memory,
    @ledger,
  )

  cell
}

fn Heap.start_run(edit self, size: CellSize) -> Cell {
  claim @has_contents_of(old self)
  claim if succeeds {
    mutator.is_blank(@memory, @ledger, result, size) and (old self).has_no_object_at(result)
  }

  page = @page_with_room(size)
  @touch(page)
  spec before = self
  cell = mutator.start_run(edit @memory, edit @ledger, page, size)
  proof collector.outlasts_allocation(
    @collector, @roots.cells, before.memory, before.ledger, @memory, @ledger,
  )

  cell
}

fn Heap.allocate_large(edit self, refs: Size, words: Size) -> Ref {
  proved require refs + words > max_slots

  // This allows for a short last part, and a short spine at each of three levels.
  most_cells = (refs + words) / max_parts + 4

  // What can't fit is refused here, before its parts push everything else out of RAM. If it
  // couldn't fit in a new heap either, freeing won't help, so nothing comes due.
  if most_cells > min(@pages_left(), @heap_pages) {
    cells = cells_within(@heap_pages, refs + words)
      else fail OutOfMemory { heap_pages: @heap_pages }
    if @pages_for(cells) > @pages_left() { fail @refuse() }
  }

  var pages = List<u32>()
  pages.reserve_exact(most_cells)
  whole = @allocate_in_parts(refs, words, edit pages, spines_above: 0) catch OutOfMemory(_) {
    panic("an object that's accepted has room for all its parts")
  }

  @ledger.page_lists.add(Cell(whole.link.cell), pages)
  whole
}

// How many cells of each size a large object takes, or none if they alone need more pages than
// this.
fn cells_within(heap_pages: PageCount, slots: Int) -> Map<CellSize, Int>? {
  // This keeps sizes that no heap could hold out of the exact count.
  if slots / max_slots >= heap_pages { return none }
  var cells = Map<CellSize, Int>(), pages = 0
  count_cells(slots, 1, edit cells)
  for size, count in cells { pages += count.ceil_div(memory.page_words / size) }
  if pages <= heap_pages { cells } else { none }
}

// How many unused pages some cells need, if they share all the others that they can.
fn Heap.pages_for(self, cells: Map<CellSize, Int>) -> Int {
  var pages = 0
  for size, count in cells { pages += @ledger.space.pages_for(size, count) }
  pages
}

// Adds up how many cells of each size it takes to hold some objects, with their parts.
fn count_cells(slots: Size, objects: Int, edit cells: Map<CellSize, Int>) {
  if slots <= max_slots {
    cells.get_or_insert(cell_size_for(1 + slots), 0) += objects
    return
  }

  part_slots = slots_per_part(slots)
  parts = slots.ceil_div(part_slots)

  // allow(may-not-terminate): this goes as deep as `allocate_in_parts` does.
  count_cells(part_slots, objects * (parts - 1), edit cells)
  count_cells(slots - (parts - 1) * part_slots, objects, edit cells)

  // The spine has a reference to each part, and two words for the shape.
  count_cells(parts + 2, objects, edit cells)
}

// Makes a large object, or one of its parts. The spines above it are still to be made. It lists
// each cell's page, a spine's before its parts', which is the order in which they're shelved.
fn Heap.allocate_in_parts(
  edit self,
  refs: Size,
  words: Size,
  edit pages: List<u32>,
  spines_above: Int,
) -> Ref fails OutOfMemory {
  claim @has_contents_of(old self)
  claim if succeeds and refs + words > max_slots {
    @ledger.has_spine_at(result.link.cell, @memory.contents())
  }

  slots = refs + words
  if slots <= max_slots {
    @spare_last_pages(SlotCount(slots), spines_above)
    part = @allocate_cell(SlotCount(refs), SlotCount(words), is_spine: false)
    pages.push(u32(page_of(part.link.cell)))
    return part
  }

  // The spine comes last, or its own parts could push it out to swap before it was filled in.
  part_slots = slots_per_part(slots)
  spine_at = pages.size
  pages.push(0)
  var parts = List<Ref>()
  for index in 0..slots.ceil_div(part_slots) {
    invariant @has_contents_of(old self)

    size = min(part_slots, slots - index * part_slots)
    part_refs = (refs - index * part_slots).clamp(0, size)

    // allow(may-not-terminate): a part is smaller than its whole, and three spines cover the largest heap.
    parts.push(@allocate_in_parts(part_refs, size - part_refs, edit pages, spines_above + 1))
  }

  @spare_last_pages(SlotCount(parts.size + 2), spines_above)
  spine = @allocate_cell(SlotCount(parts.size), 2, is_spine: true)
  prove @has_contents_of(old self) and (old self).has_no_object_at(spine.link.cell)
  @fill_spine(Cell(spine.link.cell), parts, Shape { refs, words })
  pages[spine_at] = u32(page_of(spine.link.cell))
  spine
}

fn Heap.fill_spine(edit self, cell: Cell, parts: [Ref], shape: Shape) {
  claim @has_changed_only(old self, cell)

  for index, part in parts {
    invariant @has_changed_only(old self, cell)

    @write_ref(cell, index, part.link.encode())
  }

  @write_data(cell, parts.size, u64(shape.refs))
  @write_data(cell, parts.size + 1, u64(shape.words))
}

// A cell takes an unused page sooner than read swap. If the spines above it may need all that are
// left, this brings in a page that it can share instead.
fn Heap.spare_last_pages(edit self, slots: SlotCount, spines_above: Int) {
  if @pages_left() > spines_above { return }
  if @ledger.space.open_page(cell_size_for(1 + slots)) is some(page) { @touch(page) }
}

// How many more pages could hold objects.
fn Heap.pages_left(self) -> Int {
  @ledger.space.unused_pages() + @heap_pages - @memory.page_count()
}

fn Heap.page_with_room(edit self, size: CellSize) -> Page {
  claim if succeeds { @ledger.space.can_hold(result, size) }
  claim @has_contents_of(old self)

  if @ledger.space.page_with_room(size) is some(page) { return page }
  if @memory.page_count() < @heap_pages { return @add_page() }
  @ledger.space.swapped_page_with_room(size) else fail @refuse()
}

fn Heap.add_page(edit self) -> Page {
  claim @ledger.space.live.on(result) == no_bits and result < @memory.page_count()
  claim @has_contents_of(old self)

  @memory.add_page()
  @ledger.add_page()
  proof links.new_page_adds_nothing(
    @ledger.sources(@memory.contents()),
    (old @ledger).sources((old @memory).contents()),
  )
  @roots.add_page()
  @collector.note_new_page()
  @memory.page_count() - 1
}

inline fn Heap.cell_of(self, ref: Ref) -> Cell {
  if not @has(ref) { panic("this object has been collected") }
  Cell(ref.link.cell)
}

inline fn Heap.read(self, place: Place) -> u64 { @memory.word_after(place.cell, 1 + place.slot) }

inline fn Heap.write_ref(edit self, cell: Cell, index: Size, word: u64) {
  @collector.note_write(cell, word)
  mutator.write_ref(edit @memory, edit @ledger, cell, index, word)
  proof if @collector.is_in_pass() {
    collector.outlasts_write(
      @collector,
      @roots.cells,
      old @memory,
      @memory,
      old @ledger,
      cell,
      index,
      word,
    )
  }
}

inline fn Heap.write_data(edit self, cell: Cell, slot: Size, word: u64) {
  mutator.write_data(edit @memory, @ledger, cell, slot, word)
  proof if @collector.is_in_pass() {
    collector.outlasts_write(
      @collector,
      @roots.cells,
      old @memory,
      @memory,
      @ledger,
      cell,
      slot,
      word,
    )
  }
}

// A word's place depends on how many references come first. This guesses at a few, so that its
// cache miss needn't wait for the header's.
inline fn Heap.prefetch_word(self, ref: Ref, index: Int) {
  @memory.prefetch(Int(ref.link.cell) + 4 + index)
}

// These two find a slot that isn't in an object's own cell, and leave its page resident.

fn Heap.ref_in_parts(edit self, cell: Address, index: Int) -> Place {
  shape = @shape_at(cell)
  if not 0 <= index < shape.refs { panic("the object has no such reference") }
  @slot_in_parts(cell, shape, index)
}

fn Heap.word_in_parts(edit self, cell: Address, index: Int) -> Place {
  shape = @shape_at(cell)
  if not 0 <= index < shape.words { panic("the object has no such word") }
  @slot_in_parts(cell, shape, shape.refs + index)
}

inline fn Heap.shape_at(self, cell: Address) -> Shape {
  header = Header.decode(@memory.word_after(cell, 0))
  if not header.is_spine { return Shape { refs: header.refs, words: header.words } }
  Shape {
    refs: Size(@memory.word_after(cell, 1 + header.refs)),
    words: Size(@memory.word_after(cell, 2 + header.refs)),
  }
}

// A slot of an object, or of one of its parts.
data Place { cell: Address, slots: Size, slot: Size }

// The shape of the whole says which parts are spines, so their headers needn't be read.
inline fn Heap.slot_in_parts(edit self, spine: Address, shape: Shape, slot: Size) -> Place {
  var place = Place { cell: spine, slots: shape.refs + shape.words, slot }
  if place.slots > large_part { place = @enter_part(place, large_part) }
  if place.slots > medium_part { place = @enter_part(place, medium_part) }
  if place.slots > small_part { place = @enter_part(place, small_part) }
  place
}

inline fn Heap.enter_part(edit self, whole: Place, part_slots: Size) -> Place {
  index = whole.slot / part_slots
  part =
    Link.decode(@memory.word_after(whole.cell, 1 + index)) else panic("a spine has all its parts")
  @touch(page_of(part.cell))
  start = index * part_slots
  Place { cell: part.cell, slots: min(part_slots, whole.slots - start), slot: whole.slot - start }
}

inline fn Heap.header(edit self, cell: Address) -> Header {
  @touch(page_of(cell))
  Header.decode(@memory.word_after(cell, 0))
}

inline fn Heap.touch(edit self, page: Page) {
  // No page with objects is given up while there's an empty one.
  claim if (old @memory).has_empty_page(old @ledger) {
    @memory.has_kept(old @memory, @ledger)
      and @memory.traffic.swap_outs == old @memory.traffic.swap_outs
  }

  claim @memory.state_of(page) is :resident and @ledger.holds_same(old @ledger)

  @memory.touch(page, edit @ledger)
}
