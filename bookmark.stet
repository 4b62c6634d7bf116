// A garbage-collected heap on simulated paged memory, which collects without reading swap.
//
// This file has the public calls and what each of them claims. Their helpers are in parts/.

pub module

import ./heap/cell_set { Cell, no_bits }
import ./heap/collector { Collector }
import ./heap/layout { Footprint, Split, large_part, medium_part, shape_words, small_part }
import ./heap/ledger { Ledger }
import ./heap/links
import ./heap/memory { Address, Memory, Page, page_of }
import ./heap/mutator
import ./heap/object { Header, Link, SlotCount, Stamp, max_slots, null }
import ./heap/pacing { Pacing }
import ./heap/routine { RoutineCollector }
import ./heap/space { CellSize, ObjectSize, cell_size_for }
import ./heap/roots { Roots }

part parts/cells, parts/large_objects, parts/specs

// Only the test for a stale reference looks at a page without using it, so no fault goes uncounted.
claim never uses Memory.peek except [Heap.has]

// Only a collection or a step frees an object, and the ledger checks its count first.
claim never uses Ledger.free except [Heap.collect, Heap.collect_fully, Heap.step]
claim never uses space.Space.free except [Ledger.free]

pub const page_bytes = memory.page_words * 8

// From one page to 32 GiB of them, which is as far as a reference reaches.
pub type PageCount = memory.PageCount

// Either `:bookmarking`, or `:ordinary` for a heap to compare it with.
pub type Marking = ledger.Marking

// How many page faults a step may cause, which is zero or more.
pub type Budget = collector.Budget

// Refers to an object. Nothing ties it to one heap, so use it only with the one that it came from.
pub type Ref { link: Link }

Ref is Equal

// How many references an object has, and how many 64-bit words of data.
pub data Shape { refs: Size, words: Size }

pub data OutOfMemory { heap_pages: PageCount }

OutOfMemory is Shown {
  fn text(self) -> Text {
    "the heap has no room within its limit, heap_pages = {@heap_pages}"
  }
}

pub data Stats {
  // The pages that were read back from swap, and those that were written to it.
  faults: Int,
  swap_outs: Int,

  // The warnings that were answered with an empty page, so that nothing was written.
  empty_pages_offered: Int,

  // The collections so far, and how many of the faults were theirs.
  collections: Int,
  collection_faults: Int,

  // The passes that have finished, and how many of the faults were caused by steps.
  passes: Int,
  pass_faults: Int,

  // The objects that haven't been freed, and where their pages are now. An object that's
  // larger than a page counts once more for each of its parts.
  objects: Int,
  resident_pages: Int,
  swapped_pages: Int,
}

pub type Heap {
  heap_pages: PageCount,
  memory: Memory,
  ledger: Ledger,
  routine: RoutineCollector,
  collector: Collector,
  roots: Roots,
  pacing: Pacing,
  collections: Size = 0,
  collection_faults: Int = 0,
  passes_begun: Size = 0,
  passes: Int = 0,
  pass_faults: Int = 0,
}
  // The ledger has each page in the right pool, so it knows of every empty page that's in RAM. Each
  // swapped page is recorded, and each count is just the number of references on recorded pages.
  claim @memory.agrees_with(@ledger)
  // Each root is an object, so none is on a page that collections skip.
  claim links.has_all(@ledger.space.live, @roots.cells)
  // Whatever the program does between steps, a pass's marks miss nothing that it could reach.
  claim @collector.is_sound(@memory.contents(), @ledger.space.live, @roots.cells)
  // Only a step declares an object gone.
  claim every method except [step, step_if_due] { @has_no_more_gone_than(old self) }
  // Nothing is freed until the caller asks, so it has time to root a new object.
  claim every method except [collect, collect_if_due, collect_fully, step, step_if_due] {
    @has_all_objects_of(old self)
  }
  // Nor does any call but a write change an object.
  claim every pub method except [
    collect,
    collect_if_due,
    collect_fully,
    step,
    step_if_due,
    set_ref,
    set_word,
  ] { @has_contents_of(old self) }
  // Only the caller changes the roots or the size of RAM, and nothing changes the marking.
  claim every method except [root, unroot] {
    every cell: Cell { @roots.of(cell) == (old @roots).of(cell) }
  }
  claim every method except [set_ram_pages] { @memory.ram_pages == old @memory.ram_pages }
  claim every method { @ledger.marking == old @ledger.marking }

// Makes a heap that can grow to `heap_pages`, of which `ram_pages` fit in RAM at once.
pub fn Heap.new(
  ram_pages: PageCount,
  heap_pages: PageCount = memory.max_pages,
  marking: Marking = :bookmarking,
) -> Heap {
  claim result.memory.ram_pages == ram_pages and result.ledger.marking == marking

  Heap {
    heap_pages,
    memory: Memory.new(ram_pages),
    ledger: Ledger.new(marking),
    routine: RoutineCollector.new(),
    collector: Collector.new(),
    roots: Roots.new(),
    pacing: Pacing.new(),
  }
}

// Makes an object whose references are none and whose words are 0. It never collects, and it
// reads swap only if the object may take the heap to its limit, and there's room for it there.
pub fn Heap.allocate(edit self, refs: Size = 0, words: Size = 0) -> Ref fails OutOfMemory {
  // A refusal takes no room, and moves no page.
  claim if fails {
    identical(@memory, old @memory) and identical(@ledger, old @ledger)
  }

  // Asking for more than the limit's pages could hold changes nothing at all.
  claim if refs + words >= @heap_pages * memory.page_words { identical(self, old self) }

  if refs + words > max_slots { return @allocate_large(refs, words) }
  @allocate_cell(SlotCount(refs), SlotCount(words), is_spine: false)
}

// Whether an object is still there, and so whole, with all that it leads to. Every other call
// panics if it's given one that's been freed or declared gone. This looks from outside the
// simulation, so it causes no fault.
pub inline fn Heap.has(self, ref: Ref) -> Bool {
  cell = Cell(ref.link.cell)
  if @collector.is_gone(cell) { return false }
  @ledger.space.live.has(cell) and Header.decode(@memory.peek(cell)).stamp == ref.link.stamp
}

// These five use the object's page, as a program would, so even a read may swap pages in and out.
// An index outside the object's shape is a panic.

pub fn Heap.shape(edit self, ref: Ref) -> Shape {
  cell = @cell_of(ref)
  @touch(page_of(cell))
  @shape_at(cell)
}

pub fn Heap.get_ref(edit self, ref: Ref, index: Int) -> Ref? {
  claim if not (old self).header_of(ref).is_spine {
    stands_for((old self).word_of(ref, 1 + index), result)
  }

  cell = @cell_of(ref)
  header = @header(cell)
  word = if header.holds_ref(index) {
    @memory.word_after(cell, 1 + index)
  } else {
    @read(@ref_in_parts(cell, index))
  }

  Ref { link: try Link.decode(word) }
}

pub fn Heap.set_ref(edit self, ref: Ref, index: Int, target: Ref?) {
  require if target is some(to) { @has(to) } else { true }
  claim if not (old self).header_of(ref).is_spine {
    @has_set(old self, ref, 1 + index, @word_of(ref, 1 + index))
      and stands_for(@word_of(ref, 1 + index), target)
  }

  cell = @cell_of(ref)
  header = @header(cell)
  word = target.map(to => to.link.encode()) else null
  if header.holds_ref(index) {
    @write_ref(cell, index, word)
  } else {
    place = @ref_in_parts(cell, index)
    @write_ref(Cell(place.cell), place.slot, word)
  }
}

pub fn Heap.get_word(edit self, ref: Ref, index: Int) -> u64 {
  spec own = (old self).header_of(ref)
  claim if not own.is_spine { result == (old self).word_of(ref, 1 + own.refs + index) }

  @prefetch_word(ref, index)
  cell = @cell_of(ref)
  header = @header(cell)
  if header.holds_word(index) { return @memory.word_after(cell, 1 + header.refs + index) }
  @read(@word_in_parts(cell, index))
}

pub fn Heap.set_word(edit self, ref: Ref, index: Int, word: u64) {
  spec own = (old self).header_of(ref)
  claim if not own.is_spine { @has_set(old self, ref, 1 + own.refs + index, word) }

  cell = @cell_of(ref)
  header = @header(cell)
  if header.holds_word(index) {
    @write_data(cell, header.refs + index, word)
  } else {
    place = @word_in_parts(cell, index)
    @write_data(Cell(place.cell), place.slot, word)
  }
}

// Keeps an object alive, with all that it leads to, until it's been unrooted as many times.
pub fn Heap.root(edit self, ref: Ref) {
  claim @has_changed_roots(old self, ref, 1)

  cell = @cell_of(ref)
  @collector.note_root(cell)
  @roots.add(cell)
}

pub fn Heap.unroot(edit self, ref: Ref) {
  claim @has_changed_roots(old self, ref, -1)

  cell = @cell_of(ref)
  if @roots.count(cell) == 0 { panic("this object isn't a root") }
  @roots.remove(cell)
}

// Sends each of an object's pages that's in RAM to swap, with all that shares it. As before any
// eviction of objects, RAM's empty pages are given up first.
pub fn Heap.shelve(edit self, ref: Ref) {
  spec home = page_of(ref.link.cell)
  claim @memory.state_of(home) is :swapped

  // It causes no fault, frees nothing and changes no word.
  claim @faults_since(old self) == 0
  claim @ledger.holds_same(old @ledger) and @memory.has_only_evicted_since(old @memory)

  // No page with objects is given up while an empty one is left.
  claim if @memory.has_empty_page(@ledger) { @memory.has_kept(old @memory, @ledger) }

  // A page isn't written twice, and the objects on other pages stay where they are.
  claim if not (old self).header_of(ref).is_spine {
    if (old @memory).state_of(home) is :swapped {
      @memory.is_undisturbed_since(old @memory)
    } else {
      @has_sent_only(old self, home)
    }
  }

  // No page that's listed for a large object is left in RAM.
  claim every page in (old @ledger).page_lists.of(Cell(ref.link.cell)) {
    @memory.state_of(page) is not :resident
  }

  cell = @cell_of(ref)
  pages = @ledger.page_lists.of(cell).filter(page => @memory.is_resident(page))
  @memory.swap_out(page_of(cell), edit @ledger)
  for at, page in pages {
    invariant every sent in pages[..at] { @memory.state_of(sent) is not :resident }

    @memory.swap_out(page, edit @ledger)
  }
}

// A routine collection, which touches no swapped-out page. It frees each resident object that
// neither a root nor a swapped-out page leads to. With `:ordinary` marking, it's a full collection
// instead.
pub fn Heap.collect(edit self) {
  // No page comes or goes, and no word of the heap changes, so no object moves.
  claim if old @ledger.marking is :bookmarking { @memory.is_undisturbed_since(old @memory) }

  // All that a root leads to is still there, and so is all that any other survivor leads to.
  claim @has_kept_what_is_held(old self)

  // No object gains or loses a bookmark.
  claim if old @ledger.marking is :bookmarking {
    every cell: Cell { @bookmarks_of(cell) == (old self).bookmarks_of(cell) }
  }

  // Each object in swap stays, and so does whatever it points at on another page.
  claim if old @ledger.marking is :bookmarking {
    every holder: Cell {
      if (old self).is_in_swap(holder) {
        @is_in_swap(holder) and every target: Cell {
          if page_of(target) != page_of(holder)
              and links.refers(@memory.contents(), holder, target) {
            @ledger.space.live.has(target)
          }
        }
      }
    }
  }

  if @ledger.marking is :ordinary { return @collect_fully() }
  @routine.collect(edit @memory, edit @ledger, @roots.cells)
  proof {
    links.same_swap_same_bookmarks(@memory, @ledger.space.live, old @memory, old @ledger.space.live)
    ledger.swap_points_at_objects(@ledger, @memory)
  }

  @collections += 1
  @pacing.note_routine_collection()
}

// Calls `collect` if, since the last collection, an object has been refused or a quarter of the RAM
// that the heap can use has been allocated. It's cheap otherwise, so call it wherever all that you
// need is rooted, such as between requests.
pub fn Heap.collect_if_due(edit self) {
  claim if old @ledger.marking is :bookmarking { @memory.is_undisturbed_since(old @memory) }
  claim @has_kept_what_is_held(old self)

  if @pacing.is_collection_due(@memory.ram_pages, @heap_pages) { @collect() }
}

// Frees every object that no root leads to, and cancels any pass. This may read the whole heap back
// from swap.
pub fn Heap.collect_fully(edit self) {
  // All that a root leads to is still there, with every word as it was.
  claim @has_kept_what_is_held(old self)

  // And nothing else is.
  claim links.has_no_garbage((old @memory).contents(), @roots.cells, @ledger.space.live)

  faults_before = @memory.traffic.faults
  @routine.drop_kept_lists()
  @collector.collect_all(edit @memory, edit @ledger, @roots.cells)
  @collection_faults += @memory.traffic.faults - faults_before
  @collections += 1
  @pacing.note_full_collection(@memory.swapped_pages)
}

// Carries on the current pass, or starts one, until it's over or needs a fault beyond the budget.
// Returns whether it's still under way. As with a collection, first root all that you need.
//
// A pass frees all that was garbage at its start, in RAM or in swap, unless you root it or link to
// it again. It may declare garbage gone some steps before freeing it, so ask `has` first. With
// `:ordinary` marking, this does nothing.
pub fn Heap.step(edit self, budget: Budget) -> ignorable Bool {
  claim @faults_since(old self) <= budget
  claim @pass_faults == old @pass_faults + @faults_since(old self)

  // It doesn't stop while it has faults to spare.
  claim if result { @faults_since(old self) == budget }
  claim @has_kept_what_is_needed(old self)

  if @ledger.marking is :ordinary { return false }
  if not @collector.is_in_pass() {
    @collector.begin_pass(@memory, @roots.cells)
    @passes_begun += 1
    @pacing.note_pass_begun()
  }

  faults_before = @memory.traffic.faults
  is_under_way = @collector.step(budget, edit @memory, edit @ledger)
  @pass_faults += @memory.traffic.faults - faults_before
  if not is_under_way {
    @collector.stop()
    @passes += 1
    @pacing.note_pass_ended(@memory.swapped_pages)
  }

  is_under_way
}

// Calls `step` if a pass is under way or due, and otherwise returns false. One is due once swap is
// as large as RAM and has doubled, or isn't empty when an object has been refused. It's cheap
// enough to call after every request.
pub fn Heap.step_if_due(edit self, budget: Budget) -> ignorable Bool {
  claim @faults_since(old self) <= budget
  claim @has_kept_what_is_needed(old self)

  is_due = @collector.is_in_pass() or @pacing.is_pass_due(@memory.ram_pages, @memory.swapped_pages)
  if not is_due { return false }
  @step(budget)
}

// Simulates other programs taking RAM or giving it back.
pub fn Heap.set_ram_pages(edit self, ram_pages: PageCount) {
  // No page with objects is given up while an empty one is left.
  claim if @memory.has_empty_page(@ledger) { @memory.has_kept(old @memory, @ledger) }

  // No more pages leave than have to.
  claim @memory.ram_pages == ram_pages
    and @memory.frames.size == min(old @memory.frames.size, ram_pages)

  @memory.resize(ram_pages, edit @ledger)
}

// Whether the page with an object's header is in RAM. Asking causes no fault.
pub fn Heap.is_resident(self, ref: Ref) -> Bool { @memory.is_resident(page_of(@cell_of(ref))) }

// How many references to an object are on swapped-out pages, other than its own. This is for
// looking into a heap now and then, since it may search all of the RAM.
pub fn Heap.bookmarks(self, ref: Ref) -> Int {
  claim if @ledger.marking is :bookmarking { result == @bookmarks_of(Cell(ref.link.cell)) }

  @ledger.bookmarks(@cell_of(ref), @memory)
}

internal fn Heap.marking(self) -> Marking { @ledger.marking }

pub fn Heap.stats(self) -> Stats {
  claim result.faults == @memory.traffic.faults

  Stats {
    faults: @memory.traffic.faults,
    swap_outs: @memory.traffic.swap_outs,
    empty_pages_offered: @memory.traffic.offers_taken,
    collections: @collections,
    collection_faults: @collection_faults,
    passes: @passes,
    pass_faults: @pass_faults,
    objects: @ledger.space.object_count,
    resident_pages: @memory.frames.size,
    swapped_pages: @memory.swapped_pages,
  }
}
