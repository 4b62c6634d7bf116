// Marks and sweeps the whole heap, swap included. A full collection does that in one call, and a
// pass (pass.stet) shares this code to do it in steps. Objects never move, and the marks are kept
// beside the heap.
import ./cell_set { Cell, CellSet, PageBits, cells_in, difference, holds, is_within, no_bits }
import ./ledger { Ledger, swap_points_at_objects }
import ./mutator { write_ref }
import ./links {
  has_all, has_no_garbage, has_null_slots, have_same_cell, is_held_from_swap, keeps_contents,
  keeps_what_is_held, refers,
}
import ./memory { Memory, Page, offset_of, page_in, page_of, page_words }
import ./object { Header, null, points_at, ref_slots, target_of }

part pass, proofs/collector, proofs/pass

const objects_worth_a_page = 3

// A heap keeps one of these for life. The marks have bits for every page that it ever had, so
// making them afresh each time would leave a heap that was once large slow for good.
pub type Collector {
  marks: CellSet = CellSet {},

  // The marked objects whose references have still to be followed.
  unscanned: List<u32> = [],

  // How far a pass has got, and the pages whose garbage it has still to unlink. The next one is
  // last.
  phase: Phase = :no_pass,
  unswept: List<u32> = [],
}

pub fn Collector.new() -> Collector { Collector {} }

// A full collection, which follows every reference from the roots, whatever it has to read back. It
// cancels any pass.
pub fn Collector.collect_all(edit self, edit memory: Memory, edit ledger: Ledger, roots: CellSet) {
  proved require memory.agrees_with(ledger) and has_all(ledger.space.live, roots)
  claim memory.agrees_with(ledger)
  claim keeps_what_is_held((old memory).contents(), roots, old ledger.space.live, ledger.space.live)
  claim keeps_contents((old memory).contents(), old ledger.space, memory.contents(), ledger.space)
  claim has_no_garbage((old memory).contents(), roots, ledger.space.live)
  claim never uses Ledger.free except [Collector.free]
  claim not @is_in_pass()

  @stop()
  @clear_marks(memory)
  prove every cell: Cell { not (@marks.has(cell) and ledger.space.live.has(cell)) }

  @mark_all(edit memory, edit ledger, roots)
  if ledger.marking is :bookmarking { @unlink_garbage(edit memory, edit ledger) }
  @sweep(edit memory, edit ledger)
  prove every cell: Cell {
    ledger.space.live.has(cell) == ((old ledger).space.live.has(cell) and @marks.has(cell))
  }

  @stop()
}

// Ends whatever is under way, and gives back all but the marks.
pub fn Collector.stop(edit self) {
  @phase = :no_pass
  (@unscanned, @unswept) = ([], [])
}

// Clears the marks on the pages that are in RAM or in swap, and so those of every object.
//
// Marks may be left over on the unmapped pages. That's safe because those pages hold no objects,
// and a mark only matters on a cell that holds one. A full collection makes no object. One that's
// made during a pass may find its cell marked already, but the pass would have marked it anyway.
fn Collector.clear_marks(edit self, memory: Memory) {
  claim are_unmapped(@marks, memory)

  edit pages = @marks.pages
  pages.grow_to(memory.page_count(), no_bits)
  mapped = memory.mapped_pages()
  for at, page in mapped {
    invariant every done in mapped[..at] { done < pages.size and pages[done] == no_bits }

    pages[page] = no_bits
  }
}

// The order of this search decides which pages fault, so it's part of every report.
fn Collector.mark_all(edit self, edit memory: Memory, edit ledger: Ledger, roots: CellSet) {
  spec words = (old memory).contents()
  spec stale = old @marks
  proved require memory.agrees_with(ledger)
    and has_all(ledger.space.live, roots)
    and @unscanned.is_empty()
  claim memory.agrees_with(ledger) and ledger.holds_same(old ledger) and memory.contents() == words
  claim has_all(@marks, roots) and @unscanned.is_empty() and @is_on_track(words, stale)
  claim @marks_no_garbage(words, roots, stale)

  @mark_roots(roots, memory)
  var scanned = 0, faults = 0
  while @unscanned.pop() is some(cell) {
    invariant memory.agrees_with(ledger)
      and ledger.holds_same(old ledger)
      and memory.contents() == words
    invariant has_all(@marks, roots) and has_all(@marks, stale) and @is_on_track(words, stale)
    invariant @marks_no_garbage(words, roots, stale) and @has_queued_only_marks(stale)

    page = page_of(cell)
    scanned += 1

    // A page that's away is seldom in the real cache either. If faults have been leading to several
    // objects each, it's quicker to fetch all of them than to miss on each in turn.
    if not memory.is_resident(page) {
      faults += 1
      if scanned >= faults * objects_worth_a_page {
        memory.prefetch_cells(page, ledger.space.cell_size(page))
      }
    }

    memory.touch(page, edit ledger)
    @scan(Cell(cell), memory)
  }
}

fn Collector.mark_roots(edit self, roots: CellSet, memory: Memory) {
  proved require are_mapped(roots, memory)
  claim has_all(@marks, roots)
    and @has_added_only(roots, old self)
    and @has_queued_new_marks(old self)

  pages = memory.mapped_pages()
  for at, page in pages {
    invariant every root: Cell {
      if roots.has(root) { @marks.has(root) or pages[at..].has(u32(page_of(root))) }
    }

    cells = roots.pages[page]
    for cell in cells_in(page, cells) {
      invariant @has_added_only(roots, old self)
        and _rest.page == page
        and is_within(_rest.left(), cells)
      invariant every root: Cell {
        if roots.has(root) and not pages[at + 1..].has(u32(page_of(root))) {
          @marks.has(root) or (page_of(root) == page and holds(_rest.left(), offset_of(root)))
        }
      }

      @mark(cell)
    }
  }
}

inline fn Collector.scan(edit self, cell: Cell, memory: Memory) {
  claim @has_queued_new_marks(old self)
  claim every target: Cell {
    @marks.has(target) == ((old @marks).has(target) or refers(memory.contents(), cell, target))
  }

  slots = ref_slots(memory.words_of(page_of(cell)), cell)
  for at, word in slots {
    invariant every target: Cell {
      @marks.has(target)
        == ((old @marks).has(target) or slots[..at].count(done => points_at(done, target)) > 0)
    }

    target = target_of(word) else continue
    memory.prefetch(target)
    @mark(target)
  }
}

// Garbage on a swapped page holds bookmarks, which only its return can release. So this brings back
// each such page, and clears the garbage's references in case it leaves again.
fn Collector.unlink_garbage(self, edit memory: Memory, edit ledger: Ledger) {
  proved require memory.agrees_with(ledger)
  claim @has_spared(memory, ledger, old memory, old ledger)
  claim every page in 0..memory.page_count() { @is_unlinked(page, memory, ledger) }

  swapped = @swapped_with_garbage(memory, ledger)
  @unlink_resident(edit memory, edit ledger)

  // Freeing what we can now often leaves an empty page to offer for the next one.
  for at, page in swapped {
    invariant @has_spared(memory, ledger, old memory, old ledger)
    invariant every other in 0..memory.page_count() {
      swapped[at..].has(u32(other)) or @is_unlinked(other, memory, ledger)
    }

    if swapped.get(at + 1) is some(next) {
      memory.prefetch_cells(next, ledger.space.cell_size(next))
      ledger.prefetch_page(next)
    }

    @unlink(page, edit memory, edit ledger)
    @free_unbookmarked(page, memory, edit ledger)
  }
}

// The resident pages come first. They cause no eviction, so no page can leave while it points at
// something that's freed here. Once they're all unlinked, garbage that still has a count is
// bookmarked.
fn Collector.unlink_resident(self, edit memory: Memory, edit ledger: Ledger) {
  proved require memory.agrees_with(ledger)
  claim @has_spared(memory, ledger, old memory, old ledger)
  claim every page in 0..memory.page_count() {
    (old memory).state_of(page) is :swapped or @is_unlinked(page, memory, ledger)
  }

  claim memory.traffic == old memory.traffic

  resident = memory.frames.filter(page => @garbage_on(page, ledger) != no_bits)
  for at, page in resident {
    invariant @has_spared(memory, ledger, old memory, old ledger)
    invariant memory.traffic == old memory.traffic and memory.frames == old memory.frames

    // Each page is either unlinked or still to come.
    invariant every other in 0..memory.page_count() {
      resident[at..].has(u32(other))
        or (old memory).state_of(other) is :swapped
        or @is_unlinked(other, memory, ledger)
    }

    @unlink(page, edit memory, edit ledger)
  }

  for page in resident { @free_unbookmarked(page, memory, edit ledger) }
}

fn Collector.swapped_with_garbage(self, memory: Memory, ledger: Ledger) -> List<u32> {
  claim every page in 0..memory.page_count() {
    result.has(u32(page))
      or memory.state_of(page) is not :swapped
      or is_within(ledger.space.live.on(page), @marks.on(page))
  }

  memory.mapped_pages()
    .filter(page => memory.state(page) is :swapped and @garbage_on(page, ledger) != no_bits)
}

fn Collector.garbage_on(self, page: Page, ledger: Ledger) -> PageBits {
  difference(ledger.space.live.pages[page], @marks.pages[page])
}

fn Collector.unlink(self, page: Page, edit memory: Memory, edit ledger: Ledger) {
  proved require memory.agrees_with(ledger)
  claim @has_spared(memory, ledger, old memory, old ledger) and @is_unlinked(page, memory, ledger)
  claim memory.traffic.faults
    == old memory.traffic.faults + Int((old memory).state_of(page) is :swapped)
  claim if (old memory).state_of(page) is :resident {
    memory.traffic == old memory.traffic and memory.frames == old memory.frames
  }

  memory.touch(page, edit ledger)
  garbage = @garbage_on(page, ledger)
  for cell in cells_in(page, garbage) {
    invariant _rest.page == page and is_within(_rest.left(), garbage)
    invariant @has_spared(memory, ledger, old memory, old ledger)
      and ledger.space.live == old ledger.space.live
    invariant every offset in 0..page_words {
      holds(_rest.left(), offset)
        or not holds(garbage, offset)
        or has_null_slots(page_in(memory.contents(), page), offset)
    }

    @unlink_one(cell, edit memory, edit ledger)
  }
}

inline fn Collector.unlink_one(self, cell: Cell, edit memory: Memory, edit ledger: Ledger) {
  spec page = page_of(cell)
  spec offset = offset_of(cell)
  proved require memory.agrees_with(ledger) and ledger.space.live.has(cell) and not @marks.has(cell)
  claim @has_spared(memory, ledger, old memory, old ledger)
    and ledger.space.live == old ledger.space.live
  claim has_null_slots(page_in(memory.contents(), page), offset)

  spec was = page_in(memory.contents(), page)
  refs = Header.decode(memory.word_after(cell, 0)).refs
  for index in 0..refs {
    invariant memory.agrees_with(ledger)
      and ledger.has_same_pages(old ledger)
      and memory.has_written_on(old memory, page)
    invariant every at in 0..page_words {
      page_in(memory.contents(), page)[at]
        == if offset < at <= offset + index { 0 } else { was[at] }
    }

    write_ref(edit memory, edit ledger, cell, index, null)
  }
}

fn Collector.free_unbookmarked(self, page: Page, memory: Memory, edit ledger: Ledger) {
  proved require memory.agrees_with(ledger) and @is_unlinked(page, memory, ledger)
  claim @has_spared(memory, ledger, memory, old ledger)

  ledger.settle()
  garbage = @garbage_on(page, ledger)
  @free(page, difference(garbage, ledger.pointed_at(page, garbage)), memory, edit ledger)
}

fn Collector.sweep(self, edit memory: Memory, edit ledger: Ledger) {
  proved require memory.agrees_with(ledger)
  proved require ledger.marking is :ordinary
    or every page in 0..memory.page_count() { @is_unlinked(page, memory, ledger) }
  claim @has_spared(memory, ledger, old memory, old ledger)
  claim every page in 0..memory.page_count() {
    is_within(ledger.space.live.on(page), @marks.on(page))
  }

  claim memory.traffic == old memory.traffic

  ledger.settle()
  pages = memory.mapped_pages()
  for at, page in pages {
    invariant @has_spared(memory, ledger, old memory, old ledger)
      and memory.contents() == (old memory).contents()
    invariant every other in 0..memory.page_count() {
      pages[at..].has(u32(other)) or is_within(ledger.space.live.on(other), @marks.on(other))
    }

    @free(page, @garbage_on(page, ledger), memory, edit ledger)
    if memory.state(page) is :swapped and not ledger.space.holds_objects(page) {
      memory.drop_from_swap(page)
    }
  }

  ledger.space.finish_sweep()
}

// Everything that a pass or a full collection frees is freed here.
fn Collector.free(self, page: Page, objects: PageBits, memory: Memory, edit ledger: Ledger) {
  proved require memory.agrees_with(ledger)
    and (ledger.marking is :ordinary or @is_unlinked(page, memory, ledger))
  proved require is_within(objects, difference(ledger.space.live.on(page), @marks.on(page)))
  claim @has_spared(memory, ledger, memory, old ledger)
    and ledger.space.differs_only_at(old ledger.space, page)
  claim ledger.space.live.on(page) == difference((old ledger).space.live.on(page), objects)

  // Nothing is freed while another page that points at it is in swap, even if that's garbage too.
  claim every holder: Cell {
    every target: Cell {
      if ledger.marking is :bookmarking
          and is_held_from_swap(memory, (old ledger).space.live, holder, target)
          and page_of(target) == page {
        ledger.space.live.has(target)
      }
    }
  }

  spec words = page_in(memory.contents(), page)
  prove every target: Cell {
    ledger.sources(memory.contents()).share(page, objects, target) == 0
  } by {
    if ledger.marking is :bookmarking { links.null_objects_no_links(words, objects, target) }
  }

  ledger.free(page, objects, memory)
  ledger.space.refile(page, memory.state(page))
  proof if ledger.marking is :bookmarking { swap_points_at_objects(ledger, memory) }
}

inline fn Collector.mark(edit self, cell: Cell) {
  claim @has_queued_new_marks(old self)
  claim every other: Cell {
    @marks.has(other) == (other == cell or (old @marks).has(other))
  }

  if @marks.has(cell) { return }
  @marks.add(cell)
  @unscanned.push(u32(cell))
}
