// What's true of the marks, and of the heap while garbage is cleared and freed.
part of collector

spec fn are_mapped(cells: CellSet, memory: Memory) -> Bool {
  every cell: Cell {
    not cells.has(cell) or memory.state_of(page_of(cell)) is not :unmapped
  }
}

spec fn are_unmapped(cells: CellSet, memory: Memory) -> Bool {
  every cell: Cell {
    not cells.has(cell) or memory.state_of(page_of(cell)) is :unmapped
  }
}

// Whether each marked object is waiting to be scanned, or else points only at marked ones. The
// stale marks are those that the collection began with.
spec fn Collector.is_on_track(self, words: [u64], stale: CellSet) -> Bool {
  every holder: Cell {
    every target: Cell {
      if @marks.has(holder) and not stale.has(holder) and refers(words, holder, target) {
        @marks.has(target) or @unscanned.has(u32(holder))
      }
    }
  }
}

spec fn Collector.marks_no_garbage(self, words: [u64], roots: CellSet, stale: CellSet) -> Bool {
  every set: CellSet {
    if links.is_closed(words, roots, set) {
      every cell: Cell { set.has(cell) or stale.has(cell) or not @marks.has(cell) }
    }
  }
}

spec fn Collector.has_added_only(self, cells: CellSet, before: Collector) -> Bool {
  every cell: Cell {
    cells.has(cell) or before.marks.has(cell) or not @marks.has(cell)
  }
}

spec fn Collector.has_queued_new_marks(self, before: Collector) -> Bool {
  has_all(@marks, before.marks) and every cell: Cell {
    @unscanned.has(u32(cell))
      == (before.unscanned.has(u32(cell)) or (@marks.has(cell) and not before.marks.has(cell)))
  }
}

spec fn Collector.has_queued_only_marks(self, stale: CellSet) -> Bool {
  every cell: Cell {
    if @unscanned.has(u32(cell)) { @marks.has(cell) and not stale.has(cell) }
  }
}

// Whether each of a page's objects is either marked or has no references left.
spec fn Collector.is_unlinked(self, page: Int, memory: Memory, ledger: Ledger) -> Bool {
  every offset in 0..page_words {
    not holds(ledger.space.live.on(page), offset)
      or holds(@marks.on(page), offset)
      or has_null_slots(page_in(memory.contents(), page), offset)
  }
}

// Whether all is still right, and the only change is that some garbage has been cleared or freed.
spec fn Collector.has_spared(
  self,
  memory: Memory,
  ledger: Ledger,
  had_memory: Memory,
  had: Ledger,
) -> Bool {
  memory.agrees_with(ledger)
    and ledger.marking == had.marking
    and ledger.space.is_cut_as(had.space)
    and every page in 0..ledger.space.page_count() {
      spares(
        @marks.on(page),
        had.space.size_on(page),
        page_in(had_memory.contents(), page),
        had.space.live.on(page),
        page_in(memory.contents(), page),
        ledger.space.live.on(page),
      )
    }
}

spec fn spares(
  marks: PageBits,
  size: Int,
  was: [u64],
  had: PageBits,
  now: [u64],
  has: PageBits,
) -> Bool {
  every offset in 0..page_words {
    if not holds(had, offset) {
      not holds(has, offset)
    } else if holds(marks, offset) {
      holds(has, offset) and have_same_cell(was, now, offset, size)
    } else {
      not holds(has, offset) or has_null_slots(now, offset) or not has_null_slots(was, offset)
    }
  }
}
