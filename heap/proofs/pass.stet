// What's true of a pass between its steps, and why nothing that the program does can break it.
part of collector

pub spec fn Collector.is_sound(self, words: [u64], live: CellSet, roots: CellSet) -> Bool {
  not @is_in_pass()
    or (has_all(@marks, roots)
      and @is_pass_on_track(words, live)
      and @knows_what_is_linked(words, live))
}

// Whether each marked object is waiting to be scanned, or else points only at marked ones. A mark
// means nothing once a routine collection has freed its cell.
spec fn Collector.is_pass_on_track(self, words: [u64], live: CellSet) -> Bool {
  (@unscanned.is_empty() or not @is_sweeping()) and every holder: Cell {
    every target: Cell {
      if live.has(holder) and @marks.has(holder) and refers(words, holder, target) {
        @marks.has(target) or @unscanned.has(u32(holder))
      }
    }
  }
}

// Whether each object that's gone has no references left, or else is on a page that's still to
// come.
spec fn Collector.knows_what_is_linked(self, words: [u64], live: CellSet) -> Bool {
  every page in 0..live.pages.size {
    every offset in 0..page_words {
      if @is_sweeping() and holds(live.on(page), offset) and not holds(@marks.on(page), offset) {
        (any listed in @unswept { listed == page }) or has_null_slots(page_in(words, page), offset)
      }
    }
  }
}

// Whether a word may be written to one of an object's reference slots.
pub spec fn Collector.allows(self, holder: Cell, word: u64) -> Bool {
  not @is_gone(holder) and every target: Cell { @marks.has(target) or not points_at(word, target) }
}

pub proof fn outlasts_allocation(
  collector: Collector,
  roots: CellSet,
  before: Memory,
  had: Ledger,
  memory: Memory,
  ledger: Ledger,
) {
  require collector.is_sound(before.contents(), had.space.live, roots),
    had.has_right_layout(before.contents())
  require mutator.adds_only_blanks(memory, ledger, before, had)
  claim collector.is_sound(memory.contents(), ledger.space.live, roots)

  prove every holder: Cell {
    every target: Cell {
      if ledger.space.live.has(holder) and refers(memory.contents(), holder, target) {
        had.space.live.has(holder) and refers(before.contents(), holder, target)
      }
    }
  } by {
    (page, offset) = (page_of(holder), offset_of(holder))
    (was, now) = (page_in(before.contents(), page), page_in(memory.contents(), page))
    if has_null_slots(now, offset) {
      links.null_slots_no_links(now, offset)
    } else if ledger.space.live.has(holder) {
      links.same_cell_same_links(was, now, offset, had.space.size_on(page))
    }
  }
}

pub proof fn outlasts_write(
  collector: Collector,
  roots: CellSet,
  before: Memory,
  memory: Memory,
  ledger: Ledger,
  cell: Cell,
  slot: Size,
  word: u64,
) {
  spec page = page_of(cell)
  spec was = page_in(before.contents(), page)
  spec now = page_in(memory.contents(), page)

  require collector.is_sound(before.contents(), ledger.space.live, roots),
    ledger.has_right_layout(before.contents())
  require ledger.space.live.has(cell), slot < links.words_taken(was[offset_of(cell)]) - 1
  require mutator.has_set(memory, before, cell, 1 + slot, word),
    mutator.spares_neighbors(memory, before, ledger, cell)
  require slot >= Header.decode(was[offset_of(cell)]).refs or collector.allows(cell, word)
  require collector.is_in_pass()

  claim collector.is_sound(memory.contents(), ledger.space.live, roots)

  links.writes_slot(was, offset_of(cell), slot, word)
  prove every holder: Cell {
    every target: Cell {
      if ledger.space.live.has(holder) and refers(memory.contents(), holder, target) {
        refers(before.contents(), holder, target) or collector.marks.has(target)
      }
    }
  } by {
    if ledger.space.live.has(holder) and page_of(holder) == page and holder != cell {
      links.same_cell_same_links(was, now, offset_of(holder), ledger.space.size_on(page))
    }
  }
}

// The sweep changes no marked object, so they still lead only to each other.
proof fn outlasts_sweep(
  collector: Collector,
  before: Memory,
  had: Ledger,
  memory: Memory,
  ledger: Ledger,
) {
  require collector.is_pass_on_track(before.contents(), had.space.live),
    had.has_right_layout(before.contents())
  require collector.has_spared(memory, ledger, before, had)
  claim collector.is_pass_on_track(memory.contents(), ledger.space.live)

  prove every holder: Cell {
    every target: Cell {
      if ledger.space.live.has(holder) and collector.marks.has(holder) {
        had.space.live.has(holder)
          and refers(memory.contents(), holder, target) == refers(before.contents(), holder, target)
      }
    }
  } by {
    page = page_of(holder)
    if ledger.space.live.has(holder) and collector.marks.has(holder) {
      links.same_cell_same_links(
        page_in(before.contents(), page),
        page_in(memory.contents(), page),
        offset_of(holder),
        had.space.size_on(page),
      )
    }
  }
}
