// The terms that the claims of the public calls are stated in. None of it runs.
part of bookmark

spec fn Heap.has_changed_roots(self, before: Heap, ref: Ref, change: Int) -> Bool {
  every cell: Cell {
    @roots.of(cell) == before.roots.of(cell) + if cell == ref.link.cell { change } else { 0 }
  }
}

spec fn Heap.has_all_objects_of(self, before: Heap) -> Bool {
  every cell: Cell {
    @ledger.space.live.has(cell) or not before.ledger.space.live.has(cell)
  }
}

spec fn Heap.faults_since(self, before: Heap) -> Int {
  @memory.traffic.faults - before.memory.traffic.faults
}

spec fn Heap.is_there(self, cell: Cell) -> Bool {
  @ledger.space.live.has(cell) and not @collector.is_gone(cell)
}

spec fn Heap.has_no_more_gone_than(self, before: Heap) -> Bool {
  every cell: Cell {
    before.collector.is_gone(cell) or not @collector.is_gone(cell)
  }
}

// These read the pages themselves, and not the counts.

spec fn Heap.bookmarks_of(self, cell: Cell) -> Int {
  links.bookmarks_of(@memory, @ledger.space.live, cell)
}

spec fn Heap.has_kept_what_is_held(self, before: Heap) -> Bool {
  (was, had) = (before.memory.contents(), before.ledger.space)
  identical(@roots, before.roots)
    and links.keeps_what_is_held(was, @roots.cells, had.live, @ledger.space.live)
    and links.keeps_contents(was, had, @memory.contents(), @ledger.space)
}

// Whether each root is there, and so is whatever an object that's there points at. Each of those
// was there before, with the same words.
spec fn Heap.has_kept_what_is_needed(self, before: Heap) -> Bool {
  (was, now, had) = (before.memory.contents(), @memory.contents(), before.ledger.space)
  (every root: Cell {
    if @roots.cells.has(root) and had.live.has(root) { @is_there(root) }
  })
    and (every holder: Cell {
      every target: Cell {
        if @is_there(holder) and links.refers(was, holder, target) and had.live.has(target) {
          @is_there(target)
        }
      }
    })
    and every cell: Cell {
      page = page_of(cell)
      if @is_there(cell) {
        before.is_there(cell)
          and links.have_same_cell(
            memory.page_in(was, page),
            memory.page_in(now, page),
            memory.offset_of(cell),
            had.size_on(page),
          )
      }
    }
}

spec fn Heap.has_contents_of(self, before: Heap) -> Bool {
  mutator.keeps_objects(@memory, @ledger, before.memory, before.ledger)
}

spec fn Heap.has_changed_only(self, before: Heap, cell: Cell) -> Bool {
  @ledger.holds_same(before.ledger)
    and @ledger.has_spine_at(cell, @memory.contents())
      == before.ledger.has_spine_at(cell, before.memory.contents())
    and memory.differ_only_on(@memory.contents(), before.memory.contents(), page_of(cell))
    and mutator.spares_neighbors(@memory, before.memory, before.ledger, cell)
}

spec fn Heap.has_sent_only(self, before: Heap, page: Page) -> Bool {
  @memory.traffic.swap_outs == before.memory.traffic.swap_outs + 1
    and @memory.has_kept_all_but(page, before.memory, @ledger)
}

spec fn Heap.word_of(self, ref: Ref, distance: Int) -> u64 {
  cell = ref.link.cell
  memory.page_in(@memory.contents(), page_of(cell)).get(memory.offset_of(cell) + distance) else 0
}

spec fn Heap.header_of(self, ref: Ref) -> Header { Header.decode(@word_of(ref, 0)) }

spec fn stands_for(word: u64, target: Ref?) -> Bool {
  if target is some(to) { Link.decode(word) == to.link } else { Link.decode(word) is none }
}

// Whether one word of an object has been set, and no other word of the heap has changed.
spec fn Heap.has_set(self, before: Heap, ref: Ref, distance: Int, word: u64) -> Bool {
  (page, at) = (page_of(ref.link.cell), memory.offset_of(ref.link.cell) + distance)
  (was, now) = (before.memory.contents(), @memory.contents())
  0 < distance < links.words_taken(before.word_of(ref, 0))
    and at < memory.page_words
    and memory.differ_only_on(now, was, page)
    and memory.page_in(now, page) == memory.page_in(was, page).with_item_at(at, word)
}

spec fn Heap.has_no_object_at(self, address: Address) -> Bool {
  not cell_set.holds(@ledger.space.live.on(page_of(address)), memory.offset_of(address))
}

spec fn Heap.is_in_swap(self, cell: Cell) -> Bool {
  @ledger.space.live.has(cell) and @memory.state_of(page_of(cell)) is :swapped
}
