// Takes a cell for a new object, and uses the cell of an old one. Each change is reported to any
// pass that's under way.
part of bookmark

inline fn Heap.allocate_cell(edit self, refs: SlotCount, words: SlotCount, is_spine: Bool) -> Ref {
  claim @has_contents_of(old self)
  claim if succeeds { (old self).has_no_object_at(result.link.cell) }
  claim if succeeds and is_spine { @ledger.has_spine_at(result.link.cell, @memory.contents()) }

  size = cell_size_for(ObjectSize(1 + refs + words))
  cell = @take_cell(size)

  // An object is only freed by a collection or a pass that began after it was made, so their count
  // tells a cell's objects apart.
  stamp = Stamp(u32(1 + (@collections + @passes_begun) % 0xffff_ffff))
  spec blank = @memory
  mutator.write_header(edit @memory, @ledger, cell, Header { stamp, refs, words, is_spine })
  proof collector.outlasts_allocation(@collector, @roots.cells, blank, @ledger, @memory, @ledger)

  Ref { link: Link { cell: u32(cell), stamp } }
}

inline fn Heap.take_cell(edit self, size: CellSize) -> Cell {
  claim @has_contents_of(old self)
  claim if succeeds {
    mutator.is_blank(@memory, @ledger, result, size) and (old self).has_no_object_at(result)
  }

  cell = @take_from_run(size) else @start_run(size)
  @memory.touch_resident(page_of(cell))
  @pacing.note_allocation(size)
  @keep_new(cell)
  cell
}

inline fn Heap.keep_new(edit self, cell: Cell) {
  proved require mutator.is_blank(@memory, @ledger, cell, 1)

  proof links.null_slots_no_links(
    memory.page_in(@memory.contents(), page_of(cell)),
    memory.offset_of(cell),
  )
  @collector.note_new_object(cell)
}

inline fn Heap.take_from_run(edit self, size: CellSize) -> Cell? {
  claim @has_contents_of(old self)
  claim if result is some(cell) {
    mutator.is_blank(@memory, @ledger, cell, size) and (old self).has_no_object_at(cell)
  }

  cell = mutator.take_from_run(@memory, edit @ledger, size)
  proof collector.outlasts_allocation(
    @collector,
    @roots.cells,
    @memory,
    old @ledger,
    @memory,
    @ledger,
  )

  cell
}

fn Heap.start_run(edit self, size: CellSize) -> Cell {
  claim @has_contents_of(old self)
  claim if succeeds {
    mutator.is_blank(@memory, @ledger, result, size) and (old self).has_no_object_at(result)
  }

  page = @page_with_room(size)
  @touch(page)
  spec before = self
  cell = mutator.start_run(edit @memory, edit @ledger, page, size)
  proof collector.outlasts_allocation(
    @collector, @roots.cells, before.memory, before.ledger, @memory, @ledger,
  )

  cell
}

fn Heap.page_with_room(edit self, size: CellSize) -> Page {
  claim if succeeds { @ledger.space.can_hold(result, size) }
  claim @has_contents_of(old self)

  if @ledger.space.page_with_room(size) is some(page) { return page }
  if @memory.page_count() < @heap_pages { return @add_page() }
  @ledger.space.swapped_page_with_room(size) else fail @refuse()
}

// Refuses an object that freeing some garbage could make room for.
fn Heap.refuse(edit self) -> OutOfMemory {
  @pacing.note_refusal()
  OutOfMemory { heap_pages: @heap_pages }
}

fn Heap.add_page(edit self) -> Page {
  claim @ledger.space.live.on(result) == no_bits and result < @memory.page_count()
  claim @has_contents_of(old self)

  @memory.add_page()
  @ledger.add_page()
  proof links.new_page_adds_nothing(
    @ledger.sources(@memory.contents()),
    (old @ledger).sources((old @memory).contents()),
  )
  @roots.add_page()
  @collector.note_new_page()
  @memory.page_count() - 1
}

inline fn Heap.cell_of(self, ref: Ref) -> Cell {
  if not @has(ref) { panic("this object has been collected") }
  Cell(ref.link.cell)
}

inline fn Heap.header(edit self, cell: Address) -> Header {
  @touch(page_of(cell))
  Header.decode(@memory.word_after(cell, 0))
}

inline fn Heap.touch(edit self, page: Page) {
  // No page with objects is given up while there's an empty one.
  claim if (old @memory).has_empty_page(old @ledger) {
    @memory.has_kept(old @memory, @ledger)
      and @memory.traffic.swap_outs == old @memory.traffic.swap_outs
  }

  claim @memory.state_of(page) is :resident and @ledger.holds_same(old @ledger)

  @memory.touch(page, edit @ledger)
}

inline fn Heap.write_ref(edit self, cell: Cell, index: Size, word: u64) {
  @collector.note_write(cell, word)
  mutator.write_ref(edit @memory, edit @ledger, cell, index, word)
  proof if @collector.is_in_pass() {
    collector.outlasts_write(
      @collector,
      @roots.cells,
      old @memory,
      @memory,
      old @ledger,
      cell,
      index,
      word,
    )
  }
}

inline fn Heap.write_data(edit self, cell: Cell, slot: Size, word: u64) {
  mutator.write_data(edit @memory, @ledger, cell, slot, word)
  proof if @collector.is_in_pass() {
    collector.outlasts_write(
      @collector,
      @roots.cells,
      old @memory,
      @memory,
      @ledger,
      cell,
      slot,
      word,
    )
  }
}

// A word's place depends on how many references come first. This guesses at a few, so that its
// cache miss needn't wait for the header's.
inline fn Heap.prefetch_word(self, ref: Ref, index: Int) {
  @memory.prefetch(Int(ref.link.cell) + 4 + index)
}
