// Makes a large object's parts and spines, and finds a slot among them. heap/layout.stet says how
// big each is.
part of bookmark

fn Heap.allocate_large(edit self, refs: Size, words: Size) -> Ref {
  proved require refs + words > max_slots

  footprint = Footprint.of(refs + words)

  // No collection or pass could help a hopeless request, so it makes nothing due.
  if not footprint.could_ever_fit(@heap_pages) { fail OutOfMemory { heap_pages: @heap_pages } }

  // What doesn't fit now is refused here, before its parts push everything else out of RAM.
  if not @has_room_for(footprint) { fail @refuse() }

  var pages = List<u32>()
  pages.reserve_exact(footprint.cells)
  whole = @allocate_in_parts(refs, words, edit pages, spines_above: 0) catch OutOfMemory(_) {
    panic("an object that's accepted has room for all its parts")
  }

  @ledger.page_lists.add(Cell(whole.link.cell), pages)
  whole
}

// Whether there's a page left for each of a large object's cells, or else enough once they've
// shared all the pages that they can.
fn Heap.has_room_for(self, footprint: Footprint) -> Bool {
  if footprint.cells <= @pages_left() { return true }
  var pages = 0
  for size, count in footprint.cells_by_size() { pages += @ledger.space.pages_for(size, count) }
  pages <= @pages_left()
}

// How many more pages could hold objects.
fn Heap.pages_left(self) -> Int {
  @ledger.space.unused_pages() + @heap_pages - @memory.page_count()
}

// Makes a large object, or one of its parts. The spines above it are still to be made. It lists
// each cell's page, a spine's before its parts', which is the order in which they're shelved.
fn Heap.allocate_in_parts(
  edit self,
  refs: Size,
  words: Size,
  edit pages: List<u32>,
  spines_above: Int,
) -> Ref fails OutOfMemory {
  claim @has_contents_of(old self)
  claim if succeeds and refs + words > max_slots {
    @ledger.has_spine_at(result.link.cell, @memory.contents())
  }

  split = Split.of(refs + words) else {
    @spare_last_pages(SlotCount(refs + words), spines_above)
    part = @allocate_cell(SlotCount(refs), SlotCount(words), is_spine: false)
    pages.push(u32(page_of(part.link.cell)))
    return part
  }

  // The spine comes last, or its own parts could push it out to swap before it was filled in.
  spine_at = pages.size
  pages.push(0)
  var parts = List<Ref>()
  parts.reserve_exact(split.parts)
  for index in 0..split.parts {
    invariant @has_contents_of(old self)

    size = split.slots_in(index)
    part_refs = (refs - split.start_of(index)).clamp(0, size)

    // allow(may-not-terminate): a part is smaller than its whole, and three spines cover the largest heap.
    parts.push(@allocate_in_parts(part_refs, size - part_refs, edit pages, spines_above + 1))
  }

  @spare_last_pages(SlotCount(split.spine_slots()), spines_above)
  spine = @allocate_cell(SlotCount(parts.size), shape_words, is_spine: true)
  prove @has_contents_of(old self) and (old self).has_no_object_at(spine.link.cell)
  @fill_spine(Cell(spine.link.cell), parts, Shape { refs, words })
  pages[spine_at] = u32(page_of(spine.link.cell))
  spine
}

// A cell takes an unused page sooner than read swap. If the spines above it may need all that are
// left, this brings in a page that it can share instead.
fn Heap.spare_last_pages(edit self, slots: SlotCount, spines_above: Int) {
  if @pages_left() > spines_above { return }
  if @ledger.space.open_page(cell_size_for(1 + slots)) is some(page) { @touch(page) }
}

fn Heap.fill_spine(edit self, cell: Cell, parts: [Ref], shape: Shape) {
  claim @has_changed_only(old self, cell)

  for index, part in parts {
    invariant @has_changed_only(old self, cell)

    @write_ref(cell, index, part.link.encode())
  }

  @write_data(cell, parts.size, u64(shape.refs))
  @write_data(cell, parts.size + 1, u64(shape.words))
}

inline fn Heap.shape_at(self, cell: Address) -> Shape {
  header = Header.decode(@memory.word_after(cell, 0))
  if not header.is_spine { return Shape { refs: header.refs, words: header.words } }
  Shape {
    refs: Size(@memory.word_after(cell, 1 + header.refs)),
    words: Size(@memory.word_after(cell, 2 + header.refs)),
  }
}

// A slot of an object, or of one of its parts.
data Place { cell: Address, slots: Size, slot: Size }

inline fn Heap.read(self, place: Place) -> u64 { @memory.word_after(place.cell, 1 + place.slot) }

// These two find a slot that isn't in an object's own cell, and leave its page resident.

inline fn Heap.ref_in_parts(edit self, cell: Address, index: Int) -> Place {
  shape = @shape_at(cell)
  if not 0 <= index < shape.refs { panic("the object has no such reference") }
  @slot_in_parts(cell, shape, index)
}

fn Heap.word_in_parts(edit self, cell: Address, index: Int) -> Place {
  shape = @shape_at(cell)
  if not 0 <= index < shape.words { panic("the object has no such word") }
  @slot_in_parts(cell, shape, shape.refs + index)
}

// The shape of the whole says which parts are spines, so their headers needn't be read. Each level
// is written out, since dividing by a constant is far quicker.
inline fn Heap.slot_in_parts(edit self, spine: Address, shape: Shape, slot: Size) -> Place {
  var place = Place { cell: spine, slots: shape.refs + shape.words, slot }
  place = @enter_part(place, large_part)
  place = @enter_part(place, medium_part)
  @enter_part(place, small_part)
}

// Follows a spine to the part that has the slot, if it's split into parts of this size.
inline fn Heap.enter_part(edit self, whole: Place, part_slots: Size) -> Place {
  split = Split.into(part_slots, whole.slots) else return whole
  index = split.part_with(whole.slot)
  part =
    Link.decode(@memory.word_after(whole.cell, 1 + index)) else panic("a spine has all its parts")
  @touch(page_of(part.cell))
  Place { cell: part.cell, slots: split.slots_in(index), slot: whole.slot - split.start_of(index) }
}
