// Where cells start, which pool a page belongs in, and what a change to a page leaves alone.
part of space

// Whether a cell starts this many words into a page that's cut to this size.
pub spec fn is_start(offset: Int, size: Int) -> Bool {
  opaque

  claim if result { 0 <= offset and offset + size <= page_words }

  size > 0 and 0 <= offset and offset % size == 0 and offset + size <= page_words
}

pub proof fn cells_are_apart(a: Int, b: Int, size: Int) {
  about is_start(a, size), is_start(b, size)
  claim if is_start(a, size) and is_start(b, size) and a < b { a + size <= b }
}

proof fn cell_ends_by_last(offset: Int, size: CellSize) {
  claim if is_start(offset, size) { offset + size <= page_words / size * size }

  if is_start(offset, size) {
    prove offset + size == (offset / size + 1) * size
    prove offset / size + 1 <= page_words / size
  }
}

pub spec fn are_starts(bits: PageBits, size: Int) -> Bool {
  every offset in 0..page_words { not holds(bits, offset) or is_start(offset, size) }
}

spec fn Run.has(self, address: Int, size: Int) -> Bool {
  @next < @last and @next <= address < @last + size
}

spec fn Run.is_free(self, page: Int, live: PageBits, size: Int) -> Bool {
  is_start(@next - page * page_words, size)
    and @last + size <= (page + 1) * page_words
    and every offset in 0..page_words {
      not (holds(live, offset) and @has(page * page_words + offset, size))
    }
}

// Whether a word is set aside for a run's cells.
pub spec fn Space.reserves(self, page: Int, offset: Int) -> Bool {
  opaque

  0 <= page < @page_count()
    and 0 <= offset < page_words
    and @runs[Pool.open(size_from(@extra_granules[page])).index()].has(
      page * page_words + offset,
      @size_on(page),
    )
}

pub proof fn runs_avoid(space: Space, page: Int, object: Int) {
  require holds(space.live.on(page), object)
  claim is_start(object, space.size_on(page))
  claim every offset in object..object + space.size_on(page) { not space.reserves(page, offset) }
}

pub spec fn Space.page_count(self) -> Int { @live.pages.size }

pub spec fn Space.size_on(self, page: Int) -> Int {
  if 0 <= page < @page_count() { size_from(@extra_granules[page]) } else { page_words }
}

spec fn Entry.is_in(self, pool: Pool) -> Bool {
  self is :pooled(listing) and listing.pool == pool.index()
}

// Whether a page is in the pool where it belongs, if it's in this state.
pub spec fn Space.is_filed(self, page: Int, state: State) -> Bool {
  opaque

  claim if result {
    0 <= page < @page_count() and (state is not :unmapped or @live.pages[page] == no_bits)
  }

  if not 0 <= page < @page_count() { return false }
  entry = @entries[page]
  if @live.pages[page] == no_bits {
    return if state is :resident { entry.is_in(:empty) } else { entry is :unmapped }
  }

  size = size_from(@extra_granules[page])
  match state {
    :unmapped => false
    :resident => @full_pages.has(page) or entry.is_in(:open(size))
    :swapped => @full_pages.has(page) or entry.is_in(:open_in_swap(size))
  }
}

// Whether the other pages have the same objects and are filed as they were.
pub spec fn Space.differs_only_at(self, before: Space, changed: Int) -> Bool {
  @page_count() == before.page_count()
    and (every page in 0..@page_count() {
      page == changed
        or (@live.pages[page] == before.live.pages[page] and @size_on(page) == before.size_on(page))
    })
    and @keeps_filing(before, changed)
}

pub spec fn Space.keeps_filing(self, before: Space, changed: Int) -> Bool {
  every page in 0..@page_count() {
    every state: State {
      page == changed or @is_filed(page, state) or not before.is_filed(page, state)
    }
  }
}

// Whether no page's cells have changed in size, and no more of them are set aside.
pub spec fn Space.is_cut_as(self, before: Space) -> Bool {
  @page_count() == before.page_count()
    and (every page in 0..@page_count() { @size_on(page) == before.size_on(page) })
    and @reserves_no_more(before)
}

pub spec fn Space.reserves_no_more(self, before: Space) -> Bool {
  every page in 0..@page_count() {
    every offset in 0..page_words { before.reserves(page, offset) or not @reserves(page, offset) }
  }
}

// Whether the only new object is in this cell. A page's size changes only while it has no objects.
pub spec fn Space.has_taken(self, before: Space, cell: Cell, size: Int) -> Bool {
  page = page_of(cell)
  page < @page_count()
    and @differs_only_at(before, page)
    and is_one_more(@live.pages[page], before.live.pages[page], offset_of(cell))
    and @size_on(page) == size
    and before.can_hold(page, size)
    and @reserves_no_more(before)
}

// Whether just these objects have gone.
pub spec fn Space.has_freed(self, before: Space, page: Int, objects: PageBits) -> Bool {
  0 <= page < @page_count()
    and @differs_only_at(before, page)
    and @is_cut_as(before)
    and @live.pages[page] == difference(before.live.pages[page], objects)
}

pub spec fn Space.can_hold(self, page: Int, size: Int) -> Bool {
  0 <= page < @page_count() and (@live.pages[page] == no_bits or @size_on(page) == size)
}

// Whether a page can take a cell of this size, provided that it's in the right pool.
pub spec fn Space.suits(self, page: Int, size: Int) -> Bool {
  0 <= page < @page_count()
    and every state: State { @can_hold(page, size) or not @is_filed(page, state) }
}
