// What the heap's words say about who points at whom. These definitions read only the objects
// themselves, and the claims about counts and collections are stated in them. None of it runs.
import bitset { BitSet }
import ./cell_set { Cell, CellSet, PageBits, difference, holds, is_one_more, is_within, no_bits }
import ./memory { Memory, differ_only_on, max_pages, offset_of, page_in, page_of, page_words }
import ./object { Header, cell_in, points_at, slots_at }
import ./space { are_starts }

part proofs/links

// How many of one object's references are to a cell.
pub spec fn links_from(page: [u64], offset: Int, target: Int) -> Int {
  opaque

  claim result >= 0

  slots_at(page, offset).count(word => points_at(word, target))
}

// How many references to a cell there are in some of a page's objects.
pub spec fn links_on(page: [u64], objects: PageBits, target: Int) -> Int {
  opaque

  claim result >= 0

  range_list(0, page_words).sum(offset => links_if_held(page, objects, offset, target))
}

spec fn links_if_held(page: [u64], objects: PageBits, offset: Int, target: Int) -> Int {
  if holds(objects, offset) { links_from(page, offset, target) } else { 0 }
}

// Whether one object has a reference to another.
pub spec fn refers(words: [u64], cell: Cell, target: Cell) -> Bool {
  links_from(page_in(words, page_of(cell)), offset_of(cell), target) > 0
}

// Whether an object on a swapped-out page points at a cell on another page.
pub spec fn is_held_from_swap(memory: Memory, live: CellSet, holder: Cell, target: Cell) -> Bool {
  live.has(holder)
    and memory.state_of(page_of(holder)) is :swapped
    and page_of(holder) != page_of(target)
    and refers(memory.contents(), holder, target)
}

// How many references to a cell are on swapped-out pages, other than its own.
pub spec fn bookmarks_of(memory: Memory, live: CellSet, target: Cell) -> Int {
  opaque

  claim result >= 0

  range_list(0, live.pages.size).sum(page => bookmarks_from(memory, live, page, target))
}

spec fn bookmarks_from(memory: Memory, live: CellSet, page: Int, target: Cell) -> Int {
  if memory.state_of(page) is not :swapped or page == page_of(target) { return 0 }
  links_on(page_in(memory.contents(), page), live.on(page), target)
}

// Whether no object's header says that it's bigger than its cell.
pub spec fn fit_their_cells(page: [u64], objects: PageBits, size: Int) -> Bool {
  page.size == page_words and every offset in 0..page_words {
    not holds(objects, offset) or words_taken(page[offset]) <= size
  }
}

pub spec fn words_taken(header: u64) -> Int {
  1 + Header.decode(header).refs + Header.decode(header).words
}

// The objects, and which pages' references are counted.
pub spec data Sources { words: List<u64>, live: CellSet, counted: BitSet }

// What a cell's count should be.
pub spec fn Sources.total(self, target: Cell) -> Int {
  opaque

  claim result >= 0

  range_list(0, @live.pages.size).sum(page => @share(page, @live.on(page), target))
}

// How much of that comes from some of one page's objects.
pub spec fn Sources.share(self, page: Int, objects: PageBits, target: Cell) -> Int {
  if not @counted.has(page) or page == page_of(target) { return 0 }
  links_on(page_in(@words, page), objects, target)
}

// How much of it comes from the pages that are in RAM.
pub spec fn Sources.returned(self, memory: Memory, target: Cell) -> Int {
  claim result >= 0

  memory.frames.sum(page => @share(page, @live.on(page), target))
}

pub spec fn Sources.differ_only_at(self, before: Sources, changed: Int) -> Bool {
  @live.pages.size == before.live.pages.size
    and @live.pages.size <= max_pages
    and every page in 0..@live.pages.size {
      page == changed
        or (@live.on(page) == before.live.on(page)
          and @counted.has(page) == before.counted.has(page)
          and page_in(@words, page) == page_in(before.words, page))
    }
}
