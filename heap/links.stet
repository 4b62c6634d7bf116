// What the heap's words say about who points at whom. These definitions read only the objects
// themselves, and the claims about counts and collections are stated in them. None of it runs.
import bitset { BitSet }
import ./cell_set { Cell, CellSet, PageBits, difference, holds, is_one_more, is_within, no_bits }
import ./memory { Memory, differ_only_on, max_pages, offset_of, page_in, page_of, page_words }
import ./object { Header, linked_cell, points_at, slots_at }
import ./space { Space }

part proofs/links

// How many of one object's references are to a cell.
pub spec fn links_from(page: [u64], offset: Int, target: Int) -> Int {
  opaque

  claim result >= 0

  slots_at(page, offset).count(word => points_at(word, target))
}

// How many references to a cell there are in some of a page's objects.
pub spec fn links_on(page: [u64], objects: PageBits, target: Int) -> Int {
  opaque

  claim result >= 0

  range_list(0, page_words).sum(offset => links_if_held(page, objects, offset, target))
}

spec fn links_if_held(page: [u64], objects: PageBits, offset: Int, target: Int) -> Int {
  if holds(objects, offset) { links_from(page, offset, target) } else { 0 }
}

// Whether one object has a reference to another.
pub spec fn refers(words: [u64], cell: Cell, target: Cell) -> Bool {
  links_from(page_in(words, page_of(cell)), offset_of(cell), target) > 0
}

// Whether a collection has kept each root, and whatever any object that it kept points at.
pub spec fn keeps_what_is_held(words: [u64], roots: CellSet, had: CellSet, has: CellSet) -> Bool {
  (every root: Cell {
    if roots.has(root) and had.has(root) { has.has(root) }
  })
    and every holder: Cell {
      every target: Cell {
        if has.has(holder) and refers(words, holder, target) and had.has(target) { has.has(target) }
      }
    }
}

// So it has kept the end of every path from a root, or from anything else that it kept.
pub proof fn keeps_every_path(
  words: [u64],
  roots: CellSet,
  had: CellSet,
  has: CellSet,
  path: [Cell],
) {
  require keeps_what_is_held(words, roots, had, has)
  require path.size > 0, roots.has(path[0]) or has.has(path[0])
  require every at, cell in path {
    had.has(cell) and (at == 0 or refers(words, path[at - 1], cell))
  }

  decreases path.size
  claim has.has(path[path.size - 1])

  if path.size > 1 {
    keeps_every_path(words, roots, had, has, path[..path.size - 1])
  }
}

// Whether a root leads to each of these cells. If so, any set that has the roots, and whatever its
// own members point at, has them too.
pub spec fn has_no_garbage(words: [u64], roots: CellSet, cells: CellSet) -> Bool {
  every set: CellSet {
    if is_closed(words, roots, set) { has_all(set, cells) }
  }
}

pub spec fn is_closed(words: [u64], roots: CellSet, set: CellSet) -> Bool {
  opaque

  has_all(set, roots) and every holder: Cell {
    every target: Cell {
      if set.has(holder) and refers(words, holder, target) { set.has(target) }
    }
  }
}

pub spec fn has_all(set: CellSet, part: CellSet) -> Bool {
  every cell: Cell { set.has(cell) or not part.has(cell) }
}

// Whether each object that's left was there before, and has the same words.
pub spec fn keeps_contents(was: [u64], had: Space, now: [u64], has: Space) -> Bool {
  every page in 0..has.page_count() {
    every offset in 0..page_words {
      if holds(has.live.on(page), offset) {
        holds(had.live.on(page), offset)
          and have_same_cell(page_in(was, page), page_in(now, page), offset, had.size_on(page))
      }
    }
  }
}

// Whether an object on a swapped-out page points at a cell on another page.
pub spec fn is_held_from_swap(memory: Memory, live: CellSet, holder: Cell, target: Cell) -> Bool {
  live.has(holder)
    and memory.state_of(page_of(holder)) is :swapped
    and page_of(holder) != page_of(target)
    and refers(memory.contents(), holder, target)
}

// How many references to a cell are on swapped-out pages, other than its own.
pub spec fn bookmarks_of(memory: Memory, live: CellSet, target: Cell) -> Int {
  opaque

  claim result >= 0

  range_list(0, live.pages.size).sum(page => bookmarks_from(memory, live, page, target))
}

spec fn bookmarks_from(memory: Memory, live: CellSet, page: Int, target: Cell) -> Int {
  if memory.state_of(page) is not :swapped or page == page_of(target) { return 0 }
  links_on(page_in(memory.contents(), page), live.on(page), target)
}

// Whether no object's header says that it's bigger than its cell.
pub spec fn fit_their_cells(page: [u64], objects: PageBits, size: Int) -> Bool {
  page.size == page_words and every offset in 0..page_words {
    not holds(objects, offset) or words_taken(page[offset]) <= size
  }
}

pub spec fn words_taken(header: u64) -> Int {
  1 + Header.decode(header).refs + Header.decode(header).words
}

// The objects, and which pages' references are recorded.
pub spec data Sources { words: List<u64>, live: CellSet, recorded: BitSet }

// What a cell's count should be.
pub spec fn Sources.total(self, target: Cell) -> Int {
  opaque

  claim result >= 0

  range_list(0, @live.pages.size).sum(page => @share(page, @live.on(page), target))
}

// How much of that comes from some of one page's objects.
pub spec fn Sources.share(self, page: Int, objects: PageBits, target: Cell) -> Int {
  if not @recorded.has(page) or page == page_of(target) { return 0 }
  links_on(page_in(@words, page), objects, target)
}

// How much of it comes from the pages that are in RAM.
pub spec fn Sources.returned(self, memory: Memory, target: Cell) -> Int {
  claim result >= 0

  @share_of(memory.frames, target)
}

pub spec fn Sources.share_of(self, pages: [u32], target: Cell) -> Int {
  claim result >= 0

  pages.sum(page => @share(page, @live.on(page), target))
}

pub spec fn Sources.differ_only_at(self, before: Sources, changed: Int) -> Bool {
  @live.pages.size == before.live.pages.size
    and @live.pages.size <= max_pages
    and every page in 0..@live.pages.size {
      page == changed
        or (@live.on(page) == before.live.on(page)
          and @recorded.has(page) == before.recorded.has(page)
          and page_in(@words, page) == page_in(before.words, page))
    }
}
