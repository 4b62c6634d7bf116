// The pages of each large object. They're listed beside the heap, so that shelving can find them
// while the object's spines are in swap.
import ./cell_set { Cell, PageBits, has_offset, holds }
import ./memory { Page, offset_of, page_of }

data Entry { object: Cell, pages: List<u32> }

// Objects are freed a page at a time, so each entry is kept under its object's own page.
pub type PageLists { entries: Map<Page, List<Entry>> = Map() }

pub fn PageLists.new() -> PageLists {
  claim every cell: Cell { not result.has(cell) }

  PageLists {}
}

pub spec fn PageLists.has(self, object: Cell) -> Bool {
  opaque

  @entries.get(page_of(object)) is some(entries) and any entry in entries { entry.object == object }
}

pub fn PageLists.add(edit self, object: Cell, take pages: List<u32>) {
  claim every cell: Cell { @has(cell) == (cell == object or (old self).has(cell)) }

  @entries.get_or_insert(page_of(object), []).push(Entry { object, pages })
}

// A small object has none. A page may be listed more than once.
pub fn PageLists.of(self, object: Cell) -> [u32] {
  claim result.is_empty() or @has(object)

  entries = @entries.get(page_of(object)) else return []
  entry = entries.first_where(entry => entry.object == object) else return []
  entry.pages
}

// Call this when some of a page's objects are freed.
pub fn PageLists.forget(edit self, page: Page, objects: PageBits) {
  claim every cell: Cell {
    @has(cell)
      == ((old self).has(cell) and not (page_of(cell) == page and holds(objects, offset_of(cell))))
  }

  edit entries = @entries.get(page) else return
  entries.retain(entry => not has_offset(objects, offset_of(entry.object)))
  if entries.is_empty() { @entries.swap_remove(page) }
}
