// How the number of references to a cell follows a change to one object, or to one page.
part of links

pub proof fn no_objects_no_links(page: [u64]) {
  claim every target: Cell { links_on(page, no_bits, target) == 0 }
}

pub proof fn links_of_one_more(page: [u64], objects: PageBits, fewer: PageBits, added: Int) {
  require is_one_more(objects, fewer, added)
  claim every target: Cell {
    links_on(page, objects, target)
      == links_on(page, fewer, target) + links_from(page, added, target)
  } by {
    links_differ_at(page, objects, page, fewer, added, target)
  }
}

proof fn links_differ_at(
  a: [u64],
  in_a: PageBits,
  b: [u64],
  in_b: PageBits,
  changed: Int,
  target: Int,
) {
  require 0 <= changed < page_words
  require every offset in 0..page_words {
    offset == changed
      or links_if_held(a, in_a, offset, target) == links_if_held(b, in_b, offset, target)
  }

  claim links_on(a, in_a, target) - links_if_held(a, in_a, changed, target)
    == links_on(b, in_b, target) - links_if_held(b, in_b, changed, target)

  sum_differs_at(
    range_list(0, page_words),
    changed,
    offset => links_if_held(a, in_a, offset, target),
    offset => links_if_held(b, in_b, offset, target),
  )
}

pub proof fn links_split(page: [u64], whole: PageBits, part: PageBits) {
  require is_within(part, whole)
  claim every target: Cell {
    links_on(page, whole, target)
      == links_on(page, difference(whole, part), target) + links_on(page, part, target)
  }
}

// A page has a reference to a cell just when one of its objects does.
pub proof fn links_are_of_objects(page: [u64], objects: PageBits, target: Cell) {
  claim (links_on(page, objects, target) == 0) == every offset in 0..page_words {
    not holds(objects, offset) or links_from(page, offset, target) == 0
  }
}

pub proof fn no_match_no_links(page: [u64], objects: PageBits, target: Cell) {
  require every word in page { linked_cell(word) != target }
  claim links_on(page, objects, target) == 0

  links_are_of_objects(page, objects, target)
}

// Whether two pages have the same words in an object's cell.
pub spec fn have_same_cell(a: [u64], b: [u64], offset: Int, size: Int) -> Bool {
  0 <= offset
    and offset + size <= a.size
    and a.size == b.size
    and every at in offset..offset + size { a[at] == b[at] }
}

pub proof fn same_cell_same_links(a: [u64], b: [u64], offset: Int, size: Int) {
  require size > 0, have_same_cell(a, b, offset, size), words_taken(a[offset]) <= size
  claim b[offset] == a[offset] and slots_at(a, offset) == slots_at(b, offset)
  claim every target: Cell {
    links_from(a, offset, target) == links_from(b, offset, target)
  }
}

// Rewriting one cell, or making an object there, leaves the other objects' references alone.
pub proof fn rewrites_one(
  before: [u64],
  had: PageBits,
  after: [u64],
  has: PageBits,
  size: Int,
  changed: Int,
) {
  require size > 0, fit_their_cells(before, had, size), after.size == page_words
  require holds(has, changed), words_taken(after[changed]) <= size
  require every offset in 0..page_words {
    offset == changed
      or (holds(had, offset) == holds(has, offset)
        and (not holds(had, offset) or have_same_cell(before, after, offset, size)))
  }

  claim fit_their_cells(after, has, size)
  claim every target: Cell {
    links_on(after, has, target) - links_from(after, changed, target)
      == links_on(before, had, target)
        - if holds(had, changed) { links_from(before, changed, target) } else { 0 }
  } by {
    links_differ_at(after, has, before, had, changed, target)
  }
}

// Writing one of an object's slots changes its references only if that's a reference slot.
pub proof fn writes_slot(page: [u64], offset: Int, slot: Int, word: u64) {
  require 0 <= offset < page.size, offset + words_taken(page[offset]) <= page.size
  require 0 <= slot < words_taken(page[offset]) - 1

  spec at = offset + 1 + slot
  claim every target: Cell {
    links_from(page.with_item_at(at, word), offset, target) - links_from(page, offset, target)
      == if slot < Header.decode(page[offset]).refs {
        Int(points_at(word, target)) - Int(points_at(page[at], target))
      } else {
        0
      }
  }
}

pub spec fn has_null_slots(page: [u64], offset: Int) -> Bool {
  opaque

  0 <= offset < page.size
    and every at in offset + 1..min(offset + 1 + Header.decode(page[offset]).refs, page.size) {
      page[at] == 0
    }
}

pub proof fn null_slots_no_links(page: [u64], offset: Int) {
  require has_null_slots(page, offset)
  claim every target: Cell { links_from(page, offset, target) == 0 }
}

pub proof fn null_objects_no_links(page: [u64], objects: PageBits, target: Cell) {
  require every offset in 0..page_words {
    not holds(objects, offset) or has_null_slots(page, offset)
  }

  claim links_on(page, objects, target) == 0

  prove every offset in 0..page_words {
    if holds(objects, offset) { links_from(page, offset, target) == 0 }
  }
}

pub proof fn totals_differ_at(after: Sources, before: Sources, changed: Int) {
  require after.differ_only_at(before, changed), 0 <= changed < after.live.pages.size
  claim every target: Cell {
    after.total(target) - after.share(changed, after.live.on(changed), target)
      == before.total(target) - before.share(changed, before.live.on(changed), target)
  } by {
    sum_differs_at(
      range_list(0, after.live.pages.size),
      changed,
      page => after.share(page, after.live.on(page), target),
      page => before.share(page, before.live.on(page), target),
    )
  }
}

pub proof fn new_page_adds_nothing(after: Sources, before: Sources) {
  require after.live.pages == before.live.pages + [no_bits],
    identical(after.recorded, before.recorded)
  require every page in 0..before.live.pages.size {
    page_in(after.words, page) == page_in(before.words, page)
  }

  claim every target: Cell { after.total(target) == before.total(target) } by {
    no_objects_no_links(page_in(after.words, before.live.pages.size))
    sum_same(
      range_list(0, before.live.pages.size),
      page => after.share(page, after.live.on(page), target),
      page => before.share(page, before.live.on(page), target),
    )
  }
}

// Adding up over a list of pages is the same as going through all pages, and skipping the others.
proof fn sum_by_list(pages: [u32], count: Int, amount: fn(Int) -> Int) {
  require every at, page in pages {
    page < count and every earlier in 0..at { pages[earlier] != page }
  }

  decreases pages.size
  claim pages.sum(page => amount(page))
    == range_list(0, count).sum(page => if is_listed(pages, page) { amount(page) } else { 0 })

  if pages.size > 0 {
    rest = pages[..pages.size - 1]
    sum_by_list(rest, count, amount)
    sum_differs_at(
      range_list(0, count),
      pages[pages.size - 1],
      page => if is_listed(pages, page) { amount(page) } else { 0 },
      page => if is_listed(rest, page) { amount(page) } else { 0 },
    )
  }
}

spec fn is_listed(pages: [u32], wanted: Int) -> Bool {
  any page in pages { page == wanted }
}

pub proof fn total_splits(sources: Sources, memory: Memory, target: Cell) {
  require sources.words == memory.contents(), sources.live.pages.size == memory.page_count()
  require every page in 0..memory.page_count() {
    sources.live.on(page) == no_bits
      or memory.state_of(page) is :resident
      or (memory.state_of(page) is :swapped and sources.recorded.has(page))
  }

  claim sources.total(target)
    == bookmarks_of(memory, sources.live, target) + sources.returned(memory, target)

  sum_by_list(
    memory.frames,
    memory.page_count(),
    page => sources.share(page, sources.live.on(page), target),
  )
  prove every page in 0..memory.page_count() {
    share = sources.share(page, sources.live.on(page), target)
    share
      == bookmarks_from(memory, sources.live, page, target)
        + if is_listed(memory.frames, page) { share } else { 0 }
  } by {
    no_objects_no_links(page_in(sources.words, page))
  }
}

// Only the swapped pages have a say in an object's bookmarks.
pub proof fn same_swap_same_bookmarks(memory: Memory, live: CellSet, before: Memory, had: CellSet) {
  require memory.is_undisturbed_since(before), live.pages.size == had.pages.size
  require every page in 0..live.pages.size {
    memory.state_of(page) is :resident or live.on(page) == had.on(page)
  }

  claim every target: Cell {
    bookmarks_of(memory, live, target) == bookmarks_of(before, had, target)
  } by {
    sum_same(
      range_list(0, live.pages.size),
      page => bookmarks_from(memory, live, page, target),
      page => bookmarks_from(before, had, page, target),
    )
  }
}

// Whatever an object in swap points at on another page has a bookmark.
pub proof fn swap_bookmarks_its_targets(memory: Memory, live: CellSet, holder: Cell, target: Cell) {
  claim if is_held_from_swap(memory, live, holder, target) {
    bookmarks_of(memory, live, target) > 0
  }

  links_are_of_objects(
    page_in(memory.contents(), page_of(holder)),
    live.on(page_of(holder)),
    target,
  )
  if is_held_from_swap(memory, live, holder, target) {
    sum_without(
      range_list(0, live.pages.size),
      page_of(holder),
      page => bookmarks_from(memory, live, page, target),
    )
  }
}
