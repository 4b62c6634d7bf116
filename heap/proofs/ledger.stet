// What follows from the counts being right.
part of ledger

proof fn admits_objects(ledger: Ledger, cell: Cell) {
  claim if ledger.counts_only_objects()
      and holds(ledger.space.live.on(page_of(cell)), offset_of(cell)) {
    ledger.counts.admits(cell, ledger.space.size_on(page_of(cell)))
  }
}

// An object's count is its bookmarks, plus the references from pages that have returned.
pub proof fn counts_bookmarks(ledger: Ledger, memory: Memory, cell: Cell) {
  spec sources = ledger.sources(memory.contents())

  require memory.agrees_with(ledger), ledger.marking is :bookmarking

  claim ledger.count_of(cell)
    == bookmarks_of(memory, ledger.space.live, cell) + sources.returned(memory, cell)

  links.total_splits(ledger.sources(memory.contents()), memory, cell)
}

// So once the counts are settled, whatever a swapped-out page points at on another is an object.
pub proof fn swap_points_at_objects(ledger: Ledger, memory: Memory) {
  require memory.agrees_with(ledger), ledger.marking is :bookmarking, ledger.is_settled()
  claim every holder: Cell {
    every target: Cell {
      if is_held_from_swap(memory, ledger.space.live, holder, target) {
        ledger.space.live.has(target)
      }
    }
  } by {
    links.swap_bookmarks_its_targets(memory, ledger.space.live, holder, target)
    counts_bookmarks(ledger, memory, target)
  }
}

pub proof fn counts_lead_to_objects(ledger: Ledger, words: [u64], page: Page, target: Cell) {
  require ledger.is_right_for(words), ledger.is_settled()
  claim ledger.space.live.has(target)
    or ledger.sources(words).share(page, ledger.space.live.on(page), target) == 0

  sources = ledger.sources(words)

  // Only an object has a count, and a page's share is no more than that.
  prove ledger.space.live.has(target) or not ledger.counts.sizes.has(target)
  prove ledger.count_of(target) == ledger.counts.of(target)
  prove ledger.space.live.has(target) or sources.total(target) == 0
  links.no_objects_no_links(page_in(words, page))
  if page < ledger.space.page_count() {
    sum_without(
      range_list(0, sources.live.pages.size),
      page,
      other => sources.share(other, sources.live.on(other), target),
    )
  }
}
