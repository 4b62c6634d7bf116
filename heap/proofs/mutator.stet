// What a write to one cell does to the layout, and to what the counts should be.
part of mutator

proof fn rewrites_cell(before: Memory, after: Memory, ledger: Ledger, cell: Cell) {
  spec page = page_of(cell)
  spec offset = offset_of(cell)
  spec size = ledger.space.size_on(page)
  spec was = page_in(before.contents(), page)
  spec now = page_in(after.contents(), page)

  require ledger.has_right_layout(before.contents()), holds(ledger.space.live.on(page), offset)
  require differ_only_on(after.contents(), before.contents(), page),
    words_taken(now[offset]) <= size
  require every at in 0..page_words { offset <= at < offset + size or now[at] == was[at] }

  claim ledger.has_right_layout(after.contents())
  claim every target: Cell {
    ledger.sources(after.contents()).total(target) - ledger.sources(before.contents()).total(target)
      == if ledger.is_recorded(page) and page_of(target) != page {
        links_from(now, offset, target) - links_from(was, offset, target)
      } else {
        0
      }
  }

  space.runs_avoid(ledger.space, page, offset)
  links.rewrites_one(was, ledger.space.live.on(page), now, ledger.space.live.on(page), size, offset)
  links.totals_differ_at(ledger.sources(after.contents()), ledger.sources(before.contents()), page)
}

proof fn sets_slot(
  before: Memory,
  after: Memory,
  ledger: Ledger,
  cell: Cell,
  slot: Size,
  word: u64,
) {
  spec page = page_of(cell)
  spec was = page_in(before.contents(), page)

  require ledger.has_right_layout(before.contents()),
    holds(ledger.space.live.on(page), offset_of(cell))
  require slot < words_taken(was[offset_of(cell)]) - 1, has_set(after, before, cell, 1 + slot, word)

  claim ledger.has_right_layout(after.contents())
  claim every target: Cell {
    ledger.sources(after.contents()).total(target) - ledger.sources(before.contents()).total(target)
      == if ledger.is_recorded(page)
          and page_of(target) != page
          and slot < Header.decode(was[offset_of(cell)]).refs {
            Int(points_at(word, target)) - Int(points_at(was[offset_of(cell) + 1 + slot], target))
          } else {
            0
          }
  }

  links.writes_slot(was, offset_of(cell), slot, word)
  rewrites_cell(before, after, ledger, cell)
}

proof fn takes_blank_cell(before: Memory, had: Ledger, after: Memory, has: Ledger, cell: Cell) {
  spec page = page_of(cell)
  spec size = has.space.size_on(page)
  spec was = page_in(before.contents(), page)
  spec now = page_in(after.contents(), page)

  require had.has_right_layout(before.contents()), is_blank(after, has, cell, 0)
  require differ_only_on(after.contents(), before.contents(), page)
  require has.space.differs_only_at(had.space, page), had.space.can_hold(page, size)
  require identical(has.sources([]).recorded, had.sources([]).recorded)
  require is_one_more(has.space.live.on(page), had.space.live.on(page), offset_of(cell))
  require every offset in 0..page_words {
    not holds(had.space.live.on(page), offset) or have_same_cell(was, now, offset, size)
  }

  claim links.fit_their_cells(now, has.space.live.on(page), size)
  claim every target: Cell {
    has.sources(after.contents()).total(target) == had.sources(before.contents()).total(target)
  }

  links.null_slots_no_links(now, offset_of(cell))
  links.rewrites_one(
    was,
    had.space.live.on(page),
    now,
    has.space.live.on(page),
    size,
    offset_of(cell),
  )
  links.totals_differ_at(has.sources(after.contents()), had.sources(before.contents()), page)
}
