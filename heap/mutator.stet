// Every write to the heap's words. Each one stays inside its object, and keeps the counts right.
import ./cell_set { Cell, holds, is_one_more }
import ./ledger { Ledger }
import ./links { has_null_slots, have_same_cell, links_from, words_taken }
import ./memory { Memory, Page, differ_only_on, offset_of, page_in, page_of, page_words }
import ./object { Header, points_at }
import ./space { CellSize }

part proofs/mutator

// Writes a reference slot of an object whose page is resident.
pub inline fn write_ref(
  edit memory: Memory,
  edit ledger: Ledger,
  cell: Cell,
  index: Size,
  word: u64,
) {
  require ledger.space.live.has(cell), index < Header.decode(memory.word_after(cell, 0)).refs
  proved require memory.agrees_with(ledger)
  claim memory.agrees_with(ledger)
    and ledger.has_same_pages(old ledger)
    and has_set(memory, old memory, cell, 1 + index, word)
  claim spares_neighbors(memory, old memory, ledger, cell)

  before = memory.word_after(cell, 1 + index)
  memory.write(cell, 1 + index, word)
  proof sets_slot(old memory, memory, ledger, cell, index, word)
  ledger.note_write(page_of(cell), before, word)
}

// Writes a slot that holds data, in the same way. The slots before it include the references.
pub inline fn write_data(edit memory: Memory, ledger: Ledger, cell: Cell, slot: Size, word: u64) {
  require ledger.space.live.has(cell), Header.decode(memory.word_after(cell, 0)).holds_data(slot)
  proved require memory.agrees_with(ledger)
  claim memory.agrees_with(ledger) and has_set(memory, old memory, cell, 1 + slot, word)
  claim spares_neighbors(memory, old memory, ledger, cell)

  memory.write(cell, 1 + slot, word)
  proof sets_slot(old memory, memory, ledger, cell, slot, word)
}

// Whether the only change to memory is to one word of a cell.
pub spec fn has_set(memory: Memory, before: Memory, cell: Cell, distance: Int, word: u64) -> Bool {
  page = page_of(cell)
  0 <= offset_of(cell) + distance < page_words
    and memory.has_written_on(before, page)
    and page_in(memory.contents(), page)
      == page_in(before.contents(), page).with_item_at(offset_of(cell) + distance, word)
}

// Whether the other objects on a cell's page have the same words.
pub spec fn spares_neighbors(memory: Memory, before: Memory, ledger: Ledger, cell: Cell) -> Bool {
  page = page_of(cell)
  (was, now) = (page_in(before.contents(), page), page_in(memory.contents(), page))
  every offset in 0..page_words {
    if holds(ledger.space.live.on(page), offset) and offset != offset_of(cell) {
      have_same_cell(was, now, offset, ledger.space.size_on(page))
    }
  }
}

// Whether each object that was there still is, in a cell with the same size and the same words.
pub spec fn keeps_objects(memory: Memory, ledger: Ledger, before: Memory, had: Ledger) -> Bool {
  every page in 0..had.space.page_count() {
    size = had.space.size_on(page)
    every offset in 0..page_words {
      if holds(had.space.live.on(page), offset) {
        holds(ledger.space.live.on(page), offset)
          and ledger.space.size_on(page) == size
          and have_same_cell(
            page_in(before.contents(), page),
            page_in(memory.contents(), page),
            offset,
            size,
          )
      }
    }
  }
}

// Whether each object either points at nothing, or was there before with the same words.
pub spec fn adds_only_blanks(memory: Memory, ledger: Ledger, before: Memory, had: Ledger) -> Bool {
  every page in 0..ledger.space.page_count() {
    (was, now) = (page_in(before.contents(), page), page_in(memory.contents(), page))
    every offset in 0..page_words {
      if holds(ledger.space.live.on(page), offset) and not has_null_slots(now, offset) {
        holds(had.space.live.on(page), offset)
          and have_same_cell(was, now, offset, had.space.size_on(page))
      }
    }
  }
}

// Makes a blank cell into an object.
pub inline fn write_header(edit memory: Memory, ledger: Ledger, cell: Cell, header: Header) {
  proved require memory.agrees_with(ledger)
    and is_blank(memory, ledger, cell, 1 + header.refs + header.words)
  claim memory.agrees_with(ledger) and has_set(memory, old memory, cell, 0, header.encode())
  claim adds_only_blanks(memory, ledger, old memory, ledger)

  memory.write(cell, 0, header.encode())
  proof {
    links.null_slots_no_links(page_in((old memory).contents(), page_of(cell)), offset_of(cell))
    links.null_slots_no_links(page_in(memory.contents(), page_of(cell)), offset_of(cell))
    rewrites_cell(old memory, memory, ledger, cell)
  }
}

// Whether a cell has been taken, and has at least this many words, all of which are zero.
pub spec fn is_blank(memory: Memory, ledger: Ledger, cell: Cell, words: Int) -> Bool {
  size = ledger.space.size_on(page_of(cell))
  holds(ledger.space.live.on(page_of(cell)), offset_of(cell))
    and words <= size
    and offset_of(cell) + size <= page_words
    and every at in offset_of(cell)..offset_of(cell) + size {
      page_in(memory.contents(), page_of(cell))[at] == 0
    }
}

// Takes a cell that was blanked earlier, if there's one left in the run for its size.
pub inline fn take_from_run(memory: Memory, edit ledger: Ledger, size: CellSize) -> Cell? {
  proved require memory.agrees_with(ledger)
  claim memory.agrees_with(ledger)
  claim adds_only_blanks(memory, ledger, memory, old ledger)
  claim if result is some(cell) { is_blank(memory, ledger, cell, size) }

  cell = try ledger.space.take_from_run(size)
  proof takes_blank_cell(memory, old ledger, memory, ledger, cell)
  cell
}

// Takes a cell of a resident page, and blanks it together with the free ones that follow it.
pub fn start_run(edit memory: Memory, edit ledger: Ledger, page: Page, size: CellSize) -> Cell {
  proved require memory.agrees_with(ledger)
    and memory.state_of(page) is :resident
    and ledger.space.can_hold(page, size)
  claim memory.agrees_with(ledger) and is_blank(memory, ledger, result, size)
  claim keeps_objects(memory, ledger, old memory, old ledger)
    and not (old ledger).space.live.has(result)
  claim adds_only_blanks(memory, ledger, old memory, old ledger)

  cell = ledger.space.take_cell(page, size)
  end = ledger.space.start_run(cell, size)
  memory.blank(cell, end)
  proof takes_blank_cell(old memory, old ledger, memory, ledger, cell)
  cell
}
