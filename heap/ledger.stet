// The heap's record of its pages, and how it answers the kernel when they come and go.
//
// A page's references are counted when it first leaves. Pages in a heap that has outgrown its RAM
// come and go all the time, so the counts stand while the page is back, and follow what's written
// to it. Its next departure then has nothing to add. An object's bookmarks are its count, less the
// references from pages that have returned.
import bitset { BitSet }
import parallel
import ./cell_set { Cell, PageBits, add_cell, cells_in, holds, is_within, no_bits }
import ./counts { Counts }
import ./memory { Answer, Memory, Page, State, Tenant, offset_of, page_of, page_words }
import ./object { Link, each_target, may_point_at }
import ./space { CellSize, Space }

// An ordinary heap keeps no bookmarks, so each of its collections has to be a full one.
pub type Marking = bookmarking | ordinary

// Changes to the counts are made in batches of about this many, so that their cache misses overlap.
const batch_size = 256

// A change is a cell, whose spare low bit is set if its count goes down.
type Change = u32

fn cell_in(change: Change) -> Cell { Cell(change - change % 2) }
fn release_of(cell: Cell) -> Change { u32(cell + 1) }
fn is_release(change: Change) -> Bool { change % 2 == 1 }

pub type Ledger {
  pub readonly marking: Marking,
  pub space: Space,

  // The pages that have left since they were last empty, and for each object, how many references
  // to it are on those pages, apart from its own.
  counted_pages: BitSet = BitSet.new(),
  counts: Counts,
  changes: List<Change> = [],
}

// An object's count, once the changes that are waiting have been made.
pub spec fn Ledger.count_of(self, cell: Cell) -> Int {
  @counts.of(cell) + net_change(@changes, cell)
}

spec fn net_change(changes: [Change], cell: Cell) -> Int {
  changes.count(change => change == cell) - changes.count(change => change == cell + 1)
}

// Whether each cell that has a count holds an object, and has the size that it was counted at.
pub spec fn Ledger.counts_only_objects(self) -> Bool {
  every cell, size in @counts.sizes {
    holds(@space.live.on(page_of(cell)), offset_of(cell)) and size == @space.size_on(page_of(cell))
  }
}

// Whether nothing but the counts has changed.
pub spec fn Ledger.has_same_pages(self, before: Ledger) -> Bool {
  @marking == before.marking
    and identical(@space, before.space)
    and identical(@counted_pages, before.counted_pages)
}

proof fn admits_objects(ledger: Ledger, cell: Cell) {
  claim if ledger.counts_only_objects()
      and holds(ledger.space.live.on(page_of(cell)), offset_of(cell)) {
    ledger.counts.admits(cell, ledger.space.size_on(page_of(cell)))
  }
}

pub fn Ledger.new(marking: Marking) -> Ledger {
  Ledger { marking, space: Space.new(), counts: Counts.new() }
}

pub fn Ledger.add_page(edit self) {
  @space.add_page()
  @counts.add_page()
}

pub fn Ledger.is_counted(self, page: Page) -> Bool { @counted_pages.has(page) }

// How many references to an object are on swapped-out pages, other than its own. Unless its count
// is zero, this searches all the pages that have returned.
pub fn Ledger.bookmarks(self, cell: Cell, memory: Memory) -> Int {
  count = @count(cell)
  if count == 0 { return 0 }
  count - parallel.reduce(
    memory.frames,
    0,
    (sum, page) => sum + @counted_from(page, cell, memory),
    (a, b) => a + b,
  )
}

// How much of an object's count comes from one resident page.
fn Ledger.counted_from(self, page: Page, cell: Cell, memory: Memory) -> Int {
  if not @is_counted(page) or not may_point_at(memory.words_of(page), cell) { return 0 }
  var count = 0
  each_outside_target(
    page,
    @space.live.pages[page],
    memory.words_of(page),
    target => count += Int(target == cell),
  )
  count
}

// Call this when a reference slot is written, with the words that it held and holds.
pub inline fn Ledger.note_write(edit self, page: Page, before: u64, after: u64) {
  proved require @counts_only_objects()
  claim @counts_only_objects() and @has_same_pages(old self)

  if @is_counted(page) { @recount(page, before, after) }
}

fn Ledger.recount(edit self, page: Page, before: u64, after: u64) {
  proved require @counts_only_objects()
  claim @counts_only_objects() and @has_same_pages(old self)

  if Link.decode(after) is some(link) and page_of(link.cell) != page { @changes.push(link.cell) }
  if Link.decode(before) is some(link) and page_of(link.cell) != page {
    @changes.push(link.cell | 1)
  }

  @settle_if_due()
}

// Adds to a list the target of each counted reference in some of a page's objects.
pub fn Ledger.list_counted(
  self,
  page: Page,
  objects: PageBits,
  words: [u64],
  edit targets: List<u32>,
) {
  if @is_counted(page) {
    each_outside_target(page, objects, words, target => targets.push(u32(target)))
  }
}

// Takes references out of the counts, since they're about to be cleared or freed.
pub fn Ledger.withdraw(edit self, targets: [u32]) {
  proved require @counts_only_objects()
  claim @counts_only_objects() and @has_same_pages(old self)
  claim every cell: Cell {
    @count_of(cell) == (old self).count_of(cell) - targets.count(target => target == cell)
  }

  for at, target in targets {
    invariant @counts_only_objects() and @has_same_pages(old self)
    invariant every cell: Cell {
      @count_of(cell) == (old self).count_of(cell) - targets[..at].count(done => done == cell)
    }

    @changes.push(release_of(Cell(target)))
    @settle_if_due()
  }
}

fn Ledger.count(self, cell: Cell) -> Int {
  claim if @counts_only_objects() and @space.live.has(cell) { result == @count_of(cell) }

  proof admits_objects(self, cell)

  var count = @counts.count(cell, @space.cell_size(page_of(cell)))
  spec settled = count
  for at, change in @changes {
    invariant count == settled + net_change(@changes[..at], cell)

    if cell_in(change) == cell {
      count += if is_release(change) { -1 } else { 1 }
    }
  }

  count
}

pub fn Ledger.prefetch_page(self, page: Page) {
  @counts.prefetch_page(page)
  @space.prefetch_page(page)
}

pub inline fn Ledger.settled_count(self, cell: Cell, size: CellSize) -> Int {
  require @is_settled()
  claim if @counts_only_objects()
      and @space.live.has(cell)
      and size == @space.size_on(page_of(cell)) {
    result == @count_of(cell)
  }

  proof admits_objects(self, cell)

  @counts.count(cell, size)
}

// Those of a page's cells whose count isn't zero.
pub fn Ledger.counted(self, page: Page, cells: PageBits) -> PageBits {
  require @is_settled()
  proved require @counts_only_objects()
  claim is_within(result, cells)
  claim every offset in 0..page_words {
    if holds(cells, offset) and holds(@space.live.on(page), offset) {
      holds(result, offset) == (@count_of(Cell(page * page_words + offset)) > 0)
    }
  }

  size = @space.cell_size(page)
  var found = no_bits
  for cell in cells_in(page, cells) {
    invariant _rest.page == page and is_within(_rest.left(), cells)
    invariant every offset in 0..page_words {
      if not holds(cells, offset) or holds(_rest.left(), offset) {
        not holds(found, offset)
      } else if holds(@space.live.on(page), offset) {
        holds(found, offset) == (@count_of(Cell(page * page_words + offset)) > 0)
      }
    }

    add_cell(edit found, cell, @settled_count(cell, size) > 0)
  }

  found
}

pub fn Ledger.is_settled(self) -> Bool { @changes.is_empty() }

inline fn Ledger.settle_if_due(edit self) {
  proved require @counts_only_objects()
  claim @counts_only_objects() and @has_same_pages(old self)
  claim every cell: Cell { @count_of(cell) == (old self).count_of(cell) }

  if @changes.size >= batch_size { @settle() }
}

// Makes the changes that are waiting.
pub fn Ledger.settle(edit self) {
  proved require @counts_only_objects()
  claim @counts_only_objects() and @has_same_pages(old self) and @is_settled()
  claim every cell: Cell { @count_of(cell) == (old self).count_of(cell) }

  for change in @changes {
    @counts.prefetch(cell_in(change))
    @space.prefetch_cell_size(page_of(cell_in(change)))
    @space.live.pages.prefetch(page_of(cell_in(change)))
  }

  for at, change in @changes {
    invariant @counts_only_objects()
    invariant every cell: Cell {
      @counts.of(cell) == (old @counts).of(cell) + net_change(@changes[..at], cell)
    }

    cell = cell_in(change)
    if not @space.live.has(cell) { panic("a counted reference has to lead to an object") }
    proof admits_objects(self, cell)
    size = @space.cell_size(page_of(cell))
    if is_release(change) { @counts.decrement(cell, size) } else { @counts.increment(cell, size) }
  }

  @changes.clear()
}

// Frees some of a page's objects, whose references have been withdrawn. Refile the page next.
pub fn Ledger.free(edit self, page: Page, objects: PageBits) {
  proved require @counts_only_objects()
  claim @counts_only_objects()
    and @marking == old @marking
    and @space.has_freed(old @space, page, objects)

  // Nothing that's bookmarked is freed, even for a moment in the middle of a collection.
  if @counted(page, objects) != no_bits { panic("a bookmarked object has to survive") }
  @space.free(page, objects)
  if not @space.holds_objects(page) { @counted_pages.remove(page) }
}

pub Ledger is Tenant {
  spec fn is_right_for(self, words: [u64]) -> Bool {
    words.size == @space.page_count() * page_words and @counts_only_objects()
  }

  spec fn knows(self, page: Int, state: State) -> Bool { @space.is_filed(page, state) }
  spec fn needs(self, page: Int) -> Bool { @space.live.on(page) != no_bits }

  spec fn holds_same(self, before: Ledger) -> Bool {
    @marking == before.marking
      and @space.live == before.space.live
      and @space.is_cut_as(before.space)
  }

  fn warn_of_eviction(edit self, page: Page, memory: Memory) -> Answer {
    claim (result is :let_go) == ((old @space).empty_page() is none)
    claim if result is :offer(offered) { (old @space).empty_page() == offered }
    claim if memory.agrees_with(old self) and memory.state_of(page) is :resident {
      (gone, state) = if result is :offer(offered) {
        (offered, State.unmapped)
      } else {
        (page, State.swapped)
      }

      @is_right_for(memory.contents())
        and @holds_same(old self)
        and (result is :offer(_)) == memory.has_empty_page(old self)
        and (result is :let_go or not @needs(gone))
        and every other in 0..memory.page_count() {
          @knows(other, if other == gone { state } else { memory.state_of(other) })
        }
    }

    if @space.empty_page() is some(empty) {
      @space.refile(empty, :unmapped)
      return :offer(empty)
    }

    if @marking is :bookmarking and not @is_counted(page) {
      words = memory.words_of(page)
      for cell in cells_in(page, @space.live.pages[page]) { words.prefetch(offset_of(cell)) }
      each_outside_target(
        page,
        @space.live.pages[page],
        words,
        target => @changes.push(u32(target)),
      )
      @counted_pages.add(page)
      @settle_if_due()
    }

    @space.refile(page, :swapped)
    :let_go
  }

  fn welcome(edit self, page: Page, _from: State) { @space.refile(page, :resident) }
}

// A target on the same page needs no bookmark, since it leaves and returns with the page.
inline fn each_outside_target(page: Page, objects: PageBits, words: [u64], visit: fn(Cell)) {
  for cell in cells_in(page, objects) {
    each_target(words, cell, target => if page_of(target) != page { visit(target) })
  }
}
