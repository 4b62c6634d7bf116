// The heap's record of its pages, and how it answers the kernel when they come and go.
import ./cell_set { Cell, PageBits, difference, each_cell, no_bits, select }
import ./counts { Counts }
import ./memory { Answer, Page, State, Tenant, page_of }
import ./object { each_target }
import ./space { Space }

// An ordinary heap keeps no bookmarks, so each of its collections has to be a full one.
pub type Marking = bookmarking | ordinary

// Changes to the counts are made in batches of about this many, so that their cache misses overlap.
const batch_size = 256

// A change is a cell, whose spare low bit is set if its count goes down.
type Change = u32

fn cell_in(change: Change) -> Cell { Cell(change & ~1) }
fn is_release(change: Change) -> Bool { (change & 1) == 1 }

pub type Ledger {
  pub readonly marking: Marking,
  pub space: Space,

  // For each object, how many references to it are on other pages that are swapped out.
  counts: Counts,
  changes: List<Change> = [],
}

pub fn Ledger.new(marking: Marking) -> Ledger {
  Ledger { marking, space: Space.new(), counts: Counts.new() }
}

pub fn Ledger.add_page(edit self) {
  @space.add_page()
  @counts.add_page()
}

pub fn Ledger.count(self, cell: Cell) -> Int {
  var count = @counts.count(cell, @space.cell_size(page_of(cell)))
  for change in @changes {
    if cell_in(change) == cell {
      count += if is_release(change) { -1 } else { 1 }
    }
  }

  count
}

// Those of a page's cells whose count isn't zero.
pub fn Ledger.counted(self, page: Page, cells: PageBits) -> PageBits {
  require @is_settled()

  size = @space.cell_size(page)
  select(page, cells, cell => @counts.count(cell, size) > 0)
}

pub fn Ledger.is_settled(self) -> Bool { @changes.is_empty() }

// Makes the changes that are waiting.
pub fn Ledger.settle(edit self) {
  for change in @changes {
    @counts.prefetch(cell_in(change))
    @space.prefetch_cell_size(page_of(cell_in(change)))
  }

  for change in @changes {
    cell = cell_in(change)
    size = @space.cell_size(page_of(cell))
    if is_release(change) { @counts.decrement(cell, size) } else { @counts.increment(cell, size) }
  }

  @changes.clear()
}

// Frees a page's other objects.
pub fn Ledger.sweep(edit self, page: Page, survivors: PageBits, state: State) {
  // Nothing that's bookmarked is freed, even for a moment in the middle of a collection.
  if @counted(page, difference(@space.live.pages[page], survivors)) != no_bits {
    panic("a bookmarked object has to survive")
  }

  @space.sweep(page, survivors, state)
}

pub Ledger is Tenant {
  fn warn_of_eviction(edit self, page: Page, words: [u64]) -> Answer {
    tested claim (result is :let_go) == ((old @space).empty_page() is none)
    tested claim if result is :offer(offered) { (old @space).empty_page() == offered }

    if @space.empty_page() is some(empty) {
      @space.refile(empty, :unmapped)
      return :offer(empty)
    }

    if @marking is :bookmarking {
      each_outside_target(
        page,
        @space.live.pages[page],
        words,
        target => @changes.push(u32(target)),
      )
      if @changes.size >= batch_size { @settle() }
    }

    @space.refile(page, :swapped)
    :let_go
  }

  // A page is neither written nor swept while it's away, so this finds just what it bookmarked.
  fn welcome_back(edit self, page: Page, words: [u64]) {
    if @marking is :bookmarking {
      each_outside_target(
        page,
        @space.live.pages[page],
        words,
        target => @changes.push(u32(target) | 1),
      )
      if @changes.size >= batch_size { @settle() }
    }

    @space.refile(page, :resident)
  }
}

// A target on the same page needs no bookmark, since it leaves and returns with the page.
fn each_outside_target(page: Page, objects: PageBits, words: [u64], visit: fn(Cell)) {
  each_cell(page, objects, cell => {
    each_target(words, cell, target => if page_of(target) != page { visit(target) })
  })
}
