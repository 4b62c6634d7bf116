// The heap's record of its pages, and how it answers the kernel when they come and go.
//
// A page is *recorded* when it first leaves: each reference on it adds to its target's *count*.
// Pages in a heap that has outgrown its RAM come and go all the time, so it stays recorded while
// it's back, and the counts follow what's written to it. Its next departure then has nothing to
// add. An object's bookmarks are its count, less the references from pages that have returned.
import bitset { BitSet }
import parallel
import ./cell_set { Cell, PageBits, add_cell, cells_in, difference, holds, is_within, no_bits }
import ./counts { Counts }
import ./links { Sources, bookmarks_of, fit_their_cells, is_held_from_swap, links_from, links_on }
import ./memory {
  Address, Answer, Memory, Page, State, Tenant, offset_of, page_in, page_of, page_words,
}
import ./object { Header, may_point_at, points_at, ref_slots, target_of }
import ./page_lists { PageLists }
import ./space { CellSize, Space }

part proofs/ledger

// An ordinary heap keeps no bookmarks, so each of its collections has to be a full one.
pub type Marking = bookmarking | ordinary

// Changes to the counts are made in batches of about this many, so that their cache misses overlap.
const batch_size = 256

// A change is a cell, whose spare low bit is set if its count goes down.
type Change = u32

fn changed_cell(change: Change) -> Cell { Cell(change - change % 2) }
fn release_of(cell: Cell) -> Change { u32(cell + 1) }
fn is_release(change: Change) -> Bool { change % 2 == 1 }

pub type Ledger {
  pub readonly marking: Marking,
  pub space: Space,
  pub page_lists: PageLists = PageLists.new(),

  // The pages that have left since they were last empty, and for each object, how many references
  // to it are on those pages, apart from its own.
  recorded_pages: BitSet = BitSet.new(),
  counts: Counts,
  changes: List<Change> = [],
}

// An object's count, once the changes that are waiting have been made.
pub spec fn Ledger.count_of(self, cell: Cell) -> Int {
  @counts.of(cell) + net_change(@changes, cell)
}

spec fn net_change(changes: [Change], cell: Cell) -> Int {
  times_in(changes, cell) - times_in(changes, cell + 1)
}

pub spec fn times_in(items: [u32], wanted: Int) -> Int { items.count(item => item == wanted) }

// Whether each cell that has a count holds an object, and has the size that it was counted at.
pub spec fn Ledger.counts_only_objects(self) -> Bool {
  every cell, size in @counts.sizes {
    holds(@space.live.on(page_of(cell)), offset_of(cell)) and size == @space.size_on(page_of(cell))
  }
}

pub spec fn Ledger.sources(self, words: [u64]) -> Sources {
  Sources { words, live: @space.live, recorded: @recorded_pages }
}

// Whether each count is just the number of references that it stands for.
pub spec fn Ledger.has_right_counts(self, words: [u64]) -> Bool {
  every cell: Cell { @count_of(cell) == @sources(words).total(cell) }
}

// Whether objects stay inside their cells, and the cells that are set aside for new ones are blank.
pub spec fn Ledger.has_right_layout(self, words: [u64]) -> Bool {
  words.size == @space.page_count() * page_words
    and (every page in 0..@space.page_count() {
      fit_their_cells(page_in(words, page), @space.live.pages[page], @space.size_on(page))
    })
    and every page in 0..@space.page_count() {
      every offset in 0..page_words {
        not @space.reserves(page, offset) or page_in(words, page)[offset] == 0
      }
    }
}

pub spec fn Ledger.has_spine_at(self, cell: Address, words: [u64]) -> Bool {
  holds(@space.live.on(page_of(cell)), offset_of(cell))
    and Header.decode(page_in(words, page_of(cell))[offset_of(cell)]).is_spine
}

// Whether all is right, except perhaps for how high the counts are.
pub spec fn Ledger.is_in_order(self, words: [u64]) -> Bool {
  @has_right_layout(words)
    and @counts_only_objects()
    and (every cell: Cell { @has_spine_at(cell, words) or not @page_lists.has(cell) })
    and (@marking is :bookmarking or every page: Int { not @recorded_pages.has(page) })
}

// Whether nothing but the counts has changed.
pub spec fn Ledger.has_same_pages(self, before: Ledger) -> Bool {
  @marking == before.marking
    and identical(@space, before.space)
    and identical(@page_lists, before.page_lists)
    and identical(@recorded_pages, before.recorded_pages)
}

pub fn Ledger.new(marking: Marking) -> Ledger {
  Ledger { marking, space: Space.new(), counts: Counts.new() }
}

pub fn Ledger.add_page(edit self) {
  @space.add_page()
  @counts.add_page()
}

pub fn Ledger.is_recorded(self, page: Page) -> Bool { @recorded_pages.has(page) }

// How many references to an object are on swapped-out pages, other than its own. Unless its count
// is zero, this searches all the pages that have returned.
pub fn Ledger.bookmarks(self, cell: Cell, memory: Memory) -> Int {
  claim if memory.agrees_with(self) and @marking is :bookmarking and @space.live.has(cell) {
    result == bookmarks_of(memory, @space.live, cell)
  }

  proof if memory.agrees_with(self) and @marking is :bookmarking {
    counts_bookmarks(self, memory, cell)
  }

  count = @count(cell)
  if count == 0 { return 0 }
  count - parallel.map(memory.frames, page => @count_from(page, cell, memory)).sum()
}

// How much of an object's count comes from one resident page.
fn Ledger.count_from(self, page: Page, cell: Cell, memory: Memory) -> Int {
  claim result == @sources(memory.contents()).share(page, @space.live.on(page), cell)

  if not @is_recorded(page) { return 0 }
  words = memory.words_of(page)
  if not may_point_at(words, cell) {
    proof links.no_match_no_links(words, @space.live.on(page), cell)
    return 0
  }

  var targets = List<u32>()
  list_outside_targets(page, @space.live.pages[page], words, edit targets)
  targets.count(target => target == cell)
}

// Call this when a reference slot is written, with the words that it held and holds.
pub inline fn Ledger.note_write(edit self, page: Page, before: u64, after: u64) {
  proved require @counts_only_objects()
  claim @counts_only_objects() and @has_same_pages(old self)
  claim every cell: Cell {
    @count_of(cell) - (old self).count_of(cell)
      == if @is_recorded(page) and page_of(cell) != page {
        Int(points_at(after, cell)) - Int(points_at(before, cell))
      } else {
        0
      }
  }

  if @is_recorded(page) { @recount(page, before, after) }
}

fn Ledger.recount(edit self, page: Page, before: u64, after: u64) {
  proved require @counts_only_objects()
  claim @counts_only_objects() and @has_same_pages(old self)
  claim every cell: Cell {
    @count_of(cell) - (old self).count_of(cell)
      == if page_of(cell) != page {
        Int(points_at(after, cell)) - Int(points_at(before, cell))
      } else {
        0
      }
  }

  if target_of(after) is some(target) and page_of(target) != page { @changes.push(u32(target)) }
  if target_of(before) is some(target) and page_of(target) != page {
    @changes.push(release_of(target))
  }

  @settle_if_due()
}

// Adds to a list the target of each recorded reference in some of a page's objects.
pub fn Ledger.list_recorded(
  self,
  page: Page,
  objects: PageBits,
  memory: Memory,
  edit targets: List<u32>,
) {
  claim every cell: Cell {
    times_in(targets, cell)
      == times_in(old targets, cell) + @sources(memory.contents()).share(page, objects, cell)
  }

  if @is_recorded(page) {
    list_outside_targets(page, objects, memory.words_of(page), edit targets)
  }
}

// Takes references out of the counts, since they're about to be cleared or freed.
pub fn Ledger.withdraw(edit self, targets: [u32]) {
  proved require @counts_only_objects()
  claim @counts_only_objects() and @has_same_pages(old self)
  claim every cell: Cell {
    @count_of(cell) == (old self).count_of(cell) - times_in(targets, cell)
  }

  for at, target in targets {
    invariant every cell: Cell {
      @count_of(cell) == (old self).count_of(cell) - times_in(targets[..at], cell)
    }

    @changes.push(release_of(Cell(target)))
    @settle_if_due()
  }
}

fn Ledger.count(self, cell: Cell) -> Int {
  claim if @counts_only_objects() and @space.live.has(cell) { result == @count_of(cell) }

  proof admits_objects(self, cell)

  var count = @counts.count(cell, @space.cell_size(page_of(cell)))
  for change in @changes {
    if changed_cell(change) == cell {
      count += if is_release(change) { -1 } else { 1 }
    }
  }

  count
}

pub fn Ledger.prefetch_page(self, page: Page) {
  @counts.prefetch_page(page)
  @space.prefetch_page(page)
}

pub inline fn Ledger.settled_count(self, cell: Cell, size: CellSize) -> Int {
  require @is_settled()
  claim if @counts_only_objects()
      and @space.live.has(cell)
      and size == @space.size_on(page_of(cell)) {
    result == @count_of(cell)
  }

  proof admits_objects(self, cell)

  @counts.count(cell, size)
}

// Those of a page's cells that a recorded reference points at.
pub fn Ledger.pointed_at(self, page: Page, cells: PageBits) -> PageBits {
  require @is_settled()
  proved require @counts_only_objects()
  claim is_within(result, cells)
  claim every offset in 0..page_words {
    if holds(cells, offset) and holds(@space.live.on(page), offset) {
      holds(result, offset) == (@count_of(Cell(page * page_words + offset)) > 0)
    }
  }

  size = @space.cell_size(page)
  var found = no_bits
  for cell in cells_in(page, cells) {
    invariant _rest.page == page and is_within(_rest.left(), cells)
    invariant every offset in 0..page_words {
      if not holds(cells, offset) or holds(_rest.left(), offset) {
        not holds(found, offset)
      } else if holds(@space.live.on(page), offset) {
        holds(found, offset) == (@count_of(Cell(page * page_words + offset)) > 0)
      }
    }

    add_cell(edit found, cell, @settled_count(cell, size) > 0)
  }

  found
}

pub fn Ledger.is_settled(self) -> Bool { @changes.is_empty() }

inline fn Ledger.settle_if_due(edit self) {
  proved require @counts_only_objects()
  claim @counts_only_objects() and @has_same_pages(old self)
  claim every cell: Cell { @count_of(cell) == (old self).count_of(cell) }

  if @changes.size >= batch_size { @settle() }
}

// Makes the changes that are waiting.
pub fn Ledger.settle(edit self) {
  proved require @counts_only_objects()
  claim @counts_only_objects() and @has_same_pages(old self) and @is_settled()
  claim every cell: Cell { @count_of(cell) == (old self).count_of(cell) }

  for change in @changes {
    @counts.prefetch(changed_cell(change))
    @space.prefetch_cell_size(page_of(changed_cell(change)))
    @space.live.pages.prefetch(page_of(changed_cell(change)))
  }

  for at, change in @changes {
    invariant @counts_only_objects()
    invariant every cell: Cell {
      @counts.of(cell) == (old @counts).of(cell) + net_change(@changes[..at], cell)
    }

    cell = changed_cell(change)
    if not @space.live.has(cell) { panic("a recorded reference has to lead to an object") }
    proof admits_objects(self, cell)
    size = @space.cell_size(page_of(cell))
    if is_release(change) { @counts.decrement(cell, size) } else { @counts.increment(cell, size) }
  }

  @changes.clear()
}

// Frees some of a page's objects, whose references have been withdrawn. Refile the page next.
pub fn Ledger.free(edit self, page: Page, objects: PageBits, memory: Memory) {
  spec all = memory.contents()
  proved require @is_in_order(all) and is_within(objects, @space.live.on(page))
  claim @is_settled()
    and @is_in_order(all)
    and @marking == old @marking
    and @space.has_freed(old @space, page, objects)
  claim every other: Int {
    @recorded_pages.has(other)
      == ((old @recorded_pages).has(other) and (other != page or @needs(page)))
  }

  claim every cell: Cell {
    @count_of(cell) == (old self).count_of(cell)
      and @sources(all).total(cell)
        == (old self).sources(all).total(cell) - (old self).sources(all).share(page, objects, cell)
  }

  // Nothing that's bookmarked is freed, even for a moment in the middle of a collection.
  if @pointed_at(page, objects) != no_bits { panic("a bookmarked object has to survive") }
  @space.free(page, objects)
  if objects != no_bits { @page_lists.forget(page, objects) }
  if not @space.holds_objects(page) { @recorded_pages.remove(page) }
  proof {
    links.no_objects_no_links(page_in(all, page))
    links.links_split(page_in(all, page), (old @space).live.on(page), objects)
    links.totals_differ_at(@sources(all), (old self).sources(all), page)
  }
}

// Records the references on a page that's leaving for the first time.
fn Ledger.record_page(edit self, page: Page, memory: Memory) {
  spec all = memory.contents()
  proved require @is_right_for(all) and not @is_recorded(page) and @marking is :bookmarking
  claim @is_right_for(all) and @marking == old @marking and identical(@space, old @space)
  claim every other: Int {
    @recorded_pages.has(other) == (other == page or (old @recorded_pages).has(other))
  }

  words = memory.words_of(page)
  for cell in cells_in(page, @space.live.pages[page]) { words.prefetch(offset_of(cell)) }
  list_outside_targets(page, @space.live.pages[page], words, edit @changes)
  @recorded_pages.add(page)
  proof links.totals_differ_at(@sources(all), (old self).sources(all), page)
  @settle_if_due()
}

pub Ledger is Tenant {
  spec fn is_right_for(self, words: [u64]) -> Bool {
    @is_in_order(words) and @has_right_counts(words)
  }

  // A page is in the right pool, and its references are recorded if it's in swap.
  spec fn knows(self, page: Int, state: State) -> Bool {
    @space.is_filed(page, state)
      and (state is not :swapped
        or @marking is :ordinary
        or not @needs(page)
        or @recorded_pages.has(page))
  }

  spec fn needs(self, page: Int) -> Bool { @space.live.on(page) != no_bits }

  spec fn holds_same(self, before: Ledger) -> Bool {
    @marking == before.marking
      and @space.live == before.space.live
      and @space.is_cut_as(before.space)
  }

  fn warn_of_eviction(edit self, page: Page, memory: Memory) -> Answer {
    claim (result is :let_go) == ((old @space).empty_page() is none)
    claim if result is :offer(offered) {
      (old @space).empty_page() == offered and not @needs(offered)
    }

    claim (result is :offer(_)) == memory.has_empty_page(old self)
    claim @is_right_for(memory.contents()) and @holds_same(old self)
    claim every other in 0..memory.page_count() {
      @knows(other, match result {
        :offer(offered) if other == offered => :unmapped
        :let_go if other == page => :swapped
        else => memory.state_of(other)
      })
    }

    if @space.empty_page() is some(empty) {
      @space.refile(empty, :unmapped)
      return :offer(empty)
    }

    if @marking is :bookmarking and not @is_recorded(page) { @record_page(page, memory) }
    @space.refile(page, :swapped)
    :let_go
  }

  fn welcome(edit self, page: Page, _from: State) { @space.refile(page, :resident) }
}

// A target on the same page needs no bookmark, since it leaves and returns with the page.
fn list_outside_targets(page: Page, objects: PageBits, words: [u64], edit targets: List<u32>) {
  claim every cell: Cell {
    times_in(targets, cell + 1) == times_in(old targets, cell + 1)
      and times_in(targets, cell)
        == times_in(old targets, cell)
          + if page_of(cell) == page { 0 } else { links_on(words, objects, cell) }
  }

  proof links.no_objects_no_links(words)
  spec var left = objects
  for holder in cells_in(page, objects) {
    invariant _rest.left() == left
    invariant every cell: Cell {
      times_in(targets, cell + 1) == times_in(old targets, cell + 1)
        and times_in(targets, cell)
          == times_in(old targets, cell)
            + if page_of(cell) == page {
              0
            } else {
              links_on(words, objects, cell) - links_on(words, left, cell)
            }
    }

    list_targets_of(holder, words, edit targets)
    proof links.links_of_one_more(words, left, _rest.left(), offset_of(holder))
    spec left = _rest.left()
  }
}

inline fn list_targets_of(holder: Cell, words: [u64], edit targets: List<u32>) {
  claim every cell: Cell {
    times_in(targets, cell + 1) == times_in(old targets, cell + 1)
      and times_in(targets, cell)
        == times_in(old targets, cell)
          + if page_of(cell) == page_of(holder) {
            0
          } else {
            links_from(words, offset_of(holder), cell)
          }
  }

  slots = ref_slots(words, holder)
  for at, word in slots {
    invariant every cell: Cell {
      times_in(targets, cell + 1) == times_in(old targets, cell + 1)
        and times_in(targets, cell)
          == times_in(old targets, cell)
            + if page_of(cell) == page_of(holder) {
              0
            } else {
              slots[..at].count(done => points_at(done, cell))
            }
    }

    if target_of(word) is some(target) and page_of(target) != page_of(holder) {
      targets.push(u32(target))
    }
  }
}
