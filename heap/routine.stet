// A routine collection, which marks the resident pages with bookmarks as extra roots. The work
// depends only on what's in RAM, and not on the size of the heap.
import ./cell_set { Cell, CellSet, difference, holds, is_within, no_bits }
import ./ledger { Ledger, times_in }
import ./memory { Memory, Page }
import ./region {
  Garbage, Node, Numbering, Region, are_distinct, counted_in, is_garbage_list, lookahead,
  max_regions, region_of,
}
import ./space { Space }

// With fewer pages than this for each region, or fewer nodes to mark, threads don't pay.
const pages_per_thread = 256
const nodes_for_threads = 4096

pub type RoutineCollector {
  pages_per_region: Size where it > 0,
  pages: List<u32> = [],
  regions: List<Region> = [],
  garbage: List<Garbage> = [],

  // This is indexed by page, and means nothing for those that aren't being collected.
  numberings: List<Numbering> = [],
}

pub fn RoutineCollector.new(pages_per_region: Size = pages_per_thread) -> RoutineCollector {
  RoutineCollector { pages_per_region }
}

// Gives back the real memory that's kept from one collection to the next.
pub fn RoutineCollector.free_scratch(edit self) {
  @pages = []
  @regions = []
  @garbage = []
  @numberings = []
}

pub fn RoutineCollector.collect(
  edit self,
  edit memory: Memory,
  edit ledger: Ledger,
  roots: CellSet,
) {
  require ledger.marking is :bookmarking
  proved require memory.agrees_with(ledger)
  claim never uses Memory.touch
  claim never uses Memory.peek
  claim memory.is_undisturbed_since(old memory) and memory.agrees_with(ledger)
  claim ledger.is_settled() and ledger.marking is :bookmarking
  claim frees_only_resident(ledger.space, (old ledger).space, memory)

  ledger.settle()
  @divide(memory, ledger.space)
  find_garbage(edit @regions, memory, ledger, roots, @numberings)

  // Garbage may point at other garbage, so no count is final until all of it is withdrawn.
  @withdraw_garbage(memory, edit ledger)
  free_garbage(@garbage, memory, edit ledger)
  refile_frames(edit memory, edit ledger)
}

// Gathers the regions' garbage, and takes its references out of the counts.
fn RoutineCollector.withdraw_garbage(edit self, memory: Memory, edit ledger: Ledger) {
  spec sources = (old ledger).sources(memory.contents())
  proved require ledger.counts_only_objects()
  proved require every number, region in @regions {
    region.number == number and region.has_listed(memory, ledger, @numberings)
  }

  claim ledger.counts_only_objects()
    and ledger.has_same_pages(old ledger)
    and is_garbage_list(@garbage, memory, ledger)
  claim every target: Cell {
    ledger.count_of(target) == (old ledger).count_of(target) - counted_in(@garbage, sources, target)
  }

  claim ledger.is_settled()

  @garbage.clear()
  for number, region in @regions {
    invariant ledger.counts_only_objects()
      and ledger.has_same_pages(old ledger)
      and is_garbage_list(@garbage, memory, old ledger)
    invariant every target: Cell {
      ledger.count_of(target)
        == (old ledger).count_of(target) - counted_in(@garbage, sources, target)
    }

    invariant every entry in @garbage {
      entry.page < @numberings.size and region_of(@numberings[entry.page].first) < number
    }

    ledger.withdraw(region.released)
    @garbage.extend(region.garbage)
  }

  ledger.settle()
}

fn free_garbage(garbage: [Garbage], memory: Memory, edit ledger: Ledger) {
  spec words = memory.contents()
  spec sources = (old ledger).sources(words)
  proved require ledger.is_in_order(words)
    and knows_absent_pages(ledger, memory)
    and is_garbage_list(garbage, memory, ledger)
  proved require every target: Cell {
    ledger.count_of(target) == sources.total(target) - counted_in(garbage, sources, target)
  }

  claim frees_only_resident(ledger.space, (old ledger).space, memory)
    and (ledger.is_settled() or not (old ledger).is_settled())
  claim ledger.is_right_for(words)
    and knows_absent_pages(ledger, memory)
    and ledger.marking == old ledger.marking

  for at, entry in garbage {
    invariant frees_only_resident(ledger.space, (old ledger).space, memory)
      and (ledger.is_settled() or not (old ledger).is_settled())
    invariant ledger.is_in_order(words)
      and knows_absent_pages(ledger, memory)
      and ledger.marking == old ledger.marking
    invariant every target: Cell {
      ledger.count_of(target) == (old ledger).count_of(target)
        and ledger.sources(words).total(target)
          == sources.total(target) - counted_in(garbage[..at], sources, target)
    }

    invariant every later in at..garbage.size {
      page = garbage[later].page
      ledger.space.live.on(page) == sources.live.on(page)
        and ledger.is_counted(page) == sources.counted.has(page)
    }

    if garbage.get(at + lookahead) is some(later) { ledger.prefetch_page(later.page) }
    ledger.free(entry.page, entry.objects, memory)
  }
}

spec fn frees_only_resident(space: Space, before: Space, memory: Memory) -> Bool {
  space.page_count() == before.page_count() and every page in 0..space.page_count() {
    is_within(space.live.on(page), before.live.on(page))
      and (memory.state_of(page) is :resident or space.live.on(page) == before.live.on(page))
  }
}

// Freeing leaves resident pages in the wrong pools, until they're refiled.
spec fn knows_absent_pages(ledger: Ledger, memory: Memory) -> Bool {
  every page in 0..memory.page_count() {
    memory.state_of(page) is :resident or ledger.knows(page, memory.state_of(page))
  }
}

fn refile_frames(edit memory: Memory, edit ledger: Ledger) {
  proved require ledger.is_right_for(memory.contents()) and knows_absent_pages(ledger, memory)
  claim memory.is_undisturbed_since(old memory)
    and memory.agrees_with(ledger)
    and ledger.holds_same(old ledger)

  claim ledger.is_settled() == (old ledger).is_settled()

  for at in 0..memory.frames.size {
    invariant memory.is_undisturbed_since(old memory) and ledger.holds_same(old ledger)
    invariant ledger.is_right_for(memory.contents()) and knows_absent_pages(ledger, memory)
    invariant every done in 0..at { ledger.knows(memory.frames[done], :resident) }

    if memory.frames.get(at + lookahead) is some(later) and not ledger.space.is_full(later) {
      ledger.space.prefetch_page(later)
    }

    // To the clock, marking an object is a use of its page.
    page = Page(memory.frames[at])
    if ledger.space.holds_objects(page) { memory.touch_resident(page) }
    ledger.space.refile(page, :resident)
  }
}

// Shares out the pages in order of address, since objects that were made together tend to point at
// each other.
fn RoutineCollector.divide(edit self, memory: Memory, space: Space) {
  claim are_numbered(@regions, memory, space, @numberings)

  @list_pages(memory, space)
  count = (@pages.size / @pages_per_region).clamp(1, max_regions)
  if count > 1 { @pages.sort_by_int(page => page) }
  prove are_distinct(@pages) and every page in @pages { memory.state_of(page) is :resident }
  @regions.truncate(count)
  @regions.grow_to(count, Region.new())
  @numberings.grow_to(memory.page_count(), Numbering {})
  var start: Size = 0
  for number in 0..count {
    invariant start == @pages.size * number / count and start <= @pages.size
    invariant are_numbered(@regions[..number], memory, space, @numberings)
    invariant every done in 0..number {
      every page in @regions[done].pages { @pages[..start].has(page) }
    }

    end = @pages.size * (number + 1) / count
    @regions[number].assign(number, @pages[start..end], memory, space, edit @numberings)
    start = end
  }
}

fn RoutineCollector.list_pages(edit self, memory: Memory, space: Space) {
  claim are_distinct(@pages) and every page in @pages { memory.state_of(page) is :resident }

  edit pages = @pages
  pages.clear()
  for at, page in memory.frames {
    invariant are_distinct(pages) and every listed in pages { memory.frames[..at].has(listed) }

    if space.holds_objects(page) { pages.push(page) }
  }
}

spec fn are_numbered(
  regions: [Region],
  memory: Memory,
  space: Space,
  numberings: [Numbering],
) -> Bool {
  every number, region in regions {
    region.number == number and region.is_numbered(memory, space, numberings)
  }
}

fn find_garbage(
  edit regions: [Region],
  memory: Memory,
  ledger: Ledger,
  roots: CellSet,
  numberings: [Numbering],
) {
  proved require are_numbered(regions, memory, ledger.space, numberings)
  claim every number, region in regions {
    region.number == number and region.has_listed(memory, ledger, numberings)
  }

  mark(edit regions, memory, ledger, roots, numberings)
  in_each(edit regions, (edit region) => region.find_garbage(memory, ledger, numberings))
}

fn mark(
  edit regions: [Region],
  memory: Memory,
  ledger: Ledger,
  roots: CellSet,
  numberings: [Numbering],
) {
  proved require are_numbered(regions, memory, ledger.space, numberings)
  claim every number, region in regions { region.has_same_pages((old regions)[number]) }

  in_each(edit regions, (edit region) => region.scan(memory, ledger, numberings))
  _ = deliver(edit regions)
  in_each(edit regions, (edit region) => region.mark_from_roots(ledger, roots))
  loop {
    // allow(may-not-terminate): a node's edges are only sent when it's marked, which happens once.
    invariant every number, region in regions { region.has_same_pages((old regions)[number]) }

    sent = deliver(edit regions)
    if sent == 0 { break }
    if sent < nodes_for_threads { mark_across(edit regions) }
    in_each(edit regions, (edit region) => region.mark_inbox())
  }
}

inline fn in_each(edit regions: [Region], work: pure fn(edit Region)) {
  if regions.size == 1 {
    work(edit regions[0])
  } else {
    regions.parallel_each((_, edit region) => work(edit region))
  }
}

// Marks from the inboxes on one thread, until there's enough to share out again. Otherwise a list
// that crosses between regions would take a round for each of its links.
fn mark_across(edit regions: [Region]) {
  var reached = List<Node>()
  for edit region in regions {
    reached.extend(region.inbox)
    region.inbox.clear()
  }

  while reached.size < nodes_for_threads and reached.pop() is some(node) {
    // allow(may-not-terminate): a node's edges are only added when it's marked, which happens once.
    regions[region_of(node)].mark_one(node, edit reached)
  }

  for node in reached { regions[region_of(node)].inbox.push(node) }
}

// Hands each node in an outbox to its own region, and returns how many there were.
fn deliver(edit regions: [Region]) -> Size {
  var sent: Size = 0
  for number in 0..regions.size {
    if regions[number].outbox.is_empty() { continue }
    var outbox = regions[number].outbox.take()
    for node in outbox { regions[region_of(node)].inbox.push(node) }
    sent += outbox.size
    outbox.clear()
    regions[number].outbox = outbox
  }

  sent
}
