// A routine collection, which marks the resident pages with bookmarks as extra roots. The work
// depends only on what's in RAM, and not on the size of the heap.
import ./cell_set { CellSet }
import ./ledger { Ledger }
import ./memory { Memory, Page }
import ./region { Node, Numbering, Region, lookahead, max_regions, region_of }

// With fewer pages than this for each region, or fewer nodes to mark, threads don't pay.
const pages_per_thread = 256
const nodes_for_threads = 4096

pub type RoutineCollector {
  pages_per_region: Size where it > 0,
  pages: List<u32> = [],
  regions: List<Region> = [],

  // This is indexed by page, and means nothing for those that aren't being collected.
  numberings: List<Numbering> = [],
}

pub fn RoutineCollector.new(pages_per_region: Size = pages_per_thread) -> RoutineCollector {
  RoutineCollector { pages_per_region }
}

// Gives back the real memory that's kept from one collection to the next.
pub fn RoutineCollector.free_scratch(edit self) {
  @pages = []
  @regions = []
  @numberings = []
}

pub fn RoutineCollector.collect(
  edit self,
  edit memory: Memory,
  edit ledger: Ledger,
  roots: CellSet,
) {
  require ledger.marking is :bookmarking
  proved require memory.agrees_with(ledger)
  claim never uses Memory.touch
  claim never uses Memory.peek
  claim memory.is_undisturbed_since(old memory) and memory.agrees_with(ledger)

  ledger.settle()
  @divide(memory, ledger)
  find_garbage(edit @regions, memory, ledger, roots, @numberings)

  // Garbage may point at other garbage, so no count is final until all of it is withdrawn.
  for region in @regions { ledger.withdraw(region.released) }
  ledger.settle()
  for region in @regions {
    invariant knows_absent_pages(ledger, memory)

    for at, garbage in region.garbage {
      invariant knows_absent_pages(ledger, memory)

      if not memory.is_resident(garbage.page) { panic("only resident objects are swept") }
      if region.garbage.get(at + lookahead) is some(later) { ledger.prefetch_page(later.page) }
      ledger.free(garbage.page, garbage.objects)
    }
  }

  refile_frames(edit memory, edit ledger)
}

// Freeing leaves resident pages in the wrong pools, until they're refiled.
spec fn knows_absent_pages(ledger: Ledger, memory: Memory) -> Bool {
  ledger.is_right_for(memory.contents()) and every page in 0..memory.page_count() {
    memory.state_of(page) is :resident or ledger.knows(page, memory.state_of(page))
  }
}

fn refile_frames(edit memory: Memory, edit ledger: Ledger) {
  proved require knows_absent_pages(ledger, memory)
  claim memory.is_undisturbed_since(old memory)
    and memory.agrees_with(ledger)
    and ledger.holds_same(old ledger)

  for at in 0..memory.frames.size {
    invariant memory.is_undisturbed_since(old memory) and ledger.holds_same(old ledger)
    invariant knows_absent_pages(ledger, memory)
    invariant every done in 0..at { ledger.knows(memory.frames[done], :resident) }

    if memory.frames.get(at + lookahead) is some(later) and not ledger.space.is_full(later) {
      ledger.space.prefetch_page(later)
    }

    // To the clock, marking an object is a use of its page.
    page = Page(memory.frames[at])
    if ledger.space.holds_objects(page) { memory.touch_resident(page) }
    ledger.space.refile(page, :resident)
  }
}

// Shares out the pages in order of address, since objects that were made together tend to point at
// each other.
fn RoutineCollector.divide(edit self, memory: Memory, ledger: Ledger) {
  edit pages = @pages
  pages.clear()
  for page in memory.frames {
    if ledger.space.holds_objects(page) { pages.push(page) }
  }

  count = (pages.size / @pages_per_region).clamp(1, max_regions)
  if count > 1 { pages.sort_by_int(page => page) }
  @regions.truncate(count)
  for number in @regions.size..count { @regions.push(Region.new(number)) }
  @numberings.grow_to(memory.page_count(), Numbering {})
  for number in 0..count {
    share = pages[pages.size * number / count..pages.size * (number + 1) / count]
    @regions[number].assign(share, ledger, edit @numberings)
  }
}

fn find_garbage(
  edit regions: [Region],
  memory: Memory,
  ledger: Ledger,
  roots: CellSet,
  numberings: [Numbering],
) {
  in_each(edit regions, (edit region) => region.scan(memory, ledger, numberings))
  _ = deliver(edit regions)
  in_each(edit regions, (edit region) => region.mark_from_roots(ledger, roots))
  loop {
    // allow(may-not-terminate): a node's edges are only sent when it's marked, which happens once.
    sent = deliver(edit regions)
    if sent == 0 { break }
    if sent < nodes_for_threads { mark_across(edit regions) }
    in_each(edit regions, (edit region) => region.mark_inbox())
  }

  in_each(edit regions, (edit region) => region.find_garbage(memory, ledger, numberings))
}

inline fn in_each(edit regions: [Region], work: pure fn(edit Region)) {
  if regions.size == 1 {
    work(edit regions[0])
  } else {
    regions.parallel_each((_, edit region) => work(edit region))
  }
}

// Marks from the inboxes on one thread, until there's enough to share out again. Otherwise a list
// that crosses between regions would take a round for each of its links.
fn mark_across(edit regions: [Region]) {
  var reached = List<Node>()
  for edit region in regions {
    reached.extend(region.inbox)
    region.inbox.clear()
  }

  while reached.size < nodes_for_threads and reached.pop() is some(node) {
    // allow(may-not-terminate): a node's edges are only added when it's marked, which happens once.
    regions[region_of(node)].mark_one(node, edit reached)
  }

  for node in reached { regions[region_of(node)].inbox.push(node) }
}

// Hands each node in an outbox to its own region, and returns how many there were.
fn deliver(edit regions: [Region]) -> Size {
  var sent: Size = 0
  for number in 0..regions.size {
    if regions[number].outbox.is_empty() { continue }
    var outbox = regions[number].outbox.take()
    for node in outbox { regions[region_of(node)].inbox.push(node) }
    sent += outbox.size
    outbox.clear()
    regions[number].outbox = outbox
  }

  sent
}
