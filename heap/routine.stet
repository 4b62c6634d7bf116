// A routine collection, which marks the resident pages with bookmarks as extra roots. The work
// depends only on what's in RAM, and not on the size of the heap.
import ./cell_set { CellSet }
import ./ledger { Ledger }
import ./memory { Memory, Page }
import ./region { Numbering, Region, lookahead, max_regions, region_of }

// With fewer pages than this for each region, or fewer nodes to mark, threads don't pay.
const pages_per_thread = 256
const nodes_for_threads = 4096

pub type RoutineCollector {
  pages_per_region: Size where it > 0,
  regions: List<Region> = [],

  // This is indexed by page, and means nothing for those that aren't being collected.
  numberings: List<Numbering> = [],
}

pub fn RoutineCollector.new(pages_per_region: Size = pages_per_thread) -> RoutineCollector {
  RoutineCollector { pages_per_region }
}

// Gives back the real memory that's kept from one collection to the next.
pub fn RoutineCollector.free_scratch(edit self) {
  @regions = []
  @numberings = []
}

pub fn RoutineCollector.collect(
  edit self,
  edit memory: Memory,
  edit ledger: Ledger,
  roots: CellSet,
) {
  require ledger.marking is :bookmarking
  claim never uses Memory.touch
  claim never uses Memory.peek
  tested claim memory.is_undisturbed_since(old memory)

  ledger.settle()
  @divide(memory, ledger)
  find_garbage(edit @regions, memory, ledger, roots, @numberings)

  // Garbage may point at other garbage, so no count is final until all of it is withdrawn.
  for region in @regions { ledger.withdraw(region.released) }
  ledger.settle()
  for region in @regions {
    for at, garbage in region.garbage {
      if region.garbage.get(at + lookahead) is some(later) { ledger.prefetch_page(later.page) }
      ledger.free(garbage.page, garbage.objects)
    }
  }

  for at in 0..memory.frames.size {
    if memory.frames.get(at + lookahead) is some(later) and not ledger.space.is_full(later) {
      ledger.space.prefetch_page(later)
    }

    // To the clock, marking an object is a use of its page.
    page = Page(memory.frames[at])
    if ledger.space.holds_objects(page) { memory.touch_resident(page) }
    ledger.space.refile(page, :resident)
  }
}

// Shares out the pages in order of address, since objects that were made together tend to point at
// each other.
fn RoutineCollector.divide(edit self, memory: Memory, ledger: Ledger) {
  var pages = memory.frames.filter(page => ledger.space.holds_objects(page))
  pages.sort_by_int(page => page)
  count = (pages.size / @pages_per_region).clamp(1, max_regions)
  @regions.truncate(count)
  for number in @regions.size..count { @regions.push(Region.new(number)) }
  @numberings.grow_to(memory.page_count(), Numbering {})
  for number in 0..count {
    share = pages[pages.size * number / count..pages.size * (number + 1) / count]
    @regions[number].assign(share, ledger, edit @numberings)
  }
}

fn find_garbage(
  edit regions: [Region],
  memory: Memory,
  ledger: Ledger,
  roots: CellSet,
  numberings: [Numbering],
) {
  regions.parallel_each((_, edit region) => region.scan(memory, ledger, numberings))
  _ = deliver(edit regions)
  regions.parallel_each((_, edit region) => region.mark_from_roots(ledger, roots))
  loop {
    // allow(may-not-terminate): a node's edges are only sent when it's marked, which happens once.
    sent = deliver(edit regions)
    if sent == 0 { break }
    if sent < nodes_for_threads {
      for edit region in regions { region.mark_inbox() }
    } else {
      regions.parallel_each((_, edit region) => region.mark_inbox())
    }
  }

  regions.parallel_each((_, edit region) => region.find_garbage(memory, ledger, numberings))
}

// Hands each node in an outbox to its own region, and returns how many there were.
fn deliver(edit regions: [Region]) -> Size {
  var sent: Size = 0
  for number in 0..regions.size {
    if regions[number].outbox.is_empty() { continue }
    var outbox = regions[number].outbox.take()
    for node in outbox { regions[region_of(node)].inbox.push(node) }
    sent += outbox.size
    outbox.clear()
    regions[number].outbox = outbox
  }

  sent
}
