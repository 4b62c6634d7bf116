// A routine collection, which marks the resident pages with bookmarks as extra roots. The work
// depends only on what's in RAM, and not on the size of the heap.
import ./cell_set { Cell, CellSet, difference, holds, is_within, no_bits }
import ./ledger {
  Ledger, counts_bookmarks, counts_lead_to_objects, swap_points_at_objects, times_in,
}
import ./links { bookmarks_of, keeps_what_is_held, refers }
import ./memory { Memory, Page, offset_of, page_in, page_of }
import ./outbox { Outbox }
import ./region {
  Garbage, Node, Numbering, Region, are_distinct, can_discount, recorded_in, finds_node,
  is_garbage_list, is_held, is_in_ram, is_listed, keeps_graph, lookahead, max_regions, node_for,
  nodes_differ, nodes_per_region, region_of,
}
import ./space { Space }

part proofs/routine

// With fewer pages than this for each region, or fewer nodes to mark, threads don't pay.
const pages_per_thread = 256
const nodes_for_threads = 4096

pub type RoutineCollector {
  pages_per_region: Size where it > 0,
  pages: List<u32> = [],
  regions: List<Region> = [],
  garbage: List<Garbage> = [],

  // This is indexed by page, and means nothing for those that aren't being collected.
  numberings: List<Numbering> = [],
}

pub fn RoutineCollector.new(pages_per_region: Size = pages_per_thread) -> RoutineCollector {
  RoutineCollector { pages_per_region }
}

// Gives back the lists that are kept between collections (region_lists.stet), to leave room for a
// full one's. The numberings stay, since making them again would take time for every page that the
// heap ever had.
pub fn RoutineCollector.drop_kept_lists(edit self) {
  @pages = []
  @regions = []
  @garbage = []
}

pub fn RoutineCollector.collect(
  edit self,
  edit memory: Memory,
  edit ledger: Ledger,
  roots: CellSet,
) {
  require ledger.marking is :bookmarking
  proved require memory.agrees_with(ledger)
  claim never uses Memory.touch
  claim never uses Memory.peek
  claim memory.is_undisturbed_since(old memory) and memory.agrees_with(ledger)
  claim ledger.is_settled() and ledger.marking is :bookmarking
  claim frees_only_resident(ledger.space, (old ledger).space, memory)
  claim ledger.space.is_cut_as(old ledger.space)
  claim keeps_what_is_held(memory.contents(), roots, old ledger.space.live, ledger.space.live)

  ledger.settle()
  @divide(memory, ledger)
  find_garbage(edit @regions, memory, ledger, roots, @numberings)

  // Garbage may point at other garbage, so no count is final until all of it is withdrawn.
  @withdraw_garbage(memory, edit ledger)
  for edit region in @regions { region.end_stage() }
  free_garbage(@garbage, memory, edit ledger)
  refile_frames(edit memory, edit ledger)
  proof swap_points_at_objects(ledger, memory)
}

// Gathers the regions' garbage, and takes its references out of the counts.
fn RoutineCollector.withdraw_garbage(edit self, memory: Memory, edit ledger: Ledger) {
  spec sources = (old ledger).sources(memory.contents())
  proved require ledger.counts_only_objects()
  proved require every number, region in @regions {
    region.number == number and region.has_listed(memory, ledger, @numberings)
  }

  claim ledger.counts_only_objects()
    and ledger.has_same_pages(old ledger)
    and is_garbage_list(@garbage, memory, ledger)
  claim every target: Cell {
    ledger.count_of(target)
      == (old ledger).count_of(target) - recorded_in(@garbage, sources, target)
  }

  claim ledger.is_settled()
    and every cell: Cell { is_listed(@garbage, cell) == is_garbage(@regions, cell) }

  @garbage.clear()
  for number, region in @regions {
    invariant every cell: Cell {
      is_listed(@garbage, cell) == is_garbage(@regions[..number], cell)
    }

    invariant ledger.counts_only_objects()
      and ledger.has_same_pages(old ledger)
      and is_garbage_list(@garbage, memory, old ledger)
    invariant every target: Cell {
      ledger.count_of(target)
        == (old ledger).count_of(target) - recorded_in(@garbage, sources, target)
    }

    invariant every entry in @garbage {
      entry.page < @numberings.size and region_of(@numberings[entry.page].first) < number
    }

    ledger.withdraw(region.released)
    @garbage.extend(region.garbage)
  }

  ledger.settle()
}

fn free_garbage(garbage: [Garbage], memory: Memory, edit ledger: Ledger) {
  spec words = memory.contents()
  spec sources = (old ledger).sources(words)
  proved require ledger.is_in_order(words)
    and knows_absent_pages(ledger, memory)
    and is_garbage_list(garbage, memory, ledger)
  proved require every target: Cell {
    ledger.count_of(target) == sources.total(target) - recorded_in(garbage, sources, target)
  }

  claim frees_only_resident(ledger.space, (old ledger).space, memory)
    and (ledger.is_settled() or not (old ledger).is_settled())
  claim ledger.is_right_for(words)
    and knows_absent_pages(ledger, memory)
    and ledger.marking == old ledger.marking

  // So it isn't the ledger's last check that keeps a bookmarked object alive.
  proved require every cell: Cell {
    not is_listed(garbage, cell) or bookmarks_of(memory, ledger.space.live, cell) == 0
  }

  claim ledger.space.is_cut_as(old ledger.space)
  claim every cell: Cell {
    ledger.space.live.has(cell)
      == ((old ledger).space.live.has(cell) and not is_listed(garbage, cell))
  }

  for at, entry in garbage {
    invariant every cell: Cell {
      ledger.space.live.has(cell)
        == ((old ledger).space.live.has(cell) and not is_listed(garbage[..at], cell))
    }

    invariant every target: Cell {
      ledger.count_of(target) == (old ledger).count_of(target)
        and ledger.sources(words).total(target)
          == sources.total(target) - recorded_in(garbage[..at], sources, target)
    }

    invariant every later in at..garbage.size {
      page = garbage[later].page
      ledger.space.live.on(page) == sources.live.on(page)
        and ledger.is_recorded(page) == sources.recorded.has(page)
    }

    if garbage.get(at + lookahead) is some(later) { ledger.prefetch_page(later.page) }
    ledger.free(entry.page, entry.objects, memory)
  }
}

fn refile_frames(edit memory: Memory, edit ledger: Ledger) {
  proved require ledger.is_right_for(memory.contents()) and knows_absent_pages(ledger, memory)
  claim memory.is_undisturbed_since(old memory)
    and memory.agrees_with(ledger)
    and ledger.holds_same(old ledger)

  claim ledger.is_settled() == (old ledger).is_settled()

  for at in 0..memory.frames.size {
    invariant ledger.is_right_for(memory.contents()) and knows_absent_pages(ledger, memory)
    invariant every done in 0..at { ledger.knows(memory.frames[done], :resident) }

    if memory.frames.get(at + lookahead) is some(later) and not ledger.space.is_full(later) {
      ledger.space.prefetch_page(later)
    }

    // To the clock, marking an object is a use of its page.
    page = Page(memory.frames[at])
    if ledger.space.holds_objects(page) { memory.touch_resident(page) }
    ledger.space.refile(page, :resident)
  }
}

// Shares out the pages in order of address, since objects that were made together tend to point at
// each other.
fn RoutineCollector.divide(edit self, memory: Memory, ledger: Ledger) {
  claim share_out_ram(@regions, memory, ledger)
  claim are_numbered(@regions, memory, ledger.space, @numberings)
    and cover_ram(@regions, memory, ledger.space)

  space = ledger.space
  spec sources = ledger.sources(memory.contents())
  @list_pages(memory, ledger)
  count = (@pages.size / @pages_per_region).clamp(1, max_regions)
  if count > 1 { @pages.sort_by_int(page => page) }
  prove are_distinct(@pages) and every page in @pages { memory.state_of(page) is :resident }
  prove every target: Cell {
    sources.share_of(@pages, target) == sources.returned(memory, target)
  }

  @regions.truncate(count)
  @regions.grow_to(count, Region.new())
  @numberings.grow_to(memory.page_count(), Numbering {})

  // All give room back before any takes more.
  for number, edit region in @regions {
    region.trim_nodes(
      @pages[@pages.size * number / count..@pages.size * (number + 1) / count],
      space,
    )
  }

  var start: Size = 0
  for number in 0..count {
    invariant are_numbered(@regions[..number], memory, space, @numberings)
    invariant every done in 0..number {
      every page in @regions[done].pages { @pages[..start].has(page) }
    }

    invariant every at in 0..start {
      any done in 0..number { @regions[done].pages.has(@pages[at]) }
    }

    invariant every target: Cell {
      @regions[..number].sum(region => sources.share_of(region.pages, target))
        == sources.share_of(@pages[..start], target)
    }

    end = @pages.size * (number + 1) / count
    @regions[number].assign(number, @pages[start..end], memory, space, edit @numberings)
    start = end
  }

  prove start == @pages.size and @regions.size == count

  prove every page: Page {
    if memory.state_of(page) is :resident and space.live.on(page) != no_bits {
      @pages.has(u32(page))
    }
  }
}

fn RoutineCollector.list_pages(edit self, memory: Memory, ledger: Ledger) {
  spec sources = ledger.sources(memory.contents())
  claim every target: Cell {
    sources.share_of(@pages, target) == sources.returned(memory, target)
  }

  claim are_distinct(@pages) and every page in @pages { memory.state_of(page) is :resident }

  claim every page in memory.frames { @pages.has(page) or ledger.space.live.on(page) == no_bits }

  edit pages = @pages
  pages.clear()
  for at, page in memory.frames {
    invariant are_distinct(pages) and every listed in pages { memory.frames[..at].has(listed) }

    // A page that's left out has no objects, and so no share of any count.
    invariant every target: Cell {
      sources.share_of(pages, target) == sources.share_of(memory.frames[..at], target)
    }

    proof links.no_objects_no_links(page_in(memory.contents(), page))
    if ledger.space.holds_objects(page) { pages.push(page) }
  }
}

fn find_garbage(
  edit regions: [Region],
  memory: Memory,
  ledger: Ledger,
  roots: CellSet,
  numberings: [Numbering],
) {
  proved require are_numbered(regions, memory, ledger.space, numberings)
    and cover_ram(regions, memory, ledger.space)
  proved require share_out_ram(regions, memory, ledger)
    and memory.agrees_with(ledger)
    and ledger.is_settled()
    and ledger.marking is :bookmarking
  claim know_their_numbers(regions)
    and every region in regions { region.has_listed(memory, ledger, numberings) }
  claim spare_what_is_held(regions, memory, ledger.space, roots)

  scan(edit regions, memory, ledger, numberings)
  start_marking(edit regions, memory, ledger, roots, numberings)
  finish_marking(edit regions)
  proof marks_are_of_objects(regions, memory, ledger.space, numberings, roots)
  spec marked = regions
  in_each(edit regions, (edit region) => region.find_garbage(memory, ledger, numberings))
  prove are_numbered(regions, memory, ledger.space, numberings)
    and cover_ram(regions, memory, ledger.space)

  prove every cell: Cell {
    is_garbage(regions, cell)
      == (is_in_ram(cell, memory, ledger.space)
        and not is_marked(marked, node_for(numberings, cell)))
  } by {
    garbage_is_unmarked(regions, memory, ledger.space, numberings, cell)
  }
}

// Has each region build its graph, and gives it the discounts on its objects' counts.
fn scan(edit regions: [Region], memory: Memory, ledger: Ledger, numberings: [Numbering]) {
  proved require are_numbered(regions, memory, ledger.space, numberings)
    and cover_ram(regions, memory, ledger.space)
  proved require share_out_ram(regions, memory, ledger)
    and memory.agrees_with(ledger)
    and ledger.is_settled()
    and ledger.marking is :bookmarking
  claim every number, region in regions {
    region.has_same_pages((old regions)[number])
      and region.has_graph(memory, ledger.space, numberings)
  }

  // Just the references from pages that have returned are discounted.
  claim every region in regions { region.has_right_discounts(memory, ledger, numberings) }

  spec sources = ledger.sources(memory.contents())
  proof numbering_allows_discounts(regions, memory, ledger, numberings)
  in_each(edit regions, (edit region) => region.scan(memory, ledger, numberings))
  prove every cell: Cell {
    if is_in_ram(cell, memory, ledger.space) {
      discounts_for(regions, node_for(numberings, cell)) == sources.returned(memory, cell)
    }
  }

  spec scanned = regions
  _ = deliver(edit regions)

  // Delivering changes no graph.
  prove every number, region in regions { region.has_graph(memory, ledger.space, numberings) } by {
    keeps_graph(region, scanned[number], memory, ledger.space, numberings)
  }

  prove every number, region in regions {
    every cell: Cell {
      if region.owns(cell, ledger.space) {
        ledger.count_of(cell) - region.discount_for(node_for(numberings, cell))
          == bookmarks_of(memory, ledger.space.live, cell)
      }
    }
  } by {
    if region.owns(cell, ledger.space) {
      finds_node(region, cell, memory, ledger.space, numberings, ledger.space.live)
      discounts_are_home(regions, number, node_for(numberings, cell))
      counts_bookmarks(ledger, memory, cell)
    }
  }
}

// Has each region mark as far as it can alone.
fn start_marking(
  edit regions: [Region],
  memory: Memory,
  ledger: Ledger,
  roots: CellSet,
  numberings: [Numbering],
) {
  proved require are_numbered(regions, memory, ledger.space, numberings)
  proved require ledger.counts_only_objects()
    and every region in regions { region.has_right_discounts(memory, ledger, numberings) }
  claim are_on_track(regions, []) and have_empty_inboxes(regions)
  claim every number, region in regions {
    region.has_same_graph((old regions)[number]) and region.marks_held(roots, memory, ledger.space)
  }

  in_each(edit regions, (edit region) => region.mark_from_roots(memory, ledger, roots, numberings))
}

// Passes nodes between the regions until none is left.
fn finish_marking(edit regions: [Region]) {
  proved require know_their_numbers(regions)
    and are_on_track(regions, [])
    and have_empty_inboxes(regions)
  claim have_more_marks(regions, old regions) and are_closed(regions)

  loop {
    // allow(may-not-terminate): a node's edges are only sent when it's marked, which happens once.
    invariant have_more_marks(regions, old regions)
      and are_on_track(regions, [])
      and have_empty_inboxes(regions)

    sent = deliver(edit regions)
    if sent == 0 { break }
    if sent < nodes_for_threads { mark_across(edit regions) }
    mark_inboxes(edit regions)
  }
}

fn mark_inboxes(edit regions: [Region]) {
  proved require have_empty_outboxes(regions)
  proved require know_their_numbers(regions) and are_on_track(regions, [])
  claim have_more_marks(regions, old regions)
    and are_on_track(regions, [])
    and have_empty_inboxes(regions)

  in_each(edit regions, (edit region) => region.mark_inbox())
}

inline fn in_each(edit regions: [Region], work: pure fn(edit Region)) {
  if regions.size == 1 {
    work(edit regions[0])
  } else {
    regions.parallel_each((_, edit region) => work(edit region))
  }
}

// Marks from the inboxes on one thread, until there's enough to share out again. Otherwise a list
// that crosses between regions would take a round for each of its links.
fn mark_across(edit regions: [Region]) {
  proved require are_on_track(regions, [])
  claim have_more_marks(regions, old regions) and are_on_track(regions, [])
  claim have_empty_outboxes(regions) or not have_empty_outboxes(old regions)

  var reached = take_inboxes(edit regions)
  while reached.size < nodes_for_threads and reached.pop() is some(node) {
    // allow(may-not-terminate): a node's edges are only added when it's marked, which happens once.
    invariant have_more_marks(regions, old regions) and are_on_track(regions, reached)

    spec before = regions
    regions[region_of(node)].mark_one(node, edit reached)
    prove is_marked(regions, node) and every other: Node {
      is_marked_or_sent(regions, other) or not is_marked_or_sent(before, other)
    }
  }

  send(reached, edit regions)
}

fn take_inboxes(edit regions: [Region]) -> List<Node> {
  claim have_same_marks(regions, old regions)
  claim every node: Node {
    is_marked_or_sent(regions, node) or result.has(node) or not is_marked_or_sent(old regions, node)
  }

  var nodes = List<Node>()
  for number in 0..regions.size {
    nodes.extend(regions[number].inbox)
    regions[number].inbox.clear()
  }

  nodes
}

// Puts each node in its own region's inbox.
inline fn send(nodes: [Node], edit regions: [Region]) {
  claim have_same_marks(regions, old regions)
    and every at, region in regions { region.outbox.nodes() == (old regions)[at].outbox.nodes() }
  claim every node: Node {
    if nodes.has(node) or is_delivered(old regions, node) { is_delivered(regions, node) }
  }

  claim if know_their_numbers(old regions) and have_own_inboxes(old regions) {
    have_own_inboxes(regions)
  }

  claim every other: Node {
    discounts_for(regions, other) == discounts_for(old regions, other) + times_in(nodes, other)
  }

  for done, node in nodes {
    invariant every other: Node {
      discounts_for(regions, other)
        == discounts_for(old regions, other) + times_in(nodes[..done], other)
    }

    regions[region_of(node)].inbox.push(node)
  }
}

// Hands each node in an outbox to its own region, and returns how many there were.
fn deliver(edit regions: [Region]) -> Size {
  claim have_same_marks(regions, old regions) and every node: Node {
    is_marked_or_sent(regions, node) or not is_marked_or_sent(old regions, node)
  }

  claim result > 0 or identical(regions, old regions)
  claim have_empty_outboxes(regions)
  claim if know_their_numbers(old regions) and have_own_inboxes(old regions) {
    have_own_inboxes(regions)
  }

  claim every node: Node {
    discounts_for(regions, node) == discounts_for(old regions, node)
  }

  reserve_inboxes(edit regions)
  var sent: Size = 0
  for number in 0..regions.size {
    invariant every node: Node {
      discounts_for(regions, node) == discounts_for(old regions, node)
    }

    if regions[number].outbox.nodes().is_empty() { continue }
    var outbox = replace(edit regions[number].outbox, Outbox.new())
    send(outbox.nodes(), edit regions)
    sent += outbox.nodes().size
    outbox.clear()
    regions[number].outbox = outbox
  }

  sent
}

// An inbox that grew by doubling would leave the runtime holding as much again.
fn reserve_inboxes(edit regions: [Region]) {
  claim identical(regions, old regions)

  for number in 0..regions.size {
    incoming = regions.sum(region => region.outbox.posted_to[number])
    regions[number].inbox.reserve_exact(incoming)
  }
}
