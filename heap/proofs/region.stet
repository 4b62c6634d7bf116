// What's true of a region after each stage: its numbering, its graph, its marks and its garbage.
part of region

spec fn divides_by(reciprocal: u16, size: Int) -> Bool {
  opaque

  size > 0 and every index in 0..page_words / size { scaled(index * size, reciprocal) == index }
}

// Whether its pages are resident, and their cells are numbered in a row, as this region's.
pub spec fn Region.is_numbered(
  self,
  memory: Memory,
  space: Space,
  numberings: [Numbering],
) -> Bool {
  are_numbered(@number, @pages, @firsts, space, numberings)
    and @firsts[@pages.size] + 1 == @starts.size
    and every page in @pages { memory.state_of(page) is :resident }
}

spec fn are_numbered(
  region: Int,
  pages: [u32],
  firsts: [Size],
  space: Space,
  numberings: [Numbering],
) -> Bool {
  firsts.size == pages.size + 1
    and firsts[0] == 0
    and firsts[pages.size] <= nodes_per_region
    and (every later in 0..firsts.size {
      every at in 0..later { firsts[at] < firsts[later] }
    })
    and every at, page in pages {
      page < numberings.size
        and page < space.page_count()
        and firsts[at + 1] == firsts[at] + cells_on(space.size_on(page))
        and numberings[page].first == region * nodes_per_region + firsts[at]
        and divides_by(numberings[page].reciprocal, space.size_on(page))
    }
}

spec fn cells_on(size: Int) -> Int {
  opaque

  claim 1 <= result <= page_words / granule_words

  if granule_words <= size <= page_words { page_words / size } else { 1 }
}

pub spec fn are_distinct(pages: [u32]) -> Bool {
  every at in 0..pages.size {
    every earlier in 0..at { pages[earlier] != pages[at] }
  }
}

// Whether it has the same pages, and the same graph of them.
pub spec fn Region.has_same_graph(self, before: Region) -> Bool {
  @has_same_pages(before) and @starts == before.starts and @edges == before.edges
}

pub spec fn Region.has_same_pages(self, before: Region) -> Bool {
  @number == before.number
    and @pages == before.pages
    and @firsts == before.firsts
    and @starts.size == before.starts.size
}

// Which of its page's cells starts at an offset.
spec fn index_on(offset: Int, size: Int) -> Int {
  opaque

  claim if size >= granule_words and is_start(offset, size) {
    0 <= result < cells_on(size) and result * size == offset
  }

  if size > 0 { offset / size } else { 0 }
}

// The node that the numberings give to a cell.
pub spec fn node_for(numberings: [Numbering], cell: Int) -> Int {
  opaque

  numbering = numberings.get(cell / page_words) else return 0
  numbering.first + scaled(cell % page_words, numbering.reciprocal)
}

spec fn scaled(offset: Int, reciprocal: u16) -> Int {
  opaque

  (offset * reciprocal) >> 16
}

proof fn reciprocal_finds_index(reciprocal: u16, size: Int, offset: Int) {
  about divides_by(reciprocal, size), is_start(offset, size)
  claim if size >= granule_words and divides_by(reciprocal, size) and is_start(offset, size) {
    scaled(offset, reciprocal) == index_on(offset, size)
  }

  if size >= granule_words and divides_by(reciprocal, size) and is_start(offset, size) {
    index = index_on(offset, size)
    prove scaled(index * size, reciprocal) == index
  }
}

spec fn is_rising(starts: [u32], last: Int) -> Bool {
  0 <= last < starts.size and starts[0] == 0 and every later in 0..last + 1 {
    every at in 0..later { starts[at] <= starts[later] }
  }
}

spec fn has_edge(starts: [u32], edges: [u32], from: Int, to: Int) -> Bool {
  0 <= from < starts.size - 1
    and any at in starts[from]..starts[from + 1] { at < edges.size and edges[at] == to }
}

// Whether the object at an offset points at a cell that's in RAM.
spec fn needs_edge(memory: Memory, space: Space, page: Int, offset: Int, target: Cell) -> Bool {
  holds(space.live.on(page), offset)
    and links_from(page_in(memory.contents(), page), offset, target) > 0
    and memory.state_of(page_of(target)) is :resident
}

// Whether each such reference on a page has an edge, to its target's cell.
spec fn has_copied(
  starts: [u32],
  edges: [u32],
  first: Int,
  page: Int,
  memory: Memory,
  space: Space,
) -> Bool {
  every offset in 0..page_words {
    every target: Cell {
      if needs_edge(memory, space, page, offset, target) {
        has_edge(starts, edges, first + index_on(offset, space.size_on(page)), target)
      }
    }
  }
}

// Whether each such reference on its pages has an edge, to its target's node.
pub spec fn Region.has_graph(self, memory: Memory, space: Space, numberings: [Numbering]) -> Bool {
  @firsts.size == @pages.size + 1 and every at, page in @pages {
    every offset in 0..page_words {
      every target: Cell {
        if needs_edge(memory, space, page, offset, target) {
          has_edge(
            @starts,
            @edges,
            @firsts[at] + index_on(offset, space.size_on(page)),
            node_for(numberings, target),
          )
        }
      }
    }
  }
}

pub proof fn keeps_graph(
  region: Region,
  before: Region,
  memory: Memory,
  space: Space,
  numberings: [Numbering],
) {
  require region.has_same_graph(before), before.has_graph(memory, space, numberings)
  claim region.has_graph(memory, space, numberings)
}

// Whether the slots of a page's first cells have been copied, side by side.
spec fn Slots.has_gathered(self, page: [u64], live: PageBits, size: Int, cells: Int) -> Bool {
  0 <= cells < @starts.size
    and @starts[0] == 0
    and @starts[cells] <= @words.size
    and (every later in 0..cells + 1 {
      every at in 0..later { @starts[at] <= @starts[later] }
    })
    and every offset in 0..page_words {
      index = index_on(offset, size)
      if holds(live, offset) and 0 <= index < cells {
        slots = slots_at(page, offset)
        @starts[index] + slots.size == @starts[index + 1]
          and every at, word in slots { @words[@starts[index] + at] == word }
      }
    }
}

// Whether the first slots' resident targets have been written out, in order.
spec fn Slots.has_kept(self, count: Int, memory: Memory, targets: [u32]) -> Bool {
  0 <= count < page_words
    and is_rising(@edges_before, count)
    and @edges_before[count] <= min(count, targets.size)
    and every at in 0..count {
      word = @words[at]
      if is_link(word) and memory.state_of(page_of(linked_cell(word))) is :resident {
        @edges_before[at] < @edges_before[at + 1]
          and targets[@edges_before[at]] == linked_cell(word)
      }
    }
}

// Whether the edges up to a point have gone from cells to nodes.
spec fn are_converted(edges: [u32], cells: [u32], numberings: [Numbering], end: Int) -> Bool {
  edges.size == cells.size and every at, edge in edges {
    edge == if at < end { node_for(numberings, cells[at]) } else { cells[at] }
  }
}

// How many references to a cell there are in a page's first cells.
spec fn links_in_first(page: [u64], live: PageBits, size: Int, cells: Int, target: Cell) -> Int {
  opaque

  range_list(0, page_words).sum(offset => links_if_early(page, live, size, cells, offset, target))
}

spec fn links_if_early(
  page: [u64],
  live: PageBits,
  size: Int,
  cells: Int,
  offset: Int,
  target: Cell,
) -> Int {
  if holds(live, offset) and index_on(offset, size) < cells {
    links_from(page, offset, target)
  } else {
    0
  }
}

proof fn links_by_cell(page: [u64], live: PageBits, size: CellSize) {
  require are_starts(live, size)
  claim every target: Cell { links_in_first(page, live, size, 0, target) == 0 }
  claim every target: Cell {
    links_in_first(page, live, size, cells_on(size), target) == links_on(page, live, target)
  }
}

proof fn links_of_next_cell(page: [u64], live: PageBits, size: CellSize, index: Int, at: Int) {
  require are_starts(live, size), 0 <= index, at == index * size, at < page_words
  claim every target: Cell {
    links_in_first(page, live, size, index + 1, target)
      == links_in_first(page, live, size, index, target)
        + if holds(live, at) { links_from(page, at, target) } else { 0 }
  } by {
    sum_differs_at(
      range_list(0, page_words),
      at,
      offset => links_if_early(page, live, size, index + 1, offset, target),
      offset => links_if_early(page, live, size, index, offset, target),
    )
  }
}

spec fn links_in(words: [u64], target: Cell) -> Int { words.count(word => points_at(word, target)) }

// Whether some edges are just a page's references to resident cells, each as often as it's there.
spec fn are_edges_of(
  edges: [u32],
  from: Int,
  to: Int,
  page: Int,
  memory: Memory,
  space: Space,
) -> Bool {
  0 <= from <= to <= edges.size and has_each_once(edges[from..to], page, memory, space)
}

spec fn has_each_once(edges: [u32], page: Int, memory: Memory, space: Space) -> Bool {
  opaque

  every target: Cell {
    times_in(edges, target)
      == if memory.state_of(page_of(target)) is :resident {
        links_on(page_in(memory.contents(), page), space.live.on(page), target)
      } else {
        0
      }
  }
}

spec fn Region.has_edges_of(self, pages: Int, memory: Memory, space: Space) -> Bool {
  pages <= @pages.size and pages < @firsts.size and every at in 0..pages {
    @firsts[at] <= @firsts[at + 1] < @starts.size
      and are_edges_of(
        @edges,
        @starts[@firsts[at]],
        @starts[@firsts[at + 1]],
        @pages[at],
        memory,
        space,
      )
  }
}

pub spec fn is_in_ram(cell: Cell, memory: Memory, space: Space) -> Bool {
  space.live.has(cell) and memory.state_of(page_of(cell)) is :resident
}

// Whether no two resident objects share a node, and each recorded reference is to an object.
pub spec fn can_discount(memory: Memory, ledger: Ledger, numberings: [Numbering]) -> Bool {
  (every a: Cell {
    every b: Cell {
      if is_in_ram(a, memory, ledger.space)
          and is_in_ram(b, memory, ledger.space)
          and node_for(numberings, a) == node_for(numberings, b) {
        a == b
      }
    }
  })
    and every page: Page {
      every target: Cell {
        ledger.space.live.has(target)
          or ledger.sources(memory.contents()).share(page, ledger.space.live.on(page), target) == 0
      }
    }
}

// How many discounts it has for a node, whether they're its own or in the post.
pub spec fn Region.discount_for(self, node: Int) -> Int {
  discounted(@number, @discounts, @outbox.nodes(), node) + times_in(@inbox, node)
}

spec fn discounted(region: Int, discounts: [u32], outbox: [Node], node: Int) -> Int {
  own = if node / nodes_per_region == region {
    Int(discounts.get(node % nodes_per_region) else 0)
  } else {
    0
  }

  own + times_in(outbox, node)
}

// Whether it has one discount for each recorded reference from its pages to a resident object.
pub spec fn Region.has_found_discounts(
  self,
  memory: Memory,
  ledger: Ledger,
  numberings: [Numbering],
) -> Bool {
  @inbox.is_empty() and every target: Cell {
    if is_in_ram(target, memory, ledger.space) {
      @discount_for(node_for(numberings, target))
        == ledger.sources(memory.contents()).share_of(@pages, target)
    }
  }
}

// Whether each of its objects' counts, less the discount, is just that object's bookmarks.
pub spec fn Region.has_right_discounts(
  self,
  memory: Memory,
  ledger: Ledger,
  numberings: [Numbering],
) -> Bool {
  @outbox.nodes().is_empty() and @has_own_inbox() and every cell: Cell {
    if @owns(cell, ledger.space) {
      ledger.count_of(cell) - @discount_for(node_for(numberings, cell))
        == bookmarks_of(memory, ledger.space.live, cell)
    }
  }
}

pub spec fn Region.has_own_inbox(self) -> Bool {
  every node in @inbox { region_of(node) == @number }
}

// Marking starts from the roots and the bookmarked objects.
pub spec fn is_held(cell: Cell, roots: CellSet, memory: Memory, space: Space) -> Bool {
  opaque

  roots.has(cell) or bookmarks_of(memory, space.live, cell) > 0
}

// Whether it has marked its node with this index. Any later marks are from an earlier collection.
pub spec fn Region.marks(self, index: Int) -> Bool {
  0 <= index < @starts.size - 1 and index < @is_marked.size and @is_marked[index]
}

pub spec fn Region.leads(self, from: Int, to: Int) -> Bool { has_edge(@starts, @edges, from, to) }

// Whether a node has been marked here, or else sent on to its own region.
pub spec fn Region.has_passed_on(self, node: Node) -> Bool {
  if region_of(node) == @number { @marks(index_of(node)) } else { @outbox.nodes().has(node) }
}

// Whether it has passed on all that its marked nodes point at.
pub spec fn Region.is_closed(self) -> Bool {
  every from: Size {
    every to: Node {
      if @marks(from) and @leads(from, to) { @has_passed_on(to) }
    }
  }
}

// Whether it has only gained marks and nodes to send.
pub spec fn Region.has_grown(self, before: Region) -> Bool {
  @has_same_graph(before)
    and (every index: Size { @marks(index) or not before.marks(index) })
    and every node: Node {
      @outbox.nodes().has(node) or not before.outbox.nodes().has(node)
    }
}

// Whether it has also passed on all that its newly marked nodes point at.
pub spec fn Region.has_followed(self, before: Region) -> Bool {
  @has_grown(before) and every from: Size {
    every to: Node {
      if @marks(from) and not before.marks(from) and @leads(from, to) { @has_passed_on(to) }
    }
  }
}

// Whether it has at least queued those, after what was in the queue already.
spec fn Region.has_queued(self, queue: Queue, before: Region) -> Bool {
  @has_grown(before)
    and @inbox == before.inbox
    and @outbox.nodes() == before.outbox.nodes()
    and every from: Size {
      every to: Node {
        if @marks(from) and not before.marks(from) and @leads(from, to) { queue.has(to) }
      }
    }
}

spec fn Region.has_reached(self, node: Node, queue: Queue) -> Bool {
  queue.has(node)
    or if region_of(node) == @number {
      @marks(index_of(node))
    } else {
      queue.nodes_aside().has(node)
    }
}

// Whether the marked nodes up to a point have had their edges queued.
spec fn Region.has_queued_up_to(self, node: Int, queue: Queue) -> Bool {
  every from in 0..node {
    every to: Node {
      if @marks(from) and @leads(from, to) { queue.has(to) }
    }
  }
}

// Whether such objects in the first cells of one of its pages have been marked.
spec fn Region.marks_held_on(
  self,
  at: Int,
  cells: Int,
  roots: CellSet,
  memory: Memory,
  space: Space,
) -> Bool {
  0 <= at < min(@pages.size, @firsts.size) and every cell: Cell {
    index = index_on(offset_of(cell), space.size_on(@pages[at]))
    if page_of(cell) == @pages[at]
        and space.live.has(cell)
        and is_held(cell, roots, memory, space)
        and index < cells {
      @marks(@firsts[at] + index)
    }
  }
}

pub spec fn Region.marks_held(self, roots: CellSet, memory: Memory, space: Space) -> Bool {
  every at in 0..@pages.size { @marks_held_on(at, page_words, roots, memory, space) }
}

// Whether an object is on one of its pages.
pub spec fn Region.owns(self, cell: Cell, space: Space) -> Bool {
  @pages.has(u32(page_of(cell))) and holds(space.live.on(page_of(cell)), offset_of(cell))
}

// What the facts about a region's pages and offsets say of one object, and of its node.
pub proof fn finds_node(
  region: Region,
  cell: Cell,
  memory: Memory,
  space: Space,
  numberings: [Numbering],
  roots: CellSet,
) {
  spec node = node_for(numberings, cell)

  require region.is_numbered(memory, space, numberings), region.owns(cell, space)

  claim node / nodes_per_region == region.number
  claim if region.marks_held(roots, memory, space) and is_held(cell, roots, memory, space) {
    region.marks(node % nodes_per_region)
  }

  claim if region.has_graph(memory, space, numberings) {
    every target: Cell {
      if refers(memory.contents(), cell, target) and memory.state_of(page_of(target)) is :resident {
        region.leads(node % nodes_per_region, node_for(numberings, target))
      }
    }
  }

  if region.pages.find(u32(page_of(cell))) is some(at) {
    node_on_page(region, at, cell, memory, space, numberings)
  }
}

pub proof fn nodes_differ(
  region: Region,
  a: Cell,
  b: Cell,
  memory: Memory,
  space: Space,
  numberings: [Numbering],
) {
  require region.is_numbered(memory, space, numberings),
    region.owns(a, space),
    region.owns(b, space)
  claim a == b or node_for(numberings, a) != node_for(numberings, b)

  if region.pages.find(u32(page_of(a))) is some(at_a)
      and region.pages.find(u32(page_of(b))) is some(at_b) {
    node_on_page(region, at_a, a, memory, space, numberings)
    node_on_page(region, at_b, b, memory, space, numberings)
  }
}

proof fn node_on_page(
  region: Region,
  at: Int,
  cell: Cell,
  memory: Memory,
  space: Space,
  numberings: [Numbering],
) {
  spec index = index_on(offset_of(cell), space.size_on(page_of(cell)))

  require region.is_numbered(memory, space, numberings), 0 <= at < region.pages.size
  require region.pages[at] == page_of(cell), space.live.has(cell)

  claim is_start(offset_of(cell), space.size_on(page_of(cell)))
  claim node_for(numberings, cell) == region.number * nodes_per_region + region.firsts[at] + index
  claim 0 <= index and region.firsts[at] + index < region.firsts[at + 1] <= nodes_per_region
  claim node_for(numberings, cell) % nodes_per_region == region.firsts[at] + index
}

// Whether a cell is in a list of garbage.
pub spec fn is_listed(garbage: [Garbage], cell: Cell) -> Bool {
  any entry in garbage {
    entry.page == page_of(cell) and holds(entry.objects, offset_of(cell))
  }
}

// Whether its garbage is just those of its objects that it hasn't marked.
pub spec fn Region.lists_unmarked(self, space: Space, numberings: [Numbering]) -> Bool {
  every cell: Cell {
    is_listed(@garbage, cell)
      == (@owns(cell, space) and not @marks(node_for(numberings, cell) % nodes_per_region))
  }
}

// Whether each entry has some of a resident page's objects, and no page is listed twice.
pub spec fn is_garbage_list(garbage: [Garbage], memory: Memory, ledger: Ledger) -> Bool {
  (every entry in garbage {
    memory.state_of(entry.page) is :resident
      and is_within(entry.objects, ledger.space.live.on(entry.page))
  })
    and every at in 0..garbage.size {
      every earlier in 0..at { garbage[earlier].page != garbage[at].page }
    }
}

// How much of a cell's count comes from some garbage.
pub spec fn recorded_in(garbage: [Garbage], sources: Sources, target: Cell) -> Int {
  garbage.sum(entry => sources.share(entry.page, entry.objects, target))
}

// Whether its garbage is on its own pages, and it has listed every recorded reference in that.
pub spec fn Region.has_listed(
  self,
  memory: Memory,
  ledger: Ledger,
  numberings: [Numbering],
) -> Bool {
  is_garbage_list(@garbage, memory, ledger)
    and (every entry in @garbage {
      entry.page < numberings.size and region_of(numberings[entry.page].first) == @number
    })
    and every target: Cell {
      times_in(@released, target)
        == recorded_in(@garbage, ledger.sources(memory.contents()), target)
    }
}
