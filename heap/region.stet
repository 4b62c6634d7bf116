// One thread's share of a routine collection: some resident pages, and the references on them.
//
// A region reads its pages once, in order, and copies out the references to resident objects. It
// then marks on that small graph, which fits in a core's cache where the pages wouldn't.
import ./cell_set {
  Cell, CellSet, PageBits, cells_in, granule_words, add_cell, has_offset, holds, is_within, no_bits,
}
import ./ledger { Ledger, times_in }
import ./links { Sources }
import ./memory { Address, Memory, Page, max_pages, offset_of, page_of, page_words }
import ./object { Header, cell_in, null }
import ./space { CellSize, Space }

pub const max_regions = 16

// Enough for the smallest cells, on a region's share of the largest heap.
const nodes_per_region = max_pages / max_regions * page_words / granule_words

// Objects have a few references each, and a loop over them would be mispredicted for most. So this
// many are copied whatever their number, and the next copy overwrites those that were spare.
const few = 4

// How many items ahead of a loop their records are fetched into the cache.
pub const lookahead = 16

// During a collection, each resident cell has a number, which also tells its region.
pub type Node = u32

pub fn region_of(node: Node) -> Size { node / nodes_per_region }
fn index_of(node: Node) -> Size { node % nodes_per_region }

// How a resident page's cells are numbered. Multiplying by the reciprocal divides by the cell size.
pub data Numbering { first: Node = 0, reciprocal: u16 = 0 }

fn Numbering.node(self, cell: Address) -> Node {
  @first + Node((offset_of(cell) * @reciprocal) >> 16)
}

spec fn divides_by(reciprocal: u16, size: Int) -> Bool {
  opaque

  size > 0 and every index in 0..page_words / size { (index * size * reciprocal) >> 16 == index }
}

fn reciprocal_of(size: CellSize) -> u16 {
  // It divides exactly wherever a cell starts. Between cells it needn't, as at a size of 151.
  claim divides_by(result, size)

  u16((1 << 16).ceil_div(size))
}

// Some of a page's objects, which are to be freed.
pub data Garbage { page: Page, objects: PageBits }

// One page's reference slots, side by side.
type Slots {
  words: [u64; page_words + few] = [0; page_words + few],

  // Where each cell's slots start, and for each slot, how many edges come before it.
  starts: [u16; page_words / granule_words] = [0; page_words / granule_words],
  edges_before: [u32; page_words] = [0; page_words],
}

// Whether each entry has some of a resident page's objects, and no page is listed twice.
pub spec fn is_garbage_list(garbage: [Garbage], memory: Memory, ledger: Ledger) -> Bool {
  (every entry in garbage {
    memory.state_of(entry.page) is :resident
      and is_within(entry.objects, ledger.space.live.on(entry.page))
  })
    and every at in 0..garbage.size {
      every earlier in 0..at { garbage[earlier].page != garbage[at].page }
    }
}

// How much of a cell's count comes from some garbage.
pub spec fn counted_in(garbage: [Garbage], sources: Sources, target: Cell) -> Int {
  garbage.sum(entry => sources.share(entry.page, entry.objects, target))
}

// The lists are kept between collections only for their capacity.
pub type Region {
  pub readonly number: Size = 0,
  slots: Slots = Slots {},
  pub readonly pages: List<u32> = [],

  // The index of each page's first node, and then how many nodes there are.
  firsts: ProofOnly<List<Size>> = proof_only([]),

  // What each node points at is in `edges`, from its own start up to the next node's.
  starts: List<u32> = [],
  edges: List<Node> = [],

  // How much of each node's count comes from pages that have returned, and so isn't a bookmark.
  discounts: List<u32> = [],
  is_marked: List<Bool> = [],

  // The nodes that have been reached, and may not be marked yet.
  queue: List<Node> = [],

  // Nodes that go from one region to another: first those to discount, and later those to mark.
  pub inbox: List<Node> = [],
  pub outbox: List<Node> = [],

  // What's to be freed, and the target of each counted reference in it.
  pub readonly garbage: List<Garbage> = [],
  pub readonly released: List<u32> = [],
}

pub fn Region.new() -> Region { Region {} }

// Whether its pages are resident, and their cells are numbered in a row, as this region's.
pub spec fn Region.is_numbered(
  self,
  memory: Memory,
  space: Space,
  numberings: [Numbering],
) -> Bool {
  are_numbered(@number, @pages, @firsts, space, numberings)
    and @firsts[@pages.size] + 1 == @starts.size
    and every page in @pages { memory.state_of(page) is :resident }
}

spec fn are_numbered(
  region: Int,
  pages: [u32],
  firsts: [Size],
  space: Space,
  numberings: [Numbering],
) -> Bool {
  firsts.size == pages.size + 1
    and firsts[0] == 0
    and firsts[pages.size] <= nodes_per_region
    and (every later in 0..firsts.size {
      every at in 0..later { firsts[at] < firsts[later] }
    })
    and every at, page in pages {
      page < numberings.size
        and page < space.page_count()
        and firsts[at + 1] == firsts[at] + cells_on(space.size_on(page))
        and numberings[page].first == region * nodes_per_region + firsts[at]
        and divides_by(numberings[page].reciprocal, space.size_on(page))
    }
}

spec fn cells_on(size: Int) -> Int {
  opaque

  claim 1 <= result <= page_words / granule_words

  if granule_words <= size <= page_words { page_words / size } else { 1 }
}

fn cell_count(size: CellSize) -> Size {
  claim result == cells_on(size)

  page_words / size
}

// Whether it has the same pages, and the same graph of them.
pub spec fn Region.has_same_graph(self, before: Region) -> Bool {
  @has_same_pages(before) and @starts == before.starts and @edges == before.edges
}

pub spec fn Region.has_same_pages(self, before: Region) -> Bool {
  @number == before.number
    and @pages == before.pages
    and @firsts == before.firsts
    and @starts.size == before.starts.size
}

// Whether its garbage is on its own pages, and it has listed every counted reference in that.
pub spec fn Region.has_listed(
  self,
  memory: Memory,
  ledger: Ledger,
  numberings: [Numbering],
) -> Bool {
  is_garbage_list(@garbage, memory, ledger)
    and (every entry in @garbage {
      entry.page < numberings.size and region_of(numberings[entry.page].first) == @number
    })
    and every target: Cell {
      times_in(@released, target) == counted_in(@garbage, ledger.sources(memory.contents()), target)
    }
}

// Takes on some pages that hold objects, and numbers their cells.
pub fn Region.assign(
  edit self,
  number: Size,
  pages: [u32],
  memory: Memory,
  space: Space,
  edit numberings: [Numbering],
) {
  require pages.size <= max_pages / max_regions
  proved require are_distinct(pages) and every page in pages { memory.state_of(page) is :resident }
  claim @number == number and @pages == pages and @is_numbered(memory, space, numberings)
  claim every at in 0..numberings.size {
    numberings[at] == (old numberings)[at] or any page in pages { page == at }
  }

  @number = number
  @pages.clear()
  @pages.extend(pages)
  @firsts = proof_only([0])
  var nodes: Size = 0
  for at, page in pages {
    invariant are_numbered(number, pages[..at], @firsts, space, numberings) and @firsts[at] == nodes
    invariant nodes <= at * page_words / granule_words
    invariant every other in 0..numberings.size {
      numberings[other] == (old numberings)[other] or any given in pages { given == other }
    }

    size = space.cell_size(page)
    numberings[page] = Numbering {
      first: Node(number * nodes_per_region + nodes),
      reciprocal: reciprocal_of(size),
    }

    nodes += cell_count(size)
    @firsts = proof_only(@firsts + [nodes])
  }

  @starts.grow_to(nodes + 1, 0)
  @starts.truncate(nodes + 1)
}

pub spec fn are_distinct(pages: [u32]) -> Bool {
  every at in 0..pages.size {
    every earlier in 0..at { pages[earlier] != pages[at] }
  }
}

// Copies out the references, and finds the discounts that they give.
pub fn Region.scan(edit self, memory: Memory, ledger: Ledger, numberings: [Numbering]) {
  @copy_edges(memory, ledger)
  @number_edges(ledger, numberings)
}

// Fills in `starts`, and `edges` with cells in place of nodes.
fn Region.copy_edges(edit self, memory: Memory, ledger: Ledger) {
  var first_node: Size = 0, edge_count: Size = 0
  for at in 0..@pages.size {
    page = Page(@pages[at])
    if @pages.get(at + 2) is some(next) {
      memory.prefetch_cells(next, ledger.space.cell_size(next))
      ledger.space.live.pages.prefetch(next)
    }

    size = ledger.space.cell_size(page)
    cells = page_words / size
    @edges.grow_to(edge_count + page_words, 0)
    slot_count = @slots.gather(memory.words_of(page), ledger.space.live.pages[page], size)
    added =
      @slots.keep_resident(slot_count, memory, edit @edges[edge_count..edge_count + page_words])
    for index, edit start in @starts[first_node..first_node + cells] {
      start = u32(edge_count) + @slots.edges_before[@slots.starts[index]]
    }

    first_node += cells
    edge_count += added
  }

  @starts[first_node] = u32(edge_count)
  @edges.grow_to(edge_count + few, 0)
  @queue.grow_to(edge_count + few, 0)
  @is_marked.grow_to(first_node, false)
}

// Copies a page's reference slots, and returns how many there are.
inline fn Slots.gather(edit self, page: [u64], live: PageBits, size: CellSize) -> Size {
  var count: Size = 0
  for index in 0..page_words / size {
    at = index * size
    refs = Header.decode(page[at]).refs * Int(has_offset(live, at))
    @starts[index] = u16(count)
    if refs <= few and at + few < page_words {
      @words[count..count + few].copy_from(page[at + 1..at + 1 + few])
    } else {
      @words[count..count + refs].copy_from(page[at + 1..at + 1 + refs])
    }

    count += refs
  }

  count
}

// Writes out the resident cells that the slots point at, and returns how many there are. A path
// that enters a swapped page can be dropped there, since wherever it comes out again has a
// bookmark.
inline fn Slots.keep_resident(edit self, count: Size, memory: Memory, edit targets: [u32]) -> Size {
  var kept: Size = 0
  for at, word in @words[..count] {
    @edges_before[at] = u32(kept)
    target = cell_in(word)
    targets[kept] = target
    kept += Int((word != null) & memory.is_resident(page_of(target)))
  }

  @edges_before[count] = u32(kept)
  kept
}

// This is a pass of its own, so that the pages don't push its tables out of the cache.
fn Region.number_edges(edit self, ledger: Ledger, numberings: [Numbering]) {
  @discounts.clear()
  @discounts.grow_by(@starts.size - 1, 0)
  edit edges = @edges[..]
  edit discounts = @discounts[..]
  var node: Size = 0
  for page in @pages {
    is_counted = ledger.is_counted(page)
    first_edge = Int(@starts[node])
    node += page_words / ledger.space.cell_size(page)
    for at in first_edge..@starts[node] {
      if edges.get(at + lookahead) is some(later) { numberings.prefetch(page_of(later)) }
      target = Address(edges[at])
      edge = numberings[page_of(target)].node(target)
      edges[at] = edge
      is_discount = is_counted & (page_of(target) != page)
      if region_of(edge) == @number {
        discounts[index_of(edge)] += u32(Int(is_discount))
      } else if is_discount {
        @outbox.push(edge)
      }
    }
  }
}

// Marks the roots and the bookmarked objects, and all that they lead to within the region.
pub fn Region.mark_from_roots(edit self, ledger: Ledger, roots: CellSet) {
  for node in @inbox { @discounts[index_of(node)] += 1 }
  @inbox.clear()
  var node: Size = 0, queued: Size = 0
  for at in 0..@pages.size {
    page = Page(@pages[at])
    if @pages.get(at + 2) is some(later) {
      ledger.prefetch_page(later)
      roots.pages.prefetch(later)
    }

    size = ledger.space.cell_size(page)
    rooted = roots.pages[page]
    for index in 0..page_words / size {
      count = ledger.settled_count(Cell(page * page_words + index * size), size)
      is_held = has_offset(rooted, index * size) | (count > @discounts[node])
      @is_marked[node] = is_held
      queued = @queue_edges(node, is_held, queued)
      node += 1
    }
  }

  @mark_queue(queued)
}

pub fn Region.mark_inbox(edit self) {
  var queued: Size = 0
  for at in 0..@inbox.size { queued = @mark(index_of(@inbox[at]), queued) }
  @inbox.clear()
  @mark_queue(queued)
}

// Marks a node, and if that's new, adds what it points at to a list.
pub inline fn Region.mark_one(edit self, node: Node, edit reached: List<Node>) {
  index = index_of(node)
  if not replace(edit @is_marked[index], true) {
    reached.extend(@edges[@starts[index]..@starts[index + 1]])
  }
}

// A node's edges are only queued when it's first marked, so the queue has room for them.
fn Region.mark_queue(edit self, initial: Size) {
  var at: Size = 0, queued = initial
  while at < queued {
    decreases @queue.size - at

    node = @queue[at]
    at += 1
    if region_of(node) == @number {
      queued = @mark(index_of(node), queued)
    } else {
      @outbox.push(node)
    }
  }
}

// These two return the queue's new length.

inline fn Region.mark(edit self, index: Size, queued: Size) -> Size {
  was_marked = replace(edit @is_marked[index], true)
  @queue_edges(index, not was_marked, queued)
}

inline fn Region.queue_edges(edit self, index: Size, is_wanted: Bool, queued: Size) -> Size {
  start = Int(@starts[index])
  count = (@starts[index + 1] - start) * Int(is_wanted)
  if count <= few {
    @queue[queued..queued + few].copy_from(@edges[start..start + few])
  } else {
    @queue[queued..queued + count].copy_from(@edges[start..start + count])
  }

  queued + count
}

// Lists the objects that weren't marked.
pub fn Region.find_garbage(edit self, memory: Memory, ledger: Ledger, numberings: [Numbering]) {
  proved require @is_numbered(memory, ledger.space, numberings)
  claim @has_listed(memory, ledger, numberings) and @has_same_graph(old self)

  @garbage.clear()
  for at in 0..@pages.size {
    invariant is_garbage_list(@garbage, memory, ledger)
    invariant every entry in @garbage {
      entry.page < numberings.size
        and 0 <= numberings[entry.page].first - @number * nodes_per_region < @firsts[at]
    }

    page = Page(@pages[at])
    objects = unmarked(page, ledger.space, numberings[page], @is_marked)
    if objects != no_bits { @garbage.push(Garbage { page, objects }) }
  }

  list_released(@garbage, memory, ledger, edit @released)
}

inline fn unmarked(page: Page, space: Space, numbering: Numbering, is_marked: [Bool]) -> PageBits {
  claim is_within(result, space.live.on(page))

  first = index_of(numbering.first)
  cells = cell_count(space.cell_size(page))
  if is_marked[first..first + cells].all(mark => mark) { return no_bits }
  var objects = no_bits
  for cell in cells_in(page, space.live.pages[page]) {
    invariant _rest.page == page and is_within(_rest.left(), space.live.on(page))
    invariant is_within(objects, space.live.on(page))

    add_cell(edit objects, cell, not is_marked[index_of(numbering.node(cell))])
  }

  objects
}

fn list_released(garbage: [Garbage], memory: Memory, ledger: Ledger, edit released: List<u32>) {
  spec sources = ledger.sources(memory.contents())
  claim every target: Cell {
    times_in(released, target) == counted_in(garbage, sources, target)
  }

  released.clear()
  for at, entry in garbage {
    invariant every target: Cell {
      times_in(released, target) == counted_in(garbage[..at], sources, target)
    }

    if garbage.get(at + 2) is some(later) and ledger.is_counted(later.page) {
      for cell in cells_in(later.page, later.objects) { memory.prefetch(cell) }
    }

    ledger.list_counted(entry.page, entry.objects, memory, edit released)
  }
}
