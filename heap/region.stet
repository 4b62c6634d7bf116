// One thread's share of a routine collection: some resident pages, and the references on them.
//
// A region reads its pages once, in order, and copies out the references to resident objects. It
// then marks on that small graph, which fits in a core's cache where the pages wouldn't.
import ./cell_set { Cell, CellSet, PageBits, cells_in, granule_words, has_offset, no_bits, select }
import ./ledger { Ledger }
import ./memory { Address, Memory, Page, max_pages, offset_of, page_of, page_words }
import ./object { Header, cell_in, null }
import ./space { CellSize }

pub const max_regions = 16

// Enough for the smallest cells, on a region's share of the largest heap.
const nodes_per_region = max_pages / max_regions * page_words / granule_words

// Objects have a few references each, and a loop over them would be mispredicted for most. So this
// many are copied whatever their number, and the next copy overwrites those that were spare.
const few = 4

// How many items ahead of a loop their records are fetched into the cache.
pub const lookahead = 16

// During a collection, each resident cell has a number, which also tells its region.
pub type Node = u32

pub fn region_of(node: Node) -> Size { node / nodes_per_region }
fn index_of(node: Node) -> Size { node % nodes_per_region }

// How a resident page's cells are numbered. Multiplying by the reciprocal divides by the cell size.
pub data Numbering { first: Node = 0, reciprocal: u16 = 0 }

fn Numbering.node(self, cell: Address) -> Node {
  @first + Node((offset_of(cell) * @reciprocal) >> 16)
}

fn reciprocal_of(size: CellSize) -> u16 {
  // It divides exactly wherever a cell starts. Between cells it needn't, as at a size of 151.
  claim every index in 0..page_words / size { (index * size * result) >> 16 == index }

  u16((1 << 16).ceil_div(size))
}

// Some of a page's objects, which are to be freed.
pub data Garbage { page: Page, objects: PageBits }

// One page's reference slots, side by side.
type Slots {
  words: [u64; page_words + few] = [0; page_words + few],

  // Where each cell's slots start, and for each slot, how many edges come before it.
  starts: [u16; page_words / granule_words] = [0; page_words / granule_words],
  edges_before: [u32; page_words] = [0; page_words],
}

// The lists are kept between collections only for their capacity.
pub type Region {
  number: Size,
  slots: Slots = Slots {},
  pages: List<u32> = [],

  // What each node points at is in `edges`, from its own start up to the next node's.
  starts: List<u32> = [],
  edges: List<Node> = [],

  // How much of each node's count comes from pages that have returned, and so isn't a bookmark.
  discounts: List<u32> = [],
  is_marked: List<Bool> = [],

  // The nodes that have been reached, and may not be marked yet.
  queue: List<Node> = [],

  // Nodes that go from one region to another: first those to discount, and later those to mark.
  pub inbox: List<Node> = [],
  pub outbox: List<Node> = [],

  // What's to be freed, and the target of each counted reference in it.
  pub readonly garbage: List<Garbage> = [],
  pub readonly released: List<u32> = [],
}

pub fn Region.new(number: Size) -> Region { Region { number } }

// Takes on some pages that hold objects, and numbers their cells.
pub fn Region.assign(edit self, pages: [u32], ledger: Ledger, edit numberings: [Numbering]) {
  @pages.clear()
  @pages.extend(pages)
  var nodes: Size = 0
  for page in pages {
    size = ledger.space.cell_size(page)
    numberings[page] = Numbering {
      first: Node(@number * nodes_per_region + nodes),
      reciprocal: reciprocal_of(size),
    }

    nodes += page_words / size
  }

  @starts.grow_to(nodes + 1, 0)
  @starts.truncate(nodes + 1)
}

// Copies out the references, and finds the discounts that they give.
pub fn Region.scan(edit self, memory: Memory, ledger: Ledger, numberings: [Numbering]) {
  @copy_edges(memory, ledger)
  @number_edges(ledger, numberings)
}

// Fills in `starts`, and `edges` with cells in place of nodes.
fn Region.copy_edges(edit self, memory: Memory, ledger: Ledger) {
  var first_node: Size = 0, edge_count: Size = 0
  for at in 0..@pages.size {
    page = Page(@pages[at])
    if @pages.get(at + 2) is some(next) {
      memory.prefetch_cells(next, ledger.space.cell_size(next))
      ledger.space.live.pages.prefetch(next)
    }

    size = ledger.space.cell_size(page)
    cells = page_words / size
    @edges.grow_to(edge_count + page_words, 0)
    slot_count = @slots.gather(memory.words_of(page), ledger.space.live.pages[page], size)
    added =
      @slots.keep_resident(slot_count, memory, edit @edges[edge_count..edge_count + page_words])
    for index, edit start in @starts[first_node..first_node + cells] {
      start = u32(edge_count) + @slots.edges_before[@slots.starts[index]]
    }

    first_node += cells
    edge_count += added
  }

  @starts[first_node] = u32(edge_count)
  @edges.grow_to(edge_count + few, 0)
  @queue.grow_to(edge_count + few, 0)
  @is_marked.grow_to(first_node, false)
}

// Copies a page's reference slots, and returns how many there are.
inline fn Slots.gather(edit self, page: [u64], live: PageBits, size: CellSize) -> Size {
  var count: Size = 0
  for index in 0..page_words / size {
    at = index * size
    refs = Header.decode(page[at]).refs * Int(has_offset(live, at))
    @starts[index] = u16(count)
    if refs <= few and at + few < page_words {
      @words[count..count + few].copy_from(page[at + 1..at + 1 + few])
    } else {
      @words[count..count + refs].copy_from(page[at + 1..at + 1 + refs])
    }

    count += refs
  }

  count
}

// Writes out the resident cells that the slots point at, and returns how many there are. A path
// that enters a swapped page can be dropped there, since wherever it comes out again has a
// bookmark.
inline fn Slots.keep_resident(edit self, count: Size, memory: Memory, edit targets: [u32]) -> Size {
  var kept: Size = 0
  for at, word in @words[..count] {
    @edges_before[at] = u32(kept)
    target = cell_in(word)
    targets[kept] = target
    kept += Int((word != null) & memory.is_resident(page_of(target)))
  }

  @edges_before[count] = u32(kept)
  kept
}

// This is a pass of its own, so that the pages don't push its tables out of the cache.
fn Region.number_edges(edit self, ledger: Ledger, numberings: [Numbering]) {
  @discounts.clear()
  @discounts.grow_by(@starts.size - 1, 0)
  edit edges = @edges[..]
  edit discounts = @discounts[..]
  var node: Size = 0
  for page in @pages {
    is_counted = ledger.is_counted(page)
    first_edge = Int(@starts[node])
    node += page_words / ledger.space.cell_size(page)
    for at in first_edge..@starts[node] {
      if edges.get(at + lookahead) is some(later) { numberings.prefetch(page_of(later)) }
      target = Address(edges[at])
      edge = numberings[page_of(target)].node(target)
      edges[at] = edge
      is_discount = is_counted & (page_of(target) != page)
      if region_of(edge) == @number {
        discounts[index_of(edge)] += u32(Int(is_discount))
      } else if is_discount {
        @outbox.push(edge)
      }
    }
  }
}

// Marks the roots and the bookmarked objects, and all that they lead to within the region.
pub fn Region.mark_from_roots(edit self, ledger: Ledger, roots: CellSet) {
  for node in @inbox { @discounts[index_of(node)] += 1 }
  @inbox.clear()
  var node: Size = 0, queued: Size = 0
  for at in 0..@pages.size {
    page = Page(@pages[at])
    if @pages.get(at + 2) is some(later) {
      ledger.prefetch_page(later)
      roots.pages.prefetch(later)
    }

    size = ledger.space.cell_size(page)
    rooted = roots.pages[page]
    for index in 0..page_words / size {
      count = ledger.settled_count(Cell(page * page_words + index * size), size)
      is_held = has_offset(rooted, index * size) | (count > @discounts[node])
      @is_marked[node] = is_held
      queued = @queue_edges(node, is_held, queued)
      node += 1
    }
  }

  @mark_queue(queued)
}

pub fn Region.mark_inbox(edit self) {
  var queued: Size = 0
  for at in 0..@inbox.size { queued = @mark(index_of(@inbox[at]), queued) }
  @inbox.clear()
  @mark_queue(queued)
}

// Marks a node, and if that's new, adds what it points at to a list.
pub inline fn Region.mark_one(edit self, node: Node, edit reached: List<Node>) {
  index = index_of(node)
  if not replace(edit @is_marked[index], true) {
    reached.extend(@edges[@starts[index]..@starts[index + 1]])
  }
}

// A node's edges are only queued when it's first marked, so the queue has room for them.
fn Region.mark_queue(edit self, initial: Size) {
  var at: Size = 0, queued = initial
  while at < queued {
    decreases @queue.size - at

    node = @queue[at]
    at += 1
    if region_of(node) == @number {
      queued = @mark(index_of(node), queued)
    } else {
      @outbox.push(node)
    }
  }
}

// These two return the queue's new length.

inline fn Region.mark(edit self, index: Size, queued: Size) -> Size {
  was_marked = replace(edit @is_marked[index], true)
  @queue_edges(index, not was_marked, queued)
}

inline fn Region.queue_edges(edit self, index: Size, is_wanted: Bool, queued: Size) -> Size {
  start = Int(@starts[index])
  count = (@starts[index + 1] - start) * Int(is_wanted)
  if count <= few {
    @queue[queued..queued + few].copy_from(@edges[start..start + few])
  } else {
    @queue[queued..queued + count].copy_from(@edges[start..start + count])
  }

  queued + count
}

// Lists the objects that weren't marked.
pub fn Region.find_garbage(edit self, memory: Memory, ledger: Ledger, numberings: [Numbering]) {
  @garbage.clear()
  for page in @pages {
    numbering = numberings[page]
    first = index_of(numbering.first)
    cells = page_words / ledger.space.cell_size(page)
    if @is_marked[first..first + cells].all(is_marked => is_marked) { continue }
    objects = select(
      page,
      ledger.space.live.pages[page],
      cell => not @is_marked[index_of(numbering.node(cell))],
    )
    if objects != no_bits { @garbage.push(Garbage { page, objects }) }
  }

  @released.clear()
  for at, garbage in @garbage {
    if @garbage.get(at + 2) is some(later) and ledger.is_counted(later.page) {
      for cell in cells_in(later.page, later.objects) { memory.prefetch(cell) }
    }

    ledger.list_counted(
      garbage.page,
      garbage.objects,
      memory.words_of(garbage.page),
      edit @released,
    )
  }
}
