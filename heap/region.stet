// One thread's share of a routine collection: some resident pages, and the references on them.
//
// A region reads its pages once, in order, and copies out the references to resident objects. It
// then marks on that small graph, which fits in a core's cache where the pages wouldn't.
import ./cell_set {
  Cell, CellSet, PageBits, add_cell, cells_in, granule_words, has_offset, holds, is_within, no_bits,
}
import ./ledger { Ledger, times_in }
import ./links { Sources, bookmarks_of, links_from, links_on, refers }
import ./memory { Address, Memory, Page, max_pages, offset_of, page_in, page_of, page_words }
import ./object { Header, linked_cell, is_link, points_at, slots_at }
import ./outbox { Outbox }
import ./queue { Queue }
import ./space { CellSize, Space, are_starts, is_start }

part region_lists, proofs/region

pub const max_regions = 16

// Enough for the smallest cells, on a region's share of the largest heap.
pub const nodes_per_region = max_pages / max_regions * page_words / granule_words

// Objects have a few references each, and a loop over them would be mispredicted for most. So this
// many are copied whatever their number, and the next copy overwrites those that were spare.
pub const few = 4

// How many items ahead of a loop their records are fetched into the cache.
pub const lookahead = 16

// During a collection, each resident cell has a number, which also tells its region.
pub type Node = u32

pub fn region_of(node: Node) -> Size { node / nodes_per_region }
pub fn index_of(node: Node) -> Size { node % nodes_per_region }

// How a resident page's cells are numbered. Multiplying by the reciprocal divides by the cell size.
pub data Numbering { first: Node = 0, reciprocal: u16 = 0 }

fn Numbering.node(self, cell: Address) -> Node {
  claim result == @first + scaled(offset_of(cell), @reciprocal)

  @first + Node((offset_of(cell) * @reciprocal) >> 16)
}

fn reciprocal_of(size: CellSize) -> u16 {
  // It divides exactly wherever a cell starts. Between cells it needn't, as at a size of 151.
  claim divides_by(result, size)

  u16((1 << 16).ceil_div(size))
}

fn cell_count(size: CellSize) -> Size {
  claim result == cells_on(size)

  page_words / size
}

// Some of a page's objects, which are to be freed.
pub data Garbage { page: Page, objects: PageBits }

// One page's reference slots, side by side.
type Slots {
  words: [u64; page_words + few] = [0; page_words + few],

  // Where each cell's slots start, and for each slot, how many edges come before it.
  starts: [u16; page_words / granule_words + 1] = [0; page_words / granule_words + 1],
  edges_before: [u32; page_words] = [0; page_words],
}

// region_lists.stet says how long each list lives, and gives its room back.
pub type Region {
  pub readonly number: Size = 0,
  slots: Slots = Slots {},
  pub readonly pages: List<u32> = [],

  // The index of each page's first node, and then how many nodes there are.
  firsts: ProofOnly<List<Size>> = proof_only([]),

  // What each node points at is in `edges`, from its own start up to the next node's.
  starts: List<u32> = [],
  edges: List<Node> = [],

  // How much of each node's count comes from pages that have returned, and so isn't a bookmark.
  discounts: List<u32> = [],
  is_marked: List<Bool> = [],

  // The most nodes that those two and `starts` have had since they were last trimmed.
  node_room: Size = 0,

  // Nodes go from one region's outbox to another's inbox: first those to discount, and later those
  // to mark.
  pub outbox: Outbox = Outbox.new(),
  pub inbox: List<Node> = [],

  // What's to be freed, and the target of each recorded reference in it.
  pub readonly garbage: List<Garbage> = [],
  pub readonly released: List<u32> = [],
}

pub fn Region.new() -> Region { Region {} }

// Takes on some pages that hold objects, and numbers their cells.
pub fn Region.assign(
  edit self,
  number: Size,
  pages: [u32],
  memory: Memory,
  space: Space,
  edit numberings: [Numbering],
) {
  require pages.size <= max_pages / max_regions
  proved require are_distinct(pages) and every page in pages { memory.state_of(page) is :resident }
  claim @number == number and @pages == pages and @is_numbered(memory, space, numberings)
  claim every at in 0..numberings.size {
    numberings[at] == (old numberings)[at] or any page in pages { page == at }
  }

  @number = number
  @pages.clear()
  @pages.extend(pages)
  @firsts = proof_only([0])
  var nodes: Size = 0
  for at, page in pages {
    invariant are_numbered(number, pages[..at], @firsts, space, numberings) and @firsts[at] == nodes
    invariant nodes <= at * page_words / granule_words

    size = space.cell_size(page)
    numberings[page] = Numbering {
      first: Node(number * nodes_per_region + nodes),
      reciprocal: reciprocal_of(size),
    }

    nodes += cell_count(size)
    @firsts = proof_only(@firsts + [nodes])
  }

  @node_room = max(@node_room, nodes)
  @starts.grow_to(nodes + 1, 0)
  @starts.truncate(nodes + 1)
}

// Copies out the references, and finds the discounts that they give.
pub fn Region.scan(edit self, memory: Memory, ledger: Ledger, numberings: [Numbering]) {
  proved require @is_numbered(memory, ledger.space, numberings)
  proved require can_discount(memory, ledger, numberings)
  claim @has_same_pages(old self) and @has_graph(memory, ledger.space, numberings)
  claim @has_found_discounts(memory, ledger, numberings)

  @copy_edges(memory, ledger.space, numberings)
  @number_edges(memory, ledger, numberings)
}

// Fills in `starts`, and `edges` with cells in place of nodes.
fn Region.copy_edges(edit self, memory: Memory, space: Space, numberings: [Numbering]) {
  proved require @is_numbered(memory, space, numberings)
  claim @has_same_pages(old self) and is_rising(@starts, @starts.size - 1)
  claim @has_edges_of(@pages.size, memory, space)
  claim every at, page in @pages {
    has_copied(@starts, @edges, @firsts[at], page, memory, space)
  }

  var first_node: Size = 0
  @starts[0] = 0
  for at in 0..@pages.size {
    invariant @has_same_pages(old self)
      and first_node == @firsts[at]
      and is_rising(@starts, first_node)

    // Each page's edges follow those of the pages before it, which stay as they are.
    invariant @has_edges_of(at, memory, space)
    invariant every done in 0..at {
      has_copied(@starts, @edges, @firsts[done], @pages[done], memory, space)
    }

    page = Page(@pages[at])
    if @pages.get(at + 2) is some(next) {
      memory.prefetch_cells(next, space.cell_size(next))
      space.live.pages.prefetch(next)
    }

    @copy_page(page, first_node, memory, space)
    first_node += cell_count(space.cell_size(page))
  }

  @edges.grow_to(@edge_room(), 0)
  @trim_edges()
}

inline fn Region.copy_page(edit self, page: Page, first: Size, memory: Memory, space: Space) {
  proved require is_rising(@starts, first)
  claim @has_same_pages(old self) and is_rising(@starts, first + cells_on(space.size_on(page)))
  claim has_copied(@starts, @edges, first, page, memory, space)
  claim are_edges_of(
    @edges,
    @starts[first],
    @starts[first + cells_on(space.size_on(page))],
    page,
    memory,
    space,
  )
  claim old @edges.size <= @edges.size
    and every at in 0..first + 1 { @starts[at] == (old @starts)[at] }
  claim every at in 0..min(@starts[first], old @edges.size) { @edges[at] == (old @edges)[at] }

  size = space.cell_size(page)
  cells = cell_count(size)
  edge_count = @starts[first]
  @edges.grow_to(Int(edge_count) + page_words, 0)
  @slots.gather(memory.words_of(page), space.live.pages[page], size)
  @slots.keep_resident(
    @slots.starts[cells],
    memory,
    edit @edges[edge_count..Int(edge_count) + page_words],
  )
  @slots.write_starts(edge_count, edit @starts[first..first + cells + 1])
  prove every offset in 0..page_words {
    every target: Cell {
      if needs_edge(memory, space, page, offset, target) {
        has_edge(@starts, @edges, first + index_on(offset, size), target)
      }
    }
  } by {
    slots = slots_at(page_in(memory.contents(), page), offset)
    if needs_edge(memory, space, page, offset, target)
        and slots.find_where(word => points_at(word, target)) is some(slot) {
      index = index_on(offset, size)
      at = @slots.starts[index] + slot
      prove @edges[edge_count + @slots.edges_before[at]] == target

      // That edge is one of this cell's.
      prove @starts[first + index]
        <= edge_count + @slots.edges_before[at]
        < @starts[first + index + 1]
    }
  }
}

inline fn Slots.write_starts(self, edge_count: u32, edit starts: [u32]) {
  claim every index, start in starts {
    index < @starts.size
      and @starts[index] < page_words
      and start == edge_count + @edges_before[@starts[index]]
  }

  for index, edit start in starts { start = edge_count + @edges_before[@starts[index]] }
}

// Copies a page's reference slots.
inline fn Slots.gather(edit self, page: [u64], live: PageBits, size: CellSize) {
  proved require page.size == page_words and are_starts(live, size)
  claim @has_gathered(page, live, size, cells_on(size))
  claim every target: Cell {
    links_in(@words[..@starts[cells_on(size)]], target) == links_on(page, live, target)
  }

  proof links_by_cell(page, live, size)
  var count: Size = 0
  @starts[0] = 0
  for index in 0..cell_count(size) {
    invariant @has_gathered(page, live, size, index) and count == @starts[index]
    invariant every target: Cell {
      links_in(@words[..count], target) == links_in_first(page, live, size, index, target)
    }

    at = index * size
    refs = Header.decode(page[at]).refs * Int(has_offset(live, at))

    proof links_of_next_cell(page, live, size, index, at)
    spec before = @words[..count]
    if refs <= few and at + few < page_words {
      @words[count..count + few].copy_from(page[at + 1..at + 1 + few])
    } else {
      @words[count..count + refs].copy_from(page[at + 1..at + 1 + refs])
    }

    count += refs
    prove @words[..count] == before + if holds(live, at) { slots_at(page, at) } else { [] }
    @starts[index + 1] = u16(count)
  }
}

// Writes out the resident cells that the first slots point at. A path that enters a swapped page
// can be dropped there, since wherever it comes out again has a bookmark.
inline fn Slots.keep_resident(edit self, count: Size, memory: Memory, edit targets: [u32]) {
  claim @has_kept(count, memory, targets) and @words == old @words and @starts == old @starts
  claim every target: Cell {
    times_in(targets[..@edges_before[count]], target)
      == if memory.state_of(page_of(target)) is :resident {
        links_in(@words[..count], target)
      } else {
        0
      }
  }

  var kept: Size = 0
  @edges_before[0] = 0
  for at, word in @words[..count] {
    invariant @has_kept(at, memory, targets) and kept == @edges_before[at]
    invariant every target: Cell {
      times_in(targets[..kept], target)
        == if memory.state_of(page_of(target)) is :resident {
          links_in(@words[..at], target)
        } else {
          0
        }
    }

    target = linked_cell(word)
    targets[kept] = target
    kept += Int(is_link(word) & memory.is_resident(page_of(target)))
    @edges_before[at + 1] = u32(kept)
  }
}

// This is a loop of its own, so that the pages don't push its tables out of the cache.
fn Region.number_edges(edit self, memory: Memory, ledger: Ledger, numberings: [Numbering]) {
  proved require @is_numbered(memory, ledger.space, numberings)
    and is_rising(@starts, @starts.size - 1)
  proved require @has_edges_of(@pages.size, memory, ledger.space)
    and can_discount(memory, ledger, numberings)
  claim @has_same_pages(old self) and @starts == old @starts
  claim are_converted(@edges, old @edges, numberings, @starts[@starts.size - 1])

  claim @has_found_discounts(memory, ledger, numberings)

  spec sources = ledger.sources(memory.contents())
  @make_room_to_mark()
  edit edges = @edges[..]
  edit discounts = @discounts[..]
  var node: Size = 0
  for position, page in @pages {
    invariant node == @firsts[position]
      and are_converted(edges, old @edges, numberings, @starts[node])
    invariant every target: Cell {
      if is_in_ram(target, memory, ledger.space) {
        discounted(@number, discounts, @outbox.nodes(), node_for(numberings, target))
          == sources.share_of(@pages[..position], target)
      }
    }

    is_recorded = ledger.is_recorded(page)
    first_edge = Int(@starts[node])
    node += cell_count(ledger.space.cell_size(page))
    for at in first_edge..@starts[node] {
      invariant every target: Cell {
        if is_in_ram(target, memory, ledger.space) {
          discounted(@number, discounts, @outbox.nodes(), node_for(numberings, target))
            == sources.share_of(@pages[..position], target)
              + if is_recorded and page_of(target) != page {
                times_in((old @edges)[first_edge..at], target)
              } else {
                0
              }
        }
      }

      if edges.get(at + lookahead) is some(later) { numberings.prefetch(page_of(later)) }
      target = Cell(edges[at])
      edge = numberings[page_of(target)].node(target)
      edges[at] = edge
      is_discount = is_recorded & (page_of(target) != page)
      prove times_in((old @edges)[first_edge..@starts[node]], target) > 0
      prove edge == node_for(numberings, target)
        and (not is_discount or is_in_ram(target, memory, ledger.space))
      if region_of(edge) == @number {
        discounts[index_of(edge)] += u32(Int(is_discount))
      } else if is_discount {
        @outbox.post(edge)
      }
    }
  }
}

// Marks the roots and the bookmarked objects, and all that they lead to within the region.
pub fn Region.mark_from_roots(
  edit self,
  memory: Memory,
  ledger: Ledger,
  roots: CellSet,
  numberings: [Numbering],
) {
  proved require @is_numbered(memory, ledger.space, numberings)
  proved require ledger.counts_only_objects() and @has_right_discounts(memory, ledger, numberings)
  claim @has_same_graph(old self)
    and @inbox.is_empty()
    and @is_closed()
    and @marks_held(roots, memory, ledger.space)

  @take_discounts()
  var node: Size = 0, queue = Queue.new(@outbox.take_room())
  for at in 0..@pages.size {
    invariant @has_same_graph(old self)
      and @inbox.is_empty()
      and node == @firsts[at]
      and @has_queued_up_to(node, queue)
    invariant every done in 0..at {
      @marks_held_on(done, page_words, roots, memory, ledger.space)
    }

    page = Page(@pages[at])
    if @pages.get(at + 2) is some(later) {
      ledger.prefetch_page(later)
      roots.pages.prefetch(later)
    }

    size = ledger.space.cell_size(page)
    rooted = roots.pages[page]
    spec before = self
    for index in 0..cell_count(size) {
      invariant @has_same_graph(old self)
        and @inbox.is_empty()
        and node == @firsts[at] + index
        and @has_queued_up_to(node, queue)
      invariant @marks_held_on(at, index, roots, memory, ledger.space)
        and every done in 0..@firsts[at] { @marks(done) == before.marks(done) }

      offset = index * size
      prove every object in 0..page_words {
        if holds(ledger.space.live.on(page), object) and index_on(object, size) == index {
          object == offset
        }
      }

      cell = Cell(page * page_words + offset)
      count = ledger.settled_count(cell, size)
      is_wanted = has_offset(rooted, offset) | (count > @discounts[node])

      // A count that's above its discount means just that the object has a bookmark.
      prove if ledger.space.live.has(cell) {
        is_wanted == is_held(cell, roots, memory, ledger.space)
      } by {
        node_on_page(self, at, cell, memory, ledger.space, numberings)
        prove index_on(offset, size) == index and @owns(cell, ledger.space)
      }

      @is_marked[node] = is_wanted
      @queue_edges(node, is_wanted, edit queue)
      node += 1
    }
  }

  @mark_queue(queue)
}

inline fn Region.take_discounts(edit self) {
  proved require @outbox.nodes().is_empty() and @has_own_inbox()
  claim @has_same_graph(old self) and @inbox.is_empty() and @outbox.nodes().is_empty()
  claim every node: Node {
    discounted(@number, @discounts, [], node) == (old self).discount_for(node)
  }

  for node in @inbox { @discounts[index_of(node)] += 1 }
  @inbox.clear()
}

pub fn Region.mark_inbox(edit self) {
  proved require @outbox.nodes().is_empty()
  claim @has_followed(old self)
    and @inbox.is_empty()
    and every node in old @inbox { @marks(index_of(node)) }

  var queue = Queue.new(@outbox.take_room())
  for at in 0..@inbox.size {
    invariant @has_queued(queue, old self)
      and every done in 0..at { @marks(index_of(@inbox[done])) }

    @mark(index_of(@inbox[at]), edit queue)
  }

  @inbox.clear()
  @mark_queue(queue)
}

// Marks a node, and if that's new, adds what it points at to a list.
pub inline fn Region.mark_one(edit self, node: Node, edit reached: List<Node>) {
  claim @has_grown(old self) and @inbox == old @inbox and @marks(index_of(node))
  claim every other: Node { reached.has(other) or not (old reached).has(other) }
  claim every from: Size {
    every to: Node {
      if @marks(from) and not (old self).marks(from) and @leads(from, to) { reached.has(to) }
    }
  }

  index = index_of(node)
  (start, end) = (@starts[index], @starts[index + 1])
  if not replace(edit @is_marked[index], true) { reached.extend(@edges[start..end]) }
}

// Marks this region's nodes in a queue, and all that they lead to here. Other regions' nodes end up
// in the outbox.
inline fn Region.mark_queue(edit self, take queue: Queue) {
  proved require @outbox.nodes().is_empty()
  claim @has_followed(old self) and @inbox == old @inbox
  claim every node: Node {
    if (old queue).has(node) { @has_passed_on(node) }
  }

  while queue.pop() is some(node) {
    invariant every earlier: Node {
      if (old queue).has(earlier) { @has_reached(earlier, queue) }
    }

    invariant every from: Size {
      every to: Node {
        if @marks(from) and not (old self).marks(from) and @leads(from, to) {
          @has_reached(to, queue)
        }
      }
    }

    decreases queue.pops_left()

    if region_of(node) == @number {
      @mark(index_of(node), edit queue)
    } else {
      queue.set_aside(node)
    }
  }

  @outbox = queue.into_outbox()
}

inline fn Region.mark(edit self, index: Size, edit queue: Queue) {
  claim @marks(index) and @has_queued(queue, old self) and queue.extends(old queue)

  was_marked = replace(edit @is_marked[index], true)
  @queue_edges(index, not was_marked, edit queue)
}

// A node's edges are only queued when it's first marked, so the queue has room for them.
inline fn Region.queue_edges(self, index: Size, is_wanted: Bool, edit queue: Queue) {
  claim index < @starts.size - 1 and queue.extends(old queue)
  claim every to: Node {
    if is_wanted and @leads(index, to) { queue.has(to) }
  }

  start = Int(@starts[index])
  queue.add(@edges, start, Size(@starts[index + 1] - start) * Int(is_wanted))
}

// Lists the objects that weren't marked.
pub fn Region.find_garbage(edit self, memory: Memory, ledger: Ledger, numberings: [Numbering]) {
  proved require @is_numbered(memory, ledger.space, numberings)
  claim @has_listed(memory, ledger, numberings) and @lists_unmarked(ledger.space, numberings)
  claim @has_same_graph(old self) and every index: Size { @marks(index) == (old self).marks(index) }

  @end_stage()
  for at in 0..@pages.size {
    invariant every entry in @garbage {
      entry.page < numberings.size
        and 0 <= numberings[entry.page].first - @number * nodes_per_region < @firsts[at]
    }

    invariant every cell: Cell {
      is_listed(@garbage, cell)
        == (@pages[..at].has(u32(page_of(cell)))
          and ledger.space.live.has(cell)
          and not @marks(node_for(numberings, cell) % nodes_per_region))
    }

    page = Page(@pages[at])
    objects = @unmarked(at, memory, ledger.space, numberings)
    if objects != no_bits { @garbage.push(Garbage { page, objects }) }
  }

  @released.reserve_exact(@edge_room())
  list_released(@garbage, memory, ledger, edit @released)
}

inline fn Region.unmarked(
  self,
  at: Size,
  memory: Memory,
  space: Space,
  numberings: [Numbering],
) -> PageBits {
  proved require @is_numbered(memory, space, numberings) and at < @pages.size
  claim is_within(result, space.live.on(@pages[at]))
  claim every cell: Cell {
    if page_of(cell) == @pages[at] and space.live.has(cell) {
      holds(result, offset_of(cell)) != @marks(node_for(numberings, cell) % nodes_per_region)
    }
  }

  page = Page(@pages[at])
  numbering = numberings[page]
  first = index_of(numbering.first)
  size = space.cell_size(page)
  prove every cell: Cell {
    if page_of(cell) == page and space.live.has(cell) {
      node_for(numberings, cell) % nodes_per_region == first + index_on(offset_of(cell), size)
        and first + index_on(offset_of(cell), size) < @starts.size - 1
    }
  } by {
    if page_of(cell) == page and space.live.has(cell) {
      node_on_page(self, at, cell, memory, space, numberings)
    }
  }

  if @is_marked[first..first + cell_count(size)].all(is_marked => is_marked) { return no_bits }
  var objects = no_bits
  for cell in cells_in(page, space.live.pages[page]) {
    invariant _rest.page == page and is_within(_rest.left(), space.live.on(page))
    invariant every offset in 0..page_words {
      holds(objects, offset)
        == (holds(space.live.on(page), offset)
          and not holds(_rest.left(), offset)
          and not @marks(first + index_on(offset, size)))
    }

    add_cell(edit objects, cell, not @is_marked[index_of(numbering.node(cell))])
  }

  objects
}

fn list_released(garbage: [Garbage], memory: Memory, ledger: Ledger, edit released: List<u32>) {
  spec sources = ledger.sources(memory.contents())
  claim every target: Cell {
    times_in(released, target) == recorded_in(garbage, sources, target)
  }

  released.clear()
  for at, entry in garbage {
    if garbage.get(at + 2) is some(later) and ledger.is_recorded(later.page) {
      for cell in cells_in(later.page, later.objects) { memory.prefetch(cell) }
    }

    ledger.list_recorded(entry.page, entry.objects, memory, edit released)
  }
}
