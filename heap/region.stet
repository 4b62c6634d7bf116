// One thread's share of a routine collection: some resident pages, and the references on them.
//
// A region reads its pages once, in order, and copies out the references to resident objects. It
// then marks on that small graph, which fits in a core's cache where the pages wouldn't.
import ./cell_set { Cell, CellSet, PageBits, granule_words, no_bits, select }
import ./ledger { Ledger }
import ./memory { Memory, Page, max_pages, offset_of, page_of, page_words }
import ./object { each_target }

pub const max_regions = 16

// Enough for the smallest cells, on a region's share of the largest heap.
const nodes_per_region = max_pages / max_regions * page_words / granule_words

// During a collection, each resident cell has a number, which also tells its region.
pub type Node = u32

pub fn region_of(node: Node) -> Size { node / nodes_per_region }
fn index_of(node: Node) -> Size { node % nodes_per_region }

// How a resident page's cells are numbered. Multiplying by the reciprocal divides by the cell size.
pub data Numbering { first: Node = 0, reciprocal: u16 = 0 }

fn Numbering.node(self, cell: Cell) -> Node { @first + Node((offset_of(cell) * @reciprocal) >> 16) }

// Some of a page's objects, which are to be freed.
pub data Garbage { page: Page, objects: PageBits }

// The lists are kept between collections only for their capacity.
pub type Region {
  number: Size,
  pages: List<u32> = [],

  // What each node points at is in `edges`, from its own start up to the next node's.
  starts: List<u32> = [],
  edges: List<Node> = [],

  // How much of each node's count comes from pages that have returned, and so isn't a bookmark.
  discounts: List<u32> = [],
  is_marked: List<Bool> = [],

  // The nodes that have been reached and are still to be marked.
  pub reached: List<Node> = [],

  // Other regions' nodes: first those to discount, and later those that have been reached.
  pub outbox: List<Node> = [],
  pub readonly garbage: List<Garbage> = [],
}

pub fn Region.new(number: Size) -> Region { Region { number } }

// Takes on some pages that hold objects, and numbers their cells.
pub fn Region.assign(edit self, pages: [u32], ledger: Ledger, edit numberings: [Numbering]) {
  @pages.clear()
  @pages.extend(pages)
  var nodes: Size = 0
  for page in pages {
    size = ledger.space.cell_size(page)
    numberings[page] = Numbering {
      first: Node(@number * nodes_per_region + nodes),
      reciprocal: u16((1 << 16).ceil_div(size)),
    }

    nodes += page_words / size
  }

  @starts.grow_to(nodes + 1, 0)
  @starts.truncate(nodes + 1)
}

// Copies out the references, and finds the discounts that they give.
pub fn Region.scan(edit self, memory: Memory, ledger: Ledger, numberings: [Numbering]) {
  nodes = @starts.size - 1
  @discounts.clear()
  @discounts.grow_by(nodes, 0)
  @is_marked.clear()
  @is_marked.grow_by(nodes, false)
  var node: Size = 0, edge_count: Size = 0
  for at, page in @pages {
    if @pages.get(at + 1) is some(next) {
      memory.prefetch_cells(next, ledger.space.cell_size(next))
    }

    @edges.grow_to(edge_count + page_words, 0)
    edit edges = @edges[..]
    edit starts = @starts[..]
    words = memory.words_of(page)
    first_edge = edge_count
    size = ledger.space.cell_size(page)
    for index in 0..page_words / size {
      cell = Cell(page * page_words + index * size)
      starts[node] = u32(edge_count)
      node += 1
      if not ledger.space.live.has(cell) { continue }

      // A path that enters a swapped page can be dropped there, since wherever it comes out again
      // has a bookmark.
      each_target(words, cell, target => {
        edges[edge_count] = u32(target)
        edge_count += Int(memory.is_resident(page_of(target)))
      })
    }

    is_counted = ledger.is_counted(page)
    for edit edge in edges[first_edge..edge_count] {
      target = Cell(edge)
      edge = numberings[page_of(target)].node(target)
      if is_counted and page_of(target) != page {
        if region_of(edge) == @number {
          @discounts[index_of(edge)] += 1
        } else {
          @outbox.push(edge)
        }
      }
    }
  }

  @starts[nodes] = u32(edge_count)
}

pub fn Region.discount(edit self, node: Node) { @discounts[index_of(node)] += 1 }

// Marks the roots and the bookmarked objects, and all that they lead to within the region.
pub fn Region.mark_from_roots(edit self, ledger: Ledger, roots: CellSet) {
  var node: Size = 0
  for page in @pages {
    size = ledger.space.cell_size(page)
    for index in 0..page_words / size {
      cell = Cell(page * page_words + index * size)
      if roots.has(cell) or ledger.settled_count(cell, size) > @discounts[node] {
        @reached.push(Node(@number * nodes_per_region + node))
      }

      node += 1
    }
  }

  @mark_reached()
}

pub fn Region.mark_reached(edit self) {
  var at: Size = 0
  while at < @reached.size {
    // allow(may-not-terminate): a node's edges are only added when it's marked, which happens once.
    node = @reached[at]
    at += 1
    index = index_of(node)
    if region_of(node) != @number {
      @outbox.push(node)
    } else if not replace(edit @is_marked[index], true) {
      @reached.extend(@edges[@starts[index]..@starts[index + 1]])
    }
  }

  @reached.clear()
}

// Lists the objects that weren't marked.
pub fn Region.find_garbage(edit self, ledger: Ledger, numberings: [Numbering]) {
  @garbage.clear()
  for page in @pages {
    numbering = numberings[page]
    objects = select(
      page,
      ledger.space.live.pages[page],
      cell => not @is_marked[index_of(numbering.node(cell))],
    )
    if objects != no_bits { @garbage.push(Garbage { page, objects }) }
  }
}
