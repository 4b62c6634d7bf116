// How long each of a routine collection's lists lives, and how they add up to README.md's figures.
//
//   List                Bytes               Lives
//   starts              4 a cell            kept
//   discounts           4 a cell            kept
//   is_marked           1 a cell            kept
//   edges               4 a reference       kept
//   outbox, or queue    4 a reference       until marking ends
//   inbox               4 a reference       until marking ends
//   released            4 a reference       from then until it's withdrawn
//   garbage             40 a page           the same, and RoutineCollector keeps a copy
//   pages               4 a page            kept, and so is RoutineCollector's copy
//
// That makes 9 bytes for a cell, under 100 for a page, and at any one time 12 for a reference. The
// other 8 of its 20 are for when references have just moved: one region may still have its old
// `edges` while another's grow, and a list that grows by doubling leaves the runtime holding as
// much again.
//
// A *kept* list lasts until the next full collection. Making it afresh each time would be slower,
// and the runtime would hold on to more than that saved. But cells and references move among the
// regions, and each could end up with room for all of them. So a kept list is trimmed as soon as a
// collection knows how much of it is needed.
part of region

const spare_items = 4096

// This is the one test of whether a kept list is trimmed.
fn is_too_long(room: Size, allowed: Int) -> Bool { room > allowed + spare_items }

// The need for nodes is known from the pages, before any list is filled.
pub fn Region.trim_nodes(edit self, pages: [u32], space: Space) {
  // Short lists are kept without counting.
  if not is_too_long(@node_room, allowed: 0) { return }
  if is_too_long(@node_room, allowed: pages.sum(page => cell_count(space.cell_size(page)))) {
    (@starts, @discounts, @is_marked, @node_room) = ([], [], [], 0)
  }
}

// The need for edges is only known once they've been copied, and trimming then means copying them
// again. So they're allowed an eighth more, which keeps that rare.
fn Region.trim_edges(edit self) {
  if is_too_long(@edges.size, allowed: @edge_room() + @edge_room() / 8) {
    @edges.truncate(@edge_room())
    @edges.shrink_to_fit()
  }
}

// Sizes the lists that marking uses, once the edges have been copied.
fn Region.make_room_to_mark(edit self) {
  @is_marked.grow_to(@starts.size - 1, false)
  @discounts.clear()
  @discounts.grow_by(@starts.size - 1, 0)
  @inbox.clear()
  @outbox = Outbox.new(List.filled(@edge_room(), 0))
}

// Gives back every list that isn't kept. Call this when marking ends, and when the garbage has been
// withdrawn.
pub fn Region.end_stage(edit self) {
  (@inbox, @outbox, @garbage, @released) = ([], Outbox.new(), [], [])
}

// How long a list has to be to have an item for each edge, if they're copied a few at a time.
fn Region.edge_room(self) -> Size { Int(@starts[@starts.size - 1]) + few }
