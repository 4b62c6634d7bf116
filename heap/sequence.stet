// A list of distinct small numbers, in which adding, removing or finding one takes logarithmic
// time.
//
// It's a treap: a binary tree in the list's order, where no node outranks its parent. Ranks are
// hashes, which keeps it shallow.

// An item's node has the next number up, and node 0 stands for none.
type Id = u32

const nil: Id = 0
const left = 0
const right = 1

// `size` counts the node and all that are below it.
data Node { children: [Id; 2] = [nil, nil], parent: Id = nil, size: u32 = 0 }

pub type Sequence { nodes: List<Node> = [Node {}], root: Id = nil }

pub fn Sequence.new() -> Sequence { Sequence {} }
pub fn Sequence.size(self) -> Size { @nodes[@root].size }

pub fn Sequence.item_at(self, position: Size) -> u32 {
  require position < @size()

  var id = @root, rest = position
  while rest != @size_on(left, id) {
    // allow(may-not-terminate): each turn goes down the tree.
    id = @nodes[id].children[@side_for(edit rest, id)]
  }

  id - 1
}

// How many items are less than a number, in a sequence that's sorted.
pub fn Sequence.count_below(self, number: Int) -> Size {
  var id = @root, count: Size = 0
  while id != nil {
    // allow(may-not-terminate): each turn goes down the tree.
    is_below = id - 1 < number
    if is_below { count += @size_on(left, id) + 1 }
    id = @nodes[id].children[if is_below { right } else { left }]
  }

  count
}

// Adds an item that isn't there yet.
pub fn Sequence.insert(edit self, position: Size, item: u32) {
  require position <= @size()

  var parent = nil, side = left, below = @root, rest = position
  while below != nil {
    // allow(may-not-terminate): each turn goes down the tree.
    parent = below
    side = @side_for(edit rest, parent)
    below = @nodes[parent].children[side]
    @nodes[parent].size += 1
  }

  id = item + 1
  @nodes.grow_to(id + 1, Node {})
  @nodes[id] = Node { size: 1 }
  @attach(id, parent, side)
  while id != @root and rank_of(id) > rank_of(@nodes[id].parent) {
    // allow(may-not-terminate): each turn goes up the tree.
    @raise(id)
  }
}

// Removes an item that's there, and returns where it was.
pub fn Sequence.remove(edit self, item: u32) -> ignorable Size {
  id = item + 1
  while @nodes[id].size > 1 {
    // allow(may-not-terminate): each turn goes down the tree.
    [first, second] = @nodes[id].children
    @raise(if rank_of(first) > rank_of(second) { first } else { second })
  }

  var position: Size = 0, below = id
  while below != @root {
    // allow(may-not-terminate): each turn goes up the tree.
    parent = @nodes[below].parent
    if @side_of(below) == right { position += @size_on(left, parent) + 1 }
    @nodes[parent].size -= 1
    below = parent
  }

  @attach(nil, @nodes[id].parent, @side_of(id))
  position
}

// This is 0 just for `nil`.
fn rank_of(id: Id) -> u64 {
  mixed = u64(id) *% 0x9e37_79b9_7f4a_7c15
  (mixed ^ (mixed >> 32)) *% 0xbf58_476d_1ce4_e5b9
}

fn Sequence.size_on(self, side: Int, id: Id) -> Size { @nodes[@nodes[id].children[side]].size }
fn Sequence.side_of(self, id: Id) -> Int { Int(@nodes[@nodes[id].parent].children[right] == id) }

// Says which side of a node a position is on, and makes it a position within that side.
inline fn Sequence.side_for(self, edit position: Size, id: Id) -> Int {
  if position <= @size_on(left, id) { return left }
  position -= @size_on(left, id) + 1
  right
}

inline fn Sequence.attach(edit self, id: Id, parent: Id, side: Int) {
  if parent == nil { @root = id } else { @nodes[parent].children[side] = id }
  @nodes[id].parent = parent
}

// Puts a node in its parent's place, and keeps the items in order.
fn Sequence.raise(edit self, id: Id) {
  (parent, side) = (@nodes[id].parent, @side_of(id))
  @attach(id, @nodes[parent].parent, @side_of(parent))
  @attach(@nodes[id].children[1 - side], parent, side)
  @attach(parent, id, 1 - side)
  @nodes[id].size = @nodes[parent].size
  @nodes[parent].size = u32(@size_on(left, parent) + 1 + @size_on(right, parent))
}
