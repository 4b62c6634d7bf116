// A list of distinct small numbers, in which adding, removing or finding one takes logarithmic
// time.
//
// It's a treap: a binary tree in the list's order, where no node outranks its parent. Ranks are
// hashes, which keeps it shallow.

part proofs/sequence

// An item's node has the next number up, and node 0 stands for none.
type Id = u32

const nil: Id = 0
const left = 0
const right = 1

// `size` counts the node and all that are below it, and is 0 for one that isn't in the tree.
data Node { children: [Id; 2] = [nil, nil], parent: Id = nil, size: u32 = 0 }

// This has no claim, so that its methods can each make part of a change.
type Tree { nodes: List<Node> = [Node {}], root: Id = nil }

pub type Sequence { tree: Tree = Tree {} }
  // The nodes make one tree, in which each item has just one place.
  claim @tree.is_sound()

pub spec fn Sequence.has(self, item: Int) -> Bool {
  opaque

  0 <= item < u32.max_value() and @tree.has(item + 1)
}

pub fn Sequence.new() -> Sequence {
  claim result.size() == 0 and every item: Int { not result.has(item) }

  Sequence {}
}

pub fn Sequence.size(self) -> Size { @tree.nodes[@tree.root].size }

pub fn Sequence.item_at(self, position: Size) -> u32 {
  require position < @size()
  claim @has(result)

  var id = @tree.root, rest = position
  while rest != @tree.size_on(left, id) {
    // allow(may-not-terminate): each turn goes down the tree.
    invariant rest < @tree.node(id).size

    id = @tree.nodes[id].children[@tree.side_for(edit rest, id)]
  }

  id - 1
}

// How many items are less than a number, in a sequence that's sorted.
pub fn Sequence.count_below(self, number: Int) -> Size {
  var id = @tree.root, count: Size = 0
  while id != nil {
    // allow(may-not-terminate): each turn goes down the tree.
    is_below = id - 1 < number
    if is_below { count += @tree.size_on(left, id) + 1 }
    id = @tree.nodes[id].children[if is_below { right } else { left }]
  }

  count
}

pub fn Sequence.insert(edit self, position: Size, item: u32) {
  require position <= @size()
  proved require not @has(item)
  claim every other: Int { @has(other) == (other == item or (old self).has(other)) }
  claim @size() == (old self).size() + 1

  edit tree = @tree
  id = item + 1
  tree.add_leaf(id, position)
  while id != tree.root and rank_of(id) > rank_of(tree.nodes[id].parent) {
    // allow(may-not-terminate): each turn goes up the tree.
    tree.raise(id)
  }
}

// Removes an item, and returns where it was.
pub fn Sequence.remove(edit self, item: u32) -> ignorable Size {
  proved require @has(item)
  claim every other: Int { @has(other) == (other != item and (old self).has(other)) }
  claim @size() == (old self).size() - 1

  edit tree = @tree
  id = item + 1
  while tree.nodes[id].size > 1 {
    // allow(may-not-terminate): each turn goes down the tree.
    invariant tree.is_sound() and tree.has_same_nodes(old @tree)

    [first, second] = tree.nodes[id].children
    tree.raise(if second == nil or rank_of(first) > rank_of(second) { first } else { second })
  }

  tree.remove_leaf(id)
}

inline fn Tree.add_leaf(edit self, id: Id, position: Size) {
  proved require @is_sound() and id != nil and not @has(id)
  claim @is_sound() and @has_one_more(old self, id)

  var parent = nil, side = left, below = @root, rest = position
  while below != nil {
    // allow(may-not-terminate): each turn goes down the tree.
    invariant @is_sound_but_for(parent) and every other: Id { @has(other) == (old self).has(other) }
    invariant @size() == (old self).size() + Int(parent != nil)
    invariant left <= side <= right
      and if parent == nil {
        below == @root
      } else {
        @has(parent) and below == @node(parent).children[side]
      }

    parent = below
    side = @side_for(edit rest, parent)
    below = @nodes[parent].children[side]
    @nodes[parent].size += 1
  }

  @nodes.grow_to(id + 1, Node {})
  @nodes[id] = Node { size: 1 }
  @attach(id, parent, side)
}

// Returns the position that the leaf had.
inline fn Tree.remove_leaf(edit self, id: Id) -> Size {
  proved require @is_sound() and @node(id).size == 1
  claim @is_sound() and (old self).has_one_more(self, id)

  var parent = @nodes[id].parent, side = @side_of(id), position: Size = 0
  @attach(nil, parent, side)
  @nodes[id].size = 0
  while parent != nil {
    // allow(may-not-terminate): each turn goes up the tree.
    invariant @is_sound_but_for(parent) and (parent == nil or @has(parent))
    invariant @size() == (old self).size() - Int(parent == nil)

    if side == right { position += @size_on(left, parent) + 1 }
    @nodes[parent].size -= 1
    (parent, side) = (@nodes[parent].parent, @side_of(parent))
  }

  position
}

// This is 0 just for `nil`.
fn rank_of(id: Id) -> u64 {
  mixed = u64(id) *% 0x9e37_79b9_7f4a_7c15
  (mixed ^ (mixed >> 32)) *% 0xbf58_476d_1ce4_e5b9
}

fn Tree.size_on(self, side: Int, id: Id) -> Size { @nodes[@nodes[id].children[side]].size }
fn Tree.side_of(self, id: Id) -> Int { Int(@nodes[@nodes[id].parent].children[right] == id) }

// Says which side of a node a position is on, and makes it a position within that side.
inline fn Tree.side_for(self, edit position: Size, id: Id) -> Int {
  if position <= @size_on(left, id) { return left }
  position -= @size_on(left, id) + 1
  right
}

inline fn Tree.attach(edit self, id: Id, parent: Id, side: Int) {
  if parent == nil { @root = id } else { @nodes[parent].children[side] = id }
  @nodes[id].parent = parent
}

// Puts a node in its parent's place, and keeps the items in order.
fn Tree.raise(edit self, id: Id) {
  proved require @is_sound() and @has(id) and id != @root
  claim @is_sound() and @has_same_nodes(old self)

  (parent, side) = (@nodes[id].parent, @side_of(id))
  spec above = @node(parent).parent
  spec inner = @node(id).children[1 - side]

  // The sizes show that the four nodes whose links change are all different.
  prove @node(inner).size < @node(id).size < @node(parent).size
  prove above == nil or @node(parent).size < @node(above).size
  prove @node(parent).children[side] == id and (above == nil) == (parent == @root)
  @attach(id, @nodes[parent].parent, @side_of(parent))
  @attach(@nodes[id].children[1 - side], parent, side)
  @attach(parent, id, 1 - side)
  @nodes[id].size = @nodes[parent].size
  @nodes[parent].size = u32(@size_on(left, parent) + 1 + @size_on(right, parent))
  prove every other: Id { @has(other) == (old self).has(other) }
  prove every other: Id {
    other == id or other == parent or @node(other).size == (old self).node(other).size
  }

  prove @fits_in(id, nil)
  prove @fits_in(parent, nil)
  prove @fits_in(above, nil)
  prove @fits_in(inner, nil)
  prove every other: Id {
    if other != id
        and other != parent
        and other != above
        and other != inner
        and (old self).fits_in(other, nil) {
      @fits_in(other, nil)
    }
  }
}
