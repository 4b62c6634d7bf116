// What makes a sequence's nodes a tree, and what a change to it leaves alone.
part of sequence

spec fn Tree.node(self, id: Int) -> Node { @nodes.get(id) else Node {} }
spec fn Tree.has(self, id: Int) -> Bool { @node(id).size > 0 }
spec fn Tree.size(self) -> Int { @node(@root).size }

// Each node but the root is a child of just one other, whose size is greater. So there's just one
// path to it from the root.
spec fn Tree.is_sound(self) -> Bool { @is_sound_but_for(nil) }

// While a leaf is being added or removed, one node on its path counts it too early or too late.
spec fn Tree.is_sound_but_for(self, oversized: Id) -> Bool {
  @nodes.size > 0
    and not @has(nil)
    and @is_under(@root, nil)
    and every id: Id { @fits_in(id, oversized) }
}

// Whether a node's links and size agree with those of its parent and children, if it's in the tree.
spec fn Tree.fits_in(self, id: Id, oversized: Id) -> Bool {
  node = @node(id)
  [first, second] = node.children
  not @has(id)
    or (@is_under(first, id)
      and @is_under(second, id)
      and (first != second or first == nil)
      and (id == @root
        or (@has(node.parent)
          and (@node(node.parent).children[left] == id
            or @node(node.parent).children[right] == id)))
      and node.size == 1 + Int(@node(first).size) + @node(second).size + Int(id == oversized))
}

spec fn Tree.is_under(self, child: Id, parent: Int) -> Bool {
  child == nil or (@has(child) and @node(child).parent == parent)
}

spec fn Tree.has_same_nodes(self, before: Tree) -> Bool {
  @size() == before.size() and every id: Id { @has(id) == before.has(id) }
}

spec fn Tree.has_one_more(self, fewer: Tree, added: Id) -> Bool {
  @size() == fewer.size() + 1
    and not fewer.has(added)
    and every id: Id { @has(id) == (id == added or fewer.has(id)) }
}
