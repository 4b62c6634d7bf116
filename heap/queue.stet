// The nodes that a region has reached, and has still to deal with. A queue lasts for one round of
// marking.
import ./outbox { Outbox }
import ./region { Node, few }

// The nodes from `next` up to `end` are waiting. Those that are set aside go in the first places,
// which are free by then.
pub type Queue { room: List<Node>, aside: Size = 0, next: Size = 0, end: Size = 0 }
  claim @aside <= @next <= @end <= @room.size

pub spec fn Queue.pops_left(self) -> Int { @room.size - @next }

pub spec fn Queue.has(self, node: Node) -> Bool {
  any at in @next..@end { @room[at] == node }
}

pub spec fn Queue.nodes_aside(self) -> [Node] { @room[..@aside] }

// Whether the only change is that more nodes are waiting.
pub spec fn Queue.extends(self, before: Queue) -> Bool {
  @nodes_aside() == before.nodes_aside()
    and @pops_left() == before.pops_left()
    and every node: Node { @has(node) or not before.has(node) }
}

pub inline fn Queue.new(take room: List<Node>) -> Queue { Queue { room } }

// Adds some edges' nodes. It may copy a few more, so both lists need that much to spare.
pub inline fn Queue.add(edit self, edges: [Node], start: Size, count: Size) {
  claim @extends(old self)
  claim every at in start..start + count { at < edges.size and @has(edges[at]) }

  if count <= few {
    @room[@end..@end + few].copy_from(edges[start..start + few])
  } else {
    @room[@end..@end + count].copy_from(edges[start..start + count])
  }

  prove every at in start..start + count { @room[@end + at - start] == edges[at] }
  @end += count
}

pub inline fn Queue.pop(edit self) -> Node? {
  claim @nodes_aside() == (old self).nodes_aside()
  claim every node: Node { @has(node) or result == node or not (old self).has(node) }

  if @next == @end { return none }
  @next += 1
  @room[@next - 1]
}

// Keeps the node that was just popped, for another region.
pub inline fn Queue.set_aside(edit self, node: Node) {
  proved require @aside < @next
  claim @nodes_aside() == (old self).nodes_aside() + [node]
  claim every other: Node { @has(other) == (old self).has(other) }

  @room[@aside] = node
  @aside += 1
}

pub inline fn Queue.into_outbox(take self) -> Outbox {
  claim result.nodes() == (old self).nodes_aside()

  Outbox.new(@room, @aside)
}
