// The nodes that a region has for other regions, until they're delivered.
import ./region { Node, max_regions, region_of }

pub type Outbox {
  room: List<Node> = [],
  size: Size = 0,

  // How many of its nodes are for each region, so that an inbox can be given just enough room.
  pub readonly posted_to: [Size; max_regions] = [0; max_regions],
}
  claim @size <= @room.size

// Makes an outbox of a list's first nodes.
pub fn Outbox.new(take room: List<Node> = [], size: Size = 0) -> Outbox {
  claim result.nodes() == (old room)[..size]

  var posted_to: [Size; max_regions] = [0; max_regions]
  for node in room[..size] { posted_to[region_of(node)] += 1 }
  Outbox { room, size, posted_to }
}

pub fn Outbox.nodes(self) -> [Node] { @room[..@size] }

pub inline fn Outbox.post(edit self, node: Node) {
  claim @nodes() == (old self).nodes() + [node]

  @room[@size] = node
  @size += 1
  @posted_to[region_of(node)] += 1
}

pub fn Outbox.clear(edit self) {
  @size = 0
  @posted_to = [0; max_regions]
}

// An outbox is empty while its region marks, so it lends its room to that round's queue.
pub fn Outbox.take_room(edit self) -> List<Node> {
  proved require @nodes().is_empty()

  @room.take()
}
