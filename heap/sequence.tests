import random

fn Sequence.items(self) -> List<u32> { List.filled_by(@size(), at => @item_at(at)) }

test "a sequence agrees with a list" (seed: Int, is_sorted: Bool) {
  var sequence = Sequence.new(), list = List<u32>(), rng = random.new(seed)
  numbers = 1 + rng.below(60)
  for _ in 0..200 {
    item = u32(rng.below(numbers))
    below = list.count(other => other < item)
    if is_sorted { expect sequence.count_below(item) == below }
    if list.find(item) is some(at) {
      expect sequence.remove(item) == at
      list.remove(at)
    } else {
      at = if is_sorted { below } else { rng.below(list.size + 1) }
      sequence.insert(at, item)
      list.insert(at, item)
    }

    expect sequence.items() == list
  }
}

test "evenly spaced numbers make a shallow tree" {
  spacing = each(1, 2, 509, 512)
  var sequence = Sequence.new()
  for at in 0..2000 { sequence.insert(at, u32(at * spacing)) }
  for item in sequence.items() {
    var id = item + 1
    for _ in 0..40 {
      if id != sequence.tree.root { id = sequence.tree.nodes[id].parent }
    }

    expect id == sequence.tree.root
  }
}
