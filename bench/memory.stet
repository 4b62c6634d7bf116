// Measures how far routine collections raise the process's peak memory, and fails if that's more
// than README.md allows. A peak never falls, so each load needs a process of its own.
import bookmark { Heap, Ref }
import random
import unix

// The peak before the first collection, and the most cells and references that RAM held at any one.
data Usage { peak_before: Int, cells: Int, refs: Int }

fn peak_bytes() -> Int {
  :ok(_, _, peak) = Process.resource_usage() else panic("a process can read its own usage")
  peak
}

fn rooted(edit heap: Heap, count: Size, refs: Size) -> List<Ref> {
  objects = List.filled_by(count, _ => heap.allocate(refs))
  for ref in objects { heap.root(ref) }
  objects
}

// Every reference points at one owner, which changes between collections.
fn move_owner(count: Size, refs: Size) -> Usage {
  var heap = Heap.new(ram_pages: 20_000), rng = random.new(1)
  all = rooted(edit heap, count, refs)
  peak_before = peak_bytes()
  for _ in 0..60 {
    owner = all[rng.below(count)]
    for holder in all {
      for index in 0..refs { heap.set_ref(holder, index, owner) }
    }

    heap.collect()
  }

  Usage { peak_before, cells: count, refs: count * refs }
}

type Load = owner

fn Load.run(self) -> Usage {
  match self {
    :owner => move_owner(4_000_000, refs: 1)
  }
}

fn chosen_load() -> Load? {
  [name] = Env.args() else return none
  Load.from_name(try name.utf8())
}

fn main() -> u8 {
  load = chosen_load() else {
    Log.line("usage: memory LOAD, which is one of {Load.all}")
    return 2
  }

  Usage { peak_before, cells, refs } = load.run()
  (added, allowed) = (peak_bytes() - peak_before, 9 * cells + 20 * refs)
  Console.print("{load}: collections added {added >> 10} KiB, of {allowed >> 10} allowed")
  if added <= allowed { 0 } else { 1 }
}
