// Measures how far routine collections raise the process's peak memory, and fails if that's more
// than README.md allows. A peak never falls, so each load needs a process of its own. As a script,
// this runs the first load, and memory.sh has it run each of the others.
import bookmark { Heap, Ref }
import random
import unix

// The peak before the first collection, and the most cells and references that RAM held at any one.
data Usage { peak_before: Int, cells: Int, refs: Int }

fn peak_bytes() -> Int {
  :ok(_, _, peak) = Process.resource_usage() else panic("a process can read its own usage")
  peak
}

fn rooted(edit heap: Heap, count: Size, refs: Size) -> List<Ref> {
  objects = List.filled_by(count, _ => heap.allocate(refs))
  for ref in objects { heap.root(ref) }
  objects
}

// Every reference points at one owner, which changes between collections.
fn move_owner(count: Size, refs: Size) -> Usage {
  var heap = Heap.new(ram_pages: 20_000), rng = random.new(1)
  all = rooted(edit heap, count, refs)
  peak_before = peak_bytes()
  for _ in 0..60 {
    owner = all[rng.below(count)]
    for holder in all {
      for index in 0..refs { heap.set_ref(holder, index, owner) }
    }

    heap.collect()
  }

  Usage { peak_before, cells: count, refs: count * refs }
}

// Only a sixteenth of the objects hold references, and which they are changes. If their pages have
// been to swap, or if they die, a collection has more to do for each.
fn move_holders(have_been_away: Bool, die: Bool) -> Usage {
  (count, holders) = (32_768, 2048)
  var heap = Heap.new(ram_pages: count), rng = random.new(1)
  var all = rooted(edit heap, count, 511)
  peak_before = peak_bytes()
  for round in 0..24 {
    start = rng.below(16) * holders
    targets = if round % 2 == 0 { holders } else { count - holders }
    for holder in all[start..start + holders] {
      if have_been_away { heap.shelve(holder) }
      for index in 0..511 {
        heap.set_ref(holder, index, all[(start + holders + rng.below(targets)) % count])
      }
    }

    heap.collect()
    if die {
      for holder in all[start..start + holders] { heap.unroot(holder) }
      heap.collect()
      all.replace_range(start, start + holders, rooted(edit heap, holders, 511))
    }

    for holder in all[start..start + holders] {
      for index in 0..511 { heap.set_ref(holder, index, none) }
    }
  }

  Usage { peak_before, cells: count, refs: holders * 511 }
}

// Only a sixteenth of the pages have small cells, which may be linked in a list, and which they are
// changes.
fn move_cells(links: Bool) -> Usage {
  (count, pages) = (65_536, 4096)
  var heap = Heap.new(ram_pages: count), rng = random.new(1)
  var all = rooted(edit heap, count, 511)
  peak_before = peak_bytes()
  for _ in 0..32 {
    start = rng.below(16) * pages
    for ref in all[start..start + pages] { heap.unroot(ref) }
    heap.collect()
    var head = heap.allocate(refs: 1)
    for _ in 1..pages * 256 {
      next = replace(edit head, heap.allocate(refs: 1))
      if links { heap.set_ref(head, 0, next) }
    }

    heap.collect()
    all.replace_range(start, start + pages, rooted(edit heap, pages, 511))
  }

  Usage { peak_before, cells: count - pages + pages * 256, refs: Int(links) * pages * 256 }
}

type Load =
  | owner
  | owner_of_tables
  | holders
  | returned_holders
  | dying_holders
  | cells
  | bare_cells
  | bare

fn Load.run(self) -> Usage {
  match self {
    :owner => move_owner(4_000_000, refs: 1)
    :bare => move_owner(4_000_000, refs: 0)
    :owner_of_tables => move_owner(8192, refs: 511)
    :holders => move_holders(have_been_away: false, die: false)
    :returned_holders => move_holders(have_been_away: true, die: false)
    :dying_holders => move_holders(have_been_away: true, die: true)
    :cells => move_cells(links: true)
    :bare_cells => move_cells(links: false)
  }
}

fn chosen_load() -> Load? {
  if Env.args().is_empty() { return :owner }
  [name] = Env.args() else return none
  Load.from_name(try name.utf8())
}

fn main() -> u8 {
  load = chosen_load() else {
    Log.line("usage: memory [LOAD], which is one of {Load.all}")
    return 2
  }

  Usage { peak_before, cells, refs } = load.run()

  // This is what README.md allows whatever the size. The owner's loads are large enough to need
  // none.
  overhead = if load is :owner | :owner_of_tables { 0 } else { 12 << 20 }
  (added, allowed) = (peak_bytes() - peak_before, 9 * cells + 20 * refs + overhead)
  Console.print("{load}: collections added {added >> 10} KiB, of {allowed >> 10} allowed")
  if added <= allowed { 0 } else { 1 }
}
