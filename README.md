# bookmark

A garbage collector that doesn't drag its heap back from swap, after Hertz, Feng and Berger's
"Garbage Collection Without Paging". It's a Stet package, and runs on simulated paged memory.

The memory warns the heap before each eviction. The heap offers an empty page if it has one.
Otherwise it bookmarks each object that the departing page points at, until that page returns.
A routine collection treats bookmarks as roots, and skips the pages that are away.

## Using it

Add it with `stet add DIR closet/bookmark`, where DIR is this folder.

```stet
import closet/bookmark { Heap }
import closet/bookmark/report

// Builds a list that's ten times the size of RAM.
fn keep_a_log(edit heap: Heap) {
  log = heap.allocate(refs: 1)
  heap.root(log)
  for number in 0..10_240 {
    entry = heap.allocate(refs: 1, words: 6)
    heap.set_word(entry, 0, u64(number))
    heap.set_ref(entry, 0, heap.get_ref(log, 0))
    heap.set_ref(log, 0, entry)
    heap.collect_if_due()
  }
}

fn main() {
  var heap = Heap.new(ram_pages: 16)
  keep_a_log(edit heap)
  Console.print("{heap.stats().swapped_pages} pages are in swap")

  // This runs it on each kind of heap, and prints their page faults side by side.
  Console.print("{report.compare(16, keep_a_log)}")
}
```

| Call | What it does |
|-|-|
| `Heap.new(ram_pages, heap_pages, marking)` | Makes a heap of 4 KiB pages. By default it bookmarks, and can grow to 32 GiB. |
| `allocate(refs, words)` | Makes an object of any size, with references and 64-bit words, or fails with `OutOfMemory`. |
| `get_ref`, `set_ref`, `get_word`, `set_word`, `shape` | Use an object, and fault its page in if it's away. |
| `root`, `unroot` | Say which objects the program holds. **A `Ref` in a variable isn't a root.** |
| `collect`, `collect_if_due` | Run a routine collection. The heap never starts one by itself. |
| `collect_fully` | Frees the garbage in swap too, by reading it back. Try it on `OutOfMemory`. |
| `set_ram_pages` | Simulates other programs taking RAM or giving it back. |
| `has`, `is_resident`, `bookmarks`, `stats` | Look on without causing a fault. |

## The demo

It's a mail server that has outgrown its RAM. An argument sets the RAM in MiB.

```
$ stet build demo/main.stet -o tmp/demo && tmp/demo
16 MiB of mail in 4 MiB of RAM

                       bookmarking     ordinary
collections                     30           30
page faults                    929      137,954
  in collections                 0      136,821
  in the program               929        1,133
pages written to swap        4,628      142,803
empty pages offered            447            0
pages left in swap           3,699        3,746
objects left                69,583       66,324
```

The last line is the price: garbage in swap stays, with all that it points at, until its page
returns or you call `collect_fully`.

## How it works

| File | Its job |
|-|-|
| heap/memory.stet | The simulated kernel, which evicts by the clock algorithm. Its swap is real memory too. |
| heap/ledger.stet | Answers warnings, and adds and releases bookmarks. |
| heap/collector.stet | Marks and sweeps. Nothing ever moves. |
| heap/space.stet, heap/object.stet | Cut pages into cells of one size, and lay objects out in them. |
| heap/cell_set.stet, heap/tally.stet | Hold the marks, roots and bookmarks. These tables count as pinned, on top of `ram_pages`. |

bench/main.stet times a random graph of 8 million objects. Allocating one took 30 to 40 ns, and a
routine collection about 20 ns for each.

## What's proved, and what isn't

**Proved,** for every call that returns:
- A routine collection moves no page into or out of RAM, and changes no word of the heap and no
  bookmark.
- Adding or releasing a bookmark or a root changes that object's count by one, and no other's. The
  bit that the collector reads stays set until the count is zero.
- Allocating a cell or using an object's page sends nothing to swap while the list of empty pages
  has one on it. That the list is right is only tested, as are the evictions made by
  `set_ram_pages` and `collect_fully`.

**Checked at run time,** by a panic: the collector never reads or writes a page that isn't resident,
and never frees a bookmarked object. Using a freed object or an index outside an object's shape
panics too.

**Only tested:** which objects survive. Random programs run beside a plain graph, and each
collection has to keep exactly what the roots lead to, plus, if it's a routine one, what swapped
pages lead to. Every bookmark is recounted after each step. Objects larger than a page and the
report's figures have tests of their own.
