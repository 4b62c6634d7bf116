# bookmark

A garbage collector that doesn't drag its heap back from swap, after Hertz, Feng and Berger's
"Garbage Collection Without Paging". It's a Stet package, and runs on simulated paged memory.

The memory warns the heap before each eviction. The heap offers an empty page if it has one.
Otherwise it bookmarks each object that the departing page points at, until that page returns.
A routine collection treats bookmarks as roots, and skips the pages that are away. The garbage in
swap is freed by a *pass*, which a server runs between its requests, in *steps* of a few faults each.

## Using it

Add it with `stet add DIR closet/bookmark`, where DIR is this folder.

```stet
import closet/bookmark { Heap }
import closet/bookmark/report

// Builds a list that's ten times the size of RAM.
fn keep_a_log(edit heap: Heap) {
  log = heap.allocate(refs: 1)
  heap.root(log)
  for number in 0..10_240 {
    entry = heap.allocate(refs: 1, words: 6)
    heap.set_word(entry, 0, u64(number))
    heap.set_ref(entry, 0, heap.get_ref(log, 0))
    heap.set_ref(log, 0, entry)
    heap.collect_if_due()
    heap.step_if_due(budget: 8)
  }
}

fn main() {
  var heap = Heap.new(ram_pages: 16)
  keep_a_log(edit heap)
  Console.print("{heap.stats().swapped_pages} pages are in swap")

  // This runs it on both kinds of heap at once, and prints their page faults side by side.
  Console.print("{report.compare(16, keep_a_log)}")
}
```

| Call | What it does |
|-|-|
| `Heap.new(ram_pages, heap_pages, marking)` | Makes a heap of 4 KiB pages. By default it bookmarks, and can grow to 32 GiB. |
| `allocate(refs, words)` | Makes an object of any size, with references and 64-bit words, or fails with `OutOfMemory`. |
| `get_ref`, `set_ref`, `get_word`, `set_word`, `shape` | Use an object, and fault its page in if it's away. |
| `root`, `unroot` | Say which objects the program holds. **A `Ref` in a variable isn't a root.** |
| `shelve` | Sends a cold object's pages to swap now, with no fault, and leaves their room in RAM free. |
| `collect`, `collect_if_due` | Run a routine collection. The heap never starts one by itself. One is due after a refusal too. |
| `step(budget)` | Starts or carries on a pass, with at most `budget` faults, and says whether it's still under way. |
| `step_if_due(budget)` | Takes a step if a pass is under way or due. One is due once swap is as large as RAM and has doubled, or has any page after a refusal. |
| `collect_fully` | Frees the garbage in swap in one call, however many faults that takes. It cancels any pass. |
| `set_ram_pages` | Simulates other programs taking RAM or giving it back. |
| `has`, `is_resident`, `bookmarks`, `stats` | Look on without causing a fault. `bookmarks` may search all of the RAM, at some 25 us a MiB, so keep it out of busy loops. |
| `report.compare(ram_pages, workload, heap_pages)` | Runs a workload on a new heap of each kind, with the same limit, which by default is 32 GiB. It panics if a run ends with a heap of the other marking. |

A refusal makes a collection or a pass due only if the object would fit in a new heap with the same
limit. Asking for a larger one changes nothing.

Root all that you need before a collection or a step. A pass frees all that was garbage at its start,
unless you root it or link to it again, which you may do for as long as `has` says that it's there.
Partway through, a step declares the rest *gone*. Using it then panics, though it counts in
`Stats.objects` until it's freed. On an `:ordinary` heap, steps do nothing.

Shelving sends every page of the object that's in RAM, with all that shares those, even if its other
pages are in swap. What it points at on other pages stays. If there's a page to send, RAM's empty
pages are offered first, as before any eviction of objects. From then on the page is like any other in
swap, so a pass or a full collection may bring it back. New objects avoid it, so shelve small ones in
batches: if each is shelved as soon as it's made, each takes a page.

## The demo

It's a mail server that has outgrown its RAM. An argument sets the RAM in MiB.

```
$ stet build demo/main.stet -o tmp/demo && tmp/demo
16 MiB of mail in 4 MiB of RAM

                       bookmarking     ordinary
collections                     30           30
passes                           0            0
page faults                    929      137,954
  in collections                 0      136,821
  in passes                      0            0
  in the program               929        1,133
pages written to swap        4,628      142,803
empty pages offered            447            0
pages left in swap           3,699        3,746
objects left                69,583       66,324
```

The demo takes no steps, and the last line is the price: garbage in swap stays, with all that it
points at, until its page returns. In a long run that adds up. A cache of 250 pages in 64 of RAM grew
to 20,777 pages without steps, and stayed under 1,500 with `step_if_due(8)` after each entry. That
cost about one fault for every three entries.

## How it works

| File | Its job |
|-|-|
| heap/memory.stet | The simulated kernel, which evicts by the clock algorithm. Its swap is real memory too. |
| heap/ledger.stet | Answers warnings, and keeps the counts that bookmarks are read from. |
| heap/routine.stet, heap/region.stet | Run a routine collection, on several threads. Nothing ever moves. |
| heap/collector.stet | Runs a full collection, by ordinary marking. |
| heap/pass.stet | Runs the same in steps, and marks what the program makes, roots or links to between them. |
| heap/space.stet, heap/object.stet | Cut pages into cells of one size, and lay objects out in them. |
| heap/mutator.stet | Makes every write to an object, and keeps the counts right. |
| heap/cell_set.stet, heap/counts.stet, heap/tally.stet | Hold the marks, bookmarks and roots. |
| heap/page_set.stet, heap/unmapped.stet, heap/sequence.stet | Let a sweep skip the pages that the heap has given up. |
| heap/page_lists.stet | Lists each large object's pages, for shelving. |
| heap/links.stet, heap/proofs/ | Define what the claims say, and hold their lemmas. None of it runs. |

To read a file without its claims, run `stet doc FILE --code`.

A page is scanned for bookmarks only the first time it leaves. Its counts stand while it's back, and
`set_ref` keeps them right, so later trips to swap cost almost nothing. A routine collection
discounts the references from pages that have returned, so those keep nothing alive.

The tables beside the heap count as pinned, on top of `ram_pages`:
- They take about 4.6% of the largest size that the heap has had. Of that, 0.8% is the marks, 32 bytes
  for each page, which stay from the first pass or full collection on.
- An object whose count outgrows its bits adds some 40 bytes. The smallest objects have two bits, so in
  a heap of those with four references to each, the tables took 80%.
- A large object adds 4 bytes for each of its parts and about 80 for itself, or some 150 if no other's
  spine is on its page.
- Once a heap has shrunk to a ninth of its size, each page that it has given up adds 32 bytes.

Routine collections also keep 9 bytes for each resident cell, and up to 20 for each reference that those
hold, for the most that RAM has had at any one collection. Their lists of pages take up to 100 bytes for
each resident page, and the runtime may hold on to some 10 MiB that they've freed. Sixty collections of
4 million objects, with a reference each, added 81 MiB to the process's peak. A pass keeps up to 4 bytes
for each page, and 4 for each object that's waiting to be scanned.

## Speed

bench/server.stet is a server with 1 GiB of lists and trees in 256 MiB of RAM. It serves ten million
requests, collects fully, and then runs a tenth of that through the report. On four cores:

| | Before tuning | Now |
|-|-|-|
| Building 8 million objects | 2.2 s | 1.2 s |
| Serving, with 11 million faults | 116 s | 16 s |
| The full collection | 10.7 s | 0.9 s |
| The report | 21 s | 3.3 s |
| Peak memory | 3,561 MiB | 3,536 MiB |

Those were timed before the proofs, whose changes cost up to 3%.

Most of the time that's left is the real processor waiting for the objects that requests use. Of the
memory, 3,350 MiB is simulated pages, and two thirds of those hold garbage that's waiting in swap.

bench/main.stet times a random graph of 8 million objects. Allocating one took 6 ns, and a routine
collection about 20 ns for each.

On heaps of 4 million objects, a pass in steps of one fault took 1.1 to 1.3 times as long as a full
collection. A budget limits faults and not time, so a step does all that it can reach without one. With
40 MiB of RAM, the longest took about 25 ms.

A pass or a full collection takes time for the pages that are in RAM, empty or not, and in swap. A million
paced requests took 0.11 s after an object of 1 GiB had been freed, and 0.10 s on a heap that was never
large. Setting that object's pages aside added 0.07 s to the collection that freed it.

Shelving a page of data took about 40 ns, and a table of 8 GiB about half a second. A call checks
every page of the object, so shelving a table again takes 0.2 ms a GiB, however little has returned.

## What's proved, and what isn't

**Proved,** for every call that returns. On an `:ordinary` heap, every collection is a full one and
nothing is bookmarked, so the rules for routine collections and bookmarks don't apply there.
- A routine collection moves no page into or out of RAM, changes no word of the heap, and changes no
  object's bookmarks. On a bookmarking heap, `collect_if_due` moves no page and changes no word either.
- A routine collection keeps every object that's in swap, and so all that those lead to.
- Any collection, routine or full, keeps every root, and all that any object it keeps points at. What
  it keeps has the same words, in the same place.
- `collect_fully` frees every object that no root leads to.
- A step, paced or not, causes no more faults than its budget. `step` uses all of it unless it answers
  that no pass is under way.
- After a step, every root is still there, whatever the program did between steps. Any object that's
  still there has the same words in the same place, and all that it points at is there too.
- Shelving causes no fault, frees no object and changes no word of the heap, and the object's page is
  then in swap. No page that's listed for a large object is left in RAM. For a small object, no page
  moves if its own was in swap already. Otherwise one is written, and the objects on other pages stay
  where they are.
- An object has one bookmark for each reference to it from a swapped-out page other than its own, and
  none from a page that has returned. `Heap.bookmarks` gives that number, and a routine collection
  goes by it.
- Only `root` and `unroot` change the roots. Each adds or removes one rooting of just that object.
- No page that holds objects is given up while RAM has an empty one, whichever call makes the
  eviction.
- RAM never holds more than `ram_pages`, and `set_ram_pages` gives up no more pages than it has to.
- Each page that's read back from swap counts as one fault in `stats`.
- Only the three `collect` calls and the two `step` calls free an object, and only a step declares one
  gone.
- Allocating, reading and swapping change no object that's already there. An object that's refused
  takes no room, and moves no page. Asking for as many slots as `heap_pages` has words, or more,
  changes nothing at all.
- In a small object, a write changes its slot and no other word of the heap, and a read gives what's
  in that slot.

**Where the proofs stop:**
- A *small* object has at most 511 slots, counting both references and words. A larger one is stored
  in parts. That a read or a write finds the right slot in it is only tested, and so is that the
  list that shelving goes by has just its pages.
- They don't say that a routine collection or a pass frees anything, or that `allocate` ever succeeds.
- They don't cover the answers of `has`, `is_resident` or `shape`, or any figure of `stats` but `faults`.
- They don't rule out a panic, or a call that never ends.
- They read objects by the same `Header.decode` and `Link.decode` as the code does. Those are proved
  to undo the encoding.
- They assume that threads give a plain loop's result, and that the claims of std and bitset hold.

**Checked at run time,** by a panic, on every call. The proofs rely on these:
- No page is read or written unless it's resident. Only `Heap.has` looks at one that isn't, and
  every call that takes a `Ref` asks it, to catch a stale one.
- No object is freed while it has a bookmark. This is what stops `collect_fully` or a step from
  freeing garbage that another swapped page still points at, though a step may declare it gone.
- A bookmark is only added or released for an object that hasn't been freed.
- A write stays inside its object, or inside its part of a large one.
- An unmapped page that's handed out holds no objects.
- A large object that's been accepted has room for all its parts.
- An object that's used hasn't been freed or declared gone, and an index is within its shape.
  **Nothing checks which heap a `Ref` came from,** so one from another heap may read or overwrite an
  unrelated object.

**Only tested,** along with the large objects and the answers that are named above:
- Routine collections and passes free garbage, and come due in time.
- A pass takes at most a fault for each object and page. Its processor time was measured by hand.
- A heap's past size doesn't slow its passes and full collections.
- Routine collections keep to their memory, however the cells and references move.
- A `Ref` stays stale once its cell is reused or its pass is canceled.
- The heap keeps to `heap_pages`, and refuses an object only if there's no room.
- Nearer the limit, a refusal makes nothing due unless a new heap would accept the object.
- A new object is blank, and has the shape that was asked for.
- The checks at run time never stop a correct program.
- The clock picks the right page to evict, and the report is right.

**The tests:**
- Random programs run beside a plain graph, with objects larger than a page and with several
  regions. Each collection has to keep exactly what the roots lead to, plus, if it's a routine one,
  what swapped pages lead to. Each pass has to free the garbage from its start, within its faults.
  Shelving has to send all of the object's pages, and no other.
  Every bookmark is recounted after each call.
- Others run beside a plain heap (plain.tests), and have to match its every address, fault and figure.
- Objects with more than one level of spines and the report have tests of their own, and
  test/server.sh checks a run on real threads. test/large.stet runs passes over 1 GiB, a fault at a time,
  and shelves a table of that size. test/once_large.stet times heaps that have shrunk, and
  test/memory.sh measures what routine collections add to the process's peak.

A program that imports this package proves some of its claims again, which adds about 90 seconds to
its first `stet prove`.
