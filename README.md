# bookmark

This Stet package is a garbage-collected heap that doesn't drag itself back from swap.

An ordinary collector visits every live object. On a small server whose heap has outgrown its RAM, that
means reading the whole heap from disk, which can stall everything for minutes. This one is warned before
a page leaves RAM. It offers an empty page instead if it has one, and otherwise *bookmarks* each object
that the departing page points at. It can then collect what's in RAM without reading anything back. The
idea comes from Hertz, Feng and Berger's "Garbage Collection Without Paging".

The heap runs on simulated memory, in pages of 4 KiB, and counts each read from swap as a *page fault*. So
you can run a workload of your own on it, and compare its faults with those of an ordinary collector.

## A first program

Make a program and add the package to it, where DIR is this folder.

```sh
stet new log tool empty
cd log
stet add DIR closet/bookmark
```

Put this in src/main.stet.

```stet
import closet/bookmark { Heap }
import closet/bookmark/report

// Builds a list that's ten times the size of RAM.
fn keep_a_log(edit heap: Heap) {
  log = heap.allocate(refs: 1)
  heap.root(log)
  for number in 0..10_240 {
    entry = heap.allocate(refs: 1, words: 6)
    heap.set_word(entry, 0, u64(number))
    heap.set_ref(entry, 0, heap.get_ref(log, 0))
    heap.set_ref(log, 0, entry)
    heap.collect_if_due()
    heap.step_if_due(budget: 8)
  }
}

fn main() {
  var heap = Heap.new(ram_pages: 16)
  keep_a_log(edit heap)
  Console.print("{heap.stats().swapped_pages} pages are in swap")

  // This runs it on both kinds of heap at once, and prints their page faults side by side.
  Console.print("{report.compare(16, keep_a_log)}")
}
```

Then `stet run` prints this.

```text
156 pages are in swap
                       bookmarking     ordinary
collections                     40           40
passes                           4            0
page faults                    260        3,116
  in collections                 0        3,081
  in passes                    247            0
  in the program                13           35
pages written to swap          416        3,261
empty pages offered              0            0
pages left in swap             156          145
objects left                10,241       10,241
```

Both heaps collected 40 times, which cost the ordinary one 3,081 faults and the bookmarking one none.

## The four ideas

**Roots say what you need.** An object has some references to other objects, and some 64-bit words of
data. The heap keeps each object that you've passed to `root`, and all that it leads to. Everything else is
garbage. **A `Ref` in a variable isn't a root.** The heap never frees anything until you ask it to collect or
to take a step, so root or link all that you need before then.

**A routine collection frees the garbage in RAM.** It treats bookmarked objects as roots and skips the pages
in swap, so it causes no fault. The price is that garbage in swap stays, along with all that it points at.
Call `collect_if_due` between requests, and it runs one when that's worthwhile.

**A pass frees the garbage in swap too.** That does take faults, so a pass is cut into *steps*, and your
program runs between them. You give each step a *budget*, which is the most faults that it may cause. Call
`step_if_due` between requests as well. If you can afford to wait, `collect_fully` runs a *full collection*,
which does all that work in one call.

**Shelving sends an object to swap now.** If you know that you won't need an object for a while, `shelve`
frees its room in RAM, so that a busier page needn't leave. Like anything else in swap, it returns by a
fault when you next use it.

## The calls

| Call | What it does |
|-|-|
| `Heap.new(ram_pages, heap_pages, marking)` | It makes a heap. By default that can grow to 32 GiB, and its marking is `:bookmarking` and not `:ordinary`. |
| `allocate(refs, words)` | It makes a blank object of any size, or *refuses* it by failing with `OutOfMemory`. |
| `get_ref`, `set_ref`, `get_word`, `set_word`, `shape` | These use an object, and bring its page back if it's in swap. |
| `root`, `unroot` | These add and remove a root. An object that's rooted twice has to be unrooted twice. |
| `collect`, `collect_if_due` | These run a routine collection, either now or only if one is due. |
| `step(budget)` | It starts or carries on a pass, and says whether that's still under way. |
| `step_if_due(budget)` | It takes a step if a pass is under way or due. |
| `collect_fully` | It runs a full collection, however many faults that takes, and cancels any pass. |
| `shelve` | It sends an object's pages to swap, with no fault. |
| `set_ram_pages` | It simulates other programs taking RAM or giving it back. |
| `has`, `is_resident`, `bookmarks`, `stats` | These look at the heap without causing a fault. |
| `report.compare(ram_pages, workload, heap_pages)` | It runs a workload on a new heap of each kind, with the same limit, which by default is 32 GiB. It panics if a run ends with a heap of the other kind. |

## The finer points

**References.** Using an object that's been freed is a panic, and so is an index outside its shape. `has` says
whether an object is still there. **Nothing checks which heap a `Ref` came from,** so one from another heap
may read or overwrite an unrelated object. A reference within one page gets no bookmark, since its target
leaves and returns with that page.

**Large objects.** A *small* object has at most 511 slots, counting both references and words. A *large* one
is stored in parts, which hang from a *spine*. Each part and spine counts in `Stats.objects`.

**When work is due.** A routine collection is due once a quarter of the RAM, or of `heap_pages` if that's less,
has been allocated since the last collection. A pass is due once swap is as large as RAM, and at least twice
what the last pass or full collection left there. A refusal makes a collection due, and a pass too if swap
isn't empty, unless the object wouldn't fit even in a new heap with the same limit. A full collection is
never due.

**During a pass.** A pass frees all that was garbage at its start, but keeps whatever you make, root or link
to while it runs. Reading, writing or shelving garbage doesn't keep it. Partway through, a step declares the
remaining garbage *gone*. From then on `has` is false for it and using it panics, though it counts in
`Stats.objects` until it's freed. If the budget is too small for the rate at which you allocate, passes fall
behind and swap keeps growing.

**What shelving sends.** It sends every page of the object that's in RAM, with all that shares those pages.
What the object points at on other pages stays. RAM's empty pages are offered first, as before any eviction,
but if the object has no page in RAM then nothing happens. A pass or a full collection may bring a shelved
page back. New objects avoid it, so shelve small ones in batches: if each is shelved as soon as it's made,
each takes a page.

**An ordinary heap.** It keeps no bookmarks, so each of its collections is a full one. Its steps do nothing,
and answer that no pass is under way.

## A larger demo

The demo is a mail server that has outgrown its RAM. Run it from this folder. An argument after `--` sets
the RAM in MiB.

```
$ stet run demo/main.stet
16 MiB of mail in 4 MiB of RAM

                       bookmarking     ordinary
collections                     30           30
passes                           0            0
page faults                    929      137,954
  in collections                 0      136,821
  in passes                      0            0
  in the program               929        1,133
pages written to swap        4,628      142,803
empty pages offered            447            0
pages left in swap           3,699        3,746
objects left                69,583       66,324
```

It takes no steps, so its last line shows the garbage that's left in swap. In a long run that adds up. A
cache of 250 pages in 64 of RAM grew to 20,777 pages without steps, and stayed under 1,500 with
`step_if_due(8)` after each entry. That cost about one fault for every three entries.

## What it costs

### Memory

The simulated swap is real memory too, so your process holds every page that the heap has had. The tables
beside the heap never go to swap, and come on top of `ram_pages`.
- They take about 4.6% of the largest size that the heap has had. Of that, 0.8% is the marks, 32 bytes
  for each page, which stay from the first pass or full collection on.
- An object whose count outgrows its bits adds some 40 bytes. The smallest objects have two bits, so in
  a heap of those with four references to each, the tables took 80%.
- A large object adds 4 bytes for each of its parts and about 80 for itself, or some 150 if no other's
  spine is on its page.
- Once a heap has shrunk to a ninth of its size, each page that it has given up adds 32 bytes.

Routine collections also keep 9 bytes for each *cell* in RAM, which is the room for one object, and up to 20
for each reference that those hold. That goes by the most that RAM has had at any one collection. They keep
a small extra as well: their lists of pages take up to 100 bytes for each page in RAM, and the runtime may
hold on to some 10 MiB that they've freed. Sixty collections of 4 million objects, with a reference each,
added 81 MiB to the process's peak.

A pass keeps up to 4 bytes for each page, and 4 for each object that's waiting to be scanned.

### Time

These times were taken on four cores.
- Allocating a small object takes about 10 ns, and a routine collection takes about 25 ns for each object in
  RAM. bench/main.stet measures that on a random graph of 8 million objects.
- bench/server.stet is a server with 1 GiB of lists and trees in 256 MiB of RAM. It serves ten million
  requests in about 16 s, with 11 million faults, and then collects fully in 0.9 s. It takes no steps, so its
  memory peaks at 3.5 GiB, most of which is garbage in swap.
- A pass in steps of one fault takes 1.1 to 1.3 times as long as a full collection. A budget limits faults and
  not time, so a step does all that it can without one. With 40 MiB of RAM, the longest took about 25 ms.
- A pass or a full collection takes time for the pages that are in swap and in RAM, even the empty ones, and
  not for the size that the heap once had. If 1 GiB dies in a RAM that has room for it, a full collection
  still takes 10 ms until those pages are reused or offered.
- Freeing a huge object adds about 0.1 s a GiB to one pass or full collection, which sets its pages aside.
  Reusing those pages takes about as much extra time again, once.
- Shelving takes about 40 ns for a page of data, and half a second for a table of 8 GiB. A call checks every
  page of the object, so shelving a table again takes 0.2 ms a GiB, however little of it has returned.
- `bookmarks` may search all of the RAM, at some 25 us a MiB, so keep it out of busy loops.
- A program that imports this package proves some of its claims again, which adds about 90 seconds to its
  first `stet prove`.

## What's proved, and what's only tested

### Proved

These hold for every call that returns. Those about routine collections and bookmarks don't apply to an
ordinary heap.
- A routine collection moves no page into or out of RAM, changes no word of the heap, and changes no
  object's bookmarks. On a bookmarking heap, `collect_if_due` moves no page and changes no word either.
- A routine collection keeps every object that's in swap, and so all that those lead to.
- Any collection, routine or full, keeps every root, and all that any object it keeps points at. What
  it keeps has the same words, in the same place.
- `collect_fully` frees every object that no root leads to.
- A step, paced or not, causes no more faults than its budget. `step` uses all of it unless it answers
  that no pass is under way.
- After a step, every root is still there, whatever the program did between steps. Any object that's
  still there has the same words in the same place, and all that it points at is there too.
- Shelving causes no fault, frees no object and changes no word of the heap, and the object's page is
  then in swap. No page that's listed for a large object is left in RAM. For a small object, no page
  moves if its own was in swap already. Otherwise one is written, and the objects on other pages stay
  where they are.
- An object has one bookmark for each reference to it from a swapped-out page other than its own, and
  none from a page that has returned. `Heap.bookmarks` gives that number, and a routine collection
  goes by it.
- Only `root` and `unroot` change the roots. Each adds or removes one rooting of just that object.
- No page that holds objects is given up while RAM has an empty one, whichever call makes the
  eviction.
- RAM never holds more than `ram_pages`, and `set_ram_pages` gives up no more pages than it has to.
- A page that the heap has given up is listed for reuse just once, and holds no objects when it's
  handed out again.
- Each page that's read back from swap counts as one fault in `stats`.
- Only the three `collect` calls and the two `step` calls free an object, and only a step declares one
  gone.
- Allocating, reading and swapping change no object that's already there. An object that's refused
  takes no room, and moves no page. Asking for as many slots as `heap_pages` has words, or more,
  changes nothing at all.
- In a small object, a write changes its slot and no other word of the heap, and a read gives what's
  in that slot.

### Where the proofs stop

- They don't say that a read or a write finds the right slot of a large object, or that the list that
  shelving goes by has just that object's pages.
- They don't say that a routine collection or a pass frees anything, or that `allocate` ever succeeds.
- They don't cover the answers of `has`, `is_resident` or `shape`, or any figure of `stats` but `faults`.
- They don't rule out a panic, or a call that never ends.
- They read objects by the same `Header.decode` and `Link.decode` as the code does. Those are proved
  to undo the encoding.
- They assume that threads give a plain loop's result, and that the claims of std and bitset hold.

### Checked at run time

Every call checks these, and panics if one is broken. The proofs rely on them.
- No page is read or written unless it's resident. Only `Heap.has` looks at one that isn't, and
  every call that takes a `Ref` asks it, to catch a stale one.
- No object is freed while it has a bookmark. This is what stops `collect_fully` or a step from
  freeing garbage that another swapped page still points at, though a step may declare it gone.
- A bookmark is only added or released for an object that hasn't been freed.
- A write stays inside its object, or inside its part of a large one.
- A large object that's been accepted has room for all its parts.
- An object that's used hasn't been freed or declared gone, and an index is within its shape.

### Only tested

- Reads, writes and shelving find the right parts of a large object.
- `has`, `is_resident`, `shape` and `stats` give the right answers.
- Routine collections and passes free garbage, and come due in time.
- A pass takes at most a fault for each object and page. Its processor time was measured by hand.
- A heap's past size doesn't slow its passes and full collections.
- Every page that's been given up can be used again, and they're used in the right order.
- Routine collections keep to their memory, however the cells and references move.
- A `Ref` stays stale once its cell is reused or its pass is canceled.
- The heap keeps to `heap_pages`, and refuses an object only if there's no room.
- Whatever the object's size, a refusal makes nothing due unless a new heap would accept the object.
- A new object is blank, and has the shape that was asked for.
- The checks at run time never stop a correct program.
- The clock picks the right page to evict, and the report is right.

## Working on the package

Run `stet prove` for the claims, and `stet test --scripts` for the tests. To read a file without its claims,
run `stet doc FILE --code`.

| Files | Their job |
|-|-|
| bookmark.stet, report.stet | They have the public calls, and what each of those claims. |
| parts/ | It has bookmark.stet's helpers for cells and large objects, and the terms of its claims. |
| heap/pacing.stet | It decides when a collection or a pass is due. |
| heap/memory.stet, heap/page_set.stet | They play the kernel, which evicts by the clock algorithm. |
| heap/ledger.stet, heap/counts.stet | They answer its warnings, and keep the counts that bookmarks are read from. |
| heap/routine.stet, heap/region.stet, heap/queue.stet, heap/outbox.stet | They run a routine collection, on several threads. Nothing ever moves. |
| heap/region_lists.stet | It keeps a routine collection within its memory. |
| heap/collector.stet, heap/pass.stet | They mark and sweep the whole heap, at once or in steps. |
| heap/space.stet, heap/cell_set.stet | They cut pages into cells of one size, and know which are free. |
| heap/unmapped.stet, heap/buried.stet, heap/sequence.stet | They list the pages that the heap has given up, so that a sweep can skip them. |
| heap/object.stet, heap/layout.stet, heap/page_lists.stet | They lay out small and large objects, and list a large one's pages. |
| heap/mutator.stet, heap/roots.stet | They make every write to an object, and hold the roots. |
| heap/links.stet, heap/proofs/ | They define what the claims say, and hold their lemmas. None of it runs. |

A module's own tests are beside it, and those of the whole heap are in test/.
- The short cases have a file for each topic, such as shelving.tests and refusals.tests.
- against_graph.tests runs random programs beside a plain graph, which says just what each collection and
  pass has to keep, what shelving has to send, and how many bookmarks each object has.
- against_plain_heap.tests runs others beside a slow model, whose every address, fault and figure they have to
  match.
- The scripts run built programs. large.stet tries objects of 1 GiB, once_large.stet times heaps that have
  shrunk, memory.stet and memory.sh measure routine collections, server.sh uses real threads, and readme.sh
  runs the example above.

The spec functions, the slow model and the graph look like copies of the code that they check. Keep them
apart from it and from each other, so that one slip can't change both.
