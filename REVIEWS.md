# Reviews

## 2027-01-08, at 6669010

One bug, which costs time. I found no lost object, wrong answer or panic.

### What I tried
All but the demo ran from a separate program that imported the package.
- 61,500 random programs of 2,000 turns each, against a model of my own. They mixed shelving, steps,
  both collections, changes of RAM, tight limits, garbage that's used again, data that looks like
  references, and objects on each side of the sizes where parts and a second level of spines begin.
- Rings, a random graph and a star, each of 4 million objects, in 1 page of RAM, 8,000 and the most.
  A pass in steps of one fault took at most 1.7 times as long as a full collection.
- A dead object of 8 GiB, objects too large for any heap, the largest budget, and an empty heap.
- README.md's example, and the demo with good and bad arguments.

### Bug: paced steps stay slow for good once the heap has been large
**Input.**

```stet
var heap = Heap.new(ram_pages: 64)
inbox = heap.allocate(refs: 1000)
heap.root(inbox)
_ = heap.allocate(words: 1 << 27)  // 1 GiB, which the next line frees.
heap.collect_fully()               // This leaves 3 objects, and 3 pages in swap.
for number in 0..1_000_000 {
  message = heap.allocate(words: 31)
  heap.set_ref(inbox, number % 1000, message)
  heap.shelve(message)
  heap.collect_if_due()
  heap.step_if_due(8)
}
```

**The right answer.** The loop should take about 0.8 s, as it does if the dead object is tiny. That
object is gone before the loop begins, both runs take about 12,000 passes and under 3.8 million
faults, and `step_if_due` is meant to be "cheap enough to call after every request".

**What it did.** The loop took 136 s. Without the `shelve` line it took 5.8 s, against 0.2 s.

It takes a past size that's far larger than RAM. After a dead object of 8 GiB, ten million requests
to a cache took 46 s against 3.2 s with 64 pages of RAM and 4,000 entries, but only 5.2 s against
4.0 s with 64 times as much of both. NOTES.md's rule 8 doesn't catch it, since a full collection
stays slow too: 21 ms against 16 us for an almost empty heap that once held 1 GiB.

### For the owner to decide
Each of these keeps to the tickets or to NOTES.md, but could hurt a user.
1. **Shelving a batch of large objects leaves nearly all of them in RAM.** With 1,000 pages of RAM,
   make and root 100 objects of 2,000 words, and then shelve each. Only 10 of their 402 pages go, yet
   `is_resident` is false for all 100. Their headers share a page, which the first call sends, so the
   other 99 do nothing. The ticket lets off parts that only a fault could find, but this is its own
   mail server archiving a folder. Should those parts go too?
2. **A `Ref` from another heap overwrites an unrelated object.** Make an object of one word in each of
   two new heaps, `x` in `a` and `y` in `b`. Then `b.set_word(x, 0, 99)` is accepted, and `y` reads 99.
   Should that panic?
3. **Too small a budget lets swap keep growing.** With 64 pages of RAM, keep the last 1,000 of a stream
   of objects of 1 reference and 400 words. Call `collect_if_due` and `step_if_due` after each. Swap's
   peak over 100,000 and over 400,000 objects was 43,685 and 149,889 pages with a budget of 1, and
   15,631 and 32,694 with 2. With 3 it was 5,260 for both. Should README.md say how to choose a budget?
4. **Paced steps read shelved objects straight back.** In that stream, with 30 words to an object and a
   budget of 8, 400,000 objects cost 14,473 faults and 171 passes. Shelving each as it's made raises
   that to 1,628,325 faults and 4,863 passes, though the program reads none. Is that price intended?
5. **Shelving can make an almost empty heap refuse an object.** With 8 pages of RAM and a limit of 64,
   make, root and shelve 64 objects of 1 reference and 6 words, one at a time. They'd fit on one page,
   but take all 64, so an object of 400 words is refused, even after a full collection. Without
   shelving it fits. Is README.md's advice to shelve small objects in batches enough?
6. **Garbage in swap waits for good if swap stops growing.** With 16 pages of RAM, root an object of
   5 million words, run a pass, and unroot it. A million short-lived objects later, with paced steps
   throughout, 9,794 pages are still in swap and no pass has come due. Should one?

## 2027-01-08, a second review, at 67b6bdb

Two small bugs, each a cost beyond what's promised. I found no lost object, wrong answer or panic.

### What I tried
I looked where the review above didn't. All but the demo ran from a program that imported the package.
- 250 random programs that are large enough to collect on several threads, with up to 5,800 pages of
  RAM and 5 million objects made. A model of my own checked what each collection and pass kept, over
  some 12,000 threaded collections. Twenty of them gave the same figures on one, two and four cores.
- Copying a heap, even in a pass, reading every link from the copy, and carrying on with it.
- A live heap of just over 16 GiB, where addresses pass 2^31, through shelving, passes and both
  collections. Also 4 million objects that are each rooted three times, and 13 million bookmarks on one.
- Chains in order and shuffled, objects of many sizes in a small RAM, and repeated refusals.
- Bad indexes, stale references and a spare `unroot`, at seven sizes of object. Each panics, as it should.
- The memory that a routine collection keeps, a caller's `stet prove`, and the demo up to 512 MiB.

### Bug 1: routine collections can keep three times the memory that README.md says
**Input.**

```stet
var heap = Heap.new(ram_pages: 20_000), all = List<Ref>(), rng = random.new(1)
for _ in 0..4_000_000 { all.push(heap.allocate(refs: 1)) }
for holder in all { heap.root(holder) }
for _ in 0..60 {
  owner = all[rng.below(all.size)]
  for holder in all { heap.set_ref(holder, 0, owner) }
  heap.collect()
}
```

**The right answer.** The collections should add at most 111 MiB, since README.md says that one keeps
"9 bytes for each resident cell, and up to 20 for each reference between resident objects". There are
4 million of each throughout.

**What it did.** They added 340 MiB, for 61 MiB of objects. The process peaked at 98 MiB without the
`collect` line, 181 MiB after one round, and 438 MiB after 60. With 16,384 objects of 511 references
each, it leveled off at 73 bytes for each reference.

### Bug 2: collecting between steps makes a pass take hundreds of times a full collection's time
**Input.** With 16,384 pages of RAM, root a list of 32,768 objects of 1 reference and 400 words, each
linked from the one before, and collect fully. Then call `collect()` and `step(1)` in turn until the
pass ends, and time only the steps.

**The right answer.** A few milliseconds, by NOTES.md's rule 8, since a full collection takes 1.1 ms.
With nothing between them, the steps take 1 to 3 ms.

**What it did.** The steps took 510 ms, for the same 32,768 faults. At a quarter of both sizes they
took 33 ms, so the time grows as the square. Few users would notice, since the collections themselves
took over 15 s. The owner may prefer to reword the rule.

### For the owner to decide
Each of these keeps to the tickets or to NOTES.md, but could hurt a user.
1. **A request that no heap could hold still starts a collection and a pass.** With 8,192 pages of RAM,
   root a list of 2^20 objects of 1 reference and 6 words, and collect fully. Serve 100,000 requests that
   each make an object of 31 words, and call `collect_if_due` and `step_if_due(8)`. That takes 24 ms and
   no fault. If one in 1,000 also asks for 2^40 words and is refused, it takes 0.9 s, 48 passes and
   800,000 faults. At one in ten it takes 52 s. So a stranger who chooses a size can keep a server
   reading its swap. Should a refusal count when the object is larger than `heap_pages` itself?
2. **Mixed sizes in a small RAM take six times the pages, with no shelving.** Make and root a million
   objects whose words cycle from 1 to 60. They take 67,553 pages with 32 of RAM, but 400,004 with 16,
   the RAM of README.md's example. With a limit of 10,000 pages, 30,000 of them take 2,060 pages with 32
   of RAM. With 16 they take all 10,000, and an object of 100 words is refused, even after a full
   collection. That follows from NOTES.md's rule on allocation, but NOTES.md also says "What's in swap
   never decides whether one fits". Should README.md give a least RAM, or allocation read swap sooner?
3. **The report can't take a limit, and the way around that gives wrong figures without warning.**
   `report.compare` has no `heap_pages`. A workload that begins `heap = Heap.new(4, heap_pages: 1000)`
   is accepted, and then both columns are of bookmarking heaps. Making and rooting 100 objects of 400
   words in 4 pages of RAM, with `collect_if_due` after each, then shows 0 faults under "ordinary" in
   place of 4,938. Should `compare` take a limit, or refuse a heap whose marking has changed?
