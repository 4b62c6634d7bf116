# Reviews

## 2027-01-08, at 6669010

One bug, which costs time. I found no lost object, wrong answer or panic.

### What I tried
All but the demo ran from a separate program that imported the package.
- 61,500 random programs of 2,000 turns each, against a model of my own. They mixed shelving, steps,
  both collections, changes of RAM, tight limits, garbage that's used again, data that looks like
  references, and objects on each side of the sizes where parts and a second level of spines begin.
- Rings, a random graph and a star, each of 4 million objects, in 1 page of RAM, 8,000 and the most.
  A pass in steps of one fault took at most 1.7 times as long as a full collection.
- A dead object of 8 GiB, objects too large for any heap, the largest budget, and an empty heap.
- README.md's example, and the demo with good and bad arguments.

### Bug: paced steps stay slow for good once the heap has been large
**Input.**

```stet
var heap = Heap.new(ram_pages: 64)
inbox = heap.allocate(refs: 1000)
heap.root(inbox)
_ = heap.allocate(words: 1 << 27)  // 1 GiB, which the next line frees.
heap.collect_fully()               // This leaves 3 objects, and 3 pages in swap.
for number in 0..1_000_000 {
  message = heap.allocate(words: 31)
  heap.set_ref(inbox, number % 1000, message)
  heap.shelve(message)
  heap.collect_if_due()
  heap.step_if_due(8)
}
```

**The right answer.** The loop should take about 0.8 s, as it does if the dead object is tiny. That
object is gone before the loop begins, both runs take about 12,000 passes and under 3.8 million
faults, and `step_if_due` is meant to be "cheap enough to call after every request".

**What it did.** The loop took 136 s. Without the `shelve` line it took 5.8 s, against 0.2 s.

It takes a past size that's far larger than RAM. After a dead object of 8 GiB, ten million requests
to a cache took 46 s against 3.2 s with 64 pages of RAM and 4,000 entries, but only 5.2 s against
4.0 s with 64 times as much of both. NOTES.md's rule 8 doesn't catch it, since a full collection
stays slow too: 21 ms against 16 us for an almost empty heap that once held 1 GiB.

### For the owner to decide
Each of these keeps to the tickets or to NOTES.md, but could hurt a user.
1. **Shelving a batch of large objects leaves nearly all of them in RAM.** With 1,000 pages of RAM,
   make and root 100 objects of 2,000 words, and then shelve each. Only 10 of their 402 pages go, yet
   `is_resident` is false for all 100. Their headers share a page, which the first call sends, so the
   other 99 do nothing. The ticket lets off parts that only a fault could find, but this is its own
   mail server archiving a folder. Should those parts go too?
2. **A `Ref` from another heap overwrites an unrelated object.** Make an object of one word in each of
   two new heaps, `x` in `a` and `y` in `b`. Then `b.set_word(x, 0, 99)` is accepted, and `y` reads 99.
   Should that panic?
3. **Too small a budget lets swap keep growing.** With 64 pages of RAM, keep the last 1,000 of a stream
   of objects of 1 reference and 400 words. Call `collect_if_due` and `step_if_due` after each. Swap's
   peak over 100,000 and over 400,000 objects was 43,685 and 149,889 pages with a budget of 1, and
   15,631 and 32,694 with 2. With 3 it was 5,260 for both. Should README.md say how to choose a budget?
4. **Paced steps read shelved objects straight back.** In that stream, with 30 words to an object and a
   budget of 8, 400,000 objects cost 14,473 faults and 171 passes. Shelving each as it's made raises
   that to 1,628,325 faults and 4,863 passes, though the program reads none. Is that price intended?
5. **Shelving can make an almost empty heap refuse an object.** With 8 pages of RAM and a limit of 64,
   make, root and shelve 64 objects of 1 reference and 6 words, one at a time. They'd fit on one page,
   but take all 64, so an object of 400 words is refused, even after a full collection. Without
   shelving it fits. Is README.md's advice to shelve small objects in batches enough?
6. **Garbage in swap waits for good if swap stops growing.** With 16 pages of RAM, root an object of
   5 million words, run a pass, and unroot it. A million short-lived objects later, with paced steps
   throughout, 9,794 pages are still in swap and no pass has come due. Should one?
