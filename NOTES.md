# Notes

## Open questions about the spec
- **Is garbage on a swapped-out page ever freed?** The spec only describes routine collections, which
  can't free it. We added `collect_fully`, which reads swap and runs only when the caller asks.
- **What is "ordinary marking"?** We take it to be the same heap with no bookmarks, whose collections
  follow every reference from the roots. It still offers empty pages, so only the marking differs.
- **Should a warning start a collection, to make an empty page?** We say no, since any read could
  then free an object that the caller hasn't rooted yet. A page is empty once a collection has freed
  all that it held.
- **Should a full collection ever come due?** We say no, since it's the stall that the spec is there
  to avoid. But one dead node of a queue, once in swap, keeps every later node: a queue with one live
  object grew to a million, where ordinary marking kept 578. The alternative is for `collect_if_due`
  to collect fully whenever swap has doubled.
- **Should allocation read swap sooner than waste a page?** We say no. But if a page leaves between
  one small object and the next, each gets its own, for good: 1,000 objects of 16 bytes filled a heap
  of 1,000 pages. The alternative is a fault, where the swapped page is mostly free.
- **Should a nearly full heap collect more often?** We say no, so one that's over three quarters live
  may refuse an object before a collection is due. A retry after `collect_if_due` then gets any room
  that it frees. Pacing by the pages left would avoid that, but could collect on every request.
- **Should a `Ref` from another heap be refused?** It isn't, and two heaps hand out the same ones, so
  it may read or overwrite an unrelated object. Refusing it takes a larger `Ref` and an id for each
  heap, which the caller would have to supply, since the package uses no ports.

## Rules that must always hold
1. An object that I can reach from a root is never freed, and holds what I last wrote in it.
2. A routine collection never touches a swapped-out page.
3. Anything that a swapped-out page points at stays alive and in place until all the pages that
   bookmarked it have returned.
4. A page that holds objects is never given up while an empty one is available.
5. Garbage doesn't linger: a routine collection frees every resident object that neither a root nor
   a swapped-out page leads to, and a full one frees all that no root leads to.
6. The report counts every page fault, and gives both collectors the same work and the same memory.

## Other rules that a user would notice
- A page fault is a read from swap. Mapping a blank page isn't one, and an offered page isn't written.
- Allocation grows the heap sooner than read swap. At `heap_pages`, it uses the room on swapped pages.
  A large object's parts do so up to three pages sooner, to leave room for the rest of it.
- A page holds cells of one size, so `OutOfMemory` can come while other sizes still have room.
- An object of more than 511 slots is stored in parts, each of which counts in `Stats.objects`.
- An object that's refused takes no room and moves no page. What's in swap never decides whether one fits.
- `collect_if_due` collects once a quarter of the RAM, or of `heap_pages` if that's less, has been
  allocated since the last collection, or once an object has been refused.
- Roots are counted: an object that's rooted twice has to be unrooted twice.
- A reference within one page gets no bookmark, since its target leaves and returns with that page.
- `collect_fully` keeps rule 3, by bringing a page back before it frees what that page points at.
- `report.compare` holds both heaps in memory at once. Both runs go to their end even if one fails,
  and if both do, the bookmarking one's failure is reported.
- No answer or figure depends on the number of cores.
- A stale `Ref` is caught unless its cell was reused a multiple of 2^32 - 1 collections later.
