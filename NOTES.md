# Notes

## Open questions about the spec
- **Are RAM's empty pages part of what the heap "holds now", in rule 14?** We say yes, since they count
  in `resident_pages`. So if an object of 1 GiB dies in a RAM that has room for it, a full collection
  takes 10 ms until those pages are reused or offered. Paced steps hardly notice, since swap has to be
  as large as RAM before a pass is due. Skipping them would change the order in which they're reused,
  and so later figures.
- **May collections add a little that doesn't depend on cells or references?** README.md's 9 and 20 bytes
  never covered the lists of pages, or freed memory that the runtime holds on to. It now gives both. They
  only show in a small heap, or one with few references.

## Rules that must always hold
1. An object that I can reach from a root is never freed or declared gone, and holds what I last
   wrote in it, whatever I do between steps.
2. A routine collection never touches a swapped-out page.
3. Anything that a swapped-out page points at stays alive and in place until all the pages that
   bookmarked it have returned. For garbage that a step has declared gone, that means that it keeps
   its cell and counts as an object.
4. A page that holds objects is never given up while an empty one is available, even by shelving.
5. Garbage doesn't linger: a routine collection frees every resident object that neither a root nor
   a swapped-out page leads to, and a full one frees all that no root leads to. When a pass ends, all
   that was garbage at its start has been freed, unless the program has used some of it since, and the
   pages that it emptied have left swap.
6. The report counts every page fault, and gives both collectors the same work and the same memory.
7. A step never causes more page faults than its budget. The budget doesn't limit processor time.
8. A pass takes at most one fault for each object and one for each page that the heap had at its
   start. However finely it's cut, its processor time stays within a few times a full collection's,
   provided that no routine collection runs between its steps.
9. An object that the heap says is there is whole, with all that it leads to, and may be rooted or
   linked at any point in a pass. One that's been declared gone never comes back.
10. When shelving returns, no page of that object is in RAM, and no swapped page has been read.
11. Shelving frees no object, and changes nothing that I wrote in one.
12. Asking for an object that could never fit changes nothing that the heap later does.
13. Each column of a report comes from a heap of the kind that heads it.
14. The time of a pass or a full collection follows the pages that the heap holds now, in RAM and in
    swap, and not the size that it once had. One of them pays, just once, for the pages that have gone.
15. Routine collections keep to README.md's figures for memory, however many have run and however the
    references have moved.

## Other rules that a user would notice
- Only a pass or a full collection frees garbage in swap. A full collection never comes due.
- Ordinary marking is the same heap with no bookmarks, whose collections follow every reference from
  the roots. It still offers empty pages.
- A warning starts no collection and takes no step. A page is empty once all that it held is freed.
- A page fault is a read from swap. Mapping a blank page isn't one, and an offered page isn't written.
- Allocation grows the heap sooner than read swap. At `heap_pages`, it uses the room on swapped pages.
  A large object's parts do so up to three pages sooner, to leave room for the rest of it.
  So if a page leaves between one small object and the next, each gets a page of its own.
- A page holds cells of one size, so `OutOfMemory` can come while other sizes still have room.
- An object of more than 511 slots is stored in parts, each of which counts in `Stats.objects`.
- An object that's refused takes no room and moves no page. What's in swap never decides whether one fits.
  In the next two rules, a refusal counts only if the object would fit in a new heap with the same limit.
- `collect_if_due` collects once a quarter of the RAM, or of `heap_pages` if that's less, has been
  allocated since the last collection, or once an object has been refused. So a heap that's over three
  quarters live may refuse an object before a collection is due. Steps don't change when one is.
- A pass is due when swap has at least `ram_pages` pages, and at least twice what the last pass or full
  collection left there. It's also due when swap isn't empty, and an object has been refused since the
  last pass or full collection began.
- A pass keeps what's made, rooted or linked to while it runs. Reading, writing or shelving garbage
  doesn't keep it.
- The step that ends a pass doesn't start the next, whatever is left of its budget.
- A full collection cancels the pass, which isn't counted, though its faults are.
- On an ordinary heap, both kinds of step do nothing, and answer that no pass is under way.
- Shelving an object that has no page in RAM does nothing, and offers no empty page.
- Like every call that takes a `Ref`, shelving first asks `has`, which looks at the object's stamp from
  outside the simulation. That can only cause a panic, and isn't a read of swap under rule 10.
- Shelving uses no page, as the clock sees it. As when RAM shrinks, the page in the clock's last frame
  takes the place of one that leaves, so its turn may come sooner or later than it would have.
- Roots are counted: an object that's rooted twice has to be unrooted twice.
- A reference within one page gets no bookmark, since its target leaves and returns with that page.
- `collect_fully` and passes keep rule 3, by bringing a page back before they free what it points at.
- `report.compare` holds both heaps in memory at once. Both runs go to their end even if one fails,
  and if both do, the bookmarking one's failure is reported. A run that ends with a heap of the other
  marking is a panic, even if it ends by failing. One that replaces its heap with the same kind isn't.
- No answer or figure depends on the number of cores.
- A stale `Ref` is caught unless its cell was reused a multiple of 2^32 - 1 collections and passes later.
- A `Ref` from another heap isn't refused, and may read or overwrite an unrelated object.
