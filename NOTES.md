# Notes

There are no open questions about the spec.

## Rules that must always hold
1. An object that I can reach from a root is never freed or declared gone, and holds what I last
   wrote in it, whatever I do between steps.
2. A routine collection never touches a swapped-out page.
3. Anything that a swapped-out page points at stays alive and in place until all the pages that
   bookmarked it have returned. So a pass or a full collection brings a page back before it frees what
   that points at. Until then, garbage that's been declared gone keeps its cell and counts as an object.
4. A page that holds objects is never given up while an empty one is available, even by shelving.
5. Garbage doesn't linger: a routine collection frees every resident object that neither a root nor
   a swapped-out page leads to, and a full one frees all that no root leads to. When a pass ends, all
   that was garbage at its start has been freed, unless the program has rooted or linked to some of it
   since, and the pages that it emptied have left swap.
6. An object that the heap says is there is whole, with all that it leads to, and may be rooted or
   linked at any point in a pass. One that's been declared gone never comes back.
7. A step never causes more page faults than its budget, and a pass takes at most one for each object
   and one for each page that the heap had at its start.
8. The time of a pass or a full collection follows the pages that the heap holds now, in swap and in
   RAM, empty or not, and not the size that it once had. Pages that have gone are paid for once as
   they're set aside, and once more if they're reused. However finely a pass is cut, its time stays
   within a few times a full collection's, provided that no routine collection runs between its steps.
9. When shelving returns, no page of that object is in RAM. It has read no swapped page, freed no
   object and changed nothing that I wrote. Checking a `Ref`'s stamp isn't a read of swap.
10. An object that's refused takes no room and moves no page. If it could never fit, even in a new heap
    with the same limit, asking for it changes nothing that the heap later does.
11. The report counts every page fault, and gives both collectors the same work and the same memory.
    Each of its columns comes from a heap of the kind that heads it.
12. Routine collections keep to README.md's figures for memory, which include a small extra, however
    many have run and however the references have moved.

## Other rules that a user would notice
- Ordinary marking still offers empty pages.
- A warning starts no collection and takes no step. A page is empty once all that it held is freed.
- Mapping a blank page isn't a fault, and an offered page isn't written to swap.
- Allocation grows the heap sooner than read swap, so if a page leaves between one small object and the
  next, each gets a page of its own. At `heap_pages`, it uses the room on swapped pages. A large
  object's parts do so up to three pages sooner, to leave room for the rest of it.
- What's in swap never decides whether an object is refused. But a page holds cells of one size, so a
  refusal can come while other sizes still have room. In a heap that's over three quarters live, it can
  also come before a collection is due.
- A refusal keeps a collection due until the next one, which no step changes. It keeps a pass due,
  whenever swap isn't empty, until the next pass or full collection begins.
- The step that ends a pass doesn't start the next, whatever is left of its budget.
- A pass that a full collection cancels isn't counted, though its faults are.
- Shelving uses no page, as the clock sees it. As when RAM shrinks, the page in the clock's last frame
  takes the place of one that leaves, so its turn may come sooner or later than it would have.
- `report.compare` holds both heaps in memory at once. Both runs go to their end even if one fails,
  and if both do, the bookmarking one's failure is reported. A run may replace its heap with one of the
  same kind, but ending with the other kind is a panic even if the run ends by failing.
- No answer or figure depends on the number of cores.
- A stale `Ref` is caught unless its cell was reused a multiple of 2^32 - 1 collections and passes later.
