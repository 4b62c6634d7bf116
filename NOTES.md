# Notes

## Open questions about the spec
- **Is garbage on a swapped-out page ever freed?** The spec only describes routine collections, which
  can't free it. We added `collect_fully`, which reads swap and runs only when the caller asks.
- **What is "ordinary marking"?** We take it to be the same heap with no bookmarks, whose collections
  follow every reference from the roots. It still offers empty pages, so only the marking differs.
- **Should a warning start a collection, to make an empty page?** We say no, since any read could
  then free an object that the caller hasn't rooted yet. A page is empty once a collection has freed
  all that it held.

## Rules that must always hold
1. An object that I can reach from a root is never freed, and holds what I last wrote in it.
2. A routine collection never touches a swapped-out page.
3. Anything that a swapped-out page points at stays alive and in place until all the pages that
   bookmarked it have returned.
4. A page that holds objects is never given up while an empty one is available.
5. Garbage doesn't linger: a routine collection frees every resident object that neither a root nor
   a swapped-out page leads to, and a full one frees all that no root leads to.
6. The report counts every page fault, and gives both collectors the same work and the same memory.
