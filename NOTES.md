# Notes

## Open questions
None.

## Rules that must always hold
1. An object that can be reached from a record in use is never freed, and keeps its value and its links.
   Every other object is freed, and its value is dropped by the call that frees it. That's so of a full
   collection, and of a follow-up whatever came before it.
2. Either direction, or any mixture, marks exactly the same objects.
3. An object's holders are exactly the objects that link to it. So after a sweep, no survivor's list
   of holders mentions a freed object.
4. Each wave's direction is chosen from the true link counts on the frontier and among unmarked
   objects.
5. A report counts every link that was examined, the sweep's included.
6. A full collection's marking examines no more than ordinary marking on any heap, and a small part of that
   on a dense heap that's mostly alive. The small part needn't hold on every dense heap. A follow-up never
   examines more than twice the links that the heap held when it was called.
7. A freed object's handle never finds another object.
8. A call is refused only for a freed object's handle, or at a size limit, and then changes nothing.
9. A trim frees nothing. Every object that's in the heap keeps its handle, its value and its links.
10. If nothing survives that was added between an import's start and the freeing of its last piece, a
    trimmed heap's memory doesn't depend on that import's size, beyond the few bytes for each link and slot
    that the README gives. Objects that are added later keep only about their own room. In a worn heap,
    which the README describes, rule 7 comes first.

## Other rules
- An object may link to itself, and may be named more than once among those in use.
- An outward wave ends early, between two objects, when the counts tip toward inward. The rest of its
  frontier passes to the next wave. That happens whoever chooses the directions.
- An inward wave accepts a holder that it has only just marked, so waves aren't distances from the roots.
- A follow-up lists what it freed in the same order as a full collection.
- A follow-up's first frontier is all that it takes to be marked already. It has no wave while no link
  is on the frontier or points at an unmarked object. If it has to check old objects, it marks the new
  ones first and then marks again, and its report lists both runs of waves.
- A follow-up counts a link as examined each time that it reads which holder an object was reached from,
  even if it has just read that same link from the holder.
- A marking, a trim or a refused call doesn't change what the next follow-up frees or examines.
- The rearrangements that the README calls cheap cost a follow-up at most 1,000 links, unless it's a heap's
  first or the first after a full collection.
- What a heap remembers for follow-ups grows with its objects, and not with its edits. On the README's
  parish archive it adds at most a tenth to the memory, and the 50 follow-ups average under 1% of the links
  and under a tenth of a full collection's time.
- `add` takes constant time (amortized). A slot that has had 2^31 - 1 objects is never used again.
- The links' memory is given back by a trim, or when a collection finds more than about half of it unused,
  whether the links were freed or unlinked. `unlink` itself gives none back.
- Once an import has been freed and trimmed, a chain of 10,000 is back under 4 MB, and its full collections
  take about their former time, however large the import was.
