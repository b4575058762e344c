# Notes

## Open questions
None.

## Rules that must always hold
1. An object that I can reach from a record in use is never freed, and keeps its value and its links.
2. Every other object is freed, and its value is dropped by the call that frees it.
3. Either direction, or any mixture, marks exactly the same objects.
4. An object's holders are exactly the objects that link to it. So after a sweep, no survivor's list
   of holders mentions a freed object.
5. Each wave's direction is chosen from the true link counts on the frontier and among unmarked
   objects.
6. The report says truly how many links were examined, the sweep's included. A full collection's
   marking examines no more than ordinary marking on any heap, and a small part of that on a dense heap
   that's mostly alive. The small part needn't hold on every dense heap.
7. A freed object's handle never finds another object.
8. A call is refused only for a freed object's handle, or at a size limit, and then changes nothing.
9. A follow-up frees exactly the objects that a full collection would, whatever came before it.
10. A follow-up's report counts every link that it examined, and that's never more than twice the links
    that the heap held when it was called.
11. A trim frees nothing. Every object that's in the heap keeps its handle, its value and its links.
12. If nothing survives that was added between an import's start and the freeing of its last piece, a
    trimmed heap's memory doesn't depend on that import's size, beyond a few bytes for each surviving
    link. Objects that are added later keep only about their own room. In a worn heap, which the README
    describes, rule 7 comes first.

## Other rules
- After a follow-up, for as long as all that it had in use stays in use and nothing is added, linked or
  unlinked, later follow-ups examine no links, whichever other survivors come into use or leave it.
- If nothing was unlinked since the previous follow-up, and all that it had in use still is, a follow-up
  examines at most three times the links made since.
- Rearranging a few neighbors that have few holders, so that all are still reached, costs at most 1,000
  links, whatever the heap's size and the order of the edits. Many edits at one spot may cost more.
- None of those holds for a heap's first follow-up, or for the first after a full collection. A
  marking, a trim or a refused call doesn't change what the next follow-up frees or examines.
- A follow-up counts a link as examined each time that it reads which holder an object was reached from,
  even if it has just read that same link from the holder.
- On the parish archive, the README's 50 follow-ups average under 1% of the links, and under a tenth of
  a full collection's time. A parent in the parish before is linked both ways.
- A heap that never has a follow-up pays nothing for them. In one that does, `add`, `link` and `unlink`
  take a constant amount of extra work each. What it remembers grows with its objects and not with its
  edits, and adds at most a tenth to the parish archive's memory.
- A follow-up lists what it freed in the same order as a full collection.
- A follow-up's first frontier is all that it takes to be marked already. It has no wave while no link
  is on the frontier or points at an unmarked object. If it has to check old objects, it marks the new
  ones first and then marks again, and its report lists both runs of waves.
- A handle from another heap is the caller's mistake, and isn't refused.
- When the two link counts are equal, a wave goes outward.
- An outward wave ends early, between two objects, when the counts tip toward inward. The rest of its
  frontier passes to the next wave. That happens whoever chooses the directions.
- An inward wave accepts a holder that it has only just marked, so waves aren't distances from the roots.
- An object may link to itself, and may be named more than once among those in use.
- A heap has at most 2^32 slots for objects, and an object at most 2^32 targets and 2^32 holders. A slot
  that has had 2^31 - 1 objects is never used again.
- With nothing in use, a collection frees everything.
- Freed objects' slots are reused, the lowest first, and `add` takes constant time (amortized). Only a
  trim shrinks the table of slots. The links' memory is given back by a trim, or when a collection finds
  more than about half of it unused, whether the links were freed or unlinked. `unlink` itself gives none
  back.
- A trim is never refused, and its time is in proportion to the slots and links. If every object added
  since some moment has been freed, it gives back the room that they took, for objects, links and
  follow-ups. A chain of 10,000 comes back to under 4 MB, and its full collections to about their former
  time, however large the import was.
- An import that's collected in over a hundred pieces reuses its slots as often, and their counters can
  then leave 4 more bytes in each slot that a trim keeps. That doesn't grow with the import.
- A heap that's never trimmed pays nothing for trims.
