# Notes

## Open questions
- SPEC.md says that the links examined "must be kept low", and gives no figure. We take it to mean a
  small part of what ordinary marking examines on a dense heap that's mostly alive, and a marking that
  examines no more than ordinary marking on any heap.
- Must that hold on every dense heap? Today it only does where one wave reaches most of what's left.
  With 200,000 living objects of 40 links each, marking examines 3% of the links if they're spread at
  random. It examines 52% if they're in two parishes that are reached one after the other, 90% with
  ten, and 98% if each object only links to its 2,000 nearest. Going inward sooner would read all the
  holders of the unreached parts in every wave, so doing better takes another method.
- SPEC.md doesn't say whether the sweep's links count as examined. We count them in a collection's
  total, and also report them by themselves.
- Should a handle from another heap be refused? Today it's taken for whichever object has its slot and
  generation, so `b.collect([handle_from_a])` can silently free everything that `b` was using. Refusing
  it needs an identity for each heap, from the caller or from a port, and a handle of over eight bytes.

## Rules that must always hold
1. An object that I can reach from a record in use is never freed, and keeps its value and its links.
2. Every other object is freed.
3. Either direction, or any mixture, marks exactly the same objects.
4. An object's holders are exactly the objects that link to it. So after a sweep, no survivor's list
   of holders mentions a freed object.
5. Each wave's direction is chosen from the true link counts on the frontier and among unmarked
   objects.
6. The report says truly how many links were examined, and on a dense heap that's few of them
   (see the open questions).
7. A freed object's handle never finds another object.
8. A call is refused only for a freed object's handle, or at a size limit, and then changes nothing.

## Other rules
- When the two link counts are equal, a wave goes outward.
- An outward wave ends early, between two objects, when the counts tip toward inward. The rest of its
  frontier passes to the next wave. That happens whoever chooses the directions.
- An inward wave accepts a holder that it has only just marked, so waves aren't distances from the roots.
- An object may link to itself, and may be named more than once among those in use.
- A heap has at most 2^32 slots for objects, and an object at most 2^32 targets and 2^32 holders. A slot
  that has had 2^31 - 1 objects is never used again.
- With nothing in use, a collection frees everything.
- Freed objects' slots are reused, but the table of slots never shrinks. The links' memory is given
  back when a collection finds more than about half of it unused, whether the links were freed or
  unlinked. `unlink` itself gives none back.
