# Reviews

## 2027-01-09, after `trim` was added
**No bug found.**

Tried, from a separate project that added the package as a user would:
- 21,060 random histories of every call but `collect_by`, on real threads and with up to 5.3 million
  links, against a plain search written for this review. They had chains, hubs, self-links, repeated
  links and objects named twice among those in use. Every value, list, freed object and limit on links
  examined was right, nothing panicked, and each follow-up reported the same after a trim as without one.
- Abandoned imports of 1,000 and of ten million, in six shapes, freed by `collect` and by `follow_up`.
  After a trim the 10,000 records took 0.55 to 0.75 MB, and a full collection took about 0.5 ms or less.
- Chains of up to four million in both orders, a record in use that moves along a chain, and 100,000
  insertions at the head of a long list. None took long.
- Values that are optional, empty, unique, or heaps themselves, and copies of a heap.
- The README's example, the demo and two of its benchmarks, whose link counts match. The trim that it
  times at 50 ms took about 220 ms here.

For the owner to decide, since each could hurt a user:
1. **One `add` between the collection and the trim undoes the trim.** Take the ticket's case 3, but add
   one record and link it before trimming. The heap stays at 412 MB and a full collection at 165 ms, for
   as long as that record lives. Trimming first gives 0.55 MB and 0.26 ms. The ticket allows this and the
   README warns of it, but `trim` says nothing, and the only cure is to replace that record.
2. **A handle from another heap frees the wrong objects, with no error.** Make two heaps with 1,000
   objects each, the second a one-way chain. Collect the second with the first's last handle in use, and
   999 of its objects are freed. The README and NOTES.md call this the caller's mistake.
3. **`unlink` is slow when both lists are long.** Make n links A→B, n links D→C and n links A→C, and then
   remove the last n. That took 1.2 s for 50,000, 5.3 s for 100,000 and 20 s for 200,000. The comment on
   `unlink` says that it searches the shorter list, but the README doesn't. Few real heaps will do this.
4. **Nothing checks that a freed object's value is dropped.** It is today: collecting a hundred texts of
   1 MB gave the 100 MB back. But in a copy that never dropped them, the claims of core/slots.stet were
   still proved and all 88 tests passed. The scripts weren't run on that copy.
5. **The README's table calls `collect_by` "the same" just below `follow_up`.** It's a full collection,
   and makes the heap forget: on an unchanged two-way chain of 1,000, the next follow-up examined 1,996
   links, and not 0. The next commit corrects that row.
