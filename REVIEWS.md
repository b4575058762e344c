# Reviews

## 2027-01-09, after `trim` was added
**No bug found.**

Tried, from a separate project that added the package as a user would:
- 21,060 random histories of every call but `collect_by`, on real threads and with up to 5.3 million
  links, against a plain search written for this review. They had chains, hubs, self-links, repeated
  links and objects named twice among those in use. Every value, list, freed object and limit on links
  examined was right, nothing panicked, and each follow-up reported the same after a trim as without one.
- Abandoned imports of 1,000 and of ten million, in six shapes, freed by `collect` and by `follow_up`.
  After a trim the 10,000 records took 0.55 to 0.75 MB, and a full collection took about 0.5 ms or less.
- Chains of up to four million in both orders, a record in use that moves along a chain, and 100,000
  insertions at the head of a long list. None took long.
- Values that are optional, empty, unique, or heaps themselves, and copies of a heap.
- The README's example, the demo and two of its benchmarks, whose link counts match. The trim that it
  times at 50 ms took about 220 ms here.

For the owner to decide, since each could hurt a user:
1. **One `add` between the collection and the trim undoes the trim.** Take the ticket's case 3, but add
   one record and link it before trimming. The heap stays at 412 MB and a full collection at 165 ms, for
   as long as that record lives. Trimming first gives 0.55 MB and 0.26 ms. The ticket allows this and the
   README warns of it, but `trim` says nothing, and the only cure is to replace that record.
2. **A handle from another heap frees the wrong objects, with no error.** Make two heaps with 1,000
   objects each, the second a one-way chain. Collect the second with the first's last handle in use, and
   999 of its objects are freed. The README and NOTES.md call this the caller's mistake.
3. **`unlink` is slow when both lists are long.** Make n links A→B, n links D→C and n links A→C, and then
   remove the last n. That took 1.2 s for 50,000, 5.3 s for 100,000 and 20 s for 200,000. The comment on
   `unlink` says that it searches the shorter list, but the README doesn't. Few real heaps will do this.
4. **Nothing checks that a freed object's value is dropped.** It is today: collecting a hundred texts of
   1 MB gave the 100 MB back. But in a copy that never dropped them, the claims of core/slots.stet were
   still proved and all 88 tests passed. The scripts weren't run on that copy.
5. **The README's table calls `collect_by` "the same" just below `follow_up`.** It's a full collection,
   and makes the heap forget: on an unchanged two-way chain of 1,000, the next follow-up examined 1,996
   links, and not 0. The next commit corrects that row.

## 2027-01-09, a second look
**One bug, in what a follow-up costs.** No wrong answer, lost data or panic was found.

### Bug: putting one object into a two-way chain can make a follow-up go over the whole heap twice
Input:
1. Add objects 1 to 1,000,000, each linked to the next both ways. Run a follow-up with only 1 in use.
2. Add N. Unlink 11→12 and 12→11. Link N→12, 12→N, N→11 and 11→N, in that order.
3. Run a follow-up with only 1 in use.

The right answer is to free nothing and examine a handful of links. The README says that a follow-up's
cost follows what has changed, that an object whose link is removed looks for another holder, and that
"only if it finds none nearby" does the follow-up go on to what hung from it. Here 12 has two holders, and
the other way to it is two links long. The follow-up ticket asked for a list of the changes that still
cost a lot, and this is none of those in the README's list.

It freed nothing, but examined **3,999,998 links** of the heap's 2,000,000, in 112 ms. `collect` takes
50 ms. If N is linked with 11 first and then with 12, which makes the same links, it examines **5**, in
0.01 ms. Nothing tells a user that the order matters. The limit of twice the links does hold.

Other inputs that show it:
- 1,000 such insertions at random places, each with a follow-up, took 45 s. They took 3 ms in the other
  order, and 37 s with `collect`.
- Take bench/parishes.stet's 500 parishes, add an index that's linked both ways with one person, and run
  a follow-up with only the index in use. Put a new household between the two. If it's linked with the
  person first, the next follow-up examines 43,959,243 links in 650 ms. With the index first, it's 25.
- It needs no new object and no two-way link. In a one-way chain of 1,000,000, after a follow-up, swap two
  neighbors, so that 1→2→3→4 becomes 1→3→2→4. The next one examines 1,999,998 links of 999,999.

### For the owner to decide
**A worn slot spoils later trims too, and not just its own room.** This is NOTES.md's open question, tried
at its real size. With one object in use, add another and collect it, 2^30 - 2 times, which took about
three minutes. Trim. Then import a million objects, collect and trim, five times over. The first two came
back to 2 KB, but the other three left 45 MB for that one object, in slots that had been used only a few
times each. NOTES.md's rule allows that. The README only says that the worn slot stays, as a survivor would.

### Tried, and found right
All from a separate project that added the package as a user would:
- 14,444 random histories with `collect_by`, `mark` and follow-ups, half of them with trims, against a plain
  search. They had up to 7.7 million links, and `choose` functions that were random, contrary or had state.
  Twenty large ones gave the same lists and figures on one, two, three and four cores.
- The version from before `trim`, against today's. Untrimmed histories gave the same lists and figures, the
  seven shapes and bench/load.stet took about the same time, and the latter took the same memory.
- Memory as the system sees it. Three seconds after a trim, the process was back to about 3 MB, after an
  import of a hundred million and after 300 imports in a row. Trimming the README's archive took it from
  316 MB to 250 MB, by way of 393 MB.
- One heap of 134 million objects, with 268 million holders in one list, collected and trimmed.
- The parish archive with twelve other seeds, and for 3,000 rounds. No round examined over 38,000 links.
- One heap marked from several threads at once, and separate heaps collected inside a parallel loop.
- A user's `stet release`, with handles in its values and a `choose` that prints. Handles as a Map's keys.
