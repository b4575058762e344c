# wavemark
wavemark is a Stet package that keeps linked objects in a heap, and frees the ones that you can no longer
reach. It's for heaps such as a genealogy archive's, where people, households and sources are linked so
densely that an ordinary collector spends most of its time on objects that it has already found.

You add objects and link them. A link goes from a *holder* to a *target*. Now and then you tell the heap
which objects are *in use*. It marks every object that links lead to from those, frees the rest, and
reports how many links it examined. On a dense heap that's mostly alive, that's a small part of them.

## Getting started
Add the package to your project with `stet add PATH_TO_THIS_FOLDER local/wavemark`. Then put this in
src/main.stet, and run it with `stet run`.

```stet
import local/wavemark { LinkedHeap }

fn main() {
  var heap = LinkedHeap<Text>.new()
  ada = heap.add("Ada")
  ben = heap.add("Ben")
  census = heap.add("1881 census")
  heap.link(ada, census)
  heap.link(ben, census)

  // Only Ada is in use, so Ben is freed.
  report = heap.collect([ada])
  Console.print("freed {report.freed.size}, examined {report.links_examined()}")
  Console.print("Ben is there: {heap.has(ben)}")

  // A follow-up collects too. After the first, its cost follows what has changed.
  heap.follow_up([ada])
  heap.unlink(ada, census)
  Console.print("the census is freed: {heap.follow_up([ada]).freed == [census]}")

  // This gives back the room that Ben and the census took.
  heap.trim()
  Console.print("objects left: {heap.object_count()}")
}
```

It prints:

```text
freed 1, examined 2
Ben is there: false
the census is freed: true
objects left: 1
```

Only links keep an object alive, and a handle that's stored in a value doesn't. Use a handle only with the
heap that it came from. Another heap may take it for one of its own objects, and a collection would then
keep that object and free the ones that you meant to keep.

demo/main.stet is a larger example. To run it from this folder, use
`stet build demo/main.stet -o tmp/demo && tmp/demo`.

## Which call to use
**Use `collect` if you collect only now and then,** or if no record stays in use from one call to the next.
It's a full collection, which goes over the whole heap each time.

**Use `follow_up` if you collect after every batch of edits.** It frees just what `collect` would, but the
heap remembers what it found, so the cost follows what has changed since the last follow-up. The first one
goes over the whole heap. Give it only the records that will stay in use, since closing one of those can be
expensive. You can mix follow-ups with any other calls, but a full collection makes the heap forget.

**Use `trim` once a large import has been freed.** A heap has a *slot* for each object, and keeps the slots
of freed objects to use them again. A trim gives back all those after the last object that's still there.
It frees nothing and your handles stay good, but it's too slow to call after every collection.

`collect` and `follow_up` both mark in *waves*, and then *sweep* away the freed objects' links. The
*frontier* is the marked objects that no wave has dealt with yet. An *outward* wave follows the frontier's
links. Once the frontier holds more links than point at unmarked objects, an *inward* wave scans those
objects instead, and stops at each one's first marked holder.

| Call | What it does |
|-|-|
| `add(value)` | Adds an object, and returns its `Handle`. |
| `get(object)`, `has(object)` | Its value, which you can edit in place, and whether it's still there. |
| `link(holder, target)`, `unlink(holder, target)` | Adds or removes one link. A link that's made twice counts twice. `unlink` is slow if both objects have long lists (see below). |
| `targets(object)`, `holders(object)` | What it links to, and what links to it. |
| `object_count()`, `link_count()` | The heap's size. |
| `collect(in_use)` | Frees what can't be reached. Its report has `freed`, `waves`, `links_swept` and `links_examined()`, which counts the waves and the sweep. |
| `follow_up(in_use)` | Frees just what `collect` would. Its report also has `links_traced`, which are those that it read outside its waves and its sweep, and its `links_examined()` counts all three. |
| `collect_by(in_use, choose)` | A full collection like `collect`, but your function of each wave's `Counts` picks its direction. |
| `mark(in_use, choose)` | Marks without freeing. Pass `wavemark.cheaper_direction` for the usual rule, or `_ => :outward` for ordinary marking. |
| `trim()` | Gives back the room that the heap no longer needs. It frees nothing, and is never refused. |

Apart from `get` and `has`, a call fails with `:freed_object` if it's given a freed object.

## What's proved, and what's tested
These are proved of the code that you run, with its packing, batches and threads:
- A collection keeps just the objects that a path of links leads to from those in use, with their
  values and targets. It frees every other one, and its report lists each of those once.
- Either direction, or any mixture, marks just those objects.
- `holders` and `targets` report the same links, once for each. No object's holders ever mention a
  freed one.
- `add`, `link` and `unlink` add or remove just what you ask for, and leave the other values and links
  alone. `unlink` says truly whether there was a link, and `link_count` is right.
- Each wave's direction is chosen from two true counts: the links on the frontier, and the links to
  unmarked objects. `collect` and `follow_up` go inward just when the second is smaller.
- The figures that `collect` reports for its waves add up to no more than ordinary marking would
  examine, and `links_swept` is the number of links that it removed.
- Whatever came before it, a follow-up keeps and frees just what a full collection would, and its `freed`
  and `links_swept` are right. The figures that it reports add up to at most twice the heap's links.
- After a follow-up, later ones report no links examined, as long as all that it had in use stays in use.
  You may trim in between. Adding, linking or unlinking ends this, and so does any full collection.
- A trim leaves every object with its handle, its value and its links. It removes the free slots from
  the end, and stops only at an object, or at a slot that counts as having had over 2^30 of them.
- A freed object's slot holds no value, from the moment that it's freed.
- A freed object's handle finds nothing, whatever is added, freed or trimmed later.
- A call fails with `:freed_object` just when it's given a freed object, though `get` and `has` never
  fail. `add` fails just when there's no slot for it among 2^32. Otherwise only `link` fails, and only if
  one of its lists has 2^32 links. A call that fails changes nothing.

The claims are in wavemark.stet and proved.stet, apart from the one on values, which is on `Slots`, and
those on true counts, which are at `Marker.next_direction` and `Growth.next_direction`. vocabulary.stet
and core/lists.stet define their words.

The proofs stop here:
- They're about calls that return. That no call panics or runs forever is only tested. `stet add` shows
  162 guards that aren't proved, which are checked at run time, and 8 loops. Most guards are on indexes
  and on totals that could overflow.
- A few rules that the proofs rely on are checked on every call instead, and a breach would panic. Among
  them are that `add` takes a slot that's free, that a link fits in the bytes that it's packed into, and
  that the ranking has room for the way that a follow-up's search found.
- The proofs don't protect you from another heap's handle, which may be taken for one of this heap's own.
- They're checked for the types of value and the `choose` functions that this project uses. One of
  those reads its directions from any list, which covers every mixture.
- They rely on Stet's library, and on its promise that a parallel loop has a plain loop's result.

These are only tested:
- That a wave's `links_examined` and `newly_marked` are exactly what it did, and that a dense heap has
  few links examined. The tests recount them on generated heaps.
- That an outward wave ends as soon as the counts tip. That, the order of every list and every wave's
  figures are compared with the simple version in model/plain.stet, however the links are batched,
  packed and shared among threads. That version is proved to mark just what can be reached, provided
  that its holders mirror its targets.
- That a follow-up's figures count every link that it read. Small cases are counted by hand, and on
  generated histories its work is in proportion to its figures and the edits, and not to the heap's size.
- That rearranging a few neighbors is cheap, and how far the search goes. The edits, their order and the
  objects around them are generated.
- A follow-up's limit of three times the links made, and that it leaves every list in the same order as
  `collect` does. test/follow_up.stet checks the parish archive's links, time and memory.
- That a freed object's value is kept nowhere else, so that `collect`, `collect_by` and `follow_up` each
  give its memory back with no trim. test/values.stet checks what's really allocated.
- That a trim gives back the memory of the slots that it removes, and the spare room for links and
  follow-ups. On generated histories, a trimmed heap is the same size whatever it imported, and
  test/trim.stet checks what's really allocated after imports of millions.
- That a new object takes the first free slot, so that those added after an import was freed keep none of
  its room. The import's pieces, their order and the calls that free them are generated.
- That a trim leaves every list in its order, and that a follow-up straight after it gives the very
  report that it would have without it.
- That `link` does fail once a list is full, that freed slots are reused, and `object_count`. The limits
  are tried on heaps that are given small ones, since the real ones take too much memory.
- Time and memory. On generated heaps, marking's work is in proportion to the slots and the links
  examined, and a collection leaves no more than about half of the links' memory unused.
  test/large.stet collects an archive, a chain and a star of a million objects.

`stet test` runs parallel loops in order, so only the seven scripts in test/ use real threads.
test/same_answers.stet takes a heap of millions of links and the simple version through the same links,
unlinks, markings, collections, trims and reused slots, and compares every list and every report.
test/workload.stet checks the answers of bench/load.stet.

## What a collection and an edit cost
A wave goes inward only when that's sure to be cheaper. So `collect` never examines more links in
marking than ordinary marking would, and its sweep examines only the links that freed objects held.

The saving comes when one wave reaches most of what's left, as it does where links are spread widely.
There's little or none if objects only link to their neighbors, or if dense clusters are reached one
after another. Follow-ups are meant for such heaps. Choosing directions yourself can cost far more than
ordinary marking: `_ => :inward` may read every unmarked object's holders once for each step of a chain.

The table is for a made-up archive of a million people, with 1.4 million objects and 22 million links,
in 330 MB, on four cores. To repeat a row, run
`stet build bench/main.stet -o tmp/bench && tmp/bench 1000000 2`.

| Garbage | Ordinary marking | Switching | Switching, and the sweep |
|-:|-:|-:|-:|
| 0% | 22.0M links, 200 ms | 1.7M, 30 ms | 1.7M, 15 ms |
| 2% | 21.6M links, 180 ms | 2.4M, 40 ms | 2.9M, 25 ms |
| 10% | 19.8M links, 175 ms | 5.3M, 50 ms | 7.5M, 45 ms |
| 30% | 15.4M links, 160 ms | 11.8M, 85 ms | 18.4M, 90 ms |
| 50% | 11.0M links, 100 ms | 11.0M, 90 ms | 22.0M, 200 ms |

The gain shrinks as garbage grows, because an inward wave has to read all of a dead object's holders.
In the last row, half of the collection's time goes on giving memory back.
Ten times the archive takes a little over ten times the time and memory. The first two columns time
`mark`, which is slower than `collect` just after linking, as it has to look up the newest links in
their batch.

bench/load.stet builds such an archive, and then adds, unlinks, reads and collects for 50 rounds. That
takes 7.9 s and 460 MB, including the caller's own work, or 10 s on one core. bench/shapes.stet times
tiny and unusual heaps. Making, linking and collecting a heap of ten objects takes about 2 µs.

`unlink` searches the holder's targets or the target's holders, whichever are fewer, and its time is in
proportion to that list. So it's quick if either is short, as when one person stops citing a census. It's
slow in a heap where an object with very many targets links to one with very many holders, whether those
are different objects or the same link made again and again. Removing n such links can take time in
proportion to n². With 200,000 links each of A→B, D→C and A→C, removing the last 200,000 takes 12 to
17 s. A collection's sweep doesn't search, so freeing the holder has no such cost.

A collection also passes over a slot for each object that the heap had at its largest. So one that once
had ten million takes about 60 ms, however few are left, until you trim it.

A large heap uses up to four threads to store links, mark and sweep. They only work during your calls,
and every answer is the same on any number of cores. New links are stored 16,384 at a time, so most
calls of `link` are very quick and a few take about half a millisecond. Rarely, one takes tens of
milliseconds at this size, to repack the heap's links.

## What a follow-up costs
Counting its sweep, a follow-up examines:
- never more than twice the heap's links. That's the only limit on a heap's first follow-up, and on the
  first after a full collection;
- no links, as long as nothing is added, linked or unlinked and all that an earlier follow-up had in use
  stays in use, whichever other survivors you open or close;
- at most three times the links made since the last one, if nothing was unlinked and all that it had in
  use still is.

The table is for the same archive as 500 parishes of 2,000 people, where one person in twenty is linked
both ways with a parent in the parish before. Ten people stay in use. Each of 50 rounds removes 1,000 links
at random, files 500 linked people, abandons 500 linked drafts, and has 20 other people in use too. To
repeat the two columns, run `stet build bench/follow_up.stet -o tmp/follow_up`, and then
`tmp/follow_up collect 500 1` and `tmp/follow_up follow_up 500 1`.

| | `collect` | `follow_up` |
|-|-:|-:|
| The first call | 21.9M links, 110 ms | 21.9M, 150 ms |
| A round, on average | 22.2M links, 100 ms | 36,000 (0.16%), 0.6 ms |
| The round that examined most | 22.4M links, 110 ms | 37,000, 0.7 ms |
| Nothing has changed | 22.4M links, 110 ms | 0, under 0.1 ms |
| One of the ten is closed | 22.4M links, 110 ms | 20.9M, 270 ms |
| Ten other people are in use instead | 22.5M links, 110 ms | 45.0M, 650 ms |

What the heap remembers takes about 13 bytes for each slot, which adds 5% to this archive's memory.
`link` does no more work, and `add` and `unlink` do a constant amount more (amortized). A heap that has
never had a follow-up remembers nothing. A follow-up marks on one thread.

### When a link is removed
The heap remembers which holder each survivor was reached from, and that's the object's *support*. It also
ranks each object after its support, so that supports never go round in a circle. If an object loses the
link from its support, the follow-up searches for another way to it. Only if there's none nearby does it go
on to the objects that hung from that one.

So rearranging a few neighbors that have few holders is cheap, if all are still reached, whatever the
heap's size and the order of your edits. Putting up to three objects into a two-way chain of a million,
or shuffling up to five, costs about 12 links. test/rearranging.stet runs such cases.

The search has to find a way from an object that's in use, or that ranks before the one it's for. It has
three steps, and each has a limit:
1. It tries the object's own holders, and follows each one's supports back. It gives up on that after 128
   links in all.
2. It looks for a detour, through the holders' holders and so on, nearest first. It gives up after 512
   more links, and never reads a list of over 128 holders.
3. If it found a detour, it reads up to 128 more links to make room for it in the ranking.

A detour can go back a distance of 128. Going from an object to its support counts as 1. Going to all of its
holders also counts as 1 if the object is new or has lost its support too, since the way is likely to be
there. Otherwise it counts as the number of holders that the object has.

Looking for detours is rationed, so that a large part isn't slow to cut off. Each link that you removed and
each record that you closed pays for one look, and the objects that hung from it can only use what's left.
Once a look has failed, no other in that follow-up goes through the objects that it met.

### What's still expensive
These changes cost a lot, and can cost several times what `collect` does:
- Closing a record that much of the heap was reached from. Those are mostly the ones that were in use
  at the first follow-up.
- Removing a link that much of the heap was reached through, if the only other way there is far longer,
  or is among very many holders, so that the search gives up. In a chain, that can happen if you move
  an object over 60 places further along, or put in or reverse a run that long.
- Many edits at one spot, which use up the room in the ranking there. If you put 1,000 objects in turn
  just before the same one, seven of the follow-ups go over the whole chain, and each makes room again.
- Cutting off a large part. Its links are read several times before they're swept.
- Adding a large part, whether it's kept or not.

A follow-up's time also grows with the number of objects in use. And like a collection, it now and then
passes over the whole heap to give memory back.

## What a trim gives back
You can trim at any time. Besides the slots after the last object, it gives back the spare room for links
and follow-ups. A freed object's handle still finds nothing, and follow-ups keep their limits.

Once an import has been freed, you can go on adding objects before you trim. Each takes the first free
slot, so it keeps only its own room, however the import was freed.

Say that a chain of 10,000 records takes 0.5 MB, and is collected in 0.25 ms. After an abandoned import of
ten million, a trim takes 50 ms and brings both figures back. test/trim.stet runs that case. The memory
may take a second to show as returned to the system.

A trim gives back little when:
- The garbage hasn't been collected yet.
- An object survives that was added during the import, or later but before all of it was freed. Objects
  never move, so it keeps every slot before its own, at about 30 bytes each for Int values, and
  collections still pass over those. The freed objects' links are given back all the same, and a trim
  after that object has gone gives the rest.
- The freed objects were older than the survivors, or are scattered among them, for the same reason.
- The heap is worn, after about a billion collections. See below.

Its time is in proportion to the slots and links: 40 to 150 ms for the archive above. It copies what it
keeps, so it briefly needs more memory, and the next edits are slower while lists grow again. Two small
costs remain. A large import can leave each surviving link a few bytes wider. And a slot that has had
about 128 objects needs a wider counter, which can add 4 bytes to every slot, even to those made after
it's given back.

**After about a billion collections, trims can stop working for the whole heap.** So that old handles
stay dead, a slot that has had over 2^30 objects is never given back, and it keeps the slots before it.
And each slot that's made after a trim counts as having had as many as the most used one that was ever
given back. So once a nearly worn slot has gone, every new slot is nearly worn too. A few imports later,
they all keep their room for good: 45 MB for an import of a million, though one object is left. Answers
stay right, and the slots are still reused.

The only cure is a new heap. `add` each value that you want to keep, make the links again from
`targets`, and replace the handles that you hold, including any inside values. `mark` lists the objects
to move. A copy of a heap is just as worn. To put this off, collect after a batch of edits and not after
each one, since a slot has at most one object for each collection or follow-up.
