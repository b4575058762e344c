# wavemark
A Stet package for heaps that are so densely linked that ordinary marking mostly revisits what it has
already found. It keeps links in both directions, and marks in waves from the objects in use. An
*outward* wave follows the frontier's links. Once the frontier holds more links than point at unmarked
objects, an *inward* wave scans those objects instead, and stops at each one's first marked holder.
Then it frees the rest, and reports the links that it examined.

Add it to your project with `stet add PATH_TO_THIS_FOLDER local/wavemark`.

```stet
import local/wavemark { LinkedHeap }

fn main() {
  var heap = LinkedHeap<Text>.new()
  ada = heap.add("Ada")
  ben = heap.add("Ben")
  census = heap.add("1881 census")
  heap.link(ada, census)
  heap.link(ben, census)

  report = heap.collect([ada])  // Only Ada is in use, so Ben is freed.
  Console.print("freed {report.freed.size}, examined {report.links_examined()}")  // freed 1, examined 2
  Console.print("{heap.holders(census) == [ada]}")  // true
}
```

demo/main.stet is a larger example that prints each wave: `stet build demo/main.stet -o tmp/demo && tmp/demo`.

| Call | What it does |
|-|-|
| `add(value)` | Adds an object, and returns its `Handle`. |
| `get(object)`, `has(object)` | Its value, which you can edit in place, and whether it's still there. |
| `link(holder, target)`, `unlink(holder, target)` | Adds or removes one link. A link that's made twice counts twice. |
| `targets(object)`, `holders(object)` | What it links to, and what links to it. |
| `object_count()`, `link_count()` | The heap's size. |
| `collect(in_use)` | Frees what can't be reached. Its report has `freed`, `waves`, `links_swept` and `links_examined()`, which counts the waves and the sweep. |
| `collect_by(in_use, choose)` | The same, but your function of each wave's `Counts` picks its direction. |
| `mark(in_use, choose)` | Marks without freeing. Pass `wavemark.cheaper_direction` for the usual rule, or `_ => :outward` for ordinary marking. |

Only links keep an object alive, and a handle that's stored in a value doesn't. Apart from `get` and
`has`, a call fails with `:freed_object` if it's given a freed object. Use a handle only with the heap
that it came from, since in another it may find some other object.

## What it costs
A wave goes inward only when that's sure to be cheaper. So `collect` never examines more links in
marking than ordinary marking would, and its sweep examines only the links that freed objects held.

These are for a made-up archive of a million people, with 1.4 million objects and 22 million links, in
330 MB, on four cores. To repeat a row: `stet build bench/main.stet -o tmp/bench && tmp/bench 1000000 2`.

| Garbage | Ordinary marking | Switching | Switching, and the sweep |
|-:|-:|-:|-:|
| 0% | 22.0M links, 200 ms | 1.7M, 30 ms | 1.7M, 15 ms |
| 2% | 21.6M links, 180 ms | 2.4M, 40 ms | 2.9M, 25 ms |
| 10% | 19.8M links, 175 ms | 5.3M, 50 ms | 7.5M, 45 ms |
| 30% | 15.4M links, 160 ms | 11.8M, 85 ms | 18.4M, 90 ms |
| 50% | 11.0M links, 100 ms | 11.0M, 90 ms | 22.0M, 115 ms |

The gain shrinks as garbage grows, because an inward wave has to read all of a dead object's holders.
Ten times the archive takes a little over ten times the time and memory. The first two columns time
`mark`, which is slower than `collect` just after linking, as it has to look up the newest links in
their batch.

bench/load.stet builds such an archive, and then adds, unlinks, reads and collects for 50 rounds. That
takes 7.9 s and 460 MB, including the caller's own work, or 10 s on one core. bench/shapes.stet times
tiny and unusual heaps. Making, linking and collecting a heap of ten objects takes about 2 µs.

A large heap uses up to four threads to store links, mark and sweep. They only work during your calls,
and every answer is the same on any number of cores. New links are stored 16,384 at a time, so most
calls of `link` are very quick and a few take about half a millisecond. Rarely, one takes tens of
milliseconds at this size, to repack the heap's links.

## What's proved, and what's tested
Proved:
- Given a wave's two link counts, the usual rule picks the direction with the smaller one. That the
  counts are true is only tested.
- In the table of objects, an added value is found by its handle, freeing one object leaves the other
  values alone, and a freed object's handle finds nothing, whatever is added or freed later.
- A `link`, `unlink` or `collect_by` that fails changes nothing. When they fail is only tested.

The last two are checked for the types of value, and the `choose` functions, that this project uses.

The marker, the links and the sweep are only tested, against plain versions on generated heaps:
- Either direction, or any mixture, marks just what can be reached. That's also tried on every graph of
  three objects.
- Survivors keep their values and links, everything else is freed, and no survivor's holders mention
  a freed object.
- Each wave's counts and links examined are right, and the two bounds under "What it costs" hold.
- The order of every list, and every wave's figures, are those of the simple version in
  model/plain.stet, however the links are batched, packed and shared among threads.

test/large.stet collects an archive, a chain and a star of a million objects, and test/workload.stet
checks the answers of bench/load.stet. Only those two run on real threads. Indexes and arithmetic that
aren't proved safe are checked at run time. The failures at 2^32 objects, or 2^32 links at one object,
take too much memory to test.
