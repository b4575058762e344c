// Runs follow-ups on heaps of a million objects, with real batches and threads.
import random
import wavemark { Handle, LinkedHeap }
import ../bench/parishes { Parishes }
import ../support/choice { any_of }
import ../support/insist { insist }
import ../support/linking { add_chain, add_objects }
import ../support/measure { allocated, memory_of }

const size = 1_000_000

fn main() {
  long_chain()
  parish_rounds()
  crumbling_heap()
}

fn long_chain() {
  var heap = LinkedHeap<Int>.new()
  chain = add_chain(edit heap, size, :one_way)
  heap.follow_up([chain[0]])

  (m, n) = (heap.add(0), heap.add(0))
  heap.link(chain[size - 1], n)
  heap.link(m, n)
  added = heap.follow_up([chain[0]])
  insist(added.freed == [m] and added.links_examined() <= 6, "new objects cost only their links")

  heap.unlink(chain[499_999], chain[500_000])
  link_count = heap.link_count()
  cut = heap.follow_up([chain[0]])
  insist(cut.freed.size == 500_001 and cut.links_swept == 500_000, "half of the chain is freed")
  insist(cut.links_examined() <= 2 * link_count, "at most twice the links are examined")
}

// Two copies of the archive get the same edits. One has follow-ups, and the other full collections.
fn parish_rounds() {
  var archive = Parishes(500, 1), twin = Parishes(500, 1)
  both = allocated()
  archive.heap.follow_up(archive.kept)
  var examined = 0, links = 0, time = 0s, full_time = 0s
  for _ in 0..50 {
    in_use = archive.edit_round()
    insist(twin.edit_round() == in_use, "the two are edited alike")
    links += archive.heap.link_count()

    start = Clock.monotonic()
    report = archive.heap.follow_up(in_use)
    middle = Clock.monotonic()
    full = twin.heap.collect(in_use)
    time += middle - start
    full_time += Clock.monotonic() - middle

    insist(report.freed == full.freed, "a follow-up frees what a full collection does")
    examined += report.links_examined()
  }

  insist(examined * 100 < links, "follow-ups examine under 1% of the links")
  insist(time * 10 < full_time, "follow-ups take under a tenth of the time")
  insist(memory_of(archive.heap) * 10 <= memory_of(twin.heap) * 11, "they add at most a tenth")

  // That leaves out the spare room in lists. This doesn't, and it also counts what the rounds
  // added.
  insist((allocated() - both) * 10 <= both / 2, "they allocate at most a tenth more")
  insist(archive.heap.link_count() == twin.heap.link_count(), "the two end alike")
}

// A deep and sparse heap, in which a removed link often frees old objects.
fn crumbling_heap() {
  var heap = LinkedHeap<Int>.new(), rng = random.new(1)
  var alive = add_objects(edit heap, size)
  for at in 1..size {
    nearby = alive[max(at - 300, 0)..at]
    heap.link(any_of(nearby, edit rng), alive[at])
    heap.link(alive[at], any_of(nearby, edit rng))
  }

  var in_use = copy alive[..3]
  for round in 0..20 {
    var full = copy heap
    (expected, link_count) = (full.collect(in_use), heap.link_count())
    report = heap.follow_up(in_use)
    insist(report.freed == expected.freed, "a follow-up frees what a full collection does")
    insist(report.links_examined() <= 2 * link_count, "at most twice the links are examined")
    alive.retain(object => heap.has(object))
    insist(alive.all(object => heap.holders(object) == full.holders(object)), "holders agree")

    for _ in 0..1 << (round % 12) { move_link(edit heap, edit rng, alive) }
    in_use[rng.below(in_use.size)] = any_of(alive, edit rng)
  }
}

// Removes a link, and makes another by way of a new object.
fn move_link(edit heap: LinkedHeap<Int>, edit rng: random.Rng, alive: [Handle]) {
  holder = any_of(alive, edit rng)
  if rng.choice(heap.targets(holder)) is some(target) { heap.unlink(holder, target) }

  between = heap.add(0)
  heap.link(holder, between)
  heap.link(between, any_of(alive, edit rng))
}
