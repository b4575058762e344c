// Times uses that are unlike the main load, so that tuning for that one doesn't spoil the others.
import random
import wavemark { Handle, LinkedHeap }
import ../support/choice { any_of }
import ../support/linking { link_along, link_both_ways }

type Shape = tiny | random_order | interleaved | mark_between | chain | star | shrinking

fn main() -> u8 {
  shape = read_arguments() else {
    Log.line("usage: shapes {Shape.all.map(shape => shape.name).join("|")}")
    return 2
  }

  start = Clock.monotonic()
  answer = match shape {
    :tiny => tiny_heaps()
    :random_order => random_order()
    :interleaved => interleaved()
    :mark_between => mark_between()
    :chain => chain()
    :star => star()
    :shrinking => shrinking()
  }

  Log.line("{(Clock.monotonic() - start).ms()} ms")
  Console.print("{answer}")
  0
}

fn read_arguments() -> Shape? {
  [name] = Env.args() else return none
  Shape.from_name(try name.utf8())
}

type Sample { heap: LinkedHeap<Int>, objects: List<Handle>, rng: random.Rng = random.new(1) }

fn Sample.new(objects: Int, random_links: Int) -> Sample {
  var heap = LinkedHeap<Int>.new()
  handles = List.filled_by(objects, serial => heap.add(serial))
  var sample = Sample { heap, objects: handles }
  sample.link_at_random(random_links)
  sample
}

fn Sample.any(edit self) -> Handle { any_of(@objects, edit @rng) }

fn Sample.link_at_random(edit self, count: Int) {
  for _ in 0..count {
    (holder, target) = (@any(), @any())
    @heap.link(holder, target)
  }
}

fn Sample.collect(edit self, in_use: Int) -> Int {
  @heap.collect(@objects[..in_use]).links_examined()
}

fn tiny_heaps() -> Int {
  var total = 0
  for _ in 0..200_000 {
    var sample = Sample(10, 20)
    total += sample.collect(1)
  }

  total
}

// All of the lists grow together, and none is ever in the cache.
fn random_order() -> Int {
  var sample = Sample(1_000_000, 20_000_000)
  sample.collect(300)
}

// Each link is looked for first, and every fourth is followed by an unlink.
fn interleaved() -> Int {
  var sample = Sample(200_000, 0)
  for step in 0..2_000_000 {
    (holder, target) = (sample.any(), sample.any())
    held = sample.heap.targets(holder)
    if not held.has(target) { sample.heap.link(holder, target) }
    if step % 4 == 0 and held.first() is some(first) { sample.heap.unlink(holder, first) }
  }

  sample.collect(300)
}

fn mark_between() -> Int {
  var sample = Sample(200_000, 2_000_000), total = 0
  for _ in 0..50 {
    sample.link_at_random(5000)
    total += sample.heap.mark(sample.objects[..3], wavemark.cheaper_direction).links_examined()
  }

  total
}

// Each wave marks one object.
fn chain() -> Int {
  var sample = Sample(3_000_000, 0)
  link_along(edit sample.heap, sample.objects, :one_way)
  sample.collect(1)
}

// One object holds all the others, and all hold it. Then half of them lose their link from it.
fn star() -> Int {
  var sample = Sample(3_000_000, 0)
  center = sample.objects[0]
  for object in sample.objects { link_both_ways(edit sample.heap, center, object) }

  for at in 1..sample.objects.size by 2 { sample.heap.unlink(center, sample.objects[at]) }
  sample.collect(1)
}

// The heap is emptied and refilled, each time with fewer objects that have longer lists.
fn shrinking() -> Int {
  var sample = Sample(0, 0), total = 0
  for objects in [1_000_000, 250_000, 60_000, 15_000, 4000] {
    sample.objects = List.filled_by(objects, serial => sample.heap.add(serial))
    sample.link_at_random(4_000_000)
    total += sample.collect(0)
  }

  total
}
