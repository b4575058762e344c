// The real limits take too much memory to reach, so these heaps have small ones.
import random

fn small_heap(slots: u8, batch_size: u8, longest_list: u8) -> LinkedHeap<Int> {
  LinkedHeap { objects: Slots<Int>.new(slots), links: Graph(batch_size, longest_list - 1) }
}

test "an object is refused just while every slot is taken" {
  var heap = small_heap(3, 1, 10)
  objects = List.filled_by(3, serial => heap.add(serial))
  expect heap.add(3) fails :too_many_objects
  expect heap.object_count() == 3 and objects.map(object => heap.get(object) else -1) == [0, 1, 2]

  heap.collect(objects[1..])
  newest = heap.add(4)
  expect heap.add(5) fails :too_many_objects
  expect heap.get(newest) == 4 and not heap.has(objects[0])
}

test "a link is refused just while one of its lists is full, even if links were being batched" {
  // Batching starts at 16 batches' worth of links, and has to stop before a list can overflow.
  (batch_size, longest) = (each(u8(1), 4, 7), each(u8(120), 121, 122, 123, 124, 125, 126))
  var heap = small_heap(3, batch_size, longest)
  (ada, ben, census) = (heap.add(0), heap.add(1), heap.add(2))
  for _ in 0..longest { heap.link(ada, census) }
  expect heap.link(ada, ben) fails :too_many_links
  expect heap.link(ben, census) fails :too_many_links
  expect heap.targets(ben).is_empty() and heap.holders(ben).is_empty()

  // The limit is on each list by itself.
  heap.link(census, ada)
  expect heap.unlink(ada, census)
  heap.link(ben, census)
  heap.link(ada, ben)
  expect heap.link(ada, ada) fails :too_many_links
  expect heap.link_count() == Int(longest) + 2 and heap.holders(census).size == longest
}

test "links are refused as a plain count says, however the lists grow and shrink" (seed: u64) {
  var rng = random.new(seed), heap = small_heap(4, u8(1 + rng.below(4)), 40)
  var links = List<(Handle, Handle)>()
  objects = List.filled_by(4, serial => heap.add(serial))
  for _ in 0..300 {
    (holder, target) = (objects[rng.below(4)], objects[rng.below(4)])
    held = links.count(link => link.0 == holder)
    holding = links.count(link => link.1 == target)
    if rng.chance(0.15) and links.find((holder, target)) is some(at) {
      expect heap.unlink(holder, target)
      links.remove(at)
    } else if held == 40 or holding == 40 {
      expect heap.link(holder, target) fails :too_many_links
    } else {
      heap.link(holder, target)
      links.push((holder, target))
    }

    expect heap.link_count() == links.size
  }
}
