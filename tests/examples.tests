import wavemark { Counts, Handle, LinkedHeap, Wave }

test "a link shows from both of its ends, until it's removed" {
  var heap = LinkedHeap<Text>.new()
  ada = heap.add("Ada")
  census = heap.add("census")
  heap.link(ada, census)
  expect heap.targets(ada) == [census] and heap.holders(census) == [ada]
  expect heap.holders(ada).is_empty() and heap.targets(census).is_empty()
  expect heap.object_count() == 2 and heap.link_count() == 1

  expect not heap.unlink(census, ada)
  expect heap.unlink(ada, census)
  expect heap.targets(ada).is_empty() and heap.holders(census).is_empty()
}

test "a value can be changed in place" {
  var heap = LinkedHeap<Text>.new()
  ada = heap.add("Ada")
  if edit heap.get(ada) is some(name) { name.add(" Marsh") }
  expect heap.has(ada) and heap.get(ada) == "Ada Marsh"
}

test "a cycle that nothing in use reaches is freed, and leaves its source's holders" {
  var heap = LinkedHeap<Text>.new()
  ada = heap.add("Ada")
  ben = heap.add("Ben")
  home = heap.add("Ben's household")
  census = heap.add("census")
  for (holder, target) in [(ben, home), (home, ben), (ben, census), (ada, census)] {
    heap.link(holder, target)
  }

  expect heap.mark([ada], _ => :inward).marked == [ada, census]
  expect heap.object_count() == 4

  report = heap.collect([ada])
  expect report.freed == [ben, home]
  expect report.links_swept == 3 and report.links_examined() == 4
  expect heap.holders(census) == [ada] and heap.get(ben) is none
}

test "with nothing in use, everything is freed, and only once" {
  var heap = LinkedHeap<Int>.new()
  expect heap.collect([]).freed.is_empty()
  only = heap.add(1)
  heap.link(only, only)
  expect heap.collect([]).freed == [only]
  expect heap.collect([]).freed.is_empty()
  expect heap.object_count() == 0 and heap.link_count() == 0
}

test "a freed object's handle is refused, even when its slot has been reused" {
  var heap = LinkedHeap<Text>.new()
  gone = heap.add("Ada")
  heap.collect([])
  ben = heap.add("Ben")

  expect heap.link(gone, ben) fails :freed_object
  expect heap.link(ben, gone) fails :freed_object
  expect heap.unlink(ben, gone) fails :freed_object
  expect heap.targets(gone) fails :freed_object
  expect heap.holders(gone) fails :freed_object
  expect heap.mark([gone], _ => :outward) fails :freed_object
  expect heap.collect([gone]) fails :freed_object
  expect heap.get(ben) == "Ben" and heap.link_count() == 0
}

test "a handle in a value or in the caller's map keeps nothing alive" {
  var heap = LinkedHeap<Handle?>.new(), names = Map<Handle, Text>()
  a = heap.add(none)
  r = heap.add(a)
  names[a] = "A"
  report = heap.collect([r])
  expect report.freed == [a] and report.links_examined() == 0

  value = heap.get(r) else panic("it's in use")
  expect value == a and not heap.has(a) and heap.get(a) is none

  n = heap.add(none)
  expect names.has(a) and not names.has(n)
}

test "a collection reports each wave, and naming an object twice makes no difference" {
  var heap = LinkedHeap<Text>.new()
  (r, a, b, x) = (heap.add("R"), heap.add("A"), heap.add("B"), heap.add("X"))
  for (holder, target) in [(r, a), (r, b), (a, b), (x, x)] { heap.link(holder, target) }

  var twin = copy heap
  report = heap.collect([r, r])
  expect report.waves == [
    Wave {
      counts: Counts { frontier_links: 2, unmarked_links: 4 },
      direction: :outward,
      links_examined: 2,
      newly_marked: 2,
    },
    Wave {
      counts: Counts { frontier_links: 1, unmarked_links: 1 },
      direction: :outward,
      links_examined: 1,
      newly_marked: 0,
    },
  ]

  expect report.freed == [x] and report.links_swept == 1 and report.links_examined() == 4
  expect twin.collect([r]) == report
}

test "new objects take the lowest free slots, and a marking lists objects by slot" {
  var heap = LinkedHeap<Text>.new()
  (r, a, b, c, d) = (heap.add("R"), heap.add("A"), heap.add("B"), heap.add("C"), heap.add("D"))
  heap.collect([r, b, c, d])
  heap.collect([r, b, d])
  (x, y, z) = (heap.add("X"), heap.add("Y"), heap.add("Z"))
  expect heap.mark([z, y, x, d, b, r], wavemark.cheaper_direction).marked == [r, x, b, y, d, z]
  expect not heap.has(a) and heap.get(a) is none
}
