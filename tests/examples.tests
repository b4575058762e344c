import wavemark { LinkedHeap }

test "a link shows from both of its ends, until it's removed" {
  var heap = LinkedHeap<Text>.new()
  ada = heap.add("Ada")
  census = heap.add("census")
  heap.link(ada, census)
  expect heap.targets(ada) == [census] and heap.holders(census) == [ada]
  expect heap.holders(ada).is_empty() and heap.targets(census).is_empty()
  expect heap.object_count() == 2 and heap.link_count() == 1

  expect not heap.unlink(census, ada)
  expect heap.unlink(ada, census)
  expect heap.targets(ada).is_empty() and heap.holders(census).is_empty()
}

test "a value can be changed in place" {
  var heap = LinkedHeap<Text>.new()
  ada = heap.add("Ada")
  if edit heap.get(ada) is some(name) { name.add(" Marsh") }
  expect heap.has(ada) and heap.get(ada) == "Ada Marsh"
}

test "a cycle that nothing in use reaches is freed, and leaves its source's holders" {
  var heap = LinkedHeap<Text>.new()
  ada = heap.add("Ada")
  ben = heap.add("Ben")
  home = heap.add("Ben's household")
  census = heap.add("census")
  for (holder, target) in [(ben, home), (home, ben), (ben, census), (ada, census)] {
    heap.link(holder, target)
  }

  expect heap.mark([ada], _ => :inward).marked == [ada, census]
  expect heap.object_count() == 4

  report = heap.collect([ada])
  expect report.freed == [ben, home]
  expect report.links_swept == 3 and report.links_examined() == 4
  expect heap.holders(census) == [ada] and heap.get(ben) is none
}

test "with nothing in use, everything is freed, and only once" {
  var heap = LinkedHeap<Int>.new()
  expect heap.collect([]).freed.is_empty()
  only = heap.add(1)
  heap.link(only, only)
  expect heap.collect([]).freed == [only]
  expect heap.collect([]).freed.is_empty()
  expect heap.object_count() == 0 and heap.link_count() == 0
}

test "a freed object's handle is refused, even when its slot has been reused" {
  var heap = LinkedHeap<Text>.new()
  gone = heap.add("Ada")
  heap.collect([])
  ben = heap.add("Ben")

  expect heap.link(gone, ben) fails :freed_object
  expect heap.link(ben, gone) fails :freed_object
  expect heap.unlink(ben, gone) fails :freed_object
  expect heap.targets(gone) fails :freed_object
  expect heap.holders(gone) fails :freed_object
  expect heap.mark([gone], _ => :outward) fails :freed_object
  expect heap.collect([gone]) fails :freed_object
  expect heap.get(ben) == "Ben" and heap.link_count() == 0
}
