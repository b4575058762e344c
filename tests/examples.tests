import wavemark { LinkedHeap }

test "a link shows from both of its ends, until it's removed" {
  var heap = LinkedHeap<Text>.new()
  ada = heap.add("Ada")
  census = heap.add("census")
  heap.link(ada, census)
  expect heap.targets(ada) == [census] and heap.holders(census) == [ada]
  expect heap.holders(ada).is_empty() and heap.targets(census).is_empty()
  expect heap.object_count() == 2 and heap.link_count() == 1

  expect not heap.unlink(census, ada)
  expect heap.unlink(ada, census)
  expect heap.targets(ada).is_empty() and heap.holders(census).is_empty()
}

test "a value can be changed in place" {
  var heap = LinkedHeap<Text>.new()
  ada = heap.add("Ada")
  if edit heap.get(ada) is some(name) { name.add(" Marsh") }
  expect heap.has(ada) and heap.get(ada) == "Ada Marsh"
}
