// What some common changes cost, in a heap that has much that they don't touch.
import wavemark { Handle, LinkedHeap }

fn add_chain(edit heap: LinkedHeap<Int>, size: Int) -> List<Handle> {
  chain = List.filled_by(size, serial => heap.add(serial))
  for at in 1..size { heap.link(chain[at - 1], chain[at]) }
  chain
}

test "cutting off the end of a chain costs only that end" {
  var heap = LinkedHeap<Int>.new()
  chain = add_chain(edit heap, 1000)
  heap.follow_up([chain[0]])
  heap.unlink(chain[989], chain[990])
  report = heap.follow_up([chain[0]])
  expect report.freed == chain[990..] and report.waves.size <= 1

  // Each of its links is read from its holder, as its target's support, and by the sweep.
  expect report.links_traced == 18 and report.links_swept == 9
}

test "moving what's in use along a chain costs only what's left behind" {
  var heap = LinkedHeap<Int>.new()
  chain = add_chain(edit heap, 1000)
  heap.follow_up([chain[0]])
  for at in 1..10 {
    report = heap.follow_up([chain[at]])
    expect report.freed == [chain[at - 1]] and report.links_examined() == 3
  }
}

test "a record that was open when a follow-up started over isn't relied on" {
  var heap = LinkedHeap<Int>.new()
  chain = add_chain(edit heap, 1000)
  (kept, passing) = (heap.add(0), heap.add(0))
  heap.link(passing, chain[0])
  heap.follow_up([kept, passing])

  heap.link(kept, chain[1])
  heap.unlink(passing, chain[0])
  report = heap.follow_up([chain[900], kept])
  expect report.freed == [chain[0], passing] and report.links_examined() > 1000
  expect heap.follow_up([kept]).links_examined() == 0
}
