// What some common changes cost, in a heap that has much that they don't touch.
import wavemark { LinkedHeap }
import ../support/linking { add_chain, link_along, link_both_ways }

test "cutting off the end of a chain costs only that end" {
  var heap = LinkedHeap<Int>.new()
  chain = add_chain(edit heap, 1000, :one_way)
  heap.follow_up([chain[0]])
  heap.unlink(chain[989], chain[990])
  report = heap.follow_up([chain[0]])
  expect report.freed == chain[990..] and report.waves.size <= 1

  // Each of its links is read from its holder, as a support, from its target, and by the sweep.
  expect report.links_traced == 27 and report.links_swept == 9
}

test "moving what's in use along a chain costs only what's left behind" {
  var heap = LinkedHeap<Int>.new()
  chain = add_chain(edit heap, 1000, :one_way)
  heap.follow_up([chain[0]])
  for at in 1..10 {
    report = heap.follow_up([chain[at]])
    expect report.freed == [chain[at - 1]] and report.links_examined() == 3
  }
}

test "a record that was open when a follow-up started over isn't relied on" {
  var heap = LinkedHeap<Int>.new()
  chain = add_chain(edit heap, 1000, :one_way)
  detour = add_chain(edit heap, 200, :one_way)
  heap.link(detour[199], chain[1])
  heap.follow_up([chain[0], detour[0]])

  // The detour is too long for the search to find.
  report = heap.follow_up([chain[900], detour[0]])
  expect report.freed == [chain[0]] and report.links_traced > 1000
  expect heap.follow_up([detour[0]]).links_examined() == 0
}

test "an object whose link is removed keeps all that it holds, if it has another holder nearby" {
  var heap = LinkedHeap<Int>.new()
  chain = add_chain(edit heap, 1000, :one_way)
  detour = add_chain(edit heap, each(1, 2, 50), :one_way)
  heap.link(chain[10], detour[0])
  heap.link(detour[detour.size - 1], chain[11])
  heap.follow_up([chain[0]])

  // It reads its one holder, and then goes back along the detour.
  heap.unlink(chain[10], chain[11])
  report = heap.follow_up([chain[0]])
  expect report.freed.is_empty() and report.links_examined() == 1 + detour.size

  heap.unlink(chain[10], detour[0])
  expect heap.follow_up([chain[0]]).freed == chain[11..] + detour
}

test "moving what's in use along a chain that's linked both ways costs one step" {
  var heap = LinkedHeap<Int>.new()
  chain = add_chain(edit heap, 1000, :one_way)
  link_along(edit heap, chain.reversed(), :one_way)
  heap.follow_up([chain[500]])
  for at in 501..510 {
    report = heap.follow_up([chain[at]])
    expect report.freed.is_empty() and report.links_examined() < 200
  }
}

test "a source that everyone cites doesn't go through its holders" {
  var heap = LinkedHeap<Int>.new()
  (chain, census) = (add_chain(edit heap, 5000, :one_way), heap.add(0))
  for person in chain { heap.link(person, census) }
  heap.follow_up([chain[0]])
  for person in chain[..10] {
    heap.unlink(person, census)
    report = heap.follow_up([chain[0]])
    expect report.freed.is_empty() and report.links_examined() <= 129
  }
}

test "putting a new object into the middle of a chain, or at its head, costs a few links" {
  var heap = LinkedHeap<Int>.new()
  chain = add_chain(edit heap, 1000, :one_way)
  heap.follow_up([chain[0]])

  middle = heap.add(0)
  heap.unlink(chain[10], chain[11])
  heap.link(chain[10], middle)
  heap.link(middle, chain[11])
  spliced = heap.follow_up([chain[0]])
  expect spliced.freed.is_empty() and spliced.links_examined() == 3

  head = add_chain(edit heap, 2, :one_way)
  heap.link(head[1], chain[0])
  extended = heap.follow_up([head[0]])
  expect extended.freed.is_empty() and extended.links_examined() == 4
}

test "a new object in a two-way chain costs a few links, even if it's linked backward first" {
  var heap = LinkedHeap<Int>.new()
  chain = add_chain(edit heap, 1000, :one_way)
  link_along(edit heap, chain.reversed(), :one_way)
  heap.follow_up([chain[0]])

  new = heap.add(0)
  heap.unlink(chain[10], chain[11])
  heap.unlink(chain[11], chain[10])
  for neighbor in [chain[11], chain[10]] { link_both_ways(edit heap, new, neighbor) }

  report = heap.follow_up([chain[0]])
  expect report.freed.is_empty() and report.links_examined() <= 20
}

test "swapping two neighbors costs a few links" {
  var heap = LinkedHeap<Int>.new()
  chain = add_chain(edit heap, 1000, :one_way)
  heap.follow_up([chain[0]])

  for at in 1..4 { heap.unlink(chain[at - 1], chain[at]) }
  for (from, to) in [(0, 2), (2, 1), (1, 3)] { heap.link(chain[from], chain[to]) }
  report = heap.follow_up([chain[0]])
  expect report.freed.is_empty() and report.links_examined() <= 20

  heap.unlink(chain[0], chain[2])
  expect heap.follow_up([chain[0]]).freed == chain[1..]
}

test "insertions at one spot use up the room in the ranking at every 130th" {
  var heap = LinkedHeap<Int>.new(), costly = List<Int>()
  chain = add_chain(edit heap, 2000, :one_way)
  heap.follow_up([chain[0]])
  for number in 1..=1000 {
    [holder] = heap.holders(chain[10]) else panic("it has one holder")
    new = heap.add(0)
    heap.unlink(holder, chain[10])
    heap.link(holder, new)
    heap.link(new, chain[10])
    report = heap.follow_up([chain[0]])
    expect report.freed.is_empty()
    if report.links_examined() > 1000 { costly.push(number) }
  }

  expect costly == [130, 260, 390, 520, 650, 780, 910]
}
