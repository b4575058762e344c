// What a follow-up frees, in heaps that are simple enough to check by hand.
import wavemark { Handle, LinkedHeap }
import ../support/linking { add_chain }

fn link_all<T: Owned>(edit heap: LinkedHeap<T>, links: [(Handle, Handle)]) {
  for (holder, target) in links { heap.link(holder, target) }
}

test "a follow-up frees an old ring once it's cut off" {
  var heap = LinkedHeap<Text>.new()
  (r, a, b) = (heap.add("R"), heap.add("A"), heap.add("B"))
  link_all(edit heap, [(r, a), (a, b), (b, a)])
  expect heap.follow_up([r]).freed.is_empty()
  second = heap.follow_up([r])
  expect second.freed.is_empty() and second.links_examined() == 0

  heap.unlink(r, a)
  report = heap.follow_up([r])
  expect report.freed == [a, b] and report.links_swept == 2 and report.links_examined() <= 4
  expect heap.object_count() == 1 and heap.link_count() == 0
}

test "a link that was made twice keeps its target until both are gone" {
  var heap = LinkedHeap<Text>.new()
  (r, a, b, c) = (heap.add("R"), heap.add("A"), heap.add("B"), heap.add("C"))
  link_all(edit heap, [(r, a), (r, b), (a, c), (b, c), (b, c)])
  expect heap.follow_up([r]).freed.is_empty()

  heap.unlink(r, a)
  heap.unlink(b, c)
  expect heap.follow_up([r]).freed == [a] and heap.holders(c) == [b]

  heap.unlink(b, c)
  expect heap.follow_up([r]).freed == [c]
}

test "an object isn't kept for having the slot of an earlier survivor" {
  var heap = LinkedHeap<Text>.new()
  (r, a) = (heap.add("R"), heap.add("A"))
  heap.link(r, a)
  heap.follow_up([r])
  heap.unlink(r, a)
  expect heap.follow_up([r]).freed == [a]

  n = heap.add("N")
  expect not heap.has(a) and heap.get(a) is none
  expect heap.follow_up([r]).freed == [n]
}

test "a new object can keep old ones, by a path that runs the other way" {
  var heap = LinkedHeap<Text>.new()
  (r, a, b) = (heap.add("R"), heap.add("A"), heap.add("B"))
  link_all(edit heap, [(r, a), (a, b)])
  heap.follow_up([r])

  heap.unlink(r, a)
  n = heap.add("N")
  link_all(edit heap, [(r, n), (n, b), (b, a)])
  expect heap.follow_up([r]).freed.is_empty()

  heap.unlink(r, n)
  report = heap.follow_up([r])
  expect report.freed == [a, b, n] and report.links_swept == 3
}

test "opening and closing a survivor is free, and closing the others frees what they kept" {
  var heap = LinkedHeap<Text>.new()
  (r, s, a, b) = (heap.add("R"), heap.add("S"), heap.add("A"), heap.add("B"))
  link_all(edit heap, [(r, a), (a, b), (s, b)])
  expect heap.follow_up([r, s]).freed.is_empty()
  expect heap.follow_up([r, s, a]).links_examined() == 0
  expect heap.follow_up([r, s]).links_examined() == 0

  report = heap.follow_up([a])
  expect report.freed == [r, s] and report.links_swept == 2
  expect heap.holders(a).is_empty() and heap.holders(b) == [a]
  expect heap.follow_up([]).freed == [a, b]
}

test "follow-ups mix with refused calls, markings and full collections" {
  var heap = LinkedHeap<Text>.new()
  (r, a, b, x) = (heap.add("R"), heap.add("A"), heap.add("B"), heap.add("X"))
  link_all(edit heap, [(r, a), (r, b)])
  expect heap.follow_up([r]).freed == [x]

  heap.unlink(r, a)
  expect heap.follow_up([r, x]) fails :freed_object
  expect heap.has(a)
  expect heap.mark([r], wavemark.cheaper_direction).marked == [r, b]
  expect heap.follow_up([r]).freed == [a]

  heap.unlink(r, b)
  expect heap.collect([r]).freed == [b]
  (c, d) = (heap.add("C"), heap.add("D"))
  heap.link(r, c)
  expect heap.follow_up([r]).freed == [d]
}

test "a new object that only links back doesn't keep the rest of a chain" {
  var heap = LinkedHeap<Int>.new()
  chain = add_chain(edit heap, 1000, :two_way)
  heap.follow_up([chain[0]])

  n = heap.add(0)
  heap.unlink(chain[10], chain[11])
  heap.unlink(chain[11], chain[10])
  link_all(edit heap, [(n, chain[11]), (chain[11], n), (n, chain[10])])
  report = heap.follow_up([chain[0]])
  expect report.freed == chain[11..] + [n] and report.freed.size == 990
  expect report.links_swept == 1979 and heap.holders(chain[10]) == [chain[9]]
}

test "a refused collection asks for no direction, and doesn't make the heap forget" {
  var heap = LinkedHeap<Text>.new()
  (r, a, x) = (heap.add("R"), heap.add("A"), heap.add("X"))
  heap.link(r, a)
  expect heap.follow_up([r]).freed == [x]

  var refusal = ""
  _ = heap.collect_by([r, x], _ => panic("it asked for a direction")) catch error {
    refusal = "{error}"
  }

  expect refusal == "the handle's object has been freed"
  expect not heap.unlink(a, r)
  expect heap.follow_up([r]).links_examined() == 0
}

test "an object's links to itself are free to remove, and don't keep it" {
  var heap = LinkedHeap<Text>.new()
  (r, a) = (heap.add("R"), heap.add("A"))
  link_all(edit heap, [(a, a), (a, a), (r, a)])
  heap.follow_up([r])

  heap.unlink(a, a)
  kept = heap.follow_up([r])
  expect kept.freed.is_empty() and kept.links_examined() == 0
  expect heap.holders(a) == [r, a]

  heap.unlink(r, a)
  report = heap.follow_up([r])
  expect report.freed == [a] and report.links_swept == 1 and report.links_examined() == 2
}

test "what's done to a copy of a heap doesn't change what the original remembers" {
  var heap = LinkedHeap<Text>.new()
  (r, a, b) = (heap.add("R"), heap.add("A"), heap.add("B"))
  link_all(edit heap, [(r, a), (a, b)])
  heap.follow_up([r])

  var twin = copy heap
  twin.unlink(r, a)
  expect twin.follow_up([r]).freed == [a, b]
  twin.trim()

  report = heap.follow_up([r])
  expect report.freed.is_empty() and report.links_examined() == 0
  expect heap.object_count() == 3 and heap.link_count() == 2
}
