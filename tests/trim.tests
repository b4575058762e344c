// What a trim leaves as it was: the objects, the handles and what a follow-up has to do.
import wavemark { LinkedHeap }

test "an empty heap can be trimmed, and then used" {
  var heap = LinkedHeap<Text>.new()
  heap.trim()
  heap.trim()
  expect heap.object_count() == 0 and heap.link_count() == 0

  (r, a) = (heap.add("R"), heap.add("A"))
  heap.link(r, a)
  expect heap.collect([r]).freed.is_empty()
}

test "a trim frees nothing, not even garbage" {
  var heap = LinkedHeap<Text>.new()
  (r, a, x) = (heap.add("R"), heap.add("A"), heap.add("X"))
  for (holder, target) in [(r, a), (r, a), (a, r)] { heap.link(holder, target) }
  heap.trim()
  expect heap.object_count() == 3 and heap.link_count() == 3 and heap.holders(a) == [r, r]
  expect heap.collect([r]).freed == [x]
}

test "a survivor that was added late keeps its handle, its value and its holder" {
  var heap = LinkedHeap<Text>.new()
  r = heap.add("R")
  drafts = List.filled_by(1000, _ => heap.add("draft"))
  k = heap.add("K")
  heap.link(r, k)
  expect heap.collect([r]).freed == drafts

  heap.trim()
  expect heap.get(k) == "K" and heap.holders(k) == [r]
}

test "a freed object's handle is refused after a trim, and after the heap has grown again" {
  var heap = LinkedHeap<Text>.new()
  (r, gone) = (heap.add("R"), heap.add("gone"))
  if each(false, true) { heap.collect([r]) } else { heap.follow_up([r]) }
  heap.trim()
  for _ in 0..2 {
    expect not heap.has(gone) and heap.get(gone) is none
    expect heap.link(r, gone) fails :freed_object
    expect heap.follow_up([gone]) fails :freed_object
    expect heap.add("new") != gone
  }
}

test "a follow-up still knows of the edits that came before a trim" {
  var heap = LinkedHeap<Text>.new()
  (r, a, b) = (heap.add("R"), heap.add("A"), heap.add("B"))
  drafts = List.filled_by(1000, _ => heap.add("draft"))
  heap.link(r, a)
  heap.link(a, b)
  expect heap.follow_up([r]).freed == drafts
  heap.trim()
  expect heap.follow_up([r]).links_examined() == 0

  heap.unlink(a, b)
  n = heap.add("N")
  heap.trim()
  expect heap.follow_up([r]).freed == [b, n]
}
