// Trims heaps that have had imports of millions of objects. Memory is what the program has
// allocated, so it includes the spare room in lists.
import wavemark { Handle, LinkedHeap }
import ../support/insist { insist }
import ../support/linking { add_chain }
import ../support/measure { allocated, memory_of }

const record_count = 10_000
const four_megabytes = 4_000_000

type Call = collect | follow_up

fn main() {
  abandoned_imports()
  import_between_follow_ups()
  import_that_survivors_were_linked_with()
  record_after_import()
  for call in Call.all {
    for is_reversed in [false, true] { records_after_two_imports(call, is_reversed) }
  }
}

fn quickest_collection(edit heap: LinkedHeap<Int>, root: Handle) -> Duration {
  var quickest = 1h
  for _ in 0..50 {
    start = Clock.monotonic()
    heap.collect([root])
    quickest = min(quickest, Clock.monotonic() - start)
  }

  quickest
}

// The first import is never linked with the records. The second is, for one collection.
fn abandoned_imports() {
  start = allocated()
  var heap = LinkedHeap<Int>.new()
  records = add_chain(edit heap, record_count, :two_way)
  former_time = quickest_collection(edit heap, records[0])

  gone = add_chain(edit heap, 10_000_000, :two_way)[0]
  insist(collected(edit heap, records[0]) == (10_000_000, 19_999_998), "the import is freed")
  heap.trim()
  insist(allocated() - start < four_megabytes, "the heap takes under 4 MB")
  insist(heap.object_count() == 10_000 and heap.link_count() == 19_998, "the records are left")
  for serial, record in records { insist(heap.get(record) == serial, "they have their values") }
  insist(quickest_collection(edit heap, records[0]) < former_time * 3, "collections are quick")

  second = add_chain(edit heap, 1_000_000, :two_way)[0]
  insist(not heap.has(gone), "a freed object's handle finds nothing")
  heap.link(records[0], second)
  insist(collected(edit heap, records[0]) == (0, 0), "a linked import is kept")
  insist(heap.object_count() == 1_010_000 and heap.link_count() == 2_019_997, "all of it is there")

  heap.unlink(records[0], second)
  insist(collected(edit heap, records[0]).0 == 1_000_000, "the second import is freed")
  heap.trim()
  insist(allocated() - start < four_megabytes, "the heap takes under 4 MB again")
  insist(heap.object_count() == 10_000, "the records are still left")
}

// Returns the numbers of objects freed and of links swept.
fn collected(edit heap: LinkedHeap<Int>, root: Handle) -> (Int, Int) {
  report = heap.collect([root])
  (report.freed.size, report.links_swept)
}

// A trim gives back the room that follow-ups took, and the heap still remembers the last one.
fn import_between_follow_ups() {
  start = allocated()
  var heap = LinkedHeap<Int>.new()
  records = add_chain(edit heap, record_count, :two_way)
  heap.follow_up([records[0]])
  _ = add_chain(edit heap, 1_000_000, :two_way)
  insist(heap.follow_up([records[0]]).freed.size == 1_000_000, "a follow-up frees the import")

  heap.trim()
  insist(allocated() - start < four_megabytes, "the heap takes under 4 MB with follow-ups")
  insist(heap.follow_up([records[0]]).links_examined() == 0, "the next follow-up is free")

  heap.unlink(records[9998], records[9999])
  heap.trim()
  report = heap.follow_up([records[0]])
  insist(report.freed == [records[9999]] and report.links_swept == 1, "only the last is freed")
}

// Long lists, with many ids, make each end of a link take more bytes. Those stay.
fn import_that_survivors_were_linked_with() {
  sizes = [0, 1000, 5_000_000].map(size => memory_after_linked_import(size))
  insist(sizes[1] == sizes[0], "a small import leaves nothing behind")
  insist(sizes[2] <= sizes[0] + 5 * 19_998, "a large one leaves a few bytes for each link")
}

fn memory_after_linked_import(size: Int) -> Int {
  start = allocated()
  var heap = LinkedHeap<Int>.new()
  records = add_chain(edit heap, record_count, :two_way)
  (index, census) = (records[0], records[1])
  for serial, draft in add_chain(edit heap, size, :two_way) {
    heap.link(index, draft)
    heap.link(draft, census)
    heap.link(draft, records[serial % record_count])
  }

  heap.follow_up([index])
  for target in heap.targets(index) {
    if target != census { heap.unlink(index, target) }
  }

  insist(heap.follow_up([index]).freed.size == size, "an import that was kept at first is freed")
  heap.trim()
  insist(allocated() - start < four_megabytes, "the survivors' lists give back their room")
  insist(heap.link_count() == 19_998, "the records have just their own links")
  memory_of(heap)
}

fn record_after_import() {
  start = allocated()
  var heap = LinkedHeap<Int>.new()
  records = add_chain(edit heap, record_count, :two_way)
  drafts = add_chain(edit heap, 10_000_000, :two_way)
  heap.collect([records[0]])

  late = heap.add(-1)
  heap.link(records[0], late)
  heap.trim()
  insist(heap.object_count() == 10_001 and heap.link_count() == 19_999, "the records are left")
  insist(heap.get(late) == -1, "the late record has its value")
  insist(is_gone(heap, drafts), "none of the import's handles finds anything")
  insist(allocated() - start < four_megabytes, "a late record keeps only its own room")
  insist(heap.has(late), "the heap was still there to be measured")
}

// Takes the handles, so that they aren't counted in the heap's memory afterward.
fn is_gone(heap: LinkedHeap<Int>, take objects: List<Handle>) -> Bool {
  objects.all(object => not heap.has(object) and heap.get(object) is none)
}

fn records_after_two_imports(call: Call, is_reversed: Bool) {
  start = allocated()
  var heap = LinkedHeap<Int>.new()
  root = add_chain(edit heap, record_count, :two_way)[0]
  var imports = List.filled_by(2, _ => add_chain(edit heap, 1_000_000, :two_way)[0])
  for first in imports { heap.link(root, first) }
  insist(freed_by(call, edit heap, root) == 0, "linked imports are kept")

  if is_reversed { imports.reverse() }
  for first in imports {
    heap.unlink(root, first)
    insist(freed_by(call, edit heap, root) == 1_000_000, "one import is freed")
  }

  for serial in 0..1000 { heap.link(root, heap.add(serial)) }
  heap.trim()
  insist(allocated() - start < four_megabytes, "records keep only their own room after {call}")
  insist(heap.object_count() == 11_000 and heap.link_count() == 20_998, "all of them are left")
}

fn freed_by(call: Call, edit heap: LinkedHeap<Int>, root: Handle) -> Int {
  match call {
    :collect => heap.collect([root]).freed.size
    :follow_up => heap.follow_up([root]).freed.size
  }
}
