// How much memory a trim gives back. test/trim.stet checks what's really allocated.
import random
import wavemark { Handle, LinkedHeap }
import ../support/history { History }
import ../support/measure { memory_of }

test "a record that's added after an import was freed doesn't undo the trim" {
  var heap = LinkedHeap<Text>.new()
  r = heap.add("R")
  for _ in 0..10_000 { _ = heap.add("draft") }
  if each(false, true) { heap.collect([r]) } else { heap.follow_up([r]) }
  k = heap.add("K")
  heap.link(r, k)
  heap.trim()
  expect memory_of(heap) < 10_000
  expect heap.get(k) == "K"
}

fn memory_after_import(take history: History, size: Int, is_full_collection: Bool) -> Int {
  history.abandon_import(size)
  if is_full_collection {
    history.heap.collect(history.in_use)
  } else {
    history.heap.follow_up(history.in_use)
  }

  history.heap.trim()
  memory_of(history.heap)
}

test "a trimmed heap's memory doesn't depend on an abandoned import, after any history" (
  seed: u64,
) {
  set_time_limit(120s)

  var history = History(seed)
  for _ in 0..4 {
    _ = history.follow_up()
    history.edit_some()
  }

  // These imports are too small to widen the links' packing. Each of four shards may keep a margin
  // of 16 bytes, if it has no links left.
  is_full_collection = history.rng.chance(0.5)
  sizes = [0, 1, 100, 2000].map(size => memory_after_import(history, size, is_full_collection))
  expect sizes.all(size => (size - sizes[0]).abs() <= 4 * 16)
}

// Frees an import in pieces, whose objects may be mixed, and then adds some records and trims. The
// seed picks the same calls for an import of any size.
fn memory_after_late_records(take history: History, size: Int, seed: u64) -> Int {
  var rng = random.new(seed)
  (piece_count, run_length) = (1 + rng.below(5), 1 << rng.below(10))
  var pieces = List.filled(piece_count, List<Handle>())
  for serial in 0..size {
    pieces[serial / run_length % piece_count].push(history.heap.add(0))
  }

  rng.shuffle(edit pieces)
  while pieces.pop() is not none {
    in_use = history.in_use + pieces.flatten()
    if rng.chance(0.5) { history.heap.collect(in_use) } else { history.heap.follow_up(in_use) }
    if rng.chance(0.2) { history.heap.trim() }
  }

  for _ in 0..1 << rng.below(8) { _ = history.heap.add(0) }
  history.heap.trim()
  memory_of(history.heap)
}

test "records that are added after an import was freed keep none of its room" (seed: u64) {
  set_time_limit(120s)

  var history = History(seed)
  for _ in 0..3 {
    _ = history.follow_up()
    history.edit_some()
  }

  sizes = [0, 1, 100, 2000].map(size => memory_after_late_records(history, size, seed))
  expect sizes.all(size => (size - sizes[0]).abs() <= 4 * 16)
}
