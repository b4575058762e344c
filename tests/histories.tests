// What follow-ups free and cost, in long generated histories.
import wavemark { LinkedHeap }
import ../support/history { History }
import ../support/linking { add_objects }
import ../support/measure { memory_of, steps_so_far }

test "a follow-up does what a full collection would, within its limits" (seed: u64) {
  set_time_limit(120s)

  var history = History(seed)
  for _ in 0..20 {
    if history.rng.chance(0.05) { history.collect() } else { _ = history.follow_up() }
    history.edit_some()
  }
}

test "opening and closing other survivors is free, after any history" (seed: u64) {
  var history = History(seed)
  for _ in 0..4 {
    history.edit_some()
    _ = history.follow_up()
    if history.alive.is_empty() { continue }

    for _ in 0..4 {
      others = List.filled_by(history.rng.below(6), _ => history.any())
      report = history.heap.follow_up(others + history.in_use)
      expect report.links_examined() == 0 and report.freed.is_empty()
    }
  }
}

test "a marking or a refused call doesn't change the next follow-up" (seed: u64) {
  var history = History(seed)
  gone = history.heap.add(0)
  for _ in 0..4 {
    _ = history.follow_up()
    history.edit_some()

    var heap = copy history.heap
    object = history.any()
    _ = heap.mark([object], wavemark.cheaper_direction)
    expect heap.follow_up([object, gone]) fails :freed_object
    expect heap.collect([object, gone]) fails :freed_object
    expect heap.link(object, gone) fails :freed_object
    expect heap.unlink(gone, object) fails :freed_object
    var undisturbed = copy history.heap
    expect heap.follow_up(history.in_use) == undisturbed.follow_up(history.in_use)
  }
}

test "a trim doesn't change the next follow-up, or the limits on later ones" (seed: u64) {
  set_time_limit(120s)

  var history = History(seed)
  for _ in 0..12 {
    if history.rng.chance(0.5) { history.heap.trim() }
    history.edit_some()
    if history.rng.chance(0.3) { history.abandon_import(history.rng.below(300)) }

    var untrimmed = copy history.heap
    if history.rng.chance(0.5) { history.heap.trim() }
    expect history.follow_up() == untrimmed.follow_up(history.in_use)
  }
}

// Returns the steps that a history's follow-ups take, beside so many objects that it never touches.
fn steps_beside(untouched_count: Int, seed: u64) -> Int {
  // The history will reuse the first slots, since larger ids would take more steps to sort. And the
  // others are marked before it begins, so that their links don't sway its waves.
  var heap = LinkedHeap<Int>.new()
  for _ in 0..600 { _ = heap.add(0) }
  untouched = add_objects(edit heap, untouched_count)
  for at in 1..untouched.size { heap.link(untouched[at / 2], untouched[at]) }
  heap.follow_up([untouched[0]])

  var history = History(seed, heap), total = 0
  history.heap.follow_up(history.in_use + [untouched[0]])
  for _ in 0..20 {
    history.alive.retain(object => history.heap.has(object))
    object_count = history.heap.object_count()
    history.edit_some()
    added = history.heap.object_count() - object_count

    before = steps_so_far()
    report = history.heap.follow_up(history.in_use + [untouched[0]])
    steps = steps_so_far() - before
    total += steps

    // This would show many links that were read and not reported. Any sweep takes about 1,500
    // steps.
    size = history.in_use.size + added + report.freed.size + report.links_examined()
    expect steps <= 3000 + 300 * size
  }

  total
}

test "a follow-up's work follows the edits and the links that it reports, and not the heap's size" (
  seed: u64,
) {
  set_time_limit(120s)

  expect steps_beside(40_960, seed) <= steps_beside(4096, seed) + 1000
}

test "what a heap remembers doesn't grow with its edits" {
  var heap = LinkedHeap<Int>.new()
  (holder, target) = (heap.add(0), heap.add(1))
  heap.link(holder, target)
  sizes = [1, 1000].map(edits => {
    for _ in 0..edits { heap.follow_up([holder, holder, target]) }
    for _ in 0..edits {
      heap.unlink(holder, target)
      heap.link(holder, target)
    }

    memory_of(heap)
  })

  expect sizes[0] == sizes[1]
}
