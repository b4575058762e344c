// Takes heaps through long histories of edits and follow-ups. Each follow-up is compared with a
// full collection of a copy, and held to the limits on what it may examine.
import random
import wavemark { FollowUp, Handle, LinkedHeap, Wave }
import ../support/choice { any_of }
import ../support/measure { memory_of, steps_so_far }

// What the limits depend on.
data SinceFollowUp { in_use: List<Handle>, links_made: Int = 0, has_unlinked: Bool = false }

type History {
  rng: random.Rng,
  heap: LinkedHeap<Int>,
  // Oldest first.
  alive: List<Handle> = [],
  in_use: List<Handle> = [],
  // How far apart in age a link's two objects may be. A small span makes a deep heap.
  span: Int,
  since: SinceFollowUp? = none,
}

fn History.new(seed: u64, take heap: LinkedHeap<Int> = LinkedHeap<Int>.new()) -> History {
  var rng = random.new(seed)
  span = 1 << rng.below(8)
  var history = History { rng, heap, span }
  history.add_objects(1 + history.rng.below(150))
  history.in_use.push(history.alive[0])
  history
}

fn History.any(edit self) -> Handle { any_of(@alive, edit @rng) }

fn History.near(edit self, at: Int) -> Handle {
  @alive[(at - @span + @rng.below(2 * @span + 1)).clamp(0, @alive.size - 1)]
}

fn History.link(edit self, holder: Handle, target: Handle) {
  @heap.link(holder, target)
  if edit @since is some(since) { since.links_made += 1 }
}

fn History.add_objects(edit self, count: Int) {
  (held_share, density) = ([0.0, 0.9, 1.0, 1.0][@rng.below(4)], @rng.below(6))
  for _ in 0..count {
    object = @heap.add(0)
    if not @alive.is_empty() and @rng.chance(held_share) {
      @link(@near(@alive.size - 1 - @span), object)
    }

    @alive.push(object)
    for _ in 0..@rng.below(density + 1) {
      other = @near(@alive.size - 1 - @span)
      @link(object, other)
      if @rng.chance(held_share / 2.0) { @link(other, object) }
    }
  }
}

fn History.unlink_one(edit self) {
  holder = @any()
  target = @rng.choice(@heap.targets(holder)) else return
  expect @heap.unlink(holder, target)
  if edit @since is some(since) { since.has_unlinked = true }
}

fn History.edit_some(edit self) {
  if @alive.is_empty() or @rng.chance(0.5) { @add_objects(1 + @rng.below(20)) }
  if @rng.chance(0.5) {
    for _ in 0..@rng.below(20) {
      at = @rng.below(@alive.size)
      @link(@alive[at], @near(at))
    }
  }

  if @rng.chance(0.6) {
    for _ in 0..1 << @rng.below(5) { @unlink_one() }
  }

  if @in_use.is_empty() or @rng.chance(0.4) { @in_use.push(@any()) }
  if @rng.chance(0.3) { @in_use.remove(@rng.below(@in_use.size)) }
}

fn History.follow_up(edit self) -> FollowUp {
  var full = copy @heap
  link_count = full.link_count()
  expected = full.collect(@in_use)
  report = @heap.follow_up(@in_use)
  expect report.freed == expected.freed and report.links_swept == expected.links_swept

  @alive.retain(object => full.has(object))
  expect @heap.object_count() == @alive.size and @heap.link_count() == full.link_count()
  for object in @alive {
    expect @heap.targets(object) == full.targets(object)
    expect @heap.holders(object) == full.holders(object)
  }

  expect report.waves.all(wave => is_cheaper_way(wave))
  expect report.links_examined() <= 2 * link_count
  if @since is some(since)
      and not since.has_unlinked
      and Set.of(@in_use).has_all(Set.of(since.in_use)) {
    expect report.links_examined() <= 3 * since.links_made
  }

  @since = SinceFollowUp { in_use: @in_use }
  report
}

fn is_cheaper_way(wave: Wave) -> Bool {
  wave.direction == wavemark.cheaper_direction(wave.counts)
    and wave.links_examined <= min(wave.counts.frontier_links, wave.counts.unmarked_links)
}

fn History.collect(edit self) {
  @heap.collect(@in_use)
  @alive.retain(object => @heap.has(object))
  @since = none
}

test "a follow-up does what a full collection would, within its limits" (seed: u64) {
  set_time_limit(120s)

  var history = History(seed)
  for _ in 0..20 {
    if history.rng.chance(0.05) { history.collect() } else { _ = history.follow_up() }
    history.edit_some()
  }
}

test "opening and closing other survivors is free, after any history" (seed: u64) {
  var history = History(seed)
  for _ in 0..4 {
    history.edit_some()
    _ = history.follow_up()
    if history.alive.is_empty() { continue }

    for _ in 0..4 {
      others = List.filled_by(history.rng.below(6), _ => history.any())
      report = history.heap.follow_up(others + history.in_use)
      expect report.links_examined() == 0 and report.freed.is_empty()
    }
  }
}

test "a marking or a refused call doesn't change the next follow-up" (seed: u64) {
  var history = History(seed)
  gone = history.heap.add(0)
  for _ in 0..4 {
    _ = history.follow_up()
    history.edit_some()

    var heap = copy history.heap
    object = history.any()
    _ = heap.mark([object], wavemark.cheaper_direction)
    expect heap.follow_up([object, gone]) fails :freed_object
    expect heap.collect([object, gone]) fails :freed_object
    expect heap.link(object, gone) fails :freed_object
    expect heap.unlink(gone, object) fails :freed_object
    var undisturbed = copy history.heap
    expect heap.follow_up(history.in_use) == undisturbed.follow_up(history.in_use)
  }
}

// Adds objects that nothing older links to. They link to each other, and mostly to one older one.
fn History.abandon_import(edit self, size: Int) {
  source = @any()
  drafts = List.filled_by(size, _ => @heap.add(0))
  for draft in drafts {
    @link(draft, drafts[@rng.below(size)])
    @link(draft, if @rng.chance(0.8) { source } else { @any() })
  }
}

test "a trim doesn't change the next follow-up, or the limits on later ones" (seed: u64) {
  set_time_limit(120s)

  var history = History(seed)
  for _ in 0..12 {
    if history.rng.chance(0.5) { history.heap.trim() }
    history.edit_some()
    if history.rng.chance(0.3) { history.abandon_import(history.rng.below(300)) }

    var untrimmed = copy history.heap
    if history.rng.chance(0.5) { history.heap.trim() }
    expect history.follow_up() == untrimmed.follow_up(history.in_use)
  }
}

fn memory_after_import(take history: History, size: Int, is_full_collection: Bool) -> Int {
  history.abandon_import(size)
  if is_full_collection {
    history.heap.collect(history.in_use)
  } else {
    history.heap.follow_up(history.in_use)
  }

  history.heap.trim()
  memory_of(history.heap)
}

test "a trimmed heap's memory doesn't depend on an abandoned import, after any history" (
  seed: u64,
) {
  set_time_limit(120s)

  var history = History(seed)
  for _ in 0..4 {
    _ = history.follow_up()
    history.edit_some()
  }

  // These imports are too small to widen the links' packing. Each of four shards may keep a margin
  // of 16 bytes, if it has no links left.
  is_full_collection = history.rng.chance(0.5)
  sizes = [0, 1, 100, 2000].map(size => memory_after_import(history, size, is_full_collection))
  expect sizes.all(size => (size - sizes[0]).abs() <= 4 * 16)
}

// Frees an import in pieces, whose objects may be mixed, and then adds some records and trims. The
// seed picks the same calls for an import of any size.
fn memory_after_late_records(take history: History, size: Int, seed: u64) -> Int {
  var rng = random.new(seed)
  (piece_count, run_length) = (1 + rng.below(5), 1 << rng.below(10))
  var pieces = List.filled(piece_count, List<Handle>())
  for serial in 0..size {
    pieces[serial / run_length % piece_count].push(history.heap.add(0))
  }

  rng.shuffle(edit pieces)
  while pieces.pop() is not none {
    in_use = history.in_use + pieces.flatten()
    if rng.chance(0.5) { history.heap.collect(in_use) } else { history.heap.follow_up(in_use) }
    if rng.chance(0.2) { history.heap.trim() }
  }

  for _ in 0..1 << rng.below(8) { _ = history.heap.add(0) }
  history.heap.trim()
  memory_of(history.heap)
}

test "records that are added after an import was freed keep none of its room" (seed: u64) {
  set_time_limit(120s)

  var history = History(seed)
  for _ in 0..3 {
    _ = history.follow_up()
    history.edit_some()
  }

  sizes = [0, 1, 100, 2000].map(size => memory_after_late_records(history, size, seed))
  expect sizes.all(size => (size - sizes[0]).abs() <= 4 * 16)
}

// Returns the steps that a history's follow-ups take, beside so many objects that it never touches.
fn steps_beside(untouched_count: Int, seed: u64) -> Int {
  // The history will reuse the first slots, since larger ids would take more steps to sort. And the
  // others are marked before it begins, so that their links don't sway its waves.
  var heap = LinkedHeap<Int>.new()
  for _ in 0..600 { _ = heap.add(0) }
  untouched = List.filled_by(untouched_count, serial => heap.add(serial))
  for at in 1..untouched.size { heap.link(untouched[at / 2], untouched[at]) }
  heap.follow_up([untouched[0]])

  var history = History(seed, heap), total = 0
  history.heap.follow_up(history.in_use + [untouched[0]])
  for _ in 0..20 {
    history.alive.retain(object => history.heap.has(object))
    object_count = history.heap.object_count()
    history.edit_some()
    added = history.heap.object_count() - object_count

    before = steps_so_far()
    report = history.heap.follow_up(history.in_use + [untouched[0]])
    steps = steps_so_far() - before
    total += steps

    // This would show many links that were read and not reported. Any sweep takes about 1,500
    // steps.
    size = history.in_use.size + added + report.freed.size + report.links_examined()
    expect steps <= 3000 + 300 * size
  }

  total
}

test "a follow-up's work follows the edits and the links that it reports, and not the heap's size" (
  seed: u64,
) {
  set_time_limit(120s)

  expect steps_beside(40_960, seed) <= steps_beside(4096, seed) + 1000
}

test "what a heap remembers doesn't grow with its edits" {
  var heap = LinkedHeap<Int>.new()
  (holder, target) = (heap.add(0), heap.add(1))
  heap.link(holder, target)
  sizes = [1, 1000].map(edits => {
    for _ in 0..edits { heap.follow_up([holder, holder, target]) }
    for _ in 0..edits {
      heap.unlink(holder, target)
      heap.link(holder, target)
    }

    memory_of(heap)
  })

  expect sizes[0] == sizes[1]
}
