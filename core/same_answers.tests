// Runs the real graph and the plain one through the same history, and compares every answer.
import bitset { BitSet }
import random
import ../model/plain { PlainGraph }
import ./batch
import ./block { holders, targets }
import ./direction { Counts, Direction, cheaper_direction }
import ./graph { Graph }
import ./marker
import ./packing { Id }
import ./samples { set_of }

type Both { real: Graph, plain: PlainGraph = PlainGraph {}, rng: random.Rng }

fn Both.id_count(self) -> Int { @plain.targets.size }

fn Both.add_ids(edit self, count: Int) {
  last = u32(@id_count() + count - 1)
  @real.include(last)
  @plain.include(last)
}

// Low ids come up far more often, so that some lists get long and some links are made twice.
fn Both.any_id(edit self) -> Id {
  id = @rng.below(@id_count())
  u32(if @rng.chance(0.3) { id >> @rng.below(9) } else { id })
}

fn Both.link(edit self, holder: Id, target: Id) {
  expect @real.link(holder, target)
  @plain.link(holder, target)
}

// The newer ids seldom have an older holder, so they're often garbage that holds survivors.
fn Both.link_some(edit self, count: Int) {
  for _ in 0..count {
    (one, other) = (@any_id(), @any_id())
    (older, newer) = (min(one, other), max(one, other))
    @link(newer, older)
    if newer < @id_count() * 3 / 4 or @rng.chance(0.002) { @link(older, newer) }
  }
}

fn Both.unlink_some(edit self, count: Int) {
  for _ in 0..count {
    if @rng.chance(0.1) { @link_some(1) }

    holder = @any_id()
    linked = @rng.choice(@plain.targets[holder]).map(end => end.other)
    target = if linked is some(other) and @rng.chance(0.9) { other } else { @any_id() }
    expect @real.unlink(holder, target) == @plain.unlink(holder, target)
  }
}

// Each bit of `mixture` is a wave's direction. Without one, it's the usual rule.
fn direction_of(counts: Counts, edit wave: Int, mixture: u64?) -> Direction {
  bits = mixture else return cheaper_direction(counts)
  wave += 1
  if ((bits >> (wave % 64)) & 1) == 1 { :inward } else { :outward }
}

fn ids_in(set: BitSet) -> List<Id> { set.list().map(id => u32(id)) }

fn Both.mark(edit self) -> BitSet {
  roots = List.filled_by(1 + @rng.below(3), _ => @any_id())
  mixture: u64? = if @rng.chance(0.5) { @rng.next() } else { none }
  var real_wave = 0, plain_wave = 0
  real = marker.mark(@real, roots, counts => direction_of(counts, edit real_wave, mixture))
  (marked, waves) = @plain.mark(roots, counts => direction_of(counts, edit plain_wave, mixture))
  expect real.waves == waves
  expect real.marked.list() == ids_in(marked)
  marked
}

fn Both.sweep(edit self, survivors: BitSet) {
  freed = ids_in(survivors.complement(@id_count()))
  expect @real.sweep(set_of(@id_count(), ids_in(survivors))) == @plain.sweep(freed, survivors)
}

// Drops all the ids after the last that has a link, but leaves at least one.
fn Both.trim(edit self) {
  var count = @id_count()
  while count > 1 and @plain.targets[count - 1].size + @plain.holders[count - 1].size == 0 {
    count -= 1
  }

  @real.trim(count)
  @plain.targets.truncate(count)
  @plain.holders.truncate(count)
}

fn Both.expect_same_lists(self) {
  expect @real.link_count == @plain.link_count()
  for id in 0..@id_count() {
    for (side, plain) in [(targets, @plain.targets[id][..]), (holders, @plain.holders[id][..])] {
      expect @real.map_others(u32(id), side, other => other) == plain.map(end => end.other)
    }
  }
}

fn compare(take real: Graph, seed: u64, ids: Int, rounds: Int, has_trims: Bool = false) {
  var both = Both { real, rng: random.new(seed) }
  for _ in 0..rounds {
    both.add_ids(1 + both.rng.below(ids))
    both.link_some(both.rng.below(ids << both.rng.below(4)))
    both.expect_same_lists()
    _ = both.mark()

    // As if some list had got very long, which changes the packing.
    if both.rng.chance(0.5) {
      both.real.allow_position(u32.max_value() >> both.rng.below(12))
    }

    both.unlink_some(both.rng.below(ids))
    both.link_some(both.rng.below(ids))
    if has_trims and both.rng.chance(0.5) { both.trim() }
    both.sweep(both.mark())
    if has_trims and both.rng.chance(0.5) { both.trim() }
    both.expect_same_lists()
  }
}

// With a batch of 32, one pending link is stored by itself, and more by the threads' code.
test "every list and every wave's figures are those of the plain version" (seed: u64) {
  compare(Graph(each(1, 5, 32, batch.max_capacity)), seed, 100, 4)
}

test "they still are with trims, whether or not links are pending" (seed: u64) {
  compare(Graph(each(1, 5, 32)), seed, 150, 4, has_trims: true)
}

test "they still are on a graph of thousands of objects" {
  set_time_limit(120s)
  compare(Graph(each(100, 1000, 4000)), each(1, 2), 6000, 3)
}

// The root's targets all hold one object, whose own links tip the counts as soon as it's marked.
test "an outward wave doesn't run on past a large object that tips it" {
  large = each(u32(20), 70, 400)
  var both = Both { real: Graph(1), rng: random.new(1) }
  both.add_ids(401)
  for _ in 0..3000 { both.link(large, large) }
  for id in 1..9 {
    both.link(0, u32(id))
    both.link(u32(id), large)
  }

  // A trim makes the list of large objects afresh.
  if each(false, true) { both.trim() }

  waves = marker.mark(both.real, [0], cheaper_direction).waves
  expect waves == both.plain.mark([0], cheaper_direction).1
  expect waves[1].links_examined == 1
}

// Each of the 80 roots holds an object that has nearly the usual number of ends, which leaves a
// stretch little to spare. The first of those also has 4,000 ends that are still pending.
test "an outward wave doesn't run on past pending links that tip it" {
  var both = Both { real: Graph(2048), rng: random.new(1) }
  (root_count, id_count) = (80, each(224, 236))
  both.add_ids(id_count)
  roots = List.filled_by(root_count, id => u32(id))
  for root in roots { both.link(root, root + u32(root_count)) }
  for id in root_count..id_count {
    for _ in 0..111 { both.link(u32(id), u32(id)) }
  }

  // A graph only starts batching once it has been large.
  for _ in 0..16 * 2048 { both.link(0, 0) }
  for _ in 0..16 * 2048 { expect both.real.unlink(0, 0) and both.plain.unlink(0, 0) }
  for _ in 0..2000 { both.link(u32(root_count), u32(root_count)) }
  expect both.real.pending.size() == 2000

  waves = marker.mark(both.real, roots, cheaper_direction).waves
  expect waves == both.plain.mark(roots, cheaper_direction).1
  expect waves[0].direction == :outward and waves[0].links_examined < root_count
}
