// Takes a heap through a generated history of edits, follow-ups and collections.
import random
import wavemark { FollowUp, Handle, LinkedHeap, Wave }
import ./choice { any_of }

// What the limits depend on.
data SinceFollowUp { in_use: List<Handle>, links_made: Int = 0, has_unlinked: Bool = false }

pub type History {
  pub rng: random.Rng,
  pub heap: LinkedHeap<Int>,
  // Oldest first.
  pub alive: List<Handle> = [],
  pub readonly in_use: List<Handle> = [],
  // How far apart in age a link's two objects may be. A small span makes a deep heap.
  span: Int,
  since: SinceFollowUp? = none,
}

pub fn History.new(seed: u64, take heap: LinkedHeap<Int> = LinkedHeap<Int>.new()) -> History {
  var rng = random.new(seed)
  span = 1 << rng.below(8)
  var history = History { rng, heap, span }
  history.add_objects(1 + history.rng.below(150))
  history.in_use.push(history.alive[0])
  history
}

pub fn History.any(edit self) -> Handle { any_of(@alive, edit @rng) }

fn History.near(edit self, at: Int) -> Handle {
  @alive[(at - @span + @rng.below(2 * @span + 1)).clamp(0, @alive.size - 1)]
}

fn History.link(edit self, holder: Handle, target: Handle) {
  @heap.link(holder, target)
  if edit @since is some(since) { since.links_made += 1 }
}

fn History.add_objects(edit self, count: Int) {
  (held_share, density) = ([0.0, 0.9, 1.0, 1.0][@rng.below(4)], @rng.below(6))
  for _ in 0..count {
    object = @heap.add(0)
    if not @alive.is_empty() and @rng.chance(held_share) {
      @link(@near(@alive.size - 1 - @span), object)
    }

    @alive.push(object)
    for _ in 0..@rng.below(density + 1) {
      other = @near(@alive.size - 1 - @span)
      @link(object, other)
      if @rng.chance(held_share / 2.0) { @link(other, object) }
    }
  }
}

fn History.unlink_one(edit self) {
  holder = @any()
  target = @rng.choice(@heap.targets(holder)) else return
  expect @heap.unlink(holder, target)
  if edit @since is some(since) { since.has_unlinked = true }
}

pub fn History.edit_some(edit self) {
  if @alive.is_empty() or @rng.chance(0.5) { @add_objects(1 + @rng.below(20)) }
  if @rng.chance(0.5) {
    for _ in 0..@rng.below(20) {
      at = @rng.below(@alive.size)
      @link(@alive[at], @near(at))
    }
  }

  if @rng.chance(0.6) {
    for _ in 0..1 << @rng.below(5) { @unlink_one() }
  }

  if @in_use.is_empty() or @rng.chance(0.4) { @in_use.push(@any()) }
  if @rng.chance(0.3) { @in_use.remove(@rng.below(@in_use.size)) }
}

// Compares the follow-up with a full collection of a copy, and holds it to the limits on what it
// may examine.
pub fn History.follow_up(edit self) -> FollowUp {
  var full = copy @heap
  link_count = full.link_count()
  expected = full.collect(@in_use)
  report = @heap.follow_up(@in_use)
  expect report.freed == expected.freed and report.links_swept == expected.links_swept

  @alive.retain(object => full.has(object))
  expect @heap.object_count() == @alive.size and @heap.link_count() == full.link_count()
  for object in @alive {
    expect @heap.targets(object) == full.targets(object)
    expect @heap.holders(object) == full.holders(object)
  }

  expect report.waves.all(wave => is_cheaper_way(wave))
  expect report.links_examined() <= 2 * link_count
  if @since is some(since)
      and not since.has_unlinked
      and Set.of(@in_use).has_all(Set.of(since.in_use)) {
    expect report.links_examined() <= 3 * since.links_made
  }

  @since = SinceFollowUp { in_use: @in_use }
  report
}

fn is_cheaper_way(wave: Wave) -> Bool {
  wave.direction == wavemark.cheaper_direction(wave.counts)
    and wave.links_examined <= min(wave.counts.frontier_links, wave.counts.unmarked_links)
}

pub fn History.collect(edit self) {
  @heap.collect(@in_use)
  @alive.retain(object => @heap.has(object))
  @since = none
}

// Adds objects that nothing older links to. They link to each other, and mostly to one older one.
pub fn History.abandon_import(edit self, size: Int) {
  source = @any()
  drafts = List.filled_by(size, _ => @heap.add(0))
  for draft in drafts {
    @link(draft, drafts[@rng.below(size)])
    @link(draft, if @rng.chance(0.8) { source } else { @any() })
  }
}
