// Takes a large heap and the plain version through the same history, and compares every answer.
// `stet test` runs parallel loops in order, so it takes a script to try them on real threads.
import bitset { BitSet }
import random
import wavemark { Counts, Direction, Handle, LinkedHeap }
import ../model/plain { PlainGraph }

data Differs { answer: Text, seed: Int }

// An object's value is its id in the plain version.
type Both {
  seed: Int,
  rng: random.Rng,
  heap: LinkedHeap<u32> = LinkedHeap<u32>.new(),
  plain: PlainGraph = PlainGraph {},
  // By id, for the object that has it or last had it.
  handles: List<Handle> = [],
  // Oldest first.
  alive: List<u32> = [],
  // Highest first. The heap also reuses the lowest id, and an inward wave's figures depend on that.
  reusable: List<u32> = [],
  freed: List<Handle> = [],
}

fn main() {
  for seed in 1..=2 {
    var both = Both { seed, rng: random.new(seed) }
    for round in 0..8 {
      // The first round is too small for batches, and later ones outgrow the links' packing.
      both.add_some(if round == 0 { 8000 } else { 60_000 })
      both.link_some(if round == 0 { 50_000 } else { 500_000 })
      both.unlink_some(20_000)
      both.link_some(1 + both.rng.below(20_000))

      // The newest links are still in their batch here.
      both.compare_lists()
      for rule in Rule.all { both.mark(rule) }

      // Now and then most of the heap goes, so that its memory is compacted.
      if round % 4 == 2 { both.abandon_newer_objects() }
      both.collect(Rule.all[round % Rule.all.size])
      both.compare_lists()
    }

    for rule in Rule.all { both.import_and_trim(rule) }
  }
}

fn Both.insist(self, is_same: Bool, answer: Str) {
  if not is_same { fail Differs { answer, seed: @seed } }
}

fn Both.add_some(edit self, count: Int) {
  for _ in 0..count {
    id = @reusable.pop() else u32(@handles.size)
    handle = @heap.add(id)
    @handles.grow_to(Int(id) + 1, handle)
    @handles[id] = handle
    @plain.include(id)
    @alive.push(id)
  }
}

// Old objects come up far more often, so that some lists get long and some links are made twice.
fn Both.any_age(edit self) -> Int {
  at = @rng.below(@alive.size)
  if @rng.chance(0.3) { at >> @rng.below(18) } else { at }
}

fn Both.link(edit self, holder: u32, target: u32) {
  @heap.link(@handles[holder], @handles[target])
  @plain.link(holder, target)
}

// The newest objects seldom have an older holder, so they're often garbage that holds survivors.
fn Both.link_some(edit self, count: Int) {
  for _ in 0..count {
    (one, other) = (@any_age(), @any_age())
    (older, newer) = (min(one, other), max(one, other))
    @link(@alive[newer], @alive[older])
    if newer < @alive.size * 3 / 4 or @rng.chance(0.002) { @link(@alive[older], @alive[newer]) }
  }
}

fn Both.unlink(edit self, holder: u32, target: u32) {
  was_linked = @heap.unlink(@handles[holder], @handles[target])
  @insist(was_linked == @plain.unlink(holder, target), "whether there was a link")
}

// Links are made in between, so that unlinks meet batches of many sizes.
fn Both.unlink_some(edit self, count: Int) {
  for _ in 0..count {
    if @rng.chance(0.01) { @link_some(@rng.below(1000)) }

    (holder, stranger) = (@any_age(), @any_age())
    linked = @rng.choice(@plain.targets[@alive[holder]]).map(end => end.other)
    target = if linked is some(other) and @rng.chance(0.9) { other } else { @alive[stranger] }
    @unlink(@alive[holder], target)
  }
}

// Removes every link from the oldest few objects to the rest.
fn Both.abandon_newer_objects(edit self) {
  kept = Set.of(@alive[..@alive.size / 64])
  for holder in kept {
    for end in @plain.targets[holder].filter(end => not kept.has(end.other)) {
      @unlink(holder, end.other)
    }
  }
}

// The first trim has pending links to store, and the second has slots to give back.
fn Both.import_and_trim(edit self, rule: Rule) {
  @add_some(150_000)
  @link_some(400_000)
  @trim()
  @link_some(20_000)
  @mark(rule)
  @abandon_newer_objects()
  @collect(rule)
  @trim()
  @compare_lists()
}

// The plain version keeps its empty lists, which makes no difference to any answer.
fn Both.trim(edit self) {
  @heap.trim()
  slot_count = @alive.max().map(id => Int(id) + 1) else 0
  @handles.truncate(slot_count)
  @reusable.retain(id => id < slot_count)
}

type Rule = usual | outward | inward | mixed

fn direction_of(rule: Rule, counts: Counts) -> Direction {
  match rule {
    :usual => wavemark.cheaper_direction(counts)
    :outward => :outward
    :inward => :inward
    :mixed => if (counts.frontier_links + counts.unmarked_links) % 2 == 0 {
      :inward
    } else {
      :outward
    }
  }
}

// Both are among the oldest few objects.
fn Both.roots(edit self) -> List<u32> {
  List.filled_by(2, _ => @alive[@rng.below(@alive.size / 64)])
}

fn Both.handles_of(self, ids: [u32]) -> List<Handle> { ids.map(id => @handles[id]) }

fn ids_in(set: BitSet) -> List<u32> { set.list().map(id => u32(id)) }

fn Both.mark(edit self, rule: Rule) {
  roots = @roots()
  marking = @heap.mark(@handles_of(roots), counts => direction_of(rule, counts))
  (marked, waves) = @plain.mark(roots, counts => direction_of(rule, counts))
  @insist(marking.marked == @handles_of(ids_in(marked)), "what {rule} marking finds")
  @insist(marking.waves == waves, "the waves of {rule} marking")
}

fn Both.collect(edit self, rule: Rule) {
  roots = @roots()
  report = @heap.collect_by(@handles_of(roots), counts => direction_of(rule, counts))
  (marked, waves) = @plain.mark(roots, counts => direction_of(rule, counts))
  garbage = @alive.filter(id => not marked.has(id)).sorted()
  @insist(report.freed == @handles_of(garbage), "what's freed")
  @insist(report.waves == waves, "a collection's waves")
  @insist(report.links_swept == @plain.sweep(garbage, marked), "the links swept")

  @alive.retain(id => marked.has(id))
  @reusable = (@reusable + garbage).sorted().reversed()
  @freed.extend(report.freed)
}

fn Both.compare_lists(self) {
  @insist(@heap.object_count() == @alive.size, "the number of objects")
  @insist(@heap.link_count() == @plain.link_count(), "the number of links")
  @insist(@freed.all(handle => not @heap.has(handle)), "what a freed object's handle finds")
  for id in @alive {
    object = @handles[id]
    @insist(@heap.get(object) == id, "a value")
    @insist(@heap.targets(object) == @plain.targets[id].map(end => @handles[end.other]), "targets")
    @insist(@heap.holders(object) == @plain.holders[id].map(end => @handles[end.other]), "holders")
  }
}
