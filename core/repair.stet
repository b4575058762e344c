// Deals with a forest's loose objects, until all that are left are in use.
//
// One that isn't in use searches for a new support, in up to three steps:
// 1. It tries each of its holders.
// 2. It looks further back, for a detour.
// 3. It makes room in the ranking for that detour.
// If the search fails, the object is unmarked, which loosens those that it supported. Waves then
// find which of the unmarked can still be reached.
import ./block { holders, targets }
import ./detours { Detours }
import ./forest { Forest }
import ./graph { Graph, holders_mirror_targets }
import ./lists { Lists }
import ./meter { Meter }
import ./packing { Id }

part proofs/repair

// The most links that each of those steps may read. The first has a limit because a census has too
// many holders to try them all, and may well support nothing.
const links_to_try_holders = 128
const links_to_find_detour = 512
const links_to_make_room = 128

// `is_edited` says that the object was loose before the repair began.
data Doubt { rank: Int, id: Id, is_edited: Bool }

// What trying an object's holders came to. A marked one is unsuitable if it can't be ranked before
// the object.
type Support = found | none_marked | none_suitable

// Going by rank means that a new support is never unmarked later, so no object searches twice.
fn is_lower(one: Doubt, other: Doubt) -> Bool { one.rank < other.rank }

type Repair {
  in_use: Set<Id>,
  // The loose objects that aren't in use, and any that a detour has since passed through.
  doubts: Heap<Doubt> = Heap(),
  detours: Detours,
  // The links that may still go on finding detours. Each removed link or closed record pays for one
  // search, and what hung from it only gets what's left, or a large part would be slow to cut off.
  detour_credit: Size = 0,
  meter: Meter,
}

// Returns how many links it read. If those would be more than `budget`, it unmarks everything
// instead. `added` lists the objects that are new since the last follow-up, sorted.
internal fn repair(
  edit forest: Forest,
  graph: Graph,
  take in_use: Set<Id>,
  take added: List<Id>,
  budget: Size,
) -> Size {
  spec all = graph.lists()
  proved require graph.pending.is_empty() and forest.is_sound(all)
  claim forest.is_sound(all) and forest.has_objects_of(old forest) and result <= budget
  claim every id in forest.loose { (old in_use).has(id) }

  var work = Repair { in_use, detours: Detours(added), meter: Meter(budget) }
  loose = forest.take_loose()
  for done, id in loose {
    invariant work.is_in_step(forest, all) and forest.has_objects_of(old forest)
    invariant forest.has_marks_of(old forest)
    invariant every other: Id {
      work.times_missing(forest, other) == loose[done..].count_of(other)
    }

    prove loose[done..] == [id] + loose[done + 1..]
    work.loosen(edit forest, id, is_edited: true)
  }

  while work.doubts.pop(is_lower) is some(Doubt { id, is_edited, .. }) {
    invariant work.knows_the_loose(forest, all) and forest.has_objects_of(old forest)
    invariant identical(work.in_use, old in_use)

    if not forest.lacks_support(id) { continue }

    if is_edited { work.detour_credit += links_to_find_detour }
    support = work.try_holders(edit forest, graph, id)
    if support is :found { continue }

    // A detour only goes through marked objects, so it needs a marked holder. Any that the first
    // step had no links left to try is out of a detour's reach too.
    if support is :none_suitable and work.take_detour(edit forest, graph, id) { continue }

    if not work.unmark(edit forest, graph, id) {
      forest.unmark_all()
      return work.meter.traced
    }
  }

  prove every id in forest.loose { forest.loose.count_of(id) > 0 }
  work.meter.traced
}

fn Repair.loosen(edit self, edit forest: Forest, id: Id, is_edited: Bool) {
  claim forest.has_changed_support(old forest, id, id)
  claim forest.loose == old forest.loose + if @in_use.has(id) { [id] } else { [] }
  claim every other: Id {
    @times_doubted(other)
      == (old self).times_doubted(other) + Int(other == id and not @in_use.has(id))
  }

  if @in_use.has(id) {
    forest.loosen(id)
  } else {
    forest.clear_support(id)
    @doubts.push(Doubt { rank: forest.ranks[id], id, is_edited }, is_lower)
  }
}

// The search's first step.
fn Repair.try_holders(edit self, edit forest: Forest, graph: Graph, id: Id) -> Support {
  spec all = graph.lists()
  proved require graph.pending.is_empty() and @is_dealing_with(id, forest, all)
  claim forest.has_objects_of(old forest)
  claim if result is :found {
    @knows_the_loose(forest, all)
  } else {
    @is_dealing_with(id, forest, all)
  }

  @meter.begin_step(links_to_try_holders)
  holding = graph.ends(id, holders)
  prove holding.others() == all.of(id, holders)
  proof holders_mirror_targets(graph)
  proof lists.mirrored_both_ways(all)
  var outcome = Support.none_marked
  for position in 0..holding.size {
    invariant @is_dealing_with(id, forest, all) and identical(forest, old forest)

    if @meter.left() <= 0 { break }

    holder = holding.other(position)
    @meter.count(1)
    if not forest.marked.has(holder) { continue }

    if @bring_below(edit forest, graph, holder, forest.ranks[id]) {
      forest.set_support(id, holder)
      return :found
    }

    outcome = :none_suitable
  }

  outcome
}

// The search's other two steps. Has each object on a detour support the next, at ranks just below
// this one's. Returns whether it found one that there was room for.
fn Repair.take_detour(edit self, edit forest: Forest, graph: Graph, id: Id) -> Bool {
  spec all = graph.lists()
  proved require graph.pending.is_empty() and @is_dealing_with(id, forest, all)
  claim forest.has_objects_of(old forest)
  claim if result { @knows_the_loose(forest, all) } else { @is_dealing_with(id, forest, all) }

  if @detour_credit == 0 { return false }

  @meter.begin_step(min(links_to_find_detour, @detour_credit))
  traced_before = @meter.traced
  found = @detours.find(forest, graph, @in_use, id, edit @meter)
  @detour_credit -= @meter.traced - traced_before
  way = found else return false

  @meter.begin_step(links_to_make_room)
  base = forest.ranks[id] - way.size + 1
  if not @bring_below(edit forest, graph, way[0], base + 1) { return false }

  for at in 1..way.size {
    invariant @is_in_step(forest, all) and forest.has_objects_of(old forest)
    invariant @knows_all_but(id, forest)
    invariant at == 1 or not forest.is_loose(way[at - 1])

    if @in_use.has(way[at]) {
      panic("a detour starts at the first object in use that it meets")
    }

    forest.move(way[at], way[at - 1], base + at)
  }

  true
}

// Gets a marked object's rank below this one, by lowering it and its supports as far as they need.
// Returns false, and changes no rank, if those end at a doubt or the step runs out of links.
// allow(deep-input): each level reads a link, so there are no more than the step may read.
fn Repair.bring_below(edit self, edit forest: Forest, graph: Graph, id: Id, rank: Int) -> Bool {
  spec all = graph.lists()
  proved require forest.has_true_supports(all) and forest.marked.holds(id)
  decreases @meter.left()
  claim @meter.budget == old @meter.budget
  claim if result {
    forest.rank_at(id) < rank
      and forest.has_true_supports(all)
      and @has_lowered(forest, old forest, id)
  } else {
    identical(forest, old forest)
  }

  if forest.ranks[id] < rank { return true }

  if @meter.left() <= 0 { return false }

  support = forest.support_of(id)
  @meter.count(Int(support is not none))
  if @in_use.has(id) {
    // It can do without a support, and then any rank will do.
    if support is not none { forest.loosen(id) }
  } else if support is not some(holder) or not @bring_below(edit forest, graph, holder, rank - 1) {
    return false
  }

  forest.lower(id, rank - 1)
  true
}

// Returns false, and does nothing, if that could go over the budget.
fn Repair.unmark(edit self, edit forest: Forest, graph: Graph, id: Id) -> Bool {
  spec all = graph.lists()
  proved require graph.pending.is_empty() and @is_dealing_with(id, forest, all)
  claim forest.has_objects_of(old forest)
  claim if result { @knows_the_loose(forest, all) } else { @is_dealing_with(id, forest, all) }

  held = graph.ends(id, targets)
  prove held.others() == all.of(id, targets)

  // It reads each link, and at most one support for each.
  @meter.begin_step(2 * held.size)
  if @meter.left() < 2 * held.size { return false }

  for position in 0..held.size {
    invariant @is_dealing_with(id, forest, all) and forest.has_objects_of(old forest)
    invariant @meter.left() >= 2 * (held.size - position)
    invariant every at in 0..position {
      done = all.of(id, targets)[at]
      done == id or not forest.marked.holds(done) or forest.support_at(done) != id
    }

    target = held.other(position)
    support = forest.support_of(target)
    @meter.count(1 + Int(support is not none))
    if support == id { @loosen(edit forest, target, is_edited: false) }
  }

  forest.unmark(id)
  true
}
