// Deals with a forest's loose objects, until all that are left are in use.
//
// One that isn't in use looks among its holders for a new support, and then further back for a
// detour. If it finds neither, it's unmarked, which loosens those that it supported. Waves then
// find which of the unmarked can still be reached.
import ./block { holders, targets }
import ./detours { Detours }
import ./forest { Forest }
import ./graph { Graph, holders_mirror_targets }
import ./lists { Lists }
import ./packing { Id }

part proofs/repair

// The most links that one object's search for a support may read. A census has too many holders to
// try them all, and may well support nothing.
const search_limit = 128

// `is_edited` says that the object was loose before the repair began.
data Doubt { rank: Int, id: Id, is_edited: Bool }

type Support = found | none_marked | none_suitable

// Going by rank means that a new support is never unmarked later, so no object searches twice.
fn is_lower(one: Doubt, other: Doubt) -> Bool { one.rank < other.rank }

type Repair {
  in_use: Set<Id>,
  // The loose objects that aren't in use, and any that a detour has since passed through.
  doubts: Heap<Doubt> = Heap(),
  detours: Detours,
  // Counts each link that's read, whether from the graph or as a support.
  traced: Size = 0,
  budget: Size,
}

// Returns how many links it read. If those would be more than `budget`, it unmarks everything
// instead. `added` lists the objects that are new since the last follow-up, sorted.
internal fn repair(
  edit forest: Forest,
  graph: Graph,
  take in_use: Set<Id>,
  take added: List<Id>,
  budget: Size,
) -> Size {
  spec all = graph.lists()
  proved require graph.pending.is_empty() and forest.is_sound(all)
  claim forest.is_sound(all) and forest.has_objects_of(old forest) and result <= budget
  claim every id in forest.loose { (old in_use).has(id) }

  var work = Repair { in_use, detours: Detours(added), budget }
  loose = forest.take_loose()
  for done, id in loose {
    invariant work.is_in_step(forest, all) and forest.has_objects_of(old forest)
    invariant forest.has_marks_of(old forest)
    invariant every other: Id {
      work.times_missing(forest, other) == loose[done..].count_of(other)
    }

    prove loose[done..] == [id] + loose[done + 1..]
    work.loosen(edit forest, id, is_edited: true)
  }

  while work.doubts.pop(is_lower) is some(Doubt { id, is_edited, .. }) {
    invariant work.knows_the_loose(forest, all) and forest.has_objects_of(old forest)
    invariant identical(work.in_use, old in_use)

    if not forest.lacks_support(id) { continue }

    if is_edited { work.detours.pay_for_one() }
    support = work.find_support(edit forest, graph, id)
    if support is :found { continue }

    if support is :none_suitable and work.take_detour(edit forest, graph, id) { continue }

    if not work.unmark(edit forest, graph, id) {
      forest.unmark_all()
      return work.traced
    }
  }

  prove every id in forest.loose { forest.loose.count_of(id) > 0 }
  work.traced
}

fn Repair.loosen(edit self, edit forest: Forest, id: Id, is_edited: Bool) {
  claim forest.has_changed_support(old forest, id, id)
  claim forest.loose == old forest.loose + if @in_use.has(id) { [id] } else { [] }
  claim every other: Id {
    @times_doubted(other)
      == (old self).times_doubted(other) + Int(other == id and not @in_use.has(id))
  }

  if @in_use.has(id) {
    forest.loosen(id)
  } else {
    forest.clear_support(id)
    @doubts.push(Doubt { rank: forest.ranks[id], id, is_edited }, is_lower)
  }
}

fn Repair.find_support(edit self, edit forest: Forest, graph: Graph, id: Id) -> Support {
  spec all = graph.lists()
  proved require graph.pending.is_empty() and @is_dealing_with(id, forest, all)
  claim forest.has_objects_of(old forest)
  claim if result is :found {
    @knows_the_loose(forest, all)
  } else {
    @is_dealing_with(id, forest, all)
  }

  limit = min(@traced + search_limit, @budget)
  holding = graph.ends(id, holders)
  prove holding.others() == all.of(id, holders)
  proof holders_mirror_targets(graph)
  proof lists.mirrored_both_ways(all)
  var outcome = Support.none_marked
  for position in 0..holding.size {
    invariant @is_dealing_with(id, forest, all) and identical(forest, old forest)

    if @traced >= limit { break }

    holder = holding.other(position)
    @traced += 1
    if not forest.marked.has(holder) { continue }

    if @bring_below(edit forest, graph, holder, forest.ranks[id], limit) {
      forest.set_support(id, holder)
      return :found
    }

    outcome = :none_suitable
  }

  outcome
}

// Has each object on a detour support the next, at ranks just below this one's. Returns whether it
// found one that there was room for.
fn Repair.take_detour(edit self, edit forest: Forest, graph: Graph, id: Id) -> Bool {
  spec all = graph.lists()
  proved require graph.pending.is_empty() and @is_dealing_with(id, forest, all)
  claim forest.has_objects_of(old forest)
  claim if result { @knows_the_loose(forest, all) } else { @is_dealing_with(id, forest, all) }

  (found, traced) = @detours.find(forest, graph, @in_use, id, @budget - @traced)
  @traced += traced
  way = found else return false
  base = forest.ranks[id] - way.size + 1
  limit = min(@traced + search_limit, @budget)
  if not @bring_below(edit forest, graph, way[0], base + 1, limit) { return false }

  for at in 1..way.size {
    invariant @is_in_step(forest, all) and forest.has_objects_of(old forest)
    invariant @knows_all_but(id, forest)
    invariant at == 1 or not forest.is_loose(way[at - 1])

    if @in_use.has(way[at]) {
      panic("a detour starts at the first object in use that it meets")
    }

    forest.move(way[at], way[at - 1], base + at)
  }

  true
}

// Gets a marked object's rank below this one, by lowering it and its supports as far as they need.
// Returns false, and changes no rank, if those end at a doubt or `traced` reaches the limit.
// allow(deep-input): each level reads a link, so there are at most `search_limit` of them.
fn Repair.bring_below(
  edit self,
  edit forest: Forest,
  graph: Graph,
  id: Id,
  rank: Int,
  limit: Size,
) -> Bool {
  spec all = graph.lists()
  proved require forest.has_true_supports(all) and forest.marked.holds(id)
  decreases limit - @traced
  claim @traced <= max(old @traced, limit)
  claim if result {
    forest.rank_at(id) < rank
      and forest.has_true_supports(all)
      and @has_lowered(forest, old forest, id)
  } else {
    identical(forest, old forest)
  }

  if forest.ranks[id] < rank { return true }

  if @traced >= limit { return false }

  support = forest.support_of(id)
  @traced += Int(support is not none)
  if @in_use.has(id) {
    // It can do without a support, and then any rank will do.
    if support is not none { forest.loosen(id) }
  } else if support is not some(holder)
      or not @bring_below(edit forest, graph, holder, rank - 1, limit) {
    return false
  }

  forest.lower(id, rank - 1)
  true
}

// Returns false, and does nothing, if that could go over the budget.
fn Repair.unmark(edit self, edit forest: Forest, graph: Graph, id: Id) -> Bool {
  spec all = graph.lists()
  proved require graph.pending.is_empty() and @is_dealing_with(id, forest, all)
  claim forest.has_objects_of(old forest)
  claim if result { @knows_the_loose(forest, all) } else { @is_dealing_with(id, forest, all) }

  held = graph.ends(id, targets)
  prove held.others() == all.of(id, targets)
  if @traced + 2 * held.size > @budget { return false }

  for position in 0..held.size {
    invariant @is_dealing_with(id, forest, all) and forest.has_objects_of(old forest)
    invariant @traced <= old @traced + 2 * position
    invariant every at in 0..position {
      done = all.of(id, targets)[at]
      done == id or not forest.marked.holds(done) or forest.support_at(done) != id
    }

    target = held.other(position)
    support = forest.support_of(target)
    @traced += 1 + Int(support is not none)
    if support == id { @loosen(edit forest, target, is_edited: false) }
  }

  forest.unmark(id)
  true
}
