// Searches backward from an object that has lost its support, for another way to it.
//
// The way may run against the forest, through objects that are loose or that hang from the object
// itself. That's what a few rearranged neighbors look like.
import ./block { holders, targets }
import ./forest { Forest }
import ./graph { Graph, holders_mirror_targets }
import ./lists { Lists }
import ./meter { Meter }
import ./packing { Id }

// How far back a search goes. Reading an object's support counts as 1, and so does reading the
// holders of one that's new or loose, since the way most likely leads through those. Reading any
// other object's holders counts as 1 for each.
const max_distance = 128

// A longer list would use up a search's links before it had tried anything else.
const max_holders = 128

// An object whose support, or else whose holders, a search has yet to read.
data Lead { distance: Int, id: Id, is_for_holders: Bool }

fn is_nearer(one: Lead, other: Lead) -> Bool { one.distance < other.distance }

pub type Detours {
  // The objects that were added since the last follow-up, sorted.
  added: List<Id>,
  // For each object that a search has met, the next one on the way, or none at its end. Those of a
  // failed search stay here, so that the objects of a part that's cut off don't all go through it.
  next: Map<Id, Id?> = Map(),
  leads: Heap<Lead> = Heap(),
}

pub spec fn Detours.follows_links(self, all: Lists) -> Bool {
  every holder, next in @next {
    next is not some(target) or all.of(holder, targets).has(target)
  }
}

pub fn Detours.new(take added: List<Id>) -> Detours { Detours { added } }

// Looks for a path of links that ends at this object, and starts at one that's in use or has a
// lower rank. It reads no more links than the meter has left.
internal fn Detours.find(
  edit self,
  forest: Forest,
  graph: Graph,
  in_use: Set<Id>,
  end: Id,
  edit meter: Meter,
) -> List<Id>? {
  spec all = graph.lists()
  proved require graph.pending.is_empty() and forest.has_true_supports(all) and @follows_links(all)
  claim @follows_links(all) and meter.budget == old meter.budget
  claim if result is some(way) {
    all.is_way(way, end) and way[0] != end and forest.marked.holds(way[0])
  }

  if @next.has(end) { return none }

  known = @next.size
  start = try @search(forest, graph, in_use, end, edit meter)
  var last = start
  var way: List<Id> = [last]
  while last != end {
    invariant all.is_way(way, last) and way[0] == start

    last = @next[last] else panic("a search only meets objects that lead to its end")
    way.push(last)
  }

  while @next.size > known { @next.swap_remove(@next.key_at(@next.size - 1)) }

  way
}

// Returns the way's start.
fn Detours.search(
  edit self,
  forest: Forest,
  graph: Graph,
  in_use: Set<Id>,
  end: Id,
  edit meter: Meter,
) -> Id? {
  spec all = graph.lists()
  proved require graph.pending.is_empty() and forest.has_true_supports(all) and @follows_links(all)
  claim @follows_links(all) and meter.budget == old meter.budget
  claim if result is some(start) { start != end and forest.marked.holds(start) }

  @next[end] = none
  @leads.clear()
  @leads.push(Lead { distance: 0, id: end, is_for_holders: true }, is_nearer)
  while @leads.pop(is_nearer) is some(Lead { distance, id, is_for_holders }) {
    invariant @follows_links(all) and @next.has(end)

    count = if is_for_holders { graph.size(id, holders) } else { 1 }
    if count > min(max_holders, meter.left) { continue }

    for position in 0..count {
      invariant @follows_links(all) and @next.has(end) and meter.left >= count - position

      holder = read_holder(forest, graph, id, if is_for_holders { position } else { none })
      meter.count(1)
      if not forest.marked.has(holder) or @next.has(holder) { continue }

      @next[holder] = id
      if forest.ranks[holder] < forest.ranks[end] or in_use.has(holder) { return holder }

      @add_leads(forest, graph, holder, distance)
    }
  }

  none
}

// With no position, it reads the object's support.
inline fn read_holder(forest: Forest, graph: Graph, id: Id, position: Size?) -> Id {
  spec all = graph.lists()
  proved require graph.pending.is_empty() and forest.has_true_supports(all)
  proved require position is not some(at) or at < all.size(id, holders)
  claim all.of(result, targets).has(id)

  at = position else return forest.support_of(id) else panic("a loose object has no such lead")
  holding = graph.ends(id, holders)
  proof holders_mirror_targets(graph)
  proof lists.mirrored_both_ways(all)
  holding.other(at)
}

fn Detours.add_leads(edit self, forest: Forest, graph: Graph, id: Id, distance: Int) {
  if distance >= max_distance { return }

  is_new = @added.get(@added.partition_point(other => other < id)) == id
  length = if is_new or forest.lacks_support(id) { 1 } else { graph.size(id, holders) }
  if distance + length <= max_distance {
    @leads.push(Lead { distance: distance + length, id, is_for_holders: true }, is_nearer)
  }

  if length > 1 {
    @leads.push(Lead { distance: distance + 1, id, is_for_holders: false }, is_nearer)
  }
}
