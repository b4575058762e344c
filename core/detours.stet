// Searches backward from an object that has lost its support, for another way to it.
//
// The way may run against the forest, through objects that are loose or that hang from the object
// itself. That's what a few rearranged neighbors look like.
import ./block { holders, targets }
import ./forest { Forest }
import ./graph { Graph, holders_mirror_targets }
import ./lists { Lists }
import ./meter { Meter }
import ./packing { Id }

// How far back a search goes. Reading an object's support counts as 1, and so does reading the
// holders of one that's new or loose, since the way most likely leads through those. Reading any
// other object's holders counts as 1 for each.
const max_distance = 128

// A longer list would use up a search's links before it had tried anything else.
const max_holders = 128

// An object that the current search has met. It links to the one at position `next` of the trail,
// unless it's the first there, which is where the way ends.
data Stop { id: Id, next: Size }

type Reading = support | holders

// What a search has yet to read of the object at this position of the trail.
data Lead { distance: Int, at: Size, reading: Reading }

fn is_nearer(one: Lead, other: Lead) -> Bool { one.distance < other.distance }

pub type Detours {
  // The objects that were added since the last follow-up, sorted.
  added: List<Id>,
  // The objects that no search may enter. Those that a failed search has met stay here, so that the
  // objects of a part that's cut off don't all go through it.
  visited: Map<Id, ()> = Map(),
  // These two are the current search's, and are only kept to reuse their memory.
  trail: List<Stop> = [],
  leads: Heap<Lead> = Heap(),
}

pub fn Detours.new(take added: List<Id>) -> Detours { Detours { added } }

// Returns false if the object has been visited already. With a Set in place of the Map, cutting off
// small parts took about 3% longer.
inline fn Detours.visit(edit self, id: Id) -> Bool { @visited.put(id, ()) is none }

// Whether the trail begins with this object, and each other links to one before it.
spec fn Detours.leads_to(self, end: Id, all: Lists) -> Bool {
  @trail.size > 0 and @trail[0].id == end and every at in 1..@trail.size {
    Stop { id, next } = @trail[at]
    id != end and next < at and all.of(id, targets).has(@trail[next].id)
  }
}

// Looks for a path of links that ends at this object, and starts at one that's in use or has a
// lower rank. It reads no more links than the meter has left.
internal fn Detours.find(
  edit self,
  forest: Forest,
  graph: Graph,
  in_use: Set<Id>,
  end: Id,
  edit meter: Meter,
) -> List<Id>? {
  spec all = graph.lists()
  proved require graph.pending.is_empty() and forest.has_true_supports(all)
  claim meter.budget == old meter.budget
  claim if result is some(way) {
    all.is_way(way, end) and way[0] != end and forest.marked.holds(way[0])
  }

  if not @visit(end) { return none }

  start = try @search(forest, graph, in_use, end, edit meter)

  // This search hasn't shown that any object is a dead end, so later ones may enter them all again.
  for stop in reverse @trail { @visited.swap_remove(stop.id) }

  var at = start, way: List<Id> = [@trail[start].id]
  while at > 0 {
    invariant at < @trail.size and all.is_way(way, @trail[at].id) and way[0] == @trail[start].id
    decreases at

    at = @trail[at].next
    way.push(@trail[at].id)
  }

  way
}

// Makes a new trail, nearest objects first, and returns the position of the way's start in it.
fn Detours.search(
  edit self,
  forest: Forest,
  graph: Graph,
  in_use: Set<Id>,
  end: Id,
  edit meter: Meter,
) -> Size? {
  spec all = graph.lists()
  proved require graph.pending.is_empty() and forest.has_true_supports(all) and @visited.has(end)
  claim @leads_to(end, all) and meter.budget == old meter.budget
  claim if result is some(start) {
    0 < start < @trail.size and forest.marked.holds(@trail[start].id)
  }

  @trail.clear()
  @trail.push(Stop { id: end, next: 0 })
  @leads.clear()
  @leads.push(Lead { distance: 0, at: 0, reading: :holders }, is_nearer)
  while @leads.pop(is_nearer) is some(Lead { distance, at, reading }) {
    invariant @leads_to(end, all) and @visited.has(end)

    id = @trail[at].id
    count = match reading {
      :support => 1
      :holders => graph.size(id, holders)
    }

    if count > min(max_holders, meter.left()) { continue }

    for position in 0..count {
      holder = match reading {
        :support => forest.support_of(id) else panic("a loose object has no such lead")
        :holders => holder_at(graph, id, position)
      }

      meter.count(1)
      if not forest.marked.has(holder) or not @visit(holder) { continue }

      newest = @trail.size
      @trail.push(Stop { id: holder, next: at })
      if forest.ranks[holder] < forest.ranks[end] or in_use.has(holder) { return newest }

      @add_leads(forest, graph, newest, distance)
    }
  }

  none
}

inline fn holder_at(graph: Graph, id: Id, position: Size) -> Id {
  spec all = graph.lists()
  proved require graph.pending.is_empty() and position < all.size(id, holders)
  claim all.of(result, targets).has(id)

  holding = graph.ends(id, holders)
  proof holders_mirror_targets(graph)
  proof lists.mirrored_both_ways(all)
  holding.other(position)
}

inline fn Detours.add_leads(edit self, forest: Forest, graph: Graph, at: Size, distance: Int) {
  if distance >= max_distance { return }

  id = @trail[at].id
  is_new = @added.get(@added.partition_point(other => other < id)) == id
  length = if is_new or forest.lacks_support(id) { 1 } else { graph.size(id, holders) }
  if distance + length <= max_distance {
    @leads.push(Lead { distance: distance + length, at, reading: :holders }, is_nearer)
  }

  if length > 1 {
    @leads.push(Lead { distance: distance + 1, at, reading: :support }, is_nearer)
  }
}
