// Marks what can be reached from the roots, in waves that each go outward or inward.
//
// Any mixture of waves marks the same objects, because both kinds keep two things true: whatever is
// marked can be reached, and only the frontier can link a marked object to an unmarked one.
import ./block { holders, targets }
import ./direction { Counts, Direction, cheaper_direction }
import ./graph { Graph }
import ./id_set { IdSet }
import ./inward { Candidates }
import ./packing { Id }

// A wave mostly waits for memory, so it asks for an object's list this many objects early.
const lookahead = 16

// What one wave was chosen from, and what it did.
pub data Wave { counts: Counts, direction: Direction, links_examined: Size, newly_marked: Size }

pub data Marks { marked: IdSet, waves: List<Wave> }

type Marker {
  counts: Counts,
  marked: IdSet,
  // The frontier is the end of this list, in the order that it was found. But an inward wave leaves
  // its frontier with the candidates, since the next wave seldom needs it.
  found: List<Id> = [],
  frontier_start: Size = 0,
  unlisted_frontier: Size = 0,
  candidates: Candidates? = none,
}

pub fn mark(graph: Graph, roots: [Id], choose: fn(Counts) -> Direction) -> Marks {
  counts = Counts { frontier_links: 0, unmarked_links: graph.link_count }
  var marker = Marker { counts, marked: IdSet(graph.id_count) }
  for root in roots { marker.reach(graph, root) }

  var waves = List<Wave>()
  while marker.frontier_start < marker.found.size or marker.unlisted_frontier > 0 {
    waves.push(match choose(marker.counts) {
      :outward => marker.go_outward(graph)
      :inward => marker.go_inward(graph)
    })
  }

  Marks { marked: marker.marked, waves }
}

// Marks an object and puts it on the frontier, unless it's marked already.
inline fn Marker.reach(edit self, graph: Graph, id: Id) {
  if not @marked.add(id) { return }

  @found.push(id)
  @counts.frontier_links += graph.size(id, targets)
  @counts.unmarked_links -= graph.size(id, holders)
}

// Marks the frontier's targets.
//
// The wave ends early if it marks so much that inward becomes the cheaper direction, and leaves the
// rest of its frontier to the next wave. Otherwise one that began just short of that point would go
// on to examine half of a dense heap's links.
fn Marker.go_outward(edit self, graph: Graph) -> Wave {
  if @unlisted_frontier > 0 and @candidates is some(candidates) {
    @found = candidates.newly_marked()
    @unlisted_frontier = 0
  }

  counts = @counts
  began_cheaper = cheaper_direction(@counts) is :outward
  frontier_end = @found.size
  var examined = 0
  for at in @frontier_start..frontier_end {
    if @found.get(at + 2 * lookahead) is some(later) { graph.prefetch_block(later) }
    if @found.get(at + lookahead) is some(soon) { graph.ends(soon, targets).prefetch_start() }

    held = graph.ends(@found[at], targets)
    for position in 0..held.size { @reach(graph, held.other(position)) }
    pending = graph.pending.others(@found[at], targets)
    for target in pending { @reach(graph, target) }

    examined += held.size + pending.size
    @frontier_start = at + 1
    @counts.frontier_links -= held.size + pending.size
    if began_cheaper and cheaper_direction(@counts) is :inward { break }
  }

  newly_marked = @found.size - frontier_end
  Wave { counts, direction: :outward, links_examined: examined, newly_marked }
}

fn Marker.go_inward(edit self, graph: Graph) -> Wave {
  counts = @counts
  var candidates = @candidates.take() else Candidates(graph, @marked)
  tally = candidates.wave(graph, edit @marked, counts.unmarked_links)
  @candidates = candidates

  // The wave has found all that the frontier links to, so the next frontier is just what it marked.
  @found.clear()
  @frontier_start = 0
  @unlisted_frontier = tally.newly_marked
  @counts.frontier_links = tally.targets
  @counts.unmarked_links -= tally.holders
  Wave {
    counts,
    direction: :inward,
    links_examined: tally.examined,
    newly_marked: tally.newly_marked,
  }
}
