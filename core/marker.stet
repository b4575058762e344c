// Marks what can be reached from the roots, in waves that each go outward or inward.
//
// Any mixture of waves marks the same objects, because both kinds keep two things true: whatever is
// marked can be reached, and only the frontier can link a marked object to an unmarked one.
import parallel
import ./block { holders, targets }
import ./direction { Counts, Direction, cheaper_direction }
import ./graph { Graph }
import ./id_set { IdSet, each_member }
import ./inward { Candidates }
import ./packing { Id }

// A wave mostly waits for memory, so it asks for an object's list this many objects early.
const lookahead = 16

// What one wave was chosen from, and what it did.
pub data Wave { counts: Counts, direction: Direction, links_examined: Size, newly_marked: Size }

pub data Marks { marked: IdSet, waves: List<Wave> }

type Marker {
  counts: Counts,
  // The links that the unmarked objects hold.
  unmarked_targets: Int,
  marked: IdSet,
  // The frontier is the end of this list, in the order that it was found. But an inward wave leaves
  // its frontier with the candidates, since the next wave seldom needs it.
  found: List<Id> = [],
  frontier_start: Size = 0,
  unlisted_frontier: Size = 0,
  candidates: Candidates? = none,
}

pub fn mark(graph: Graph, roots: [Id], choose: fn(Counts) -> Direction) -> Marks {
  counts = Counts { frontier_links: 0, unmarked_links: graph.link_count }
  var marker = Marker { counts, unmarked_targets: graph.link_count, marked: IdSet(graph.id_count) }
  for root in roots { marker.reach(root) }
  marker.count_links(graph, 0)

  var waves = List<Wave>()
  while marker.frontier_start < marker.found.size or marker.unlisted_frontier > 0 {
    waves.push(match choose(marker.counts) {
      :outward => marker.go_outward(graph)
      :inward => marker.go_inward(graph)
    })
  }

  Marks { marked: marker.marked, waves }
}

// Marks an object and puts it on the frontier, unless it's marked already.
inline fn Marker.reach(edit self, id: Id) -> ignorable Bool {
  is_new = @marked.add(id)
  if is_new { @found.push(id) }
  is_new
}

// Marks the frontier's targets.
//
// The wave ends early if it marks so much that inward becomes the cheaper direction, and leaves the
// rest of its frontier to the next wave. Otherwise one that began just short of that point would go
// on to examine half of a dense heap's links.
//
// Counting a new object's links misses the cache. So that's put off, and done for many at once, for
// as long as even the most links that they could have wouldn't tip the counts.
simd fn Marker.go_outward(edit self, graph: Graph) -> Wave {
  if @unlisted_frontier > 0 and @candidates is some(candidates) {
    @found = candidates.newly_marked()
    @unlisted_frontier = 0
  }

  counts = @counts
  began_cheaper = cheaper_direction(counts) is :outward
  frontier_end = @found.size
  var examined = 0, counted = frontier_end, most_uncounted = 0
  for at in @frontier_start..frontier_end {
    if @found.get(at + 2 * lookahead) is some(later) { graph.prefetch_block(later) }
    if @found.get(at + lookahead) is some(soon) { graph.ends(soon, targets).prefetch_start(4) }

    held = @follow(graph, @found[at], id => { most_uncounted += graph.most_stored_ends(id) })
    examined += held
    @frontier_start = at + 1
    @counts.frontier_links -= held

    most_frontier_links = @counts.frontier_links + most_uncounted + 2 * graph.pending.size()
    if began_cheaper
        and cheaper_direction(Counts { ..@counts, frontier_links: most_frontier_links })
          is :inward {
      @count_links(graph, replace(edit counted, @found.size))
      most_uncounted = 0
      if cheaper_direction(@counts) is :inward { break }
    }
  }

  @count_links(graph, counted)
  Wave {
    counts,
    direction: :outward,
    links_examined: examined,
    newly_marked: @found.size - frontier_end,
  }
}

// Marks an object's targets, and returns how many it has. Their links are still to be counted.
inline fn Marker.follow(edit self, graph: Graph, holder: Id, on_new: fn(Id)) -> Size {
  stored = graph.ends(holder, targets)

  // Whether a target is new is a coin's toss, so this gathers the answers as bits, without a
  // branch.
  for first in 0..stored.size by 64 {
    var new: u64 = 0
    for at in 0..min(stored.size - first, 64) {
      new |= u64(Int(@marked.add(stored.other(first + at)))) << at
    }

    each_member(0, new, at => {
      target = stored.other(first + at)
      @found.push(target)
      on_new(target)
    })
  }

  pending = graph.pending.others(holder, targets)
  for target in pending {
    if @reach(target) { on_new(target) }
  }

  stored.size + pending.size
}

// Brings the counts up to date with the objects that were found from this position on.
fn Marker.count_links(edit self, graph: Graph, from: Size) {
  ids = @found[from..]
  (held, holding) = if graph.is_worth_threads(ids.size) {
    parts = parallel.map(ids.chunks(ids.size.ceil_div(4)).list(), part => links_of(graph, part))
    (parts.sum(part => part.0), parts.sum(part => part.1))
  } else {
    links_of(graph, ids)
  }

  @counts.frontier_links += held
  @unmarked_targets -= held
  @counts.unmarked_links -= holding
}

// How many targets these objects have, and how many holders.
fn links_of(graph: Graph, ids: [Id]) -> (Int, Int) {
  var held = 0, holding = 0
  for at, id in ids {
    if ids.get(at + 2 * lookahead) is some(soon) { graph.prefetch_block(soon) }
    held += graph.size(id, targets)
    holding += graph.size(id, holders)
  }

  (held, holding)
}

fn Marker.go_inward(edit self, graph: Graph) -> Wave {
  counts = @counts
  var candidates = @candidates.take() else Candidates(graph, @marked)
  tally = candidates.wave(graph, edit @marked, counts.unmarked_links)
  @candidates = candidates

  // The wave has found all that the frontier links to, so the next frontier is just what it marked.
  @found.clear()
  @frontier_start = 0
  @unlisted_frontier = tally.newly_marked
  @counts.frontier_links = @unmarked_targets - tally.targets_left
  @counts.unmarked_links = tally.holders_left
  @unmarked_targets = tally.targets_left
  Wave {
    counts,
    direction: :inward,
    links_examined: tally.examined,
    newly_marked: tally.newly_marked,
  }
}
