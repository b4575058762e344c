// Marks what can be reached from the roots, in waves that each go outward or inward.
//
// Any mixture of waves marks the same objects, because both kinds keep two things true: whatever is
// marked can be reached, and only the frontier can link a marked object to an unmarked one.
import bitset { BitSet }
import ./direction { Counts, Direction }
import ./graph { Graph, Id }

// What one wave was chosen from, and what it did.
pub data Wave { counts: Counts, direction: Direction, links_examined: Size, newly_marked: Size }

pub data Marks { marked: BitSet, waves: List<Wave> }

type Marker {
  marked: BitSet = BitSet(),
  // What the wave in progress has marked, which will be the next frontier.
  found: List<Id> = [],
  // Every unmarked object that has a holder, and some that have been marked since. The first inward
  // wave lists them, so that later ones don't have to pass over the whole heap.
  candidates: List<Id> = [],
  has_listed_candidates: Bool = false,
}

pub fn mark(graph: Graph, roots: [Id], choose: fn(Counts) -> Direction) -> Marks {
  var marker = Marker {}, frontier = List<Id>(), waves = List<Wave>()
  var counts = Counts { frontier_links: 0, unmarked_links: graph.link_count }
  for root in roots {
    if marker.marked.add(root) { frontier.push(root) }
  }

  while not frontier.is_empty() {
    counts.frontier_links = frontier.sum(id => graph.targets[id].size)
    counts.unmarked_links -= frontier.sum(id => graph.holders[id].size)

    direction = choose(counts)
    links_examined = match direction {
      :outward => marker.go_outward(graph, frontier)
      :inward => marker.go_inward(graph)
    }

    waves.push(Wave { counts, direction, links_examined, newly_marked: marker.found.size })
    swap(edit frontier, edit marker.found)
    marker.found.clear()
  }

  Marks { marked: marker.marked, waves }
}

// Marks the frontier's targets, and returns the number of links examined.
fn Marker.go_outward(edit self, graph: Graph, frontier: [Id]) -> Int {
  var examined = 0
  for id in frontier {
    for target in graph.targets[id] {
      examined += 1
      if @marked.add(target.other) { @found.push(target.other) }
    }
  }

  examined
}

fn Marker.list_candidates(edit self, graph: Graph) {
  for id, holders in graph.holders {
    if not holders.is_empty() and not @marked.has(id) { @candidates.push(u32(id)) }
  }

  @has_listed_candidates = true
}

// Marks each candidate that has a marked holder, and returns the number of links examined. A holder
// that this very wave has marked counts too, so the searches get shorter as the wave goes on.
fn Marker.go_inward(edit self, graph: Graph) -> Int {
  if not @has_listed_candidates { @list_candidates(graph) }

  var examined = 0, kept = 0
  for at in 0..@candidates.size {
    id = @candidates[at]
    if @marked.has(id) { continue }

    holders = graph.holders[id]
    if holders.find_where(holder => @marked.has(holder.other)) is some(first_marked) {
      examined += first_marked + 1
      @marked.add(id)
      @found.push(id)
    } else {
      examined += holders.size
      @candidates[kept] = id
      kept += 1
    }
  }

  @candidates.truncate(kept)
  examined
}
