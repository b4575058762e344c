// Marks what can be reached from the roots, in waves that each go outward or inward.
//
// Any mixture of waves marks the same objects, because both kinds keep two things true: whatever is
// marked can be reached, and only the frontier can link a marked object to an unmarked one.
import bitset { BitSet }
import ./block { holders, targets }
import ./direction { Counts, Direction, cheaper_direction }
import ./graph { Graph }
import ./packing { Id }

// Both kinds of wave mostly wait for memory, so they ask for an object's list this many objects
// early.
const lookahead = 16

// What one wave was chosen from, and what it did.
pub data Wave { counts: Counts, direction: Direction, links_examined: Size, newly_marked: Size }

pub data Marks { marked: BitSet, waves: List<Wave> }

type Marker {
  counts: Counts,
  marked: BitSet = BitSet(),
  // The marked objects, in the order that they were found. The frontier is the end of this list.
  found: List<Id> = [],
  frontier_start: Size = 0,
  // Every unmarked object that has a holder, and some that have been marked since. The first inward
  // wave lists them, so that later ones don't have to pass over the whole heap.
  candidates: List<Id> = [],
  has_listed_candidates: Bool = false,
}

pub fn mark(graph: Graph, roots: [Id], choose: fn(Counts) -> Direction) -> Marks {
  var marker = Marker { counts: Counts { frontier_links: 0, unmarked_links: graph.link_count } }
  for root in roots { marker.reach(graph, root) }

  var waves = List<Wave>()
  while marker.frontier_start < marker.found.size {
    counts = marker.counts
    found_before = marker.found.size
    direction = choose(counts)
    links_examined = match direction {
      :outward => marker.go_outward(graph)
      :inward => marker.go_inward(graph)
    }

    newly_marked = marker.found.size - found_before
    waves.push(Wave { counts, direction, links_examined, newly_marked })
  }

  Marks { marked: marker.marked, waves }
}

// Marks an object and puts it on the frontier, unless it's marked already.
inline fn Marker.reach(edit self, graph: Graph, id: Id) {
  if @marked.has(id) { return }

  @marked.add(id)
  @found.push(id)
  @counts.frontier_links += graph.size(id, targets)
  @counts.unmarked_links -= graph.size(id, holders)
}

// Marks the frontier's targets, and returns the number of links examined.
//
// The wave ends early if it marks so much that inward becomes the cheaper direction, and leaves the
// rest of its frontier to the next wave. Otherwise one that began just short of that point would go
// on to examine half of a dense heap's links.
fn Marker.go_outward(edit self, graph: Graph) -> Int {
  began_cheaper = cheaper_direction(@counts) is :outward
  frontier_end = @found.size
  var examined = 0
  for at in @frontier_start..frontier_end {
    if @found.get(at + 2 * lookahead) is some(later) { graph.prefetch_block(later) }
    if @found.get(at + lookahead) is some(soon) { graph.ends(soon, targets).prefetch_start() }

    held = graph.ends(@found[at], targets)
    for position in 0..held.size { @reach(graph, held.other(position)) }
    pending = graph.pending.others(@found[at], targets)
    for target in pending { @reach(graph, target) }

    examined += held.size + pending.size
    @frontier_start = at + 1
    @counts.frontier_links -= held.size + pending.size
    if began_cheaper and cheaper_direction(@counts) is :inward { break }
  }

  examined
}

// Marks each candidate that has a marked holder, and returns the number of links examined. A holder
// that this very wave has marked counts too, so the searches get shorter as the wave goes on.
fn Marker.go_inward(edit self, graph: Graph) -> Int {
  if not @has_listed_candidates { @list_candidates(graph) }

  // This wave will find all that the frontier links to, so the next frontier is just what it marks.
  @frontier_start = @found.size
  @counts.frontier_links = 0

  var examined = 0, kept = 0
  for at in 0..@candidates.size {
    if @candidates.get(at + lookahead) is some(soon) { graph.ends(soon, holders).prefetch(0) }

    id = @candidates[at]
    if @marked.has(id) { continue }

    if graph.find_holder(id, holder => @marked.has(holder)) is some(first_marked) {
      examined += first_marked + 1
      @reach(graph, id)
    } else {
      examined += graph.size(id, holders)
      @candidates[kept] = id
      kept += 1
    }
  }

  @candidates.truncate(kept)
  examined
}

fn Marker.list_candidates(edit self, graph: Graph) {
  for id in 0..graph.id_count {
    if graph.size(u32(id), holders) > 0 and not @marked.has(id) { @candidates.push(u32(id)) }
  }

  @has_listed_candidates = true
}
