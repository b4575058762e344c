// A follow-up's waves, which carry on from what a forest has marked and note each object's support.
//
// They follow the same rules as those of marker.stet. But that one starts with nothing marked, and
// its inward waves pass over every id.
import ./block { holders, targets }
import ./direction { Counts, cheaper_direction }
import ./forest { Forest }
import ./graph { Graph }
import ./marker { Wave }
import ./outward { links_of }
import ./packing { Id }

// A wave mostly waits for memory, so it asks for an object's list this many objects early.
const lookahead = 16

type Growth {
  counts: Counts,
  // The marked objects that no wave has dealt with yet. At first that's all of them, since any may
  // have gained a link. They're only listed if the first wave will go outward.
  frontier: List<Id>,
  // Every unmarked object that has a holder, and maybe some others, once a wave has gone inward.
  candidates: List<Id>? = none,
  waves: List<Wave> = [],
}

// Marks all that can be reached from what's marked, or from those in use.
//
// An object in use is only marked as loose if no wave reaches it, since it may soon be closed, and
// all that it supports would then be in doubt. `long_in_use` is some of them, which go before the
// others.
internal fn grow(edit forest: Forest, graph: Graph, long_in_use: [Id], in_use: [Id]) -> List<Wave> {
  var growth = Growth.new(forest, graph)
  growth.spread_from(edit forest, graph, long_in_use)
  growth.spread_from(edit forest, graph, in_use)
  forest.drop_marked()
  growth.waves
}

fn Growth.new(forest: Forest, graph: Graph) -> Growth {
  unmarked = links_of(graph, forest.unmarked)
  counts = Counts {
    frontier_links: graph.link_count - unmarked.held,
    unmarked_links: unmarked.holding,
  }

  frontier = if cheaper_direction(counts) is :outward { forest.marked.list() } else { [] }
  Growth { counts, frontier }
}

fn Growth.spread_from(edit self, edit forest: Forest, graph: Graph, roots: [Id]) {
  for root in roots { @reach(edit forest, graph, root, none) }

  while @counts.frontier_links > 0 and @counts.unmarked_links > 0 {
    counts = @counts
    direction = cheaper_direction(counts)
    (links_examined, newly_marked) = match direction {
      :outward => @go_outward(edit forest, graph)
      :inward => @go_inward(edit forest, graph)
    }

    @waves.push(Wave { counts, direction, links_examined, newly_marked })
  }
}

// Marks an object and puts it on the frontier, unless it's marked already.
inline fn Growth.reach(edit self, edit forest: Forest, graph: Graph, id: Id, holder: Id?) {
  if forest.marked.has(id) { return }

  forest.mark(id, holder)
  @frontier.push(id)
  @counts.frontier_links += graph.size(id, targets)
  @counts.unmarked_links -= graph.size(id, holders)
}

// Each kind of wave returns how many links it examined, and how many objects it marked.
fn Growth.go_outward(edit self, edit forest: Forest, graph: Graph) -> (Size, Size) {
  frontier = replace(edit @frontier, [])
  var examined = 0, done = 0
  while done < frontier.size and cheaper_direction(@counts) is :outward {
    if frontier.get(done + 2 * lookahead) is some(later) { graph.prefetch_block(later) }
    if frontier.get(done + lookahead) is some(soon) { graph.ends(soon, targets).prefetch_start(3) }

    examined += @follow(edit forest, graph, frontier[done])
    done += 1
  }

  newly_marked = @frontier.size
  @frontier.extend(frontier[done..])
  (examined, newly_marked)
}

// Marks an object's targets, and returns how many it has.
inline fn Growth.follow(edit self, edit forest: Forest, graph: Graph, holder: Id) -> Size {
  held = graph.ends(holder, targets)
  for position in 0..held.size { @reach(edit forest, graph, held.other(position), holder) }
  @counts.frontier_links -= held.size
  held.size
}

fn Growth.go_inward(edit self, edit forest: Forest, graph: Graph) -> (Size, Size) {
  candidates = if @candidates is some(left) {
    still_waiting(left, forest, graph)
  } else {
    still_waiting(forest.unmarked, forest, graph)
  }

  // The wave will find all that the frontier links to, so the next frontier is just what it marks.
  @frontier.clear()
  @counts.frontier_links = 0
  var examined = 0
  for at, id in candidates {
    if candidates.get(at + lookahead) is some(soon) { graph.ends(soon, holders).prefetch_start(2) }

    examined += @search(edit forest, graph, id)
  }

  @candidates = candidates
  (examined, @frontier.size)
}

fn still_waiting(ids: [Id], forest: Forest, graph: Graph) -> List<Id> {
  ids.filter(id => not forest.marked.has(id) and graph.size(id, holders) > 0)
}

// Marks an object if it has a marked holder, and returns how many holders it read.
inline fn Growth.search(edit self, edit forest: Forest, graph: Graph, id: Id) -> Size {
  holding = graph.ends(id, holders)
  position = holding.find_where(holder => forest.marked.has(holder)) else return holding.size
  @reach(edit forest, graph, id, holding.other(position))
  position + 1
}
