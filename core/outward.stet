// The parts of a large outward wave that threads can share.
import parallel
import ./block { holders, targets }
import ./graph { Graph }
import ./packing { Id }
import ./prefetch { block_lookahead }
import ./quarters { quarter, quarters_join }

// How many targets some objects have, and how many holders.
pub data Links { held: Int = 0, holding: Int = 0 }

pub spec fn Links.are_of(self, graph: Graph, ids: [Id]) -> Bool {
  @held == graph.lists().links_of(ids, targets) and @holding == graph.lists().links_of(ids, holders)
}

pub inline fn links_of(graph: Graph, ids: [Id]) -> Links {
  claim result.are_of(graph, ids)

  if graph.is_worth_threads(ids.size) { add_up_on_threads(graph, ids) } else { add_up(graph, ids) }
}

fn add_up_on_threads(graph: Graph, ids: [Id]) -> Links {
  claim result.are_of(graph, ids)

  parts = parallel.filled_by(4, part => add_up(graph, quarter(ids, part)))
  proof quarters_join(ids)
  prove parts == [parts[0], parts[1], parts[2], parts[3]]
  Links { held: parts.sum(part => part.held), holding: parts.sum(part => part.holding) }
}

inline fn add_up(graph: Graph, ids: [Id]) -> Links {
  claim result.are_of(graph, ids)

  var links = Links {}
  for at, id in ids {
    if ids.get(at + block_lookahead) is some(soon) { graph.prefetch_block(soon) }
    links.held += graph.size(id, targets)
    links.holding += graph.size(id, holders)
  }

  links
}

// How many objects from the start of the frontier hold no more than `budget` links, and how many
// they do hold.
pub fn within_budget(graph: Graph, frontier: [Id], budget: Int) -> (Size, Int) {
  claim result.0 <= frontier.size and (result.0 > 0 or result.1 == 0)
  claim result.1 == graph.lists().links_of(frontier[..result.0], targets)

  var total = 0
  for at, id in frontier {
    if frontier.get(at + block_lookahead) is some(soon) { graph.prefetch_block(soon) }

    held = graph.size(id, targets)
    if total + held > budget { return (at, total) }
    total += held
  }

  (frontier.size, total)
}

// These objects' targets, in order, in four parts. The threads don't look at the marks, since
// passing those back and forth between cores costs more than it saves.
pub fn targets_of(graph: Graph, frontier: [Id]) -> List<List<Id>> {
  claim result.size == 4
    and every part, ids in result { ids == graph.lists().targets_of(quarter(frontier, part)) }

  parallel.filled_by(4, part => gather(graph, quarter(frontier, part)))
}

simd fn gather(graph: Graph, frontier: [Id]) -> List<Id> {
  claim result == graph.lists().targets_of(frontier)

  var ids = List<Id>()
  for at, id in frontier {
    invariant ids == graph.lists().targets_of(frontier[..at])

    graph.prefetch_targets_after(frontier, at)
    stored = graph.ends(id, targets)
    for position in 0..stored.size {
      invariant ids == graph.lists().targets_of(frontier[..at]) + stored.others()[..position]

      ids.push(stored.other(position))
    }

    if not graph.pending.is_empty() { ids.append(graph.pending.others(id, targets)) }
  }

  ids
}
