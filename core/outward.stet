// The parts of a large outward wave that threads can share.
import parallel
import ./block { holders, targets }
import ./graph { Graph }
import ./packing { Id }

// These loops mostly wait for memory, so they ask for it this many objects early.
const lookahead = 16

// How many targets some objects have, and how many holders.
pub data Links { held: Int = 0, holding: Int = 0 }

pub inline fn links_of(graph: Graph, ids: [Id]) -> Links {
  if graph.is_worth_threads(ids.size) { add_up_on_threads(graph, ids) } else { add_up(graph, ids) }
}

fn add_up_on_threads(graph: Graph, ids: [Id]) -> Links {
  parts = parallel.map(quarters(ids), part => add_up(graph, part))
  Links { held: parts.sum(part => part.held), holding: parts.sum(part => part.holding) }
}

fn quarters(ids: [Id]) -> List<[Id]> { ids.chunks(max(ids.size.ceil_div(4), 1)).list() }

inline fn add_up(graph: Graph, ids: [Id]) -> Links {
  var links = Links {}
  for at, id in ids {
    if ids.get(at + 2 * lookahead) is some(soon) { graph.prefetch_block(soon) }
    links.held += graph.size(id, targets)
    links.holding += graph.size(id, holders)
  }

  links
}

// How many objects from the start of the frontier hold no more than `budget` links, and how many
// they do hold.
pub fn within_budget(graph: Graph, frontier: [Id], budget: Int) -> (Size, Int) {
  var total = 0
  for at, id in frontier {
    if frontier.get(at + 2 * lookahead) is some(soon) { graph.prefetch_block(soon) }

    held = graph.size(id, targets)
    if total + held > budget { return (at, total) }
    total += held
  }

  (frontier.size, total)
}

// These objects' targets, in order, in a few parts. The threads don't look at the marks, since
// passing those back and forth between cores costs more than it saves.
pub fn targets_of(graph: Graph, frontier: [Id]) -> List<List<Id>> {
  parallel.map(quarters(frontier), part => gather(graph, part))
}

simd fn gather(graph: Graph, frontier: [Id]) -> List<Id> {
  var ids = List<Id>()
  for at, id in frontier {
    if frontier.get(at + 2 * lookahead) is some(later) { graph.prefetch_block(later) }
    if frontier.get(at + lookahead) is some(soon) { graph.ends(soon, targets).prefetch_start(3) }

    stored = graph.ends(id, targets)
    for position in 0..stored.size { ids.push(stored.other(position)) }
    if not graph.pending.is_empty() { ids.append(graph.pending.others(id, targets)) }
  }

  ids
}
