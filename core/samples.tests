// Graphs for the core's tests, and a check of their structure.
import ./graph { End, Graph, Id }

// With so few ids, generated links often repeat, loop and form cycles.
pub const few = 10
pub type FewId = u32 where it < few

pub fn graph_of(id_count: Int, links: [(Id, Id)]) -> Graph {
  var built = Graph()
  if id_count > 0 { built.include(u32(id_count - 1)) }
  for (holder, target) in links { expect built.link(holder, target) }
  built
}

// Each list's owner with each object that the list mentions, in order.
pub fn pairs_in(lists: [List<End>]) -> List<(Id, Id)> {
  var pairs = List<(Id, Id)>()
  for id, ends in lists {
    for end in ends { pairs.push((u32(id), end.other)) }
  }

  pairs.sorted()
}

// Whether the graph has just these links, in both directions, with every end pointing at its twin.
pub fn has_exactly(actual: Graph, links: [(Id, Id)]) -> Bool {
  actual.link_count == links.size
    and pairs_in(actual.targets) == links.sorted()
    and pairs_in(actual.holders) == links.map(((holder, target)) => (target, holder)).sorted()
    and twins_point_back(actual.targets, actual.holders)
    and twins_point_back(actual.holders, actual.targets)
}

fn twins_point_back(near: [List<End>], far: [List<End>]) -> Bool {
  every id, ends in near {
    every at, end in ends {
      far[end.other].get(end.twin) == End { other: u32(id), twin: u32(at) }
    }
  }
}
