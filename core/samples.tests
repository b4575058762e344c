// Graphs for the core's tests, and a check of their structure.
import random
import ./block { Side, holders, targets }
import ./graph { Graph }
import ./id_set { IdSet }
import ./packing { End, Id }

pub fn graph_of(id_count: Int, links: [(Id, Id)]) -> Graph {
  var built = Graph()
  if id_count > 0 { built.include(u32(id_count - 1)) }
  for (holder, target) in links { expect built.link(holder, target) }
  built
}

pub fn set_of(id_count: Int, ids: [Id]) -> IdSet {
  var set = IdSet(id_count)
  for id in ids { set.add(id) }
  set
}

// Each list's owner with each object that the list mentions, in order.
pub fn pairs_in(linked: Graph, side: Side) -> List<(Id, Id)> {
  var pairs = List<(Id, Id)>()
  for id in 0..linked.id_count {
    pairs.append(linked.map_others(u32(id), side, other => (u32(id), other)))
  }

  pairs.sorted()
}

// Whether the graph has just these links, in both directions, with every end pointing at its twin.
pub fn has_exactly(actual: Graph, links: [(Id, Id)]) -> Bool {
  actual.link_count == links.size
    and pairs_in(actual, targets) == links.sorted()
    and pairs_in(actual, holders) == links.map(((holder, target)) => (target, holder)).sorted()
    and twins_point_back(actual, targets)
    and twins_point_back(actual, holders)
}

fn twins_point_back(linked: Graph, side: Side) -> Bool {
  for id in 0..linked.id_count {
    near = linked.ends(u32(id), side)
    for at in 0..near.size {
      End { other, twin } = near.end(at)
      far = linked.ends(other, 1 - side)
      if twin >= far.size or far.end(twin) != End { other: u32(id), twin: u32(at) } { return false }
    }
  }

  true
}

// The plain version of marking: adds the targets of what's reached until nothing changes.
pub fn reachable(links: [(Id, Id)], roots: [Id]) -> Set<Id> {
  var reached = Set.of(roots)
  loop {
    size_before = reached.size
    for (holder, target) in links {
      if reached.has(holder) { reached.add(target) }
    }

    if reached.size == size_before { return reached }
  }
}

pub data Sample { id_count: Int, links: List<(Id, Id)>, roots: List<Id> }

// Up to 150 objects, from sparse to dense. Links seldom lead into the last part of them, so there's
// often garbage that holds survivors.
pub fn sample(seed: u64) -> Sample {
  var rng = random.new(seed)
  id_count = 1 + rng.below(150)
  first_part = 1 + rng.below(id_count)
  links = List.filled_by(rng.below(id_count << rng.below(5)), _ => {
    holder = rng.below(id_count)
    is_confined = holder < first_part and rng.chance(0.995)
    (u32(holder), u32(rng.below(if is_confined { first_part } else { id_count })))
  })

  roots = List.filled_by(1 + rng.below(3), _ => u32(rng.below(first_part)))
  var renamed = List.filled_by(id_count, id => u32(id))
  rng.shuffle(edit renamed)
  Sample {
    id_count,
    links: links.map(((holder, target)) => (renamed[holder], renamed[target])),
    roots: roots.map(root => renamed[root]),
  }
}
