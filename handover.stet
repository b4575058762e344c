// What the heap hands to core/follow_up.stet.
//
// That needs to know that the forest suits the graph. It can't have a `proved require`, since it
// has to be `pub`, and every user's release would then prove this package again. So the fact
// travels as this type's claim.
import ./core/forest { Forest }
import ./core/graph { Graph }
import ./core/packing { Id }

pub type Handover {
  pub readonly forest: Forest,
  pub readonly graph: Graph,
  pub readonly in_use: List<Id>,
}
  claim @forest.suits(@graph.lists(), @in_use)

internal fn Handover.new(
  take forest: Forest,
  take graph: Graph,
  take in_use: List<Id>,
) -> Handover {
  proved require forest.suits(graph.lists(), in_use)

  Handover { forest, graph, in_use }
}

internal fn Handover.open(take self) -> (Forest, Graph, List<Id>) {
  Handover { forest, graph, in_use } = take self
  (forest, graph, in_use)
}
