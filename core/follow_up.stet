// A collection that starts from what the last one marked.
//
// The repair may read as many links as the heap has. So may the waves and the sweep together, since
// the waves examine no more than the survivors hold.
import ./forest { Forest }
import ./graph { Graph }
import ./growth { grow }
import ./marker { Wave }
import ./packing { Id }
import ./repair { repair }

pub data Outcome { garbage: List<Id>, waves: List<Wave>, links_traced: Int, links_swept: Int }

// Leaves just what can be reached marked, and removes the links of the rest.
pub fn mark_and_sweep(edit forest: Forest, edit graph: Graph, in_use: [Id]) -> Outcome {
  graph.settle()
  roots = Set.of(in_use)
  long_in_use = forest.loose.filter(id => roots.has(id))
  links_traced = repair(edit forest, graph, roots, graph.link_count)
  waves = grow(edit forest, graph, long_in_use, in_use)
  garbage = forest.take_unmarked()
  links_swept = graph.sweep_listed(garbage, forest.marked)
  Outcome { garbage, waves, links_traced, links_swept }
}
