// A collection that starts from what the last one marked.
//
// The last waves and the sweep together examine at most as many links as the heap has, since the
// waves examine no more than the survivors hold. All that comes before them is allowed as many
// again.
import ./forest { Forest }
import ./graph { Graph }
import ./growth { grow }
import ./marker { Wave }
import ./packing { Id }
import ./repair { repair }

pub data Outcome { garbage: List<Id>, waves: List<Wave>, links_traced: Int, links_swept: Int }

// Leaves just what can be reached marked, and removes the links of the rest.
pub fn mark_and_sweep(edit forest: Forest, edit graph: Graph, in_use: [Id]) -> Outcome {
  graph.settle()
  roots = Set.of(in_use)
  long_in_use = forest.loose.filter(id => roots.has(id))
  var waves = List<Wave>(), links_traced = 0
  if long_in_use.size < forest.loose.size {
    // New objects are marked first, since one of them may be a loose object's new support.
    waves = grow(edit forest, graph, long_in_use, in_use)
    budget = graph.link_count - waves.sum(wave => wave.links_examined)
    links_traced = repair(edit forest, graph, roots, budget)
  }

  waves.append(grow(edit forest, graph, long_in_use, in_use))
  garbage = forest.take_unmarked()
  links_swept = graph.sweep_listed(garbage, forest.marked)
  Outcome { garbage, waves, links_traced, links_swept }
}
