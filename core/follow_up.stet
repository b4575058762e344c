// A collection that starts from what the last one marked.
//
// The last waves and the sweep together examine at most as many links as the heap has, since the
// waves examine no more than the survivors hold. All that comes before them is allowed as many
// again.
import ../handover { Handover }
import ./forest { Forest, marked_are_reached }
import ./graph { Graph }
import ./growth { grow }
import ./lists
import ./packing { Id }
import ./repair { repair }
import ./wave { Wave, examined_by, follow_usual_rule }

// The forest and the graph that were handed over, and what was done to them.
pub data Swept {
  forest: Forest,
  graph: Graph,
  garbage: List<Id>,
  waves: List<Wave>,
  links_traced: Size,
  links_swept: Size,
}

pub spec fn Swept.examined(self) -> Int { examined_by(@waves) + @links_traced + @links_swept }

// Leaves just what can be reached marked, and removes the links of the rest.
pub fn mark_and_sweep(take given: Handover) -> Swept {
  spec start = old given
  spec all = start.graph.lists()
  claim every id: Id {
    result.forest.marked.holds(id) == all.reaches(start.in_use, id)
      and result.garbage.count_of(id) + Int(result.forest.marked.holds(id))
        == Int(start.forest.has_object(id))
  }

  claim result.graph.lists().is_swept(all, result.forest.marked)
    and result.graph.link_count == start.graph.link_count - result.links_swept
  claim result.graph.id_count == start.graph.id_count
    and result.graph.last_position == start.graph.last_position
  claim result.forest.is_sound(result.graph.lists())
    and result.forest.unmarked == []
    and result.forest.is_held_by(start.in_use)
  claim follow_usual_rule(result.waves) and result.examined() <= 2 * start.graph.link_count

  // If nothing is in doubt, it examines only the new objects' links, and loosens only those
  // objects.
  claim if start.forest.is_held_by(start.in_use) {
    result.examined() <= all.ends_of(start.forest.unmarked) and every id in result.forest.loose {
      start.forest.loose.has(id) or start.forest.unmarked.has(id)
    }
  }

  var (forest, graph, in_use) = given.open()
  graph.settle()
  roots = Set.of(in_use)
  long_in_use = forest.loose.filter(id => roots.has(id))
  var waves = List<Wave>(), links_traced = 0
  if long_in_use.size < forest.loose.size {
    // New objects are marked first, since one of them may be a loose object's new support.
    added = forest.unmarked.sorted()
    waves = grow(edit forest, graph, long_in_use, in_use)
    budget = graph.link_count - waves.sum(wave => wave.links_examined)
    links_traced = repair(edit forest, graph, roots, added, budget)
  }

  // All that's marked now hangs from those in use, and half of the limit is left.
  prove forest.is_held_by(in_use) and examined_by(waves) + links_traced <= graph.link_count
  waves.append(grow(edit forest, graph, long_in_use, in_use))
  proof {
    marked_are_reached(forest, all, in_use)
    lists.closed_set_has_all(all, in_use, id => forest.marked.holds(id))
  }

  garbage = forest.take_unmarked()
  links_swept = graph.sweep_listed(garbage, forest.marked)
  Swept { forest, graph, garbage, waves, links_traced, links_swept }
}
