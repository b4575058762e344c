// Deals with a forest's loose objects, until all that are left are in use.
//
// One that isn't in use is unmarked, which loosens those that it supported. Waves then find which
// of the unmarked can still be reached.
import ./block { targets }
import ./forest { Forest }
import ./graph { Graph }
import ./packing { Id }

type Repair {
  in_use: Set<Id>,
  // The loose objects that aren't in use.
  doubts: List<Id> = [],
  // Counts each link that's read, whether from the graph or as a support.
  traced: Size = 0,
  budget: Size,
}

// Returns how many links it read. If those would be more than `budget`, it unmarks everything
// instead.
internal fn repair(edit forest: Forest, graph: Graph, take in_use: Set<Id>, budget: Size) -> Size {
  var work = Repair { in_use, budget }
  for id in forest.take_loose() { work.loosen(edit forest, id) }

  while work.doubts.pop() is some(id) {
    if not work.unmark(edit forest, graph, id) {
      forest.unmark_all()
      break
    }
  }

  work.traced
}

fn Repair.loosen(edit self, edit forest: Forest, id: Id) {
  if @in_use.has(id) {
    forest.loosen(id)
  } else {
    forest.clear_support(id)
    @doubts.push(id)
  }
}

// Returns false, and does nothing, if that could go over the budget.
fn Repair.unmark(edit self, edit forest: Forest, graph: Graph, id: Id) -> Bool {
  held = graph.ends(id, targets)
  if @traced + 2 * held.size > @budget { return false }

  for position in 0..held.size {
    target = held.other(position)
    support = forest.support_of(target)
    @traced += 1 + Int(support is not none)
    if support == id { @loosen(edit forest, target) }
  }

  forest.unmark(id)
  true
}
