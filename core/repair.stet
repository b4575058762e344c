// Deals with a forest's loose objects, until all that are left are in use.
//
// One that isn't in use looks among its holders for a new support. If it finds none, it's unmarked,
// which loosens those that it supported. Waves then find which of the unmarked can still be
// reached.
import ./block { holders, targets }
import ./forest { Forest }
import ./graph { Graph }
import ./packing { Id }

// The most links that one object's search for a support may read. A census has too many holders to
// try them all, and may well support nothing.
const search_limit = 128

data Doubt { rank: Int, id: Id }

// Going by rank means that a new support is never unmarked later, so no object searches twice.
fn is_lower(one: Doubt, other: Doubt) -> Bool { one.rank < other.rank }

type Repair {
  in_use: Set<Id>,
  // The loose objects that aren't in use.
  doubts: Heap<Doubt> = Heap(),
  // Counts each link that's read, whether from the graph or as a support.
  traced: Size = 0,
  budget: Size,
}

// Returns how many links it read. If those would be more than `budget`, it unmarks everything
// instead.
internal fn repair(edit forest: Forest, graph: Graph, take in_use: Set<Id>, budget: Size) -> Size {
  var work = Repair { in_use, budget }
  for id in forest.take_loose() { work.loosen(edit forest, id) }

  while work.doubts.pop(is_lower) is some(Doubt { id, .. }) {
    if work.find_support(edit forest, graph, id) { continue }

    if not work.unmark(edit forest, graph, id) {
      forest.unmark_all()
      break
    }
  }

  work.traced
}

fn Repair.loosen(edit self, edit forest: Forest, id: Id) {
  if @in_use.has(id) {
    forest.loosen(id)
  } else {
    forest.clear_support(id)
    @doubts.push(Doubt { rank: forest.ranks[id], id }, is_lower)
  }
}

// Returns whether it found one.
fn Repair.find_support(edit self, edit forest: Forest, graph: Graph, id: Id) -> Bool {
  limit = min(@traced + search_limit, @budget)
  holding = graph.ends(id, holders)
  for position in 0..holding.size {
    if @traced >= limit { break }

    holder = holding.other(position)
    @traced += 1
    if forest.marked.has(holder) and @bring_below(edit forest, holder, forest.ranks[id], limit) {
      forest.set_support(id, holder)
      return true
    }
  }

  false
}

// Gets a marked object's rank below this one, by lowering it and its supports as far as they need.
// Returns false, and changes no rank, if those end at a doubt or `traced` reaches the limit.
fn Repair.bring_below(edit self, edit forest: Forest, id: Id, rank: Int, limit: Size) -> Bool {
  if forest.ranks[id] < rank { return true }

  if @traced >= limit { return false }

  support = forest.support_of(id)
  @traced += Int(support is not none)
  if @in_use.has(id) {
    // It can do without a support, and then any rank will do.
    if support is not none { forest.loosen(id) }
  } else if support is not some(holder) or not @bring_below(edit forest, holder, rank - 1, limit) {
    return false
  }

  forest.lower(id, rank - 1)
  true
}

// Returns false, and does nothing, if that could go over the budget.
fn Repair.unmark(edit self, edit forest: Forest, graph: Graph, id: Id) -> Bool {
  held = graph.ends(id, targets)
  if @traced + 2 * held.size > @budget { return false }

  for position in 0..held.size {
    target = held.other(position)
    support = forest.support_of(target)
    @traced += 1 + Int(support is not none)
    if support == id { @loosen(edit forest, target) }
  }

  forest.unmark(id)
  true
}
