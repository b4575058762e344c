// Marks what can be reached from the roots, in waves that each go outward or inward.
//
// Any mixture of waves marks the same objects, because both kinds keep two things true: whatever is
// marked can be reached, and only the frontier can link a marked object to an unmarked one.
import ./block { targets }
import ./direction { Counts, Direction, cheaper_direction }
import ./graph { Graph }
import ./id_set { IdSet, members_of }
import ./inward { Candidates }
import ./outward { links_of }
import ./packing { Id }
import ./shard { usual_capacity }

// A wave mostly waits for memory, so it asks for an object's list this many objects early.
const lookahead = 16

// What one wave was chosen from, and what it did.
pub data Wave { counts: Counts, direction: Direction, links_examined: Size, newly_marked: Size }

pub data Marks { marked: IdSet, waves: List<Wave> }

type Marker {
  counts: Counts,
  // The links that the unmarked objects hold.
  unmarked_targets: Int,
  marked: IdSet,
  // The frontier is the end of this list, in the order that it was found. But an inward wave leaves
  // its frontier with the candidates, since the next wave seldom needs it.
  found: List<Id> = [],
  frontier_start: Size = 0,
  unlisted_frontier: Size = 0,
  candidates: Candidates? = none,
  // The unmarked objects that may have more than `usual_capacity` ends, and how many they have.
  large: List<(Id, Size)>? = none,
}

pub fn mark(graph: Graph, roots: [Id], choose: fn(Counts) -> Direction) -> Marks {
  counts = Counts { frontier_links: 0, unmarked_links: graph.link_count }
  var marker = Marker { counts, unmarked_targets: graph.link_count, marked: IdSet(graph.id_count) }
  marker.reach_all(roots.size, at => roots[at])
  marker.count_links(graph, 0)

  var waves = List<Wave>()
  while marker.frontier_start < marker.found.size or marker.unlisted_frontier > 0 {
    waves.push(match choose(marker.counts) {
      :outward => marker.go_outward(graph)
      :inward => marker.go_inward(graph)
    })
  }

  Marks { marked: marker.marked, waves }
}

// Marks, and then removes the links of all that's left unmarked. Also returns how many those were.
pub fn mark_and_sweep(
  edit graph: Graph,
  roots: [Id],
  choose: fn(Counts) -> Direction,
) -> (Marks, Int) {
  graph.settle()
  marks = mark(graph, roots, choose)
  links_swept = graph.sweep(marks.marked)
  (marks, links_swept)
}

// Marks those of these objects that aren't marked yet, and puts them on the frontier. Which ones
// those are is a coin's toss, so this gathers the answers as bits, without a branch.
inline fn Marker.reach_all(edit self, count: Size, id_at: fn(Size) -> Id) {
  for first in 0..count by 64 {
    var new: u64 = 0
    for at in 0..min(count - first, 64) { new |= u64(Int(@marked.add(id_at(first + at)))) << at }
    for at in members_of(0, new) { @found.push(id_at(first + at)) }
  }
}

// Marks the frontier's targets.
//
// The wave ends early if it marks so much that inward becomes the cheaper direction, and leaves the
// rest of its frontier to the next wave. Otherwise one that began just short of that point would go
// on to examine half of a dense heap's links.
simd fn Marker.go_outward(edit self, graph: Graph) -> Wave {
  if @unlisted_frontier > 0 and @candidates is some(candidates) {
    @found = candidates.newly_marked()
    @unlisted_frontier = 0
  }

  counts = @counts
  began_cheaper = cheaper_direction(counts) is :outward
  frontier_end = @found.size
  var examined = 0
  while @leap(graph, frontier_end, began_cheaper) is some(links) { examined += links }

  for at in @frontier_start..frontier_end {
    if @found.get(at + 2 * lookahead) is some(later) { graph.prefetch_block(later) }
    if @found.get(at + lookahead) is some(soon) { graph.ends(soon, targets).prefetch_start(3) }

    examined += @step(graph)
    if began_cheaper and cheaper_direction(@counts) is :inward { break }
  }

  Wave {
    counts,
    direction: :outward,
    links_examined: examined,
    newly_marked: @found.size - frontier_end,
  }
}

// Follows the links of the frontier's first object, and returns how many it has.
inline fn Marker.step(edit self, graph: Graph) -> Size {
  holder = @found[@frontier_start]
  first_new = @found.size
  stored = graph.ends(holder, targets)
  pending = graph.pending.others(holder, targets)
  @reach_all(stored.size, position => stored.other(position))
  @reach_all(pending.size, position => pending[position])
  @count_links(graph, first_new)
  @frontier_start += 1
  @counts.frontier_links -= stored.size + pending.size
  stored.size + pending.size
}

// Has threads follow a stretch of the frontier that's too short to tip the counts, and returns the
// number of links examined. Returns none if that stretch wouldn't be worth it.
simd fn Marker.leap(edit self, graph: Graph, frontier_end: Size, may_tip: Bool) -> Int? {
  if not graph.is_worth_threads(frontier_end - @frontier_start) { return none }

  var budget = 4 * graph.batch_size, overhead = 0
  if may_tip {
    // Each link marks at most one object, and only a large one has more ends than usual.
    var large = @large.take() else graph.large_objects()
    large.retain(((id, _)) => not @marked.has(id))
    margin = @counts.unmarked_links - @counts.frontier_links - 2 * graph.pending.size()
    budget = min(budget, (margin - large.sum(((_, ends)) => ends)).floor_div(usual_capacity))
    overhead = large.size
    @large = large
  }

  (count, examined) = outward.within_budget(graph, @found[@frontier_start..frontier_end], budget)
  if not graph.is_worth_threads(examined - overhead) { return none }

  first_new = @found.size
  for ids in outward.targets_of(graph, @found[@frontier_start..][..count]) {
    @reach_all(ids.size, at => ids[at])
  }

  @count_links(graph, first_new)
  @frontier_start += count
  @counts.frontier_links -= examined
  examined
}

// Brings the counts up to date with the objects that were found from this position on.
inline fn Marker.count_links(edit self, graph: Graph, from: Size) {
  newly_marked = links_of(graph, @found[from..])
  @counts.frontier_links += newly_marked.held
  @unmarked_targets -= newly_marked.held
  @counts.unmarked_links -= newly_marked.holding
}

fn Marker.go_inward(edit self, graph: Graph) -> Wave {
  counts = @counts
  var candidates = @candidates.take() else Candidates(graph, @marked)
  tally = candidates.wave(graph, edit @marked, counts.unmarked_links, proof_only([]))
  @candidates = candidates

  // The wave has found all that the frontier links to, so the next frontier is just what it marked.
  @found.clear()
  @frontier_start = 0
  @unlisted_frontier = tally.newly_marked
  @counts.frontier_links = @unmarked_targets - tally.targets_left
  @counts.unmarked_links = tally.holders_left
  @unmarked_targets = tally.targets_left
  Wave {
    counts,
    direction: :inward,
    links_examined: tally.examined,
    newly_marked: tally.newly_marked,
  }
}
