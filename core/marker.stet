// A full collection's waves, which start from the roots with nothing else marked.
//
// wave.stet has their rules. Large ones are shared among threads, by outward.stet and inward.stet.
import ./block { holders, targets }
import ./direction { Counts, Direction }
import ./graph { Graph, holders_mirror_targets }
import ./id_set { IdSet, members_of }
import ./inward { Candidates, marking_suits }
import ./lists { Lists, are_distinct }
import ./outward { links_of }
import ./packing { Id }
import ./quarters { quarter, quarters_join }
import ./shard { usual_capacity }
import ./wave { Wave, can_tip, examined_by, follow_usual_rule, has_tipped }

part proofs/marker

pub data Marks { marked: IdSet, waves: List<Wave> }

type Marker {
  counts: Counts,
  // The links that the unmarked objects hold.
  unmarked_targets: Int,
  marked: IdSet,
  // The frontier is the end of this list, in the order that it was found. But an inward wave leaves
  // its frontier with the candidates, since the next wave seldom needs it.
  found: List<Id> = [],
  frontier_start: Size = 0,
  unlisted_frontier: Size = 0,
  candidates: Candidates? = none,
  // The unmarked objects that may have more than `usual_capacity` ends, and how many they have.
  large: List<(Id, Size)>? = none,
  roots: ProofOnly<List<Id>>,
}

// The marked objects that no wave has dealt with yet.
spec fn Marker.frontier(self) -> [Id] {
  if @unlisted_frontier > 0 and @candidates is some(candidates) {
    candidates.last_marked()
  } else {
    @found[min(@frontier_start, @found.size)..]
  }
}

// Whether the counts are those of the links on the frontier, and of those to unmarked objects.
spec fn Marker.has_true_counts(self, lists: Lists) -> Bool {
  are_distinct(@frontier())
    and @counts.frontier_links == lists.links_of(@frontier(), targets)
    and @counts.unmarked_links == lists.links_outside(@marked, holders)
}

// Whether these are just the objects that a path of links leads to from a root.
pub spec fn Marks.are_reached(self, lists: Lists, roots: [Id]) -> Bool {
  every id: Id { @marked.holds(id) == lists.reaches(roots, id) }
}

// Whether the waves examined no more links than ordinary marking, which follows each link that a
// marked object holds. That's only expected of the usual rule.
pub spec fn Marks.are_cheap(self, lists: Lists) -> Bool {
  not follow_usual_rule(@waves)
    or examined_by(@waves) <= lists.link_count() - lists.links_outside(@marked, targets)
}

pub fn mark(graph: Graph, roots: [Id], choose: fn(Counts) -> Direction) -> Marks {
  claim result.are_reached(graph.lists(), roots) and result.are_cheap(graph.lists())
  claim every wave in result.waves { wave.direction == choose(wave.counts) }

  var marker = Marker.new(graph, roots), waves = List<Wave>()
  while marker.frontier_start < marker.found.size or marker.unlisted_frontier > 0 {
    // Whichever way a wave goes, it keeps what the top of wave.stet says, and true counts.
    invariant marker.is_on_track(graph.lists()) and marker.roots == roots
    invariant not follow_usual_rule(waves)
      or examined_by(waves) + marker.links_to_follow() <= graph.link_count

    wave = match marker.next_direction(graph, choose) {
      :outward => marker.go_outward(graph)
      :inward => marker.go_inward(graph)
    }

    waves.push(wave)
  }

  proof empty_frontier_is_the_end(marker, graph.lists())
  Marks { marked: marker.marked, waves }
}

// Marks, and then removes the links of all that's left unmarked. Also returns how many those were.
pub fn mark_and_sweep(
  edit graph: Graph,
  roots: [Id],
  choose: fn(Counts) -> Direction,
) -> (Marks, Int) {
  spec before = (old graph).lists()
  claim result.0.are_reached(before, roots) and result.0.are_cheap(before)
  claim every wave in result.0.waves { wave.direction == choose(wave.counts) }
  claim graph.lists().is_swept(before, result.0.marked)
  claim result.1 == before.links_outside(result.0.marked, targets)
    and graph.link_count == old graph.link_count - result.1

  graph.settle()
  marks = mark(graph, roots, choose)
  prove before.stays_within(marks.marked) by {
    lists.reached_stays_within(before, roots, marks.marked)
  }

  links_swept = graph.sweep(marks.marked)
  (marks, links_swept)
}

// The only place where a wave's direction is chosen.
inline fn Marker.next_direction(self, graph: Graph, choose: fn(Counts) -> Direction) -> Direction {
  proved require @has_true_counts(graph.lists())

  choose(@counts)
}

inline fn Marker.new(graph: Graph, roots: [Id]) -> Marker {
  claim result.is_on_track(graph.lists())
    and result.roots == roots
    and result.links_to_follow() == graph.link_count

  counts = Counts { frontier_links: 0, unmarked_links: graph.link_count }
  var marker = Marker {
    counts,
    unmarked_targets: graph.link_count,
    marked: IdSet(graph.id_count),
    roots: proof_only(roots),
  }

  spec empty = marker.marked
  marker.reach_all(roots.size, at => roots[at])
  marker.count_links(graph, 0)
  proof holders_mirror_targets(graph)
  proof roots_are_on_track(marker, empty, graph.lists())
  marker
}

// Marks those of these objects that aren't marked yet, and puts them on the frontier. Which ones
// those are is a coin's toss, so this gathers the answers as bits, without a branch.
inline fn Marker.reach_all(edit self, count: Size, id_at: fn(Size) -> Id) {
  claim @has_grown(old @marked, old @found)
  claim every at in 0..count { @marked.holds(id_at(at)) }
  claim every id: Id {
    not @marked.holds(id) or (old @marked).holds(id) or any at in 0..count { id_at(at) == id }
  }

  var first: Size = 0
  while first < count {
    invariant @has_grown(old @marked, old @found)
    invariant every at in 0..min(first, count) { @marked.holds(id_at(at)) }
    invariant every id: Id {
      not @marked.holds(id) or (old @marked).holds(id) or any at in 0..count { id_at(at) == id }
    }

    spec (earlier, earlier_found) = (@marked, @found)
    var new: u64 = 0
    for at in 0..min(count - first, 64) {
      invariant every done in first..first + at { @marked.holds(id_at(done)) }
      invariant every bit in at..64 { not has_bit(new, bit) }
      invariant every id: Id { not earlier.holds(id) or @marked.holds(id) }
      invariant every bit in 0..at {
        not has_bit(new, bit) or not earlier.holds(id_at(first + bit))
      }

      invariant every bit in 0..at {
        every other in 0..bit {
          not has_bit(new, bit) or id_at(first + bit) != id_at(first + other)
        }
      }

      invariant every id: Id {
        not @marked.holds(id)
          or earlier.holds(id)
          or any bit in 0..at { has_bit(new, bit) and id_at(first + bit) == id }
      }

      new |= u64(Int(@marked.add(id_at(first + at)))) << at
    }

    for at in members_of(0, new) {
      invariant earlier_found.is_prefix_of(@found)
      invariant every bit in 0..64 { not _rest.holds(bit) or has_bit(new, bit) }
      invariant every id: Id {
        @found.count_of(id)
          == earlier_found.count_of(id) + Int(any bit in 0..min(count - first, 64) {
            has_bit(new, bit) and not _rest.holds(bit) and id_at(first + bit) == id
          })
      }

      @found.push(id_at(first + at))
    }

    first += 64
  }
}

simd fn Marker.go_outward(edit self, graph: Graph) -> Wave {
  proved require @is_on_track(graph.lists())
  claim @is_on_track(graph.lists())
    and result.counts == old @counts
    and result.direction == :outward
  claim result.links_examined + @links_to_follow() == (old self).links_to_follow()

  if @unlisted_frontier > 0 and @candidates is some(candidates) {
    @found = candidates.newly_marked()
    @unlisted_frontier = 0
  }

  counts = @counts
  frontier_end = @found.size
  var examined = 0
  while @leap(graph, frontier_end, can_tip(counts)) is some(links) {
    invariant examined + @links_to_follow() == (old self).links_to_follow()
    decreases frontier_end - @frontier_start

    examined += links
  }

  for at in @frontier_start..frontier_end {
    graph.prefetch_targets_after(@found, at)
    examined += @follow(graph)
    if has_tipped(counts, @counts) { break }
  }

  Wave {
    counts,
    direction: :outward,
    links_examined: examined,
    newly_marked: @found.size - frontier_end,
  }
}

// Follows the links of the frontier's first object, and returns how many it has.
inline fn Marker.follow(edit self, graph: Graph) -> Size {
  proved require @is_on_track(graph.lists()) and @unlisted_frontier == 0
  claim @has_followed(old self, 1, result, graph.lists())

  holder = @found[@frontier_start]
  first_new = @found.size
  stored = graph.ends(holder, targets)
  pending = graph.pending.others(holder, targets)
  @reach_all(stored.size, position => stored.other(position))
  prove @marked.has_added(old @marked, stored.others())
  @reach_all(pending.size, position => pending[position])
  prove @marked.has_added(old @marked, graph.lists().of(holder, targets))
  @count_links(graph, first_new)
  @frontier_start += 1
  @counts.frontier_links -= stored.size + pending.size
  prove (old @found)[old @frontier_start..][..1] == [holder]
  proof holders_mirror_targets(graph)
  proof following_keeps_track(self, old self, 1, graph.lists())
  stored.size + pending.size
}

// Has threads follow a stretch of the frontier that's too short to tip the counts, and returns the
// number of links examined. Returns none if that stretch wouldn't be worth it.
simd fn Marker.leap(edit self, graph: Graph, frontier_end: Size, may_tip: Bool) -> Int? {
  require @frontier_start <= frontier_end <= @found.size
  proved require @is_on_track(graph.lists()) and @unlisted_frontier == 0
  claim @has_followed(old self, @frontier_start - old @frontier_start, result else 0, graph.lists())
  claim @frontier_start <= frontier_end
    and (result is none or @frontier_start > old @frontier_start)

  if not graph.is_worth_threads(frontier_end - @frontier_start) { return none }

  var budget = 4 * graph.batch_size, overhead = 0
  if may_tip {
    // A frontier's links have to pay for going through the large objects. Otherwise a deep heap
    // would go through them all in every wave.
    if not graph.is_worth_threads(@counts.frontier_links - (@large?.size else 0)) { return none }

    // Each link marks at most one object, and only a large one has more ends than usual.
    var large = @large.take() else graph.large_objects()
    large.retain(((id, _)) => not @marked.has(id))
    margin = @counts.unmarked_links - @counts.frontier_links - 2 * graph.pending.size()
    budget = min(budget, (margin - large.sum(((_, ends)) => ends)).floor_div(usual_capacity))
    overhead = large.size
    @large = large
  }

  prove @is_on_track(graph.lists()) by {
    unfold (old self).is_on_track(graph.lists())
    unfold @is_on_track(graph.lists())
  }

  (count, examined) = outward.within_budget(graph, @found[@frontier_start..frontier_end], budget)
  if not graph.is_worth_threads(examined - overhead) { return none }

  first_new = @found.size
  spec stretch = @found[@frontier_start..][..count]
  prove stretch == @found[@frontier_start..frontier_end][..count]
  parts = outward.targets_of(graph, @found[@frontier_start..][..count])
  for part, ids in parts {
    invariant @has_grown(old @marked, old @found)
      and @marked.has_added(old @marked, parts[..part].flat_map(each => each))

    @reach_all(ids.size, at => ids[at])
    prove parts[..part + 1] == parts[..part] + [ids]
  }

  prove parts.flat_map(each => each) == graph.lists().targets_of(stretch) by {
    quarters_join(stretch)
    prove parts == [parts[0]] + [parts[1]] + [parts[2]] + [parts[3]]
  }

  @count_links(graph, first_new)
  @frontier_start += count
  @counts.frontier_links -= examined
  proof holders_mirror_targets(graph)
  proof following_keeps_track(self, old self, count, graph.lists())
  examined
}

// Brings the counts up to date with the objects that were found from this position on.
inline fn Marker.count_links(edit self, graph: Graph, from: Size) {
  require from <= @found.size
  spec held = graph.lists().links_of((old @found)[from..], targets)
  claim @counts.frontier_links == old @counts.frontier_links + held
    and @unmarked_targets == old @unmarked_targets - held
  claim @counts.unmarked_links
    == old @counts.unmarked_links - graph.lists().links_of(@found[from..], holders)

  newly_marked = links_of(graph, @found[from..])
  @counts.frontier_links += newly_marked.held
  @unmarked_targets -= newly_marked.held
  @counts.unmarked_links -= newly_marked.holding
}

fn Marker.go_inward(edit self, graph: Graph) -> Wave {
  proved require @is_on_track(graph.lists())
  claim @is_on_track(graph.lists()) and result.counts == old @counts and result.direction == :inward
  claim result.links_examined <= result.counts.unmarked_links
    and @links_to_follow() == old @unmarked_targets

  counts = @counts
  var candidates = @candidates.take() else Candidates(graph, @marked)
  tally = candidates.wave(graph, edit @marked, counts.unmarked_links, proof_only(@roots))
  spec newly_marked = candidates.last_marked()
  @candidates = candidates

  // The wave has found all that the frontier links to, so the next frontier is just what it marked.
  @found.clear()
  @frontier_start = 0
  @unlisted_frontier = tally.newly_marked
  @counts.frontier_links = @unmarked_targets - tally.targets_left
  @counts.unmarked_links = tally.holders_left
  @unmarked_targets = tally.targets_left
  prove @frontier() == newly_marked
  proof {
    holders_mirror_targets(graph)
    lists.mirrored_both_ways(graph.lists())
    lists.marking_moves_links(graph.lists(), @marked, old @marked, newly_marked, targets)
  }

  Wave {
    counts,
    direction: :inward,
    links_examined: tally.examined,
    newly_marked: tally.newly_marked,
  }
}
