// A follow-up's waves, which carry on from what a forest has marked and note each object's support.
//
// wave.stet has their rules. They don't use marker.stet's code, whose inward waves pass over every
// id, since a follow-up's cost mustn't grow with the heap. They run on one thread.
import ./block { holders, targets }
import ./direction { Counts, Direction, cheaper_direction }
import ./forest { Forest }
import ./graph { Graph, holders_mirror_targets }
import ./lists { Lists, are_distinct }
import ./outward { links_of }
import ./packing { Id }
import ./prefetch { holder_lines, list_lookahead }
import ./wave { Wave, examined_by, follow_usual_rule, has_tipped }

part proofs/growth

type Growth {
  counts: Counts,
  // The marked objects that no wave has dealt with yet. At first that's all of them, since any may
  // have gained a link. They're only listed if the first wave will go outward.
  frontier: List<Id>,
  // The rest of the frontier, which is also where an outward wave keeps what it has yet to follow.
  unlisted: ProofOnly<List<Id>>,
  // Every unmarked object that has a holder, and maybe some others, once a wave has gone inward.
  candidates: List<Id>? = none,
  waves: List<Wave> = [],
}

// Marks all that can be reached from what's marked, or from those in use.
//
// An object in use is only marked as loose if no wave reaches it, since it may soon be closed, and
// all that it supports would then be in doubt. `long_in_use` is some of them, which go before the
// others.
internal fn grow(edit forest: Forest, graph: Graph, long_in_use: [Id], in_use: [Id]) -> List<Wave> {
  spec all = graph.lists()
  proved require graph.pending.is_empty() and forest.is_sound(all)
  proved require every id in in_use { forest.has_object(id) }
  proved require every id in long_in_use { in_use.has(id) }
  claim forest.is_sound(all) and forest.has_grown(old forest, in_use)
  claim all.stays_within(forest.marked) and every id in in_use { forest.marked.holds(id) }
  claim follow_usual_rule(result)

  // With a sweep, they examine no more than all the links, or than those of what was unmarked.
  claim examined_by(result) + all.links_outside(forest.marked, targets)
    <= min(graph.link_count, all.ends_of(old forest.unmarked))

  var growth = Growth.new(forest, graph)
  growth.spread_from(edit forest, graph, long_in_use)
  growth.spread_from(edit forest, graph, in_use)
  forest.drop_marked()
  growth.waves
}

fn Growth.new(forest: Forest, graph: Graph) -> Growth {
  spec all = graph.lists()
  proved require forest.is_sound(all)
  claim result.is_on_track(forest, all) and result.waves == []
  claim result.most_left(forest, all) <= min(graph.link_count, all.ends_of(forest.unmarked))

  unmarked = links_of(graph, forest.unmarked)
  counts = Counts {
    frontier_links: graph.link_count - unmarked.held,
    unmarked_links: unmarked.holding,
  }

  if cheaper_direction(counts) is :outward {
    frontier = forest.marked.list()
    proof counts_at_the_start(forest, all, frontier)
    Growth { counts, frontier, unlisted: proof_only([]) }
  } else {
    spec marked = marked_below(forest, 1 << 32)
    proof counts_at_the_start(forest, all, marked)
    Growth { counts, frontier: [], unlisted: proof_only(marked) }
  }
}

fn Growth.spread_from(edit self, edit forest: Forest, graph: Graph, roots: [Id]) {
  spec all = graph.lists()
  proved require graph.pending.is_empty() and @is_on_track(forest, all)
  proved require every id in roots { forest.has_object(id) }
  claim @is_on_track(forest, all) and forest.has_grown(old forest, roots)
  claim all.stays_within(forest.marked) and every id in roots { forest.marked.holds(id) }
  claim @most_in_all(forest, all) <= (old self).most_in_all(old forest, all)

  for done, root in roots {
    invariant @is_on_track(forest, all) and forest.has_grown(old forest, roots)
    invariant every id in roots[..done] { forest.marked.holds(id) }
    invariant @most_in_all(forest, all) <= (old self).most_in_all(old forest, all)

    @reach(edit forest, graph, root, none)
  }

  while @counts.frontier_links > 0 and @counts.unmarked_links > 0 {
    // Whichever way a wave goes, it keeps true counts, and stays within what the start allowed.
    invariant @is_on_track(forest, all)
    invariant @most_in_all(forest, all) <= (old self).most_in_all(old forest, all)

    wave = match @next_direction(forest, graph) {
      :outward => @go_outward(edit forest, graph)
      :inward => @go_inward(edit forest, graph)
    }

    @waves.push(wave)
  }

  proof holders_mirror_targets(graph)
  proof no_links_is_the_end(self, forest, all)
}

// The only place where a wave's direction is chosen.
inline fn Growth.next_direction(self, forest: Forest, graph: Graph) -> Direction {
  proved require @has_true_counts(forest, graph.lists())

  cheaper_direction(@counts)
}

// Marks an object and puts it on the frontier, unless it's marked already.
inline fn Growth.reach(edit self, edit forest: Forest, graph: Graph, id: Id, holder: Id?) {
  spec all = graph.lists()
  proved require @is_in_step(forest, all) and forest.has_object(id)
  proved require holder is not some(support)
    or (forest.marked.holds(support) and all.of(support, targets).has(id))
  claim @has_reached(forest, old self, old forest, all) and forest.marked.holds(id)
  claim forest.has_grown(old forest, if holder is none { [id] } else { [] })

  if forest.marked.has(id) { return }

  forest.mark(id, holder)
  @frontier.push(id)
  @counts.frontier_links += graph.size(id, targets)
  @counts.unmarked_links -= graph.size(id, holders)
  proof {
    lists.marking_moves_links(all, forest.marked, old forest.marked, [id], targets)
    lists.marking_moves_links(all, forest.marked, old forest.marked, [id], holders)
  }
}

fn Growth.go_outward(edit self, edit forest: Forest, graph: Graph) -> Wave {
  spec all = graph.lists()
  proved require graph.pending.is_empty() and @is_on_track(forest, all)
  proved require cheaper_direction(@counts) is :outward
  claim @is_on_track(forest, all) and forest.has_grown(old forest, [])
  claim result.counts == old @counts and result.direction == :outward
  claim result.links_examined + @most_left(forest, all) <= (old self).most_left(old forest, all)

  counts = @counts
  frontier = replace(edit @frontier, [])
  @unlisted = proof_only(frontier)
  var examined = 0, done = 0
  while done < frontier.size {
    invariant cheaper_direction(@counts) is :outward

    graph.prefetch_targets_after(frontier, done)
    examined += @follow(edit forest, graph, frontier[done])
    done += 1
    if has_tipped(counts, @counts) { break }
  }

  newly_marked = @frontier.size
  @frontier.extend(frontier[done..])
  @unlisted = proof_only([])
  Wave { counts, direction: :outward, links_examined: examined, newly_marked }
}

// Follows the links of the frontier's first object, and returns how many it has.
inline fn Growth.follow(edit self, edit forest: Forest, graph: Graph, holder: Id) -> Size {
  spec all = graph.lists()
  proved require graph.pending.is_empty() and @unlisted.first() == holder
  proved require @is_in_step(forest, all) and @has_followed_the_rest(forest, all)
  claim @is_in_step(forest, all) and @has_followed_the_rest(forest, all)
  claim @unlisted == (old @unlisted)[1..] and forest.has_grown(old forest, [])
  claim result + @links_to_follow(forest, all) == (old self).links_to_follow(old forest, all)

  held = graph.ends(holder, targets)
  prove held.others() == all.of(holder, targets)
  proof holders_mirror_targets(graph)
  proof targets_are_objects(forest, all, holder)
  for position in 0..held.size {
    invariant @has_reached(forest, old self, old forest, all) and forest.has_grown(old forest, [])
    invariant every at in 0..position { forest.marked.holds(all.of(holder, targets)[at]) }

    @reach(edit forest, graph, held.other(position), holder)
  }

  @counts.frontier_links -= held.size
  @unlisted = proof_only(@unlisted[1..])
  held.size
}

fn Growth.go_inward(edit self, edit forest: Forest, graph: Graph) -> Wave {
  spec all = graph.lists()
  proved require graph.pending.is_empty() and @is_on_track(forest, all)
  proved require cheaper_direction(@counts) is :inward
  claim @is_on_track(forest, all) and forest.has_grown(old forest, [])
  claim result.counts == old @counts and result.direction == :inward
  claim result.links_examined + @most_left(forest, all) <= (old self).most_left(old forest, all)

  counts = @counts
  candidates = if @candidates is some(left) {
    still_waiting(left, forest, graph)
  } else {
    still_waiting(forest.unmarked, forest, graph)
  }

  // The wave will find all that the frontier links to, so the next frontier is just what it marks.
  @frontier.clear()
  @unlisted = proof_only([])
  @counts.frontier_links = 0
  spec start = self
  proof waiting_have_all_the_links(candidates, forest, all)
  var examined = 0
  for at, id in candidates {
    invariant @has_reached(forest, start, old forest, all) and forest.has_grown(old forest, [])
    invariant examined <= all.links_of(candidates[..at], holders)
    invariant every done in candidates[..at] {
      forest.marked.holds(done) or all.has_no_holder_in(done, old forest.marked)
    }

    if candidates.get(at + list_lookahead) is some(soon) {
      graph.ends(soon, holders).prefetch_start(holder_lines)
    }

    examined += @search(edit forest, graph, id)
  }

  @candidates = candidates
  proof holders_mirror_targets(graph)
  proof lists.mirrored_both_ways(all)
  Wave { counts, direction: :inward, links_examined: examined, newly_marked: @frontier.size }
}

fn still_waiting(ids: [Id], forest: Forest, graph: Graph) -> List<Id> {
  claim every id: Id {
    result.count_of(id) == if is_waiting(id, forest, graph.lists()) { ids.count_of(id) } else { 0 }
  }

  ids.filter(id => not forest.marked.has(id) and graph.size(id, holders) > 0)
}

// Marks an object if it has a marked holder, and returns how many holders it read.
inline fn Growth.search(edit self, edit forest: Forest, graph: Graph, id: Id) -> Size {
  spec all = graph.lists()
  proved require graph.pending.is_empty() and @is_in_step(forest, all)
  claim @has_reached(forest, old self, old forest, all) and forest.has_grown(old forest, [])
  claim result <= all.size(id, holders)
  claim forest.marked.holds(id) or all.has_no_holder_in(id, old forest.marked)

  holding = graph.ends(id, holders)
  prove holding.others() == all.of(id, holders)
  proof holders_mirror_targets(graph)
  proof lists.mirrored_both_ways(all)
  position = holding.find_where(holder => forest.marked.has(holder)) else return holding.size
  @reach(edit forest, graph, id, holding.other(position))
  position + 1
}
