// An inward wave: each unmarked object, in order of id, looks for its first marked holder.
//
// A holder that this very wave has marked counts too, so an object's search can depend on those
// before it. Threads still do most of the work. They share a window of objects at a time, and put
// off a search that meets an earlier object of the window whose answer they don't know. Those are
// then finished in order. So the wave examines just the links that one thread would.
import parallel
import ./block { Side, holders, targets }
import ./graph { Graph, holders_mirror_targets }
import ./id_set {
  GroupNumber, IdSet, bit_of, is_member, member_list, members_are_counted, members_of,
}
import ./lists { Lists, held_is_reached, is_listed, links_of_by_id }
import ./packing { Id }
import ./prefetch { block_lookahead, ends_per_line, holder_lines, list_lookahead }
import ./shard { Ends }

part proofs/inward

const parts_per_window = 4

// 64 ids in a row, of which some are `waiting` to find a marked holder.
data Group { number: GroupNumber, waiting: u64, newly_marked: u64 = 0, unfinished: u64 = 0 }

// Every unmarked object that has a holder, and maybe some others. Later waves use what the first
// has left, so that they don't have to pass over the whole heap.
pub type Candidates { groups: List<Group>, targets_dropped: Int = 0 }

// Whether these are still the candidates, now that this much is marked.
internal spec fn Candidates.suit(self, lists: Lists, marked: IdSet) -> Bool {
  opaque
  are_in_order(@groups)
    and (every id: Id {
      marked.holds(id) or lists.size(id, holders) == 0 or waiting_in(@groups, id) > 0
    })
    and @targets_dropped == links_dropped(lists, marked, @groups)
}

internal fn Candidates.new(graph: Graph, marked: IdSet) -> Candidates {
  claim result.suit(graph.lists(), marked)

  groups = List.filled_by(graph.id_count.ceil_div(64), number => {
    Group { number, waiting: marked.missing(number, graph.id_count) }
  })

  prove every id: Id {
    id >= graph.id_count or marked.holds(id) or waiting_in(groups, id) > 0
  } by {
    one_group_decides(groups, id / 64, id)
  }

  candidates = Candidates { groups }
  candidates
}

// What the last wave marked, in order.
internal spec fn Candidates.last_marked(self) -> [Id] { marked_list(@groups) }

internal fn Candidates.newly_marked(self) -> List<Id> {
  claim result == @last_marked()

  var ids = List<Id>()
  for at, group in @groups {
    for id in members_of(group.number, group.newly_marked) {
      invariant ids + _rest.remaining()
        == marked_list(@groups[..at]) + member_list(group.number, group.newly_marked)

      ids.push(id)
    }
  }

  ids
}

// What a wave did.
pub data Tally {
  examined: Int = 0,
  newly_marked: Int = 0,
  // The links of the objects that it left unmarked, which are far fewer than those that it marked.
  targets_left: Int = 0,
  holders_left: Int = 0,
  // The part of `targets_left` that's held by objects with no holders, which stop being candidates.
  targets_dropped: Int = 0,
  // The objects that those figures are about.
  found: ProofOnly<List<Id>> = proof_only([]),
  left: ProofOnly<List<Id>> = proof_only([]),
  dropped: ProofOnly<List<Id>> = proof_only([]),
}

fn Tally.add(edit self, other: Tally) {
  claim @is_sum_of(old self, other)

  @examined += other.examined
  @newly_marked += other.newly_marked
  @targets_left += other.targets_left
  @holders_left += other.holders_left
  @targets_dropped += other.targets_dropped
  @found = proof_only(@found + other.found)
  @left = proof_only(@left + other.left)
  @dropped = proof_only(@dropped + other.dropped)
}

inline fn Tally.note_marked(edit self, edit group: Group, id: Id, position: Size) {
  claim @has_found(old self, group, old group, id) and @examined == old @examined + position + 1

  @examined += position + 1
  @newly_marked += 1
  @found = proof_only(@found + [id])
  group.newly_marked |= bit_of(id)
}

inline fn Tally.note_left(edit self, edit group: Group, id: Id, held: Size, holding: Size) {
  claim @has_left(old self, group, old group, id, held, holding)

  @examined += holding
  @targets_left += held
  @holders_left += holding
  @left = proof_only(@left + [id])
  if holding == 0 {
    @targets_dropped += held
    @dropped = proof_only(@dropped + [id])
    group.waiting &= ~bit_of(id)
  }
}

// A search that's still to be finished. `group` counts from the start of its part of the window.
data Search { id: Id, group: u32, from: Size = 0 }

// Marks at least every object that a marked one links to, and only ones that can be reached.
internal fn Candidates.wave(
  edit self,
  graph: Graph,
  edit marked: IdSet,
  unmarked_links: Int,
  roots: ProofOnly<[Id]>,
) -> Tally {
  spec lists = graph.lists()
  spec before = old marked
  proved require @suit(graph.lists(), marked) and graph.lists().reaches_all(roots, marked)
  claim @suit(lists, marked) and lists.reaches_all(roots, marked)
  claim marked.has_gained(before, @last_marked())
    and (result.newly_marked == 0) == (@last_marked().size == 0)
  claim every id: Id { marked.holds(id) or lists.has_no_holder_in(id, before) }
  claim result.holders_left == lists.links_outside(marked, holders)
  claim result.targets_left == lists.links_outside(marked, targets)
  claim result.examined <= lists.links_outside(before, holders)

  @drop_marked(graph, marked)
  spec fresh = self
  goal: ProofOnly<Goal> = proof_only(Goal { graph, roots, before })
  var tally = Tally {}, start: Size = 0
  part_size = graph.batch_size.ceil_div(512)
  while start < @groups.size {
    // Each object of the windows so far has been found or left, and just those found are marked.
    invariant are_searched(@groups[..start], fresh.groups[..start], tally, [], goal)
      and marked.has_added(before, tally.found)
    invariant @groups.size == fresh.groups.size
      and start <= @groups.size
      and @groups[start..] == fresh.groups[start..]

    end = min(start + part_size * parts_per_window, @groups.size)
    spec (done, so_far) = (@groups[..start], tally)
    proof next_groups_are_ready(done, fresh, start, end, tally, marked, goal)
    edit window = @groups[start..end]
    searched = if window.size > part_size and graph.is_worth_threads(unmarked_links) {
      search_on_threads(graph, edit marked, edit window, part_size, goal)
    } else {
      search_in_order(graph, edit marked, edit window, goal)
    }

    tally.add(searched)
    proof searches_join(
      done,
      @groups[start..end],
      fresh.groups,
      start,
      end,
      so_far,
      searched,
      tally,
      goal,
    )
    start = end
  }

  spec total = tally
  tally.targets_left += @targets_dropped
  @targets_dropped += tally.targets_dropped
  proof searching_all_is_a_wave(self, fresh, total, marked, goal)
  tally
}

// Leaves just the groups that have an unmarked object waiting.
inline fn Candidates.drop_marked(edit self, graph: Graph, marked: IdSet) {
  spec lists = graph.lists()
  proved require @suit(lists, marked)
  claim @suit(lists, marked) and are_fresh(@groups, marked)

  for edit group in @groups {
    group.waiting &= marked.missing(group.number, graph.id_count)
    group.newly_marked = 0
    group.unfinished = 0
  }

  spec trimmed = @groups
  @groups.retain(group => group.waiting != 0)
  proof trimming_suits(self, old self, trimmed, lists, marked)
}

fn search_in_order(
  graph: Graph,
  edit marked: IdSet,
  edit groups: [Group],
  goal: ProofOnly<Goal>,
) -> Tally {
  proved require goal.lists() == graph.lists() and can_search(marked, groups, goal)
  claim are_searched(groups, old groups, result, [], goal)
    and marked.has_added(old marked, result.found)

  var tally = Tally {}
  searches = searches_of(groups)
  proof listing_begins_search(groups, groups, tally, searches, goal)
  finish(graph, edit marked, edit groups, searches, edit tally, proof_only(old groups), goal)
  tally
}

fn search_on_threads(
  graph: Graph,
  edit marked: IdSet,
  edit window: [Group],
  part_size: Size,
  goal: ProofOnly<Goal>,
) -> Tally {
  spec before = old window
  require 0 < part_size < window.size
  proved require goal.lists() == graph.lists() and can_search(marked, window, goal)
  claim are_searched(window, before, result, [], goal)
    and marked.has_added(old marked, result.found)

  parts = begin_parts(graph, marked, edit window, part_size, goal)
  var tally = Tally {}
  for part, (begun, unfinished) in parts {
    spec start = part_start(before, part, part_size)

    spec (earlier, so_far, end) = (window, tally, part_start(before, part + 1, part_size))
    var searched = copy begun
    finish(
      graph,
      edit marked,
      edit window.chunk_up_to(part, part_size),
      unfinished,
      edit searched,
      proof_only(before[start..end]),
      goal,
    )
    tally.add(searched)
    proof searches_join(
      earlier[..start],
      window[start..end],
      before,
      start,
      end,
      so_far,
      searched,
      tally,
      goal,
    )
  }

  tally
}

// Has a thread begin each part of the window.
inline fn begin_parts(
  graph: Graph,
  marked: IdSet,
  edit window: [Group],
  part_size: Size,
  goal: ProofOnly<Goal>,
) -> List<(Tally, List<Search>)> {
  spec before = old window
  require 0 < part_size < window.size
  proved require goal.lists() == graph.lists() and can_search(marked, window, goal)
  claim (result.size - 1) * part_size < window.size <= result.size * part_size
    and result.size <= window.size
  claim every part, begun in result { is_begun(window, before, part, part_size, begun, goal) }

  first = u32(window[0].number * 64)
  var parts = List.filled(window.size.ceil_div(part_size), (Tally {}, List<Search>()))
  parallel.each_index(parts.size, part => {
    invariant every at in part * part_size..window.size { window[at] == before[at] }
    invariant every done in 0..part { is_begun(window, before, done, part_size, parts[done], goal) }

    proof part_can_be_searched(
      marked,
      before,
      part_start(before, part, part_size),
      part_start(before, part + 1, part_size),
      goal,
    )
    edit groups = window.chunk_up_to(part, part_size)
    prove groups == part_of(before, part, part_size)
    parts[part] = begin(graph, marked, first, edit groups, goal)
  })

  parts
}

fn searches_of(groups: [Group]) -> List<Search> {
  claim are_searches_of(result, groups, groups.size)

  var searches = List<Search>()
  searches.reserve(groups.sum(group => (group.waiting & ~group.newly_marked).count_ones()))
  for at, group in groups {
    invariant are_searches_of(searches, groups, at)

    for member in members_of(group.number, group.waiting & ~group.newly_marked) {
      invariant every search in searches { search.from == 0 and belongs(search, groups) }
      invariant every id: Id {
        searches_for(searches, id) + Int(_rest.holds(id)) == undecided_in(groups[..at + 1], id)
      }

      searches.push(Search { id: member, group: u32(at) })
    }
  }

  searches
}

// Does as much of these groups' searches as it can, given the marks from before the window, whose
// first id is `first`. Returns the searches that are left.
simd fn begin(
  graph: Graph,
  marked: IdSet,
  first: Id,
  edit groups: [Group],
  goal: ProofOnly<Goal>,
) -> (Tally, List<Search>) {
  spec before = old groups
  proved require goal.lists() == graph.lists() and can_search(marked, groups, goal)
  claim are_searched(groups, before, result.0, result.1, goal)

  var tally = try_first_holders(graph, marked, edit groups, goal), unfinished = List<Search>()
  searches = searches_of(groups)
  proof listing_begins_search(groups, before, tally, searches, goal)
  proof holders_mirror_targets(graph)
  for at, search in searches {
    if searches.get(at + block_lookahead) is some(later) { graph.prefetch_block(later.id) }
    if searches.get(at + list_lookahead) is some(soon) {
      graph.ends(soon.id, holders).prefetch_start(holder_lines)
    }

    spec (earlier_groups, earlier, put_off) = (groups, tally, unfinished)
    proof searched_groups_are_reached(groups, before, tally, unfinished + searches[at..], goal)
    if try_stored_holders(graph, marked, first, edit groups, search, edit tally, goal)
        is some(from) {
      unfinished.push(Search { ..search, from })
    }

    proof one_search_goes_on(
      groups,
      earlier_groups,
      before,
      tally,
      earlier,
      unfinished,
      put_off,
      search,
      searches[at + 1..],
      goal,
    )
  }

  (tally, unfinished)
}

// Marks the objects whose first holder is marked, which takes no look at their lists.
inline fn try_first_holders(
  graph: Graph,
  marked: IdSet,
  edit groups: [Group],
  goal: ProofOnly<Goal>,
) -> Tally {
  proved require goal.lists() == graph.lists() and can_search(marked, groups, goal)
  claim have_tried_first(groups, old groups, result, groups.size, goal)

  proof holders_mirror_targets(graph)
  var tally = Tally {}
  for at, edit group in groups {
    invariant have_tried_first(groups, old groups, tally, at, goal)

    spec (was, earlier) = (group, tally)
    first_holders = graph.first_holders_of(group.number)
    var found: u64 = 0
    for bit in members_of(0, group.waiting) {
      invariant every other: Id { not _rest.holds(other) or has_bit(was.waiting, other) }
      invariant every other in 0..64 {
        not has_bit(found, other)
          or (has_bit(was.waiting, other)
            and other < first_holders.size
            and marked.holds(first_holders[other]))
      }

      found |= u64(Int(marked.has(first_holders[bit]))) << bit
    }

    prove every id: Id { not is_member(was.number, found, id) or goal.can_mark(id) } by {
      held_is_reached(goal.lists(), goal.roots, id, first_holders[id % 64])
    }

    group.newly_marked = found
    tally.examined += found.count_ones()
    tally.newly_marked += found.count_ones()
    tally.found = proof_only(tally.found + member_list(was.number, found))
    proof members_are_counted(was.number, found)
  }

  tally
}

// Finishes a search, or else returns the position that it has to go on from.
inline fn try_stored_holders(
  graph: Graph,
  marked: IdSet,
  first: Id,
  edit groups: [Group],
  search: Search,
  edit tally: Tally,
  goal: ProofOnly<Goal>,
) -> Size? {
  proved require goal.lists() == graph.lists()
    and goal.lists().are_mirrored()
    and goal.allows(marked)
    and are_reached(groups, goal)
  claim only_one_differs(groups, old groups, search.group)
  claim if result is some(from) {
    identical(tally, old tally)
      and has_same_members(groups[search.group], (old groups)[search.group])
      and goal.can_skip(search.id, from)
  } else {
    tally.has_decided(old tally, groups[search.group], (old groups)[search.group], search.id, goal)
  }

  id = search.id
  holding = graph.ends(id, holders)

  searched = try_search(holding, marked, first, groups[..=Int(search.group)], id)
  edit group = groups[search.group]
  match searched {
    :found(position) => {
      proof held_is_reached(goal.lists(), goal.roots, id, holding.end_at(position).other)
      tally.note_marked(edit group, id, position)
      none
    }
    :not_found if not graph.pending.mentions(id) => {
      tally.note_left(edit group, id, graph.block(id).size(targets), holding.size)
      none
    }
    :not_found => group.put_off(id, holding.size)
    :unsure(position) => group.put_off(id, position)
  }
}

inline fn Group.put_off(edit self, id: Id, from: Size) -> Size {
  @unfinished |= bit_of(id)
  from
}

type SearchResult = found(Size) | not_found | unsure(Size)

// Searches an object's stored holders. Of the window's earlier objects, it knows the answers of
// those in `own`, which are this thread's groups so far.
inline fn try_search(
  holding: Ends,
  marked: IdSet,
  first: Id,
  own: [Group],
  id: Id,
) -> SearchResult {
  spec passed = match result {
    :found(position) | :unsure(position) => position
    :not_found => holding.size
  }

  proved require holding.is_whole()
  claim passed <= holding.size
    and every position in 0..passed { not marked.holds(holding.end_at(position).other) }
  claim if result is :found(position) {
    holder = holding.end_at(position).other
    position < holding.size
      and (marked.holds(holder)
        or any group in own { is_member(group.number, group.newly_marked, holder) })
  }

  var from: Size = 0
  loop {
    invariant from <= holding.size
      and every position in 0..from { not marked.holds(holding.end_at(position).other) }
    decreases holding.size - from

    // The subtraction wraps for a holder that's before the window.
    position = holding.find_where(
      holder => marked.has(holder) | (holder -% first < id -% first),
      from,
    ) else return :not_found
    holder = holding.other(position)
    if marked.has(holder) { return :found(position) }
    if holder / 64 < own[0].number { return :unsure(position) }

    group = own.last_where(group => group.number <= holder / 64) else panic("the first is one")
    if group.number == holder / 64 {
      if (group.unfinished & bit_of(holder)) != 0 { return :unsure(position) }
      if (group.newly_marked & bit_of(holder)) != 0 { return :found(position) }
    }

    from = position + 1
  }
}

// Finishes the searches, and marks all that these groups have found. A search mustn't see the marks
// of later objects, so those are only added once it's over. `before` is the groups as the wave
// began.
simd fn finish(
  graph: Graph,
  edit marked: IdSet,
  edit groups: [Group],
  searches: [Search],
  edit tally: Tally,
  before: ProofOnly<[Group]>,
  goal: ProofOnly<Goal>,
) {
  proved require goal.lists() == graph.lists()
    and goal.allows(marked)
    and are_searched(groups, before, tally, searches, goal)
  claim are_searched(groups, before, tally, [], goal)
    and marked.has_added(old marked, tally.found)
    and goal.allows(marked)

  proof holders_mirror_targets(graph)
  var added = 0
  for at, search in searches {
    if searches.get(at + block_lookahead) is some(later) { graph.prefetch_block(later.id) }
    if searches.get(at + list_lookahead) is some(soon) {
      holding = graph.ends(soon.id, holders)
      holding.prefetch(soon.from)
      holding.prefetch(min(soon.from + ends_per_line, holding.size - 1))
    }

    spec (earlier_groups, earlier) = (groups, tally)
    proof searched_groups_are_reached(groups, before, tally, searches[at..], goal)
    while added < search.group {
      marked.add_members(groups[added].number, groups[added].newly_marked)
      added += 1
    }

    id = search.id
    marked.add_members(
      groups[search.group].number,
      groups[search.group].newly_marked & (bit_of(id) - 1),
    )
    finish_one(graph, marked, edit groups[search.group], search, edit tally, goal)
    proof one_search_goes_on(
      groups,
      earlier_groups,
      before,
      tally,
      earlier,
      [],
      [],
      search,
      searches[at + 1..],
      goal,
    )
  }

  proof searched_groups_are_reached(groups, before, tally, [], goal)
  for at, group in groups {
    invariant marked.is_within(old marked, tally.found)
    invariant every done in 0..at {
      every id: Id {
        not is_member(groups[done].number, groups[done].newly_marked, id) or marked.holds(id)
      }
    }

    marked.add_members(group.number, group.newly_marked)
  }
}

inline fn finish_one(
  graph: Graph,
  marked: IdSet,
  edit group: Group,
  search: Search,
  edit tally: Tally,
  goal: ProofOnly<Goal>,
) {
  proved require goal.lists() == graph.lists()
    and goal.lists().are_mirrored()
    and goal.allows(marked)
    and goal.can_skip(search.id, search.from)
  claim tally.has_decided(old tally, group, old group, search.id, goal)

  id = search.id
  if graph.find_holder(id, search.from, marked) is some(position) {
    proof held_is_reached(goal.lists(), goal.roots, id, goal.lists().of(id, holders)[position])
    tally.note_marked(edit group, id, position)
  } else {
    tally.note_left(edit group, id, graph.size(id, targets), graph.size(id, holders))
  }
}
