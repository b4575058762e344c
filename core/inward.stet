// An inward wave: each unmarked object, in order of id, looks for its first marked holder.
//
// A holder that this very wave has marked counts too, so an object's search can depend on those
// before it. Threads still do most of the work. They take a window of objects at a time, and give
// up on a search when it meets an unmarked holder that comes earlier in the window. Those searches
// are then finished in order. So the wave examines just the links that one thread would.
import parallel
import ./block { holders, targets }
import ./graph { Graph }
import ./id_set { IdSet, bit_of, each_member }
import ./packing { Id }

// A search mostly waits for memory, so it's asked for this many objects early.
const lookahead = 16

const parts_per_window = 4

// 64 ids in a row, of which some are `waiting` to find a marked holder.
data Group { number: u32, waiting: u64, newly_marked: u64 = 0 }

// Every unmarked object that has a holder, and maybe some others. Later waves use what the first
// has left, so that they don't have to pass over the whole heap.
pub type Candidates { groups: List<Group>, targets_dropped: Int = 0 }

pub fn Candidates.new(graph: Graph, marked: IdSet) -> Candidates {
  Candidates {
    groups: List.filled_by(marked.group_count(), number => {
      Group { number: u32(number), waiting: marked.missing(number, graph.id_count) }
    }),
  }
}

// What the last wave marked, in order.
pub fn Candidates.newly_marked(self) -> List<Id> {
  var ids = List<Id>()
  for group in @groups {
    each_member(group.number, group.newly_marked, id => ids.push(id))
  }

  ids
}

// What a wave did.
pub data Tally {
  examined: Int = 0,
  newly_marked: Int = 0,
  // The links of the objects that it left unmarked, which are far fewer than those that it marked.
  targets_left: Int = 0,
  holders_left: Int = 0,
  // The part of `targets_left` that's held by objects with no holders, which stop being candidates.
  targets_dropped: Int = 0,
}

fn Tally.add(edit self, other: Tally) {
  @examined += other.examined
  @newly_marked += other.newly_marked
  @targets_left += other.targets_left
  @holders_left += other.holders_left
  @targets_dropped += other.targets_dropped
}

inline fn Tally.note_marked(edit self, edit group: Group, id: Id, position: Size) {
  @examined += position + 1
  @newly_marked += 1
  group.newly_marked |= bit_of(id)
}

inline fn Tally.note_left(edit self, edit group: Group, id: Id, held: Size, holding: Size) {
  @examined += holding
  @targets_left += held
  @holders_left += holding
  if holding == 0 {
    @targets_dropped += held
    group.waiting &= ~bit_of(id)
  }
}

// A search that's still to be finished. `group` counts from the start of its part of the window.
data Search { id: Id, group: u32, from: Size = 0 }

pub fn Candidates.wave(edit self, graph: Graph, edit marked: IdSet, unmarked_links: Int) -> Tally {
  for edit group in @groups {
    group.waiting &= marked.missing(group.number, graph.id_count)
    group.newly_marked = 0
  }

  @groups.retain(group => group.waiting != 0)

  var tally = Tally { targets_left: @targets_dropped, targets_dropped: @targets_dropped }
  part_size = graph.batch_size.ceil_div(256)
  for start in 0..@groups.size by part_size * parts_per_window {
    edit window = @groups[start..min(start + part_size * parts_per_window, @groups.size)]
    if window.size <= part_size or not graph.is_worth_threads(unmarked_links) {
      finish(graph, edit marked, edit window, searches_of(window), edit tally)
      continue
    }

    first = window[0].number * 64
    var parts = List.filled(window.size.ceil_div(part_size), (Tally {}, List<Search>()))
    parallel.each_index(parts.size, part => {
      parts[part] = begin(graph, marked, first, edit window.chunk_up_to(part, part_size))
    })

    for part, (begun, unfinished) in parts {
      tally.add(begun)
      finish(graph, edit marked, edit window.chunk_up_to(part, part_size), unfinished, edit tally)
    }
  }

  @targets_dropped = tally.targets_dropped
  tally
}

fn searches_of(groups: [Group]) -> List<Search> {
  var searches = List<Search>()
  searches.reserve(groups.sum(group => (group.waiting & ~group.newly_marked).count_ones()))
  for at, group in groups {
    each_member(group.number, group.waiting & ~group.newly_marked, id => searches.push(Search {
      id,
      group: u32(at),
    }))
  }

  searches
}

// Does as much of these groups' searches as it can, given the marks from before the window, whose
// first id is `first`. Returns the searches that are left.
simd fn begin(
  graph: Graph,
  marked: IdSet,
  first: Id,
  edit groups: [Group],
) -> (Tally, List<Search>) {
  var tally = Tally {}, unfinished = List<Search>()
  for edit group in groups {
    first_holders = graph.first_holders_from(group.number * 64)
    var found: u64 = 0
    each_member(0, group.waiting, at => { found |= u64(Int(marked.has(first_holders[at]))) << at })
    group.newly_marked = found
    tally.examined += found.count_ones()
    tally.newly_marked += found.count_ones()
  }

  searches = searches_of(groups)
  for at, search in searches {
    if searches.get(at + 2 * lookahead) is some(later) { graph.prefetch_block(later.id) }
    if searches.get(at + lookahead) is some(soon) { graph.ends(soon.id, holders).prefetch_start(2) }

    id = search.id
    holding = graph.ends(id, holders)
    stop = holding.find_where(holder => marked.has(holder) | (holder -% first < id - first))
    if stop is some(position) and marked.has(holding.other(position)) {
      tally.note_marked(edit groups[search.group], id, position)
    } else if stop is none and not graph.pending.mentions(id) {
      tally.note_left(edit groups[search.group], id, graph.block(id).size(targets), holding.size)
    } else {
      unfinished.push(Search { ..search, from: stop else holding.size })
    }
  }

  (tally, unfinished)
}

// Finishes the searches, and marks all that these groups have found. A search mustn't see the marks
// of later objects, so those are only added once it's over.
simd fn finish(
  graph: Graph,
  edit marked: IdSet,
  edit groups: [Group],
  searches: [Search],
  edit tally: Tally,
) {
  var added = 0
  for at, search in searches {
    if searches.get(at + 2 * lookahead) is some(later) { graph.prefetch_block(later.id) }
    if searches.get(at + lookahead) is some(soon) {
      graph.ends(soon.id, holders).prefetch(soon.from)
    }

    while added < search.group {
      marked.add_members(groups[added].number, groups[added].newly_marked)
      added += 1
    }

    id = search.id
    edit group = groups[search.group]
    marked.add_members(group.number, group.newly_marked & (bit_of(id) - 1))
    if graph.find_holder(id, search.from, holder => marked.has(holder)) is some(position) {
      tally.note_marked(edit group, id, position)
    } else {
      tally.note_left(edit group, id, graph.size(id, targets), graph.size(id, holders))
    }
  }

  for group in groups[added..] { marked.add_members(group.number, group.newly_marked) }
}
