// An inward wave: each unmarked object, in order of id, looks for its first marked holder.
//
// A holder that this very wave has marked counts too, so an object's search can depend on those
// before it. Threads still do most of the work. They share a window of objects at a time, and put
// off a search that meets an earlier object of the window whose answer they don't know. Those are
// then finished in order. So the wave examines just the links that one thread would.
import parallel
import ./block { holders, targets }
import ./graph { Graph }
import ./id_set { IdSet, bit_of, members_of }
import ./packing { Id }
import ./shard { Ends }

// A search mostly waits for memory, so it's asked for this many objects early.
const lookahead = 16

const parts_per_window = 4

// 64 ids in a row, of which some are `waiting` to find a marked holder.
data Group { number: u32, waiting: u64, newly_marked: u64 = 0, unfinished: u64 = 0 }

// Every unmarked object that has a holder, and maybe some others. Later waves use what the first
// has left, so that they don't have to pass over the whole heap.
pub type Candidates { groups: List<Group>, targets_dropped: Int = 0 }

pub fn Candidates.new(graph: Graph, marked: IdSet) -> Candidates {
  Candidates {
    groups: List.filled_by(marked.group_count(), number => {
      Group { number: u32(number), waiting: marked.missing(number, graph.id_count) }
    }),
  }
}

// What the last wave marked, in order.
pub fn Candidates.newly_marked(self) -> List<Id> {
  var ids = List<Id>()
  for group in @groups {
    for id in members_of(group.number, group.newly_marked) { ids.push(id) }
  }

  ids
}

// What a wave did.
pub data Tally {
  examined: Int = 0,
  newly_marked: Int = 0,
  // The links of the objects that it left unmarked, which are far fewer than those that it marked.
  targets_left: Int = 0,
  holders_left: Int = 0,
  // The part of `targets_left` that's held by objects with no holders, which stop being candidates.
  targets_dropped: Int = 0,
}

fn Tally.add(edit self, other: Tally) {
  @examined += other.examined
  @newly_marked += other.newly_marked
  @targets_left += other.targets_left
  @holders_left += other.holders_left
  @targets_dropped += other.targets_dropped
}

inline fn Tally.note_marked(edit self, edit group: Group, id: Id, position: Size) {
  @examined += position + 1
  @newly_marked += 1
  group.newly_marked |= bit_of(id)
}

inline fn Tally.note_left(edit self, edit group: Group, id: Id, held: Size, holding: Size) {
  @examined += holding
  @targets_left += held
  @holders_left += holding
  if holding == 0 {
    @targets_dropped += held
    group.waiting &= ~bit_of(id)
  }
}

// A search that's still to be finished. `group` counts from the start of its part of the window.
data Search { id: Id, group: u32, from: Size = 0 }

pub fn Candidates.wave(edit self, graph: Graph, edit marked: IdSet, unmarked_links: Int) -> Tally {
  for edit group in @groups {
    group.waiting &= marked.missing(group.number, graph.id_count)
    group.newly_marked = 0
    group.unfinished = 0
  }

  @groups.retain(group => group.waiting != 0)

  var tally = Tally { targets_left: @targets_dropped, targets_dropped: @targets_dropped }
  part_size = graph.batch_size.ceil_div(512)
  for start in 0..@groups.size by part_size * parts_per_window {
    edit window = @groups[start..min(start + part_size * parts_per_window, @groups.size)]
    if window.size <= part_size or not graph.is_worth_threads(unmarked_links) {
      finish(graph, edit marked, edit window, searches_of(window), edit tally)
      continue
    }

    first = window[0].number * 64
    var parts = List.filled(window.size.ceil_div(part_size), (Tally {}, List<Search>()))
    parallel.each_index(parts.size, part => {
      parts[part] = begin(graph, marked, first, edit window.chunk_up_to(part, part_size))
    })

    for part, (begun, unfinished) in parts {
      tally.add(begun)
      finish(graph, edit marked, edit window.chunk_up_to(part, part_size), unfinished, edit tally)
    }
  }

  @targets_dropped = tally.targets_dropped
  tally
}

fn searches_of(groups: [Group]) -> List<Search> {
  var searches = List<Search>()
  searches.reserve(groups.sum(group => (group.waiting & ~group.newly_marked).count_ones()))
  for at, group in groups {
    for id in members_of(group.number, group.waiting & ~group.newly_marked) {
      searches.push(Search { id, group: u32(at) })
    }
  }

  searches
}

// Does as much of these groups' searches as it can, given the marks from before the window, whose
// first id is `first`. Returns the searches that are left.
simd fn begin(
  graph: Graph,
  marked: IdSet,
  first: Id,
  edit groups: [Group],
) -> (Tally, List<Search>) {
  var tally = Tally {}, unfinished = List<Search>()
  for edit group in groups {
    first_holders = graph.first_holders_of(group.number)
    var found: u64 = 0
    for at in members_of(0, group.waiting) {
      found |= u64(Int(marked.has(first_holders[at]))) << at
    }

    group.newly_marked = found
    tally.examined += found.count_ones()
    tally.newly_marked += found.count_ones()
  }

  searches = searches_of(groups)
  for at, search in searches {
    if searches.get(at + 2 * lookahead) is some(later) { graph.prefetch_block(later.id) }
    if searches.get(at + lookahead) is some(soon) { graph.ends(soon.id, holders).prefetch_start(2) }

    id = search.id
    holding = graph.ends(id, holders)
    match try_search(holding, marked, first, groups[..search.group + 1], id) {
      :found(position) => tally.note_marked(edit groups[search.group], id, position)
      :not_found if not graph.pending.mentions(id) => {
        tally.note_left(edit groups[search.group], id, graph.block(id).size(targets), holding.size)
      }
      :not_found => unfinished.push(groups[search.group].put_off(search, holding.size))
      :unsure(position) => unfinished.push(groups[search.group].put_off(search, position))
    }
  }

  (tally, unfinished)
}

inline fn Group.put_off(edit self, search: Search, from: Size) -> Search {
  @unfinished |= bit_of(search.id)
  Search { ..search, from }
}

type Outcome = found(Size) | not_found | unsure(Size)

// Searches an object's stored holders. Of the window's earlier objects, it knows the answers of
// those in `own`, which are this thread's groups so far.
inline fn try_search(holding: Ends, marked: IdSet, first: Id, own: [Group], id: Id) -> Outcome {
  var from = 0
  loop {
    // The subtraction wraps for a holder that's before the window.
    position = holding.find_where(
      holder => marked.has(holder) | (holder -% first < id - first),
      from,
    ) else return :not_found
    holder = holding.other(position)
    if marked.has(holder) { return :found(position) }
    if holder / 64 < own[0].number { return :unsure(position) }

    group = own.last_where(group => group.number <= holder / 64) else panic("the first is one")
    if group.number == holder / 64 {
      if (group.unfinished & bit_of(holder)) != 0 { return :unsure(position) }
      if (group.newly_marked & bit_of(holder)) != 0 { return :found(position) }
    }

    from = position + 1
  }
}

// Finishes the searches, and marks all that these groups have found. A search mustn't see the marks
// of later objects, so those are only added once it's over.
simd fn finish(
  graph: Graph,
  edit marked: IdSet,
  edit groups: [Group],
  searches: [Search],
  edit tally: Tally,
) {
  var added = 0
  for at, search in searches {
    if searches.get(at + 2 * lookahead) is some(later) { graph.prefetch_block(later.id) }
    if searches.get(at + lookahead) is some(soon) {
      holding = graph.ends(soon.id, holders)
      holding.prefetch(soon.from)
      holding.prefetch(min(soon.from + 12, holding.size - 1))
    }

    while added < search.group {
      marked.add_members(groups[added].number, groups[added].newly_marked)
      added += 1
    }

    id = search.id
    edit group = groups[search.group]
    marked.add_members(group.number, group.newly_marked & (bit_of(id) - 1))
    if graph.find_holder(id, search.from, marked) is some(position) {
      tally.note_marked(edit group, id, position)
    } else {
      tally.note_left(edit group, id, graph.size(id, targets), graph.size(id, holders))
    }
  }

  for group in groups[added..] { marked.add_members(group.number, group.newly_marked) }
}
