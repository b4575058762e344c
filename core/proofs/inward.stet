// Why an inward wave misses nothing and counts truly, however its searches are shared out. Each
// object that was waiting is always just one of: found, left, or still to be searched.
part of inward

// What a wave began with.
spec data Goal { graph: Graph, roots: List<Id>, before: IdSet }

spec fn Goal.lists(self) -> Lists { @graph.lists() }

// Whether a search may go by these marks.
spec fn Goal.allows(self, marked: IdSet) -> Bool {
  @lists().reaches_all(@roots, marked)
    and every id: Id { not @before.holds(id) or marked.holds(id) }
}

spec fn Goal.can_mark(self, id: Id) -> Bool {
  @lists().reaches(@roots, id) and @lists().size(id, holders) > 0
}

// Whether none of an object's first holders was marked as the wave began.
spec fn Goal.can_skip(self, id: Id, count: Int) -> Bool {
  every position, holder in @lists().of(id, holders) {
    position >= count or not @before.holds(holder)
  }
}

// Groups.

spec fn waiting_in(groups: [Group], id: Int) -> Int {
  groups.count(group => is_member(group.number, group.waiting, id))
}

spec fn marked_in(groups: [Group], id: Int) -> Int {
  groups.count(group => is_member(group.number, group.newly_marked, id))
}

spec fn undecided_in(groups: [Group], id: Int) -> Int {
  groups.count(group => is_member(group.number, group.waiting & ~group.newly_marked, id))
}

spec fn are_in_order(groups: [Group]) -> Bool {
  every at, group in groups {
    every earlier in 0..at { groups[earlier].number < group.number }
  }
}

spec fn are_fresh(groups: [Group], marked: IdSet) -> Bool {
  every group in groups {
    group.newly_marked == 0 and every id: Id {
      not is_member(group.number, group.waiting, id) or not marked.holds(id)
    }
  }
}

spec fn are_reached(groups: [Group], goal: Goal) -> Bool {
  every group in groups {
    every id: Id {
      not is_member(group.number, group.newly_marked, id) or goal.lists().reaches(goal.roots, id)
    }
  }
}

spec fn marked_list(groups: [Group]) -> [Id] {
  groups.flat_map(group => member_list(group.number, group.newly_marked))
}

// What the unmarked objects hold that are no longer candidates.
spec fn links_dropped(lists: Lists, marked: IdSet, groups: [Group]) -> Int {
  range_list(0, lists.id_count()).sum(id => if marked.holds(id) or waiting_in(groups, id) > 0 {
    0
  } else {
    lists.size(id, targets)
  })
}

proof fn one_group_decides(groups: [Group], at: Int, id: Int) {
  require are_in_order(groups), 0 <= at < groups.size, groups[at].number == id / 64, id >= 0

  spec group = groups[at]
  claim waiting_in(groups, id) == Int(is_member(group.number, group.waiting, id))
  claim marked_in(groups, id) == Int(is_member(group.number, group.newly_marked, id))
  claim undecided_in(groups, id)
    == Int(is_member(group.number, group.waiting & ~group.newly_marked, id))

  no_group_has(groups[..at], id)
  no_group_has(groups[at + 1..], id)
}

proof fn no_group_has(groups: [Group], id: Int) {
  require every group in groups { group.number != id / 64 }, id >= 0
  claim waiting_in(groups, id) == 0 and marked_in(groups, id) == 0 and undecided_in(groups, id) == 0
}

// The position of an id's group, or -1 if it has none.
spec fn group_of(groups: [Group], id: Id) -> Int {
  opaque

  claim if result < 0 {
    every group in groups { group.number != id / 64 }
  } else {
    result < groups.size and groups[result].number == id / 64
  }

  groups.find_where(group => group.number == id / 64) else -1
}

proof fn its_group_decides(groups: [Group], id: Id) {
  require are_in_order(groups)

  spec at = group_of(groups, id)
  claim waiting_in(groups, id)
    == Int(at >= 0 and is_member(groups[at].number, groups[at].waiting, id))
  claim marked_in(groups, id)
    == Int(at >= 0 and is_member(groups[at].number, groups[at].newly_marked, id))
  claim undecided_in(groups, id) == Int(
    at >= 0 and is_member(groups[at].number, groups[at].waiting & ~groups[at].newly_marked, id)
  )

  if at >= 0 { one_group_decides(groups, at, id) } else { no_group_has(groups, id) }
}

proof fn marked_list_counts(groups: [Group], id: Id) {
  decreases groups.size
  claim marked_list(groups).count_of(id) == marked_in(groups, id)

  if groups.last() is some(last) {
    marked_list_counts(groups[..groups.size - 1], id)
    members_are_counted(last.number, last.newly_marked)
  }
}

// Marking objects that have holders doesn't change who the candidates should be.
internal proof fn marking_suits(
  candidates: Candidates,
  lists: Lists,
  before: IdSet,
  marked: IdSet,
) {
  require candidates.suit(lists, before), lists.id_count() <= 1 << 32
  require every id: Id {
    if before.holds(id) {
      marked.holds(id)
    } else {
      not marked.holds(id) or lists.size(id, holders) > 0
    }
  }

  claim candidates.suit(lists, marked)
}

spec fn are_trimmed(
  groups: [Group],
  before: [Group],
  marked: IdSet,
  id_count: Int,
  done: Int,
) -> Bool {
  groups.size == before.size and every at, group in groups {
    was = before[at]
    if at >= done {
      group == was
    } else {
      group.number == was.number and group.newly_marked == 0 and every id: Id {
        is_member(group.number, group.waiting, id)
          == (is_member(was.number, was.waiting, id) and id < id_count and not marked.holds(id))
      }
    }
  }
}

proof fn empty_groups_can_go(groups: [Group]) {
  require are_in_order(groups)
  decreases groups.size

  spec kept = groups.filter(group => group.waiting != 0)
  claim are_in_order(kept)
    and (every group in kept { groups.has(group) })
    and every id: Id { waiting_in(kept, id) == waiting_in(groups, id) }

  if groups.last() is some(last) { empty_groups_can_go(groups[..groups.size - 1]) }
}

proof fn trimming_suits(
  now: Candidates,
  before: Candidates,
  trimmed: [Group],
  lists: Lists,
  marked: IdSet,
) {
  require before.suit(lists, marked),
    are_trimmed(trimmed, before.groups, marked, lists.id_count(), trimmed.size),
    lists.id_count() <= 1 << 32
  require now.groups == trimmed.filter(group => group.waiting != 0),
    now.targets_dropped == before.targets_dropped
  claim now.suit(lists, marked) and are_fresh(now.groups, marked)

  unfold before.suit(lists, marked)
  empty_groups_can_go(trimmed)
  prove every id: Id {
    marked.holds(id)
      or id >= lists.id_count()
      or waiting_in(now.groups, id) == waiting_in(before.groups, id)
  } by {
    its_group_decides(trimmed, id)
    its_group_decides(before.groups, id)
  }

  prove links_dropped(lists, marked, now.groups) == links_dropped(lists, marked, before.groups)
  unfold now.suit(lists, marked)
}

// Tallies.

spec fn Tally.is_true(self, lists: Lists) -> Bool {
  @newly_marked == @found.size
    and @targets_left == lists.links_of(@left, targets)
    and @holders_left == lists.links_of(@left, holders)
    and @targets_dropped == lists.links_of(@dropped, targets)
    and @examined <= lists.links_of(@found, holders) + @holders_left
}

spec fn Tally.is_sum_of(self, one: Tally, other: Tally) -> Bool {
  @examined == one.examined + other.examined
    and @newly_marked == one.newly_marked + other.newly_marked
    and @targets_left == one.targets_left + other.targets_left
    and @holders_left == one.holders_left + other.holders_left
    and @targets_dropped == one.targets_dropped + other.targets_dropped
    and @found == one.found + other.found
    and @left == one.left + other.left
    and @dropped == one.dropped + other.dropped
}

spec fn Tally.has_found(self, before: Tally, group: Group, was: Group, id: Id) -> Bool {
  @newly_marked == before.newly_marked + 1
    and @found == before.found + [id]
    and @targets_left == before.targets_left
    and @holders_left == before.holders_left
    and @targets_dropped == before.targets_dropped
    and @left == before.left
    and @dropped == before.dropped
    and group.number == was.number
    and group.waiting == was.waiting
    and every bit in 0..64 {
      has_bit(group.newly_marked, bit) == (has_bit(was.newly_marked, bit) or bit == id % 64)
    }
}

spec fn Tally.has_left(
  self,
  before: Tally,
  group: Group,
  was: Group,
  id: Id,
  held: Int,
  holding: Int,
) -> Bool {
  @examined == before.examined + holding
    and @newly_marked == before.newly_marked
    and @found == before.found
    and @targets_left == before.targets_left + held
    and @holders_left == before.holders_left + holding
    and @left == before.left + [id]
    and @targets_dropped == before.targets_dropped + (if holding == 0 { held } else { 0 })
    and @dropped == before.dropped + (if holding == 0 { [id] } else { [] })
    and group.number == was.number
    and group.newly_marked == was.newly_marked
    and every bit in 0..64 {
      has_bit(group.waiting, bit) == (has_bit(was.waiting, bit) and (holding > 0 or bit != id % 64))
    }
}

// Whether an object has just been found or left, and rightly.
spec fn Tally.has_decided(
  self,
  before: Tally,
  group: Group,
  was: Group,
  id: Id,
  goal: Goal,
) -> Bool {
  (held, holding) = (goal.lists().size(id, targets), goal.lists().size(id, holders))
  (@has_found(before, group, was, id)
      and goal.can_mark(id)
      and @examined <= before.examined + holding)
    or (@has_left(before, group, was, id, held, holding) and goal.can_skip(id, holding))
}

// Searches.

spec fn searches_for(searches: [Search], id: Int) -> Int {
  searches.count(search => search.id == id)
}

spec fn belongs(search: Search, groups: [Group]) -> Bool {
  search.group < groups.size and groups[search.group].number == search.id / 64
}

spec fn are_searches_of(searches: [Search], groups: [Group], done: Int) -> Bool {
  0 <= done <= groups.size
    and (every search in searches { search.from == 0 and belongs(search, groups) })
    and every id: Id {
      searches_for(searches, id) == undecided_in(groups[..done], id)
    }
}

spec fn can_search(marked: IdSet, groups: [Group], goal: Goal) -> Bool {
  goal.allows(marked) and are_in_order(groups) and are_fresh(groups, marked)
}

spec fn have_same_numbers(groups: [Group], before: [Group]) -> Bool {
  groups.size == before.size and every at, group in groups { group.number == before[at].number }
}

// Whether the tally and the groups agree on what became of an object that isn't still to be
// searched.
spec fn is_accounted_for(
  id: Id,
  groups: [Group],
  before: [Group],
  tally: Tally,
  to_do: [Search],
  goal: Goal,
) -> Bool {
  (found, left, dropped) =
    (tally.found.count_of(id), tally.left.count_of(id), tally.dropped.count_of(id))
  found + left + searches_for(to_do, id) == waiting_in(before, id)
    and marked_in(groups, id) == found
    and waiting_in(groups, id) + dropped == waiting_in(before, id)
    and (found == 0 or goal.lists().reaches(goal.roots, id))
    and (left == 0 or goal.lists().has_no_holder_in(id, goal.before))
    and dropped == if goal.lists().size(id, holders) == 0 { left } else { 0 }
}

spec fn are_searched(
  groups: [Group],
  before: [Group],
  tally: Tally,
  to_do: [Search],
  goal: Goal,
) -> Bool {
  opaque
  are_in_order(before)
    and have_same_numbers(groups, before)
    and tally.is_true(goal.lists())
    and (every search in to_do {
      belongs(search, before) and goal.can_skip(search.id, search.from)
    })
    and every id: Id { is_accounted_for(id, groups, before, tally, to_do, goal) }
}

spec fn Tally.has_left_none(self) -> Bool {
  @targets_left == 0
    and @holders_left == 0
    and @targets_dropped == 0
    and @left.size == 0
    and @dropped.size == 0
}

// Whether the groups below `done` have marked some of their objects, and nothing else has changed.
spec fn have_tried_first(
  groups: [Group],
  before: [Group],
  tally: Tally,
  done: Int,
  goal: Goal,
) -> Bool {
  have_same_numbers(groups, before)
    and 0 <= done <= groups.size
    and tally.has_left_none()
    and tally.newly_marked == tally.found.size
    and tally.examined == tally.found.size
    and tally.found == marked_list(groups[..done])
    and every at, group in groups {
      group.waiting == before[at].waiting
        and (at < done or group.newly_marked == 0)
        and every id: Id {
          not is_member(group.number, group.newly_marked, id)
            or (is_member(group.number, group.waiting, id) and goal.can_mark(id))
        }
    }
}

proof fn each_has_a_holder(lists: Lists, ids: [Id]) {
  require every id in ids { lists.size(id, holders) > 0 }
  claim ids.size <= lists.links_of(ids, holders)
}

proof fn listing_begins_search(
  groups: [Group],
  before: [Group],
  tally: Tally,
  searches: [Search],
  goal: Goal,
) {
  require are_in_order(before), are_searches_of(searches, groups, groups.size)
  require have_tried_first(groups, before, tally, 0, goal)
    or have_tried_first(groups, before, tally, groups.size, goal)
  claim are_searched(groups, before, tally, searches, goal)

  prove every id: Id { tally.found.count_of(id) == marked_in(groups, id) } by {
    marked_list_counts(groups, id)
  }

  prove every id: Id {
    is_accounted_for(id, groups, before, tally, searches, goal)
      and (tally.found.count_of(id) == 0 or goal.can_mark(id))
  } by {
    its_group_decides(groups, id)
    its_group_decides(before, id)
  }

  each_has_a_holder(goal.lists(), tally.found)
}

proof fn searched_groups_are_reached(
  groups: [Group],
  before: [Group],
  tally: Tally,
  to_do: [Search],
  goal: Goal,
) {
  require are_searched(groups, before, tally, to_do, goal)
  claim are_reached(groups, goal)
    and every id in tally.found { goal.lists().reaches(goal.roots, id) }
  claim every id: Id {
    tally.found.has(id) == any group in groups { is_member(group.number, group.newly_marked, id) }
  }

  claim every search in to_do { goal.can_skip(search.id, search.from) }

  prove every id: Id {
    tally.found.has(id) == any group in groups { is_member(group.number, group.newly_marked, id) }
  }
}

spec fn only_one_differs(groups: [Group], before: [Group], at: Int) -> Bool {
  groups.size == before.size
    and 0 <= at < groups.size
    and every other, group in groups { other == at or group == before[other] }
}

spec fn has_same_members(group: Group, was: Group) -> Bool {
  group.number == was.number
    and group.waiting == was.waiting
    and group.newly_marked == was.newly_marked
}

// One search is decided, or else put off to a later position.
proof fn one_search_goes_on(
  groups: [Group],
  earlier_groups: [Group],
  before: [Group],
  tally: Tally,
  earlier: Tally,
  put_off: [Search],
  earlier_put_off: [Search],
  search: Search,
  rest: [Search],
  goal: Goal,
) {
  spec to_do = earlier_put_off + [search] + rest
  spec (group, was) = (groups[search.group], earlier_groups[search.group])

  require are_searched(earlier_groups, before, earlier, to_do, goal),
    only_one_differs(groups, earlier_groups, search.group)
  require (put_off == earlier_put_off and tally.has_decided(earlier, group, was, search.id, goal))
    or (identical(tally, earlier)
      and has_same_members(group, was)
      and put_off.last() is some(later)
      and put_off == earlier_put_off + [later]
      and later.id == search.id
      and later.group == search.group
      and goal.can_skip(later.id, later.from))

  claim are_searched(groups, before, tally, put_off + rest, goal)

  unfold are_searched(earlier_groups, before, earlier, to_do, goal)
  prove to_do[earlier_put_off.size] == search
  prove belongs(search, before)
    and have_same_numbers(groups, before)
    and are_in_order(groups)
    and are_in_order(earlier_groups)
  prove tally.is_true(goal.lists())
  prove every other in put_off + rest {
    belongs(other, before) and goal.can_skip(other.id, other.from)
  }

  prove every id: Id {
    is_accounted_for(id, groups, before, tally, put_off + rest, goal)
  } by {
    prove is_accounted_for(id, earlier_groups, before, earlier, to_do, goal)
    its_group_decides(before, id)
    at = group_of(before, id)
    if at >= 0 {
      one_group_decides(groups, at, id)
      one_group_decides(earlier_groups, at, id)
    } else {
      no_group_has(groups, id)
      no_group_has(earlier_groups, id)
    }

    cases id == search.id
  }

  unfold are_searched(groups, before, tally, put_off + rest, goal)
}

proof fn searches_join(
  done: [Group],
  next: [Group],
  before: [Group],
  start: Int,
  end: Int,
  so_far: Tally,
  more: Tally,
  tally: Tally,
  goal: Goal,
) {
  require 0 <= start <= end <= before.size, are_in_order(before), tally.is_sum_of(so_far, more)
  require are_searched(done, before[..start], so_far, [], goal),
    are_searched(next, before[start..end], more, [], goal)
  claim are_searched(done + next, before[..end], tally, [], goal)

  unfold are_searched(done, before[..start], so_far, [], goal)
  prove every id: Id {
    is_accounted_for(id, done + next, before[..end], tally, [], goal)
  }
}

// A window's parts.

spec fn part_start(groups: [Group], part: Int, size: Int) -> Int {
  max(0, min(part * size, groups.size))
}

spec fn part_of(groups: [Group], part: Int, size: Int) -> [Group] {
  start = part_start(groups, part, size)
  groups[start..max(start, part_start(groups, part + 1, size))]
}

spec fn is_begun(
  window: [Group],
  before: [Group],
  part: Int,
  size: Int,
  begun: (Tally, List<Search>),
  goal: Goal,
) -> Bool {
  are_searched(part_of(window, part, size), part_of(before, part, size), begun.0, begun.1, goal)
}

proof fn part_can_be_searched(marked: IdSet, groups: [Group], start: Int, end: Int, goal: Goal) {
  require can_search(marked, groups, goal), 0 <= start <= end <= groups.size
  claim can_search(marked, groups[start..end], goal)
}

// The whole wave.

proof fn next_groups_are_ready(
  done: [Group],
  fresh: Candidates,
  start: Int,
  end: Int,
  tally: Tally,
  marked: IdSet,
  goal: Goal,
) {
  spec before = fresh.groups

  require fresh.suit(goal.lists(), goal.before),
    are_fresh(before, goal.before),
    goal.lists().reaches_all(goal.roots, goal.before)
  require 0 <= start <= end <= before.size,
    are_searched(done, before[..start], tally, [], goal),
    marked.has_added(goal.before, tally.found)

  claim are_in_order(before) and can_search(marked, before[start..end], goal)

  searched_groups_are_reached(done, before[..start], tally, [], goal)
}

proof fn searching_all_is_a_wave(
  now: Candidates,
  fresh: Candidates,
  tally: Tally,
  marked: IdSet,
  goal: Goal,
) {
  spec (lists, before) = (goal.lists(), goal.before)

  require fresh.suit(lists, before),
    are_fresh(fresh.groups, before),
    lists.reaches_all(goal.roots, before),
    lists.id_count() <= 1 << 32
  require are_searched(now.groups, fresh.groups, tally, [], goal),
    marked.has_added(before, tally.found)
  require now.targets_dropped == fresh.targets_dropped + tally.targets_dropped

  claim now.suit(lists, marked) and lists.reaches_all(goal.roots, marked)
  claim marked.has_gained(before, now.last_marked())
    and (tally.newly_marked == 0) == (now.last_marked().size == 0)
  claim every id: Id { marked.holds(id) or lists.has_no_holder_in(id, before) }
  claim tally.holders_left == lists.links_outside(marked, holders)
  claim tally.targets_left + fresh.targets_dropped == lists.links_outside(marked, targets)
  claim tally.examined <= lists.links_outside(before, holders)

  prove every id: Id {
    (found, left, waited) =
      (tally.found.count_of(id), tally.left.count_of(id), waiting_in(fresh.groups, id))
    found + left == waited
      and waited <= Int(not before.holds(id))
      and Int(marked.holds(id)) == Int(before.holds(id)) + found
      and now.last_marked().count_of(id) == found
      and tally.dropped.count_of(id) <= left
  } by {
    prove is_accounted_for(id, now.groups, fresh.groups, tally, [], goal)
    marked_list_counts(now.groups, id)
  }

  links_of_by_id(lists, tally.found, holders)
  links_of_by_id(lists, tally.left, holders)
  links_of_by_id(lists, tally.left, targets)
  links_of_by_id(lists, tally.dropped, targets)
  prove lists.links_of(tally.found, holders) + tally.holders_left
    == lists.links_outside(before, holders)
  prove tally.targets_left + links_dropped(lists, before, fresh.groups)
    == lists.links_outside(marked, targets)
  prove links_dropped(lists, marked, now.groups)
    == links_dropped(lists, before, fresh.groups) + tally.targets_dropped
}
