part of lists

pub proof fn mirrored_both_ways(lists: Lists) {
  claim if lists.are_mirrored() {
    every holder: Id {
      every target: Id {
        lists.of(holder, targets).has(target) == lists.of(target, holders).has(holder)
      }
    }
  }
}

pub proof fn roots_are_reached(lists: Lists, roots: [Id]) {
  claim every root in roots { lists.reaches(roots, root) } by {
    path_reaches(lists, roots, Path { ids: [root] }, root)
  }
}

pub proof fn target_is_reached(lists: Lists, roots: [Id], holder: Id, target: Id) {
  claim if lists.reaches(roots, holder) and lists.of(holder, targets).has(target) {
    lists.reaches(roots, target)
  } by {
    unfold lists.reaches(roots, holder)
    prove every path: Path {
      if lists.is_path(roots, path.ids, holder) { lists.reaches(roots, target) }
    } by {
      path_reaches(lists, roots, Path { ids: path.ids + [target] }, target)
    }
  }
}

pub proof fn targets_are_reached(lists: Lists, roots: [Id], holder: Id) {
  claim if lists.reaches(roots, holder) {
    every target in lists.of(holder, targets) { lists.reaches(roots, target) }
  } by {
    prove every target in lists.of(holder, targets) { lists.reaches(roots, target) } by {
      target_is_reached(lists, roots, holder, target)
    }
  }
}

pub proof fn held_is_reached(lists: Lists, roots: [Id], id: Id, holder: Id) {
  claim if lists.are_mirrored()
      and lists.of(id, holders).has(holder)
      and lists.reaches(roots, holder) {
    lists.reaches(roots, id)
  } by {
    target_is_reached(lists, roots, holder, id)
  }
}

proof fn path_reaches(lists: Lists, roots: [Id], path: Path, end: Id) {
  require lists.is_path(roots, path.ids, end)
  claim lists.reaches(roots, end)
}

// A set that has the roots, and the targets of all that it has, has everything that can be reached.
pub proof fn closed_set_has_all(lists: Lists, roots: [Id], is_in: fn(Id) -> Bool) {
  require every root in roots { is_in(root) }
  require every holder: Id {
    if is_in(holder) {
      every target in lists.of(holder, targets) { is_in(target) }
    }
  }

  claim every id: Id {
    if lists.reaches(roots, id) { is_in(id) }
  } by {
    prove every path: Path {
      if lists.is_path(roots, path.ids, id) { is_in(id) }
    } by {
      prove every at in 0..path.ids.size { is_in(path.ids[at]) }
    }
  }
}

pub proof fn same_links_have_same_count(now: Lists, before: Lists) {
  require now.has_links_of(before), before.id_count() <= now.id_count() <= 1 << 32
  claim now.link_count() == before.link_count()

  prove range_list(before.id_count(), now.id_count()).sum(id => now.size(id, targets)) == 0
}

pub proof fn one_list_changes_count(now: Lists, before: Lists, holder: Id) {
  require now.id_count() == before.id_count() <= 1 << 32
  require every id: Id {
    id == holder or now.of(id, targets) == before.of(id, targets)
  }

  claim now.link_count() - now.size(holder, targets)
    == before.link_count() - before.size(holder, targets)

  if holder < now.id_count() {
    sum_differs_at(
      range_list(0, now.id_count()),
      holder,
      id => now.size(id, targets),
      id => before.size(id, targets),
    )
  }
}

pub proof fn sweeping_changes_count(now: Lists, before: Lists, survivors: IdSet) {
  require now.id_count() == before.id_count() <= 1 << 32, now.is_swept(before, survivors)
  claim now.link_count() == before.link_count() - before.links_outside(survivors, targets)
}

pub spec fn is_listed(ids: [Id], id: Int) -> Bool {
  0 <= id < 1 << 32 and ids.count_of(u32(id)) > 0
}

// Adding up a list that has no id twice is the same as going through all the ids.
pub proof fn links_of_by_id(lists: Lists, ids: [Id], side: Side) {
  require are_distinct(ids)
  decreases ids.size

  spec all = range_list(0, lists.id_count())
  claim lists.links_of(ids, side)
    == all.sum(id => if is_listed(ids, id) { lists.size(id, side) } else { 0 })

  if ids.last() is some(last) {
    rest = ids[..ids.size - 1]
    links_of_by_id(lists, rest, side)
    if last < lists.id_count() {
      sum_differs_at(
        all,
        last,
        id => if is_listed(ids, id) { lists.size(id, side) } else { 0 },
        id => if is_listed(rest, id) { lists.size(id, side) } else { 0 },
      )
    }
  }
}

pub proof fn marking_moves_links(
  lists: Lists,
  marked: IdSet,
  before: IdSet,
  new: [Id],
  side: Side,
) {
  require marked.has_gained(before, new), lists.id_count() <= 1 << 32
  claim lists.links_outside(before, side)
    == lists.links_outside(marked, side) + lists.links_of(new, side)

  links_of_by_id(lists, new, side)
}

// Counting the holders gives the number of links too.
pub proof fn both_sides_count_alike(lists: Lists) {
  require lists.are_mirrored(), lists.id_count() <= 1 << 32

  spec all = range_list(0, lists.id_count())
  claim all.sum(id => lists.size(id, holders)) == lists.link_count()

  mirrored_both_ways(lists)
  prove every holder in all {
    lists.size(holder, targets) == all.sum(target => links_between(lists, holder, target))
  } by {
    prove every target in lists.of(holder, targets) { lists.of(target, holders).has(u32(holder)) }
    size_by_id(lists.of(holder, targets), lists.id_count())
  }

  prove every target in all {
    lists.size(target, holders) == all.sum(holder => links_between(lists, holder, target))
  } by {
    prove every holder in lists.of(target, holders) { lists.of(holder, targets).has(u32(target)) }
    size_by_id(lists.of(target, holders), lists.id_count())
    prove every holder in all {
      links_between(lists, holder, target) == times_listed(lists.of(target, holders), holder)
    }
  }

  sum_by_rows_or_columns(
    all,
    all,
    (holder, target) => links_between(lists, holder, target),
    id => lists.size(id, targets),
    id => lists.size(id, holders),
  )
}

spec fn times_listed(ids: [Id], id: Int) -> Int {
  if 0 <= id < 1 << 32 { ids.count_of(u32(id)) } else { 0 }
}

spec fn links_between(lists: Lists, holder: Int, target: Int) -> Int {
  times_listed(lists.of(holder, targets), target)
}

proof fn size_by_id(ids: [Id], id_count: Int) {
  require id_count >= 0, every id in ids { id < id_count }
  decreases ids.size
  claim ids.size == range_list(0, id_count).sum(id => times_listed(ids, id))

  if ids.last() is some(last) {
    rest = ids[..ids.size - 1]
    size_by_id(rest, id_count)
    sum_differs_at(
      range_list(0, id_count),
      last,
      id => times_listed(ids, id),
      id => times_listed(rest, id),
    )
  }
}

pub proof fn targets_of_reached(lists: Lists, roots: [Id], ids: [Id]) {
  require lists.are_mirrored(), every id in ids { lists.reaches(roots, id) }
  decreases ids.size
  claim every target in lists.targets_of(ids) {
    lists.reaches(roots, target) and lists.size(target, holders) > 0
  }

  claim every id in ids {
    every target in lists.of(id, targets) { lists.targets_of(ids).has(target) }
  }

  if ids.last() is some(last) {
    targets_of_reached(lists, roots, ids[..ids.size - 1])
    targets_are_reached(lists, roots, last)
  }
}

pub proof fn reached_stays_within(lists: Lists, roots: [Id], set: IdSet) {
  require every id: Id { set.holds(id) == lists.reaches(roots, id) }
  claim lists.stays_within(set)

  prove every holder: Id {
    not set.holds(holder) or every target in lists.of(holder, targets) { set.holds(target) }
  } by {
    targets_are_reached(lists, roots, holder)
  }
}

pub proof fn reached_is_root_or_held(lists: Lists, roots: [Id]) {
  require lists.are_mirrored()
  claim every id: Id {
    not lists.reaches(roots, id) or roots.has(id) or lists.size(id, holders) > 0
  }

  mirrored_both_ways(lists)
}
