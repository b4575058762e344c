part of lists

pub proof fn mirrored_both_ways(lists: Lists) {
  claim if lists.are_mirrored() {
    every holder: Id {
      every target: Id {
        lists.of(holder, targets).has(target) == lists.of(target, holders).has(holder)
      }
    }
  } by {
    unfold lists.are_mirrored()
  }
}

pub proof fn roots_are_reached(lists: Lists, roots: [Id]) {
  claim every root in roots { lists.reaches(roots, root) } by {
    path_reaches(lists, roots, Path { ids: [root] }, root)
  }
}

pub proof fn target_is_reached(lists: Lists, roots: [Id], holder: Id, target: Id) {
  claim if lists.reaches(roots, holder) and lists.of(holder, targets).has(target) {
    lists.reaches(roots, target)
  } by {
    unfold lists.reaches(roots, holder)
    prove every path: Path {
      if lists.is_path(roots, path.ids, holder) { lists.reaches(roots, target) }
    } by {
      path_reaches(lists, roots, Path { ids: path.ids + [target] }, target)
    }
  }
}

pub proof fn targets_are_reached(lists: Lists, roots: [Id], holder: Id) {
  claim if lists.reaches(roots, holder) {
    every target in lists.of(holder, targets) { lists.reaches(roots, target) }
  } by {
    prove every target in lists.of(holder, targets) { lists.reaches(roots, target) } by {
      target_is_reached(lists, roots, holder, target)
    }
  }
}

pub proof fn held_is_reached(lists: Lists, roots: [Id], id: Id, holder: Id) {
  claim if lists.are_mirrored()
      and lists.of(id, holders).has(holder)
      and lists.reaches(roots, holder) {
    lists.reaches(roots, id)
  } by {
    mirrored_both_ways(lists)
    target_is_reached(lists, roots, holder, id)
  }
}

proof fn path_reaches(lists: Lists, roots: [Id], path: Path, end: Id) {
  require lists.is_path(roots, path.ids, end)
  claim lists.reaches(roots, end)

  unfold lists.reaches(roots, end)
}

// A set that has the roots, and the targets of all that it has, has everything that can be reached.
pub proof fn closed_set_has_all(lists: Lists, roots: [Id], is_in: fn(Id) -> Bool) {
  require every root in roots { is_in(root) }
  require every holder: Id {
    if is_in(holder) {
      every target in lists.of(holder, targets) { is_in(target) }
    }
  }

  claim every id: Id {
    if lists.reaches(roots, id) { is_in(id) }
  } by {
    unfold lists.reaches(roots, id)
    prove every path: Path {
      if lists.is_path(roots, path.ids, id) { is_in(id) }
    } by {
      prove every at in 0..path.ids.size { is_in(path.ids[at]) }
    }
  }
}

pub proof fn same_links_have_same_count(now: Lists, before: Lists) {
  require now.has_links_of(before), before.id_count() <= now.id_count() <= 1 << 32
  claim now.link_count() == before.link_count()

  prove every id in 0..now.id_count() { now.size(id, targets) == before.size(id, targets) } by {
    prove now.of(u32(id), targets) == before.of(u32(id), targets)
  }

  prove range_list(before.id_count(), now.id_count()).sum(id => now.size(id, targets)) == 0
}

pub proof fn one_list_changes_count(now: Lists, before: Lists, holder: Id) {
  require now.id_count() == before.id_count() <= 1 << 32
  require every id: Id {
    id == holder or now.of(id, targets) == before.of(id, targets)
  }

  claim now.link_count() - now.size(holder, targets)
    == before.link_count() - before.size(holder, targets)

  if holder < now.id_count() {
    sum_differs_at(
      range_list(0, now.id_count()),
      holder,
      id => now.size(id, targets),
      id => before.size(id, targets),
    )
  }
}

pub proof fn sweeping_changes_count(now: Lists, before: Lists, survivors: IdSet) {
  require now.id_count() == before.id_count() <= 1 << 32, now.is_swept(before, survivors)
  claim now.link_count() == before.link_count() - before.links_outside(survivors, targets)
}

pub spec fn is_listed(ids: [Id], id: Int) -> Bool {
  0 <= id < 1 << 32 and ids.count_of(u32(id)) > 0
}

// Adding up a list that has no id twice is the same as going through all the ids.
pub proof fn links_of_by_id(lists: Lists, ids: [Id], side: Side) {
  require are_distinct(ids)
  decreases ids.size

  spec all = range_list(0, lists.id_count())
  claim lists.links_of(ids, side)
    == all.sum(id => if is_listed(ids, id) { lists.size(id, side) } else { 0 })

  if ids.last() is some(last) {
    rest = ids[..ids.size - 1]
    prove ids == rest + [last]
    prove every id: Id { ids.count_of(id) == rest.count_of(id) + Int(id == last) }
    links_of_by_id(lists, rest, side)
    if last < lists.id_count() {
      sum_differs_at(
        all,
        last,
        id => if is_listed(ids, id) { lists.size(id, side) } else { 0 },
        id => if is_listed(rest, id) { lists.size(id, side) } else { 0 },
      )
    }
  }
}
