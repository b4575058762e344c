// What the claims about links and marking mean, in terms of each object's two lists and nothing
// else. None of this is built.
import ./block { Side, holders, targets }
import ./id_set { IdSet }
import ./packing { Id }

part proofs/lists

// By id: what each object links to, and what links to it.
pub spec data Lists { all_targets: List<List<Id>>, all_holders: List<List<Id>> }

pub spec fn Lists.id_count(self) -> Int { @all_targets.size }

// An id that's out of range has no links.
pub spec fn Lists.of(self, id: Int, side: Side) -> [Id] {
  opaque

  claim 0 <= id < @id_count() or result.size == 0

  lists = if side == targets { @all_targets } else { @all_holders }
  if 0 <= id < @id_count() and id < lists.size { lists[id] } else { [] }
}

pub spec fn Lists.size(self, id: Int, side: Side) -> Int { @of(id, side).size }

pub spec fn Lists.is_unlinked(self, id: Int) -> Bool {
  @size(id, targets) + @size(id, holders) == 0
}

pub spec fn Lists.link_count(self) -> Int {
  range_list(0, @id_count()).sum(id => @size(id, targets))
}

// How many targets or holders these objects have.
pub spec fn Lists.links_of(self, ids: [Id], side: Side) -> Int { ids.sum(id => @size(id, side)) }

pub spec fn Lists.ends_of(self, ids: [Id]) -> Int {
  @links_of(ids, targets) + @links_of(ids, holders)
}

pub spec fn Lists.targets_of(self, ids: [Id]) -> [Id] { ids.flat_map(id => @of(id, targets)) }

// How many the objects that aren't in this set have.
pub spec fn Lists.links_outside(self, set: IdSet, side: Side) -> Int {
  range_list(0, @id_count()).sum(id => if set.holds(id) { 0 } else { @size(id, side) })
}

pub spec fn are_distinct(ids: [Id]) -> Bool {
  every id: Id { ids.count_of(id) <= 1 }
}

// Whether these objects aren't in the set, are listed once, and include all such that have links.
pub spec fn Lists.are_outside(self, ids: [Id], set: IdSet) -> Bool {
  every id: Id {
    ids.count_of(id) + Int(set.holds(id)) <= 1
      and (set.holds(id) or ids.has(id) or @is_unlinked(id))
  }
}

pub spec fn Lists.has_links_of(self, other: Lists) -> Bool {
  every id: Id {
    every side: Side { @of(id, side) == other.of(id, side) }
  }
}

// What a link adds to a list.
pub spec fn added_by(holder: Id, target: Id, id: Id, side: Side) -> [Id] {
  (owner, other) = if side == targets { (holder, target) } else { (target, holder) }
  if id == owner { [other] } else { [] }
}

// Whether the only change is one more link, at the end of both its lists.
pub spec fn Lists.has_gained(self, before: Lists, holder: Id, target: Id) -> Bool {
  every id: Id {
    every side: Side {
      @of(id, side) == before.of(id, side) + added_by(holder, target, id, side)
    }
  }
}

// Whether the only change to the targets is so many fewer links, and the order of that one list.
pub spec fn Lists.has_lost(self, before: Lists, holder: Id, target: Id, count: Int) -> Bool {
  (now, was) = (@of(holder, targets), before.of(holder, targets))
  (every id: Id { id == holder or @of(id, targets) == before.of(id, targets) })
    and every other: Id {
      now.count_of(other) == was.count_of(other) - if other == target { count } else { 0 }
    }
}

// Whether no link leads out of this set.
pub spec fn Lists.stays_within(self, set: IdSet) -> Bool {
  every holder: Id {
    not set.holds(holder) or every target in @of(holder, targets) { set.holds(target) }
  }
}

// Whether the survivors have just the targets that they had, and the others have no links at all.
pub spec fn Lists.is_swept(self, before: Lists, survivors: IdSet) -> Bool {
  every id: Id {
    if survivors.holds(id) { @of(id, targets) == before.of(id, targets) } else { @is_unlinked(id) }
  }
}

// An object's holders are just the objects that link to it, once for each link.
pub spec fn Lists.are_mirrored(self) -> Bool {
  opaque
  every holder: Id {
    every target: Id {
      @of(holder, targets).count_of(target) == @of(target, holders).count_of(holder)
    }
  }
}

spec data Path { ids: List<Id> }

// Whether a path of links leads to this object from a root.
pub spec fn Lists.reaches(self, roots: [Id], id: Id) -> Bool {
  opaque
  any path: Path { @is_path(roots, path.ids, id) }
}

spec fn Lists.is_path(self, roots: [Id], ids: [Id], end: Id) -> Bool {
  @is_way(ids, end) and roots.has(ids[0])
}

// Whether each of these objects links to the next, up to `end`.
pub spec fn Lists.is_way(self, ids: [Id], end: Id) -> Bool {
  ids.size > 0
    and (every at in 1..ids.size { @of(ids[at - 1], targets).has(ids[at]) })
    and ids[ids.size - 1] == end
}

pub spec fn Lists.reaches_all(self, roots: [Id], set: IdSet) -> Bool {
  every id: Id { not set.holds(id) or @reaches(roots, id) }
}

pub spec fn Lists.has_no_holder_in(self, id: Id, set: IdSet) -> Bool {
  every holder in @of(id, holders) { not set.holds(holder) }
}
