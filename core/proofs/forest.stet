// What a forest keeps true, and why all that it has marked can be reached.
part of forest

pub spec fn Forest.support_at(self, id: Id) -> Id { @supports.get(id) else id }

pub spec fn Forest.rank_at(self, id: Id) -> Int { @ranks.get(id) else 0 }

pub spec fn Forest.has_room_for(self, id: Id) -> Bool { id < @supports.size and id < @ranks.size }

pub spec fn Forest.is_loose(self, id: Id) -> Bool { @marked.holds(id) and @support_at(id) == id }

pub spec fn Forest.has_object(self, id: Id) -> Bool { @marked.holds(id) or @unmarked.has(id) }

// Whether each support is marked, has a lower rank, and really links to the object.
pub spec fn Forest.has_true_supports(self, lists: Lists) -> Bool {
  every id: Id {
    support = @support_at(id)
    not @marked.holds(id)
      or (@has_room_for(id)
        and (support == id
          or (@marked.holds(support)
            and @rank_at(support) < @rank_at(id)
            and lists.of(support, targets).has(id))))
  }
}

pub spec fn Forest.lists_the_loose(self) -> Bool {
  every id: Id { @loose.count_of(id) == Int(@is_loose(id)) }
}

pub spec fn Forest.is_sound(self, lists: Lists) -> Bool {
  @has_true_supports(lists) and @lists_the_loose() and lists.are_outside(@unmarked, @marked)
}

pub spec fn Forest.suits(self, lists: Lists, in_use: [Id]) -> Bool {
  @is_sound(lists) and every id in in_use { @has_object(id) }
}

pub spec fn Forest.is_held_by(self, in_use: [Id]) -> Bool {
  every id in @loose { in_use.has(id) }
}

pub spec fn Forest.has_objects_of(self, before: Forest) -> Bool {
  every id: Id { @has_object(id) == before.has_object(id) }
}

// Whether it has only gained marks, and only these roots may have become loose.
pub spec fn Forest.has_grown(self, before: Forest, roots: [Id]) -> Bool {
  @has_objects_of(before) and every id: Id {
    (@marked.holds(id) or not before.marked.holds(id))
      and (not @loose.has(id)
        or before.loose.has(id)
        or (roots.has(id) and not before.marked.holds(id)))
  }
}

pub spec fn Forest.has_marks_of(self, before: Forest) -> Bool {
  every id: Id { @marked.holds(id) == before.marked.holds(id) }
}

pub spec fn Forest.agrees_on(self, before: Forest, id: Id) -> Bool {
  @support_at(id) == before.support_at(id)
    and @rank_at(id) == before.rank_at(id)
    and @has_room_for(id) == before.has_room_for(id)
}

pub spec fn Forest.has_changed_support(self, before: Forest, id: Id, support: Id) -> Bool {
  identical(@marked, before.marked)
    and @unmarked == before.unmarked
    and @ranks == before.ranks
    and every other: Id {
      @has_room_for(other) == before.has_room_for(other)
        and @support_at(other) == if other == id { support } else { before.support_at(other) }
    }
}

pub spec fn Forest.has_cut(self, before: Forest, holder: Id, target: Id) -> Bool {
  if before.marked.holds(target) and before.support_at(target) == holder and holder != target {
    @has_changed_support(before, target, target) and @loose == before.loose + [target]
  } else {
    identical(self, before)
  }
}

pub proof fn marked_are_reached(forest: Forest, all: Lists, in_use: [Id]) {
  require forest.is_sound(all), forest.is_held_by(in_use)
  claim all.reaches_all(in_use, forest.marked) by {
    prove every id: Id { not forest.marked.holds(id) or all.reaches(in_use, id) } by {
      supports_lead_back(forest, all, in_use, id)
    }
  }
}

proof fn supports_lead_back(forest: Forest, all: Lists, in_use: [Id], id: Id) {
  require forest.is_sound(all), forest.is_held_by(in_use)
  decreases forest.rank_at(id) - Int.min_value()
  claim not forest.marked.holds(id) or all.reaches(in_use, id)

  if forest.is_loose(id) {
    lists.roots_are_reached(all, in_use)
  } else if forest.marked.holds(id) {
    supports_lead_back(forest, all, in_use, forest.support_at(id))
    lists.target_is_reached(all, in_use, forest.support_at(id), id)
  }
}
