// What a repair keeps true.
part of repair

spec fn Repair.times_doubted(self, id: Id) -> Int { @doubts.items().count(doubt => doubt.id == id) }

// This is 1 for a loose object that neither the forest nor the repair lists.
spec fn Repair.times_missing(self, forest: Forest, id: Id) -> Int {
  Int(forest.is_loose(id)) - forest.loose.count_of(id) - @times_doubted(id)
}

spec fn Repair.is_in_step(self, forest: Forest, all: Lists) -> Bool {
  forest.has_true_supports(all)
    and all.are_outside(forest.unmarked, forest.marked)
    and every id: Id {
      if @in_use.has(id) { @times_doubted(id) == 0 } else { forest.loose.count_of(id) == 0 }
    }
}

// Whether the forest lists this object just if it's loose and in use, and otherwise it's doubted if
// it's loose. It may be doubted though it isn't, once a detour has passed through it.
spec fn Repair.knows(self, forest: Forest, id: Id) -> Bool {
  if @in_use.has(id) { @times_missing(forest, id) == 0 } else { @times_missing(forest, id) <= 0 }
}

spec fn Repair.knows_the_loose(self, forest: Forest, all: Lists) -> Bool {
  @is_in_step(forest, all) and every id: Id { @knows(forest, id) }
}

spec fn Repair.knows_all_but(self, doubt: Id, forest: Forest) -> Bool {
  not @in_use.has(doubt) and every id: Id { id == doubt or @knows(forest, id) }
}

// The same, but for one doubt that has been taken out.
spec fn Repair.is_dealing_with(self, doubt: Id, forest: Forest, all: Lists) -> Bool {
  @is_in_step(forest, all) and forest.is_loose(doubt) and @knows_all_but(doubt, forest)
}

// Whether nothing above `top` has changed, nor any doubt, and only objects in use have become
// loose.
spec fn Repair.has_lowered(self, forest: Forest, before: Forest, top: Id) -> Bool {
  identical(forest.marked, before.marked) and forest.unmarked == before.unmarked and every id: Id {
    is_left_alone =
      before.rank_at(id) > before.rank_at(top) or (before.is_loose(id) and not @in_use.has(id))
    is_loosened = forest.support_at(id) != before.support_at(id)
    (not is_left_alone or forest.agrees_on(before, id))
      and forest.loose.count_of(id) == before.loose.count_of(id) + Int(is_loosened)
      and (not is_loosened or (@in_use.has(id) and forest.is_loose(id)))
  }
}
