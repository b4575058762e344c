// What a follow-up's waves keep true, and why that's enough.
part of growth

spec fn Growth.times_on_frontier(self, id: Id) -> Int {
  @frontier.count_of(id) + @unlisted.count_of(id)
}

spec fn Growth.has_dealt_with(self, forest: Forest, id: Id) -> Bool {
  forest.marked.holds(id) and @times_on_frontier(id) == 0
}

// Whether the counts are those of the links on the frontier, and of those to unmarked objects.
spec fn Growth.has_true_counts(self, forest: Forest, all: Lists) -> Bool {
  (every id: Id { @times_on_frontier(id) <= Int(forest.marked.holds(id)) })
    and @counts.frontier_links
      == all.links_of(@frontier, targets) + all.links_of(@unlisted, targets)
    and @counts.unmarked_links == all.links_outside(forest.marked, holders)
}

spec fn is_waiting(id: Id, forest: Forest, all: Lists) -> Bool {
  not forest.marked.holds(id) and all.size(id, holders) > 0
}

spec fn has_all_waiting(ids: [Id], forest: Forest, all: Lists) -> Bool {
  every id: Id {
    ids.count_of(id) <= 1 and (ids.has(id) or not is_waiting(id, forest, all))
  }
}

// The same as sound, except that `unmarked` may still list objects that have been marked.
spec fn is_growing(forest: Forest, all: Lists) -> Bool {
  forest.has_true_supports(all)
    and forest.lists_the_loose()
    and are_distinct(forest.unmarked)
    and every id: Id { forest.has_object(id) or all.is_unlinked(id) }
}

// This holds even in the middle of a wave.
spec fn Growth.is_in_step(self, forest: Forest, all: Lists) -> Bool {
  is_growing(forest, all)
    and @has_true_counts(forest, all)
    and (@candidates is not some(ids) or has_all_waiting(ids, forest, all))
    and follow_usual_rule(@waves)
}

// Whether only the frontier links a marked object to an unmarked one.
spec fn Growth.has_followed_the_rest(self, forest: Forest, all: Lists) -> Bool {
  every holder: Id {
    not @has_dealt_with(forest, holder)
      or every target in all.of(holder, targets) { forest.marked.holds(target) }
  }
}

// This holds between waves.
spec fn Growth.is_on_track(self, forest: Forest, all: Lists) -> Bool {
  @is_in_step(forest, all)
    and @has_followed_the_rest(forest, all)
    and (@unlisted == [] or @counts.unmarked_links < @counts.frontier_links)
}

// What outward waves and a sweep would still examine.
spec fn Growth.links_to_follow(self, forest: Forest, all: Lists) -> Int {
  @counts.frontier_links + all.links_outside(forest.marked, targets)
}

// The most that the usual rule and a sweep may still examine.
spec fn Growth.most_left(self, forest: Forest, all: Lists) -> Int {
  min(@counts.frontier_links, @counts.unmarked_links) + all.links_outside(forest.marked, targets)
}

spec fn Growth.most_in_all(self, forest: Forest, all: Lists) -> Int {
  examined_by(@waves) + @most_left(forest, all)
}

// Whether the only change is that some objects have been marked and put on the frontier.
spec fn Growth.has_reached(
  self,
  forest: Forest,
  before: Growth,
  earlier: Forest,
  all: Lists,
) -> Bool {
  @is_in_step(forest, all)
    and @unlisted == before.unlisted
    and @waves == before.waves
    and @counts.frontier_links >= before.counts.frontier_links
    and @counts.unmarked_links <= before.counts.unmarked_links
    and @links_to_follow(forest, all) == before.links_to_follow(earlier, all)
    and every id: Id {
      @has_dealt_with(forest, id) == before.has_dealt_with(earlier, id)
    }
}

spec fn marked_below(forest: Forest, limit: Int) -> [Id] {
  opaque

  require 0 <= limit <= 1 << 32
  decreases limit
  claim every id: Id {
    result.count_of(id) == Int(id < limit and forest.marked.holds(id))
  }

  if limit == 0 { return [] }
  marked_below(forest, limit - 1)
    + if forest.marked.holds(limit - 1) { [u32(limit - 1)] } else { [] }
}

proof fn counts_at_the_start(forest: Forest, all: Lists, marked: [Id]) {
  require all.are_outside(forest.unmarked, forest.marked), all.id_count() <= 1 << 32
  require every id: Id { marked.count_of(id) == Int(forest.marked.holds(id)) }
  claim all.links_of(forest.unmarked, targets) == all.links_outside(forest.marked, targets)
  claim all.links_of(forest.unmarked, holders) == all.links_outside(forest.marked, holders)
  claim all.links_of(marked, targets)
    == all.link_count() - all.links_outside(forest.marked, targets)

  lists.links_of_by_id(all, forest.unmarked, targets)
  lists.links_of_by_id(all, forest.unmarked, holders)
  lists.links_of_by_id(all, marked, targets)
}

proof fn waiting_have_all_the_links(ids: [Id], forest: Forest, all: Lists) {
  require all.id_count() <= 1 << 32
  require every id: Id { ids.count_of(id) == Int(is_waiting(id, forest, all)) }
  claim all.links_of(ids, holders) == all.links_outside(forest.marked, holders)

  lists.links_of_by_id(all, ids, holders)
}

proof fn targets_are_objects(forest: Forest, all: Lists, holder: Id) {
  require all.are_mirrored(), every id: Id { forest.has_object(id) or all.is_unlinked(id) }
  claim every target in all.of(holder, targets) { forest.has_object(target) }
}

proof fn no_links_is_the_end(growth: Growth, forest: Forest, all: Lists) {
  require all.are_mirrored(), all.id_count() <= 1 << 32, growth.is_on_track(forest, all)
  require growth.counts.frontier_links == 0 or growth.counts.unmarked_links == 0
  claim all.stays_within(forest.marked)

  if growth.counts.frontier_links > 0 {
    prove every id: Id { not is_waiting(id, forest, all) }
  }
}
