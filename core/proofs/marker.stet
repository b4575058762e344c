// What every wave keeps true, and why that's enough.
part of marker

spec fn Marker.is_on_track(self, lists: Lists) -> Bool {
  opaque
  frontier = @frontier()
  @frontier_start <= @found.size
    and (@unlisted_frontier == 0 or (@candidates is not none and @frontier_start == 0))
    and (@candidates is not some(candidates) or candidates.suit(lists, @marked))
    and @has_true_counts(lists)
    and @unmarked_targets == lists.links_outside(@marked, targets)
    and lists.reaches_all(@roots, @marked)
    and (every root in @roots { @marked.holds(root) })
    and (every id in frontier { @marked.holds(id) })
    and every holder: Id {
      not @marked.holds(holder)
        or frontier.has(holder)
        or every target in lists.of(holder, targets) { @marked.holds(target) }
    }
}

// The most that ordinary marking could still have to examine.
spec fn Marker.links_to_follow(self) -> Int { @counts.frontier_links + @unmarked_targets }

// Whether just the objects that have been marked since have been added to the list, once each.
spec fn Marker.has_grown(self, marked: IdSet, found: [Id]) -> Bool {
  found.is_prefix_of(@found) and every id: Id {
    Int(@marked.holds(id)) - Int(marked.holds(id)) == @found.count_of(id) - found.count_of(id)
  }
}

spec fn Marker.has_followed(self, before: Marker, count: Int, examined: Int, lists: Lists) -> Bool {
  @is_on_track(lists)
    and @unlisted_frontier == 0
    and @frontier_start == before.frontier_start + count
    and @found.size >= before.found.size
    and examined + @links_to_follow() == before.links_to_follow()
}

proof fn growth_is_at_the_end(marker: Marker, marked: IdSet, found: [Id]) {
  require marker.has_grown(marked, found)
  claim marker.found == found + marker.found[found.size..]
    and marker.marked.has_gained(marked, marker.found[found.size..])
}

proof fn roots_are_on_track(marker: Marker, empty: IdSet, all: Lists) {
  require all.are_mirrored(), all.id_count() <= 1 << 32, every id: Id { not empty.holds(id) }
  require marker.has_grown(empty, []), marker.marked.has_added(empty, marker.roots)
  require marker.frontier_start == 0, marker.unlisted_frontier == 0, marker.candidates is none
  require marker.counts.frontier_links == all.links_of(marker.found, targets)
  require marker.counts.unmarked_links == all.link_count() - all.links_of(marker.found, holders)
  require marker.unmarked_targets == all.link_count() - all.links_of(marker.found, targets)
  claim marker.is_on_track(all)

  prove marker.frontier() == marker.found

  lists.roots_are_reached(all, marker.roots)
  lists.both_sides_count_alike(all)
  prove all.links_outside(empty, targets) == all.link_count()
    and all.links_outside(empty, holders) == all.link_count()
  lists.marking_moves_links(all, marker.marked, empty, marker.found, targets)
  lists.marking_moves_links(all, marker.marked, empty, marker.found, holders)
}

// Following the links of the frontier's first few objects.
proof fn following_keeps_track(marker: Marker, before: Marker, count: Int, all: Lists) {
  spec followed = before.found[before.frontier_start..][..count]
  spec new = marker.found[before.found.size..]

  require all.are_mirrored(),
    all.id_count() <= 1 << 32,
    before.is_on_track(all),
    before.unlisted_frontier == 0
  require 0 <= count,
    before.frontier_start + count <= before.found.size,
    marker.frontier_start == before.frontier_start + count
  require marker.unlisted_frontier == 0,
    identical(marker.candidates, before.candidates),
    marker.roots == before.roots
  require marker.has_grown(before.marked, before.found),
    marker.marked.has_added(before.marked, all.targets_of(followed))
  require marker.counts.frontier_links
    == before.counts.frontier_links + all.links_of(new, targets) - all.links_of(followed, targets)
  require marker.counts.unmarked_links == before.counts.unmarked_links - all.links_of(new, holders)
  require marker.unmarked_targets == before.unmarked_targets - all.links_of(new, targets)

  claim marker.is_on_track(all)

  unfold before.is_on_track(all)
  growth_is_at_the_end(marker, before.marked, before.found)
  rest = before.found[marker.frontier_start..]
  prove before.frontier() == followed + rest and marker.frontier() == rest + new
  lists.marking_moves_links(all, marker.marked, before.marked, new, targets)
  lists.marking_moves_links(all, marker.marked, before.marked, new, holders)
  prove are_distinct(marker.frontier())
  lists.targets_of_reached(all, marker.roots, followed)
  if marker.candidates is some(candidates) {
    marking_suits(candidates, all, before.marked, marker.marked)
  }

  unfold marker.is_on_track(all)
}

proof fn empty_frontier_is_the_end(marker: Marker, all: Lists) {
  require marker.is_on_track(all),
    marker.frontier_start >= marker.found.size,
    marker.unlisted_frontier == 0
  claim every id: Id { marker.marked.holds(id) == all.reaches(marker.roots, id) }
  claim marker.links_to_follow() == all.links_outside(marker.marked, targets)

  lists.closed_set_has_all(all, marker.roots, id => marker.marked.holds(id))
}
