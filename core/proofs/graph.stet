// How the store and the batch add up to a graph's lists. `ends` is always a batch's.
part of graph

spec fn has_ids_below(store: Store, id_count: Int) -> Bool {
  every id: Id { store.has_id(id) == (id < id_count) }
}

spec fn has_block(store: Store, id: Id) -> Bool {
  store.shards[shard_of(id)].capacity_at(index_of(id)) > 0
}

spec fn is_sound(store: Store, ends: [Id], id_count: Int) -> Bool {
  opaque
  store.is_sound()
    and has_ids_below(store, id_count)
    and ends.size % 2 == 0
    and every owner in ends { owner < id_count }
}

spec fn whole_list(store: Store, ends: [Id], id: Id, side: Side) -> [Id] {
  store.list(id, side) + added_to(ends, id, side, ends.size)
}

spec fn lists_of(store: Store, ends: [Id], id_count: IdCount) -> Lists {
  opaque

  claim result.id_count() == id_count

  ids = range_list(0, id_count)
  Lists {
    all_targets: ids.map(id => whole_list(store, ends, u32(id), targets)),
    all_holders: ids.map(id => whole_list(store, ends, u32(id), holders)),
  }
}

proof fn strangers_have_nothing_pending(ends: [Id], id: Id, side: Side, limit: Int) {
  require every owner in ends { owner != id }
  claim added_to(ends, id, side, limit).size == 0
}

proof fn lists_are_whole(store: Store, ends: [Id], id_count: IdCount) {
  require is_sound(store, ends, id_count)
  claim store.is_sound()
    and has_ids_below(store, id_count)
    and ends.size % 2 == 0
    and every owner in ends { owner < id_count }
  claim every id: Id {
    every side: Side {
      lists_of(store, ends, id_count).of(id, side) == whole_list(store, ends, id, side)
    }
  } by {
    if id >= id_count { strangers_have_nothing_pending(ends, id, side, ends.size) }
  }
}

proof fn same_links_give_same_lists(
  store: Store,
  ends: [Id],
  before: Store,
  earlier_ends: [Id],
  id_count: IdCount,
) {
  require is_sound(before, earlier_ends, id_count),
    store.is_sound(),
    store.has_ids_of(before),
    ends.size == 0 or ends == earlier_ends
  require every id: Id {
    every side: Side {
      whole_list(store, ends, id, side) == whole_list(before, earlier_ends, id, side)
    }
  }

  claim is_sound(store, ends, id_count)
  claim lists_of(store, ends, id_count) == lists_of(before, earlier_ends, id_count)
}

proof fn pending_is_mirrored(ends: [Id], holder: Id, target: Id, links: Int) {
  require 0 <= 2 * links <= ends.size
  decreases links
  claim added_to(ends, holder, targets, 2 * links).count_of(target)
    == added_to(ends, target, holders, 2 * links).count_of(holder)

  if links > 0 { pending_is_mirrored(ends, holder, target, links - 1) }
}

proof fn later_links_add_nothing(ends: [Id], more: [Id], id: Id, side: Side, limit: Int) {
  require ends.size % 2 == 0, limit <= ends.size
  decreases limit
  claim added_to(ends + more, id, side, limit) == added_to(ends, id, side, limit)

  if limit > 0 { later_links_add_nothing(ends, more, id, side, limit - 1) }
}

proof fn batching_adds_link(
  store: Store,
  earlier_ends: [Id],
  ends: [Id],
  id_count: IdCount,
  holder: Id,
  target: Id,
) {
  spec (now, before) = (lists_of(store, ends, id_count), lists_of(store, earlier_ends, id_count))

  require is_sound(store, earlier_ends, id_count),
    ends == earlier_ends + [holder, target],
    holder < id_count,
    target < id_count

  claim is_sound(store, ends, id_count)
    and now.has_gained(before, holder, target)
    and now.link_count() == before.link_count() + 1

  lists_are_whole(store, earlier_ends, id_count)
  lists_are_whole(store, ends, id_count)
  prove every id: Id {
    every side: Side {
      added_to(ends, id, side, ends.size)
        == added_to(earlier_ends, id, side, earlier_ends.size)
          + lists.added_by(holder, target, id, side)
    }
  } by {
    later_links_add_nothing(earlier_ends, [holder, target], id, side, earlier_ends.size)
  }

  lists.one_list_changes_count(now, before, holder)
}

proof fn storing_adds_link(
  store: Store,
  earlier: Store,
  id_count: IdCount,
  holder: Id,
  target: Id,
) {
  spec (now, before) = (lists_of(store, [], id_count), lists_of(earlier, [], id_count))

  require is_sound(earlier, [], id_count), store.is_sound(), store.has_ids_of(earlier)
  require every id: Id {
    every side: Side {
      store.list(id, side) == earlier.list(id, side) + lists.added_by(holder, target, id, side)
    }
  }

  claim is_sound(store, [], id_count)
    and now.has_gained(before, holder, target)
    and now.link_count() == before.link_count() + 1

  lists_are_whole(earlier, [], id_count)
  unfold is_sound(store, [], id_count)
  lists_are_whole(store, [], id_count)
  lists.one_list_changes_count(now, before, holder)
}

proof fn linked_have_blocks(store: Store, id_count: IdCount) {
  require is_sound(store, [], id_count)
  claim every id: Id {
    has_block(store, id) or lists_of(store, [], id_count).is_unlinked(id)
  }
}

proof fn freed_can_be_swept(store: Store, id_count: IdCount, freed: [Id], survivors: IdSet) {
  spec before = lists_of(store, [], id_count)

  require is_sound(store, [], id_count), before.stays_within(survivors)
  require before.are_outside(freed, survivors)

  claim can_sweep(store.shards, freed, survivors)
  claim links_held(store.shards, freed) == before.links_outside(survivors, targets)

  lists_are_whole(store, [], id_count)
  prove every id: Id { before.of(id, targets) == store.list(id, targets) }
  prove every id: Id {
    every position in 0..size_in(store.shards, id, targets) {
      not survivors.holds(id) or survivors.holds(end_in(store.shards, id, targets, position).other)
    }
  } by {
    prove before.of(id, targets)[position] == end_in(store.shards, id, targets, position).other
  }

  links_of_by_id(before, freed, targets)
  prove links_held(store.shards, freed) == before.links_of(freed, targets)
}

proof fn sweeping_lowers_count(store: Store, earlier: Store, id_count: IdCount, survivors: IdSet) {
  spec (now, before) = (lists_of(store, [], id_count), lists_of(earlier, [], id_count))

  require is_sound(earlier, [], id_count), store.is_sound(), store.has_ids_of(earlier)
  require every id: Id {
    store.list(id, targets) == if survivors.holds(id) { earlier.list(id, targets) } else { [] }
  }

  require every id: Id { survivors.holds(id) or store.list(id, holders).size == 0 }

  claim is_sound(store, [], id_count) and now.is_swept(before, survivors)
  claim now.link_count() == before.link_count() - before.links_outside(survivors, targets)

  lists_are_whole(store, [], id_count)
  lists.sweeping_changes_count(now, before, survivors)
}

pub proof fn unlinked_is_unmentioned(graph: Graph, id: Id) {
  require graph.lists().is_unlinked(id)
  claim every holder: Id { graph.lists().of(holder, targets).count_of(id) == 0 }

  holders_mirror_targets(graph)
}

pub proof fn losing_keeps_unlinked(
  graph: Graph,
  before: Graph,
  holder: Id,
  target: Id,
  count: Int,
) {
  spec now = graph.lists()

  require now.has_lost(before.lists(), holder, target, count), count >= 0

  claim every id: Id { not before.lists().is_unlinked(id) or now.is_unlinked(id) } by {
    holders_mirror_targets(graph)
    unlinked_is_unmentioned(before, id)
    prove now.size(id, targets) == 0 or now.of(id, targets).count_of(now.of(id, targets)[0]) > 0
    prove now.size(id, holders) == 0 or now.of(now.of(id, holders)[0], targets).count_of(id) > 0
  }
}
