// Why each change to the stored links leaves every end pointing at its twin.
part of store

spec fn are_repacked_below(limit: Int, now: [Shard], before: Shards) -> Bool {
  now.size == shard_count and every number, shard in now {
    if number < limit {
      shard.is_repacked(before[number])
    } else {
      identical(shard, before[number])
    }
  }
}

spec fn are_same_below(limit: Int, now: [Shard], before: Shards) -> Bool {
  now.size == shard_count and every number, shard in now {
    if number < limit { shard.is_same_as(before[number]) } else { identical(shard, before[number]) }
  }
}

proof fn same_ends_keep_lists(now: Shards, before: Shards) {
  require are_twinned(before)
  require every number, shard in now {
    shard.has_sizes_of(before[number]) and shard.has_ends_of(before[number])
  }

  claim are_twinned(now)
  claim every id: Id {
    every side: Side { list_in(now, id, side) == list_in(before, id, side) }
  }

  prove every id: Id {
    every side: Side { size_in(now, id, side) == size_in(before, id, side) }
  }

  prove have_ends_of(now, before)

  unfold are_twinned(before)
  unfold are_twinned(now)
}

internal spec fn are_unlinked_from(first: Int, now: Shards) -> Bool {
  every id: Id {
    id < first or list_in(now, id, targets).size + list_in(now, id, holders).size == 0
  }
}

proof fn trimming_keeps_lists(now: Shards, before: Shards, id_count: Size) {
  require are_twinned(before), are_unlinked_from(id_count, before)
  require every number in 0..shard_count {
    now[number].is_trimmed(before[number], share_of(number, id_count))
  }

  claim are_twinned(now)
  claim every id: Id {
    every side: Side { list_in(now, id, side) == list_in(before, id, side) }
  }

  prove every id: Id {
    every side: Side { size_in(now, id, side) == size_in(before, id, side) }
  }

  prove have_ends_of(now, before)

  unfold are_twinned(before)
  unfold are_twinned(now)
}

internal proof fn repacking_keeps_all(now: Shards, before: Shards) {
  require are_sound(before), are_twinned(before), are_repacked_below(shard_count, now, before)
  claim are_sound(now) and are_twinned(now) and are_same_below(shard_count, now, before)
  claim every id: Id {
    every side: Side { list_in(now, id, side) == list_in(before, id, side) }
  }

  prove every number, shard in now { shard.is_same_as(before[number]) } by {
    repacking_keeps_lists(before[number], shard)
  }

  same_ends_keep_lists(now, before)
}

proof fn pushing_adds_link(now: Shards, before: Shards, holder: Id, target: Id) {
  spec (among_targets, among_holders) =
    (size_in(before, holder, targets), size_in(before, target, holders))
  spec (outward, inward) =
    (end_in(now, holder, targets, among_targets), end_in(now, target, holders, among_holders))

  require are_twinned(before), have_ends_of(now, before)
  require every id: Id {
    size_in(now, id, targets) == size_in(before, id, targets) + Int(id == holder)
  }

  require every id: Id {
    size_in(now, id, holders) == size_in(before, id, holders) + Int(id == target)
  }

  require outward.other == target,
    outward.twin == among_holders,
    inward.other == holder,
    inward.twin == among_targets

  claim are_twinned(now)
  claim every id: Id {
    list_in(now, id, targets)
      == list_in(before, id, targets) + if id == holder { [target] } else { [] }
  }

  claim every id: Id {
    list_in(now, id, holders)
      == list_in(before, id, holders) + if id == target { [holder] } else { [] }
  }

  prove every id: Id {
    every side: Side {
      every position in 0..size_in(now, id, side) { has_twin(now, id, side, position) }
    }
  } by {
    twin_points_back(before, id, side, position)
  }
}

proof fn storing_adds_links(now: Shards, before: Shards, ends: [Id]) {
  require are_twinned(before), have_stored(now, before, ends)
  claim are_twinned(now)
  claim every id: Id {
    every side: Side {
      list_in(now, id, side) == list_in(before, id, side) + added_to(ends, id, side, ends.size)
    }
  }

  prove every id: Id {
    every side: Side {
      every position in 0..size_in(now, id, side) {
        has_twin(now, id, side, position)
          and list_in(now, id, side)[position]
            == (list_in(before, id, side) + added_to(ends, id, side, ends.size))[position]
      }
    }
  } by {
    twin_points_back(before, id, side, position)
    if position >= size_in(before, id, side) {
      end = batch.nth_end(ends, id, side, position - size_in(before, id, side), ends.size)
      twin = twin_of(end)
      prove position == position_of(before, ends, end) and twin_of(twin) == end
      batch.end_adds_to_list(ends, twin, ends.size)
      prove end_in(now, ends[twin], twin % 2, position_of(before, ends, twin)).twin == position
    }
  }
}

// A place is written as the end that would point at it.
spec fn is_at(place: End?, id: Id, position: Int) -> Bool {
  place is some(end) and end.other == id and end.twin == position
}

spec fn keeps_twin(
  now: Shards,
  side: Side,
  near: End?,
  far: End?,
  id: Id,
  list_side: Side,
  position: Int,
) -> Bool {
  (own, other) = if list_side == side { (near, far) } else { (far, near) }
  end = end_in(now, id, list_side, position)
  is_at(own, id, position)
    or (has_twin(now, id, list_side, position) and not is_at(other, end.other, end.twin))
}

// Whether every end has a twin, leaving out one place on this side and one on the other.
spec fn are_twinned_but(now: Shards, side: Side, near: End?, far: End?) -> Bool {
  opaque
  (far is not some(orphan) or orphan.twin < size_in(now, orphan.other, 1 - side)) and every id: Id {
    every list_side: Side {
      every position in 0..size_in(now, id, list_side) {
        keeps_twin(now, side, near, far, id, list_side, position)
      }
    }
  }
}

proof fn link_can_be_left_out(now: Shards, holder: Id, position: u32) {
  spec end = end_in(now, holder, targets, position)

  require are_twinned(now), position < size_in(now, holder, targets)

  claim are_twinned_but(now, targets, End { other: holder, twin: position }, end)
  claim end.twin < size_in(now, end.other, holders)
}

proof fn nothing_is_left_out(now: Shards) {
  require are_twinned_but(now, targets, none, none)
  claim are_twinned(now)
}

proof fn last_end_has_twin(now: Shards, side: Side, place: End, orphan: End?) {
  spec last = size_in(now, place.other, side) - 1

  require are_twinned_but(now, side, place, orphan), place.twin <= last

  claim place.twin == last or has_twin(now, place.other, side, last)
}

spec fn has_lost_end(now: Shards, before: Shards, id: Id, side: Side, position: Int) -> Bool {
  0 <= position < size_in(before, id, side) and every other: Id {
    every list_side: Side {
      list = list_in(before, other, list_side)
      list_in(now, other, list_side)
        == if other == id and list_side == side { list.swap_removed(position) } else { list }
    }
  }
}

// A list's last end moves to this place, and its twin is told.
spec fn end_after_removal(
  before: Shards,
  side: Side,
  place: End,
  id: Id,
  list_side: Side,
  position: Int,
) -> End {
  last = size_in(before, place.other, side) - 1
  moved = end_in(before, place.other, side, last)
  if list_side == side and is_at(place, id, position) { return moved }
  if list_side != side and place.twin != last and is_at(moved, id, position) { return place }
  end_in(before, id, list_side, position)
}

spec fn is_one_removal(now: Shards, before: Shards, side: Side, place: End) -> Bool {
  opaque
  every id: Id {
    every list_side: Side {
      size_in(now, id, list_side)
          == size_in(before, id, list_side) - Int(id == place.other and list_side == side)
        and every position in 0..size_in(now, id, list_side) {
          end_in(now, id, list_side, position)
            == end_after_removal(before, side, place, id, list_side, position)
        }
    }
  }
}

proof fn removing_keeps_twins(now: Shards, before: Shards, side: Side, place: End, orphan: End?) {
  require are_twinned_but(before, side, place, orphan),
    place.twin < size_in(before, place.other, side)
  require is_one_removal(now, before, side, place)
  claim are_twinned_but(now, 1 - side, orphan, none)
  claim has_lost_end(now, before, place.other, side, place.twin)

  prove every id: Id {
    every list_side: Side {
      every position in 0..size_in(now, id, list_side) {
        keeps_twin(now, 1 - side, orphan, none, id, list_side, position)
      }
    }
  } by {
    removing_keeps_twin(now, before, side, place, orphan, id, list_side, position)
  }

  last_end_has_twin(before, side, place, orphan)
}

proof fn removing_keeps_twin(
  now: Shards,
  before: Shards,
  side: Side,
  place: End,
  orphan: End?,
  id: Id,
  list_side: Side,
  position: Int,
) {
  require are_twinned_but(before, side, place, orphan),
    place.twin < size_in(before, place.other, side)
  require is_one_removal(now, before, side, place), 0 <= position < size_in(now, id, list_side)
  claim keeps_twin(now, 1 - side, orphan, none, id, list_side, position)

  last = size_in(before, place.other, side) - 1
  end = end_in(now, id, list_side, position)
  one_end_after_removal(now, before, side, place, id, list_side, position)
  one_end_after_removal(now, before, side, place, end.other, 1 - list_side, end.twin)
  prove keeps_twin(before, side, place, orphan, id, list_side, position)
    and keeps_twin(before, side, place, orphan, place.other, side, last)
}

proof fn one_end_after_removal(
  now: Shards,
  before: Shards,
  side: Side,
  place: End,
  id: Id,
  list_side: Side,
  position: Int,
) {
  require is_one_removal(now, before, side, place)
  claim size_in(now, id, list_side)
    == size_in(before, id, list_side) - Int(id == place.other and list_side == side)
  claim if 0 <= position < size_in(now, id, list_side) {
    end_in(now, id, list_side, position)
      == end_after_removal(before, side, place, id, list_side, position)
  }
}

// Twins pair off a link's two ends, so two lists mention each other equally often.
internal proof fn twins_are_mirrored(now: Shards, holder: Id, target: Id) {
  require are_twinned(now)
  claim list_in(now, holder, targets).count_of(target)
    == list_in(now, target, holders).count_of(holder)

  (held, holding) = (list_in(now, holder, targets), list_in(now, target, holders))
  (rows, columns) = (range_list(0, held.size), range_list(0, holding.size))
  prove every row in rows {
    Int(held[row] == target)
      == columns.sum(column => Int(are_pair(now, holder, row, target, column)))
  } by {
    twin_points_back(now, holder, targets, row)
    one_term(
      holding.size,
      if held[row] == target { Int(end_in(now, holder, targets, row).twin) } else { -1 },
      column => Int(are_pair(now, holder, row, target, column)),
    )
  }

  prove every column in columns {
    Int(holding[column] == holder)
      == rows.sum(row => Int(are_pair(now, holder, row, target, column)))
  } by {
    twin_points_back(now, target, holders, column)
    one_term(
      held.size,
      if holding[column] == holder { Int(end_in(now, target, holders, column).twin) } else { -1 },
      row => Int(are_pair(now, holder, row, target, column)),
    )
  }

  sum_by_rows_or_columns(
    rows,
    columns,
    (row, column) => Int(are_pair(now, holder, row, target, column)),
    row => Int(held.get(row) == target),
    column => Int(holding.get(column) == holder),
  )
  count_by_position(held, target, held.size)
}

spec fn are_pair(now: Shards, holder: Id, row: Int, target: Id, column: Int) -> Bool {
  is_at(end_in(now, holder, targets, row), target, column)
    and is_at(end_in(now, target, holders, column), holder, row)
}

proof fn one_term(size: Int, at: Int, term: fn(Int) -> Int) {
  require size >= 0, every other in 0..size { term(other) == Int(other == at) }
  decreases size
  claim range_list(0, size).sum(term) == Int(0 <= at < size)

  if size > 0 { one_term(size - 1, at, term) }
}

proof fn count_by_position(ids: [Id], id: Id, limit: Int) {
  require 0 <= limit <= ids.size
  decreases limit
  claim ids[..limit].count_of(id) == range_list(0, limit).sum(at => Int(ids.get(at) == id))

  if limit > 0 { count_by_position(ids, id, limit - 1) }
}
