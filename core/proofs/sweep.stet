// Why the sweep leaves every survivor's ends pointing at their twins. Throughout, `before` is the
// shards as they were when it began.
part of sweep

// Whether this is a freed object's link to a survivor in this shard.
spec fn is_doomed(before: Shards, survivors: IdSet, number: Int, end: End) -> Bool {
  survivors.holds(end.other)
    and shard_of(end.other) == number
    and end.twin < size_in(before, end.other, holders)
    and not survivors.holds(end_in(before, end.other, holders, end.twin).other)
}

// Finding the cuts.

spec fn cuts_from(before: Shards, id: Id, survivors: IdSet, number: Int, limit: Int) -> [End] {
  if limit <= 0 { return [] }

  end = end_in(before, id, targets, limit - 1)
  is_cut = survivors.holds(end.other) and shard_of(end.other) == number
  cuts_from(before, id, survivors, number, limit - 1) + if is_cut { [end] } else { [] }
}

spec fn cuts_of(before: Shards, freed: [Id], survivors: IdSet, number: Int) -> [End] {
  freed.flat_map(id => cuts_from(before, id, survivors, number, size_in(before, id, targets)))
}

spec fn Found.is_for(self, before: Shards, freed: [Id], survivors: IdSet) -> Bool {
  @examined == links_held(before, freed)
    and every number, cuts in @cuts.by_shard { cuts == cuts_of(before, freed, survivors, number) }
}

spec fn joined(found: [Found], number: ShardNumber, limit: Int) -> [End] {
  if limit <= 0 or limit > found.size {
    []
  } else {
    joined(found, number, limit - 1) + found[limit - 1].cuts.by_shard[number]
  }
}

proof fn joined_grows(found: [Found], number: ShardNumber, from: Int, to: Int) {
  require 0 <= from <= to <= found.size
  decreases to
  claim every end: End {
    joined(found, number, from).count_of(end) <= joined(found, number, to).count_of(end)
  }

  if from < to { joined_grows(found, number, from, to - 1) }
}

spec fn are_all_cuts(found: [Found], before: Shards, survivors: IdSet) -> Bool {
  every number: ShardNumber {
    every end: End {
      joined(found, number, found.size).count_of(end)
        == Int(is_doomed(before, survivors, number, end))
    }
  }
}

spec fn leads_to_survivor(before: Shards, survivors: IdSet, number: Int, end: End) -> Bool {
  survivors.holds(end.other)
    and shard_of(end.other) == number
    and end.twin < size_in(before, end.other, holders)
}

proof fn one_holders_cuts(
  before: Shards,
  id: Id,
  survivors: IdSet,
  number: Int,
  limit: Int,
  end: End,
) {
  require are_twinned(before), 0 <= limit <= size_in(before, id, targets)
  decreases limit

  spec twin = end_in(before, end.other, holders, end.twin)
  claim cuts_from(before, id, survivors, number, limit).count_of(end) == Int(
    leads_to_survivor(before, survivors, number, end) and twin.other == id and twin.twin < limit
  )

  if limit > 0 {
    one_holders_cuts(before, id, survivors, number, limit - 1, end)
    twin_points_back(before, id, targets, limit - 1)
    twin_points_back(before, end.other, holders, end.twin)
  }
}

proof fn all_holders_cuts(before: Shards, freed: [Id], survivors: IdSet, number: Int, end: End) {
  require are_twinned(before)
  decreases freed.size

  spec holder = end_in(before, end.other, holders, end.twin).other
  claim cuts_of(before, freed, survivors, number).count_of(end)
    == if leads_to_survivor(before, survivors, number, end) { freed.count_of(holder) } else { 0 }

  if freed.last() is some(id) {
    rest = freed[..freed.size - 1]
    all_holders_cuts(before, rest, survivors, number, end)
    one_holders_cuts(before, id, survivors, number, size_in(before, id, targets), end)
    twin_points_back(before, end.other, holders, end.twin)
  }
}

proof fn parts_find_all(before: Shards, freed: [Id], survivors: IdSet, found: [Found]) {
  require can_sweep(before, freed, survivors)
  require (found.size == 1 and found[0].is_for(before, freed, survivors))
    or (found.size == 4
      and every part in 0..4 { found[part].is_for(before, quarter(freed, part), survivors) })
  claim are_all_cuts(found, before, survivors)
  claim found.sum(part => part.examined) == links_held(before, freed)

  quarters_join(freed)
  prove every number: ShardNumber {
    joined(found, number, found.size) == cuts_of(before, freed, survivors, number)
  } by {
    unfold joined(found, number, found.size) 5
  }

  prove every number: ShardNumber {
    every end: End {
      cuts_of(before, freed, survivors, number).count_of(end)
        == Int(is_doomed(before, survivors, number, end))
    }
  } by {
    all_holders_cuts(before, freed, survivors, number, end)
    twin_points_back(before, end.other, holders, end.twin)
  }
}

// Cutting.

// Where a holder's end is now, by the notes that lead on from its old position. It's -1 if the end
// was last in its list when it was removed.
spec fn followed(shard: Shard, id: Id, position: u32) -> Int {
  opaque

  decreases position
  claim -1 <= result <= position and result < shard.size_at(index_of(id), holders)

  if position < shard.size_at(index_of(id), holders) { return position }

  next = shard.end_at(index_of(id), holders, position).twin
  if next < position { followed(shard, id, next) } else { -1 }
}

// What an end that was `stored` will be, after these moves.
spec fn after_moves(moves: [Move], twin: End, stored: End) -> End {
  last = moves.last() else return stored
  if last.twin == twin { last.to } else { after_moves(moves[..moves.size - 1], twin, stored) }
}

// Whether a shard differs from what it was only in having shorter lists of holders.
spec fn has_only_lost_holders(shard: Shard, was: Shard) -> Bool {
  shard.is_sound()
    and shard.number == was.number
    and shard.id_count() == was.id_count()
    and every index: Int {
      shard.capacity_at(index) == was.capacity_at(index)
        and shard.size_at(index, holders) <= was.size_at(index, holders)
        and shard.size_at(index, targets) == was.size_at(index, targets)
        and every position in 0..was.size_at(index, targets) {
          shard.end_at(index, targets, position) == was.end_at(index, targets, position)
        }
    }
}

// Whether the twin of this end can still be found, and its moves say where it is.
spec fn is_tracked(
  shard: Shard,
  before: Shards,
  survivors: IdSet,
  moves: Errands<Move>,
  end: End,
) -> Bool {
  twin = end_in(before, end.other, holders, end.twin)
  position = followed(shard, end.other, end.twin)
  told = after_moves(moves.by_shard[shard_of(twin.other)], twin, end)
  position >= 0
    and shard.end_at(index_of(end.other), holders, position) == twin
    and (not survivors.holds(twin.other) or (told.other == end.other and told.twin == position))
}

// Whether what's at this position of an object's holders is the twin of an end that isn't `done`.
spec fn is_accounted_for(shard: Shard, before: Shards, done: [End], id: Id, position: Int) -> Bool {
  twin = shard.end_at(index_of(id), holders, position)
  end = end_in(before, twin.other, targets, twin.twin)
  twin.twin < size_in(before, twin.other, targets)
    and end.other == id
    and not done.has(end)
    and followed(shard, id, end.twin) == position
}

spec fn are_moves_from(moves: Errands<Move>, from: Int, before: Shards) -> Bool {
  every number, list in moves.by_shard {
    every move in list {
      End { other: id, twin: position } = move.twin
      shard_of(id) == number
        and position < size_in(before, id, targets)
        and shard_of(end_in(before, id, targets, position).other) == from
    }
  }
}

// Whether the twins of just the `done` ends have been removed from this shard.
spec fn is_cut(
  shard: Shard,
  before: Shards,
  survivors: IdSet,
  done: [End],
  moves: Errands<Move>,
) -> Bool {
  opaque
  are_sound(before)
    and are_twinned(before)
    and has_only_lost_holders(shard, before[shard.number])
    and are_moves_from(moves, shard.number, before)
    and (every end: End {
      not shard.owns(end.other)
        or end.twin >= size_in(before, end.other, holders)
        or done.has(end)
        or is_tracked(shard, before, survivors, moves, end)
    })
    and every id: Id {
      not shard.owns(id) or every position in 0..shard.size_at(index_of(id), holders) {
        is_accounted_for(shard, before, done, id, position)
      }
    }
}

proof fn nothing_is_cut(
  before: Shards,
  number: ShardNumber,
  survivors: IdSet,
  moves: Errands<Move>,
) {
  require are_sound(before), are_twinned(before), every list in moves.by_shard { list.is_empty() }
  claim is_cut(before[number], before, survivors, [], moves)

  shard = before[number]

  prove every id: Id {
    every position in 0..shard.size_at(index_of(id), holders) {
      not shard.owns(id) or is_accounted_for(shard, before, [], id, position)
    }
  }
}

proof fn doomed_end_is_there(
  shard: Shard,
  before: Shards,
  survivors: IdSet,
  done: [End],
  moves: Errands<Move>,
  end: End,
) {
  require is_cut(shard, before, survivors, done, moves),
    is_doomed(before, survivors, shard.number, end),
    not done.has(end)
  claim shard.is_sound() and followed(shard, end.other, end.twin) >= 0
}

// Whether a holder's end has been removed, and the list's last end has left a note of its place.
spec fn is_one_cut(shard: Shard, was: Shard, id: Id, position: Int) -> Bool {
  opaque
  (at, last) = (index_of(id), was.size_at(index_of(id), holders) - 1)
  has_only_lost_holders(shard, was) and 0 <= position <= last and every index: Int {
    shard.size_at(index, holders) == was.size_at(index, holders) - Int(index == at)
      and every other in 0..was.capacity_at(index) - was.size_at(index, targets) {
        end = shard.end_at(index, holders, other)
        if index == at and other == last {
          end.twin == position
        } else {
          end == was.end_at(
            index,
            holders,
            if index == at and other == position { last } else { other },
          )
        }
      }
  }
}

proof fn notes_lead_on(shard: Shard, was: Shard, id: Id, position: Int, other: Id, from: u32) {
  require is_one_cut(shard, was, id, position)
  require from < was.capacity_at(index_of(other)) - was.size_at(index_of(other), targets)
  decreases from

  spec last = was.size_at(index_of(id), holders) - 1
  spec found = followed(was, other, from)
  claim followed(shard, other, from)
    == if index_of(other) != index_of(id) or found != last {
      found
    } else if position < last {
      position
    } else {
      -1
    }

  unfold followed(shard, other, from) 2
  next = was.end_at(index_of(other), holders, from).twin
  if next < from { notes_lead_on(shard, was, id, position, other, next) }
}

spec fn is_one_move(
  moves: Errands<Move>,
  earlier: Errands<Move>,
  survivors: IdSet,
  moved: End,
  id: Id,
  position: Int,
) -> Bool {
  every number, list in moves.by_shard {
    if survivors.holds(moved.other) and number == shard_of(moved.other) {
      list.last() is some(move)
        and list == earlier.by_shard[number] + [move]
        and move.twin == moved
        and move.to.other == id
        and move.to.twin == position
    } else {
      list == earlier.by_shard[number]
    }
  }
}

proof fn cutting_one(
  shard: Shard,
  was: Shard,
  before: Shards,
  survivors: IdSet,
  done: [End],
  moves: Errands<Move>,
  earlier: Errands<Move>,
  cut: End,
) {
  spec (id, position) = (cut.other, followed(was, cut.other, cut.twin))
  spec last = was.size_at(index_of(id), holders) - 1
  spec moved = was.end_at(index_of(id), holders, last)

  require is_cut(was, before, survivors, done, earlier),
    is_doomed(before, survivors, was.number, cut),
    not done.has(cut)
  require is_one_cut(shard, was, id, position),
    is_one_move(moves, earlier, survivors, moved, id, position)

  claim is_cut(shard, before, survivors, done + [cut], moves)

  unfold is_cut(was, before, survivors, done, earlier)
  unfold is_one_cut(shard, was, id, position)
  prove has_only_lost_holders(shard, before[shard.number])
  prove is_tracked(was, before, survivors, earlier, cut)
    and is_accounted_for(was, before, done, id, last)
  prove are_moves_from(moves, shard.number, before)
  twin_points_back(before, id, holders, cut.twin)
  prove every end: End {
    if shard.owns(end.other)
        and end.twin < size_in(before, end.other, holders)
        and not done.has(end)
        and end != cut {
      is_tracked(shard, before, survivors, moves, end)
    }
  } by {
    prove is_tracked(was, before, survivors, earlier, end)
    notes_lead_on(shard, was, id, position, end.other, end.twin)
    twin_points_back(before, end.other, holders, end.twin)
    twin = end_in(before, end.other, holders, end.twin)
    prove (twin == moved) == (end.other == id and followed(was, id, end.twin) == last)
    prove end.other != id or followed(was, id, end.twin) != position
  }

  prove every other: Id {
    every at in 0..shard.size_at(index_of(other), holders) {
      if shard.owns(other) { is_accounted_for(shard, before, done + [cut], other, at) }
    }
  } by {
    from = if other == id and at == position { last } else { at }
    prove is_accounted_for(was, before, done, other, from)
    twin = was.end_at(index_of(other), holders, from)
    prove shard.end_at(index_of(other), holders, at) == twin
    twin_points_back(before, twin.other, targets, twin.twin)
    notes_lead_on(
      shard,
      was,
      id,
      position,
      other,
      end_in(before, twin.other, targets, twin.twin).twin,
    )
  }
}

// Whether a shard's survivors have lost just their freed holders.
spec fn is_fully_cut(
  shard: Shard,
  number: ShardNumber,
  before: Shards,
  survivors: IdSet,
  moves: Errands<Move>,
) -> Bool {
  opaque
  has_only_lost_holders(shard, before[number])
    and shard.number == number
    and are_moves_from(moves, number, before)
    and (every end: End {
      not leads_to_survivor(before, survivors, number, end)
        or is_doomed(before, survivors, number, end)
        or is_tracked(shard, before, survivors, moves, end)
    })
    and every id: Id {
      not shard.owns(id)
        or not survivors.holds(id)
        or every position in 0..shard.size_at(index_of(id), holders) {
          is_accounted_for(shard, before, [], id, position)
            and survivors.holds(shard.end_at(index_of(id), holders, position).other)
        }
    }
}

proof fn all_are_cut(
  shard: Shard,
  before: Shards,
  survivors: IdSet,
  done: [End],
  moves: Errands<Move>,
) {
  require is_cut(shard, before, survivors, done, moves)
  require every end: End {
    done.count_of(end) == Int(is_doomed(before, survivors, shard.number, end))
  }

  claim is_fully_cut(shard, shard.number, before, survivors, moves)

  prove every id: Id {
    every position in 0..shard.size_at(index_of(id), holders) {
      if shard.owns(id) and survivors.holds(id) {
        survivors.holds(shard.end_at(index_of(id), holders, position).other)
      }
    }
  } by {
    twin = shard.end_at(index_of(id), holders, position)
    prove is_accounted_for(shard, before, done, id, position)
    twin_points_back(before, twin.other, targets, twin.twin)
  }
}

spec fn are_cut_below(
  limit: Int,
  now: Shards,
  before: Shards,
  survivors: IdSet,
  moves: [Errands<Move>; shard_count],
) -> Bool {
  every number in 0..shard_count {
    if number < limit {
      is_fully_cut(now[number], number, before, survivors, moves[number])
    } else {
      identical(now[number], before[number])
    }
  }
}

// Telling the twins.

spec fn has_holders_of(shard: Shard, was: Shard) -> Bool {
  every index: Int {
    every position in 0..was.size_at(index, holders) {
      shard.end_at(index, holders, position) == was.end_at(index, holders, position)
    }
  }
}

spec fn has_only_new_targets(shard: Shard, was: Shard) -> Bool {
  shard.is_sound()
    and shard.number == was.number
    and shard.id_count() == was.id_count()
    and shard.has_sizes_of(was)
    and has_holders_of(shard, was)
}

spec fn has_been_told(shard: Shard, was: Shard, moves: [Move]) -> Bool {
  has_only_new_targets(shard, was) and every place: End {
    index = index_of(place.other)
    not was.owns(place.other)
      or place.twin >= was.size_at(index, targets)
      or shard.end_at(index, targets, place.twin)
        == after_moves(moves, place, was.end_at(index, targets, place.twin))
  }
}

spec fn can_finish(shard: Shard, before: Shards, moves: [Errands<Move>; shard_count]) -> Bool {
  opaque
  has_only_lost_holders(shard, before[shard.number])
    and every from in 0..shard_count { are_moves_from(moves[from], from, before) }
}

proof fn cutting_allows_finishing(
  cut: Shards,
  before: Shards,
  survivors: IdSet,
  moves: [Errands<Move>; shard_count],
) {
  require are_cut_below(shard_count, cut, before, survivors, moves)
  claim every number in 0..shard_count { can_finish(cut[number], before, moves) }
}

// What's at this place among an object's targets, once the shards below `limit` have told it.
spec fn told_end(
  before: Shards,
  moves: [Errands<Move>; shard_count],
  place: End,
  limit: Int,
) -> End {
  end = end_in(before, place.other, targets, place.twin)
  from = shard_of(end.other)
  if from < limit {
    after_moves(moves[from].by_shard[shard_of(place.other)], place, end)
  } else {
    end
  }
}

spec fn is_told(
  shard: Shard,
  cut: Shard,
  before: Shards,
  moves: [Errands<Move>; shard_count],
  limit: Int,
) -> Bool {
  has_only_new_targets(shard, cut) and every place: End {
    not cut.owns(place.other)
      or place.twin >= size_in(before, place.other, targets)
      or shard.end_at(index_of(place.other), targets, place.twin)
        == told_end(before, moves, place, limit)
  }
}

proof fn others_moves_do_nothing(moves: [Move], twin: End, stored: End) {
  require every move in moves { move.twin != twin }
  claim after_moves(moves, twin, stored) == stored
}

proof fn telling_more(
  shard: Shard,
  earlier: Shard,
  cut: Shard,
  before: Shards,
  moves: [Errands<Move>; shard_count],
  from: ShardNumber,
) {
  require can_finish(cut, before, moves), is_told(earlier, cut, before, moves, from)
  require has_been_told(shard, earlier, moves[from].by_shard[cut.number])
  claim is_told(shard, cut, before, moves, from + 1)

  prove every place: End {
    if cut.owns(place.other) and place.twin < size_in(before, place.other, targets) {
      shard.end_at(index_of(place.other), targets, place.twin)
        == told_end(before, moves, place, from + 1)
    }
  } by {
    if shard_of(end_in(before, place.other, targets, place.twin).other) != from {
      others_moves_do_nothing(
        moves[from].by_shard[cut.number],
        place,
        told_end(before, moves, place, from),
      )
    }
  }
}

spec fn is_finished(
  shard: Shard,
  cut: Shard,
  before: Shards,
  moves: [Errands<Move>; shard_count],
  freed: [Id],
) -> Bool {
  opaque
  shard.is_sound()
    and shard.number == cut.number
    and shard.id_count() == cut.id_count()
    and (every id: Id {
      every side: Side {
        not cut.owns(id)
          or shard.size_at(index_of(id), side)
            == if freed.has(id) { 0 } else { cut.size_at(index_of(id), side) }
      }
    })
    and has_holders_of(cut, shard)
    and every place: End {
      not cut.owns(place.other)
        or place.twin >= shard.size_at(index_of(place.other), targets)
        or shard.end_at(index_of(place.other), targets, place.twin)
          == told_end(before, moves, place, shard_count)
    }
}

spec fn are_finished_below(
  limit: Int,
  now: Shards,
  cut: Shards,
  before: Shards,
  moves: [Errands<Move>; shard_count],
  freed: [Id],
) -> Bool {
  every number in 0..shard_count {
    if number < limit {
      is_finished(now[number], cut[number], before, moves, freed)
    } else {
      identical(now[number], cut[number])
    }
  }
}

// The whole sweep.

spec fn is_done(
  now: Shards,
  cut: Shards,
  before: Shards,
  freed: [Id],
  survivors: IdSet,
  moves: [Errands<Move>; shard_count],
) -> Bool {
  can_sweep(before, freed, survivors)
    and are_cut_below(shard_count, cut, before, survivors, moves)
    and are_finished_below(shard_count, now, cut, before, moves, freed)
}

proof fn swept_sizes(
  now: Shards,
  cut: Shards,
  before: Shards,
  freed: [Id],
  survivors: IdSet,
  moves: [Errands<Move>; shard_count],
  id: Id,
) {
  require is_done(now, cut, before, freed, survivors, moves)
  claim size_in(now, id, targets)
    == if survivors.holds(id) { size_in(before, id, targets) } else { 0 }
  claim size_in(now, id, holders) == if survivors.holds(id) { size_in(cut, id, holders) } else { 0 }
  claim every position in 0..size_in(now, id, holders) {
    end_in(now, id, holders, position) == end_in(cut, id, holders, position)
  }

  claim every place: End {
    if place.other == id and place.twin < size_in(now, id, targets) {
      end_in(now, id, targets, place.twin) == told_end(before, moves, place, shard_count)
    }
  }

  number = shard_of(id)
  unfold is_fully_cut(cut[number], number, before, survivors, moves[number])
  unfold is_finished(now[number], cut[number], before, moves, freed)
}

proof fn swept_target(
  now: Shards,
  cut: Shards,
  before: Shards,
  freed: [Id],
  survivors: IdSet,
  moves: [Errands<Move>; shard_count],
  id: Id,
  position: Int,
) {
  require is_done(now, cut, before, freed, survivors, moves),
    0 <= position < size_in(now, id, targets)
  claim has_twin(now, id, targets, position)
  claim end_in(now, id, targets, position).other == end_in(before, id, targets, position).other

  end = end_in(before, id, targets, position)
  number = shard_of(end.other)
  swept_sizes(now, cut, before, freed, survivors, moves, id)
  swept_sizes(now, cut, before, freed, survivors, moves, end.other)
  twin_points_back(before, id, targets, position)
  prove is_tracked(cut[number], before, survivors, moves[number], end)
}

proof fn swept_holder(
  now: Shards,
  cut: Shards,
  before: Shards,
  freed: [Id],
  survivors: IdSet,
  moves: [Errands<Move>; shard_count],
  id: Id,
  position: Int,
) {
  require is_done(now, cut, before, freed, survivors, moves),
    0 <= position < size_in(now, id, holders)
  claim has_twin(now, id, holders, position)

  twin = end_in(cut, id, holders, position)
  end = end_in(before, twin.other, targets, twin.twin)
  number = shard_of(id)
  swept_sizes(now, cut, before, freed, survivors, moves, id)
  swept_sizes(now, cut, before, freed, survivors, moves, twin.other)
  twin_points_back(before, twin.other, targets, twin.twin)
  prove is_accounted_for(cut[number], before, [], id, position) and survivors.holds(twin.other)
  prove is_tracked(cut[number], before, survivors, moves[number], end)
}

proof fn finishing_sweeps(
  now: Shards,
  cut: Shards,
  before: Shards,
  freed: [Id],
  survivors: IdSet,
  moves: [Errands<Move>; shard_count],
) {
  require is_done(now, cut, before, freed, survivors, moves)
  claim are_swept(now, before, survivors)

  prove every id: Id {
    size_in(now, id, targets)
        == (if survivors.holds(id) { size_in(before, id, targets) } else { 0 })
      and (survivors.holds(id) or size_in(now, id, holders) == 0)
  } by {
    swept_sizes(now, cut, before, freed, survivors, moves, id)
  }

  prove every id: Id {
    every position in 0..size_in(now, id, targets) {
      has_twin(now, id, targets, position)
        and end_in(now, id, targets, position).other == end_in(before, id, targets, position).other
    }
  } by {
    swept_target(now, cut, before, freed, survivors, moves, id, position)
  }

  prove every id: Id {
    every position in 0..size_in(now, id, holders) { has_twin(now, id, holders, position) }
  } by {
    swept_holder(now, cut, before, freed, survivors, moves, id, position)
  }
}
