// Takes the freed objects' links out of the survivors' holders, with a thread for each shard.
//
// Each list ends up as it would if the links were removed one at a time. But an end that moves only
// tells its twin at the end, and not at all if the twin is being freed.
import parallel
import ./block { Side, holders, targets }
import ./id_set { IdSet }
import ./packing { End, Id }
import ./prefetch { block_lookahead, list_lookahead, target_lines }
import ./quarters { quarter, quarters_join }
import ./shard { Shard, ShardNumber, index_of, shard_count, shard_of }
import ./shards {
  Shards, are_sound, are_twinned, end_in, has_twin, have_same_ids, size_in, twin_points_back,
}

part proofs/sweep

// An end among a survivor's holders has moved, so `twin` has to point at `to`.
data Move { twin: End, to: End }

// Things to do, sorted by the shard that has to do them.
type Errands<T: Plain> { by_shard: [List<T>; shard_count] = [[], [], [], []] }

// Some freed objects' links to survivors, and the number of links that they hold in all.
data Found { cuts: Errands<End> = Errands<End> {}, examined: Int = 0 }

// Whether `freed` lists each linked object that isn't a survivor, once, and no survivor holds one.
internal spec fn can_sweep(shards: Shards, freed: [Id], survivors: IdSet) -> Bool {
  are_sound(shards) and are_twinned(shards) and every id: Id {
    if survivors.holds(id) {
      freed.count_of(id) == 0 and every position in 0..size_in(shards, id, targets) {
        survivors.holds(end_in(shards, id, targets, position).other)
      }
    } else {
      freed.count_of(id) == 1
        or (freed.count_of(id) == 0
          and size_in(shards, id, targets) + size_in(shards, id, holders) == 0)
    }
  }
}

// Whether the survivors have the same targets as before, and the others have no links at all.
internal spec fn are_swept(shards: Shards, before: Shards, survivors: IdSet) -> Bool {
  are_sound(shards) and are_twinned(shards) and have_same_ids(shards, before) and every id: Id {
    if survivors.holds(id) {
      size_in(shards, id, targets) == size_in(before, id, targets)
        and every position in 0..size_in(before, id, targets) {
          end_in(shards, id, targets, position).other == end_in(before, id, targets, position).other
        }
    } else {
      size_in(shards, id, targets) == 0 and size_in(shards, id, holders) == 0
    }
  }
}

internal spec fn links_held(shards: Shards, ids: [Id]) -> Int {
  ids.sum(id => size_in(shards, id, targets))
}

// Returns the number of links that the freed objects held.
internal fn sweep(edit shards: Shards, freed: [Id], survivors: IdSet, use_threads: Bool) -> Int {
  proved require can_sweep(shards, freed, survivors)
  claim are_swept(shards, old shards, survivors)
  claim result == links_held(old shards, freed)

  if freed.is_empty() { return 0 }

  found = if use_threads {
    parallel.filled_by(4, part => find_cuts(shards, quarter(freed, part), survivors))
  } else {
    List.filled_by(1, _ => find_cuts(shards, freed, survivors))
  }

  proof parts_find_all(shards, freed, survivors, found)

  before: ProofOnly<Shards> = proof_only(shards)
  var moves = [Errands<Move> {}, Errands<Move> {}, Errands<Move> {}, Errands<Move> {}]
  if use_threads {
    parallel.each_index(shard_count, number => {
      moves[number] = cut_all(edit shards[number], found, survivors, before)
    })
  } else {
    for number in 0..shard_count {
      moves[number] = cut_all(edit shards[number], found, survivors, before)
    }
  }

  spec cut = shards
  proof cutting_allows_finishing(cut, before, survivors, moves)
  if use_threads {
    parallel.each_index(shard_count, number => {
      finish(edit shards[number], moves, freed, before)
    })
  } else {
    for number in 0..shard_count { finish(edit shards[number], moves, freed, before) }
  }

  proof finishing_sweeps(shards, cut, before, freed, survivors, moves)
  found.sum(part => part.examined)
}

simd fn find_cuts(shards: Shards, freed: [Id], survivors: IdSet) -> Found {
  claim result.is_for(shards, freed, survivors)

  var found = Found {}
  for at, id in freed {
    if freed.get(at + block_lookahead) is some(later) {
      shards[shard_of(later)].prefetch_block(later)
    }

    if freed.get(at + list_lookahead) is some(soon) {
      shards[shard_of(soon)].ends(soon, targets).prefetch_start(target_lines)
    }

    held = shards[shard_of(id)].ends(id, targets)
    found.examined += held.size
    for position in 0..held.size {
      invariant every number, cuts in found.cuts.by_shard {
        cuts
          == cuts_of(shards, freed[..at], survivors, number)
            + cuts_from(shards, id, survivors, number, position)
      }

      end = held.end(position)
      if survivors.has(end.other) { found.cuts.by_shard[shard_of(end.other)].push(end) }
    }
  }

  found
}

fn cut_all(
  edit shard: Shard,
  found: [Found],
  survivors: IdSet,
  before: ProofOnly<Shards>,
) -> Errands<Move> {
  spec number = old shard.number
  proved require are_sound(before)
    and are_twinned(before)
    and identical(shard, before[shard.number])
  proved require are_all_cuts(found, before, survivors)
  claim is_fully_cut(shard, number, before, survivors, result)

  var moves = Errands<Move> {}
  proof nothing_is_cut(before, number, survivors, moves)
  for at, part in found {
    proof joined_grows(found, number, at + 1, found.size)
    cut(
      edit shard,
      part.cuts.by_shard[shard.number],
      survivors,
      edit moves,
      before,
      proof_only(joined(found, number, at)),
    )
  }

  proof all_are_cut(shard, before, survivors, joined(found, number, found.size), moves)
  moves
}

// Removes the twins of these ends, when those of `done` have been removed already.
simd fn cut(
  edit shard: Shard,
  cuts: [End],
  survivors: IdSet,
  edit moves: Errands<Move>,
  before: ProofOnly<Shards>,
  done: ProofOnly<[End]>,
) {
  proved require is_cut(shard, before, survivors, done, moves)
  proved require every end: End {
    done.count_of(end) + cuts.count_of(end) <= Int(is_doomed(before, survivors, shard.number, end))
  }

  claim is_cut(shard, before, survivors, done + cuts, moves)

  for at, end in cuts {
    // Every end that's left can still be found from its old position, and its moves are noted.
    invariant is_cut(shard, before, survivors, done + cuts[..at], moves)

    if cuts.get(at + block_lookahead) is some(later) { shard.prefetch_block(later.other) }
    if cuts.get(at + list_lookahead) is some(soon) {
      holding = shard.ends(soon.other, holders)
      holding.prefetch(soon.twin)
      holding.prefetch(holding.size - 1)
    }

    cut_one(edit shard, end, survivors, edit moves, before, proof_only(done + cuts[..at]))
  }
}

inline fn cut_one(
  edit shard: Shard,
  end: End,
  survivors: IdSet,
  edit moves: Errands<Move>,
  before: ProofOnly<Shards>,
  done: ProofOnly<[End]>,
) {
  proved require is_cut(shard, before, survivors, done, moves)
  proved require is_doomed(before, survivors, shard.number, end) and not done.has(end)
  claim is_cut(shard, before, survivors, done + [end], moves)

  // Only a list's last end ever moves. So if this one has, its old position is now past the end of
  // the list, where it has left a note of its next one.
  proof doomed_end_is_there(shard, before, survivors, done, moves, end)
  id = end.other
  block = shard.block(id)
  var position = end.twin
  while position >= block.size(holders) {
    invariant followed(shard, id, position) == followed(shard, id, end.twin)
    decreases position

    position = shard.end(id, holders, position).twin
  }

  moved = shard.swap_remove(id, holders, position)
  to = End { other: id, twin: position }
  spec shortened = shard
  shard.set_end(id, holders, block.size(holders) - 1, to)
  prove shard.has_sizes_of(shortened) and shard.has_ends_of(shortened)
  prove shard.is_sound()
  if survivors.has(moved.other) {
    moves.by_shard[shard_of(moved.other)].push(Move { twin: moved, to })
  }

  prove is_one_cut(shard, old shard, id, position)

  proof cutting_one(shard, old shard, before, survivors, done, moves, old moves, end)
}

// Tells a shard's ends where their twins went, and empties its freed objects' lists.
fn finish(
  edit shard: Shard,
  all_moves: [Errands<Move>; shard_count],
  freed: [Id],
  before: ProofOnly<Shards>,
) {
  proved require can_finish(shard, before, all_moves)
  claim is_finished(shard, old shard, before, all_moves, freed)

  for from, moves in all_moves {
    invariant is_told(shard, old shard, before, all_moves, from)

    spec earlier = shard
    tell_twins(edit shard, moves.by_shard[shard.number])
    proof telling_more(shard, earlier, old shard, before, all_moves, from)
  }

  spec told = shard
  for at, id in freed {
    invariant shard.is_sound() and shard.id_count() == told.id_count() and told.has_ends_of(shard)

    if shard_of(id) == shard.number { shard.clear(id) }
    prove freed[..at + 1] == freed[..at] + [id]
  }

  prove has_holders_of(old shard, shard)
}

fn tell_twins(edit shard: Shard, moves: [Move]) {
  proved require shard.is_sound()
  proved require every move in moves {
    shard.owns(move.twin.other)
      and move.twin.twin < shard.size_at(index_of(move.twin.other), targets)
  }

  claim has_been_told(shard, old shard, moves)

  for at, Move { twin, to } in moves {
    invariant has_been_told(shard, old shard, moves[..at])

    if moves.get(at + block_lookahead) is some(later) { shard.prefetch_block(later.twin.other) }
    if moves.get(at + list_lookahead) is some(soon) {
      shard.ends(soon.twin.other, targets).prefetch(soon.twin.twin)
    }

    spec earlier = shard
    shard.set_end(twin.other, targets, twin.twin, to)
    prove shard.has_sizes_of(earlier)
      and shard.has_room_for_lists()
      and has_holders_of(shard, earlier)
    prove shard.knows_first_holders()
    prove moves[..at + 1][..at] == moves[..at]
  }
}
