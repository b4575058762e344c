// Takes the freed objects' links out of the survivors' holders, with a thread for each shard.
//
// Each list ends up as it would if the links were removed one at a time. But an end that moves only
// tells its twin at the end, and not at all if the twin is being freed.
import parallel
import ./block { holders, targets }
import ./id_set { IdSet }
import ./packing { End, Id }
import ./shard { Shard, shard_count, shard_of }

const lookahead = 16

// An end among a survivor's holders has moved, so `twin` has to point at `to`.
data Move { twin: End, to: End }

// Things to do, sorted by the shard that has to do them.
type Errands<T: Plain> { by_shard: [List<T>; shard_count] = [[], [], [], []] }

// Returns the number of links that the freed objects held.
pub fn sweep(edit shards: [Shard], freed: [Id], survivors: IdSet, use_threads: Bool) -> Int {
  require shards.size == shard_count

  if freed.is_empty() { return 0 }

  if not use_threads {
    (cuts, examined) = find_cuts(shards, freed, survivors)
    var moves = Errands<Move> {}
    for number, edit shard in shards {
      cut(edit shard, cuts.by_shard[number], survivors, edit moves)
    }

    for number, edit shard in shards { tell_twins(edit shard, moves.by_shard[number]) }
    for id in freed { shards[shard_of(id)].clear(id) }
    return examined
  }

  parts = freed.chunks(freed.size.ceil_div(shard_count)).list()
  found = parallel.map(parts, part => find_cuts(shards, part, survivors))

  var all_moves = List.filled(shard_count, Errands<Move> {})
  parallel.each_index(shard_count, number => {
    var moves = Errands<Move> {}
    for (cuts, _) in found {
      cut(edit shards[number], cuts.by_shard[number], survivors, edit moves)
    }

    all_moves[number] = moves
  })

  shards.parallel_each((number, edit shard) => {
    for moves in all_moves { tell_twins(edit shard, moves.by_shard[number]) }
    for id in freed {
      if shard_of(id) == number { shard.clear(id) }
    }
  })

  found.sum(part => part.1)
}

// Returns these objects' links to survivors, and the number of links that they hold in all.
simd fn find_cuts(shards: [Shard], freed: [Id], survivors: IdSet) -> (Errands<End>, Int) {
  var cuts = Errands<End> {}, examined = 0
  for at, id in freed {
    if freed.get(at + 2 * lookahead) is some(later) {
      shards[shard_of(later)].prefetch_block(later)
    }

    if freed.get(at + lookahead) is some(soon) {
      shards[shard_of(soon)].ends(soon, targets).prefetch_start(3)
    }

    held = shards[shard_of(id)].ends(id, targets)
    examined += held.size
    for position in 0..held.size {
      end = held.end(position)
      if survivors.has(end.other) { cuts.by_shard[shard_of(end.other)].push(end) }
    }
  }

  (cuts, examined)
}

// Removes the twins of these ends.
simd fn cut(edit shard: Shard, cuts: [End], survivors: IdSet, edit moves: Errands<Move>) {
  for at, End { other: id, twin } in cuts {
    if cuts.get(at + 2 * lookahead) is some(later) { shard.prefetch_block(later.other) }
    if cuts.get(at + lookahead) is some(soon) {
      holding = shard.ends(soon.other, holders)
      holding.prefetch(soon.twin)
      holding.prefetch(holding.size - 1)
    }

    // Only a list's last end ever moves. So if this one has, its old position is now past the end
    // of the list, where it has left a note of its next one.
    block = shard.block(id)
    var position = twin
    while position >= block.size(holders) {
      position = shard.end(block.slot(holders, position)).twin
    }

    moved = shard.swap_remove(id, holders, position)
    to = End { other: id, twin: position }
    shard.set_end(id, holders, block.size(holders) - 1, to)
    if survivors.has(moved.other) {
      moves.by_shard[shard_of(moved.other)].push(Move { twin: moved, to })
    }
  }
}

fn tell_twins(edit shard: Shard, moves: [Move]) {
  for at, Move { twin, to } in moves {
    if moves.get(at + 2 * lookahead) is some(later) { shard.prefetch_block(later.twin.other) }
    if moves.get(at + lookahead) is some(soon) {
      shard.ends(soon.twin.other, targets).prefetch(soon.twin.twin)
    }

    shard.set_end(twin.other, targets, twin.twin, to)
  }
}
