// The links that are stored in the shards' lists, which is all but the newest.
//
// A link has two ends: one among its holder's targets, and one among its target's holders. Each end
// knows where the other is, so a link can be taken out of a long list without searching that list.
import ./batch { Batch, added_to, have_stored, position_of, repacking_keeps_placed, twin_of }
import ./block { Block, Side, holders, targets }
import ./id_set { IdSet }
import ./packing { End, Id, Packing }
import ./shard { Ends, Shard, index_of, repacking_keeps_lists, shard_count, shard_of, share_of }
import ./shards {
  Shards, are_sound, are_twinned, end_in, has_twin, have_ends_of, have_same_ids, list_in, size_in,
  twin_points_back,
}
import ./sweep { are_swept, can_sweep, links_held }

part proofs/store

pub type Store {
  pub readonly shards: Shards = [Shard(0), Shard(1), Shard(2), Shard(3)],
  // The largest id and the largest position that there have ever been.
  pub readonly largest: End = End { other: 0, twin: 0 },
}

// Every end has a twin that points back at it.
pub spec fn Store.is_sound(self) -> Bool { are_sound(@shards) and are_twinned(@shards) }

pub spec fn Store.list(self, id: Id, side: Side) -> [Id] { list_in(@shards, id, side) }

pub spec fn Store.has_id(self, id: Id) -> Bool { index_of(id) < @shards[shard_of(id)].id_count() }

pub spec fn Store.has_ids_of(self, other: Store) -> Bool { have_same_ids(@shards, other.shards) }

pub spec fn Store.has_lists_of(self, other: Store) -> Bool {
  every id: Id {
    every side: Side { @list(id, side) == other.list(id, side) }
  }
}

// Whether each list has gained just what a batch's ends below `limit` add to it.
pub spec fn Store.has_gained(self, before: Store, ends: [Id], limit: Int) -> Bool {
  every id: Id {
    every side: Side {
      @list(id, side) == before.list(id, side) + added_to(ends, id, side, limit)
    }
  }
}

pub fn Store.new() -> Store {
  claim result.is_sound()
  claim every id: Id { not result.has_id(id) }

  Store {}
}

// Makes room for the next id.
internal fn Store.add(edit self, id: Id) {
  proved require @is_sound()
  claim @is_sound() and @has_lists_of(old self)
  claim every other: Id { @has_id(other) == (other == id or (old self).has_id(other)) }

  @shards[shard_of(id)].add(id)
  @largest.other = max(@largest.other, id)
  proof same_ends_keep_lists(@shards, old @shards)
}

pub inline fn Store.block(self, id: Id) -> Block { @shards[shard_of(id)].block(id) }

pub inline fn Store.ends(self, id: Id, side: Side) -> Ends {
  claim if @is_sound() { result.is_whole() }
  claim result.size == size_in(@shards, id, side)
  claim every position: Int {
    result.end_at(position) == end_in(@shards, id, side, position)
  }

  @shards[shard_of(id)].ends(id, side)
}

pub inline fn Store.prefetch_block(self, id: Id) { @shards[shard_of(id)].prefetch_block(id) }

internal fn Store.link(edit self, holder: Id, target: Id, use_threads: Bool) {
  proved require @is_sound()
  claim @is_sound() and @has_ids_of(old self)
  claim every id: Id {
    @list(id, targets) == (old self).list(id, targets) + if id == holder { [target] } else { [] }
  }

  claim every id: Id {
    @list(id, holders) == (old self).list(id, holders) + if id == target { [holder] } else { [] }
  }

  among_targets = u32(@block(holder).size(targets))
  among_holders = u32(@block(target).size(holders))
  @allow_position(max(among_targets, among_holders), use_threads)
  proof repacking_keeps_all(@shards, old @shards)
  @shards[shard_of(holder)].push(holder, targets, End { other: target, twin: among_holders })
  @shards[shard_of(target)].push(target, holders, End { other: holder, twin: among_targets })
  proof pushing_adds_link(@shards, old @shards, holder, target)
}

// Stores a batch's links one at a time.
internal fn Store.link_each(edit self, pending: Batch, use_threads: Bool) {
  spec ends = pending.ends()
  proved require @is_sound()
  claim @is_sound() and @has_ids_of(old self) and @has_gained(old self, ends, ends.size)

  for number in 0..pending.size() {
    (holder, target) = pending.link(number)
    @prefetch_block(holder)
    @prefetch_block(target)
  }

  for number in 0..pending.size() {
    invariant @is_sound() and @has_ids_of(old self) and @has_gained(old self, ends, 2 * number)

    (holder, target) = pending.link(number)
    @link(holder, target, use_threads)
    prove @has_gained(old self, ends, 2 * number + 2)
  }
}

// Stores a batch's links with a thread for each shard.
internal fn Store.link_all(edit self, edit pending: Batch, use_threads: Bool) {
  spec ends = (old pending).ends()
  proved require @is_sound()
  claim @is_sound() and @has_ids_of(old self) and @has_gained(old self, ends, ends.size)

  largest_position = pending.place_ends(edit @shards)
  spec placed = @shards
  @allow_position(largest_position, use_threads)
  proof repacking_keeps_placed(pending, placed, @shards, old @shards)
  pending.write_ends(edit @shards, proof_only(old @shards))
  proof storing_adds_links(@shards, old @shards, ends)
}

// Makes sure that an end can hold this position, with any id.
internal inline fn Store.allow_position(edit self, position: u32, use_threads: Bool) {
  proved require every shard in @shards { shard.is_laid_out() }
  claim every number, shard in @shards { shard.is_repacked((old @shards)[number]) }

  @largest.twin = max(@largest.twin, position)
  if not @shards[0].packing.fits(@largest) { @repack(use_threads) }
}

fn Store.repack(edit self, use_threads: Bool) {
  proved require every shard in @shards { shard.is_laid_out() }
  claim every number, shard in @shards { shard.is_repacked((old @shards)[number]) }

  wider = Packing(@largest.other, @largest.twin)
  edit all = @shards[..]
  if use_threads {
    all.parallel_each((number, edit shard) => { shard.repack(wider) })
  } else {
    for edit shard in all { shard.repack(wider) }
  }
}

internal fn Store.compact(edit self, use_threads: Bool) {
  proved require @is_sound()
  claim @is_sound() and @has_ids_of(old self) and @has_lists_of(old self)

  edit all = @shards[..]
  if use_threads {
    all.parallel_each((number, edit shard) => {
      invariant are_same_below(number, all, old @shards)

      shard.compact()
    })
  } else {
    for edit shard in all { shard.compact() }
  }

  proof same_ends_keep_lists(@shards, old @shards)
}

// Shrinking copies, so it's done a shard at a time.
internal fn Store.shrink(edit self) {
  proved require @is_sound()
  claim @is_sound() and @has_ids_of(old self) and @has_lists_of(old self)

  for number, edit shard in @shards {
    invariant are_same_below(number, @shards, old @shards)

    shard.shrink(:roomy)
  }

  proof same_ends_keep_lists(@shards, old @shards)
}

// Keeps only the ids below `id_count`, and gives back all the memory that they don't need.
internal fn Store.trim(edit self, id_count: Size) {
  proved require @is_sound() and are_unlinked_from(id_count, @shards)
  claim @is_sound() and @has_lists_of(old self)
  claim every id: Id { @has_id(id) == ((old self).has_id(id) and id < id_count) }

  for number, edit shard in @shards { shard.trim(share_of(number, id_count)) }
  proof trimming_keeps_lists(@shards, old @shards, id_count)
}

// Removes one link from holder to target, and returns whether there was one.
internal inline fn Store.unlink(edit self, holder: Id, target: Id) -> Bool {
  spec before = old self
  proved require @is_sound()
  claim @is_sound() and @has_ids_of(before) and result == before.list(holder, targets).has(target)
  claim every id: Id {
    id == holder or @list(id, targets) == before.list(id, targets)
  }

  claim @list(holder, targets).size == before.list(holder, targets).size - Int(result)
  claim every other: Id {
    @list(holder, targets).count_of(other)
      == before.list(holder, targets).count_of(other) - Int(result and other == target)
  }

  (among_targets, among_holders) = @find_link(holder, target) else return false
  proof link_can_be_left_out(@shards, holder, among_targets)
  @remove_end(
    holder,
    targets,
    among_targets,
    proof_only(End { other: target, twin: among_holders }),
  )
  @remove_end(target, holders, among_holders, proof_only(none))
  proof nothing_is_left_out(@shards)
  prove @list(holder, targets) == before.list(holder, targets).swap_removed(among_targets)
  true
}

// Returns the positions of a link's two ends. It searches the shorter of the two lists, since a
// source may have millions of holders.
inline fn Store.find_link(self, holder: Id, target: Id) -> (u32, u32)? {
  proved require @is_sound()
  claim if result is some((position, twin)) {
    position < size_in(@shards, holder, targets)
      and end_in(@shards, holder, targets, position) == End { other: target, twin }
  } else {
    every position in 0..size_in(@shards, holder, targets) {
      end_in(@shards, holder, targets, position).other != target
    }
  }

  (held, holding) = (@ends(holder, targets), @ends(target, holders))
  if held.size == 0 or holding.size == 0 { return none }

  // Removing the link will move each list's last end, whose twin then has to be found.
  held.prefetch(0)
  holding.prefetch(0)
  @prefetch_block(held.other(held.size - 1))
  @prefetch_block(holding.other(holding.size - 1))
  if held.size <= holding.size {
    position = try held.find_where(other => other == target)
    (u32(position), held.end(position).twin)
  } else {
    position = try holding.find_where(other => other == holder)
    (holding.end(position).twin, u32(position))
  }
}

// Fills the gap with the list's last end, and tells that end's twin where it went. `orphan` is the
// place of the removed end's twin, if that's still there.
inline fn Store.remove_end(edit self, id: Id, side: Side, position: u32, orphan: ProofOnly<End?>) {
  spec place = End { other: id, twin: position }
  proved require are_sound(@shards) and position < size_in(@shards, id, side)
  proved require are_twinned_but(@shards, side, place, orphan)
  claim are_sound(@shards)
    and @has_ids_of(old self)
    and are_twinned_but(@shards, 1 - side, orphan, none)
  claim has_lost_end(@shards, old @shards, id, side, position)

  proof last_end_has_twin(@shards, side, place, orphan)
  moved = @shards[shard_of(id)].swap_remove(id, side, position)
  if position != @block(id).size(side) {
    @shards[shard_of(moved.other)].set_twin(moved.other, 1 - side, moved.twin, End {
      other: id,
      twin: position,
    })
  }

  proof removing_keeps_twins(@shards, old @shards, side, place, orphan)
}

internal inline fn Store.sweep(edit self, freed: [Id], survivors: IdSet, use_threads: Bool) -> Int {
  proved require can_sweep(@shards, freed, survivors)
  claim @is_sound() and @has_ids_of(old self) and result == links_held(old @shards, freed)
  claim every id: Id {
    @list(id, targets) == if survivors.holds(id) { (old self).list(id, targets) } else { [] }
  }

  claim every id: Id { survivors.holds(id) or @list(id, holders).size == 0 }

  sweep.sweep(edit @shards, freed, survivors, use_threads)
}
