// The links between objects, kept in both directions.
//
// A link has two ends: one among its holder's targets, and one among its target's holders. Each end
// knows where the other is, so a link can be taken out of a long list without searching that list.
import ./batch { Batch, Capacity }
import ./block { Block, Side, holders, targets }
import ./id_set { IdSet }
import ./packing { End, Id, Packing }
import ./shard { Ends, Shard, id_at, shard_count, shard_of }
import ./sweep

pub type Graph {
  shards: [Shard; shard_count],
  // Ids run from 0 up to this. One that isn't in use simply has no links.
  pub readonly id_count: Size = 0,
  pub readonly link_count: Int = 0,
  // The largest id and the largest position that there have ever been.
  largest: End = End { other: 0, twin: 0 },
  // The newest links, which come after the stored ones in each list.
  pub readonly pending: Batch = Batch.unused(),
  pub readonly batch_size: Capacity,
  // The last position that a list may have.
  pub readonly last_position: u32,
}

// Tests pass small numbers, to have a small graph behave as a large one does.
pub fn Graph.new(
  batch_size: Capacity = batch.max_capacity,
  last_position: u32 = 0xffff_ffff,
) -> Graph {
  Graph { shards: [Shard(0), Shard(1), Shard(2), Shard(3)], batch_size, last_position }
}

// Makes room for an id, and for all those below it.
pub fn Graph.include(edit self, id: Id) {
  while @id_count <= id {
    @shards[shard_of(u32(@id_count))].add(u32(@id_count))
    @id_count += 1
  }

  @largest.other = max(@largest.other, id)
}

// This and `ends` leave out the pending links.
pub inline fn Graph.block(self, id: Id) -> Block { @shards[shard_of(id)].block(id) }

pub inline fn Graph.ends(self, id: Id, side: Side) -> Ends { @shards[shard_of(id)].ends(id, side) }

pub inline fn Graph.first_holders_from(self, first: Id) -> [Id] {
  @shards[shard_of(first)].first_holders_from(first)
}

// Every object that has more than `usual_capacity` stored ends, with how many, and some others.
pub fn Graph.large_objects(self) -> List<(Id, Size)> {
  var large = List<(Id, Size)>()
  for number, shard in @shards {
    for index in shard.large.iter() {
      id = id_at(number, index)
      large.push((id, shard.block(id).filled()))
    }
  }

  large
}

pub inline fn Graph.prefetch_block(self, id: Id) { @shards[shard_of(id)].prefetch_block(id) }

pub inline fn Graph.size(self, id: Id, side: Side) -> Size {
  @block(id).size(side) + @pending.count(id, side)
}

// Maps the objects in a list, in order.
pub inline fn Graph.map_others<R>(self, id: Id, side: Side, convert: fn(Id) -> R) -> List<R> {
  ends = @ends(id, side)
  pending = @pending.others(id, side)
  List.filled_by(ends.size + pending.size, position => {
    convert(if position < ends.size { ends.other(position) } else { pending[position - ends.size] })
  })
}

// The position of an object's first holder that passes the test, skipping `from` stored ones.
pub inline fn Graph.find_holder(self, id: Id, from: Size, test: fn(Id) -> Bool) -> Size? {
  stored = @ends(id, holders)
  stored.find_where(test, from) else stored.size + try @pending.others(id, holders).find_where(test)
}

pub spec fn Graph.is_full(self, id: Id, side: Side) -> Bool {
  @block(id).size(side) > @last_position
}

// Adds a link, even if there's one like it. Returns false, and changes nothing, if either list is
// full.
pub inline fn Graph.link(edit self, holder: Id, target: Id) -> Bool {
  if not @pending.has_room() { return @link_unbatched(holder, target) }

  @pending.add(holder, target)
  @link_count += 1
  if not @pending.has_room() { @store_pending() }
  true
}

fn Graph.link_unbatched(edit self, holder: Id, target: Id) -> Bool {
  if max(@block(holder).size(targets), @block(target).size(holders)) > @last_position {
    return false
  }

  @store(holder, target)
  @link_count += 1

  // A smaller graph is mostly in the cache, and would take less memory than the batch.
  if @link_count >= 16 * @batch_size and @can_store_any_batch() { @pending = Batch(@batch_size) }
  true
}

// A link that's pending can no longer be refused.
fn Graph.can_store_any_batch(self) -> Bool { Int(@largest.twin) + @batch_size <= @last_position }

fn Graph.store(edit self, holder: Id, target: Id) {
  among_targets = u32(@block(holder).size(targets))
  among_holders = u32(@block(target).size(holders))
  @allow_position(max(among_targets, among_holders))
  @shards[shard_of(holder)].push(holder, targets, End { other: target, twin: among_holders })
  @shards[shard_of(target)].push(target, holders, End { other: holder, twin: among_targets })
}

// Leaves no link pending.
pub inline fn Graph.settle(edit self) {
  if not @pending.is_empty() { @store_pending() }
}

fn Graph.store_pending(edit self) {
  if @is_worth_threads(@pending.size()) {
    @allow_position(@pending.place_ends(edit @shards))
    @pending.write_ends(edit @shards, proof_only(old @shards))
  } else {
    for number in 0..@pending.size() {
      (holder, target) = @pending.link(number)
      @prefetch_block(holder)
      @prefetch_block(target)
    }

    for number in 0..@pending.size() {
      (holder, target) = @pending.link(number)
      @store(holder, target)
    }
  }

  @pending.clear()
  if not @can_store_any_batch() { @pending = Batch.unused() }
  if @is_worth_compacting(12) and @shards.any(shard => shard.is_full()) {
    @each_shard(@link_count, (_, edit shard) => shard.compact())
  }
}

// Whether more than one slot in so many is vacant. Compacting also visits every id, and a small
// graph isn't worth the trouble, so those count as slots too.
fn Graph.is_worth_compacting(self, one_in: Int) -> Bool {
  slots = @shards.sum(shard => shard.slot_count) + @id_count + @batch_size
  @shards.sum(shard => shard.vacant_slots) * one_in > slots
}

// Makes sure that an end can hold this position, with any id.
pub inline fn Graph.allow_position(edit self, position: u32) {
  @largest.twin = max(@largest.twin, position)
  if not @shards[0].packing.fits(@largest) { @repack() }
}

fn Graph.repack(edit self) {
  wider = Packing(@largest.other, @largest.twin)
  @each_shard(@link_count, (_, edit shard) => shard.repack(wider))
}

// Uses threads if there's enough work to pay for them, counted in links.
inline fn Graph.each_shard(edit self, work: Int, action: pure fn(Int, edit Shard)) {
  if @is_worth_threads(work) {
    @shards.parallel_each(action)
  } else {
    for number, edit shard in @shards { action(number, edit shard) }
  }
}

pub inline fn Graph.is_worth_threads(self, work: Int) -> Bool { work > @batch_size / 32 }

// Removes one link from holder to target, and returns whether there was one.
pub fn Graph.unlink(edit self, holder: Id, target: Id) -> Bool {
  // Pending links can go on waiting, unless they belong in one of these two lists.
  if @pending.count(holder, targets) + @pending.count(target, holders) > 0 { @store_pending() }

  (among_targets, among_holders) = @find_link(holder, target) else return false
  @remove_end(holder, targets, among_targets)
  @remove_end(target, holders, among_holders)
  @link_count -= 1
  true
}

// Returns the positions of a link's two ends. It searches the shorter of the two lists, since a
// source may have millions of holders.
inline fn Graph.find_link(self, holder: Id, target: Id) -> (u32, u32)? {
  (held, holding) = (@ends(holder, targets), @ends(target, holders))
  if held.size == 0 or holding.size == 0 { return none }

  // Removing the link will move each list's last end, whose twin then has to be found.
  held.prefetch(0)
  holding.prefetch(0)
  @prefetch_block(held.other(held.size - 1))
  @prefetch_block(holding.other(holding.size - 1))
  if held.size <= holding.size {
    position = try held.find_where(other => other == target)
    (u32(position), held.end(position).twin)
  } else {
    position = try holding.find_where(other => other == holder)
    (holding.end(position).twin, u32(position))
  }
}

// Fills the gap with the list's last end, and tells that end's twin where it went.
inline fn Graph.remove_end(edit self, id: Id, side: Side, position: u32) {
  moved = @shards[shard_of(id)].swap_remove(id, side, position)
  if position == @block(id).size(side) { return }

  @shards[shard_of(moved.other)].set_end(moved.other, 1 - side, moved.twin, End {
    other: id,
    twin: position,
  })
}

// Removes every link that a freed object holds, and returns how many it examined, which is just
// those. `freed` has to list every linked object that isn't a survivor, and no survivor may hold
// one.
pub fn Graph.sweep(edit self, freed: [Id], survivors: IdSet) -> Int {
  @settle()
  use_threads = @is_worth_threads(freed.size)
  examined = sweep.sweep(edit @shards, freed, survivors, use_threads)
  @link_count -= examined
  if @is_worth_compacting(2) {
    @each_shard(examined, (_, edit shard) => shard.compact())

    // Shrinking copies, so it's done a shard at a time.
    for edit shard in @shards { shard.shrink() }
  }

  examined
}
