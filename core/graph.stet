// The links between objects, kept in both directions. The newest wait in a batch, and the rest are
// in the store. Its claims are about `lists()`, which is the same wherever a link is.
import ./batch { Batch, Capacity, added_to }
import ./block { Block, Side, holders, targets }
import ./id_set { GroupNumber, IdCount, IdSet, members_of }
import ./lists { Lists, are_distinct, links_of_by_id }
import ./packing { Id }
import ./prefetch { block_lookahead, list_lookahead, target_lines }
import ./shard { Ends, id_at, index_of, shard_of }
import ./shards { end_in, size_in }
import ./store { Store, repacking_keeps_all, twins_are_mirrored }
import ./sweep { can_sweep, links_held }

part proofs/graph

pub type Graph {
  store: Store = Store(),
  // Ids run from 0 up to this. One that no object has simply has no links.
  pub readonly id_count: IdCount = 0,
  pub readonly link_count: Int = 0,
  // The newest links, which come after the stored ones in each list.
  pub readonly pending: Batch = Batch.unused(),
  pub readonly batch_size: Capacity,
  // The last position that a list may have.
  pub readonly last_position: u32,
}
  claim is_sound(@store, @pending.ends(), @id_count)
  claim @link_count == lists_of(@store, @pending.ends(), @id_count).link_count()

// Each object's targets and holders, in order.
pub spec fn Graph.lists(self) -> Lists { lists_of(@store, @pending.ends(), @id_count) }

// An object's holders are exactly the objects that link to it, once for each link.
pub proof fn holders_mirror_targets(graph: Graph) {
  claim graph.lists().are_mirrored()

  lists_are_whole(graph.store, graph.pending.ends(), graph.id_count)
  prove every holder: Id {
    every target: Id {
      graph.lists().of(holder, targets).count_of(target)
        == graph.lists().of(target, holders).count_of(holder)
    }
  } by {
    twins_are_mirrored(graph.store.shards, holder, target)
    pending_is_mirrored(graph.pending.ends(), holder, target, graph.pending.size())
  }
}

// Tests pass small numbers, to have a small graph behave as a large one does.
pub fn Graph.new(
  batch_size: Capacity = batch.max_capacity,
  last_position: u32 = 0xffff_ffff,
) -> Graph {
  claim result.id_count == 0 and result.last_position == last_position

  Graph { batch_size, last_position }
}

// Makes room for an id, and for all those below it.
pub fn Graph.include(edit self, id: Id) {
  claim @id_count == max(old @id_count, Int(id) + 1) and @lists().has_links_of((old self).lists())

  proof lists_are_whole(@store, @pending.ends(), @id_count)
  while @id_count <= id {
    invariant @store.is_sound()
      and has_ids_below(@store, @id_count)
      and @store.has_lists_of(old @store)

    @store.add(u32(@id_count))
    @id_count += 1
  }

  proof {
    lists_are_whole(@store, @pending.ends(), @id_count)
    lists.same_links_have_same_count(
      lists_of(@store, @pending.ends(), @id_count),
      (old self).lists(),
    )
  }
}

// Keeps only the ids below `id_count`, and gives back all the memory that their links don't need.
// allow(slow-guard): it goes through all the ids anyway.
pub fn Graph.trim(edit self, id_count: IdCount) {
  require id_count <= @id_count
  require every id in id_count..@id_count { @size(u32(id), targets) + @size(u32(id), holders) == 0 }

  claim @id_count == id_count and @lists().has_links_of((old self).lists())
  claim @link_count == old @link_count

  // A batch takes megabytes. If the graph is still large, its next link makes another.
  @settle()
  @pending = Batch.unused()
  proof lists_are_whole(@store, [], @id_count)
  @store.trim(id_count)
  @id_count = id_count
  proof {
    lists_are_whole(@store, [], @id_count)
    lists.same_links_have_same_count((old self).lists(), lists_of(@store, [], @id_count))
  }
}

// This and `ends` leave out the pending links.
pub inline fn Graph.block(self, id: Id) -> Block {
  claim every side: Side {
    result.size(side) + @pending.list(id, side).size == @lists().size(id, side)
  }

  proof lists_are_whole(@store, @pending.ends(), @id_count)
  @store.block(id)
}

pub inline fn Graph.ends(self, id: Id, side: Side) -> Ends {
  claim result.is_whole() and result.others() + @pending.list(id, side) == @lists().of(id, side)

  proof lists_are_whole(@store, @pending.ends(), @id_count)
  ends = @store.ends(id, side)
  ends
}

// For each id of a group, its first stored holder, or the id itself if it has none.
pub inline fn Graph.first_holders_of(self, group: GroupNumber) -> [Id] {
  claim every at, first in result {
    first == 64 * group + at or @lists().of(64 * group + at, holders).first() == first
  }

  proof lists_are_whole(@store, @pending.ends(), @id_count)
  first_id = u32(64 * group)
  found = @store.shards[shard_of(first_id)].first_holders_from(first_id)
  prove every at, first in found {
    first == 64 * group + at or @lists().of(64 * group + at, holders).first() == first
  } by {
    id = u32(64 * group + at)
    prove if size_in(@store.shards, id, holders) == 0 {
      first == id
    } else {
      @store.list(id, holders)[0] == first
    }
  }

  found
}

// Every object that has more than `usual_capacity` stored ends, with how many, and some others.
pub fn Graph.large_objects(self) -> List<(Id, Size)> {
  var large = List<(Id, Size)>()
  for shard in @store.shards {
    for index in shard.large.iter() {
      id = id_at(shard.number, index)
      large.push((id, shard.block(id).filled()))
    }
  }

  large
}

pub inline fn Graph.prefetch_block(self, id: Id) { @store.prefetch_block(id) }

// For a loop that reads each of these objects' targets, and has got to this position.
pub inline fn Graph.prefetch_targets_after(self, ids: [Id], at: Size) {
  if ids.get(at + block_lookahead) is some(later) { @prefetch_block(later) }
  if ids.get(at + list_lookahead) is some(soon) {
    @ends(soon, targets).prefetch_start(target_lines)
  }
}

pub inline fn Graph.size(self, id: Id, side: Side) -> Size {
  claim result == @lists().size(id, side)

  @block(id).size(side) + @pending.count(id, side)
}

// Maps the objects in a list, in order.
pub inline fn Graph.map_others<R>(self, id: Id, side: Side, convert: fn(Id) -> R) -> List<R> {
  spec list = @lists().of(id, side)
  claim result.size == list.size
    and every at, other in list { identical(result[at], convert(other)) }

  ends = @ends(id, side)
  pending = @pending.others(id, side)
  List.filled_by(ends.size + pending.size, position => {
    convert(if position < ends.size { ends.other(position) } else { pending[position - ends.size] })
  })
}

// The position of an object's first marked holder, skipping `from` stored ones.
pub inline fn Graph.find_holder(self, id: Id, from: Size, marked: IdSet) -> Size? {
  spec list = @lists().of(id, holders)
  claim if result is some(position) { position < list.size and marked.holds(list[position]) }
  claim every position in from..(result else list.size) { not marked.holds(list[position]) }

  stored = @ends(id, holders)
  stored.find_where(holder => marked.has(holder), from)
    else stored.size + try @pending.others(id, holders).find_where(holder => marked.has(holder))
}

pub spec fn Graph.is_full(self, id: Id, side: Side) -> Bool {
  @lists().size(id, side) > @last_position
}

// Adds a link, even if there's one like it. Returns false, and changes nothing, if either list is
// full.
pub inline fn Graph.link(edit self, holder: Id, target: Id) -> Bool {
  require holder < @id_count and target < @id_count
  claim if result { @lists().has_gained((old self).lists(), holder, target) }
  claim if not result {
    identical(self, old self) and (@is_full(holder, targets) or @is_full(target, holders))
  }

  if not @pending.has_room() { return @link_unbatched(holder, target) }

  @pending.add(holder, target)
  @link_count += 1
  proof batching_adds_link(
    @store,
    (old @pending).ends(),
    @pending.ends(),
    @id_count,
    holder,
    target,
  )
  if not @pending.has_room() { @store_pending() }
  true
}

fn Graph.link_unbatched(edit self, holder: Id, target: Id) -> Bool {
  require @pending.is_empty()
  proved require holder < @id_count and target < @id_count
  claim if result { @lists().has_gained((old self).lists(), holder, target) }
  claim if not result {
    identical(self, old self) and (@is_full(holder, targets) or @is_full(target, holders))
  }

  if max(@block(holder).size(targets), @block(target).size(holders)) > @last_position {
    return false
  }

  @store.link(holder, target, @is_worth_threads(@link_count))
  @link_count += 1
  proof storing_adds_link(@store, old @store, @id_count, holder, target)

  // A smaller graph is mostly in the cache, and would take less memory than the batch.
  if @link_count >= 16 * @batch_size and @can_store_any_batch() { @pending = Batch(@batch_size) }
  true
}

// A link that's pending can no longer be refused.
fn Graph.can_store_any_batch(self) -> Bool {
  Int(@store.largest.twin) + @batch_size <= @last_position
}

// Leaves no link pending.
pub inline fn Graph.settle(edit self) {
  claim @pending.is_empty() and @lists() == (old self).lists()

  if not @pending.is_empty() { @store_pending() }
}

fn Graph.store_pending(edit self) {
  spec ends = (old @pending).ends()
  claim @pending.is_empty() and @lists() == (old self).lists()

  use_threads = @is_worth_threads(@link_count)
  if @is_worth_threads(@pending.size()) {
    @store.link_all(edit @pending, use_threads)
  } else {
    @store.link_each(@pending, use_threads)
  }

  @pending.clear()
  proof same_links_give_same_lists(@store, [], old @store, ends, @id_count)
  if not @can_store_any_batch() { @pending = Batch.unused() }
  prove @pending.ends() == []
  if @is_worth_compacting() and @store.shards.any(shard => shard.is_full()) {
    @compact(use_threads)
  }
}

// Whether more than one cell in twelve is vacant. Compacting also visits every id, and a small
// graph isn't worth the trouble, so those count as cells too.
fn Graph.is_worth_compacting(self) -> Bool {
  cells = @store.shards.sum(shard => shard.cell_count) + @id_count + @batch_size
  @store.shards.sum(shard => shard.vacant_cells) * 12 > cells
}

// Whether there's room for over twice the ends that there are, with the same allowances. What's
// unused may be vacant, or left over from a compaction, or in the block of a list that has shrunk.
fn Graph.is_worth_shrinking(self) -> Bool {
  ends = 2 * @link_count
  @store.shards.sum(shard => shard.room()) > 2 * ends + @id_count + @batch_size
}

fn Graph.compact(edit self, use_threads: Bool, give_back: Bool = false) {
  claim @lists() == (old self).lists()

  @store.compact(use_threads)
  if give_back { @store.shrink() }
  proof same_links_give_same_lists(@store, @pending.ends(), old @store, @pending.ends(), @id_count)
}

// Makes sure that an end can hold this position. Tests call it, as if a list had got very long.
pub fn Graph.allow_position(edit self, position: u32) {
  @store.allow_position(position, @is_worth_threads(@link_count))
  proof repacking_keeps_all(@store.shards, old @store.shards)
  proof same_links_give_same_lists(@store, @pending.ends(), old @store, @pending.ends(), @id_count)
}

// Whether there's enough work to pay for threads, counted in links.
pub inline fn Graph.is_worth_threads(self, work: Int) -> Bool { work > @batch_size / 32 }

// Removes one link from holder to target, and returns whether there was one.
pub fn Graph.unlink(edit self, holder: Id, target: Id) -> Bool {
  spec before = (old self).lists()
  claim result == before.of(holder, targets).has(target)
  claim @lists().has_lost(before, holder, target, Int(result))

  // Pending links can go on waiting, unless they belong in one of these two lists.
  if @pending.count(holder, targets) + @pending.count(target, holders) > 0 { @store_pending() }

  spec stored = @store
  proof lists_are_whole(@store, @pending.ends(), @id_count)
  was_linked = @store.unlink(holder, target)
  @link_count -= Int(was_linked)
  proof {
    lists_are_whole(@store, @pending.ends(), @id_count)
    lists.one_list_changes_count(lists_of(@store, @pending.ends(), @id_count), before, holder)
  }

  was_linked
}

// Removes every link of the objects that aren't survivors. Returns how many it examined, which is
// just those that they held.
internal fn Graph.sweep(edit self, survivors: IdSet) -> Int {
  spec before = (old self).lists()
  proved require @lists().stays_within(survivors)
  claim @lists().is_swept(before, survivors)
  claim result == before.links_outside(survivors, targets)
    and @link_count == old @link_count - result

  @settle()
  proof linked_have_blocks(@store, @id_count)
  @sweep_listed(@linked_outside(survivors), survivors)
}

// The same, for a caller that can list those objects without passing over every id.
internal fn Graph.sweep_listed(edit self, freed: [Id], survivors: IdSet) -> Int {
  spec before = (old self).lists()
  proved require @pending.is_empty() and @lists().stays_within(survivors)
  proved require @lists().are_outside(freed, survivors)
  claim @lists().is_swept(before, survivors)
  claim result == before.links_outside(survivors, targets)
    and @link_count == old @link_count - result

  spec stored = @store
  proof freed_can_be_swept(@store, @id_count, freed, survivors)
  examined = @store.sweep(freed, survivors, @is_worth_threads(freed.size))
  @link_count -= examined
  proof sweeping_lowers_count(@store, stored, @id_count, survivors)
  if @is_worth_shrinking() { @compact(@is_worth_threads(examined), give_back: true) }

  examined
}

// The ids that aren't in the set and have a block, in order.
fn Graph.linked_outside(self, set: IdSet) -> List<Id> {
  claim every id: Id {
    result.count_of(id) == Int(not set.holds(id) and has_block(@store, id))
  }

  var ids = List<Id>()
  for group in 0..@id_count.ceil_div(64) {
    invariant every id: Id {
      ids.count_of(id) == Int(id < 64 * group and not set.holds(id) and has_block(@store, id))
    }

    for member in members_of(group, set.missing(group, @id_count)) {
      invariant every id: Id {
        not _rest.holds(id) or (id / 64 == group and not set.holds(id))
      }

      invariant every id: Id {
        ids.count_of(id) == Int(
          id < 64 * group + 64
            and not _rest.holds(id)
            and not set.holds(id)
            and has_block(@store, id)
        )
      }

      if @store.block(member).capacity() > 0 { ids.push(member) }
    }
  }

  ids
}
