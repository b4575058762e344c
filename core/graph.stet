// The links between objects, kept in both directions.
//
// A link has two ends: one among its holder's targets, and one among its target's holders. Each end
// knows where the other is, so a link can be taken out of a long list without searching that list.
import bitset { BitSet }
import ./block { Block, Side, holders, targets }
import ./packing { End, Id, Packing }
import ./shard { Ends, Shard, shard_count, shard_of }

pub type Graph {
  shards: [Shard; shard_count],
  // Ids run from 0 up to this. One that isn't in use simply has no links.
  pub readonly id_count: Size = 0,
  pub readonly link_count: Int = 0,
  // The largest id and the largest position that there have ever been.
  largest: End = End { other: 0, twin: 0 },
}

pub fn Graph.new() -> Graph { Graph { shards: [Shard(), Shard(), Shard(), Shard()] } }

// Makes room for an id, and for all those below it.
pub fn Graph.include(edit self, id: Id) {
  while @id_count <= id {
    @shards[shard_of(u32(@id_count))].include(u32(@id_count))
    @id_count += 1
  }

  @largest.other = max(@largest.other, id)
}

pub inline fn Graph.block(self, id: Id) -> Block { @shards[shard_of(id)].block(id) }

pub inline fn Graph.ends(self, id: Id, side: Side) -> Ends { @shards[shard_of(id)].ends(id, side) }

pub inline fn Graph.prefetch_block(self, id: Id) { @shards[shard_of(id)].prefetch_block(id) }

// Maps the objects in a list, in order.
pub inline fn Graph.map_others<R>(self, id: Id, side: Side, convert: fn(Id) -> R) -> List<R> {
  ends = @ends(id, side)
  List.filled_by(ends.size, position => convert(ends.other(position)))
}

// Adds a link, even if there's one like it. Returns false, and changes nothing, if a `twin`
// couldn't hold its position.
pub fn Graph.link(edit self, holder: Id, target: Id) -> Bool {
  longer = max(@block(holder).size(targets), @block(target).size(holders))
  @allow_position(u32.of(longer) else return false)

  among_targets = @shards[shard_of(holder)].lengthen(holder, targets)
  among_holders = @shards[shard_of(target)].lengthen(target, holders)
  (outward, inward) =
    (End { other: target, twin: among_holders }, End { other: holder, twin: among_targets })
  @shards[shard_of(holder)].put(holder, targets, among_targets, outward)
  @shards[shard_of(target)].put(target, holders, among_holders, inward)
  @link_count += 1
  true
}

// Makes sure that an end can hold this position, with any id.
inline fn Graph.allow_position(edit self, position: u32) {
  @largest.twin = max(@largest.twin, position)
  if not @shards[0].packing.fits(@largest) { @repack() }
}

fn Graph.repack(edit self) {
  wider = Packing(@largest.other, @largest.twin)
  for edit shard in @shards { shard.repack(wider) }
}

// Removes one link from holder to target, and returns whether there was one.
pub fn Graph.unlink(edit self, holder: Id, target: Id) -> Bool {
  (among_targets, among_holders) = @find_link(holder, target) else return false
  @remove_end(holder, targets, among_targets)
  @remove_end(target, holders, among_holders)
  @link_count -= 1
  true
}

// Returns the positions of a link's two ends. It searches the shorter of the two lists, since a
// source may have millions of holders.
inline fn Graph.find_link(self, holder: Id, target: Id) -> (u32, u32)? {
  (held, holding) = (@ends(holder, targets), @ends(target, holders))

  // Removing the link will move each list's last end.
  held.prefetch(held.size - 1)
  holding.prefetch(holding.size - 1)
  if held.size <= holding.size {
    position = try held.find_where(other => other == target)
    (u32(position), held.end(position).twin)
  } else {
    position = try holding.find_where(other => other == holder)
    (holding.end(position).twin, u32(position))
  }
}

// Fills the gap with the list's last end, and tells that end's twin where it went.
inline fn Graph.remove_end(edit self, id: Id, side: Side, position: u32) {
  moved = @shards[shard_of(id)].swap_remove(id, side, position)
  if position == @block(id).size(side) { return }

  edit far = @shards[shard_of(moved.other)]
  far.set_end(far.block(moved.other).slot(1 - side, moved.twin), End { other: id, twin: position })
}

// Removes every link that a freed object holds, and returns how many it examined, which is just
// those. `freed` has to list every linked object that isn't a survivor, and no survivor may hold
// one.
pub fn Graph.sweep(edit self, freed: [Id], survivors: BitSet) -> Int {
  var examined = 0
  for at, id in freed {
    if freed.get(at + 8) is some(soon) { @ends(soon, targets).prefetch_start() }

    // Each end is read only when its turn comes, since removing one can move another's twin.
    for position in 0..@block(id).size(targets) {
      End { other, twin } = @ends(id, targets).end(position)
      examined += 1
      if survivors.has(other) { @remove_end(other, holders, twin) }
    }

    @shards[shard_of(id)].clear(id)
  }

  @link_count -= examined
  examined
}
