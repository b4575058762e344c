// The lists of a quarter of the objects, in one run of bytes. A thread can edit a shard by itself.
import bitset { BitSet }
import ./block { Block, Class, Side, capacity_of, class_for, holders, targets }
import ./gaps { Gaps }
import ./packing { End, Id, Packing }

pub const shard_count = 4

// Ids are dealt to the shards 64 at a time.
pub inline fn shard_of(id: Id) -> Int { Int((id >> 6) % shard_count) }

inline fn index_of(id: Id) -> u32 { ((id >> 6) / shard_count * 64) | (id % 64) }

pub fn id_at(shard: Int, index: Int) -> Id {
  u32((index / 64 * shard_count + shard) * 64 + index % 64)
}

// One of the lists in a shard: twice its object's index there, plus its side.
pub type ListNumber = u32

pub inline fn list_number(id: Id, side: Side) -> ListNumber { index_of(id) * 2 + u32(side) }

// How far ahead a loop over many lists asks for memory.
const lookahead = 32

pub const usual_capacity = 256

pub type Shard {
  pub readonly packing: Packing = Packing(0, 0),
  blocks: List<Block> = [],
  // A copy of each object's first holder, or its own id if it has none. That's usually all that an
  // inward wave needs, and it can read these in order.
  first_holders: List<Id> = [],
  // The indexes whose blocks have ever had more than `usual_capacity` slots.
  pub readonly large: BitSet = BitSet(),
  // Every slot belongs to an object's block or to a vacant one.
  bytes: List<u8> = [],
  pub readonly slot_count: Size = 0,
  pub readonly vacant_slots: Size = 0,
  // How many slots there were before compacting, whose memory is still there to be used.
  former_slot_count: Size = 0,
  // The first slots of the vacant blocks, by class.
  vacant: List<List<Size>> = [],
  // Keeps two threads' shards out of the same cache line.
  padding: [u64; 16] = [0; 16],
}

pub fn Shard.new() -> Shard { Shard {} }

// Adds the next of this shard's ids.
pub fn Shard.add(edit self, id: Id) {
  require index_of(id) == @blocks.size

  // A small heap would otherwise spend much of its time growing these.
  if @blocks.is_empty() {
    @blocks.reserve(16)
    @first_holders.reserve(16)
    @bytes.reserve(512)
  }

  @blocks.push(Block())
  @first_holders.push(id)
}

pub inline fn Shard.block(self, id: Id) -> Block { @blocks[index_of(id)] }

// For the 64 ids from this one on, or as many of them as there are.
pub inline fn Shard.first_holders_from(self, first: Id) -> [Id] {
  @first_holders.chunk_up_to(index_of(first) / 64, 64)
}

pub inline fn Shard.end(self, slot: Int) -> End { @packing.load(@bytes, slot * @packing.width) }

pub inline fn Shard.set_end(edit self, slot: Int, end: End) {
  @packing.store(edit @bytes, slot, end)
}

// One list, for reading.
pub type Ends { pub readonly size: Size, bytes: [u8], packing: Packing, first: Int, step: Int }

pub inline fn Shard.ends(self, id: Id, side: Side) -> Ends {
  block = @block(id)
  first = block.slot(side, 0) * @packing.width
  step = (1 - 2 * side) * @packing.width
  Ends { size: block.size(side), bytes: @bytes, packing: @packing, first, step }
}

pub inline fn Ends.end(self, position: Size) -> End {
  @packing.load(@bytes, @first + position * @step)
}

pub inline fn Ends.other(self, position: Size) -> Id {
  @packing.load_other(@bytes, @first + position * @step)
}

// The first position whose other object passes the test.
pub inline fn Ends.find_where(self, test: fn(Id) -> Bool, from: Size = 0) -> Size? {
  var at = @first + from * @step
  for position in from..@size {
    if test(@packing.load_other(@bytes, at)) { return position }
    at += @step
  }

  none
}

// Asks for the cache line that has this position.
pub inline fn Ends.prefetch(self, position: Int) { @bytes.prefetch(@first + position * @step) }

// Asks for a list's first few cache lines, of about 12 ends each. If it has more, the processor
// notices by itself.
pub inline fn Ends.prefetch_start(self, lines: Int) {
  for line in 0..lines { @prefetch(min(12 * line, @size - 1)) }
}

pub inline fn Shard.prefetch_block(self, id: Id) { @blocks.prefetch(index_of(id)) }

// This is one test, since the side alone would be hard to predict.
inline fn is_first_holder(side: Side, position: u32) -> Bool { 2 * Int(position) + side == holders }

// Gives a list one more position, which `put` has to fill before the list is read.
pub inline fn Shard.lengthen(edit self, id: Id, side: Side) -> u32 {
  @blocks[index_of(id)].lengthen(side)
}

// Lengthens each of these lists, and gives it room. Sets each new end's position and slot, and
// returns the largest position.
pub simd fn Shard.lengthen_all(
  edit self,
  lists: [ListNumber],
  others: [Id],
  edit positions: [u32],
  edit slots: [Int],
) -> u32 {
  require lists.size == others.size, lists.size == positions.size, lists.size == slots.size

  // Until their slots are known, `slots` lists the blocks that have just overflowed.
  var largest: u32 = 0, overflowed = 0
  edit blocks = @blocks[..]
  for at, list in lists {
    if at + lookahead < lists.size { blocks.prefetch(lists[at + lookahead] / 2) }

    edit block = blocks[list / 2]
    slots[overflowed] = list / 2
    overflowed += Int(block.filled() == block.capacity())
    position = block.lengthen(list % 2)
    positions[at] = position
    largest = max(largest, position)
  }

  for at, index in slots[..overflowed] {
    if at + 4 < overflowed { @prefetch_slots(@blocks[slots[at + 4]]) }
    @enlarge(index)
  }

  for at, list in lists {
    slots[at] = @blocks[list / 2].slot(list % 2, positions[at])
    if is_first_holder(list % 2, positions[at]) { @first_holders[list / 2] = others[at] }
  }

  largest
}

inline fn Shard.prefetch_slots(self, block: Block) {
  for at in 0..min(block.capacity() * @packing.width, 1024) by 64 {
    @bytes.prefetch(block.start() * @packing.width + at)
  }
}

pub inline fn Shard.write_all(edit self, slots: [Int], end_for: fn(Int) -> End) {
  packing = @packing
  edit bytes = @bytes[..]
  for at, slot in slots {
    if at + lookahead < slots.size { bytes.prefetch(slots[at + lookahead] * packing.width) }
    packing.store(edit bytes, slot, end_for(at))
  }
}

// Fills a position that `lengthen` gave.
pub inline fn Shard.put(edit self, id: Id, side: Side, position: u32, end: End) {
  if @block(id).filled() > @block(id).capacity() { @enlarge(index_of(id)) }
  @set_end(@block(id).slot(side, position), end)
  if is_first_holder(side, position) { @first_holders[index_of(id)] = end.other }
}

// Removes an end, and fills the gap with the list's last one, which it returns. If that has moved,
// its twin has to be told.
pub inline fn Shard.swap_remove(edit self, id: Id, side: Side, position: u32) -> End {
  @blocks[index_of(id)].shorten(side)
  block = @block(id)
  last = @end(block.slot(side, block.size(side)))
  @set_end(block.slot(side, position), last)
  if is_first_holder(side, position) {
    @first_holders[index_of(id)] = if block.size(side) == 0 { id } else { last.other }
  }

  last
}

// Empties both of an object's lists, and gives up its block.
pub fn Shard.clear(edit self, id: Id) {
  @vacate(replace(edit @blocks[index_of(id)], Block()))
  @first_holders[index_of(id)] = id
}

// Moves an object's lists to a block that has room for them.
fn Shard.enlarge(edit self, index: Int) {
  small = @blocks[index]
  var large = small
  class = class_for(max(max(small.filled() + small.filled() / 8, 4), small.capacity() * 4 / 3))
  large.move_to(@allocate(class), class)

  // The sizes count positions that aren't filled yet, so this may copy some slots for nothing.
  low = min(small.size(targets), small.capacity())
  high = min(small.size(holders), small.capacity())
  @copy_slots(small.start(), large.start(), low)
  @copy_slots(
    small.start() + small.capacity() - high,
    large.start() + large.capacity() - high,
    high,
  )

  @blocks[index] = large
  if large.capacity() > usual_capacity { @large.add(index) }
  @vacate(small)
}

inline fn Shard.copy_slots(edit self, from: Int, to: Int, count: Int) {
  width = @packing.width
  if count > 0 and from != to { @bytes.copy_items(from * width, to * width, count * width) }
}

// Returns the first slot of a block that no object has.
fn Shard.allocate(edit self, class: Class) -> Size {
  if edit @vacant.get(class) is some(starts) and starts.pop() is some(start) {
    @vacant_slots -= capacity_of(class)
    return start
  }

  @slot_count += capacity_of(class)
  @bytes.grow_to(@slot_count * @packing.width + packing.margin, 0)
  @slot_count - capacity_of(class)
}

fn Shard.vacate(edit self, block: Block) {
  if block.capacity() == 0 { return }

  @vacant.grow_to(Int(block.class()) + 1, [])
  @vacant[block.class()].push(block.start())
  @vacant_slots += block.capacity()
}

// Whether any more slots would take more memory than the shard has already.
pub fn Shard.is_full(self) -> Bool { @slot_count >= @former_slot_count }

// Slides the blocks together, so that the vacant ones' room can be used for any class.
pub simd fn Shard.compact(edit self) {
  if @vacant_slots == 0 { return }

  var vacant_pairs = BitSet()
  for class, starts in @vacant.take() {
    for start in starts {
      _ = vacant_pairs.add_range(start / 2, (start + capacity_of(u8(class))) / 2)
    }
  }

  gaps = Gaps(vacant_pairs, @slot_count)
  gaps.each_run(@slot_count, (start, end) => @copy_slots(start, gaps.closed(start), end - start))
  for edit block in @blocks { block.move_to(gaps.closed(block.start()), block.class()) }
  @former_slot_count = max(@former_slot_count, @slot_count)
  @slot_count -= replace(edit @vacant_slots, 0)

  // New slots have to start as zeros, since `repack` reads even those that were never filled.
  @bytes.truncate(@slot_count * @packing.width)
  @bytes.grow_by(packing.margin, 0)
}

// Gives back the memory that's beyond the last slot.
pub fn Shard.shrink(edit self) {
  @bytes.shrink_to_fit()
  @former_slot_count = 0
}

// Rewrites every slot in place, in a packing that's at least as wide and fits all that's been
// stored.
pub simd fn Shard.repack(edit self, wider: Packing) {
  require wider.width >= @packing.width

  narrower = replace(edit @packing, wider)
  if @slot_count == 0 { return }

  @bytes.grow_to(@slot_count * wider.width + packing.margin, 0)
  edit bytes = @bytes[..]

  // Each end is read a step early, since a load that overlaps the last store would have to wait.
  var end = narrower.load(bytes, (@slot_count - 1) * narrower.width)
  for slot in reverse 1..@slot_count {
    before = narrower.load(bytes, (slot - 1) * narrower.width)
    wider.store(edit bytes, slot, replace(edit end, before))
  }

  wider.store(edit bytes, 0, end)
}
