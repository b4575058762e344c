// The lists of a quarter of the objects, in one run of bytes. A thread can edit a shard by itself.
import hint
import ./block { Block, Class, Side, capacity_of, class_for, holders, targets }
import ./packing { End, Id, Packing }

pub const shard_count = 4

// Ids are dealt to the shards 64 at a time.
pub inline fn shard_of(id: Id) -> Int { Int((id >> 6) % shard_count) }

inline fn index_of(id: Id) -> Int { (Int(id >> 6) / shard_count * 64) | Int(id % 64) }

pub type Shard {
  pub readonly packing: Packing = Packing(0, 0),
  blocks: List<Block> = [],
  // Every slot belongs to an object's block or to a vacant one.
  bytes: List<u8> = [],
  slot_count: Size = 0,
  // The first slots of the vacant blocks, by class.
  vacant: List<List<Size>> = [],
  // Keeps two threads' shards out of the same cache line.
  padding: [u64; 16] = [0; 16],
}

pub fn Shard.new() -> Shard { Shard {} }

// Makes room for an id of this shard's, and for those below it.
pub fn Shard.include(edit self, id: Id) { @blocks.grow_to(index_of(id) + 1, Block()) }

pub inline fn Shard.block(self, id: Id) -> Block { @blocks[index_of(id)] }

pub inline fn Shard.end(self, slot: Int) -> End { @packing.load(@bytes, slot * @packing.width) }

pub inline fn Shard.set_end(edit self, slot: Int, end: End) {
  @packing.store(edit @bytes, slot * @packing.width, end)
}

// One list, for reading.
pub type Ends { pub readonly size: Size, bytes: [u8], packing: Packing, first: Int, step: Int }

pub inline fn Shard.ends(self, id: Id, side: Side) -> Ends {
  block = @block(id)
  first = block.slot(side, 0) * @packing.width
  step = (1 - 2 * side) * @packing.width
  Ends { size: block.size(side), bytes: @bytes, packing: @packing, first, step }
}

pub inline fn Ends.end(self, position: Size) -> End {
  @packing.load(@bytes, @first + position * @step)
}

pub inline fn Ends.other(self, position: Size) -> Id {
  @packing.load_other(@bytes, @first + position * @step)
}

// The first position whose other object passes the test.
pub inline fn Ends.find_where(self, test: fn(Id) -> Bool) -> Size? {
  var at = @first
  for position in 0..@size {
    if test(@packing.load_other(@bytes, at)) { return position }
    at += @step
  }

  none
}

// Asks for the cache line that has this position.
pub inline fn Ends.prefetch(self, position: Int) { @bytes.prefetch(@first + position * @step) }

// Asks for a list's first few cache lines. If it has more, the processor notices by itself.
pub inline fn Ends.prefetch_start(self) {
  for position in [0, 12, 24, 36] { @prefetch(min(position, @size - 1)) }
}

pub inline fn Shard.prefetch_block(self, id: Id) { @blocks.prefetch(index_of(id)) }

// Gives a list one more position, which `put` has to fill before the list is read.
pub inline fn Shard.lengthen(edit self, id: Id, side: Side) -> u32 {
  @blocks[index_of(id)].lengthen(side)
}

// Fills a position that `lengthen` gave.
pub inline fn Shard.put(edit self, id: Id, side: Side, position: u32, end: End) {
  if @block(id).filled() > @block(id).capacity() { @enlarge(id) }
  @set_end(@block(id).slot(side, position), end)
}

// Removes an end, and fills the gap with the list's last one, which it returns. If that has moved,
// its twin has to be told.
pub inline fn Shard.swap_remove(edit self, id: Id, side: Side, position: u32) -> End {
  @blocks[index_of(id)].shorten(side)
  block = @block(id)
  last = @end(block.slot(side, block.size(side)))
  @set_end(block.slot(side, position), last)
  last
}

// Empties both of an object's lists, and gives up its block.
pub fn Shard.clear(edit self, id: Id) { @vacate(replace(edit @blocks[index_of(id)], Block())) }

// Moves an object's lists to a block that has room for them.
fn Shard.enlarge(edit self, id: Id) {
  hint.no_inline()
  small = @block(id)
  var large = small
  class = class_for(max(small.filled() + small.filled() / 8, small.capacity() * 3 / 2))
  large.move_to(@allocate(class), class)

  // The sizes count positions that aren't filled yet, so this may copy some slots for nothing.
  low = min(small.size(targets), small.capacity())
  high = min(small.size(holders), small.capacity())
  @copy_slots(small.start(), large.start(), low)
  @copy_slots(
    small.start() + small.capacity() - high,
    large.start() + large.capacity() - high,
    high,
  )

  @blocks[index_of(id)] = large
  @vacate(small)
}

inline fn Shard.copy_slots(edit self, from: Int, to: Int, count: Int) {
  width = @packing.width
  if count > 0 { @bytes.copy_items(from * width, to * width, count * width) }
}

// Returns the first slot of a block that no object has.
fn Shard.allocate(edit self, class: Class) -> Size {
  if edit @vacant.get(class) is some(starts) and starts.pop() is some(start) { return start }

  @slot_count += capacity_of(class)
  @bytes.grow_to(@slot_count * @packing.width + packing.margin, 0)
  @slot_count - capacity_of(class)
}

fn Shard.vacate(edit self, block: Block) {
  if block.capacity() == 0 { return }

  @vacant.grow_to(Int(block.class()) + 1, [])
  @vacant[block.class()].push(block.start())
}

// Rewrites every slot in place, in a packing that's at least as wide and fits all that's been
// stored.
pub fn Shard.repack(edit self, wider: Packing) {
  require wider.width >= @packing.width

  narrower = replace(edit @packing, wider)
  if @slot_count == 0 { return }

  @bytes.grow_to(@slot_count * wider.width + packing.margin, 0)
  edit bytes = @bytes[..]
  for slot in reverse 0..@slot_count {
    wider.store(edit bytes, slot * wider.width, narrower.load(bytes, slot * narrower.width))
  }
}
