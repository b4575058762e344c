// The lists of a quarter of the objects, in one run of bytes. A thread can edit a shard by itself.
import bitset { BitSet }
import ./block { Block, Class, Side, capacity_of, class_for, holders, targets }
import ./gaps { Gaps, Vacancies, closing_keeps_order }
import ./packing { End, Id, Packing, Cell, only_own_bytes_matter }
import ./prefetch { ends_per_line }

part proofs/shard

pub const shard_count = 4
pub type ShardNumber = Int where 0 <= it < shard_count

// Ids are dealt to the shards 64 at a time.
pub inline fn shard_of(id: Id) -> ShardNumber { Int((id >> 6) % shard_count) }

// An id's position among those of its shard.
pub inline fn index_of(id: Id) -> u32 { id / (64 * shard_count) * 64 + id % 64 }

pub fn id_at(shard: ShardNumber, index: Size) -> Id {
  u32((index / 64 * shard_count + shard) * 64 + index % 64)
}

// How many of the ids below this are a shard's.
pub fn share_of(shard: ShardNumber, id_count: Size) -> Size {
  claim every id: Id {
    shard_of(id) != shard or (index_of(id) < result) == (id < id_count)
  }

  round = 64 * shard_count
  id_count / round * 64 + (id_count % round - 64 * shard).clamp(0, 64)
}

// One of the lists in a shard: twice its object's index there, plus its side.
pub type ListNumber = u32

pub inline fn list_number(id: Id, side: Side) -> ListNumber { index_of(id) * 2 + u32(side) }

// How many ends early the loops that store a batch ask for memory.
const batch_lookahead = 32

pub const usual_capacity = 256

pub type Shard {
  pub readonly number: ShardNumber,
  pub readonly packing: Packing = Packing(0, 0),
  blocks: List<Block> = [],
  // A copy of each object's first holder, or its own id if it has none. That's usually all that an
  // inward wave needs, and it can read these in order.
  first_holders: List<Id> = [],
  // The indexes whose blocks have had more than `usual_capacity` cells, since any trim.
  pub readonly large: BitSet = BitSet(),
  // Every cell belongs to an object's block or to a vacant one.
  bytes: List<u8> = [],
  pub readonly cell_count: Size = 0,
  pub readonly vacant_cells: Size = 0,
  // How many cells there were before compacting, whose memory is still there to be used.
  former_cell_count: Size = 0,
  // The first cells of the vacant blocks, by class.
  vacant: List<List<Size>> = [],
  // Keeps two threads' shards out of the same cache line.
  padding: [u64; 16] = [0; 16],
} where first_holders.size == blocks.size, vacant.size <= 256

pub spec fn Shard.id_count(self) -> Int { @blocks.size }

// The size of a list. An index that's out of range has empty lists.
pub spec fn Shard.size_at(self, index: Int, side: Side) -> Int {
  if 0 <= index < @blocks.size { @blocks[index].size(side) } else { 0 }
}

pub spec fn Shard.capacity_at(self, index: Int) -> Int {
  if 0 <= index < @blocks.size { @blocks[index].capacity() } else { 0 }
}

pub spec fn Shard.cell_at(self, index: Int, side: Side, position: Int) -> Int {
  if 0 <= index < @blocks.size { @blocks[index].cell_at(side, position) } else { -1 }
}

// The end at a position of a list, or whatever its block has there if the list is shorter.
pub spec fn Shard.end_at(self, index: Int, side: Side, position: Int) -> End {
  @end_in(@cell_at(index, side, position))
}

pub spec fn Shard.first_holder_at(self, index: Int) -> Id {
  if 0 <= index < @blocks.size { @first_holders[index] } else { 0 }
}

pub spec fn Shard.owns(self, id: Id) -> Bool { shard_of(id) == @number }

// Each list has cells of its own, and the copies of the first holders are right.
pub spec fn Shard.is_sound(self) -> Bool {
  @is_laid_out() and @has_room_for_lists() and @knows_first_holders()
}

pub spec fn Shard.has_room_for_lists(self) -> Bool {
  every index in 0..@id_count() {
    @size_at(index, targets) + @size_at(index, holders) <= @capacity_at(index)
  }
}

pub spec fn Shard.knows_first_holders(self) -> Bool {
  every index in 0..@id_count() {
    first = @first_holder_at(index)
    if @size_at(index, holders) > 0 {
      first == @end_at(index, holders, 0).other
    } else {
      @owns(first) and index_of(first) == index
    }
  }
}

pub spec fn Shard.has_sizes_of(self, other: Shard) -> Bool {
  every index: Int {
    every side: Side { @size_at(index, side) == other.size_at(index, side) }
  }
}

// Whether each of the other's lists is the start of this one's.
pub spec fn Shard.has_ends_of(self, other: Shard) -> Bool {
  every index: Int {
    every side: Side {
      every position in 0..other.size_at(index, side) {
        @end_at(index, side, position) == other.end_at(index, side, position)
      }
    }
  }
}

pub fn Shard.new(number: ShardNumber) -> Shard {
  claim result.is_sound() and result.number == number and result.id_count() == 0

  Shard { number }
}

// Adds the next of this shard's ids.
internal fn Shard.add(edit self, id: Id) {
  require index_of(id) == @blocks.size
  proved require @is_sound() and @owns(id)
  claim @is_sound() and @has_sizes_of(old self) and @has_ends_of(old self)
  claim @id_count() == (old self).id_count() + 1

  // A small heap would otherwise spend much of its time growing these.
  if @blocks.is_empty() {
    @blocks.reserve(16)
    @first_holders.reserve(16)
    @bytes.reserve(512)
  }

  @blocks.push(Block())
  @first_holders.push(id)
}

pub inline fn Shard.block(self, id: Id) -> Block {
  claim result.capacity() == @capacity_at(index_of(id))
  claim every side: Side { result.size(side) == @size_at(index_of(id), side) }

  @blocks[index_of(id)]
}

// For the 64 ids from this one on, or as many of them as there are.
pub inline fn Shard.first_holders_from(self, first: Id) -> [Id] {
  spec start = index_of(first) / 64 * 64
  claim result.size <= 64 and every at, holder in result {
    start + at < @id_count() and holder == @first_holder_at(start + at)
  }

  @first_holders.chunk_up_to(index_of(first) / 64, 64)
}

// Reads any position of an object's block, even one that's past the end of its list.
pub inline fn Shard.end(self, id: Id, side: Side, position: Size) -> End {
  claim result == @end_at(index_of(id), side, position)

  @packing.end(@bytes, @block(id).cell(side, position))
}

// Writes at any position of an object's block, even one that's past the end of its list.
internal inline fn Shard.set_end(edit self, id: Id, side: Side, position: Size, end: End) {
  spec at = index_of(id)
  proved require @is_laid_out() and position < @capacity_at(at)
  claim @is_laid_out()
  claim every index: Int {
    every list_side: Side {
      every other in 0..@capacity_at(index) {
        is_same_cell = other
          == if list_side == side { position } else { @capacity_at(at) - 1 - position }
        @end_at(index, list_side, other)
          == if index == at and is_same_cell {
            end
          } else {
            (old self).end_at(index, list_side, other)
          }
      }
    }
  }

  @write(@block(id).cell(side, position), end)
}

// Replaces an end with one that has the same other object.
internal inline fn Shard.set_twin(edit self, id: Id, side: Side, position: u32, end: End) {
  spec at = index_of(id)
  proved require @is_sound()
    and position < @size_at(at, side)
    and @end_at(at, side, position).other == end.other
  claim @is_sound() and @id_count() == (old self).id_count() and @has_sizes_of(old self)
  claim every index: Int {
    every list_side: Side {
      every other in 0..@size_at(index, list_side) {
        is_replaced = index == at and list_side == side and other == position
        @end_at(index, list_side, other)
          == if is_replaced { end } else { (old self).end_at(index, list_side, other) }
      }
    }
  }

  @set_end(id, side, position, end)
}

inline fn Shard.write(edit self, cell: Cell, end: End) {
  proved require @has_bytes() and 0 <= cell < @cell_count
  claim @bytes.size == old @bytes.size
  claim every other in 0..@cell_count {
    @end_in(other) == if other == cell { end } else { (old self).end_in(other) }
  }

  @packing.store(edit @bytes, cell, end)
}

type Offset = Int where -(1 << 60) <= it <= 1 << 60
type Step = Int where -8 <= it <= 8

// One list, for reading.
pub type Ends {
  pub readonly size: Size,
  bytes: [u8],
  packing: Packing,
  first: Offset,
  step: Step,
  first_cell: ProofOnly<Int>,
  side: ProofOnly<Side>,
}
  claim @first == @first_cell * @packing.width and @step == (1 - 2 * @side) * @packing.width

spec fn Ends.cell_at(self, position: Int) -> Int {
  if @side == targets { @first_cell + position } else { @first_cell - position }
}

pub spec fn Ends.end_at(self, position: Int) -> End { @packing.end_in(@bytes, @cell_at(position)) }

pub spec fn Ends.others(self) -> [Id] {
  opaque

  claim result.size == @size
    and every position, other in result { other == @end_at(position).other }

  range_list(0, @size).map(position => @end_at(position).other)
}

// Whether each of its ends has the eight bytes that it's read as.
pub spec fn Ends.is_whole(self) -> Bool {
  every position in 0..@size {
    0 <= @cell_at(position) and @cell_at(position) * @packing.width + 8 <= @bytes.size
  }
}

pub inline fn Shard.ends(self, id: Id, side: Side) -> Ends {
  claim result.size == @size_at(index_of(id), side)
  claim every position: Int {
    result.end_at(position) == @end_at(index_of(id), side, position)
  }

  claim if @is_sound() { result.is_whole() }

  block = @block(id)
  first = block.cell(side, 0) * @packing.width
  step = (1 - 2 * side) * @packing.width
  first_cell: ProofOnly<Int> = proof_only(block.cell_at(side, 0))
  Ends {
    size: block.size(side),
    bytes: @bytes,
    packing: @packing,
    first,
    step,
    first_cell,
    side: proof_only(side),
  }
}

pub inline fn Ends.end(self, position: Size) -> End {
  claim result == @end_at(position)

  @packing.load(@bytes, @first + position * @step)
}

pub inline fn Ends.other(self, position: Size) -> Id {
  claim if @is_whole() and position < @size { result == @end_at(position).other }

  @packing.load_other(@bytes, @first + position * @step)
}

// The first position whose other object passes the test.
pub inline fn Ends.find_where(self, test: fn(Id) -> Bool, from: Size = 0) -> Size? {
  claim if result is some(found) { from <= found < @size }
  claim if @is_whole() and result is some(found) { test(@end_at(found).other) }
  claim if @is_whole() {
    every position in from..(result else @size) { not test(@end_at(position).other) }
  }

  for position in from..@size {
    invariant if @is_whole() {
      every earlier in from..position { not test(@end_at(earlier).other) }
    }

    if test(@other(position)) { return position }
  }

  none
}

// Asks for the cache line that has this position.
pub inline fn Ends.prefetch(self, position: Cell) { @bytes.prefetch(@first + position * @step) }

// Asks for a list's first few cache lines. If it has more, the processor notices by itself.
pub inline fn Ends.prefetch_start(self, lines: u8) {
  for line in 0..Int(lines) { @prefetch(min(ends_per_line * line, @size - 1)) }
}

pub inline fn Shard.prefetch_block(self, id: Id) { @blocks.prefetch(index_of(id)) }

// This is one test, since the side alone would be hard to predict.
inline fn is_first_holder(side: Side, position: u32) -> Bool { 2 * Int(position) + side == holders }

// The position that the end for `lists[at]` gets, when each of those lists is given one more.
pub spec fn Shard.position_for(self, lists: [ListNumber], at: Int) -> Int {
  if 0 <= at < lists.size {
    @size_at(lists[at] / 2, lists[at] % 2) + count_in(lists, lists[at], at)
  } else {
    0
  }
}

// How many times a list is named below `limit`.
pub spec fn count_in(lists: [ListNumber], list: Int, limit: Int) -> Int {
  claim 0 <= result <= max(limit, 0)

  if limit <= 0 {
    0
  } else {
    count_in(lists, list, limit - 1) + Int(limit <= lists.size and lists[limit - 1] == list)
  }
}

// Whether each of these lists has one more position than before, and still has its old ends.
pub spec fn Shard.is_lengthened(self, before: Shard, lists: [ListNumber]) -> Bool {
  @number == before.number
    and @id_count() == before.id_count()
    and @has_ends_of(before)
    and (every list in lists { list / 2 < @id_count() })
    and every index: Int {
      every side: Side {
        @size_at(index, side)
          == before.size_at(index, side) + count_in(lists, 2 * index + side, lists.size)
      }
    }
}

// Whether all that's left is to write ends for these others in these cells.
pub spec fn Shard.is_ready(
  self,
  before: Shard,
  lists: [ListNumber],
  others: [Id],
  cells: [Int],
) -> Bool {
  opaque
  before.is_sound()
    and @is_laid_out()
    and @has_room_for_lists()
    and @is_lengthened(before, lists)
    and others.size == lists.size
    and cells.size == lists.size
    and @has_noted(before, lists, others, cells, lists.size)
}

// Lengthens each of these lists, and gives it room. Sets each new end's position and cell, and
// returns the largest position.
internal simd fn Shard.lengthen_all(
  edit self,
  lists: [ListNumber],
  others: [Id],
  edit positions: [u32],
  edit cells: [Cell],
) -> u32 {
  spec before = old self
  require lists.size == others.size, lists.size == positions.size, lists.size == cells.size
  proved require @is_sound()
  claim @is_ready(before, lists, others, cells)
  claim every at, position in positions { position == before.position_for(lists, at) }

  // Until their cells are known, `cells` lists the blocks that have just overflowed.
  (largest, overflowed) = lengthen_blocks(edit @blocks, lists, edit positions, edit cells)
  prove every index: Int {
    every side: Side {
      0 <= index < @id_count() or count_in(lists, 2 * index + side, lists.size) == 0
    }
  } by {
    unnamed_list_has_no_count(lists, 2 * index + side, lists.size)
  }

  prove @is_laid_out() and @is_lengthened(before, lists)
  @enlarge_all(cells[..overflowed], proof_only(before))
  prove @is_lengthened(before, lists)

  for at, list in lists {
    invariant @first_holders.size == @blocks.size and @has_noted(before, lists, others, cells, at)

    cells[at] = @blocks[list / 2].cell(list % 2, positions[at])
    if is_first_holder(list % 2, positions[at]) { @first_holders[list / 2] = others[at] }
  }

  largest
}

// Returns the largest position, and how many blocks it has listed as too small.
inline fn lengthen_blocks(
  edit blocks: [Block],
  lists: [ListNumber],
  edit positions: [u32],
  edit too_small: [Cell],
) -> (u32, Size) {
  require lists.size == positions.size, lists.size == too_small.size
  claim result.1 <= lists.size
    and are_lengthened(blocks, old blocks, lists, lists.size, too_small[..result.1])
  claim every at, list in lists {
    list / 2 < blocks.size
      and positions[at] == (old blocks)[list / 2].size(list % 2) + count_in(lists, list, at)
  }

  var largest: u32 = 0, overflowed = 0
  for at, list in lists {
    invariant 0 <= overflowed <= at
      and are_lengthened(blocks, old blocks, lists, at, too_small[..overflowed])
    invariant every done in 0..at {
      lists[done] / 2 < blocks.size
        and positions[done]
          == (old blocks)[lists[done] / 2].size(lists[done] % 2)
            + count_in(lists, lists[done], done)
    }

    if at + batch_lookahead < lists.size { blocks.prefetch(lists[at + batch_lookahead] / 2) }

    edit block = blocks[list / 2]
    too_small[overflowed] = list / 2
    overflowed += Int(block.filled() == block.capacity())
    position = block.lengthen(list % 2)
    positions[at] = position
    largest = max(largest, position)
  }

  (largest, overflowed)
}

// `before` is the shard as it was before its lists were lengthened.
inline fn Shard.enlarge_all(edit self, indexes: [Int], before: ProofOnly<Shard>) {
  proved require @is_laid_out() and @has_ends_of(before) and @is_roomy_but_for(indexes, 0, before)
  claim @is_laid_out() and @has_ends_of(before) and @has_room_for_lists()
  claim @has_sizes_of(old self) and @id_count() == (old self).id_count()

  for at, index in indexes {
    invariant @is_laid_out() and @has_ends_of(before) and @is_roomy_but_for(indexes, at, before)

    if at + 4 < indexes.size { @prefetch_cells(@blocks[indexes[at + 4]]) }
    @enlarge(index)
  }
}

inline fn Shard.prefetch_cells(self, block: Block) {
  for at in 0..min(block.capacity() * @packing.width, 1024) by 64 {
    @bytes.prefetch(block.start() * @packing.width + at)
  }
}

// Writes the ends that `lengthen_all` made room for, given the shard as it was before that.
internal inline fn Shard.write_all(
  edit self,
  cells: [Cell],
  others: [Id],
  twin_for: fn(Size) -> u32,
  before: ProofOnly<Shard>,
  lists: ProofOnly<[ListNumber]>,
) {
  require cells.size == others.size
  proved require @is_ready(before, lists, others, cells)
  claim @is_sound() and @is_lengthened(before, lists)
  claim every at, list in lists {
    at < others.size
      and @end_at(list / 2, list % 2, before.position_for(lists, at))
        == End { other: others[at], twin: twin_for(at) }
  }

  proof new_cells_are_free(self, before, lists, others, cells)
  packing = @packing
  edit bytes = @bytes[..]
  for at, cell in cells {
    invariant every done in 0..at {
      packing.end_in(bytes, cells[done]) == End { other: others[done], twin: twin_for(done) }
    }

    if at + batch_lookahead < cells.size {
      bytes.prefetch(cells[at + batch_lookahead] * packing.width)
    }

    packing.store(edit bytes, cell, End { other: others[at], twin: twin_for(at) })
  }

  proof writing_makes_sound(old self, self, before, lists, others, cells)
}

// Adds an end to a list.
internal inline fn Shard.push(edit self, id: Id, side: Side, end: End) {
  spec at = index_of(id)
  proved require @is_sound()
  claim @is_sound() and @id_count() == (old self).id_count() and at < @id_count()
  claim every index: Int {
    every list_side: Side {
      @size_at(index, list_side)
        == (old self).size_at(index, list_side) + Int(index == at and list_side == side)
    }
  }

  claim @has_ends_of(old self) and @end_at(at, side, (old self).size_at(at, side)) == end

  position = @blocks[index_of(id)].lengthen(side)
  prove @is_laid_out() and @has_ends_of(old self)
  if @block(id).filled() > @block(id).capacity() { @enlarge(index_of(id)) }
  prove @has_room_for_lists() and @has_ends_of(old self)
  prove @size_at(at, side) == Int(position) + 1
    and position + @size_at(at, 1 - side) < @capacity_at(at)
  @set_end(id, side, position, end)
  prove @has_ends_of(old self) and @end_at(at, side, position) == end
  if is_first_holder(side, position) { @first_holders[index_of(id)] = end.other }
  prove every index in 0..@id_count() {
    (old self).size_at(index, holders) == 0
      or @end_at(index, holders, 0) == (old self).end_at(index, holders, 0)
  }

  prove @knows_first_holders()
}

// Removes an end, and fills the gap with the list's last one, which it returns. If that has moved,
// its twin has to be told.
internal inline fn Shard.swap_remove(edit self, id: Id, side: Side, position: u32) -> End {
  spec at = index_of(id)
  spec before = old self
  proved require @is_sound() and @owns(id) and position < before.size_at(at, side)
  claim @is_sound() and @id_count() == before.id_count()
  claim result == before.end_at(at, side, before.size_at(at, side) - 1)
  claim every index: Int {
    @capacity_at(index) == before.capacity_at(index) and every list_side: Side {
      @size_at(index, list_side)
        == before.size_at(index, list_side) - Int(index == at and list_side == side)
    }
  }

  // The cells that the list has given up are left alone too.
  claim every index: Int {
    every list_side: Side {
      every other in 0..@capacity_at(index) - before.size_at(index, 1 - list_side) {
        is_gap = index == at and list_side == side and other == position
        @end_at(index, list_side, other)
          == if is_gap { result } else { before.end_at(index, list_side, other) }
      }
    }
  }

  @blocks[index_of(id)].shorten(side)
  block = @block(id)
  last = @end(id, side, block.size(side))
  @set_end(id, side, position, last)
  if is_first_holder(side, position) {
    @first_holders[index_of(id)] = if block.size(side) == 0 { id } else { last.other }
  }

  last
}

// Empties both of an object's lists, and gives up its block.
internal fn Shard.clear(edit self, id: Id) {
  proved require @is_sound() and @owns(id)
  claim @is_sound() and @id_count() == (old self).id_count() and (old self).has_ends_of(self)
  claim every index: Int {
    every side: Side {
      @size_at(index, side)
        == if index == index_of(id) { 0 } else { (old self).size_at(index, side) }
    }
  }

  @vacate(replace(edit @blocks[index_of(id)], Block()))
  @first_holders[index_of(id)] = id
}

// Whether the only change is that this object may have another block, with the ends that were in
// its old one.
spec fn Shard.has_moved(self, before: Shard, index: Int) -> Bool {
  @is_laid_out()
    and @has_sizes_of(before)
    and @id_count() == before.id_count()
    and @size_at(index, targets) + @size_at(index, holders) <= @capacity_at(index)
    and (every other: Int {
      other == index or @capacity_at(other) == before.capacity_at(other)
    })
    and every other: Int {
      every side: Side {
        every position in 0..min(@size_at(other, side), before.capacity_at(other)) {
          @end_at(other, side, position) == before.end_at(other, side, position)
        }
      }
    }
}

// Moves an object's lists to a block that has room for them, and for some more.
fn Shard.enlarge(edit self, index: Int) {
  proved require @is_laid_out()
  claim @has_moved(old self, index)

  small = @blocks[index]
  @move_block(index, max(max(small.filled() + small.filled() / 8, 4), small.capacity() * 4 / 3))
}

// Moves an object's lists to the smallest kind of block that has this many cells.
inline fn Shard.move_block(edit self, index: Int, cells: Size) {
  proved require @is_laid_out() and cells >= @size_at(index, targets) + @size_at(index, holders)
  claim @has_moved(old self, index)

  from = @blocks[index]
  var to = from
  class = class_for(cells)
  to.move_to(@allocate(class), class)

  // The sizes count positions that aren't filled yet, so this may copy some cells for nothing.
  low = min(from.size(targets), from.capacity())
  high = min(from.size(holders), from.capacity())
  @copy_cells(from.start(), to.start(), low)
  @copy_cells(from.start() + from.capacity() - high, to.start() + to.capacity() - high, high)

  @blocks[index] = to
  if to.capacity() > usual_capacity { @large.add(index) }
  @vacate(from)
}

inline fn Shard.copy_cells(edit self, from: Int, to: Int, count: Int) {
  proved require @has_bytes()
  proved require count <= 0 or (0 <= min(from, to) and max(from, to) + count <= @cell_count)
  claim @bytes.size == old @bytes.size
  claim every cell in 0..@cell_count {
    @end_in(cell)
      == (old self).end_in(if to <= cell < to + count { cell - to + from } else { cell })
  } by {
    source = if to <= cell < to + count { cell - to + from } else { cell }
    only_own_bytes_matter(@packing, @bytes, cell, old @bytes, source)
  }

  width = @packing.width
  if count > 0 and from != to { @bytes.copy_items(from * width, to * width, count * width) }
}

// Returns the first cell of a block that no object has.
fn Shard.allocate(edit self, class: Class) -> Size {
  proved require @is_laid_out()
  claim @is_laid_out() and @is_spare(result, capacity_of(class)) and @cell_count >= old @cell_count
  claim every cell in 0..old @cell_count { @end_in(cell) == (old self).end_in(cell) }

  if edit @vacant.get(class) is some(starts) and starts.pop() is some(start) {
    @vacant_cells -= capacity_of(class)
    return start
  }

  @cell_count += capacity_of(class)
  @bytes.grow_to(@cell_count * @packing.width + packing.margin, 0)
  @cell_count - capacity_of(class)
}

fn Shard.vacate(edit self, block: Block) {
  proved require @is_laid_out() and @is_spare(block.start(), block.capacity())
  claim @is_laid_out()

  if block.capacity() == 0 { return }

  @vacant.grow_to(Int(block.class()) + 1, [])
  @vacant[block.class()].push(block.start())
  @vacant_cells += block.capacity()
}

// How many cells it has the memory for.
pub fn Shard.room(self) -> Size { max(@cell_count, @former_cell_count) }

// Whether any more cells would take more memory than the shard has already.
pub fn Shard.is_full(self) -> Bool { @cell_count >= @former_cell_count }

// Whether this has just the same lists, wherever it keeps them.
pub spec fn Shard.is_same_as(self, other: Shard) -> Bool {
  @is_sound()
    and @number == other.number
    and @id_count() == other.id_count()
    and @has_sizes_of(other)
    and @has_ends_of(other)
}

// Slides the blocks together, so that the vacant ones' room can be used for any class.
internal simd fn Shard.compact(edit self) {
  spec before = old self
  proved require @is_sound()
  claim @is_same_as(before)

  if @vacant_cells == 0 { return }

  gaps = Gaps(@vacancies())
  @vacant = []
  @slide_cells(gaps)
  spec slid = self
  for edit block in @blocks { block.move_to(gaps.closed(block.start()), block.class()) }

  @former_cell_count = max(@former_cell_count, @cell_count)
  @cell_count = gaps.closed(@cell_count)
  @vacant_cells = 0

  // New cells have to start as zeros, since `repack` reads even those that were never filled.
  @bytes.truncate(@cell_count * @packing.width)
  @bytes.grow_by(packing.margin, 0)
  prove every cell in 0..@cell_count { @end_in(cell) == slid.end_in(cell) } by {
    only_own_bytes_matter(@packing, @bytes, cell, slid.bytes, cell)
  }

  proof compacting_keeps_lists(before, self, gaps.vacancies)
}

fn Shard.vacancies(self) -> Vacancies {
  proved require @is_laid_out()
  claim @has_no_object_in(result)

  var vacancies = Vacancies(@cell_count)
  for class, starts in @vacant {
    invariant @has_no_object_in(vacancies)

    for start in starts { vacancies.add(start, start + capacity_of(u8(class))) }
  }

  vacancies
}

// Copies each run of cells between the gaps to where it ends up.
inline fn Shard.slide_cells(edit self, gaps: Gaps) {
  spec vacancies = gaps.vacancies
  proved require @has_bytes() and @cell_count % 2 == 0
  claim @has_bytes() and @has_slid(old self, vacancies, @cell_count)

  var done: Size = 0
  while done < @cell_count {
    // Cells only move down, so a copy never overwrites one that's still to be copied.
    invariant @has_bytes() and done % 2 == 0 and done <= @cell_count
    invariant every cell in done..@cell_count { @end_in(cell) == (old self).end_in(cell) }
    decreases @cell_count - done

    start = gaps.vacancies.next(done, false, @cell_count)
    end = gaps.vacancies.next(start, true, @cell_count)
    @copy_cells(start, gaps.closed(start), end - start)
    prove every cell in 0..done {
      vacancies.holds(cell) or vacancies.closed(cell) < vacancies.closed(start)
    } by {
      closing_keeps_order(vacancies, cell + 1, start)
    }

    prove every cell in start..end {
      vacancies.closed(cell) == vacancies.closed(start) + cell - start
    }

    done = end
  }
}

// How much spare room a block may keep when its shard shrinks.
pub type Fit = roomy | tight

// A roomy block saves moving its lists again as soon as they grow.
inline fn most_cells(fit: Fit, ends: Size) -> Int {
  match fit {
    :roomy => ends * 3 / 2 + 1
    :tight => capacity_of(class_for(ends))
  }
}

// Gives back the memory that the lists don't need. Each block that's too large for this fit is
// replaced by the smallest that holds its lists.
internal fn Shard.shrink(edit self, fit: Fit) {
  proved require @is_sound()
  claim @is_same_as(old self)

  for index in 0..@blocks.size {
    invariant @is_same_as(old self)

    block = @blocks[index]
    if block.capacity() > most_cells(fit, block.filled()) { @move_block(index, block.filled()) }
  }

  @compact()
  @bytes.shrink_to_fit()
  @former_cell_count = 0
}

// Whether this has only the first `count` objects, with just the same lists.
pub spec fn Shard.is_trimmed(self, before: Shard, count: Int) -> Bool {
  @is_sound()
    and @number == before.number
    and @id_count() == min(before.id_count(), count)
    and before.has_ends_of(self)
    and every index in 0..count {
      every side: Side { @size_at(index, side) == before.size_at(index, side) }
    }
}

// Keeps only the first `count` objects, and gives back all the memory that their lists don't need.
// The packing stays as wide as it was.
internal fn Shard.trim(edit self, count: Size) {
  proved require @is_sound()
  claim @is_trimmed(old self, count)

  @shrink(:tight)
  @truncate(count)

  @large = BitSet()
  for index, block in @blocks {
    if block.capacity() > usual_capacity { @large.add(index) }
  }
}

fn Shard.truncate(edit self, count: Size) {
  proved require @is_sound()
  claim @is_trimmed(old self, count)

  @blocks.truncate(count)
  @first_holders.truncate(count)
  @blocks.shrink_to_fit()
  @first_holders.shrink_to_fit()

  // Compacting leaves these lists alone if they're empty, however long they once were.
  @vacant = []
}

// Whether this has just the same blocks, with the same ends in all of their cells.
pub spec fn Shard.is_repacked(self, before: Shard) -> Bool {
  identical(self, Shard { ..before, packing: @packing, bytes: @bytes })
    and @has_bytes()
    and every cell in 0..@cell_count { @end_in(cell) == before.end_in(cell) }
}

// Rewrites every cell in place, in a packing that's at least as wide and fits all that's been
// stored.
internal simd fn Shard.repack(edit self, wider: Packing) {
  require wider.width >= @packing.width
  proved require @is_laid_out()
  claim @is_repacked(old self)

  narrower = replace(edit @packing, wider)
  if @cell_count == 0 { return }

  @bytes.grow_to(@cell_count * wider.width + packing.margin, 0)

  narrower.widen(wider, edit @bytes, @cell_count)
}
