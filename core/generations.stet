// A counter for each slot. Every use of a handle reads one, so they're kept small enough to stay in
// the cache: reading one takes a bit while the slot has its first object, and then a byte, until
// the slot has been reused over a hundred times.
import ./packing { Id }

const overflowed: u8 = 255

// A trim keeps any slot whose counter is past this, so that new slots always have half of their
// counters' range left. Otherwise one worn slot could have all later ones retired after one object.
const highest_floor: u32 = 1 << 31

type Floor = u32 where it % 2 == 0 and it <= highest_floor

pub type Generations {
  // Has a bit for each slot, which is set unless its counter is 1.
  is_other: List<u64> = [],
  // A 1, and then each slot's counter.
  small: List<u8> = [1],
  // Has the counters whose bytes are `overflowed`.
  large: List<u32> = [],
  // Stands for the counters of all the slots that were trimmed, and is as high as any of them. New
  // slots start here, or their objects would get the handles of freed ones.
  floor: Floor = 0,
} where small.size >= 1, is_other.size == (small.size + 62) / 64
  claim @small[0] == 1
  claim every at in 1..@small.size { @small[at] < overflowed or at <= @large.size }
  claim every id in 0..64 * @is_other.size {
    has_bit(@is_other[id / 64], id % 64) == (@small.get(id + 1) != 1)
  }

// A slot's counter, or the one that it would start with if there's no such slot.
pub spec fn Generations.at(self, id: Id) -> u32 {
  if id >= @size() { return @floor }

  if @small[id + 1] < overflowed { @small[id + 1] } else { @large.get(id) else 0 }
}

pub fn Generations.new() -> Generations { Generations {} }

pub inline fn Generations.size(self) -> Size { @small.size - 1 }

// This multiplies where it could branch, since a heap may mix the two kinds of slot at random.
pub inline fn Generations.of(self, id: Id) -> u32 {
  require id < @size()
  claim result == @at(id)
  claim never panics

  small = @small[(Int(id) + 1) * Int((@is_other[id / 64] >> (id % 64)) & 1)]
  if small < overflowed { small } else { @large[id] }
}

pub fn Generations.add_slot(edit self) {
  claim @size() == (old self).size() + 1 and every id: Id { @at(id) == (old self).at(id) }

  if @size() % 64 == 0 { @is_other.push(u64.max_value()) }
  @small.push(0)
  if @floor > 0 { @set(u32(@size() - 1), @floor) }
}

pub inline fn Generations.set(edit self, id: Id, generation: u32) {
  require id < @size()
  claim @size() == (old self).size()
  claim every other: Id {
    @at(other) == if other == id { generation } else { (old self).at(other) }
  }

  bit = u64(1) << (id % 64)
  @is_other[id / 64] = if generation == 1 {
    @is_other[id / 64] & ~bit
  } else {
    @is_other[id / 64] | bit
  }

  if generation < overflowed {
    @small[Int(id) + 1] = u8(generation)
  } else {
    @small[Int(id) + 1] = overflowed
    @large.grow_to(Int(id) + 1, 0)
    @large[id] = generation
  }
}

// Removes slots from the end, for as long as their counters are even and not too high.
pub fn Generations.trim(edit self) {
  claim @size() <= (old self).size() and every id: Id {
    was = (old self).at(id)
    if id < @size() { @at(id) == was } else { was % 2 == 0 and @at(id) % 2 == 0 and @at(id) >= was }
  }

  claim @size() == 0 or @at(u32(@size() - 1)) % 2 == 1 or @at(u32(@size() - 1)) > 1 << 31

  var size = @size(), floor = @floor
  while size > 0 and Floor.of(@of(u32(size - 1))) is some(counter) {
    invariant 0 <= size <= @size()
      and every id: Id { id < size or (@at(id) % 2 == 0 and @at(id) <= floor) }

    floor = max(floor, counter)
    size -= 1
  }

  @floor = floor
  @small.truncate(size + 1)
  @is_other.truncate(size.ceil_div(64))
  @large.truncate(@small.find_last(overflowed) else 0)
  @small.shrink_to_fit()
  @is_other.shrink_to_fit()
  @large.shrink_to_fit()
}
