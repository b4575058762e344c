// Links that have been made, but whose ends aren't in the shards' lists yet.
//
// Storing one link mostly waits for memory. Storing thousands together lets those waits overlap,
// and lets each shard's thread store its own ends. Meanwhile a reader finds them here, by a hash
// table.
import masks
import parallel
import ./block { Side, holders, targets }
import ./packing { End, Id }
import ./shard { ListNumber, Shard, list_number, shard_count, shard_of }

// The most links that a batch can hold, since its ends are numbered by u16s.
pub const max_capacity = 1 << 14
pub type Capacity = Int where 1 <= it <= max_capacity

const no_end: u16 = 0xffff
const bucket_bits = 14

pub type Batch {
  // Each link's holder and then its target. So end e is on side e % 2, and its twin is end e ^ 1.
  owners: List<Id> = [],
  // Chains of the ends whose lists have the same hash, each from the newest back.
  newest: List<u16> = [],
  earlier: List<u16> = [],
  end_count: Size = 0,
  // Scratch space, one for each shard.
  shares: List<Share> = [],
  // A box for each pair of shards, in which the first tells the second its ends' positions.
  mail: List<u32> = [],
}

// A shard's ends of a batch, oldest first.
type Share {
  size: Size = 0,
  lists: List<ListNumber>,
  others: List<Id>,
  positions: List<u32>,
  slots: List<Int>,
  // Where each end's twin will leave its position, in the mail.
  inboxes: List<u32>,
  largest_position: u32 = 0,
  // Keeps two threads' shares out of the same cache line.
  padding: [u64; 16] = [0; 16],
}

fn Share.new(room: Size) -> Share {
  zeros = List.filled(room, u32(0))
  Share {
    lists: zeros,
    others: zeros,
    positions: zeros,
    slots: List.filled(room, 0),
    inboxes: zeros,
  }
}

// A batch that has no room, and takes no memory.
pub fn Batch.unused() -> Batch { Batch {} }

pub fn Batch.new(capacity: Capacity) -> Batch {
  Batch {
    owners: List.filled((2 * capacity).round_up(64), 0),
    newest: List.filled(1 << bucket_bits, no_end),
    earlier: List.filled(2 * capacity, no_end),
    shares: List.filled_by(shard_count, _ => Share(2 * capacity)),
    mail: List.filled(shard_count * shard_count * (2 * capacity + 80), 0),
  }
}

pub inline fn Batch.size(self) -> Size { @end_count / 2 }

pub inline fn Batch.is_empty(self) -> Bool { @end_count == 0 }

pub inline fn Batch.has_room(self) -> Bool { @end_count < @earlier.size }

// The hash keeps an object's two lists side by side.
inline fn bucket_of(id: Id, side: Side) -> Int {
  Int((id *% 0x9e37_79b1) >> (32 - bucket_bits)) ^ side
}

pub inline fn Batch.add(edit self, holder: Id, target: Id) {
  end = @end_count
  @owners[end] = holder
  @owners[end + 1] = target
  @earlier[end] = replace(edit @newest[bucket_of(holder, targets)], u16(end))
  @earlier[end + 1] = replace(edit @newest[bucket_of(target, holders)], u16(end + 1))
  @end_count = end + 2
}

// The objects that these links add to a list, in order.
pub inline fn Batch.others(self, id: Id, side: Side) -> List<Id> {
  var others = List<Id>()
  @each_from_newest(id, side, other => others.push(other))
  others.reverse()
  others
}

pub inline fn Batch.count(self, id: Id, side: Side) -> Size {
  var count = 0
  @each_from_newest(id, side, _ => { count += 1 })
  count
}

pub inline fn Batch.mentions(self, id: Id) -> Bool {
  not @is_empty() and @count(id, targets) + @count(id, holders) > 0
}

inline fn Batch.each_from_newest(self, id: Id, side: Side, visit: fn(Id)) {
  if @is_empty() { return }

  var end = @newest[bucket_of(id, side)]
  while end != no_end {
    if @owners[end] == id { visit(@owners[end ^ 1]) }
    end = @earlier[end]
  }
}

// The holder and the target of a link, counting from the oldest.
pub fn Batch.link(self, number: Size) -> (Id, Id) { (@owners[2 * number], @owners[2 * number + 1]) }

pub fn Batch.clear(edit self) {
  if @end_count > @newest.size / 32 {
    @newest.fill(no_end)
  } else {
    for end, owner in @owners[..@end_count] { @newest[bucket_of(owner, end % 2)] = no_end }
  }

  @end_count = 0
}

// The first half of storing a batch: makes room for each end, and returns the largest position.
pub fn Batch.place_ends(edit self, edit shards: [Shard]) -> u32 {
  owners = @owners[..]
  end_count = @end_count
  box_size = @mail.size / (shard_count * shard_count)
  edit shares = @shares[..]
  edit mail = @mail[..]
  parallel.each_index(shard_count, number => {
    edit share = shares[number]
    size = select_ends(owners, end_count, number, edit share.lists, edit share.others)
    share.size = size
    share.largest_position = shards[number].lengthen_all(
      share.lists[..size],
      share.others[..size],
      edit share.positions[..size],
      edit share.slots[..size],
    )

    edit outboxes = mail.chunk(number, shard_count * box_size)
    post(
      share.others[..size],
      share.positions[..size],
      number,
      edit outboxes,
      edit share.inboxes[..size],
    )
  })

  shares.map(share => share.largest_position).max() else 0
}

// Picks out a shard's ends, and returns how many it has.
simd fn select_ends(
  owners: [Id],
  end_count: Size,
  shard: Int,
  edit lists: [ListNumber],
  edit others: [Id],
) -> Size {
  require lists.size == others.size

  var size = 0
  for first in 0..end_count by 64 {
    owners.prefetch(first + 256)
    owners.prefetch(first + 272)
    owners.prefetch(first + 288)
    owners.prefetch(first + 304)
    group = owners[first..first + 64]
    wanted = u32(shard)
    var mask = masks.bitmask_x64(at => u32(shard_of(group[at])) == wanted)
    if end_count - first < 64 { mask &= (u64(1) << (end_count - first)) - 1 }
    while mask != 0 {
      at = masks.first_set_bit(mask)
      lists[size] = list_number(group[at], at % 2)
      others[size] = group[at ^ 1]
      size += 1
      mask = masks.clear_first_set_bit(mask)
    }
  }

  size
}

// Sends each end's position to the shard that has its twin, and notes where the reply will be.
//
// Two shards list the links between them in the same order, so the nth message one way answers the
// nth the other way. A link within one shard sends two messages, which end up side by side.
simd fn post(others: [Id], positions: [u32], from: Int, edit outboxes: [u32], edit inboxes: [u32]) {
  require others.size == positions.size, others.size == inboxes.size, 0 <= from < shard_count

  box_size = u32(outboxes.size / shard_count)
  var sent: u64 = 0  // 16 bits for each shard, which keeps the counts in a register.
  for at, other in others {
    to = shard_of(other)
    count = Int(u16.wrap(sent >> (16 * to)))
    sent += u64(1) << (16 * to)
    outboxes[to * box_size + count] = positions[at]
    inboxes[at] = u32((to * shard_count + from) * box_size + (count ^ Int(to == from)))
  }
}

// The second half: writes each end, now that its twin's position is known.
pub fn Batch.write_ends(self, edit shards: [Shard]) {
  parallel.each_index(shard_count, number => @shares[number].write(@mail, edit shards[number]))
}

simd fn Share.write(self, mail: [u32], edit shard: Shard) {
  (others, inboxes) = (@others[..@size], @inboxes[..@size])
  shard.write_all(@slots[..@size], at => End { other: others[at], twin: mail[inboxes[at]] })
}
