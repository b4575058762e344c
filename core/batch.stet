// Links that have been made, but whose ends aren't in the shards' lists yet.
//
// Storing one link mostly waits for memory. Storing thousands together lets those waits overlap,
// and lets each shard's thread store its own ends. Meanwhile a reader finds them here, by a hash
// table.
import masks
import parallel
import ./block { Side, holders, targets }
import ./id_set { bits_from }
import ./packing { Id, Cell }
import ./shard {
  ListNumber, Shard, ShardNumber, count_in, index_of, list_number, shard_count, shard_of,
}
import ./shards { Shards, are_sound, end_in, have_ends_of, have_same_ids, size_in }

part proofs/batch, proofs/placing

// The most links that a batch can hold, since its ends are numbered by u16s.
pub const max_capacity = 1 << 14
pub type Capacity = Int where 1 <= it <= max_capacity

type BoxSize = Int where 0 <= it <= 0xffff

// Spare room at the end of each box of mail, which keeps it clear of the next one's cache lines.
const box_padding = 80

const no_end: u16 = 0xffff
const bucket_bits = 14

pub type Batch {
  // Each link's holder and then its target. So end e is on side e % 2, and its twin is end e ^ 1.
  owners: List<Id> = [],
  // Chains of the ends whose lists have the same hash, each from the newest back.
  newest: List<u16> = [],
  earlier: List<u16> = [],
  end_count: Size = 0,
  // Scratch space, one for each shard.
  shares: List<Share> = [],
  // A box for each pair of shards, in which the first tells the second its ends' positions.
  mail: List<u32> = [],
}
  where end_count <= earlier.size <= owners.size,
    earlier.size <= 2 * max_capacity,
    owners.size % 64 == 0,
    earlier.size == 0 or newest.size == 1 << bucket_bits
  claim @end_count % 2 == 0
  claim are_chained(@ends(), @newest, @earlier)

// The owner of each end, oldest first.
pub spec fn Batch.ends(self) -> [Id] { @owners[..@end_count] }

pub spec fn twin_of(end: Int) -> Int { end + 1 - 2 * (end % 2) }

pub spec fn is_in_list(ends: [Id], end: Int, id: Int, side: Side) -> Bool {
  0 <= end < ends.size and ends[end] == id and end % 2 == side
}

// The objects that the ends below `limit` add to a list, in order.
pub spec fn added_to(ends: [Id], id: Int, side: Side, limit: Int) -> [Id] {
  if limit <= 0 { return [] }

  last = limit - 1
  is_added = is_in_list(ends, last, id, side) and twin_of(last) < ends.size
  added_to(ends, id, side, last) + if is_added { [ends[twin_of(last)]] } else { [] }
}

pub spec fn Batch.list(self, id: Int, side: Side) -> [Id] {
  added_to(@ends(), id, side, @end_count)
}

// A shard's ends of a batch, oldest first.
type Share {
  size: Size = 0,
  lists: List<ListNumber>,
  others: List<Id>,
  positions: List<u32>,
  cells: List<Cell>,
  // Where each end's twin will leave its position, in the mail.
  inboxes: List<u32>,
  largest_position: u32 = 0,
  // Keeps two threads' shares out of the same cache line.
  padding: [u64; 16] = [0; 16],
}
  where size <= lists.size,
    others.size == lists.size,
    positions.size == lists.size,
    cells.size == lists.size,
    inboxes.size == lists.size

fn Share.new(room: Size) -> Share {
  zeros = List.filled(room, u32(0))
  Share {
    lists: zeros,
    others: zeros,
    positions: zeros,
    cells: List.filled(room, 0),
    inboxes: zeros,
  }
}

// A batch that has no room, and takes no memory.
pub fn Batch.unused() -> Batch {
  claim result.is_empty() and not result.has_room()

  Batch {}
}

pub fn Batch.new(capacity: Capacity) -> Batch {
  claim result.is_empty()

  Batch {
    owners: List.filled((2 * capacity).round_up(64), 0),
    newest: List.filled(1 << bucket_bits, no_end),
    earlier: List.filled(2 * capacity, no_end),
    shares: List.filled_by(shard_count, _ => Share(2 * capacity)),
    mail: List.filled(shard_count * shard_count * (2 * capacity + box_padding), 0),
  }
}

pub inline fn Batch.size(self) -> Size { @end_count / 2 }

pub inline fn Batch.is_empty(self) -> Bool { @end_count == 0 }

pub inline fn Batch.has_room(self) -> Bool { @end_count + 2 <= @earlier.size }

// The hash keeps an object's two lists side by side.
inline fn bucket_of(id: Id, side: Side) -> Int {
  claim 0 <= result < 1 << bucket_bits

  Int((id *% 0x9e37_79b1) >> (32 - bucket_bits)) ^ side
}

pub inline fn Batch.add(edit self, holder: Id, target: Id) {
  require @has_room()
  claim @ends() == (old self).ends() + [holder, target]

  end = @end_count
  @owners[end] = holder
  @owners[end + 1] = target
  @earlier[end] = replace(edit @newest[bucket_of(holder, targets)], u16(end))
  spec (ends, newest, earlier) = ((old self).ends(), @newest, @earlier)
  proof chain_grows(ends, old @newest, old @earlier, holder, newest, earlier)
  @earlier[end + 1] = replace(edit @newest[bucket_of(target, holders)], u16(end + 1))
  proof chain_grows(ends + [holder], newest, earlier, target, @newest, @earlier)
  @end_count = end + 2
  prove @owners[..@end_count] == ends + [holder] + [target]
}

// The objects that these links add to a list, in order.
pub inline fn Batch.others(self, id: Id, side: Side) -> List<Id> {
  claim result == @list(id, side)

  // A chain only leads to earlier ends, until `no_end`.
  var others = List<Id>(), end = @newest_end(id, side), limit = @end_count
  while end < limit {
    invariant @is_on_chain(end, id, side) and after(end) <= limit
    invariant added_to(@ends(), id, side, after(end)) + others.reversed() == @list(id, side)
    decreases limit

    prove end ^ 1 == twin_of(end)
    if @owners[end] == id { others.push(@owners[end ^ 1]) }
    limit = end
    end = @earlier_end(end, id, side)
  }

  others.reverse()
  others
}

pub inline fn Batch.count(self, id: Id, side: Side) -> Size {
  claim result <= 2 * max_capacity
  claim result == @list(id, side).size

  var count = 0, end = @newest_end(id, side), limit = @end_count
  while end < limit {
    invariant 0 <= count <= @end_count - limit and limit >= 0
    invariant @is_on_chain(end, id, side) and after(end) <= limit
    invariant added_to(@ends(), id, side, after(end)).size + count == @list(id, side).size
    decreases limit

    count += Int(@owners[end] == id)
    limit = end
    end = @earlier_end(end, id, side)
  }

  count
}

pub inline fn Batch.mentions(self, id: Id) -> Bool {
  claim result == (@list(id, targets).size + @list(id, holders).size > 0)

  not @is_empty() and @count(id, targets) + @count(id, holders) > 0
}

// Where the chain that has a list's ends begins.
inline fn Batch.newest_end(self, id: Id, side: Side) -> u16 {
  claim @is_on_chain(result, id, side)
  claim added_to(@ends(), id, side, after(result)) == @list(id, side) by {
    chain_skips_nothing(@ends(), id, side, after(result), @end_count)
  }

  if @is_empty() { no_end } else { @newest[bucket_of(id, side)] }
}

inline fn Batch.earlier_end(self, end: u16, id: Id, side: Side) -> u16 {
  require end < @end_count
  proved require @is_on_chain(end, id, side)
  claim @is_on_chain(result, id, side) and after(result) <= end
  claim added_to(@ends(), id, side, after(result)) == added_to(@ends(), id, side, end) by {
    chain_skips_nothing(@ends(), id, side, after(result), end)
  }

  claim (@owners[end] == id) == is_in_list(@ends(), end, id, side)

  @earlier[end]
}

// The holder and the target of a link, counting from the oldest.
pub fn Batch.link(self, number: Size) -> (Id, Id) {
  require number < @size()

  (@owners[2 * number], @owners[2 * number + 1])
}

pub fn Batch.clear(edit self) {
  claim @is_empty()

  if @end_count > @newest.size / 32 {
    @newest.fill(no_end)
  } else {
    for end, owner in @owners[..@end_count] {
      invariant every bucket, newest in @newest {
        newest == no_end or (newest == (old @newest)[bucket] and newest >= end)
      }

      @newest[bucket_of(owner, end % 2)] = no_end
    }
  }

  @end_count = 0
}

// The position that an end gets in its list, given the shards as they were before the batch.
pub spec fn position_of(before: Shards, ends: [Id], end: Int) -> Int {
  if 0 <= end < ends.size {
    size_in(before, ends[end], end % 2) + added_to(ends, ends[end], end % 2, end).size
  } else {
    0
  }
}

// Whether the shards have gained just these ends, each after the older ones and pointing at its
// twin.
pub spec fn have_stored(shards: Shards, before: Shards, ends: [Id]) -> Bool {
  are_sound(shards)
    and have_same_ids(shards, before)
    and have_ends_of(shards, before)
    and ends.size % 2 == 0
    and (every id: Id {
      every side: Side {
        size_in(shards, id, side)
          == size_in(before, id, side) + added_to(ends, id, side, ends.size).size
      }
    })
    and every end, owner in ends {
      stored = end_in(shards, owner, end % 2, position_of(before, ends, end))
      stored.other == ends[twin_of(end)] and stored.twin == position_of(before, ends, twin_of(end))
    }
}

// The first half of storing a batch: makes room for each end, and returns the largest position.
internal fn Batch.place_ends(edit self, edit shards: Shards) -> u32 {
  spec ends = (old self).ends()
  require @shares.size == shard_count, @mail.size == shard_count * shard_count * @box_size()
  proved require are_sound(shards)
  claim @is_placed(shards, old shards)

  owners = @owners[..]
  end_count = @end_count
  box_size = @box_size()
  edit shares = @shares[..]
  edit mail = @mail[..]
  parallel.each_index(shard_count, number => {
    invariant every later in number..shard_count { identical(shards[later], (old shards)[later]) }
    invariant every done in 0..number {
      shares[done].is_placed(ends, done, shards[done], (old shards)[done])
        and shares[done].has_posted(
          ends,
          done,
          (old shards)[done],
          outboxes_of(mail, done, box_size),
          box_size,
        )
    }

    spec earlier_mail = mail
    edit outboxes = mail.chunk(number, shard_count * box_size)
    shares[number].place(owners, end_count, edit shards[number], edit outboxes, box_size)
    prove every done in 0..number {
      outboxes_of(mail, done, box_size) == outboxes_of(earlier_mail, done, box_size)
    }
  })

  shares.map(share => share.largest_position).max() else 0
}

// A box has room for every end.
inline fn Batch.box_size(self) -> BoxSize { @earlier.size + box_padding }

inline fn Share.place(
  edit self,
  owners: [Id],
  end_count: Size,
  edit shard: Shard,
  edit outboxes: [u32],
  box_size: BoxSize,
) {
  spec ends = owners[..end_count]
  require owners.size % 64 == 0,
    end_count <= min(owners.size, box_size),
    end_count <= 2 * max_capacity
  proved require shard.is_sound() and end_count % 2 == 0
  claim @is_placed(ends, old shard.number, shard, old shard)
  claim @has_posted(ends, old shard.number, old shard, outboxes, box_size)

  number = shard.number
  size = select_ends(owners, end_count, number, edit @lists, edit @others)
  @size = size
  @largest_position = shard.lengthen_all(
    @lists[..size],
    @others[..size],
    edit @positions[..size],
    edit @cells[..size],
  )
  post(@others[..size], @positions[..size], number, edit outboxes, box_size, edit @inboxes[..size])
  proof {
    posting_covers_ends(self, ends, number, old shard, outboxes, box_size)
  }
}

// Picks out a shard's ends, and returns how many it has.
simd fn select_ends(
  owners: [Id],
  end_count: Size,
  shard: ShardNumber,
  edit lists: [ListNumber],
  edit others: [Id],
) -> Size {
  spec ends = owners[..end_count]
  require lists.size == others.size, end_count <= owners.size, owners.size % 64 == 0
  proved require end_count % 2 == 0
  claim result <= lists.size and result <= end_count
  claim are_picked(ends, shard, end_count, lists[..result], others[..result])

  var size: Size = 0, first: Size = 0
  while first < end_count {
    invariant first % 64 == 0

    owners.prefetch(first + 256)
    owners.prefetch(first + 272)
    owners.prefetch(first + 288)
    owners.prefetch(first + 304)
    group = owners[first..first + 64]
    wanted = u32(shard)
    var mask = masks.bitmask_x64(at => u32(shard_of(group[at])) == wanted)
    mask &= ~bits_from(end_count - first)
    spec var next = 0
    while mask != 0 {
      invariant 0 <= next <= 64
        and first + next <= end_count
        and size <= lists.size
        and size <= first + next
      invariant every at in 0..64 {
        has_bit(mask, at) == (at >= next and is_in_shard(ends, first + at, shard))
      }

      invariant are_picked(ends, shard, first + next, lists[..size], others[..size])

      at = masks.first_set_bit(mask)

      proof picking_skips(ends, shard, first + next, first + at, lists[..size], others[..size])
      prove first + (at ^ 1) == twin_of(first + at)
      lists[size] = list_number(group[at], at % 2)
      others[size] = group[at ^ 1]
      size += 1
      mask = masks.clear_first_set_bit(mask)
      spec next = at + 1
    }

    first += 64
  }

  size
}

// Sends each end's position to the shard that has its twin, and notes where the reply will be.
//
// Two shards list the links between them in the same order, so the nth message one way answers the
// nth the other way. A link within one shard sends two messages, which end up side by side.
simd fn post(
  others: [Id],
  positions: [u32],
  from: ShardNumber,
  edit outboxes: [u32],
  box_size: BoxSize,
  edit inboxes: [u32],
) {
  require others.size == positions.size, others.size == inboxes.size
  require others.size <= box_size, outboxes.size == shard_count * box_size
  claim are_posted(others, positions, from, outboxes, box_size, inboxes, others.size)

  var sent: u64 = 0  // 16 bits for each shard, which keeps the counts in a register.
  for at, other in others {
    invariant sent
      == sent_to(others, 0, at)
        + (sent_to(others, 1, at) << 16)
        + (sent_to(others, 2, at) << 32)
        + (sent_to(others, 3, at) << 48)

    to = shard_of(other)
    count = Int(u16.wrap(sent >> (16 * to)))
    prove every done in 0..at { outbox_for(others, done, box_size) != to * box_size + count } by {
      sending_rises(others, done, at)
    }

    sent += u64(1) << (16 * to)
    outboxes[to * box_size + count] = positions[at]
    prove count ^ Int(to == from) == if to == from { twin_of(count) } else { count }
    inboxes[at] = u32((to * shard_count + from) * box_size + (count ^ Int(to == from)))
  }
}

// The second half: writes each end, now that its twin's position is known.
internal fn Batch.write_ends(self, edit shards: Shards, before: ProofOnly<Shards>) {
  require @shares.size == shard_count
  proved require @is_placed(shards, before)
  claim have_stored(shards, before, @ends())

  parallel.each_index(shard_count, number => {
    proof unfold @shares[number].is_placed(@ends(), number, shards[number], before[number])
    @shares[number].write(@mail, edit shards[number], shard_in(before, number))
  })

  proof written_is_stored(self, old shards, shards, before)
}

simd fn Share.write(self, mail: [u32], edit shard: Shard, before: ProofOnly<Shard>) {
  proved require shard.is_ready(before, @lists[..@size], @others[..@size], @cells[..@size])
  claim @is_written(mail, shard, before)

  (others, inboxes) = (@others[..@size], @inboxes[..@size])
  shard.write_all(
    @cells[..@size],
    others,
    at => mail[inboxes[at]],
    before,
    proof_only(@lists[..@size]),
  )
}

fn shard_in(shards: ProofOnly<Shards>, number: ShardNumber) -> ProofOnly<Shard> {
  proof_only(shards[number])
}
