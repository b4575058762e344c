// A set of ids that has a bit for each, for the markers' inner loops.
import masks
import ./packing { Id }

// Ids come in groups of 64, and a group's members are the bits of one word.
pub type GroupNumber = Int where 0 <= it < 1 << 26

pub type IdCount = Int where 0 <= it <= 1 << 32

pub type IdSet { words: List<u64> } where words.size <= 1 << 26

// What `has` says, for any number.
pub spec fn IdSet.holds(self, id: Int) -> Bool {
  0 <= id and id / 64 < @words.size and has_bit(@words[id / 64], id % 64)
}

// Whether this is the earlier set with these ids added, each of them new and listed once.
pub spec fn IdSet.has_gained(self, before: IdSet, ids: [Id]) -> Bool {
  every id: Id { Int(@holds(id)) == Int(before.holds(id)) + ids.count_of(id) }
}

// Whether this is the earlier set with these ids added.
pub spec fn IdSet.has_added(self, before: IdSet, ids: [Id]) -> Bool {
  every id: Id { @holds(id) == (before.holds(id) or ids.has(id)) }
}

// Whether this is the earlier set with some of these ids added.
pub spec fn IdSet.is_within(self, before: IdSet, ids: [Id]) -> Bool {
  every id: Id {
    if before.holds(id) { @holds(id) } else { not @holds(id) or ids.has(id) }
  }
}

// Whether this id is among a group's members.
pub spec fn is_member(group: Int, members: u64, id: Int) -> Bool {
  has_bit(members, id - 64 * group)
}

// An empty set with room for the ids below this.
pub fn IdSet.new(id_count: IdCount) -> IdSet {
  claim result.group_count() == id_count.ceil_div(64)
  claim every id: Id { not result.holds(id) }

  IdSet { words: List.filled(id_count.ceil_div(64), 0) }
}

// Makes room for an id, and for all those below it.
pub inline fn IdSet.include(edit self, id: Id) {
  claim every other: Id { @holds(other) == (old self).holds(other) }

  @words.grow_to(id / 64 + 1, 0)
}

// Gives back the room of the groups that have no id below this.
pub fn IdSet.trim(edit self, id_count: IdCount) {
  claim every id: Id {
    @holds(id) == ((old self).holds(id) and id < id_count.round_up(64))
  }

  @words.truncate(id_count.ceil_div(64))
  @words.shrink_to_fit()
}

pub fn IdSet.clear(edit self) {
  claim every id: Id { not @holds(id) }

  @words.fill(0)
}

pub inline fn bit_of(id: Id) -> u64 {
  claim every bit in 0..64 { has_bit(result, bit) == (bit == id % 64) }

  u64(1) << (id % 64)
}

// A word with the bits from this one up.
pub inline fn bits_from(first: Int) -> u64 {
  claim every bit in 0..64 { has_bit(result, bit) == (bit >= first) }

  if first >= 64 { 0 } else { u64.max_value() <<% max(first, 0) }
}

pub inline fn IdSet.has(self, id: Id) -> Bool {
  claim result == @holds(id)

  ((@words[id / 64] >> (id % 64)) & 1) == 1
}

// Returns whether it's new.
pub inline fn IdSet.add(edit self, id: Id) -> ignorable Bool {
  claim result == not (old self).holds(id)
  claim every other: Id { @holds(other) == (other == id or (old self).holds(other)) }
  claim @group_count() == (old self).group_count()

  is_new = not @has(id)
  @words[id / 64] |= bit_of(id)
  is_new
}

pub inline fn IdSet.remove(edit self, id: Id) {
  claim every other: Id { @holds(other) == (other != id and (old self).holds(other)) }

  @words[id / 64] &= ~bit_of(id)
}

pub inline fn IdSet.add_members(edit self, group: Size, members: u64) {
  claim every id: Id {
    @holds(id) == (is_member(group, members, id) or (old self).holds(id))
  }

  claim @group_count() == (old self).group_count()

  @words[group] |= members
}

pub fn IdSet.group_count(self) -> Size { @words.size }

// The ids of a group that are below `id_count` and aren't in the set.
pub inline fn IdSet.missing(self, group: Size, id_count: Size) -> u64 {
  claim every bit in 0..64 {
    has_bit(result, bit) == (64 * group + bit < id_count and not @holds(64 * group + bit))
  }

  ~(@words[group] | bits_from(id_count - 64 * group))
}

pub fn IdSet.list(self) -> List<Id> {
  claim every id: Id { result.has(id) == @holds(id) }
  claim every id: Id { result.count_of(id) == Int(@holds(id)) }

  var ids = List<Id>()
  for group, members in @words {
    invariant every id: Id { ids.count_of(id) == Int(id < 64 * group and @holds(id)) }

    for member in members_of(group, members) {
      invariant every id: Id {
        ids.count_of(id) + Int(_rest.holds(id)) == Int(id < 64 * group + 64 and @holds(id))
      }

      ids.push(member)
    }
  }

  ids
}

// A group's members, in order.
pub type Members { group: GroupNumber, left: u64 }

pub inline fn members_of(group: GroupNumber, members: u64) -> Members {
  Members { group, left: members }
}

pub spec fn Members.remaining(self) -> [Id] { member_list(@group, @left) }

pub spec fn member_list(group: GroupNumber, members: u64) -> [Id] {
  opaque

  decreases members
  claim every id: Id { result.has(id) == is_member(group, members, id) }
  claim every later in 0..result.size {
    every at in 0..later { result[at] < result[later] }
  }

  claim (result.size == 0) == (members == 0)

  if members == 0 { return [] }
  [u32(64 * group + masks.first_set_bit(members))]
    + member_list(group, masks.clear_first_set_bit(members))
}

pub proof fn members_are_counted(group: GroupNumber, members: u64) {
  decreases members
  claim member_list(group, members).size == members.count_ones()
  claim every id: Id {
    member_list(group, members).count_of(id) == Int(is_member(group, members, id))
  }

  if members != 0 {
    members_are_counted(group, masks.clear_first_set_bit(members))
    prove masks.clear_first_set_bit(members).count_ones() == members.count_ones() - 1
  }
}

pub spec fn Members.holds(self, id: Int) -> Bool { is_member(@group, @left, id) }

pub Members is Iterator {
  inline fn next(edit self) -> Id? {
    spec before = old self
    claim before.remaining() == if result is some(id) { [id] + @remaining() } else { [] }
    claim every id: Id { before.holds(id) == (result == id or @holds(id)) }
    claim every later: Id {
      if result is some(id) and @holds(later) { id < later }
    }

    claim if result is none { @left == 0 }

    if @left == 0 { return none }

    id = u32(64 * @group + masks.first_set_bit(@left))
    @left = masks.clear_first_set_bit(@left)
    id
  }
}
