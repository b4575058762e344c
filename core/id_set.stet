// A set of ids with a fixed range, for the marker's inner loops.
import masks
import ./packing { Id }

// Ids come in groups of 64, and a group's members are the bits of one word.
pub type IdSet { words: List<u64> }

// An empty set with room for the ids below this.
pub fn IdSet.new(id_count: Size) -> IdSet { IdSet { words: List.filled(id_count.ceil_div(64), 0) } }

pub inline fn bit_of(id: Id) -> u64 { u64(1) << (id % 64) }

pub inline fn IdSet.has(self, id: Id) -> Bool { ((@words[id / 64] >> (id % 64)) & 1) == 1 }

// Returns whether it's new.
pub inline fn IdSet.add(edit self, id: Id) -> ignorable Bool {
  is_new = not @has(id)
  @words[id / 64] |= bit_of(id)
  is_new
}

pub inline fn IdSet.add_members(edit self, group: Size, members: u64) { @words[group] |= members }

pub fn IdSet.group_count(self) -> Size { @words.size }

// The ids of a group that are below `id_count` and aren't in the set.
pub inline fn IdSet.missing(self, group: Size, id_count: Size) -> u64 {
  beyond = if id_count - 64 * group < 64 { u64.max_value() <<% (id_count - 64 * group) } else { 0 }
  ~(@words[group] | beyond)
}

pub fn IdSet.list(self) -> List<Id> {
  var ids = List<Id>()
  for group, members in @words { each_member(group, members, id => ids.push(id)) }
  ids
}

// Visits them in order.
pub inline fn each_member(group: Size, members: u64, visit: fn(Id)) {
  first = u32(64 * group)
  var left = members
  while left != 0 {
    visit(first + u32(masks.first_set_bit(left)))
    left = masks.clear_first_set_bit(left)
  }
}
