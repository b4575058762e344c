// What the claims about all four shards mean. Only the type is built.
import ./block { Side }
import ./packing { End, Id }
import ./shard { Shard, index_of, shard_count, shard_of }

pub type Shards = [Shard; shard_count]

pub spec fn size_in(shards: Shards, id: Id, side: Side) -> Int {
  shards[shard_of(id)].size_at(index_of(id), side)
}

pub spec fn end_in(shards: Shards, id: Id, side: Side, position: Int) -> End {
  shards[shard_of(id)].end_at(index_of(id), side, position)
}

// The objects that a list mentions, in order.
pub spec fn list_in(shards: Shards, id: Id, side: Side) -> [Id] {
  opaque

  claim result.size == size_in(shards, id, side)
  claim every position, other in result { other == end_in(shards, id, side, position).other }

  range_list(0, size_in(shards, id, side)).map(position => end_in(shards, id, side, position).other)
}

pub spec fn are_sound(shards: Shards) -> Bool {
  every number in 0..shard_count {
    shards[number].number == number and shards[number].is_sound()
  }
}

pub spec fn have_same_ids(shards: Shards, others: Shards) -> Bool {
  every number in 0..shard_count { shards[number].id_count() == others[number].id_count() }
}

// Whether each of the lists in `before` is the start of the same list here.
pub spec fn have_ends_of(shards: Shards, before: Shards) -> Bool {
  every id: Id {
    every side: Side {
      every position in 0..size_in(before, id, side) {
        end_in(shards, id, side, position) == end_in(before, id, side, position)
      }
    }
  }
}

// Whether an end's twin exists, and points back at it.
pub spec fn has_twin(shards: Shards, id: Id, side: Side, position: Int) -> Bool {
  End { other, twin } = end_in(shards, id, side, position)
  back = end_in(shards, other, 1 - side, twin)
  twin < size_in(shards, other, 1 - side) and back.other == id and back.twin == position
}

pub spec fn are_twinned(shards: Shards) -> Bool {
  opaque
  every id: Id {
    every side: Side {
      every position in 0..size_in(shards, id, side) { has_twin(shards, id, side, position) }
    }
  }
}

pub proof fn twin_points_back(shards: Shards, id: Id, side: Side, position: Int) {
  require are_twinned(shards)
  claim if 0 <= position < size_in(shards, id, side) { has_twin(shards, id, side, position) }
}
