// The objects' values, and the handles that find them.
import ./free_ids { FreeIds }
import ./generations { Generations }
import ./id_set { IdSet, members_of }
import ./packing { Id }

// An id, and which of the objects that have had that id is meant.
pub type Handle { id: Id, generation: u32 } where generation % 2 == 1

pub spec fn Handle.slot(self) -> Id { @id }

pub Handle is Equal

// A slot that's freed at this generation is retired, since wrapping around would revive old
// handles.
const final_generation: u32 = 0xffff_fffd

// There's a slot for each id.
const max_slots = 1 << 32
type SlotCount = Int where 0 <= it <= max_slots

pub type Slots<T: Owned> {
  // A generation goes up when its slot is filled and again when it's freed, so it's odd just while
  // the slot is occupied. That lets a handle be checked without touching the value.
  generations: Generations,
  values: List<T?>,
  // The lowest is reused first, so that new objects leave the end free for a trim.
  reusable: FreeIds,
  pub readonly size: Size,
  pub readonly limit: SlotCount,
} where generations.size() == values.size, values.size <= limit
  // A freed object's value is dropped at once, since no slot that's free can have one.
  claim every id: Id {
    id >= @values.size or @is_occupied(id) or @values[id] is none
  }

pub fn Slots.slot_count(self) -> SlotCount { @values.size }

pub spec fn Slots.is_occupied(self, id: Id) -> Bool { @generations.at(id) % 2 == 1 }

// Whether this is the handle of an object that's still there.
pub spec fn Slots.holds(self, handle: Handle) -> Bool {
  @generations.at(handle.id) == handle.generation
}

// Whether it's the handle of an object that has been freed, and so will never find another.
pub spec fn Slots.was_freed(self, handle: Handle) -> Bool {
  @generations.at(handle.id) > handle.generation
}

pub spec fn Slots.is_full(self) -> Bool { @reusable.is_empty() and @values.size >= @limit }

// Whether a handle means what it did: the same value, or the same lack of one.
pub spec fn Slots.agrees_with(self, before: Slots<T>, handle: Handle) -> Bool {
  @holds(handle) == before.holds(handle) and identical(@get(handle), before.get(handle))
}

// Tests pass a small `limit`, which they can reach.
pub fn Slots.new(limit: SlotCount = max_slots) -> Slots<T> {
  claim result.slot_count() == 0 and result.limit == limit

  Slots { generations: Generations(), values: [], reusable: FreeIds(), size: 0, limit }
}

// Returns none if the handle's object has been freed.
pub inline fn Slots.id_of(self, handle: Handle) -> Id? {
  claim if result is some(id) { id < @values.size }
  claim result == if @holds(handle) { handle.id } else { none }

  if handle.id < @generations.size() and @generations.of(handle.id) == handle.generation {
    handle.id
  } else {
    none
  }
}

fn Slots.has_object(self, id: Id) -> Bool {
  id < @generations.size() and @generations.of(id) % 2 == 1
}

// The ids of all the occupied slots, in order.
pub fn Slots.ids(self) -> List<Id> {
  claim every id: Id { result.count_of(id) == Int(@is_occupied(id)) }

  @ids_outside(IdSet(@values.size))
}

// The ids of the occupied slots that aren't in the set, in order.
pub fn Slots.ids_outside(self, set: IdSet) -> List<Id> {
  claim every id: Id {
    result.count_of(id) == Int(@is_occupied(id) and not set.holds(id))
  }

  var ids = List<Id>()
  for group in 0..@values.size.ceil_div(64) {
    invariant every id: Id {
      ids.count_of(id) == Int(id < 64 * group and @is_occupied(id) and not set.holds(id))
    }

    for member in members_of(group, set.missing(group, @values.size)) {
      invariant every id: Id {
        not _rest.holds(id) or (id / 64 == group and not set.holds(id))
      }

      invariant every id: Id {
        ids.count_of(id) == Int(
          id < 64 * group + 64 and not _rest.holds(id) and @is_occupied(id) and not set.holds(id)
        )
      }

      if @has_object(member) { ids.push(member) }
    }
  }

  ids
}

pub inline fn Slots.handle_of(self, id: Id) -> Handle {
  require @has_object(id)
  claim result.slot() == id and @holds(result)

  Handle { id, generation: @generations.of(id) }
}

pub fn Slots.handles_of(self, ids: [Id]) -> List<Handle> {
  claim @are_handles_of(result, ids)

  ids.map(id => @handle_of(id))
}

// Whether these are the handles of just these ids' objects, each as many times.
pub spec fn Slots.are_handles_of(self, handles: [Handle], ids: [Id]) -> Bool {
  every handle: Handle {
    handles.count_of(handle) == if @holds(handle) { ids.count_of(handle.id) } else { 0 }
  }
}

pub proof fn handles_are_counted<T: Owned>(slots: Slots<T>, handles: [Handle], ids: [Id]) {
  require handles.size == ids.size,
    every at, handle in handles { handle.id == ids[at] and slots.holds(handle) }
  decreases ids.size
  claim slots.are_handles_of(handles, ids)

  if ids.size > 0 {
    last = ids.size - 1
    handles_are_counted(slots, handles[..last], ids[..last])
  }
}

pub fn Slots.get(self, handle: Handle) -> edit T? {
  id = try @id_of(handle)
  try @values[id]
}

// Returns none if every id is taken.
pub fn Slots.add(edit self, take value: T) -> Handle? {
  claim (result is none) == (old self).is_full()
  claim if result is none { identical(self, old self) }
  claim if result is some(handle) { identical(@get(handle), some(old value)) }
  claim if result is some(handle) {
    @holds(handle)
      and not (old self).is_occupied(handle.id)
      and @slot_count() == max((old self).slot_count(), handle.id + 1)
      and (every id: Id {
        @is_occupied(id) == (id == handle.id or (old self).is_occupied(id))
      })
      and every other: Handle { other == handle or @agrees_with(old self, other) }
  }

  claim every handle: Handle {
    if (old self).was_freed(handle) { @was_freed(handle) }
  }

  id = if @reusable.is_empty() {
    if @values.size >= @limit { return none }

    @generations.add_slot()
    @values.push(none)
    u32(@values.size - 1)
  } else {
    @reusable.take_lowest()
  }

  // A handle's generation has to be odd, so this also checks that the slot was free.
  handle = Handle { id, generation: @generations.of(id) + 1 }
  @generations.set(id, handle.generation)
  @values[id] = value
  @size += 1
  handle
}

fn Slots.free(edit self, id: Id) {
  require id < @values.size and @has_object(id)

  claim @was_freed((old self).handle_of(id)) and @slot_count() == (old self).slot_count()
  claim every other: Id {
    @is_occupied(other) == (other != id and (old self).is_occupied(other))
  }

  claim every handle: Handle {
    if (old self).was_freed(handle) { @was_freed(handle) }
  }

  claim every other: Handle { other.id == id or @agrees_with(old self, other) }

  if @generations.of(id) < final_generation { @reusable.add(id) }
  @generations.set(id, @generations.of(id) + 1)
  @values[id] = none
  @size -= 1
}

// Frees each of these objects, and returns the handles that they had.
pub fn Slots.free_all(edit self, ids: [Id]) -> ignorable List<Handle> {
  claim @has_freed(old self, ids) and (old self).are_handles_of(result, ids)

  handles = @handles_of(ids)
  for done, id in ids {
    invariant @has_freed(old self, ids[..done])

    @free(id)
  }

  handles
}

pub spec fn Slots.has_freed(self, before: Slots<T>, ids: [Id]) -> Bool {
  @slot_count() == before.slot_count()
    and (every id: Id {
      @is_occupied(id) == (before.is_occupied(id) and not ids.has(id))
    })
    and every handle: Handle {
      (ids.has(handle.id) or @agrees_with(before, handle))
        and (@was_freed(handle)
          or not (before.was_freed(handle) or (before.holds(handle) and ids.has(handle.id))))
    }
}

// Whether the last slot, if there's any, is occupied or counts as having had over 2^30 objects.
pub spec fn Slots.has_no_spare_end(self) -> Bool {
  every id: Id {
    id + 1 != @slot_count() or @is_occupied(id) or @generations.at(id) / 2 > 1 << 30
  }
}

// Gives back the free slots at the end, and all spare room.
pub fn Slots.trim(edit self) {
  claim @has_no_spare_end() and @slot_count() <= (old self).slot_count()
  claim every id: Id {
    @is_occupied(id) == (old self).is_occupied(id) and (id < @slot_count() or not @is_occupied(id))
  }

  claim every handle: Handle {
    @agrees_with(old self, handle) and (@was_freed(handle) or not (old self).was_freed(handle))
  }

  @generations.trim()
  slot_count = @generations.size()
  @values.truncate(slot_count)
  @values.shrink_to_fit()
  @reusable.trim(slot_count)
}
