// The objects' values, and the handles that find them.
import ./generations { Generations }
import ./id_set { IdSet, members_of }
import ./packing { Id }

// An id, and which of the objects that have had that id is meant.
pub type Handle { id: Id, generation: u32 }

pub Handle is Equal

// A slot that's freed at this generation is retired, since wrapping around would revive old
// handles.
const final_generation: u32 = 0xffff_fffd

// There's a slot for each id.
const max_slots = 1 << 32
type SlotCount = Int where 0 <= it <= max_slots

pub type Slots<T: Owned> {
  // A generation goes up when its slot is filled and again when it's freed, so it's odd just while
  // the slot is in use. That lets a handle be checked without touching the value.
  generations: Generations,
  values: List<T?>,
  reusable: List<Id>,
  pub readonly size: Size,
  pub readonly limit: SlotCount,
}
  claim @generations.size() == @values.size

// Tests pass a small `limit`, which they can reach.
pub fn Slots.new(limit: SlotCount = max_slots) -> Slots<T> {
  Slots { generations: Generations(), values: [], reusable: [], size: 0, limit }
}

// Returns none if the handle's object has been freed.
pub inline fn Slots.id_of(self, handle: Handle) -> Id? {
  claim if @was_freed(handle) { result is none }

  if handle.id < @generations.size() and @generations.of(handle.id) == handle.generation {
    handle.id
  } else {
    none
  }
}

fn Slots.is_in_use(self, id: Id) -> Bool { @generations.of(id) % 2 == 1 }

// The ids that are in use and aren't in the set, in order.
pub fn Slots.ids_outside(self, set: IdSet) -> List<Id> {
  var ids = List<Id>()
  for group in 0..set.group_count() {
    for id in members_of(group, set.missing(group, @generations.size())) {
      if @is_in_use(id) { ids.push(id) }
    }
  }

  ids
}

pub inline fn Slots.handle_of(self, id: Id) -> Handle {
  require id < @generations.size() and @is_in_use(id)

  Handle { id, generation: @generations.of(id) }
}

pub fn Slots.get(self, handle: Handle) -> edit T? {
  id = try @id_of(handle)
  try @values[id]
}

// Returns none if every id is taken.
pub fn Slots.add(edit self, take value: T) -> Handle? {
  claim (result is none) == (old self).is_full()
  claim if result is none { identical(self, old self) }
  claim if result is some(handle) { identical(@get(handle), some(old value)) }
  claim every handle: Handle {
    if (old self).was_freed(handle) { @was_freed(handle) }
  }

  if @reusable.is_empty() {
    if @values.size >= @limit { return none }

    @reusable.push(u32(@values.size))
    @generations.add_slot()
    @values.push(none)
  }

  id = @reusable.remove(@reusable.size - 1)
  @generations.set(id, @generations.of(id) + 1)
  @values[id] = value
  @size += 1
  @handle_of(id)
}

pub fn Slots.free(edit self, id: Id) {
  require id < @generations.size() and @is_in_use(id)

  claim @was_freed((old self).handle_of(id))
  claim every handle: Handle {
    if (old self).was_freed(handle) { @was_freed(handle) }
  }

  claim every other: Handle {
    other.id == id or identical(@get(other), (old self).get(other))
  }

  if @generations.of(id) < final_generation { @reusable.push(id) }
  @generations.set(id, @generations.of(id) + 1)
  @values[id] = none
  @size -= 1
}

pub spec fn Slots.is_full(self) -> Bool { @reusable.is_empty() and @values.size >= @limit }

spec fn Slots.was_freed(self, handle: Handle) -> Bool {
  handle.id < @generations.size() and @generations.of(handle.id) > handle.generation
}
