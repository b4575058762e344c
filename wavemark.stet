// A heap of densely linked objects, whose collector marks from both directions.

pub module

import ./core/block
import ./core/direction
import ./core/graph { Graph }
import ./core/marker
import ./core/packing { Id }
import ./core/slots { Slots }

// Refers to an object, and finds nothing once that's freed. It takes eight bytes, and can be a
// Map's key. Use it only with the heap that it came from.
pub type Handle = slots.Handle

pub type Direction = direction.Direction
pub type Counts = direction.Counts
pub type Wave = marker.Wave

// What a marking found. The order of `marked` doesn't depend on the waves' directions.
pub data Marking { marked: List<Handle>, waves: List<Wave> }

pub fn Marking.links_examined(self) -> Int { @waves.sum(wave => wave.links_examined) }

// What a collection did. Its sweep examines the links that the freed objects held, and no others.
pub data Collection { freed: List<Handle>, waves: List<Wave>, links_swept: Int }

// Counts the sweep's links as well as the waves'.
pub fn Collection.links_examined(self) -> Int {
  @waves.sum(wave => wave.links_examined) + @links_swept
}

// The rule that `collect` follows: go inward when the frontier holds more links than point at
// unmarked objects. With it, marking never examines more links than going outward alone would.
pub fn cheaper_direction(counts: Counts) -> Direction { direction.cheaper_direction(counts) }

// A call that fails changes nothing.
pub type HeapError = freed_object | too_many_objects | too_many_links

HeapError is Shown {
  fn text(self) -> Text {
    match self {
      :freed_object => "the handle's object has been freed"
      :too_many_objects => "a heap has room for only 2^32 objects"
      :too_many_links => "an object has room for only 2^32 targets and 2^32 holders"
    }
  }
}

// Each object has a value. A link goes from a holder to a target, and keeps the target alive for as
// long as the holder is. A handle that's only stored in a value keeps nothing alive.
pub type LinkedHeap<T: Owned> { objects: Slots<T>, links: Graph }
  claim every method except [get] { @limits() == (old self).limits() }

pub fn LinkedHeap.new() -> LinkedHeap<T> {
  claim result.limits() == (1 << 32, 1 << 32)

  LinkedHeap { objects: Slots<T>.new(), links: Graph() }
}

// How many slots there may be for objects, and how many links in one list.
spec fn LinkedHeap.limits(self) -> (Int, Int) { (@objects.limit, @links.last_position + 1) }

pub fn LinkedHeap.object_count(self) -> Int { @objects.size }

pub fn LinkedHeap.link_count(self) -> Int { @links.link_count }

// Adds an object that has no links yet.
pub fn LinkedHeap.add(edit self, take value: T) -> Handle fails HeapError {
  claim if (old @objects).is_full() { fails :too_many_objects } else { succeeds }
  claim if fails { identical(self, old self) }

  object = @objects.add(value) else fail :too_many_objects
  @links.include(@objects.id_of(object) else panic("the object was just added"))
  object
}

// Returns false once the object has been freed.
pub fn LinkedHeap.has(self, object: Handle) -> Bool { @objects.id_of(object) is not none }

// Returns the object's value, which `if edit heap.get(object) is some(value)` can change in place.
pub fn LinkedHeap.get(self, object: Handle) -> edit T? { try @objects.get(object) }

// Adds a link, in constant time (amortized). Links are counted as pointers would be, so one that's
// made twice has to be removed twice.
pub inline fn LinkedHeap.link(edit self, holder: Handle, target: Handle) fails HeapError {
  claim (fails :freed_object) == not (old self).has_all([holder, target])
  claim if fails and (old self).has_all([holder, target]) {
    fails :too_many_links
      and (@links.is_full(@id_of(holder), block.targets)
        or @links.is_full(@id_of(target), block.holders))
  }

  claim if fails { identical(self, old self) }

  if not @links.link(@id_of(holder), @id_of(target)) { fail :too_many_links }
}

// Removes one link, and returns whether there was one. It searches the holder's targets or the
// target's holders, whichever are fewer.
pub fn LinkedHeap.unlink(edit self, holder: Handle, target: Handle) -> ignorable Bool
    fails HeapError {
  claim if (old self).has_all([holder, target]) { succeeds } else { fails :freed_object }
  claim if fails { identical(self, old self) }

  @links.unlink(@id_of(holder), @id_of(target))
}

// What this object links to, once for each link, in no particular order.
pub fn LinkedHeap.targets(self, holder: Handle) -> List<Handle> fails HeapError {
  claim if @has(holder) { succeeds } else { fails :freed_object }

  @links.map_others(@id_of(holder), block.targets, id => @objects.handle_of(id))
}

// What links to this object, once for each link, in no particular order.
pub fn LinkedHeap.holders(self, target: Handle) -> List<Handle> fails HeapError {
  claim if @has(target) { succeeds } else { fails :freed_object }

  @links.map_others(@id_of(target), block.holders, id => @objects.handle_of(id))
}

// Frees every object that can't be reached from those in use, and drops its value.
pub fn LinkedHeap.collect(edit self, in_use: [Handle]) -> ignorable Collection fails HeapError {
  claim if (old self).has_all(in_use) { succeeds } else { fails :freed_object }
  claim if fails { identical(self, old self) }

  @collect_by(in_use, cheaper_direction)
}

// Collects with your own choice of each wave's direction, which changes the work but not what's
// freed.
pub fn LinkedHeap.collect_by(
  edit self,
  in_use: [Handle],
  choose: fn(Counts) -> Direction,
) -> ignorable Collection fails HeapError {
  claim if (old self).has_all(in_use) { succeeds } else { fails :freed_object }
  claim if fails { identical(self, old self) }

  roots = in_use.map(object => @id_of(object))
  (marks, links_swept) = marker.mark_and_sweep(edit @links, roots, choose)
  garbage = @objects.ids_outside(marks.marked)
  freed = garbage.map(id => @objects.handle_of(id))
  for id in garbage { @objects.free(id) }

  Collection { freed, waves: marks.waves, links_swept }
}

// Finds what can be reached from the objects in use, and frees nothing.
pub fn LinkedHeap.mark(self, in_use: [Handle], choose: fn(Counts) -> Direction) -> Marking
    fails HeapError {
  claim if @has_all(in_use) { succeeds } else { fails :freed_object }

  marks = marker.mark(@links, in_use.map(object => @id_of(object)), choose)
  marked = marks.marked.list().map(id => @objects.handle_of(id))
  Marking { marked, waves: marks.waves }
}

spec fn LinkedHeap.has_all(self, objects: [Handle]) -> Bool {
  every object in objects { @has(object) }
}

fn LinkedHeap.id_of(self, object: Handle) -> Id fails HeapError {
  @objects.id_of(object) else fail :freed_object
}
