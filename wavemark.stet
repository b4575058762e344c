// A heap of densely linked objects, whose collector marks from both directions.

pub module

import ./core/graph { Graph, Id }
import ./core/slots { Slots }

// Refers to an object, and finds nothing once that's freed. It takes eight bytes, and can be a
// Map's key. Use it only with the heap that it came from.
pub type Handle = slots.Handle

// A call that fails changes nothing.
pub type HeapError = freed_object | too_many_objects | too_many_links

HeapError is Shown {
  fn text(self) -> Text {
    match self {
      :freed_object => "the handle's object has been freed"
      :too_many_objects => "a heap has room for only 2^32 objects"
      :too_many_links => "an object has room for only 2^32 targets and 2^32 holders"
    }
  }
}

// Each object has a value. A link goes from a holder to a target, and keeps the target alive for as
// long as the holder is. A handle that's only stored in a value keeps nothing alive.
pub type LinkedHeap<T: Owned> { objects: Slots<T>, links: Graph }

pub fn LinkedHeap.new() -> LinkedHeap<T> { LinkedHeap { objects: Slots<T>.new(), links: Graph() } }

pub fn LinkedHeap.object_count(self) -> Int { @objects.size }

pub fn LinkedHeap.link_count(self) -> Int { @links.link_count }

// Adds an object that has no links yet.
pub fn LinkedHeap.add(edit self, take value: T) -> Handle fails HeapError {
  object = @objects.add(value) else fail :too_many_objects
  @links.include(@objects.id_of(object) else panic("the object was just added"))
  object
}

// Returns false once the object has been freed.
pub fn LinkedHeap.has(self, object: Handle) -> Bool { @objects.id_of(object) is not none }

// Returns the object's value, which `if edit heap.get(object) is some(value)` can change in place.
pub fn LinkedHeap.get(self, object: Handle) -> edit T? { try @objects.get(object) }

// Adds a link, in constant time (amortized). Links are counted as pointers would be, so one that's
// made twice has to be removed twice.
pub fn LinkedHeap.link(edit self, holder: Handle, target: Handle) fails HeapError {
  if not @links.link(@id_of(holder), @id_of(target)) { fail :too_many_links }
}

// Removes one link, and returns whether there was one. It searches the holder's targets or the
// target's holders, whichever are fewer.
pub fn LinkedHeap.unlink(edit self, holder: Handle, target: Handle) -> ignorable Bool
    fails HeapError {
  @links.unlink(@id_of(holder), @id_of(target))
}

// What this object links to, once for each link, in no particular order.
pub fn LinkedHeap.targets(self, holder: Handle) -> List<Handle> fails HeapError {
  @links.targets[@id_of(holder)].map(end => @objects.handle_of(end.other))
}

// What links to this object, once for each link, in no particular order.
pub fn LinkedHeap.holders(self, target: Handle) -> List<Handle> fails HeapError {
  @links.holders[@id_of(target)].map(end => @objects.handle_of(end.other))
}

fn LinkedHeap.id_of(self, object: Handle) -> Id fails HeapError {
  @objects.id_of(object) else fail :freed_object
}
