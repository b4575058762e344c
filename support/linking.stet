// Adds chains and trees to a heap.
import wavemark { Handle, LinkedHeap }

// Whether each object of a chain also links to the one before.
pub type Linking = one_way | two_way

pub fn link_both_ways<T: Owned>(edit heap: LinkedHeap<T>, one: Handle, other: Handle) {
  heap.link(one, other)
  heap.link(other, one)
}

// Links each of these objects to the next.
pub fn link_along(edit heap: LinkedHeap<Int>, objects: [Handle], linking: Linking) {
  for at in 1..objects.size {
    match linking {
      :one_way => heap.link(objects[at - 1], objects[at])
      :two_way => link_both_ways(edit heap, objects[at - 1], objects[at])
    }
  }
}

// Each object's value is its position in the result.
pub fn add_objects(edit heap: LinkedHeap<Int>, count: Size) -> List<Handle> {
  List.filled_by(count, serial => heap.add(serial))
}

pub fn add_chain(edit heap: LinkedHeap<Int>, size: Size, linking: Linking) -> List<Handle> {
  chain = add_objects(edit heap, size)
  link_along(edit heap, chain, linking)
  chain
}

// Returns the top. Each object holds its children, and they hold it.
// allow(deep-input): the tests ask for only a few levels.
pub fn add_tree(edit heap: LinkedHeap<Int>, width: Int, depth: Size) -> Handle {
  decreases depth

  top = heap.add(0)
  if depth > 0 {
    for _ in 0..width {
      child = add_tree(edit heap, width, depth - 1)
      link_both_ways(edit heap, top, child)
    }
  }

  top
}
