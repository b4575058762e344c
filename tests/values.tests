// A freed object's value is dropped by the call that frees it. test/values.stet checks real memory.
import random
import wavemark { Handle, LinkedHeap }
import ../support/choice { any_of }
import ../support/measure { memory_of }

const value_size = 100_000

test "a heap holds only its objects' values, straight after any call that frees" (seed: u64) {
  var rng = random.new(seed), heap = LinkedHeap<Text>.new(), alive = List<Handle>()
  value = "x".repeat(value_size)
  for _ in 0..8 {
    for _ in 0..1 + rng.below(6) { alive.push(heap.add(value)) }
    for _ in 0..rng.below(8) {
      (holder, target) = (any_of(alive, edit rng), any_of(alive, edit rng))
      if not heap.unlink(holder, target) { heap.link(holder, target) }
    }

    in_use = alive.filter(_ => rng.chance(0.3))
    match rng.below(4) {
      0 => heap.collect(in_use)
      1 => heap.collect_by(in_use, _ => if rng.chance(0.5) { :inward } else { :outward })
      else => heap.follow_up(in_use)
    }

    // All the rest of the heap is smaller than one value.
    alive.retain(object => heap.has(object))
    expect memory_of(heap) / value_size == alive.size
    if rng.chance(0.2) { heap.trim() }
  }
}
