// Frees objects that have large values, and checks that the program gets their memory back with no
// trim.
import wavemark { LinkedHeap }
import ../support/insist { insist }
import ../support/measure { allocated }

type Call = collect | follow_up | collect_by

fn main() {
  for call in Call.all { free_large_values(call) }
}

fn free_large_values(call: Call) {
  start = allocated()
  var heap = LinkedHeap<Text>.new()
  r = heap.add("R")
  for _ in 0..100 { _ = heap.add("x".repeat(1_000_000)) }
  k = heap.add("K")
  heap.link(r, k)
  insist(allocated() - start > 100_000_000, "the values take their memory")

  freed = match call {
    :collect => heap.collect([r]).freed.size
    :follow_up => heap.follow_up([r]).freed.size
    :collect_by => heap.collect_by([r], _ => :inward).freed.size
  }

  insist(freed == 100, "{call} frees the hundred")
  insist(allocated() - start < 1_000_000, "{call} gives back their values' memory")
  insist(heap.get(r) == "R" and heap.get(k) == "K", "the survivors have their values")
}
