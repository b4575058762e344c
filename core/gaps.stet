// The vacant parts of a shard's slots, as needed to slide the rest together.
import bitset { BitSet }
import ./id_set { members_of }

// Every block has an even number of slots, so each bit stands for two. `before` counts the bits in
// the earlier words.
pub type Gaps { words: List<u64>, before: List<Size> }

// `vacant_pairs` has n if slots 2n and 2n + 1 are vacant.
pub fn Gaps.new(vacant_pairs: BitSet, slot_count: Size) -> Gaps {
  var words = copy vacant_pairs.key(), total = 0
  words.grow_to(slot_count / 128 + 1, 0)
  before: List<Size> = words.map(word => replace(edit total, total + word.count_ones()))
  Gaps { words, before }
}

// Where a block's first slot ends up.
pub inline fn Gaps.closed(self, start: Size) -> Int {
  lower = @words[start / 128] & ((u64(1) << (start / 2 % 64)) - 1)
  start - 2 * (@before[start / 128] + lower.count_ones())
}

// Calls `visit(start, end)` for each run of slots between the gaps, in order.
pub inline fn Gaps.each_run(self, slot_count: Size, visit: fn(Size, Size)) {
  var start = 0, is_in_gap = false
  for number, word in @words {
    edges = word ^ ((word <<% 1) | u64(Int(is_in_gap)))
    for bit in members_of(0, edges) {
      slot = 128 * number + 2 * Int(bit)
      if is_in_gap { start = slot } else { visit(start, slot) }
      is_in_gap = not is_in_gap
    }
  }

  visit(start, slot_count)
}
