// Where a shard's blocks are, which only its own proofs need to know.
part of shard

spec fn Shard.end_in(self, slot: Int) -> End { @packing.end_in(@bytes, slot) }

spec fn Shard.has_bytes(self) -> Bool {
  @slot_count == 0 or @bytes.size >= @slot_count * @packing.width + packing.margin
}

spec fn are_apart(one: Int, one_size: Int, other: Int, other_size: Int) -> Bool {
  one_size == 0 or other_size == 0 or one + one_size <= other or other + other_size <= one
}

spec fn Shard.has_slots(self, start: Int, size: Int) -> Bool {
  start % 2 == 0 and start + size <= @slot_count
}

spec fn vacant_size(class: Int) -> Int {
  if 0 <= class < 256 { capacity_of(u8(class)) } else { 0 }
}

// No two blocks share a slot, whether they're vacant or not.
pub spec fn Shard.is_laid_out(self) -> Bool {
  @has_bytes()
    and @slot_count % 2 == 0
    and @vacant.size <= 256
    and (every block in @blocks { @has_slots(block.start(), block.capacity()) })
    and (every index, block in @blocks {
      every other in 0..index {
        are_apart(
          block.start(),
          block.capacity(),
          @blocks[other].start(),
          @blocks[other].capacity(),
        )
      }
    })
    and every class, starts in @vacant {
      every at, start in starts {
        @has_slots(start, vacant_size(class))
          and @is_clear_of_objects(start, vacant_size(class))
          and every other_class, other_starts in @vacant {
            every other_at, other in other_starts {
              (other_class == class and other_at == at)
                or are_apart(start, vacant_size(class), other, vacant_size(other_class))
            }
          }
      }
    }
}

spec fn Shard.is_clear_of_objects(self, start: Int, size: Int) -> Bool {
  every block in @blocks { are_apart(start, size, block.start(), block.capacity()) }
}

// Whether these slots are in no block at all, as happens while one changes hands.
spec fn Shard.is_spare(self, start: Int, size: Int) -> Bool {
  @has_slots(start, size) and @is_clear_of_objects(start, size) and every class, starts in @vacant {
    every other in starts { are_apart(start, size, other, vacant_size(class)) }
  }
}
