// Where a shard's blocks are, which only its own proofs need to know.
part of shard

spec fn Shard.end_in(self, slot: Int) -> End { @packing.end_in(@bytes, slot) }

spec fn Shard.has_bytes(self) -> Bool {
  @slot_count == 0 or @bytes.size >= @slot_count * @packing.width + packing.margin
}

spec fn are_apart(one: Int, one_size: Int, other: Int, other_size: Int) -> Bool {
  one_size == 0 or other_size == 0 or one + one_size <= other or other + other_size <= one
}

spec fn Shard.has_slots(self, start: Int, size: Int) -> Bool {
  start % 2 == 0 and start + size <= @slot_count
}

spec fn vacant_size(class: Int) -> Int {
  if 0 <= class < 256 { capacity_of(u8(class)) } else { 0 }
}

// No two blocks share a slot, whether they're vacant or not.
pub spec fn Shard.is_laid_out(self) -> Bool {
  @has_bytes()
    and @slot_count % 2 == 0
    and @vacant.size <= 256
    and (every block in @blocks { @has_slots(block.start(), block.capacity()) })
    and (every index, block in @blocks {
      every other in 0..index {
        are_apart(
          block.start(),
          block.capacity(),
          @blocks[other].start(),
          @blocks[other].capacity(),
        )
      }
    })
    and every class, starts in @vacant {
      every at, start in starts {
        @has_slots(start, vacant_size(class))
          and @is_clear_of_objects(start, vacant_size(class))
          and every other_class, other_starts in @vacant {
            every other_at, other in other_starts {
              (other_class == class and other_at == at)
                or are_apart(start, vacant_size(class), other, vacant_size(other_class))
            }
          }
      }
    }
}

spec fn Shard.is_clear_of_objects(self, start: Int, size: Int) -> Bool {
  every block in @blocks { are_apart(start, size, block.start(), block.capacity()) }
}

// Whether these slots are in no block at all, as happens while one changes hands.
spec fn Shard.is_spare(self, start: Int, size: Int) -> Bool {
  @has_slots(start, size) and @is_clear_of_objects(start, size) and every class, starts in @vacant {
    every other in starts { are_apart(start, size, other, vacant_size(class)) }
  }
}

spec fn Shard.has_no_object_in(self, vacancies: Vacancies) -> Bool {
  every block in @blocks {
    every slot in block.start()..block.start() + block.capacity() { not vacancies.holds(slot) }
  }
}

// Whether the slots below `done` have been copied to where they end up.
spec fn Shard.has_slid(self, before: Shard, vacancies: Vacancies, done: Int) -> Bool {
  every slot in 0..done {
    vacancies.holds(slot) or @end_in(vacancies.closed(slot)) == before.end_in(slot)
  }
}

spec fn is_moved(block: Block, before: Block, vacancies: Vacancies) -> Bool {
  block.start() == vacancies.closed(before.start())
    and block.start() % 2 == 0
    and block.class() == before.class()
    and block.size(targets) == before.size(targets)
    and block.size(holders) == before.size(holders)
}

proof fn compacting_keeps_lists(before: Shard, after: Shard, vacancies: Vacancies) {
  require before.is_sound(), before.has_no_object_in(vacancies)
  require after.number == before.number,
    after.first_holders == before.first_holders,
    after.vacant.is_empty()
  require every index, block in after.blocks { is_moved(block, before.blocks[index], vacancies) }
  require after.slot_count == vacancies.closed(before.slot_count),
    after.slot_count % 2 == 0,
    after.has_bytes()
  require every slot in 0..before.slot_count {
    vacancies.holds(slot)
      or vacancies.closed(slot) >= after.slot_count
      or after.end_in(vacancies.closed(slot)) == before.end_in(slot)
  }

  claim after.is_same_as(before)

  prove every index, block in before.blocks {
    vacancies.closed(block.start() + block.capacity())
        == after.blocks[index].start() + block.capacity()
      and after.blocks[index].start() + block.capacity() <= after.slot_count
  } by {
    closing_keeps_order(vacancies, block.start(), block.start() + block.capacity())
    closing_keeps_order(vacancies, block.start() + block.capacity(), before.slot_count)
  }

  prove every index, block in before.blocks {
    every other_index, other in before.blocks {
      if block.start() + block.capacity() <= other.start() {
        after.blocks[index].start() + block.capacity() <= after.blocks[other_index].start()
      }
    }
  } by {
    closing_keeps_order(vacancies, block.start() + block.capacity(), other.start())
  }

  prove after.is_laid_out()
  prove every index, block in before.blocks {
    every offset in 0..block.capacity() {
      after.end_in(after.blocks[index].start() + offset) == before.end_in(block.start() + offset)
    }
  } by {
    closing_keeps_order(vacancies, block.start(), block.start() + offset)
  }

  prove after.has_ends_of(before)
}
