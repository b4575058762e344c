// Where a shard's blocks are, which only its own proofs need to know.
part of shard

spec fn Shard.end_in(self, cell: Int) -> End { @packing.end_in(@bytes, cell) }

spec fn Shard.has_bytes(self) -> Bool {
  @cell_count == 0 or @bytes.size >= @cell_count * @packing.width + packing.margin
}

spec fn are_apart(one: Int, one_size: Int, other: Int, other_size: Int) -> Bool {
  one_size == 0 or other_size == 0 or one + one_size <= other or other + other_size <= one
}

spec fn Shard.has_cells(self, start: Int, size: Int) -> Bool {
  start % 2 == 0 and start + size <= @cell_count
}

spec fn vacant_size(class: Int) -> Int {
  if 0 <= class < 256 { capacity_of(u8(class)) } else { 0 }
}

// No two blocks share a cell, whether they're vacant or not.
pub spec fn Shard.is_laid_out(self) -> Bool {
  @has_bytes()
    and @cell_count % 2 == 0
    and (every block in @blocks { @has_cells(block.start(), block.capacity()) })
    and (every index, block in @blocks {
      every other in 0..index {
        are_apart(
          block.start(),
          block.capacity(),
          @blocks[other].start(),
          @blocks[other].capacity(),
        )
      }
    })
    and every class, starts in @vacant {
      every at, start in starts {
        @has_cells(start, vacant_size(class))
          and @is_clear_of_objects(start, vacant_size(class))
          and every other_class, other_starts in @vacant {
            every other_at, other in other_starts {
              (other_class == class and other_at == at)
                or are_apart(start, vacant_size(class), other, vacant_size(other_class))
            }
          }
      }
    }
}

spec fn Shard.is_clear_of_objects(self, start: Int, size: Int) -> Bool {
  every block in @blocks { are_apart(start, size, block.start(), block.capacity()) }
}

// Whether these cells are in no block at all, as happens while one changes hands.
spec fn Shard.is_spare(self, start: Int, size: Int) -> Bool {
  @has_cells(start, size) and @is_clear_of_objects(start, size) and every class, starts in @vacant {
    every other in starts { are_apart(start, size, other, vacant_size(class)) }
  }
}

spec fn Shard.has_no_object_in(self, vacancies: Vacancies) -> Bool {
  every block in @blocks {
    every cell in block.start()..block.start() + block.capacity() { not vacancies.holds(cell) }
  }
}

// Whether the cells below `done` have been copied to where they end up.
spec fn Shard.has_slid(self, before: Shard, vacancies: Vacancies, done: Int) -> Bool {
  every cell in 0..done {
    vacancies.holds(cell) or @end_in(vacancies.closed(cell)) == before.end_in(cell)
  }
}

spec fn is_moved(block: Block, before: Block, vacancies: Vacancies) -> Bool {
  block.start() == vacancies.closed(before.start())
    and block.start() % 2 == 0
    and block.class() == before.class()
    and block.size(targets) == before.size(targets)
    and block.size(holders) == before.size(holders)
}

proof fn compacting_keeps_lists(before: Shard, after: Shard, vacancies: Vacancies) {
  require before.is_sound(), before.has_no_object_in(vacancies)
  require after.number == before.number,
    after.first_holders == before.first_holders,
    after.vacant.is_empty()
  require every index, block in after.blocks { is_moved(block, before.blocks[index], vacancies) }
  require after.cell_count == vacancies.closed(before.cell_count),
    after.cell_count % 2 == 0,
    after.has_bytes()
  require every cell in 0..before.cell_count {
    vacancies.holds(cell)
      or vacancies.closed(cell) >= after.cell_count
      or after.end_in(vacancies.closed(cell)) == before.end_in(cell)
  }

  claim after.is_same_as(before)

  prove every index, block in before.blocks {
    vacancies.closed(block.start() + block.capacity())
        == after.blocks[index].start() + block.capacity()
      and after.blocks[index].start() + block.capacity() <= after.cell_count
  } by {
    closing_keeps_order(vacancies, block.start(), block.start() + block.capacity())
  }

  prove every index, block in before.blocks {
    every other_index, other in before.blocks {
      if block.start() + block.capacity() <= other.start() {
        after.blocks[index].start() + block.capacity() <= after.blocks[other_index].start()
      }
    }
  }

  prove after.is_laid_out()
  prove every index, block in before.blocks {
    every offset in 0..block.capacity() {
      after.end_in(after.blocks[index].start() + offset) == before.end_in(block.start() + offset)
    }
  } by {
    closing_keeps_order(vacancies, block.start(), block.start() + offset)
  }

  prove after.has_ends_of(before)
}

spec fn are_lengthened(
  blocks: [Block],
  before: [Block],
  lists: [ListNumber],
  done: Int,
  too_small: [Int],
) -> Bool {
  blocks.size == before.size and every index, block in blocks {
    was = before[index]
    block.is_placed_as(was)
      and block.size(targets) == was.size(targets) + count_in(lists, 2 * index, done)
      and block.size(holders) == was.size(holders) + count_in(lists, 2 * index + 1, done)
      and (block.filled() <= block.capacity()
        or was.filled() > was.capacity()
        or too_small.has(index))
  }
}

// Every block has room for its old lists, and for its new ones unless it's still to be enlarged.
spec fn Shard.is_roomy_but_for(self, indexes: [Int], done: Int, before: Shard) -> Bool {
  (every index: Int {
    every side: Side {
      before.size_at(index, side) <= min(@size_at(index, side), @capacity_at(index))
    }
  })
    and every index in 0..@id_count() {
      @size_at(index, targets) + @size_at(index, holders) <= @capacity_at(index)
        or any at in max(done, 0)..indexes.size { indexes[at] == index }
    }
}

// Whether the cells and the first holders are up to date for the new ends below `done`.
spec fn Shard.has_noted(
  self,
  before: Shard,
  lists: [ListNumber],
  others: [Id],
  cells: [Int],
  done: Int,
) -> Bool {
  done <= min(lists.size, min(others.size, cells.size))
    and (every at in 0..done {
      cells[at] == @cell_at(lists[at] / 2, lists[at] % 2, before.position_for(lists, at))
    })
    and every index in 0..@id_count() {
      if before.size_at(index, holders) > 0 or count_in(lists, 2 * index + 1, done) == 0 {
        @first_holder_at(index) == before.first_holder_at(index)
      } else {
        any at in 0..done {
          lists[at] == 2 * index + 1
            and before.position_for(lists, at) == 0
            and @first_holder_at(index) == others[at]
        }
      }
    }
}

proof fn count_rises(lists: [ListNumber], at: Int, limit: Int) {
  require 0 <= at < limit <= lists.size
  decreases limit
  claim count_in(lists, lists[at], at) < count_in(lists, lists[at], limit)

  if at + 1 < limit { count_rises(lists, at, limit - 1) }
}

proof fn unnamed_list_has_no_count(lists: [ListNumber], list: Int, limit: Int) {
  require every other in lists { other != list }
  claim count_in(lists, list, limit) == 0
}

// Each new end has a cell to itself, which no old end has.
proof fn new_cells_are_free(
  shard: Shard,
  before: Shard,
  lists: [ListNumber],
  others: [Id],
  cells: [Int],
) {
  require shard.is_ready(before, lists, others, cells)
  claim shard.has_bytes()
    and cells.size == lists.size
    and every cell in cells { 0 <= cell < shard.cell_count }
  claim every at in 0..cells.size {
    every earlier in 0..at { cells[earlier] != cells[at] }
  }

  claim every index: Int {
    every side: Side {
      every position in 0..before.size_at(index, side) {
        every cell in cells { cell != shard.cell_at(index, side, position) }
      }
    }
  }

  prove every at, list in lists {
    before.size_at(list / 2, list % 2)
      <= before.position_for(lists, at)
      < shard.size_at(list / 2, list % 2)
  } by {
    count_rises(lists, at, lists.size)
  }

  prove every at in 0..cells.size {
    every earlier in 0..at { cells[earlier] != cells[at] }
  } by {
    count_rises(lists, earlier, at)
    cells_differ(
      shard,
      lists[at] / 2,
      lists[at] % 2,
      before.position_for(lists, at),
      lists[earlier] / 2,
      lists[earlier] % 2,
      before.position_for(lists, earlier),
    )
  }

  prove every index: Int {
    every side: Side {
      every position in 0..before.size_at(index, side) {
        every at, cell in cells { cell != shard.cell_at(index, side, position) }
      }
    }
  } by {
    cells_differ(
      shard,
      lists[at] / 2,
      lists[at] % 2,
      before.position_for(lists, at),
      index,
      side,
      position,
    )
  }
}

proof fn cells_differ(
  shard: Shard,
  index: Int,
  side: Side,
  position: Int,
  other: Int,
  other_side: Side,
  other_position: Int,
) {
  require shard.is_laid_out(), shard.has_room_for_lists()
  require 0 <= position < shard.size_at(index, side),
    0 <= other_position < shard.size_at(other, other_side)
  claim (index, side, position) == (other, other_side, other_position)
    or shard.cell_at(index, side, position) != shard.cell_at(other, other_side, other_position)
}

proof fn writing_makes_sound(
  ready: Shard,
  shard: Shard,
  before: Shard,
  lists: [ListNumber],
  others: [Id],
  cells: [Int],
) {
  require ready.is_ready(before, lists, others, cells), cells.size == others.size
  require identical(shard, Shard { ..ready, bytes: shard.bytes }),
    shard.bytes.size == ready.bytes.size
  require every at, cell in cells { shard.end_in(cell).other == others[at] }
  require every cell: Cell { cells.has(cell) or shard.end_in(cell) == ready.end_in(cell) }
  claim shard.is_sound() and shard.is_lengthened(before, lists)
  claim every at, list in lists {
    at < cells.size
      and cells[at] == shard.cell_at(list / 2, list % 2, before.position_for(lists, at))
  }

  unfold ready.is_ready(before, lists, others, cells)
  new_cells_are_free(ready, before, lists, others, cells)
  prove shard.has_ends_of(before)
  prove shard.knows_first_holders()
}

pub proof fn repacking_keeps_lists(before: Shard, shard: Shard) {
  require before.is_sound(), shard.is_repacked(before)
  claim shard.is_same_as(before)
}

pub proof fn repacking_keeps_ready(
  ready: Shard,
  shard: Shard,
  before: Shard,
  lists: [ListNumber],
  others: [Id],
  cells: [Int],
) {
  require ready.is_ready(before, lists, others, cells)
  claim ready.is_laid_out()
  claim if shard.is_repacked(ready) { shard.is_ready(before, lists, others, cells) } by {
    prove shard.is_laid_out() and shard.has_room_for_lists()
    prove shard.has_ends_of(before)
  }

  unfold ready.is_ready(before, lists, others, cells)
}
