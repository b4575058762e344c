// A set of ids that gives up its lowest first. Adding or taking one visits a word on each of at
// most six levels, however many there are and whatever order they came in.
import masks
import ./id_set { IdCount, members_of }
import ./packing { Id }

pub type FreeIds {
  // The first level has a bit for each id. Each other has a bit for each word of the one before,
  // which is set unless that word is 0. The last has just one word.
  levels: List<List<u64>> = [],
  // No word of the first level before this one has any id, so most takes needn't go down the
  // levels.
  first_word: Size = 0,
}

pub fn FreeIds.new() -> FreeIds { FreeIds {} }

pub inline fn FreeIds.is_empty(self) -> Bool { @levels.last() is not some(top) or top[0] == 0 }

pub inline fn FreeIds.add(edit self, id: Id) {
  while @levels.is_empty() or Int(id) >> (6 * @levels.size) > 0 {
    @levels.push([u64(not @is_empty())])
  }

  @first_word = min(@first_word, id / 64)
  var at = Int(id)
  for edit words in @levels {
    words.grow_to(at / 64 + 1, 0)
    had_others = words[at / 64] != 0
    words[at / 64] |= u64(1) << (at % 64)
    if had_others { break }

    at /= 64
  }
}

pub inline fn FreeIds.take_lowest(edit self) -> Id {
  require not @is_empty()

  if @levels[0][@first_word] == 0 {
    @first_word = 0
    for level in reverse 1..@levels.size {
      @first_word = 64 * @first_word + masks.first_set_bit(@levels[level][@first_word])
    }
  }

  lowest = 64 * @first_word + masks.first_set_bit(@levels[0][@first_word])
  var at = lowest
  for edit words in @levels {
    at /= 64
    words[at] = masks.clear_first_set_bit(words[at])
    if words[at] != 0 { break }
  }

  u32(lowest)
}

// Keeps only the ids below `id_count`, and no spare room.
pub fn FreeIds.trim(edit self, id_count: IdCount) {
  all = replace(edit self, FreeIds())
  for group, members in (all.levels.first() else return).first_items(id_count.ceil_div(64)) {
    for id in members_of(group, members) {
      if id < id_count { @add(id) }
    }
  }

  for edit words in @levels { words.shrink_to_fit() }
}
