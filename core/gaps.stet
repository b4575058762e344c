// The vacant parts of a shard's slots, as needed to slide the rest together.
import masks
import ./id_set { bits_from }

// Every block has an even number of slots, so each bit stands for two.
pub type Vacancies { words: List<u64> }

pub spec fn Vacancies.holds(self, slot: Int) -> Bool {
  0 <= slot and slot / 128 < @words.size and has_bit(@words[slot / 128], slot / 2 % 64)
}

// Where a slot ends up, which is the number of slots before it that aren't vacant.
pub spec fn Vacancies.closed(self, slot: Int) -> Int {
  claim 0 <= result <= max(slot, 0)

  if slot <= 0 { 0 } else { @closed(slot - 1) + Int(not @holds(slot - 1)) }
}

pub fn Vacancies.new(slot_count: Size) -> Vacancies {
  claim every slot: Int { not result.holds(slot) }

  Vacancies { words: List.filled(slot_count / 128 + 1, 0) }
}

pub fn Vacancies.add(edit self, start: Size, end: Size) {
  claim every slot: Size {
    @holds(slot) == ((old self).holds(slot) or start / 2 <= slot / 2 < end / 2)
  }

  for number in start / 128..end.ceil_div(128) {
    @words[number] |= bits_from(start / 2 - 64 * number) & ~bits_from(end / 2 - 64 * number)
  }
}

// The first slot from this one on that is vacant, or that isn't, or else the limit.
pub inline fn Vacancies.next(self, from: Size, is_vacant: Bool, limit: Size) -> Size {
  claim result <= limit and (result == limit or (result % 2 == 0 and @holds(result) == is_vacant))
  claim if from % 2 == 0 and from <= limit { from <= result }
  claim every slot in from..result { @holds(slot) != is_vacant }

  flip = if is_vacant { 0 } else { u64.max_value() }
  for number in from / 128..limit.ceil_div(128) {
    wanted = (@words[number] ^ flip) & bits_from(from / 2 - 64 * number)
    prove every bit in 0..64 {
      has_bit(wanted, bit)
        == (has_bit(@words[number], bit) == is_vacant and bit >= from / 2 - 64 * number)
    }

    if wanted != 0 {
      return min(128 * number + 2 * masks.first_set_bit(wanted), limit)
    }
  }

  limit
}

// Says quickly where a block ends up. `before` counts the bits in the earlier words.
pub type Gaps { pub readonly vacancies: Vacancies, before: List<Size> }
  where before.size == vacancies.words.size
  claim every number, count in @before {
    @vacancies.closed(128 * number) == 128 * number - 2 * count
  }

pub fn Gaps.new(take vacancies: Vacancies) -> Gaps {
  claim identical(result.vacancies, vacancies)

  var before = List<Size>(), total: Size = 0
  before.reserve(vacancies.words.size)
  for number, word in vacancies.words {
    invariant before.size == number and vacancies.closed(128 * number) == 128 * number - 2 * total

    proof bits_are_counted(vacancies, number, 64)
    before.push(total)
    total += word.count_ones()
  }

  Gaps { vacancies, before }
}

// Where a block's first slot ends up.
pub inline fn Gaps.closed(self, start: Size) -> Size {
  claim if start % 2 == 0 { result == @vacancies.closed(start) and result % 2 == 0 }

  lower = @vacancies.words[start / 128] & ~bits_from(start / 2 % 64)
  proof bits_are_counted(@vacancies, start / 128, start / 2 % 64)
  start - 2 * (@before[start / 128] + lower.count_ones())
}

proof fn bits_are_counted(vacancies: Vacancies, number: Int, bits: Int) {
  require 0 <= number < vacancies.words.size, 0 <= bits <= 64
  decreases bits
  claim vacancies.closed(128 * number + 2 * bits)
    == vacancies.closed(128 * number)
      + 2 * (bits - (vacancies.words[number] & ~bits_from(bits)).count_ones())

  if bits > 0 {
    bits_are_counted(vacancies, number, bits - 1)
    one_more_bit(vacancies.words[number], bits - 1)
  }
}

proof fn one_more_bit(word: u64, bit: Int) {
  require 0 <= bit < 64
  claim (word & ~bits_from(bit + 1)).count_ones()
    == (word & ~bits_from(bit)).count_ones() + Int(has_bit(word, bit))
}

// Slots stay in order, and a run that has no vacant slot stays together.
pub proof fn closing_keeps_order(vacancies: Vacancies, start: Int, end: Int) {
  require 0 <= start <= end
  decreases end - start

  spec distance = vacancies.closed(end) - vacancies.closed(start)
  claim 0 <= distance <= end - start
  claim if every slot in start..end { not vacancies.holds(slot) } { distance == end - start }
  claim if every slot in start..end { vacancies.holds(slot) } { distance == 0 }

  if start < end { closing_keeps_order(vacancies, start, end - 1) }
}
