// The vacant parts of a shard's cells, as needed to slide the rest together.
import masks
import ./id_set { bits_from }

// Every block has an even number of cells, so each bit stands for two.
pub type Vacancies { words: List<u64> }

pub spec fn Vacancies.holds(self, cell: Int) -> Bool {
  0 <= cell and cell / 128 < @words.size and has_bit(@words[cell / 128], cell / 2 % 64)
}

// Where a cell ends up, which is the number of cells before it that aren't vacant.
pub spec fn Vacancies.closed(self, cell: Int) -> Int {
  claim 0 <= result <= max(cell, 0)

  if cell <= 0 { 0 } else { @closed(cell - 1) + Int(not @holds(cell - 1)) }
}

pub fn Vacancies.new(cell_count: Size) -> Vacancies {
  claim every cell: Int { not result.holds(cell) }

  Vacancies { words: List.filled(cell_count / 128 + 1, 0) }
}

pub fn Vacancies.add(edit self, start: Size, end: Size) {
  claim every cell: Size {
    @holds(cell) == ((old self).holds(cell) or start / 2 <= cell / 2 < end / 2)
  }

  for number in start / 128..end.ceil_div(128) {
    @words[number] |= bits_from(start / 2 - 64 * number) & ~bits_from(end / 2 - 64 * number)
  }
}

// The first cell from this one on that is vacant, or that isn't, or else the limit.
pub inline fn Vacancies.next(self, from: Size, is_vacant: Bool, limit: Size) -> Size {
  claim result <= limit and (result == limit or (result % 2 == 0 and @holds(result) == is_vacant))
  claim if from % 2 == 0 and from <= limit { from <= result }
  claim every cell in from..result { @holds(cell) != is_vacant }

  flip = if is_vacant { 0 } else { u64.max_value() }
  for number in from / 128..limit.ceil_div(128) {
    wanted = (@words[number] ^ flip) & bits_from(from / 2 - 64 * number)
    prove every bit in 0..64 {
      has_bit(wanted, bit)
        == (has_bit(@words[number], bit) == is_vacant and bit >= from / 2 - 64 * number)
    }

    if wanted != 0 {
      return min(128 * number + 2 * masks.first_set_bit(wanted), limit)
    }
  }

  limit
}

// Says quickly where a block ends up. `before` counts the bits in the earlier words.
pub type Gaps { pub readonly vacancies: Vacancies, before: List<Size> }
  where before.size == vacancies.words.size
  claim every number, count in @before {
    @vacancies.closed(128 * number) == 128 * number - 2 * count
  }

pub fn Gaps.new(take vacancies: Vacancies) -> Gaps {
  claim identical(result.vacancies, vacancies)

  var before = List<Size>(), total: Size = 0
  before.reserve(vacancies.words.size)
  for number, word in vacancies.words {
    invariant before.size == number and vacancies.closed(128 * number) == 128 * number - 2 * total

    proof bits_are_counted(vacancies, number, 64)
    before.push(total)
    total += word.count_ones()
  }

  Gaps { vacancies, before }
}

// Where a block's first cell ends up.
pub inline fn Gaps.closed(self, start: Size) -> Size {
  claim if start % 2 == 0 { result == @vacancies.closed(start) and result % 2 == 0 }

  lower = @vacancies.words[start / 128] & ~bits_from(start / 2 % 64)
  proof bits_are_counted(@vacancies, start / 128, start / 2 % 64)
  start - 2 * (@before[start / 128] + lower.count_ones())
}

proof fn bits_are_counted(vacancies: Vacancies, number: Int, bits: Int) {
  require 0 <= number < vacancies.words.size, 0 <= bits <= 64
  decreases bits
  claim vacancies.closed(128 * number + 2 * bits)
    == vacancies.closed(128 * number)
      + 2 * (bits - (vacancies.words[number] & ~bits_from(bits)).count_ones())

  if bits > 0 {
    bits_are_counted(vacancies, number, bits - 1)
    one_more_bit(vacancies.words[number], bits - 1)
  }
}

proof fn one_more_bit(word: u64, bit: Int) {
  require 0 <= bit < 64
  claim (word & ~bits_from(bit + 1)).count_ones()
    == (word & ~bits_from(bit)).count_ones() + Int(has_bit(word, bit))
}

// Cells stay in order, and a run that has no vacant cell stays together.
pub proof fn closing_keeps_order(vacancies: Vacancies, start: Int, end: Int) {
  require 0 <= start <= end
  decreases end - start

  spec distance = vacancies.closed(end) - vacancies.closed(start)
  claim 0 <= distance <= end - start
  claim if every cell in start..end { not vacancies.holds(cell) } { distance == end - start }
  claim if every cell in start..end { vacancies.holds(cell) } { distance == 0 }

  if start < end { closing_keeps_order(vacancies, start, end - 1) }
}
