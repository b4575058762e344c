// The run of cells that holds both of an object's lists, one end to a cell.
//
// Its targets fill it from the first cell up, and its holders from the last cell down. So the two
// share their spare room, and a link that's made both ways usually touches one cache line of it.

// Which of an object's two lists.
pub type Side = Int where 0 <= it <= 1

pub const targets: Side = 0
pub const holders: Side = 1

// Stands for a capacity. Those go up by two as far as 32, and then in eight steps to each doubling.
pub type Class = u8

const capacities: List<Size> = List.filled_by(256, class => {
  if class < 8 { 2 * class } else { (8 + class % 8) << (class / 8) }
})

pub inline fn capacity_of(class: Class) -> Size {
  claim result % 2 == 0

  capacities[class]
}

// The smallest class with this many cells.
pub fn class_for(cells: Size) -> Class {
  claim capacity_of(result) >= cells

  if cells <= 32 { return u8(cells.ceil_div(2)) }

  doublings = u64(cells - 1).bit_width() - 4
  u8(8 * doublings + ((cells - 1) >> doublings) - 7)
}

// Each word's top 33 bits are the size of one side's list. The rest of the two words are the first
// cell, in 54 bits, and the class.
pub type Block { words: [u64; 2] = [0, 0] }

const size_shift = 31
const rest: u64 = (1 << size_shift) - 1

pub fn Block.new() -> Block { Block {} }

pub inline fn Block.size(self, side: Side) -> Size { Int(@words[side] >> size_shift) }

pub inline fn Block.start(self) -> Size {
  Int((@words[0] & rest) | ((@words[1] & rest) >> 8 << size_shift))
}

pub inline fn Block.class(self) -> Class { u8.wrap(@words[1]) }

pub inline fn Block.capacity(self) -> Size { capacity_of(@class()) }

pub inline fn Block.filled(self) -> Size { @size(targets) + @size(holders) }

pub spec fn Block.cell_at(self, side: Side, position: Int) -> Int {
  if side == targets { @start() + position } else { @start() + @capacity() - 1 - position }
}

pub spec fn Block.is_placed_as(self, other: Block) -> Bool {
  @start() == other.start() and @class() == other.class()
}

pub inline fn Block.cell(self, side: Side, position: Size) -> Int {
  claim result == @cell_at(side, position)

  @start() + position + side * (@capacity() - 1 - 2 * position)
}

// Lengthens a list by one, and returns the new position. The block may now be too small.
pub inline fn Block.lengthen(edit self, side: Side) -> u32 {
  claim result == (old self).size(side) and @size(side) == Int(result) + 1
  claim @size(1 - side) == (old self).size(1 - side) and @is_placed_as(old self)

  position = u32(@size(side))
  @words[side] += 1 << size_shift
  position
}

pub inline fn Block.shorten(edit self, side: Side) {
  claim @size(side) == (old self).size(side) - 1
  claim @size(1 - side) == (old self).size(1 - side) and @is_placed_as(old self)

  @words[side] -= 1 << size_shift
}

pub inline fn Block.move_to(edit self, start: Size, class: Class) {
  require start < 1 << 54
  claim @start() == start and @class() == class
  claim @size(targets) == (old self).size(targets) and @size(holders) == (old self).size(holders)

  @words[0] = (@words[0] & ~rest) | (u64(start) & rest)
  @words[1] = (@words[1] & ~rest) | (u64(start) >> size_shift << 8) | u64(class)
}
