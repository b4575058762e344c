// How a link's end is stored: in as few bytes as the heap's ids and its longest list allow.

// An object's position in the heap.
pub type Id = u32

// One end of a link. `other` is the object at the far end, and `twin` is the far end's position in
// that object's list.
pub data End { other: Id, twin: u32 }

// A cell is the room for one end, and this is its position among the others. The range only keeps
// its offset in bytes from overflowing.
pub type Cell = Int where -(1 << 58) <= it <= 1 << 58

type Width = Int where 4 <= it <= 8
type Bits = Int where 0 <= it <= 32

// An end takes `width` bytes. Its low `id_bits` are the other object, and the rest are the twin.
pub type Packing { pub readonly width: Width, id_bits: Bits, id_mask: u32, twin_mask: u32 }
  claim 8 * @width - 32 <= @id_bits
  claim @id_mask == (1 << @id_bits) - 1 and @twin_mask == (1 << (8 * @width - @id_bits)) - 1

// The end that's stored in a cell of these bytes.
pub spec fn Packing.end_in(self, bytes: [u8], cell: Int) -> End {
  opaque
  if 0 <= cell and cell * @width + 8 <= bytes.size {
    @load(bytes, cell * @width)
  } else {
    End { other: 0, twin: 0 }
  }
}

// An end is read as eight bytes, so storage has to go on for this many after its last one.
pub const margin = 4

// The narrowest packing for these. Twins get most of any spare bits, since a list can double much
// sooner than the heap does.
pub fn Packing.new(last_id: Id, last_twin: u32) -> Packing {
  claim result.fits(End { other: last_id, twin: last_twin })

  needed = last_id.bit_width() + last_twin.bit_width()
  width = max(4, needed.ceil_div(8))
  id_bits = (last_id.bit_width() + (8 * width - needed) / 4).clamp(8 * width - 32, 32)
  Packing { width, id_bits, id_mask: low_bits(id_bits), twin_mask: low_bits(8 * width - id_bits) }
}

fn low_bits(count: Bits) -> u32 { u32((1 << count) - 1) }

pub inline fn Packing.fits(self, end: End) -> Bool {
  end.other <= @id_mask and end.twin <= @twin_mask
}

// Reads just the other object, from the end that starts at this byte.
pub inline fn Packing.load_other(self, bytes: [u8], at: Int) -> Id {
  claim if at + 8 <= bytes.size { result == @load(bytes, at).other }

  bytes.load_le32(at) & @id_mask
}

pub inline fn Packing.load(self, bytes: [u8], at: Int) -> End { @unpacked(bytes.load_le64(at)) }

pub inline fn Packing.end(self, bytes: [u8], cell: Cell) -> End {
  claim result == @end_in(bytes, cell)

  @load(bytes, cell * @width)
}

inline fn Packing.unpacked(self, word: u64) -> End {
  End { other: u32.wrap(word) & @id_mask, twin: u32.wrap(word >> @id_bits) & @twin_mask }
}

inline fn Packing.packed(self, end: End) -> u64 {
  claim if @fits(end) { @unpacked(result) == end } by {
    halves_come_back(end.other, end.twin, @id_bits)
  }

  u64(end.other) | (u64(end.twin) <<% @id_bits)
}

proof fn halves_come_back(low: u32, high: u32, bits: Bits) {
  require low < 1 << bits

  spec word = u64(low) | (u64(high) <<% bits)
  claim u32.wrap(word >> bits) == high
  claim u32.wrap(word) & u32((1 << bits) - 1) == low
}

// Two stores that overlap cover any width, without reading or touching the next end.
pub inline fn Packing.store(self, edit bytes: [u8], cell: Cell, end: End) {
  require @fits(end)
  claim bytes.size == old bytes.size
  claim every byte in 0..cell * @width { bytes[byte] == (old bytes)[byte] }
  claim if cell * @width + 8 <= bytes.size { @end_in(bytes, cell) == end }
  claim every other: Int {
    other == cell or @end_in(bytes, other) == @end_in(old bytes, other)
  } by {
    if 0 <= other and other * @width + 8 <= bytes.size {
      only_own_bytes_matter(self, bytes, other, old bytes, other)
    }
  }

  (at, word) = (cell * @width, @packed(end))
  bytes.store_le32(at, u32.wrap(word))
  bytes.store_le32(at + @width - 4, u32.wrap(word >> (8 * (@width - 4))))
  proof if at + 8 <= bytes.size {
    prove @low_bytes(bytes.load_le64(at)) == @low_bytes(word) by { cases @width }
    low_bytes_decide(self, bytes.load_le64(at), word)
  }
}

// Rewrites the first `count` ends in place, from the last one down.
pub inline fn Packing.widen(self, wider: Packing, edit bytes: [u8], count: Size) {
  spec fits = @width <= wider.width and count * wider.width + margin <= old bytes.size
  require count > 0
  claim bytes.size == old bytes.size
  claim if fits {
    every cell in 0..count { wider.end_in(bytes, cell) == @end_in(old bytes, cell) }
  }

  // Each end is read a step early, since a load that overlaps the last store would have to wait.
  var end = @end(bytes, count - 1)
  for cell in reverse 1..count {
    invariant if fits {
      end == @end_in(old bytes, cell - 1)
        and (every byte in 0..cell * wider.width { bytes[byte] == (old bytes)[byte] })
        and every later in cell..count { wider.end_in(bytes, later) == @end_in(old bytes, later) }
    }

    before = @end(bytes, cell - 1)

    wider.store(edit bytes, cell, replace(edit end, before))
  }

  wider.store(edit bytes, 0, end)
}

spec fn Packing.low_bytes(self, word: u64) -> u64 { word & (u64.max_value() >> (64 - 8 * @width)) }

proof fn low_bytes_decide(packing: Packing, one: u64, other: u64) {
  require packing.low_bytes(one) == packing.low_bytes(other)
  claim packing.unpacked(one) == packing.unpacked(other)
}

// Reading an end takes in some of the next one's bytes, but they make no difference.
pub proof fn only_own_bytes_matter(packing: Packing, one: [u8], from: Int, other: [u8], to: Int) {
  spec width = packing.width

  require 0 <= from, from * width + 8 <= one.size, 0 <= to, to * width + 8 <= other.size
  require every byte in 0..width { one[from * width + byte] == other[to * width + byte] }

  claim packing.end_in(one, from) == packing.end_in(other, to)

  spec (a, b) = (one.load_le64(from * width), other.load_le64(to * width))
  low_bytes_decide(packing, a, b)
}
