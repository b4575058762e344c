// How a link's end is stored: in as few bytes as the heap's ids and its longest list allow.

// An object's position in the heap.
pub type Id = u32

// One end of a link. `other` is the object at the far end, and `twin` is the far end's position in
// that object's list.
pub data End { other: Id, twin: u32 }

type Width = Int where 4 <= it <= 8
type Bits = Int where 0 <= it <= 32

// An end takes `width` bytes. Its low `id_bits` are the other object, and the rest are the twin.
pub type Packing { pub readonly width: Width, id_bits: Bits, id_mask: u32, twin_mask: u32 }

// An end is read as eight bytes, so storage has to go on for this many after its last one.
pub const margin = 4

// The narrowest packing for these. Twins get most of any spare bits, since a list can double much
// sooner than the heap does.
pub fn Packing.new(last_id: Id, last_twin: u32) -> Packing {
  needed = last_id.bit_width() + last_twin.bit_width()
  width = max(4, needed.ceil_div(8))
  id_bits = (last_id.bit_width() + (8 * width - needed) / 4).clamp(8 * width - 32, 32)
  Packing { width, id_bits, id_mask: low_bits(id_bits), twin_mask: low_bits(8 * width - id_bits) }
}

fn low_bits(count: Bits) -> u32 { u32((1 << count) - 1) }

pub inline fn Packing.fits(self, end: End) -> Bool {
  end.other <= @id_mask and end.twin <= @twin_mask
}

// Reads just the other object, from the end that starts at this byte.
pub inline fn Packing.load_other(self, bytes: [u8], at: Int) -> Id {
  bytes.load_le32(at) & @id_mask
}

pub inline fn Packing.load(self, bytes: [u8], at: Int) -> End {
  word = bytes.load_le64(at)
  End { other: u32.wrap(word) & @id_mask, twin: u32.wrap(word >> @id_bits) & @twin_mask }
}

// Two stores that overlap cover any width, without reading or touching the next end.
pub inline fn Packing.store(self, edit bytes: [u8], at: Int, end: End) {
  require @fits(end)

  word = u64(end.other) | (u64(end.twin) << @id_bits)
  bytes.store_le32(at, u32.wrap(word))
  bytes.store_le32(at + @width - 4, u32.wrap(word >> (8 * (@width - 4))))
}
