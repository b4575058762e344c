test "an end reads back as it was stored, and leaves its neighbors alone" (end: End) {
  (id_bits, twin_bits) = (each(0, 1, 15, 21, 31, 32), each(0, 1, 11, 19, 31, 32))
  last = End { other: low_bits(id_bits), twin: low_bits(twin_bits) }
  small = End { other: end.other & last.other, twin: end.twin & last.twin }
  packing = Packing(last.other, last.twin)

  var bytes = List.filled(3 * packing.width + margin, u8(0))
  packing.store(edit bytes, 0, last)
  packing.store(edit bytes, 2, last)
  packing.store(edit bytes, 1, small)
  expect [0, 1, 2].map(cell => packing.load(bytes, cell * packing.width)) == [last, small, last]
  expect packing.load_other(bytes, packing.width) == small.other
}

test "every id and twin has a packing that fits it" (end: End) {
  expect Packing(end.other, end.twin).fits(end)
}

expect Packing(60_000, 60_000).width == 4
expect Packing(2_000_000, 500_000).width == 5
expect Packing(u32.max_value(), u32.max_value()).width == 8
