test "each counter is what it was last set to" (changes: List<(u8, u32)>) {
  var real = Generations(), plain = List.filled(256, u32(0))
  for _ in plain { real.add_slot() }
  for (id, number) in changes {
    for generation in [number, 1, 254, 255, 256, number % 3] {
      real.set(id, generation)
      plain[id] = generation
      expect real.of(id) == generation
    }

    real.set(id, number)
    plain[id] = number
  }

  expect List.filled_by(real.size(), id => real.of(u32(id))) == plain
}
