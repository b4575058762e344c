test "each counter is what it was last set to" (changes: List<(u8, u32)>) {
  var real = Generations(), plain = List.filled(256, u32(0))
  for _ in plain { real.add_slot() }
  for (id, number) in changes {
    for generation in [number, 1, 254, 255, 256, number % 3] {
      real.set(id, generation)
      plain[id] = generation
      expect real.of(id) == generation
    }

    real.set(id, number)
    plain[id] = number
  }

  expect List.filled_by(real.size(), id => real.of(u32(id))) == plain
}

test "a trim changes no counter that it keeps, and none comes back lower" (
  changes: List<(u8, u32)>,
) {
  var real = Generations(), plain = List.filled(256, u32(0)), floor: u32 = 0
  for _ in plain { real.add_slot() }
  for (id, number) in changes {
    plain[id] = [number, number % 3, 252 + number % 6][number % 7 % 3]
    real.set(id, plain[id])
    real.trim()
    kept = plain.find_last_where(counter => counter % 2 == 1 or counter > 1 << 31).map(at => at + 1)
    expect real.size() == (kept else 0)

    for counter in plain[real.size()..] { floor = max(floor, counter) }
    plain[real.size()..].fill(floor)
    while real.size() < plain.size { real.add_slot() }
    expect List.filled_by(real.size(), at => real.of(u32(at))) == plain
  }
}

test "a trim gives back the room that a much used slot took from those before it" {
  var generations = Generations()
  for _ in 0..100 { generations.add_slot() }
  generations.set(9, 301)
  generations.set(49, 1)
  generations.set(99, 300)
  generations.trim()
  expect generations.size() == 50 and generations.large.size == 10 and generations.of(9) == 301
}
