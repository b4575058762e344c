import random

test "ids come out lowest first, however they were added, taken and trimmed" (seed: u64) {
  var rng = random.new(seed), ids = FreeIds(), plain = List<Id>()
  for _ in 0..200 {
    // Half of these are at the edge of a word or of a level.
    edge = 1 << rng.below(20)
    id = u32(if rng.chance(0.5) { edge - rng.below(2) } else { rng.below(edge) })
    if rng.chance(0.6) {
      ids.add(id)
      plain.push_unique(id)
    } else if rng.chance(0.05) {
      ids.trim(id)
      plain.retain(other => other < id)
    } else if plain.min() is some(lowest) {
      expect ids.take_lowest() == lowest
      plain.retain(other => other != lowest)
    }

    expect ids.is_empty() == plain.is_empty()
  }

  for lowest in plain.sorted() { expect ids.take_lowest() == lowest }
  expect ids.is_empty()
}
