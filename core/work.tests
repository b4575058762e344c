// Limits the work that marking does, since its report only counts the links that it examined.
import random
import ../support/measure { steps_so_far }
import ./direction { cheaper_direction }
import ./graph { Graph }
import ./marker
import ./packing { Id }

fn steps_to_mark(linked: Graph, roots: [Id]) -> Int {
  before = steps_so_far()
  expect not marker.mark(linked, roots, cheaper_direction).waves.is_empty()
  steps_so_far() - before
}

fn add_ids(edit linked: Graph, count: Int) -> List<Id> {
  first = linked.id_count
  linked.include(u32(first + count - 1))
  List.filled_by(count, at => u32(first + at))
}

test "garbage that has many links doesn't slow down every wave" {
  // Each wave is just wide enough to be worth threads.
  var linked = Graph()
  (width, depth) = (520, 300)
  living = add_ids(edit linked, width * depth)
  for at in width..living.size { expect linked.link(living[at - width], living[at]) }
  alone = steps_to_mark(linked, living[..width])

  for draft in add_ids(edit linked, 10_000) {
    for _ in 0..130 { expect linked.link(draft, draft) }
  }

  linked.settle()
  expect steps_to_mark(linked, living[..width]) < alone * 3 / 2
}

type Part = layers | tangle | hubs | former_hubs | loose

// Adds some objects and their links, and returns the first few.
fn add_part(edit linked: Graph, edit rng: random.Rng, part: Part) -> List<Id> {
  size = 1 + rng.below(if part is :layers | :loose { 4000 } else { 400 })
  var ids = add_ids(edit linked, size)
  width = min(1 + rng.below(8), size)
  if rng.chance(0.5) { ids.reverse() }
  match part {
    :layers => for at in width..size { expect linked.link(ids[at - width], ids[at]) }
    :tangle => for _ in 0..10 * size {
      expect linked.link(ids[rng.below(size)], ids[rng.below(size)])
    }
    :hubs | :former_hubs => for id in ids {
      for _ in 0..130 { expect linked.link(id, id) }
      if part is :former_hubs {
        while linked.unlink(id, id) {}
      }
    }
    :loose => {}
  }

  copy ids[..width]
}

test "marking's work is in proportion to the ids and the links examined, on any heap" (seed: u64) {
  set_time_limit(120s)

  // With a small batch, even a narrow wave is worth threads.
  var rng = random.new(seed), linked = Graph(each(1, 64))
  roots = add_part(edit linked, edit rng, :layers)
  for _ in 0..rng.below(4) {
    holder = u32(rng.below(linked.id_count))
    entries = add_part(edit linked, edit rng, Part.all[rng.below(Part.all.size)])
    if rng.chance(0.5) {
      for entry in entries { expect linked.link(holder, entry) }
    }
  }

  linked.settle()
  for inward_share in [none, 0.0, 0.01] {
    before = steps_so_far()
    waves = marker.mark(linked, roots, counts => {
      share = inward_share else return cheaper_direction(counts)
      if rng.chance(share) { :inward } else { :outward }
    }).waves

    steps = steps_so_far() - before
    size = linked.id_count + waves.sum(wave => wave.links_examined)

    // The worst that's been seen is under 400, with threads for waves of one object.
    expect steps <= 800 * size
  }
}
