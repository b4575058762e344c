import random
import ../support/measure { memory_of }
import ./samples { graph_of, has_exactly, pairs_in, reachable, sample, set_of }

test "a link that was made twice has to be removed twice" {
  var linked = graph_of(2, [(0, 1), (0, 1)])
  expect not linked.unlink(1, 0)
  expect linked.unlink(0, 1)
  expect has_exactly(linked, [(0, 1)])
  expect linked.unlink(0, 1)
  expect not linked.unlink(0, 1)
}

test "including an id again keeps the links" {
  var linked = graph_of(3, [(2, 0)])
  linked.include(0)
  expect linked.id_count == 3 and has_exactly(linked, [(2, 0)])
}

type OneOfThree = u32 where it < 3
type Step = link(OneOfThree, OneOfThree) | unlink(OneOfThree, OneOfThree)

test "both directions agree with a plain list of links" (steps: List<Step>) {
  var linked = graph_of(3, []), model = List<(Id, Id)>()
  for step in steps {
    match step {
      :link(holder, target) => {
        expect linked.link(holder, target)
        model.push((holder, target))
      }
      :unlink(holder, target) => {
        found = model.find((holder, target))
        expect linked.unlink(holder, target) == (found is not none)
        if found is some(at) { model.remove(at) }
      }
    }

    expect has_exactly(linked, model)
  }
}

test "a sweep removes each mention of a holder that linked several times" {
  var linked = graph_of(3, [(1, 0), (2, 0), (1, 0), (1, 0)])
  expect linked.sweep(set_of(3, [0, 2])) == 3
  expect has_exactly(linked, [(2, 0)])
}

test "a sweep can be given the freed objects, including those with no links" {
  var linked = graph_of(5, [(1, 0), (2, 0), (1, 3)])
  expect linked.sweep_listed([1, 3, 4], set_of(5, [0, 2])) == 2
  expect has_exactly(linked, [(2, 0)])
}

test "a sweep leaves just the survivors' links, and examines just the others" (seed: u64) {
  given = sample(seed)
  reached = reachable(given.links, given.roots)
  kept = given.links.filter(((holder, target)) => reached.has(holder) and reached.has(target))

  var linked = graph_of(given.id_count, given.links)
  expect linked.sweep(set_of(given.id_count, reached.keys())) == given.links.size - kept.size
  expect has_exactly(linked, kept)
}

test "lists that all grow together don't leave most of the cells vacant" {
  var linked = Graph(16)
  linked.include(299)
  for step in 0..30_000 { expect linked.link(u32(step % 300), u32(step * 7 % 300)) }
  expect linked.store.shards.sum(shard => shard.cell_count) < 2 * 2 * 30_000

  expect linked.sweep(set_of(300, [])) == 30_000
  expect linked.store.shards.sum(shard => shard.cell_count) == 0
}

test "an object gives back the room that its freed holders took" {
  (source_count, draft_count) = (20, 300)
  var linked = Graph(16)
  linked.include(u32(source_count + draft_count - 1))
  sources = set_of(linked.id_count, List.filled_by(source_count, id => u32(id)))
  for source in 0..source_count {
    for draft in source_count..linked.id_count { expect linked.link(u32(draft), u32(source)) }
    expect linked.sweep(sources) == draft_count
  }

  expect linked.store.shards.sum(shard => shard.cell_count) < 2 * draft_count
}

// Makes many links, which may all have one holder or one target, and may then unlink most of them.
fn add_burst(edit linked: Graph, edit rng: random.Rng) {
  (hub, shape) = (u32(rng.below(linked.id_count)), rng.below(3))
  links = List.filled_by(rng.below(1 << rng.below(12)), _ => {
    (holder, target) = (u32(rng.below(linked.id_count)), u32(rng.below(linked.id_count)))
    [(holder, target), (hub, target), (holder, hub)][shape]
  })

  for (holder, target) in links { expect linked.link(holder, target) }
  if rng.chance(0.3) {
    for (holder, target) in links[links.size / 10..] { expect linked.unlink(holder, target) }
  }
}

// Frees some of the objects, once no survivor links to them.
fn free_some(edit linked: Graph, edit rng: random.Rng) {
  share = rng.float()
  ids = List.filled_by(linked.id_count, id => u32(id))
  survivors = set_of(linked.id_count, ids.filter(_ => not rng.chance(share * share)))
  for (holder, target) in pairs_in(linked, targets) {
    if survivors.has(holder) and not survivors.has(target) { expect linked.unlink(holder, target) }
  }

  _ = linked.sweep(survivors)
}

test "after a sweep, memory depends on the links that are left and not on their history" (
  seed: u64,
) {
  var rng = random.new(seed), linked = Graph(each(1, 16))
  linked.include(u32(rng.below(300)))
  for _ in 0..8 {
    for _ in 0..rng.below(5) { add_burst(edit linked, edit rng) }
    free_some(edit linked, edit rng)

    // No more than half of the room is unused, apart from a cell for each id and a batch's worth.
    ends = 2 * linked.link_count
    expect linked.store.shards.sum(shard => shard.room())
      <= 2 * ends + linked.id_count + linked.batch_size

    // Nor does anything else pile up.
    rebuilt = graph_of(linked.id_count, pairs_in(linked, targets))
    expect memory_of(linked.store) <= 3 * memory_of(rebuilt.store)
  }
}

test "a trim keeps the pending links, and a graph that's still large batches again" {
  var linked = Graph(8)
  linked.include(299)
  links = List.filled_by(131, at => (u32(at % 7), u32(at % 70)))
  for (holder, target) in links { expect linked.link(holder, target) }
  expect not linked.pending.is_empty()

  linked.trim(70)
  expect linked.id_count == 70 and has_exactly(linked, links) and not linked.pending.has_room()

  linked.include(200)
  expect linked.link(200, 0) and linked.link(0, 200) and linked.pending.size() == 1
  expect has_exactly(linked, links + [(200, 0), (0, 200)])
}

test "after a trim, memory is just that of a graph that only ever had what's left" (seed: u64) {
  var rng = random.new(seed), linked = Graph(each(1, 16))
  id_count = 1 + rng.below(300)
  for _ in 0..3 {
    linked.include(u32(id_count + rng.below(600)))
    for _ in 0..rng.below(5) { add_burst(edit linked, edit rng) }
    for (holder, target) in pairs_in(linked, targets) {
      if holder < id_count and target >= id_count { expect linked.unlink(holder, target) }
    }

    _ = linked.sweep(set_of(linked.id_count, List.filled_by(id_count, id => u32(id))))
    links = pairs_in(linked, targets)
    linked.trim(id_count)
    expect has_exactly(linked, links)

    // Both are too small to widen the packing. A shard that has had any block keeps its margin,
    // which is allocated as 16 bytes.
    var rebuilt = graph_of(id_count, links)
    rebuilt.trim(id_count)
    expect (memory_of(linked.store) - memory_of(rebuilt.store)).abs() <= shard.shard_count * 16
  }
}
