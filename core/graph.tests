import ./samples { graph_of, has_exactly, reachable, sample, set_of }

test "a link that was made twice has to be removed twice" {
  var linked = graph_of(2, [(0, 1), (0, 1)])
  expect not linked.unlink(1, 0)
  expect linked.unlink(0, 1)
  expect has_exactly(linked, [(0, 1)])
  expect linked.unlink(0, 1)
  expect not linked.unlink(0, 1)
}

test "including an id again keeps the links" {
  var linked = graph_of(3, [(2, 0)])
  linked.include(0)
  expect linked.id_count == 3 and has_exactly(linked, [(2, 0)])
}

type OneOfThree = u32 where it < 3
type Step = link(OneOfThree, OneOfThree) | unlink(OneOfThree, OneOfThree)

test "both directions agree with a plain list of links" (steps: List<Step>) {
  var linked = graph_of(3, []), model = List<(Id, Id)>()
  for step in steps {
    match step {
      :link(holder, target) => {
        expect linked.link(holder, target)
        model.push((holder, target))
      }
      :unlink(holder, target) => {
        found = model.find((holder, target))
        expect linked.unlink(holder, target) == (found is not none)
        if found is some(at) { model.remove(at) }
      }
    }

    expect has_exactly(linked, model)
  }
}

test "a sweep removes each mention of a holder that linked several times" {
  var linked = graph_of(3, [(1, 0), (2, 0), (1, 0), (1, 0)])
  expect linked.sweep(set_of(3, [0, 2])) == 3
  expect has_exactly(linked, [(2, 0)])
}

test "a sweep leaves just the survivors' links, and examines just the others" (seed: u64) {
  given = sample(seed)
  reached = reachable(given.links, given.roots)
  kept = given.links.filter(((holder, target)) => reached.has(holder) and reached.has(target))

  var linked = graph_of(given.id_count, given.links)
  expect linked.sweep(set_of(given.id_count, reached.keys())) == given.links.size - kept.size
  expect has_exactly(linked, kept)
}

test "lists that all grow together don't leave most of the slots vacant" {
  var linked = Graph(16)
  linked.include(299)
  for step in 0..30_000 { expect linked.link(u32(step % 300), u32(step * 7 % 300)) }
  expect linked.store.shards.sum(shard => shard.slot_count) < 2 * 2 * 30_000

  expect linked.sweep(set_of(300, [])) == 30_000
  expect linked.store.shards.sum(shard => shard.slot_count) == 0
}

test "an object gives back the room that its freed holders took" {
  (source_count, draft_count) = (20, 300)
  var linked = Graph(16)
  linked.include(u32(source_count + draft_count - 1))
  sources = set_of(linked.id_count, List.filled_by(source_count, id => u32(id)))
  for source in 0..source_count {
    for draft in source_count..linked.id_count { expect linked.link(u32(draft), u32(source)) }
    expect linked.sweep(sources) == draft_count
  }

  expect linked.store.shards.sum(shard => shard.slot_count) < 2 * draft_count
}
