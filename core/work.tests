// Limits the work that marking does, since its report only counts the links that it examined.
import runtime
import ./direction { cheaper_direction }
import ./graph { Graph }
import ./marker
import ./packing { Id }

// The test runner's count, which doesn't depend on how busy the machine is.
fn steps_so_far() -> Int {
  runtime.read(:test_steps) else panic("a test's steps are counted")
}

fn steps_to_mark(linked: Graph, roots: [Id]) -> Int {
  before = steps_so_far()
  expect not marker.mark(linked, roots, cheaper_direction).waves.is_empty()
  steps_so_far() - before
}

fn add_ids(edit linked: Graph, count: Int) -> List<Id> {
  first = linked.id_count
  linked.include(u32(first + count - 1))
  List.filled_by(count, at => u32(first + at))
}

test "garbage that has many links doesn't slow down every wave" {
  // Each wave is just wide enough to be worth threads.
  var linked = Graph()
  (width, depth) = (520, 300)
  living = add_ids(edit linked, width * depth)
  for at in width..living.size { expect linked.link(living[at - width], living[at]) }
  alone = steps_to_mark(linked, living[..width])

  for draft in add_ids(edit linked, 10_000) {
    for _ in 0..130 { expect linked.link(draft, draft) }
  }

  linked.settle()
  expect steps_to_mark(linked, living[..width]) < alone * 3 / 2
}
