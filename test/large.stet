// Collects heaps of a million objects, in the shapes that would show recursion or quadratic time.
import wavemark { LinkedHeap }
import ../bench/archive
import ../support/insist { insist }
import ../support/linking { add_objects, link_along }

const size = 1_000_000

fn main() {
  dense_archive()
  long_chain()
  one_source_for_everyone()
}

fn dense_archive() {
  var sample = archive.generate(size, 2, 1)
  ordinary = sample.heap.mark(sample.in_use, _ => :outward)
  inward = sample.heap.mark(sample.in_use, _ => :inward)
  insist(inward.marked == ordinary.marked, "both directions mark the same")

  report = sample.heap.collect(sample.in_use)
  insist(report.freed.size == sample.draft_count, "the drafts are freed")
  insist(report.links_examined() * 7 < ordinary.links_examined(), "few links are examined")
  for survivor in ordinary.marked {
    holders = sample.heap.holders(survivor)
    insist(holders.all(holder => sample.heap.get(holder) == :filed), "only survivors are holders")
  }
}

// Each wave marks one object.
fn long_chain() {
  var heap = LinkedHeap<Int>.new()
  objects = add_objects(edit heap, size)
  link_along(edit heap, objects.reversed(), :one_way)

  report = heap.collect([objects[size - 2]])
  insist(report.freed == [objects[size - 1]], "only the object above the root is freed")
  insist(report.links_examined() == size - 1, "each link of a chain is examined once")
}

fn one_source_for_everyone() {
  var heap = LinkedHeap<Int>.new()
  people = add_objects(edit heap, size)
  census = heap.add(size)
  for person in people { heap.link(person, census) }

  report = heap.collect(people[10..])
  insist(report.links_swept == 10, "the sweep doesn't search the census's holders")
  insist(report.links_examined() == 11, "the census is found once")
  insist(Set.of(heap.holders(census)) == Set.of(people[10..]), "the survivors still hold it")

  for person in people[10..] { heap.unlink(person, census) }
  insist(heap.collect(people[10..]).freed == [census], "a source that nobody cites is freed")
}
