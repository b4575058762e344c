// A program that uses the package. It loads two parishes, closes one, and collects the heap.
import wavemark { Collection, Handle, LinkedHeap }

type Record = person(Text) | household(Text) | source(Text)

// Everyone lived in five households, is listed in the parish's register, and cites the census.
fn load_parish(
  edit heap: LinkedHeap<Record>,
  name: Str,
  size: Int,
  census: Handle,
) -> List<Handle> {
  register = heap.add(:source("{name} register"))
  households = List.filled_by(size / 4, n => heap.add(:household("{name} house {n}")))
  people = List.filled_by(size, n => heap.add(:person("{name} resident {n}")))
  for n, person in people {
    heap.link(person, census)
    link_both_ways(edit heap, person, register)
    for stay in 0..5 {
      link_both_ways(edit heap, person, households[(n + stay) % households.size])
    }
  }

  people
}

fn link_both_ways(edit heap: LinkedHeap<Record>, one: Handle, other: Handle) {
  heap.link(one, other)
  heap.link(other, one)
}

fn print_report(report: Collection) {
  for wave in report.waves {
    counts = "frontier {wave.counts.frontier_links}, unmarked {wave.counts.unmarked_links}"
    work = "examined {wave.links_examined}, marked {wave.newly_marked}"
    Console.print("{wave.direction} wave (links: {counts}): {work}")
  }

  Console.print("sweep: examined {report.links_swept}, freed {report.freed.size}")
}

fn main() {
  var heap = LinkedHeap<Record>.new()
  census = heap.add(:source("1881 census"))
  ashby = load_parish(edit heap, "Ashby", 1000, census)
  _ = load_parish(edit heap, "Brill", 20, census)
  Console.print("{heap.holders(census).size} people cite the census")

  // Only one of Ashby's people is still open, so nothing reaches Brill.
  in_use = [ashby[0]]
  ordinary = heap.mark(in_use, _ => :outward).links_examined()
  report = heap.collect(in_use)
  print_report(report)
  Console.print("{report.links_examined()} links examined, against {ordinary} by ordinary marking")
  Console.print("{heap.holders(census).size} people cite the census")
}
