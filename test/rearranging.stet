// Rearranges a few neighbors in heaps of a million objects, and limits what the follow-up examines.
import random
import wavemark { Handle, LinkedHeap }
import ../bench/parishes { Parishes }
import ../support/chain { Chain }
import ../support/insist { insist }
import ../support/linking { Linking, add_chain, link_both_ways }

const size = 1_000_000
const most_links = 1000

fn main() {
  insertion_in_every_order()
  swap_in_one_way_chain()
  household_behind_index()
  for linking in Linking.all { random_edits(linking) }
}

fn insist_on_cheap_follow_up<T: Owned>(edit heap: LinkedHeap<T>, in_use: Handle, change: Str) {
  report = heap.follow_up([in_use])
  insist(report.freed.is_empty(), "{change} frees nothing")
  examined = report.links_examined()
  insist(examined <= most_links, "{change} is cheap, but it took {examined} links")
}

fn insertion_in_every_order() {
  var start = LinkedHeap<Int>.new()
  chain = add_chain(edit start, size, :two_way)
  start.follow_up([chain[0]])

  for at in [11, 500_000] {
    for order in 0..24 {
      var heap = copy start
      (before, new, after) = (chain[at - 1], heap.add(0), chain[at])
      heap.unlink(before, after)
      heap.unlink(after, before)

      // The remainders by 4, 3, 2 and 1 pick the links in turn.
      var links: List<(Handle, Handle)> = [(new, after), (after, new), (new, before), (before, new)]
      var choices = order
      while not links.is_empty() {
        count = links.size
        (holder, target) = links.remove(choices % count)
        choices /= count
        heap.link(holder, target)
      }

      insist_on_cheap_follow_up(edit heap, chain[0], "an insertion after {at} in order {order}")
    }
  }
}

fn swap_in_one_way_chain() {
  var heap = LinkedHeap<Int>.new()
  chain = add_chain(edit heap, size, :one_way)
  heap.follow_up([chain[0]])

  for at in 1..4 { heap.unlink(chain[at - 1], chain[at]) }
  for (from, to) in [(0, 2), (2, 1), (1, 3)] { heap.link(chain[from], chain[to]) }
  insist_on_cheap_follow_up(edit heap, chain[0], "a swap")

  heap.unlink(chain[0], chain[2])
  report = heap.follow_up([chain[0]])
  insist(report.freed.size == 999_999 and report.links_swept == 999_998, "the rest is then freed")
}

fn household_behind_index() {
  archive = Parishes(500, 1)
  for number, person in archive.kept {
    var start = copy archive.heap
    index = start.add(:filed)
    link_both_ways(edit start, index, person)
    start.follow_up([index])

    for neighbors in [[person, index], [index, person]] {
      var heap = copy start
      household = heap.add(:filed)
      heap.unlink(index, person)
      heap.unlink(person, index)
      for neighbor in neighbors { link_both_ways(edit heap, household, neighbor) }
      insist_on_cheap_follow_up(edit heap, index, "a household before person {number}")
    }
  }
}

fn random_edits(linking: Linking) {
  var chain = Chain(size, linking), rng = random.new(1)
  first = chain.objects[0]
  chain.heap.follow_up([first])
  for _ in 0..1000 {
    at = 1 + rng.below(chain.objects.size - 5)
    if rng.chance(0.5) {
      new = List.filled_by(1 + rng.below(3), _ => chain.heap.add(0))
      chain.shuffle(edit rng, at, 0, new)
    } else {
      count = 2 + rng.below(4)
      chain.shuffle(edit rng, at, count, [])
    }

    insist_on_cheap_follow_up(edit chain.heap, first, "an edit at {at}")
  }
}
