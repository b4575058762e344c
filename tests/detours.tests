// How far the search for another way goes, and what it costs when there's none.
import wavemark { FollowUp, LinkedHeap }
import ../support/chain { Chain }
import ../support/linking { add_chain, add_tree, link_both_ways }

fn reverse_run(edit chain: Chain, at: Int, count: Int) {
  run = copy chain.objects[at - 1..at + count + 1]
  reversed = run[..1] + run[1..count + 1].reversed() + run[count + 1..]
  for step in 1..run.size {
    chain.heap.unlink(run[step - 1], run[step])
    chain.heap.link(reversed[step - 1], reversed[step])
  }
}

fn after_reversing(count: Int) -> FollowUp {
  var chain = Chain(1000, :one_way)
  chain.heap.follow_up([chain.objects[0]])
  reverse_run(edit chain, 10, count)
  chain.heap.follow_up([chain.objects[0]])
}

test "a detour's links are counted, and it goes back through 128 objects" {
  // The run's old first object reads its holder, and then the detour. The one after reads its own.
  count = each(2, 5, 129)
  expect after_reversing(count).links_examined() == 1 + count + 1

  too_far = after_reversing(130)
  expect too_far.freed.is_empty() and too_far.links_examined() > 1000
}

test "a detour follows supports, so it doesn't matter which side a new object is marked from" {
  var heap = LinkedHeap<Int>.new()
  (top, moved, sibling) = (heap.add(0), add_tree(edit heap, 10, 3), add_tree(edit heap, 10, 3))
  for child in [moved, sibling] { link_both_ways(edit heap, top, child) }
  heap.follow_up([top])

  (nephew, new) = (heap.targets(sibling)[0], heap.add(0))
  heap.unlink(top, moved)
  for neighbor in each([moved, nephew], [nephew, moved]) {
    link_both_ways(edit heap, new, neighbor)
  }

  report = heap.follow_up([top])
  expect report.freed.is_empty() and report.links_examined() < 100
}

test "a detour tries new objects and loose ones before the many others nearby" {
  var heap = LinkedHeap<Int>.new()
  (top, moved) = (heap.add(0), add_tree(edit heap, 10, 3))
  heap.link(top, moved)
  heap.follow_up([top])

  // Each has as many holders as an object of the tree, and is new or has lost its support.
  way = List.filled_by(4, _ => heap.add(0))
  for object in way {
    for _ in 0..10 { heap.link(moved, object) }
  }

  if each(false, true) {
    heap.follow_up([top])
    for object in way {
      heap.unlink(moved, object)
      heap.link(moved, object)
    }
  }

  heap.unlink(top, moved)
  for at, object in way + [moved] {
    heap.link(if at == 0 { top } else { way[at - 1] }, object)
  }

  report = heap.follow_up([top])
  expect report.freed.is_empty() and report.links_examined() < 200
}

test "cutting off a large part pays for only one search" {
  var chain = Chain(5000, :two_way)
  chain.heap.follow_up([chain.objects[0]])
  chain.heap.unlink(chain.objects[3999], chain.objects[4000])
  report = chain.heap.follow_up([chain.objects[0]])

  // Without detours, each of an object's two links is read four times before it's swept.
  expect report.freed.size == 1000 and report.links_traced <= 8 * 1000 + 512
}

test "the objects of a part that's cut off in many places don't all search through it" {
  var chain = Chain(10_000, :two_way)
  (index, drafts) = (chain.objects[0], copy chain.objects[9000..])
  for draft in drafts { chain.heap.link(index, draft) }
  chain.heap.unlink(chain.objects[8999], drafts[0])
  chain.heap.unlink(drafts[0], chain.objects[8999])
  chain.heap.follow_up([index])

  for draft in drafts { chain.heap.unlink(index, draft) }
  report = chain.heap.follow_up([index])
  expect report.freed == drafts and report.links_traced <= 8 * 1000
}

test "a part that's cut off doesn't use up the search of a rearrangement elsewhere" {
  var chain = Chain(10_000, :one_way)
  (first, branch) = (chain.objects[0], add_chain(edit chain.heap, 500, :two_way)[0])
  chain.heap.link(first, branch)
  chain.heap.follow_up([first])

  chain.heap.unlink(first, branch)
  reverse_run(edit chain, each(1, 300, 600), 3)
  report = chain.heap.follow_up([first])
  expect report.freed.size == 500 and report.links_traced <= 8 * 500 + 2 * 512
}
