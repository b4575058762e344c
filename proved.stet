// Rules about several calls, or about any choice of directions, in the package's public terms.
//
// A function that takes a closure is only proved for the closures that it's given. So these pass
// one that reads each wave's direction from a list, which covers every mixture.
import ./wavemark { Direction, Handle, LinkedHeap }

// Once the list runs out, waves go outward.
fn next_of(directions: [Direction], edit wave: Size) -> Direction {
  wave += 1
  directions.get(wave - 1) else :outward
}

pub fn any_two_mixtures_mark_the_same(
  heap: LinkedHeap<Int>,
  in_use: [Handle],
  one: [Direction],
  other: [Direction],
  object: Handle,
) -> Bool {
  claim if succeeds { result }

  var wave: Size = 0, other_wave: Size = 0
  marking = heap.mark(in_use, _ => next_of(one, edit wave))
  other_marking = heap.mark(in_use, _ => next_of(other, edit other_wave))
  marking.marked.has(object) == other_marking.marked.has(object)
}

// The harm that a collector must never do is to free something that its user can still get to. This
// says so without the marker's idea of a path: what's in use survives, and so does anything that a
// survivor linked to.
pub fn nothing_in_reach_is_freed(
  edit heap: LinkedHeap<Int>,
  in_use: [Handle],
  directions: [Direction],
  holder: Handle,
  target: Handle,
) -> Bool {
  claim if succeeds { result }

  was_linked = heap.targets(holder).has(target)
  var wave: Size = 0
  heap.collect_by(in_use, _ => next_of(directions, edit wave))
  in_use.all(object => heap.has(object))
    and (not (was_linked and heap.has(holder)) or heap.has(target))
}

pub fn no_survivor_has_a_freed_holder(
  edit heap: LinkedHeap<Int>,
  in_use: [Handle],
  directions: [Direction],
  survivor: Handle,
  holder: Handle,
) -> Bool {
  claim if succeeds { result }

  var wave: Size = 0
  report = heap.collect_by(in_use, _ => next_of(directions, edit wave))
  not (report.freed.has(holder) and heap.holders(survivor).has(holder))
}

// The heap's claims about a freed object are in terms of `has`, and `get` can't have its own.
pub fn no_value_is_found_once_freed(heap: LinkedHeap<Int>, object: Handle) -> Bool {
  claim result

  heap.has(object) or heap.get(object) is none
}

// Starts from any heap at all, so it covers whatever came before.
pub fn a_follow_up_frees_what_a_full_collection_would(
  edit heap: LinkedHeap<Int>,
  in_use: [Handle],
  object: Handle,
) -> Bool {
  claim if succeeds { result }

  var other = copy heap
  full = other.collect(in_use)
  report = heap.follow_up(in_use)
  report.freed.has(object) == full.freed.has(object) and heap.has(object) == other.has(object)
}

pub fn no_follow_up_frees_what_is_in_reach(
  edit heap: LinkedHeap<Int>,
  in_use: [Handle],
  holder: Handle,
  target: Handle,
) -> Bool {
  claim if succeeds { result }

  was_linked = heap.targets(holder).has(target)
  heap.follow_up(in_use)
  in_use.all(object => heap.has(object))
    and (not (was_linked and heap.has(holder)) or heap.has(target))
}

// Each later follow-up has `kept` in use, and any others. Each of `trims` is the number of one that
// has a trim before it.
pub fn opening_and_closing_is_free(
  edit heap: LinkedHeap<Int>,
  kept: [Handle],
  later: [List<Handle>],
  trims: [Int],
) -> Bool {
  require later.all(in_use => kept.all(object => in_use.has(object)))
  claim if succeeds { result }

  heap.follow_up(kept)
  for number, in_use in later {
    invariant heap.rests_on(kept)

    if trims.has(number) { heap.trim() }
    if heap.follow_up(in_use).links_examined() != 0 { return false }
  }

  true
}

// A trim forgets the slots that it gives back, so the harm would be to hand out an old handle
// again.
pub fn no_trim_revives_a_freed_object(
  edit heap: LinkedHeap<Int>,
  in_use: [Handle],
  object: Handle,
  values: [Int],
) -> Bool {
  claim if succeeds { result }

  if not heap.collect(in_use).freed.has(object) { return true }

  heap.trim()
  for value in values {
    if heap.add(value) == object { return false }
  }

  not heap.has(object)
}

// The other harm would be to lose a link, and so have the next collection free too much.
pub fn no_trim_loses_a_value_or_a_link(
  edit heap: LinkedHeap<Int>,
  holder: Handle,
  target: Handle,
) -> Bool {
  claim if succeeds { result }

  (was_linked, value) = (heap.targets(holder).has(target), copy heap.get(target))
  heap.trim()
  heap.follow_up([holder])
  not was_linked or (heap.get(target) == value and heap.holders(target).has(holder))
}
