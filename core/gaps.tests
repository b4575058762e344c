test "the runs are just the slots that aren't vacant, and they close up in order" (runs: List<u8>) {
  var vacant = Vacancies(2 * runs.sum(pairs => Int(pairs))), kept = List<Int>(), slot_count = 0
  vacant_turn = each(0, 1)
  for turn, pairs in runs {
    end = slot_count + 2 * Int(pairs)
    if turn % 2 == vacant_turn {
      vacant.add(slot_count, end)
    } else {
      for slot in slot_count..end { kept.push(slot) }
    }

    slot_count = end
  }

  gaps = Gaps(vacant)
  var visited = List<Int>(), end = 0
  while end < slot_count {
    start = vacant.next(end, false, slot_count)
    end = vacant.next(start, true, slot_count)
    expect gaps.closed(start) == visited.size
    for slot in start..end { visited.push(slot) }
  }

  expect visited == kept
}
