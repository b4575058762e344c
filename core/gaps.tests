test "the runs are just the slots that aren't vacant, and they close up in order" (runs: List<u8>) {
  var vacant = BitSet(), kept = List<Int>(), slot_count = 0
  vacant_turn = each(0, 1)
  for turn, pairs in runs {
    for slot in slot_count..slot_count + 2 * Int(pairs) {
      if turn % 2 == vacant_turn { vacant.add(slot / 2) } else { kept.push(slot) }
    }

    slot_count += 2 * Int(pairs)
  }

  gaps = Gaps(vacant, slot_count)
  var visited = List<Int>()
  gaps.each_run(slot_count, (start, end) => {
    expect gaps.closed(start) == visited.size
    for slot in start..end { visited.push(slot) }
  })

  expect visited == kept
}
