test "the runs are just the cells that aren't vacant, and they close up in order" (runs: List<u8>) {
  var vacant = Vacancies(2 * runs.sum(pairs => Int(pairs))), kept = List<Int>(), cell_count = 0
  vacant_turn = each(0, 1)
  for turn, pairs in runs {
    end = cell_count + 2 * Int(pairs)
    if turn % 2 == vacant_turn {
      vacant.add(cell_count, end)
    } else {
      for cell in cell_count..end { kept.push(cell) }
    }

    cell_count = end
  }

  gaps = Gaps(vacant)
  var visited = List<Int>(), end = 0
  while end < cell_count {
    start = vacant.next(end, false, cell_count)
    end = vacant.next(start, true, cell_count)
    expect gaps.closed(start) == visited.size
    for cell in start..end { visited.push(cell) }
  }

  expect visited == kept
}
