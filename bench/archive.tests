// The sizes vary so that some wave begins just short of the point where inward is cheaper.
test "on a dense archive, a collection examines few of the links that ordinary marking does" {
  var archive = generate(each(500, 1000, 2000, 4000, 8000), 2, each(0..8))
  ordinary = archive.heap.mark(archive.in_use, _ => :outward)
  report = archive.heap.collect(archive.in_use)
  expect report.freed.size == archive.draft_count
  expect report.links_examined() * 5 < ordinary.links_examined()
}

test "however much is garbage, marking examines no more than ordinary marking does" {
  archive = generate(1000, each(0, 10, 30, 50, 90, 99), 1)
  ordinary = archive.heap.mark(archive.in_use, _ => :outward)
  switching = archive.heap.mark(archive.in_use, wavemark.cheaper_direction)
  expect switching.marked == ordinary.marked
  expect switching.links_examined() <= ordinary.links_examined()
}

// That takes an outward wave that ends as soon as the counts tip.
test "on a dense archive, a first follow-up examines few of the links too" {
  var archive = generate(each(500, 1000, 2000, 4000, 8000), 2, each(0..8))
  link_count = archive.heap.link_count()
  report = archive.heap.follow_up(archive.in_use)
  expect report.freed.size == archive.draft_count and report.links_examined() * 5 < link_count
}
