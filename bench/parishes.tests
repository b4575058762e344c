test "a round's drafts are freed, and its filed people are kept" {
  var archive = Parishes(4, 1)
  expect archive.heap.link_count() == 4 * 2000 * 22
  expect archive.heap.follow_up(archive.kept).freed.is_empty()

  in_use = archive.edit_round()

  // Four drafts come with a household and a source.
  expect archive.heap.follow_up(in_use).freed.size == 6
}
