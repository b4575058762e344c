fn Shard.append(edit self, id: Id, count: Int, end: End) {
  for _ in 0..count { @push(id, targets, end) }
}

test "what a compaction leaves behind doesn't upset a later change of packing" {
  var shard = Shard(0)
  for id in 0..2 { shard.add(u32(id)) }

  last = End { other: 0xffff, twin: 0xffff }
  shard.repack(Packing(last.other, last.twin))
  shard.append(0, 100, last)
  shard.clear(0)
  shard.compact()

  // The new block has spare cells. The second packing has fewer bits for an id than the first.
  shard.repack(Packing(0xffff, 0x1_ffff))
  shard.append(1, 1, last)
  shard.repack(Packing(0xffff, 0xff_ffff))
  expect shard.ends(1, targets).end(0) == last
}

test "an id is found again from its shard and its index there" (id: u32) {
  expect id_at(shard_of(id), index_of(id)) == id
}

test "a shard's share is the number of ids that are dealt to it" {
  var dealt = [0; shard_count]
  for id in 0..600 {
    for number in 0..shard_count { expect share_of(number, id) == dealt[number] }
    dealt[shard_of(u32(id))] += 1
  }
}
