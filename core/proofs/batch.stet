// Why the hash table's chains find just a list's ends.
part of batch

spec fn after(end: u16) -> Int {
  if end == no_end { 0 } else { Int(end) + 1 }
}

spec fn bucket_at(ends: [Id], end: Int) -> Int {
  if 0 <= end < ends.size { bucket_of(ends[end], end % 2) } else { -1 }
}

// Whether `end` is the bucket's last one below `limit`, or `no_end` if it has none.
spec fn is_last_in(ends: [Id], bucket: Int, limit: Int, end: u16) -> Bool {
  (end == no_end or (end < limit and bucket_at(ends, end) == bucket))
    and every later in after(end)..limit { bucket_at(ends, later) != bucket }
}

spec fn are_chained(ends: [Id], newest: [u16], earlier: [u16]) -> Bool {
  (every bucket, end in newest { is_last_in(ends, bucket, ends.size, end) })
    and every end, next in earlier {
      end >= ends.size or is_last_in(ends, bucket_at(ends, end), end, next)
    }
}

spec fn Batch.is_on_chain(self, end: u16, id: Id, side: Side) -> Bool {
  end == no_end or (end < @end_count and bucket_at(@ends(), end) == bucket_of(id, side))
}

proof fn chain_skips_nothing(ends: [Id], id: Id, side: Side, from: Int, to: Int) {
  require 0 <= from <= to, every end in from..to { bucket_at(ends, end) != bucket_of(id, side) }
  decreases to
  claim added_to(ends, id, side, from) == added_to(ends, id, side, to)

  if from < to { chain_skips_nothing(ends, id, side, from, to - 1) }
}

proof fn chain_grows(
  ends: [Id],
  newest: [u16],
  earlier: [u16],
  owner: Id,
  new_newest: [u16],
  new_earlier: [u16],
) {
  spec bucket = bucket_of(owner, ends.size % 2)

  require are_chained(ends, newest, earlier),
    ends.size < min(earlier.size, 0xffff),
    bucket < newest.size
  require new_newest == newest.with_item_at(bucket, u16(ends.size))
  require new_earlier == earlier.with_item_at(ends.size, newest[bucket])

  claim are_chained(ends + [owner], new_newest, new_earlier)
}

// The end that adds the nth object to a list.
internal spec fn nth_end(ends: [Id], id: Id, side: Side, n: Int, limit: Int) -> Int {
  require ends.size % 2 == 0, 0 <= n < added_to(ends, id, side, limit).size
  decreases limit
  claim is_in_list(ends, result, id, side) and added_to(ends, id, side, result).size == n
  claim added_to(ends, id, side, limit)[n] == ends[twin_of(result)]

  if n < added_to(ends, id, side, limit - 1).size {
    nth_end(ends, id, side, n, limit - 1)
  } else {
    limit - 1
  }
}

internal proof fn end_adds_to_list(ends: [Id], end: Int, limit: Int) {
  require ends.size % 2 == 0, 0 <= end < limit <= ends.size
  decreases limit
  claim added_to(ends, ends[end], end % 2, end).size
    < added_to(ends, ends[end], end % 2, limit).size

  if end + 1 < limit { end_adds_to_list(ends, end, limit - 1) }
}
