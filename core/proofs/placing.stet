// Why four threads, each storing its own shard's ends, store what one would.
part of batch

spec fn is_in_shard(ends: [Id], end: Int, shard: Int) -> Bool {
  0 <= end < ends.size and shard_of(ends[end]) == shard
}

// How many of the ends below `limit` are this shard's. So that's also an end's place in its share.
spec fn place_of(ends: [Id], shard: Int, limit: Int) -> Int {
  claim 0 <= result <= max(limit, 0)

  if limit <= 0 {
    0
  } else {
    place_of(ends, shard, limit - 1) + Int(is_in_shard(ends, limit - 1, shard))
  }
}

// How many of the ends below `limit` are in one shard, and have their twins in another.
spec fn between(ends: [Id], from: Int, to: Int, limit: Int) -> Int {
  claim 0 <= result <= max(limit, 0)

  if limit <= 0 { return 0 }

  last = limit - 1
  between(ends, from, to, last)
    + Int(is_in_shard(ends, last, from) and is_in_shard(ends, twin_of(last), to))
}

// How many of a share's ends below `limit` have their twins in this shard.
spec fn sent_to(others: [Id], to: Int, limit: Int) -> Int {
  claim 0 <= result <= max(limit, 0)

  if limit <= 0 {
    0
  } else {
    sent_to(others, to, limit - 1) + Int(is_in_shard(others, limit - 1, to))
  }
}

spec fn are_picked(ends: [Id], shard: Int, limit: Int, lists: [ListNumber], others: [Id]) -> Bool {
  lists.size == place_of(ends, shard, limit)
    and others.size == lists.size
    and ends.size % 2 == 0
    and every end in 0..limit {
      at = place_of(ends, shard, end)
      not is_in_shard(ends, end, shard)
        or (at < lists.size
          and lists[at] == list_number(ends[end], end % 2)
          and others[at] == ends[twin_of(end)])
    }
}

proof fn picking_skips(
  ends: [Id],
  shard: Int,
  from: Int,
  to: Int,
  lists: [ListNumber],
  others: [Id],
) {
  require 0 <= from <= to, are_picked(ends, shard, from, lists, others)
  require every end in from..to { not is_in_shard(ends, end, shard) }
  decreases to
  claim are_picked(ends, shard, to, lists, others)

  if from < to { picking_skips(ends, shard, from, to - 1, lists, others) }
}

// Counting in a share is the same as counting in the whole batch.
proof fn share_counts_lists(
  ends: [Id],
  lists: [ListNumber],
  others: [Id],
  id: Id,
  side: Side,
  limit: Int,
) {
  spec shard = shard_of(id)

  require are_picked(ends, shard, ends.size, lists, others), 0 <= limit <= ends.size
  decreases limit

  claim count_in(lists, list_number(id, side), place_of(ends, shard, limit))
    == added_to(ends, id, side, limit).size

  if limit > 0 { share_counts_lists(ends, lists, others, id, side, limit - 1) }
}

proof fn share_counts_messages(
  ends: [Id],
  lists: [ListNumber],
  others: [Id],
  from: Int,
  to: Int,
  limit: Int,
) {
  require are_picked(ends, from, ends.size, lists, others), 0 <= limit <= ends.size
  decreases limit
  claim sent_to(others, to, place_of(ends, from, limit)) == between(ends, from, to, limit)

  if limit > 0 {
    share_counts_messages(ends, lists, others, from, to, limit - 1)
  }
}

// Below any whole number of links, as many messages go one way as the other.
proof fn messages_pair_up(ends: [Id], from: Int, to: Int, links: Int) {
  require links >= 0
  decreases links
  claim between(ends, from, to, 2 * links) == between(ends, to, from, 2 * links)
  claim between(ends, from, from, 2 * links) % 2 == 0

  if links > 0 { messages_pair_up(ends, from, to, links - 1) }
}

proof fn reply_is_from_twin(ends: [Id], from: Int, to: Int, end: Int) {
  require is_in_shard(ends, end, from), is_in_shard(ends, twin_of(end), to)
  claim between(ends, to, from, twin_of(end)) == reply_to(between(ends, from, to, end), from, to)

  messages_pair_up(ends, from, to, end / 2)
}

spec fn reply_to(count: Int, from: Int, to: Int) -> Int {
  if from == to { twin_of(count) } else { count }
}

proof fn sending_rises(others: [Id], at: Int, limit: Int) {
  require 0 <= at < limit <= others.size
  decreases limit
  claim sent_to(others, shard_of(others[at]), at) < sent_to(others, shard_of(others[at]), limit)

  if at + 1 < limit { sending_rises(others, at, limit - 1) }
}

spec fn outbox_for(others: [Id], at: Int, box_size: Int) -> Int {
  require 0 <= at < others.size

  shard_of(others[at]) * box_size + sent_to(others, shard_of(others[at]), at)
}

spec fn are_posted(
  others: [Id],
  positions: [u32],
  from: Int,
  outboxes: [u32],
  box_size: Int,
  inboxes: [u32],
  done: Int,
) -> Bool {
  done <= min(others.size, min(positions.size, inboxes.size)) and every at in 0..done {
    to = shard_of(others[at])
    outboxes.get(outbox_for(others, at, box_size)) == positions[at]
      and inboxes[at]
        == (to * shard_count + from) * box_size + reply_to(sent_to(others, to, at), from, to)
  }
}

spec fn outboxes_of(mail: [u32], from: Int, box_size: Int) -> [u32] {
  start = from * shard_count * box_size
  end = start + shard_count * box_size
  if 0 <= start <= end <= mail.size { mail[start..end] } else { [] }
}

spec fn Share.is_placed(self, ends: [Id], number: Int, shard: Shard, before: Shard) -> Bool {
  opaque
  before.number == number
    and are_picked(ends, number, ends.size, @lists[..@size], @others[..@size])
    and shard.is_ready(before, @lists[..@size], @others[..@size], @cells[..@size])
}

spec fn Share.has_posted(
  self,
  ends: [Id],
  from: Int,
  before: Shard,
  outboxes: [u32],
  box_size: Int,
) -> Bool {
  opaque
  ends.size % 2 == 0 and every end, owner in ends {
    to = shard_of(ends[twin_of(end)])
    count = between(ends, from, to, end)
    position = before.size_at(index_of(owner), end % 2) + added_to(ends, owner, end % 2, end).size
    shard_of(owner) != from
      or ((outboxes.get(to * box_size + count) is some(sent) and sent == position)
        and (@inboxes.get(place_of(ends, from, end)) is some(inbox)
          and inbox == (to * shard_count + from) * box_size + reply_to(count, from, to)))
  }
}

proof fn posting_covers_ends(
  share: Share,
  ends: [Id],
  from: Int,
  before: Shard,
  outboxes: [u32],
  box_size: Int,
) {
  spec (lists, others) = (share.lists[..share.size], share.others[..share.size])

  require are_picked(ends, from, ends.size, lists, others)
  require every at in 0..share.size { share.positions[at] == before.position_for(lists, at) }
  require are_posted(
    others,
    share.positions[..share.size],
    from,
    outboxes,
    box_size,
    share.inboxes[..share.size],
    share.size,
  )

  claim share.has_posted(ends, from, before, outboxes, box_size)

  prove every end, owner in ends {
    to = shard_of(ends[twin_of(end)])
    at = place_of(ends, from, end)
    shard_of(owner) != from
      or (at < share.size
        and shard_of(others[at]) == to
        and sent_to(others, to, at) == between(ends, from, to, end)
        and share.positions[at]
          == before.size_at(index_of(owner), end % 2) + added_to(ends, owner, end % 2, end).size)
  } by {
    share_counts_messages(ends, lists, others, from, shard_of(ends[twin_of(end)]), end)
    share_counts_lists(ends, lists, others, owner, end % 2, end)
  }
}

internal spec fn Batch.is_placed(self, shards: Shards, before: Shards) -> Bool {
  @shares.size == shard_count
    and @mail.size == shard_count * shard_count * @box_size()
    and every number in 0..shard_count {
      @shares[number].is_placed(@ends(), number, shards[number], before[number])
        and @shares[number].has_posted(
          @ends(),
          number,
          before[number],
          outboxes_of(@mail, number, @box_size()),
          @box_size(),
        )
    }
}

internal proof fn repacking_keeps_placed(
  batch: Batch,
  placed: Shards,
  shards: Shards,
  before: Shards,
) {
  require batch.is_placed(placed, before)
  claim every number in 0..shard_count { placed[number].is_laid_out() }
  claim if every number in 0..shard_count { shards[number].is_repacked(placed[number]) } {
    batch.is_placed(shards, before)
  }

  prove every number, share in batch.shares {
    placed[number].is_laid_out()
      and (not shards[number].is_repacked(placed[number])
        or share.is_placed(batch.ends(), number, shards[number], before[number]))
  } by {
    shard.repacking_keeps_ready(
      placed[number],
      shards[number],
      before[number],
      share.lists[..share.size],
      share.others[..share.size],
      share.cells[..share.size],
    )
  }
}

spec fn Share.is_written(self, mail: [u32], shard: Shard, before: Shard) -> Bool {
  opaque
  lists = @lists[..@size]
  shard.is_sound() and shard.is_lengthened(before, lists) and every at, list in lists {
    end = shard.end_at(list / 2, list % 2, before.position_for(lists, at))
    end.other == @others[at] and (mail.get(@inboxes[at]) is not some(twin) or end.twin == twin)
  }
}

proof fn written_is_stored(batch: Batch, placed: Shards, shards: Shards, before: Shards) {
  spec ends = batch.ends()

  require batch.is_placed(placed, before)
  require every number in 0..shard_count {
    batch.shares[number].is_written(batch.mail, shards[number], before[number])
  }

  claim have_stored(shards, before, ends)

  prove every number, share in batch.shares {
    lists = share.lists[..share.size]
    shards[number].number == number
      and shards[number].is_sound()
      and shards[number].is_lengthened(before[number], lists)
      and are_picked(ends, number, ends.size, lists, share.others[..share.size])
  }

  prove every id: Id {
    every side: Side {
      size_in(shards, id, side)
        == size_in(before, id, side) + added_to(ends, id, side, ends.size).size
    }
  } by {
    share = batch.shares[shard_of(id)]
    share_counts_lists(
      ends,
      share.lists[..share.size],
      share.others[..share.size],
      id,
      side,
      ends.size,
    )
  }

  prove every end, owner in ends {
    stored = end_in(shards, owner, end % 2, position_of(before, ends, end))
    stored.other == ends[twin_of(end)] and stored.twin == position_of(before, ends, twin_of(end))
  } by {
    end_is_written(batch, placed, shards, before, end)
  }
}

proof fn end_is_written(batch: Batch, placed: Shards, shards: Shards, before: Shards, end: Int) {
  spec ends = batch.ends()

  require batch.is_placed(placed, before), 0 <= end < ends.size
  require every number in 0..shard_count {
    batch.shares[number].is_written(batch.mail, shards[number], before[number])
  }

  spec stored = end_in(shards, ends[end], end % 2, position_of(before, ends, end))
  claim stored.other == ends[twin_of(end)]
    and stored.twin == position_of(before, ends, twin_of(end))

  (from, to, box_size) = (shard_of(ends[end]), shard_of(ends[twin_of(end)]), batch.box_size())
  (share, at) = (batch.shares[from], place_of(ends, from, end))
  lists = share.lists[..share.size]
  share_counts_lists(ends, lists, share.others[..share.size], ends[end], end % 2, end)
  prove before[from].position_for(lists, at) == position_of(before, ends, end)
  reply = between(ends, to, from, twin_of(end))
  reply_is_from_twin(ends, from, to, end)
  prove share.inboxes[at] == (to * shard_count + from) * box_size + reply by {
    unfold share.has_posted(
      ends,
      from,
      before[from],
      outboxes_of(batch.mail, from, box_size),
      box_size,
    )
  }

  prove outboxes_of(batch.mail, to, box_size).get(from * box_size + reply) is some(sent)
      and sent == position_of(before, ends, twin_of(end)) by {
    prove twin_of(twin_of(end)) == end
  }
}
