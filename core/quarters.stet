// Splits a list of ids among threads.
import ./packing { Id }

// One of four parts, for four threads to share.
pub inline fn quarter(ids: [Id], part: Int) -> [Id] {
  require 0 <= part < 4

  ids[ids.size * part / 4..ids.size * (part + 1) / 4]
}

pub proof fn quarters_join(ids: [Id]) {
  claim quarter(ids, 0) + quarter(ids, 1) + quarter(ids, 2) + quarter(ids, 3) == ids
}
