// What a heap remembers between follow-ups: which objects are marked, and why.
//
// A marked object usually has a support, which is a marked holder of lower rank. One that has none
// is loose. Ranks can't fall forever, so following supports always ends at a loose object. If each
// of those is in use, then, all that's marked can be reached.
import ./block { targets }
import ./id_set { IdCount, IdSet }
import ./lists { Lists, are_distinct }
import ./packing { Id }

part proofs/forest

// Marking leaves this much room between an object's rank and its support's, so that a longer path
// can later be fitted between them.
const rank_gap = 256

pub type Forest {
  pub readonly marked: IdSet,
  // The other objects. Between follow-ups, they're the ones that were added since the last.
  pub readonly unmarked: List<Id>,
  // Between follow-ups, these were in use at the last, or have had their support's link removed.
  pub readonly loose: List<Id> = [],
  // By id. A loose object has its own.
  supports: List<Id>,
  pub readonly ranks: List<Int>,
}

// Starts with none of these objects marked.
pub fn Forest.new(id_count: IdCount, take objects: List<Id>) -> Forest {
  claim result.unmarked == old objects and result.loose == []
  claim every id: Id { not result.marked.holds(id) }

  Forest {
    marked: IdSet(id_count),
    unmarked: objects,
    supports: List.filled(id_count, 0),
    ranks: List.filled(id_count, 0),
  }
}

// Notes an object that has just been added.
pub fn Forest.add(edit self, id: Id) {
  claim @unmarked == old @unmarked + [id] and @loose == old @loose and @has_marks_of(old self)
  claim every other: Id {
    not (old self).has_room_for(other) or @agrees_on(old self, other)
  }

  @marked.include(id)
  make_room(edit @supports, id, 0)
  make_room(edit @ranks, id, 0)
  @unmarked.push(id)
}

// Grows by an eighth. Doubling, as a list does by itself, would add over a tenth to an archive's
// memory.
inline fn make_room<T: Plain>(edit by_id: List<T>, id: Id, filler: T) {
  if id < by_id.size { return }

  by_id.grow_to(Int(id) + id / 8 + 16, filler)
  by_id.shrink_to_fit()
}

// Gives back the room for the ids from `id_count` on, which no object has, and all spare room.
pub fn Forest.trim(edit self, id_count: IdCount) {
  claim @unmarked == old @unmarked and @loose == old @loose
  claim every id: Id {
    if id < id_count {
      @marked.holds(id) == (old @marked).holds(id) and @agrees_on(old self, id)
    } else {
      not @marked.holds(id) or (old @marked).holds(id)
    }
  }

  @marked.trim(id_count)
  @supports.truncate(id_count)
  @ranks.truncate(id_count)
  @supports.shrink_to_fit()
  @ranks.shrink_to_fit()
  @unmarked.shrink_to_fit()
  @loose.shrink_to_fit()
}

// Notes that a link has been removed.
pub inline fn Forest.cut(edit self, holder: Id, target: Id) {
  claim @has_cut(old self, holder, target)

  if @support_of(target) == holder { @loosen(target) }
}

// Doesn't say which holder is the support, so it isn't counted as reading a link.
internal inline fn Forest.lacks_support(self, id: Id) -> Bool {
  claim result == @is_loose(id)

  @marked.has(id) and @supports[id] == id
}

// Returns none if the object is loose or unmarked.
internal inline fn Forest.support_of(self, id: Id) -> Id? {
  claim result == if @marked.holds(id) and not @is_loose(id) { @support_at(id) } else { none }

  if @marked.has(id) and @supports[id] != id { @supports[id] } else { none }
}

// Takes away a marked object's support, and lists it as loose.
internal fn Forest.loosen(edit self, id: Id) {
  claim @has_changed_support(old self, id, id) and @loose == old @loose + [id]

  @clear_support(id)
  @loose.push(id)
}

// With these two, it's the caller that keeps track of what's loose.
internal inline fn Forest.clear_support(edit self, id: Id) { @set_support(id, id) }

internal fn Forest.take_loose(edit self) -> List<Id> { replace(edit @loose, []) }

// Marks an object, which is loose if there's no holder. `unmarked` lists it until `drop_marked`.
internal inline fn Forest.mark(edit self, id: Id, holder: Id?) {
  claim @marked.has_added(old @marked, [id]) and @has_room_for(id)
  claim @support_at(id) == (holder else id)
  claim if holder is some(support) and support != id { @rank_at(support) < @rank_at(id) }
  claim @loose == old @loose + if holder is none { [id] } else { [] }
  claim every other: Id { other == id or @agrees_on(old self, other) }

  @marked.add(id)
  if holder is some(support) {
    @ranks[id] = @ranks[support] + rank_gap
    @set_support(id, support)
  } else {
    @ranks[id] = 0
    @loosen(id)
  }
}

internal inline fn Forest.set_support(edit self, id: Id, holder: Id) {
  claim @has_changed_support(old self, id, holder)

  @supports[id] = holder
}

// The rank has to stay above that of the object's support.
internal inline fn Forest.lower(edit self, id: Id, rank: Int) {
  claim every other: Id {
    @rank_at(other) == if other == id { rank } else { (old self).rank_at(other) }
  }

  @ranks[id] = rank
}

// Gives a marked object another support, and a rank that's no higher than it was.
internal fn Forest.move(edit self, id: Id, holder: Id, rank: Int) {
  require @marked.has(id) and @marked.has(holder) and @ranks[holder] < rank <= @ranks[id]

  @lower(id, rank)
  @set_support(id, holder)
}

internal fn Forest.drop_marked(edit self) {
  claim every id: Id {
    @unmarked.count_of(id) == if @marked.holds(id) { 0 } else { (old @unmarked).count_of(id) }
  }

  @unmarked.retain(id => not @marked.has(id))
}

// The object mustn't support any other.
internal fn Forest.unmark(edit self, id: Id) {
  claim every other: Id {
    @marked.holds(other) == (other != id and (old @marked).holds(other))
  }

  claim @unmarked == old @unmarked + [id]

  @marked.remove(id)
  @unmarked.push(id)
}

internal fn Forest.unmark_all(edit self) {
  claim @loose == [] and every id: Id {
    not @marked.holds(id)
      and @unmarked.count_of(id) == (old @unmarked).count_of(id) + Int((old @marked).holds(id))
  }

  @unmarked.append(@marked.list())
  @marked.clear()
  @loose = []
}

// Forgets the unmarked objects, and returns them in order.
internal fn Forest.take_unmarked(edit self) -> List<Id> {
  claim @unmarked == [] and every id: Id { result.count_of(id) == (old @unmarked).count_of(id) }

  var ids = replace(edit @unmarked, [])
  ids.sort()
  ids
}
