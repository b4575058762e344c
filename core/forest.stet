// What a heap remembers between follow-ups: which objects are marked, and why.
//
// A marked object usually has a support, which is a marked holder of lower rank. One that has none
// is loose. Ranks can't fall forever, so following supports always ends at a loose object. If each
// of those is in use, then, all that's marked can be reached.
import ./id_set { IdCount, IdSet }
import ./packing { Id }

// Marking leaves this much room between an object's rank and its support's, so that a longer path
// can later be fitted between them.
const rank_gap = 256

pub type Forest {
  pub readonly marked: IdSet,
  // The other objects. Between follow-ups, they're the ones that were added since the last.
  pub readonly unmarked: List<Id>,
  // Between follow-ups, these were in use at the last, or have had their support's link removed.
  pub readonly loose: List<Id> = [],
  // By id. A loose object has its own.
  supports: List<Id>,
  pub readonly ranks: List<Int>,
}

// Starts with none of these objects marked.
pub fn Forest.new(id_count: IdCount, take objects: List<Id>) -> Forest {
  Forest {
    marked: IdSet(id_count),
    unmarked: objects,
    supports: List.filled(id_count, 0),
    ranks: List.filled(id_count, 0),
  }
}

// Notes an object that has just been added.
pub fn Forest.add(edit self, id: Id) {
  @marked.include(id)
  @supports.grow_to(Int(id) + 1, 0)
  @ranks.grow_to(Int(id) + 1, 0)
  @unmarked.push(id)
}

// Notes that a link has been removed.
pub inline fn Forest.cut(edit self, holder: Id, target: Id) {
  if @support_of(target) == holder { @loosen(target) }
}

// Returns none if the object is loose or unmarked.
internal inline fn Forest.support_of(self, id: Id) -> Id? {
  if @marked.has(id) and @supports[id] != id { @supports[id] } else { none }
}

// Takes away a marked object's support, and lists it as loose.
internal fn Forest.loosen(edit self, id: Id) {
  @clear_support(id)
  @loose.push(id)
}

// With these two, it's the caller that keeps track of what's loose.
internal inline fn Forest.clear_support(edit self, id: Id) { @supports[id] = id }

internal fn Forest.take_loose(edit self) -> List<Id> { replace(edit @loose, []) }

// Marks an object, which is loose if there's no holder. `unmarked` lists it until `drop_marked`.
internal inline fn Forest.mark(edit self, id: Id, holder: Id?) {
  @marked.add(id)
  if holder is some(support) {
    @ranks[id] = @ranks[support] + rank_gap
    @set_support(id, support)
  } else {
    @ranks[id] = 0
    @loosen(id)
  }
}

internal inline fn Forest.set_support(edit self, id: Id, holder: Id) { @supports[id] = holder }

// The rank has to stay above that of the object's support.
internal inline fn Forest.lower(edit self, id: Id, rank: Int) { @ranks[id] = rank }

internal fn Forest.drop_marked(edit self) { @unmarked.retain(id => not @marked.has(id)) }

// The object mustn't support any other.
internal fn Forest.unmark(edit self, id: Id) {
  @marked.remove(id)
  @unmarked.push(id)
}

internal fn Forest.unmark_all(edit self) {
  @unmarked.append(@marked.list())
  @marked.clear()
  @loose = []
}

// Forgets the unmarked objects, and returns them in order.
internal fn Forest.take_unmarked(edit self) -> List<Id> {
  var ids = replace(edit @unmarked, [])
  ids.sort()
  ids
}
