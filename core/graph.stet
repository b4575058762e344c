// The links between objects, kept in both directions.
//
// A link has two ends: one among its holder's targets, and one among its target's holders. Each end
// knows where the other is, so a link can be taken out of a long list without searching that list.
import bitset { BitSet }

// An object's position in the heap.
pub type Id = u32

// One end of a link. `other` is the object at the far end, and `twin` is the far end's position in
// that object's list.
pub data End { other: Id, twin: u32 }

pub type Graph {
  pub readonly targets: List<List<End>> = [],
  pub readonly holders: List<List<End>> = [],
  pub readonly link_count: Int = 0,
}

pub fn Graph.new() -> Graph { Graph {} }

// Ids run from 0 up to this. One that isn't in use simply has no links.
pub fn Graph.id_count(self) -> Size { @targets.size }

// Makes room for an id, and for all those below it.
pub fn Graph.include(edit self, id: Id) {
  @targets.grow_to(Int(id) + 1, [])
  @holders.grow_to(Int(id) + 1, [])
}

// Adds a link, even if there's one like it. Returns false, and changes nothing, if a `twin`
// couldn't hold its position.
pub fn Graph.link(edit self, holder: Id, target: Id) -> Bool {
  among_targets = u32.of(@targets[holder].size) else return false
  among_holders = u32.of(@holders[target].size) else return false
  @targets[holder].push(End { other: target, twin: among_holders })
  @holders[target].push(End { other: holder, twin: among_targets })
  @link_count += 1
  true
}

// Removes one link from holder to target, and returns whether there was one.
pub fn Graph.unlink(edit self, holder: Id, target: Id) -> Bool {
  among_targets = @find_among_targets(holder, target) else return false
  among_holders = @targets[holder][among_targets].twin
  remove_end(edit @targets[holder], among_targets, edit @holders)
  remove_end(edit @holders[target], among_holders, edit @targets)
  @link_count -= 1
  true
}

// Searches the shorter of the two lists, since a source may have millions of holders.
fn Graph.find_among_targets(self, holder: Id, target: Id) -> Int? {
  if @targets[holder].size <= @holders[target].size {
    return @targets[holder].find_where(end => end.other == target)
  }

  found = try @holders[target].first_where(end => end.other == holder)
  Int(found.twin)
}

// Removes every link that a freed object holds, and returns how many it examined, which is just
// those. `freed` has to list every linked object that isn't a survivor, and no survivor may hold
// one.
pub fn Graph.sweep(edit self, freed: [Id], survivors: BitSet) -> Int {
  var examined = 0
  for position, id in freed {
    if freed.get(position + 8) is some(soon) { prefetch_ends(@targets[soon]) }

    // Each end is read only when its turn comes, since removing one can move another's twin.
    for at in 0..@targets[id].size {
      End { other, twin } = @targets[id][at]
      examined += 1
      if survivors.has(other) { remove_end(edit @holders[other], twin, edit @targets) }
    }

    @link_count -= @targets[id].size
    @targets[id] = []
    @holders[id] = []
  }

  examined
}

// Asks for a list's first three cache lines. If it has more, the processor notices by itself.
pub inline fn prefetch_ends(ends: [End]) {
  for at in 0..min(ends.size, 24) by 8 { ends.prefetch(at) }
}

// Fills the gap with the list's last end, and tells that end's twin where it went.
fn remove_end(edit ends: List<End>, at: Int, edit far_lists: [List<End>]) {
  ends.swap_remove(at)
  if ends.get(at) is some(moved) { far_lists[moved.other][moved.twin].twin = u32(at) }
}
