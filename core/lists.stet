// What the claims about marking mean, in terms of each object's two lists and nothing else. None of
// this is built.
import ./block { Side, holders, targets }
import ./packing { Id }

part proofs/lists

// By id: what each object links to, and what links to it.
pub spec data Lists { all_targets: List<List<Id>>, all_holders: List<List<Id>> }

pub spec fn Lists.id_count(self) -> Int { @all_targets.size }

// An id that's out of range has no links.
pub spec fn Lists.of(self, id: Int, side: Side) -> [Id] {
  lists = if side == targets { @all_targets } else { @all_holders }
  if 0 <= id < @id_count() and id < lists.size { lists[id] } else { [] }
}

// An object's holders are just the objects that link to it, once for each link.
pub spec fn Lists.are_mirrored(self) -> Bool {
  opaque
  every holder: Id {
    every target: Id {
      @of(holder, targets).count_of(target) == @of(target, holders).count_of(holder)
    }
  }
}

spec data Path { ids: List<Id> }

// Whether a path of links leads to this object from a root.
pub spec fn Lists.reaches(self, roots: [Id], id: Id) -> Bool {
  opaque
  any path: Path { @is_path(roots, path.ids, id) }
}

spec fn Lists.is_path(self, roots: [Id], ids: [Id], end: Id) -> Bool {
  ids.size > 0
    and roots.has(ids[0])
    and (every at in 1..ids.size { @of(ids[at - 1], targets).has(ids[at]) })
    and ids[ids.size - 1] == end
}
