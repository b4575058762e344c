part of lists

pub proof fn mirrored_both_ways(lists: Lists) {
  claim if lists.are_mirrored() {
    every holder: Id {
      every target: Id {
        lists.of(holder, targets).has(target) == lists.of(target, holders).has(holder)
      }
    }
  } by {
    unfold lists.are_mirrored()
  }
}

pub proof fn roots_are_reached(lists: Lists, roots: [Id]) {
  claim every root in roots { lists.reaches(roots, root) } by {
    path_reaches(lists, roots, Path { ids: [root] }, root)
  }
}

pub proof fn target_is_reached(lists: Lists, roots: [Id], holder: Id, target: Id) {
  claim if lists.reaches(roots, holder) and lists.of(holder, targets).has(target) {
    lists.reaches(roots, target)
  } by {
    unfold lists.reaches(roots, holder)
    prove every path: Path {
      if lists.is_path(roots, path.ids, holder) { lists.reaches(roots, target) }
    } by {
      path_reaches(lists, roots, Path { ids: path.ids + [target] }, target)
    }
  }
}

pub proof fn targets_are_reached(lists: Lists, roots: [Id], holder: Id) {
  claim if lists.reaches(roots, holder) {
    every target in lists.of(holder, targets) { lists.reaches(roots, target) }
  } by {
    prove every target in lists.of(holder, targets) { lists.reaches(roots, target) } by {
      target_is_reached(lists, roots, holder, target)
    }
  }
}

pub proof fn held_is_reached(lists: Lists, roots: [Id], id: Id, holder: Id) {
  claim if lists.are_mirrored()
      and lists.of(id, holders).has(holder)
      and lists.reaches(roots, holder) {
    lists.reaches(roots, id)
  } by {
    mirrored_both_ways(lists)
    target_is_reached(lists, roots, holder, id)
  }
}

proof fn path_reaches(lists: Lists, roots: [Id], path: Path, end: Id) {
  require lists.is_path(roots, path.ids, end)
  claim lists.reaches(roots, end)

  unfold lists.reaches(roots, end)
}

// A set that has the roots, and the targets of all that it has, has everything that can be reached.
pub proof fn closed_set_has_all(lists: Lists, roots: [Id], is_in: fn(Id) -> Bool) {
  require every root in roots { is_in(root) }
  require every holder: Id {
    if is_in(holder) {
      every target in lists.of(holder, targets) { is_in(target) }
    }
  }

  claim every id: Id {
    if lists.reaches(roots, id) { is_in(id) }
  } by {
    unfold lists.reaches(roots, id)
    prove every path: Path {
      if lists.is_path(roots, path.ids, id) { is_in(id) }
    } by {
      prove every at in 0..path.ids.size { is_in(path.ids[at]) }
    }
  }
}
