// The words that wavemark.stet's claims use, and its lemmas. None of this is built.
part of wavemark

// Whether a forest has just the heap's objects, and remembers only links that are still there.
spec fn suits<T: Owned>(forest: Forest, objects: Slots<T>, links: Graph) -> Bool {
  forest.is_sound(links.lists())
    and every id: Id { forest.has_object(id) == objects.is_occupied(id) }
}

spec fn FollowUp.examined(self) -> Int { examined_by(@waves) + @links_traced + @links_swept }

spec fn FollowUp.as_collection(self) -> Collection {
  Collection { freed: @freed, waves: @waves, links_swept: @links_swept }
}

spec fn LinkedHeap.loose(self) -> [Id] {
  if @forest is some(forest) { forest.loose[..] } else { [] }
}

// Returns none if the heap remembers nothing.
spec fn LinkedHeap.unmarked(self) -> [Id]? { @forest?.unmarked[..] }

// Whether what the heap remembers shows that all of it can be reached from these objects.
internal spec fn LinkedHeap.rests_on(self, in_use: [Handle]) -> Bool {
  @forest is some(forest) and forest.unmarked == [] and forest.is_held_by(slots_of(in_use))
}

// How many slots there may be for objects, and how many links in one list.
spec fn LinkedHeap.limits(self) -> (Int, Int) { (@objects.limit, @links.last_position + 1) }

spec fn LinkedHeap.has_all(self, objects: [Handle]) -> Bool {
  every object in objects { @has(object) }
}

spec fn LinkedHeap.was_freed(self, object: Handle) -> Bool { @objects.was_freed(object) }

// Whether a handle finds just what it did, even if that's nothing.
spec fn LinkedHeap.has_kept(self, before: LinkedHeap<T>, object: Handle) -> Bool {
  @has(object) == before.has(object) and identical(@get(object), before.get(object))
}

// How many times one object links to another. That's what `targets` and `holders` both report.
spec fn LinkedHeap.links_between(self, holder: Handle, target: Handle) -> Int {
  if not (@has(holder) and @has(target)) { return 0 }

  @links.lists().of(holder.slot(), block.targets).count_of(target.slot())
}

spec fn LinkedHeap.has_links_of(self, before: LinkedHeap<T>) -> Bool {
  every holder: Handle {
    every target: Handle {
      @links_between(holder, target) == before.links_between(holder, target)
    }
  }
}

// Whether the only change is in the number of links from this holder to this target.
spec fn LinkedHeap.differs_by(
  self,
  before: LinkedHeap<T>,
  holder: Handle,
  target: Handle,
  change: Int,
) -> Bool {
  identical(@objects, before.objects) and every from: Handle {
    every to: Handle {
      @links_between(from, to)
        == before.links_between(from, to) + if (from, to) == (holder, target) { change } else { 0 }
    }
  }
}

spec fn slots_of(objects: [Handle]) -> [Id] { objects.map(object => object.slot()) }

// Whether a path of links leads to this object from one that's in use.
spec fn LinkedHeap.reaches(self, in_use: [Handle], object: Handle) -> Bool {
  @has(object) and @links.lists().reaches(slots_of(in_use), object.slot())
}

// Whether just what could be reached is left, with its values and links, and the report says so.
spec fn LinkedHeap.is_collected(
  self,
  before: LinkedHeap<T>,
  in_use: [Handle],
  report: Collection,
) -> Bool {
  @has_all(in_use)
    and report.links_swept == before.link_count() - @link_count()
    and every object: Handle {
      report.freed.count_of(object) == Int(before.has(object) and not @has(object))
        and if before.reaches(in_use, object) {
          @has_kept(before, object) and every target: Handle {
            @links_between(object, target) == before.links_between(object, target)
          }
        } else {
          not @has(object)
        }
    }
}

// Why either kind of collection is right to free the objects that it didn't mark. `left` is what
// remains of the heap's objects.
proof fn only_the_reached_are_left<T: Owned>(
  left: Slots<T>,
  heap: LinkedHeap<T>,
  in_use: [Handle],
  marked: IdSet,
) {
  spec all = heap.links.lists()

  require heap.has_all(in_use),
    every id: Id { marked.holds(id) == all.reaches(slots_of(in_use), id) }
  require every id: Id {
    left.is_occupied(id) == (heap.objects.is_occupied(id) and marked.holds(id))
  }

  require every object: Handle {
    not marked.holds(object.slot()) or left.agrees_with(heap.objects, object)
  }

  claim all.stays_within(marked) and every object in in_use { left.holds(object) }
  claim every id: Id { left.is_occupied(id) == marked.holds(id) }
  claim every object: Handle { left.holds(object) == heap.reaches(in_use, object) }

  holders_mirror_targets(heap.links)
  lists.roots_are_reached(all, slots_of(in_use))
  lists.reached_is_root_or_held(all, slots_of(in_use))
  lists.reached_stays_within(all, slots_of(in_use), marked)
}
