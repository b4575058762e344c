// A heap of densely linked objects, whose collector marks from both directions.

pub module

import ./core/block
import ./core/direction
import ./core/follow_up { Swept }
import ./core/forest { Forest }
import ./core/graph {
  Graph, holders_mirror_targets, losing_keeps_unlinked, unlinked_is_unmentioned,
}
import ./core/id_set { IdSet }
import ./core/lists
import ./core/marker
import ./core/packing { Id }
import ./core/slots { Slots, handles_are_counted }
import ./core/wave { examined_by, follow_usual_rule }
import ./handover { Handover }

part vocabulary

// Refers to an object, and finds nothing once that's freed. It takes eight bytes, and can be a
// Map's key. Use it only with the heap that it came from.
pub type Handle = slots.Handle

pub type Direction = direction.Direction
pub type Counts = direction.Counts
pub type Wave = wave.Wave

// What a marking found. The order of `marked` doesn't depend on the waves' directions.
pub data Marking { marked: List<Handle>, waves: List<Wave> }

pub fn Marking.links_examined(self) -> Int { @waves.sum(wave => wave.links_examined) }

// What a collection did. Its sweep examines the links that the freed objects held, and no others.
pub data Collection { freed: List<Handle>, waves: List<Wave>, links_swept: Int }

// Counts the sweep's links as well as the waves'.
pub fn Collection.links_examined(self) -> Int {
  @waves.sum(wave => wave.links_examined) + @links_swept
}

// What a follow-up did.
pub data FollowUp {
  freed: List<Handle>,
  waves: List<Wave>,
  // The links that it read outside its waves and its sweep, including those that it remembered.
  links_traced: Int,
  links_swept: Int,
}

pub fn FollowUp.links_examined(self) -> Int {
  claim result == @examined()

  @waves.sum(wave => wave.links_examined) + @links_traced + @links_swept
}

// The rule that `collect` follows: go inward when the frontier holds more links than point at
// unmarked objects. With it, marking never examines more links than going outward alone would.
pub fn cheaper_direction(counts: Counts) -> Direction {
  claim (result is :inward) == (counts.unmarked_links < counts.frontier_links)

  direction.cheaper_direction(counts)
}

// A call that fails changes nothing.
pub type HeapError = freed_object | too_many_objects | too_many_links

HeapError is Shown {
  fn text(self) -> Text {
    match self {
      :freed_object => "the handle's object has been freed"
      :too_many_objects => "a heap has room for only 2^32 objects"
      :too_many_links => "an object has room for only 2^32 targets and 2^32 holders"
    }
  }
}

// Each object has a value. A link goes from a holder to a target, and keeps the target alive for as
// long as the holder is. A handle that's only stored in a value keeps nothing alive.
pub type LinkedHeap<T: Owned> {
  objects: Slots<T>,
  links: Graph,
  // What the last follow-up found, unless there has been a full collection since.
  forest: Forest? = none,
}
  claim @links.id_count == @objects.slot_count()
  // Only objects that are still there have links.
  claim every id: Id { @objects.is_occupied(id) or @links.lists().is_unlinked(id) }
  claim @forest is not some(forest) or suits(forest, @objects, @links)
  claim every method except [get] { @limits() == (old self).limits() }
  // Once an object has gone, its handle finds nothing, whatever is added, freed or trimmed later.
  claim every method except [get] {
    every object: Handle {
      if (old self).was_freed(object) or ((old self).has(object) and not @has(object)) {
        @was_freed(object) and not @has(object)
      }
    }
  }

pub fn LinkedHeap.new() -> LinkedHeap<T> {
  claim result.limits() == (1 << 32, 1 << 32)
  claim every object: Handle { not result.has(object) }

  LinkedHeap { objects: Slots<T>.new(), links: Graph() }
}

pub fn LinkedHeap.object_count(self) -> Int { @objects.size }

pub fn LinkedHeap.link_count(self) -> Int {
  claim result == @links.lists().link_count()

  @links.link_count
}

// Adds an object that has no links yet.
pub fn LinkedHeap.add(edit self, take value: T) -> Handle fails HeapError {
  claim if (old @objects).is_full() { fails :too_many_objects } else { succeeds }
  claim if fails { identical(self, old self) }
  claim if succeeds {
    not (old self).has(result) and identical(@get(result), some(old value))
  }

  claim if succeeds {
    every other: Handle { other == result or @has_kept(old self, other) }
  }

  claim @has_links_of(old self)

  object = @objects.add(value) else fail :too_many_objects
  id = @objects.id_of(object) else panic("the object was just added")
  @links.include(id)
  if edit @forest is some(forest) { forest.add(id) }
  proof unlinked_is_unmentioned(@links, object.slot())
  object
}

// Returns false once the object has been freed.
pub fn LinkedHeap.has(self, object: Handle) -> Bool { @objects.id_of(object) is not none }

// Returns the object's value, which `if edit heap.get(object) is some(value)` can change in place.
pub fn LinkedHeap.get(self, object: Handle) -> edit T? { try @objects.get(object) }

// Adds a link, in constant time (amortized). Links are counted as pointers would be, so one that's
// made twice has to be removed twice.
pub inline fn LinkedHeap.link(edit self, holder: Handle, target: Handle) fails HeapError {
  claim (fails :freed_object) == not (old self).has_all([holder, target])
  claim if fails and (old self).has_all([holder, target]) {
    fails :too_many_links
      and (@links.is_full(holder.slot(), block.targets)
        or @links.is_full(target.slot(), block.holders))
  }

  claim if fails { identical(self, old self) }
  claim if succeeds { @differs_by(old self, holder, target, 1) }

  if not @links.link(@id_of(holder), @id_of(target)) { fail :too_many_links }
}

// Removes one link, and returns whether there was one. It searches the holder's targets or the
// target's holders, whichever are fewer.
pub fn LinkedHeap.unlink(edit self, holder: Handle, target: Handle) -> ignorable Bool
    fails HeapError {
  claim if (old self).has_all([holder, target]) { succeeds } else { fails :freed_object }
  claim if fails { identical(self, old self) }
  claim if succeeds { result == ((old self).links_between(holder, target) > 0) }
  claim if succeeds { @differs_by(old self, holder, target, -Int(result)) }

  (from, to) = (@id_of(holder), @id_of(target))
  was_linked = @links.unlink(from, to)
  if was_linked and edit @forest is some(forest) { forest.cut(from, to) }
  proof losing_keeps_unlinked(@links, old @links, holder.slot(), target.slot(), Int(was_linked))
  was_linked
}

// What this object links to, once for each link, in no particular order.
pub fn LinkedHeap.targets(self, holder: Handle) -> List<Handle> fails HeapError {
  claim if @has(holder) { succeeds } else { fails :freed_object }
  claim if succeeds {
    every target: Handle { result.count_of(target) == @links_between(holder, target) }
  }

  @others(@id_of(holder), block.targets)
}

// What links to this object, once for each link, in no particular order.
pub fn LinkedHeap.holders(self, target: Handle) -> List<Handle> fails HeapError {
  claim if @has(target) { succeeds } else { fails :freed_object }
  claim if succeeds {
    every holder: Handle { result.count_of(holder) == @links_between(holder, target) }
  }

  claim if succeeds { @has_all(result) }

  proof holders_mirror_targets(@links)
  @others(@id_of(target), block.holders)
}

// Frees every object that can't be reached from those in use, and drops its value.
pub fn LinkedHeap.collect(edit self, in_use: [Handle]) -> ignorable Collection fails HeapError {
  claim if (old self).has_all(in_use) { succeeds } else { fails :freed_object }
  claim if fails { identical(self, old self) }
  claim if succeeds { @is_collected(old self, in_use, result) }
  claim if succeeds { follow_usual_rule(result.waves) }

  // The waves examine no more links than ordinary marking, which follows each one that survives.
  claim if succeeds { examined_by(result.waves) <= @link_count() }

  @collect_by(in_use, cheaper_direction)
}

// Collects with your own choice of each wave's direction, which changes the work but not what's
// freed.
pub fn LinkedHeap.collect_by(
  edit self,
  in_use: [Handle],
  choose: fn(Counts) -> Direction,
) -> ignorable Collection fails HeapError {
  claim if (old self).has_all(in_use) { succeeds } else { fails :freed_object }
  claim if fails { identical(self, old self) }
  claim if succeeds { @is_collected(old self, in_use, result) }
  claim if succeeds {
    every wave in result.waves { wave.direction == choose(wave.counts) }
  }

  claim if succeeds and follow_usual_rule(result.waves) {
    examined_by(result.waves) <= @link_count()
  }

  (marks, links_swept) = marker.mark_and_sweep(edit @links, @ids_of(in_use), choose)
  freed = @objects.free_all(@objects.ids_outside(marks.marked))
  @forest = none
  proof only_the_reached_are_left(@objects, old self, in_use, marks.marked)
  Collection { freed, waves: marks.waves, links_swept }
}

// Frees just what `collect` would, at a cost that follows what has changed since the last
// follow-up. A heap's first one goes over all of it, and so does the first after a full collection.
pub fn LinkedHeap.follow_up(edit self, in_use: [Handle]) -> ignorable FollowUp fails HeapError {
  claim if (old self).has_all(in_use) { succeeds } else { fails :freed_object }
  claim if fails { identical(self, old self) }
  claim if succeeds { @is_collected(old self, in_use, result.as_collection()) }
  claim if succeeds { follow_usual_rule(result.waves) }
  claim if succeeds { result.examined() <= 2 * (old self).link_count() }

  // Opening and closing records is free.
  claim if succeeds { @rests_on(in_use) }
  claim if succeeds and (old self).rests_on(in_use) {
    result.examined() == 0 and every id in @loose() { (old self).loose().has(id) }
  }

  roots = @ids_of(in_use)

  // If the heap remembers nothing, every object starts unmarked, as if it had just been added.
  remembered = @forest.take() else Forest(@links.id_count, @objects.ids())
  given = Handover(remembered, replace(edit @links, Graph()), roots)
  Swept { forest, graph, garbage, waves, links_traced, links_swept } =
    follow_up.mark_and_sweep(given)
  spec marked = forest.marked
  @links = graph
  @forest = forest
  freed = @objects.free_all(garbage)
  proof only_the_reached_are_left(@objects, old self, in_use, marked)
  FollowUp { freed, waves, links_traced, links_swept }
}

// Finds what can be reached from the objects in use, and frees nothing.
pub fn LinkedHeap.mark(self, in_use: [Handle], choose: fn(Counts) -> Direction) -> Marking
    fails HeapError {
  claim if @has_all(in_use) { succeeds } else { fails :freed_object }
  claim if succeeds {
    every object: Handle { result.marked.has(object) == @reaches(in_use, object) }
  }

  claim if succeeds {
    every wave in result.waves { wave.direction == choose(wave.counts) }
  }

  marks = marker.mark(@links, @ids_of(in_use), choose)
  Marking { marked: @objects.handles_of(marks.marked.list()), waves: marks.waves }
}

// Gives back the room that the heap no longer needs, and frees nothing. Objects don't move, so one
// that was added before an import was freed may keep that import's slots. So may a heap that has
// had about a billion collections, as the README explains.
pub fn LinkedHeap.trim(edit self) {
  claim every object: Handle { @has_kept(old self, object) }
  claim @has_links_of(old self) and @link_count() == (old self).link_count()
  claim @object_count() == (old self).object_count() and @objects.has_no_spare_end()

  // The next follow-up has just as much to do.
  claim @loose() == (old self).loose() and @unmarked() == (old self).unmarked()

  @objects.trim()
  id_count = @objects.slot_count()
  @links.trim(id_count)
  if edit @forest is some(forest) { forest.trim(id_count) }
}

fn LinkedHeap.id_of(self, object: Handle) -> Id fails HeapError {
  @objects.id_of(object) else fail :freed_object
}

fn LinkedHeap.ids_of(self, objects: [Handle]) -> List<Id> fails HeapError {
  claim if @has_all(objects) {
    succeeds and result == slots_of(objects)
  } else {
    fails :freed_object
  }

  objects.map(object => @id_of(object))
}

inline fn LinkedHeap.others(self, id: Id, side: block.Side) -> List<Handle> {
  claim @objects.are_handles_of(result, @links.lists().of(id, side)) by {
    handles_are_counted(@objects, result, @links.lists().of(id, side))
  }

  @links.map_others(id, side, other => @objects.handle_of(other))
}
