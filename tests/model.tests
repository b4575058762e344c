// Compares the package with a plain heap that's written from SPEC.md, and shares none of its code.
import random
import wavemark { Handle, HeapError, LinkedHeap }

// An object is its serial number, which is never reused.
type Model { alive: Set<Int> = Set(), links: List<(Int, Int)> = [] }

fn Model.targets(self, object: Int) -> List<Int> {
  @links.filter(link => link.0 == object).map(link => link.1).sorted()
}

fn Model.holders(self, object: Int) -> List<Int> {
  @links.filter(link => link.1 == object).map(link => link.0).sorted()
}

fn Model.collect(edit self, in_use: [Int]) {
  var reached = Set<Int>(), pending = copy in_use
  while pending.pop() is some(object) {
    if reached.add(object) { pending.extend(@targets(object)) }
  }

  @links.retain(link => reached.has(link.0) and reached.has(link.1))
  @alive = reached
}

// A step's u8s pick among the newest objects, whether or not they've been freed.
type Step =
  | add
  | link(u8, u8)
  | unlink(u8, u8)
  | collect(List<u8>)
  | collect_mixed(List<u8>, u64)
  | follow_up(List<u8>)
  | trim

type Both {
  heap: LinkedHeap<Int> = LinkedHeap<Int>.new(),
  model: Model = Model {},
  handles: List<Handle> = [],
}

fn Both.pick(self, choice: u8) -> Int { @handles.size - 1 - Int(choice) % @handles.size }

fn Both.serials(self, objects: [Handle]) -> List<Int> {
  objects.map(object => @handles.find(object) else panic("the heap made up a handle")).sorted()
}

fn Both.apply(edit self, step: Step) {
  match step {
    :add => {
      handle = @heap.add(@handles.size)
      expect not @handles.has(handle)
      @model.alive.add(@handles.size)
      @handles.push(handle)
    }
    :link(holder, target) => @link(@pick(holder), @pick(target))
    :unlink(holder, target) => @unlink(@pick(holder), @pick(target))
    :collect(choices) => @collect(choices)
    :collect_mixed(choices, seed) => @collect_mixed(choices, seed)
    :follow_up(choices) => @follow_up(choices)
    :trim => @heap.trim()  // The plain heap has no room to give back.
  }
}

fn Both.link(edit self, holder: Int, target: Int) {
  if @model.alive.has(holder) and @model.alive.has(target) {
    @heap.link(@handles[holder], @handles[target])
    @model.links.push((holder, target))
  } else {
    expect @heap.link(@handles[holder], @handles[target]) fails :freed_object
  }
}

fn Both.unlink(edit self, holder: Int, target: Int) {
  if @model.alive.has(holder) and @model.alive.has(target) {
    found = @model.links.find((holder, target))
    expect @heap.unlink(@handles[holder], @handles[target]) == (found is not none)
    if found is some(at) { @model.links.remove(at) }
  } else {
    expect @heap.unlink(@handles[holder], @handles[target]) fails :freed_object
  }
}

// Frees the garbage of both heaps. `call` does that for the real one, and returns what it freed and
// how many links it swept. If any of these objects has been freed, it has to refuse them first.
fn Both.free_garbage(
  edit self,
  choices: [u8],
  call: fn(edit LinkedHeap<Int>, [Handle]) -> (List<Handle>, Int) fails HeapError,
) {
  picked = choices.map(choice => @pick(choice))
  in_use = picked.filter(object => @model.alive.has(object))
  if in_use.size < picked.size {
    expect call(edit @heap, picked.map(object => @handles[object])) fails :freed_object
    @expect_agreement()
  }

  (freed, links_swept) = call(edit @heap, in_use.map(object => @handles[object]))
  before = @model
  @model.collect(in_use)
  expect @serials(freed) == before.alive.difference(@model.alive).keys().sorted()
  expect links_swept == before.links.size - @model.links.size
}

fn Both.collect(edit self, choices: [u8]) {
  link_count = @model.links.size
  @free_garbage(choices, (edit heap, in_use) => {
    report = heap.collect(in_use)
    expect report.links_examined() <= link_count
    (report.freed, report.links_swept)
  })
}

// Each wave's direction is a coin's toss.
fn Both.collect_mixed(edit self, choices: [u8], seed: u64) {
  var rng = random.new(seed)
  @free_garbage(choices, (edit heap, in_use) => {
    report = heap.collect_by(in_use, _ => if rng.chance(0.5) { :inward } else { :outward })
    (report.freed, report.links_swept)
  })
}

fn Both.follow_up(edit self, choices: [u8]) {
  link_count = @model.links.size
  @free_garbage(choices, (edit heap, in_use) => {
    report = heap.follow_up(in_use)
    expect report.links_examined() <= 2 * link_count
    (report.freed, report.links_swept)
  })
}

fn Both.expect_agreement(self) {
  expect @heap.object_count() == @model.alive.size and @heap.link_count() == @model.links.size
  for serial, handle in @handles {
    if @model.alive.has(serial) {
      expect @heap.has(handle) and @heap.get(handle) == serial
      expect @serials(@heap.targets(handle)) == @model.targets(serial)
      expect @serials(@heap.holders(handle)) == @model.holders(serial)
    } else {
      expect not @heap.has(handle) and @heap.get(handle) is none
    }
  }
}

fn compare(steps: [Step]) {
  var both = Both {}
  both.apply(:add)
  for step in steps {
    both.apply(step)
    both.expect_agreement()
  }
}

test "the heap agrees with a plain one after every step" (steps: List<Step>) { compare(steps) }

// Generated lists collect too often for the heap to get dense, so this builds up between
// collections.
test "it still agrees when the heap gets dense and its slots are reused" (seed: u64) {
  var rng = random.new(seed), steps = List<Step>()
  for round in 0..4 {
    steps.grow_by(1 + rng.below(8), :add)
    for _ in 0..rng.below(40) {
      (holder, target) = (u8(rng.below(8)), u8(rng.below(10)))
      steps.push(if rng.chance(0.7) { :link(holder, target) } else { :unlink(holder, target) })
    }

    in_use = rng.bytes(3)
    steps.push(if round % 2 == 0 { :collect(in_use) } else { :collect_mixed(in_use, rng.next()) })
  }

  compare(steps)
}

// Here it's the newest objects that go, so that trims have slots to give back.
test "it still agrees when the heap grows and is trimmed again and again" (seed: u64) {
  var rng = random.new(seed), steps = List<Step>()
  for _ in 0..6 {
    added = 1 + rng.below(8)
    steps.grow_by(added, :add)
    for _ in 0..rng.below(12) { steps.push(:link(u8(rng.below(added)), u8(rng.below(16)))) }
    if rng.chance(0.3) { steps.push(:trim) }

    in_use = List.filled_by(3, _ => u8(added - 1 + rng.below(12)))
    steps.push(if rng.chance(0.3) { :collect(in_use) } else { :follow_up(in_use) })
    steps.push(:trim)
  }

  compare(steps)
}
