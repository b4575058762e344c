// Compares the package with a plain heap that's written from SPEC.md, and shares none of its code.
import random
import wavemark { Handle, LinkedHeap }

// An object is its serial number, which is never reused.
type Model { alive: Set<Int> = Set(), links: List<(Int, Int)> = [] }

fn Model.targets(self, object: Int) -> List<Int> {
  @links.filter(link => link.0 == object).map(link => link.1).sorted()
}

fn Model.holders(self, object: Int) -> List<Int> {
  @links.filter(link => link.1 == object).map(link => link.0).sorted()
}

fn Model.collect(edit self, in_use: [Int]) {
  var reached = Set<Int>(), pending = copy in_use
  while pending.pop() is some(object) {
    if reached.add(object) { pending.extend(@targets(object)) }
  }

  @links.retain(link => reached.has(link.0) and reached.has(link.1))
  @alive = reached
}

// A step's u8s pick among the newest objects, whether or not they've been freed.
type Step =
  | add
  | link(u8, u8)
  | unlink(u8, u8)
  | collect(List<u8>)
  | collect_mixed(List<u8>, u64)
  | follow_up(List<u8>)
  | trim

type Both {
  heap: LinkedHeap<Int> = LinkedHeap<Int>.new(),
  model: Model = Model {},
  handles: List<Handle> = [],
}

fn Both.pick(self, choice: u8) -> Int { @handles.size - 1 - Int(choice) % @handles.size }

fn Both.serials(self, objects: [Handle]) -> List<Int> {
  objects.map(object => @handles.find(object) else panic("the heap made up a handle")).sorted()
}

fn Both.apply(edit self, step: Step) {
  match step {
    :add => {
      handle = @heap.add(@handles.size)
      expect not @handles.has(handle)
      @model.alive.add(@handles.size)
      @handles.push(handle)
    }
    :link(holder, target) => @link(@pick(holder), @pick(target))
    :unlink(holder, target) => @unlink(@pick(holder), @pick(target))
    :collect(choices) => @collect(choices.map(choice => @pick(choice)), none)
    :collect_mixed(choices, seed) => @collect(choices.map(choice => @pick(choice)), seed)
    :follow_up(choices) => @follow_up(choices.map(choice => @pick(choice)))
    :trim => @heap.trim()  // The plain heap has no room to give back.
  }
}

fn Both.link(edit self, holder: Int, target: Int) {
  if @model.alive.has(holder) and @model.alive.has(target) {
    @heap.link(@handles[holder], @handles[target])
    @model.links.push((holder, target))
  } else {
    expect @heap.link(@handles[holder], @handles[target]) fails :freed_object
  }
}

fn Both.unlink(edit self, holder: Int, target: Int) {
  if @model.alive.has(holder) and @model.alive.has(target) {
    found = @model.links.find((holder, target))
    expect @heap.unlink(@handles[holder], @handles[target]) == (found is not none)
    if found is some(at) { @model.links.remove(at) }
  } else {
    expect @heap.unlink(@handles[holder], @handles[target]) fails :freed_object
  }
}

// With a seed, each wave's direction is a coin's toss.
fn Both.collect(edit self, picked: [Int], seed: u64?) {
  in_use = picked.filter(object => @model.alive.has(object))
  if in_use.size < picked.size {
    expect @heap.collect(picked.map(object => @handles[object])) fails :freed_object
    @expect_agreement()
  }

  roots = in_use.map(object => @handles[object])
  report = if seed is some(given) {
    var rng = random.new(given)
    @heap.collect_by(roots, _ => if rng.chance(0.5) { :inward } else { :outward })
  } else {
    @heap.collect(roots)
  }

  before = @model
  @model.collect(in_use)
  expect @serials(report.freed) == before.alive.difference(@model.alive).keys().sorted()
  expect report.links_swept == before.links.size - @model.links.size
  if seed is none { expect report.links_examined() <= before.links.size }
}

fn Both.follow_up(edit self, picked: [Int]) {
  in_use = picked.filter(object => @model.alive.has(object))
  if in_use.size < picked.size {
    expect @heap.follow_up(picked.map(object => @handles[object])) fails :freed_object
    @expect_agreement()
  }

  report = @heap.follow_up(in_use.map(object => @handles[object]))
  before = @model
  @model.collect(in_use)
  expect @serials(report.freed) == before.alive.difference(@model.alive).keys().sorted()
  expect report.links_swept == before.links.size - @model.links.size
  expect report.links_examined() <= 2 * before.links.size
}

fn Both.expect_agreement(self) {
  expect @heap.object_count() == @model.alive.size and @heap.link_count() == @model.links.size
  for serial, handle in @handles {
    if @model.alive.has(serial) {
      expect @heap.has(handle) and @heap.get(handle) == serial
      expect @serials(@heap.targets(handle)) == @model.targets(serial)
      expect @serials(@heap.holders(handle)) == @model.holders(serial)
    } else {
      expect not @heap.has(handle) and @heap.get(handle) is none
    }
  }
}

fn compare(steps: [Step]) {
  var both = Both {}
  both.apply(:add)
  for step in steps {
    both.apply(step)
    both.expect_agreement()
  }
}

test "the heap agrees with a plain one after every step" (steps: List<Step>) { compare(steps) }

// Generated lists collect too often for the heap to get dense, so this builds up between
// collections.
test "it still agrees when the heap gets dense and its slots are reused" (seed: u64) {
  var rng = random.new(seed), steps = List<Step>()
  for round in 0..4 {
    steps.grow_by(1 + rng.below(8), :add)
    for _ in 0..rng.below(40) {
      (holder, target) = (u8(rng.below(8)), u8(rng.below(10)))
      steps.push(if rng.chance(0.7) { :link(holder, target) } else { :unlink(holder, target) })
    }

    in_use = rng.bytes(3)
    steps.push(if round % 2 == 0 { :collect(in_use) } else { :collect_mixed(in_use, rng.next()) })
  }

  compare(steps)
}

// Here it's the newest objects that go, so that trims have slots to give back.
test "it still agrees when the heap grows and is trimmed again and again" (seed: u64) {
  var rng = random.new(seed), steps = List<Step>()
  for _ in 0..6 {
    added = 1 + rng.below(8)
    steps.grow_by(added, :add)
    for _ in 0..rng.below(12) { steps.push(:link(u8(rng.below(added)), u8(rng.below(16)))) }
    if rng.chance(0.3) { steps.push(:trim) }

    in_use = List.filled_by(3, _ => u8(added - 1 + rng.below(12)))
    steps.push(if rng.chance(0.3) { :collect(in_use) } else { :follow_up(in_use) })
    steps.push(:trim)
  }

  compare(steps)
}
