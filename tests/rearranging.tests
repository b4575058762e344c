// Any rearrangement of a few neighbors is cheap, whatever else hangs on them or links to them.
// Going over the rest of one of these heaps would take several thousand links.
import random
import wavemark { Handle }
import ../support/chain { Chain }
import ../support/linking { Linking, link_both_ways }

const size = 1500

// The edits are among the first few hundred, so most of the heap is reached through them.
const edited = 300

type Surroundings = nothing | leaves | branches | far_holders | ring

type Trial { rng: random.Rng, chain: Chain, surroundings: Surroundings }

fn Trial.new(seed: u64, linking: Linking, surroundings: Surroundings) -> Trial {
  var trial = Trial { rng: random.new(seed), chain: Chain(size, linking), surroundings }
  for object in copy trial.chain.objects[..edited] { trial.surround(object) }
  if surroundings is :ring {
    trial.chain.heap.link(trial.chain.objects[size - 1], trial.chain.objects[0])
  }

  trial.chain.heap.follow_up([trial.chain.objects[0]])
  trial
}

// None of these offers another way to the object, but each gives a search somewhere else to look.
fn Trial.surround(edit self, object: Handle) {
  match @surroundings {
    :leaves => for _ in 0..@rng.below(8) { @hang_tree(object, 0) }
    :branches => @hang_tree(object, @rng.below(4))
    :far_holders => @chain.heap.link(@chain.objects[size - 1 - @rng.below(500)], object)
    :nothing | :ring => {}
  }
}

// Hangs a binary tree on the object. Unlike `add_tree`, it makes each parent the first holder.
fn Trial.hang_tree(edit self, parent: Handle, depth: Int) {
  child = @chain.heap.add(0)
  link_both_ways(edit @chain.heap, parent, child)
  if depth > 0 {
    for _ in 0..2 { @hang_tree(child, depth - 1) }
  }
}

fn Trial.add_some(edit self) -> List<Handle> {
  List.filled_by(@rng.below(4), _ => @chain.heap.add(0))
}

// Every fifth is right behind the object in use.
fn Trial.any_place(edit self) -> Size {
  if @rng.chance(0.2) { 1 } else { 1 + @rng.below(edited - 10) }
}

fn Trial.rearrange(edit self) {
  (at, count, new) = (@any_place(), @rng.below(6), @add_some())
  @chain.shuffle(edit @rng, at, count, new)
}

fn any_linking(edit rng: random.Rng) -> Linking {
  if rng.chance(0.5) { :two_way } else { :one_way }
}

fn any_trial(seed: u64) -> Trial {
  var rng = random.new(seed)
  Trial(rng.next(), any_linking(edit rng), Surroundings.all[rng.below(Surroundings.all.size)])
}

test "rearranging a few neighbors is cheap, in any order and any surroundings" (seed: u64) {
  set_time_limit(120s)

  var trial = any_trial(seed)
  for _ in 0..20 {
    trial.rearrange()
    report = trial.chain.heap.follow_up([trial.chain.objects[0]])
    expect report.freed.is_empty() and report.links_examined() <= 1000
  }
}

test "so is rearranging in several places at once" (seed: u64) {
  set_time_limit(120s)

  var trial = any_trial(seed)
  for place in 0..3 {
    (at, count, new) = (1 + 100 * place + trial.rng.below(80), trial.rng.below(6), trial.add_some())
    trial.chain.shuffle(edit trial.rng, at, count, new)
  }

  report = trial.chain.heap.follow_up([trial.chain.objects[0]])
  expect report.freed.is_empty() and report.links_examined() <= 2000
}

test "so is replacing a few neighbors, which are freed with the links that they hold" (seed: u64) {
  var rng = random.new(seed), trial = Trial(rng.next(), any_linking(edit rng), :nothing)
  (at, count) = (trial.any_place(), 1 + rng.below(5))
  (dropped, new) = (copy trial.chain.objects[at..at + count], trial.add_some())
  trial.chain.replace(edit rng, at, count, new)
  report = trial.chain.heap.follow_up([trial.chain.objects[0]])
  expect report.freed == dropped and report.links_examined() <= 1000
}
