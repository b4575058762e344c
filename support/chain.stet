// Makes a chain of objects, and rearranges a few of them at a time.
import random
import wavemark { Handle, LinkedHeap }
import ./linking { Linking, add_chain }

pub type Chain {
  pub heap: LinkedHeap<Int>,
  // Each links to the next.
  pub readonly objects: List<Handle>,
  linking: Linking,
}

type Edit = link(Handle, Handle) | unlink(Handle, Handle)

pub fn Chain.new(size: Size, linking: Linking) -> Chain {
  var heap = LinkedHeap<Int>.new()
  objects = add_chain(edit heap, size, linking)
  Chain { heap, objects, linking }
}

// Puts these objects in place of the `count` from `at` on, which can't include the first. The links
// and unlinks come in a random order. A link that's needed before and after may be made again, and
// an object that leaves the chain keeps the links that it holds.
pub fn Chain.replace(edit self, edit rng: random.Rng, at: Size, count: Size, run: [Handle]) {
  before = @links_along(@objects[at - 1..].first_items(count + 2))
  @objects.remove_range(at, at + count)
  for offset, object in run { @objects.insert(at + offset, object) }
  staying = copy @objects[at - 1..].first_items(run.size + 2)
  after = @links_along(staying)

  is_sparing = rng.chance(0.5)
  kept = before.filter(link => not staying.has(link.0) or (is_sparing and after.has(link)))
  var edits = List<Edit>()
  for link in before.filter(link => not kept.has(link)) { edits.push(:unlink(link.0, link.1)) }
  for link in after.filter(link => not kept.has(link)) { edits.push(:link(link.0, link.1)) }
  rng.shuffle(edit edits)
  for step in edits {
    match step {
      :link(holder, target) => @heap.link(holder, target)
      :unlink(holder, target) => @heap.unlink(holder, target)
    }
  }
}

// Puts the `count` objects from `at` on in a random order, with these new ones among them.
pub fn Chain.shuffle(edit self, edit rng: random.Rng, at: Size, count: Size, new: [Handle]) {
  var run = @objects[at..at + count] + new
  rng.shuffle(edit run)
  @replace(edit rng, at, count, run)
}

fn Chain.links_along(self, objects: [Handle]) -> List<(Handle, Handle)> {
  var links = List<(Handle, Handle)>()
  for at in 1..objects.size {
    links.push((objects[at - 1], objects[at]))
    if @linking is :two_way { links.push((objects[at], objects[at - 1])) }
  }

  links
}
