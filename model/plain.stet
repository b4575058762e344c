// The plain version of the links, the marker and the sweep: the package as it was before it was
// tuned, less its prefetches. The real ones have to give just the same answers, down to the order
// of each list and each wave's figures, so don't share code between the two.
import bitset { BitSet }
import ../core/block
import ../core/direction { Counts, Direction }
import ../core/lists {
  Lists, closed_set_has_all, held_is_reached, mirrored_both_ways, roots_are_reached,
  targets_are_reached,
}
import ../core/wave { Wave }

// `other` is the object at the link's far end, and `twin` is the far end's position in its list.
pub data PlainEnd { other: u32, twin: u32 }

pub data PlainGraph { targets: List<List<PlainEnd>> = [], holders: List<List<PlainEnd>> = [] }

pub spec fn PlainGraph.lists(self) -> Lists {
  Lists {
    all_targets: @targets.map(ends => others(ends)),
    all_holders: @holders.map(ends => others(ends)),
  }
}

spec fn others(ends: [PlainEnd]) -> [u32] { ends.map(end => end.other) }

pub fn PlainGraph.link_count(self) -> Int { @targets.sum(ends => ends.size) }

pub fn PlainGraph.include(edit self, id: u32) {
  @targets.grow_to(Int(id) + 1, [])
  @holders.grow_to(Int(id) + 1, [])
}

pub fn PlainGraph.link(edit self, holder: u32, target: u32) {
  among_targets = u32(@targets[holder].size)
  @targets[holder].push(PlainEnd { other: target, twin: u32(@holders[target].size) })
  @holders[target].push(PlainEnd { other: holder, twin: among_targets })
}

pub fn PlainGraph.unlink(edit self, holder: u32, target: u32) -> Bool {
  among_targets = @find_among_targets(holder, target) else return false
  among_holders = @targets[holder][among_targets].twin
  remove_end(edit @targets[holder], among_targets, edit @holders)
  remove_end(edit @holders[target], among_holders, edit @targets)
  true
}

fn PlainGraph.find_among_targets(self, holder: u32, target: u32) -> Int? {
  if @targets[holder].size <= @holders[target].size {
    return @targets[holder].find_where(end => end.other == target)
  }

  found = try @holders[target].first_where(end => end.other == holder)
  Int(found.twin)
}

pub fn PlainGraph.sweep(edit self, freed: [u32], survivors: BitSet) -> Int {
  var examined = 0
  for id in freed {
    // Each end is read only when its turn comes, since removing one can move another's twin.
    for at in 0..@targets[id].size {
      PlainEnd { other, twin } = @targets[id][at]
      examined += 1
      if survivors.has(other) { remove_end(edit @holders[other], twin, edit @targets) }
    }

    @targets[id] = []
    @holders[id] = []
  }

  examined
}

fn remove_end(edit ends: List<PlainEnd>, at: Int, edit far_lists: [List<PlainEnd>]) {
  ends.swap_remove(at)
  if ends.get(at) is some(moved) { far_lists[moved.other][moved.twin].twin = u32(at) }
}

type PlainMarker {
  counts: Counts,
  marked: BitSet = BitSet(),
  found: List<u32> = [],
  frontier_start: Size = 0,
}

// Whatever is marked can be reached, and only the frontier links a marked object to an unmarked
// one.
spec fn PlainMarker.is_on_track(self, lists: Lists, roots: [u32]) -> Bool {
  @frontier_start <= @found.size
    and (every id: u32 { @marked.has(id) == @found.has(id) })
    and (every id in @found { lists.reaches(roots, id) })
    and every at in 0..@frontier_start {
      every target in lists.of(@found[at], block.targets) { @marked.has(target) }
    }
}

pub fn PlainGraph.mark(
  self,
  roots: [u32],
  choose: fn(Counts) -> Direction,
) -> (BitSet, List<Wave>) {
  spec lists = @lists()
  claim if lists.are_mirrored() {
    every id: u32 { result.0.has(id) == lists.reaches(roots, id) }
  }

  proof roots_are_reached(lists, roots)
  var marker = PlainMarker { counts: Counts { frontier_links: 0, unmarked_links: @link_count() } }
  for root in roots { marker.reach(self, root) }

  var waves = List<Wave>()
  while marker.frontier_start < marker.found.size {
    invariant if lists.are_mirrored() { marker.is_on_track(lists, roots) }

    counts = marker.counts
    found_before = marker.found.size
    direction = choose(counts)
    links_examined = match direction {
      :outward => marker.go_outward(self, proof_only(roots))
      :inward => marker.go_inward(self, proof_only(roots))
    }

    newly_marked = marker.found.size - found_before
    waves.push(Wave { counts, direction, links_examined, newly_marked })
  }

  proof if lists.are_mirrored() {
    closed_set_has_all(lists, roots, id => marker.marked.has(id))
  }

  (marker.marked, waves)
}

fn PlainMarker.reach(edit self, graph: PlainGraph, id: u32) {
  claim every other: u32 {
    @marked.has(other) == (other == id or (old @marked).has(other))
  }

  claim @found == if (old @marked).has(id) { old @found } else { old @found + [id] }

  if not @marked.add(id) { return }

  @found.push(id)
  @counts.frontier_links += graph.targets[id].size
  @counts.unmarked_links -= graph.holders[id].size
}

fn PlainMarker.has_tipped(self) -> Bool { @counts.frontier_links > @counts.unmarked_links }

fn PlainMarker.go_outward(edit self, graph: PlainGraph, roots: ProofOnly<[u32]>) -> Int {
  spec lists = graph.lists()
  spec was_on_track = (old self).is_on_track(lists, roots)
  claim if was_on_track { @is_on_track(lists, roots) }
  claim every id: u32 {
    if (old @marked).has(id) { @marked.has(id) }
  }

  had_tipped = @has_tipped()
  frontier_end = @found.size
  var examined = 0
  for at in @frontier_start..frontier_end {
    invariant if was_on_track { @is_on_track(lists, roots) and @frontier_start == at }

    spec holder = @found[at]
    targets = graph.targets[@found[at]]
    prove lists.of(holder, block.targets) == others(targets)
    proof targets_are_reached(lists, roots, holder)
    for done, target in targets {
      invariant if was_on_track { @is_on_track(lists, roots) }
      invariant every id: u32 {
        if (old @marked).has(id) { @marked.has(id) }
      }

      invariant every position in 0..done { @marked.has(targets[position].other) }

      @reach(graph, target.other)
    }

    examined += targets.size
    @frontier_start = at + 1
    @counts.frontier_links -= targets.size
    if not had_tipped and @has_tipped() { break }
  }

  examined
}

fn PlainMarker.go_inward(edit self, graph: PlainGraph, roots: ProofOnly<[u32]>) -> Int {
  spec lists = graph.lists()
  spec was_on_track = lists.are_mirrored() and (old self).is_on_track(lists, roots)
  claim if was_on_track { @is_on_track(lists, roots) }
  claim every id: u32 {
    if (old @marked).has(id) { @marked.has(id) }
  }

  @frontier_start = @found.size
  @counts.frontier_links = 0

  var examined = 0
  for id, holders in graph.holders {
    invariant every other: u32 {
      if (old @marked).has(other) { @marked.has(other) }
    }

    invariant if was_on_track {
      (every other: u32 { @marked.has(other) == @found.has(other) })
        and every other in @found { lists.reaches(roots, other) }
    }

    invariant every earlier in 0..id {
      @marked.has(earlier)
        or every holder in lists.of(earlier, block.holders) { not (old @marked).has(holder) }
    }

    if @marked.has(id) { continue }

    if holders.find_where(holder => @marked.has(holder.other)) is some(first_marked) {
      examined += first_marked + 1
      @reach(graph, u32(id))
      prove lists.of(id, block.holders)[first_marked] == holders[first_marked].other
      proof held_is_reached(lists, roots, u32(id), holders[first_marked].other)
    } else {
      examined += holders.size
    }
  }

  proof mirrored_both_ways(lists)

  examined
}
