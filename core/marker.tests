import bitset { BitSet }
import ./direction { cheaper_direction }
import ./samples { Sample, graph_of, reachable, sample }

// Each bit of `mixture` is a wave's direction, and they repeat after 64 waves.
fn mark_mixed(given: Sample, mixture: u64) -> Marks {
  var wave = 0
  mark(graph_of(given.id_count, given.links), given.roots, _ => {
    is_inward = ((mixture >> (wave % 64)) & 1) == 1
    wave += 1
    if is_inward { :inward } else { :outward }
  })
}

fn marked_ids(marks: Marks) -> Set<Id> { Set.of(marks.marked.list()) }

test "either direction, or any mixture, marks just what can be reached" (seed: u64, mixture: u64) {
  given = sample(seed)
  expected = reachable(given.links, given.roots)
  for directions in [0, u64.max_value(), mixture, ~mixture] {
    expect marked_ids(mark_mixed(given, directions)) == expected
  }
}

test "that holds for every graph of three objects, with every set of roots and every mixture" {
  for link_bits in 0..512 {
    links = bits_in(link_bits).map(bit => (bit / 3, bit % 3))
    for root_bits in 0..8 {
      given = Sample { id_count: 3, links, roots: bits_in(root_bits) }
      expected = reachable(links, given.roots)
      for mixture in 0..8 {
        expect marked_ids(mark_mixed(given, u64(mixture))) == expected
      }
    }
  }
}

fn bits_in(word: Int) -> List<Id> { BitSet.of_words([u64(word)]).list().map(bit => u32(bit)) }

test "an inward wave stops at an object's first marked holder" {
  // Object 4 is held by 0, which is garbage, and then by three roots.
  marks = mark(graph_of(5, [(0, 4), (1, 4), (2, 4), (3, 4)]), [1, 2, 3], _ => :inward)
  expect marks.waves.map(wave => (wave.links_examined, wave.newly_marked)) == [(2, 1), (0, 0)]
}

test "with no roots there are no waves" {
  expect mark(graph_of(2, [(0, 1)]), [], _ => :inward).waves.is_empty()
}

test "an outward wave ends as soon as inward becomes cheaper" {
  // The roots 0 and 1 both hold 2 and 3, which hold each other.
  linked = graph_of(4, [(0, 2), (0, 3), (1, 2), (1, 3), (2, 3), (3, 2)])
  waves = mark(linked, [0, 1], cheaper_direction).waves
  expect waves.map(wave => "{wave.direction} {wave.links_examined}") == ["outward 2", "inward 0"]
}

// Replays waves on a plain list of links, and counts everything afresh each time.
type Recount { links: List<(Id, Id)>, marked: Set<Id>, frontier: List<Id>, examined: Int = 0 }

fn Recount.counts(self) -> Counts {
  frontier = Set.of(@frontier)
  Counts {
    frontier_links: @links.count(((holder, _)) => frontier.has(holder)),
    unmarked_links: @links.count(((_, target)) => not @marked.has(target)),
  }
}

fn Recount.has_tipped(self) -> Bool {
  counts = @counts()
  counts.frontier_links > counts.unmarked_links
}

fn Recount.examine(edit self, holder: Id, target: Id) {
  @examined += 1
  if @marked.has(holder) and @marked.add(target) { @frontier.push(target) }
}

fn Recount.go_outward(edit self) {
  had_tipped = @has_tipped()
  for _ in 0..@frontier.size {
    holder = @frontier.remove(0)
    for (_, target) in @links.filter(link => link.0 == holder) { @examine(holder, target) }
    if not had_tipped and @has_tipped() { return }
  }
}

fn Recount.go_inward(edit self) {
  @frontier.clear()

  // The sort is stable, so each object's holders stay in the order that they were linked.
  for (holder, target) in @links.sorted_by(link => link.1) {
    if not @marked.has(target) { @examine(holder, target) }
  }
}

test "each wave's figures are those of a plain recount" (seed: u64, mixture: u64) {
  given = sample(seed)
  roots = Set.of(given.roots)
  var plain = Recount { links: given.links, marked: roots, frontier: roots.keys() }
  for wave in mark_mixed(given, mixture).waves {
    expect wave.counts == plain.counts()

    before = plain
    match wave.direction {
      :outward => plain.go_outward()
      :inward => plain.go_inward()
    }

    expect wave.links_examined == plain.examined - before.examined
    expect wave.newly_marked == plain.marked.size - before.marked.size
  }

  expect plain.frontier.is_empty()
}

test "going outward alone examines each reachable link once" (seed: u64) {
  given = sample(seed)
  reached = reachable(given.links, given.roots)
  expect mark_mixed(given, 0).waves.sum(wave => wave.links_examined)
    == given.links.count(((holder, _)) => reached.has(holder))
}

test "the cheaper direction marks the same, and never examines more than ordinary marking" (
  seed: u64,
) {
  given = sample(seed)
  reached = reachable(given.links, given.roots)
  marks = mark(graph_of(given.id_count, given.links), given.roots, cheaper_direction)
  expect marked_ids(marks) == reached

  ordinary = given.links.count(((holder, _)) => reached.has(holder))
  expect marks.waves.sum(wave => wave.links_examined) <= ordinary
}

test "marking turns inward for a dense cluster, and outward again for a chain" {
  // The root 0 holds 10 to 29, which all hold each other. A chain runs down from 10 to 6.
  var links: List<(Id, Id)> = [(10, 9), (9, 8), (8, 7), (7, 6)]
  for target in 10..30 {
    links.push((0, u32(target)))
    for holder in 10..30 { links.push((u32(holder), u32(target))) }
  }

  waves = mark(graph_of(30, links), [0], cheaper_direction).waves
  expect waves.map(wave => "{wave.direction} {wave.links_examined}")
    == ["outward 20", "inward 4", "outward 1", "outward 1", "outward 1", "outward 0"]
}
