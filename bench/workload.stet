// A working day on a made-up archive, written as an ordinary caller would: build it, and then
// add, unlink, read and collect in rounds.
import random
import wavemark { Collection, Handle, LinkedHeap }
import ../support/choice { any_of }

// The other sizes are in proportion, and their comments are for a million people.
pub type People = Int where it >= 1000

const census_count = 4

data Record { serial: u32, year: u16 }

// Records that link among themselves. Each person comes with 22 links, a quarter of a household and
// an eighth of a source.
type Group { people: List<Handle> = [], households: List<Handle> = [], sources: List<Handle> = [] }

// A link that no record's survival depends on.
data Spare { holder: Handle, target: Handle, is_mutual: Bool }

pub type Workload {
  heap: LinkedHeap<Record> = LinkedHeap<Record>.new(),
  rng: random.Rng = random.new(1),
  size: People,
  filed: Group = Group {},
  spares: List<Spare> = [],
  // A person from the last round's drafts, which are in use until the next round.
  open_draft: Handle? = none,
  serial: u32 = 0,
  // Depends on every answer, including the order of each list and each wave's figures.
  pub readonly digest: u64 = 0,
  pub readonly freed: Int = 0,
  pub readonly links_examined: Int = 0,
}

pub fn Workload.new(size: People) -> Workload {
  var work = Workload { size }
  work.file_people(size)
  work
}

pub fn Workload.summary(self) -> Text {
  left = "{@heap.object_count()} objects and {@heap.link_count()} links left"
  "{left}, {@freed} freed, {@links_examined} links examined, digest {@digest.hex(16)}"
}

// Adds 15,000 records: some are filed, and the rest are drafts that the next round abandons.
pub fn Workload.add_records(edit self) {
  @file_people(@size / 1000)
  @open_draft = @draft_people(@size / 95).people[0]
}

// Adds enough drafts to be a fifth of the heap, and keeps none of them in use.
pub fn Workload.abandon_import(edit self) { _ = @draft_people(@size * 6 / 25) }

// Removes 50,000 links.
pub fn Workload.remove_links(edit self) {
  var removed = 0
  while removed < @size / 20 {
    spare = @spares.swap_remove(@rng.below(@spares.size))
    removed += Int(@heap.unlink(spare.holder, spare.target))
    if spare.is_mutual { removed += Int(@heap.unlink(spare.target, spare.holder)) }
  }
}

// Reads the values, targets and holders of 20,000 records.
pub fn Workload.read_records(edit self) {
  for _ in 0..@size / 50 {
    record = match @rng.below(11) {
      0 => any_of(@filed.sources, edit @rng)
      1 | 2 => any_of(@filed.households, edit @rng)
      else => any_of(@filed.people, edit @rng)
    }

    value = @heap.get(record) else panic("filed records survive")
    @note(Int(value.serial) + value.year)
    @note_ends(@heap.targets(record))
    @note_ends(@heap.holders(record))
  }
}

pub fn Workload.collect(edit self) {
  var in_use = List.filled_by(300, _ => any_of(@filed.people, edit @rng))
  if @open_draft is some(draft) { in_use.push(draft) }
  @note_report(@heap.collect(in_use))
}

fn Workload.file_people(edit self, count: Int) {
  var filed = replace(edit @filed, Group {})
  first = filed.people.size
  @add_people(edit filed, count)
  for at in first..filed.people.size { @link_person(filed, at, filed.sources, true) }
  @filed = filed
}

// Drafts cite filed sources, but nothing that's filed links to them.
fn Workload.draft_people(edit self, count: Int) -> Group {
  var drafts = Group {}
  @add_people(edit drafts, count)
  citable = @filed.sources.take()
  for at in 0..count { @link_person(drafts, at, citable, false) }
  @filed.sources = citable
  drafts
}

fn Workload.add_people(edit self, edit group: Group, count: Int) {
  for _ in 0..count {
    if group.people.size % 4 == 0 { group.households.push(@add_record()) }
    if group.people.size % 8 == 0 { group.sources.push(@add_record()) }
    group.people.push(@add_record())
  }
}

fn Workload.add_record(edit self) -> Handle {
  @serial += 1
  @heap.add(Record { serial: @serial, year: u16(1700 + @serial % 250) })
}

// Every record of a group can be reached from any of its people, through the first three links.
fn Workload.link_person(edit self, group: Group, at: Int, citable: [Handle], is_filed: Bool) {
  person = group.people[at]
  elders = group.people[..max(at, 1)]
  mutual = [
    any_of(elders, edit @rng),
    group.households[at / 4],
    group.sources[at / 8],
    any_of(elders, edit @rng),
    any_of(group.households, edit @rng),
    any_of(group.households, edit @rng),
    any_of(group.sources, edit @rng),
    any_of(group.sources, edit @rng),
    any_of(group.sources, edit @rng),
  ]

  for other in mutual {
    @heap.link(person, other)
    @heap.link(other, person)
  }

  // Everyone cites one of a few censuses, and some other sources are popular too.
  cited = [
    citable[@rng.below(census_count)],
    citable[@rng.below(citable.size) >> @rng.below(16)],
    citable[@rng.below(citable.size) >> @rng.below(8)],
    any_of(citable, edit @rng),
  ]

  for source in cited { @heap.link(person, source) }

  if is_filed {
    @spares.push(Spare { holder: person, target: mutual[3 + at % 6], is_mutual: true })
    if at % 4 != 0 {
      @spares.push(Spare { holder: person, target: cited[at / 4 % 4], is_mutual: false })
    }
  }
}

fn Workload.note(edit self, number: Int) {
  @digest = (@digest.rotate_left(5) ^ u64(number)) *% 0x517c_c1b7_2722_0a95
}

// A handle's bits are private, so now and then this looks up a list's last object.
fn Workload.note_ends(edit self, ends: [Handle]) {
  @note(ends.size)
  if @digest >> 60 == 0 and ends.last() is some(last) {
    @note((@heap.get(last) else panic("lists mention only survivors")).serial)
  }
}

fn Workload.note_report(edit self, report: Collection) {
  @freed += report.freed.size
  @links_examined += report.links_examined()
  @note(report.links_swept)
  for wave in report.waves {
    counts = wave.counts
    figures = [counts.frontier_links, counts.unmarked_links, wave.links_examined, wave.newly_marked]
    for figure in figures { @note(figure) }
  }
}
