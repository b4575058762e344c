// Makes up a local archive, as a row of parishes, and edits it in rounds.
import random
import wavemark { Handle, LinkedHeap }
import ../support/choice { any_of }
import ./archive { Records, Status }

// The comments below are for 500. A round's edits are in proportion.
pub type ParishCount = Int where it >= 1

const people_per_parish = 2000

pub type Parishes {
  pub heap: LinkedHeap<Status> = LinkedHeap<Status>.new(),
  rng: random.Rng,
  parishes: List<Records> = [],
  // Every record that has been filed.
  filed: List<Handle> = [],
  // The ten people who are always in use.
  pub readonly kept: List<Handle> = [],
}

pub fn Parishes.new(count: ParishCount, seed: Int) -> Parishes {
  var archive = Parishes { rng: random.new(seed) }
  for number in 0..count {
    var parish = Records {}
    for _ in 0..people_per_parish { parish.add_person(edit archive.heap, :filed) }
    archive.filed.append(parish.people + parish.households + parish.sources)
    archive.parishes.push(parish)
    for at, person in parish.people { archive.link_person(person, number, at) }
  }

  archive.kept = archive.any_people(10)
  archive
}

// Makes a round's edits, and returns what's in use after them.
pub fn Parishes.edit_round(edit self) -> List<Handle> {
  for _ in 0..2 * @parishes.size { @remove_link() }  // 1,000 links
  for _ in 0..@parishes.size { @file_person() }      // 500 people
  @abandon_drafts(@parishes.size)                    // 500 drafts
  others = @any_people(20)
  @kept + others
}

// One person in twenty has a parent in the parish before.
fn Parishes.link_person(edit self, person: Handle, number: Size, at: Size) {
  parish = @parishes[number]
  has_moved = number > 0 and @rng.below(20) == 0
  in_laws = if has_moved { @parishes[number - 1].people[..] } else { parish.elders_of(at) }
  parish.link_person(edit @heap, edit @rng, person, at, in_laws, parish.sources)
}

pub fn Parishes.any_people(edit self, count: Size) -> List<Handle> {
  List.filled_by(count, _ => {
    number = @rng.below(@parishes.size)
    any_of(@parishes[number].people, edit @rng)
  })
}

// Each link is about as likely as any other, since few records hold over 64.
fn Parishes.remove_link(edit self) {
  loop {
    holder = any_of(@filed, edit @rng)
    held = @heap.targets(holder)
    if @rng.below(64) < held.size {
      @heap.unlink(holder, any_of(held, edit @rng))
      return
    }
  }
}

fn Parishes.file_person(edit self) {
  person = @heap.add(:filed)
  number = @rng.below(@parishes.size)
  at = @rng.below(people_per_parish)
  @link_person(person, number, at)
  @filed.push(person)
}

// They link among themselves, and cite one parish's sources.
fn Parishes.abandon_drafts(edit self, count: Size) {
  var drafts = Records {}
  for _ in 0..count { drafts.add_person(edit @heap, :draft) }
  number = @rng.below(@parishes.size)
  drafts.link_up(edit @heap, edit @rng, @parishes[number].sources)
}
