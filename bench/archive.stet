// Makes up a genealogy archive of any size, in which it's known what's garbage.
import random
import wavemark { Handle, LinkedHeap }
import ../support/choice { any_of }

// A draft is left over from an abandoned import. It may cite filed sources, but nothing that's
// filed links to it.
pub type Status = filed | draft

pub data Archive { heap: LinkedHeap<Status>, in_use: List<Handle>, draft_count: Int }

pub type People = Int where it >= 1
pub type Percent = Int where 0 <= it <= 99

pub data Records {
  people: List<Handle> = [],
  households: List<Handle> = [],
  sources: List<Handle> = [],
}

// Each person comes with 22 links, a quarter of a household and an eighth of a source.
pub fn generate(people: People, percent_drafts: Percent, seed: Int) -> Archive {
  var heap = LinkedHeap<Status>.new(), rng = random.new(seed)
  var filed = Records {}, drafts = Records {}

  // Drafts are scattered among the filed records, as they would be once slots had been reused.
  filed.add_person(edit heap, :filed)
  for _ in 1..people {
    if rng.below(100) < percent_drafts {
      drafts.add_person(edit heap, :draft)
    } else {
      filed.add_person(edit heap, :filed)
    }
  }

  filed.link_up(edit heap, edit rng, filed.sources)
  drafts.link_up(edit heap, edit rng, filed.sources)

  in_use = List.filled_by(10, _ => any_of(filed.people, edit rng))
  draft_count = drafts.people.size + drafts.households.size + drafts.sources.size
  Archive { heap, in_use, draft_count }
}

pub fn Records.add_person(edit self, edit heap: LinkedHeap<Status>, status: Status) {
  if @people.size % 4 == 0 { @households.push(heap.add(status)) }
  if @people.size % 8 == 0 { @sources.push(heap.add(status)) }
  @people.push(heap.add(status))
}

// Every record can be reached from any person, through parents, own households and own sources.
pub fn Records.link_up(
  self,
  edit heap: LinkedHeap<Status>,
  edit rng: random.Rng,
  citable: [Handle],
) {
  for at, person in @people {
    @link_person(edit heap, edit rng, person, at, @elders_of(at), citable)
  }
}

pub fn Records.elders_of(self, at: Size) -> [Handle] { @people[..max(at, 1)] }

// The person joins the household and the source that go with position `at`. One parent is an elder
// of that position, and the other is one of `in_laws`.
pub fn Records.link_person(
  self,
  edit heap: LinkedHeap<Status>,
  edit rng: random.Rng,
  person: Handle,
  at: Size,
  in_laws: [Handle],
  citable: [Handle],
) {
  mutual = [
    any_of(@elders_of(at), edit rng),
    any_of(in_laws, edit rng),
    @households[at / 4],
    any_of(@households, edit rng),
    any_of(@households, edit rng),
    @sources[at / 8],
    any_of(@sources, edit rng),
    any_of(@sources, edit rng),
    any_of(@sources, edit rng),
  ]

  for other in mutual {
    heap.link(person, other)
    heap.link(other, person)
  }

  // A few sources, like a census, are cited far more than the rest.
  for _ in 0..4 {
    heap.link(person, citable[rng.below(citable.size) >> rng.below(16)])
  }
}
