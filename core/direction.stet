// Which way a wave of marking goes.

// An outward wave follows the links of the frontier: the marked objects that no wave has dealt with
// yet. An inward wave reads each unmarked object's holders, and stops at the first that's marked.
pub type Direction = outward | inward

// What's known before a wave.
pub data Counts {
  // The links that the frontier holds. An outward wave examines at most these.
  frontier_links: Size,
  // The links that point at unmarked objects. An inward wave examines at most these.
  unmarked_links: Size,
}

// Goes inward once that's sure to examine fewer links.
//
// A breadth-first search usually switches much sooner, betting that most unmarked objects will soon
// find a marked holder. A collector can lose that bet badly, since garbage never finds one, and so
// has all of its holders read by every inward wave.
pub fn cheaper_direction(counts: Counts) -> Direction {
  claim (result is :inward) == (counts.unmarked_links < counts.frontier_links)
  claim every other: Direction {
    most_examined(counts, result) <= most_examined(counts, other)
  }

  if counts.frontier_links > counts.unmarked_links { :inward } else { :outward }
}

spec fn most_examined(counts: Counts, direction: Direction) -> Int {
  match direction {
    :outward => counts.frontier_links
    :inward => counts.unmarked_links
  }
}
