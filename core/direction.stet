// Which way a wave of marking goes.

// An outward wave follows every link of the frontier, which is what the last wave marked. An inward
// wave reads each unmarked object's holders, and stops at the first that's marked.
pub type Direction = outward | inward

// What's known before a wave.
pub data Counts {
  // The links that the frontier holds. An outward wave examines exactly these.
  frontier_links: Size,
  // The links that point at unmarked objects. An inward wave examines at most these.
  unmarked_links: Size,
}
