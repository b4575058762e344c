// The rules that a full collection's waves (marker.stet) and a follow-up's (growth.stet) share.
//
// Each wave's direction is chosen from true counts, by `next_direction`.
// - `go_outward` follows the links of the frontier's objects, in order, and what it marks joins the
//   next frontier. It ends early, between two objects, if the counts have tipped.
// - `go_inward` has each unmarked object look for its first marked holder, which may be one that
//   this wave has marked. The next frontier is just what it marks.
//
// Any mixture of waves marks the same objects, because both kinds keep two things true: whatever is
// marked can be reached, and only the frontier can link a marked object to an unmarked one.
import ./direction { Counts, Direction, cheaper_direction }

// What one wave was chosen from, and what it did.
pub data Wave { counts: Counts, direction: Direction, links_examined: Size, newly_marked: Size }

// Whether an outward wave that starts from these counts may end early.
pub inline fn can_tip(start: Counts) -> Bool { cheaper_direction(start) is :outward }

// Whether an outward wave has marked so much that inward has become the cheaper direction. It then
// leaves the rest of its frontier to the next wave. Otherwise one that began just short of that
// point would go on to examine half of a dense heap's links.
pub inline fn has_tipped(start: Counts, now: Counts) -> Bool {
  can_tip(start) and cheaper_direction(now) is :inward
}

pub spec fn follow_usual_rule(waves: [Wave]) -> Bool {
  every wave in waves { wave.direction == cheaper_direction(wave.counts) }
}

pub spec fn examined_by(waves: [Wave]) -> Int { waves.sum(wave => wave.links_examined) }
