// Counts the links that a repair reads, whether from the graph or as supports.
//
// A repair works in steps. Each says how many links it may read, and the meter gives it fewer if
// the whole repair's budget is running out.

pub type Meter {
  pub readonly traced: Size = 0,
  pub readonly budget: Size,
  // What `traced` will be once the current step has read all that it may.
  step_end: Size = 0,
}
  claim @traced <= @step_end <= @budget

pub fn Meter.new(budget: Size) -> Meter { Meter { budget } }

pub inline fn Meter.begin_step(edit self, most_links: Size) {
  @step_end = min(@traced + most_links, @budget)
}

// How many more links the current step may read.
pub inline fn Meter.left(self) -> Int { @step_end - @traced }

internal inline fn Meter.count(edit self, links: Size) {
  proved require links <= @left()

  @traced += links
}
