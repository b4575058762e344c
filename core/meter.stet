// Counts the links that a repair reads, whether from the graph or as supports.
//
// A repair works in steps. Each says how many links it may read, and the meter gives it fewer if
// the whole repair's budget is running out.

pub type Meter {
  pub readonly traced: Size = 0,
  pub readonly budget: Size,
  // How many more links the current step may read.
  pub readonly left: Size = 0,
}
  claim @traced + @left <= @budget

pub fn Meter.new(budget: Size) -> Meter { Meter { budget } }

pub inline fn Meter.begin_step(edit self, most_links: Int) {
  require most_links >= 0

  @left = min(most_links, @budget - @traced)
}

internal inline fn Meter.count(edit self, links: Size) {
  proved require links <= @left

  @traced += links
  @left -= links
}
