// Runs the benchmark's load, and expects the answers that were recorded for it. The links
// examined and the digest also depend on which slot each new object gets.
import ../bench/workload { Workload }
import ../support/insist { insist }

const expected = "1458224 objects and 20831554 links left, 2359226 freed, "
  + "199040698 links examined, digest b721c80c0bb75065"

fn main() {
  var work = Workload.new(1_000_000)
  for round in 1..=50 {
    work.add_records()
    if round % 10 == 0 { work.abandon_import() }
    work.remove_links()
    work.read_records()
    work.collect()
  }

  insist(work.summary() == expected, "the answers are as recorded, but they were: {work.summary()}")
}
