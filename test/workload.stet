// Runs the benchmark's load, and expects the answers that the package gave before it was tuned.
import ../bench/workload { Workload }

data Differs { summary: Text }

const expected = "1458224 objects and 20831554 links left, 2359226 freed, "
  + "201012817 links examined, digest 00634ef58136f465"

fn main() {
  var work = Workload.new(1_000_000)
  for round in 1..=50 {
    work.add_records()
    if round % 10 == 0 { work.abandon_import() }
    work.remove_links()
    work.read_records()
    work.collect()
  }

  if work.summary() != expected { fail Differs { summary: work.summary() } }
}
