// Times each way of marking, and then a collection, on a made-up archive.
import wavemark { Counts, Direction }
import ./archive { Archive, People, Percent }

fn main() -> u8 {
  (people, percent_drafts) = read_arguments() else {
    Log.line("usage: bench PEOPLE PERCENT_GARBAGE, with at least 1 person and 0 to 99 percent")
    return 2
  }

  var start = Clock.monotonic()
  var sample = archive.generate(people, percent_drafts, 1)
  built = "{sample.heap.object_count().with_commas()} objects"
  print_row("build", sample.heap.link_count(), Clock.monotonic() - start, built)

  time_marking("mark outward", sample, _ => :outward)
  time_marking("mark inward", sample, _ => :inward)
  time_marking("mark switching", sample, wavemark.cheaper_direction)

  start = Clock.monotonic()
  report = sample.heap.collect(sample.in_use)
  time = Clock.monotonic() - start

  // The heap is dropped at its last use, which has to come after the clock is read.
  left = "{sample.heap.object_count().with_commas()} left"
  print_row("mark and sweep", report.links_examined(), time, left)
  0
}

fn read_arguments() -> (People, Percent)? {
  [people, percent] = Env.args() else return none
  (try People.of(try people.to_int()), try Percent.of(try percent.to_int()))
}

fn time_marking(title: Str, sample: Archive, choose: fn(Counts) -> Direction) {
  start = Clock.monotonic()
  marking = sample.heap.mark(sample.in_use, choose)
  time = Clock.monotonic() - start
  print_row(title, marking.links_examined(), time, "{marking.marked.size.with_commas()} marked")
}

fn print_row(title: Str, links: Int, time: Duration, outcome: Str) {
  ms = time.ms().with_commas().pad_start(7)
  Console.print("{title.pad_end(14)} {links.with_commas().pad_start(12)} links {ms} ms  {outcome}")
}
