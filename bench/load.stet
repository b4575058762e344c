// Times 50 rounds of work on a made-up archive. The times go to standard error, so that two builds'
// outputs can be compared.
import ./workload { People, Workload }

type Part = build | add | abandoned_import | unlink | read | collect | collect_import

type Stopwatch { totals: List<Duration>, lap_start: MonotonicTime }

fn Stopwatch.charge(edit self, part: Part) {
  now = Clock.monotonic()
  @totals[Int(part)] += now - replace(edit @lap_start, now)
}

fn main() -> u8 {
  people = read_arguments() else {
    Log.line("usage: load PEOPLE, with at least 1000 people")
    return 2
  }

  var watch = Stopwatch { totals: List.filled(Part.all.size, 0s), lap_start: Clock.monotonic() }
  var work = Workload.new(people)
  watch.charge(:build)
  for round in 1..=50 {
    work.add_records()
    watch.charge(:add)
    has_import = round % 10 == 0
    if has_import { work.abandon_import() }
    watch.charge(:abandoned_import)
    work.remove_links()
    watch.charge(:unlink)
    work.read_records()
    watch.charge(:read)
    work.collect()
    watch.charge(if has_import { :collect_import } else { :collect })
  }

  for part in Part.all { Log.line("{part} {watch.totals[Int(part)].ms()} ms") }
  Console.print(work.summary())
  0
}

fn read_arguments() -> People? {
  [people] = Env.args() else return none
  People.of(try people.to_int())
}
