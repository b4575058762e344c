// Times 50 rounds on the parish archive, each ended by a follow-up or by a full collection.
import wavemark { Handle }
import ./parishes { ParishCount, Parishes }

const rounds = 50

type Call = follow_up | collect

data Cost { links: Int, time: Duration }

fn main() -> u8 {
  (call, count, seed) = read_arguments() else {
    Log.line("usage: follow_up follow_up|collect PARISHES SEED, with at least 1 parish")
    return 2
  }

  var archive = Parishes(count, seed)
  first = measure(call, edit archive, copy archive.kept)
  costs = List.filled_by(rounds, _ => {
    in_use = archive.edit_round()
    measure(call, edit archive, in_use)
  })

  var total = 0s
  for cost in costs { total += cost.time }
  link_count = archive.heap.link_count()
  Console.print(
    "{archive.heap.object_count().with_commas()} objects, {link_count.with_commas()} links"
  )
  print_row("first", first, link_count)
  print_row(
    "average",
    Cost { links: costs.sum(cost => cost.links) / rounds, time: total / rounds },
    link_count,
  )
  print_row("most", costs.max_by(cost => cost.links) else panic("there are rounds"), link_count)

  // Some other changes, one after another.
  kept = copy archive.kept
  _ = measure(call, edit archive, kept)
  print_row("no change", measure(call, edit archive, kept), link_count)
  print_row("one closed", measure(call, edit archive, kept[1..]), link_count)
  others = archive.any_people(10)
  print_row("all closed", measure(call, edit archive, others), link_count)
  0
}

fn read_arguments() -> (Call, ParishCount, Int)? {
  [call, count, seed] = Env.args() else return none
  (try Call.from_name(try call.utf8()), try ParishCount.of(try count.to_int()), try seed.to_int())
}

fn measure(call: Call, edit archive: Parishes, in_use: [Handle]) -> Cost {
  start = Clock.monotonic()
  links = match call {
    :follow_up => archive.heap.follow_up(in_use).links_examined()
    :collect => archive.heap.collect(in_use).links_examined()
  }

  Cost { links, time: Clock.monotonic() - start }
}

fn print_row(title: Str, cost: Cost, link_count: Int) {
  percent = (100.0 * F64(cost.links) / F64(link_count)).to_fixed(2).pad_start(7)
  ms = (1000.0 * cost.time.float_seconds()).to_fixed(1).pad_start(7)
  Console.print(
    "{title.pad_end(10)} {cost.links.with_commas().pad_start(12)} links {percent}% {ms} ms"
  )
}
