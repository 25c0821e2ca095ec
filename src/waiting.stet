// Finds the best stop again and again, as need is met, without scoring them all each time.
//
// Meeting need never raises a stop's score or its severity. So the last merit that a stop had is a
// ceiling on it from then on, and it needs another look only while that's ahead of the best so far.
part of stops

// The stops that are yet to be chosen, each with a merit that it can't beat, highest first.
pub type Waiting { ceilings: List<Score> }

pub fn Waiting.new(demand: Demand, shortfalls: Shortfalls, stops: [Site]) -> Waiting {
  Waiting { ceilings: ceilings_of(demand, shortfalls, stops) }
}

// Removes the stop that ranks first. No group may lack more than it did at the last call.
pub fn Waiting.take_best(
  edit self,
  demand: Demand,
  shortfalls: Shortfalls,
  stops: [Site],
) -> Score? {
  first = try @ceilings.first()
  var best = Score { ..first, merit: merits.exact(demand, shortfalls, stops[first.stop]) }
  @ceilings[0] = best
  var done = 1
  loop {
    count = count_ahead(@ceilings[done..].first_items(3 * done), best)
    if count == 0 { break }
    best = look_again(edit @ceilings[done..done + count], best, demand, shortfalls, stops)
    done += count
  }

  put_in_order(edit @ceilings)
  @ceilings.remove(0)
}

// Lowers these ceilings, and makes each that's still ahead of `best` a score. Returns the new best.
fn look_again(
  edit ceilings: [Score],
  best: Score,
  demand: Demand,
  shortfalls: Shortfalls,
  stops: [Site],
) -> Score {
  fresh = parallel.map(ceilings, one => Score {
    ..one,
    merit: merits.ceiling(demand, shortfalls, stops[one.stop]),
  })

  var contenders = List<Size>()
  for i, ceiling in fresh {
    if ceiling.sort_key() < best.sort_key() { contenders.push(i) } else { ceilings[i] = ceiling }
  }

  found = merits.of_all(demand, shortfalls, contenders.map(i => stops[ceilings[i].stop]))
  var leader = best
  for at, i in contenders {
    ceilings[i].merit = found[at]
    if ceilings[i].sort_key() < leader.sort_key() { leader = ceilings[i] }
  }

  leader
}
