// Finds the best stop again and again, as need is met, without scoring them all each time.
//
// Meeting need never raises a stop's score or its severity. So the last merit that a stop had is a
// ceiling on it from then on, and it needs another look only while that's ahead of the best so far.
part of stops

// The stops that are yet to be chosen, each with a merit that it can't beat, highest first.
pub type Waiting { ceilings: List<Score> }
  claim is_in_order(@ceilings)

pub spec fn Waiting.has(self, stop: Int) -> Bool { has_stop(@ceilings, stop) }

spec fn are_ceilings(
  ceilings: [Score],
  demand: Demand,
  shortfalls: Shortfalls,
  stops: [Site],
) -> Bool {
  every ceiling in ceilings {
    ceiling.stop < stops.size
      and ceiling.merit.is_ceiling_of(stops[ceiling.stop], demand, shortfalls)
  }
}

pub fn Waiting.new(demand: Demand, shortfalls: Shortfalls, stops: [Site]) -> Waiting {
  claim every stop in 0..stops.size { result.has(stop) }

  Waiting { ceilings: ceilings_of(demand, shortfalls, stops) }
}

// Removes the stop that ranks first. No group may lack more than it did at the last call.
pub fn Waiting.take_best(
  edit self,
  demand: Demand,
  shortfalls: Shortfalls,
  stops: [Site],
) -> Score? {
  claim match result {
    some(best) => (old self).has(best.stop)
      and every stop: Int { @has(stop) == ((old self).has(stop) and stop != best.stop) }
    none => every stop: Int { not (old self).has(stop) }
  }

  // It has the stop's own score, and that's ahead of the most that any other could have.
  claim if result is some(best) {
    are_scores([best], demand, shortfalls, stops)
      and every other in @ceilings { best.is_ahead_of(other) }
  }

  claim if bounds_hold(demand, shortfalls, stops)
      and are_ceilings(old @ceilings, demand, shortfalls, stops) {
    are_ceilings(@ceilings, demand, shortfalls, stops)
  }

  first = try @ceilings.first()
  var best = Score { ..first, merit: merits.exact(demand, shortfalls, stops[first.stop]) }
  @ceilings[0] = best
  var done = 1
  loop {
    invariant 1 <= done <= @ceilings.size and @ceilings.size == (old @ceilings).size
    invariant every i, ceiling in @ceilings { ceiling.stop == (old @ceilings)[i].stop }
    invariant every i in done..@ceilings.size { @ceilings[i] == (old @ceilings)[i] }
    invariant every i in 0..done { not @ceilings[i].is_ahead_of(best) }
    invariant @ceilings[..done].has(best) and are_scores([best], demand, shortfalls, stops)
    invariant if bounds_hold(demand, shortfalls, stops)
        and are_ceilings(old @ceilings, demand, shortfalls, stops) {
      are_ceilings(@ceilings, demand, shortfalls, stops)
    }

    count = count_ahead(@ceilings[done..].first_items(3 * done), best)
    if count == 0 { break }
    best = look_again(edit @ceilings[done..done + count], best, demand, shortfalls, stops)
    done += count
  }

  put_in_order(edit @ceilings)
  @ceilings.remove(0)
}

// Lowers these ceilings, and makes each that's still ahead of `best` a score. Returns the new best.
fn look_again(
  edit ceilings: [Score],
  best: Score,
  demand: Demand,
  shortfalls: Shortfalls,
  stops: [Site],
) -> Score {
  claim every i, ceiling in ceilings { ceiling.stop == (old ceilings)[i].stop }
  claim result == best or ceilings.has(result) and are_scores([result], demand, shortfalls, stops)
  claim not best.is_ahead_of(result)
    and every ceiling in ceilings { not ceiling.is_ahead_of(result) }
  claim if bounds_hold(demand, shortfalls, stops) {
    are_ceilings(ceilings, demand, shortfalls, stops)
  }

  fresh = parallel.map(ceilings, one => Score {
    ..one,
    merit: merits.ceiling(demand, shortfalls, stops[one.stop]),
  })

  contenders =
    List<Size>.filled_by(fresh.size, i => i).filter(i => fresh[i].sort_key() < best.sort_key())
  found = merits.of_repeats(demand, shortfalls, contenders.map(i => stops[fresh[i].stop]))
  ceilings.copy_from(fresh)
  for at, i in contenders {
    invariant every j, ceiling in ceilings {
      ceiling.stop == fresh[j].stop
        and ceiling.stop < stops.size
        and if contenders[..at].has(j) {
          ceiling.merit.is_of(stops[ceiling.stop], demand, shortfalls)
        } else {
          ceiling == fresh[j]
        }
    }

    ceilings[i].merit = found[at]
  }

  leader = ceilings.min_by(Score.sort_key) else best
  if leader.sort_key() < best.sort_key() { leader } else { best }
}
