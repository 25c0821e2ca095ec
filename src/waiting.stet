// Finds the best stop again and again, as need is met, without scoring them all each time.
//
// Opening a stop can raise the score of another that shares its people, by changing who's next in
// line for a leftover parcel. So a stop's last merit is a ceiling on it only until one opens
// nearby, and then it goes back to its *lasting* ceiling. It needs another look only while its
// ceiling is ahead of the best so far.
part of stops

// The stops that are yet to be chosen, each with a merit that it can't beat, highest first.
pub type Waiting {
  ceilings: List<Score>,
  lasting: List<Merit>,         // by stop
  points: List<Point>,          // by stop
  terms: List<OfferToDrivers>,  // by stop, once it has been scored
}
  claim is_in_order(@ceilings)

pub spec fn Waiting.has(self, stop: Int) -> Bool { has_stop(@ceilings, stop) }

spec fn are_ceilings(ceilings: [Score], demand: Demand, baseline: Baseline, stops: [Site]) -> Bool {
  every ceiling in ceilings {
    ceiling.stop < stops.size
      and is_ceiling_of(ceiling.merit, stops[ceiling.stop], demand, baseline)
  }
}

pub fn Waiting.new(demand: Demand, baseline: Baseline, stops: [Site]) -> Waiting {
  claim every stop in 0..stops.size { result.has(stop) }

  ceilings = ceilings_of(demand, baseline, stops)
  var lasting = List.filled(stops.size, Merit {})
  for ceiling in ceilings { lasting[ceiling.stop] = ceiling.merit }
  Waiting {
    ceilings,
    lasting,
    points: stops.map(Site.point),
    terms: List.filled(stops.size, OfferToDrivers {}),
  }
}

// Forgets the merits that a newly opened site may have raised.
pub fn Waiting.forget_near(edit self, opened: Site, demand: Demand, stops: [Site]) {
  claim every stop: Int { @has(stop) == (old self).has(stop) }

  point = opened.point()
  for edit ceiling in @ceilings {
    both_serve_drivers = opened.serves(:drive) and stops[ceiling.stop].serves(:drive)
    range_squared = max(
      demand.walkers.range_squared,
      if both_serve_drivers { demand.drivers.range_squared } else { 0.0 },
    )

    // Nobody can reach two sites that are twice their range apart. The rest is for rounding error.
    if @points[ceiling.stop].chord_squared(point) < 4.001 * range_squared {
      ceiling.merit = @lasting[ceiling.stop]
    }
  }

  put_in_order(edit @ceilings)
}

// Takes what they're sure to waste off the ceilings that are at least `bar`. That's much quicker
// than scoring those stops again, and can't change which is best.
pub fn Waiting.tighten(edit self, bar: Merit, demand: Demand, baseline: Baseline, stops: [Site]) {
  claim every stop: Int { @has(stop) == (old self).has(stop) }

  count = @ceilings.partition_point(ceiling => ceiling.merit.points() >= bar.points())
  order = index_sort.sort(count, i => {
    site = stops[@ceilings[i].stop]
    z_order.key(site.latitude, site.longitude)
  })

  offers = order.map(i => (@points[@ceilings[i].stop], @terms[@ceilings[i].stop]))
  for at, wasted in waste.least(demand, baseline, offers) {
    edit ceiling = @ceilings[order[at]]
    ceiling.merit.removed = min(ceiling.merit.removed, stops[ceiling.stop].supply - wasted)
  }

  put_in_order(edit @ceilings)
}

// Removes the stop that ranks first. `forget_near` has to be told of each site that has opened.
pub fn Waiting.take_best(edit self, demand: Demand, baseline: Baseline, stops: [Site]) -> Score? {
  claim match result {
    some(best) => (old self).has(best.stop)
      and every stop: Int { @has(stop) == ((old self).has(stop) and stop != best.stop) }
    none => every stop: Int { not (old self).has(stop) }
  }

  // It has the stop's own score, and that's ahead of the most that any other could have.
  claim if result is some(best) {
    are_scores([best], demand, baseline, stops)
      and every other in @ceilings { best.is_ahead_of(other) }
  }

  claim if ceilings_hold(demand, baseline, stops)
      and are_ceilings(old @ceilings, demand, baseline, stops) {
    are_ceilings(@ceilings, demand, baseline, stops)
  }

  first = try @ceilings.first()
  var best = Score { ..first, merit: merits.appraise(demand, baseline, stops[first.stop]).merit }
  @ceilings[0] = best
  var done = 1
  loop {
    invariant 1 <= done <= @ceilings.size and @ceilings.size == (old @ceilings).size
    invariant every i, ceiling in @ceilings { ceiling.stop == (old @ceilings)[i].stop }
    invariant every i in done..@ceilings.size { @ceilings[i] == (old @ceilings)[i] }
    invariant every i in 0..done { not @ceilings[i].is_ahead_of(best) }
    invariant @ceilings[..done].has(best) and are_scores([best], demand, baseline, stops)
    invariant if ceilings_hold(demand, baseline, stops)
        and are_ceilings(old @ceilings, demand, baseline, stops) {
      are_ceilings(@ceilings, demand, baseline, stops)
    }

    count = count_ahead(@ceilings[done..].first_items(3 * done), best)
    if count == 0 { break }
    best = look_again(
      edit @ceilings[done..done + count],
      edit @lasting,
      edit @terms,
      best,
      demand,
      baseline,
      stops,
    )
    done += count
  }

  put_in_order(edit @ceilings)
  @ceilings.remove(0)
}

// Lowers these ceilings, and makes each that's still ahead of `best` a score. Returns the new best.
fn look_again(
  edit ceilings: [Score],
  edit lasting: [Merit],
  edit terms: [OfferToDrivers],
  best: Score,
  demand: Demand,
  baseline: Baseline,
  stops: [Site],
) -> Score {
  claim every i, ceiling in ceilings { ceiling.stop == (old ceilings)[i].stop }
  claim result == best or ceilings.has(result) and are_scores([result], demand, baseline, stops)
  claim not best.is_ahead_of(result)
    and every ceiling in ceilings { not ceiling.is_ahead_of(result) }
  claim if ceilings_hold(demand, baseline, stops) {
    are_ceilings(ceilings, demand, baseline, stops)
  }

  fresh = parallel.map(ceilings, one => Score {
    ..one,
    merit: rough_ceiling(demand, baseline, stops[one.stop]),
  })

  contenders =
    List<Size>.filled_by(fresh.size, i => i).filter(i => fresh[i].sort_key() < best.sort_key())
  found = merits.of_repeats(demand, baseline, contenders.map(i => stops[fresh[i].stop]))
  ceilings.copy_from(fresh)
  for one in fresh {
    if one.merit.points() < lasting[one.stop].points() { lasting[one.stop] = one.merit }
  }

  for at, i in contenders {
    invariant every j, ceiling in ceilings {
      ceiling.stop == fresh[j].stop
        and ceiling.stop < stops.size
        and if contenders[..at].has(j) {
          ceiling.merit.is_of(stops[ceiling.stop], demand, baseline)
        } else {
          ceiling == fresh[j]
        }
    }

    ceilings[i].merit = found[at].merit
    lasting[fresh[i].stop] = found[at].best_case
    terms[fresh[i].stop] = found[at].to_drivers
  }

  leader = ceilings.min_by(Score.sort_key) else best
  if leader.sort_key() < best.sort_key() { leader } else { best }
}
