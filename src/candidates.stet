// Finds the best stop again and again, as need is met, without scoring them all each time.
//
// The stops wait in order of their ceilings (see ceilings.stet). One needs another look only while
// its ceiling is ahead of the best score so far.
part of stops

// What's known of a stop. `lasting` is a ceiling that holds whatever opens, for when its own no
// longer does. `to_drivers` is empty until it has been scored.
data Candidate {
  site: Site,
  point: Point,
  lasting: Merit,
  to_drivers: OfferToDrivers = OfferToDrivers {},
}

// `queue` has the stops that are yet to be chosen, each with a ceiling, highest first.
pub type Candidates { queue: List<Score>, by_stop: List<Candidate> }
  claim is_in_order(@queue)

pub spec fn Candidates.has(self, stop: Int) -> Bool { has_stop(@queue, stop) }

spec fn sites_of(by_stop: [Candidate]) -> List<Site> { by_stop.map(one => one.site) }

spec fn are_ceilings(queue: [Score], demand: Demand, baseline: Baseline, stops: [Site]) -> Bool {
  every ceiling in queue {
    ceiling.stop < stops.size
      and is_ceiling_of(ceiling.merit, stops[ceiling.stop], demand, baseline)
  }
}

pub fn Candidates.new(demand: Demand, baseline: Baseline, stops: [Site]) -> Candidates {
  claim every stop in 0..stops.size { result.has(stop) }
  claim identical(sites_of(result.by_stop), stops)

  queue = ceilings_of(demand, baseline, stops)
  var by_stop = stops.map(site => Candidate { site, point: site.point(), lasting: Merit {} })
  for ceiling in queue { by_stop[ceiling.stop].lasting = ceiling.merit }
  Candidates { queue, by_stop }
}

// Call this whenever a site opens, with the baseline that it leaves. `bar` is a guess at the next
// best merit, and only the speed depends on it.
pub fn Candidates.note_opening(
  edit self,
  opened: Site,
  bar: Merit,
  demand: Demand,
  baseline: Baseline,
) {
  claim every stop: Int { @has(stop) == (old self).has(stop) }
  claim identical(@by_stop, old @by_stop)

  @forget_near(opened, demand)
  @subtract_waste(bar, demand, baseline)
}

// Puts the stops that may share people with this site back to their lasting ceilings.
fn Candidates.forget_near(edit self, opened: Site, demand: Demand) {
  claim every stop: Int { @has(stop) == (old self).has(stop) }

  // Going through the stops in the queue's order would wait for memory at each.
  point = opened.point()
  is_near = @by_stop.map(candidate => {
    both_serve_drivers = opened.serves(:drive) and candidate.site.serves(:drive)
    range_squared = max(
      demand.walkers.range_squared,
      if both_serve_drivers { demand.drivers.range_squared } else { 0.0 },
    )

    // Nobody can reach two sites that are twice their range apart. The rest is for rounding error.
    candidate.point.chord_squared(point) < 4.001 * range_squared
  })

  for edit ceiling in @queue {
    if is_near[ceiling.stop] { ceiling.merit = @by_stop[ceiling.stop].lasting }
  }

  put_in_order(edit @queue)
}

// Takes what they're sure to waste off the ceilings that are at least `bar`. That's much quicker
// than scoring those stops again.
fn Candidates.subtract_waste(edit self, bar: Merit, demand: Demand, baseline: Baseline) {
  claim every stop: Int { @has(stop) == (old self).has(stop) }

  count = @queue.partition_point(ceiling => ceiling.merit.points() >= bar.points())
  order = index_sort.sort(count, i => {
    site = @by_stop[@queue[i].stop].site
    z_order.key(site.latitude, site.longitude)
  })

  offers = order.map(i => {
    candidate = @by_stop[@queue[i].stop]
    (candidate.point, candidate.to_drivers)
  })

  for at, wasted in waste.least(demand, baseline, offers) {
    edit ceiling = @queue[order[at]]
    ceiling.merit.removed = min(ceiling.merit.removed, @by_stop[ceiling.stop].site.supply - wasted)
  }

  put_in_order(edit @queue)
}

// Removes the stop that ranks first.
pub fn Candidates.take_best(edit self, demand: Demand, baseline: Baseline) -> Score? {
  spec stops = sites_of(old @by_stop)
  claim identical(sites_of(@by_stop), stops)
  claim match result {
    some(best) => (old self).has(best.stop)
      and every stop: Int { @has(stop) == ((old self).has(stop) and stop != best.stop) }
    none => every stop: Int { not (old self).has(stop) }
  }

  // It has the stop's own score, and that's ahead of the most that any other could have.
  claim if result is some(best) {
    are_scores([best], demand, baseline, stops)
      and every other in @queue { best.is_ahead_of(other) }
  }

  claim if ceilings_hold(demand, baseline, stops)
      and are_ceilings(old @queue, demand, baseline, stops) {
    are_ceilings(@queue, demand, baseline, stops)
  }

  first = try @queue.first()
  var best = Score {
    ..first,
    merit: merits.appraise(demand, baseline, @by_stop[first.stop].site).merit,
  }

  @queue[0] = best
  var done = 1
  loop {
    invariant identical(sites_of(@by_stop), stops)
    invariant 1 <= done <= @queue.size and @queue.size == (old @queue).size
    invariant every i, ceiling in @queue { ceiling.stop == (old @queue)[i].stop }
    invariant every i in done..@queue.size { @queue[i] == (old @queue)[i] }
    invariant every i in 0..done { not @queue[i].is_ahead_of(best) }
    invariant @queue[..done].has(best) and are_scores([best], demand, baseline, stops)
    invariant if ceilings_hold(demand, baseline, stops)
        and are_ceilings(old @queue, demand, baseline, stops) {
      are_ceilings(@queue, demand, baseline, stops)
    }

    count = count_ahead(@queue[done..].first_items(3 * done), best)
    if count == 0 { break }
    best = look_again(edit @queue[done..done + count], edit @by_stop, best, demand, baseline)
    done += count
  }

  put_in_order(edit @queue)
  @queue.remove(0)
}

// Lowers these ceilings, and makes each that's still ahead of `best` a score. Returns the new best.
fn look_again(
  edit ceilings: [Score],
  edit by_stop: [Candidate],
  best: Score,
  demand: Demand,
  baseline: Baseline,
) -> Score {
  spec stops = sites_of(old by_stop)
  claim identical(sites_of(by_stop), stops)
  claim every i, ceiling in ceilings { ceiling.stop == (old ceilings)[i].stop }
  claim result == best or ceilings.has(result) and are_scores([result], demand, baseline, stops)
  claim not best.is_ahead_of(result)
    and every ceiling in ceilings { not ceiling.is_ahead_of(result) }
  claim if ceilings_hold(demand, baseline, stops) {
    are_ceilings(ceilings, demand, baseline, stops)
  }

  fresh = parallel.map(ceilings, one => Score {
    ..one,
    merit: rough_ceiling(demand, baseline, by_stop[one.stop].site),
  })

  contenders =
    List<Size>.filled_by(fresh.size, i => i).filter(i => fresh[i].sort_key() < best.sort_key())
  found = merits.of_repeats(demand, baseline, contenders.map(i => by_stop[fresh[i].stop].site))
  ceilings.copy_from(fresh)
  for one in fresh {
    edit lasting = by_stop[one.stop].lasting
    if one.merit.points() < lasting.points() { lasting = one.merit }
  }

  for at, i in contenders {
    invariant every j, ceiling in ceilings {
      ceiling.stop == fresh[j].stop
        and ceiling.stop < stops.size
        and if contenders[..at].has(j) {
          ceiling.merit.is_of(stops[ceiling.stop], demand, baseline)
        } else {
          ceiling == fresh[j]
        }
    }

    ceilings[i].merit = found[at].merit
    edit candidate = by_stop[fresh[i].stop]
    (candidate.lasting, candidate.to_drivers) = (found[at].best_case, found[at].to_drivers)
  }

  leader = ceilings.min_by(Score.sort_key) else best
  if leader.sort_key() < best.sort_key() { leader } else { best }
}
