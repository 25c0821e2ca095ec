// Ranks proposed mobile stops, each as the only addition to today's pantries.
import parallel
import ./demand { Catchment, Demand }
import ./estimates
import ./index_sort
import ./places { Parcels, Site }
import ./relief { Relief, Shortfalls }
import ./z_order

// Scores are compared as they're printed, so that noise in a float's last bits doesn't break ties.
pub type Tenths = Decimal(1)

// `stop` is a position in the list of proposals.
pub data Score { stop: Size, removed: Tenths, severity_percent: Tenths }
  where removed.units >= 0 and 0 <= severity_percent.units <= 1000

// A sum of floats can come out a little too high, so this caps it at what's possible.
fn Score.new(stop: Size, site: Site, shortfalls: Shortfalls, relief: Relief) -> Score {
  claim result.stop == stop and result.is_possible(site, shortfalls)

  Score {
    stop,
    removed: to_tenths(relief.removed, min(site.supply, shortfalls.total)),
    severity_percent: to_tenths(relief.severity * 100.0, 100),
  }
}

fn to_tenths(amount: F64, most: Parcels) -> Tenths {
  tenths = (amount * 10.0).round().to_int(0) else panic("a score is finite, and not negative")
  Tenths.units(min(tenths, most * 10))
}

// Rule 5. A stop never removes more need than it has parcels, or than is unmet.
pub spec fn Score.is_possible(self, site: Site, shortfalls: Shortfalls) -> Bool {
  @removed.units <= 10 * site.supply and @removed.units <= 10 * shortfalls.total
}

// Rule 4. Where everyone is short, many stops use up their whole supply. The worst off then come
// first, and after that the stop that's listed first.
pub spec fn Score.is_ahead_of(self, other: Score) -> Bool {
  if @removed != other.removed { return @removed > other.removed }
  if @severity_percent != other.severity_percent {
    return @severity_percent > other.severity_percent
  }

  @stop < other.stop
}

// Whether these are in order, and are possible scores of different stops.
pub spec fn is_ranking(scores: [Score], stops: [Site], shortfalls: Shortfalls) -> Bool {
  (every score in scores {
    score.stop < stops.size and score.is_possible(stops[score.stop], shortfalls)
  })
    and every j in 0..scores.size {
      every i in 0..j {
        scores[i].is_ahead_of(scores[j]) and scores[i].stop != scores[j].stop
      }
    }
}

fn Score.merit(self) -> Int { @removed.units * 1024 + @severity_percent.units }

fn Score.sort_key(self) -> (Int, Int) { (-@merit(), @stop) }

// Every stop, best first.
pub fn rank(demand: Demand, shortfalls: Shortfalls, stops: [Site]) -> List<Score> {
  claim every i in 1..result.size { result[i - 1].removed >= result[i].removed }
  claim is_ranking(result, stops, shortfalls) and result.size == stops.size
  claim every stop in 0..stops.size {
    any score in result { score.stop == stop }
  }

  reliefs = reliefs_of(demand, shortfalls, stops)
  var scores =
    List.filled_by(stops.size, stop => Score(stop, stops[stop], shortfalls, reliefs[stop]))
  put_in_order(edit scores)
  scores
}

fn put_in_order(edit scores: [Score]) {
  proved require every j in 0..scores.size {
    every i in 0..j { scores[i].stop != scores[j].stop }
  }

  claim is_permutation(scores, old scores)
  claim every j in 0..scores.size {
    every i in 0..j {
      scores[i].is_ahead_of(scores[j]) and scores[i].stop != scores[j].stop
    }
  }

  scores.sort_by(Score.sort_key)
}

// Each stop's relief, or one so close to it that it has the same score.
fn reliefs_of(demand: Demand, shortfalls: Shortfalls, stops: [Site]) -> List<Relief> {
  order = index_sort.sort(stops.size, i => z_order.key(stops[i].latitude, stops[i].longitude))
  batches = order.chunks(min(order.size / 16 + 1, estimates.most_stops)).list()
  found = parallel.map(
    batches,
    batch => reliefs_of_neighbors(demand, shortfalls, batch.map(i => stops[i])),
  )
  var reliefs = List.filled(stops.size, Relief {})
  for at, relief in found.flatten() { reliefs[order[at]] = relief }
  reliefs
}

// An estimate usually settles a score, which only has tenths. If not, the stop is weighed exactly.
fn reliefs_of_neighbors(demand: Demand, shortfalls: Shortfalls, stops: [Site]) -> List<Relief> {
  rough = estimates.estimate(demand, shortfalls, stops)
  var catchment = Catchment {}
  List.filled_by(stops.size, i => match rough[i] {
    some(estimate)
      if Score(i, stops[i], shortfalls, estimate.low)
        == Score(i, stops[i], shortfalls, estimate.high) => estimate.low
    else => shortfalls.relief(demand, stops[i], edit catchment)
  })
}

// The start of the ranking. It scores the most promising stops until no other could beat them.
pub fn best(demand: Demand, shortfalls: Shortfalls, stops: [Site], count: Size) -> List<Score> {
  tested claim result == rank(demand, shortfalls, stops).first_items(count)

  if count == 0 { return [] }
  var ceilings = parallel.filled_by(
    stops.size,
    stop => Score(stop, stops[stop], shortfalls, shortfalls.ceiling(demand, stops[stop])),
  )
  ceilings.sort_by_int(ceiling => -ceiling.merit())
  var leaders = List<Score>(), done = 0
  while done < ceilings.size {
    next = ceilings[done..].first_items(max(count, 3 * done)).map(ceiling => ceiling.stop)
    for i, relief in reliefs_of(demand, shortfalls, next.map(stop => stops[stop])) {
      leaders.push(Score(next[i], stops[next[i]], shortfalls, relief))
    }

    leaders.sort_by(Score.sort_key)
    leaders.truncate(count)
    done += next.size
    last = leaders[leaders.size - 1].sort_key()
    ceilings.truncate(ceilings.partition_point(ceiling => ceiling.sort_key() < last))
  }

  leaders
}
