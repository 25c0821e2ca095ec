// Ranks proposed mobile stops, each as the only addition to today's pantries.
import parallel
import ./demand { Catchment, Demand }
import ./estimates
import ./index_sort
import ./places { Site }
import ./relief { Relief, Shortfalls }
import ./z_order

// Scores are compared as they're printed, so that noise in a float's last bits doesn't break ties.
pub type Tenths = Decimal(1)

// `stop` is a position in the list of proposals.
pub data Score { stop: Size, removed: Tenths, severity_percent: Tenths }

fn Score.new(stop: Size, relief: Relief) -> Score {
  Score {
    stop,
    removed: to_tenths(relief.removed),
    severity_percent: to_tenths(relief.severity * 100.0),
  }
}

fn to_tenths(amount: F64) -> Tenths {
  Tenths.units((amount * 10.0).round().to_int(0) else panic("a score is finite, and not negative"))
}

// Where everyone is short, many stops use up their whole supply. The worst off then come first.
fn Score.merit(self) -> Int { @removed.units * 1024 + @severity_percent.units }

fn Score.sort_key(self) -> (Int, Int) { (-@merit(), @stop) }

// Every stop, best first.
pub fn rank(demand: Demand, shortfalls: Shortfalls, stops: [Site]) -> List<Score> {
  tested claim every i in 1..result.size { result[i - 1].removed >= result[i].removed }
  tested claim result.size == stops.size
  tested claim every stop in 0..stops.size {
    any score in result { score.stop == stop }
  }

  var scores = score_each(demand, shortfalls, stops, List.filled_by(stops.size, stop => stop))
  scores.sort_by_int(score => score.stop)
  scores.sort_by_int(score => -score.merit())
  scores
}

// An estimate usually settles a score, which only has tenths. If not, the stop is weighed exactly.
fn score_neighbors(
  demand: Demand,
  shortfalls: Shortfalls,
  stops: [Site],
  batch: [Size],
) -> List<Score> {
  rough = estimates.estimate(demand, shortfalls, batch.map(stop => stops[stop]))
  var catchment = Catchment {}
  List.filled_by(batch.size, i => {
    stop = batch[i]
    if rough[i] is some(estimate) and Score(stop, estimate.low) == Score(stop, estimate.high) {
      return Score(stop, estimate.low)
    }

    Score(stop, shortfalls.relief(demand, stops[stop], edit catchment))
  })
}

fn score_each(
  demand: Demand,
  shortfalls: Shortfalls,
  stops: [Site],
  chosen: [Size],
) -> List<Score> {
  order = index_sort
    .sort(chosen.size, i => z_order.key(stops[chosen[i]].latitude, stops[chosen[i]].longitude))
    .map(i => chosen[i])
  batches = order.chunks(min(order.size / 16 + 1, estimates.most_stops)).list()
  parallel.map(batches, batch => score_neighbors(demand, shortfalls, stops, batch)).flatten()
}

// The start of the ranking. It scores the most promising stops until no other could beat them.
pub fn best(demand: Demand, shortfalls: Shortfalls, stops: [Site], count: Size) -> List<Score> {
  tested claim result == rank(demand, shortfalls, stops).first_items(count)

  if count == 0 { return [] }
  var ceilings =
    parallel.filled_by(stops.size, stop => Score(stop, shortfalls.ceiling(demand, stops[stop])))
  ceilings.sort_by_int(ceiling => -ceiling.merit())
  var leaders = List<Score>(), done = 0
  while done < ceilings.size {
    next = ceilings[done..].first_items(max(count, 3 * done)).map(ceiling => ceiling.stop)
    leaders.append(score_each(demand, shortfalls, stops, next))
    leaders.sort_by(Score.sort_key)
    leaders.truncate(count)
    done += next.size
    last = leaders[leaders.size - 1].sort_key()
    ceilings.truncate(ceilings.partition_point(ceiling => ceiling.sort_key() < last))
  }

  leaders
}
