// Ranks proposed mobile stops, each as the only addition to today's pantries.
import parallel
import ./demand { Catchment, Demand }
import ./merits { Merit }
import ./places { Site }
import ./relief { Shortfalls }

// `stop` is a position in the list of proposals.
pub data Score { stop: Size, merit: Merit }

// Rule 4. Of two stops with the same merit, the one that's listed first is ahead.
pub spec fn Score.is_ahead_of(self, other: Score) -> Bool {
  @merit.beats(other.merit) or @merit == other.merit and @stop < other.stop
}

fn Score.points(self) -> Int { @merit.removed.units * 1024 + @merit.severity_percent.units }

fn Score.sort_key(self) -> (Int, Int) { (-@points(), @stop) }

spec fn is_in_order(scores: [Score]) -> Bool {
  scores.all_distinct(score => score.stop) and every j in 0..scores.size {
    every i in 0..j { scores[i].is_ahead_of(scores[j]) }
  }
}

spec fn are_scores(scores: [Score], demand: Demand, shortfalls: Shortfalls, stops: [Site]) -> Bool {
  every score in scores {
    score.stop < stops.size and score.merit.is_of(stops[score.stop], demand, shortfalls)
  }
}

// Every stop, best first.
pub fn rank(demand: Demand, shortfalls: Shortfalls, stops: [Site]) -> List<Score> {
  claim every i in 1..result.size { result[i - 1].merit.removed >= result[i].merit.removed }
  claim is_in_order(result) and are_scores(result, demand, shortfalls, stops)
  claim result.size == stops.size
  claim every stop in 0..stops.size {
    any score in result { score.stop == stop }
  }

  found = merits.of_all(demand, shortfalls, stops)
  var scores = List.filled_by(stops.size, stop => Score { stop, merit: found[stop] })
  put_in_order(edit scores)
  scores
}

fn put_in_order(edit scores: [Score]) {
  proved require scores.all_distinct(score => score.stop)
  claim is_permutation(scores, old scores) and is_in_order(scores)

  scores.sort_by(Score.sort_key)
}

// The start of the ranking. It scores the most promising stops until no other could beat them.
pub fn best(demand: Demand, shortfalls: Shortfalls, stops: [Site], count: Size) -> List<Score> {
  tested claim result == rank(demand, shortfalls, stops).first_items(count)

  if count == 0 { return [] }
  var ceilings = parallel.filled_by(stops.size, stop => Score {
    stop,
    merit: merits.ceiling(demand, shortfalls, stops[stop]),
  })

  ceilings.sort_by_int(ceiling => -ceiling.points())
  var leaders = List<Score>(), done = 0
  while done < ceilings.size {
    next = ceilings[done..].first_items(max(count, 3 * done)).map(ceiling => ceiling.stop)
    for i, merit in merits.of_all(demand, shortfalls, next.map(stop => stops[stop])) {
      leaders.push(Score { stop: next[i], merit })
    }

    leaders.sort_by(Score.sort_key)
    leaders.truncate(count)
    done += next.size
    last = leaders[leaders.size - 1].sort_key()
    ceilings.truncate(ceilings.partition_point(ceiling => ceiling.sort_key() < last))
  }

  leaders
}
