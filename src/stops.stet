// Ranks proposed mobile stops, each as the only addition to today's pantries.
part candidates, proofs/stops

import parallel
import ./ceilings { ceilings_hold, is_ceiling_of, known_ceiling, rough_ceiling }
import ./demand { Demand }
import ./globe { Point }
import ./index_sort
import ./merits { Merit }
import ./places { Site }
import ./shortfalls { Baseline }
import ./waste { OfferToDrivers }
import ./z_order

// `stop` is a position in the list of proposals.
pub data Score { stop: Size, merit: Merit }

// Rule 4. Of two stops with the same merit, the one that's listed first is ahead.
pub spec fn Score.is_ahead_of(self, other: Score) -> Bool {
  @merit.beats(other.merit) or @merit == other.merit and @stop < other.stop
}

fn Score.sort_key(self) -> (Int, Int) { (-@merit.points(), @stop) }

pub spec fn is_in_order(scores: [Score]) -> Bool {
  scores.all_distinct(score => score.stop) and every j in 0..scores.size {
    every i in 0..j { scores[i].is_ahead_of(scores[j]) }
  }
}

pub spec fn are_scores(scores: [Score], demand: Demand, baseline: Baseline, stops: [Site]) -> Bool {
  every score in scores {
    score.stop < stops.size and score.merit.is_of(stops[score.stop], demand, baseline)
  }
}

spec fn has_stop(scores: [Score], stop: Int) -> Bool {
  any score in scores { score.stop == stop }
}

// Whether these are the scores of all the stops, in order.
pub spec fn is_ranking(scores: [Score], demand: Demand, baseline: Baseline, stops: [Site]) -> Bool {
  is_in_order(scores)
    and are_scores(scores, demand, baseline, stops)
    and scores.size == stops.size
    and every stop in 0..stops.size { has_stop(scores, stop) }
}

// Every stop, best first.
pub fn rank(demand: Demand, baseline: Baseline, stops: [Site]) -> List<Score> {
  claim every i in 1..result.size { result[i - 1].merit.removed >= result[i].merit.removed }
  claim is_ranking(result, demand, baseline, stops)

  found = merits.of_all(demand, baseline, stops)
  var scores = List.filled_by(stops.size, stop => Score { stop, merit: found[stop].merit })
  put_in_order(edit scores)
  scores
}

fn put_in_order(edit scores: [Score]) {
  proved require scores.all_distinct(score => score.stop)
  claim is_permutation(scores, old scores) and is_in_order(scores)

  scores.sort_by(Score.sort_key)
}

// The start of the ranking. It scores the most promising stops until no other could beat them.
pub fn best(demand: Demand, baseline: Baseline, stops: [Site], count: Size) -> List<Score> {
  claim is_in_order(result) and are_scores(result, demand, baseline, stops)
  claim result.size == min(count, stops.size)
  claim every all: List<Score> {
    if is_ranking(all, demand, baseline, stops) and ceilings_hold(demand, baseline, stops) {
      result == all.first_items(count)
    }
  }

  tested claim result == rank(demand, baseline, stops).first_items(count)

  if count == 0 { return [] }
  scores = score_contenders(demand, baseline, stops, count)
  prove every all: List<Score> {
    if is_ranking(all, demand, baseline, stops) and ceilings_hold(demand, baseline, stops) {
      scores[..min(count, stops.size)] == all[..min(count, stops.size)]
    }
  } by {
    starts_the_ranking(scores, all, demand, baseline, stops, count)
  }

  copy scores.first_items(count)
}

// Whether any stop that has no score has a ceiling that's behind `count` of those that do.
spec fn has_contenders(
  scores: [Score],
  demand: Demand,
  baseline: Baseline,
  stops: [Site],
  count: Int,
) -> Bool {
  every stop, site in stops {
    has_stop(scores, stop)
      or 0 < count <= scores.size
        and known_ceiling(demand, baseline, site) is some(merit)
        and scores[count - 1].is_ahead_of(Score { stop, merit })
  }
}

fn score_contenders(demand: Demand, baseline: Baseline, stops: [Site], count: Size) -> List<Score> {
  require count > 0
  claim is_in_order(result) and are_scores(result, demand, baseline, stops)
  claim min(count, stops.size) <= result.size <= stops.size
  claim has_contenders(result, demand, baseline, stops, count)

  ceilings = ceilings_of(demand, baseline, stops)
  var scores = List<Score>(), end = ceilings.size
  while scores.size < end {
    invariant scores.size == 0 or scores.size >= min(count, ceilings.size)
    invariant every j in end..ceilings.size {
      scores.size > 0 and not ceilings[j].is_ahead_of(scores[min(count, scores.size) - 1])
    }

    add_scores(
      edit scores,
      ceilings,
      min(end, scores.size + max(count, 3 * scores.size)),
      demand,
      baseline,
      stops,
    )
    end = count_ahead(ceilings, scores[min(count, scores.size) - 1])
  }

  scores
}

// Each stop's ceiling, highest first.
fn ceilings_of(demand: Demand, baseline: Baseline, stops: [Site]) -> List<Score> {
  claim is_in_order(result) and result.size == stops.size
  claim every stop, site in stops {
    known_ceiling(demand, baseline, site) is some(merit) and result.has(Score { stop, merit })
  }

  var ceilings = parallel.filled_by(stops.size, stop => Score {
    stop,
    merit: rough_ceiling(demand, baseline, stops[stop]),
  })

  ceilings.sort_by_int(ceiling => -ceiling.merit.points())
  ceilings
}

fn count_ahead(scores: [Score], other: Score) -> Size {
  proved require is_in_order(scores)
  claim result <= scores.size
    and every j in result..scores.size { not scores[j].is_ahead_of(other) }

  scores.partition_point(score => score.sort_key() < other.sort_key())
}

// Whether these are the stops that `ceilings` starts with, in any order.
spec fn has_first_stops(scores: [Score], ceilings: [Score]) -> Bool {
  scores.size <= ceilings.size
    and (every j in 0..scores.size { has_stop(scores, ceilings[j].stop) })
    and every score in scores { has_stop(ceilings[..scores.size], score.stop) }
}

// Scores the next of `ceilings`, up to `end`.
fn add_scores(
  edit scores: List<Score>,
  ceilings: [Score],
  end: Size,
  demand: Demand,
  baseline: Baseline,
  stops: [Site],
) {
  require scores.size <= end <= ceilings.size
  proved require is_in_order(ceilings) and has_first_stops(scores, ceilings)
  proved require is_in_order(scores) and are_scores(scores, demand, baseline, stops)
  claim scores.size == end and has_first_stops(scores, ceilings)
  claim is_in_order(scores) and are_scores(scores, demand, baseline, stops)

  next = ceilings[scores.size..end]
  found = merits.of_all(demand, baseline, next.map(ceiling => stops[ceiling.stop]))
  scores.append(List.filled_by(next.size, i => Score { stop: next[i].stop, merit: found[i].merit }))
  put_in_order(edit scores)
}
