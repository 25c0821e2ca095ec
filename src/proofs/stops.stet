// Why the stops that could be among the best are enough to start the ranking.
part of stops

// A stop that wasn't scored is no better than its ceiling, which is behind `count` of the scores.
// So it isn't among the first `count` of the ranking, and the scores have all that are.
proof fn starts_the_ranking(
  scores: [Score],
  all: [Score],
  demand: Demand,
  baseline: Baseline,
  stops: [Site],
  count: Int,
) {
  require ceilings_hold(demand, baseline, stops)
  require is_in_order(scores),
    are_scores(scores, demand, baseline, stops),
    has_contenders(scores, demand, baseline, stops, count)
  require is_in_order(all),
    are_scores(all, demand, baseline, stops),
    every stop in 0..stops.size { has_stop(all, stop) }
  require 0 < count, min(count, all.size) <= scores.size <= all.size
  claim scores[..min(count, all.size)] == all[..min(count, all.size)]

  prove every score in scores { has_stop(all, score.stop) }

  agree(scores, all, count, min(count, all.size))
}

// Two lists in order agree at each place, as neither has anything ahead of the other's item there.
proof fn agree(scores: [Score], all: [Score], count: Int, places: Int) {
  require is_in_order(scores),
    is_in_order(all),
    0 <= places <= count,
    places <= scores.size <= all.size
  require every score in scores { all.has(score) }
  require every score in all {
    scores.has(score) or 0 < count <= scores.size and scores[count - 1].is_ahead_of(score)
  }

  claim every i in 0..places { scores[i] == all[i] }

  if places > 0 {
    last = places - 1
    agree(scores, all, count, last)

    // Either item is in the other list too, or is behind its first `count`, and isn't earlier
    // there.
    prove not scores[last].is_ahead_of(all[last]) and not all[last].is_ahead_of(scores[last])
  }
}
