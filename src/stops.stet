// Ranks proposed mobile stops, each as the only addition to today's pantries.
import parallel
import ./demand { Catchment, Counts, Demand }
import ./places { Site }

// Scores are compared as they're printed, so that noise in a float's last bits doesn't break ties.
pub type Tenths = Decimal(1)

// `stop` is a position in the list of proposals.
pub data Score { stop: Size, removed: Tenths, severity_percent: Tenths }

// `unmet` has each group's unmet need.
pub fn rank(demand: Demand, unmet: [Counts], stops: [Site]) -> List<Score> {
  claim every i in 1..result.size { result[i - 1].removed >= result[i].removed }
  claim result.size == stops.size
  claim every stop in 0..stops.size {
    any score in result { score.stop == stop }
  }

  shortfalls = demand.shortfalls(unmet)
  reliefs = parallel
    .map(stops.chunks(256).list(), batch => {
      var catchment = Catchment {}
      batch.map(stop => demand.relief(stop.point(), stop.supply, shortfalls, edit catchment))
    })
    .flatten()
  var scores = List.filled_by(stops.size, stop => Score {
    stop,
    removed: to_tenths(reliefs[stop].removed),
    severity_percent: to_tenths(reliefs[stop].severity * 100.0),
  })

  // Where everyone is short, many stops use up their whole supply. The worst off then come first.
  scores.sort_by(score => (-score.removed.units, -score.severity_percent.units))
  scores
}

fn to_tenths(amount: F64) -> Tenths {
  Tenths.units((amount * 10.0).round().to_int(0) else panic("a score is finite, and not negative"))
}
