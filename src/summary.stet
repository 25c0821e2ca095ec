// The report for the terminal.
import unicode { Align }
import ./plan { Plan }
import ./stops { Score }
import ./study { Study }

// Each table lists at most `top` rows, so `ranking` can stop there.
pub fn render(study: Study, ranking: [Score], plan: Plan?, top: Size) -> Text {
  totals(study)
    + shortfalls(study, top)
    + stranded_pantries(study, top)
    + best_stops(study, ranking, top)
    + if plan is some(chosen) { chosen_stops(study, chosen, top) } else { "" }
}

fn totals(study: Study) -> Text {
  total = study.access.total
  lines = [
    ("Needed", total.need),
    ("Supplied", study.pantries.rows.sum(pantry => pantry.supply)),
    ("Allocated", total.received),
    ("Allocated beyond need", total.received - (total.need - total.unmet)),
    ("Unmet", total.unmet),
    ("Unmet without a car", total.unmet_without_car),
  ]

  var rows = List<List<Text>>()
  for (label, parcels) in lines { rows.push([label, parcels.with_commas()]) }
  neighborhoods = study.neighborhoods.rows.size.with_noun("neighborhood", "neighborhoods")
  pantries = study.pantries.rows.size.with_noun("pantry", "pantries")
  "Parcels a week, for {neighborhoods} and {pantries}\n{unicode.format_table(rows, [:left, :right])}"
}

fn shortfalls(study: Study, top: Size) -> Text {
  // Whenever the list has grown long, it's cut back to the worst, which the rest then have to beat.
  var worst = List<Int>(), count = 0, to_beat = 0
  for i in 0..study.neighborhoods.rows.size {
    unmet = study.tally(i).unmet
    count += Int(unmet > 0)
    if unmet <= to_beat { continue }
    worst.push(i)
    if worst.size / 4 > top {
      worst.sort_by_int(j => -study.tally(j).unmet)
      to_beat = study.tally(worst[top]).unmet
      worst.truncate(top)
    }
  }

  worst.sort_by_int(i => -study.tally(i).unmet)
  header: List<Text> = ["Largest shortfalls", "Need", "Allocated", "Unmet", "Without a car"]
  section(header, count, top, row => {
    tally = study.tally(worst[row])
    [
      study.neighborhoods.name(worst[row]),
      tally.need.with_commas(),
      tally.received.with_commas(),
      tally.unmet.with_commas(),
      tally.unmet_without_car.with_commas(),
    ]
  })
}

fn stranded_pantries(study: Study, top: Size) -> Text {
  stranded = List
    .filled_by(study.pantries.rows.size, i => i)
    .filter(i => study.pantries.rows[i].supply > 0 and not study.outcomes[i].is_reachable)
  section(["Pantries nobody in need can reach", "Supply"], stranded.size, top, row => [
    study.pantries.name(stranded[row]),
    study.pantries.rows[stranded[row]].supply.with_commas(),
  ])
}

fn best_stops(study: Study, ranking: [Score], top: Size) -> Text {
  count = study.proposals.rows.size
  section(["Best mobile stops", "Supply", "Unmet need removed", "Severity"], count, top, i => {
    score = ranking[i]
    stop = study.proposals.rows[score.stop]
    [
      "{i + 1}. {study.proposals.name(score.stop)}",
      stop.supply.with_commas(),
      score.merit.score().text().with_commas(),
      "{score.merit.severity_percent}%",
    ]
  })
}

fn chosen_stops(study: Study, plan: Plan, top: Size) -> Text {
  last = plan.last() else return "\nThe plan has no stops.\n"
  header: List<Text> = [
    "Chosen stops", "Supply", "Unmet need removed", "Without a car", "Still unmet",
  ]
  rows = section(header, plan.size, top, i => {
    chosen = plan[i]
    [
      "{i + 1}. {study.proposals.name(chosen.stop)}",
      study.proposals.rows[chosen.stop].supply.with_commas(),
      chosen.removed.with_commas(),
      chosen.removed_without_car.with_commas(),
      chosen.still_unmet.with_commas(),
    ]
  })

  supply = plan.sum(chosen => study.proposals.rows[chosen.stop].supply).with_commas()
  removed = plan.sum(chosen => chosen.removed).with_commas()
  unmet = last.still_unmet.with_commas()
  "{rows}The plan supplies {supply}, removes {removed} and leaves {unmet} unmet.\n"
}

// A table of the first `top` of `count` rows, with a column of names and then columns of numbers.
fn section(take header: List<Text>, count: Size, top: Size, cells: fn(Int) -> List<Text>) -> Text {
  if count == 0 { return "" }
  var alignments = List.filled(header.size, Align.right)
  alignments[0] = :left
  var rows: List<List<Text>> = [header]
  for row in 0..min(count, top) { rows.push(cells(row)) }
  rest = if count > top { "and {(count - top).with_commas()} more\n" } else { "" }
  "\n{unicode.format_table(rows, alignments)}{rest}"
}
