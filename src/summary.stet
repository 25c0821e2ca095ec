// The report for the terminal.
import unicode { Align }
import ./study { Study }

// Each table lists at most `top` rows.
pub fn render(study: Study, top: Size) -> Text {
  totals(study) + shortfalls(study, top) + stranded_pantries(study, top) + best_stops(study, top)
}

fn totals(study: Study) -> Text {
  total = study.access.total
  lines = [
    ("Needed", total.need),
    ("Supplied", study.pantries.rows.sum(pantry => pantry.supply)),
    ("Allocated", total.received),
    ("Allocated beyond need", total.received - (total.need - total.unmet)),
    ("Unmet", total.unmet),
    ("Unmet without a car", total.unmet_without_car),
  ]

  var rows = List<List<Text>>()
  for (label, parcels) in lines { rows.push([label, parcels.with_commas()]) }
  neighborhoods = study.neighborhoods.rows.size.with_noun("neighborhood", "neighborhoods")
  pantries = study.pantries.rows.size.with_noun("pantry", "pantries")
  "Parcels a week, for {neighborhoods} and {pantries}\n{unicode.format_table(rows, [:left, :right])}"
}

fn shortfalls(study: Study, top: Size) -> Text {
  tallies = List.filled_by(study.neighborhoods.rows.size, i => study.tally(i))
  var short = List.filled_by(tallies.size, i => i).filter(i => tallies[i].unmet > 0)
  short.sort_by_int(i => -tallies[i].unmet)
  section(["Largest shortfalls", "Need", "Allocated", "Unmet", "Without a car"], short, top, i => [
    study.neighborhoods.name(i),
    tallies[i].need.with_commas(),
    tallies[i].received.with_commas(),
    tallies[i].unmet.with_commas(),
    tallies[i].unmet_without_car.with_commas(),
  ])
}

fn stranded_pantries(study: Study, top: Size) -> Text {
  stranded = List
    .filled_by(study.pantries.rows.size, i => i)
    .filter(
      i => study.pantries.rows[i].supply > 0 and not study.allocation.outcomes[i].is_reachable
    )
  section(["Pantries nobody in need can reach", "Supply"], stranded, top, i => [
    study.pantries.name(i),
    study.pantries.rows[i].supply.with_commas(),
  ])
}

fn best_stops(study: Study, top: Size) -> Text {
  places = List.filled_by(study.ranking.size, i => i)
  section(["Best mobile stops", "Supply", "Unmet need removed", "Severity"], places, top, i => {
    score = study.ranking[i]
    stop = study.proposals.rows[score.stop]
    [
      "{i + 1}. {study.proposals.name(score.stop)}",
      stop.supply.with_commas(),
      score.removed.text().with_commas(),
      "{score.severity_percent}%",
    ]
  })
}

// A table of the first `top` items, with a column of names and then columns of numbers.
fn section<T>(take header: List<Text>, items: [T], top: Size, cells: fn(T) -> List<Text>) -> Text {
  if items.is_empty() { return "" }
  var alignments = List.filled(header.size, Align.right)
  alignments[0] = :left
  var rows: List<List<Text>> = [header]
  for item in items.first_items(top) { rows.push(cells(item)) }
  rest = if items.size > top { "and {(items.size - top).with_commas()} more\n" } else { "" }
  "\n{unicode.format_table(rows, alignments)}{rest}"
}
