// The full results, as CSV for a spreadsheet.
import csv
import ./allocation { GrantLister }
import ./study { Study }

fn sheet(header: [Text]) -> csv.Writer {
  var writer = csv.Writer.for_people(',', line_ending: :lf)
  writer.write_row(header)
  writer
}

// Excel needs the byte-order mark to show accented names correctly.
fn finish(take writer: csv.Writer) -> Text { "\u{feff}{writer.take_text()}" }

// A row for each neighborhood, in the order that they were given.
pub fn access(study: Study) -> Text {
  var writer =
    sheet(["name", "latitude", "longitude", "need", "allocated", "unmet", "unmet_without_car"])
  for i, place in study.neighborhoods.rows {
    tally = study.tally(i)
    writer.write_row([
      study.neighborhoods.name(i),
      "{place.latitude}",
      "{place.longitude}",
      "{tally.need}",
      "{tally.received}",
      "{tally.unmet}",
      "{tally.unmet_without_car}",
    ])
  }

  finish(writer)
}

// A row for each pantry and each group that gets parcels from it.
pub fn allocations(study: Study) -> Text {
  var writer = sheet(["pantry", "neighborhood", "travel", "parcels"])
  var lister = GrantLister {}
  for i, pantry in study.pantries.rows {
    lister.list(study.demand, pantry, study.allocation.outcomes[i])
    grants = lister.grants.sorted_by(grant => study.demand.neighborhoods[grant.group])
    for grant in grants {
      group = study.demand.group(grant.group)
      writer.write_cell(study.pantries.name(i))
      writer.write_cell(study.neighborhoods.name(group.neighborhood))
      writer.write_cell(group.mode.name)
      writer.write_cell("{grant.parcels}")
      writer.end_row()
    }
  }

  finish(writer)
}

// A row for each proposed stop, best first.
pub fn ranking(study: Study) -> Text {
  var writer =
    sheet(["rank", "name", "latitude", "longitude", "supply", "unmet_removed", "severity_percent"])
  for i, score in study.ranking {
    stop = study.proposals.rows[score.stop]
    writer.write_row([
      "{i + 1}",
      study.proposals.name(score.stop),
      "{stop.latitude}",
      "{stop.longitude}",
      "{stop.supply}",
      "{score.removed}",
      "{score.severity_percent}",
    ])
  }

  finish(writer)
}
