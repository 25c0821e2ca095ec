import random
import ./fixtures
import ./input
import ./places { Site }
import ./regions { Region, any_region }

// The plain versions, in which the library writes every row.
fn plain_access(study: Study) -> Text {
  var writer = csv.Writer.for_people(',', line_ending: :lf)
  writer.write_row([
    "name", "latitude", "longitude", "need", "allocated", "unmet", "unmet_without_car",
  ])
  for i, place in study.neighborhoods.rows {
    tally = study.tally(i)
    writer.write_row([
      study.neighborhoods.name(i),
      "{place.latitude}",
      "{place.longitude}",
      "{tally.need}",
      "{tally.received}",
      "{tally.unmet}",
      "{tally.unmet_without_car}",
    ])
  }

  "\u{feff}{writer.take_text()}"
}

fn plain_allocations(study: Study) -> Text {
  var writer = csv.Writer.for_people(',', line_ending: :lf)
  writer.write_row(["pantry", "neighborhood", "travel", "parcels"])
  for i, pantry in study.pantries.rows {
    grants = fixtures.grants(study.demand, pantry, study.outcomes[i])
    for grant in grants.sorted_by(one => (study.demand.group(one.group).neighborhood, one.group)) {
      group = study.demand.group(grant.group)
      writer.write_cell(study.pantries.name(i))
      writer.write_cell(study.neighborhoods.name(group.neighborhood))
      writer.write_cell(group.mode.name)
      writer.write_cell("{grant.parcels}")
      writer.end_row()
    }
  }

  "\u{feff}{writer.take_text()}"
}

fn any_name(edit rng: random.Rng) -> Text {
  words = ["Elm", "ID", "7", "1e5", "É", "sep", "The Very Long Name of a Place by the River"]
  marks = ["", "", "", " ", ", ", "-", "=", "@", "\"", "'", ".", ";", "\t", "\n", "\u{feff}", "＝"]
  var name: Text = if rng.chance(0.1) { marks[rng.below(marks.size)] } else { "" }
  for _ in 0..=rng.below(2) {
    name.add(words[rng.below(words.size)] + marks[rng.below(marks.size)])
  }

  name
}

fn with_any_names<T: Plain>(rows: [T], edit rng: random.Rng) -> Places<T> {
  var named = Places<T>()
  for row in rows { named.push(any_name(edit rng), row) }
  named
}

// A study of the region's first 40 neighborhoods and these sites, all with awkward names.
fn named_study(
  region: Region,
  pantries: [Site],
  stops: [Site],
  seed: u64,
  keeps_winners: Bool = true,
) -> Study {
  var rng = random.new(seed)
  Study(
    with_any_names(fixtures.homes_of(region.homes.first_items(40)), edit rng),
    with_any_names(pantries, edit rng),
    with_any_names(stops, edit rng),
    region.limits,
    keeps_winners,
  )
}

test "the sheets are what the library would write, whatever the names" (seed: u64) {
  region = any_region(seed)
  study = named_study(region, region.pantries.first_items(8), [], seed)
  (homes, pantries) = (study.neighborhoods, study.pantries)
  quoting = quotings(homes)
  expect concat([access_header, access(study, quoting, 0, homes.rows.size)]).utf8()
    == plain_access(study)
  expect concat([allocations_header, allocations(study, quoting, 0, pantries.rows.size)]).utf8()
    == plain_allocations(study)
}

// The last rows of allocations.csv, in a run that has the plan's stops as its last pantries, with
// what each takes off the need that today's run leaves.
fn plain_chosen_allocations(today: Study, opened: Study) -> Text {
  var writer = csv.Writer.for_people(',', line_ending: :lf)
  writer.write_row(["order", "stop", "neighborhood", "travel", "parcels", "unmet_removed"])
  var lacking = List.filled_by(today.neighborhoods.rows.size, i => {
    tally = today.tally(i)
    [tally.unmet_without_car, tally.unmet - tally.unmet_without_car]
  })

  for i in today.pantries.rows.size..opened.pantries.rows.size {
    grants = fixtures.grants(opened.demand, opened.pantries.rows[i], opened.outcomes[i])
    for grant in grants.sorted_by(one => (opened.demand.group(one.group).neighborhood, one.group)) {
      group = opened.demand.group(grant.group)
      removed = min(Int(grant.parcels), lacking[group.neighborhood][Int(group.mode)])
      lacking[group.neighborhood][Int(group.mode)] -= removed
      writer.write_cell("{i - today.pantries.rows.size + 1}")
      writer.write_cell(opened.pantries.name(i))
      writer.write_cell(opened.neighborhoods.name(group.neighborhood))
      writer.write_cell(group.mode.name)
      writer.write_cell("{grant.parcels}")
      writer.write_cell("{removed}")
      writer.end_row()
    }
  }

  "\u{feff}{writer.take_text()}"
}

test "a plan's allocations are those of its stops as pantries, whatever the names" (seed: u64) {
  region = any_region(seed)
  today = named_study(region, region.pantries.first_items(4), region.stops, seed)
  (homes, proposals) = (today.neighborhoods, today.proposals)
  var pantries = copy today.pantries
  chosen = plan.choose(today, 9, keeps_deliveries: true)
  for one in chosen {
    pantries.push(proposals.name(one.stop), proposals.rows[one.stop])
  }

  opened = Study(homes, pantries, Places<Site>(), region.limits, keeps_winners: true)
  rows = chosen_allocations(today, chosen, quotings(homes), 0, chosen.size)
  expect concat([chosen_allocations_header, rows]).utf8() == plain_chosen_allocations(today, opened)
}

// Whole sites are compared, so this covers whatever else a site may come to have.
test "the saved ranking and plan read back as the very stops that were proposed" (
  seed: u64,
  odd_stops: List<Site>,
) {
  region = any_region(seed)
  study = named_study(region, [], region.stops + odd_stops, seed, keeps_winners: false)
  proposals = study.proposals

  scores = study.rank_stops()
  saved_ranking = concat([ranking_header, ranking(study, scores, 0, scores.size)])
  expect input.parse_sites(saved_ranking.utf8_lossy()).rows
    == scores.map(score => proposals.rows[score.stop])

  chosen = plan.choose(study, 9, keeps_deliveries: false)
  saved_plan = concat([chosen_stops_header, chosen_stops(study, chosen, 0, chosen.size)])
  expect input.parse_sites(saved_plan.utf8_lossy()).rows
    == chosen.map(one => proposals.rows[one.stop])
}
