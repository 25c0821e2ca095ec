import ./fixtures { study_of }
import ./input { Name, Neighborhood }
import ./regions { any_region, home_at, site_at, usual_travel }

fn render(study: Study, most_stops: Size? = none) -> Text {
  chosen = most_stops.map(most => plan.choose(study, most, keeps_deliveries: false))
  layout = Layout(study, study.rank_stops(), chosen)
  (head, tail) = layout.frame(study)
  if layout.order.is_empty() { return head + tail }
  head + layout.circles(study, 0, layout.order.size).into_text_lossy() + tail
}

fn shade_for(unmet: Int) -> Shade { shade_of(Tally { need: 100, unmet }) }

test shade_for {
  0   => :met
  1   => :low
  25  => :low
  26  => :moderate
  75  => :high
  76  => :severe
  100 => :severe
}

test "the map shows each place, and shades a neighborhood by its shortfall" {
  homes = [home_at(41.0, 100, 0.0), home_at(41.05, 25, 0.0)]
  image = render(study_of(homes, [site_at(41.0, 100)], [site_at(41.05, 10)], usual_travel))
  expect image.contains(`<circle cx="500" cy="710" r="16" fill="#cfe3ee"`)
  expect image.contains(`<circle cx="500" cy="110" r="8" fill="#9c1127"`)
  expect image.contains("<title>Home: 25 of 25 unmet</title>")
  expect image.contains("<title>Site: supplies 100</title>")
  expect image.contains("<title>Site: rank 1, removes 10.0</title>")
}

test "only the ten best stops are drawn" {
  proposals = List.filled_by(12, i => site_at(41.0, i))
  image = render(study_of([home_at(41.0, 100, 0.0)], [], proposals, usual_travel))
  expect image.contains("rank 1, removes 11.0") and image.contains("rank 10, removes 2.0")
  expect not image.contains("rank 11")
}

// Each stop's tooltip and its number, from the first to the last.
fn marks_in(image: Str) -> List<Text> {
  lines = image.lines()
  var found = List<Text>()
  for i, line in reverse lines {
    (_, some(title)) =
      line.cut_text(`<g transform="translate(`).1?.cut_text("<title>") else continue
    number = lines[i + 2].trim_suffix("</text>").cut_last('>').1 else ""
    found.push("{number}. {title.trim_suffix("</title>")}")
  }

  found
}

test "every chosen stop is drawn in place of the ten best, over today's shading" {
  proposals = List.filled_by(14, i => site_at(41.0, 14 - i))
  study = study_of([home_at(41.0, 100, 0.0)], [], proposals, usual_travel)
  image = render(study, 14)
  expect marks_in(image)
    == List.filled_by(12, i => "{i + 1}. Site: removes {if i < 11 { 14 - i } else { 1 }}")
  expect image.contains("<title>Home: 100 of 100 unmet</title>")
  expect image.contains(">Chosen stops, in order<") and not image.contains("Best stops")
  expect render(study).contains(">Best stops, by rank<")
}

test "the map fits the chosen stops, and not the best that weren't chosen" {
  proposals = [site_at(45.0, 10), site_at(41.05, 10)]
  image = render(study_of([home_at(41.0, 100, 100.0)], [], proposals, usual_travel), 2)
  expect image.contains(`<circle cx="500" cy="710"`)
  expect image.contains(`<g transform="translate(500 110)"><title>Site: removes 10<`)
}

test "a plan with no stops marks none" {
  image = render(study_of([home_at(41.0, 100, 0.0)], [], [site_at(45.0, 10)], usual_travel), 1)
  expect marks_in(image) == [] and image.contains(">Chosen stops, in order<")
}

test "a row with no need and no real position doesn't shrink the map" {
  lake = Neighborhood { ..home_at(0.0, 0, 0.0), longitude: 0.0 }
  image =
    render(study_of([home_at(41.0, 100, 0.0), home_at(41.05, 25, 0.0), lake], [], [], usual_travel))
  expect image.contains(`<circle cx="500" cy="710"`) and image.contains(`<circle cx="500" cy="110"`)
}

test "the map has room for a stop that's beyond everything else" {
  image = render(study_of([home_at(41.0, 100, 100.0)], [], [site_at(41.05, 10)], usual_travel))
  expect image.contains(`<circle cx="500" cy="710"`)
  expect image.contains(`<g transform="translate(500 110)"><title>Site: rank 1`)
}

test "what isn't drawn makes no difference to the map" (seed: u64) {
  region = any_region(seed)
  elsewhere = any_region(seed +% 1)
  homes = elsewhere.homes.map(home => Neighborhood { ..home, need: 0 }) + region.homes
  proposals = region.stops + elsewhere.pantries
  study = study_of(homes, region.pantries, proposals, region.limits)
  drawn = study_of(
    homes.filter(home => home.need > 0),
    region.pantries,
    study.best_stops(10).map(score => proposals[score.stop]),
    region.limits,
  )
  expect render(study) == render(drawn)
}

test "a name can't break the image" {
  homes = [Neighborhood { ..home_at(41.0, 1, 0.0), name: "<script>&\u{1}" }]
  image = render(study_of(homes, [], [], usual_travel))
  expect image.contains("&lt;script&gt;&amp;")
  expect not image.contains("\u{1}")
}

test "every coordinate is a number" (seed: u64, count: u8) {
  region = any_region(seed)
  homes = region.homes.first_items(count)
  image = render(
    study_of(
      homes,
      region.pantries.first_items(count),
      region.stops.first_items(count),
      region.limits,
    )
  )
  expect not image.lower_ascii().contains("nan") and not image.lower_ascii().contains("inf")
}

fn plain_circles(study: Study, view: Projection) -> List<Html> {
  tallies = List.filled_by(study.neighborhoods.rows.size, i => study.tally(i))
  order = List
    .filled_by(tallies.size, i => i)
    .filter(i => tallies[i].need > 0)
    .sorted_by(i => -tallies[i].need)
  largest = marker_radius(order.size, 16.0, 150.0)
  order.map(i => {
    place = study.neighborhoods.rows[i]
    tally = tallies[i]
    at = view.pixel(place.latitude, place.longitude)
    radius = max(largest * (F64(tally.need) / F64(tallies[order[0]].need)).sqrt(), largest / 6.0)
    circle: Html = """
      <circle cx="{at.x}" cy="{at.y}" r="{radius.round_to(1)}" fill="{shade_of(tally).color}" stroke="#7b8794" stroke-width="{(largest / 32.0).round_to(2)}">{tooltip(study.neighborhoods.name(i), "{tally.unmet} of {tally.need} unmet")}</circle>

      """
    circle
  })
}

test "the circles are those of the plain version" (seed: u64, name: Name) {
  region = any_region(seed)
  homes = region.homes + [Neighborhood { ..home_at(41.0, 1, 0.0), name }]
  study = study_of(homes, region.pantries.first_items(5), [], region.limits)
  layout = Layout(study, [])
  expected: Html = "<svg>{plain_circles(study, layout.view)}</svg>"
  expect "<svg>{layout.circles(study, 0, layout.order.size).utf8_lossy()}</svg>" == expected.xml()
}
