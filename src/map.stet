// Draws the shortfalls, the pantries and the best or the chosen stops as an SVG image.
import markup
import parallel
import ./access { Tally }
import ./buffer { Buffer, Snippet }
import ./index_sort
import ./names
import ./places { Home }
import ./plan { Plan }
import ./projection { Extent, Pixel, Projection }
import ./stops { Score }
import ./study { Study }

const width = 1000.0
const height = 840.0
const margin = 50.0
const map_top = 110.0
const map_height = 600.0
const legend_top = 770.0
const stops_shown = 10
const ink = "#1f2933"

// How much of a neighborhood's need is unmet. The reds also differ in lightness, for readers who
// are color-blind.
table Shade | label: Str  | color: Str {
  met       | "None"      | "#cfe3ee"
  low       | "Up to 25%" | "#fee8a8"
  moderate  | "Up to 50%" | "#fdb45c"
  high      | "Up to 75%" | "#e8603c"
  severe    | "Over 75%"  | "#9c1127"
}

fn shade_of(tally: Tally) -> Shade {
  if tally.unmet == 0 { :met } else { Shade.all[(4 * tally.unmet).ceil_div(tally.need)] }
}

// A stop that's drawn, and what hovering says after its name.
data Mark { stop: Size, detail: Text }

// Without a plan only the best are shown, since thousands of proposals would bury the shortfalls.
fn marks_of(ranking: [Score], plan: Plan?) -> List<Mark> {
  if plan is some(stops) {
    return stops.map(chosen => Mark { stop: chosen.stop, detail: "removes {chosen.removed}" })
  }

  List.filled_by(min(ranking.size, stops_shown), i => Mark {
    stop: ranking[i].stop,
    detail: "rank {i + 1}, removes {ranking[i].merit.score()}",
  })
}

// A circle's area is in proportion to its need. Small ones are drawn last, so that they show.
// `order` has the neighborhoods that get a circle, and `largest` is the radius of the first.
pub type Layout {
  view: Projection,
  pub readonly order: List<Int>,
  largest: F64,
  marks: List<Mark>,
  marks_label: Text,
}

pub fn Layout.new(study: Study, ranking: [Score], plan: Plan? = none) -> Layout {
  marks = marks_of(ranking, plan)
  marks_label = if plan is none { "Best stops, by rank" } else { "Chosen stops, in order" }
  (view, order) =
    parallel.both_complete(() => fit(study, marks), () => by_need(study.neighborhoods.rows))
  largest = marker_radius(order.size, 16.0, 150.0)
  Layout { view, order, largest, marks, marks_label }
}

// Only what's drawn has to fit.
fn fit(study: Study, marks: [Mark]) -> Projection {
  var extent = Extent()
  for place in study.neighborhoods.rows {
    if place.need() > 0 { extent.include(place.latitude, place.longitude) }
  }

  for place in study.pantries.rows { extent.include(place.latitude, place.longitude) }
  for mark in marks {
    stop = study.proposals.rows[mark.stop]
    extent.include(stop.latitude, stop.longitude)
  }

  center = Pixel { x: width / 2.0, y: map_top + map_height / 2.0 }
  extent.fit(center, width - 2.0 * margin, map_height)
}

fn by_need(homes: [Home]) -> List<Int> {
  var order = index_sort.sort(homes.size, i => (1 << 33) - homes[i].need())
  order.truncate(order.partition_point(i => homes[i].need() > 0))
  order
}

// The image before the circles, and after them.
pub fn Layout.frame(self, study: Study) -> (Text, Text) {
  view = @view
  total = study.access.total
  image: Html = """
    <svg xmlns="http://www.w3.org/2000/svg" width="{width}" height="{height}"
      viewBox="0 0 {width} {height}" font-family="sans-serif" font-size="13" fill="{ink}">
    <rect width="{width}" height="{height}" fill="#fbfaf7"/>
    <text x="30" y="44" font-size="24" font-weight="bold">Where pantry food falls short</text>
    <text x="30" y="70" font-size="15">{total.unmet.with_commas()} of the {total.need.with_commas()} parcels needed each week are out of reach.</text>
    <circle/>{pantries(study, view)}{marked_stops(study, @marks, view)}{scale_bar(view)}
    {legend(@marks_label)}
    </svg>

    """
  text = image.xml()
  (before, some(after)) = text.cut_text("<circle/>") else panic("the circles have a placeholder")
  (before, after)
}

// Markers shrink as they multiply, so that a large region doesn't become one blot.
fn marker_radius(count: Size, largest: F64, uncrowded_count: F64) -> F64 {
  (largest * (uncrowded_count / F64(count)).sqrt()).clamp(1.5, largest).round_to(1)
}

// The circles for this part of `order`. There are too many to build each as Html.
pub fn Layout.circles(self, study: Study, first: Size, end: Size) -> List<u8> {
  homes = study.neighborhoods
  most_need = F64(homes.rows[@order[0]].need())
  outline = "\" stroke=\"#7b8794\" stroke-width=\"{(@largest / 32.0).round_to(2)}\">"
  styles = Shade.all.map(shade => Snippet("\" fill=\"{shade.color}{outline}"))

  // Fetching everything first lets the processor wait for many places in memory at once.
  fetched = @order[first..end].map(i => {
    homes.names.prefetch_name(i)
    (i, homes.rows[i], study.tally(i))
  })

  var out = Buffer(fetched.size * 160)
  for (i, place, tally) in fetched {
    at = @view.pixel(place.latitude, place.longitude)
    radius = max(@largest * (F64(tally.need) / most_need).sqrt(), @largest / 6.0)
    out.add(`<circle cx="`)
    out.add_float(at.x)
    out.add(`" cy="`)
    out.add_float(at.y)
    out.add(`" r="`)
    out.add_float(radius.round_to(1))
    out.add_snippet(styles[Int(shade_of(tally))])
    out.add("<title>")
    if names.is_simple(homes.names.bytes(i)) {
      homes.names.write(i, edit out)
    } else {
      out.add(escaped(homes.name(i)))
    }

    out.add(": ")
    out.add_int(tally.unmet)
    out.add(" of ")
    out.add_int(tally.need)
    out.add(" unmet</title></circle>\n")
  }

  out.into_bytes()
}

fn escaped(name: Str) -> Text {
  html: Html = "{name}"
  html.xml()
}

fn pantries(study: Study, view: Projection) -> List<Html> {
  radius = marker_radius(study.pantries.rows.size, 6.0, 50.0)
  List.filled_by(study.pantries.rows.size, i => {
    pantry = study.pantries.rows[i]
    at = view.pixel(pantry.latitude, pantry.longitude)
    square(at, radius, tooltip(study.pantries.name(i), "supplies {pantry.supply}"))
  })
}

fn marked_stops(study: Study, marks: [Mark], view: Projection) -> List<Html> {
  var markers = List<Html>()
  for i, mark in reverse marks {
    stop = study.proposals.rows[mark.stop]
    at = view.pixel(stop.latitude, stop.longitude)
    markers.push(diamond(at, i + 1, tooltip(study.proposals.name(mark.stop), mark.detail)))
  }

  markers
}

fn tooltip(name: Str, detail: Str) -> Html { "<title>{name}: {detail}</title>" }

fn square(at: Pixel, radius: F64, title: Html) -> Html {
  """
    <path transform="translate({at.x} {at.y})" d="M{-radius} {-radius}H{radius}V{radius}H{-radius}Z"
      fill="{ink}" stroke="white" stroke-width="{radius / 4.0}">{title}</path>

    """
}

// It grows to hold a number of more than two digits.
fn diamond(at: Pixel, number: Int, title: Html) -> Html {
  radius = 6 + 4 * max("{number}".size, 2)
  """
    <g transform="translate({at.x} {at.y})">{title}
      <path d="M0 {-radius}L{radius} 0L0 {radius}L{-radius} 0Z" fill="#1560bd" stroke="white" stroke-width="2"/>
      <text y="4" text-anchor="middle" font-size="12" font-weight="bold" fill="white">{number}</text>
    </g>

    """
}

fn scale_bar(view: Projection) -> Html {
  km = view.round_distance(160.0)
  left = (width - 30.0 - km * view.pixels_per_km).round_to(1)
  """
    <path d="M{left} 60V66H{width - 30.0}V60" fill="none" stroke="{ink}"/>
    <text x="{width - 30.0}" y="52" text-anchor="end">{km} km</text>
    """
}

fn legend(marks_label: Str) -> Html {
  var shades = List<Html>()
  for i, shade in Shade.all {
    shades.push("""
      <circle cx="{38 + i * 110}" cy="26" r="8" fill="{shade.color}" stroke="#7b8794" stroke-width="0.5"/>
      <text x="{52 + i * 110}" y="31">{shade.label}</text>

      """)
  }

  """
    <g transform="translate(0 {legend_top})">
    <text x="30" font-weight="bold">Share of need that is unmet. Larger circles have more need.</text>
    {shades}
    {square(Pixel { x: 680.0, y: 26.0 }, 6.0, "")}<text x="694" y="31">Pantry</text>
    {diamond(Pixel { x: 790.0, y: 26.0 }, 1, "")}<text x="810" y="31">{marks_label}</text>
    </g>
    """
}
