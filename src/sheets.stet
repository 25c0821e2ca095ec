// The full results, as CSV for a spreadsheet, a piece at a time.
//
// The CSV library guards against formulas, but is too slow for millions of rows. So it only writes
// the rows whose names need that care, and the others are written here just as it would write them.
import csv
import parallel
import sorted/numbers
import ./buffer { Buffer }
import ./granting { GrantLister }
import ./names { Names }
import ./places { Home, Places, Site }
import ./plan { Chosen }
import ./stops { Score }
import ./study { Study }
import ./travel { Mode }
import ./vectors { lanes }

// Excel needs the byte-order mark to show accented names correctly.
pub const access_header = "\u{feff}name,latitude,longitude,need,allocated,unmet,unmet_without_car\n"
pub const allocations_header = "\u{feff}pantry,neighborhood,travel,parcels\n"

pub const ranking_header =
  "\u{feff}rank,name,latitude,longitude,supply,unmet_removed,severity_percent,walk_up\n"

pub const chosen_stops_header = "\u{feff}order,name,latitude,longitude,supply,unmet_removed,unmet_removed_without_car,still_unmet,walk_up\n"

pub const chosen_allocations_header =
  "\u{feff}order,stop,neighborhood,travel,parcels,unmet_removed\n"

// The library takes extra care over the start of a file, so this begins with a stand-in header.
fn by_library(write: fn(edit csv.Writer)) -> Text {
  var writer = csv.Writer.for_people(',', line_ending: :lf)
  writer.write_cell("header")
  writer.end_row()
  write(edit writer)
  text = writer.take_text()
  text.trim_prefix("header\n")
}

// Whether the library writes a name as it is, only puts it in quotes, or does more to its row.
pub type Quoting = bare | quoted | guarded

pub fn quotings(homes: Places<Home>) -> List<Quoting> {
  parallel.filled_by(homes.rows.size, i => {
    name = homes.names.bytes(i)

    // Excel takes a file that starts with ID for another format.
    if names.is_simple(name) and not name.starts_with("ID") {
      :bare
    } else {
      try_out(homes.name(i))
    }
  })
}

fn try_out(name: Str) -> Quoting {
  written = by_library((edit writer) => {
    writer.write_row([name, "1"])
    for cell in ["1", name, "1"] { writer.write_cell(cell) }
  })

  if written == "{name},1\n1,{name},1\n" { return :bare }
  if written == "\"{name}\",1\n1,\"{name}\",1\n" { :quoted } else { :guarded }
}

// A row for each of these neighborhoods.
pub fn access(study: Study, quoting: [Quoting], first: Size, end: Size) -> List<u8> {
  var out = Buffer((end - first) * 80)
  for i in first..end {
    (place, tally) = (study.neighborhoods.rows[i], study.tally(i))
    amounts = [tally.need, tally.received, tally.unmet, tally.unmet_without_car]
    if quoting[i] is :guarded {
      cells: List<Text> = [study.neighborhoods.name(i), "{place.latitude}", "{place.longitude}"]
      out.add(
        by_library((edit writer) => writer.write_row(cells + amounts.map(amount => "{amount}")))
      )
      continue
    }

    // A minus sign puts every cell of its row in quotes.
    has_sign = place.latitude < 0.0 or place.longitude < 0.0
    if has_sign or quoting[i] is :quoted { out.add("\"") }
    study.neighborhoods.names.write(i, edit out)
    if not has_sign and quoting[i] is :quoted { out.add("\"") }
    for degrees in [F64(place.latitude), F64(place.longitude)] {
      if has_sign { out.add("\",\"") } else { out.add(",") }
      out.add_float(degrees)
    }

    for amount in amounts {
      if has_sign { out.add("\",\"") } else { out.add(",") }
      out.add_int(amount)
    }

    if has_sign { out.add("\"\n") } else { out.add("\n") }
  }

  out.into_bytes()
}

// A row for each of these pantries and each group that gets parcels from it.
pub fn allocations(study: Study, quoting: [Quoting], first: Size, end: Size) -> List<u8> {
  var lister = GrantLister {}, rows = List<u64>(), starts: List<Size> = [0]
  for i in first..end {
    lister.list(study.demand, study.pantries.rows[i], study.outcomes[i])
    for grant in lister.grants {
      mode = study.demand.mode_of(grant.group / lanes)
      rows.push(pack(study.demand.neighborhoods[grant.group], mode, grant.parcels))
    }

    numbers.sort_u64s(edit rows[starts[i - first]..])
    starts.push(rows.size)
  }

  var out = Buffer(rows.size * 48)
  for i in first..end {
    own_rows = rows[starts[i - first]..starts[i - first + 1]]
    out = add_grants(
      [study.pantries.name(i)],
      own_rows,
      at => [parcels_in(own_rows[at])],
      study.neighborhoods.names,
      quoting,
      out,
    )
  }

  out.into_bytes()
}

// A row as one number, which sorts by neighborhood and then by mode.
inline fn pack(neighborhood: u32, mode: Mode, parcels: u32) -> u64 {
  (u64(neighborhood) << 32) | (u64(Int(mode)) << 31) | u64(parcels)
}

inline fn neighborhood_in(row: u64) -> Int { Int(row >> 32) }
inline fn mode_in(row: u64) -> Int { Int((row >> 31) & 1) }
inline fn parcels_in(row: u64) -> Int { Int(row & 0x7fff_ffff) }

const mode_cells = Mode.all.map(mode => buffer.Snippet(",{mode.name},"))

// Adds one site's rows. Each has `site_cells`, the group's neighborhood and mode, and its
// `amounts`.
simd fn add_grants<n>(
  site_cells: [Str],
  rows: [u64],
  amounts: fn(Int) -> [Int; n],
  homes: Names,
  quoting: [Quoting],
  take out: Buffer,
) -> Buffer {
  var start = "", is_site_guarded = false
  for cell in site_cells {
    match try_out(cell) {
      :bare => start.add("{cell},")
      :quoted => start.add("\"{cell}\",")
      :guarded => is_site_guarded = true
    }
  }

  row_start = buffer.Snippet(start)
  for at, row in rows {
    if rows.get(at + 32) is some(later) { homes.prefetch_offset(neighborhood_in(later)) }
    if rows.get(at + 16) is some(later) { homes.prefetch_name(neighborhood_in(later)) }
    i = neighborhood_in(row)
    if is_site_guarded or quoting[i] is :guarded {
      out.add(guarded_grant(site_cells, homes.text(i), Mode.all[mode_in(row)], amounts(at)))
      continue
    }

    out.add_snippet(row_start)
    if quoting[i] is :quoted { out.add("\"") }
    homes.write(i, edit out)
    if quoting[i] is :quoted { out.add("\"") }
    out.add_snippet(mode_cells[mode_in(row)])
    for k, amount in amounts(at) {
      if k > 0 { out.add(",") }
      out.add_int(amount)
    }

    out.add("\n")
  }

  out
}

fn guarded_grant(site_cells: [Str], neighborhood: Str, mode: Mode, amounts: [Int]) -> Text {
  by_library((edit writer) => {
    for cell in site_cells { writer.write_cell(cell) }
    for cell in [neighborhood, mode.name] { writer.write_cell(cell) }
    for amount in amounts { writer.write_cell("{amount}") }
  })
}

// A row for each of these places in the ranking.
pub fn ranking(study: Study, scores: [Score], first: Size, end: Size) -> List<u8> {
  stop_rows(study.proposals, first, end, i => {
    Score { stop, merit } = scores[i]
    (stop, ["{merit.score()}", "{merit.severity_percent}"])
  })
}

// A row for each of these places in the plan.
pub fn chosen_stops(study: Study, plan: [Chosen], first: Size, end: Size) -> List<u8> {
  stop_rows(study.proposals, first, end, i => {
    Chosen { stop, removed, removed_without_car, still_unmet, .. } = plan[i]
    (stop, ["{removed}", "{removed_without_car}", "{still_unmet}"])
  })
}

// Numbered rows that can be read back as stops or as pantries. `entry` gives the stop at a place in
// the list, and the figures that go between its supply and its walk_up.
fn stop_rows(
  proposals: Places<Site>,
  first: Size,
  end: Size,
  entry: fn(Int) -> (Size, List<Text>),
) -> List<u8> {
  text = by_library(
    (edit writer) => for i in first..end {
      (stop, figures) = entry(i)
      site = proposals.rows[stop]
      var cells: List<Text> = [
        "{i + 1}",
        proposals.name(stop),
        "{site.latitude}",
        "{site.longitude}",
        "{site.supply}",
      ]
      cells.append(figures)
      cells.push(if site.is_walk_up { "yes" } else { "no" })
      writer.write_row(cells)
    }
  )

  text.into_bytes()
}

// A row for each of these places in the plan and each group that gets parcels from its stop.
pub fn chosen_allocations(
  study: Study,
  plan: [Chosen],
  quoting: [Quoting],
  first: Size,
  end: Size,
) -> List<u8> {
  var out = Buffer(plan[first..end].sum(chosen => chosen.deliveries.size) * 48)
  for i in first..end {
    var rows = plan[i].deliveries.map(delivery => {
      mode = study.demand.mode_of(delivery.group / lanes)
      (pack(study.demand.neighborhoods[delivery.group], mode, delivery.parcels), delivery.removed)
    })

    rows.sort_by(row => row.0)
    order = "{i + 1}"
    out = add_grants(
      [order[..], study.proposals.name(plan[i].stop)],
      rows.map(row => row.0),
      at => [parcels_in(rows[at].0), Int(rows[at].1)],
      study.neighborhoods.names,
      quoting,
      out,
    )
  }

  out.into_bytes()
}
