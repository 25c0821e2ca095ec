// The command line, and the order of the program's work.
import big
import cli
import csv
import io
import system
import ./input { MissingColumn }
import ./output { Output }
import ./places { Places, Site }
import ./plan { Plan }
import ./study { Study }
import ./summary
import ./travel { Detour, Limit, Minutes, Speed, Travel }

// Any number beyond that of the proposals means all of them, even one that's too large for an Int.
type MostStops = big.Integer where it.sign() > 0, "must be at least 1"

// Measures how much pantry food each neighborhood can reach, and ranks proposed mobile stops.
data Options {
  neighborhoods: cli.File,  // a CSV file of name, latitude, longitude, need, car_percent
  pantries: cli.File,  // a CSV file of name, latitude, longitude, supply, and optionally walk_up
  // proposed mobile stops to rank, with the same columns as PANTRIES. walk_up is yes for a place
  // that serves only households without a car, and otherwise no or empty
  stops: cli.File?,
  choose: MostStops?,             // make a plan of up to N of those stops, to open together
  out: cli.File?,                 // a folder to save the map and the full results in
  walk_minutes: Minutes = 20.0,   // the travel limit for households without a car
  walk_speed: Speed = 4.5,        // their speed, in km/h
  drive_minutes: Minutes = 20.0,  // the travel limit for households with a car
  drive_speed: Speed = 40.0,      // their speed, in km/h
  detour: Detour = 1.3,           // a trip's length by street, over its length in a straight line
  top: Size = 10,                 // how many rows to print in each table
}

Options is cli.Cli {
  neighborhoods as "NEIGHBORHOODS",
  pantries as "PANTRIES",
  choose as "--choose N",
  out as "--out FOLDER"
}

fn Options.travel(self) -> Travel {
  Travel {
    walk: Limit { minutes: @walk_minutes, km_per_hour: @walk_speed },
    drive: Limit { minutes: @drive_minutes, km_per_hour: @drive_speed },
    detour: @detour,
  }
}

// An input that can't be read is one of these too, so any io.Error is about writing the results.
data BadInput { message: Text }

fn read_places<T: Plain>(
  file: cli.File,
  read_file: fn(
    Path,
  ) -> Places<T> fails io.Error | csv.ParseError | csv.RecordError | MissingColumn,
) -> Places<T> {
  read_file(file.path()) catch e {
    fail BadInput {
      message: if e is io.Error(error) { "{error.unquoted()}" } else { "{file.text()}: {e}" },
    }
  }
}

fn would_overwrite(folder: Path, file: cli.File) -> Bool {
  Output.all.any(saved => io.is_same_file("{folder}/{saved.file_name}", file.path()))
}

fn refuse_to_overwrite(options: Options) {
  folder = options.out else return
  inputs: List<cli.File?> = [options.neighborhoods, options.pantries, options.stops]
  for given in inputs {
    if given is some(file) and would_overwrite(folder.path(), file) {
      fail BadInput { message: "{file.text()}: the results would overwrite this input" }
    }
  }
}

fn make_plan(study: Study, options: Options) -> Plan? {
  (most, proposals) = (try options.choose, study.proposals.rows.size)
  plan.choose(
    study,
    min(most.to_int() else proposals, proposals),
    keeps_deliveries: options.out is not none,
  )
}

fn run(options: Options) {
  neighborhoods = read_places(options.neighborhoods, input.read_homes)
  pantries = read_places(options.pantries, input.read_sites)
  proposals = if options.stops is some(file) {
    read_places(file, input.read_sites)
  } else {
    Places<Site>()
  }

  study = Study(
    neighborhoods,
    pantries,
    proposals,
    options.travel(),
    keeps_winners: options.out is not none,
  )
  chosen = make_plan(study, options)
  refuse_to_overwrite(options)

  // A summary alone needs only the start of the ranking, which is much quicker to find.
  ranking = if options.out is none { study.best_stops(options.top) } else { study.rank_stops() }
  if options.out is some(folder) { output.save_all(study, ranking, chosen, folder.path()) }
  report = summary.render(study, ranking, chosen, options.top)
  io.with_stdout(add => add(report))
}

fn report_error(exit_code: u8, message: Str) -> u8 {
  io.report(exit_code, "pantrymap: {system.unquoted_line(message)}")
}

// The library keeps the last of a repeated option. It can refuse repeats, but only of every option,
// and if `stops` were a list, its help would say that it can be repeated.
fn read_options() -> Options {
  options = cli.read<Options>("pantrymap")
  arguments = Env.args()
  operands_start = arguments.find_where(argument => argument == "--") else arguments.size
  if arguments[..operands_start].count(argument => argument.cut('=').0 == "--stops") > 1 {
    fail cli.invalid("pantrymap", "--stops can only be given once")
  }

  if options.choose is not none and options.stops is none {
    fail cli.invalid("pantrymap", "--choose needs --stops")
  }

  options
}

fn main() -> u8 {
  options = read_options() catch e { return cli.report(e) }
  run(options) catch failure {
    return match failure {
      BadInput(bad) => report_error(2, bad.message)
      io.Error(error) => report_error(3, "{error.unquoted()}")
    }
  }

  0
}
