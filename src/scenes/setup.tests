// What the tests in this folder share. Each runs the real main on a simulated machine.
import server/scenarios { CommandResult, read_file, run_command }
import ../main
import ../output { Output }

pub const homes_header = "name,latitude,longitude,need,car_percent\n"
pub const sites_header = "name,latitude,longitude,supply\n"
pub const walk_up_header = "name,latitude,longitude,supply,walk_up\n"

// Mill and Docks are at the door of Grace. Ridge is 5.6 km north, and Farms is beyond everything.
pub const usual_homes = """
  name,latitude,longitude,need,car_percent
  Mill,41.00,-83,100,0
  Docks,41.00,-83,300,50
  Ridge,41.05,-83,80,0
  Farms,42.00,-83,20,100
  """

pub const usual_pantries = """
  name,latitude,longitude,supply
  Grace,41.00,-83,200
  Depot,45.00,-83,70
  """

pub const usual_stops = """
  name,latitude,longitude,supply
  Grange,42.00,-83,60
  School,41.05,-83,60
  """

pub const elm = "{homes_header}Elm,41,-83,100,80\n"

// Starts a machine that has these as n.csv, p.csv and s.csv.
pub fn with_files(
  homes: Str = usual_homes,
  pantries: Str = usual_pantries,
  stops: Str = usual_stops,
  scene: fn(),
) {
  scenarios.run(
    main.main,
    autostart: false,
    files: [("n.csv", homes), ("p.csv", pantries), ("s.csv", stops)],
    scene,
  )
}

// Expects a run to succeed, and to print just this.
pub fn expect_output(arguments: Str, stdout: Str) {
  expect run_command(arguments) == CommandResult { stdout }
}

pub fn refusal(message: Str) -> CommandResult {
  CommandResult { exit_code: 2, stderr: "pantrymap: {message}\n" }
}

// The words of the line that starts with `name`.
pub fn printed_row(arguments: Str, name: Str) -> Text {
  output = run_command(arguments).stdout
  lines = output.lines()
  line = lines.first_where(each_line => each_line.starts_with(name)) else return "missing"
  line.words().list().join(" ")
}

pub fn saved_sheet(name: Str) -> Text? {
  text = try read_file("results/{name}")
  text.strip_prefix("\u{feff}")
}

// What each of the six files in this folder has, if it's there.
pub fn saved_files(folder: Str) -> List<Text?> {
  Output.all.map(saved => read_file("{folder}/{saved.file_name}"))
}
