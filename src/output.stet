// Saves the six files. Each is made a piece at a time on all cores, so it's never all in memory.
import cores
import file_changes { Writer }
import io
import ./map
import ./plan { Chosen, Plan }
import ./sheets { Quoting }
import ./stops { Score }
import ./study { Study }

pub table Output     | file_name: Str {
  access             | "access.csv"
  allocations        | "allocations.csv"
  ranking            | "ranking.csv"
  chosen_stops       | "chosen_stops.csv"
  chosen_allocations | "chosen_allocations.csv"
  map                | "map.svg"
}

// Few enough that a piece stays in a core's cache until it's written.
const usual_piece_rows = 4000

// `ranking` has every stop, and a plan has to have kept its deliveries. Only a test sets
// `piece_rows`.
pub fn save_all(
  study: Study,
  ranking: [Score],
  plan: Plan?,
  folder: Path,
  piece_rows: Size = usual_piece_rows,
) {
  results = Results {
    study,
    ranking,
    chosen: if plan is some(stops) { stops } else { [] },
    quoting: sheets.quotings(study.neighborhoods),
    layout: map.Layout(study, ranking, plan),
  }

  replace_files(folder, (edit files) => {
    for output in Output.all { results.write(output, piece_rows, edit files[Int(output)]) }
  })
}

// All that the files are made from.
data Results {
  study: read Study,
  ranking: [Score],
  chosen: [Chosen],
  quoting: List<Quoting>,
  layout: map.Layout,
}

fn Results.write(self, output: Output, piece_rows: Size, edit file: Writer) {
  (head, tail) = @frame(output)
  file.add(head)
  file = cores.fold(
    @pieces(output, piece_rows),
    :in_order,
    file.take(),
    piece => @render(output, piece),
    (edit writer, take bytes) => writer.add(bytes),
  )

  file.add(tail)
}

// What a file has before its pieces, and after them.
fn Results.frame(self, output: Output) -> (Text, Text) {
  match output {
    :access => (sheets.access_header, "")
    :allocations => (sheets.allocations_header, "")
    :ranking => (sheets.ranking_header, "")
    :chosen_stops => (sheets.chosen_stops_header, "")
    :chosen_allocations => (sheets.chosen_allocations_header, "")
    :map => @layout.frame(@study)
  }
}

// Rows that are longer or slower to make go in smaller pieces.
fn Results.pieces(self, output: Output, piece_rows: Size) -> List<Piece> {
  pantries = @study.pantries.rows
  match output {
    :access => cut(@study.neighborhoods.rows.size, piece_rows, _ => 1)
    :allocations => cut(pantries.size, piece_rows, i => pantries[i].supply)
    :ranking => cut(@ranking.size, piece_rows / 4, _ => 1)
    :chosen_stops => cut(@chosen.size, piece_rows / 4, _ => 1)
    :chosen_allocations => cut(@chosen.size, piece_rows, i => @chosen[i].deliveries.size)
    :map => cut(@layout.order.size, piece_rows / 2, _ => 1)
  }
}

fn Results.render(self, output: Output, piece: Piece) -> List<u8> {
  Piece { first, end } = piece
  match output {
    :access => sheets.access(@study, @quoting, first, end)
    :allocations => sheets.allocations(@study, @quoting, first, end)
    :ranking => sheets.ranking(@study, @ranking, first, end)
    :chosen_stops => sheets.chosen_stops(@study, @chosen, first, end)
    :chosen_allocations => sheets.chosen_allocations(@study, @chosen, @quoting, first, end)
    :map => @layout.circles(@study, first, end)
  }
}

// Passes `fill` a writer for each Output, in order. The folder never has files from two runs: the
// old ones stay until all of the new ones are on the disk, and are gone before the first takes its
// name.
fn replace_files(folder: Path, fill: fn(edit [Writer]) fails io.Error) {
  io.make_folders(folder)
  _lock = io.lock("{folder}/")
  var files = List<Writer>()
  save_rest(folder, edit files, fill)
}

// Starts to save each Output that isn't yet in `files`, one inside another.
fn save_rest(folder: Path, edit files: List<Writer>, fill: fn(edit [Writer]) fails io.Error) {
  if Output.all.get(files.size) is some(next) {
    file_changes.save_by_writer("{folder}/{next.file_name}", (edit file) => {
      files.push(file.take())
      save_rest(folder, edit files, fill)
      file = files.pop() else panic("the writer was just added")
    })

    return
  }

  fill(edit files)
  for edit file in files { file.sync() }

  for output in Output.all { io.remove("{folder}/{output.file_name}", durable: false) }

  io.sync(folder)
}

data Piece { first: Size, end: Size }

// Cuts `count` items into pieces of about `piece_rows`, where item `i` has at most `rows(i)`.
fn cut(count: Size, piece_rows: Size, rows: fn(Int) -> Int) -> List<Piece> {
  var pieces = List<Piece>(), first = 0, filled = 0
  for i in 0..count {
    filled += rows(i)
    if filled < piece_rows and i + 1 < count { continue }
    pieces.push(Piece { first, end: i + 1 })
    (first, filled) = (i + 1, 0)
  }

  pieces
}
