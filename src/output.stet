// Saves the six files. Each is made a piece at a time on all cores, so it's never all in memory.
import cores
import file_changes { Writer }
import io
import tasks
import ./map
import ./plan { Chosen, Plan }
import ./sheets
import ./stops { Score }
import ./study { Study }

pub table Output     | file_name: Str {
  access             | "access.csv"
  allocations        | "allocations.csv"
  ranking            | "ranking.csv"
  chosen_stops       | "chosen_stops.csv"
  chosen_allocations | "chosen_allocations.csv"
  map                | "map.svg"
}

// Few enough that a piece stays in a core's cache until it's written.
const usual_piece_rows = 4000

// This also ranks the stops, while it waits for the disk to take the largest file, and returns the
// ranking. A plan has to have kept its deliveries.
pub fn save_all(
  study: Study,
  plan: Plan?,
  folder: Path,
  piece_rows: Size = usual_piece_rows,
) -> List<Score> {
  var scores = List<Score>()
  replace_files(folder, (edit files) => {
    quoting = sheets.quotings(study.neighborhoods)
    edit access_file = files[Int(Output.access)]
    access_file.add(sheets.access_header)
    write(
      edit access_file,
      cut(study.neighborhoods.rows.size, piece_rows, _ => 1),
      (first, end) => sheets.access(study, quoting, first, end),
    )

    edit grants_file = files[Int(Output.allocations)]
    grants_file.add(sheets.allocations_header)
    write(
      edit grants_file,
      cut(study.pantries.rows.size, piece_rows, i => study.pantries.rows[i].supply),
      (first, end) => sheets.allocations(study, quoting, first, end),
    )

    grants_file.flush()
    (_, (ranking, layout)) =
      tasks.all(() => grants_file.sync(), () => rank_and_lay_out(study, plan))

    edit ranking_file = files[Int(Output.ranking)]
    ranking_file.add(sheets.ranking_header)
    write(
      edit ranking_file,
      cut(ranking.size, piece_rows / 4, _ => 1),
      (first, end) => sheets.ranking(study, ranking, first, end),
    )

    chosen: [Chosen] = if plan is some(stops) { stops } else { [] }
    edit stops_file = files[Int(Output.chosen_stops)]
    stops_file.add(sheets.chosen_stops_header)
    write(
      edit stops_file,
      cut(chosen.size, piece_rows / 4, _ => 1),
      (first, end) => sheets.chosen_stops(study, chosen, first, end),
    )

    edit deliveries_file = files[Int(Output.chosen_allocations)]
    deliveries_file.add(sheets.chosen_allocations_header)
    write(
      edit deliveries_file,
      cut(chosen.size, piece_rows, i => chosen[i].deliveries.size),
      (first, end) => sheets.chosen_allocations(study, chosen, quoting, first, end),
    )

    (head, tail) = layout.frame(study)
    edit map_file = files[Int(Output.map)]
    map_file.add(head)
    write(
      edit map_file,
      cut(layout.order.size, piece_rows / 2, _ => 1),
      (first, end) => layout.circles(study, first, end),
    )

    map_file.add(tail)
    scores = ranking
  })

  scores
}

fn rank_and_lay_out(study: Study, plan: Plan?) -> (List<Score>, map.Layout) {
  ranking = study.rank_stops()
  (ranking, map.Layout(study, ranking, plan))
}

// Passes `fill` a writer for each Output, in order. The folder never has files from two runs: the
// old ones stay until all of the new ones are on the disk, and are gone before the first takes its
// name.
fn replace_files(folder: Path, fill: fn(edit [Writer]) fails io.Error) {
  io.make_folders(folder)
  _lock = io.lock("{folder}/")
  var files = List<Writer>()
  save_rest(folder, edit files, fill)
}

// Starts to save each Output that isn't yet in `files`, one inside another.
fn save_rest(folder: Path, edit files: List<Writer>, fill: fn(edit [Writer]) fails io.Error) {
  if Output.all.get(files.size) is some(next) {
    file_changes.save_by_writer("{folder}/{next.file_name}", (edit file) => {
      files.push(file.take())
      save_rest(folder, edit files, fill)
      file = files.pop() else panic("the writer was just added")
    })

    return
  }

  fill(edit files)
  for edit file in files { file.sync() }

  for output in Output.all { io.remove("{folder}/{output.file_name}", durable: false) }

  io.sync(folder)
}

data Piece { first: Size, end: Size }

// Cuts `count` items into pieces of about `piece_rows`, where item `i` has at most `rows(i)`.
fn cut(count: Size, piece_rows: Size, rows: fn(Int) -> Int) -> List<Piece> {
  var pieces = List<Piece>(), first = 0, filled = 0
  for i in 0..count {
    filled += rows(i)
    if filled < piece_rows and i + 1 < count { continue }
    pieces.push(Piece { first, end: i + 1 })
    (first, filled) = (i + 1, 0)
  }

  pieces
}

fn write(edit file: Writer, pieces: [Piece], render: pure fn(Size, Size) -> List<u8>) {
  file = cores.fold(
    pieces,
    :in_order,
    file.take(),
    piece => render(piece.first, piece.end),
    (edit writer, take bytes) => writer.add(bytes),
  )
}
