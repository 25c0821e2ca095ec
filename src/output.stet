// Saves the four files. Each is made a piece at a time on all cores, so it's never all in memory.
import cores
import file_changes { Writer }
import io
import queue
import tasks
import ./map
import ./sheets
import ./stops { Score }
import ./study { Study }

pub table Output | file_name: Str {
  access         | "access.csv"
  allocations    | "allocations.csv"
  ranking        | "ranking.csv"
  map            | "map.svg"
}

// Few enough that a piece stays in a core's cache until it's written.
const usual_piece_rows = 4000

// Every file is written each time, so that none is left over from an earlier run. This also ranks
// the stops, while it waits for the disk to take the largest file, and returns the ranking.
pub fn save_all(study: Study, folder: Path, piece_rows: Size = usual_piece_rows) -> List<Score> {
  io.make_folders(folder)
  quoting = sheets.quotings(study.neighborhoods)
  save(folder, :access, (edit file) => {
    file.add(sheets.access_header)
    pieces = cut(study.neighborhoods.rows.size, piece_rows, _ => 1)
    write(edit file, pieces, (first, end) => sheets.access(study, quoting, first, end))
  })

  (ranking, layout) = save_allocations(
    study,
    quoting,
    folder,
    piece_rows,
    () => (study.rank_stops(), map.Layout(study)),
  )
  save(folder, :ranking, (edit file) => {
    file.add(sheets.ranking_header)
    pieces = cut(ranking.size, piece_rows / 4, _ => 1)
    write(edit file, pieces, (first, end) => sheets.ranking(study, ranking, first, end))
  })

  save(folder, :map, (edit file) => {
    (head, tail) = layout.frame(study, ranking)
    file.add(head)
    pieces = cut(layout.order.size, piece_rows / 2, _ => 1)
    write(edit file, pieces, (first, end) => layout.circles(study, first, end))
    file.add(tail)
  })

  ranking
}

// Runs `during_sync` once the rows have been written, which is signaled by closing a queue.
fn save_allocations<T: Copy + Owned>(
  study: Study,
  quoting: [sheets.Quoting],
  folder: Path,
  piece_rows: Size,
  during_sync: pure fn() -> T,
) -> T {
  pieces = cut(study.pantries.rows.size, piece_rows, i => study.pantries.rows[i].supply)
  (_, made) = queue.Queue<Bool>.new(1).with_handle(
    written => tasks.all(
      () => save(folder, :allocations, (edit file) => {
        file.add(sheets.allocations_header)
        write(edit file, pieces, (first, end) => sheets.allocations(study, quoting, first, end))
        queue.close(written)
      }),
      () => {
        _ = queue.pop(written)
        during_sync()
      },
    )
  )

  made
}

fn save(folder: Path, output: Output, fill: fn(edit Writer) fails io.Error) {
  file_changes.save_by_writer("{folder}/{output.file_name}", fill)
}

data Piece { first: Size, end: Size }

// Cuts `count` items into pieces of about `piece_rows`, where item `i` has at most `rows(i)`.
fn cut(count: Size, piece_rows: Size, rows: fn(Int) -> Int) -> List<Piece> {
  var pieces = List<Piece>(), first = 0, filled = 0
  for i in 0..count {
    filled += rows(i)
    if filled < piece_rows and i + 1 < count { continue }
    pieces.push(Piece { first, end: i + 1 })
    (first, filled) = (i + 1, 0)
  }

  pieces
}

fn write(edit file: Writer, pieces: [Piece], render: pure fn(Size, Size) -> List<u8>) {
  file = cores.fold(
    pieces,
    :in_order,
    file.take(),
    piece => render(piece.first, piece.end),
    (edit writer, take bytes) => writer.add(bytes),
  )
}
