// Saves the four files. Each is made a piece at a time on all cores, so it's never all in memory.
import cores
import file_changes
import io
import ./map
import ./sheets
import ./study { Study }

pub table Output | file_name: Str {
  access         | "access.csv"
  allocations    | "allocations.csv"
  ranking        | "ranking.csv"
  map            | "map.svg"
}

// Few enough that a piece stays in a core's cache until it's written.
const usual_piece_rows = 4000

// Every file is written each time, so that none is left over from an earlier run.
pub fn save_all(study: Study, folder: Path, piece_rows: Size = usual_piece_rows) {
  io.make_folders(folder)
  quoting = sheets.quotings(study.neighborhoods)
  for output in Output.all {
    path: Path = "{folder}/{output.file_name}"
    match output {
      :access => {
        pieces = cut(study.neighborhoods.rows.size, piece_rows, _ => 1)
        save(
          path,
          sheets.access_header,
          pieces,
          (first, end) => sheets.access(study, quoting, first, end),
        )
      }
      :allocations => {
        pieces = cut(study.pantries.rows.size, piece_rows, i => study.pantries.rows[i].supply)
        save(
          path,
          sheets.allocations_header,
          pieces,
          (first, end) => sheets.allocations(study, quoting, first, end),
        )
      }
      :ranking => {
        pieces = cut(study.ranking.size, piece_rows / 4, _ => 1)
        save(path, sheets.ranking_header, pieces, (first, end) => sheets.ranking(study, first, end))
      }
      :map => {
        layout = map.Layout(study)
        (head, tail) = layout.frame(study)
        pieces = cut(layout.order.size, piece_rows / 2, _ => 1)
        save(path, head, pieces, (first, end) => layout.circles(study, first, end), tail)
      }
    }
  }
}

data Piece { first: Size, end: Size }

// Cuts `count` items into pieces of about `piece_rows`, where item `i` has at most `rows(i)`.
fn cut(count: Size, piece_rows: Size, rows: fn(Int) -> Int) -> List<Piece> {
  var pieces = List<Piece>(), first = 0, filled = 0
  for i in 0..count {
    filled += rows(i)
    if filled < piece_rows and i + 1 < count { continue }
    pieces.push(Piece { first, end: i + 1 })
    (first, filled) = (i + 1, 0)
  }

  pieces
}

fn save(
  path: Path,
  head: Str,
  pieces: [Piece],
  render: pure fn(Size, Size) -> List<u8>,
  tail: Str = "",
) {
  file_changes.save_by_writer(path, (edit file) => {
    file.add(head)
    file = cores.fold(
      pieces,
      :in_order,
      file.take(),
      piece => render(piece.first, piece.end),
      (edit writer, take bytes) => writer.add(bytes),
    )

    file.add(tail)
  })
}
