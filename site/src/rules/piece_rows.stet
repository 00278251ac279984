// Turns the rows that the registrar types into numbered pieces.
import unicode
import ./itemising { Piece, max_pieces, min_pieces }
import ./ledger { Serial, max_serial }

// A row with a serial is one piece that's already saved. Any other stands for `count` new ones.
pub data PieceRow {
  serial: Serial? = none,
  name: Text = "",
  count: Text = "1",
  material: Text = "",
  size: Text = "",
}

pub fn row_of(piece: Piece) -> PieceRow {
  PieceRow { serial: piece.serial, name: piece.name, material: piece.material, size: piece.size }
}

// Rows are counted from 1.
pub type Refusal = blank_name(Int) | bad_count(Int) | too_few | too_many | no_numbers_left

pub table explain(refusal: Refusal) -> Text {
  :blank_name(row) => "Row {row} needs a name."
  :bad_count(row)  => "The count in row {row} has to be a whole number above 0."
  :too_few         => "A set needs at least {min_pieces} pieces."
  :too_many        => "A set can have at most {max_pieces} pieces."
  :no_numbers_left => "This entry has too few numbers left for these pieces."
}

// The first and last serial of each row, with new pieces numbered above `highest`. They stop at a
// row whose count is refused, since the rest depend on it.
pub fn spans_of(rows: [PieceRow], highest: Serial) -> List<(Int, Int)> {
  var spans = List<(Int, Int)>(), last: Int = highest
  for i, row in rows {
    if row.serial is some(serial) {
      spans.push((serial, serial))
      continue
    }

    count = count_in(row, i + 1) catch _ { break }
    spans.push((last + 1, last + count))
    last += count
  }

  spans
}

pub fn pieces_of(rows: [PieceRow], highest: Serial) -> List<Piece> fails Refusal {
  claim if succeeds { 2 <= result.size <= 500 }

  var pieces = List<Piece>(), last: Serial = highest
  for i, row in rows {
    (name, material, size) = (unicode.trim(row.name), row.material.trim(), row.size.trim())
    if name.is_empty() { fail Refusal.blank_name(i + 1) }
    if row.serial is some(serial) {
      pieces.push(Piece { serial, name, material, size })
      continue
    }

    for _ in 0..count_in(row, i + 1) {
      if last == max_serial { fail Refusal.no_numbers_left }
      last += 1
      pieces.push(Piece { serial: last, name, material, size })
    }
  }

  if pieces.size < min_pieces { fail Refusal.too_few }
  if pieces.size > max_pieces { fail Refusal.too_many }
  pieces
}

fn count_in(row: PieceRow, place: Int) -> Int fails Refusal {
  written = unicode.trim(row.count)
  if not written.bytes.all(byte => byte.is_digit()) or written.bytes.all(byte => byte == '0') {
    fail Refusal.bad_count(place)
  }

  if written.to_int() is some(count) and count <= max_pieces {
    count
  } else {
    fail Refusal.too_many
  }
}
