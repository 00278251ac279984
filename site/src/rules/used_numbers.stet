// Finds the temporary numbers that someone has used before. It looks in every cell of every list,
// even on a line that can't be read, since skipping a number costs nothing.
import ./ledger { Serial, max_serial }
import ./notation
import ./number
import ./sheet
import ./survey { Lists }

pub fn highest_in(lists: Lists) -> Serial {
  var highest: Serial = 0
  for text in [lists.register, lists.inventory, lists.renumberings] {
    for cell in sheet.all_cells(text) {
      for serial in serials_in(cell.lower_ascii()) {
        // A larger one can't be issued, so it needn't be avoided.
        highest = max(highest, Serial.of(serial) else 0)
      }
    }
  }

  highest
}

const separators = ascii_set(" ./:-")
const digits = ascii_set("0123456789?_")

fn serials_in(cell: Str) -> List<Int> {
  var serials = List<Int>()
  for at, byte in cell.bytes {
    if byte != 't' or (at > 0 and cell[at - 1] is 'a'..='z') { continue }
    start = cell.bytes.skip(at + 1, separators)
    written = cell[start..cell.bytes.skip(start, digits)]

    // A damaged T.1? could have been as high as T.19.
    serials.push(written.replace("?", "9").replace("_", "9").to_int() else continue)
    serials += range_from(cell[at..])
  }

  serials
}

const range_characters = ascii_set("0123456789 .,-to")

// The serials in a range or a list that starts the text, such as "t.1-40, 44 (lost)".
fn range_from(text: Str) -> List<Int> {
  plain = number.tidy(text)
  written = plain[..plain.bytes.skip(0, range_characters)].trim_end_chars(ascii_set(" .,-to"))
  numbers = notation.expand(written) catch _ {
    // A range that's too long to expand still has an end.
    return written.split_in(separators).filter_map(part => part.to_int())
  }

  numbers.filter_map(each => each.segments.get(1)?.to_int())
}
