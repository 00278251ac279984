// Finds the temporary numbers that someone has used before. It asks each list's reader, and also
// looks in every cell, even on a line that can't be read, since skipping a number costs nothing.
import ./inventory
import ./label { Label }
import ./ledger { Serial, max_serial }
import ./notation
import ./number { Number }
import ./register
import ./renumbering { Change }
import ./sheet
import ./survey { Lists }

pub fn highest_in(lists: Lists) -> Serial {
  claim has_none_above(lists, result)

  entries = register.read(lists.register).entries
  changes = renumbering.read(lists.renumberings).changes
  var highest: Serial = highest_mentioned_in(lists)
  for at, entry in entries {
    invariant every i in 0..at { not is_above(entries[i].number, highest) }

    raise(edit highest, serial_of(entry.number))
  }

  spec after_register = highest
  for at, change in changes {
    invariant highest >= after_register and every i in 0..at { is_covered(changes[i], highest) }

    raise(edit highest, serial_of(change.from))
    if change.to is some(to) { raise(edit highest, serial_of(to)) }
  }

  highest
}

// No entry of the register, and no number on either side of a renumbering, is a later T number.
pub spec fn has_none_above(lists: Lists, highest: Int) -> Bool {
  in_register = every entry in register.read(lists.register).entries {
    not is_above(entry.number, highest)
  }

  in_register
    and every change in renumbering.read(lists.renumberings).changes { is_covered(change, highest) }
}

spec fn is_covered(change: Change, highest: Int) -> Bool {
  not is_above(change.from, highest) and not (change.to is some(to) and is_above(to, highest))
}

// T.7a and T.7.2 use up T.7 too.
spec fn is_above(listed: Number, highest: Int) -> Bool {
  listed.segments.size >= 2
    and listed.segments[0] == "t"
    and listed.segments[1].to_int() is some(serial)
    and highest < serial <= max_serial
}

fn serial_of(listed: Number) -> Int? {
  if listed.segments.first() == "t" { listed.segments.get(1)?.to_int() } else { none }
}

// A number that's too large to be issued needn't be avoided.
fn raise(edit highest: Serial, serial: Int?) {
  highest = max(highest, Serial.of(serial else 0) else 0)
}

fn highest_mentioned_in(lists: Lists) -> Serial {
  var highest: Serial = 0
  renumbered = renumbering.written_numbers(lists.renumberings)
  for written in inventory.written_labels(lists.inventory) + renumbered {
    if not written.lower_ascii().has('t') { continue }
    for tag in [written] + tags_in(written) {
      for serial in Label(tag).highest_after('t') { raise(edit highest, serial) }
    }
  }

  for serial in renumbered.flat_map(cell => worded_in(cell)) { raise(edit highest, serial) }

  for text in [lists.register, lists.inventory, lists.renumberings] {
    for cell in sheet.all_cells(text) {
      for serial in serials_in(cell.lower_ascii()) { raise(edit highest, serial) }
    }
  }

  highest
}

const tag_characters = ascii_set("0123456789?_* ./:()-")

// Each stretch that could be a tag by itself. It begins with a T, or with brackets that may have
// one.
fn tags_in(written: Str) -> List<Text> {
  text = number.tidy(written).replace("…", "*")
  var tags = List<Text>()
  for at, byte in text.bytes {
    before = text.get(at - 1) else ' '
    may_begin = byte == 't' or (byte == '[' and not before.is_digit())
    if not may_begin or before is 'a'..='z' { continue }
    var end = if byte == 't' { text.bytes.skip(at + 1, tag_characters) } else { at }
    while text.get(end) == '[' and text[end..].find(']') is some(closing) {
      end = text.bytes.skip(end + closing + 1, tag_characters)
    }

    tags.push(text[at..end])
  }

  tags
}

const letters_and_digits = ascii_set_where(c => c is 'a'..='z' | '0'..='9')

// No list has every word that could come before a T number's digits, as in "T.1 until 40". So in a
// cell that's meant for numbers, all after any word count, up to a year or another prefix.
fn worded_in(cell: Str) -> List<Int> {
  plain =
    cell.lower_ascii().bytes.map(byte => if letters_and_digits.has(byte) { byte } else { ' ' })
  segments = number.segments_of(plain.utf8_lossy()) else panic("only letters and digits are left")
  var serials = List<Int>(), is_after_t = false, is_after_word = false
  for i, segment in segments {
    is_prefix = number.is_part_letter(segment) and number.is_digits(segments.get(i + 1) else "")
    if segment == "t" or is_prefix or number.is_year(segment.to_int()) {
      (is_after_t, is_after_word) = (segment == "t", false)
    } else if segment.to_int() is some(serial) {
      if is_after_t and is_after_word { serials.push(serial) }
    } else if not number.is_part_letter(segment) {
      is_after_word = true
    }
  }

  serials
}

const separators = ascii_set(" ./:()-")
const digits = ascii_set("0123456789?_")

fn serials_in(cell: Str) -> List<Int> {
  var serials = List<Int>()
  for at, byte in cell.bytes {
    is_in_word = cell.get(at - 1) is some('a'..='z') or cell.get(at + 1) is some('a'..='z')
    if byte != 't' or is_in_word { continue }
    rest = in_notation(number.tidy(cell[at..]))
    start = rest.bytes.skip(1, separators)
    written = rest[start..rest.bytes.skip(start, digits)]
    serials.push(label.highest_value(written.replace("_", "?")) else continue)
    serials += range_from(rest, start)
  }

  serials
}

// Puts "t no. 1 through 40" as the register would.
fn in_notation(text: Str) -> Text {
  after_t = text[text.bytes.skip(1, separators)..]
  plain = if number.tidy(after_t) == after_t { Text(text) } else { "t.{number.tidy(after_t)}" }
  plain.replace(" through ", "-").replace(" thru ", "-").replace(" or ", ",")
}

const range_characters = ascii_set("0123456789 .,-to")

// The serials in a range or a list, such as "t.1-40, 44 (lost)", whose digits begin at `start`.
fn range_from(text: Str, start: Int) -> List<Int> {
  whole = notation.expand(text, allows_one_letter: true) catch _ { [] }
  if not whole.is_empty() { return whole.filter_map(serial_of) }

  plain = notation.with_commas("t.{text[start..]}")
  written = plain[..plain.bytes.skip(0, range_characters)].trim_end_chars(ascii_set(" .,-to"))
  numbers = notation.expand(written) catch _ { return ends_in(written) }
  numbers.filter_map(serial_of)
}

// A range that's too long to expand still has an end, which may be shortened, as in 5000-999.
fn ends_in(range: Str) -> List<Int> {
  ends = range.split_in(ascii_set(" .,-to")).filter(end => not end.is_empty())
  ends.filter_map(end => "{ends[0][..max(ends[0].size - end.size, 0)]}{end}".to_int())
}
