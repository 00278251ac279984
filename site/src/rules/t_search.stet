// Three searches for the serials of T numbers in text that someone wrote. used_numbers.stet says
// which text gets which.
import ./label { Label }
import ./notation
import ./number
import ./t_number { letter, prefix, serial_of }

// What may stand between a T and its digits.
const stops = ascii_set(" ./:()-")

// A ? or a _ is a digit that can't be read.
const digits = ascii_set("0123456789?_")

// What may stand between the numbers of a range or a list. The letters are those of "to".
const joins = ascii_set(" .,-to")

// The words that join T numbers in any text, each with what the register would have in its place.
// Other words count only in `after_any_word`, since "T.3 in box 30" has no T.30.
const joining_words: List<(Text, Text)> = [(" through ", "-"), (" thru ", "-"), (" or ", ",")]

// A T that's no part of a word, with its digits and any range or list that goes on from them.
pub fn plain(cell: Str) -> List<Int> {
  text = cell.lower_ascii()
  var serials = List<Int>()
  for at, byte in text.bytes {
    is_in_word = text.get(at - 1) is some('a'..='z') or text.get(at + 1) is some('a'..='z')
    if byte != letter or is_in_word { continue }
    rest = in_notation(number.tidy(text[at..]))
    start = rest.bytes.skip(1, stops)
    written = rest[start..rest.bytes.skip(start, digits)]
    serials.push(label.highest_value(written.replace("_", "?")) else continue)
    serials += range_from(rest, start)
  }

  serials
}

// Puts "t no. 1 through 40" as the register would.
fn in_notation(text: Str) -> Text {
  after_t = text[text.bytes.skip(1, stops)..]
  tidied = number.tidy(after_t)
  var written = if tidied == after_t { Text(text) } else { "{prefix}.{tidied}" }
  for (word, sign) in joining_words { written = written.replace(word, sign) }

  written
}

// The serials in a range or a list, such as "t.1-40, 44 (lost)", whose digits begin at `start`.
fn range_from(text: Str, start: Int) -> List<Int> {
  whole = notation.expand(text, allows_one_letter: true) catch _ { [] }
  if not whole.is_empty() { return whole.filter_map(serial_of) }

  listed = notation.with_commas("{prefix}.{text[start..]}")
  end = listed.bytes.find_where(it => not it.is_digit() and not joins.has(it)) else listed.size
  written = listed[..end].trim_end_chars(joins)
  numbers = notation.expand(written) catch _ { return ends_in(written) }
  numbers.filter_map(serial_of)
}

// A range that's too long to expand still has an end, which may be shortened, as in 5000-999.
fn ends_in(range: Str) -> List<Int> {
  ends = range.split_in(joins).filter(end => not end.is_empty())
  ends.filter_map(end => "{ends[0][..max(ends[0].size - end.size, 0)]}{end}".to_int())
}

// The highest that a tag could be, whatever it has lost, and wherever on the label it stands.
pub fn damaged(written: Str) -> List<Int> {
  if not t_number.may_be_in(written) { return [] }
  ([Text(written)] + tags_in(written)).flat_map(tag => Label(tag).highest_after(letter))
}

// Each stretch that could be a tag by itself. It begins with a T, or with brackets that may have
// one.
fn tags_in(written: Str) -> List<Text> {
  text = number.tidy(written).replace("…", "*")
  var tags = List<Text>()
  for at, byte in text.bytes {
    before = text.get(at - 1) else ' '
    may_begin = byte == letter or (byte == '[' and not before.is_digit())
    if not may_begin or before is 'a'..='z' { continue }
    var end = if byte == letter { end_of_marks(text, at + 1) } else { at }
    while text.get(end) == '[' and text[end..].find(']') is some(closing) {
      end = end_of_marks(text, end + closing + 1)
    }

    tags.push(text[at..end])
  }

  tags
}

// Where a run of stops, digits and gaps ends.
fn end_of_marks(text: [u8], from: Int) -> Int {
  length = text[from..].find_where(it => not (stops.has(it) or digits.has(it) or it == '*'))
  from + (length else text.size - from)
}

// No list has every word that could come before a T number's digits, as in "T.1 until 40". So all
// the digits after any word count, up to a year or another prefix.
pub fn after_any_word(cell: Str) -> List<Int> {
  spaced = cell.lower_ascii().bytes.map(it => if it is 'a'..='z' | '0'..='9' { it } else { ' ' })
  segments = number.segments_of(spaced.utf8_lossy()) else panic("only letters and digits are left")
  var serials = List<Int>(), is_after_t = false, is_after_word = false
  for i, segment in segments {
    is_prefix = number.is_part_letter(segment) and number.is_digits(segments.get(i + 1) else "")
    if segment == prefix or is_prefix or number.is_year(segment.to_int()) {
      (is_after_t, is_after_word) = (segment == prefix, false)
    } else if segment.to_int() is some(serial) {
      if is_after_t and is_after_word { serials.push(serial) }
    } else if not number.is_part_letter(segment) {
      is_after_word = true
    }
  }

  serials
}
