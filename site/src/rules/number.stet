// An accession number, such as 1911.42c or C.112. People write the same number in many ways, so it
// is kept as its segments, which are its runs of digits and its runs of letters.
import unicode

pub type Number {
  pub readonly segments: List<Text>,
  // How the page shows it, as in "C.012a".
  pub readonly text: Text,
  // What a label is compared with, as in "c012a".
  pub readonly spelling: Text,
  // The spelling with no padding, as in "c12a". Two numbers are the same if their keys are.
  pub readonly key: Text,
}

pub fn Number.new(segments: [Text]) -> Number {
  Number {
    segments,
    text: shown(segments),
    spelling: spelled(segments),
    key: spelled(segments.map(segment => Text(unpadded(segment)))),
  }
}

// The numbers that this one is a part of, nearest first. 1923.7.2a is a part of 1923.7.2 and of
// 1923.7, but not of 1923, which is a year.
pub fn Number.wholes(self) -> List<Number> {
  var wholes = List<Number>(), rest = copy @segments
  while rest.last() is some(last) and (is_part_letter(last) or rest.count(is_digits) > 2) {
    rest.pop()
    wholes.push(Number(rest))
  }

  wholes
}

// The outermost number that this one is a part of, or else the number itself.
pub fn Number.root(self) -> Number { @wholes().last() else self }

pub fn Number.piece(self, serial: Int) -> Number { Number(@segments + ["{serial}"]) }

// Each number that this one goes on from, shortest first, and then itself.
pub fn Number.starts(self) -> List<Number> {
  List.filled_by(@segments.size, i => Number(@segments[..i + 1]))
}

// Each number that this one goes on from, and that could be its set's.
pub fn Number.heads(self) -> List<Number> {
  root = @root()
  @starts()[..@segments.size - 1].filter(it => it.may_head_a_set() or it == root)
}

// What comes next after a number that this one goes on from, as c does in 212c.
pub fn Number.segment_after(self, start: Number) -> Str {
  if @segments.get(start.segments.size) is some(segment) { unpadded(segment) } else { "" }
}

// The shortest number under which another line could show this one to be a part of a set.
pub fn Number.stem(self) -> Number {
  root = @root()
  root.starts().first_where(it => it.may_head_a_set()) else root
}

// A bare year can't, and nor can a prefix with no digit.
fn Number.may_head_a_set(self) -> Bool { @segments.any(is_digits) and not @is_bare_year() }

pub fn Number.is_bare_year(self) -> Bool { is_year(@key.to_int()) }

pub fn Number.extends(self, other: Number) -> Bool {
  size = other.segments.size
  size < @segments.size
    and every i in 0..size { unpadded(@segments[i]) == unpadded(other.segments[i]) }
}

// The numbers under which one line lists several parts, such as 212 in 212/1-4.
pub fn sets_among(parts: [Number]) -> List<Number> {
  var sets = List<Number>(), first_endings = Map<Text, Text>()
  if parts.size < 2 { return sets }
  for part in parts {
    for size in 1..part.segments.size {
      (whole, ending) = (Number(part.segments[..size]), unpadded(part.segments[size]))
      if first_endings.get_or_insert(whole.key, ending) == ending { continue }
      for each in [whole] + whole.wholes() { add_new(edit sets, each) }
    }
  }

  sets.filter(it => it.may_head_a_set())
}

pub fn add_new(edit numbers: List<Number>, added: Number) {
  if not numbers.any(it => it.key == added.key) { numbers.push(added) }
}

pub fn is_year(value: Int?) -> Bool { value is some(1700..=2100) }

pub fn is_digits(segment: Text) -> Bool { segment.get(0) is some(first) and first.is_digit() }

// Parts run from a to z, and then from aa to zz.
pub fn is_part_letter(segment: Str) -> Bool {
  match segment.bytes {
    ['a'..='z'] => true
    [first, second] => first is 'a'..='z' and first == second
    else => false
  }
}

// Puts a number or a label in lower case, with plain dashes and spaces, and without "No." in front.
pub fn tidy(written: Str) -> Text {
  var text = unicode.lower(unicode.trim(written)).replace("\u{a0}", " ")
  for dash in ["–", "—", "‑", "−"] { text = text.replace(dash, "-") }
  for prefix in ["nos.", "no.", "no ", "№", "#"] {
    if text.strip_prefix(prefix) is some(rest) { return rest.trim() }
  }

  text
}

pub fn is_separator(byte: u8) -> Bool { byte is '.' | '/' | ':' | ' ' | '(' | ')' }

// Splits tidy text into segments. It's none if the text has anything that a number can't have.
pub fn segments_of(text: Str) -> List<Text>? {
  var segments = List<Text>(), is_open = false
  for byte in text.bytes {
    if is_separator(byte) {
      is_open = false
      continue
    }

    if byte is not ('0'..='9' | 'a'..='z') { return none }
    if is_open and edit segments.last() is some(last) and is_digits(last) == byte.is_digit() {
      last.push_char(Char(byte))
    } else {
      segments.push("{Char(byte)}")
    }

    is_open = true
  }

  segments
}

// How the page shows a number that's known only by its key.
pub fn text_of_key(key: Str) -> Text { segments_of(key).map(segments => shown(segments)) else key }

fn shown(segments: [Text]) -> Text {
  if segments.size > 1 and segments.last() is some(last) and is_part_letter(last) {
    return segments[..segments.size - 1].join(".").upper_ascii() + last
  }

  segments.join(".").upper_ascii()
}

// A stop is only kept between two runs of digits, since C.112 and C112 are the same number.
fn spelled(segments: [Text]) -> Text {
  var text = ""
  for i, segment in segments {
    if i > 0 and is_digits(segment) and is_digits(segments[i - 1]) { text.add(".") }
    text.add(segment)
  }

  text
}

fn unpadded(segment: Str) -> Str {
  rest = segment.trim_start_chars(ascii_set("0"))
  if rest.is_empty() { "0" } else { rest }
}
