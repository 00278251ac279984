// Expands the shorthand of a register, such as "1923.7.1-6a-b", into the numbers that it stands
// for.
import ./number { Number, is_digits, is_part_letter }

// A longer range is far more likely to be a slip of the pen than a real set.
pub const max_numbers = 500

pub type Unclear =
  | blank
  | not_a_number
  | backwards
  | too_many
  | year_or_range
  | no_first_letter
  | one_letter
  | one_or_two
  | whole_or_part
  | repeated(Text)

pub table explain(unclear: Unclear) -> Text {
  :blank           => "It has no number."
  :not_a_number    => "That isn't a number, a range or a list of parts."
  :backwards       => "The range runs backwards. If it's one number, write it with a full stop."
  :too_many        => "That's more than {max_numbers} numbers. If it's right, split it over several lines."
  :year_or_range   => "That could be a range or one number. Write both ends in full, or use a full stop."
  :no_first_letter => "Say which letter it starts from, as in 42a-c. If 42 is an object too, write 42, a-c."
  :one_letter      => "That letter could go with every number of the range, or only with the last. Write the numbers out, as in 301a, 302a or 301, 302a."
  :one_or_two      => "That could be one number or two. Put a full stop or a comma in place of the space."
  :whole_or_part   => "That could be the set's own number or a piece's. Put it on a line of its own, in full."
  :repeated(text)  => "It lists {text} twice."
}

// Returns at least one number, in the order that they're written, or fails with Unclear. Text that
// can't be sent back to be rewritten `allows_one_letter`, which reads 301-302a as 301a and 302a.
pub fn expand(written: Str, allows_one_letter: Bool = false) -> List<Number> {
  text = with_commas(number.tidy(written).replace(" to ", "-"))
  if text.is_empty() { fail Unclear.blank }

  var numbers = List<Number>(), keys = Set<Text>(), wholes = List<List<Text>>()
  terms = text.split(',').list()
  for i, term in terms {
    var ends = ends_of(term)
    letters = take_letters(edit ends)
    if ends == [[]] and letters.is_empty() { fail Unclear.not_a_number }
    wholes = wholes_of(ends, wholes)

    // In "301-303a, b", the range has a second letter.
    has_more_letters =
      terms.get(i + 1) is some(next) and not next.bytes.any(byte => byte.is_digit())
    if ends.size > 1 and letters.size == 1 and not has_more_letters and not allows_one_letter {
      fail Unclear.one_letter
    }

    if numbers.size + wholes.size * max(letters.size, 1) > max_numbers { fail Unclear.too_many }

    for found in wholes.flat_map(whole => with_letters(whole, letters)) {
      if not keys.add(found.key) { fail Unclear.repeated(found.text) }
      numbers.push(found)
    }
  }

  numbers
}

// Puts a comma in place of every other way of joining a list.
pub fn with_commas(list: Str) -> Text {
  var text: Text = list
  for joiner in [" and ", "&", "+", ";"] { text = text.replace(joiner, ",") }

  text
}

// The segments on each side of a term's dashes.
fn ends_of(term: Str) -> List<List<Text>> {
  var ends = List<List<Text>>()
  for end in term.split('-') {
    if may_be_two(end) { fail Unclear.one_or_two }
    ends.push(number.segments_of(end) else fail Unclear.not_a_number)
  }

  // The dash in "C-112" only joins a prefix to its number.
  if ends.size > 1 and ends[0].size == 1 and not is_digits(ends[0][0]) and ends[1].any(is_digits) {
    prefix = ends.remove(0)
    ends[0].insert(0, prefix[0])
  }

  ends
}

// Only a space parts the numbers in "42c 42d". After a year, as in "1911 42", it's a stop.
fn may_be_two(end: Str) -> Bool {
  words = end.words().list()
  if number.is_year(words.first()?.to_int()) { return false }
  any i in 1..words.size {
    (one, other) = (words[i - 1].bytes, words[i].bytes)
    [one, other].all(word => word.any(byte => byte.is_digit()))
      and not number.is_separator(one[one.size - 1])
      and not number.is_separator(other[0])
  }
}

// Takes the part letters off the end of a term, and returns all that they cover.
fn take_letters(edit ends: List<List<Text>>) -> List<Text> {
  count = ends.size
  last = take_letter(edit ends[count - 1]) else return []
  if count == 1 { return [last] }
  first = take_letter(edit ends[count - 2]) else {
    // "42-42c" isn't just 42c, but it doesn't say whether 42 is an object too.
    is_one_number = not ends[count - 1].is_empty() and ends[count - 2].ends_with(ends[count - 1])
    if is_one_number { fail Unclear.no_first_letter }
    return [last]
  }

  // "42a-42c" may repeat its number, but "41a-42c" doesn't say where 41 ends.
  closing = ends.remove(count - 1)
  if not ends[count - 2].ends_with(closing) { fail Unclear.not_a_number }

  (from, to) = (letter_position(first), letter_position(last))
  if from > to { fail Unclear.backwards }
  List.filled_by(to - from + 1, i => letter_at(from + i))
}

fn take_letter(edit segments: List<Text>) -> Text? {
  if is_part_letter(try segments.last()) { segments.pop() } else { none }
}

fn letter_position(letter: Str) -> Int { (letter.size - 1) * 26 + Int(letter[0] - 'a') }

fn letter_at(position: Int) -> Text { "{Char(u8(position % 26) + 'a')}".repeat(position / 26 + 1) }

// The numbers of a term without its letters. It may lean on the term before it, as the last two do
// in "1923.7.1a, b, 4".
fn wholes_of(ends: [List<Text>], earlier: [List<Text>]) -> List<List<Text>> {
  match ends {
    [only] if only.is_empty() and not earlier.is_empty() => earlier
    [only] => [in_full(only, earlier)]
    [from, to] => range(in_full(from, earlier), to)
    else => fail Unclear.not_a_number
  }
}

fn in_full(segments: [Text], earlier: [List<Text>]) -> List<Text> {
  if not is_digits(segments.last() else "") { fail Unclear.not_a_number }
  if segments.size == 1 and earlier.last() is some(before) {
    (stem, ending) = (before[..before.size - 1], before[before.size - 1])

    // In "212.1, 212a", the second is hardly 212.212a.
    if stem == segments and segments[0].size > ending.size { fail Unclear.whole_or_part }
    return stem + segments
  }

  segments
}

fn range(from: [Text], to: [Text]) -> List<List<Text>> {
  (stem, first_digits) = (from[..from.size - 1], from[from.size - 1])
  last_digits = to.last() else fail Unclear.not_a_number
  if not stem.ends_with(to[..to.size - 1]) { fail Unclear.not_a_number }

  first = first_digits.to_int() else fail Unclear.not_a_number
  var last = last_digits.to_int() else fail Unclear.not_a_number
  if last < first and last_digits.size < first_digits.size {
    // "412-18" ends at 418, but "1923-45" is how some museums write 1923.45.
    if stem.is_empty() and number.is_year(first) { fail Unclear.year_or_range }
    borrowed = first_digits[..first_digits.size - last_digits.size]
    last = "{borrowed}{last_digits}".to_int() else fail Unclear.not_a_number
  }

  if last < first { fail Unclear.backwards }
  if last - first >= max_numbers { fail Unclear.too_many }
  width = if first_digits.starts_with("0") { first_digits.size } else { 1 }
  List.filled_by(last - first + 1, i => stem + [(first + i).zero_pad(width)])
}

fn with_letters(whole: [Text], letters: [Text]) -> List<Number> {
  if letters.is_empty() { [Number(whole)] } else { letters.map(letter => Number(whole + [letter])) }
}
