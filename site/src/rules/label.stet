// What can still be read on an object's label, and which numbers that could be.
import unicode
import ./notation
import ./number { Number }

pub type Mark =
  | known(u8)
  | either(List<u8>)  // Written [38], for a 3 or an 8.
  | unreadable        // Written ?, for exactly one character.
  | gap               // Written * or …, for any number of characters, or none.
  | stop              // A full stop, a slash or the like.

// A label has no readings if nothing of a number is left on it.
pub type Label {
  pub readonly written: Text,
  pub readonly is_damaged: Bool,
  readings: List<List<Mark>>,
}

pub fn Label.new(written: Str) -> Label {
  text = number.tidy(written)
  marks = marks_of(text)
  has_losses = marks.any(mark => mark is :either(_) | :unreadable | :gap)

  // "…c" is the remains of a number, but "none" and "illegible…" are remarks.
  is_remnant = has_losses and 1 <= marks.count(mark => mark is :known(_) | :either(_)) <= 2
  if not is_remnant and not text.bytes.any(byte => byte.is_digit()) {
    return Label { written, is_damaged: false, readings: [] }
  }

  // A label such as "42a-f" is on every part of its set, so it could be any one of them.
  listed = numbers_listed(text)
  var readings = with_restorations(text)
    .flat_map(way => with_smudged_stops(marks_of(way)))
    .flat_map(it => [it, without_padding(it)])
  for each in listed { readings.push(marks_of(each.key)) }

  Label {
    written,
    is_damaged: listed.size > 1 or has_losses,
    readings: Set.of(readings).into_list(),
  }
}

// A label such as "212.1, 212a" can't be sent back to be rewritten, so each number is read alone.
fn numbers_listed(text: Str) -> List<Number> {
  notation.expand(text, allows_one_letter: true) catch e {
    if e is not (:no_first_letter | :one_or_two | :whole_or_part) { return [] }
    terms = notation.with_commas(text).split_in(ascii_set(" ,-"))
    numbered = terms.filter(term => term.bytes.any(byte => byte.is_digit()))
    numbered.flat_map(term => notation.expand(term)) catch _ { [] }
  }
}

pub fn Label.has_number(self) -> Bool { not @readings.is_empty() }

// Each of its words that has a digit, as a label by itself. A label of one word has none.
pub fn Label.numbered_words(self) -> List<Label> {
  words = split_words(@written)
  if words.size < 2 { return [] }
  words.filter(word => word.bytes.any(byte => byte.is_digit())).map(word => Label(word))
}

pub fn split_words(written: Str) -> List<Str> {
  unicode.split_where(written, c => c.is_space() or c is ',' | ';' | '(' | ')')
}

pub fn Label.could_be(self, candidate: Number) -> Bool {
  claim result == any marks in @readings {
    reads_as(marks, candidate.spelling, 0, 0)
      or (candidate.key.size != candidate.spelling.size and reads_as(marks, candidate.key, 0, 0))
  }

  @could_spell(candidate.spelling)
    or (candidate.key.size != candidate.spelling.size and @could_spell(candidate.key))
}

fn Label.could_spell(self, spelling: [u8]) -> Bool {
  @readings.any(marks => spells(marks, spelling))
}

// For each reading that shows this letter first, the highest number that its next marks could be.
// A gap is passed over, since it has no highest.
pub fn Label.highest_after(self, letter: u8) -> List<Int> {
  @readings.filter_map(marks => {
    shown = marks.filter(mark => mark is not :gap)
    if (try shown.first()) is :unreadable or step(shown[0], [letter], 0) is none { return none }

    var highest = ""
    for mark in shown[if shown.get(1) == :stop { 2 } else { 1 }..] {
      digit = digits.bytes.last_where(it => step(mark, [it], 0) is not none) else break
      highest.push_char(if mark is :unreadable { '?' } else { Char(digit) })
    }

    highest_value(highest)
  })
}

const max_lost_digits = 4

// 1? could be as high as 19. A long row of ? is a blank or a tear, and adds nothing, since its
// highest would leave no number free.
pub fn highest_value(written: Str) -> Int? {
  is_blank = written.bytes.count(byte => byte == '?') > max_lost_digits
  written.replace("?", if is_blank { "" } else { "9" }).to_int()
}

// What's left once a part letter, or a further group of digits, is taken off the end. A damaged
// label is cut wherever such an ending could begin. It has no number if there's no such place.
pub fn Label.without_ending(self) -> Label {
  claim every marks in @readings {
    every cut in 1..=marks.size {
      if may_end_at(marks, cut) { result.readings.has(marks[..cut]) }
    }
  }

  claim every rest in result.readings {
    any marks in @readings { rest.is_prefix_of(marks) and may_end_at(marks, rest.size) }
  }

  rests = @readings.flat_map(marks => rests_of(marks))
  Label { ..self, readings: Set.of(rests).into_list() }
}

fn rests_of(marks: [Mark]) -> List<List<Mark>> {
  claim every cut in 1..=marks.size {
    if may_end_at(marks, cut) { result.has(marks[..cut]) }
  }

  claim every rest in result { rest.is_prefix_of(marks) and may_end_at(marks, rest.size) }

  var rests = List<List<Mark>>()
  for cut in 1..marks.size {
    invariant every done in 1..cut {
      if may_end_at(marks, done) { rests.has(marks[..done]) }
    }

    if could_be_ending(marks[cut..], marks[cut - 1]) { rests.push(marks[..cut].list()) }
  }

  // A gap at the end may hide both the last of the number and its ending.
  if marks.last() is some(:gap) { rests.push(marks.list()) }
  rests
}

// Whether a number could end after this many marks, with just one ending after it. It's the measure
// of `without_ending`, so it shares no code with that.
spec fn may_end_at(marks: [Mark], cut: Int) -> Bool {
  last = marks.get(cut - 1) else return false
  if cut == marks.size { last is :gap } else { is_ending(marks[cut..], last) }
}

spec fn is_ending(ending: [Mark], last: Mark) -> Bool {
  first = ending.first() else return false
  (any stop in 0..ending.size { ends_after_stop(ending, stop) })
    or (may_be(first, '.', '.') and are_digits(ending[1..]))
    or (may_be(last, '0', '9') and is_a_letter(ending))
    or (last is not :unreadable and may_be(last, 'a', 'z') and are_digits(ending))
}

spec fn ends_after_stop(ending: [Mark], stop: Int) -> Bool {
  ending.first() == :stop
    and ending.get(stop) == :stop
    and only_stops_and_gaps(ending, stop)
    and (is_a_letter(ending[stop + 1..]) or are_digits(ending[stop + 1..]))
}

spec fn only_stops_and_gaps(marks: [Mark], count: Int) -> Bool {
  every i in 0..count { marks.get(i) is some(:stop | :gap) }
}

spec fn is_a_letter(marks: [Mark]) -> Bool {
  any letter: u8 {
    letter is 'a'..='z'
      and (reads_as(marks, [letter], 0, 0) or reads_as(marks, [letter, letter], 0, 0))
  }
}

spec fn are_digits(marks: [Mark]) -> Bool {
  marks.size > 0 and every mark in marks { may_be(mark, '0', '9') }
}

spec fn may_be(mark: Mark, low: u8, high: u8) -> Bool {
  any byte: u8 {
    low <= byte <= high and width_of(mark, [byte], 0) is not none
  }
}

const digits = "0123456789"
const letters = "abcdefghijklmnopqrstuvwxyz"

// An ending follows a stop, or begins where digits give way to letters or letters to digits.
fn could_be_ending(ending: [Mark], before: Mark) -> Bool {
  require not ending.is_empty()
  claim result == is_ending(ending, before)

  // In 212.….aa, there may be nothing between the two stops.
  for at, mark in ending {
    invariant every stop in 0..at { not ends_after_stop(ending, stop) }

    if ending[0] is not :stop or mark is not (:stop | :gap) { break }
    rest = ending[at + 1..]
    if mark is :stop and (could_be_letter(rest) or could_be_digits(rest)) { return true }
  }

  if could_show(ending[0], ".") and could_be_digits(ending[1..]) { return true }
  if could_show(before, digits) and could_be_letter(ending) { return true }

  // In 21?4, the ? goes with the ending, since 21? would fit 212 and 2124 is no part of that.
  before is not :unreadable and could_show(before, letters) and could_be_digits(ending)
}

fn could_be_letter(marks: [Mark]) -> Bool {
  claim result == is_a_letter(marks)

  letters.bytes.any(letter => spells(marks, [letter]) or spells(marks, [letter, letter]))
}

fn could_be_digits(marks: [Mark]) -> Bool {
  claim result == are_digits(marks)

  not marks.is_empty() and marks.all(mark => could_show(mark, digits))
}

fn could_show(mark: Mark, choices: Str) -> Bool {
  choices.bytes.any(byte => step(mark, [byte], 0) is not none)
}

// A stretch of a number, which either shows on the label or has to be supplied.
pub data Stretch { text: Text, is_supplied: Bool }

// Splits a number that this label could be. A character is supplied if the label would fit as well
// with another in its place.
pub fn Label.restore(self, candidate: Number) -> List<Stretch> {
  var stretches = List<Stretch>(), at = 0
  for shown in candidate.text.bytes {
    is_supplied = shown != '.' and @could_spell(blotted(candidate.spelling, at))
    if shown != '.' or candidate.spelling[at] == '.' { at += 1 }
    if edit stretches.last() is some(last) and last.is_supplied == is_supplied {
      last.text.push_char(Char(shown))
    } else {
      stretches.push(Stretch { text: "{Char(shown)}", is_supplied })
    }
  }

  stretches
}

// Swaps one character for one that only a damaged mark can match.
fn blotted(spelling: [u8], at: Int) -> List<u8> {
  var changed = spelling.list()
  changed[at] = 0
  changed
}

// Each pair of brackets that may be restored doubles the ways to read a label.
const max_ways = 64

// [42] is a 4 or a 2, or else a 42 that someone has restored. Once there are too many ways, such a
// choice has a gap after it, which fits all that either would.
fn with_restorations(text: Str) -> List<Text> {
  var ways: List<Text> = [""], rest = text
  while rest.cut('[') is (before, some(opened)) and opened.cut(']') is (inside, some(after)) {
    (kept, run) = ("{before}[{inside}]", inside.trim())
    endings: List<Text> = if run.size < 2 or choices_in(run) != run.bytes.list() {
      [kept]
    } else if ways.size < max_ways {
      [kept, "{before}{run}"]
    } else {
      ["{kept}*"]
    }

    ways = ways.flat_map(way => endings.map(ending => "{way}{ending}"))
    rest = after
  }

  ways.map(way => "{way}{rest}")
}

fn marks_of(text: Str) -> List<Mark> {
  var marks = List<Mark>(), bracketed: List<u8>? = none
  for byte in with_stars(text).bytes {
    if edit bracketed is some(inside) and byte != ']' {
      inside.push(byte)
    } else if byte == '[' {
      bracketed = []
    } else if bracketed.take() is some(inside) {
      marks += marks_in_brackets(inside)
    } else {
      mark = mark_for(byte)
      if mark != :stop or (marks.last() else :stop) != :stop { marks.push(mark) }
    }
  }

  // A bracket that's never closed hides an unknown amount.
  if bracketed is not none { marks.push(:gap) }
  if marks.last() == :stop { marks.pop() }
  marks
}

// Puts a * for a row of dots or dashes, and for a stop that has lost what was on one side of it. A
// full stop at the end is only punctuation.
fn with_stars(text: Str) -> Text {
  var plain: Text = text
  while plain.contains(". .") { plain = plain.replace(". .", "..") }
  for sign in [".", "-"] {
    while plain.contains(sign.repeat(3)) { plain = plain.replace(sign.repeat(3), sign.repeat(2)) }
    plain = plain.replace(sign.repeat(2), "*")
  }

  if plain.bytes.first() is some('.' | '-' | '/') { plain = "*{plain[1..]}" }
  if plain.bytes.last() is some('-' | '/') { plain = "{plain[..plain.size - 1]}*" }
  plain.replace("…", "*")
}

// Brackets that hold neither question marks nor a choice, such as [torn], hide an unknown amount.
fn marks_in_brackets(inside: [u8]) -> List<Mark> {
  if not inside.is_empty() and inside.all(byte => mark_for(byte) == :unreadable) {
    return List.filled(inside.size, Mark.unreadable)
  }

  if choices_in(inside) is some(choices) { [:either(choices)] } else { [:gap] }
}

// The characters that are offered by [38], [3/8], [3 or 8] or [a-d]. Three letters are a word.
fn choices_in(inside: [u8]) -> List<u8>? {
  options = inside.replace(" or ", " ").replace(",", " ").replace("/", " ").words().list()
  var choices = List<u8>()
  for option in options {
    if option is [first, '-', last] and first < last {
      choices += "{digits}{letters}".bytes.filter(byte => first <= byte <= last)
    } else if option.all(byte => byte is '0'..='9' | 'a'..='z')
        and option.count(byte => byte is 'a'..='z') <= 2
        and (option.size == 1 or options.size == 1) {
      choices.extend(option)
    } else {
      return none
    }
  }

  if choices.is_empty() { none } else { choices }
}

fn mark_for(byte: u8) -> Mark {
  match byte {
    '?' | '_' => :unreadable
    '*' => :gap
    else => if byte == '-' or number.is_separator(byte) { :stop } else { :known(byte) }
  }
}

// No number is this long, so a longer label isn't worth more readings.
const max_marks = 24

// A ? may be a stop that a spelling leaves out, as in C?12. A number has two such stops at most,
// after its prefix and before its part letter.
fn with_smudged_stops(marks: [Mark]) -> List<List<Mark>> {
  if marks.size > max_marks { return [marks.list()] }
  once = with_one_more_stop(marks)
  [marks.list()] + once + once.flat_map(it => with_one_more_stop(it))
}

fn with_one_more_stop(marks: [Mark]) -> List<List<Mark>> {
  var readings = List<List<Mark>>()
  for i in 1..marks.size - 1 {
    if marks[i] is :unreadable and marks[i - 1] is not :stop and marks[i + 1] is not :stop {
      readings.push(marks[..i] + [Mark.stop] + marks[i + 1..])
    }
  }

  readings
}

// Drops the zeros that are certainly padding, as in 2001.00?.
fn without_padding(marks: [Mark]) -> List<Mark> {
  var kept = List<Mark>()
  for i, mark in marks {
    starts_run = (kept.last() else :stop) is :stop | :known('a'..='z')
    has_more = (marks.get(i + 1) else :stop) is :known('0'..='9') | :either(_) | :unreadable
    if not (mark == :known('0') and starts_run and has_more) { kept.push(mark) }
  }

  kept
}

// What it means for the marks from `next` on to be the characters from `at` on. It's the measure of
// `spells`, so it shares no code with that.
spec fn reads_as(marks: [Mark], spelling: [u8], next: Int, at: Int) -> Bool {
  decreases marks.size - next

  if next < 0 or next >= marks.size { return at == spelling.size }
  if marks[next] is :gap {
    return any end in at..=spelling.size { reads_as(marks, spelling, next + 1, end) }
  }

  width_of(marks[next], spelling, at) is some(width)
    and reads_as(marks, spelling, next + 1, at + width)
}

// How many characters a mark stands for at this place, if it can be there at all. A stop stands for
// none where a spelling leaves it out, which is between two characters that aren't both digits.
spec fn width_of(mark: Mark, spelling: [u8], at: Int) -> Int? {
  byte = try spelling.get(at)
  match mark {
    :known(known) => if known == byte { 1 } else { none }
    :either(choices) => if choices.has(byte) { 1 } else { none }
    :unreadable | :gap => 1
    :stop if byte == '.' => 1
    :stop => {
      before = try spelling.get(at - 1)
      if before == '.' or (before is '0'..='9' and byte is '0'..='9') { none } else { 0 }
    }
  }
}

spec fn reads_later(marks: [Mark], spelling: [u8], next: Int, from: Int) -> Bool {
  any at in from..=spelling.size { reads_as(marks, spelling, next, at) }
}

// At a dead end, this lets the latest gap take one more character and tries again from there.
// Earlier gaps never need a second try, so no label can make it slow.
fn spells(marks: [Mark], spelling: [u8]) -> Bool {
  claim result == reads_as(marks, spelling, 0, 0)

  spec is_fit = reads_as(marks, spelling, 0, 0)
  var next = 0, at = 0, retry: (Int, Int)? = none
  while next < marks.size or at < spelling.size {
    invariant 0 <= next <= marks.size and 0 <= (retry?.1 else 0) <= at <= spelling.size
    invariant 0 <= (retry?.0 else 0) <= marks.size
    invariant match retry {
      none => is_fit == reads_as(marks, spelling, next, at)
      some((after_gap, gap_end)) => is_fit
        == (reads_as(marks, spelling, next, at)
          or reads_later(marks, spelling, after_gap, gap_end + 1))
    }

    // Each mark has been put as early as it can go, so none has to be moved back.
    invariant if is_fit { reads_later(marks, spelling, next, at) }
    decreases (spelling.size - (retry?.1 else 0), marks.size - next)

    if next < marks.size and marks[next] is :gap {
      next += 1
      retry = (next, at)
    } else if next < marks.size and step(marks[next], spelling, at) is some(after) {
      (next, at) = (next + 1, after)
    } else {
      (after_gap, gap_end) = retry else return false
      if gap_end == spelling.size { return false }
      (next, at) = (after_gap, gap_end + 1)
      retry = (next, at)
    }
  }

  true
}

// Where a mark ends, if it can begin at `at`.
fn step(mark: Mark, spelling: [u8], at: Int) -> Int? {
  claim result == width_of(mark, spelling, at).map(width => at + width)

  byte = try spelling.get(at)
  if mark is :stop and is_unwritten_stop(spelling, at) { return at }
  is_match = match mark {
    :known(known) => byte == known
    :either(choices) => choices.has(byte)
    :unreadable | :gap => true
    :stop => byte == '.'
  }

  if is_match { at + 1 } else { none }
}

// A spelling leaves out a stop that's next to a letter.
fn is_unwritten_stop(spelling: [u8], at: Int) -> Bool {
  if at == 0 or spelling[at - 1] == '.' or spelling[at] == '.' { return false }
  not (spelling[at - 1].is_digit() and spelling[at].is_digit())
}
