// Reads the temporary number that a label shows, without asking whether it was ever issued.
import ./label { Label }
import ./ledger { Serial }
import ./notation
import ./number
import ./t_number { number_of }

pub type TagReading =
  | whole(Serial)
  | damaged
  | several      // The label has two different T numbers.
  | other(Text)  // A T number that the page never issues, such as T.1a.

// It's none if nothing on the label looks like a tag.
pub fn read(written: Str) -> TagReading? {
  if not t_number.may_be_in(written) { return none }
  words = words_in(written).map(word => Label(word)).filter(shows_a_t)
  readings = Set.of(words.map(read_word)).into_list()
  match readings.filter(it => it != :damaged) {
    [] => readings.first()
    [:whole(serial)] => if words.any(it => is_another(it, serial)) {
      :several
    } else {
      :whole(serial)
    }
    [only] => only
    else => :several
  }
}

// The space in "T 1" and "T. 1" is a part of the tag.
fn words_in(written: Str) -> List<Text> {
  var words = List<Text>()
  for word in label.split_words(written) {
    if edit words.last() is some(last) and number.tidy(last).trim_suffix(".") == t_number.prefix {
      if word.get(0) is some('0'..='9' | '?' | '_') {
        last.add(word)
        continue
      }
    }

    if not word.is_empty() { words.push(word) }
  }

  words
}

fn shows_a_t(word: Label) -> Bool {
  text = number.tidy(word.written)
  not word.highest_after(t_number.letter).is_empty()
    or (word.is_damaged
      and text.starts_with(t_number.prefix)
      and text.get(1) is not some('a'..='z'))
}

fn read_word(word: Label) -> TagReading {
  listed = notation.expand(word.written) catch _ { [] }
  if listed.size > 1 { return :several }
  if word.is_damaged { return :damaged }
  serial = Serial.of(word.highest_after(t_number.letter).first() else -1)
  if serial is some(it) and word.could_be(number_of(it)) {
    :whole(it)
  } else {
    :other(word.written)
  }
}

// A damaged tag with no digit left, as in "T.?; T.41", is only the remains of an old one.
fn is_another(word: Label, serial: Serial) -> Bool {
  word.written.bytes.any(byte => byte.is_digit()) and not word.could_be(number_of(serial))
}
