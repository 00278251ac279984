fn fitted(label: Str, numbers: Str) -> Text {
  read = Label(label)
  notation.expand(numbers).filter(each => read.could_be(each)).map(each => each.text).join(" ")
}

test "a whole label fits only its own number" {
  for label in ["1911.42c", "1911/42 C", "no. 1911-42-c", "1911.042.c."] {
    expect fitted(label, "1911.42a-d, 1911.42, 1911.142c, 191.142c") == "1911.42c"
    expect not Label(label).is_damaged
  }

  expect fitted("41", "4, 41, 141, 412") == "41"
  expect fitted("4 1", "41") == ""
}

test "a question mark is exactly one character" {
  expect fitted("4?", "4, 41, 49, 412, 4a") == "41 49 4a"
  expect fitted("1911.42.?", "1911.42a-b, 1911.421, 1911.42.1") == "1911.42a 1911.42b 1911.42.1"
  expect fitted("c?12", "C.12, C.112, D.112") == "C.12 C.112"
  expect fitted("c.?12", "C.12, C.112, D.112") == "C.112"
}

test "a gap is any number of characters" {
  for label in ["*2c", "…2c", "[...]2c", "...2c"] {
    expect fitted(label, "2c, 42b, 1911.42c") == "2c 1911.42c"
  }

  expect fitted("4[1", "4, 52, 412") == "4 412"
}

test "brackets give a choice of characters" {
  expect fitted("4[38]", "41-49") == "43 48"
  expect fitted("4[3/8]", "41-49") == "43 48"
  expect fitted("4[?]", "4, 41, 412") == "41"
  expect Label("4[3]").is_damaged
}

test "padding doesn't hide a fit, on the label or in the register" {
  expect fitted("2001.0?1", "2001.001, 011, 012") == "2001.001 2001.011"
  expect fitted("2001.?", "2001.001, 011") == "2001.001"
  expect fitted("2001.00?", "2001.1, 11") == "2001.1"
}

test "a label with a range could be any number in it" {
  expect fitted("42a-c", "42a-e") == "42a 42b 42c"
  expect Label("42a-c").is_damaged
  expect fitted("42.1, 42a", "42a-b, 42.1-2") == "42a 42.1"
  expect fitted("42a 42b", "42a-c") == "42a 42b" and fitted("42-42b", "42, 43") == "42"
  expect fitted("19?1 42", "42, 1911.42") == "1911.42"
}

test "a part's letter may be all that's left" { expect fitted("…c", "42a-d, 7c") == "42c 7c" }

test "a label with nothing of a number fits nothing" {
  for label in ["", "none", "n/a", "illegible…", "illegible", "???", "*"] {
    expect not Label(label).has_number() and fitted(label, "1-200") == ""
  }
}

fn parted(label: Str, numbers: Str) -> Text {
  rest = Label(label).without_ending()
  numbers.words().list().filter(each => rest.could_be(notation.expand(each)[0])).join(" ")
}

test "just one ending comes off, and only a part letter or a further group of digits" {
  numbers = "2 21 212 212a 212.2 C.31"
  for label in ["212a", "212 (B)", "0212zz", "212/2", "212-2", "212.140"] {
    expect parted(label, numbers) == "212"
  }

  expect parted("212.2a", numbers) == "212.2" and parted("212a1", numbers) == "212a"
  expect parted("c31/7", numbers) == "C.31"
  expect parted("212b-d", numbers) == "212" and parted("212/1-4", numbers) == "212"
  for label in ["212", "2124", "212ab", "212 lid", "212.2.3a", "C.31", "none", ""] {
    expect parted(label, numbers) == ""
  }
}

test "a damaged label is cut wherever an ending could begin" {
  numbers = "2 21 212 212a 272"
  for label in ["212?", "212[ab]", "212/1?", "212?4"] { expect parted(label, numbers) == "212" }

  expect parted("2?2a", numbers) == "212 272" and parted("21?4", numbers) == "21"
  expect parted("212[ab]4", numbers) == "212a" and parted("212[34]", numbers) == ""
  expect parted("21…", numbers) == "21 212 212a" and parted("212.*", numbers) == "212 212a"
  expect parted("212.….aa", "21 212") == "212"
  expect parted("212?a", numbers) == "212 212a" and parted("…c", numbers) == numbers
}

// The model tries every ending that the label's characters could make.
test "the rest of a label fits a number just when the label could be a part of it" (
  picks: [u8; 5],
) {
  groups =
    List.filled_by(2222, i => "{i + 1}").filter(it => it.bytes.all(byte => byte is '1' | '2'))
  endings = ["a", "aa"] + groups.map(group => ".{group}")
  label = Label(picks.map(pick => Text(["1", "2", "a", ".", "?", ""][pick % 6])).join(""))
  for whole in ["1", "2", "12", "1.2", "121"] {
    is_part = endings.any(ending => label.could_be(notation.expand("{whole}{ending}")[0]))
    expect label.without_ending().could_be(notation.expand(whole)[0]) == is_part
  }
}

fn restored(label: Str, candidate: Str) -> Text {
  stretches = Label(label).restore(notation.expand(candidate)[0])
  stretches.map(it => if it.is_supplied { "<{it.text}>" } else { it.text }).join("")
}

test "what the label lacks is marked as supplied" {
  expect restored("19?1.42?", "1911.42c") == "19<1>1.42<c>"
  expect restored("*2a", "C.112a") == "<C>.<11>2a"
  expect restored("1911/42 c", "1911.42c") == "1911.42c"
}

// Tries every length for every gap.
fn spells_slowly(marks: [Mark], spelling: [u8], at: Int) -> Bool {
  mark = marks.first() else return at == spelling.size
  if mark is :gap {
    return any end in at..=spelling.size { spells_slowly(marks[1..], spelling, end) }
  }

  step(mark, spelling, at) is some(after) and spells_slowly(marks[1..], spelling, after)
}

test "the quick search finds what trying everything finds" (label: [u8; 5], spelling: [u8; 6]) {
  marks = label.map(pick => mark_for("12a.?**"[pick % 7]))
  characters = spelling.map(pick => "112a."[pick % 5])
  for size in 0..=6 {
    expect spells(marks, characters[..size]) == spells_slowly(marks, characters[..size], 0)
  }
}

test "however a label is damaged, it still fits its own number" (harm: [u8; 10], pick: u8) {
  original = ["1911.42c", "C.112a", "2001.010.3", "0412", "1923.7.2bb", "A.07"][pick % 6]
  var label = ""
  for i, byte in original.bytes {
    label.add(match harm[i] % 6 {
      0 if byte != '.' => "?"
      1 => "*"
      2 if byte != '.' => "[{Char(byte)}8]"
      else => "{Char(byte)}"
    })
  }

  if Label(label).has_number() { expect fitted(label, original) == original }
}

// Every label of up to this many marks, from a few of each kind.
fn all_labels(size: Int) -> List<Text> {
  if size == 0 { return [""] }
  shorter = all_labels(size - 1)
  [""] + ["1", "a", ".", "?", "*", "[1a]"].flat_map(mark => shorter.map(rest => "{mark}{rest}"))
}

test "whatever label could be a part of a number fits that number without its ending" {
  set_time_limit(2m)
  wholes = ["1", "11", "1.1", "a1", "1a"].map(whole => {
    endings = if whole == "1a" { ["1", "11"].list() } else { ["a", "aa", ".1", ".11"].list() }
    (notation.expand(whole)[0], endings.map(ending => notation.expand("{whole}{ending}")[0]))
  })

  for written in all_labels(7) {
    label = Label(written)
    rest = label.without_ending()
    for (whole, parts) in wholes {
      if not parts.any(part => label.could_be(part)) { continue }

      // The rest of 1?1 is 1, which fits the entry 1a as its set's number.
      expect rest.could_be(whole) or rest.could_be(whole.root())
    }
  }
}

// The proofs take `is_damaged` as given, and an undamaged label needs less evidence.
test "a label is damaged just when it has a loss, and otherwise fits one number at most" {
  numbers = "1 11 111 1.1 1a 1aa 11a a1 1a1".words().list().map(it => notation.expand(it)[0])
  for written in all_labels(4) {
    label = Label(written)
    if not label.has_number() { continue }
    has_loss = written.starts_with(".") or ["?", "*", "[", ".."].any(sign => written.contains(sign))
    expect label.is_damaged == has_loss
    if not has_loss { expect numbers.count(it => label.could_be(it)) <= 1 }
  }
}

const ways_to_tear: List<Text> = [
  "*", "…", "..", "...", "....", ". . .", "--", "[]", "[ ]", "[…]", "[..]", "[*]", "[-]", "[torn]",
  "[illegible]", "[rubbed off]",
]

test "whichever stretch is lost, and however that's written, a label fits its own number" {
  original = each("212", "212c", "1911.42c", "C.112", "1923.7.20")
  for start in 0..original.size {
    for end in start + 1..=original.size {
      (before, lost, after) = (original[..start], original[start..end], original[end..])
      var signs = copy ways_to_tear
      if before.is_empty() or after.is_empty() { signs += ["-", "—", "/"] }
      if before.is_empty() { signs.push(".") }
      if not lost.has('.') { signs.push("[{"?".repeat(lost.size)}]") }
      if lost.size == 1 and lost[0].is_digit() { signs += ["[0-9]", "[8 or {lost}]", "[5, 0–9]"] }
      if lost == "c" { signs.push("[a-d]") }

      for sign in signs {
        written = "{before}{sign}{after}"
        if not "{before}{after}".bytes.any(byte => byte.is_digit()) { continue }
        expect (written, fitted(written, original)) == (written, original)
        expect Label(written).is_damaged
      }
    }
  }
}

test "whichever of its characters are smudged, stops and all, a label fits its own number" {
  written = each("C.12", "1911.42.c", "C.31 a", "A/7/2", "42a.1")
  listed = notation.expand(written)[0]
  for smudged in 0..2.pow(written.size) {
    marks =
      List.filled_by(written.size, i => if (smudged >> i) & 1 == 1 { u8('?') } else { written[i] })
    label = Label(marks.utf8_lossy())
    if label.has_number() {
      expect (label.written, label.could_be(listed)) == (label.written, true)
    }
  }
}

test "a label with a range and one letter still could be any number with that letter" {
  expect fitted("301-303a", "301a, 302a, 303a, 304a") == "301a 302a 303a"
}

test "whichever stretches are restored in brackets, beside any choices, a label fits its number" (
  picks: [u8; 12],
  pick: u8,
) {
  original = ["1911.42c", "C.112a", "2001.010.3", "0412", "19231107.2bb"][pick % 5]
  var label = "", at = 0
  while at < original.size {
    pair = original[at..min(at + 2, original.size)]
    stretch = if picks[at] % 4 == 1 and not pair.has('.') { pair } else { original[at..at + 1] }
    label.add(match picks[at] % 4 {
      _ if stretch == "." => "."
      1 => "[{stretch}]"
      2 | 3 => "[{stretch}8]"
      else => "{stretch}"
    })

    at += stretch.size
  }

  expect fitted(label, original) == original
}

test "brackets are all of their characters only if nothing is between them, and only in order" {
  numbers = "7.2, 7.4, 7.24, 7.42, 7.422"
  for label in ["7.[42]", "7.[ 42 ]"] { expect fitted(label, numbers) == "7.2 7.4 7.42" }

  for label in ["7.[4 or 2]", "7.[4/2]", "7.[4,2]", "7.[4 2]", "7.[2-4]"] {
    expect fitted(label, numbers) == "7.2 7.4"
  }

  expect fitted("[212a]", "2, 21, 212, 212a") == "2 212a"
  expect fitted("[12].[34]", "1.3, 1.34, 12.4, 12.34, 12.43") == "1.3 1.34 12.4 12.34"
}

test "a label with a great many brackets is soon read, and still fits" {
  number = "12".repeat(9)
  expect fitted("[12]".repeat(9), number) == number
  expect Label("[12]".repeat(2000)).is_damaged
}
