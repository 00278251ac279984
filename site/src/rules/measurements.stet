// Reads and compares measurements, such as an old register's "H 7½ in" and an inventory's "19 cm".
import unicode
import ./verdict { Verdict }

// Cataloguers don't agree on width, length and depth, so those are all just "across".
pub type Direction = up | across

pub data Extent { direction: Direction?, millimetres: F64 }

pub type Measurements { pub readonly written: Text, pub readonly extents: List<Extent> }

pub table Unit | millimetres: F64 | names: Str {
  millimetre   | 1.0              | "mm millimetre millimetres millimeter millimeters"
  centimetre   | 10.0             | "cm cms centimetre centimetres centimeter centimeters"
  metre        | 1000.0           | "m metre metres meter meters"
  inch         | 25.4             | "in ins inch inches"
  foot         | 304.8            | "ft foot feet"
}

pub fn Unit.named(word: Str) -> Unit? {
  Unit.all.first_where(unit => unit.names.words().any(name => name == word))
}

type Token = amount(F64) | unit(Unit) | direction(Direction) | weight | pause

// An amount that has no unit takes the next one, as in "12 x 8 cm". If there's none, it's left out,
// since a guess between inches and centimetres would be false evidence.
pub fn Measurements.new(written: Str) -> Measurements {
  tokens = tokens_of(written)
  var extents = List<Extent>()
  for i, token in tokens {
    :amount(amount) = token else continue
    some(:unit(unit)) = tokens[i..].first_where(later => later is :unit(_) | :weight) else continue
    millimetres = amount * unit.millimetres
    if unit == :inch
        and i > 0
        and tokens[i - 1] == :unit(:foot)
        and edit extents.last() is some(feet) {
      feet.millimetres += millimetres
    } else if millimetres > 0.0 {
      extents.push(Extent { direction: direction_at(tokens, i), millimetres })
    }
  }

  Measurements { written, extents }
}

// The direction comes before its amount in "H 7 in, W 5 in", and after it in "7 in high, 5 in
// wide".
// In "H x W: 7 x 5 in", neither amount is given one.
fn direction_at(tokens: [Token], at: Int) -> Direction? {
  first = try tokens.first_where(token => token is :amount(_) | :direction(_))
  beside = if first is :direction(_) {
    previous = tokens[..at].find_last_where(token => token is :amount(_)) else -1
    tokens[previous + 1..at]
  } else {
    after = tokens[at + 1..]
    after[..after.find_where(token => token is :amount(_) | :pause) else after.size]
  }

  [:direction(direction)] = beside.filter(token => token is :direction(_)) else return none
  direction
}

const symbols: List<(Text, Text)> = [
  ("½", " 1/2"), ("¼", " 1/4"), ("¾", " 3/4"), ("⅛", " 1/8"), ("⅜", " 3/8"), ("⅝", " 5/8"),
  ("⅞", " 7/8"), ("''", " in "), ("\"", " in "), ("\u{2033}", " in "), ("”", " in "), ("'", " ft "),
  ("′", " ft "), ("’’", " in "), ("’", " ft "), ("·", "."), ("ø", " diam "), ("×", " x "),
]

const digits = ascii_set("0123456789")
const letters = ascii_set_where(c => c is 'a'..='z')

fn tokens_of(written: Str) -> List<Token> {
  var text = unicode.lower(without_conversion(written))
  for (symbol, meaning) in symbols { text = text.replace(symbol, meaning) }

  var tokens = List<Token>(), at = 0
  while text.get(at) is some(byte) {
    start = at
    if digits.has(byte) or starts_decimal(text, at) {
      at = amount_end(text, at)
      add_amount(edit tokens, text[start..at])
    } else if letters.has(byte) {
      at = text.bytes.skip(at, letters)
      if token_for(text[start..at]) is some(token) { tokens.push(token) }
    } else {
      at += 1
      if byte is ',' | ';' | '(' { tokens.push(:pause) }
    }
  }

  tokens
}

// "7 in (17.8 cm)" is one measurement, given twice.
fn without_conversion(written: Str) -> Str {
  (before, aside) = written.cut('(')
  is_repeat = aside is some(rest)
    and rest.trim_end().find(')') == rest.trim_end().size - 1
    and rest.bytes.any(byte => digits.has(byte))
  if is_repeat and before.bytes.any(byte => digits.has(byte)) { before } else { written }
}

// The stop in "H .75 in" is a decimal point, and the one in "H.7 in" isn't.
fn starts_decimal(text: [u8], at: Int) -> Bool {
  text[at] == '.'
    and digits.has(text.get(at + 1) else ' ')
    and (text.get(at - 1) else ' ') is ' ' | '(' | 'x'
}

fn amount_end(text: [u8], start: Int) -> Int {
  end = text.skip(start, digits)
  has_more = text.get(end) is some('.' | ',' | '/') and digits.has(text.get(end + 1) else ' ')
  if has_more { text.skip(end + 1, digits) } else { end }
}

// A fraction joins the whole number before it.
fn add_amount(edit tokens: List<Token>, text: Str) {
  (above, below) = text.cut('/')
  is_thousands = above.cut(',').1?.size == 3
  amount = above.replace(",", if is_thousands { "" } else { "." }).to_float() else return
  if below is none { return tokens.push(:amount(amount)) }

  divisor = (below else "").to_float() else return
  if divisor == 0.0 { return }
  if edit tokens.last() is some(:amount(whole)) {
    whole += amount / divisor
  } else {
    tokens.push(:amount(amount / divisor))
  }
}

fn token_for(word: Str) -> Token? {
  match word {
    "h" | "ht" | "height" | "high" | "tall" => :direction(:up)
    "w" | "width" | "wide" | "l" | "length" | "long" | "depth" | "deep" => :direction(:across)
    "d" | "dia" | "diam" | "diameter" | "across" => :direction(:across)
    "x" | "by" => :pause
    "g" | "kg" | "oz" | "lb" | "lbs" | "ml" => :weight
    else => :unit(try Unit.named(word))
  }
}

// Each extent of the shorter list is compared with the closest one that goes the same way in the
// other, and the worst of those decides.
pub fn Measurements.compare(self, other: Measurements) -> Verdict {
  is_shorter = @extents.size <= other.extents.size
  var unused = if is_shorter { other.extents } else { @extents }
  var worst = Verdict.unknown
  for extent in if is_shorter { @extents } else { other.extents } {
    at = closest(extent, unused) else continue
    verdict = closeness(extent.millimetres, unused.remove(at).millimetres)
    if worst == :unknown or verdict.weight < worst.weight { worst = verdict }
  }

  worst
}

fn closest(extent: Extent, others: [Extent]) -> Int? {
  var best: (Int, F64)? = none
  for i, other in others {
    if extent.direction is some(one) and other.direction is some(another) and one != another {
      continue
    }

    distance = (extent.millimetres - other.millimetres).abs()
    if best is none or (best is some((_, least)) and distance < least) { best = (i, distance) }
  }

  best?.0
}

// A clerk who measured to the nearest quarter of an inch could be out by a little over 3 mm.
fn closeness(one: F64, other: F64) -> Verdict {
  (distance, larger) = ((one - other).abs(), max(one, other))
  if distance <= max(3.5, larger * 0.04) { return :agrees }
  if distance <= max(7.0, larger * 0.12) { :near } else { :differs }
}

// As in "19.1 × 12 cm".
pub fn Measurements.in_centimetres(self) -> Text {
  amounts = @extents.map(it => Text((it.millimetres / 10.0).to_fixed(1).without_trailing_zeros()))
  if amounts.is_empty() { "" } else { "{amounts.join(" × ")} cm" }
}
