// What speaks for and against one object being one entry.
import ./inventory { Object }
import ./label { Label }
import ./number { Number }
import ./register { Entry }
import ./verdict { Verdict }
import ./words { words_of }

// A label fits an entry if it could be any number that the entry has had, or its set's.
pub fn fits(label: Label, entry: Entry) -> Bool {
  claim result
    == any number in [entry.number] + entry.aliases + entry.wholes { label.could_be(number) }

  label.could_be(entry.number)
    or entry.aliases.any(alias => label.could_be(alias))
    or entry.wholes.any(whole => label.could_be(whole))
}

// The same by the register's own numbers, which leave out those that the registrar gave to pieces.
pub fn fits_as_listed(label: Label, entry: Entry) -> Bool {
  if entry.is_itemised() { entry.wholes.any(it => label.could_be(it)) } else { fits(label, entry) }
}

pub type NumberKind = listed | alias | whole

// The number by which a label fits an entry. The label may go on to a part that isn't listed, and
// it may be just one `word` of it that fits.
pub data Fit {
  number: Number,
  kind: NumberKind,
  has_unlisted_part: Bool = false,
  word: Label? = none,
}

pub fn fit_of(label: Label, entry: Entry) -> Fit? {
  claim (result is not none) == fits(label, entry)

  if label.could_be(entry.number) { return Fit { number: entry.number, kind: :listed } }
  if entry.aliases.first_where(it => label.could_be(it)) is some(number) {
    return Fit { number, kind: :alias }
  }

  Fit { number: try entry.wholes.first_where(it => label.could_be(it)), kind: :whole }
}

pub data Evidence {
  fit: Fit?,
  label: Verdict,
  material: Verdict,
  size: Verdict,
  description: Verdict,
}

pub fn weigh(object: Object, entry: Entry) -> Evidence {
  fit = fit_of(object.label, entry)
  Evidence {
    label: match fit {
      some(found) => if object.label.is_damaged or found.kind == :whole { :near } else { :agrees }
      none => if object.label.has_number() { :differs } else { :unknown }
    },
    fit,
    material: entry.material.compare(object.material),
    size: entry.size.compare(object.size),
    description: if share_a_word(entry.description, object.description) {
      :agrees
    } else {
      :unknown
    },
  }
}

// For an entry that the label fits only without its ending.
pub fn weigh_as_part(object: Object, entry: Entry) -> Evidence {
  fit = fit_of(object.label.without_ending(), entry)
    .map(it => Fit { ..it, has_unlisted_part: true })
  Evidence { ..weigh(object, entry), fit, label: :near }
}

// For an entry that only one word of the label fits, which may have to be cut.
pub fn weigh_by_word(object: Object, entry: Entry, word: Label) -> Evidence {
  is_cut = not fits(word, entry)
  fit = fit_of(if is_cut { word.without_ending() } else { word }, entry)
    .map(it => Fit { ..it, has_unlisted_part: is_cut, word })
  Evidence { ..weigh(object, entry), fit, label: :near }
}

// Whether the label is damaged, has only the number of the entry's set, or has an unlisted part.
pub fn Evidence.is_partial(self) -> Bool { @label == :near }

// A whole label is believed unless something contradicts it. A partial one needs both the material
// and the size behind it.
pub fn Evidence.is_convincing(self) -> Bool {
  match @label {
    :agrees => @material != :differs and @size != :differs
    :near => @material == :agrees and @size == :agrees
    else => false
  }
}

// This only orders the candidates. It never settles anything.
pub fn Evidence.score(self) -> Int {
  label_score = match @label {
    :agrees => 12
    :near => 6
    :unknown => 0
    :differs => -3
  }

  label_score + @material.weight + @size.weight + @description.weight / 2
}

const small_words: List<Text> = ["and", "the", "with", "for", "from", "of", "a", "an", "in", "on"]

// Descriptions can't differ, since one cataloguer's ewer is another's jug.
pub fn share_a_word(one: Str, other: Str) -> Bool {
  others = words_of(other).map(word => Text(word.trim_suffix("s")))
  words_of(one).any(word => not small_words.has(word) and others.has(word.trim_suffix("s")))
}
