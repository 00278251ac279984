// The entries that an object might be, for the registrar to choose from.
import text_search
import ./evidence { Evidence, fits }
import ./inventory { Object }
import ./ledger { Ledger }
import ./matching { Matches }
import ./register { Entry }
import ./survey { Survey, is_on_label }

pub data Candidate {
  key entry: Int,
  evidence: Evidence,
  // Another object that fills the entry now.
  holder: Int?,
}

pub fn candidate(survey: Survey, matches: Matches, object: Int, entry: Int) -> Candidate {
  holder = matches.by_entry.get(entry)
  (found, listed) = (survey.objects[object], survey.entries[entry])
  is_fit = fits(found.label, listed)
  is_part = not is_fit and survey.part_of[object].has(entry)
  words = survey.words[object].filter(it => it.entries.has(entry))
  Candidate {
    entry,
    evidence: if is_part {
      evidence.weigh_as_part(found, listed)
    } else if not is_fit and words.min_by(it => not fits(it.label, listed)) is some(word) {
      evidence.weigh_by_word(found, listed, word.label)
    } else {
      evidence.weigh(found, listed)
    },
    holder: if holder == object { none } else { holder },
  }
}

// It's still missing, and only a label could be against it. Labels are sometimes put on the wrong
// thing.
pub fn Candidate.is_plausible(self) -> Bool {
  @holder is none and @evidence.material != :differs and @evidence.size != :differs
}

// Every entry that the label or one of its words leads to, and every missing one that the object
// looks like, apart from those that are ruled out. The likeliest comes first.
pub fn ranked(survey: Survey, ledger: Ledger, matches: Matches, object: Int) -> List<Candidate> {
  require 0 <= object < survey.objects.size
  claim if result.is_empty() { has_no_history(survey, ledger, object) }
  claim if has_no_history(survey, ledger, object) {
    result.is_empty() == has_no_lookalike(survey, ledger, matches, object)
  }

  found = survey.objects[object]
  by_label = survey.led_to_by(object)
  by_looks = missing_lookalikes(survey.entries, matches, found)

  not_ruled_out(survey, ledger, found, by_label + by_looks)
    .map(entry => candidate(survey, matches, object, entry))
    .sorted_by(it => (not it.is_plausible(), -it.evidence.score()))
}

fn missing_lookalikes(entries: [Entry], matches: Matches, object: Object) -> List<Int> {
  claim every position in result { 0 <= position < entries.size }
  claim every position, entry in entries {
    result.has(position) == (not matches.by_entry.has(position) and looks_like(object, entry))
  }

  var positions = List<Int>()
  for position, entry in entries {
    if not matches.by_entry.has(position) and looks_like(object, entry) { positions.push(position) }
  }

  positions
}

fn not_ruled_out(survey: Survey, ledger: Ledger, object: Object, entries: [Int]) -> List<Int> {
  claim result.is_empty() == are_ruled_out(survey, ledger, object, entries)

  distinct = Set.of(entries).into_list()
  distinct.filter(entry => not ledger.is_ruled_out(object.id, survey.entries[entry].id()))
}

spec fn are_ruled_out(survey: Survey, ledger: Ledger, object: Object, entries: [Int]) -> Bool {
  every entry in entries {
    survey.entries.get(entry) is some(it) and ledger.is_ruled_out(object.id, it.id())
  }
}

// The registrar has ruled out every entry that's on the label.
pub spec fn has_no_history(survey: Survey, ledger: Ledger, position: Int) -> Bool {
  object = survey.objects.get(position) else return false
  every entry in survey.entries {
    if is_on_label(object.label, entry, survey.entries) {
      ledger.is_ruled_out(object.id, entry.id())
    }
  }
}

// She has ruled out every missing entry that the object looks like.
pub spec fn has_no_lookalike(
  survey: Survey,
  ledger: Ledger,
  matches: Matches,
  position: Int,
) -> Bool {
  object = survey.objects.get(position) else return false
  every i, entry in survey.entries {
    if not matches.by_entry.has(i) and looks_like(object, entry) {
      ledger.is_ruled_out(object.id, entry.id())
    }
  }
}

// The numbers that the object's label could be an unlisted part of.
pub fn numbers_with_part(survey: Survey, object: Int) -> List<Text> {
  rest = survey.objects[object].label.without_ending()
  found = survey.part_of[object].filter_map(entry => evidence.fit_of(rest, survey.entries[entry]))
  Map.of(found, fit => (fit.number.key, fit.number.text)).values()
}

// The words of the object's label that lead to an entry, as they're written.
pub fn leading_words(survey: Survey, object: Int) -> List<Text> {
  leading = survey.words[object].filter(it => not it.entries.is_empty())
  Set.of(leading.map(it => copy it.label.written)).into_list()
}

// The plausible candidates that have nearly as much going for them as the first, and any that the
// object matches in everything but its label.
pub fn front_runners(ranked: [Candidate]) -> List<Candidate> {
  best = ranked.first()?.evidence.score() else 0
  ranked.filter(it => {
    looks = [it.evidence.material, it.evidence.size, it.evidence.description]
    it.is_plausible() and (it.evidence.score() >= best - 2 or looks.all(each => each == :agrees))
  })
}

// Without a label to go on, two of the material, the size and the description have to agree, and
// none may differ.
fn looks_like(object: Object, entry: Entry) -> Bool {
  material = entry.material.compare(object.material)
  if material == :differs { return false }
  size = entry.size.compare(object.size)
  if size == :differs { return false }
  if material == :agrees and size == :agrees { return true }
  (material != :unknown or size != :unknown)
    and evidence.share_a_word(entry.description, object.description)
}

// The first entries that have every typed word in a number of theirs, or in their description.
pub fn search(entries: [Entry], typed: Str, limit: Int) -> List<Int> {
  var found = List<Int>()
  for position, entry in entries {
    if typed.is_blank() or found.size == limit { break }
    numbers = ([entry.number] + entry.aliases).map(number => number.text).join(" ")
    searched = "{numbers} {entry.description}"
    if typed.words().all(word => text_search.contains(searched, word)) { found.push(position) }
  }

  found
}
