// The entries that an object might be, for the registrar to choose from.
import text_search
import ./evidence { Evidence }
import ./inventory { Object }
import ./ledger { Ledger }
import ./matching { Matches }
import ./register { Entry }
import ./survey { Survey }

pub data Candidate {
  key entry: Int,
  evidence: Evidence,
  // Another object that fills the entry now.
  holder: Int?,
}

pub fn candidate(survey: Survey, matches: Matches, object: Int, entry: Int) -> Candidate {
  holder = matches.by_entry.get(entry)
  Candidate {
    entry,
    evidence: evidence.weigh(survey.objects[object], survey.entries[entry]),
    holder: if holder == object { none } else { holder },
  }
}

// It's still missing, and only a label could be against it. Labels are sometimes put on the wrong
// thing.
pub fn Candidate.is_plausible(self) -> Bool {
  @holder is none and @evidence.material != :differs and @evidence.size != :differs
}

// Every entry that the label fits, and every missing one that the object looks like, apart from
// those that are ruled out. The likeliest comes first.
pub fn ranked(survey: Survey, ledger: Ledger, matches: Matches, object: Int) -> List<Candidate> {
  found = survey.objects[object]
  var entries = copy survey.fitting[object]
  for position, entry in survey.entries {
    if not matches.by_entry.has(position) and looks_like(found, entry) { entries.push(position) }
  }

  Set.of(entries)
    .into_list()
    .filter(entry => not ledger.is_ruled_out(found.id, survey.entries[entry].number.key))
    .map(entry => candidate(survey, matches, object, entry))
    .sorted_by(it => (not it.is_plausible(), -it.evidence.score()))
}

// The plausible candidates that have nearly as much going for them as the first, and any that the
// object matches in everything but its label.
pub fn front_runners(ranked: [Candidate]) -> List<Candidate> {
  best = ranked.first()?.evidence.score() else 0
  ranked.filter(it => {
    looks = [it.evidence.material, it.evidence.size, it.evidence.description]
    it.is_plausible() and (it.evidence.score() >= best - 2 or looks.all(each => each == :agrees))
  })
}

// Without a label to go on, two of the material, the size and the description have to agree, and
// none may differ.
fn looks_like(object: Object, entry: Entry) -> Bool {
  material = entry.material.compare(object.material)
  if material == :differs { return false }
  size = entry.size.compare(object.size)
  if size == :differs { return false }
  if material == :agrees and size == :agrees { return true }
  (material != :unknown or size != :unknown)
    and evidence.share_a_word(entry.description, object.description)
}

// The first entries that have every typed word in a number of theirs, or in their description.
pub fn search(entries: [Entry], typed: Str, limit: Int) -> List<Int> {
  var found = List<Int>()
  for position, entry in entries {
    if typed.is_blank() or found.size == limit { break }
    numbers = ([entry.number] + entry.aliases).map(number => number.text).join(" ")
    searched = "{numbers} {entry.description}"
    if typed.words().all(word => text_search.contains(searched, word)) { found.push(position) }
  }

  found
}
