// Which object fills which entry. Objects and entries are named by their positions in the survey.
import ./evidence { fits }
import ./ledger { Ledger }
import ./survey { Survey }

pub type Basis = confirmed | automatic

pub data Match { entry: Int, basis: Basis }

pub type Matches {
  pub readonly by_object: Map<Int, Match> = Map(),
  pub readonly by_entry: Map<Int, Int> = Map(),
}
  // One object never fills two entries, and one entry is never filled by two objects.
  claim every entry, object in @by_entry { @by_object.get(object)?.entry == entry }
  claim every object, found in @by_object { @by_entry.get(found.entry) == object }

fn Matches.add(edit self, object: Int, found: Match) {
  if @by_object.has(object) or @by_entry.has(found.entry) { return }
  @by_object[object] = found
  @by_entry[found.entry] = object
}

// Automatic matches are never saved. They're worked out afresh, so one goes as soon as a change to
// the lists puts it in doubt.
pub fn settle(survey: Survey, ledger: Ledger) -> Matches {
  claim are_justified(survey, ledger, result)

  var matches = Matches {}
  positions =
    Map.of(List.filled_by(survey.entries.size, i => i), i => (survey.entries[i].number.key, i))
  for object, each in survey.objects {
    if ledger.identities.get(each.id) is some(:entry(key)) and positions.get(key) is some(entry) {
      matches.add(object, Match { entry, basis: :confirmed })
    }
  }

  // Two objects that can only be the same entry are both left to the registrar.
  only_fits = List.filled_by(survey.objects.size, object => only_fit(survey, ledger, object))
  var rivals = Map<Int, Int>()
  for entry in only_fits { rivals.increment(entry else continue) }

  for object, only in only_fits {
    invariant are_justified(survey, ledger, matches)

    entry = only else continue
    weighed = evidence.weigh(survey.objects[object], survey.entries[entry])
    may_fit_more = survey.may_hide_fits and weighed.is_partial()
    if rivals.get(entry) == 1 and weighed.is_convincing() and not may_fit_more {
      matches.add(object, Match { entry, basis: :automatic })
    }
  }

  matches
}

// Entries that are filled or ruled out still count as fits, so that a doubtful label is never
// settled by elimination.
fn only_fit(survey: Survey, ledger: Ledger, object: Int) -> Int? {
  id = survey.objects[object].id
  [entry] = survey.fitting[object] else return none
  is_decided =
    ledger.identities.has(id) or ledger.is_ruled_out(id, survey.entries[entry].number.key)
  if is_decided { none } else { entry }
}

pub spec fn are_justified(survey: Survey, ledger: Ledger, matches: Matches) -> Bool {
  every object, found in matches.by_object { is_justified(survey, ledger, object, found) }
}

// Either the registrar said so, or the label fits this entry and no other, the evidence is
// convincing, and she has said nothing against it.
pub spec fn is_justified(survey: Survey, ledger: Ledger, position: Int, found: Match) -> Bool {
  object = survey.objects.get(position) else return false
  entry = survey.entries.get(found.entry) else return false
  match found.basis {
    :confirmed => ledger.identities.get(object.id) == :entry(entry.number.key)
    :automatic => {
      is_only_fit = every i, other in survey.entries {
        fits(object.label, other) == (i == found.entry)
      }

      is_only_fit
        and not (survey.may_hide_fits and evidence.weigh(object, entry).is_partial())
        and evidence.weigh(object, entry).is_convincing()
        and not ledger.identities.has(object.id)
        and not ledger.is_ruled_out(object.id, entry.number.key)
    }
  }
}

// The harms themselves, in the words of the brief.
pub proof fn never_guesses(survey: Survey, ledger: Ledger, object: Int, one: Int, other: Int) {
  require 0 <= object < survey.objects.size and 0 <= one < other < survey.entries.size

  spec matches = settle(survey, ledger)
  spec label = survey.objects[object].label

  claim not (matches.by_entry.get(one) == object and matches.by_entry.get(other) == object)
  claim if fits(label, survey.entries[one]) and fits(label, survey.entries[other]) {
    matches.by_object.get(object)?.basis != :automatic
  }
}
