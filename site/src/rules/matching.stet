// Which object fills which entry. Objects and entries are named by their positions in the survey.
import ./evidence { fits }
import ./inventory { Object }
import ./ledger { Ledger }
import ./register { Entry }
import ./survey { Survey }

pub type Basis = confirmed | automatic

pub data Match { entry: Int, basis: Basis }

pub type Matches {
  pub readonly by_object: Map<Int, Match> = Map(),
  pub readonly by_entry: Map<Int, Int> = Map(),
}
  // One object never fills two entries, and one entry is never filled by two objects.
  claim every entry, object in @by_entry { @by_object.get(object)?.entry == entry }
  claim every object, found in @by_object { @by_entry.get(found.entry) == object }

fn Matches.add(edit self, object: Int, found: Match) {
  claim every other, earlier in old @by_object { @by_object.get(other) == earlier }
  claim if not (old @by_object).has(object) and not (old @by_entry).has(found.entry) {
    @by_object.get(object) == found
  }

  claim every other, now in @by_object {
    (old @by_object).get(other) == now or (other == object and now == found)
  }

  if @by_object.has(object) or @by_entry.has(found.entry) { return }
  @by_object[object] = found
  @by_entry[found.entry] = object
}

// Automatic matches are never saved. They're worked out afresh, so one goes as soon as a change to
// the lists puts it in doubt.
pub fn settle(survey: Survey, ledger: Ledger) -> Matches {
  claim are_justified(survey, ledger, result)
  claim honours_confirmations(survey, ledger, result)
  claim settles_clear_labels(survey, ledger, result)

  var matches = confirmed_matches(survey, ledger)

  // Two objects that can only be the same entry are both left to the registrar.
  only_fits = List.filled_by(survey.objects.size, object => only_fit(survey, ledger, object))
  contested = repeated_in(only_fits)
  for object, only in only_fits {
    invariant are_justified(survey, ledger, matches)
    invariant honours_confirmations(survey, ledger, matches)
    invariant every done, found in matches.by_object { done < object or found.basis == :confirmed }
    invariant every done in 0..object { is_settled_if_clear(survey, ledger, matches, done) }

    prove every entry in 0..survey.entries.size {
      if is_clear(survey, ledger, object, entry) { only == entry }
    }

    entry = only else continue
    is_sure = not contested.has(entry) and is_believed(survey, object, entry)
    prove is_sure == is_clear(survey, ledger, object, entry)
    if is_sure {
      prove not matches.by_object.has(object)
      prove if matches.by_entry.get(entry) is some(holder) {
        holder == object or is_confirmed(survey, ledger, holder, entry)
      }

      matches.add(object, Match { entry, basis: :automatic })
    }

    prove is_settled_if_clear(survey, ledger, matches, object)
  }

  matches
}

fn is_believed(survey: Survey, object: Int, entry: Int) -> Bool {
  proved require 0 <= object < survey.objects.size and 0 <= entry < survey.entries.size
  proved require fits(survey.objects[object].label, survey.entries[entry])
  claim result
    == has_enough_evidence(survey.objects[object], survey.entries[entry], survey.may_hide_fits)

  weighed = evidence.weigh(survey.objects[object], survey.entries[entry])
  may_fit_more = survey.may_hide_fits and weighed.is_partial()
  weighed.is_convincing() and not may_fit_more
}

fn confirmed_matches(survey: Survey, ledger: Ledger) -> Matches {
  claim are_justified(survey, ledger, result) and honours_confirmations(survey, ledger, result)

  var matches = Matches {}
  positions = Map.of(List.filled_by(survey.entries.size, i => i), i => (survey.entries[i].id(), i))
  prove every i, entry in survey.entries { positions.get(entry.id()) == i }
  prove every key, i in positions { survey.entries.get(i)?.id() == key }
  for object, each in survey.objects {
    invariant every done, found in matches.by_object {
      done < object
        and found.basis == :confirmed
        and is_confirmed(survey, ledger, done, found.entry)
    }

    invariant every done in 0..object {
      every entry in 0..survey.entries.size {
        if is_confirmed(survey, ledger, done, entry) {
          matches.by_object.get(done) == Match { entry, basis: :confirmed }
        }
      }
    }

    if ledger.identities.get(each.id) is some(:entry(key)) and positions.get(key) is some(entry) {
      prove not matches.by_entry.has(entry)
      matches.add(object, Match { entry, basis: :confirmed })
    }
  }

  matches
}

fn repeated_in(entries: [Int?]) -> Set<Int> {
  claim every i, each in entries {
    if each is some(entry) {
      result.has(entry) == any j in 0..entries.size { j != i and entries[j] == entry }
    }
  }

  var seen = Set<Int>(), repeated = Set<Int>()
  for at, each in entries {
    invariant every entry: Int {
      seen.has(entry) == any i in 0..at { entries[i] == entry }
    }

    invariant every entry: Int {
      repeated.has(entry) == any i in 0..at {
        entries[i] == entry and any j in 0..i { entries[j] == entry }
      }
    }

    entry = each else continue
    if not seen.add(entry) { repeated.add(entry) }
  }

  repeated
}

// Entries that are filled or ruled out still count as fits, so that a doubtful label is never
// settled by elimination. A piece's number is the registrar's own, so no label vouches for it.
fn only_fit(survey: Survey, ledger: Ledger, object: Int) -> Int? {
  require 0 <= object < survey.objects.size
  claim every entry: Int {
    (result == entry) == can_only_be(survey, ledger, object, entry)
  }

  id = survey.objects[object].id
  [entry] = survey.fitting[object] else return none
  is_decided = ledger.identities.has(id) or ledger.is_ruled_out(id, survey.entries[entry].id())
  if is_decided or survey.entries[entry].is_itemised() { none } else { entry }
}

pub spec fn are_justified(survey: Survey, ledger: Ledger, matches: Matches) -> Bool {
  every object, found in matches.by_object { is_justified(survey, ledger, object, found) }
}

pub spec fn is_justified(survey: Survey, ledger: Ledger, object: Int, found: Match) -> Bool {
  match found.basis {
    :confirmed => is_confirmed(survey, ledger, object, found.entry)
    :automatic => is_clear(survey, ledger, object, found.entry)
  }
}

// Every confirmation counts, as long as its object and its entry are listed.
pub spec fn honours_confirmations(survey: Survey, ledger: Ledger, matches: Matches) -> Bool {
  every object in 0..survey.objects.size {
    every entry in 0..survey.entries.size {
      if is_confirmed(survey, ledger, object, entry) {
        matches.by_object.get(object) == Match { entry, basis: :confirmed }
      }
    }
  }
}

pub spec fn settles_clear_labels(survey: Survey, ledger: Ledger, matches: Matches) -> Bool {
  every object in 0..survey.objects.size { is_settled_if_clear(survey, ledger, matches, object) }
}

// A clear label is matched, unless the registrar has given its entry to another object.
spec fn is_settled_if_clear(survey: Survey, ledger: Ledger, matches: Matches, object: Int) -> Bool {
  every entry in 0..survey.entries.size {
    if is_clear(survey, ledger, object, entry) {
      matches.by_object.get(object) == Match { entry, basis: :automatic }
        or any other in 0..survey.objects.size { is_confirmed(survey, ledger, other, entry) }
    }
  }
}

spec fn is_confirmed(survey: Survey, ledger: Ledger, object: Int, entry: Int) -> Bool {
  found = survey.objects.get(object) else return false
  listed = survey.entries.get(entry) else return false
  ledger.identities.get(found.id) == :entry(listed.id())
}

// The object can only be this entry, no other object can only be it, and there's evidence enough.
spec fn is_clear(survey: Survey, ledger: Ledger, object: Int, entry: Int) -> Bool {
  can_only_be(survey, ledger, object, entry)
    and has_enough_evidence(survey.objects[object], survey.entries[entry], survey.may_hide_fits)
    and every other in 0..survey.objects.size {
      other == object or not can_only_be(survey, ledger, other, entry)
    }
}

// The label fits this listed entry and no other, and the registrar has said nothing against it.
spec fn can_only_be(survey: Survey, ledger: Ledger, object: Int, entry: Int) -> Bool {
  opaque

  claim if result {
    0 <= object < survey.objects.size and 0 <= entry < survey.entries.size
  }

  found = survey.objects.get(object) else return false
  listed = survey.entries.get(entry) else return false
  is_only_fit = every i, other in survey.entries { fits(found.label, other) == (i == entry) }
  is_only_fit
    and listed.piece_id is none
    and not ledger.identities.has(found.id)
    and not ledger.is_ruled_out(found.id, listed.id())
}

// This is written from the README, and mustn't call `weigh` or `is_convincing`, which it checks.
spec fn has_enough_evidence(object: Object, entry: Entry, has_unread_line: Bool) -> Bool {
  opaque

  (material, size) = (entry.material.compare(object.material), entry.size.compare(object.size))
  has_own_number = object.label.could_be(entry.number)
    or any alias in entry.aliases { object.label.could_be(alias) }
  if has_own_number and not object.label.is_damaged {
    material != :differs and size != :differs
  } else {
    material == :agrees and size == :agrees and not has_unread_line
  }
}

// The harm: a piece is counted as found on the strength of a number that was made up for it.
pub proof fn never_matches_a_piece(survey: Survey, ledger: Ledger, object: Int, piece: Int) {
  require 0 <= piece < survey.entries.size and survey.entries[piece].piece_id is not none

  claim settle(survey, ledger).by_object.get(object) != Match { entry: piece, basis: :automatic }
}

// The harms themselves, in the words of the brief.
pub proof fn never_guesses(survey: Survey, ledger: Ledger, object: Int, one: Int, other: Int) {
  require 0 <= object < survey.objects.size and 0 <= one < other < survey.entries.size

  spec matches = settle(survey, ledger)
  spec label = survey.objects[object].label

  claim not (matches.by_entry.get(one) == object and matches.by_entry.get(other) == object)
  claim if fits(label, survey.entries[one]) and fits(label, survey.entries[other]) {
    matches.by_object.get(object)?.basis != :automatic
  }
}
