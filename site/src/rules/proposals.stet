// Which waiting objects to propose for a set's missing parts. Nothing here is saved or counted.
import ./candidates
import ./evidence
import ./ledger { Ledger }
import ./outcome { Outcome }
import ./survey { Survey, is_on_label }

// The object that's chosen for each part, both by their positions in the survey.
pub type Choices { pub readonly by_part: Map<Int, Int> = Map() }
  // No object is chosen twice.
  claim every one, first in @by_part {
    every other, second in @by_part { first != second or one == other }
  }

pub fn Choices.new() -> Choices { Choices {} }

pub fn Choices.has_object(self, object: Int) -> Bool { @by_part.any((_, it) => it == object) }

// An object that's chosen for another part is refused.
pub fn Choices.choose(edit self, part: Int, object: Int) {
  claim if (old self).has_object(object) { self == old self } else { @by_part.get(part) == object }

  if not @has_object(object) { @by_part[part] = object }
}

pub fn Choices.clear(edit self, part: Int) { @by_part.swap_remove(part) }

data Pair { score: Int, part: Int, object: Int }

// Better evidence goes first, and ties go in the lists' order.
pub fn propose(survey: Survey, ledger: Ledger, outcome: Outcome, set: Int) -> Choices {
  claim every part, object in result.by_part {
    may_propose(survey, ledger, outcome, set, part, object)
  }

  pairs = List
    .filled_by(survey.objects.size, object => object)
    .filter(object => only_set(survey, outcome, object) == set)
    .flat_map(object => pairs_for(survey, ledger, outcome, object))
  in_turn(pairs)
}

// What's proposed for each part, in all the sets. No object has pairs in two sets, so they can
// share one round. An entry that stands alone is never placed.
pub fn propose_all(survey: Survey, ledger: Ledger, outcome: Outcome) -> Map<Int, Int> {
  sets = Set.of(outcome.sets.map(it => it.set))
  pairs = List
    .filled_by(survey.objects.size, object => object)
    .filter(object => only_set(survey, outcome, object) is some(set) and sets.has(set))
    .flat_map(object => pairs_for(survey, ledger, outcome, object))
  in_turn(pairs).by_part
}

fn in_turn(pairs: [Pair]) -> Choices {
  claim every part, object in result.by_part {
    any pair in pairs { pair.part == part and pair.object == object }
  }

  // `choose` would refuse a taken object too, but only by searching all the choices.
  var choices = Choices(), taken = Set<Int>()
  for pair in pairs.sorted_by(it => (-it.score, it.part, it.object)) {
    if choices.by_part.has(pair.part) or not taken.add(pair.object) { continue }
    choices.choose(pair.part, pair.object)
  }

  choices
}

// These three are written from the README, and mustn't call the code below, which they check.
spec fn may_propose(
  survey: Survey,
  ledger: Ledger,
  outcome: Outcome,
  set: Int,
  part: Int,
  object: Int,
) -> Bool {
  waits_within(survey, outcome, object, set) and could_fill(survey, ledger, outcome, object, part)
}

spec fn waits_within(survey: Survey, outcome: Outcome, object: Int, set: Int) -> Bool {
  opaque

  label = survey.objects.get(object)?.label else return false
  outcome.standings.get(object) is some(:doubtful | :no_history) and every entry in survey.entries {
    if is_on_label(label, entry, survey.entries) { entry.set == set }
  }
}

spec fn could_fill(
  survey: Survey,
  ledger: Ledger,
  outcome: Outcome,
  object: Int,
  part: Int,
) -> Bool {
  opaque

  found = survey.objects.get(object) else return false
  entry = survey.entries.get(part) else return false
  (material, size) = (entry.material.compare(found.material), entry.size.compare(found.size))
  is_on_label(found.label, entry, survey.entries)
    and not outcome.matches.by_entry.has(part)
    and not ledger.is_ruled_out(found.id, entry.id())
    and material != :differs
    and size != :differs
    and (size == :agrees or evidence.share_a_word(entry.description, found.description))
}

// The set that a waiting object's label leads to, if it leads nowhere else. Entries that are filled
// or ruled out still count.
fn only_set(survey: Survey, outcome: Outcome, object: Int) -> Int? {
  claim if result is some(set) { waits_within(survey, outcome, object, set) }

  if not outcome.standings[object].is_open() { return none }
  entries = survey.led_to_by(object)
  set = survey.entries[try entries.first()].set
  if entries.all(it => survey.entries[it].set == set) { set } else { none }
}

fn pairs_for(survey: Survey, ledger: Ledger, outcome: Outcome, object: Int) -> List<Pair> {
  claim every pair in result {
    pair.object == object and could_fill(survey, ledger, outcome, object, pair.part)
  }

  var pairs = List<Pair>()
  for part in survey.led_to_by(object) {
    is_ruled_out = ledger.is_ruled_out(survey.objects[object].id, survey.entries[part].id())
    if is_ruled_out or outcome.matches.by_entry.has(part) { continue }
    weighed = candidates.candidate(survey, outcome.matches, object, part).evidence
    is_alike = weighed.size == :agrees or weighed.description == :agrees
    if is_alike and weighed.material != :differs and weighed.size != :differs {
      pairs.push(Pair { score: weighed.score(), part, object })
    }
  }

  pairs
}

// The next set that has proposals, going round to the start.
pub fn next_set(survey: Survey, ledger: Ledger, outcome: Outcome, after: Int) -> Int? {
  var sets = Set<Int>()
  for object in 0..survey.objects.size {
    set = only_set(survey, outcome, object) else continue
    if set == after or sets.has(set) { continue }
    if not pairs_for(survey, ledger, outcome, object).is_empty() { sets.add(set) }
  }

  outcome.sets.map(it => it.set).filter(set => sets.has(set)).min_by(set => (set < after, set))
}
