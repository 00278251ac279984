// Where every object and every set stands, given the lists and the decisions so far.
import ./candidates
import ./evidence { fits }
import ./ledger { Holding, Ledger, Serial }
import ./matching { Match, Matches }
import ./sets { Tally }
import ./survey { Survey }

pub type Standing =
  | matched(Match)
  | numbered(Serial)
  | doubtful    // There's an entry, or an unread line, that it might be.
  | no_history  // There's none.

pub fn Standing.is_open(self) -> Bool { self is :doubtful | :no_history }

pub data Outcome {
  matches: Matches,
  // One for each object.
  standings: List<Standing>,
  sets: List<Tally>,
  missing: List<Int>,
  // For a missing entry, the unmatched objects for which it's a front runner. Better evidence
  // goes first, and ties go in the inventory's order.
  leads: Map<Int, List<Int>>,
}

pub fn Outcome.new(survey: Survey, ledger: Ledger) -> Outcome {
  claim matching.are_justified(survey, ledger, result.matches)
  claim matching.honours_confirmations(survey, ledger, result.matches)
  claim matching.settles_clear_labels(survey, ledger, result.matches)
  claim sets.are_all_sets(survey, result.matches, result.sets)
  claim sets.are_all_missing(survey, result.matches, result.missing)
  claim result.standings.size == survey.objects.size
  claim every object, standing in result.standings {
    match (result.matches.by_object.get(object), ledger.identities.get(survey.objects[object].id)) {
      (some(found), _) => standing == :matched(found)
      (none, some(:temporary(serial))) => standing == :numbered(serial)
      else => standing is :doubtful | :no_history
    }
  }

  // The harm: an object that the register knows is offered a number that can't be taken back.
  claim every object, standing in result.standings {
    if standing == :no_history {
      candidates.has_no_history(survey, ledger, object) and not may_be_unread(survey, object)
    }
  }

  // Nor is an object kept waiting for nothing.
  claim every object, standing in result.standings {
    if standing == :doubtful {
      not candidates.has_no_history(survey, ledger, object)
        or not candidates.has_no_lookalike(survey, ledger, result.matches, object)
        or may_be_unread(survey, object)
    }
  }

  // And another: two objects are given tags with the same number.
  claim every one, standing in result.standings {
    every other in 0..one {
      not (standing is :numbered(_) and standing == result.standings[other])
    }
  }

  matches = matching.settle(survey, ledger)
  var standings = List<Standing>(), leads = Map<Int, List<(Int, Int)>>()
  for object, each in survey.objects {
    invariant standings.size == object

    if matches.by_object.get(object) is some(found) {
      standings.push(:matched(found))
      continue
    }

    ranked = candidates.ranked(survey, ledger, matches, object)
    for candidate in candidates.front_runners(ranked) {
      leads.get_or_insert(candidate.entry, []).push((-candidate.evidence.score(), object))
    }

    standings.push(match ledger.identities.get(each.id) {
      some(:temporary(serial)) => :numbered(serial)
      else => if ranked.is_empty() and not survey.waits_for_a_line(object) {
        :no_history
      } else {
        :doubtful
      }
    })
  }

  Outcome {
    standings,
    sets: sets.tallies(survey, matches),
    missing: sets.missing(survey, matches),
    leads: in_order(leads),
    matches,
  }
}

fn in_order(leads: Map<Int, List<(Int, Int)>>) -> Map<Int, List<Int>> {
  var ordered = Map<Int, List<Int>>()
  for entry, found in leads { ordered[entry] = found.sorted().map(it => it.1) }

  ordered
}

// The label fits no entry, even without its ending, and there's a line that couldn't be read.
spec fn may_be_unread(survey: Survey, object: Int) -> Bool {
  label = survey.objects.get(object)?.label else return false
  survey.may_hide_fits and label.has_number() and every entry in survey.entries {
    not fits(label, entry) and not fits(label.without_ending(), entry)
  }
}

pub fn Outcome.objects_where(self, is_wanted: fn(Standing) -> Bool) -> List<Int> {
  List.filled_by(@standings.size, object => object).filter(object => is_wanted(@standings[object]))
}

// The object that's `proposed` for the entry comes first, even if it's no front runner.
pub fn Outcome.leads_for(self, entry: Int, proposed: Map<Int, Int>) -> List<Int> {
  leads = @leads.get(entry) else []
  first = proposed.get(entry) else return leads
  [first] + leads.filter(object => object != first)
}

pub fn Outcome.is_confirmed(self, entry: Int) -> Bool {
  @matches.by_entry.get(entry) is some(object) and @matches.by_object[object].basis == :confirmed
}

// The entries that objects have without a confirmation, which the ledger knows nothing of.
pub fn Outcome.automatic_holdings(self, survey: Survey) -> List<Holding> {
  @matches.by_object
    .filter((_, found) => found.basis == :automatic)
    .map((object, found) => Holding {
      object: survey.objects[object].id,
      identity: :entry(survey.entries[found.entry].id()),
    })
}

// Confirmations whose object or entry is no longer in the lists. They count again if it comes back.
pub fn Outcome.set_aside(self, ledger: Ledger) -> Int {
  ledger.identities.count((_, identity) => identity is :entry(_))
    - @matches.by_object.count((_, found) => found.basis == :confirmed)
}
