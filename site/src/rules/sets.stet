// Which sets are complete, and which parts are still missing.
import ./matching { Matches }
import ./register { Entry }
import ./survey { Survey, ascends }

// `set` is a position among the survey's sets, and `parts` among its entries.
pub data Tally { key set: Int, parts: List<Int>, found: Int, is_complete: Bool }

// A set is complete only when every listed part is found, and no line about it is left unread.
pub spec fn is_true(survey: Survey, matches: Matches, counted: Tally) -> Bool {
  heading = survey.sets.get(counted.set) else return false
  all_found = every position, entry in survey.entries {
    if entry.set == counted.set { matches.by_entry.has(position) }
  }

  counted.is_complete
      == (all_found and not counted.parts.is_empty() and heading.unread_lines.is_empty())
    and are_parts(survey.entries, counted.set, counted.parts)
    and counted.found == counted.parts.count(part => matches.by_entry.has(part))
}

// Each of the set's entries is there once, and nothing else is.
pub spec fn are_parts(entries: [Entry], set: Int, parts: [Int]) -> Bool {
  are_in_set = every part in parts { 0 <= part < entries.size and entries[part].set == set }
  are_in_set and ascends(parts) and every position, entry in entries {
    if entry.set == set { parts.has(position) }
  }
}

pub fn tally(survey: Survey, matches: Matches, set: Int) -> Tally {
  require 0 <= set < survey.sets.size
  claim result.set == set and is_true(survey, matches, result)

  parts = parts_of(survey.entries, set)
  is_whole = not parts.is_empty() and parts.all(part => matches.by_entry.has(part))
  Tally {
    set,
    found: parts.count(part => matches.by_entry.has(part)),
    is_complete: is_whole and survey.sets[set].unread_lines.is_empty(),
    parts,
  }
}

fn parts_of(entries: [Entry], set: Int) -> List<Int> {
  claim are_parts(entries, set, result)

  var parts = List<Int>()
  for position, entry in entries {
    if entry.set == set { parts.push(position) }
  }

  parts
}

// Every set with two or more entries is reported, once and truly. An entry that stands alone isn't.
pub spec fn are_all_sets(survey: Survey, matches: Matches, reported: [Tally]) -> Bool {
  are_true = every it in reported { is_true(survey, matches, it) and it.parts.size > 1 }
  are_distinct = every i in 1..reported.size { reported[i - 1].set < reported[i].set }
  are_true and are_distinct and every set in 0..survey.sets.size {
    if has_several_parts(survey.entries, set) {
      any it in reported { it.set == set }
    }
  }
}

pub spec fn has_several_parts(entries: [Entry], set: Int) -> Bool {
  any later in 0..entries.size {
    entries[later].set == set and any earlier in 0..later { entries[earlier].set == set }
  }
}

pub fn tallies(survey: Survey, matches: Matches) -> List<Tally> {
  claim are_all_sets(survey, matches, result)

  var reported = List<Tally>()
  for set in 0..survey.sets.size {
    counted = tally(survey, matches, set)
    if counted.parts.size > 1 { reported.push(counted) }
  }

  reported
}

// Each entry that no object fills is there once, and nothing else is.
pub spec fn are_all_missing(survey: Survey, matches: Matches, positions: [Int]) -> Bool {
  are_entries = every position in positions { 0 <= position < survey.entries.size }
  are_entries and ascends(positions) and every position in 0..survey.entries.size {
    positions.has(position) == not matches.by_entry.has(position)
  }
}

pub fn missing(survey: Survey, matches: Matches) -> List<Int> {
  claim are_all_missing(survey, matches, result)

  var positions = List<Int>()
  for position in 0..survey.entries.size {
    if not matches.by_entry.has(position) { positions.push(position) }
  }

  positions
}

// The harm: someone is told that a set is whole, and it's one object short.
pub proof fn each_part_has_its_own_object(
  survey: Survey,
  matches: Matches,
  set: Int,
  one: Int,
  other: Int,
) {
  require 0 <= set < survey.sets.size and 0 <= one < other < survey.entries.size
  require survey.entries[one].set == set and survey.entries[other].set == set

  claim if tally(survey, matches, set).is_complete {
    matches.by_entry.has(one)
      and matches.by_entry.has(other)
      and matches.by_entry.get(one) != matches.by_entry.get(other)
  }
}
