// Which sets are complete, and which parts are still missing.
import ./matching { Matches }
import ./register { Entry }
import ./survey { Survey }

// `set` is a position among the survey's sets, and `parts` among its entries.
pub data Tally { key set: Int, parts: List<Int>, found: Int, is_complete: Bool }

pub fn tally(survey: Survey, matches: Matches, set: Int) -> Tally {
  require 0 <= set < survey.sets.size
  spec all_found = every position, entry in survey.entries {
    if entry.set == set { matches.by_entry.has(position) }
  }

  // A set is complete only when every listed part is found, and no line about it is left unread.
  claim result.is_complete
    == (all_found and not result.parts.is_empty() and survey.sets[set].unread_lines.is_empty())
  claim every position, entry in survey.entries { result.parts.has(position) == (entry.set == set) }
  claim result.found == result.parts.count(part => matches.by_entry.has(part))

  parts = parts_of(survey.entries, set)
  is_whole = not parts.is_empty() and parts.all(part => matches.by_entry.has(part))
  Tally {
    set,
    found: parts.count(part => matches.by_entry.has(part)),
    is_complete: is_whole and survey.sets[set].unread_lines.is_empty(),
    parts,
  }
}

fn parts_of(entries: [Entry], set: Int) -> List<Int> {
  claim every part in result { 0 <= part < entries.size and entries[part].set == set }
  claim every position, entry in entries {
    if entry.set == set { result.has(position) }
  }

  var parts = List<Int>()
  for position, entry in entries {
    if entry.set == set { parts.push(position) }
  }

  parts
}

// An entry that stands alone isn't reported as a set.
pub fn tallies(survey: Survey, matches: Matches) -> List<Tally> {
  List
    .filled_by(survey.sets.size, set => tally(survey, matches, set))
    .filter(it => it.parts.size > 1)
}

pub fn missing(survey: Survey, matches: Matches) -> List<Int> {
  claim every position in 0..survey.entries.size {
    result.has(position) == not matches.by_entry.has(position)
  }

  var positions = List<Int>()
  for position in 0..survey.entries.size {
    if not matches.by_entry.has(position) { positions.push(position) }
  }

  positions
}

// The harm: someone is told that a set is whole, and it's one object short.
pub proof fn each_part_has_its_own_object(
  survey: Survey,
  matches: Matches,
  set: Int,
  one: Int,
  other: Int,
) {
  require 0 <= set < survey.sets.size and 0 <= one < other < survey.entries.size
  require survey.entries[one].set == set and survey.entries[other].set == set

  claim if tally(survey, matches, set).is_complete {
    matches.by_entry.has(one)
      and matches.by_entry.has(other)
      and matches.by_entry.get(one) != matches.by_entry.get(other)
  }
}
