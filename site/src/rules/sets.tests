import ./helpers { surveyed }
import ./ledger { Ledger }

// Each set, as in "42: 2 of 3", and then the numbers that are missing.
fn reported(register: Str, labels: [Str], renumberings: Str = "") -> (List<Text>, List<Text>) {
  survey = surveyed(register, labels.map(label => "{label}|Thing"), renumberings)
  matches = matching.settle(survey, Ledger())
  sets = tallies(survey, matches).map(it => {
    "{survey.sets[it.set].number}: {it.found} of {it.parts.size}{if it.is_complete { ", complete" } else { "" }}"
  })

  (sets, missing(survey, matches).map(entry => survey.entries[entry].number.text))
}

test "a set is complete once its last part is found, wherever that's listed" {
  register = "42a-b|Cups\n9|Key\n42c|Jug"
  expect reported(register, ["42a", "42b"]) == (["42: 2 of 3"], ["9", "42c"])
  expect reported(register, ["42a", "42b", "42c"]) == (["42: 3 of 3, complete"], ["9"])
}

test "as many objects as parts isn't enough" {
  expect reported("42a-b|Cups", ["42a", "42a"]) == (["42: 0 of 2"], ["42a", "42b"])
  expect reported("42a-b|Cups", ["42a-b"]) == (["42: 0 of 2"], ["42a", "42b"])
}

test "a line that can't be read keeps its set from being complete" {
  expect reported("42a-b|Cups\n42c-|Saucers", ["42a", "42b"]) == (["42: 2 of 2"], [])
}

test "empty lists have no sets" { expect reported("", []) == ([], []) }

// Ways to write the set numbered #, as its Number and its Qty, each with the parts that it lists.
const ways: List<(Text, Text, Text)> = [
  ("#a-c", "", "#a #b #c"),
  ("# a & c", "2", "#a #c"),
  ("#", "3", "#.1 #.2 #.3"),
  ("#", "b-c", "#b #c"),
  ("#/1 to 2a-b", "", "#.1a #.1b #.2a #.2b"),
  ("#0–2", "", "#0 #1 #2"),
  ("#1a-b", "", "#1a #1b"),
  ("#1-3", "", "#1 #2 #3"),
]

test "with any one listed part gone from the shelves, no set that has its line is complete" (
  picks: [(u8, u8); 4],
  style: u8,
) {
  separator = ["|", "\t", ",", ";"][style % 4]
  line_end = ["\n", "\r\n", "\n\n"][style / 4 % 3]
  var register = ["No", "Qty", "Name"].join(separator), lines = List<List<Text>>()
  for (stem, way) in picks {
    (number, count, parts) = ways[way % 8]
    name = ["Cups", "\"Cups\"", "Cups 3\"", "\""][stem / 2 % 4]
    register += line_end + [number.replace("#", "{stem % 2 + 1}"), count, name].join(separator)
    lines.push(parts.replace("#", "{stem % 2 + 1}").words().list().map(it => Text(it)))
  }

  all_parts = Set.of(lines.flat_map(parts => parts)).into_list()
  for gone in all_parts {
    survey = surveyed(register, all_parts.filter(it => it != gone).map(it => "{it}|Cup"))
    for set in tallies(survey, matching.settle(survey, Ledger())).filter(it => it.is_complete) {
      found = set.parts.map(part => survey.entries[part].number.text)
      expect not lines.any(parts => parts.has(gone) and parts.any(part => found.has(part)))
    }
  }
}

test "a line that lists several parts isn't taken for one of them" {
  expect reported("212-212c|Cups\n212d-e|Jugs", ["212c", "212d", "212e"]).0 == ["212: 2 of 2"]
  expect reported("42a-b|Cups\n42c 42d|Jugs", ["42a", "42b"]).0 == ["42: 2 of 2"]
  expect reported("No|Name|Qty\n212|Cups and jug|6 + 1", ["212.6", "212.1"]).0 == []
  expect reported("No|Name|Qty\n212|Cups|(6)", []).1 == []
  expect reported("212.1, 212a|Cups", []).1 == []
}

test "an unread line keeps a set from being complete, wherever on it the set is named" {
  line = each("42c Jug 3 in, China", "9?, 42c|Jug", "4?c|Jug", "|42c|Jug")
  register = "42a-b|Cups\n43|Fan\n44|Key\n{line}\n45|Box"
  expect reported(register, ["42a", "42b"]).0 == ["42: 2 of 2"]
}

const cups_and_saucer = "212a-b | Cup\n300 | Saucer"

test "an entry that was renumbered as one more part of a set has to be found too" {
  changes = each("300 → 212c", "212a-b, 300 → 500a-c", "212 → 500\n300 → 500c")
  expect reported(cups_and_saucer, ["212a", "212b"], changes) == (["212: 2 of 3"], ["300"])
  expect reported(cups_and_saucer, ["212a", "212b", "300"], changes).0 == ["212: 3 of 3, complete"]
}

test "an entry that has left the set again, or only shares its accession, stays apart" {
  changes = each("300 → 212c\n212c → 700", "212 → 1923.7.1\n300 → 1923.7.2")
  expect reported(cups_and_saucer, ["212a", "212b"], changes).0 == ["212: 2 of 2, complete"]
}

type SetHistory = kept | moved_whole | moved_by_pieces | moved_singly
type Destination = old_number | new_number | next_accession | there_and_on

test "a set has every entry that's now one of its parts, however they came together, and no other" (
  history: SetHistory,
  destination: Destination,
  picks: [u8; 2],
  is_in_a_set: Bool,
  is_listed_first: Bool,
) {
  (old_number, first, second, third) = [
    ("212", "a", "b", "c"),
    ("212", ".1", ".2", ".3"),
    ("1850", "a", "b", "c"),
    ("1923.7", ".1", ".2", ".5"),
    ("1923.7.4", "a", "b", "c"),
  ][picks[0] % 5]
  (fresh, next) = [("500", "501"), ("C.31", "C.32"), ("1950.4.1", "1950.4.2")][picks[1] % 3]
  parts = "{old_number}{first}, {old_number}{second}"
  var changes: List<Text> = match history {
    :kept => []
    :moved_whole => ["{old_number}|{fresh}"]
    :moved_by_pieces => ["{parts}|{fresh}{first}, {fresh}{second}"]
    :moved_singly => [first, second].map(part => "{old_number}{part}|{fresh}{part}")
  }

  new_number = if history == :kept { old_number } else { fresh }
  changes += match destination {
    :old_number => ["400|{old_number}{third}"]
    :new_number => ["400|{new_number}{third}"]
    :next_accession => ["400|{next}"]
    :there_and_on => ["400|{new_number}{third}", "{new_number}{third}|700"]
  }

  var lines: List<Text> = ["{parts}|Cups", if is_in_a_set { "400-401|Jugs" } else { "400|Jug" }]
  if is_listed_first {
    lines.reverse()
    changes.reverse()
  }

  survey = surveyed(lines.join("\n"), [], changes.join("\n"))
  cups = survey.entries.first_where(it => it.description == "Cups")?.set else -1
  size = if destination is :old_number | :new_number { survey.entries.size } else { 2 }
  expect (survey.entries.count(it => it.set == cups), survey.sets[cups].name) == (size, "Cups")
}

test "a letter or a title makes a set for an entry to join, but a lone entry's accession doesn't" {
  (lone, now, sets) = each(
    ("212a|Cup", "212b", 1),
    ("212|Tea service\n212.1|Cup", "212.2", 1),
    ("1923.7.1|Cup", "1923.7.2", 0),
    ("212|Cup", "212a", 0),
  )
  expect reported("{lone}\n300|Saucer", [], "300|{now}").0.size == sets
}

test "a year gathers no entry that's renumbered into it" {
  expect reported("1911.1-2|Cups\n300|Saucer", [], "300|1911.3").0 == ["1911.1-2: 0 of 2"]
}
