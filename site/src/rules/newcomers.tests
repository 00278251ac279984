import ./helpers { reported, surveyed }
import ./ledger { Ledger }
import ./outcome { Outcome }

const cups_and_saucer = "212a-b | Cup\n300 | Saucer"

test "an entry that was renumbered as one more part of a set has to be found too" {
  changes = each("300 → 212c", "212a-b, 300 → 500a-c", "212 → 500\n300 → 500c")
  expect reported(cups_and_saucer, ["212a", "212b"], changes) == (["212: 2 of 3"], ["300"])
  expect reported(cups_and_saucer, ["212a", "212b", "300"], changes).0 == ["212: 3 of 3, complete"]
}

test "an entry that has left the set again, or only shares its accession, stays apart" {
  changes = each("300 → 212c\n212c → 700", "212 → 1923.7.1\n300 → 1923.7.2")
  expect reported(cups_and_saucer, ["212a", "212b"], changes).0 == ["212: 2 of 2, complete"]
}

type SetHistory = kept | moved_whole | moved_by_parts | moved_singly
type Destination = old_number | new_number | next_accession | there_and_on

test "a set has every entry that's now one of its parts, however they came together, and no other" (
  history: SetHistory,
  destination: Destination,
  picks: [u8; 2],
  is_in_a_set: Bool,
  is_listed_first: Bool,
) {
  (old_number, first, second, third) = [
    ("212", "a", "b", "c"),
    ("212", ".1", ".2", ".3"),
    ("1850", "a", "b", "c"),
    ("1923.7", ".1", ".2", ".5"),
    ("1923.7.4", "a", "b", "c"),
  ][picks[0] % 5]
  (fresh, next) = [("500", "501"), ("C.31", "C.32"), ("1950.4.1", "1950.4.2")][picks[1] % 3]
  parts = "{old_number}{first}, {old_number}{second}"
  var changes: List<Text> = match history {
    :kept => []
    :moved_whole => ["{old_number}|{fresh}"]
    :moved_by_parts => ["{parts}|{fresh}{first}, {fresh}{second}"]
    :moved_singly => [first, second].map(part => "{old_number}{part}|{fresh}{part}")
  }

  new_number = if history == :kept { old_number } else { fresh }
  changes += match destination {
    :old_number => ["400|{old_number}{third}"]
    :new_number => ["400|{new_number}{third}"]
    :next_accession => ["400|{next}"]
    :there_and_on => ["400|{new_number}{third}", "{new_number}{third}|700"]
  }

  var lines: List<Text> = ["{parts}|Cups", if is_in_a_set { "400-401|Jugs" } else { "400|Jug" }]
  if is_listed_first {
    lines.reverse()
    changes.reverse()
  }

  survey = surveyed(lines.join("\n"), [], changes.join("\n"))
  cups = survey.entries.first_where(it => it.description == "Cups")?.set else -1
  size = if destination is :old_number | :new_number { survey.entries.size } else { 2 }
  expect (survey.entries.count(it => it.set == cups), survey.sets[cups].name) == (size, "Cups")
}

test "a letter or a title makes a set for an entry to join, but a lone entry's accession doesn't" {
  (lone, now, sets) = each(
    ("212a|Cup", "212b", 1),
    ("212|Tea service\n212.1|Cup", "212.2", 1),
    ("1923.7.1|Cup", "1923.7.2", 0),
    ("212|Cup", "212a", 0),
  )
  expect reported("{lone}\n300|Saucer", [], "300|{now}").0.size == sets
}

test "a year gathers no entry that's renumbered into it" {
  expect reported("1911.1-2|Cups\n300|Saucer", [], "300|1911.3").0 == ["1911.1-2: 0 of 2"]
}

fn sets_after(changes: Str) -> List<List<Int>> {
  survey = surveyed("212a-b|Cups\n213/1-2|Jugs\n214|Fan", [], changes)
  Outcome(survey, Ledger()).sets.map(it => it.parts)
}

test "a number that passed from one set to another joins no sets, and nor does a clash" {
  changes = each("212-214|213-215", "212, 213|213, 212", "214|212b", "212b|500a\n214|500b")
  expect sets_after(changes) == [[0, 1], [2, 3]]
}

test "an entry that's renumbered into a set brings its own set with it" {
  expect sets_after("214|213k") == [[0, 1], [2, 3, 4]] and sets_after("212a|213k") == [[0, 1, 2, 3]]
}

test "a label with a set's number fits an entry that was renumbered into it" {
  changes = each("300|212.3", "212|77\n300|77.3", "212.1|77.1\n212.2|77.2\n300|77.3")
  label = if changes.contains("77") { "77" } else { "212" }
  expect surveyed("212/1-2|Cups\n300|Saucer", [label], changes).fitting == [[0, 1, 2]]
}
