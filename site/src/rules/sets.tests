import ./ledger { Ledger }
import ./survey { Lists }

// Each set, as in "42: 2 of 3", and then the numbers that are missing.
fn reported(register: Str, labels: [Str]) -> (List<Text>, List<Text>) {
  inventory = List.filled_by(labels.size, i => "S{i}|A|{labels[i]}|Thing").join("\n")
  survey = Survey(Lists { register, inventory })
  matches = matching.settle(survey, Ledger())
  sets = tallies(survey, matches).map(it => {
    "{survey.sets[it.set].number}: {it.found} of {it.parts.size}{if it.is_complete { ", complete" } else { "" }}"
  })

  (sets, missing(survey, matches).map(entry => survey.entries[entry].number.text))
}

test "a set is complete once its last part is found, wherever that's listed" {
  register = "42a-b|Cups\n9|Key\n42c|Jug"
  expect reported(register, ["42a", "42b"]) == (["42: 2 of 3"], ["9", "42c"])
  expect reported(register, ["42a", "42b", "42c"]) == (["42: 3 of 3, complete"], ["9"])
}

test "as many objects as parts isn't enough" {
  expect reported("42a-b|Cups", ["42a", "42a"]) == (["42: 0 of 2"], ["42a", "42b"])
  expect reported("42a-b|Cups", ["42a-b"]) == (["42: 0 of 2"], ["42a", "42b"])
}

test "a line that can't be read keeps its set from being complete" {
  expect reported("42a-b|Cups\n42c-|Saucers", ["42a", "42b"]) == (["42: 2 of 2"], [])
}

test "empty lists have no sets" { expect reported("", []) == ([], []) }
