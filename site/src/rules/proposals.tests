import ./helpers { surveyed }

// The proposals for the first set, as in "50a S2".
fn proposed(survey: Survey, ledger: Ledger = Ledger()) -> List<Text> {
  choices = propose(survey, ledger, Outcome(survey, ledger), survey.entries[0].set)
  choices.by_part
    .map((part, object) => "{survey.entries[part].number.text} {survey.objects[object].name}")
    .sorted()
}

const spoons = "50a-d|Spoon|Silver|L 5 in\n51|Spoon|Silver|L 5 in"

test "an object is proposed only if its label leads nowhere outside the set, and nothing differs" {
  labels = ["50b", "50", "50", "5?", ""]
  others: List<Text> = ["50|Spoon|Silver|L 20 cm", "50|Spoon|Glass|L 12.7 cm"]
  survey = surveyed(spoons, labels.map(it => "{it}|Spoon|Silver|L 12.7 cm") + others)
  var ledger = Ledger()
  expect proposed(survey) == ["50a S2", "50c S3"]
  ledger.rule_out("s4/spoon", "51")
  ledger.rule_out("s2/spoon", "50a")
  expect proposed(survey, ledger) == ["50a S3", "50c S2"]
}

test "the size has to agree or the descriptions share a word, and better evidence goes first" {
  objects: List<Text> = [
    "50|Ladle|Silver", "50|Old spoons", "50|Ladle||L 5 in", "50e|Spoon||L 5 in",
  ]
  expect proposed(surveyed(spoons, objects)) == ["50a S4", "50b S3", "50c S2"]
}

test "the next set is the next that has proposals, going round to the start" {
  survey = surveyed("1a-b|Cups\n2a-b|Keys\n3a-b|Fans\n4|Jug\n5a-b|Pots", [
    "1|Cup", "2|Bell", "3|Fan", "4|Jug", "4|Jug",
  ])
  outcome = Outcome(survey, Ledger())
  expect [0, 1, 2, 4].map(set => next_set(survey, Ledger(), outcome, set)) == [2, 2, 0, 0]
  alone = surveyed("1a-b|Cups", ["1|Cup"])
  expect next_set(alone, Ledger(), Outcome(alone, Ledger()), 0) is none
}

test "an object can't be chosen for two parts" {
  var choices = Choices()
  choices.choose(1, 7)
  choices.choose(2, 7)
  expect choices.by_part.keys() == [1]
  choices.clear(1)
  choices.choose(2, 7)
  expect choices.by_part.keys() == [2]
}

// The model takes the best pair that's left, again and again, from the candidates that Identify
// has.
test "the proposals are those of a plain model" (picks: [(u8, u8, u8); 6]) {
  labels = ["50", "50a", "50[ab]", "50e", "5?", "", "50c faint"]
  objects = picks.map(((label, name, looks)) => {
    sizes = ["", "Silver|L 5 in", "Silver|L 9 in", "Silver|L 5.4 in", "Glass|L 5 in", "|L 5 in"]
    "{labels[label % 7]}|{["Spoon", "Fork", "Bell"][name % 3]}|{sizes[looks % 6]}"
  })

  survey = surveyed("50a-b|Spoon|Silver|L 5 in\n50c-d|Fork|Silver\n51|Spoon", objects)
  outcome = Outcome(survey, Ledger())
  var left = List<Pair>(), expected = List<Text>()
  for object in outcome.objects_where(it => it.is_open()) {
    if survey.objects[object].label.written == "5?" { continue }
    for each in candidates.ranked(survey, Ledger(), outcome.matches, object) {
      is_alike = each.evidence.size == :agrees or each.evidence.description == :agrees
      if each.evidence.fit is not none and each.is_plausible() and is_alike {
        left.push(Pair { score: each.evidence.score(), part: each.entry, object })
      }
    }
  }

  while copy left.min_by(it => (-it.score, it.object, it.part)) is some(best) {
    expected.push("{survey.entries[best.part].number.text} S{best.object + 1}")
    left.retain(it => it.part != best.part and it.object != best.object)
  }

  expect proposed(survey) == expected.sorted()
}

// Each missing entry's possible objects, as in "50a: S2 S1".
fn leads(survey: Survey) -> List<Text> {
  outcome = Outcome(survey, Ledger())
  all = propose_all(survey, Ledger(), outcome)
  outcome.missing.map(entry => {
    names = outcome.leads_for(entry, all).map(it => copy survey.objects[it].name)
    "{survey.entries[entry].number.text}: {names.join(" ")}"
  })
}

test "the proposed object leads, and then come better evidence and the inventory's order" {
  objects: List<Text> = ["50|Ladle", "50|Spoon", "50|Spoon|Silver", "50|Spoon"]
  expect leads(surveyed("50a-b|Spoon|Silver", objects)) == ["50a: S3 S2 S4 S1", "50b: S2 S3 S4 S1"]
}

test "an entry that stands alone has no proposal, so better evidence leads" {
  survey = surveyed("50|Spoon|Silver", ["5?|Spoon", "50a|Ladle|Silver"])
  expect leads(survey) == ["50: S2 S1"]
}

test "an object leads for the part that it's proposed for, though it's likelier to be another" {
  twice = List.filled(2, Text("50|Spoon|Silver|L 5 in"))
  expect leads(surveyed("50a|Spoon|Silver|L 5 in\n50b|Spoon", twice)) == ["50a: S1 S2", "50b: S2"]
}

test "the proposals for all the sets are those for each" (picks: [(u8, u8); 8]) {
  labels = ["50", "50[ab]", "60", "60c", "?0", "70?", "70", ""]
  objects = picks.map(((label, looks)) => {
    "{labels[label % 8]}|{["Spoon", "Fork|Silver", "Spoon|Silver|L 5 in"][looks % 3]}"
  })

  survey = surveyed("50a-b|Spoon|Silver|L 5 in\n60a|Fork\n60b|Spoon\n70|Spoon", objects)
  outcome = Outcome(survey, Ledger())
  var expected = Map<Int, Int>()
  for tally in outcome.sets {
    for part, object in propose(survey, Ledger(), outcome, tally.set).by_part {
      expected[part] = object
    }
  }

  expect propose_all(survey, Ledger(), outcome) == expected
}
