import ./survey { Lists }

// Each object is a line of an inventory from its label on, and the first is S1.
fn surveyed(register: Str, objects: [Text]) -> Survey {
  inventory = List.filled_by(objects.size, i => "S{i + 1}|A|{objects[i]}").join("\n")
  Survey(Lists { register, inventory })
}

// The proposals for the first set, as in "50a S2".
fn proposed(survey: Survey, ledger: Ledger = Ledger()) -> List<Text> {
  choices = propose(survey, ledger, Outcome(survey, ledger), survey.entries[0].set)
  choices.by_part
    .map((part, object) => "{survey.entries[part].number.text} {survey.objects[object].name}")
    .sorted()
}

const spoons = "50a-d|Spoon|Silver|L 5 in\n51|Spoon|Silver|L 5 in"

test "an object is proposed only if its label leads nowhere outside the set, and nothing differs" {
  labels = ["50b", "50", "50", "5?", ""]
  others: List<Text> = ["50|Spoon|Silver|L 20 cm", "50|Spoon|Glass|L 12.7 cm"]
  survey = surveyed(spoons, labels.map(it => "{it}|Spoon|Silver|L 12.7 cm") + others)
  var ledger = Ledger()
  expect proposed(survey) == ["50a S2", "50c S3"]
  ledger.rule_out("s4/spoon", "51")
  ledger.rule_out("s2/spoon", "50a")
  expect proposed(survey, ledger) == ["50a S3", "50c S2"]
}

test "the size has to agree or the descriptions share a word, and better evidence goes first" {
  objects: List<Text> = [
    "50|Ladle|Silver", "50|Old spoons", "50|Ladle||L 5 in", "50e|Spoon||L 5 in",
  ]
  expect proposed(surveyed(spoons, objects)) == ["50a S4", "50b S3", "50c S2"]
}

test "the next set is the next that has proposals, going round to the start" {
  survey = surveyed("1a-b|Cups\n2a-b|Keys\n3a-b|Fans\n4|Jug\n5a-b|Pots", [
    "1|Cup", "2|Bell", "3|Fan", "4|Jug", "4|Jug",
  ])
  outcome = Outcome(survey, Ledger())
  expect [0, 1, 2, 4].map(set => next_set(survey, Ledger(), outcome, set)) == [2, 2, 0, 0]
  alone = surveyed("1a-b|Cups", ["1|Cup"])
  expect next_set(alone, Ledger(), Outcome(alone, Ledger()), 0) is none
}

test "an object can't be chosen for two parts" {
  var choices = Choices()
  choices.choose(1, 7)
  choices.choose(2, 7)
  expect choices.by_part.keys() == [1]
  choices.clear(1)
  choices.choose(2, 7)
  expect choices.by_part.keys() == [2]
}

// The model takes the best pair that's left, again and again, from the candidates that Identify
// has.
test "the proposals are those of a plain model" (picks: [(u8, u8, u8); 6]) {
  labels = ["50", "50a", "50[ab]", "50e", "5?", "", "50c faint"]
  objects = picks.map(((label, name, looks)) => {
    sizes = ["", "Silver|L 5 in", "Silver|L 9 in", "Silver|L 5.4 in", "Glass|L 5 in", "|L 5 in"]
    "{labels[label % 7]}|{["Spoon", "Fork", "Bell"][name % 3]}|{sizes[looks % 6]}"
  })

  survey = surveyed("50a-b|Spoon|Silver|L 5 in\n50c-d|Fork|Silver\n51|Spoon", objects)
  outcome = Outcome(survey, Ledger())
  var left = List<Pair>(), expected = List<Text>()
  for object in outcome.objects_where(it => it.is_open()) {
    if survey.objects[object].label.written == "5?" { continue }
    for each in candidates.ranked(survey, Ledger(), outcome.matches, object) {
      is_alike = each.evidence.size == :agrees or each.evidence.description == :agrees
      if each.evidence.fit is not none and each.is_plausible() and is_alike {
        left.push(Pair { score: each.evidence.score(), part: each.entry, object })
      }
    }
  }

  while copy left.min_by(it => (-it.score, it.object, it.part)) is some(best) {
    expected.push("{survey.entries[best.part].number.text} S{best.object + 1}")
    left.retain(it => it.part != best.part and it.object != best.object)
  }

  expect proposed(survey) == expected.sorted()
}
