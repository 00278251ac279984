import ./helpers { surveyed }

const cups = "42a|Teapot|China|H 7 in\n42b-c|Cup|China|H 2 in\n9|Key|Iron|4 in"

// Each match, as in "S1 42a automatic".
fn settled(survey: Survey, ledger: Ledger = Ledger()) -> List<Text> {
  settle(survey, ledger).by_object.map((object, found) => {
    "{survey.objects[object].name} {survey.entries[found.entry].number.text} {found.basis.name}"
  })
}

test "a whole label is settled unless the material or the size contradicts it" {
  expect settled(surveyed(cups, ["42a|Pot"])) == ["S1 42a automatic"]
  expect settled(surveyed(cups, ["42a|Pot|Earthenware|H 19 cm"])) == ["S1 42a automatic"]
  expect settled(surveyed(cups, ["42a|Pot|Silver|H 18 cm"])) == []
  expect settled(surveyed(cups, ["42a|Pot|Porcelain|H 25 cm"])) == []
}

test "a partial label with one fit needs both the material and the size" {
  expect settled(surveyed(cups, ["?2a|Pot|Porcelain|H 18 cm"])) == ["S1 42a automatic"]
  expect settled(surveyed(cups, ["?2a|Pot|Porcelain"])) == []
  expect settled(surveyed(cups, ["?2a|Pot||H 18 cm"])) == []
  expect settled(surveyed(cups, ["|Teapot|Porcelain|H 18 cm"])) == []
}

test "a label that fits several entries isn't settled, though only one is the right size" {
  for label in ["42?", "42", "42a-c", "42[ab]"] {
    expect settled(surveyed(cups, ["{label}|Teapot|Porcelain|H 18 cm"])) == []
  }
}

test "nor is it settled once the other entries are filled or ruled out" {
  survey = surveyed(cups, ["42[bc]|Cup|China|H 5 cm", "42c|Cup"])
  var ledger = Ledger()
  expect settled(survey, ledger) == ["S2 42c automatic"]
  ledger.rule_out(survey.objects[0].id, "42c")
  expect settled(survey, ledger) == ["S2 42c automatic"]
}

test "nor while an unread line might be a second fit, though a whole label still is" {
  shelves: List<Text> = ["?2a|Pot|Porcelain|H 18 cm", "9|Key"]
  expect settled(surveyed("{cups}\n52a-|Jugs", shelves)) == ["S2 9 automatic"]
  expect settled(surveyed(cups, shelves, "42b|52a-")) == ["S2 9 automatic"]
  expect settled(surveyed("7a|Jug|China|2 in\n7b-|Jugs", ["7|Jug|China|2 in"])) == []
}

test "a partial label is still a rival while it waits for an unread line" {
  expect settled(surveyed("{cups}\n52a-|Jugs", ["?2a|Pot", "42a|Pot"])) == []
}

test "another number of the entry's is a fit, and can be a second one" {
  expect settled(surveyed(cups, ["1898.3a|Pot"], "42|1898.3")) == ["S1 42a automatic"]
  expect settled(surveyed(cups, ["9|Key"], "9|42b")) == []
}

test "two objects with one label both wait, until one of them is decided" {
  survey = surveyed(cups, ["42b|Cup", "42b|Cup"])
  var ledger = Ledger()
  expect settled(survey, ledger) == []
  ledger.confirm(survey.objects[0].id, "42c")
  expect settled(survey, ledger) == ["S1 42c confirmed", "S2 42b automatic"]
}

test "the registrar's word beats a label" {
  survey = surveyed(cups, ["42b|Cup", "|Cup", "9|Key"])
  var ledger = Ledger()
  ledger.confirm(survey.objects[1].id, "42b")
  ledger.rule_out(survey.objects[2].id, "9")
  expect settled(survey, ledger) == ["S2 42b confirmed"]
}

test "a decision about something that's no longer listed fills nothing" {
  survey = surveyed(cups, ["|Cup"])
  var ledger = Ledger()
  ledger.confirm("gone", "42b")
  ledger.confirm(survey.objects[0].id, "77")
  expect settled(survey, ledger) == []
}

test "every confirmation is honoured, and every clear label settled" (
  picks: [u8; 4],
  confirmed: [(u8, u8)],
) {
  keys = ["42a", "42b", "42c", "9"]
  labels = picks.map(pick => Text(["42a", "42b", "42c", "9", "42?", ""][pick % 6]))
  survey = surveyed(cups, labels.map(label => "{label}|Thing"))
  var ledger = Ledger()
  for (object, entry) in confirmed {
    ledger.confirm(survey.objects[object % 4].id, keys[entry % 4])
  }

  matches = settle(survey, ledger)
  decided = survey.objects.map(object => copy ledger.identities.get(object.id))
  for i, label in labels {
    filled = matches.by_object.get(i).map(found => Text(keys[found.entry]))
    if decided[i] is some(:entry(key)) {
      expect filled == key
    } else {
      has_rival = any j in 0..4 { j != i and labels[j] == label and decided[j] is none }
      is_clear = keys.has(label) and not has_rival and not decided.has(:entry(label))
      expect filled == if is_clear { some(label) } else { none }
    }
  }
}

test "nor is it settled when its loss is written in another way" {
  register = "21|Cup|China|2 in\n212a-d|Cups|China|2 in\n312|Cup|China|2 in\n7.12|Cup|China|2 in"
  label = each("212[illegible]", "....12", "21..", "21. . .", "21—", "21/")
  expect settled(surveyed(register, ["{label}|Cup|China|2 in"])) == []
}

test "nor when the character that can't be read may be the stop beside a letter" {
  register = "C.12|Cup|China|2 in\nC.112|Cup|China|2 in"
  expect settled(surveyed(register, ["C?12|Cup|China|2 in"])) == []
}
