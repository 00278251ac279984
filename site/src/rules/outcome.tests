import ../example
import ./helpers { issue_for, porcelain, ranked, standings, surveyed, tea_service }

fn names(survey: Survey, objects: [Int]) -> Text {
  objects.map(it => survey.objects[it].name).join(" ")
}

test "the example sorts itself as a registrar would" {
  survey = Survey(example.lists)
  outcome = Outcome(survey, Ledger())
  expect names(survey, outcome.objects_where(it => it is :doubtful))
    == "S-02 S-04 S-08 S-13 S-14 S-16 S-17 S-21 S-27"
  expect names(survey, outcome.objects_where(it => it is :no_history)) == "S-20 S-22 S-35"
  expect outcome.sets.filter(it => it.is_complete).map(it => survey.sets[it.set].number)
    == ["240", "1926.1"]
  expect outcome.missing.map(it => survey.entries[it].number.text).join(" ")
    == "212b 212d 212f 212i 212j 305 306 416 1911.8.2 1911.8.3 1923.5d 1930.4.3 1931.2"
}

test "material and size put the right entry first, and every other fit is still offered" {
  survey = Survey(example.lists)
  expect ranked(survey, "S-21") == "416 415"
  expect ranked(survey, "S-02").starts_with("212d ")
    and ranked(survey, "S-02").words().list().size == 10
  expect ranked(survey, "S-17") == "212b"
  expect ranked(survey, "S-14") == "1911.8.2 1911.8.3"
}

test "an object whose entries are all ruled out has no known history" {
  survey = surveyed("9|Key|Iron|4 in", ["|Key|Steel|10 cm"])
  var ledger = Ledger()
  expect Outcome(survey, ledger).standings == [:doubtful]
    and Outcome(survey, ledger).leads_for(0, Map()) == [0]
  ledger.rule_out(survey.objects[0].id, "9")
  expect Outcome(survey, ledger).standings == [:no_history]
    and Outcome(survey, ledger).leads.is_empty()
}

test "a label that fits only a filled entry is still a history" {
  survey = surveyed("9|Key", ["9|Key", "9|Key"])
  var ledger = Ledger()
  ledger.confirm(survey.objects[0].id, "9")
  expect Outcome(survey, ledger).standings[1] == :doubtful
}

test "a confirmation whose object has gone is set aside" {
  survey = surveyed("8-9|Keys", ["|Key"])
  var ledger = Ledger()
  ledger.confirm(survey.objects[0].id, "8")
  ledger.confirm("gone", "9")
  expect Outcome(survey, ledger).set_aside(ledger) == 1
}

test "a piece that already has a temporary number keeps it, and gains its candidates" {
  survey = surveyed(tea_service, porcelain(["212", "212e"]))
  var ledger = Ledger()
  for object in survey.objects { _ = ledger.issue(issue_for(object.id)) }

  expect standings(survey, ledger: ledger) == ["is T.1", "is T.2"]
  for name in ["S1", "S2"] {
    expect ranked(survey, name, ledger: ledger) == "212.1 212.2 212.3 212.4"
  }
}

test "a label that fits nothing waits while a line that might list it is unread" {
  labels: List<Text> = ["212a|Cup", "none|Bell", "9|Key"]
  expect standings(surveyed("9|Key", labels)) == ["no history", "no history", "is 9"]
  for survey in [surveyed("9|Key\n212f-a|Cups", labels), surveyed("9|Key", labels, "9|212a-")] {
    var ledger = Ledger()
    ledger.rule_out(survey.objects[2].id, "9")
    expect Outcome(survey, ledger).standings == [:doubtful, :no_history, :no_history]
  }
}
