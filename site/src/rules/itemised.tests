import ./ledger { Ledger }
import ./itemising { Revision }
import ./outcome { Outcome }
import ./survey { Survey }
import ./candidates
import ./helpers { lists, pieces, surveyed }

fn with_cups(entry: Str, count: Int) -> Ledger {
  to = pieces("Cup", List.filled_by(count, i => i + 1))
  var ledger = Ledger()
  expect ledger.itemise(Revision { entry, from: [], to }, []) == :saved
  ledger
}

fn allowed(register: Str, renumberings: Str = "") -> List<Text> {
  surveyed(register, [], renumberings).itemisable.keys()
}

test "an entry can be itemised if it's in no set, and nothing is listed under a number of its own" {
  expect allowed("212|Tea service\n50a-b|Vases\n52|Bell\n52.1|Key") == ["212", "52.1"]
  expect allowed("1911|Service\n1911.3|Fan\n301-302|Keys\n42c|Cups") == ["1911.3", "42c"]
  expect allowed("212|Service\n77.2|Cup", "212|77") == ["77.2"]
  expect allowed("212|Service\n77|Cups", "212|77") == ["212", "77"]
  expect allowed("7.2.1|Service", "7.2|7.2.1") == ["7.2.1"]
}

test "the pieces take their entry's place as one set, and follow its renumberings" {
  listed = lists("9|Key\n052|Tea service: cups\n300|Jug", [], "52|C.31|1934\nC.31|1902.7")
  survey = Survey(listed, with_cups("52", 2).itemisings)
  expect survey.entries.map(it => it.number.text) == ["9", "052.1", "052.2", "300"]
  expect survey.entries[2].later.map(it => "{it.number.text} {it.note}")
    == ["C.31.2 1934", "1902.7.2 "]
  sets = Outcome(survey, Ledger()).sets
  expect sets.map(it => (survey.sets[it.set].number, survey.sets[it.set].name, it.parts))
    == [("052", "Tea service: cups", [1, 2])]
}

test "a label with a piece's own number leads to them all, and is never matched" {
  label = each("1902.7.2", "240/2", "Acc. 240.2")
  ledger = with_cups("240", 2)
  survey = Survey(lists("240|Pair", ["{label}|Cup"], "240|1902.7"), ledger.itemisings)
  outcome = Outcome(survey, ledger)
  expect outcome.standings == [:doubtful]
  expect candidates.ranked(survey, ledger, outcome.matches, 0).map(it => it.entry) == [1, 0]
}

test "a confirmation doesn't pass between a piece and a listed entry with the same number" {
  var ledger = with_cups("212", 2)
  (lone, listed) =
    (lists("212|Service", ["|Cup", "|Mug"]), lists("212/1-2|Plates", ["|Cup", "|Mug"]))
  ledger.confirm("s1/cup", "212#1")
  ledger.confirm("s2/mug", "212.2")
  expect Outcome(Survey(lone, ledger.itemisings), ledger).missing == [1]
  expect Outcome(Survey(listed, ledger.itemisings), ledger).missing == [0]
}

test "an unread line under any number of the entry's holds back its set" {
  unread = each("212.5?", "77.5?")
  listed = lists("212|Service\n8|Fan\n{unread}|Jug\n9|Key", [], "212|77")
  survey = Survey(listed, with_cups("212", 2).itemisings)
  expect survey.entries.size == 4 and survey.sets[survey.entries[0].set].unread_lines == [3]
}

fn ids_led_to(survey: Survey) -> Set<Text> {
  Set.of(survey.led_to_by(0).map(it => Text(survey.entries[it].id())))
}

test "a label that led to the entry leads to all its pieces, and still wherever else it did" (
  picks: [u8; 3],
  harm: [u8; 10],
) {
  whole =
    ["212", "213", "77", "214"][picks[0] % 4] + ["", "a", ".1", "/2", ".9", ".1a"][picks[1] % 6]
  var label = ""
  for i, byte in whole.bytes { label.add(["?", "*"].get(harm[i] % 6) else "{Char(byte)}") }

  written = ["#", "# faint", "# (213)"][picks[2] % 3].replace("#", label)
  listed = lists("212|Service\n213|Jug\n214/1-2|Keys", ["{written}|Cup"], "212|77")
  before = ids_led_to(Survey(listed))
  after = ids_led_to(Survey(listed, with_cups("212", 3).itemisings))
  for id in ["213", "214.1", "214.2"] { expect after.has(id) == before.has(id) }
  if before.has("212") { expect ["212#1", "212#2", "212#3"].all(id => after.has(id)) }
}

fn offered(register: Str, labels: [Text], ledger: Ledger = Ledger()) -> List<Text> {
  survey = Survey(lists(register, labels), ledger.itemisings)
  likely(survey).map(it => survey.entries[it].number.text)
}

test "an entry is likely if it has a title's word, or two labels lead to it and nowhere else" {
  register = "212|Tea service\n240|Vases, a pair\n300|Jug\n301|Key\n50a-b|Set of vases"
  expect offered(register, []) == ["212", "240"]
  expect offered(register, ["300", "30?", "300 or 301", "50a", "50a"]) == ["212", "240"]
  expect offered(register, ["300a", "Acc. 300, 300"]) == ["212", "240", "300"]
  expect offered(register, [], with_cups("212", 2)) == ["240"]
}

fn highest_with(renumberings: Str, ledger: Ledger = Ledger()) -> Int {
  survey = Survey(lists("212|Service", [], renumberings), ledger.itemisings)
  highest_serial(survey.itemisable["212"], renumberings, ledger.itemisings)
}

test "a new piece is above any number under the entry's in the renumberings, and any earlier piece" {
  expect highest_with("") == 0 and highest_with("213.9|retired\n212a|retired\n2121|9") == 0
  expect highest_with("212.3|retired") == 3 and highest_with("300|0212/4a") == 4
  expect highest_with("212|77\n77.2-6|retired") == 6 and highest_with("5|212\n300|5.8") == 8
  expect highest_with("212.1, 5|300") == 5 and highest_with("212.7 (lost!)|retired") == 7
  expect highest_with("212.3|retired", with_cups("212", 5)) == 5
  expect highest_with("77|212", with_cups("77", 2)) == 2
}

test "an itemised entry's set has an entry that was renumbered as one more of its parts" {
  listed = lists("300|Tray\n212|Service", [], each("300|212.9", "212|77\n300|77k"))
  survey = Survey(listed, with_cups("212", 2).itemisings)
  sets = Outcome(survey, Ledger()).sets
  expect sets.map(it => (survey.sets[it.set].name, it.parts)) == [("Service", [0, 1, 2])]
  expect Outcome(Survey(listed), Ledger()).sets.is_empty()
}
