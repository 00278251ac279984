import ../example
import ./helpers { issue_for, surveyed }
import ./register

fn names(survey: Survey, objects: [Int]) -> Text {
  objects.map(it => survey.objects[it].name).join(" ")
}

fn ranked(survey: Survey, name: Str, ledger: Ledger = Ledger()) -> Text {
  object = survey.objects.find_where(it => it.name == name) else panic("no object has this name")
  found = candidates.ranked(survey, ledger, matching.settle(survey, ledger), object)
  found.map(it => survey.entries[it.entry].number.text).join(" ")
}

test "the example sorts itself as a registrar would" {
  survey = Survey(example.lists)
  outcome = Outcome(survey, Ledger())
  expect names(survey, outcome.objects_where(it => it is :doubtful))
    == "S-02 S-04 S-08 S-13 S-14 S-16 S-17 S-21 S-27"
  expect names(survey, outcome.objects_where(it => it is :no_history)) == "S-20 S-22 S-35"
  expect outcome.sets.filter(it => it.is_complete).map(it => survey.sets[it.set].number)
    == ["240", "1926.1"]
  expect outcome.missing.map(it => survey.entries[it].number.text).join(" ")
    == "212b 212d 212f 212i 212j 305 306 416 1911.8.2 1911.8.3 1923.5d 1930.4.3 1931.2"
}

test "material and size put the right entry first, and every other fit is still offered" {
  survey = Survey(example.lists)
  expect ranked(survey, "S-21") == "416 415"
  expect ranked(survey, "S-02").starts_with("212d ")
    and ranked(survey, "S-02").words().list().size == 10
  expect ranked(survey, "S-17") == "212b"
  expect ranked(survey, "S-14") == "1911.8.2 1911.8.3"
}

test "an object whose entries are all ruled out has no known history" {
  survey = surveyed("9|Key|Iron|4 in", ["|Key|Steel|10 cm"])
  var ledger = Ledger()
  expect Outcome(survey, ledger).standings == [:doubtful]
    and Outcome(survey, ledger).leads_for(0, Map()) == [0]
  ledger.rule_out(survey.objects[0].id, "9")
  expect Outcome(survey, ledger).standings == [:no_history]
    and Outcome(survey, ledger).leads.is_empty()
}

test "a label that fits only a filled entry is still a history" {
  survey = surveyed("9|Key", ["9|Key", "9|Key"])
  var ledger = Ledger()
  ledger.confirm(survey.objects[0].id, "9")
  expect Outcome(survey, ledger).standings[1] == :doubtful
}

test "a confirmation whose object has gone is set aside" {
  survey = surveyed("8-9|Keys", ["|Key"])
  var ledger = Ledger()
  ledger.confirm(survey.objects[0].id, "8")
  ledger.confirm("gone", "9")
  expect Outcome(survey, ledger).set_aside(ledger) == 1
}

fn porcelain(labels: [Str]) -> List<Text> { labels.map(label => "{label}|Thing|Porcelain") }

// Where each object stands, as in "is 212.4", "waits for 212.1 212.2" or "no history".
fn standings(survey: Survey, ledger: Ledger = Ledger()) -> List<Text> {
  outcome = Outcome(survey, ledger)
  List.filled_by(survey.objects.size, object => {
    match outcome.standings[object] {
      :matched(found) => "is {survey.entries[found.entry].number.text}"
      :numbered(serial) => "is T.{serial}"
      :doubtful => "waits for {ranked(survey, survey.objects[object].name, ledger: ledger)}"
      :no_history => "no history"
    }
  })
}

fn fit_counts(survey: Survey) -> List<Int> { survey.fitting.map(entries => entries.size) }

const tea_service = "Number | Description | Qty | Material\n212 | Tea service | 4 | China"
const waits_for_tea = "waits for 212.1 212.2 212.3 212.4"

test "a number with a count beside it fits each of its pieces" {
  survey = surveyed(tea_service, porcelain(["212", "212", "2?2", "212/4"]))
  expect fit_counts(survey) == [4, 4, 4, 1]
  expect standings(survey) == [waits_for_tea, waits_for_tea, waits_for_tea, "is 212.4"]
  expect Outcome(survey, Ledger()).sets.map(it => (it.found, it.parts.size)) == [(1, 4)]
}

test "counted pieces follow their set's renumbering" {
  survey = surveyed(tea_service, porcelain(["1898.14.4", "1898.14"]), "212 | 1898.14")
  expect fit_counts(survey) == [1, 4] and standings(survey) == ["is 212.4", waits_for_tea]
  expect survey.entries[3].current_number().text == "1898.14.4"
}

test "a piece that's described again keeps its set's number, and a count can make a year one" {
  register = "{tea_service}\n212.1 | Teapot | | China\n1911 | Cups | 2 | China"
  survey = surveyed(register, porcelain(["212", "1911"]))
  expect fit_counts(survey) == [4, 2] and survey.entries[0].description == "Teapot"
  expect standings(survey) == [waits_for_tea, "waits for 1911.1 1911.2"]
}

test "a label that could be a set's number isn't settled as another entry" {
  register = "212/1-4 | Teacups | China | H 2 in\n272 | Cup | China | H 2 in"
  survey = surveyed(register, ["2?2|Cup|Porcelain|H 5.1 cm"])
  expect fit_counts(survey) == [5]
    and standings(survey) == ["waits for 272 212.1 212.2 212.3 212.4"]
  expect Outcome(survey, Ledger()).missing.size == 5
}

test "a line's pieces are numbered under their set's number, unless that's a year" {
  register = "C.31.1-2 | Candlesticks | Brass\n1911.1-3 | Spoons | Silver"
  survey = surveyed(register, porcelain(["C.31", "1911", "1911.99"]))
  expect fit_counts(survey) == [2, 0, 0]
  expect standings(survey) == ["waits for C.31.1 C.31.2", "no history", "no history"]
}

// Ways to write the set numbered #, under the headings Number, Description and Qty, each with what
// its pieces add to that number.
const ways_to_list: List<(Text, Text)> = [
  ("#a-c|Cups", "a b c"),
  ("#|Cups|a-b", "a b"),
  ("#|Cups|2", ".1 .2"),
  ("#|Cups|2-3", ".2 .3"),
  ("#a|Cups|2", "a.1 a.2"),
  ("#/1-3|Cups", ".1 .2 .3"),
  ("#.1-2|Cups|2", ".1 .2"),
  ("#.1, 3|Cups", ".1 .3"),
  ("#a, #.1|Cups", "a .1"),
  ("#.1-2a-b|Cups", ".1a .1b .2a .2b"),
  ("#|Tea service\n#.1|Teapot\n#.2|Jug", ".1 .2"),
  ("#|Cups|3\n#.1|Teapot\n#.2-3|Jugs", ".1 .2 .3"),
  ("#/1-2|Cups\n#.2a|Lid", ".1 .2 .2a"),
  ("#.2a|Lid\n#/1-2|Cups", ".2a .1 .2"),
]

// Renumberings of the set #, each with another number that they give it.
const ways_to_renumber: List<(Text, Text)> = [
  ("", "#"),
  ("#|1898.14", "1898.14"),
  ("D.9|77\n#|D.9", "77"),
  ("640|#", "640"),
]

test "however a set is written, each number that it has had leads to all of its pieces" {
  listed = each("212", "C.31", "052", "1699", "2101", "1923.7")
  for (lines, endings) in ways_to_list {
    for (changes, other) in ways_to_renumber {
      register = "Number|Description|Qty\n{lines}".replace("#", listed)
      known_as = other.replace("#", listed)
      pieces = endings.words().list()
      labels = [known_as, "?{known_as[1..]}"] + pieces.map(ending => "{known_as}{ending}")
      survey = surveyed(register, labels, changes.replace("#", listed))
      expect survey.problem_count == 0 and survey.entries.size == pieces.size

      expect fit_counts(survey)[..2] == [pieces.size, pieces.size]
      expect Outcome(survey, Ledger()).standings[..2] == [:doubtful, :doubtful]
      for piece in 0..pieces.size { expect survey.fitting[2 + piece].has(piece) }
    }
  }
}

test "a year, a bare prefix, or a number that only one piece is under, is no set's number" {
  (lines, label) = each(
    ("1700.1-3|Cups", "1700"),
    ("2100.1-3|Cups|3", "2100"),
    ("1911|Cups|1-3", "1911"),
    ("1911.A.1-3|Cups", "1911"),
    ("T.1-6|Cups", "[ST]"),
    ("52.1a-b|Cups", "52"),
    ("52.1, 53.1-2|Cups", "52"),
    ("52.1|Cup\n52.2|Jug", "52"),
  )
  survey = surveyed("Number|Description|Qty\n{lines}", [label])
  expect survey.problem_count == 0 and survey.objects[0].label.has_number()
  expect standings(survey) == ["no history"]
}

test "a set that's renumbered piece by piece has the number that they're put under" {
  lines = each("301-303", "212a-c", "212/1-3", "1923.7.1-3")
  changes = each("#|C.31.1-3", "C.31.1-3|#", "#|1904.2.1-3\n1904.2|C.31", "#|8.1-3\n8|C.31")
  survey = surveyed("{lines}|Spoons", ["C.31"], changes.replace("#", lines))
  expect fit_counts(survey) == [3] and Outcome(survey, Ledger()).standings == [:doubtful]
}

test "a renumbered range doesn't make a set of separate entries, nor a set's number of a year" {
  expect standings(surveyed("301|Fan\n302|Key", ["52"], "301-302|52.1-2")) == ["no history"]
  expect standings(surveyed("301-302|Keys", ["1952"], "301-302|1952.1-2")) == ["no history"]
}

test "a label with a part that the register doesn't list waits for the rest of its number" {
  survey = surveyed("212 | Tea service | China", ["212a|Teapot|Porcelain", "212/2|Jug|Porcelain"])
  var ledger = Ledger()
  expect standings(survey) == ["waits for 212", "waits for 212"]
  expect Outcome(survey, ledger).missing == [0]
  ledger.confirm(survey.objects[0].id, "212")
  expect standings(survey, ledger: ledger) == ["is 212", "waits for 212"]
  ledger.rule_out(survey.objects[1].id, "212")
  expect standings(survey, ledger: ledger) == ["is 212", "no history"]
}

test "one part too many has all of its set as candidates, even a piece that's found" {
  (cup, jug) = ("212a|Cup|Porcelain|H 5.1 cm", "212e|Jug|Porcelain|H 5.1 cm")
  survey = surveyed("212a-d | Teacups | China | H 2 in", [cup, jug])
  expect standings(survey) == ["is 212a", "waits for 212b 212c 212d 212a"]
}

test "an unlisted part is never matched, and doesn't stop another object from being matched" {
  register = "415 | Teapot | China | H 6 in"
  (teapot, lid) = ("415|Teapot|Porcelain|H 15.2 cm", "415a|Lid|Porcelain|H 15.2 cm")
  expect standings(surveyed(register, [teapot, lid])) == ["is 415", "waits for 415"]
  alone = surveyed(register, [lid])
  expect standings(alone) == ["waits for 415"] and Outcome(alone, Ledger()).missing == [0]
}

// Each mark may be lost, in doubt, or in a stretch that's torn away.
fn damaged(label: Str, harm: [u8]) -> Text {
  var remains = ""
  for i, byte in label.bytes {
    remains.add(match harm[i] % 8 {
      1 if byte != '.' => "?"
      2 => "*"
      3 if byte != '.' => "[{Char(byte)}8]"
      else => "{Char(byte)}"
    })
  }

  remains
}

test "whatever is left of a set's number, or of a part of it, has a history until it's ruled out" (
  picks: [u8; 4],
  harm: [u8; 12],
) {
  listed = ["212", "C.31", "052", "1923.7"][picks[0] % 4]
  ways = ["#|Tea service"] + ways_to_list.map(it => it.0)
  (changes, other) = ways_to_renumber[Int(picks[1]) % ways_to_renumber.size]
  ending = ["k", "", "a", "zz", ".k", ".1", ".9", ".140"][picks[2] % 8]
  survey = surveyed(
    "Number|Description|Qty\n{ways[Int(picks[3]) % ways.size]}".replace("#", listed),
    [damaged(other.replace("#", listed) + ending, harm)],
    changes.replace("#", listed),
  )
  object = survey.objects[0]
  if not object.label.has_number() { return }

  var ledger = Ledger()
  expect Outcome(survey, ledger).standings != [:no_history]
  for entry in survey.entries { ledger.rule_out(object.id, entry.number.key) }
  expect Outcome(survey, ledger).standings == [:no_history]
}

test "an ending comes off only if the label fits nothing as it stands, and only once" {
  register = "212|Teapot\n212a|Lid\n9|Key"
  survey = surveyed(register, ["212a", "212b", "1898.14b", "9/2a", "92"], "212|1898.14")
  expect standings(survey)
    == ["is 212a", "waits for 212 212a", "waits for 212 212a", "no history", "no history"]
}

test "a piece that already has a temporary number keeps it, and gains its candidates" {
  survey = surveyed(tea_service, porcelain(["212", "212e"]))
  var ledger = Ledger()
  for object in survey.objects { _ = ledger.issue(issue_for(object.id)) }

  expect standings(survey, ledger: ledger) == ["is T.1", "is T.2"]
  for name in ["S1", "S2"] {
    expect ranked(survey, name, ledger: ledger) == "212.1 212.2 212.3 212.4"
  }
}

test "a label that fits nothing waits while a line that might list it is unread" {
  labels: List<Text> = ["212a|Cup", "none|Bell", "9|Key"]
  expect standings(surveyed("9|Key", labels)) == ["no history", "no history", "is 9"]
  for survey in [surveyed("9|Key\n212f-a|Cups", labels), surveyed("9|Key", labels, "9|212a-")] {
    var ledger = Ledger()
    ledger.rule_out(survey.objects[2].id, "9")
    expect Outcome(survey, ledger).standings == [:doubtful, :no_history, :no_history]
  }
}

// Each set, as in "212 Cups: 2 of 6".
fn sets_in(survey: Survey) -> List<Text> {
  Outcome(survey, Ledger()).sets.map(it => {
    heading = survey.sets[it.set]
    count = "{it.found} of {it.parts.size}{if it.is_complete { ", complete" } else { "" }}"
    "{heading.number} {heading.name}: {count}"
  })
}

test "a set has every line that's under its number, and they follow its renumbering" {
  register = "212/1-2 | Cups\n300 | Jug\n212/3-4 | Saucers\n212/5 | Teapot\n212a | Tray"
  survey = surveyed(register, ["212/1", "212/2", "212"])
  expect sets_in(survey) == ["212 Cups: 2 of 6"]
  expect fit_counts(survey)[2] == 6 and standings(survey)[2].starts_with("waits")

  renumbered = surveyed(register, ["212/1", "212/2", "212", "1898.14.5"], "212 | 1898.14")
  expect standings(renumbered)[3] == "is 212.5"
}

test "a set has the entry with its own number, but a year or a lone piece gathers nothing" {
  register =
    "1911.1-2 | Spoons\n1911.3 | Fan\n52.1 | Bell\n52.2 | Key\n412 | Teapot\n412/1-2 | Cups"
  expect sets_in(surveyed(register, ["1911.1", "1911.2", "412/1", "412/2"]))
    == ["1911.1-2 Spoons: 2 of 2, complete", "412 Teapot: 2 of 3"]
}

// Lines under the number #, each with what its entries add to that, and whether it shows that # is
// a set's number.
const lines_under: List<(Text, List<Text>, Bool)> = [
  ("#/1-2|Cups", [".1", ".2"], true),
  ("#.3, 4|Saucers", [".3", ".4"], true),
  ("#a|Tray", ["a"], true),
  ("#b|Forks|2", ["b.1", "b.2"], true),
  ("#.5|Teapot", [".5"], false),
  ("#.6a-b|Spoons", [".6a", ".6b"], false),
  ("#.7|Pair of bowls\n#.7.1-2|Bowl", [".7.1", ".7.2"], false),
]

test "whatever is listed under a set's number, in any order, is a part of that set" (
  picks: [u8; 4],
  style: [u8; 4],
) {
  listed = ["212", "C.31", "052", "2101"][style[0] % 4]
  var chosen = Set.of(picks.map(pick => pick % 7)).into_list().map(it => copy lines_under[it])
  own_line: (Text, List<Text>, Bool) = if style[1] % 2 == 0 {
    ("#|Jug", [""], false)
  } else {
    ("#|Tea service\n#.8|Pot", [".8"], true)
  }

  if Int(style[2] % 6) <= chosen.size { chosen.insert(style[2] % 6, own_line) }
  if not chosen.any(it => it.2) { return }

  (changes, other) = ways_to_renumber[style[3] % 4]
  var register = "Number|Description|Qty"
  for i, (lines, _, _) in chosen { register += "\n{lines}\n#{i}|Stranger" }
  endings = chosen.flat_map(it => it.1)
  labels = ([Text("")] + endings).map(ending => "{other}{ending}".replace("#", listed))
  survey = surveyed(register.replace("#", listed), labels, changes.replace("#", listed))
  expect survey.problem_count == 0

  sets = Outcome(survey, Ledger()).sets
  if endings.size == 1 { return }  // An entry that stands alone isn't a set.
  expect sets.map(it => it.parts.size) == [endings.size]
  expect survey.fitting[0] == sets[0].parts
  for i, part in sets[0].parts { expect survey.fitting[1 + i].has(part) }

  first_name = chosen[0].0.split_in(ascii_set("|\n"))[1]
  name = if register.contains("Tea service") { "Tea service" } else { first_name }
  expect survey.sets[sets[0].set].name == name
}

test "a year gathers nothing from another line, even with a count beside it" {
  year = each("1700", "1911", "2100")
  line = each("#.1-2|Cups", "#|Cups|2", "#a-b|Cups")
  survey = surveyed("Number|Description|Qty\n#.7|Fan\n{line}\n#.8|Key".replace("#", year), [])
  expect Outcome(survey, Ledger()).sets.map(it => it.parts) == [[1, 2]]
}

test "no set under a number is complete while a line under that number is unread" {
  listed = each("212/1-2|Cups", "212.1a-b|Cups", "212a-b|Cups")
  unread = each("212/5-?|Jugs", "212.5?|Jug", "212f-c|Jugs", "212|Jugs||2 in|Fair")
  survey = surveyed("{listed}\n8|Fan\n{unread}\n9|Key", [])
  expect survey.sets[survey.entries[0].set].unread_lines == [3]
}

test "a set isn't complete without a part that's listed under its new number" {
  survey = surveyed("301-302|Spoons\nC.31.3|Ladle", ["301", "302"], "301-302|C.31.1-2")
  expect sets_in(survey) == ["301-302 Spoons: 2 of 3"]
}

// A set of two, and renumberings by which it has had the numbers 77 and D.9.
const histories: List<(Text, Text)> = [
  ("212a-b", "212|77\n77|D.9"),
  ("212/1-2", "77|D.9\n212|77"),
  ("212/1-2", "77|D.9\nD.9|212"),
  ("301-302", "301-302|77.1-2\n77|D.9"),
  ("212a-b", "212a-b|D.9.1-2\nD.9|77"),
]

test "whatever is listed under any number that a set has had is a part of that set" {
  (lines, changes) = histories[each(0..histories.size)]
  other = each("77", "D.9")
  for (ending, count) in [("", 1), ("k", 1), (".5", 1), (".5a-b", 2), ("/5-7", 3)] {
    (set, more) = ("{lines}|Cups", "{other}{ending}|Jug")
    for (register, name) in [("{set}\n8|Fan\n{more}", "Cups"), ("{more}\n8|Fan\n{set}", "Jug")] {
      survey = surveyed(register, ["77", "D.9"], changes)
      sets = Outcome(survey, Ledger()).sets
      expect sets.map(it => (survey.sets[it.set].name, it.parts.size)) == [(name, 2 + count)]
      expect survey.fitting == [sets[0].parts, sets[0].parts]
    }

    unread = surveyed("{set}\n8|Fan\n{other}{ending}?|Jug", [], changes)
    expect unread.sets[unread.entries[0].set].unread_lines == [3]
  }
}

fn sets_after(changes: Str) -> List<List<Int>> {
  survey = surveyed("212a-b|Cups\n213/1-2|Jugs\n214|Fan", [], changes)
  Outcome(survey, Ledger()).sets.map(it => it.parts)
}

test "a number that passed from one set to another joins no sets, and nor does a clash" {
  changes = each("212-214|213-215", "212, 213|213, 212", "214|212b", "212b|500a\n214|500b")
  expect sets_after(changes) == [[0, 1], [2, 3]]
}

test "an entry that's renumbered into a set brings its own set with it" {
  expect sets_after("214|213k") == [[0, 1], [2, 3, 4]] and sets_after("212a|213k") == [[0, 1, 2, 3]]
}

test "a label with a set's number fits an entry that was renumbered into it" {
  changes = each("300|212.3", "212|77\n300|77.3", "212.1|77.1\n212.2|77.2\n300|77.3")
  label = if changes.contains("77") { "77" } else { "212" }
  expect surveyed("212/1-2|Cups\n300|Saucer", [label], changes).fitting == [[0, 1, 2]]
}

test "a label with words on it waits for the numbers among them" {
  labels = ["212a", "212a (faint)", "Acc. 212b", "212c / 1898.14a", "212e in red", "Lot 77"]
  survey = surveyed("212a-c | Cups\n1898.14a | Bowl", labels.map(label => "{label}|Vase"))
  var ledger = Ledger()
  expect standings(survey) == [
    "is 212a", "waits for 212a", "waits for 212b", "waits for 212c 1898.14a",
    "waits for 212b 212c 212a", "no history",
  ]
  expect Outcome(survey, ledger).missing == [1, 2, 3]
  ledger.rule_out(survey.objects[2].id, "212b")
  expect standings(survey, ledger: ledger)[2] == "no history"
}

// What may be written around a number on a label.
const wordings: List<Text> = [
  "# (faint)",
  "Acc. #",
  "was #, in red",
  "see(#)",
  "#;lid",
  "Lot 77?,#",
  "# / 1950.3",
  "in\u{a0}#",
  "old no. # [torn] ink",
  "#\tpencil",
]

test "whatever words are around a number, its candidates wait until they're ruled out" {
  register = "212a-c|Cups|China|2 in\n9|Key|China|2 in\nC.31|Jug|China|2 in"
  (written, meant) = each(
    ("212b", [1].list()),
    ("1898/14b", [1].list()),
    ("2?2b", [1].list()),
    ("212", [0, 1, 2].list()),
    ("212e", [0, 1, 2].list()),
    ("C.31", [4].list()),
    ("C31/2", [4].list()),
  )
  for wording in wordings {
    // Both objects look just like the entries, and the second has a plain label.
    labels = ["\"{wording.replace("#", written)}\"", "212b"]
    survey = surveyed(register, labels.map(it => "{it}|Thing|China|2 in"), "212|1898.14")
    var ledger = Ledger()
    for entry in 0..5 {
      if not meant.has(entry) {
        ledger.rule_out(survey.objects[0].id, survey.entries[entry].number.key)
      }
    }

    for entry in meant {
      found = standings(survey, ledger: ledger)
      expect (wording, found[0].starts_with("waits"), found[1]) == (wording, true, "is 212b")
      ledger.rule_out(survey.objects[0].id, survey.entries[entry].number.key)
    }

    expect standings(survey, ledger: ledger)[0] == "no history"
  }
}

test "a label is split only if it fits nothing, and a piece is cut only if that fits nothing" {
  labels: List<Text> = ["C 9", "Acc. 212a", "Acc. 212/2a", "9 and 212e lid"]
  survey = surveyed("212a-b|Cups\n9|Key\nC.9|Fan", labels)
  expect standings(survey) == ["is C.9", "waits for 212a", "no history", "waits for 9 212a 212b"]
  expect ranked(survey, "S1") == "C.9"
}

test "a pair of scissors with a size is a part of its set, and without one is its title" {
  parts = "412a | Sheath\n412b | Chain"
  survey = surveyed("412 | Pair of scissors | Steel | L 5 in\n{parts}", ["412a", "412b"])
  expect sets_in(survey) == ["412 Pair of scissors: 2 of 3"]
  expect Outcome(survey, Ledger()).missing.map(it => survey.entries[it].number.text) == ["412"]
  expect sets_in(surveyed("412 | Pair of scissors | Steel\n{parts}", ["412a", "412b"]))
    == ["412 Pair of scissors: 2 of 2, complete"]
}

test "a line that overlaps another, or a range with one letter, is unread" {
  labels: List<Text> = ["303", "304", "305", "306"]
  lines = "303-306 | Chairs\n301-303 | Stools\n401-403a | Plates"
  expect register.read(lines).problems.map(it => "{it.line}: {it.message}") == [
    "2: 303 is already on line 1, but 301 is new, so two objects may have one number. Put the new numbers on a line of their own.",
    "3: That letter could go with every number of the range, or only with the last. Write the numbers out, as in 301a, 302a or 301, 302a.",
  ]

  survey = surveyed(lines, labels)
  expect survey.entries.map(it => it.description) == ["Chairs", "Chairs", "Chairs", "Chairs"]
  expect sets_in(survey) == ["303-306 Chairs: 4 of 4"]

  described = surveyed("303-306 | Chairs\n304-305 | Armchairs", labels)
  expect described.problem_count == 0 and sets_in(described) == ["303-306 Chairs: 4 of 4, complete"]
}

test "characters that run together in brackets may be a restored number, and not only a choice" {
  register = "1911.2 | Cup | China | H 2 in\n1911.42 | Cup | China | H 2 in"
  restored = surveyed(register, ["1911.[42]|Cup|Porcelain|H 5.1 cm"])
  expect fit_counts(restored) == [2] and standings(restored) == ["waits for 1911.2 1911.42"]
  expect standings(surveyed(register, ["1911.[4 or 2]|Cup|Porcelain|H 5.1 cm"])) == ["is 1911.2"]
}
