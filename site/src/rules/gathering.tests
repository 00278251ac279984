import ./helpers {
  fit_counts, porcelain, standings, surveyed, tea_service, ways_to_list, ways_to_renumber,
}
import ./ledger { Ledger }
import ./outcome { Outcome }
import ./survey { Survey }

const waits_for_tea = "waits for 212.1 212.2 212.3 212.4"

test "a number with a count beside it fits each of its parts" {
  survey = surveyed(tea_service, porcelain(["212", "212", "2?2", "212/4"]))
  expect fit_counts(survey) == [4, 4, 4, 1]
  expect standings(survey) == [waits_for_tea, waits_for_tea, waits_for_tea, "is 212.4"]
  expect Outcome(survey, Ledger()).sets.map(it => (it.found, it.parts.size)) == [(1, 4)]
}

test "counted parts follow their set's renumbering" {
  survey = surveyed(tea_service, porcelain(["1898.14.4", "1898.14"]), "212 | 1898.14")
  expect fit_counts(survey) == [1, 4] and standings(survey) == ["is 212.4", waits_for_tea]
  expect survey.entries[3].current_number().text == "1898.14.4"
}

test "a part that's described again keeps its set's number, and a count can make a year one" {
  register = "{tea_service}\n212.1 | Teapot | | China\n1911 | Cups | 2 | China"
  survey = surveyed(register, porcelain(["212", "1911"]))
  expect fit_counts(survey) == [4, 2] and survey.entries[0].description == "Teapot"
  expect standings(survey) == [waits_for_tea, "waits for 1911.1 1911.2"]
}

test "a line's parts are numbered under their set's number, unless that's a year" {
  register = "C.31.1-2 | Candlesticks | Brass\n1911.1-3 | Spoons | Silver"
  survey = surveyed(register, porcelain(["C.31", "1911", "1911.99"]))
  expect fit_counts(survey) == [2, 0, 0]
  expect standings(survey) == ["waits for C.31.1 C.31.2", "no history", "no history"]
}

test "however a set is written, each number that it has had leads to all of its parts" {
  listed = each("212", "C.31", "052", "1699", "2101", "1923.7")
  for (lines, endings) in ways_to_list {
    for (changes, other) in ways_to_renumber {
      register = "Number|Description|Qty\n{lines}".replace("#", listed)
      known_as = other.replace("#", listed)
      parts = endings.words().list()
      labels = [known_as, "?{known_as[1..]}"] + parts.map(ending => "{known_as}{ending}")
      survey = surveyed(register, labels, changes.replace("#", listed))
      expect survey.problem_count == 0 and survey.entries.size == parts.size

      expect fit_counts(survey)[..2] == [parts.size, parts.size]
      expect Outcome(survey, Ledger()).standings[..2] == [:doubtful, :doubtful]
      for part in 0..parts.size { expect survey.fitting[2 + part].has(part) }
    }
  }
}

test "a year, a bare prefix, or a number that only one part is under, is no set's number" {
  (lines, label) = each(
    ("1700.1-3|Cups", "1700"),
    ("2100.1-3|Cups|3", "2100"),
    ("1911|Cups|1-3", "1911"),
    ("1911.A.1-3|Cups", "1911"),
    ("T.1-6|Cups", "[ST]"),
    ("52.1a-b|Cups", "52"),
    ("52.1, 53.1-2|Cups", "52"),
    ("52.1|Cup\n52.2|Jug", "52"),
  )
  survey = surveyed("Number|Description|Qty\n{lines}", [label])
  expect survey.problem_count == 0 and survey.objects[0].label.has_number()
  expect standings(survey) == ["no history"]
}

test "a set that's renumbered part by part has the number that they're put under" {
  lines = each("301-303", "212a-c", "212/1-3", "1923.7.1-3")
  changes = each("#|C.31.1-3", "C.31.1-3|#", "#|1904.2.1-3\n1904.2|C.31", "#|8.1-3\n8|C.31")
  survey = surveyed("{lines}|Spoons", ["C.31"], changes.replace("#", lines))
  expect fit_counts(survey) == [3] and Outcome(survey, Ledger()).standings == [:doubtful]
}

test "a renumbered range doesn't make a set of separate entries, nor a set's number of a year" {
  expect standings(surveyed("301|Fan\n302|Key", ["52"], "301-302|52.1-2")) == ["no history"]
  expect standings(surveyed("301-302|Keys", ["1952"], "301-302|1952.1-2")) == ["no history"]
}

// Each set, as in "212 Cups: 2 of 6".
fn sets_in(survey: Survey) -> List<Text> {
  Outcome(survey, Ledger()).sets.map(it => {
    heading = survey.sets[it.set]
    count = "{it.found} of {it.parts.size}{if it.is_complete { ", complete" } else { "" }}"
    "{heading.number} {heading.name}: {count}"
  })
}

test "a set has every line that's under its number, and they follow its renumbering" {
  register = "212/1-2 | Cups\n300 | Jug\n212/3-4 | Saucers\n212/5 | Teapot\n212a | Tray"
  survey = surveyed(register, ["212/1", "212/2", "212"])
  expect sets_in(survey) == ["212 Cups: 2 of 6"]
  expect fit_counts(survey)[2] == 6 and standings(survey)[2].starts_with("waits")

  renumbered = surveyed(register, ["212/1", "212/2", "212", "1898.14.5"], "212 | 1898.14")
  expect standings(renumbered)[3] == "is 212.5"
}

test "a set has the entry with its own number, but a year or a lone part gathers nothing" {
  register =
    "1911.1-2 | Spoons\n1911.3 | Fan\n52.1 | Bell\n52.2 | Key\n412 | Teapot\n412/1-2 | Cups"
  expect sets_in(surveyed(register, ["1911.1", "1911.2", "412/1", "412/2"]))
    == ["1911.1-2 Spoons: 2 of 2, complete", "412 Teapot: 2 of 3"]
}

// Lines under the number #, each with what its entries add to that, and whether it shows that # is
// a set's number.
const lines_under: List<(Text, List<Text>, Bool)> = [
  ("#/1-2|Cups", [".1", ".2"], true),
  ("#.3, 4|Saucers", [".3", ".4"], true),
  ("#a|Tray", ["a"], true),
  ("#b|Forks|2", ["b.1", "b.2"], true),
  ("#.5|Teapot", [".5"], false),
  ("#.6a-b|Spoons", [".6a", ".6b"], false),
  ("#.7|Pair of bowls\n#.7.1-2|Bowl", [".7.1", ".7.2"], false),
]

test "whatever is listed under a set's number, in any order, is a part of that set" (
  picks: [u8; 4],
  style: [u8; 4],
) {
  listed = ["212", "C.31", "052", "2101"][style[0] % 4]
  var chosen = Set.of(picks.map(pick => pick % 7)).into_list().map(it => copy lines_under[it])
  own_line: (Text, List<Text>, Bool) = if style[1] % 2 == 0 {
    ("#|Jug", [""], false)
  } else {
    ("#|Tea service\n#.8|Pot", [".8"], true)
  }

  if Int(style[2] % 6) <= chosen.size { chosen.insert(style[2] % 6, own_line) }
  if not chosen.any(it => it.2) { return }

  (changes, other) = ways_to_renumber[style[3] % 4]
  var register = "Number|Description|Qty"
  for i, (lines, _, _) in chosen { register += "\n{lines}\n#{i}|Stranger" }
  endings = chosen.flat_map(it => it.1)
  labels = ([Text("")] + endings).map(ending => "{other}{ending}".replace("#", listed))
  survey = surveyed(register.replace("#", listed), labels, changes.replace("#", listed))
  expect survey.problem_count == 0

  sets = Outcome(survey, Ledger()).sets
  if endings.size == 1 { return }  // An entry that stands alone isn't a set.
  expect sets.map(it => it.parts.size) == [endings.size]
  expect survey.fitting[0] == sets[0].parts
  for i, part in sets[0].parts { expect survey.fitting[1 + i].has(part) }

  first_name = chosen[0].0.split_in(ascii_set("|\n"))[1]
  name = if register.contains("Tea service") { "Tea service" } else { first_name }
  expect survey.sets[sets[0].set].name == name
}

test "a year gathers nothing from another line, even with a count beside it" {
  year = each("1700", "1911", "2100")
  line = each("#.1-2|Cups", "#|Cups|2", "#a-b|Cups")
  survey = surveyed("Number|Description|Qty\n#.7|Fan\n{line}\n#.8|Key".replace("#", year), [])
  expect Outcome(survey, Ledger()).sets.map(it => it.parts) == [[1, 2]]
}

test "no set under a number is complete while a line under that number is unread" {
  listed = each("212/1-2|Cups", "212.1a-b|Cups", "212a-b|Cups")
  unread = each("212/5-?|Jugs", "212.5?|Jug", "212f-c|Jugs", "212|Jugs||2 in|Fair")
  survey = surveyed("{listed}\n8|Fan\n{unread}\n9|Key", [])
  expect survey.sets[survey.entries[0].set].unread_lines == [3]
}

test "a set isn't complete without a part that's listed under its new number" {
  survey = surveyed("301-302|Spoons\nC.31.3|Ladle", ["301", "302"], "301-302|C.31.1-2")
  expect sets_in(survey) == ["301-302 Spoons: 2 of 3"]
}

// A set of two, and renumberings by which it has had the numbers 77 and D.9.
const histories: List<(Text, Text)> = [
  ("212a-b", "212|77\n77|D.9"),
  ("212/1-2", "77|D.9\n212|77"),
  ("212/1-2", "77|D.9\nD.9|212"),
  ("301-302", "301-302|77.1-2\n77|D.9"),
  ("212a-b", "212a-b|D.9.1-2\nD.9|77"),
]

test "whatever is listed under any number that a set has had is a part of that set" {
  (lines, changes) = histories[each(0..histories.size)]
  other = each("77", "D.9")
  for (ending, count) in [("", 1), ("k", 1), (".5", 1), (".5a-b", 2), ("/5-7", 3)] {
    (set, more) = ("{lines}|Cups", "{other}{ending}|Jug")
    for (register, name) in [("{set}\n8|Fan\n{more}", "Cups"), ("{more}\n8|Fan\n{set}", "Jug")] {
      survey = surveyed(register, ["77", "D.9"], changes)
      sets = Outcome(survey, Ledger()).sets
      expect sets.map(it => (survey.sets[it.set].name, it.parts.size)) == [(name, 2 + count)]
      expect survey.fitting == [sets[0].parts, sets[0].parts]
    }

    unread = surveyed("{set}\n8|Fan\n{other}{ending}?|Jug", [], changes)
    expect unread.sets[unread.entries[0].set].unread_lines == [3]
  }
}

test "a pair of scissors with a size is a part of its set, and without one is its title" {
  parts = "412a | Sheath\n412b | Chain"
  survey = surveyed("412 | Pair of scissors | Steel | L 5 in\n{parts}", ["412a", "412b"])
  expect sets_in(survey) == ["412 Pair of scissors: 2 of 3"]
  expect Outcome(survey, Ledger()).missing.map(it => survey.entries[it].number.text) == ["412"]
  expect sets_in(surveyed("412 | Pair of scissors | Steel\n{parts}", ["412a", "412b"]))
    == ["412 Pair of scissors: 2 of 2, complete"]
}

test "a line that overlaps another, or a range with one letter, is unread" {
  labels: List<Text> = ["303", "304", "305", "306"]
  lines = "303-306 | Chairs\n301-303 | Stools\n401-403a | Plates"
  expect register.read(lines).problems.map(it => "{it.line}: {it.message}") == [
    "2: 303 is already on line 1, but 301 is new, so two objects may have one number. Put the new numbers on a line of their own.",
    "3: That letter could go with every number of the range, or only with the last. Write the numbers out, as in 301a, 302a or 301, 302a.",
  ]

  survey = surveyed(lines, labels)
  expect survey.entries.map(it => it.description) == ["Chairs", "Chairs", "Chairs", "Chairs"]
  expect sets_in(survey) == ["303-306 Chairs: 4 of 4"]

  described = surveyed("303-306 | Chairs\n304-305 | Armchairs", labels)
  expect described.problem_count == 0 and sets_in(described) == ["303-306 Chairs: 4 of 4, complete"]
}
