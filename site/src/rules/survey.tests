// Where a label leads.
import ./helpers { fit_counts, ranked, standings, surveyed, ways_to_list, ways_to_renumber }
import ./ledger { Ledger }
import ./outcome { Outcome }

test "a label that could be a set's number isn't settled as another entry" {
  register = "212/1-4 | Teacups | China | H 2 in\n272 | Cup | China | H 2 in"
  survey = surveyed(register, ["2?2|Cup|Porcelain|H 5.1 cm"])
  expect fit_counts(survey) == [5]
    and standings(survey) == ["waits for 272 212.1 212.2 212.3 212.4"]
  expect Outcome(survey, Ledger()).missing.size == 5
}

test "a label with a part that the register doesn't list waits for the rest of its number" {
  survey = surveyed("212 | Tea service | China", ["212a|Teapot|Porcelain", "212/2|Jug|Porcelain"])
  var ledger = Ledger()
  expect standings(survey) == ["waits for 212", "waits for 212"]
  expect Outcome(survey, ledger).missing == [0]
  ledger.confirm(survey.objects[0].id, "212")
  expect standings(survey, ledger: ledger) == ["is 212", "waits for 212"]
  ledger.rule_out(survey.objects[1].id, "212")
  expect standings(survey, ledger: ledger) == ["is 212", "no history"]
}

test "one part too many has all of its set as candidates, even a part that's found" {
  (cup, jug) = ("212a|Cup|Porcelain|H 5.1 cm", "212e|Jug|Porcelain|H 5.1 cm")
  survey = surveyed("212a-d | Teacups | China | H 2 in", [cup, jug])
  expect standings(survey) == ["is 212a", "waits for 212b 212c 212d 212a"]
}

test "an unlisted part is never matched, and doesn't stop another object from being matched" {
  register = "415 | Teapot | China | H 6 in"
  (teapot, lid) = ("415|Teapot|Porcelain|H 15.2 cm", "415a|Lid|Porcelain|H 15.2 cm")
  expect standings(surveyed(register, [teapot, lid])) == ["is 415", "waits for 415"]
  alone = surveyed(register, [lid])
  expect standings(alone) == ["waits for 415"] and Outcome(alone, Ledger()).missing == [0]
}

// Each mark may be lost, in doubt, or in a stretch that's torn away.
fn damaged(label: Str, harm: [u8]) -> Text {
  var remains = ""
  for i, byte in label.bytes {
    remains.add(match harm[i] % 8 {
      1 if byte != '.' => "?"
      2 => "*"
      3 if byte != '.' => "[{Char(byte)}8]"
      else => "{Char(byte)}"
    })
  }

  remains
}

test "whatever is left of a set's number, or of a part of it, has a history until it's ruled out" (
  picks: [u8; 4],
  harm: [u8; 12],
) {
  listed = ["212", "C.31", "052", "1923.7"][picks[0] % 4]
  ways = ["#|Tea service"] + ways_to_list.map(it => it.0)
  (changes, other) = ways_to_renumber[Int(picks[1]) % ways_to_renumber.size]
  ending = ["k", "", "a", "zz", ".k", ".1", ".9", ".140"][picks[2] % 8]
  survey = surveyed(
    "Number|Description|Qty\n{ways[Int(picks[3]) % ways.size]}".replace("#", listed),
    [damaged(other.replace("#", listed) + ending, harm)],
    changes.replace("#", listed),
  )
  object = survey.objects[0]
  if not object.label.has_number() { return }

  var ledger = Ledger()
  expect Outcome(survey, ledger).standings != [:no_history]
  for entry in survey.entries { ledger.rule_out(object.id, entry.number.key) }
  expect Outcome(survey, ledger).standings == [:no_history]
}

test "an ending comes off only if the label fits nothing as it stands, and only once" {
  register = "212|Teapot\n212a|Lid\n9|Key"
  survey = surveyed(register, ["212a", "212b", "1898.14b", "9/2a", "92"], "212|1898.14")
  expect standings(survey)
    == ["is 212a", "waits for 212 212a", "waits for 212 212a", "no history", "no history"]
}

test "a label with words on it waits for the numbers among them" {
  labels = ["212a", "212a (faint)", "Acc. 212b", "212c / 1898.14a", "212e in red", "Lot 77"]
  survey = surveyed("212a-c | Cups\n1898.14a | Bowl", labels.map(label => "{label}|Vase"))
  var ledger = Ledger()
  expect standings(survey) == [
    "is 212a", "waits for 212a", "waits for 212b", "waits for 212c 1898.14a",
    "waits for 212b 212c 212a", "no history",
  ]
  expect Outcome(survey, ledger).missing == [1, 2, 3]
  ledger.rule_out(survey.objects[2].id, "212b")
  expect standings(survey, ledger: ledger)[2] == "no history"
}

// What may be written around a number on a label.
const wordings: List<Text> = [
  "# (faint)",
  "Acc. #",
  "was #, in red",
  "see(#)",
  "#;lid",
  "Lot 77?,#",
  "# / 1950.3",
  "in\u{a0}#",
  "old no. # [torn] ink",
  "#\tpencil",
]

test "whatever words are around a number, its candidates wait until they're ruled out" {
  register = "212a-c|Cups|China|2 in\n9|Key|China|2 in\nC.31|Jug|China|2 in"
  (written, meant) = each(
    ("212b", [1].list()),
    ("1898/14b", [1].list()),
    ("2?2b", [1].list()),
    ("212", [0, 1, 2].list()),
    ("212e", [0, 1, 2].list()),
    ("C.31", [4].list()),
    ("C31/2", [4].list()),
  )
  for wording in wordings {
    // Both objects look just like the entries, and the second has a plain label.
    labels = ["\"{wording.replace("#", written)}\"", "212b"]
    survey = surveyed(register, labels.map(it => "{it}|Thing|China|2 in"), "212|1898.14")
    var ledger = Ledger()
    for entry in 0..5 {
      if not meant.has(entry) {
        ledger.rule_out(survey.objects[0].id, survey.entries[entry].number.key)
      }
    }

    for entry in meant {
      found = standings(survey, ledger: ledger)
      expect (wording, found[0].starts_with("waits"), found[1]) == (wording, true, "is 212b")
      ledger.rule_out(survey.objects[0].id, survey.entries[entry].number.key)
    }

    expect standings(survey, ledger: ledger)[0] == "no history"
  }
}

test "a label is split only if it fits nothing, and a word is cut only if that fits nothing" {
  labels: List<Text> = ["C 9", "Acc. 212a", "Acc. 212/2a", "9 and 212e lid"]
  survey = surveyed("212a-b|Cups\n9|Key\nC.9|Fan", labels)
  expect standings(survey) == ["is C.9", "waits for 212a", "no history", "waits for 9 212a 212b"]
  expect ranked(survey, "S1") == "C.9"
}

test "characters that run together in brackets may be a restored number, and not only a choice" {
  register = "1911.2 | Cup | China | H 2 in\n1911.42 | Cup | China | H 2 in"
  restored = surveyed(register, ["1911.[42]|Cup|Porcelain|H 5.1 cm"])
  expect fit_counts(restored) == [2] and standings(restored) == ["waits for 1911.2 1911.42"]
  expect standings(surveyed(register, ["1911.[4 or 2]|Cup|Porcelain|H 5.1 cm"])) == ["is 1911.2"]
}
