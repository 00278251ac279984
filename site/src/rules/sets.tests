import ./helpers { reported, surveyed }
import ./ledger { Ledger }

test "a set is complete once its last part is found, wherever that's listed" {
  register = "42a-b|Cups\n9|Key\n42c|Jug"
  expect reported(register, ["42a", "42b"]) == (["42: 2 of 3"], ["9", "42c"])
  expect reported(register, ["42a", "42b", "42c"]) == (["42: 3 of 3, complete"], ["9"])
}

test "as many objects as parts isn't enough" {
  expect reported("42a-b|Cups", ["42a", "42a"]) == (["42: 0 of 2"], ["42a", "42b"])
  expect reported("42a-b|Cups", ["42a-b"]) == (["42: 0 of 2"], ["42a", "42b"])
}

test "a line that can't be read keeps its set from being complete" {
  expect reported("42a-b|Cups\n42c-|Saucers", ["42a", "42b"]) == (["42: 2 of 2"], [])
}

test "empty lists have no sets" { expect reported("", []) == ([], []) }

// Ways to write the set numbered #, as its Number and its Qty, each with the parts that it lists.
const ways: List<(Text, Text, Text)> = [
  ("#a-c", "", "#a #b #c"),
  ("# a & c", "2", "#a #c"),
  ("#", "3", "#.1 #.2 #.3"),
  ("#", "b-c", "#b #c"),
  ("#/1 to 2a-b", "", "#.1a #.1b #.2a #.2b"),
  ("#0–2", "", "#0 #1 #2"),
  ("#1a-b", "", "#1a #1b"),
  ("#1-3", "", "#1 #2 #3"),
]

test "with any one listed part gone from the shelves, no set that has its line is complete" (
  picks: [(u8, u8); 4],
  style: u8,
) {
  separator = ["|", "\t", ",", ";"][style % 4]
  line_end = ["\n", "\r\n", "\n\n"][style / 4 % 3]
  var register = ["No", "Qty", "Name"].join(separator), lines = List<List<Text>>()
  for (stem, way) in picks {
    (number, count, parts) = ways[way % 8]
    name = ["Cups", "\"Cups\"", "Cups 3\"", "\""][stem / 2 % 4]
    register += line_end + [number.replace("#", "{stem % 2 + 1}"), count, name].join(separator)
    lines.push(parts.replace("#", "{stem % 2 + 1}").words().list().map(it => Text(it)))
  }

  all_parts = Set.of(lines.flat_map(parts => parts)).into_list()
  for gone in all_parts {
    survey = surveyed(register, all_parts.filter(it => it != gone).map(it => "{it}|Cup"))
    for set in tallies(survey, matching.settle(survey, Ledger())).filter(it => it.is_complete) {
      found = set.parts.map(part => survey.entries[part].number.text)
      expect not lines.any(parts => parts.has(gone) and parts.any(part => found.has(part)))
    }
  }
}

test "a line that lists several parts isn't taken for one of them" {
  expect reported("212-212c|Cups\n212d-e|Jugs", ["212c", "212d", "212e"]).0 == ["212: 2 of 2"]
  expect reported("42a-b|Cups\n42c 42d|Jugs", ["42a", "42b"]).0 == ["42: 2 of 2"]
  expect reported("No|Name|Qty\n212|Cups and jug|6 + 1", ["212.6", "212.1"]).0 == []
  expect reported("No|Name|Qty\n212|Cups|(6)", []).1 == []
  expect reported("212.1, 212a|Cups", []).1 == []
}

test "an unread line keeps a set from being complete, wherever on it the set is named" {
  line = each("42c Jug 3 in, China", "9?, 42c|Jug", "4?c|Jug", "|42c|Jug")
  register = "42a-b|Cups\n43|Fan\n44|Key\n{line}\n45|Box"
  expect reported(register, ["42a", "42b"]).0 == ["42: 2 of 2"]
}
