// Each set, as in "42 Tea service: 42a 42b".
fn sets(text: Str) -> List<Text> {
  register = read(text)
  List.filled_by(register.sets.size, i => {
    parts = register.entries.filter(entry => entry.set == i).map(entry => entry.number.text)
    "{register.sets[i].number} {register.sets[i].name}: {parts.join(" ")}"
  })
}

fn described(text: Str) -> List<Text> {
  read(text).entries.map(it => "{it.number.text} {it.description} {it.material.written}")
}

test "parts gather under their number, even from a later page" {
  expect sets("42a-b|Cups\n43|Vase\n42c|Cup\n1923.7.1-2|Spoons\n1923.8|Fan") == [
    "42 Cups: 42a 42b 42c",
    "43 Vase: 43",
    "1923.7 Spoons: 1923.7.1 1923.7.2",
    "1923.8 Fan: 1923.8",
  ]
}

test "a range on one line is a set" {
  expect sets("301-303|Chairs\n304|Table\n302a|Cushion")
    == ["301-303 Chairs: 301 302 303 302a", "304 Table: 304"]
}

test "a title names a set, but a teapot above its lid is an object" {
  expect sets("42|Tea service\n42.1|Teapot\n43|Fan\n42.2|Jug")
    == ["42 Tea service: 42.1 42.2", "43 Fan: 43"]
  expect sets("42|Teapot\n42a|Lid") == ["42 Teapot: 42 42a"]
  expect read("42|Teapot, from a set\n42a|Lid").entries.size == 2
  expect sets("42|Tea service\n43|Fan")[0] == "42 Tea service: 42"
  expect read("42|Tea service\n42.1|Teapot").entries[0].wholes.map(it => it.text) == ["42"]
}

test "a piece under two titles has the numbers of both" {
  entry = read("42|Tea service\n42a|Pair of jugs\n42a.1|Jug").entries[0]
  expect entry.wholes.map(it => it.text) == ["42", "42a"]
}

test "a narrower line describes some of a range, and the rest stay listed" {
  expect described("42a-c|Tea service|China\n42b|Jug")
    == ["42a Tea service China", "42b Jug China", "42c Tea service China"]
}

test "names after a colon go to the parts, if there's one for each" {
  expect described("7a-b|Cruet: stand, bottle|Glass") == ["7a Stand Glass", "7b Bottle Glass"]
  expect described("7a-b|Cruet: silver|Glass") == ["7a Cruet Glass", "7b Cruet Glass"]
}

test "a column of parts is a count or a list of letters" {
  expect sets("No.|Name|Parts\n7|Cups|2\n8|Jugs|a-b\n9|Fan|1")
    == ["7 Cups: 7.1 7.2", "8 Jugs: 8a 8b", "9 Fan: 9"]
  expect read("No.|Parts\n7a-b|3").problems[0].message
    == "It counts 3 parts, but its numbers come to 2."
}

test "a number that's listed twice is reported" {
  register = read("42|Vase\n042|Fan")
  expect register.entries.size == 1
  expect register.problems == [Problem { line: 2, message: "042 is already on line 1." }]
}

test "an unread line is held against its own set and its neighbours" {
  register = read("42a-b|Cups\n43|Vase\n44|Fan\n42c-?|Cups\n45|Key\n46|Box")
  expect register.problems.map(it => it.line) == [4]
  expect register.sets.map(it => it.unread_lines) == [[4], [], [4], [4], []]
}

test "every number is one entry, in the set of its root" (lines: List<(u8, u8)>) {
  endings = ["", "a", "a-c", "b", ".1-2", ".1a", "-3", "?"]
  written = lines.map(((stem, ending)) => "{stem % 3 + 1}{endings[ending % 8]}")
  register = read(written.map(it => "{it}|Thing").join("\n"))
  keys = register.entries.map(it => it.number.key)
  expect Set.of(keys).size == keys.size
  for one in register.entries {
    for other in register.entries {
      if one.number.root() == other.number.root() { expect one.set == other.set }
    }
  }

  for i, line in written {
    if register.problems.any(it => it.line == i + 1) { continue }
    for each in notation.expand(line) { expect keys.has(each.key) }
  }
}
