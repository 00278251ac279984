import ./assembly { as_listed }
import ./evidence
import ./label { Label }

// Each set, as in "42 Tea service: 42a 42b".
fn sets(text: Str) -> List<Text> {
  register = as_listed(text)
  List
    .filled_by(register.sets.size, i => {
      parts = register.entries.filter(entry => entry.set == i).map(entry => entry.number.text)
      "{register.sets[i].number} {register.sets[i].name}: {parts.join(" ")}"
    })
    .filter(set => not set.ends_with(": "))
}

fn described(text: Str) -> List<Text> {
  as_listed(text).entries.map(it => "{it.number.text} {it.description} {it.material.written}")
}

test "parts gather under their number, even from a later page" {
  expect sets("42a-b|Cups\n43|Vase\n42c|Cup\n1923.7.1-2|Spoons\n1923.8|Fan") == [
    "42 Cups: 42a 42b 42c",
    "43 Vase: 43",
    "1923.7 Spoons: 1923.7.1 1923.7.2",
    "1923.8 Fan: 1923.8",
  ]
}

test "a range on one line is a set" {
  expect sets("301-303|Chairs\n304|Table\n302a|Cushion")
    == ["301-303 Chairs: 301 302 303 302a", "304 Table: 304"]
}

test "an entry that was listed earlier is still a part of its range, or of its title's set" {
  expect sets("302a|Cushion\n301-303|Chairs") == ["301-303 Cushion: 302a 301 302 303"]
  expect sets("304-306|Chairs\n301-303|Stools\n303-304|Carved")
    == ["301-303 Chairs: 304 305 306 301 302 303"]
  expect sets("42.2a|Lid\n42|Tea service\n42.1|Teapot\n42.2|Jug")
    == ["42 Tea service: 42.2a 42.1 42.2"]
}

test "a title names a set, but a teapot above its lid is an object" {
  expect sets("42|Tea service\n42.1|Teapot\n43|Fan\n42.2|Jug")
    == ["42 Tea service: 42.1 42.2", "43 Fan: 43"]
  expect sets("42|Teapot\n42a|Lid") == ["42 Teapot: 42 42a"]
  expect as_listed("42|Teapot, from a set\n42a|Lid").entries.size == 2
  expect sets("42|Tea service\n43|Fan")[0] == "42 Tea service: 42"
  expect as_listed("42|Tea service\n42.1|Teapot").entries[0].wholes.map(it => it.text) == ["42"]
}

test "a part under two titles has the numbers of both" {
  entry = as_listed("42|Tea service\n42a|Pair of jugs\n42a.1|Jug").entries[0]
  expect entry.wholes.map(it => it.text) == ["42", "42a"]
}

test "a narrower line describes some of a range, and the rest stay listed" {
  expect described("42a-c|Tea service|China\n42b|Jug")
    == ["42a Tea service China", "42b Jug China", "42c Tea service China"]
}

test "names after a colon go to the parts, if there's one for each" {
  expect described("7a-b|Cruet: stand, bottle|Glass") == ["7a Stand Glass", "7b Bottle Glass"]
  expect described("7a-b|Cruet: silver|Glass") == ["7a Cruet Glass", "7b Cruet Glass"]
}

test "a column of parts is a count or a list of letters" {
  expect sets("No.|Name|Parts\n7|Cups|2\n8|Jugs|a-b\n9|Fan|1")
    == ["7 Cups: 7.1 7.2", "8 Jugs: 8a 8b", "9 Fan: 9"]
  expect as_listed("No.|Parts\n7a-b|3").problems[0].message
    == "It counts 3 parts, but its numbers come to 2."
}

test "a number that's listed twice is reported" {
  register = as_listed("42|Vase\n042|Fan")
  expect register.entries.size == 1
  expect register.problems == [Problem { line: 2, message: "042 is already on line 1." }]
}

test "every number is one entry, in the set of its root" (lines: List<(u8, u8)>) {
  endings = ["", "a", "a-c", "b", ".1-2", ".1a", "-3", "?"]
  written = lines.map(((stem, ending)) => "{stem % 3 + 1}{endings[ending % 8]}")
  register = as_listed(written.map(it => "{it}|Thing").join("\n"))
  keys = register.entries.map(it => it.number.key)
  expect Set.of(keys).size == keys.size
  for one in register.entries {
    for other in register.entries {
      if one.number.root() == other.number.root() { expect one.set == other.set }
    }
  }

  for i, line in written {
    if register.problems.any(it => it.line == i + 1) { continue }
    for each in notation.expand(line) { expect keys.has(each.key) }
  }
}

// What a clerk might write for the set numbered #, as its Number and its Qty, and the parts meant.
const shorthands: List<(Text, Text, Text)> = [
  ("#-#b", "", "# #a #b"),
  ("# to #b", "", "# #a #b"),
  ("#-b", "", "# #a #b"),
  ("#a #b", "", "#a #b"),
  ("#.1 #.2", "", "#.1 #.2"),
  ("#a b", "", "#a #b"),
  ("#a/b", "", "#a #b"),
  ("#.1, #a", "", "#.1 #a"),
  ("#.1-2 & #", "", "#.1 #.2 #"),
  ("#", "2 + 1", "#.1 #.2 #.3"),
  ("#", "2 and 1", "#.1 #.2 #.3"),
  ("#", "(2)", "#.1 #.2"),
  ("#", "2.", "#.1 #.2"),
  ("#", "2.0", "#.1 #.2"),
  ("#", "x2", "#.1 #.2"),
  ("#", "2x", "#.1 #.2"),
  ("#", "set of 2", "#.1 #.2"),
  ("#", "pair", "#.1 #.2"),
]

test "however a line is written, it lists just the parts that were meant, or is unread" {
  whole = each("42", "212", "C.31", "1923.7")
  for (written, count, meant) in shorthands {
    line = "{written}|{count}".replace("#", whole)
    register = as_listed("No|Qty\n{line}")
    listed = register.entries.map(it => it.number.text).join(" ")
    if register.problems.is_empty() { expect (line, listed) == (line, meant.replace("#", whole)) }
  }
}

test "a page's number isn't taken for the object's" {
  expect sets("Page no|Accession no|Name\n1|7|Cup") == ["7 Cup: 7"]
}

test "the number's column is found on either side of any other that has numbers in it" {
  heading = each("Number", "No.", "Accession no.", "Ref")
  other = each("Page no", "Folio ref", "Line number", "Photo no.", "Accession date", "No. of parts")
  for text in ["{heading}|{other}|Name\n7|1|Cup", "{other}|{heading}|Name\n1|7|Cup"] {
    expect sets(text) == ["7 Cup: 7"]
  }
}

test "a size that can be read makes a title an object, and its set keeps its other parts" {
  whole = each("42", "C.31", "1911")
  ending = each("a", ".1")
  sizes = [("L 5 in", true), ("12 x 8 cm", true), ("do.", true), ("12", false), ("small", false)]
  for (size, is_object) in sizes {
    lines = "9|Key||4 in\n#|Pair of tongs||{size}\n#{ending}|Case\n8|Fan\n#.2|Chain"
    entries = as_listed(lines.replace("#", whole)).entries.filter(it => it.set == 1)
    parts = (if is_object { "# #{ending} #.2" } else { "#{ending} #.2" }).replace("#", whole)
    expect entries.map(it => it.number.text).join(" ") == parts
    expect entries.all(it => evidence.fits(Label(whole), it))
  }
}

test "a line is read just when all of its numbers are new, or it describes a longer line's" (
  ranges: List<(u8, u8)>,
) {
  var lines = List<Text>(), unread = List<Int>(), line_sizes = Map<Int, Int>()
  for (start, more) in ranges {
    numbers = List.filled_by(more % 4 + 1, i => 301 + Int(start % 12) + i)
    lines.push("{numbers[0]}-{numbers[numbers.size - 1]}|Chairs")
    is_new = numbers.all(it => not line_sizes.has(it))
    if is_new or numbers.all(it => (line_sizes.get(it) else 0) > numbers.size) {
      for each in numbers { line_sizes[each] = numbers.size }
    } else {
      unread.push(lines.size)
    }
  }

  register = as_listed(lines.join("\n"))
  expect register.problems.map(it => it.line) == unread
  expect register.entries.size == line_sizes.size
}

test "a range is unread with one letter after it, however it's written, and read with two" {
  range = each("301-303", "301 to 3", "C.1-3", "7.1–7.3", "9, 11-13")
  for line in ["#a|", "# B|", "#(cc)|", "#.a|", "#|a", "#a, 500|"] {
    expect (line, as_listed("No|Qty\n{line}".replace("#", range)).problems.size) == (line, 1)
  }

  for line in ["#a-b|", "#a, b|", "# a & c|", "#|a-b"] {
    expect (line, as_listed("No|Qty\n{line}".replace("#", range)).problems.size) == (line, 0)
  }
}

// Each group says more surely than those below it that its column has the numbers.
const number_headings: List<List<Text>> = [
  ["Accession number", "Accession no.", "Accession"],
  ["No.", "Object no.", "Number", "Old number", "Ref", "Accession year"],
  ["Cabinet no.", "Drawer no.", "Box no."],
]

test "the numbers are read from the surest column, wherever it stands" (picks: [(u8, u8); 3]) {
  drawn = picks.map(((group, pick)) => (Int(group % 3), Int(pick)))
  headings =
    drawn.map(((group, pick)) => number_headings[group][pick % number_headings[group].size])
  surest = drawn.find_min_by(it => it.0) else panic("there are three")
  text = "{headings.join("|")}|Name\n0|1|2|Cup"
  expect as_listed(text).entries[0].number.text == "{surest}"

  // Any that are as sure are named.
  equals = [0, 1, 2].filter(i => drawn[i].0 == drawn[surest].0)
  expect rival_headings(text) == if equals.size > 1 { equals.map(i => headings[i]) } else { [] }
}

test "a number with commas may stand alone among lines that have other separators" {
  expect as_listed("41|Key\n42|Key\n212a, b").entries.size == 4
}
