import ./assembly
import ./survey { Lists }

fn renumbered(register: Str, renumberings: Str) -> (List<Entry>, List<Problem>) {
  found = assembly.renumbered(Lists { register, renumberings })
  (found.listed.entries, found.clashes)
}

fn current(listed: Str, changed: Str) -> List<Text> {
  renumbered(listed, changed).0.map(entry => entry.current_number().text)
}

fn texts(numbers: [Number]) -> List<Text> { numbers.map(it => it.text).sorted() }

test "a chain is followed to its end, in whatever order it's listed" {
  for changed in ["412 → C.9\nC.9 -> 1898.3", "Old,New\nC9,1898.3\n412,C.9"] {
    entry = renumbered("412|Vase", changed).0[0]
    expect entry.later.map(it => it.number.text) == ["C.9", "1898.3"]
    expect texts(entry.aliases) == ["1898.3", "C.9"]
  }
}

test "a number from before the register is an alias, but isn't current" {
  entry = renumbered("1898.3a|Vase", "412|1898.3").0[0]
  expect texts(entry.aliases) == ["412a"] and entry.current_number().text == "1898.3a"
  expect texts(entry.wholes) == ["1898.3", "412"]
}

test "parts follow their whole, unless they were renumbered by themselves" {
  expect current("412a-c|Cups", "412|1898.3\n412b|1950.1") == ["1898.3a", "1950.1", "1898.3c"]
  expect current("42|Tea service\n42.1|Teapot", "42|43\n43|44") == ["44.1"]
  expect current("7.2a|Cup\n7.3.1|Jug", "7.2|7.2.1\n7.3|7.3.1") == ["7.2.1a", "7.3.1"]
}

test "a year isn't mistaken for an old serial number" {
  expect current("1911.42|Vase\n1911|Fan", "1911|C.5") == ["1911.42", "C.5"]
}

test "ranges are paired in order, and have to be the same length" {
  expect current("301-303|Chairs", "301-303|1902.5.1-3") == ["1902.5.1", "1902.5.2", "1902.5.3"]
  expect renumbering.read("301-303|1902.5.1-2").problems
    == [Problem { line: 1, message: "It has 3 old numbers and 2 new, so they can't be paired." }]
}

test "a retired number has no successor" {
  expect renumbering.read("9|retired|1952\n10||").changes.map(it => it.to is none) == [true, true]
  expect current("9|Fan", "9|retired") == ["9"]
}

test "a number that two entries have had is reported, and stays with both" {
  (entries, clashes) = renumbered("1|Fan\n2|Key", "1|9\n2|9")
  expect entries.all(entry => texts(entry.aliases) == ["9"])
  expect clashes.map(it => it.line) == [2]
  expect renumbered("1|Fan\n2|Key", "1|2").1.size == 1
}

test "an entry gets every number that leads to it or from it" (pairs: List<(u8, u8)>) {
  changes = pairs.map(((from, to)) => (Int(from % 6), Int(to % 6)))
  var ahead = Set.of([0]), behind = Set.of([0])
  for _ in 0..6 {
    for (from, to) in changes {
      if ahead.has(from) { ahead.add(to) }
      if behind.has(to) { behind.add(from) }
    }
  }

  entry = renumbered("0a|Cup", changes.map(((from, to)) => "{from}|{to}").join("\n")).0[0]
  expected = ahead.union(behind).into_list().filter(it => it != 0).map(it => "{it}a")
  expect texts(entry.aliases) == expected.sorted()
}

test "a range that's moved along by one line moves once" {
  expect current("301-303|Spoons", "301-303|302-304") == ["302", "303", "304"]
}

test "a part that was relettered has its whole's later number" {
  expect texts(renumbered("412a|Cup", "412a|412b\n412|7").0[0].aliases).has("7b")
}

test "parts that were put under a number follow a change to it" {
  expect current("301-302|Spoons", "301-302|C.31.1-2\nC.31|1901.6") == ["1901.6.1", "1901.6.2"]
}

// The model keeps the numbers of two parts as a registrar changes them, one line at a time.
test "after any history, each part has its last number, and knows all that it has had" (
  picks: [u8; 4],
) {
  var whole = "412", first = 1, lines = List<Text>()
  var histories: List<List<Text>> = [["412.1"], ["412.2"]]
  for year, pick in picks {
    (before, fresh) =
      ("{whole}.{first}-{first + 1}", ["C.{year}", "1901.{year}", "7{year}"][pick / 4 % 3])
    if pick % 4 == 0 { lines.push("{whole}|{fresh}") }
    match pick % 4 {
      0 | 1 => whole = fresh
      2 => first += 1
      else => first += 5
    }

    if pick % 4 != 0 { lines.push("{before}|{whole}.{first}-{first + 1}") }
    for part, edit history in histories { history.push("{whole}.{first + part}") }
  }

  for part, entry in renumbered("412.1-2|Cups", lines.join("\n")).0 {
    expect [entry.number.text] + entry.later.map(it => it.number.text) == histories[part]
    for had in histories[part][1..] { expect texts(entry.aliases).has(had) }
  }
}

test "changes that go round in circles, and grow each time, still end" {
  lines = List.filled_by(10, i => "1.1|1.2.{i}\n1.2|1.1.{i}").join("\n")
  expect texts(renumbered("1.1a-b|Cups", lines).0[0].aliases).has("1.2.0a")
}

test "a number that's split in two, on line after line, doesn't go on growing" {
  lines = "7.2|7.2.1\n7.2|7.2.2\n".repeat(30)
  expect texts(renumbered("7.2a-b|Cups", lines).0[0].aliases) == ["7.2.1a", "7.2.2a"]
}
