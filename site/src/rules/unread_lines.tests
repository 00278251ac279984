import ./assembly
import ./survey { Lists }

fn assembled(register: Str) -> Register { assembly.finished(Lists { register }, Map()).0.listed }

test "an unread line is held against its own set and its neighbours" {
  register = assembled("42a-b|Cups\n43|Vase\n44|Fan\n42c-?|Cups\n45|Key\n46|Box")
  expect register.problems.map(it => it.line) == [4]
  expect register.sets.map(it => it.unread_lines) == [[4], [], [4], [4], []]
}

test "an unread line is held against its title, and every set that it names" {
  held = assembled("42|Tea service\n42.1|Teapot\n43|Vase\n44|Fan\n42.3-|Cups").sets
  expect held.map(it => it.unread_lines) == [[5], [], [5]]
  expect assembled("8a-b|Cups\n43|Vase\n44|Fan\n7-8?|Jugs").sets.map(it => it.unread_lines)
    == [[4], [], [4]]
}

const forms: List<Text> = [
  "#|Thing", "#a-b|Thing", "#c|Thing", "#.1|Thing", "#.2|Thing", "#.2a|Thing", "#.1-3|Thing",
  "#-4|Thing", "#|Tea service", "#d, 5d|Thing",
]

fn lines_from(picks: [(u8, u8)]) -> List<Text> {
  picks.map(((stem, form)) => forms[form % 10].replace("#", "{stem % 3 + 1}"))
}

fn parts_of(register: Register, set: Int) -> List<Text> {
  register.entries.filter(it => it.set == set).map(it => it.number.key)
}

// The line is written again at the end, since an unread title lists no part, but changes how the
// lines below it are grouped.
test "a set that gains a part when an unread line is written out again was held until then" (
  picks: [(u8, u8); 6],
  pick: u8,
) {
  var lines = lines_from(picks)
  line = replace(edit lines[pick % 6], "")
  lines[pick % 6] = line.replace("|", "?|")
  (before, after) = (assembled(lines.join("\n")), assembled((lines + ["9|Fan", line]).join("\n")))
  for set, heading in before.sets {
    parts = parts_of(before, set)
    corrected = after.entries.first_where(it => it.number.key == parts.first()) else continue
    if parts_of(after, corrected.set) != parts { expect not heading.unread_lines.is_empty() }
  }
}

test "however a part's line is spoiled, it's held against its set, and not against others" {
  (listed, part) = each(
    ("42a-b|Cups", "42c"),
    ("42a-b|Cups", "42c-e"),
    ("42|Tea service\n42.1-2|Cups", "42.3"),
    ("C.31a-b|Cups", "C.31c"),
    ("1923.7.1-2|Cups", "1923/7/3a"),
  )
  ways = [
    "#?|Jug",
    "?#|Jug",
    "9?, #|Jug",
    "see # (lid)|Jug",
    "# Jug 3 in",
    "|#|Jug",
    "Jug|blue|#|China|2 in",
  ]
  var lines = ways.map(way => way.replace("#", part))
  for at in 0..part.size { lines.push("{part[..at]}?{part[at + 1..]}|Jug") }
  for line in lines {
    register = assembled("{listed}\n555|Fan\n556|Key\n{line}\n557|Box")
    expect (line, register.problems.size) == (line, 1)
    expect (line, register.sets.map(it => it.unread_lines.size)) == (line, [1, 0, 1, 1])
  }
}

test "a long smudge on an unread line is soon passed over" {
  for size in [22, 38, 5000] {
    expect assembled("7|Cup\n1{"?".repeat(size)}|Jug").problems.size == 1
  }
}
