fn cells(text: Str) -> List<Text> {
  read(text).objects.map(it => {
    "{it.name}/{it.shelf}/{it.label.written}/{it.description}/{it.material.written}/{it.size.written}"
  })
}

test "tabs, bars, commas and semicolons all separate cells" {
  for separator in ["\t", " | ", ",", ";"] {
    text = "Item,Shelf,Label,Description,Material,Size\r\nS1,B2,42?,Cup,China,6 cm\r\n"
    expect cells(text.replace(",", separator)) == ["S1/B2/42?/Cup/China/6 cm"]
  }
}

test "columns are found by their headings, or else taken in the usual order" {
  text = "Object name|Condition|Number|Location|Height (cm)|Width in mm\nJug|Fair|7|A1|12|80"
  expect cells(text) == ["Line 2/A1/7/Jug//H 12 cm, W 80 mm"]
  expect read(text).unused_headings == ["Condition"]
  expect cells("S1|Top shelf|none|Cup") == ["S1/Top shelf/none/Cup//"]
  expect cells("Item|Label\nCup|4\nCup|5")
    == ["Line 2/No shelf given/4/Cup//", "Line 3/No shelf given/5/Cup//"]
}

test "a first line that only sounds like headings is an object" {
  expect cells("S1|Box 3|no label|Name plate") == ["S1/Box 3/no label/Name plate//"]
}

test "a ditto repeats the cell above, and an inch mark opens no quotation" {
  text = "S1\tB2\t1\tCup\tChina\t3\"\n\nS2\t\"\t2\tdo.\t\"\t4\"\nS3\tB3\t3\t\"Jug,\nchipped\""
  expect cells(text) == ["S1/B2/1/Cup/China/3\"", "S2/B2/2/Cup/China/4\"", "S3/B3/3/Jug, chipped//"]
  expect read(text).objects.map(it => it.line) == [1, 3, 4]
}

test "a quote that's never closed swallows no line" {
  expect read("S1|B2|1|\"Old cup|China\nS2|B2|2|Jug").objects.size == 2
  expect read("S1|B2|1|\"Old cup|China\nS2|B2|2|Jug|China|4\"").objects.size == 2
}

test "an item that's listed twice is one object" {
  inventory = read("S1|A|1|Cup\ns1|B|2|Jug")
  expect inventory.objects.size == 1
  expect inventory.problems
    == [Problem { line: 2, message: "s1 is already on line 1, so this line is left out." }]
}

test "a code and a description that run together like another's don't share its decisions" {
  inventory = read("1/2|A||Cup\n1|A||2/Cup")
  expect inventory.objects.size == 1 and inventory.problems.map(it => it.line) == [2]
}

test "a line with too many cells is reported" {
  expect read("Shelf,Description\nA,Cup, blue\nB,Jug,,").problems.map(it => it.line) == [2]
}

test "any text can be read, and no two objects share an id" (picks: List<u8>) {
  pieces = ["S1", "Cup", "|", ",", "\t", "\n", "\r", "\"", " ", "Label", "é"]
  objects = read(picks.map(pick => Text(pieces[pick % 11])).join("")).objects
  expect Set.of(objects.map(it => it.id)).size == objects.size
}

test "a cell that runs over two lines doesn't undo the quotes on other lines" {
  text = "S1,A,7,\"Cup, blue\",China,5 cm\nS2,A,8,\"Jug, with\na lid, chipped\"\nS3,A,9,Key"
  expect cells(text)[0] == "S1/A/7/Cup, blue/China/5 cm"
}

test "a line is read the same whatever the quotes on other lines do" {
  separator = each(",", ";", "|", "\t")
  line = each("S1#A#7#\"Cup# blue\"#China#5 cm", "\"S1\"#A#7#\"A \"\"cup\"\"\"#China#2\"")
  other =
    each("S2#A#8#\"Jug# with\na lid# chipped\"", "S2#A#8#\"Old jug#China", "S2#A#8#\"Jug\nS3#A#9\"")
  alone = cells("S0#A#6#Pot\n{line}".replace("#", separator))[1]
  for text in ["S0#A#6#Pot\n{line}\n{other}", "S0#A#6#Pot\n{other}\n{line}"] {
    expect cells(text.replace("#", separator)).has(alone)
  }
}

test "an item's or a box's number isn't taken for the label" {
  expect cells("Item no|Shelf|Old number|Description\nS1|A|7|Cup") == ["S1/A/7/Cup//"]
  expect cells("Shelf|Box no|Number|Description\nA|2|7|Cup") == ["Line 2/A/7/Cup//"]
  expect cells("Item|Maker's mark|Label\nS1|2|7") == ["S1/No shelf given/7/Object//"]
}

test "the label's column is found on either side of any other that has numbers in it" {
  heading =
    each("Label", "Old label", "Accession no.", "Number", "Old number", "Object no", "Marks")
  others = [
    "Item no", "Item number", "Box no", "Shelf number", "Shelf mark", "Maker's mark",
    "Accession date",
  ]
  for other in others {
    for text in [
      "{heading}|{other}|Name|Location\n7|2|Cup|A",
      "Location|{other}|{heading}|Name\nA|2|7|Cup",
    ] {
      expect (other, read(text).objects.map(it => it.label.written)) == (other, ["7"])
    }
  }
}

test "a ditto under a label, or under one of two sizes, repeats just that cell" {
  expect cells("S1|A|7|Cup\nS2|\"|\"|\"")[1] == "S2/A/7/Cup//"
  expect cells("Label|Height (cm)|Width (cm)\n7|10|8\n8|20|do.")[1].ends_with("/H 20 cm, W 8 cm")
}

test "a list with dittos is read as if they were written out" (picks: [[u8; 6]; 4]) {
  var with_dittos = "Shelf|Label|Name|Material|Height (cm)|Width (in)", above = List<Text>()
  var in_full = copy with_dittos
  for line in picks {
    row = line.map(pick => "{pick % 2 + 1}")
    shortened = List.filled_by(
      6,
      i => Text(if above.get(i) == row[i] { ["do.", "\""][line[i] / 2 % 2] } else { row[i] }),
    )
    in_full += "\n{row.join("|")}"
    with_dittos += "\n{shortened.join("|")}"
    above = row
  }

  expect cells(with_dittos) == cells(in_full)
}

test "a height in centimetres isn't in inches" {
  expect read("Name|Height in centimetres\nCup|10").objects[0].size.in_centimetres() == "10 cm"
}

test "a size is the same length however its amount and its unit are written" {
  (units, length) = each(
    ("mm millimetres millimeters", "0.1 cm"),
    ("cm cms centimetre centimetres centimeter centimeters", "0.8 cm"),
    ("m metre metres meter meters", "75 cm"),
    ("in ins inch inches \" ” ''", "1.9 cm"),
    ("ft foot feet ' ’", "22.9 cm"),
  )
  for unit in units.words() {
    for amount in ["0.75", ".75", "0·75", "·75", "0,75", "¾", "3/4"] {
      var lists = ["Name|Size\nCup|H {amount} {unit}", "Name|Height\nCup|{amount}{unit}"].list()
      if unit[0] is 'a'..='z' { lists.push("Name|Height in {unit}\nCup|{amount}") }
      for text in lists {
        expect (text, read(text).objects[0].size.in_centimetres()) == (text, length)
      }
    }
  }
}

// Each group says more surely than those below it that its column has the labels.
const label_headings: List<List<Text>> = [
  ["Label", "Old label"],
  ["Accession no."],
  ["Old number", "Former number", "Old no.", "Former No", "Old #"],
  ["No.", "Object no.", "Number", "Serial number"],
  ["Cabinet no.", "Drawer no.", "Box no.", "Drawer label", "Old cabinet number", "Former owner"],
]

test "the labels are read from the surest column, wherever it stands" (picks: [(u8, u8); 3]) {
  drawn = picks.map(((group, pick)) => (Int(group % 5), Int(pick)))
  headings = drawn.map(((group, pick)) => label_headings[group][pick % label_headings[group].size])
  surest = drawn.find_min_by(it => it.0) else panic("there are three")
  text = "{headings.join("|")}|Name|Material\n0|1|2|Cup|China"
  expect read(text).objects[0].label.written == if drawn[surest].0 == 4 { "" } else { "{surest}" }

  // Any that are as sure are named.
  equals = [0, 1, 2].filter(i => drawn[i].0 == drawn[surest].0 and drawn[i].0 != 4)
  expect rival_headings(text) == if equals.size > 1 { equals.map(i => headings[i]) } else { [] }
}

test "a cabinet or a drawer is a place, if there's no shelf" {
  place = each("Cabinet", "Drawer no.")
  expect cells("{place}|Label|Name\n3|7|Cup") == ["Line 2/3/7/Cup//"]
  expect cells("{place}|Shelf|Label|Name\n3|Top|7|Cup") == ["Line 2/Top/7/Cup//"]
}

const separators: List<(Text, Text)> = [
  ("\t", "tabs"), (" | ", "bars"), (", ", "commas"), (";", "semicolons"),
]

test "a line is read as it was meant or else reported, whatever separates its cells" {
  (usual, name) = separators[each(0..4)]
  (other, odd) = (separators[each(0..4)].0, each(0..4))
  rows = ["S1#Top#no label#Cup", "S2#Top#7#Cup", "###Key", "S3#Top#8#Jug"]
  lines = List.filled_by(4, i => rows[i].replace("#", if i == odd { other } else { usual }))
  found = read(lines.join("\n"))
  meant = [0, 1, 2, 3].filter(i => i != odd or other == usual)
  expect found.objects.map(it => "{it.label.written}/{it.description}")
    == meant.map(i => Text(["no label/Cup", "7/Cup", "/Key", "8/Jug"][i]))
  expect found.problems.map(it => (it.line, it.message.contains("uses {name} ")))
    == if other == usual { [] } else { [(odd + 1, true)] }
}

test "headings with another separator are reported, and the lines below them aren't misread" {
  found = read("Shelf | Label | Description\nTop\t7\tCup\nLow\t8\tJug")
  expect found.problems.map(it => it.line) == [1]
  expect found.objects.map(it => it.label.written) == ["7", "8"]
}

test "a first line with another separator isn't taken for the heading of one column" {
  found = read("{each("Top, no label, Cup", ",")}\nS1|Top|7|Cup\nS2|Low|8|Jug")
  expect found.problems.map(it => it.line) == [1] and found.objects.size == 2
}

test "a line with no separator, or with its list's as well as another, is still read" {
  expect read("S1\tTop\t7\tCup\nS2\nS3\tLow\t4?; T.1\tJug, blue | white").problems == []
  expect read("Label\n41\n42\n43 | 44").problems == []
}
