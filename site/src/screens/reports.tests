import test_tabs { css, open_tab }
import ../helpers {
  badges, cells_in, confirm_as, downloaded, itemise, open_object, open_own, save_list, tea_register,
  tea_shelves,
}

with test_tabs

test "the missing list has every unfilled entry, with its number now and its leads" {
  tab = open_tab("/?screen=missing")
  expect tab.is_visible("Not yet found: 13 of the register's 36 entries.")
  expect cells_in(tab, 2).join(" ")
    == "212b 212d 212f 212i 212j 305 306 416 1911.8.2 1911.8.3 1923.5d 1930.4.3 1931.2"
  expect cells_in(tab, 3)[5] == "1904.2.5"
  expect cells_in(tab, 7) == [
    "S-17", "S-02", "S-08", "S-13", "S-13", "S-27", "S-27", "S-21", "S-04, S-14", "S-04, S-14", "",
    "", "",
  ]

  tab.click("S-21")
  tab.click("Confirm 416")
  tab.click("Missing")
  expect not cells_in(tab, 2).has("416")
  lines = downloaded(tab)
  expect lines.size == 13
  expect lines[1] == "Teapot lid|212b|1898.14b|Tea service, Coalport|China|Diam 3¼ in|S-17"
}

test "the shelf list says what each object is, and its download has every page" {
  tab = open_tab("/")
  confirm_as(tab, "S-02", "212d")
  tab.click("Shelves")
  expect cells_in(tab, 5)[..4] == ["Matched by label", "Confirmed", "Matched by label", "To decide"]
  expect cells_in(tab, 7)[..4] == ["1898.14a", "1898.14d", "1911.8.1", ""]
  lines = downloaded(tab)
  expect lines.size == 36
  expect lines[9]
    == "Candlestick|S-09|Bay 2, middle|C.31a|Matched by label|240a|1901.6a|Candlesticks, a pair (complete)"
}

test "the strays are numbered together, and a retired number stays in the book without a tag" {
  tab = open_tab("/?screen=numbers")
  expect tab.is_visible("For objects with no known history. The next will be T.7.")
  expect tab.is_visible("No temporary number has been issued here yet.")
  tab.click("Number 3 objects with no history")
  tab.click("Issue")
  expect cells_in(tab, 1) == ["T.7", "T.8", "T.9"] and cells_in(tab, 3) == ["S-20", "S-22", "S-35"]

  tab.click("Stoneware bottle")
  tab.click("Retire this number")
  tab.click("Retire it")
  tab.click("Numbers")
  expect cells_in(tab, 6) == ["In use", "Retired", "In use"]
  expect tab.texts(css(".tags strong")) == ["T.7", "T.9"]
  expect tab.texts(css(".tags small")) == ["S-20 · Attic, crate 7", "S-35 · Drawer 12"]
  expect tab.is_visible("For objects with no known history. The next will be T.10.")
  expect tab.is_visible("Number 1 object with no history")
}

test "pieces are in both downloads, with their numbers now, and are marked as itemised" {
  set_time_limit(2m)
  tab = open_own("240|Pair of vases|Brass|H 9 in\n300|Jug", "S1|Top|240|Vase", "240|1902.7")
  itemise(tab, "240", ["2 Vase"])
  expect tab.texts(css(".register small"))[0] == "possibly found · itemised by you · now 1902.7.1"
  open_object(tab, "S1")
  expect tab.has_text(css(".comparison", showing: "240.1"), "Itemised by you")
  tab.click("Confirm 240.1")
  if each(true, false) {
    tab.click("Missing")
    expect cells_in(tab, 8) == ["Itemised by you", ""]
    expect downloaded(tab)[1..] == [
      "Vase|240.2|1902.7.2|Pair of vases|Brass|H 9 in||Itemised by you",
      "Jug|300|300|Single objects||||",
    ]
  } else {
    tab.click("Shelves")
    expect downloaded(tab)[1]
      == "Vase|S1|Top|240|Confirmed|240.1|1902.7.1|Pair of vases (incomplete)|Itemised by you"
  }
}

test "an itemised service shows all its objects, each first for the piece that it's proposed for" {
  set_time_limit(2m)
  tab = open_own(tea_register, tea_shelves)
  itemise(tab, "212", ["1 Teapot", "2 Cup", "2 Saucer"])
  expect tab.texts(css(".shelf small")) == ["S1", "S2", "S3", "S4"]
  expect tab.texts(css(".set .badge")) == ["0 of 5"]
  tab.click("Missing")
  expect cells_in(tab, 7)[2..5]
    == ["S3, S2, S1 and 1 more", "S4, S1, S2 and 1 more", "S4, S1, S2 and 1 more"]
  expect downloaded(tab)[1..6].map(row => Text(row.split('|').list()[6]))
    == ["S1, S2, S3, S4", "S2, S3, S1, S4", "S3, S2, S1, S4", "S4, S1, S2, S3", "S4, S1, S2, S3"]
}

test "a part that only a proposal leads to is drawn as possibly found" {
  spoon = "Top|50|Spoon|Silver|L 5 in"
  tab = open_own("50a|Spoon|Silver|L 5 in\n50b|Spoon", "S1|{spoon}\nS2|{spoon}")
  expect tab.texts(css(".register small")) == ["possibly found", "possibly found"]
  expect tab.count(css(".threads path")) == 3
}

test "a set isn't complete without an entry that was renumbered into it" {
  set_time_limit(3m)
  cups = "S1 | Top | 212a | Cup\nS2 | Top | 212b | Cup"
  tab = open_own("212a-b | Cup\n300 | Saucer", cups, "300 → 212c")
  expect badges(tab) == ["2 of 3"]
  tab.click("Missing")
  expect [1, 2, 3, 4].flat_map(it => cells_in(tab, it)) == ["Saucer", "300", "212c", "Cup"]

  save_list(tab, "Inventory", "{cups}\nS3 | Low | 300 | Saucer")
  expect badges(tab) == ["Complete"]
}
