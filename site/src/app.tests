import test_tabs { css, open_tab }
import ./helpers {
  badges, book, cells_in, confirm_as, open_object, open_own, save_list, standing, totals,
}

with test_tabs

test "the first screen has the example's totals and sets" {
  tab = open_tab("/")
  expect tab.texts(css(".totals dd")) == ["2 of 7", "23 of 36", "12 of 35", "0"]
  expect tab.texts(css(".set .badge"))
    == ["5 of 10", "Complete", "4 of 6", "1 of 3", "5 of 6", "Complete", "2 of 3"]
  expect tab.texts(css("nav .badge")) == ["12"]
  expect tab.count(css(".set [data-presence=found]")) == 22
  expect tab.count(css(".set [aria-label='212b Teapot lid, possibly found']")) == 1
  expect tab.count(css(".set [aria-label='1923.5d Knight, missing']")) == 1
}

test "the list can be narrowed to the complete sets, or to the others" {
  tab = open_tab("/")
  tab.click("Complete")
  expect tab.texts(css(".set .accession")) == ["240", "1926.1"]
  tab.click("Incomplete")
  expect tab.texts(css(".set .accession")) == ["212", "301-306", "1911.8", "1923.5", "1930.4"]
}

test "each thread runs from a part's line to its object's row" {
  tab = open_tab("/")
  expect tab.texts(css(".summary")) == ["5 of 10 parts found, on 4 shelves."]
  expect tab.count(css(".threads .found")) == 5 and tab.count(css(".threads path")) == 10
  expect tab.texts(css(".shelf .found small")) == ["S-01", "S-06", "S-07", "S-12", "S-18"]

  tab.click(css(".set", showing: "Candlesticks"))
  expect tab.count(css(".threads .found")) == 2
  expect tab.texts(css(".summary")) == ["Complete. All 2 parts found, on 2 shelves."]
  expect tab.texts(css(".register small")) == ["found · now 1901.6a", "found · now 1901.6b"]
  expect tab.texts(css(".diagram h4")) == ["Bay 2, middle", "Attic, crate 7"]

  // The second part is S-19, so its thread ends level with the middle of each.
  thread = tab.bounding_box(css(".threads path:nth-of-type(2)"))
  line = tab.bounding_box(css(".register li", showing: "240b"))
  row = tab.bounding_box(css(".shelf li", showing: "S-19"))
  expect (thread.y - (line.y + line.height / 2.0)).abs() < 2.0
  expect (thread.y + thread.height - (row.y + row.height / 2.0)).abs() < 2.0
}

test "pointing at an object lights only its threads" {
  tab = open_tab("/")
  tab.hover(css(".shelf li", showing: "S-13"))
  expect tab.count(css(".threads .lit")) == 2
}

test "the whole example can be worked through" {
  set_time_limit(2m)
  tab = open_tab("/")
  identities = [
    ("S-02", "212d"), ("S-08", "212f"), ("S-13", "212j"), ("S-14", "1911.8.3"), ("S-17", "212b"),
    ("S-21", "416"), ("S-27", "305"),
  ]
  for (name, number) in identities { confirm_as(tab, name, number) }

  open_object(tab, "S-16")
  tab.click("Rule out 1930.4.3")
  tab.click("Numbers")
  tab.click("Number 4 objects with no history")
  tab.click("Issue")
  expect totals(tab) == ["3 of 7", "31 of 36", "0 of 35", "4"]
  expect tab.texts(css(".summary")) == ["9 of 10 parts found, on 4 shelves."]
  tab.click("Missing")
  expect cells_in(tab, 2) == ["212i", "306", "1923.5d", "1930.4.3", "1931.2"]
}

test "every screen fits a phone and a tablet" {
  set_time_limit(2m)
  tab = open_tab("/")
  for width in [360, 800] {
    tab.resize(width, 740)
    for screen in Screen.all {
      tab.click(screen.title)
      expect not tab.overflows_horizontally(css("html"))
    }

    for query in ["itemise=415", "place=212a"] {
      tab.visit("/?{query}")
      expect not tab.overflows_horizontally(css("html"))
    }
  }
}

test "Back returns to the screen before, and an unknown one shows the sets" {
  tab = open_tab("/?screen=cellar&set=none")
  tab.click("Identify 12 objects")
  expect tab.texts(css("h1")) == ["Identify"]
  tab.back()
  expect tab.texts(css(".summary")) == ["5 of 10 parts found, on 4 shelves."]
}

test "clicking and typing at random breaks nothing" {
  set_time_limit(3m)
  screen = each(Screen.sets, :identify, :lists)
  open_tab("/?screen={screen.name}").run_random_steps(40)
}

test "nor does it while itemising or placing" {
  set_time_limit(3m)
  open_tab("/?{each("itemise=415", "place=212a")}").run_random_steps(40)
}

test "the second of two sets with one number can be opened" {
  tab = open_own("No|Name|Qty\n1911|Cups|2\n1911a-b|Jugs", "S1|Top|7|Key")
  tab.click(css(".set", showing: "Jugs"))
  expect tab.has_text(css("#set-name"), "Jugs")
}

test "every set's link opens that set, however alike they're written" {
  set_time_limit(2m)
  lines = [
    "1911|Cups|1-2", "1911|Jugs|3-4", "1911a-b|Lids", "8 & 9|Keys", "C.4+5|Fans", "#10-11|Pots",
  ]
  tab = open_own("No|Name|Qty\n{lines.join("\n")}", "S1|Top|7|Bell")
  for name in ["Pots", "Fans", "Keys", "Lids", "Jugs", "Cups"] {
    tab.click(css(".set", showing: name))
    expect tab.has_text(css("#set-name"), name)
  }
}

const readme: Str = embed "../../README.md"

test "the README's first museum runs as it's shown" {
  set_time_limit(3m)
  blocks = readme.split_text("```\n").list()
  tab = open_own(blocks[1], blocks[3], blocks[5])
  expect tab.texts(css(".set .name")) == ["Cup212", "Candlestick240"]
  expect badges(tab) == ["1 of 3", "Complete"] and tab.count(css(".notices p")) == 0

  open_object(tab, "S2")
  expect standing(tab) == "Its label fits 3 entries, so only you can say which it is."
  tab.click("Confirm 212b")
  expect badges(tab) == ["2 of 3", "Complete"]
  tab.click("Missing")
  expect cells_in(tab, 1) == ["Cup", "Jug"] and cells_in(tab, 2) == ["212c", "300"]

  tab.click("Numbers")
  expect tab.is_visible("For objects with no known history. The next will be T.4.")
  tab.click("Number 1 object with no history")
  tab.click("Issue")
  expect book(tab) == ["T.4 Bell, Attic: In use"]
  save_list(tab, "Inventory", blocks[3].replace("S5   | Attic |    ", "S9 | Low | T.4"))
  expect book(tab) == ["T.4 Bell, Low: In use"]
}
