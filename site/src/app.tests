import test_tabs { css, open_tab }

with test_tabs

test "the first screen has the example's totals and sets" {
  tab = open_tab("/")
  expect tab.texts(css(".totals dd")) == ["2 of 7", "23 of 36", "12 of 35", "0"]
  expect tab.texts(css(".set .badge"))
    == ["5 of 10", "Complete", "4 of 6", "1 of 3", "5 of 6", "Complete", "2 of 3"]
  expect tab.count(css(".set [data-presence=found]")) == 22
  expect tab.count(css(".set [aria-label='212b Teapot lid, possibly found']")) == 1
  expect tab.count(css(".set [aria-label='1923.5d Knight, missing']")) == 1
}

test "the list can be narrowed to the complete sets, or to the others" {
  tab = open_tab("/")
  tab.click("Complete")
  expect tab.texts(css(".set .accession")) == ["240", "1926.1"]
  tab.click("Incomplete")
  expect tab.texts(css(".set .accession")) == ["212", "301-306", "1911.8", "1923.5", "1930.4"]
}

test "each thread runs from a part's line to its object's row" {
  tab = open_tab("/")
  expect tab.texts(css(".summary")) == ["5 of 10 parts found, on 4 shelves."]
  expect tab.count(css(".threads .found")) == 5 and tab.count(css(".threads path")) == 10

  tab.click(css(".set", showing: "Candlesticks"))
  expect tab.texts(css(".summary")) == ["Complete. All 2 parts found, on 2 shelves."]
  expect tab.texts(css(".register small")) == ["found · now 1901.6a", "found · now 1901.6b"]
  expect tab.texts(css(".diagram h4")) == ["Bay 2, middle", "Attic, crate 7"]

  // The second part is S-19, so its thread ends level with the middle of each.
  thread = tab.bounding_box(css(".threads path:nth-of-type(2)"))
  line = tab.bounding_box(css(".register li", showing: "240b"))
  row = tab.bounding_box(css(".shelf li", showing: "S-19"))
  expect (thread.y - (line.y + line.height / 2.0)).abs() < 2.0
  expect (thread.y + thread.height - (row.y + row.height / 2.0)).abs() < 2.0
}

test "pointing at an object lights only its threads" {
  tab = open_tab("/")
  tab.hover(css(".shelf li", showing: "S-13"))
  expect tab.count(css(".threads .lit")) == 2
}
