import test_tabs { css, open_tab }

with test_tabs

test "the first screen has the example's totals and sets" {
  tab = open_tab("/")
  expect tab.texts(css(".totals dd")) == ["2 of 7", "23 of 36", "12 of 35", "0"]
  expect tab.texts(css(".set .badge"))
    == ["5 of 10", "Complete", "4 of 6", "1 of 3", "5 of 6", "Complete", "2 of 3"]
  expect tab.count(css(".set [data-presence=found]")) == 22
  expect tab.count(css(".set [aria-label='212b Teapot lid, may be in storage']")) == 1
  expect tab.count(css(".set [aria-label='1923.5d Knight, missing']")) == 1
}

test "the list can be narrowed to the complete sets, or to the others" {
  tab = open_tab("/")
  tab.click("Complete")
  expect tab.texts(css(".set .accession")) == ["240", "1926.1"]
  tab.click("Incomplete")
  expect tab.texts(css(".set .accession")) == ["212", "301-306", "1911.8", "1923.5", "1930.4"]
}
