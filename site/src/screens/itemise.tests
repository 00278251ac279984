import test_tabs { BrowserTab, css, open_tab }
import ../helpers {
  asked, confirm_as, copy_unheard, itemise, open_object, open_own, parts, save_list, standing,
  tea_register, tea_shelves, totals, type_rows,
}

with test_tabs

fn offered(tab: BrowserTab) -> List<Text> {
  tab.click("Sets")
  tab.texts(css(".offers li .accession"))
}

fn problem(tab: BrowserTab) -> Text { tab.texts(css(".pieces [role=alert]")).join(" ") }

test "a service is offered, and becomes a set whose numbers are shown first" {
  set_time_limit(2m)
  tab = open_own(tea_register, tea_shelves)
  expect offered(tab) == ["212"]
  tab.type("Itemise another entry", "jug")
  tab.press("enter")
  expect tab.texts(css("h1")) == ["Itemise 300"]

  tab.click("Leave")
  tab.click("Itemise 212")
  type_rows(tab, ["1 Teapot", "2 Cup", "2 Saucer"])
  expect tab.texts(css(".numbers")) == ["212.1", "212.2 to 212.3", "212.4 to 212.5"]
  expect tab.value("Material in row 3") == "China"
  tab.click("Save the pieces")
  expect tab.texts(css(".set .name")) == ["Tea service, 5 pieces212"]
  expect parts(tab) == ["212.1 Teapot", "212.2 Cup", "212.3 Cup", "212.4 Saucer", "212.5 Saucer"]
  expect totals(tab) == ["0 of 1", "0 of 6", "4 of 4", "0"] and offered(tab) == []
  tab.click("Lists")
  expect tab.value("Register text") == tea_register
}

test "bad rows are refused, and a confirmed object is named before its entry is itemised" {
  set_time_limit(2m)
  tab = open_own("212|Tea service\n50a-b|Vases\n52|Bell\n52.1|Key", "S1|A|212|Cup\nS2|A|212|Cup")
  for entry in ["50a", "52"] {
    tab.visit("/?itemise={entry}")
    expect tab.texts(css("h1")) == ["This entry can't be itemised"]
  }

  expect offered(tab) == ["212"]
  confirm_as(tab, "S1", "212")
  open_object(tab, "S2")
  tab.click("Rule out 212")
  expect offered(tab) == []

  saved = tab.stored(:unsent, "museum")
  bad_count = "The count in row 1 has to be a whole number above 0."
  for (row, reason) in [
    ("1 Cup", "A set needs at least 2 pieces."),
    ("501 Cup", "A set can have at most 500 pieces."),
    ("0 Cup", bad_count),
    ("1.5 Cup", bad_count),
    ("2  ", "Row 1 needs a name."),
  ] {
    itemise(tab, "212", [row])
    expect problem(tab) == reason
  }

  itemise(tab, "212", ["2 Cup"])
  expect asked(tab) == "S1 was confirmed as 212. Itemise it anyway? It will wait again."
  tab.click("Cancel")
  expect tab.stored(:unsent, "museum") == saved
  tab.click("Save the pieces")
  tab.click("Itemise it")
  expect parts(tab) == ["212.1 Cup", "212.2 Cup"]
  open_object(tab, "S1")
  expect tab.texts(css(".comparison .number")) == ["212.1", "212.2"]
  expect tab.texts(css("[aria-label='No known history'] small")) == ["S2"]
}

test "a corrected piece keeps its object, and a removed one is asked about and keeps its number" {
  set_time_limit(2m)
  tab = open_own(tea_register, tea_shelves)
  itemise(tab, "212", ["1 Teapot", "2 Cup"])
  for (name, number) in [("S2", "212.2"), ("S3", "212.3")] { confirm_as(tab, name, number) }

  tab.click("Sets")
  tab.click("Change the pieces")
  tab.type("Name in row 2", "Teacup")
  tab.click("Remove 212.3")
  tab.click("Save the pieces")
  expect asked(tab).starts_with("Remove 1 confirmed piece of 212? S3 was confirmed as 212.3")
  tab.click(css("dialog button", text: "Remove"))
  expect parts(tab) == ["212.1 Teapot", "212.2 Teacup"] and totals(tab)[1] == "1 of 3"

  tab.click("Change the pieces")
  tab.click("Remove 212.1")
  tab.click("Save the pieces")
  expect problem(tab) == "A set needs at least 2 pieces."
  tab.click("Add a row")
  type_rows(tab, ["1 Bowl"])
  tab.click("Save the pieces")
  expect parts(tab) == ["212.2 Teacup", "212.4 Bowl"]
}

test "the first piece is above a number that was retired" {
  set_time_limit(2m)
  tab = open_own(tea_register, tea_shelves, "212.3 | retired")
  itemise(tab, "212", ["2 Cup"])
  expect parts(tab) == ["212.4 Cup", "212.5 Cup"]
}

test "pieces aren't saved over what another tab has saved, though this one hadn't heard" {
  set_time_limit(2m)
  (one, other) =
    (open_own(tea_register, tea_shelves), open_own(tea_register, tea_shelves, browser: "other"))
  one.click("Itemise 212")
  type_rows(one, ["2 Cup"])
  is_itemised = each(true, false)
  if is_itemised {
    itemise(other, "212", ["2 Plate"])
  } else {
    save_list(other, "Renumberings", "212.1 | retired")
  }

  copy_unheard(other, one, ["museum"])
  one.click("Save the pieces")
  expect problem(one).starts_with("Another tab has changed this entry")
  expect one.stored(:unsent, "museum") == other.stored(:unsent, "museum")
  expect (one.value("Name in row 1"), one.texts(css(".numbers")).join(", "))
    == if is_itemised { ("Plate", "212.1, 212.2") } else { ("Cup", "212.2 to 212.3") }
}

test "a yes to undoing doesn't cover what another tab has confirmed meanwhile" {
  set_time_limit(2m)
  one = open_own(tea_register, tea_shelves)
  itemise(one, "212", ["2 Cup"])
  one.click("Change the pieces")
  one.click("Undo the itemising")
  other = open_tab("/")
  confirm_as(other, "S2", "212.1")
  one.click("Undo it")
  expect asked(one).contains("S2 was confirmed as 212.1")
  one.click("Cancel")
  expect standing(other) == "You confirmed that this is 212.1."
}

test "an entry that was ruled out is reconsidered for all of its pieces at once" {
  set_time_limit(2m)
  tab = open_own(tea_register, tea_shelves)
  open_object(tab, "S2")
  tab.click("Rule out 212")
  itemise(tab, "212", ["2 Cup"])
  open_object(tab, "S2")
  expect tab.texts(css(".ruled-out button")) == ["Reconsider 212"]
  tab.click("Reconsider 212")
  tab.click("Rule out 212.1")
  expect tab.texts(css(".comparison .number")) == ["212.2"]
  expect tab.texts(css(".ruled-out button")) == ["Reconsider 212.1"]
}

test "a tab that hadn't heard confirms neither an entry that's been itemised nor a removed piece" {
  set_time_limit(2m)
  one = open_own(tea_register, tea_shelves)
  number = each("212", "212.2")
  if number != "212" { itemise(one, "212", ["3 Cup"]) }
  open_object(one, "S2")
  other = open_tab("/", browser: "other")
  other.store(:unsent, "museum", one.stored(:unsent, "museum"))
  other.visit("/?itemise=212")
  if number == "212" { type_rows(other, ["2 Cup"]) } else { other.click("Remove 212.2") }
  other.click("Save the pieces")
  copy_unheard(other, one, ["museum"])
  one.click("Confirm {number}")
  expect one.stored(:unsent, "museum") == other.stored(:unsent, "museum")
  expect not one.texts(css(".comparison .number")).has(number)
}

test "an itemising that's set aside is reported, and can still be undone" {
  set_time_limit(2m)
  tab = open_own(tea_register, tea_shelves)
  itemise(tab, "212", ["2 Cup"])
  save_list(tab, "Register", "300 | Jug")
  expect tab.has_text(css(".notices"), "Set aside: 1 itemising")
  tab.click(css(".notices a", text: "212"))
  tab.click("Undo the itemising")
  tab.click("Undo it")
  expect not tab.has_text(css("main"), "Set aside")
}

test "the example can be itemised, until it's reset" {
  set_time_limit(2m)
  tab = open_tab("/")
  itemise(tab, "415", ["1 Clock", "1 Key"])
  expect totals(tab) == ["2 of 8", "22 of 37", "13 of 35", "0"]
  tab.click("Lists")
  tab.click("Reset the example")
  tab.click("Reset")
  expect totals(tab) == ["2 of 7", "23 of 36", "12 of 35", "0"]
  itemise(tab, "415", ["2 Key"])
  expect tab.texts(css(".register .listed")) == ["415.3", "415.4"]
}

test "the pieces can still be changed once another entry has been renumbered into their set" {
  set_time_limit(3m)
  tab = open_own("300 | Tray\n212 | Tea service", tea_shelves, "300 → 212.1")
  itemise(tab, "212", ["2 Cup"])
  expect parts(tab) == ["300 Tray", "212.2 Cup", "212.3 Cup"]
  tab.click("Change the pieces")
  expect tab.is_visible("Remove 212.2")

  itemise(tab, "300", ["2 Half"])
  expect tab.texts(css(".actions a"))[1..]
    == ["Change the pieces of 300", "Change the pieces of 212"]
}

test "a word of a label that's a piece's number puts that piece first" {
  set_time_limit(2m)
  tab = open_own("212 | Tea service | China", "S1 | Top | 212.2 (faint) | Cup | China")
  itemise(tab, "212", ["2 Cup"])
  open_object(tab, "S1")
  expect tab.texts(css(".comparison .number")) == ["212.2", "212.1"]
  expect standing(tab) == "Its label fits nothing as it stands, but “212.2” leads to the register."
}
