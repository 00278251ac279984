import test_tabs { BrowserTab, css, open_tab }
import ../helpers { open_object, open_own, standing, write_list }

with test_tabs

const swords = "415 | Sword\n416 | Sword"
const shelves = "S1|Top|41?|Sword\nS2|Top|41?|Sword"

fn question(tab: BrowserTab) -> Text { tab.texts(css("dialog h2")).join(" ") }

fn held(tab: BrowserTab) -> List<Text> { tab.texts(css(".held .tag")) }

test "a yes to retiring a number doesn't undo what another tab has confirmed meanwhile" {
  set_time_limit(2m)
  one = open_own(swords, shelves)
  open_object(one, "S1")
  one.click("Give it a temporary number")
  one.click("Issue a number")
  one.click("Confirm 415")
  other = open_tab("/")
  open_object(other, "S2")
  other.click("Confirm 415")
  one.click("Confirm and retire")
  expect standing(other) == "You confirmed that this is 415." and held(one) == ["T.1"]
  expect question(one) == "415 is filled by S2. Give it to S1 instead?"

  if each(true, false) {
    one.click("Replace it")
    expect standing(one) == "You confirmed that this is 415." and other.is_visible("Filled by S1")
  } else {
    one.click("Cancel")
    expect standing(other) == "You confirmed that this is 415." and held(one) == ["T.1"]
  }
}

fn save_list(tab: BrowserTab, title: Str, text: Str) {
  write_list(tab, title, text)
  tab.click("Save and match")
}

test "a confirmation that's set aside isn't lost to a temporary number" {
  set_time_limit(2m)
  tab = open_own(swords, "{shelves}\nS3|Top||Bell")
  open_object(tab, "S1")
  tab.click("Confirm 415")
  save_list(tab, "Register", "9|Key")
  tab.click("Numbers")
  tab.click(css("header button.primary"))
  tab.click("Issue")
  open_object(tab, "S1")
  expect held(tab) == []
  tab.click("Give it a temporary number")
  expect question(tab) == "S1 was confirmed as 415. Give it a temporary number instead?"
  tab.click("Cancel")
  save_list(tab, "Register", swords)
  expect tab.texts(css(".totals dd")) == ["0 of 0", "1 of 2", "0 of 3", "2"]

  save_list(tab, "Register", "9|Key")
  open_object(tab, "S1")
  tab.click("Give it a temporary number")
  tab.click("Issue a number")
  expect held(tab) == ["T.3"]
}
