import test_tabs { BrowserTab, css, open_tab }
import ../helpers {
  asked, confirm_as, copy_unheard, held, number_anyway, open_object, open_own, save_list, standing,
}

with test_tabs

const swords = "415 | Sword\n416 | Sword"
const shelves = "S1|Top|41?|Sword\nS2|Top|41?|Sword"

test "a yes to retiring a number doesn't undo what another tab has confirmed meanwhile" {
  set_time_limit(2m)
  one = open_own(swords, shelves)
  number_anyway(one, "S1")
  one.click("Confirm 415")
  other = open_tab("/")
  confirm_as(other, "S2", "415")
  one.click("Confirm and retire")
  expect standing(other) == "You confirmed that this is 415." and held(one) == ["T.1"]
  expect asked(one)
    == "415 is filled by S2. Give it to S1 instead? An entry has only one object, so S2 will no longer fill it."

  if each(true, false) {
    one.click("Replace it")
    other.click("Show more candidates (1)")
    expect standing(one) == "You confirmed that this is 415." and other.is_visible("Filled by S1")
  } else {
    one.click("Cancel")
    expect standing(other) == "You confirmed that this is 415." and held(one) == ["T.1"]
  }
}

test "a confirmation that's set aside isn't lost to a temporary number" {
  set_time_limit(2m)
  tab = open_own(swords, "{shelves}\nS3|Top||Bell")
  confirm_as(tab, "S1", "415")
  save_list(tab, "Register", "9|Key")
  tab.click("Numbers")
  tab.click(css("header button.primary"))
  tab.click("Issue")
  open_object(tab, "S1")
  expect held(tab) == []
  tab.click("Give it a temporary number")
  expect asked(tab)
    == "S1 was confirmed as 415. Give it a temporary number instead? That entry's line was changed or removed. The confirmation will no longer count if the line is put back."
  tab.click("Cancel")
  save_list(tab, "Register", swords)
  expect tab.texts(css(".totals dd")) == ["0 of 0", "1 of 2", "0 of 3", "2"]

  save_list(tab, "Register", "9|Key")
  number_anyway(tab, "S1")
  expect held(tab) == ["T.3"]
}

// An object with a temporary number isn't in the queue.
fn visit_sword(tab: BrowserTab, item: Str) {
  tab.visit("/?screen=identify&object={item.lower_ascii()}%2Fsword")
}

// What the other tab decides while this one's question is open.
table Meanwhile    | item: Str | number: Str {
  takes_the_entry  | "S2"      | "415"
  moves_the_object | "S1"      | "416"
}

test "whatever was asked, and whether or not the tab has heard, a new confirmation is asked about" {
  set_time_limit(3m)
  (first_answer, is_heard) =
    each(("Confirm and retire", false), ("Replace it", true), ("Replace it", false))
  meanwhile = each(Meanwhile.takes_the_entry, :moves_the_object)
  is_filled = first_answer == "Replace it"
  one = open_own(swords, "{shelves}\nS3|Top|{if is_filled { "415" } else { "" }}|Sword")
  open_object(one, "S1")
  if is_filled {
    one.click("Show more candidates (1)")
  } else {
    one.click("Give it a temporary number")
    one.click("Issue a number")
  }

  one.click("Confirm 415")
  other = if is_heard { open_tab("/") } else { open_tab("/", browser: "other") }
  if not is_heard {
    other.store(:unsent, "museum", one.stored(:unsent, "museum"))
  }

  visit_sword(other, meanwhile.item)
  if is_filled { other.click("Show more candidates (1)") }
  other.click("Confirm {meanwhile.number}")
  for answer in ["Replace it", "Confirm and retire"] {
    if other.is_visible(answer) { other.click(answer) }
  }

  if not is_heard { copy_unheard(other, one, ["museum"]) }
  saved = other.stored(:unsent, "museum")
  one.click(first_answer)
  expect one.stored(:unsent, "museum") == saved
  expect asked(one).starts_with(
    if meanwhile == :takes_the_entry { "415 is filled by S2." } else { "S1 was confirmed as 416." }
  )
}

test "a confirmation that's set aside is replaced only after asking" {
  set_time_limit(2m)
  (title, text, number, question) = each(
    (
      "Inventory",
      "S2|Top|41?|Sword",
      "415",
      "415 was confirmed for “s1, sword”. Give it to S2 instead? That object's line was changed or removed. It will no longer fill 415 if the line is put back.",
    ),
    (
      "Register",
      "416|Sword",
      "416",
      "S1 was confirmed as 415. Confirm it as 416 instead? An object fills only one entry, so it will no longer be 415.",
    ),
  )
  tab = open_own(swords, shelves)
  confirm_as(tab, "S1", "415")
  save_list(tab, title, text)
  tab.click("Identify")
  tab.click("Confirm {number}")
  expect asked(tab) == question
  tab.click("Replace it")
  expect standing(tab) == "You confirmed that this is {number}."
}

test "a tab that missed a confirmation doesn't retire it in place of a number" {
  set_time_limit(2m)
  one = open_own(swords, shelves)
  number_anyway(one, "S1")
  one.click("Retire this number")
  other = open_tab("/", browser: "other")
  other.store(:unsent, "museum", one.stored(:unsent, "museum"))
  visit_sword(other, "S1")
  other.click("Confirm 415")
  other.click("Confirm and retire")
  copy_unheard(other, one, ["museum"])
  one.click("Retire it")
  expect standing(one) == "You confirmed that this is 415."
}

test "a line with no item code that has changed is named by the words that it had" {
  set_time_limit(2m)
  inventory = "Shelf | Label | Description | Material\nTop | | Key | Iron"
  tab = open_own("41 | Key | Iron", inventory)
  confirm_as(tab, "Line 2", "41")
  save_list(tab, "Inventory", inventory.replace("Top", "Low"))
  confirm_as(tab, "Line 2", "41")
  expect asked(tab).starts_with("41 was confirmed for “top, key, iron”. Give it to Line 2 instead?")
}
