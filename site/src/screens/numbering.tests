import test_tabs { BrowserTab, css, open_tab, wait }
import ../helpers {
  confirm_as, copy_unheard, held, number_anyway, open_object, open_own, save_list, standing, totals,
}

with test_tabs

test "a stray gets the first number after those that the 1987 audit retired" {
  tab = open_tab("/")
  open_object(tab, "S-20")
  tab.double_click("Give it a temporary number")
  expect held(tab) == ["T.7"]
  expect totals(tab) == ["2 of 7", "23 of 36", "11 of 35", "1"]
}

test "a retired number isn't issued again, even to the same object after a reload" {
  tab = open_tab("/")
  open_object(tab, "S-20")
  tab.click("Give it a temporary number")
  tab.click("Retire this number")
  tab.click("Cancel")
  expect held(tab) == ["T.7"]
  tab.click("Retire this number")
  tab.click("Retire it")
  tab.reload()
  tab.click("Give it a temporary number")
  expect held(tab) == ["T.8"]
}

test "an object with candidates is asked about, and identifying it later retires its number" {
  tab = open_tab("/")
  number_anyway(tab, "S-17")
  expect held(tab) == ["T.7"]
  tab.click("Confirm 212b")
  expect tab.is_visible("Confirm 212b, and retire T.7?")
  tab.click("Confirm and retire")
  expect standing(tab) == "You confirmed that this is 212b."
  expect totals(tab) == ["2 of 7", "24 of 36", "11 of 35", "0"]
}

test "two tabs share one series, and a stale question issues nothing" {
  (one, other) = (open_tab("/"), open_tab("/"))
  open_object(one, "S-17")
  one.click("Give it a temporary number")
  open_object(other, "S-20")
  other.click("Give it a temporary number")
  one.click("Issue a number")
  expect held(other) == ["T.7"] and held(one) == ["T.8"]

  open_object(one, "S-21")
  one.click("Give it a temporary number")
  confirm_as(other, "S-21", "416")
  if one.is_visible("Issue a number") { one.click("Issue a number") }
  expect standing(one) == "You confirmed that this is 416."
}

test "no number is shown that couldn't be saved" {
  tab = open_tab("/")
  open_object(tab, "S-20")
  tab.set_storage_full(true)
  tab.click("Give it a temporary number")
  expect held(tab) == []
  expect tab.has_text(css(".toast"), "No number was issued")

  // Trying again changes nothing until there's room.
  wait(1s)
  tab.click("Give it a temporary number")
  expect held(tab) == []
  tab.set_storage_full(false)
  wait(1s)
  tab.click("Give it a temporary number")
  [shown] = held(tab) else panic("there's room now")
  tab.reload()
  expect held(tab) == [shown]
}

test "the series goes on after the saved work is damaged" {
  tab = open_tab("/")
  open_object(tab, "S-20")
  tab.click("Give it a temporary number")
  tab.store(:unsent, "museum", "\{broken")
  tab.reload()
  tab.click("Give it a temporary number")
  expect held(tab) == ["T.8"]
}

fn number_the_bell() -> BrowserTab {
  tab = open_tab("/", browser: "other")
  open_object(tab, "S-20")
  tab.click("Give it a temporary number")
  expect held(tab) == ["T.7"]
  tab
}

test "a tab that missed another's issue still counts its own, in case the work is damaged" {
  tab = open_tab("/")
  open_object(tab, "S-22")
  copy_unheard(number_the_bell(), tab, ["museum", "highest-numbers"])
  tab.click("Give it a temporary number")
  expect held(tab) == ["T.8"]
  tab.store(:unsent, "museum", "\{broken")
  tab.reload()
  tab.click("Give it a temporary number")
  expect held(tab) == ["T.9"]
}

test "a number that another tab showed, but could only count, isn't issued again" {
  tab = open_tab("/")
  open_object(tab, "S-22")
  copy_unheard(number_the_bell(), tab, ["highest-numbers"])
  tab.click("Give it a temporary number")
  expect held(tab) == ["T.8"]
}

test "the series goes on after its counter is damaged" {
  tab = number_the_bell()
  tab.store(:unsent, "highest-numbers", "\{broken")
  tab.reload()
  open_object(tab, "S-22")
  tab.click("Give it a temporary number")
  expect held(tab) == ["T.8"]
}

test "lists that were saved before one of their numbers was noticed still hold the series back" {
  tab = open_own("T.1-6|Cups", "S1|Top||Bell")
  saved = tab.stored(:unsent, "museum") else panic("the lists were saved")
  tab.store(:unsent, "museum", saved.replace("T.1-6|Cups", "T/1-40|Cups"))
  tab.reload()
  tab.click("Numbers")
  expect tab.is_visible("For objects with no known history. The next will be T.41.")
  save_list(tab, "Register", "9|Key")
  open_object(tab, "S1")
  tab.click("Give it a temporary number")
  expect held(tab) == ["T.41"]
}

test "Numbers says which is next, wherever the lists have a T number" {
  set_time_limit(3m)
  (label, listed, renumberings, next) = each(
    ("41; [ST].8", "", "", "T.9"),
    ("Lot 60", "", "", "T.1"),
    ("", "\nT.20a | Urn", "", "T.21"),
    ("", "", "41 | 50 | tags T.5 thru 9 lost", "T.10"),
    ("", "", "41 | 50 | T.3 in box 30", "T.4"),
  )
  tab = open_own("41 | Key{listed}", "S1 | Top | {label} | Bell", renumberings)
  tab.click("Numbers")
  expect tab.is_visible("For objects with no known history. The next will be {next}.")
}
