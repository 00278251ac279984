import test_tabs { BrowserTab, css, open_tab }
import ../helpers {
  asked, backup_of, badges, cells_in, choose_backup, confirm_as, filled, itemise, numbers_now,
  open_object, open_own, open_restored, open_tea_service, parts, restore, tea_register, tea_shelves,
  totals, type_rows,
}

with test_tabs

test "a backup carries the work to another browser, and can't revive a number in this one" {
  set_time_limit(2m)
  tab = open_own("7a-b|Cups", "S1|Top|7?|Cup\nS2|Top||Bell")
  confirm_as(tab, "S1", "7a")
  open_object(tab, "S2")
  tab.click("Give it a temporary number")
  backup = backup_of(tab)

  other = open_restored(backup)
  expect other.has_text(css(".toast"), "The backup was restored.")
  expect other.value("Register text") == "7a-b|Cups"
  expect totals(other) == ["0 of 1", "1 of 2", "0 of 2", "1"]

  tab.click("Numbers")
  tab.click("Bell")
  tab.click("Retire this number")
  tab.click("Retire it")
  restore(tab, backup)
  expect tab.has_text(css(".toast"), "apart from 1 decision that yours overrule")
  tab.click("Numbers")
  expect cells_in(tab, 6) == ["Retired"]
  expect tab.is_visible("For objects with no known history. The next will be T.2.")
}

test "a file that isn't a backup changes nothing" {
  tab = open_own("7a-b|Cups", "S1|Top|7a|Cup")
  for text in ["hello", "\{}"] {
    choose_backup(tab, text)
    expect not tab.is_visible("Restore this backup?")
    expect tab.count(css(".toast", showing: "That isn't a backup")) > 0
  }

  expect totals(tab)[1] == "1 of 2"
}

test "resetting the example undoes its decisions, but its numbers stay used" {
  tab = open_tab("/")
  confirm_as(tab, "S-02", "212d")
  open_object(tab, "S-20")
  tab.click("Give it a temporary number")
  tab.click("Lists")
  tab.click("Reset the example")
  tab.click("Reset")
  expect totals(tab) == ["2 of 7", "23 of 36", "12 of 35", "0"]
  tab.click("Numbers")
  expect tab.is_visible("For objects with no known history. The next will be T.8.")
  tab.click("Use my own lists")
  tab.click("Numbers")
  expect tab.is_visible("For objects with no known history. The next will be T.1.")
}

test "the page says so when the saved work can't be read" {
  tab = open_tab("/")
  expect tab.count(css(".notices [role=alert]")) == 0
  tab.store(:unsent, "museum", "\{broken")
  tab.reload()
  expect tab.has_text(css(".notices [role=alert]"), "couldn't be read")
}

test "a backup made after the work was damaged still knows the numbers that were used" {
  set_time_limit(2m)
  tab = open_own("7a-b|Cups", "S1|Top||Bell")
  early = backup_of(tab)
  open_object(tab, "S1")
  tab.click("Give it a temporary number")
  tab.store(:unsent, "museum", "\{broken")
  tab.reload()
  tab.click("Use my own lists")
  restore(tab, early)

  other = open_restored(backup_of(tab))
  other.click("Numbers")
  expect other.is_visible("For objects with no known history. The next will be T.2.")
}

test "a backup's next number is this browser's, whichever record of it is highest" {
  set_time_limit(2m)
  (label, counted, next) = each(("T.3", 9, "T.10"), ("T.9", 3, "T.10"), ("", 0, "T.1"))
  tab = open_own("7a-b|Cups", "S1|Top|{label}|Bell")
  tab.store(:unsent, "highest-numbers", "\{\"own\":{counted}}")
  for each in [tab, open_restored(backup_of(tab))] {
    each.click("Numbers")
    expect each.is_visible("For objects with no known history. The next will be {next}.")
  }
}

fn add_piece(tab: BrowserTab, name: Str) {
  tab.click("Sets")
  tab.click("Change the pieces")
  tab.click("Add a row")
  type_rows(tab, ["1 {name}"])
  tab.click("Save the pieces")
}

test "neither a removal, an undoing nor a restore frees a piece's number" {
  set_time_limit(3m)
  tab = open_tea_service()
  backup = backup_of(tab)
  tab.click("Sets")
  tab.click("Change the pieces")
  tab.click("Remove 212.2")
  tab.click("Save the pieces")
  expect ["S1", "S2", "S3", "S4"].filter(name => asked(tab).contains(name)) == ["S2"]
  tab.click(css("dialog button", text: "Remove"))
  expect badges(tab) == ["3 of 4"] and filled(tab) == ["212.1", "", "212.3", "212.4"]

  add_piece(tab, "Sugar bowl")
  expect parts(tab).last() == "212.6 Sugar bowl"
  tab.click("Change the pieces")
  tab.click("Undo the itemising")
  expect ["S1", "S2", "S3", "S4"].filter(name => asked(tab).contains(name)) == ["S1", "S3", "S4"]
  tab.click("Undo it")
  expect totals(tab) == ["0 of 0", "0 of 2", "4 of 4", "0"]

  restore(tab, backup)
  expect totals(tab) == ["0 of 0", "0 of 2", "4 of 4", "0"]
  itemise(tab, "212", ["2 Plate"])
  expect parts(tab) == ["212.7 Plate", "212.8 Plate"] and badges(tab) == ["0 of 2"]
}

test "a backup carries an itemising to an empty browser, but not over one that differs" {
  set_time_limit(3m)
  backup = backup_of(open_tea_service())
  empty = open_restored(backup)
  expect empty.has_text(css(".toast"), "The backup was restored.") and badges(empty) == ["4 of 5"]

  tab = open_own(tea_register, tea_shelves, browser: "other")
  itemise(tab, "212", ["3 Plate"])
  restore(tab, backup)
  expect tab.has_text(css(".toast"), "apart from 5 decisions that yours overrule")
  expect badges(tab) == ["0 of 3"]
  add_piece(tab, "Bowl")
  expect parts(tab) == ["212.1 Plate", "212.2 Plate", "212.3 Plate", "212.6 Bowl"]
}

const before_itemising = `{"lists":{"register":"7a-b|Cups","inventory":"S1|Top|7?|Cup","renumberings":""},"ledger":{"identities":{"s1/cup":{"entry":"7b"}},"ruled_out":{"s1/cup":["7a"]},"issues":[],"highest":4}}`

test "a backup and saved work from before there was itemising still open" {
  set_time_limit(2m)
  restored = open_restored(before_itemising)
  expect restored.has_text(css(".toast"), "The backup was restored.") and filled(restored) == ["7b"]

  tab = open_tab("/")
  tab.store(
    :unsent,
    "museum",
    "\{\"own\":{before_itemising},\"example\":{before_itemising},\"shows_example\":false}",
  )
  tab.reload()
  expect filled(tab) == ["7b"]
}

test "a piece's number stays used when the work is damaged and an older backup is restored" {
  set_time_limit(3m)
  tab = open_tea_service()
  early = backup_of(tab)
  add_piece(tab, "Sugar bowl")
  tab.store(:unsent, "museum", "\{broken")
  tab.reload()
  tab.click("Use my own lists")
  restore(tab, early)
  for each in [open_restored(backup_of(tab)), tab] {
    add_piece(each, "Tray")
    expect parts(each)[4..] == ["212.5 Saucer", "212.7 Tray"]
  }
}

const with_every_field = `{"lists":{"register":"41 | Key | Iron\n212 | Tea service | China","inventory":"Shelf | Label | Description | Material\nBay 4 | T.1 | Door key | Iron\nTop | | Key | Iron\nLow | 212 | Cup | China","renumberings":""},"ledger":{"identities":{"/top//key/iron/#1":{"temporary":1},"/top//key/iron/#2":{"entry":"41"},"/low/212/cup/china/#1":{"entry":"212#2"}},"ruled_out":{"/low/212/cup/china/#1":["212#1"]},"issues":[[1,{"object":"/top//key/iron/#1","description":"Key","date":"2027-03-01"}]],"highest":1,"itemisings":{"212":{"pieces":[{"serial":1,"name":"Cup","material":"China","size":""},{"serial":2,"name":"Cup","material":"China","size":""}],"highest":2,"left_out":[]}}},"line_order":["/top//key/iron/#2"]}`

test "a backup with every kind of decision is restored, and written again as the very same text" {
  set_time_limit(2m)
  tab = open_restored(with_every_field)
  expect numbers_now(tab) == ["T.1", "41", "212.2"]
  expect cells_in(tab, 5) == ["Temporary number", "Confirmed", "Confirmed"]
  tab.click("Missing")
  expect cells_in(tab, 2) == ["212.1"] and backup_of(tab) == with_every_field
}
