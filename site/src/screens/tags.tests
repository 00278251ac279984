import test_tabs { BrowserTab, css, open_tab, wait }
import ../helpers {
  asked, backup_of, book, cells_in, confirm_as, copy_unheard, downloaded, held, number_anyway,
  numbers_now, open_object, open_own, open_restored, restore, save_list, standing, totals,
  write_list,
}

with test_tabs

const jug = "300 | Jug | Pewter"
const headings = "Shelf | Label | Description | Material"
const untagged = "{headings}\nTop | | Key | Iron\nLow | | Bell | Brass"
const tagged = "{headings}\nBay 4 | T.1 | Door key | Iron\nLow | t02 | Bell | Brass"

// Every object is given a number, in the inventory's order.
fn open_numbered(inventory: Str, browser: Str? = none) -> BrowserTab {
  tab = open_own(jug, inventory, browser: browser)
  tab.click("Numbers")
  tab.click(css("header .primary"))
  tab.click("Issue")
  tab
}

test "recorded tags keep their numbers and dates, after a reload and in a restored backup too" {
  set_time_limit(3m)
  first = open_numbered(untagged)
  dates = cells_in(first, 5)
  wait(48h)
  save_list(first, "Inventory", tagged)
  is_restored = each(false, true)
  tab = if is_restored { open_restored(backup_of(first)) } else { open_tab("/") }
  if is_restored {
    expect tab.has_text(css(".toast"), "The backup was restored.")
  }

  tab.reload()
  expect totals(tab)[2..] == ["0 of 2", "2"]
  expect book(tab) == ["T.1 Door key, Bay 4: In use", "T.2 Bell, Low: In use"]
  expect cells_in(tab, 5) == dates
  expect downloaded(tab)[1] == "T.1|Door key|Line 2|Bay 4|2027-03-01|In use"
  expect tab.texts(css(".tags li:first-child > *")) == ["T.1", "Door key", "Line 2 · Bay 4"]
  expect tab.is_visible("For objects with no known history. The next will be T.3.")
}

test "a number follows its tag to another shelf, and goes back to the line that it was issued to" {
  set_time_limit(3m)
  tab = open_numbered(untagged)
  save_list(tab, "Inventory", tagged)
  save_list(tab, "Inventory", tagged.replace("Bay 4", "Bay 9"))
  expect book(tab) == ["T.1 Door key, Bay 9: In use", "T.2 Bell, Low: In use"]
  save_list(tab, "Inventory", "{headings}\nLow | t02 | Bell | Brass")
  expect book(tab) == ["T.1 Key, : Not in the inventory", "T.2 Bell, Low: In use"]
  save_list(tab, "Inventory", untagged)
  expect book(tab) == ["T.1 Key, Top: In use", "T.2 Bell, Low: In use"]
}

test "a number follows its tag to another item code" {
  set_time_limit(2m)
  tab = open_numbered("S1 | Top | | Key | Iron")
  save_list(tab, "Inventory", "B70 | Top | T.1 | Key | Iron")
  tab.click("Shelves")
  expect [2, 5, 7].flat_map(it => cells_in(tab, it)) == ["B70", "Temporary number", "T.1"]
  expect downloaded(tab)[1] == "Key|B70|Top|T.1|Temporary number||T.1|"
}

fn open_doubtful_key() -> BrowserTab {
  tab = open_own("41 | Key\n42 | Key", "{headings}\nTop | 4? | Key | Iron")
  number_anyway(tab, "Line 2")
  save_list(tab, "Inventory", "{headings}\nTop | 4?; T.1 | Key | Iron")
  tab.click("Numbers")
  tab.click("Key")
  tab
}

test "an object with a tag among its label's words doesn't wait, and keeps its candidates" {
  set_time_limit(2m)
  tab = open_doubtful_key()
  expect held(tab) == ["T.1"] and tab.is_visible("No object is waiting.")
  expect tab.texts(css(".comparison .number")) == ["41", "42"]
  tab.click("Missing")
  expect cells_in(tab, 2) == ["41", "42"] and cells_in(tab, 7) == ["Line 2", "Line 2"]
}

test "identifying a tagged object retires its number, after asking, and for good" {
  set_time_limit(3m)
  tab = open_doubtful_key()
  tab.click("Confirm 41")
  expect asked(tab).starts_with("Confirm 41, and retire T.1?")
  tab.click("Cancel")
  expect held(tab) == ["T.1"]
  tab.click("Confirm 41")
  tab.click("Confirm and retire")
  tab.reload()
  expect standing(tab) == "You confirmed that this is 41."
  tab.click("Take back")
  expect totals(tab)[1..] == ["0 of 2", "1 of 1", "0"] and book(tab) == ["T.1 Key, : Retired"]
}

test "a tagged object's number can be retired, and an older backup doesn't bring it back" {
  set_time_limit(3m)
  tab = open_numbered(untagged)
  save_list(tab, "Inventory", tagged)
  backup = backup_of(tab)
  tab.click("Numbers")
  tab.click("Door key")
  tab.click("Retire this number")
  tab.click("Retire it")
  restore(tab, backup)
  expect tab.has_text(css(".toast"), "apart from 1 decision that yours overrule")
  open_object(tab, "Door key")
  tab.click("Give it a temporary number")
  expect book(tab) == ["T.1 Key, : Retired", "T.2 Bell, Low: In use", "T.3 Door key, Bay 4: In use"]
}

test "a tab that hadn't heard of a tag's number asks before it confirms the object" {
  set_time_limit(3m)
  other = open_numbered(untagged, browser: "other")
  save_list(other, "Inventory", tagged.replace("T.1", "30?; T.1"))
  tab = open_own(jug, tagged.replace("T.1", "30?; T.1"))
  open_object(tab, "Door key")
  copy_unheard(other, tab, ["museum"])
  tab.click("Confirm 300")
  expect asked(tab).starts_with("Confirm 300, and retire T.1?")
}

// What Identify says of the tag on the object with this description.
fn why_unfollowed(tab: BrowserTab, description: Str) -> Text {
  tab.click("Shelves")
  tab.click(css("tbody a", showing: description))
  tab.texts(css(".unfollowed")).join(" ")
}

test "Identify says that a tag is damaged, wasn't issued here, or is one of two" {
  set_time_limit(3m)
  tab = open_numbered(untagged)
  save_list(tab, "Inventory", "{headings}\nTop | T.? | Key | Iron\nLow | T.40 | Bell | Brass")
  expect why_unfollowed(tab, "Key") == "Its tag is damaged, so it isn't followed."
  expect why_unfollowed(tab, "Bell")
    == "T.40 wasn't issued here or in a restored backup, so its tag isn't followed."
  expect tab.texts(css(".queue h2")) == ["No known history (2)"]
  expect book(tab) == ["T.1 Key, : Not in the inventory", "T.2 Bell, : Not in the inventory"]
  expect tab.is_visible("For objects with no known history. The next will be T.41.")

  save_list(tab, "Inventory", "{headings}\nTop | T.1 or T.2 | Key | Iron")
  expect why_unfollowed(tab, "Key")
    == "Its label has two different T numbers, so neither is followed."
  expect totals(tab)[2..] == ["1 of 1", "0"]
}

test "an object keeps its own number from another's tag, and Identify says why" {
  set_time_limit(2m)
  tab = open_numbered("S1 | Top | | Key | Iron\nS2 | Low | | Bell | Brass")
  save_list(tab, "Inventory", "S2 | Low | T.1 | Bell | Brass")
  expect why_unfollowed(tab, "Bell")
    == "It already has T.2, and keeps that, so its tag isn't followed."
  expect book(tab) == ["T.1 Key, : Not in the inventory", "T.2 Bell, Low: In use"]
}

test "Identify gives each other reason, and says nothing of a tag that's followed" {
  set_time_limit(3m)
  tab = open_numbered("S1|A||Key\nS2|A||Bell\nS3|A||Fan\nS4|A||Hat\nS5|A||Pin")
  tab.click("Pin")
  tab.click("Retire this number")
  tab.click("Retire it")
  write_list(tab, "Register", "{jug}\nT.9 | Urn")
  lines = [
    "S1|A||Key", "B1|A|T.1|Lamp", "B2|A|T.2|Bell", "B3|A|T.3|Fan", "B4|A|T.3|Comb", "S5|A|T.5|Pin",
    "B6|A|T.9|Urn",
  ]
  save_list(tab, "Inventory", lines.join("\n"))
  expect ["Lamp", "Bell", "Fan", "Pin", "Urn"].map(it => why_unfollowed(tab, it)) == [
    "T.1 belongs to S1, which is still in the inventory, so this tag isn't followed.",
    "",
    "B4 is tagged T.3 too, so this tag isn't followed.",
    "T.5 is retired, so its tag isn't followed.",
    "The register lists the T number on its label, so that isn't followed as a tag.",
  ]
}

test "a tag on a confirmed object leaves its confirmation, and the number, alone" {
  set_time_limit(3m)
  tab = open_own(jug, "S1|A||Key\nS2|A|30?|Jug")
  confirm_as(tab, "S2", "300")
  open_object(tab, "S1")
  tab.click("Give it a temporary number")
  save_list(tab, "Inventory", "S2|A|T.1|Jug")
  expect why_unfollowed(tab, "Jug")
    == "It has a confirmation, and keeps that, so its tag isn't followed."
  expect standing(tab) == "You confirmed that this is 300."
  expect book(tab) == ["T.1 Key, : Not in the inventory"]
}

test "keys that read the same are tagged one at a time, and each keeps its number" {
  set_time_limit(3m)
  key = "Top | | Key | Iron"
  tab = open_numbered([headings, key, key, key].join("\n"))
  save_list(tab, "Inventory", [headings, "Bay 4 | T.1 | Key | Iron", key, key].join("\n"))
  expect book(tab) == ["T.1 Key, Bay 4: In use", "T.2 Key, Top: In use", "T.3 Key, Top: In use"]
  expect cells_in(tab, 3) == ["Line 2", "Line 3", "Line 4"]

  tab.click(css("tbody tr:first-child a"))
  tab.click("Retire this number")
  tab.click("Retire it")
  tab.click("Shelves")
  expect cells_in(tab, 7) == ["", "T.2", "T.3"]
}

test "a tag is followed in a backup from before tags were" {
  set_time_limit(2m)
  lists = `{"register":"300|Jug","inventory":"B70|Bay 4|T1|Door key"}`
  issues = `[[1,{"object":"/top//key/iron/#1","description":"Key","date":"2026-05-04"}]]`
  identities = `{"/top//key/iron/#1":{"temporary":1}}`
  ledger = "\{\"identities\":{identities},\"issues\":{issues},\"highest\":1}"
  tab = open_own(jug, untagged)
  restore(tab, "\{\"lists\":{lists},\"ledger\":{ledger}}")
  expect book(tab) == ["T.1 Door key, Bay 4: In use"] and cells_in(tab, 5)[0].contains("2026")
}

fn listing(lines: [Text]) -> Text { "{headings}\n{lines.join("\n")}" }

const case_key = "Case | 41a | Key | Iron"
const plain_key = "Top | | Key | Iron"
const door_key = "Bay 4 | T.1 | Door key | Iron"

test "a key keeps its confirmation when a tagged one, which once read like it, goes" {
  set_time_limit(5m)
  first = open_own("41a-b | Key | Iron", listing([case_key, plain_key]))
  number_anyway(first, "Line 3")
  save_list(first, "Inventory", listing([case_key, door_key]))
  save_list(first, "Inventory", listing([case_key, door_key, plain_key]))
  confirm_as(first, "Line 4", "41b")
  expect numbers_now(first) == ["41a", "T.1", "41b"]

  left: List<Text> = if each(true, false) { [] } else { [door_key.replace("T.1", "T.?")] }
  save_list(first, "Inventory", listing([Text(case_key)] + left + [Text(plain_key)]))
  other = open_restored(backup_of(first))
  first.reload()
  for tab in [first, other] {
    expect totals(tab)[0] == "1 of 1" and tab.count(css(".notices p")) == 0
    expect numbers_now(tab).last() == "41b" and book(tab) == ["T.1 Key, : Not in the inventory"]
  }
}

// As the page made it when it didn't yet save which line was which.
const after_confirming = `{"lists":{"register":"41a-b | Key | Iron","inventory":"Shelf | Label | Description | Material\nCase | 41a | Key | Iron\nBay 4 | T.1 | Door key | Iron\nTop | | Key | Iron","renumberings":""},"ledger":{"identities":{"/top//key/iron/#1":{"temporary":1},"/top//key/iron/#2":{"entry":"41b"}},"ruled_out":{},"issues":[[1,{"object":"/top//key/iron/#1","description":"Key","date":"2027-03-01"}]],"highest":1,"itemisings":{}}}`

test "earlier work with a tagged key opens as it was, and the other key outlasts that one" {
  set_time_limit(3m)
  tab = open_tab("/")
  if each(true, false) {
    tab.click("Use my own lists")
    restore(tab, after_confirming)
  } else {
    saved = "\{\"own\":{after_confirming},\"example\":{after_confirming},\"shows_example\":false}"
    tab.store(:unsent, "museum", saved)
    tab.reload()
  }

  expect numbers_now(tab) == ["41a", "T.1", "41b"]
  save_list(tab, "Inventory", listing([case_key, plain_key]))
  expect numbers_now(tab) == ["41a", "41b"]
}

test "a tag on the wrong line takes nothing from lines that read as before, and Identify says why" {
  set_time_limit(4m)
  (count, expected) = each((3, "T.1,41,42,"), (1, "T.1,"))
  keys = List.filled(count, Text("Top | 4? | Key | Iron"))
  tab = open_own("41 | Key | Iron\n42 | Key | Iron", listing(keys + ["Low | | Lock | Iron"]))
  number_anyway(tab, "Line 2")
  for i in 1..count { confirm_as(tab, "Line {i + 2}", "4{i}") }

  save_list(tab, "Inventory", listing(keys + ["Low | T.1 | Lock | Iron"]))
  expect numbers_now(tab).join(",") == expected
  expect why_unfollowed(tab, "Lock")
    == "T.1 belongs to Line 2, which is still in the inventory, so this tag isn't followed."
}

test "a tag says which of two keys went, whatever its description and material have become" {
  set_time_limit(3m)
  tab = open_own("41 | Key | Iron", listing([plain_key, plain_key]))
  number_anyway(tab, "Line 2")
  confirm_as(tab, "Line 3", "41")
  save_list(tab, "Inventory", listing(["Top | T.1 | Latch lifter | Brass", plain_key]))
  expect numbers_now(tab) == ["T.1", "41"]
}

test "lines with a slash and a # in them are told apart like any others" {
  set_time_limit(3m)
  key = "Bay 1/2 | | Key #2 | Iron"
  tab = open_own("41 | Key | Iron", listing([key, key]))
  number_anyway(tab, "Line 2")
  confirm_as(tab, "Line 3", "41")
  save_list(tab, "Inventory", listing(["Bay 3/4 | T.1 | Key #1 | Iron", key]))
  tab.reload()
  expect numbers_now(tab) == ["T.1", "41"]
  save_list(tab, "Inventory", listing([key]))
  expect numbers_now(tab) == ["41"] and book(tab) == ["T.1 Key #2, : Not in the inventory"]
}
