import test_tabs { BrowserTab, css, open_tab }
import ../example
import ../helpers {
  badges, cells_in, confirm_as, filled, open_empty, open_object, open_own, parts, save_list,
  standing, totals, write_list,
}

with test_tabs

const cups = "7a-b\tCups\tChina\t2 in"
const shelves = "S1\tTop\t7a\tCup\nS2\tLow\t?b\tCup\tPorcelain\t5 cm"

test "pasted lists are matched, and kept" {
  tab = open_own(cups, shelves)
  expect tab.texts(css(".summary")) == ["Complete. All 2 parts found, on 2 shelves."]
  tab.reload()
  expect totals(tab) == ["1 of 1", "2 of 2", "0 of 2", "0"]
  tab.click("Identify")
  expect tab.is_visible("No object is waiting.")
}

test "each list shows how it was read" {
  tab = open_empty()
  write_list(tab, "Register", "No.|Name|Donor|Size\n7a-b|Pair: jug, bowl|Ames|7½ in\n8|Fan||12")
  expect tab.is_visible("Read as 3 entries, with 1 set")
    and tab.is_visible("Columns that aren't used: Donor.")
  expect cells_in(tab, 2) == ["7a", "7b", "8"] and cells_in(tab, 3) == ["Jug", "Bowl", "Fan"]
  expect cells_in(tab, 5)
    == ["19.1 cm", "19.1 cm", "“12” isn't used, since it has no length with a unit"]
  write_list(tab, "Inventory", "S1|Top|7a|Jug\nS2|Top|7b|Bowl")
  expect tab.is_visible("Read as 2 objects on 1 shelf")
  write_list(tab, "Renumberings", "8 → 7a\nT.1-2 → retired")
  expect tab.is_visible("Read as 1 number changed, and 2 retired")
  expect tab.texts(css(".problems li"))
    == ["Line 1. 8 and 7a have had the same number, so a label with it is left for you to decide."]
}

test "a line that can't be read is pointed out, and keeps its set from being complete" {
  tab = open_own("{cups}\n7f-c\tSaucers", shelves)
  open_object(tab, "S2")
  expect standing(tab)
    == "Its label fits only 7b, but it might also fit a line that couldn't be read."
  tab.click("Confirm 7b")
  tab.click("Sets")
  expect tab.texts(css(".summary")) == ["2 of 2 parts found, on 2 shelves."]
  expect tab.has_text(css(".diagram .alert"), "Line 2 of the register couldn't be read")
  expect totals(tab)[0] == "0 of 1"
  expect tab.has_text(css(".notices"), "The lists have 1 problem")
  tab.click("Open the lists")
  expect tab.texts(css(".problems li"))
    == ["Line 2. The range runs backwards. If it's one number, write it with a full stop."]
}

test "a piece whose set is on an unread line isn't numbered with the strays" {
  tab = open_own("9|Key\n212f-a|Cups", "S1|Top|212a|Cup\nS2|Top||Bell")
  open_object(tab, "S1")
  expect tab.texts(css(".queue h2")) == ["Might be in the register (1)", "No known history (1)"]
  expect standing(tab)
    == "Its label fits nothing so far, but it might fit a line that couldn't be read."
  tab.click("Numbers")
  tab.click("Number 1 object with no history")
  tab.click("Issue")
  expect cells_in(tab, 3) == ["S2"]
}

test "unsaved changes survive a reload, match nothing, and can be discarded" {
  tab = open_own(cups, shelves)
  write_list(tab, "Register", "7a-c\tCups")
  expect totals(tab)[1] == "2 of 2"
  tab.reload()
  tab.click("Open the lists")
  expect tab.value("Register text") == "7a-c\tCups"
  tab.click("Discard changes")
  tab.click("Discard")
  expect tab.value("Register text") == cups and tab.is_disabled("Save and match")
}

test "an automatic match goes when a new entry puts its label in doubt" {
  tab = open_own(cups, shelves)
  save_list(tab, "Register", "{cups}\n9b\tSword\tIron\t30 in")
  expect totals(tab) == ["0 of 1", "1 of 3", "1 of 2", "0"]
}

test "a confirmation follows an object that moves, but not its code to another object" {
  tab = open_own(cups, "S1\tTop\t7?\tCup")
  confirm_as(tab, "S1", "7b")
  save_list(tab, "Inventory", "S1\tLow\t7?\tCup")
  expect totals(tab)[1] == "1 of 2"
  save_list(tab, "Inventory", "S1\tLow\t7?\tSword")
  expect totals(tab)[1] == "0 of 2" and tab.has_text(css(".notices"), "Set aside: 1 confirmation")
}

test "a number isn't freed when its object leaves the inventory" {
  tab = open_own(cups, "S1\tTop\tT.3\tBell")
  open_object(tab, "S1")
  tab.click("Give it a temporary number")
  save_list(tab, "Inventory", "S1\tTop\t\tSword")
  open_object(tab, "S1")
  tab.click("Give it a temporary number")
  tab.click("Numbers")
  expect cells_in(tab, 1) == ["T.4", "T.5"]
    and cells_in(tab, 6) == ["Not in the inventory", "In use"]
}

test "two tabs that edit different lists keep both" {
  one = open_own(cups, shelves)
  other = open_tab("/")
  write_list(one, "Register", "7a-c\tCups")
  save_list(other, "Inventory", "S1\tTop\t7c\tCup")
  one.click("Save and match")
  expect totals(other) == ["0 of 1", "1 of 3", "0 of 1", "0"]
}

test "with only one list, every screen says what's needed" {
  tab = open_own(cups, "")
  expect tab.has_text(css(".toast"), "Matching starts once")
  for screen in ["Sets", "Identify", "Missing", "Shelves"] {
    tab.click(screen)
    expect tab.is_visible("Nothing to match yet")
  }

  tab.click("See the example")
  expect totals(tab)[0] == "2 of 7"
}

test "a register of single objects says that it has no sets" {
  tab = open_own("7|Fan", "S1|Top|7|Fan")
  expect totals(tab) == ["0 of 0", "1 of 1", "0 of 1", "0"]
  expect tab.has_text(css(".empty"), "The register has no sets")
}

test "the help gives the Qty column, and a counted set knows its number" {
  tab = open_own("Number|Description|Qty\n212|Tea service|4", "S1|Top|212|Teapot\nS2|Top|212/4|Cup")
  expect tab.texts(css(".summary")) == ["1 of 4 parts found, on 1 shelf."]
  open_object(tab, "S1")
  expect tab.texts(css(".queue h2")) == ["Might be in the register (1)"]
  expect standing(tab) == "Its label fits 4 entries, so only you can say which it is."
  expect tab.texts(css(".comparison dd"))[0] == "212, the whole set's number"
  tab.click("Lists")
  expect tab.has_text(css("aside[aria-label='How to write this list']"), "add a Qty column")
}

const typed = "7a-c\tCups"

test "lists that don't fit in the browser's storage are still there after a reload" {
  tab = open_own(cups, shelves)
  tab.store(:local, "filler", "x".repeat(5_220_000))
  register = "7\t{"Cup ".repeat(8000)}"
  write_list(tab, "Register", "")
  tab.paste("Register text", register)
  tab.click("Save and match")
  expect tab.is_visible("Your changes couldn't be saved on this device.")
  tab.reload()
  tab.click("Lists")
  expect tab.value("Register text").size == register.size
}

test "resetting the example doesn't discard your own changes" {
  tab = open_own(cups, shelves)
  write_list(tab, "Register", typed)
  other = open_tab("/?screen=lists")
  other.click("See the example")
  tab.click("Lists")
  tab.click("Reset the example")
  other.click("Use my own lists")
  tab.click("Reset")
  expect tab.value("Register text") == typed
}

test "a list that another tab has saved meanwhile is only replaced after asking" {
  one = open_own(cups, shelves)
  other = open_tab("/")
  write_list(one, "Register", typed)
  save_list(other, "Register", "7a-d\tCups")
  one.click("Save and match")
  expect totals(other)[1] == "1 of 4"
  one.click("Cancel")
  expect one.value("Register text") == typed
  one.click("Save and match")
  one.click("Replace")
  expect totals(other)[1] == "1 of 3"
}

test "the browser asks before unsaved lists are left, and only then" {
  tab = open_own(cups, shelves)
  tab.reload()
  expect tab.browser_messages() == []
  write_list(tab, "Register", typed)
  tab.click("Missing")
  expect tab.is_visible("Still missing")
  tab.back()
  expect tab.value("Register text") == typed and tab.browser_messages() == []
  tab.reload()
  expect tab.browser_messages() == ["Leave site?"]
}

test "the example's lists can be read but not changed, and your own can" {
  set_time_limit(2m)
  tab = open_tab("/?screen=lists")
  for title in ["Register", "Inventory", "Renumberings"] {
    tab.click(title)
    shown = tab.value("{title} text")
    expect shown.lines().size > 5
    tab.press_in("{title} text", "x")
    tab.paste("{title} text", "9|Key")
    expect tab.value("{title} text") == shown and not tab.is_visible("Save and match")
  }

  expect tab.has_text(css("main > header"), "can be read and copied, but not changed")
  tab.click("Use my own lists")
  for title in ["Register", "Inventory", "Renumberings"] {
    tab.click(title)
    expect tab.value("{title} text") == ""
  }

  write_list(tab, "Register", cups)
  save_list(tab, "Inventory", shelves)
  expect totals(tab)[1] == "2 of 2"
}

test "no key changes one of the example's lists, or leaves a draft of it" {
  set_time_limit(2m)
  title = each("Register", "Inventory", "Renumberings")
  tab = open_tab("/?screen=lists")
  tab.click(title)
  shown = tab.value("{title} text")
  for key in ["9", "enter", "backspace", "delete", "tab", "shift+tab", "control+a", "control+x"] {
    tab.press_in("{title} text", key)
    expect (key, tab.value("{title} text") == shown) == (key, true)
  }

  expect tab.stored(:session, "drafts") is none and tab.stored(:unsent, "museum") is none
}

test "a save that's still being asked about can't reach the example" {
  one = open_own(cups, shelves)
  other = open_tab("/")
  write_list(one, "Register", typed)
  save_list(other, "Register", "7a-d\tCups")
  one.click("Save and match")
  other.click("Lists")
  other.click("See the example")
  one.click("Replace")
  expect totals(other)[1] == "23 of 36"
}

test "what was once pasted over the example stays, saved or not, until it's reset" {
  set_time_limit(2m)
  tab = open_tab("/")
  open_object(tab, "S-20")
  tab.click("Give it a temporary number")
  saved = tab.stored(:unsent, "museum") else panic("issuing a number saves the work")
  tab.store(:unsent, "museum", saved.replace("Mantel clock", "Sundial"))
  tab.store(:session, "drafts", `{"texts":{"example/inventory":"S1|Top|415|Sundial"}}`)
  tab.reload()
  tab.click("Lists")
  expect tab.value("Register text").contains("Sundial") and not tab.is_visible("Save and match")
  tab.click("Inventory")
  expect tab.value("Inventory text") == "S1|Top|415|Sundial"

  tab.click("Reset the example")
  tab.click("Reset")
  expect tab.value("Inventory text") == example.lists.inventory
  tab.click("Register")
  expect tab.value("Register text") == example.lists.register
}

test "the register's titles are shown, and a line with a size isn't one" {
  tab = open_empty()
  parts = "412a | Sheath\n412b | Chain"
  write_list(tab, "Register", "9 | Key\n412 | Pair of scissors | Steel\n{parts}")
  expect tab.is_visible("Read as 3 entries, with 1 set")
  expect cells_in(tab, 1) == ["1", "2", "3", "4"] and cells_in(tab, 2)[1] == "412"
  expect cells_in(tab, 6) == ["", "Title, not an object", "Pair of scissors", "Pair of scissors"]

  write_list(tab, "Register", "412 | Pair of scissors | Steel | L 5 in\n{parts}")
  expect tab.is_visible("Read as 3 entries, with 1 set")
  expect cells_in(tab, 6) == ["Pair of scissors", "Pair of scissors", "Pair of scissors"]
}

const fire_irons = "1-3 | Fire irons: poker, tongs, shovel | Iron"
const numbered_lines = "1 | Top | 2 | Tongs\n2 | Top | 3 | Shovel\n3 | Low | | Horseshoe"

// What Sets and Lists say at the top, which is the same on both.
fn notices(tab: BrowserTab) -> List<Text> {
  tab.click("Lists")
  said = tab.texts(css(".notices p"))
  tab.click("Sets")
  expect tab.texts(css(".notices p")) == said
  said
}

test "a column of line numbers or of cabinets isn't taken for the labels" {
  set_time_limit(3m)
  tab = open_own(fire_irons, "No. | Shelf | Old number | Description\n{numbered_lines}")
  expect filled(tab) == ["2", "3", ""] and cells_in(tab, 5).last() == "No known history"
  expect badges(tab) == ["2 of 3"] and notices(tab) == []

  save_list(tab, "Inventory", "Cabinet no. | Number | Description\n1 | 2 | Tongs\n1 | 3 | Shovel")
  expect filled(tab) == ["2", "3"] and notices(tab) == []
}

test "a register's line numbers aren't taken for its accession numbers" {
  set_time_limit(2m)
  register = "No. | Accession number | Description\n1 | 212a | Cup\n2 | 212b | Cup"
  tab = open_own(register, "S1 | Top | 212a | Cup\nS2 | Top | 212b | Cup")
  expect filled(tab) == ["212a", "212b"] and badges(tab) == ["Complete"] and notices(tab) == []
}

test "where two columns could equally be the label or the number, Lists and Sets say which is used" {
  set_time_limit(3m)
  tab = open_own(fire_irons, "No. | Shelf | Object no. | Description\n{numbered_lines}")
  of_labels = "In the inventory, “No.” and “Object no.” could equally be the label. “No.” is used, since it comes first. If that's wrong, head only the right one “Label”."
  expect filled(tab) == ["1", "2", "3"] and notices(tab) == [of_labels]

  write_list(tab, "Register", "Ref | Number | Description\n1 | 7 | Poker")
  of_numbers = "In the register, “Ref” and “Number” could equally be the number. “Ref” is used, since it comes first. If that's wrong, head only the right one “Accession number”."
  expect tab.texts(css(".notices p")) == [of_numbers, of_labels]
  tab.click("Save and match")
  expect notices(tab) == [of_numbers, of_labels]
}

test "an inventory's line with another separator is reported, and left unread" {
  set_time_limit(2m)
  added = each("S3 | Low | 212c | Cup | China", "S3, Low, 212c, Cup, China")
  pasted = "S1\tTop\t212a\tCup\tChina\nS2\tTop\t212b\tCup\tChina"
  tab = open_own("212a-c | Cup | China", "{pasted}\n{added}")
  expect totals(tab)[1..3] == ["2 of 3", "0 of 2"]
  tab.click("Open the lists")
  tab.click("Inventory")
  expect tab.texts(css(".problems li"))
    == ["Line 3. This list uses tabs between its cells, and this line has none."]
}

test "a renumbering with another separator retires nothing, and its object waits" {
  set_time_limit(2m)
  inventory = "S1 | Top | 500 | Cup\nS2 | Top | 501 | Jug"
  tab = open_own("212 | Cup\n213 | Jug", inventory, "212, 500\n213 → 501")
  expect filled(tab) == ["", "213"]
  tab.click("Identify")
  expect tab.texts(css(".queue h2")) == ["Might be in the register (1)"]
  tab.click("Open the lists")
  tab.click("Renumberings")
  expect tab.texts(css(".problems li"))
    == ["Line 1. This list uses arrows or bars between its cells, and this line has none."]

  write_list(tab, "Renumberings", "212, 500 → retired\n213 → 501")
  expect tab.is_visible("Read as 1 number changed, and 2 retired")
}

const two_cups = "S1 | Top | 212a | Cup\nS2 | Top | 212b | Cup"

test "an unread line under the number of a set that joined another holds back the two" {
  set_time_limit(2m)
  register = "212a-b | Cup\n50 | Jug\n300a-b | Saucer"
  saucers = "S3 | Top | 212c | Saucer\nS4 | Top | 300b | Saucer"
  tab = open_own(register, "{two_cups}\n{saucers}", "300a → 212c")
  expect tab.texts(css(".set .name")) == ["Cup212"] and badges(tab) == ["Complete"]
  expect parts(tab) == ["212a Cup", "212b Cup", "300a Saucer", "300b Saucer"]

  save_list(tab, "Register", "{register}\n60 | Urn\n300?-d | Lid\n70 | Fan")
  expect badges(tab) == ["4 of 4"]
  expect tab.has_text(css(".diagram .alert"), "Line 5 of the register couldn't be read")
}

test "an unread renumbering is reported, but holds back no set" {
  set_time_limit(2m)
  tab = open_own("212a-b | Cup\n300 | Saucer", two_cups, "300 → 212?")
  expect badges(tab) == ["Complete"] and tab.has_text(css(".notices"), "The lists have 1 problem")
  tab.click("Missing")
  expect cells_in(tab, 2) == ["300"] and cells_in(tab, 4) == ["Single objects"]
}
