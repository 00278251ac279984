import test_tabs { BrowserTab, css, open_tab }
import ../helpers {
  asked, badges, cells_in, choices, confirm_as, copy_unheard, filled, itemise, open_object,
  open_own, open_tea_service, save_list, tea_register, totals,
}

with test_tabs

test "an itemised service is placed at once, and each piece can be taken back singly" {
  set_time_limit(2m)
  tab = open_tea_service()
  expect tab.has_text(css("#placed"), "has 4 of its 5 parts")
    and tab.is_visible("No other set has proposals.")
  tab.reload()
  expect badges(tab) == ["4 of 5"]
  tab.click("Missing")
  expect cells_in(tab, 2) == ["212.5", "300"] and cells_in(tab, 8) == ["Itemised by you", ""]
  tab.click("Download CSV")
  expect tab.downloads()[0]
      .text()
      .lines()[1..]
      .map(it => (it.contains("212.5"), it.contains("Itemised")))
    == [(true, true), (false, false)]

  tab.visit("/?screen=identify&object=s2%2Fcup")
  tab.click("Take back")
  expect filled(tab) == ["212.1", "", "212.3", "212.4"]
}

test "a pair is complete once its proposals are confirmed, and not before" {
  set_time_limit(2m)
  shelves = "S1|A|240|Candlestick|Brass|H 23 cm\nS2|A|1902.7.2|Candlestick|Brass|H 23 cm"
  tab = open_own("240 | Pair of candlesticks | Brass | H 9 in", shelves, "240 | 1902.7")
  expect filled(tab) == ["240", ""]
  itemise(tab, "240", ["2 Candlestick"])
  tab.click("Missing")
  expect [3, 5, 6].map(column => cells_in(tab, column).join(", "))
    == ["1902.7.1, 1902.7.2", "Brass, Brass", "H 9 in, H 9 in"]
  for name in ["S1", "S2"] {
    open_object(tab, name)
    expect tab.texts(css(".comparison .number")).sorted() == ["240.1", "240.2"]
  }

  tab.click("Sets")
  tab.click("Place pieces")
  expect choices(tab) == ["S1 for 240.1", "S2 for 240.2"] and badges(open_tab("/")) == ["0 of 2"]
  tab.click("Confirm 2 choices")
  expect badges(tab) == ["Complete"] and not tab.is_visible("Place pieces")
}

const spoons = "50a-d | Spoon | Silver | L 5 in\n51 | Spoon | Silver | L 5 in"

const spoon_shelves = """
  S1 | Top | 50b | Spoon | Silver | L 12.7 cm
  S2 | Top | 50  | Spoon | Silver | L 12.7 cm
  S3 | Top | 50  | Spoon | Silver | L 12.7 cm
  S4 | Low | 5?  | Spoon | Silver | L 12.7 cm
  S5 | Low |     | Spoon | Silver | L 12.7 cm
  S6 | Bay | 50  | Spoon | Silver | L 20 cm
  """

test "a listed set is placed from proposals and her own choices, and leaving changes nothing" {
  set_time_limit(2m)
  tab = open_own(spoons, spoon_shelves)
  saved = tab.stored(:unsent, "museum")
  tab.click("Place pieces")
  expect choices(tab) == ["S2 for 50a", "S3 for 50c", "None for 50d"]
  expect tab.texts(css(".gap:nth-of-type(3) .words small")) == ["S4 · Low", "S5 · Low", "S6 · Bay"]
  expect tab.texts(css(".gap:nth-of-type(3) .option:nth-of-type(3) .evidence > span > *"))
    == ["Label could fit", "50", "Material agrees", "Silver", "Size differs", "L 20 cm"]
  tab.click("S5 for 50d")
  expect not tab.is_visible("S5 for 50a") and tab.is_visible("S4 for 50a")
  tab.click("None for 50a")
  expect choices(tab) == ["None for 50a", "S3 for 50c", "S5 for 50d"]
    and tab.is_visible("S2 for 50d")
  tab.click("Leave")
  expect badges(tab) == ["1 of 4"] and tab.stored(:unsent, "museum") == saved

  tab.click("Place pieces")
  tab.click("S4 for 50d")
  tab.click("Confirm 3 choices")
  expect totals(tab) == ["1 of 1", "4 of 5", "2 of 6", "0"]
  expect filled(tab) == ["50b", "50a", "50c", "50d", "", ""]
}

test "a choice is left out if another tab has decided or changed it, heard or not" {
  set_time_limit(3m)
  (is_decided, is_heard) = each((true, true), (true, false), (false, false))
  one = open_own(spoons, spoon_shelves)
  one.click("Place pieces")
  other = if is_heard { open_tab("/") } else { open_own(spoons, spoon_shelves, browser: "other") }
  if is_decided {
    confirm_as(other, "S5", "50a")
  } else {
    save_list(other, "Inventory", spoon_shelves.replace("S2 | Top | 50 ", "S2 | Top | 60 "))
  }

  if not is_heard { copy_unheard(other, one, ["museum"]) }
  one.click("Confirm 2 choices")
  expect one.texts(css("#placed h1, #placed .alert")) == [
    "1 piece placed",
    "Your choice of S2 for 50a was left out, since another tab has decided or changed one of them.",
  ]
  expect filled(one) == ["50b", "", "50c", "", if is_decided { "50a" } else { "" }, ""]
}

test "in the example, confirming one set offers the next that has proposals" {
  set_time_limit(2m)
  tab = open_tab("/")
  tab.click("Place pieces")
  tab.click("Confirm 3 choices")
  tab.click("Next set: Apostle spoons")
  expect choices(tab) == ["S-27 for 305", "None for 306"]
}

test "an itemising is set aside with its confirmations, which pass to no listed part unasked" {
  set_time_limit(3m)
  tab = open_tea_service()
  save_list(tab, "Register", "212/1-2 | Plates\n300 | Jug")
  expect tab.has_text(css(".notices"), "Set aside: 1 itemising") and badges(tab) == ["0 of 2"]
  tab.click("Place pieces")
  tab.click("S1 for 212.1")
  tab.click("Confirm 1 choice")
  expect asked(tab).contains("S1 was confirmed as 212.1 (itemised).")
  is_replaced = each(false, true)
  tab.click(if is_replaced { "Replace and confirm" } else { "Cancel" })
  expect badges(tab) == [if is_replaced { "1 of 2" } else { "0 of 2" }]

  save_list(tab, "Register", tea_register)
  expect filled(tab) == [if is_replaced { "" } else { "212.1" }, "212.2", "212.3", "212.4"]
}
