// Steps that the page tests share.
import test_tabs { BrowserTab, css, open_tab }

pub fn open_object(tab: BrowserTab, name: Str) {
  tab.click("Identify")
  tab.click(css(".queue a", showing: name))
}

// Sets complete, entries found, objects to identify and temporary numbers.
pub fn totals(tab: BrowserTab) -> List<Text> {
  tab.click("Sets")
  tab.texts(css(".totals dd"))
}

pub fn standing(tab: BrowserTab) -> Text { tab.texts(css(".standing")).join(" ") }

pub fn write_list(tab: BrowserTab, title: Str, text: Str) {
  tab.click("Lists")
  tab.click(title)
  tab.type("{title} text", text)
}

pub fn open_own(register: Str, inventory: Str) -> BrowserTab {
  tab = open_tab("/")
  tab.click("Use my own lists")
  write_list(tab, "Register", register)
  write_list(tab, "Inventory", inventory)
  tab.click("Save and match")
  tab
}

pub fn cells_in(tab: BrowserTab, number: Int) -> List<Text> {
  tab.texts(css("tbody tr > :nth-child({number})"))
}

// Gives one tab what another has saved, as if it had been asleep and hadn't heard.
pub fn copy_unheard(from: BrowserTab, to: BrowserTab, keys: [Str]) {
  for key in keys {
    to.store(:unsent, key, from.stored(:unsent, key), is_heard: false)
  }
}
