// Steps that the page tests share.
import test_tabs { BrowserTab, css }

pub fn open_object(tab: BrowserTab, name: Str) {
  tab.click("Identify")
  tab.click(css(".queue a", showing: name))
}

// Sets complete, entries found, objects to identify and temporary numbers.
pub fn totals(tab: BrowserTab) -> List<Text> {
  tab.click("Sets")
  tab.texts(css(".totals dd"))
}

pub fn standing(tab: BrowserTab) -> Text { tab.texts(css(".standing")).join(" ") }
