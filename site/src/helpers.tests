// Steps that the page tests share.
import csv
import test_tabs { BrowserTab, css, open_tab }

pub fn open_object(tab: BrowserTab, name: Str) {
  tab.click("Identify")
  tab.click(css(".queue a", showing: name))
}

// Sets complete, entries found, objects to identify and temporary numbers.
pub fn totals(tab: BrowserTab) -> List<Text> {
  tab.click("Sets")
  tab.texts(css(".totals dd"))
}

pub fn standing(tab: BrowserTab) -> Text { tab.texts(css(".standing")).join(" ") }

pub fn write_list(tab: BrowserTab, title: Str, text: Str) {
  tab.click("Lists")
  tab.click(title)
  tab.type("{title} text", text)
}

pub fn open_own(
  register: Str,
  inventory: Str,
  renumberings: Str = "",
  browser: Str? = none,
) -> BrowserTab {
  tab = if browser is some(name) { open_tab("/", browser: name) } else { open_tab("/") }
  tab.click("Use my own lists")
  write_list(tab, "Register", register)
  write_list(tab, "Inventory", inventory)
  if not renumberings.is_empty() { write_list(tab, "Renumberings", renumberings) }
  tab.click("Save and match")
  tab
}

pub fn cells_in(tab: BrowserTab, number: Int) -> List<Text> {
  tab.texts(css("tbody tr > :nth-child({number})"))
}

// The rows of the screen's download, with bars between their cells.
pub fn downloaded(tab: BrowserTab) -> List<Text> {
  tab.click("Download CSV")
  text = tab.downloads().last()?.text() else panic("nothing was downloaded")
  rows = csv.rows(text, ',') catch e { panic("the download isn't CSV") }
  rows.map(row => row.map(cell => csv.unescape_formula(cell)).join("|"))
}

pub fn choose_backup(tab: BrowserTab, text: Str) {
  tab.click("Lists")
  tab.add_file("backup.json", "application/json", text.bytes)
  tab.type(css("input[accept='.json']"), "backup.json")
}

// Gives one tab what another has saved, as if it had been asleep and hadn't heard.
pub fn copy_unheard(from: BrowserTab, to: BrowserTab, keys: [Str]) {
  for key in keys {
    to.store(:unsent, key, from.stored(:unsent, key), is_heard: false)
  }
}

pub const tea_register = "212 | Tea service, 5 pieces | China\n300 | Jug"

pub const tea_shelves = """
  S1 | Top | 212  | Teapot | Porcelain
  S2 | Top | 212  | Cup    | Porcelain
  S3 | Low | 212a | Cup    | Porcelain
  S4 | Low | 21?  | Saucer | Porcelain
  """

// Types rows such as "2 Cup", the first of them into the editor's last row.
pub fn type_rows(tab: BrowserTab, rows: [Str]) {
  for i, row in rows {
    if i > 0 { tab.click("Add a row") }
    (count, name) = row.cut(' ')
    place = tab.count(css(".pieces li"))
    tab.type("Name in row {place}", name else "")
    tab.type("Count in row {place}", count)
  }
}

pub fn itemise(tab: BrowserTab, entry: Str, rows: [Str]) {
  tab.visit("/?itemise={entry}")
  type_rows(tab, rows)
  tab.click("Save the pieces")
}

// The open set's parts, as in "212.1 Teapot".
pub fn parts(tab: BrowserTab) -> List<Text> {
  (numbers, names) = (tab.texts(css(".register .listed")), tab.texts(css(".register .script")))
  List.filled_by(numbers.size, i => "{numbers[i]} {names[i].trim()}")
}

pub fn asked(tab: BrowserTab) -> Text { tab.texts(css("dialog h2, dialog p")).join(" ").trim() }

// The choices on the screen, as in "S2 for 212.2" or "None for 212.5".
pub fn choices(tab: BrowserTab) -> List<Text> {
  List.filled_by(tab.count(css(".gap")), i => {
    tab.attribute(css(".gap:nth-of-type({i + 1}) input:checked"), "aria-label") else ""
  })
}

// The tea service, itemised as five pieces, with its four objects placed.
pub fn open_tea_service() -> BrowserTab {
  tab = open_own(tea_register, tea_shelves)
  itemise(tab, "212", ["1 Teapot", "2 Cup", "2 Saucer"])
  tab.click("Place pieces")
  expect choices(tab)
    == ["S1 for 212.1", "S2 for 212.2", "S3 for 212.3", "S4 for 212.4", "None for 212.5"]
  tab.click("Confirm 4 choices")
  tab
}

// What each object fills, in the inventory's order.
pub fn filled(tab: BrowserTab) -> List<Text> {
  tab.click("Shelves")
  cells_in(tab, 6)
}

pub fn badges(tab: BrowserTab) -> List<Text> {
  tab.click("Sets")
  tab.texts(css(".set .badge"))
}
