// Steps that the page tests share.
import csv
import test_tabs { BrowserTab, css, open_tab }

pub fn open_object(tab: BrowserTab, name: Str) {
  tab.click("Identify")
  tab.click(css(".queue a", showing: name))
}

// Sets complete, entries found, objects to identify and temporary numbers.
pub fn totals(tab: BrowserTab) -> List<Text> {
  tab.click("Sets")
  tab.texts(css(".totals dd"))
}

pub fn standing(tab: BrowserTab) -> Text { tab.texts(css(".standing")).join(" ") }

// The temporary number of the object on the desk, if it has one.
pub fn held(tab: BrowserTab) -> List<Text> { tab.texts(css(".held .tag")) }

pub fn confirm_as(tab: BrowserTab, name: Str, entry: Str) {
  open_object(tab, name)
  tab.click("Confirm {entry}")
}

// Numbers an object that has candidates, which the page asks about first.
pub fn number_anyway(tab: BrowserTab, name: Str) {
  open_object(tab, name)
  tab.click("Give it a temporary number")
  tab.click("Issue a number")
}

pub fn write_list(tab: BrowserTab, title: Str, text: Str) {
  tab.click("Lists")
  tab.click(title)
  tab.type("{title} text", text)
}

pub fn save_list(tab: BrowserTab, title: Str, text: Str) {
  write_list(tab, title, text)
  tab.click("Save and match")
}

// A tab that has left the example, and has no lists yet.
pub fn open_empty(browser: Str? = none) -> BrowserTab {
  tab = if browser is some(name) { open_tab("/", browser: name) } else { open_tab("/") }
  tab.click("Use my own lists")
  tab
}

pub fn open_own(
  register: Str,
  inventory: Str,
  renumberings: Str = "",
  browser: Str? = none,
) -> BrowserTab {
  tab = open_empty(browser: browser)
  write_list(tab, "Register", register)
  write_list(tab, "Inventory", inventory)
  if not renumberings.is_empty() { write_list(tab, "Renumberings", renumberings) }
  tab.click("Save and match")
  tab
}

pub fn cells_in(tab: BrowserTab, number: Int) -> List<Text> {
  tab.texts(css("tbody tr > :nth-child({number})"))
}

// The rows of the screen's download, with bars between their cells.
pub fn downloaded(tab: BrowserTab) -> List<Text> {
  tab.click("Download CSV")
  text = tab.downloads().last()?.text() else panic("nothing was downloaded")
  rows = csv.rows(text, ',') catch e { panic("the download isn't CSV") }
  rows.map(row => row.map(cell => csv.unescape_formula(cell)).join("|"))
}

pub fn backup_of(tab: BrowserTab) -> Text {
  tab.click("Lists")
  tab.click("Download a backup")
  tab.downloads().last()?.text() else panic("nothing was downloaded")
}

pub fn choose_backup(tab: BrowserTab, text: Str) {
  tab.click("Lists")
  tab.add_file("backup.json", "application/json", text.bytes)
  tab.type(css("input[accept='.json']"), "backup.json")
}

pub fn restore(tab: BrowserTab, backup: Str) {
  choose_backup(tab, backup)
  tab.click("Restore")
}

// A tab in another browser, which has only this backup.
pub fn open_restored(backup: Str) -> BrowserTab {
  tab = open_empty(browser: "laptop")
  restore(tab, backup)
  tab
}

// Gives one tab what another has saved, as if it had been asleep and hadn't heard.
pub fn copy_unheard(from: BrowserTab, to: BrowserTab, keys: [Str]) {
  for key in keys {
    to.store(:unsent, key, from.stored(:unsent, key), is_heard: false)
  }
}

pub const tea_register = "212 | Tea service, 5 pieces | China\n300 | Jug"

pub const tea_shelves = """
  S1 | Top | 212  | Teapot | Porcelain
  S2 | Top | 212  | Cup    | Porcelain
  S3 | Low | 212a | Cup    | Porcelain
  S4 | Low | 21?  | Saucer | Porcelain
  """

// Types rows such as "2 Cup", the first of them into the editor's last row.
pub fn type_rows(tab: BrowserTab, rows: [Str]) {
  for i, row in rows {
    if i > 0 { tab.click("Add a row") }
    (count, name) = row.cut(' ')
    place = tab.count(css(".pieces li"))
    tab.type("Name in row {place}", name else "")
    tab.type("Count in row {place}", count)
  }
}

pub fn itemise(tab: BrowserTab, entry: Str, rows: [Str]) {
  tab.visit("/?itemise={entry}")
  type_rows(tab, rows)
  tab.click("Save the pieces")
}

// The open set's parts, as in "212.1 Teapot".
pub fn parts(tab: BrowserTab) -> List<Text> {
  (numbers, names) = (tab.texts(css(".register .listed")), tab.texts(css(".register .script")))
  List.filled_by(numbers.size, i => "{numbers[i]} {names[i].trim()}")
}

// The open question, and then its detail.
pub fn asked(tab: BrowserTab) -> Text { tab.texts(css("dialog h2, dialog p")).join(" ").trim() }

// The choices on the screen, as in "S2 for 212.2" or "None for 212.5".
pub fn choices(tab: BrowserTab) -> List<Text> {
  List.filled_by(tab.count(css(".gap")), i => {
    tab.attribute(css(".gap:nth-of-type({i + 1}) input:checked"), "aria-label") else ""
  })
}

// The tea service, itemised as five pieces, with its four objects placed.
pub fn open_tea_service() -> BrowserTab {
  tab = open_own(tea_register, tea_shelves)
  itemise(tab, "212", ["1 Teapot", "2 Cup", "2 Saucer"])
  tab.click("Place pieces")
  expect choices(tab)
    == ["S1 for 212.1", "S2 for 212.2", "S3 for 212.3", "S4 for 212.4", "None for 212.5"]
  tab.click("Confirm 4 choices")
  tab
}

// What each object fills, in the inventory's order.
pub fn filled(tab: BrowserTab) -> List<Text> {
  tab.click("Shelves")
  cells_in(tab, 6)
}

pub fn badges(tab: BrowserTab) -> List<Text> {
  tab.click("Sets")
  tab.texts(css(".set .badge"))
}

// The book, as in "T.1 Key, Top: In use".
pub fn book(tab: BrowserTab) -> List<Text> {
  tab.click("Numbers")
  [numbers, names, shelves, states] = [1, 2, 4, 6].map(it => cells_in(tab, it)) else return []
  List.filled_by(numbers.size, i => "{numbers[i]} {names[i]}, {shelves[i]}: {states[i]}")
}

// What each line is confirmed or matched as, or else its temporary number.
pub fn numbers_now(tab: BrowserTab) -> List<Text> {
  tab.click("Shelves")
  cells_in(tab, 7)
}
