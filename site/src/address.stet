// The screen is in the query string, so that any static host can serve every address.
import router
import ./rules/inventory { Object }
import ./rules/register { Entry }

pub table Screen | title: Str {
  sets           | "Sets"
  identify       | "Identify"
  missing        | "Missing"
  shelves        | "Shelves"
  numbers        | "Numbers"
  lists          | "Lists"
}

pub live screen = Screen.from_name(router.query("screen") else "") else :sets
pub live set = router.query("set") else ""
pub live object = router.query("object") else ""
pub live placed = router.query("place") else ""
pub live itemised = router.query("itemise") else ""

pub fn of_screen(wanted: Screen) -> Href { "?screen={wanted.name}" }

// Two sets may have the same heading, so a set goes by one of its parts, which no other has.
pub fn of_set(part: Entry) -> Href { of_set_with(part.id()) }

pub fn of_set_with(id: Str) -> Href { "?set={id}" }

pub fn of_placing(part: Entry) -> Href { "?place={part.id()}" }

pub fn of_itemising(entry: Str) -> Href { "?itemise={entry}" }

pub fn of_object(wanted: Object) -> Href { "?screen=identify&object={wanted.id}" }
