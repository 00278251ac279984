// The screen is in the query string, so that any static host can serve every address.
import ./rules/inventory { Object }

pub table Screen | title: Str {
  sets           | "Sets"
  identify       | "Identify"
  missing        | "Missing"
  shelves        | "Shelves"
  numbers        | "Numbers"
  lists          | "Lists"
}

pub fn of_screen(screen: Screen) -> Href { "?screen={screen.name}" }

pub fn of_set(number: Str) -> Href { "?set={number}" }

pub fn of_object(object: Object) -> Href { "?screen=identify&object={object.id}" }
