// The screen is in the query string, so that any static host can serve every address.
pub table Screen | title: Str {
  sets           | "Sets"
}

pub fn of_set(number: Str) -> Href { "?set={number}" }
