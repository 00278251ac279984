// What can be made out on a line that can't be read, and which sets have to wait for it.
import ./evidence
import ./gathering { all_stay_held }
import ./label { Label }
import ./notation
import ./number { Number }
import ./register { Entry, Register }
import ./sheet { Row }

// A line that can't be read may list a part of any set that it could be naming. Its cells may be
// out of place, so all of them are searched.
pub fn hold_sets(edit listed: Register) {
  claim identical(listed.entries, old listed.entries)
    and all_stay_held(old listed.sets, listed.sets)

  if listed.unread.is_empty() { return }
  var sets_by_stem = Map<Text, Set<Int>>()
  for entry in listed.entries {
    for each in [entry.number] + entry.wholes {
      sets_by_stem.get_or_insert(each.stem().key, Set()).add(entry.set)
    }
  }

  years = listed.heads.filter(it => it.is_bare_year())
  for row in listed.unread {
    for stretch in Set.of(row.written.flat_map(cell => numbered_stretches(cell))) {
      var sets = sets_fitting(listed.entries, Label(stretch))
      for named in stretch.split_in(ascii_set("?_*[]")).flat_map(it => legible_start(it)) {
        // A year is no stem, but it may head a set.
        for each in [named.stem()] + years.filter(it => named.extends(it)) {
          for set in sets_by_stem.get(each.key) else continue { sets.push(set) }
        }
      }

      for set in sets { listed.sets[set].hold(row.line) }
    }
  }

  for edit heading in listed.sets { heading.unread_lines.sort() }
}

// No number is longer, and each way of cutting a stretch is tried.
const max_number_size = 40

// The sets that a smudged number could be a part of, as 4?c could be of 42, and 4?.1a too.
fn sets_fitting(entries: [Entry], smudged: Label) -> List<Int> {
  if not smudged.is_damaged or smudged.written.size > max_number_size { return [] }
  labels = [smudged, smudged.without_ending(), smudged.without_ending().without_ending()].filter(
    label => label.has_number()
  )
  fitting = entries.filter(entry => labels.any(label => evidence.fits(label, entry)))
  fitting.map(entry => entry.set)
}

// The numbers that can be made out in a line that couldn't be read as a whole.
pub fn legible_in(row: Row) -> List<Number> {
  stretches = row.written + row.written.flat_map(cell => numbered_stretches(cell))
  stretches.flat_map(stretch => legible_start(stretch))
}

// A cell's terms and its words, if they have a digit.
fn numbered_stretches(cell: Str) -> List<Text> {
  text = notation.with_commas(number.tidy(cell))
  [ascii_set(","), ascii_set(", -")]
    .flat_map(cut => text.split_in(cut).map(stretch => Text(stretch)))
    .filter(stretch => stretch.bytes.any(byte => byte.is_digit()))
}

fn legible_start(written: Str) -> List<Number> {
  for size in reverse 1..=min(written.size, max_number_size) {
    return notation.expand(written.first_bytes(size)) catch _ { continue }
  }

  []
}
