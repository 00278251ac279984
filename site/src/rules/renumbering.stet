// Reads the list of past renumberings. history.stet follows them.
import ./notation
import ./number { Number }
import ./sheet { Heading, Layout, Problem, Row }
import ./unread_lines

// A number that was retired has no successor.
pub data Change { line: Int, from: Number, to: Number?, note: Text }

pub data Renumberings {
  changes: List<Change>,
  unread: List<Row> = [],
  problems: List<Problem>,
  unused_headings: List<Text>,
}

const layout = Layout {
  headings: [
    Heading { column: :old_number, words: "old former previous from was" },
    Heading { column: :new_number, words: "new current present to now became" },
    Heading { column: :note, words: "note notes year date when reason" },
  ],
  usual: [:old_number, :new_number, :note],
}

pub fn read(text: Str) -> Renumberings {
  plain = without_arrows(text)
  like_arrows = if plain == text { "" } else { sheet.name_of(for_arrows(text)) }
  pasted = sheet.read(plain, layout)
  var found = Renumberings { changes: [], problems: [], unused_headings: pasted.unused_headings }
  may_hide_new = not pasted.columns.has(:new_number) and not pasted.unused_headings.is_empty()
  for row in pasted.rows {
    if may_hide_new {
      found.problems.push(Problem { line: row.line, message: "No column is headed “New number”." })
      found.unread.push(row)
      continue
    }

    found.changes += changes_on(row, like_arrows) catch e {
      found.problems.push(Problem { line: row.line, message: e.message })
      found.unread.push(row)
      continue
    }
  }

  found
}

fn without_arrows(text: Str) -> Text {
  var plain: Text = text
  for arrow in ["->", "=>", "→"] { plain = plain.replace(arrow, "{Char(for_arrows(text))}") }

  plain
}

fn for_arrows(text: Str) -> u8 {
  if text.has('\t') { '\t' } else { '|' }
}

// The old and the new numbers on every line, as they were written, even if they can't be read.
pub fn written_numbers(text: Str) -> List<Text> {
  rows = sheet.read(without_arrows(text), layout).rows
  rows.flat_map(row => row.cells_for([:old_number, :new_number]))
}

// Every number on either side of a change, and any that can be made out on an unread line.
pub fn numbers_in(text: Str) -> List<Number> {
  claim every change in read(text).changes {
    result.has(change.from) and if change.to is some(to) { result.has(to) }
  }

  found = read(text)
  found.changes.map(it => it.from)
    + found.changes.filter_map(it => it.to)
    + found.unread.flat_map(row => unread_lines.legible_in(row))
}

data Unreadable { message: Text }

// `like_arrows` names the separator that the list's arrows were read as, if it has any.
fn changes_on(row: Row, like_arrows: Str) -> List<Change> fails Unreadable {
  if row.misfit is some(misfit) {
    named = if misfit == :lacks(like_arrows) { :lacks("arrows or {like_arrows}") } else { misfit }
    fail Unreadable { message: sheet.explain(named) }
  }

  (line, note) = (row.line, row.cell(:note))
  olds = expand(row.cell(:old_number))
  if row.cell(:new_number).lower_ascii() is "" | "-" | "retired" | "cancelled" | "void" {
    return olds.map(from => Change { line, from, to: none, note })
  }

  news = expand(row.cell(:new_number))
  if olds.size != news.size {
    counts = "{olds.size.with_noun("old number", "old numbers")} and {news.size} new"
    fail Unreadable { message: "It has {counts}, so they can't be paired." }
  }

  List.filled_by(olds.size, i => Change { line, from: olds[i], to: news[i], note })
}

fn expand(written: Str) -> List<Number> fails Unreadable {
  notation.expand(written) catch e { fail Unreadable { message: notation.explain(e) } }
}
