// Past renumberings, which give an entry other numbers that its label might have.
import ./notation
import ./number { Number, add_new }
import ./register { Entry, Step }
import ./sheet { Layout, Problem, Row }

// A number that was retired has no successor.
pub data Change { line: Int, from: Number, to: Number?, note: Text }

pub data Renumberings {
  changes: List<Change>,
  problems: List<Problem>,
  unused_headings: List<Text>,
}

const layout = Layout {
  headings: [
    (:old_number, "old former previous from was"),
    (:new_number, "new current present to now became"),
    (:note, "note notes year date when reason"),
  ],
  usual: [:old_number, :new_number, :note],
}

pub fn read(text: Str) -> Renumberings {
  var plain: Text = text
  for arrow in ["->", "=>", "→"] {
    plain = plain.replace(arrow, if text.has('\t') { "\t" } else { "|" })
  }

  pasted = sheet.read(plain, layout)
  var found = Renumberings { changes: [], problems: [], unused_headings: pasted.unused_headings }
  for row in pasted.rows {
    found.changes += changes_on(row) catch e {
      found.problems.push(Problem { line: row.line, message: e.message })
      continue
    }
  }

  found
}

data Unreadable { message: Text }

fn changes_on(row: Row) -> List<Change> fails Unreadable {
  if row.has_extra_cells { fail Unreadable { message: sheet.extra_cells } }
  (line, note) = (row.line, row.cell(:note))
  olds = expand(row.cell(:old_number))
  if row.cell(:new_number).lower_ascii() is "" | "-" | "retired" | "cancelled" | "void" {
    return olds.map(from => Change { line, from, to: none, note })
  }

  news = expand(row.cell(:new_number))
  if olds.size != news.size {
    counts = "{olds.size.with_noun("old number", "old numbers")} and {news.size} new"
    fail Unreadable { message: "It has {counts}, so they can't be paired." }
  }

  List.filled_by(olds.size, i => Change { line, from: olds[i], to: news[i], note })
}

fn expand(written: Str) -> List<Number> fails Unreadable {
  notation.expand(written) catch e { fail Unreadable { message: notation.explain(e) } }
}

// Gives each entry its other numbers. If two entries turn out to share one, both keep it, so that a
// label with that number fits them both. Those clashes are returned.
pub fn apply(changes: [Change], edit entries: List<Entry>) -> List<Problem> {
  claim register.are_same_parts(old entries, entries)

  (forward, backward) = (links(changes, is_forward: true), links(changes, is_forward: false))
  var owners = Map.of(entries, entry => (entry.number.key, entry.number.text))
  var clashes = List<Problem>(), moved_by_set_and_line = Map<(Int, Int), List<Moved>>()
  for position, edit entry in entries {
    for whole in entry.wholes.reversed() {
      for move in reach(whole, entry.wholes, forward) + reach(whole, entry.wholes, backward) {
        add_new(edit entry.wholes, move.number)
      }
    }

    entry.later = trail(entry.number, entry.wholes, forward)
    for move in reach(entry.number, entry.wholes, forward)
        + reach(entry.number, entry.wholes, backward) {
      if move.number.key == entry.number.key { continue }
      add_new(edit entry.aliases, move.number)
      for whole in move.number.wholes() { add_new(edit entry.wholes, whole) }
      moved = Moved { entry: position, number: move.number }
      moved_by_set_and_line.get_or_insert((entry.set, move.link.line), []).push(moved)

      owner = owners.get_or_insert(move.number.key, entry.number.text)
      if owner != entry.number.text and not clashes.any(it => it.line == move.link.line) {
        message = "{owner} and {entry.number.text} have had the same number, so a label with it is left for you to decide."
        clashes.push(Problem { line: move.link.line, message })
      }
    }
  }

  // After 301-303 → C.31.1-3, the set has the number C.31, and any other that C.31 has had.
  for _, pieces in moved_by_set_and_line {
    for whole in number.sets_among(pieces.map(it => it.number)) {
      others = reach(whole, [], forward) + reach(whole, [], backward)
      for piece in pieces {
        edit wholes = entries[piece.entry].wholes
        if not piece.number.extends(whole) or wholes.any(it => it.key == whole.key) { continue }
        wholes.push(whole)
        for move in others { add_new(edit wholes, move.number) }
      }
    }
  }

  clashes
}

data Moved { entry: Int, number: Number }

// A change, read in one direction. It's filed under the key of the number that it starts from.
data Link { id: Int, line: Int, to: Number, note: Text }

data Move { number: Number, link: Link }

fn links(changes: [Change], is_forward: Bool) -> Map<Text, List<Link>> {
  var filed = Map<Text, List<Link>>()
  for id, change in changes {
    successor = change.to else continue
    from = if is_forward { change.from } else { successor }
    to = if is_forward { successor } else { change.from }
    filed.get_or_insert(from.key, []).push(Link { id, line: change.line, to, note: change.note })
  }

  filed
}

// What one change could turn a number into. A part follows its whole, so 412 → 1898.3 makes 412b
// into 1898.3b. A change to the part itself comes first.
fn moves(from: Number, wholes: [Number], filed: Map<Text, List<Link>>) -> List<Move> {
  var starts = [from] + from.wholes()
  for whole in wholes {
    if filed.has(whole.key) and from.extends(whole) { add_new(edit starts, whole) }
  }

  var found = List<Move>()
  for start in starts {
    for link in filed.get(start.key) else continue {
      // After 7.2 → 7.2.1, the new number is a part of the old one, but isn't moved again.
      if link.to.extends(start) and (from.key == link.to.key or from.extends(link.to)) { continue }
      found.push(Move {
        number: Number(link.to.segments + from.segments[start.segments.size..]),
        link,
      })
    }
  }

  found
}

// Each change is followed only once, so a list that goes round in a circle still ends.
fn reach(from: Number, wholes: [Number], filed: Map<Text, List<Link>>) -> List<Move> {
  var found = List<Move>(), waiting = [from].list(), followed = Set<Int>()
  while waiting.pop() is some(next) {
    for move in moves(next, wholes, filed) {
      if not followed.add(move.link.id) { continue }
      waiting.push(move.number)
      found.push(move)
    }
  }

  found
}

fn trail(from: Number, wholes: [Number], filed: Map<Text, List<Link>>) -> List<Step> {
  var steps = List<Step>(), followed = Set<Int>()
  loop {
    options = moves(steps.last()?.number else from, wholes, filed)
    move = options.first_where(it => not followed.has(it.link.id)) else return steps
    followed.add(move.link.id)
    steps.push(Step { number: move.number, note: move.link.note })
  }
}
