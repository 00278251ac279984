// Past renumberings, which give an entry other numbers that its label might have.
import ./gathering { SetNumber }
import ./newcomers
import ./notation
import ./number { Number, add_new }
import ./register { Entry, Register, Step }
import ./sheet { Heading, Layout, Problem, Row }

// A number that was retired has no successor.
pub data Change { line: Int, from: Number, to: Number?, note: Text }

pub data Renumberings {
  changes: List<Change>,
  unread: List<Row> = [],
  problems: List<Problem>,
  unused_headings: List<Text>,
}

const layout = Layout {
  headings: [
    Heading { column: :old_number, words: "old former previous from was" },
    Heading { column: :new_number, words: "new current present to now became" },
    Heading { column: :note, words: "note notes year date when reason" },
  ],
  usual: [:old_number, :new_number, :note],
}

pub fn read(text: Str) -> Renumberings {
  plain = without_arrows(text)
  like_arrows = if plain == text { "" } else { sheet.name_of(for_arrows(text)) }
  pasted = sheet.read(plain, layout)
  var found = Renumberings { changes: [], problems: [], unused_headings: pasted.unused_headings }
  may_hide_new = not pasted.columns.has(:new_number) and not pasted.unused_headings.is_empty()
  for row in pasted.rows {
    if may_hide_new {
      found.problems.push(Problem { line: row.line, message: "No column is headed “New number”." })
      found.unread.push(row)
      continue
    }

    found.changes += changes_on(row, like_arrows) catch e {
      found.problems.push(Problem { line: row.line, message: e.message })
      found.unread.push(row)
      continue
    }
  }

  found
}

fn without_arrows(text: Str) -> Text {
  var plain: Text = text
  for arrow in ["->", "=>", "→"] { plain = plain.replace(arrow, "{Char(for_arrows(text))}") }

  plain
}

fn for_arrows(text: Str) -> u8 {
  if text.has('\t') { '\t' } else { '|' }
}

// The old and the new numbers on every line, as they were written, even if they can't be read.
pub fn written_numbers(text: Str) -> List<Text> {
  rows = sheet.read(without_arrows(text), layout).rows
  rows.flat_map(row => row.cells_for([:old_number, :new_number]))
}

// Every number on either side of a change, and any that can be made out on an unread line.
pub fn numbers_in(text: Str) -> List<Number> {
  claim every change in read(text).changes {
    result.has(change.from) and if change.to is some(to) { result.has(to) }
  }

  found = read(text)
  found.changes.map(it => it.from)
    + found.changes.filter_map(it => it.to)
    + found.unread.flat_map(row => gathering.legible_in(row))
}

data Unreadable { message: Text }

// `like_arrows` names the separator that the list's arrows were read as, if it has any.
fn changes_on(row: Row, like_arrows: Str) -> List<Change> fails Unreadable {
  if row.misfit is some(misfit) {
    named = if misfit == :lacks(like_arrows) { :lacks("arrows or {like_arrows}") } else { misfit }
    fail Unreadable { message: sheet.explain(named) }
  }

  (line, note) = (row.line, row.cell(:note))
  olds = expand(row.cell(:old_number))
  if row.cell(:new_number).lower_ascii() is "" | "-" | "retired" | "cancelled" | "void" {
    return olds.map(from => Change { line, from, to: none, note })
  }

  news = expand(row.cell(:new_number))
  if olds.size != news.size {
    counts = "{olds.size.with_noun("old number", "old numbers")} and {news.size} new"
    fail Unreadable { message: "It has {counts}, so they can't be paired." }
  }

  List.filled_by(olds.size, i => Change { line, from: olds[i], to: news[i], note })
}

fn expand(written: Str) -> List<Number> fails Unreadable {
  notation.expand(written) catch e { fail Unreadable { message: notation.explain(e) } }
}

// Gives each entry its other numbers. If two entries turn out to share one, both keep it, so that a
// label with that number fits them both. Those clashes are returned.
pub fn apply(changes: [Change], edit listed: Register) -> List<Problem> {
  claim gathering.only_joins(old listed, listed)

  if changes.is_empty() { return [] }
  (forward, backward) = (links(changes, is_forward: true), links(changes, is_forward: false))
  for edit entry in listed.entries {
    for whole in entry.wholes.reversed() {
      for move in reach(whole, entry.wholes, forward) + reach(whole, entry.wholes, backward) {
        add_new(edit entry.wholes, move.number)
      }
    }
  }

  // A set that gains a number, or a part, may follow more changes, and so gain another.
  loop {
    moved = follow(edit listed.entries, forward, backward)
    has_gained = gain_set_numbers(edit listed.entries, moved, forward, backward)
    has_gathered = gathering.gather(edit listed, set_numbers(listed.entries, forward, backward))
    if has_gained or has_gathered { continue }
    history = History { forward, backward }
    newcomers.gather(edit listed, newcomers.hosts_in(listed, history), history)
    return clashes_in(listed.entries, moved)
  }
}

// The changes, to be followed in either direction.
pub type History { forward: Links, backward: Links }

pub fn History.new(changes: [Change]) -> History {
  History { forward: links(changes, is_forward: true), backward: links(changes, is_forward: false) }
}

pub fn History.other_numbers(self, whole: Number) -> List<Number> {
  other_numbers(whole, @forward, @backward)
}

pub fn History.later_numbers(self, whole: Number) -> List<Number> {
  trail(whole, [], @forward).map(it => it.number)
}

// Whether one line takes the number from one thing and gives it to another, as 212-213 → 213-214
// does with 213.
pub fn History.hands_on(self, whole: Number) -> Bool {
  whole.starts().any(start => {
    (taken, given) = (@forward.get(start.key) else [], @backward.get(start.key) else [])
    taken.any(one => given.any(other => one.line == other.line and one.id != other.id))
  })
}

// Returns every move of every entry.
fn follow(edit entries: List<Entry>, forward: Links, backward: Links) -> List<Moved> {
  claim register.are_same_parts(old entries, entries)

  var moved = List<Moved>()
  for position, edit entry in entries {
    entry.later = trail(entry.number, entry.wholes, forward)
    for move in reach(entry.number, entry.wholes, forward)
        + reach(entry.number, entry.wholes, backward) {
      if move.number.key == entry.number.key { continue }
      add_new(edit entry.aliases, move.number)
      for whole in move.number.wholes() { add_new(edit entry.wholes, whole) }
      moved.push(Moved {
        entry: position,
        set: entry.set,
        line: move.link.line,
        number: move.number,
      })
    }
  }

  moved
}

// After 301-303 → C.31.1-3, the set has the number C.31, and any other that C.31 has had. Returns
// whether any set gained one.
fn gain_set_numbers(
  edit entries: List<Entry>,
  moved: [Moved],
  forward: Links,
  backward: Links,
) -> Bool {
  claim register.are_same_parts(old entries, entries)

  var has_gained = false
  for _, pieces in moved.group_by(it => (it.set, it.line)) {
    for whole in number.sets_among(pieces.map(it => it.number)) {
      others = other_numbers(whole, forward, backward)
      for piece in pieces {
        if piece.number.extends(whole) and entries[piece.entry].gain_whole(whole, others) {
          has_gained = true
        }
      }
    }
  }

  has_gained
}

// The numbers that several parts of one set have been under. That leaves out one that went on to
// another number without them, as 213 does when 212-213 → 213-214 hands it from set to set.
fn set_numbers(entries: [Entry], forward: Links, backward: Links) -> List<SetNumber> {
  var found = List<SetNumber>(), counts = Map<(Int, Text), Int>()
  for position, entry in entries {
    for whole in entry.wholes {
      if trail(whole, [], forward).last() is some(end)
          and not entry.current_number().extends(end.number) {
        continue
      }

      edit count = counts.get_or_insert((entry.set, whole.key), 0)
      count += 1
      if count != 2 { continue }
      others = other_numbers(whole, forward, backward)
      found.push(SetNumber { number: whole, part: position, others })
    }
  }

  found
}

fn other_numbers(whole: Number, forward: Links, backward: Links) -> List<Number> {
  (reach(whole, [], forward) + reach(whole, [], backward)).map(move => move.number)
}

fn clashes_in(entries: [Entry], moved: [Moved]) -> List<Problem> {
  var owners = Map.of(entries, entry => (entry.number.key, entry.number.text))
  var clashes = List<Problem>()
  for move in moved {
    listed = entries[move.entry].number.text
    owner = owners.get_or_insert(move.number.key, listed)
    if owner != listed and not clashes.any(it => it.line == move.line) {
      message = "{owner} and {listed} have had the same number, so a label with it is left for you to decide."
      clashes.push(Problem { line: move.line, message })
    }
  }

  clashes
}

data Moved { entry: Int, set: Int, line: Int, number: Number }

// A change, read in one direction. It's filed under the key of the number that it starts from.
data Link { id: Int, line: Int, from: Text, to: Number, note: Text }

type Links = Map<Text, List<Link>>

data Move { number: Number, link: Link }

fn links(changes: [Change], is_forward: Bool) -> Links {
  var filed = Map<Text, List<Link>>()
  for id, change in changes {
    successor = change.to else continue
    from = if is_forward { change.from } else { successor }
    to = if is_forward { successor } else { change.from }
    filed.get_or_insert(from.key, [])
      .push(Link { id, line: change.line, from: from.key, to, note: change.note })
  }

  filed
}

// What one change could turn a number into. A part follows its whole, so 412 → 1898.3 makes 412b
// into 1898.3b. A change to the part itself comes first.
fn moves(from: Number, wholes: [Number], filed: Links) -> List<Move> {
  var starts = [from] + from.wholes()
  for whole in wholes {
    if filed.has(whole.key) and from.extends(whole) { add_new(edit starts, whole) }
  }

  var found = List<Move>()
  for start in starts {
    for link in filed.get(start.key) else continue {
      // After 7.2 → 7.2.1, the new number is a part of the old one, but isn't moved again.
      if link.to.extends(start) and (from.key == link.to.key or from.extends(link.to)) { continue }
      found.push(Move {
        number: Number(link.to.segments + from.segments[start.segments.size..]),
        link,
      })
    }
  }

  found
}

// A part comes to its whole's change once for each letter or number that it has had there. No real
// part has this many, and without a limit, a few lines that branch at every step could take hours.
const max_visits = 8

// A line's changes happen at once, so no route follows a line twice. Nor does it leave a number
// twice.
fn reach(from: Number, wholes: [Number], filed: Links) -> List<Move> {
  var found = List<Move>(), routes = [(from, List<Link>())].list()
  var followed_from = Map<Int, Set<Text>>()
  while routes.pop() is some((next, route)) {
    for move in moves(next, wholes, filed) {
      if route.any(it => it.line == move.link.line or it.from == move.link.from) { continue }
      edit starts = followed_from.get_or_insert(move.link.id, Set())
      if starts.size >= max_visits or not starts.add(next.key) { continue }
      routes.push((move.number, route + [move.link]))
      found.push(move)
    }
  }

  found
}

fn trail(from: Number, wholes: [Number], filed: Links) -> List<Step> {
  var steps = List<Step>(), followed = Set<Int>()
  loop {
    options = moves(steps.last()?.number else from, wholes, filed)
    move = options.first_where(it => not followed.has(it.link.line)) else return steps
    followed.add(move.link.line)
    steps.push(Step { number: move.number, note: move.link.note })
  }
}
