// Follows the renumberings, to find the other numbers that an entry or a set has had.
import ./number { Number, add_new }
import ./register { Entry, Step }
import ./renumbering { Change }
import ./sheet { Problem }

// The changes, to be followed in either direction.
pub type History { forward: Links, backward: Links }

pub fn History.new(changes: [Change]) -> History {
  History { forward: links(changes, is_forward: true), backward: links(changes, is_forward: false) }
}

pub fn History.other_numbers(self, whole: Number) -> List<Number> {
  @both_ways(whole, []).map(move => move.number)
}

pub fn History.later_numbers(self, whole: Number) -> List<Number> {
  trail(whole, [], @forward).map(step => step.number)
}

// Whether one line takes the number from one thing and gives it to another, as 212-213 → 213-214
// does with 213.
pub fn History.hands_on(self, whole: Number) -> Bool {
  whole.starts().any(start => {
    (taken, given) = (@forward.get(start.key) else [], @backward.get(start.key) else [])
    taken.any(one => given.any(other => one.line == other.line and one.id != other.id))
  })
}

// Makes each entry a part of the other numbers that its wholes have had.
pub fn History.follow_wholes(self, edit entries: List<Entry>) {
  claim register.are_same_parts(old entries, entries)

  for edit entry in entries {
    for whole in entry.wholes.reversed() {
      for move in @both_ways(whole, entry.wholes) { add_new(edit entry.wholes, move.number) }
    }
  }
}

// That a line of the renumberings gives an entry, which is in this set, another number.
pub data Moved { entry: Int, set: Int, line: Int, number: Number }

// Gives each entry its other numbers. If two entries turn out to share one, both keep it, so that a
// label with that number fits them both.
pub fn History.follow(self, edit entries: List<Entry>) -> List<Moved> {
  claim register.are_same_parts(old entries, entries)

  var moved = List<Moved>()
  for position, edit entry in entries {
    entry.later = trail(entry.number, entry.wholes, @forward)
    for move in @both_ways(entry.number, entry.wholes) {
      if move.number.key == entry.number.key { continue }
      add_new(edit entry.aliases, move.number)
      for whole in move.number.wholes() { add_new(edit entry.wholes, whole) }
      moved.push(Moved {
        entry: position,
        set: entry.set,
        line: move.link.line,
        number: move.number,
      })
    }
  }

  moved
}

// The lines that give an entry a number which another has had.
pub fn clashes_in(entries: [Entry], moved: [Moved]) -> List<Problem> {
  var owners = Map.of(entries, entry => (entry.number.key, entry.number.text))
  var clashes = List<Problem>()
  for move in moved {
    listed = entries[move.entry].number.text
    owner = owners.get_or_insert(move.number.key, listed)
    if owner != listed and not clashes.any(it => it.line == move.line) {
      message = "{owner} and {listed} have had the same number, so a label with it is left for you to decide."
      clashes.push(Problem { line: move.line, message })
    }
  }

  clashes
}

fn History.both_ways(self, from: Number, wholes: [Number]) -> List<Move> {
  reach(from, wholes, @forward) + reach(from, wholes, @backward)
}

// A change, read in one direction. It's filed under the key of the number that it starts from.
data Link { id: Int, line: Int, from: Text, to: Number, note: Text }

type Links = Map<Text, List<Link>>

data Move { number: Number, link: Link }

fn links(changes: [Change], is_forward: Bool) -> Links {
  var filed = Map<Text, List<Link>>()
  for id, change in changes {
    successor = change.to else continue
    from = if is_forward { change.from } else { successor }
    to = if is_forward { successor } else { change.from }
    filed.get_or_insert(from.key, [])
      .push(Link { id, line: change.line, from: from.key, to, note: change.note })
  }

  filed
}

// What one change could turn a number into. A part follows its whole, so 412 → 1898.3 makes 412b
// into 1898.3b. A change to the part itself comes first.
fn moves(from: Number, wholes: [Number], filed: Links) -> List<Move> {
  var starts = [from] + from.wholes()
  for whole in wholes {
    if filed.has(whole.key) and from.extends(whole) { add_new(edit starts, whole) }
  }

  var found = List<Move>()
  for start in starts {
    for link in filed.get(start.key) else continue {
      // After 7.2 → 7.2.1, the new number is a part of the old one, but isn't moved again.
      if link.to.extends(start) and (from.key == link.to.key or from.extends(link.to)) { continue }
      found.push(Move {
        number: Number(link.to.segments + from.segments[start.segments.size..]),
        link,
      })
    }
  }

  found
}

// A part comes to its whole's change once for each letter or number that it has had there. No real
// part has this many, and without a limit, a few lines that branch at every step could take hours.
const max_visits = 8

// A line's changes happen at once, so no route follows a line twice. Nor does it leave a number
// twice.
fn reach(from: Number, wholes: [Number], filed: Links) -> List<Move> {
  var found = List<Move>(), routes = [(from, List<Link>())].list()
  var followed_from = Map<Int, Set<Text>>()
  while routes.pop() is some((next, route)) {
    for move in moves(next, wholes, filed) {
      if route.any(it => it.line == move.link.line or it.from == move.link.from) { continue }
      edit starts = followed_from.get_or_insert(move.link.id, Set())
      if starts.size >= max_visits or not starts.add(next.key) { continue }
      routes.push((move.number, route + [move.link]))
      found.push(move)
    }
  }

  found
}

fn trail(from: Number, wholes: [Number], filed: Links) -> List<Step> {
  var steps = List<Step>(), followed = Set<Int>()
  loop {
    options = moves(steps.last()?.number else from, wholes, filed)
    move = options.first_where(it => not followed.has(it.link.line)) else return steps
    followed.add(move.link.line)
    steps.push(Step { number: move.number, note: move.link.note })
  }
}
